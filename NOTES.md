# Notes

## Open questions
- **Is a design blocked if it only opens with two hinges turning together?** Here it is, since the
  spec finds a sequence first and overlaps its moves afterward. examples/snagged.json is such a
  design: it's reported as blocked, but opens if `wing` and `tip` start together, which its two
  motors allow. The alternative is to search overlapped moves too, which is a much larger search.
- **May a hinge stop partway, or turn back?** I took it that it can't, as with a spring that a burn
  wire releases.
- **Should "clear" cover the motion between samples?** The spec asks only about sampled steps. At the
  default step, a 300 mm panel that's 1.6 mm thick can cut 1.3 mm into the corner of a 6 mm antenna
  and be called clear, with no warning. `--step 0.05` finds that clash. The alternatives are to check
  the whole motion, or to let a team ask for a clearance.
- **Should a motor rest between moves?** Here the next move may start as the last one ends, and the
  printed times are rounded. So a team that follows them to the letter can have one hinge too many
  moving for under half a step: 4 ms for examples/kestrel.json at 7° a second with one motor. The
  alternative is to leave a step between them, which makes schedules a little longer.
- **Should the SVG replace a file that isn't one?** Here it does, so `wings *.json` in a folder with
  two designs destroys the second. The alternative is to refuse a name that ends in .json.
- **Should the search give up?** Here it never does, and its time can double with each panel in a
  chain (README.md has figures). The alternative is a time limit, with a third answer, "unknown".
- **Do parts need other shapes?** The spec says only "flat". Here panels are rectangles with a
  thickness, and each hinge is parallel to an edge of the part that it's on. A design can't say how a
  square antenna is turned about its length, which moves its sides by up to a fifth of its thickness.

## Rules that always hold
1. A plan that's accepted never has two parts overlapping at any sampled step.
2. Every hinge starts at its stowed angle and finishes at its open angle, with no jump on the way.
3. No more hinges move at once than the motor limit allows.
4. Panels stay rigid, and joined at their hinges.
5. We're told that we're blocked only if no order is clear, and the clash that we're shown is real.
6. The gauge counts only cells that the sun really reaches.
7. The schedule that's printed is the plan that was checked.

## Other rules
- Parts may touch. Up to 0.0005 mm of overlap counts as touching, and over 0.001 mm is never accepted.
- Antennas may overlap the body and each other. One that runs along an axis has its sides toward the
  other two.
- A hinge turns through every angle between its two, so 350° to 10° goes the long way around.
- Angles are -360° to 360°, with at most three decimal places. Sizes are 0.01 mm to 100 m, and
  positions are within 100 m, which keeps rounding far below the tolerance for touching.
- A positive `shift` is toward +x, +y or +z on the body, and toward the right, the tip or the front
  on a panel.
- An unknown field, a repeated name and a design with no panels are refused.
- All hinges turn at one speed, and a moving hinge takes one motor.
- Where several orders are clear, the search leans toward the order in the file.
- Each move, in the order found, gets the earliest clear start, trying every 5° of turning and the
  end of each other move. That isn't always the shortest schedule.
- Times have two decimal places, or as many more as it takes for every start and end in the schedule
  to be within a quarter of a step of the one that was checked. A move's end is the first sampled
  step at which it's open.
- The default step is a round number from 1° down to 0.001°. If the step in use is coarse enough
  for a part to jump through another, a clear report ends with a warning.
- A blocked design shows the attempt that got furthest among the hinges to blame. If parts overlap
  while stowed or when fully open, the picture is a still of that pose.
- Unless `--azimuth` or `--elevation` says otherwise, a clash is shown from one of eight sides, above
  and below, where the place that the parts meet is in view. If it's hidden from all eight, a ring
  still marks it.
- The gauge's 100% is one side of every panel. "Face-on equivalent" weighs the lit area by the
  cosine of the sun's angle to it.
- The animation is a 10 s loop of 142 frames, however long the deployment takes. Its clock shows the
  real time.
- The SVG replaces any file of that name, unless that's the design. Bad input leaves an earlier SVG
  as it was.
