# Notes

## Open questions
- **May a hinge stop partway, or turn back?** I took it that it can't, as with a spring that a burn
  wire releases. So "blocked" means that no order of whole moves, one at a time, is clear. A design
  that only opens if two hinges turn together is reported as blocked.
- **Do panels need other outlines?** The spec says only "flat". Here they're rectangles with a
  thickness, and each hinge is parallel to an edge of the part that it's on.

## Rules that always hold
1. A plan that's accepted never has two parts overlapping at any sampled step.
2. Every hinge starts at its stowed angle and finishes at its open angle, with no jump on the way.
3. No more hinges move at once than the motor limit allows.
4. Panels stay rigid, and joined at their hinges.
5. We're told that we're blocked only if no order is clear, and the clash that we're shown is real.
6. The gauge counts only cells that the sun really reaches.
7. The schedule that's printed is the plan that was checked.

## Other rules
- Parts may touch. Up to 0.0005 mm of overlap counts as touching, and over 0.001 mm is never accepted.
- Antennas may overlap the body and each other.
- A hinge turns through every angle between its two, so 350° to 10° goes the long way around.
- Angles are -360° to 360°, with at most three decimal places. Sizes are 0.01 mm to 100 m, and
  positions are within 100 m, which keeps rounding far below the tolerance for touching.
- A positive `shift` is toward +x, +y or +z on the body, and toward the right, the tip or the front
  on a panel.
- An unknown field, a repeated name and a design with no panels are refused.
- All hinges turn at one speed, and a moving hinge takes one motor.
- Where several orders are clear, the search leans toward the order in the file.
- Each move, in the order found, gets the earliest clear start, trying every 5° of turning and the
  end of each other move. That isn't always the shortest schedule.
- Times have two decimal places, or as many more as it takes for every start and end in the schedule
  to be within a quarter of a step of the one that was checked. A move's end is the first sampled
  step at which it's open.
- The default step is a round number from 1° down to 0.001°. If the step in use is coarse enough
  for a part to jump through another, a clear report ends with a warning.
- A blocked design shows the attempt that got furthest among the hinges to blame. If parts overlap
  while stowed or when fully open, the picture is a still of that pose.
- Unless `--azimuth` or `--elevation` says otherwise, a clash is shown from one of eight sides, above
  and below, where the place that the parts meet is in view. If it's hidden from all eight, a ring
  still marks it.
- The gauge's 100% is one side of every panel. "Face-on equivalent" weighs the lit area by the
  cosine of the sun's angle to it.
- The animation is a 10 s loop of 142 frames, however long the deployment takes. Its clock shows the
  real time.
- The SVG replaces any file of that name, unless that's the design.
