# Notes

## Open questions
None.

## Rules that always hold
1. A plan that's accepted never has two parts overlapping at any sampled step.
2. Every hinge starts at its stowed angle and finishes at its open angle, with no jump on the way.
3. No more hinges move at once than the motor limit allows.
4. Panels stay rigid, and joined at their hinges.
5. We're told that we're blocked only if no order is clear, and the clash that we're shown is real.
6. The gauge counts only cells that the sun really reaches.
7. The schedule that's printed is the plan that was checked.
8. Unless we set the step ourselves or are warned, nothing that's called clear has one part more than
   0.1 mm into another at any moment.
9. A run never writes to a name that ends in .json.

## Other rules
- Parts may touch. At a sampled step, up to 0.0005 mm of overlap counts as touching, and over
  0.001 mm is never accepted. An overlap's depth is how far one part would have to move to be free.
- Between samples, each hinge turns steadily from its start, so it may be open before its move's last
  sample. An overlap there of less than 0.0999 mm doesn't make the step finer.
- Antennas may overlap the body and each other. One that runs along an axis has its sides toward the
  other two.
- A hinge turns through every angle between its two, so 350° to 10° goes the long way around.
- Angles are -360° to 360°, with at most three decimal places. Sizes are 0.01 mm to 100 m, and
  positions are within 100 m, which keeps rounding far below the tolerance for touching.
- A positive `shift` is toward +x, +y or +z on the body, and toward the right, the tip or the front
  on a panel.
- An unknown field, a repeated name and a design with no panels are refused.
- All hinges turn at one speed, and a moving hinge takes one motor.
- Where several orders are clear, the search leans toward the order in the file.
- Each move, in the order found, gets the earliest clear start, trying every 5° of turning and the
  end of each other move. That isn't always the shortest schedule.
- Times have two decimal places, or as many more as it takes for every start and end in the schedule
  to be within a quarter of a step of the one that was checked. A move's end is the first sampled
  step at which it's open.
- The round steps are 1°, 0.5°, 0.25°, 0.1°, 0.05°, 0.025°, 0.01°, 0.005°, 0.002° and 0.001°. The
  first that's tried is the largest at which no part can jump through another, or else the finest.
  If the step in use is coarse enough for such a jump, a clear report ends with a warning.
- A blocked design shows the attempt that got furthest among the hinges to blame. If parts overlap
  while stowed or when fully open, the picture is a still of that pose.
- Unless `--azimuth` or `--elevation` says otherwise, a clash is shown from one of eight sides, above
  and below, where the place that the parts meet is in view. If it's hidden from all eight, a ring
  still marks it.
- The gauge's 100% is one side of every panel. "Face-on equivalent" weighs the lit area by the
  cosine of the sun's angle to it.
- The animation is a 10 s loop of 142 frames, however long the deployment takes. Its clock shows the
  real time.
- The SVG replaces any file of that name, unless that's the design or the name ends in .json. Bad
  input leaves an earlier SVG as it was.
- A name for the SVG that ends in .json is refused before the design is read. A link that leads to
  such a name is refused too, with the same message.
