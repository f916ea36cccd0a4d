# Notes

## Open questions
None.

## Rules that always hold
1. A plan that's accepted never has two parts overlapping at any sampled step, at the stated speeds.
2. Every hinge starts at its stowed angle and finishes at its open angle, with no jump on the way.
3. At any speeds within the tolerance, no more hinges move at once than the motor limit allows, and
   each is open by its end.
4. Panels stay rigid, and joined at their hinges.
5. Whatever the speeds, we're told that we're blocked only if no order is clear, and the clash that
   we're shown is real.
6. The gauge counts only cells that the sun really reaches.
7. The schedule that's printed is the plan that was checked.
8. Unless we set the step ourselves or are warned, nothing that's called clear has one part more than
   0.1 mm into another at any moment, at any speeds within the tolerance. That goes for the starts as
   they're printed too.
9. A run never writes to a name that ends in .json.
10. With a timer, every start that's printed is exactly a whole number of its ticks, and the table as
    printed never has more hinges moving than motors.
11. Unless we set the step ourselves or are warned, parts only touch in an order that's called clear.
12. Unless we set the step, no motor limit, speed, tolerance or timer changes whether a design is
    blocked. The exceptions are an overlap of 0.0005 to 0.001 mm, and one that 0.001° can't show.

## Other rules
- Parts may touch. At a sampled step, up to 0.0005 mm of overlap counts as touching, and over
  0.001 mm is never accepted. An overlap's depth is how far one part would have to move to be free.
- Between samples, each hinge turns steadily from its start, so it may be open before its move's last
  sample. An overlap there doesn't make the step finer if it's less than 0.0999 mm in the schedule, or
  0.0009 mm in the order. With a tolerance or different speeds, only the order can make it finer.
- A slower hinge is sampled at angles that the search skips. An order that overlaps at one of those
  needs a finer step. At 0.001° there's none, and rule 1 still holds, so the search is run again on
  the hinges' own samples. A clash's angle may then have more places.
- Antennas may overlap the body and each other. One that runs along an axis has its sides toward the
  other two.
- A hinge turns through every angle between its two, so 350° to 10° goes the long way around.
- Angles are -360° to 360°, with at most three decimal places. Sizes are 0.01 mm to 100 m, and
  positions are within 100 m, which keeps rounding far below the tolerance for touching.
- A positive `shift` is toward +x, +y or +z on the body, and toward the right, the tip or the front
  on a panel.
- An unknown field, a repeated name and a design with no panels are refused.
- Time is sampled as often as the fastest hinge, at its stated speed, turns one step. That may be a
  hinge with nowhere to go, but not the design's own speed if every panel replaces it.
- Speeds are compared as the decimals that were written, so 29 is exactly 100 times 0.29.
- Where several orders are clear, the search leans toward the order in the file.
- Each move, in the order found, gets the earliest start that works, trying every 5° of the fastest
  hinge's turning and the end of each other move. That isn't always the shortest schedule.
- With a timer, each of those starts is put off to the next tick. Once a move could have started but
  for the timer, it tries every tick. Of several ticks from one sample to the next, it tries the first,
  and the first from the end of any other move.
- A move that starts between samples is sampled at angles that the search skips. It waits for a tick
  at which no sample overlaps, even if nothing else is moving.
- With `--step`, a skipped tick is warned of if it had a motor free, and any two parts that overlap at
  one of its samples also do more than touch, at any moment, when that move is made one at a time. The
  first is found by the order, then by the tick, and then by the sample.
- A design that's blocked without a timer has the same report and picture with one. A timer changes
  the schedule, so at one speed it may change a clear design's step, and with it the whole samples
  that a move's length is rounded up to.
- With a tolerance or different speeds, a start works if a motor is free and parts only touch, at any
  mix of speeds. It doesn't if they overlap at a sample at the stated speeds, or by over 0.1 mm at
  any. In between, it may go either way. README.md says when a start is passed over unsettled.
- Times have two decimal places, or as many more as it takes for every start and end in the schedule
  to be within a quarter of a step of the one that was checked, and for rule 8 to hold. The picture's
  times have as many. With a timer, starts aren't rounded.
- The round steps are 1°, 0.5°, 0.25°, 0.1°, 0.05°, 0.025°, 0.01°, 0.005°, 0.002° and 0.001°. The
  first that's tried is the largest at which no part can jump through another, or else the finest.
  If the step in use is coarse enough for such a jump, a clear report ends with a warning.
- A blocked design shows the attempt that got furthest among the hinges to blame. If parts overlap
  while stowed or when fully open, the picture is a still of that pose.
- Unless `--azimuth` or `--elevation` says otherwise, a clash is shown from one of eight sides, above
  and below, where the place that the parts meet is in view. If it's hidden from all eight, a ring
  still marks it.
- The gauge's 100% is one side of every panel. "Face-on equivalent" weighs the lit area by the
  cosine of the sun's angle to it.
- The animation is a 10 s loop of 142 frames, however long the deployment takes. Its clock shows the
  real time, up to the last end. Hinges turn at their stated speeds, and only count as moving from
  their start until they're open.
- With a tolerance, a hinge's bar is solid until it could first be open, and paler from there to its
  end. A blocked design's moves are shown in the same way, each starting at the end of the last.
- The SVG replaces any file of that name, unless that's the design or the name ends in .json. Bad
  input leaves an earlier SVG as it was.
- A name for the SVG that ends in .json is refused before the design is read. A link that leads to
  such a name is refused too, with the same message.
