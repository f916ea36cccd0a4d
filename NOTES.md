# Notes

## Open questions
None.

## Rules that always hold
1. A plan that's accepted never has two parts overlapping at any sample, at the stated speeds.
2. Unless the user sets the step or is warned, "Clear" covers every moment. In the schedule, no part is
   more than 0.1 mm into another, at any speeds within the tolerance, from the exact starts or the
   printed ones. In the one-at-a-time order, parts only touch.
3. Every hinge starts at its stowed angle and finishes at its open angle, with no jump on the way.
4. At any speeds within the tolerance, no more hinges move at once than the motor limit allows, and
   each is open by its end. With a timer, the limit holds for the table as printed too.
5. Panels stay rigid, and joined at their hinges.
6. A design is blocked only if no order is clear, and the clash that's shown is real. Unless the user
   sets the step, no motor limit, speed, tolerance or timer changes whether it's blocked, apart from
   an overlap of 0.0005 to 0.001 mm, or one that 0.001° can't show.
7. The schedule that's printed is the plan that was checked. With a timer, every printed start is
   exactly a whole number of ticks.
8. The gauge counts only cells that the sun really reaches.
9. A run never replaces the design, and never writes to a name that ends in .json.

## Other rules
These are the ones that neither SPEC.md nor README.md gives.

### The design
- Angles are -360° to 360°, with at most three decimal places. Sizes are 0.01 mm to 100 m, and
  positions are within 100 m, which keeps rounding far below the depth that counts as touching.
- An unknown field, a repeated name and a design with no panels are refused.
- A hinge turns through every angle between its two, so 350° to 10° goes the long way around.
- A positive `shift` is toward +x, +y or +z on the body, and toward the right, the tip or the front
  on a panel.
- Antennas may overlap the body and each other. One that runs along an axis has its sides toward the
  other two.
- Speeds are compared as the decimals that were written, so 29 is exactly 100 times 0.29. The fastest
  hinge may be one with nowhere to go. The design's own speed doesn't count if every panel replaces it.

### The step
- The round steps are 1°, 0.5°, 0.25°, 0.1°, 0.05°, 0.025°, 0.01°, 0.005°, 0.002° and 0.001°. The
  first that's tried is the largest at which no part can jump through another, or else the finest.
  If the step in use allows such a jump, a clear report ends with the thin-part warning.
- An overlap's depth is how far one part would have to move to be free. One between samples doesn't
  make the step finer if it's less than 0.0999 mm in the schedule, or 0.0009 mm in the order.
- Between samples, each hinge turns steadily from its start, so it may be open before its move ends.
- A slower hinge is sampled at angles that the search skips. An order that overlaps at one of those
  needs a finer step. At 0.001° there's none, so the search is run again on the hinges' own samples,
  and a clash's angle may then have more places.
- A timer changes the schedule, so at one speed it may change a clear design's step, and with it the
  whole samples that a move's length is rounded up to.

### The order and the schedule
- Where several orders are clear, the search leans toward the order in the file.
- Each move, in the order found, gets the earliest start that works, trying every 5° of the fastest
  hinge's turning and the end of each other move. That isn't always the shortest schedule.
- A start needs a free motor, and no overlap at a sample at the stated speeds. With a tolerance or
  different speeds, it then works if parts only touch at every mix of speeds, and doesn't if they
  overlap by over 0.1 mm at any. In between, it may go either way.
- With a timer, each start that's tried is put off to the next tick. Once a move could have started but
  for the timer, it tries every tick. Of several ticks from one sample to the next, it tries the first,
  and the first from the end of any other move.
- A move that starts between samples is sampled at angles that the search skips, so it may have to
  wait for a later tick even if nothing else is moving.
- The hidden-overlap warning is for a skipped tick that had a motor free, if any two parts that overlap
  at one of its samples also do more than touch, at any moment, when that move is made one at a time.
  The first is found by the order, then by the tick, and then by the sample.

### The report and the picture
- Times have two decimal places, or as many more as it takes for every start and end in the schedule
  to be within a quarter of a step of the one that was checked, and for rule 2 to hold. The picture's
  times have as many.
- A blocked design shows the attempt that got furthest among the hinges to blame, with each move
  starting at the end of the last. If parts overlap while stowed or when fully open, the picture is a
  still of that pose.
- Unless `--azimuth` or `--elevation` says otherwise, a clash is shown from one of eight sides, above
  and below, where the place that the parts meet is in view. If it's hidden from all eight, a ring
  still marks it.
- The gauge's 100% is one side of every panel. "Face-on equivalent" weighs the lit area by the
  cosine of the sun's angle to it.
- The animation is a 10 s loop of 142 frames, however long the deployment takes. Its clock shows the
  real time, up to the last end. A hinge only counts as moving from its start until it's open.
- The SVG replaces any file of that name that rule 9 allows. Bad input leaves an earlier SVG as it was.
- A name for the SVG that ends in .json is refused before the design is read. A link that leads to
  such a name is refused too, with the same message.
