# Notes

## Open questions
- **May a hinge stop partway, or turn back?** I took it that it can't, as with a spring that a burn
  wire releases. So "blocked" means that no order of whole moves, one at a time, is clear. A design
  that only opens if two hinges turn together is reported as blocked.
- **Do panels need other outlines?** The spec says only "flat". Here they're rectangles with a
  thickness, and each hinge is parallel to an edge of the part that it's on.

## Rules that always hold
1. A plan that's accepted never has two parts overlapping at any sampled step.
2. Every hinge starts at its stowed angle and finishes at its open angle, with no jump on the way.
3. No more hinges move at once than the motor limit allows.
4. Panels stay rigid, and joined at their hinges.
5. We're told that we're blocked only if no order is clear, and the clash that we're shown is real.
6. The gauge counts only cells that the sun really reaches.
