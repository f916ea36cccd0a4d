# Unfolding the Solar Wings

`wings` finds an order for opening a satellite's hinged panels without a clash, and overlaps the
moves where the motors allow. It prints the schedule, and writes a shaded SVG animation with a gauge
of sunlit panel area. If no order is clear, the animation runs as far as a clash and marks it in red.

    stet release -o out/wings
    out/wings examples/kestrel.json /tmp/kestrel.svg
    out/wings examples/kestrel.json /tmp/kestrel.svg --motors 1 --azimuth 120 --elevation -20
    out/wings examples/snagged.json /tmp/snagged.svg

Open the SVG in a browser. The exit code is 0 if the design is clear, 1 if it's blocked, 2 for bad
input, and 3 if the output can't be written.

The motion is sampled at a step that's chosen from the parts' sizes, so that one can't jump through
another between samples, though a corner could still graze. `--step DEGREES` sets your own.

## Describing a satellite

Lengths are in millimeters, and angles in degrees. The body is a box, centered on the origin.

```json
{
  "name": "One wing",
  "motors": 2,
  "body": [100, 100, 200],
  "antennas": [{"name": "mast", "from": [0, 0, 100], "to": [0, 0, 250], "thickness": 4}],
  "panels": [
    {"name": "inner", "face": "+x", "edge": "+z",
     "width": 96, "length": 196, "thickness": 2, "stowed": 0, "open": 90},
    {"name": "outer", "parent": "inner", "face": "front", "edge": "tip",
     "width": 96, "length": 190, "thickness": 2, "stowed": 0, "open": 180}
  ]
}
```

You may also give `sun`, the direction toward it (by default `[0, 0, 1]`), and the hinges' speed,
`degrees_per_second` (30). An antenna is a square rod that's fixed to the body. A panel has:

| Field | Meaning |
|-|-|
| `parent` | `body` (the default), or a panel that's listed earlier |
| `face` | The side of the parent that the panel lies flat on at 0° |
| `edge` | The side that meets that face where the hinge is |
| `width`, `length`, `thickness` | Its size along the hinge, away from it, and through |
| `stowed`, `open` | At 90° it stands straight out, and at 180° it continues the parent's face |
| `lift`, `inset`, `shift` | Optional. They move the hinge off the face, in from the edge, and along it |
| `cells` | The side with solar cells: `front` (the default), `back` or `both` |

The body's sides are `+x`, `-x`, `+y`, `-y`, `+z` and `-z`. A panel's are `front`, `back`, `root` (at
its hinge), `tip`, and `left` and `right` as seen from the front with the tip up. On the body, a
panel's front faces outward at 0°. On another panel, it faces the same way as that one's at 180°.
Use `lift` to leave room for a panel that's folded underneath, as examples/kestrel.json does.

Forty panels take a few seconds. Showing that a long chain is blocked can take twice as long for
each panel in the chain: about half a minute for one wing of sixteen that snags at the very end.

## How sure it is

**Proved,** of every plan that the planner accepts:
- Every hinge starts at its stowed angle and finishes exactly at its open one. It never turns back,
  and never moves more than one step at a time.
- No more hinges move at once than the motor limit.

**Checked on every run:** before a plan is accepted, each panel is tested against every other part
at every sampled step. It's proved that this check can't be skipped, and leaves out no step or pair.

**Only tested:**
- The geometry under that check: where the parts are, and whether two of them overlap.
- That panels stay rigid, and joined at their hinges.
- That an order is found whenever there is one, and that a clash that's shown is real. Both are
  compared with an exhaustive search.
- That the default step doesn't jump over a thin part.
- The sunlit area, which is compared with a count of rays.
- Reading the design and the options, the printed schedule, and the picture.
