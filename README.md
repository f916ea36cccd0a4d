# Unfolding the Solar Wings

`wings` finds an order for opening a satellite's hinged panels without a clash, and overlaps the
moves where the motors allow. It prints the schedule, and writes a shaded SVG animation with a gauge
of sunlit panel area. If no order is clear, the animation runs as far as a clash and marks it in red.

    stet release -o out/wings
    out/wings examples/kestrel.json /tmp/kestrel.svg
    out/wings examples/kestrel.json /tmp/kestrel.svg --motors 1 --azimuth 120 --elevation -20
    out/wings examples/kestrel.json /tmp/kestrel.svg --tolerance 10
    out/wings examples/kestrel.json /tmp/kestrel.svg --tolerance 10 --timer 1
    out/wings examples/snagged.json /tmp/snagged.svg

Open the SVG in a browser. The exit code is 0 if the design is clear, 1 if it's blocked, 2 for bad
input, and 3 if the output can't be written. The animation's name can't end in `.json`, so that
`wings *.json` can't replace a design.

The motion is sampled, but "Clear" covers what's between the samples too: at no moment is one part
more than 0.1 mm into another in the schedule, and in the order after "One at a time", parts only ever
touch. Up to 0.0005 mm is touching, over 0.001 mm is an overlap, and in between may go either way. The
step starts from the parts' sizes, and gets finer (1°, 0.5°, 0.25°, 0.1° and so on) until that holds
or the design is blocked. If even 0.001° isn't enough, the report ends with the thin-part warning:
"Careful: at this step, a thin part could pass through another between samples."

So no motor limit, speed, tolerance or timer changes whether a design is blocked, with two exceptions.
One is an overlap of 0.0005 to 0.001 mm. The other is one that's too brief for 0.001° to show, which
gets that warning, but may block the design if a slower hinge happens to be sampled in it.

`--step DEGREES` sets your own step, and then only the samples are looked at.

The 0.1 mm holds for the starts just as they're printed, at any speeds in range, and times get more
decimal places if that takes them. With `--step` or that warning, a printed start may be off by up
to a quarter of a step, and isn't checked.

## Real hinges

A panel may have its own speed, and `speed_tolerance` or `--tolerance` says by how many percent each
hinge may be fast or slow. Each starts on time, and turns at a steady speed in its range, whatever the
others do. "Clear" then holds at every mix of those speeds, and the totals say "at most".

Time is sampled as often as the fastest hinge turns one step. A move lasts for the fewest whole samples
in which it would open at its slowest, and holds its motor until then. The animation shows the stated
speeds, and a hinge's bar is paler from when it could first be open. `--step` can't be used with a
tolerance or with different speeds, and no hinge may be more than 100 times as fast as another.

The step only gets finer where the order needs that: if it does more than touch something. A start
that isn't clear just gives way to a later one.

**A start that takes too long to settle is passed over too,** so the schedule is still safe, but may
be longer than it need be. The ranges of time and speed are halved until each part of them is clear,
and a halving costs one unit for each hinge between the two parts in question. A schedule has 40
million units. A start may use a sixteenth of those that are left, or 30,000 if that's more, so the
answer doesn't depend on the computer's speed. In our trials it took long chains with many hinges
moving at once: four wings of ten at 10% had no such start with twelve motors, but some with twenty.
In a small design, it's rare, and takes two edges that nearly touch for a long way.

## A flight timer

`--timer SECONDS` starts each hinge on a tick of a timer, which ticks at 0 s and every SECONDS after
that. It takes 0.01 to 10, with at most two decimal places, and works with every other option. A move
that would start between two ticks waits for the first that works. Starts are printed exactly, so the
table can be copied as it stands.

A tick needn't fall on a sample. The hinge is checked as starting right on the tick. Its move lasts
just as long as without a timer, and its motor is free from that end, so the table as printed never
has more hinges moving than motors. The count of samples runs to the first at or after the last end.

The table, the time that it opens in, the count of samples and the animation include the waits. "One
at a time" doesn't, so it may be the shorter. A blocked design's report and picture are as they are
without a timer.

With `--step`, a move may skip a tick because a sample would have two parts overlap, though they also
overlap when that move is made one at a time. Waiting only puts that between samples. The schedule is
kept and the exit code is 0, but the hidden-overlap warning, after the timer's line, names the first
such parts: "Careful: b and post overlap between samples. Try it without --step."

## Describing a satellite

Lengths are in millimeters, and angles in degrees. The body is a box, centered on the origin.

```json
{
  "name": "One wing",
  "motors": 2,
  "body": [100, 100, 200],
  "antennas": [{"name": "mast", "from": [0, 0, 100], "to": [0, 0, 250], "thickness": 4}],
  "panels": [
    {"name": "inner", "face": "+x", "edge": "+z",
     "width": 96, "length": 196, "thickness": 2, "stowed": 0, "open": 90},
    {"name": "outer", "parent": "inner", "face": "front", "edge": "tip",
     "width": 96, "length": 190, "thickness": 2, "stowed": 0, "open": 180}
  ]
}
```

You may also give `sun`, the direction toward it (by default `[0, 0, 1]`), the hinges' speed,
`degrees_per_second` (30), and `speed_tolerance`, a whole percentage from 0 (the default) to 50. An
antenna is a square rod that's fixed to the body. A panel has:

| Field | Meaning |
|-|-|
| `parent` | `body` (the default), or a panel that's listed earlier |
| `face` | The side of the parent that the panel lies flat on at 0° |
| `edge` | The side that meets that face where the hinge is |
| `width`, `length`, `thickness` | Its size along the hinge, away from it, and through |
| `stowed`, `open` | At 90° it stands straight out, and at 180° it continues the parent's face |
| `lift`, `inset`, `shift` | Optional. They move the hinge off the face, in from the edge, and along it |
| `cells` | The side with solar cells: `front` (the default), `back` or `both` |
| `degrees_per_second` | Optional. Its hinge's own speed, in place of the design's |

The body's sides are `+x`, `-x`, `+y`, `-y`, `+z` and `-z`. A panel's are `front`, `back`, `root` (at
its hinge), `tip`, and `left` and `right` as seen from the front with the tip up. On the body, a
panel's front faces outward at 0°, as it does on one of another panel's four thin sides. On that
panel's front or back, it faces the same way as that one's at 180°. Use `lift` to leave room for a
panel that's folded underneath, as examples/kestrel.json does.

## Limits

- A design that only opens with two hinges turning together is blocked, as examples/snagged.json is.
- A hinge makes one whole move, and never stops partway or turns back.
- A move may start as another ends, with no rest for the motor, and without a timer, rounding may
  print its start as just before that motor is free.
- The tolerance covers a hinge's speed, and not a late start or a speed that changes on the way.
- The search never gives up, however long it takes.
- Panels are rectangles, and a design can't say how an antenna is turned about its length.

Forty panels take a few seconds. A long chain that snags at the very end can take twice as long for
each panel in the chain, even if another order turns out to be clear: about 10 s for one wing of
fourteen, and 40 s for sixteen. Each time that the step gets finer, the design is planned again.

With a tolerance, four or five panels usually take well under a second. Of 8,000 drawn designs, at up
to 50%, the slowest took about 5 s.

Forty panels at 10% take a few seconds too, or up to about 40 s if they all have motors. Every sample
is checked, so one fast hinge among slow ones costs time. If it's 100 times as fast as the other 39,
four motors make 19 million samples, which take about a minute on four cores. Fewer motors make more.

A timer's waits cost next to nothing, however many samples they add.

## How sure it is

Two gaps apply to all that follows.
- **Apart from the check of the printed starts, the proofs and checks are of the exact schedule.**
  Without a timer, a printed start may be rounded by up to a quarter of a step, so it may come just
  before a motor is free. With `--timer`, starts are printed exactly.
- **The proofs count time in samples.** Converting between those and your seconds and speeds is only
  tested, as are the report's text and what the picture shows.

**Proved,** of every plan that's called clear:
- Every hinge starts at its stowed angle and finishes exactly at its open one. It never turns back,
  and at its stated speed it never moves more than one step at a time.
- At any speeds within the tolerance, each hinge is open by its end, and no more hinges move at once
  than the motor limit.
- The schedule has one row for each hinge, in order of starting, with the start, the end and the
  angles that were checked.
- With a timer, each row's start is a whole number of its ticks, and the row lasts as many samples as
  it would from 0 s.

**Proved,** of the rest of the command:
- What's planned is the file that you named, with the motor limit, tolerance and timer that you asked
  for. No panel or antenna is left out. The body's size, each antenna's thickness, and each panel's
  parent, size and two angles are the file's. Where the hinges, the antennas' ends and the sun are put
  is only tested.
- A panel keeps its size, and is placed by its own hinge and those that carry it. A hinge's line stays
  where it's mounted, and the body and antennas stay still. The arithmetic that turns a panel is only
  tested, and so is its staying rigid and joined.
- The report and the picture are made from the planner's answer for that design. Apart from `--help`,
  a run exits with 0 only when the plan is clear and both have been written.
- `--step` is used as you gave it, and never with a tolerance or different speeds. Without it, the
  step is a round one. It only gets finer when the check between samples fails, or the order overlaps
  at a slower hinge's sample.
- The picture is only saved once its file has been found not to be the design, and neither its name
  nor that of the file that it links to ends in `.json`, in capitals or not.

**Checked on every run.** That parts don't overlap isn't proved outright. What's proved is that none
of these checks can be skipped, and that they leave out no panel or other part. The geometry that they
rely on is only tested.
- Before a plan is called clear, each panel is tested against every other part at every sample of the
  schedule, at the stated speeds. While every hinge waits, one test stands for many samples, which are
  proved to have the same pose. An overlap here would stop the program, with nothing written.
- Before a clash is reported, its two parts are found to overlap in that pose, by over 0.0004 mm. If
  they didn't, the program would stop in the same way.
- Without `--step`, each panel is tested against every other part between the samples, both in the
  schedule and in the order after "One at a time". With a tolerance, the schedule is also tested at
  every mix of speeds, however long that takes. A plan that fails is only called clear at 0.001°, and
  its report then ends with the thin-part warning.
- Without `--step` or that warning, a schedule whose starts are rounded is tested between the samples
  again, from its starts as printed. Reading those back from their digits is only tested.

**Only tested:**
- The geometry under those checks. Where the parts are is compared with a separate model of this
  page, on drawn design files that use every field, face and edge. Whether two overlap is compared
  with a test of their edges.
- That the check between samples finds every overlap of more than 0.1 mm, or 0.001 mm in the order,
  and none that's much less. It's compared with the model, followed in tiny steps, on drawn designs
  that just hit or just miss.
- The same of the check at every mix of speeds. It's compared with a search of the model's moments and
  speeds, and printed schedules are followed on the model at drawn speeds. On drawn designs of four
  panels, it's only slow for parts that come within 2 mm of just touching.
- That a move gets the earliest start that works, and that times have no more places than they need.
- That no motor limit, speed, tolerance or timer changes whether a design is blocked, on drawn designs
  that brush an antenna by 0.002 to 0.1 mm, or miss it by as much.
- That a move waits for a timer no longer than it has to, and that a blocked design's report and
  picture are the same with one. Timed schedules are followed on the model, from their printed starts.
- That an overlap which a tick was skipped for is warned of, if the move has it one at a time too.
- That panels stay rigid, and joined at their hinges, on those files and on a chain of 300 panels.
- That an order is found whenever there is one, that it's clear at its samples one move at a time, that
  a clash can be reached by the moves that are printed, and that no order opens all of the hinges that
  are blamed. These are compared with an exhaustive search, on designs of five or six panels.
- The printed text. The schedule is read back, compared with the plan, and followed on the model, at
  speeds from the slowest to the fastest.
- That the default step doesn't jump over a thin part, and that a coarser one is warned of.
- The sunlit area, which is compared with a count of rays, with cells on either side or both.
- Decoding the JSON and the options, refusing bad ones, and what the picture shows, including that
  a clash is in view.

Nothing plays the animation in a browser.
