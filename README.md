# Unfolding the Solar Wings

A small satellite is launched with its solar panels folded, and some orders of opening them would swing
one panel through another, or through an antenna. `wings` reads a description of the panels and finds
an order that's clear. It then lets hinges move together where the motors allow, prints the schedule,
and saves an animation with a gauge of sunlit panel area. If no order is clear, it shows the clash.

## A first run

The file examples/wing.json describes a box with a mast and one wing of two panels. The outer panel is
folded underneath the inner one. Lengths are in millimeters, and angles are in degrees.

```json
{
  "name": "One wing",
  "motors": 2,
  "body": [100, 100, 200],
  "antennas": [{"name": "mast", "from": [0, 0, 100], "to": [0, 0, 250], "thickness": 4}],
  "panels": [
    {"name": "inner", "face": "+x", "edge": "+z", "lift": 4,
     "width": 96, "length": 196, "thickness": 2, "stowed": 0, "open": 90},
    {"name": "outer", "parent": "inner", "face": "back", "edge": "tip",
     "width": 96, "length": 190, "thickness": 2, "stowed": 0, "open": 180}
  ]
}
```

From the top of the project, build the program, and give it the design and a name for the animation.

```sh
stet release -o out/wings
out/wings examples/wing.json out/wing.svg
```

The second command prints this report.

```text
One wing
Clear: it opens in 8.00 s with 2 motors.
One at a time, it takes 9.00 s: inner, outer.

    start       end    from      to  hinge
   0.00 s    3.00 s      0°     90°  inner
   2.00 s    8.00 s      0°    180°  outer

Nothing overlaps at any of 481 steps, 0.5° apart.
```

The line that begins "One at a time" gives the *order*, in which each hinge waits for the one before
it. The table is the *schedule*, in which moves overlap. Here the outer panel starts after 2 s, once the
inner one has lifted it far enough from the body. The last line says that the program looked at 481
poses, which this page calls *samples*. The *step* is how far the fastest hinge turns from one sample
to the next. Open out/wing.svg in a browser to watch the wing unfold.

A design that can't open gets a different report, and its animation runs as far as the clash, which is
marked in red. `out/wings examples/snagged.json out/snagged.svg` prints this.

```text
Snagged 2U
Blocked: tip and boom clash as tip reaches 10°.
That's after opening wing.
No order is clear. The hinges involved: wing, tip.
```

There's a larger design, with eight panels, in examples/kestrel.json.

The exit code is 0 if the design is clear, 1 if it's blocked, 2 for bad input, and 3 if the output
can't be written. The animation's name can't end in `.json`, so that `wings *.json` can't replace a
design.

| Option | What it does |
|-|-|
| `--motors N` | It replaces the design's limit on how many hinges move at once. |
| `--tolerance PERCENT` | It allows for each hinge being this much fast or slow. |
| `--timer SECONDS` | It starts hinges only on the ticks of a flight timer. |
| `--step DEGREES` | It sets your own step, and then only the samples are looked at. |
| `--azimuth N`, `--elevation N` | They choose where the animation is seen from, in degrees. |

## Describing a satellite

A design is a JSON file like the one above. The `body` is a box that's centered on the origin, and
`motors` is how many hinges may move at once.

You may also give `sun`, the direction toward it (by default `[0, 0, 1]`), the hinges' speed,
`degrees_per_second` (30), and `speed_tolerance`, a whole percentage from 0 (the default) to 50. An
antenna is a square rod that's fixed to the body. A panel has these fields.

| Field | Meaning |
|-|-|
| `parent` | `body` (the default), or a panel that's listed earlier |
| `face` | The side of the parent that the panel lies flat on at 0° |
| `edge` | The side that meets that face where the hinge is |
| `width`, `length`, `thickness` | Its size along the hinge, away from it, and through |
| `stowed`, `open` | At 90° it stands straight out, and at 180° it continues the parent's face |
| `lift`, `inset`, `shift` | Optional. They move the hinge off the face, in from the edge, and along it |
| `cells` | The side with solar cells: `front` (the default), `back` or `both` |
| `degrees_per_second` | Optional. Its hinge's own speed, in place of the design's |

The body's sides are `+x`, `-x`, `+y`, `-y`, `+z` and `-z`. A panel's are `front`, `back`, `root` (at
its hinge), `tip`, and `left` and `right` as seen from the front with the tip up. On the body, a
panel's front faces outward at 0°, as it does on one of another panel's four thin sides. On that
panel's front or back, it faces the same way as that one's at 180°. Use `lift` to leave room for a
panel that's folded underneath, as examples/wing.json does.

## What "Clear" means

Parts may touch, as folded panels do. Going up to 0.0005 mm into another part counts as touching, and
over 0.001 mm counts as an overlap. A depth in between may go either way.

"Clear" means that nothing overlaps at any sample. Unless you give `--step` or get a warning, it covers
the moments between samples too. In the order, parts only ever touch. In the schedule, no part is ever
more than 0.1 mm into another. That holds for the starts just as they're printed, at any speeds within
the tolerance, and times get more decimal places if they need them.

The program picks a step from the parts' sizes, and makes it finer (1°, 0.5°, 0.25°, 0.1° and so on)
until all of that holds or the design is blocked. So no motor limit, speed, tolerance or timer changes
whether a design is blocked, with two exceptions. One is an overlap of 0.0005 to 0.001 mm. The other is
an overlap that's too brief for a step of 0.001° to show. That gets the thin-part warning below, but
may block the design if a slower hinge happens to be sampled in it.

### The two warnings

A clear report may end with either of these lines, or with both. The schedule is still printed, and the
exit code is still 0.

**The thin-part warning** says that the step is too coarse to rule out a clash. You get it if even
0.001° isn't fine enough, or if your own `--step` would let one part jump through another.

    Careful: at this step, a thin part could pass through another between samples.

**The hidden-overlap warning** only comes with both `--step` and `--timer`. A move may skip a tick
because two parts would overlap at a sample, though they also overlap when that move is made one at a
time. Waiting only puts the overlap between two samples, so the report names the first such parts.

    Careful: b and post overlap between samples. Try it without --step.

With `--step` or the thin-part warning, a printed start may be off by up to a quarter of a step, and
isn't checked.

## Hinges that are fast or slow

A panel may have its own speed, and `speed_tolerance` or `--tolerance` says by how many percent each
hinge may be fast or slow. Each starts on time, and turns at a steady speed in its range, whatever the
others do. "Clear" then holds at every mix of those speeds, and the totals say "at most".

A move lasts for the fewest whole samples in which it would open at its slowest, and holds its motor
until then. The animation shows the stated speeds, and a hinge's bar is paler from when it could first
be open. `--step` can't be used with a tolerance or with different speeds, and no hinge may be more than
100 times as fast as another.

With a tolerance or different speeds, the step only gets finer if the order needs that, because a part
does more than touch something. A start that isn't clear just gives way to a later one.

## A flight timer

`--timer SECONDS` starts each hinge on a tick of a timer, which ticks at 0 s and every SECONDS after
that. It takes 0.01 to 10, with at most two decimal places, and works with every other option. A move
that would start between two ticks waits for the first that works. Starts are printed exactly, so the
table can be copied as it stands.

A tick needn't fall on a sample. The hinge is checked as starting right on the tick. Its move lasts
just as long as without a timer, and its motor is free from that end, so the table as printed never
has more hinges moving than motors. The count of samples runs to the first at or after the last end.

The table, the time that it opens in, the count of samples and the animation include the waits. "One
at a time" doesn't, so it may be the shorter. A blocked design has the same report and picture with a
timer as without one.

## Limits

- A design that only opens with two hinges turning together is blocked, as examples/snagged.json is.
- A hinge makes one whole move, and never stops partway or turns back.
- A move may start as another ends, with no rest for the motor, and without a timer, rounding may
  print its start as just before that motor is free.
- The tolerance covers a hinge's speed, and not a late start or a speed that changes on the way.
- The search never gives up, however long it takes.
- Panels are rectangles, and a design can't say how an antenna is turned about its length.

**A start that takes too long to settle is passed over.** This only happens with a tolerance or
different speeds. The schedule is still safe, but may be longer than it need be. To settle a start, the
program halves the ranges of time and speed until each part of them is clear. A halving costs one unit
of work for each hinge between the two parts in question, and a schedule has 40 million units. A start
may use a sixteenth of those that are left, or 30,000 if that's more, so the answer doesn't depend on
the computer's speed. In our trials, this mostly affected long chains with many hinges moving at once.
Four wings of ten panels at 10% had no such start with twelve motors, but had some with twenty. In a
small design it's rare, and takes two edges that nearly touch for a long way.

## How long it takes

The examples take well under a second, and so do most designs of four or five panels with a tolerance.
Of 8,000 such designs, drawn at random with tolerances of up to 50%, the slowest took about 5 s.

Every sample is checked, so thin or long panels cost time by needing a finer step. Each time that the
step gets finer, the design is planned again. These times are on four cores, for the four wings of ten
panels in test/large.sh. Unless a row says otherwise, they're 2 mm thick and have four motors.

| Forty panels | Rough time |
|-|-|
| As they are, or with a tolerance of 10% | 3 s |
| 0.5 mm thick | 5 s |
| 0.1 mm thick | 20 s |
| 0.025 mm thick | 30 to 40 s |
| With a tolerance of 10% and forty motors | 30 to 40 s |
| With a tolerance of 10%, and one hinge 100 times as fast as the rest | 1 minute |

That last row has 19 million samples, and fewer motors would make more. A timer's waits cost next to
nothing, however many samples they add.

A long chain that snags at the very end can take twice as long for each panel in the chain, even if
another order turns out to be clear. One wing of fourteen takes 10 to 15 s, and one of sixteen takes 40
to 50 s.

## What's proved and what's only tested

Stet's compiler proves some rules for every design. Others are checked each time that the program runs,
and the rest are only tested. `stet prove --thorough` runs the proofs, and
`stet test --thorough --scripts` runs the tests. Two gaps apply to all that follows.
- **Apart from the check of the printed starts, the proofs and checks are of the exact schedule.**
  Without a timer, a printed start may be rounded by up to a quarter of a step, so it may come just
  before a motor is free. With `--timer`, starts are printed exactly.
- **The proofs measure time by how far the fastest hinge turns in it.** Converting between that and your
  seconds and speeds is only tested, as are the report's text and what the picture shows.

### Proved

These hold for every plan that's called clear.
- Every hinge starts at its stowed angle and finishes exactly at its open one. It never turns back,
  and at its stated speed it never moves more than one step at a time.
- At any speeds within the tolerance, each hinge is open by its end, and no more hinges move at once
  than the motor limit.
- The schedule has one row for each hinge, in order of starting, with the start, the end and the
  angles that were checked.
- With a timer, each row's start is a whole number of its ticks, and the row lasts as many samples as
  it would from 0 s.

These hold for the rest of the command.
- What's planned is the file that you named, with the motor limit, tolerance and timer that you asked
  for. No panel or antenna is left out. The body's size, each antenna's thickness, and each panel's
  parent, size and two angles are the file's. Where the hinges, the antennas' ends and the sun are put
  is only tested.
- A panel keeps its size, and is placed by its own hinge and those that carry it. A hinge's line stays
  where it's mounted, and the body and antennas stay still. The arithmetic that turns a panel is only
  tested, and so is its staying rigid and joined.
- The report and the picture are made from the planner's answer for that design. Apart from `--help`,
  a run exits with 0 only when the plan is clear and both have been written.
- `--step` is used as you gave it, and never with a tolerance or different speeds. Without it, the
  step is a round one. It only gets finer when the check between samples fails, or the order overlaps
  at a slower hinge's sample.
- The picture is only saved once its file has been found not to be the design, and neither its name
  nor that of the file that it links to ends in `.json`, in capitals or not.

### Checked on every run

It isn't proved outright that parts don't overlap. What's proved is that none of these checks can be
skipped, and that they leave out no panel or other part. The geometry that they rely on is only tested.
- Before a plan is called clear, each panel is tested against every other part at every sample of the
  schedule, at the stated speeds. While every hinge waits, one test stands for many samples, which are
  proved to have the same pose. An overlap here would stop the program, with nothing written.
- Before a clash is reported, its two parts are found to overlap in that pose, by over 0.0004 mm. If
  they didn't, the program would stop in the same way.
- Without `--step`, each panel is tested against every other part between the samples, both in the
  schedule and in the order after "One at a time". With a tolerance, the schedule is also tested at
  every mix of speeds, however long that takes. A plan that fails is only called clear at 0.001°, and
  its report then ends with the thin-part warning.
- Without `--step` or that warning, a schedule whose starts are rounded is tested between the samples
  again, from its starts as printed. Reading those back from their digits is only tested.

### Only tested

Many of these tests use designs that are drawn at random, and a separate, plain model of this page.
- The parts are where this page says. They're compared with the model, on designs that use every field,
  face and edge. Whether two parts overlap is compared with a test of their edges.
- The check between samples finds every overlap of more than 0.1 mm, or 0.001 mm in the order, and none
  that's much less. It's compared with the model, followed in tiny steps, on designs that just hit or
  just miss.
- The check at every mix of speeds does the same. It's compared with a search of the model's moments
  and speeds. On designs of four panels, it's only slow for parts that come within 2 mm of just touching.
- A move gets the earliest start that works, and times have no more places than they need.
- No motor limit, speed, tolerance or timer changes whether a design is blocked. That's tried on designs
  that brush an antenna by 0.002 to 0.1 mm, or miss it by as much.
- A move waits for a timer no longer than it has to, and a blocked design's report and picture are the
  same with one.
- An overlap that a tick was skipped for is warned of, if the move has it one at a time too.
- Panels stay rigid, and joined at their hinges, even in a chain of 300.
- An order is found whenever there is one, and it's clear at its samples one move at a time. A clash can
  be reached by the moves that are printed, and no order opens all of the hinges that are blamed. These
  are compared with an exhaustive search, on designs of five or six panels.
- The report says what was planned. Its schedule is read back, compared with the plan, and followed on
  the model, with and without a timer, at speeds from the slowest to the fastest.
- The default step doesn't jump over a thin part, and a coarser one is warned of.
- The sunlit area agrees with a count of rays, with cells on either side or both.
- The JSON and the options are read rightly, and bad ones are refused.
- The picture shows the plan, and has a clash in view. No test plays the animation in a browser.

## Finding your way in the code

NOTES.md has the rules that must always hold, and the finer ones that this page leaves out. Each module
in src/ begins by saying what it's for, and these are the ones to read first.

| Module | Its job |
|-|-|
| main, design | They read the command line and the design. |
| units, depths | They define angles and time, and every limit on overlap. |
| answer | It chooses the step, and decides what's called clear. |
| plan, search, schedule, final_check | They find an order at one step, overlap its moves, and check the result. |
| graze, spread | They look between the samples, and at every mix of speeds. |
| report, animation | They write the report and the picture. |
