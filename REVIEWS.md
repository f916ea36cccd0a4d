# Reviews

## 2027-01-09, of commit 9e048e3

One bug, and four known gaps for the owner to decide on.

**Tried.** About 11,000 drawn designs of up to six panels, with and without a timer, at mixed speeds
and tolerances. Each printed schedule was followed on a separate model, at drawn speeds in range, and
each "No order is clear" was compared with an exhaustive search. None had an overlap of over 0.1 mm, a
start off its tick, too many motors, a false block or a panic, and no timer changed a blocked report.
Another 26,000 were only timed, at 10% or 20%. Also tried: Kestrel at every tolerance, forty panels
with a 0.01 s timer, odd values of `--timer`, odd names and numbers, JSON that's cut short or doubled,
links and pipes as files, and the last frame of both examples in a browser.

### Bug: with a tolerance, a design of three or four panels can run for many minutes

    {"motors": 4, "body": [100, 100, 100], "panels": [
     {"name": "a", "face": "+x", "edge": "-z", "lift": 4,
      "width": 40, "length": 190, "thickness": 3, "stowed": 90, "open": 0},
     {"name": "b", "face": "-x", "edge": "+z",
      "width": 190, "length": 60, "thickness": 2, "stowed": 90, "open": 180},
     {"name": "b flap", "parent": "b", "face": "front", "edge": "right",
      "width": 100, "length": 290, "thickness": 3, "stowed": 0, "open": 100},
     {"name": "a tip", "parent": "a", "face": "back", "edge": "tip",
      "width": 96, "length": 60, "thickness": 1, "stowed": 0, "open": 180}]}

    wings four.json four.svg --tolerance 10

**Right answer:** a clear report, in seconds. README.md says that forty panels at 10% take a few
seconds, or about 40 s if they all have motors, and that a start which takes too long to settle is
passed over. This design takes 0.03 s or less with no tolerance, at 1%, or at 10% with `--motors 3`,
which gives a schedule that holds for four motors too.

**What it did:** it printed and wrote nothing for 20 minutes, with one core busy, and was then stopped.
At 2% it was stopped after 100 s.

It isn't the only one. Of the 26,000 designs, 15 took over 15 s, and at least four of those, all at
10%, were still running after 280 s. This smaller one does finish, with a right schedule. It takes
about 60 s with `--tolerance 20`, and 0.01 s with `--tolerance 5`.

    {"motors": 3, "body": [100, 100, 200], "panels": [
     {"name": "a", "face": "-x", "edge": "+y", "width": 190, "length": 190, "thickness": 2, "stowed": 90, "open": 180, "lift": 10, "shift": -21},
     {"name": "b", "parent": "a", "face": "back", "edge": "left", "width": 40, "length": 290, "thickness": 8, "stowed": 90, "open": 14},
     {"name": "c", "face": "-x", "edge": "-z", "width": 100, "length": 190, "thickness": 1, "stowed": 0, "open": 90, "lift": 4}]}

### For the owner to decide

**1. Without a timer, following the printed table can put a panel over 0.1 mm into something.**

    {"motors": 2, "degrees_per_second": 45, "body": [100, 100, 300], "panels": [
     {"name": "wing", "face": "+x", "edge": "+z", "lift": 8,
      "width": 96, "length": 290, "thickness": 8, "stowed": 0, "open": 90},
     {"name": "tip", "parent": "wing", "face": "back", "edge": "tip",
      "width": 96, "length": 207, "thickness": 8, "stowed": 0, "open": 180}]}

This is "Clear", with the tip starting at 0.33 s. The start that was checked is 0.3333 s, and is clear.
Started at 0.33 s, the tip is 0.3 mm into the body at 0.74 s, by the separate model. The program agrees
that they overlap there, if it's given 33.456° and 18.606° as the stowed angles. NOTES.md allows a
quarter of a step of rounding, but its rules 7 and 8 read as a promise about the printed table. It's
rare: one of 700 variants of this design. `--timer 0.01` avoids it. Should the printed starts be the
ones that are checked?

**2. A move that starts between samples can cost the next one a whole tick** (the first open question
in NOTES.md). Take one motor, 25° a second, `--timer 0.5`, and three free panels that open to 87°, 100°
and 90°. The second starts at 3.50 s and is open at exactly 7.50 s, but its row ends at 7.52 s, so the
third waits until 8.00 s. The ticket says that a move waits "no longer than it has to".

**3. A move can skip a tick for no gain** (the second open question).

    {"motors": 1, "degrees_per_second": 25, "body": [100, 100, 200],
     "antennas": [{"name": "rod", "from": [190.837, -80, -40.353], "to": [190.837, 80, -40.353], "thickness": 4}],
     "panels": [
     {"name": "a", "face": "-x", "edge": "+z", "width": 96, "length": 196, "thickness": 3, "stowed": 0, "open": 85},
     {"name": "b", "face": "+x", "edge": "+z", "width": 96, "length": 196, "thickness": 3, "stowed": 0, "open": 90}]}

With `--timer 0.5`, a ends at 3.40 s, and b starts at 4.00 s and not 3.50 s, though nothing else is
moving. It brushes the rod by 0.02 mm either way, and the wait only keeps that between two samples. A
timer can also block such a design, as NOTES.md says, but no case of that was found.

**4. A long blocked chain is slow,** as README.md says. One wing folded like those in test/large.sh,
whose last panel opens to a place between two rods, took 12 s with 14 panels, 37 s with 16, and 116 s
with 18. Nothing is printed meanwhile.

## 2027-01-09, second review, of commit 55880bd

One small bug, and three things for the owner to decide. The bug above is still there: its four-panel
design was stopped after 60 s.

**Tried,** where the first review didn't look. None of this gave a wrong answer, a panic or lost data.
- The gauge, the clock and each reported clash, against a separate model, on 3,900 drawn designs. They
  had parts from 0.01 mm to 87 m, speeds from 0.001° to 100,000° a second, `--step` up to 360, and timers.
- The picture's faces, cells and shadows, against traced rays, on 2,700 stills from drawn views. One
  point of about 690,000 differed, and wasn't followed up. In a browser, three loops of Kestrel's
  animation showed all 142 frames, in order and one at a time.
- 900 designs of up to 24 panels, half of them blocked, each at several motor limits, with a timer and
  at mixed speeds. No verdict changed, and no run took over 12 s. Another 9,000 small ones had a hinge
  with nowhere to go, at tolerances of up to 5%.
- A chain of 40 panels, a design of 100, and one with 225 antennas, each under 20 s. Forty thin panels
  take longer than README.md's "few seconds": up to 17 s at 0.1 mm, and 39 s at 0.025 mm.
- Hard links, broken and looping links, `b.json/` as the picture, twelve runs saving to one name, a full
  standard output, repeated keys and options, and markup and non-characters in names.

### Bug: a blocked design can become "Clear" when it's given a tolerance or a second speed

    {"motors": 2, "body": [100, 100, 300],
     "antennas": [{"name": "bar", "from": [295, -80, -29], "to": [295, 80, -29], "thickness": 10},
      {"name": "post", "from": [-263, -80, -57], "to": [-263, 80, -57], "thickness": 10}],
     "panels": [
     {"name": "wing", "face": "+x", "edge": "+z", "width": 96, "length": 290, "thickness": 10, "stowed": 0, "open": 90},
     {"name": "tip", "parent": "wing", "face": "front", "edge": "tip", "width": 96, "length": 280, "thickness": 10, "stowed": 0, "open": 180},
     {"name": "petal", "face": "-x", "edge": "+z", "width": 96, "length": 290, "thickness": 1, "stowed": 0, "open": 90}]}

With no options, it exits with 1: "Blocked: petal and post clash as petal reaches 45.75°", and "No order
is clear". Then run it with `--tolerance 10`.

**Right answer:** blocked again. README.md says, under "Only tested", that "a blocked design stays so at
other speeds". The petal meets the post at any speed, and a range of 10% includes the stated speeds.

**What it did:** it exited with 0, and printed "Clear: it opens in at most 10.83 s with 2 motors" and
"That holds with each hinge up to 10% fast or slow". It's also clear at 1%, or if just the wing's speed
is 29° a second.

The harm is small, since the overlap is 0.06 mm, which "Clear" allows. The program also follows the
rule in NOTES.md that only the order makes the step finer at other speeds. So the owner may prefer to
change README.md's sentence.

### For the owner to decide

**1. With `--step`, a timer can make the program find a deep overlap, and then hide it.** This is the
second open question in NOTES.md. The first review's case was 0.02 mm deep, but this one is 1.4 mm.

    {"motors": 1, "degrees_per_second": 25, "body": [100, 100, 300],
     "antennas": [{"name": "post", "from": [-261.1, -80, -56.9], "to": [-261.1, 80, -56.9], "thickness": 10}],
     "panels": [
     {"name": "a", "face": "+x", "edge": "+z", "width": 96, "length": 290, "thickness": 10, "stowed": 0, "open": 85},
     {"name": "b", "face": "-x", "edge": "+z", "width": 96, "length": 290, "thickness": 1, "stowed": 0, "open": 90}]}

With `--step 1 --timer 0.5`, b could start at 3.50 s, as it does with no post. That start has a sample
at 45.5°, with b 1.4 mm into the post. So b is put off to 4.00 s, where it hits the post just as hard
between two samples, and the report is "Clear", with no "Careful" line. README.md does say that `--step`
only looks at samples, and without it the design is blocked. Should an overlap that was seen, with
nothing else moving, be reported?

**2. A timer, or one more motor, can turn "Clear" into "No order is clear".** NOTES.md allows this of a
timer, and the first review found no case. Here is one.

    {"motors": 2, "degrees_per_second": 7, "body": [100, 200, 200],
     "antennas": [{"name": "rod", "from": [-80, -181.917, 30.628], "to": [80, -181.917, 30.628], "thickness": 10}],
     "panels": [
     {"name": "a", "face": "+y", "edge": "+z", "width": 100, "length": 100, "thickness": 2, "stowed": 90, "open": 45},
     {"name": "b", "parent": "a", "face": "back", "edge": "right", "lift": 10, "width": 40, "length": 190, "thickness": 8, "stowed": 0, "open": 135},
     {"name": "c", "face": "-y", "edge": "+z", "width": 96, "length": 100, "thickness": 8, "stowed": 0, "open": 90}]}

It's clear with no timer or with `--timer 1`, and blocked with `--timer 0.5`, where c is found 0.02 mm
into the rod. With `--timer 0.5 --motors 1` it's clear again, and so is the bug's design with
`--motors 1`. Neither README.md nor NOTES.md says that the motor limit can change the verdict. Should an
overlap of under 0.1 mm get one verdict, whatever the options? That would settle the bug too.

**3. With quick hinges and a slow timer, the animation is nearly all waiting.** Give Kestrel 180° a
second, `--motors 1` and `--timer 10`. Only 12 of the 142 frames have a hinge moving, so the panels jump
open. The ticket asks for the waits to be shown. Should they be shown shorter than they are?
