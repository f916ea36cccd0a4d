# Reviews

## 2027-01-09, of commit 9e048e3

One bug, and four known gaps for the owner to decide on.

**Tried.** About 11,000 drawn designs of up to six panels, with and without a timer, at mixed speeds
and tolerances. Each printed schedule was followed on a separate model, at drawn speeds in range, and
each "No order is clear" was compared with an exhaustive search. None had an overlap of over 0.1 mm, a
start off its tick, too many motors, a false block or a panic, and no timer changed a blocked report.
Another 26,000 were only timed, at 10% or 20%. Also tried: Kestrel at every tolerance, forty panels
with a 0.01 s timer, odd values of `--timer`, odd names and numbers, JSON that's cut short or doubled,
links and pipes as files, and the last frame of both examples in a browser.

### Bug: with a tolerance, a design of three or four panels can run for many minutes

    {"motors": 4, "body": [100, 100, 100], "panels": [
     {"name": "a", "face": "+x", "edge": "-z", "lift": 4,
      "width": 40, "length": 190, "thickness": 3, "stowed": 90, "open": 0},
     {"name": "b", "face": "-x", "edge": "+z",
      "width": 190, "length": 60, "thickness": 2, "stowed": 90, "open": 180},
     {"name": "b flap", "parent": "b", "face": "front", "edge": "right",
      "width": 100, "length": 290, "thickness": 3, "stowed": 0, "open": 100},
     {"name": "a tip", "parent": "a", "face": "back", "edge": "tip",
      "width": 96, "length": 60, "thickness": 1, "stowed": 0, "open": 180}]}

    wings four.json four.svg --tolerance 10

**Right answer:** a clear report, in seconds. README.md says that forty panels at 10% take a few
seconds, or about 40 s if they all have motors, and that a start which takes too long to settle is
passed over. This design takes 0.03 s or less with no tolerance, at 1%, or at 10% with `--motors 3`,
which gives a schedule that holds for four motors too.

**What it did:** it printed and wrote nothing for 20 minutes, with one core busy, and was then stopped.
At 2% it was stopped after 100 s.

It isn't the only one. Of the 26,000 designs, 15 took over 15 s, and at least four of those, all at
10%, were still running after 280 s. This smaller one does finish, with a right schedule. It takes
about 60 s with `--tolerance 20`, and 0.01 s with `--tolerance 5`.

    {"motors": 3, "body": [100, 100, 200], "panels": [
     {"name": "a", "face": "-x", "edge": "+y", "width": 190, "length": 190, "thickness": 2, "stowed": 90, "open": 180, "lift": 10, "shift": -21},
     {"name": "b", "parent": "a", "face": "back", "edge": "left", "width": 40, "length": 290, "thickness": 8, "stowed": 90, "open": 14},
     {"name": "c", "face": "-x", "edge": "-z", "width": 100, "length": 190, "thickness": 1, "stowed": 0, "open": 90, "lift": 4}]}

### For the owner to decide

**1. Without a timer, following the printed table can put a panel over 0.1 mm into something.**

    {"motors": 2, "degrees_per_second": 45, "body": [100, 100, 300], "panels": [
     {"name": "wing", "face": "+x", "edge": "+z", "lift": 8,
      "width": 96, "length": 290, "thickness": 8, "stowed": 0, "open": 90},
     {"name": "tip", "parent": "wing", "face": "back", "edge": "tip",
      "width": 96, "length": 207, "thickness": 8, "stowed": 0, "open": 180}]}

This is "Clear", with the tip starting at 0.33 s. The start that was checked is 0.3333 s, and is clear.
Started at 0.33 s, the tip is 0.3 mm into the body at 0.74 s, by the separate model. The program agrees
that they overlap there, if it's given 33.456° and 18.606° as the stowed angles. NOTES.md allows a
quarter of a step of rounding, but its rules 7 and 8 read as a promise about the printed table. It's
rare: one of 700 variants of this design. `--timer 0.01` avoids it. Should the printed starts be the
ones that are checked?

**2. A move that starts between samples can cost the next one a whole tick** (the first open question
in NOTES.md). Take one motor, 25° a second, `--timer 0.5`, and three free panels that open to 87°, 100°
and 90°. The second starts at 3.50 s and is open at exactly 7.50 s, but its row ends at 7.52 s, so the
third waits until 8.00 s. The ticket says that a move waits "no longer than it has to".

**3. A move can skip a tick for no gain** (the second open question).

    {"motors": 1, "degrees_per_second": 25, "body": [100, 100, 200],
     "antennas": [{"name": "rod", "from": [190.837, -80, -40.353], "to": [190.837, 80, -40.353], "thickness": 4}],
     "panels": [
     {"name": "a", "face": "-x", "edge": "+z", "width": 96, "length": 196, "thickness": 3, "stowed": 0, "open": 85},
     {"name": "b", "face": "+x", "edge": "+z", "width": 96, "length": 196, "thickness": 3, "stowed": 0, "open": 90}]}

With `--timer 0.5`, a ends at 3.40 s, and b starts at 4.00 s and not 3.50 s, though nothing else is
moving. It brushes the rod by 0.02 mm either way, and the wait only keeps that between two samples. A
timer can also block such a design, as NOTES.md says, but no case of that was found.

**4. A long blocked chain is slow,** as README.md says. One wing folded like those in test/large.sh,
whose last panel opens to a place between two rods, took 12 s with 14 panels, 37 s with 16, and 116 s
with 18. Nothing is printed meanwhile.
