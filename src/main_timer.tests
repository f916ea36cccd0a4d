// The command with a flight timer.
import random
import server/scenarios { CommandResult, run_command, write_file }
import ./catalog {
  bar_and_post, crossbar, kestrel, kestrel_report, loose_pair, loosely_snagged, pair, side_panel,
  snagged_report, thin_part_warning, three_units, tucked, two_units,
}
import ./drafts { Antenna, Draft, Leaf }
import ./main { all_files, run_and_draw, run_draft, with_tool }
import ./printout { Printout }
import ./units

const timed_pair_report = """
  Pair
  Clear: it opens in 7.00 s with 1 motor.
  One at a time, it takes 6.33 s: east, west.

      start       end    from      to  hinge
     0.00 s    3.33 s      0°    100°  east
     4.00 s    7.00 s      0°     90°  west

  Nothing overlaps at any of 211 steps, 1° apart.
  Every start is on a tick of the 1 s timer.

  """

const timed_loose_pair_report = """
  Pair
  Clear: it opens in at most 17.80 s with 1 motor.
  One at a time, it takes at most 17.63 s: east, west.

      start       end    from      to  hinge
     0.00 s    3.33 s      0°     90°  east
     3.50 s   17.80 s      0°     90°  west

  Nothing overlaps at any of 535 steps, 1° apart.
  That holds with each hinge up to 10% fast or slow.
  Every start is on a tick of the 0.5 s timer.

  """

const timed_tucked_report = """
  Tucked
  Clear: it opens in 12.20 s with 2 motors.
  One at a time, it takes 13.20 s: wing, tip.

      start       end    from      to  hinge
     0.00 s    6.00 s      0°     90°  wing
     5.00 s   12.20 s      0°    180°  tip

  Nothing overlaps at any of 306 steps, 1° apart.
  Every start is on a tick of the 1 s timer.

  """

const timed_stepped_report = """
  Tucked
  Clear: it opens in 16.80 s with 2 motors.
  One at a time, it takes 18.00 s: wing, tip.

      start       end    from      to  hinge
     0.00 s    6.00 s      0°     90°  wing
     4.80 s   16.80 s      0°    180°  tip

  Nothing overlaps at any of 127 steps, 2° apart.
  Every start is on a tick of the 1.2 s timer.
  Careful: at this step, a thin part could pass through another between samples.

  """

test "with a timer, each move waits for a tick, and the report says so" with scenarios {
  with_tool(() => {
    for (draft, flags, stdout) in [
      (pair(east_open: 100), "--timer 1", timed_pair_report),
      (loose_pair(7), "--timer 0.5", timed_loose_pair_report),
      (tucked(15, 25), "--timer 1", timed_tucked_report),
      (
        Draft { ..tucked(15, 15), speed_tolerance: 10 },
        "--tolerance 0 --step 2 --timer 1.2",
        timed_stepped_report,
      ),
    ] {
      expect run_draft(draft, flags) == CommandResult { stdout }
    }

    expect run_command("kestrel.json d.svg --timer 1")
      == CommandResult { stdout: kestrel_report + "Every start is on a tick of the 1 s timer.\n" }
  })
}

// Samples are 0.04 s apart, so the tick at 4.1 s is halfway between two.
const between_samples_report = """
  Pair
  Clear: it opens in 7.70 s with 1 motor.
  One at a time, it takes 7.60 s: east, west.

      start       end    from      to  hinge
     0.00 s    4.00 s      0°    100°  east
     4.10 s    7.70 s      0°     90°  west

  Nothing overlaps at any of 194 steps, 1° apart.
  Every start is on a tick of the 2.05 s timer.

  """

test "a move starts right on a tick that's between two samples" with scenarios {
  with_tool(() => {
    expect run_draft(Draft { ..pair(100, 25), degrees_per_second: 25 }, "--timer 2.05")
      == CommandResult { stdout: between_samples_report }
  })
}

fn three() -> Draft {
  Draft {
    name: "Three",
    motors: 1,
    degrees_per_second: 25,
    body: two_units,
    panels: [
      side_panel("a", "+x", 196, 2, open: 80),
      side_panel("b", "-x", 196, 2, open: 100),
      side_panel("c", "+y", 196, 2, open: 100),
    ],
  }
}

const three_report = """
  Three
  Clear: it opens in 11.50 s with 1 motor.
  One at a time, it takes 11.20 s: a, b, c.

      start       end    from      to  hinge
     0.00 s    3.20 s      0°     80°  a
     3.50 s    7.50 s      0°    100°  b
     7.50 s   11.50 s      0°    100°  c

  Nothing overlaps at any of 289 steps, 1° apart.
  Every start is on a tick of the 0.5 s timer.

  """

test "a move that starts between samples frees its motor for the tick on which it ends"
    with scenarios {
  with_tool(() => {
    expect run_draft(three(), "--timer 0.5") == CommandResult { stdout: three_report }
  })
}

test "a start on a tick has as many places as the other times" with scenarios {
  with_tool(() => {
    printed = run_command("kestrel.json d.svg --tolerance 10 --timer 1").stdout
    expect printed.contains("\n  3.000 s   9.667 s      0°    180°  east tip\n")
  })
}

test "a timer is 0.01 to 10 s, with at most two places, or else nothing is written" with scenarios {
  with_tool(() => {
    write_file("d.json", pair(east_open: 100).file())
    before = all_files()
    for seconds in ["0", "0.125", "0.009", "10.01", "-1", "1s", "nan", ""] {
      ran = run_command("d.json d.svg --timer {seconds}")
      expect ran.exit_code == 2 and ran.stdout == "" and ran.stderr.contains("--timer")
    }

    expect all_files() == before
    for (seconds, shown) in [("0.01", "0.01"), ("0.50", "0.5"), ("10", "10"), ("10.00", "10")] {
      expect run_command("d.json d.svg --timer {seconds}").stdout.ends_with(" {shown} s timer.\n")
    }
  })
}

test "a timer doesn't clear a design that only a finer step shows to be blocked" with scenarios {
  with_tool(() => {
    blocked = run_and_draw(bar_and_post())
    expect blocked.0.stdout.contains("Blocked: petal and post clash as petal reaches 45.75°.")
    expect run_and_draw(bar_and_post(), "--timer 1") == blocked
  })
}

test "a blocked design's report and picture are the same with a timer" with scenarios {
  with_tool(() => {
    blocked = run_and_draw(loosely_snagged())
    expect blocked.0 == CommandResult { exit_code: 1, stdout: snagged_report }
    expect run_and_draw(loosely_snagged(), "--timer 0.5") == blocked
  })
}

// At a step of 1°, b passes through the post between two samples.
fn post() -> Draft {
  Draft {
    name: "Post",
    motors: 1,
    degrees_per_second: 25,
    body: three_units,
    antennas: [crossbar("post", -261.1, -56.9, 10)],
    panels: [side_panel("a", "+x", 290, 10, open: 85), side_panel("b", "-x", 290, 1)],
  }
}

const post_report = """
  Post
  Clear: it opens in 7.60 s with 1 motor.
  One at a time, it takes 7.00 s: a, b.

      start       end    from      to  hinge
     0.00 s    3.40 s      0°     85°  a
     4.00 s    7.60 s      0°     90°  b

  Nothing overlaps at any of 191 steps, 1° apart.
  Every start is on a tick of the 0.5 s timer.
  Careful: b and post overlap between samples. Try it without --step.

  """

test "with --step, an overlap that a move skips a tick for but can't avoid is warned of"
    with scenarios {
  with_tool(() => {
    expect run_draft(post(), "--step 1 --timer 0.5") == CommandResult { stdout: post_report }
  })
}

test "if both warnings are due, the one about a thin part comes last" with scenarios {
  with_tool(() => {
    thin = Draft { ..post(), name: "Thin post", antennas: [crossbar("post", -255.8, -51.7, 1)] }
    stdout = "Thin post{post_report.trim_prefix("Post")}{thin_part_warning}\n"
    expect run_draft(thin, "--step 1 --timer 0.5") == CommandResult { stdout }
  })
}

fn timed_printout(draft: Draft, flags: Str) -> Printout {
  told = printout.read_clear(draft, run_draft(draft, flags).stdout) else panic("it's clear")
  expect told.timer is not none
  told
}

test "a tick that's skipped for another move, or for a motor, isn't warned of" with scenarios {
  with_tool(() => {
    // The tips wait for their wings to get out of the way.
    told = timed_printout(kestrel(), "--step 0.1 --timer 0.33")
    expect told.rows.any(row => row.start == 2.31 and row.end == 8.31) and told.warnings == []

    // The ticks before 4 s would put a sample in the post, but a has the motor then.
    var later = post()
    later.panels[0].open = 99
    expect timed_printout(later, "--step 1 --timer 0.5").warnings == []
  })
}

test "an overlap that costs a tick is warned of while another hinge is moving too" with scenarios {
  var busy = Draft { ..post(), motors: 2 }
  busy.panels.insert(0, side_panel("c", "+y", 100, 10, open: 180))
  with_tool(() => {
    expect timed_printout(busy, "--step 1 --timer 0.5").warnings
      == ["Careful: b and post overlap between samples. Try it without --step."]
  })
}

// Thin flaps in a row. Each may have a bar that it hits between two samples, though not always
// where a tick would put a sample.
fn flaps_and_bars(edit rng: random.Rng) -> Draft {
  var draft = Draft { motors: 1, degrees_per_second: 25, body: [100.0, 1000.0, 300.0] }
  for index in 0..rng.between(2, 4) {
    draft.panels.push(Leaf {
      name: "p{index}",
      face: "+x",
      edge: "+z",
      shift: F64(index) * 200 - 300,
      width: 96,
      length: 290,
      thickness: 0.5,
      stowed: 0,
      open: units.Degrees.units(rng.between(60, 90) * 1000),
    })

    if rng.chance(0.3) { continue }
    panel = draft.parts(draft.panels.map(_ => 45.3 + 0.4 * rng.float()))[index]
    bar = drafts.bar_at_tip(edit rng, panel, 0.3 * rng.float())
    draft.antennas.push(Antenna { ..bar, name: "bar{index}" })
  }

  draft
}

// With one motor, a move only passes over a tick for an overlap that it has on its own.
test "with --step, the first overlap that cost a tick is warned of, and no other" with scenarios {
  set_time_limit(120s)
  var warned = 0, unseen = 0
  with_tool(() => {
    for seed in 0..60 {
      var rng = random.new(u32(seed))
      draft = flaps_and_bars(edit rng)
      period = [0.25, 0.3, 0.5][seed % 3]
      ran = run_draft(draft, "--step 1 --timer {period}")
      if ran.exit_code == 1 { continue }
      told = printout.read_clear(draft, ran.stdout) else panic("it isn't blocked")

      var free_from = 0.0, expected = List<Text>()
      for hinge, start in told.printed_starts() {
        if start - period > free_from - 1e-9 and expected.is_empty() {
          expected.push(
            "Careful: p{hinge} and bar{hinge} overlap between samples. Try it without --step."
          )
        }

        free_from = start + draft.travel(hinge) / 25
      }

      expect ran.exit_code == 0 and told.timer is not none
      expect told.warnings == expected + [thin_part_warning]
      if not expected.is_empty() { warned += 1 } else if draft.antennas.size > 0 { unseen += 1 }
    }
  })

  // Otherwise the drawn designs would be too easy to show anything.
  expect warned >= 5 and unseen >= 5
}
