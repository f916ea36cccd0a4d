// The command with a tolerance, or with hinges that have different speeds.
import server/scenarios { CommandResult, run_command, write_file }
import ./catalog {
  crossbar, kestrel, kestrel_report, loose_pair, loosely_snagged, side_panel, snagged_report,
  three_units, tip_panel, tucked,
}
import ./drafts { Draft, Leaf }
import ./main { all_files, refusal, run_and_draw, run_draft, with_tool }

const loose_kestrel_report = """
  Kestrel 3U
  Clear: it opens in at most 15.667 s with 3 motors.
  One at a time, it takes at most 40.000 s: east, east tip, east flap, west, west tip, west flap, north, south.

      start       end    from      to  hinge
    0.000 s   3.333 s      0°     90°  east
    0.000 s   6.667 s      0°    180°  east flap
    2.333 s   9.000 s      0°    180°  east tip
    3.333 s   6.667 s      0°     90°  west
    6.667 s  13.333 s      0°    180°  west tip
    6.667 s  13.333 s      0°    180°  west flap
    9.000 s  12.333 s      0°     90°  north
   12.333 s  15.667 s      0°     90°  south

  Nothing overlaps at any of 4,701 steps, 0.1° apart.
  That holds with each hinge up to 10% fast or slow.

  """

test "a tolerance leaves a margin, and the report says so" with scenarios {
  with_tool(() => {
    expect run_command("kestrel.json d.svg --tolerance 10")
      == CommandResult { stdout: loose_kestrel_report }
  })
}

test "--tolerance replaces the design's tolerance" with scenarios {
  with_tool(() => {
    loose = Draft { ..kestrel(), speed_tolerance: 10 }
    expect run_draft(loose).stdout == loose_kestrel_report
    expect run_draft(loose, "--tolerance 0").stdout == kestrel_report
    expect run_draft(Draft { ..loose, speed_tolerance: 50 }, "--tolerance 10").stdout
      == loose_kestrel_report
  })
}

const tucked_report = """
  Tucked
  Clear: it opens in 11.60 s with 2 motors.
  One at a time, it takes 13.20 s: wing, tip.

      start       end    from      to  hinge
     0.00 s    6.00 s      0°     90°  wing
     4.40 s   11.60 s      0°    180°  tip

  Nothing overlaps at any of 291 steps, 1° apart.

  """

test "each hinge may have its own speed" with scenarios {
  with_tool(() => {
    expect run_draft(tucked(15, 25)) == CommandResult { stdout: tucked_report }
  })
}

const pair_report = """
  Pair
  Clear: it opens in at most 17.63 s with 1 motor.
  One at a time, it takes at most 17.63 s: east, west.

      start       end    from      to  hinge
     0.00 s    3.33 s      0°     90°  east
     3.33 s   17.63 s      0°     90°  west

  Nothing overlaps at any of 530 steps, 1° apart.
  That holds with each hinge up to 10% fast or slow.

  """

test "a move holds its motor until it would be open at its slowest" with scenarios {
  with_tool(() => {
    expect run_draft(loose_pair(7)) == CommandResult { stdout: pair_report }
  })
}

fn boom() -> Draft {
  tip = Leaf { ..tip_panel("front", 200, 3), inset: -5, stowed: 90, open: 270 }
  Draft {
    name: "Boom",
    motors: 2,
    speed_tolerance: 50,
    body: three_units,
    antennas: [crossbar("bar", 353, -244, 4)],
    panels: [side_panel("wing", "+x", 290, 3), tip],
  }
}

const boom_report = """
  Boom
  Clear: it opens in at most 12.67 s with 2 motors.
  One at a time, it takes at most 18.00 s: wing, tip.

      start       end    from      to  hinge
     0.00 s    6.00 s      0°     90°  wing
     0.67 s   12.67 s     90°    270°  tip

  Nothing overlaps at any of 761 steps, 0.5° apart.
  That holds with each hinge up to 50% fast or slow.

  """

test "a start that only clashes at speeds between the extremes is passed over" with scenarios {
  with_tool(() => {
    expect run_draft(boom()) == CommandResult { stdout: boom_report }
  })
}

const four = """
  \{"name": "Four", "motors": 4, "body": [100, 100, 100],
   "panels": [
     \{"name": "a", "face": "+x", "edge": "-z", "lift": 4,
      "width": 40, "length": 190, "thickness": 3, "stowed": 90, "open": 0},
     \{"name": "b", "face": "-x", "edge": "+z",
      "width": 190, "length": 60, "thickness": 2, "stowed": 90, "open": 180},
     \{"name": "b flap", "parent": "b", "face": "front", "edge": "right",
      "width": 100, "length": 290, "thickness": 3, "stowed": 0, "open": 100},
     \{"name": "a tip", "parent": "a", "face": "back", "edge": "tip",
      "width": 96, "length": 60, "thickness": 1, "stowed": 0, "open": 180}]}
  """

const four_report = """
  Four
  Clear: it opens in at most 7.000 s with 4 motors.
  One at a time, it takes at most 17.040 s: a, b flap, b, a tip.

      start       end    from      to  hinge
    0.000 s   3.333 s     90°      0°  a
    0.000 s   3.707 s      0°    100°  b flap
    0.333 s   7.000 s      0°    180°  a tip
    1.500 s   4.833 s     90°    180°  b

  Nothing overlaps at any of 2,101 steps, 0.1° apart.
  That holds with each hinge up to 10% fast or slow.

  """

const trio = """
  \{"name": "Trio", "motors": 3, "body": [100, 100, 200],
   "panels": [
     \{"name": "a", "face": "-x", "edge": "+y", "lift": 10, "shift": -21,
      "width": 190, "length": 190, "thickness": 2, "stowed": 90, "open": 180},
     \{"name": "b", "parent": "a", "face": "back", "edge": "left",
      "width": 40, "length": 290, "thickness": 8, "stowed": 90, "open": 14},
     \{"name": "c", "face": "-x", "edge": "-z", "lift": 4,
      "width": 100, "length": 190, "thickness": 1, "stowed": 0, "open": 90}]}
  """

const trio_report = """
  Trio
  Clear: it opens in at most 4.417 s with 3 motors.
  One at a time, it takes at most 10.667 s: a, b, c.

      start       end    from      to  hinge
    0.000 s   3.750 s     90°    180°  a
    0.000 s   3.167 s     90°     14°  b
    0.667 s   4.417 s      0°     90°  c

  Nothing overlaps at any of 531 steps, 0.25° apart.
  That holds with each hinge up to 20% fast or slow.

  """

test "a small design with a tolerance is answered without a long wait" with scenarios {
  (source, percent, stdout) = each((four, 10, four_report), (trio, 20, trio_report))
  with_tool(() => {
    write_file("d.json", source)
    expect run_command("d.json d.svg --tolerance {percent}") == CommandResult { stdout }
  })
}

const stepped_report = """
  Tucked
  Clear: it opens in 16.00 s with 2 motors.
  One at a time, it takes 18.00 s: wing, tip.

      start       end    from      to  hinge
     0.00 s    6.00 s      0°     90°  wing
     4.00 s   16.00 s      0°    180°  tip

  Nothing overlaps at any of 121 steps, 2° apart.
  Careful: at this step, a thin part could pass through another between samples.

  """

test "one speed on every panel, with no tolerance, is as if it were the design's" with scenarios {
  with_tool(() => {
    own_speeds = Draft { ..tucked(15, 15), speed_tolerance: 10 }
    ran = run_and_draw(own_speeds, "--tolerance 0 --step 2")
    expect ran.0 == CommandResult { stdout: stepped_report }
    expect run_and_draw(Draft { ..tucked(none, none), degrees_per_second: 15 }, "--step 2") == ran
  })
}

test "a blocked report is the same whatever the speeds" with scenarios {
  with_tool(() => {
    expect run_draft(loosely_snagged()) == CommandResult { exit_code: 1, stdout: snagged_report }
  })
}

test "speeds and tolerances that can't be planned for are refused, and nothing is written"
    with scenarios {
  with_tool(() => {
    write_file("uneven.json", tucked(15, 25).file())
    write_file("loose.json", loose_pair(30).file())
    write_file("apart.json", loose_pair(0.29).file())
    write_file("stopped.json", loose_pair(0).file())
    before = all_files()
    for arguments in ["uneven.json", "loose.json", "kestrel.json --tolerance 1"] {
      expect run_command("{arguments} d.svg --step 1")
        == refusal("--step can't be used with a tolerance or with different speeds")
    }

    expect run_command("apart.json d.svg")
      == refusal("no hinge may be more than 100 times as fast as another")
    expect run_command("stopped.json d.svg")
      == refusal(`"panels[1].degrees_per_second": must be 0.001 to 100000`)
    for percent in ["51", "-1", "2.5", "10%"] {
      expect run_command("kestrel.json d.svg --tolerance {percent}").exit_code == 2
    }

    expect all_files() == before
    expect run_draft(tucked(0.29, 29), "--tolerance 50").exit_code == 0
  })
}
