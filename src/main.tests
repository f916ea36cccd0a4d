// These tests run the real main on a simulated machine.
import server/scenarios { CommandResult, read_file, run_command, write_file }

const kestrel: Str = embed "../examples/kestrel.json"
const snagged: Str = embed "../examples/snagged.json"

fn with_tool(scene: fn()) {
  files = [("kestrel.json", kestrel), ("snagged.json", snagged)]
  scenarios.run(main, autostart: false, files: files.map(x => (x.0, x.1.bytes)), scene)
}

const kestrel_report = """
  Kestrel 3U
  Clear: it opens in 14.00 s with 3 motors.
  One at a time, it takes 36.00 s: east, east tip, east flap, west, west tip, west flap, north, south.

      start       end    from      to  hinge
     0.00 s    3.00 s      0°     90°  east
     0.00 s    6.00 s      0°    180°  east flap
     2.00 s    8.00 s      0°    180°  east tip
     3.00 s    6.00 s      0°     90°  west
     6.00 s   12.00 s      0°    180°  west tip
     6.00 s   12.00 s      0°    180°  west flap
     8.00 s   11.00 s      0°     90°  north
    11.00 s   14.00 s      0°     90°  south

  Nothing overlaps at any of 4,201 steps, 0.1° apart.

  """

test "a clear design prints its order and its schedule" with scenarios {
  with_tool(() => {
    expect run_command("kestrel.json out.svg") == CommandResult { stdout: kestrel_report }
    expect read_file("out.svg") is some(picture) and picture.contains("Clear: it opens in 14.00 s")
  })
}

test "the motor limit and the step can be chosen" with scenarios {
  with_tool(() => {
    printed = run_command("kestrel.json out.svg --motors 1 --step 5").stdout
    expect printed.contains("Clear: it opens in 36.00 s with 1 motor.")
    expect printed.contains("any of 217 steps, 5° apart.\nCareful:")
  })
}

test "a step is warned of just when it's too coarse for the motors in use" with scenarios {
  with_tool(() => {
    is_warned = ["--step 0.2", "--step 0.3", "--step 0.3 --motors 1"].map(
      flags => run_command("kestrel.json out.svg {flags}").stdout.contains("Careful:")
    )
    expect is_warned == [false, true, false]
  })
}

test "fast hinges get as many decimal places as it takes to tell their steps apart" with scenarios {
  with_tool(() => {
    write_file("fast.json", kestrel.replace(`"motors"`, `"degrees_per_second": 100000, "motors"`))
    printed = run_command("fast.json out.svg").stdout
    expect printed.contains("Clear: it opens in 0.0042 s with 3 motors.")
    expect printed.contains("One at a time, it takes 0.0108 s:")
    expect printed.contains("\n 0.0006 s  0.0024 s      0°    180°  east tip\n")
    expect read_file("out.svg") is some(picture) and picture.contains(">0.0042 s<")
  })
}

test "the view can be chosen, and doesn't change the plan" with scenarios {
  with_tool(() => {
    views = ["", " --azimuth -55 --elevation 28", " --azimuth 28", " --elevation -55"]
    pictures = views.map(view => {
      expect run_command("snagged.json out.svg{view}").stdout == snagged_report
      read_file("out.svg") else panic("it was written")
    })

    expect pictures[1] == pictures[0] and Set.of(pictures).size == 3
  })
}

const snagged_report = """
  Snagged 2U
  Blocked: tip and boom clash as tip reaches 10°.
  That's after opening wing.
  No order is clear. The hinges involved: wing, tip.

  """

test "a blocked design names the clash, and exits with 1" with scenarios {
  with_tool(() => {
    expect run_command("snagged.json out.svg")
      == CommandResult { exit_code: 1, stdout: snagged_report }

    write_file("stowed.json", kestrel.replace(`"lift": 4`, `"lift": 2`))
    expect run_command("stowed.json out.svg") == CommandResult {
      exit_code: 1,
      stdout: "Kestrel 3U\nBlocked: east tip and body overlap while stowed.\n",
    }

    write_file("open.json", snagged.replace(`"open": 180`, `"open": 10`))
    expect run_command("open.json out.svg") == CommandResult {
      exit_code: 1,
      stdout: "Snagged 2U\nBlocked: tip and boom overlap when fully open.\n",
    }
  })
}

test "bad input exits with 2" with scenarios {
  with_tool(() => {
    expect run_command("x out.svg")
      == CommandResult { exit_code: 2, stderr: "wings: x: no such file or folder\n" }
    write_file("bad.json", "[")
    expect run_command("bad.json out.svg").exit_code == 2
    expect run_command("kestrel.json out.svg --motors 0").exit_code == 2
    expect run_command("kestrel.json out.svg --step 0").exit_code == 2
  })
}

test "the design is never overwritten, and an animation that's lost exits with 3" with scenarios {
  with_tool(() => {
    expect run_command("snagged.json ./snagged.json")
      == CommandResult { exit_code: 2, stderr: "wings: the animation would overwrite the design\n" }
    expect read_file("snagged.json") == snagged
    expect run_command("snagged.json nowhere/out.svg").exit_code == 3
  })
}

// The wire is halfway between two samples that are 0.001° apart, and the panel only touches it at
// each of them.
const foil_and_wire = """
  \{"motors": 1, "body": [100, 100, 100],
   "antennas": [\{"name": "wire", "thickness": 0.01,
     "from": [859.294309, 0, -759.273113], "to": [865.658325, 0, -765.637019]}],
   "panels": [\{"name": "foil", "face": "+x", "edge": "+z",
     "width": 10, "length": 1145, "thickness": 0.01, "stowed": 0, "open": 90}]}
  """

test "if even the finest step lets a panel through a wire, the report warns of it" with scenarios {
  with_tool(() => {
    write_file("foil.json", foil_and_wire)
    expect run_command("foil.json out.svg").stdout.contains("0.001° apart.\nCareful:")
  })
}
