// These tests run the real main on a simulated machine. Those of the step, the speeds and the timer
// are in main_step.tests, main_speeds.tests and main_timer.tests.
import file_details
import server/scenarios { CommandResult, read_file, run_command, write_file }
import ./catalog {
  kestrel, kestrel_file, kestrel_report, one_wing, one_wing_report, pair, side_panel, snagged,
  snagged_file, snagged_report, three_units, tip_panel, two_units,
}
import ./drafts { Antenna, Draft, Leaf }

pub fn with_tool(scene: fn()) {
  files = [("kestrel.json", kestrel_file.bytes), ("snagged.json", snagged_file.bytes)]
  scenarios.run(main, autostart: false, files: files, scene)
}

pub fn run_draft(draft: Draft, flags: Str = "") -> CommandResult {
  write_file("d.json", draft.file())
  run_command("d.json d.svg {flags}")
}

// The same, with the picture that this run saved.
pub fn run_and_draw(draft: Draft, flags: Str = "") -> (CommandResult, Text) {
  write_file("d.svg", "")
  ran = run_draft(draft, flags)
  picture = read_file("d.svg") else panic("it's still there")
  expect picture.starts_with("<svg")
  (ran, picture)
}

pub fn all_files() -> Map<Text, List<u8>> {
  scenarios.main_host().edit_disk(disk => copy disk.files)
}

pub fn refusal(message: Str) -> CommandResult {
  CommandResult { exit_code: 2, stderr: "wings: {message}\n" }
}

test "a clear design prints its order and its schedule" with scenarios {
  with_tool(() => {
    expect run_command("kestrel.json out.svg") == CommandResult { stdout: kestrel_report }
    expect read_file("out.svg") is some(picture) and picture.contains("Clear: it opens in 14.00 s")
  })
}

const readme: Str = embed "../README.md"
const wing_file: Str = embed "../examples/wing.json"

test "the examples in README.md print what it shows" with scenarios {
  with_tool(() => {
    write_file("wing.json", wing_file)
    expect readme.contains("```json\n{wing_file}```")
    for name in ["wing", "snagged"] {
      expect readme.contains("```text\n{run_command("{name}.json out.svg").stdout}```")
    }
  })
}

test "the motor limit and the step can be chosen" with scenarios {
  with_tool(() => {
    printed = run_command("kestrel.json out.svg --motors 1 --step 5").stdout
    expect printed.contains("Clear: it opens in 36.00 s with 1 motor.")
    expect printed.contains("any of 217 steps, 5° apart.\nCareful:")
  })
}

test "the view can be chosen, and doesn't change the plan" with scenarios {
  with_tool(() => {
    views = ["", " --azimuth -55 --elevation 28", " --azimuth 28", " --elevation -55"]
    pictures = views.map(view => {
      expect run_command("snagged.json out.svg{view}").stdout == snagged_report
      read_file("out.svg") else panic("it was written")
    })

    expect pictures[1] == pictures[0] and Set.of(pictures).size == 3
  })
}

fn with_fixed_panel() -> Draft {
  Draft {
    motors: 1,
    body: two_units,
    panels: [
      Leaf { ..side_panel("east", "+x", 196, 3), stowed: 135, open: 47.5 },
      Leaf { ..side_panel("fixed", "+y", 196, 3), stowed: 90, open: 90 },
      side_panel("west", "-x", 196, 3),
      side_panel("south", "-y", 196, 3, open: 60),
    ],
  }
}

const fixed_panel_report = """
  Satellite
  Clear: it opens in 4.92 s with 2 motors.
  One at a time, it takes 7.92 s: east, fixed, west, south.

      start       end    from      to  hinge
     0.00 s    2.92 s    135°   47.5°  east
     0.00 s    0.00 s     90°     90°  fixed
     0.00 s    3.00 s      0°     90°  west
     2.92 s    4.92 s      0°     60°  south

  Nothing overlaps at any of 296 steps, 0.5° apart.

  """

test "a hinge with nowhere to go has a row, but takes no time and no motor" with scenarios {
  with_tool(() => {
    expect run_draft(with_fixed_panel(), "--motors 2")
      == CommandResult { stdout: fixed_panel_report }
  })
}

test "fast hinges get as many decimal places as it takes to tell their steps apart" with scenarios {
  with_tool(() => {
    printed = run_draft(Draft { ..kestrel(), degrees_per_second: 100_000 }).stdout
    expect printed.contains("Clear: it opens in 0.0042 s with 3 motors.")
    expect printed.contains("One at a time, it takes 0.0108 s:")
    expect printed.contains("\n 0.0006 s  0.0024 s      0°    180°  east tip\n")
    expect read_file("d.svg") is some(picture) and picture.contains(">0.0042 s<")
  })
}

const snap_report = """
  Snap
  Clear: it opens in 0.02714 s with 1 motor.
  One at a time, it takes 0.02714 s: east, west.

      start       end    from      to  hinge
  0.00000 s 0.01429 s      0°    100°  east
  0.01429 s 0.02714 s      0°     90°  west

  Nothing overlaps at any of 191 steps, 1° apart.

  """

test "times with five decimal places still line up with their headings" with scenarios {
  with_tool(() => {
    expect run_draft(Draft { ..pair(east_open: 100), name: "Snap", degrees_per_second: 7000 })
      == CommandResult { stdout: snap_report }
  })
}

fn close() -> Draft {
  Draft {
    name: "Close",
    motors: 2,
    degrees_per_second: 45,
    body: three_units,
    panels: [Leaf { ..side_panel("wing", "+x", 290, 8), lift: 8 }, tip_panel("back", 207, 8)],
  }
}

const close_report = """
  Close
  Clear: it opens in 4.333 s with 2 motors.
  One at a time, it takes 6.000 s: wing, tip.

      start       end    from      to  hinge
    0.000 s   2.000 s      0°     90°  wing
    0.333 s   4.333 s      0°    180°  tip

  Nothing overlaps at any of 196 steps, 1° apart.

  """

test "a start gets another decimal place if its rounding would cause a collision" with scenarios {
  with_tool(() => {
    expect run_draft(close()) == CommandResult { stdout: close_report }
    expect read_file("d.svg") is some(picture)
      and picture.contains("Clear: it opens in 4.333 s")
      and picture.contains(">4.333 s<")

    expect run_draft(close(), "--step 1").stdout.contains("\n   0.33 s    4.33 s ")
  })
}

test "a blocked design names the clash, and exits with 1" with scenarios {
  with_tool(() => {
    expect run_command("snagged.json out.svg")
      == CommandResult { exit_code: 1, stdout: snagged_report }

    var too_low = kestrel()
    for wing in [0, 3] { too_low.panels[wing].lift = 2 }
    expect run_draft(too_low) == CommandResult {
      exit_code: 1,
      stdout: "Kestrel 3U\nBlocked: east tip and body overlap while stowed.\n",
    }

    var open_in_boom = snagged()
    open_in_boom.panels[1].open = 10
    expect run_draft(open_in_boom) == CommandResult {
      exit_code: 1,
      stdout: "Snagged 2U\nBlocked: tip and boom overlap when fully open.\n",
    }
  })
}

fn pinched() -> Draft {
  Draft {
    name: "Pinched",
    motors: 2,
    body: two_units,
    panels: [Leaf { ..side_panel("wing", "+x", 196, 2), lift: 2 }, tip_panel("back", 190, 3)],
  }
}

fn crossed() -> Draft {
  mast = Antenna { name: "post", from: [200, 0, 90], to: [200, 0, 150], thickness: 4 }
  Draft { ..one_wing("Crossed"), antennas: [mast] }
}

test "parts that overlap at rest are shown in a still picture" with scenarios {
  (draft, flags, stdout) = each(
    (pinched(), "", "Pinched\nBlocked: tip and body overlap while stowed.\n"),
    (crossed(), "--timer 1", "Crossed\nBlocked: wing and post overlap when fully open.\n"),
  )

  with_tool(() => {
    (ran, picture) = run_and_draw(draft, flags)
    expect ran == CommandResult { exit_code: 1, stdout }
    expect picture.contains("r='17'") and not picture.contains("<g class=")
  })
}

test "bad input exits with 2" with scenarios {
  with_tool(() => {
    expect run_command("x out.svg")
      == CommandResult { exit_code: 2, stderr: "wings: x: no such file or folder\n" }
    write_file("bad.json", "[")
    expect run_command("bad.json out.svg").exit_code == 2
    expect run_command("kestrel.json out.svg --motors 0").exit_code == 2
    expect run_command("kestrel.json out.svg --step 0").exit_code == 2
  })
}

test "a panel that's listed before its parent is refused, and nothing is written" with scenarios {
  with_tool(() => {
    var tip_first = one_wing("Satellite")
    tip_first.panels.insert(0, tip_panel("front", 190, 2))
    write_file("d.json", tip_first.file())
    before = all_files()
    expect run_command("d.json d.svg")
      == refusal("panel tip: its parent, wing, must be the body or a panel that's listed before it")
    expect all_files() == before
  })
}

test "the design is never overwritten, and an animation that's lost exits with 3" with scenarios {
  with_tool(() => {
    expect run_command("snagged.json ./snagged.json")
      == CommandResult { exit_code: 2, stderr: "wings: the animation would overwrite the design\n" }
    expect read_file("snagged.json") == snagged_file
    write_file("plain", snagged_file)
    expect run_command("plain ./plain").stderr
      == "wings: the animation would overwrite the design\n"
    expect read_file("plain") == snagged_file
    expect run_command("snagged.json nowhere/out.svg").exit_code == 3
  })
}

test "if the animation's folder is missing, nothing is printed or written" with scenarios {
  with_tool(() => {
    write_file("d.json", one_wing("Satellite").file())
    before = all_files()
    ran = run_command("d.json nowhere/d.svg")
    expect ran.exit_code == 3 and ran.stdout == "" and ran.stderr.contains("no such file or folder")
    expect all_files() == before
  })
}

const json_refusal = CommandResult {
  exit_code: 2,
  stderr: "wings: the animation's name can't end in .json\n",
}

test "a second design isn't replaced by the first one's animation" with scenarios {
  with_tool(() => {
    write_file("a.json", one_wing("First").file())
    write_file("b.json", one_wing("Second").file())
    expect run_command("a.json b.json") == json_refusal
    expect run_command("b.json b.json.svg") == CommandResult { stdout: one_wing_report("Second") }
    expect run_command("a.json NEW.Json") == json_refusal
    expect read_file("b.json") == one_wing("Second").file() and read_file("NEW.Json") is none
  })
}

test "a run writes the file that its name leads to, unless that ends in .json" with scenarios {
  (name, is_refused) = each(
    ("b.json", true),
    ("B.JSON", true),
    ("b.svg.jSoN", true),
    (".json", true),
    ("b.json.svg", false),
    ("bjson", false),
    ("b.jsonl", false),
  )

  exists = each(true, false)
  links = each(0..3)
  with_tool(() => {
    write_file("a.json", one_wing("First").file())
    if exists { write_file(name, "a design") }
    var given: Text = name
    for index in 0..links {
      scenarios.main_host().edit_disk(disk => {
        with Fs, Disk, FileInfo, FileControl = edit disk {
          file_details.make_symlink(system.any_path(given), "link{index}.svg")
        }
      })

      given = "link{index}.svg"
    }

    before = all_files()
    ran = run_command("a.json {given}")
    if is_refused {
      expect ran == json_refusal and all_files() == before
    } else {
      expect ran.exit_code == 0 and read_file(name) is some(picture) and picture.starts_with("<svg")
    }
  })
}

test "a name that ends in .json is refused as that, whatever else is wrong" with scenarios {
  with_tool(() => {
    write_file("bad.json", "[")
    for arguments in [
      "bad.json b.json",
      "missing b.json",
      "snagged.json nowhere/b.json",
      "snagged.json kestrel.json/b.json",
    ] {
      expect run_command(arguments) == json_refusal
    }
  })
}
