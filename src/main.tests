// These tests run the real main on a simulated machine.
import file_details
import random
import server/scenarios { CommandResult, read_file, run_command, write_file }
import ./catalog {
  bar_and_post, crossbar, kestrel, kestrel_file, kestrel_report, loose_pair, loosely_snagged,
  one_unit, one_wing, one_wing_report, pair, side_panel, snagged, snagged_file, snagged_report,
  thin_part_warning, three_units, tip_panel, tucked, two_units,
}
import ./drafts { Antenna, Draft, Leaf }
import ./printout { Printout }
import ./sweep { Sweeper }

pub fn with_tool(scene: fn()) {
  files = [("kestrel.json", kestrel_file.bytes), ("snagged.json", snagged_file.bytes)]
  scenarios.run(main, autostart: false, files: files, scene)
}

pub fn run_draft(draft: Draft, flags: Str = "") -> CommandResult {
  write_file("d.json", draft.file())
  run_command("d.json d.svg {flags}")
}

// The same, with the picture that this run saved.
pub fn run_and_draw(draft: Draft, flags: Str = "") -> (CommandResult, Text) {
  write_file("d.svg", "")
  ran = run_draft(draft, flags)
  picture = read_file("d.svg") else panic("it's still there")
  expect picture.starts_with("<svg")
  (ran, picture)
}

pub fn all_files() -> Map<Text, List<u8>> {
  scenarios.main_host().edit_disk(disk => copy disk.files)
}

pub fn refusal(message: Str) -> CommandResult {
  CommandResult { exit_code: 2, stderr: "wings: {message}\n" }
}

test "a clear design prints its order and its schedule" with scenarios {
  with_tool(() => {
    expect run_command("kestrel.json out.svg") == CommandResult { stdout: kestrel_report }
    expect read_file("out.svg") is some(picture) and picture.contains("Clear: it opens in 14.00 s")
  })
}

test "the motor limit and the step can be chosen" with scenarios {
  with_tool(() => {
    printed = run_command("kestrel.json out.svg --motors 1 --step 5").stdout
    expect printed.contains("Clear: it opens in 36.00 s with 1 motor.")
    expect printed.contains("any of 217 steps, 5° apart.\nCareful:")
  })
}

test "a step is warned of just when it's too coarse for the motors in use" with scenarios {
  with_tool(() => {
    is_warned = ["--step 0.2", "--step 0.3", "--step 0.3 --motors 1"].map(
      flags => run_command("kestrel.json out.svg {flags}").stdout.contains("Careful:")
    )
    expect is_warned == [false, true, false]
  })
}

test "fast hinges get as many decimal places as it takes to tell their steps apart" with scenarios {
  with_tool(() => {
    printed = run_draft(Draft { ..kestrel(), degrees_per_second: 100_000 }).stdout
    expect printed.contains("Clear: it opens in 0.0042 s with 3 motors.")
    expect printed.contains("One at a time, it takes 0.0108 s:")
    expect printed.contains("\n 0.0006 s  0.0024 s      0°    180°  east tip\n")
    expect read_file("d.svg") is some(picture) and picture.contains(">0.0042 s<")
  })
}

test "the view can be chosen, and doesn't change the plan" with scenarios {
  with_tool(() => {
    views = ["", " --azimuth -55 --elevation 28", " --azimuth 28", " --elevation -55"]
    pictures = views.map(view => {
      expect run_command("snagged.json out.svg{view}").stdout == snagged_report
      read_file("out.svg") else panic("it was written")
    })

    expect pictures[1] == pictures[0] and Set.of(pictures).size == 3
  })
}

test "a blocked design names the clash, and exits with 1" with scenarios {
  with_tool(() => {
    expect run_command("snagged.json out.svg")
      == CommandResult { exit_code: 1, stdout: snagged_report }

    var too_low = kestrel()
    for wing in [0, 3] { too_low.panels[wing].lift = 2 }
    expect run_draft(too_low) == CommandResult {
      exit_code: 1,
      stdout: "Kestrel 3U\nBlocked: east tip and body overlap while stowed.\n",
    }

    var open_in_boom = snagged()
    open_in_boom.panels[1].open = 10
    expect run_draft(open_in_boom) == CommandResult {
      exit_code: 1,
      stdout: "Snagged 2U\nBlocked: tip and boom overlap when fully open.\n",
    }
  })
}

test "bad input exits with 2" with scenarios {
  with_tool(() => {
    expect run_command("x out.svg")
      == CommandResult { exit_code: 2, stderr: "wings: x: no such file or folder\n" }
    write_file("bad.json", "[")
    expect run_command("bad.json out.svg").exit_code == 2
    expect run_command("kestrel.json out.svg --motors 0").exit_code == 2
    expect run_command("kestrel.json out.svg --step 0").exit_code == 2
  })
}

test "the design is never overwritten, and an animation that's lost exits with 3" with scenarios {
  with_tool(() => {
    expect run_command("snagged.json ./snagged.json")
      == CommandResult { exit_code: 2, stderr: "wings: the animation would overwrite the design\n" }
    expect read_file("snagged.json") == snagged_file
    write_file("plain", snagged_file)
    expect run_command("plain ./plain").stderr
      == "wings: the animation would overwrite the design\n"
    expect read_file("plain") == snagged_file
    expect run_command("snagged.json nowhere/out.svg").exit_code == 3
  })
}

const json_refusal = CommandResult {
  exit_code: 2,
  stderr: "wings: the animation's name can't end in .json\n",
}

test "a second design isn't replaced by the first one's animation" with scenarios {
  with_tool(() => {
    write_file("a.json", one_wing("First").file())
    write_file("b.json", one_wing("Second").file())
    expect run_command("a.json b.json") == json_refusal
    expect run_command("b.json b.json.svg") == CommandResult { stdout: one_wing_report("Second") }
    expect run_command("a.json NEW.Json") == json_refusal
    expect read_file("b.json") == one_wing("Second").file() and read_file("NEW.Json") is none
  })
}

test "a run writes the file that its name leads to, unless that ends in .json" with scenarios {
  (name, is_refused) = each(
    ("b.json", true),
    ("B.JSON", true),
    ("b.svg.jSoN", true),
    (".json", true),
    ("b.json.svg", false),
    ("bjson", false),
    ("b.jsonl", false),
  )

  exists = each(true, false)
  links = each(0..3)
  with_tool(() => {
    write_file("a.json", one_wing("First").file())
    if exists { write_file(name, "a design") }
    var given: Text = name
    for index in 0..links {
      scenarios.main_host().edit_disk(disk => {
        with Fs, Disk, FileInfo, FileControl = edit disk {
          file_details.make_symlink(system.any_path(given), "link{index}.svg")
        }
      })

      given = "link{index}.svg"
    }

    before = all_files()
    ran = run_command("a.json {given}")
    if is_refused {
      expect ran == json_refusal and all_files() == before
    } else {
      expect ran.exit_code == 0 and read_file(name) is some(picture) and picture.starts_with("<svg")
    }
  })
}

test "a name that ends in .json is refused as that, whatever else is wrong" with scenarios {
  with_tool(() => {
    write_file("bad.json", "[")
    for arguments in [
      "bad.json b.json",
      "missing b.json",
      "snagged.json nowhere/b.json",
      "snagged.json kestrel.json/b.json",
    ] {
      expect run_command(arguments) == json_refusal
    }
  })
}

// The wire is halfway between two samples that are 0.001° apart, and the panel only touches it at
// each of them.
fn foil_and_wire() -> Draft {
  wire = Antenna {
    name: "wire",
    from: [859.294309, 0, -759.273113],
    to: [865.658325, 0, -765.637019],
    thickness: 0.01,
  }

  foil = Leaf { ..side_panel("foil", "+x", 1145, 0.01), width: 10 }
  Draft { motors: 1, body: one_unit, antennas: [wire], panels: [foil] }
}

test "if even the finest step lets a panel through a wire, the report warns of it" with scenarios {
  with_tool(() => {
    expect run_draft(foil_and_wire()).stdout.contains("0.001° apart.\nCareful:")
  })
}

// A wing that's 300 mm long, and a bar across its way.
fn wing_and_bar(x: F64, z: F64) -> Draft {
  Draft {
    name: "Graze",
    motors: 1,
    body: three_units,
    antennas: [crossbar("bar", x, z, 6)],
    panels: [side_panel("wing", "+x", 300, 1.6)],
  }
}

test "a wing that cuts into a bar between two samples is blocked" with scenarios {
  with_tool(() => {
    for (x, z, angle) in [(259.0, -69.0, "43.5"), (253.0, -76.0, "41.75")] {
      stdout = """
        Graze
        Blocked: wing and bar clash as wing reaches {angle}°.
        That's the first move.
        No order is clear. The hinges involved: wing.

        """
      expect run_draft(wing_and_bar(x, z)) == CommandResult { exit_code: 1, stdout }
    }
  })
}

test "the step isn't made finer for a near miss, or if it was asked for" with scenarios {
  with_tool(() => {
    clear = CommandResult { stdout: one_wing_report("Graze") }
    expect run_draft(wing_and_bar(261, -70)) == clear
    expect run_draft(wing_and_bar(259, -69), "--step 1") == clear
  })
}

fn detour() -> Draft {
  Draft {
    name: "Detour",
    motors: 2,
    body: three_units,
    antennas: [crossbar("bar", 137, 354, 10)],
    panels: [side_panel("wing", "+x", 290, 1.6), tip_panel("front", 280, 1.6)],
  }
}

const detour_report = """
  Detour
  Clear: it opens in 6.00 s with 2 motors.
  One at a time, it takes 9.00 s: tip, wing.

      start       end    from      to  hinge
     0.00 s    6.00 s      0°    180°  tip
     0.00 s    3.00 s      0°     90°  wing

  Nothing overlaps at any of 721 steps, 0.25° apart.

  """

test "an order that cuts into a bar gives way to one that's clear" with scenarios {
  with_tool(() => {
    expect run_draft(detour()) == CommandResult { stdout: detour_report }
  })
}

// The bar's corner is 0.4 mm inside the tip's path, halfway between two samples that are 0.001°
// apart. The parts are thick enough for that step to count as safe.
fn boom_and_bar() -> Draft {
  Draft {
    name: "Long boom",
    motors: 1,
    body: one_unit,
    antennas: [crossbar("bar", 70766.012, -70664.778, 10)],
    panels: [Leaf { ..side_panel("boom", "+x", 100_000, 0.1), width: 10, stowed: 44, open: 46 }],
  }
}

test "if a corner is cut even at the finest step, the report warns of it" with scenarios {
  with_tool(() => {
    asked = run_draft(boom_and_bar(), "--step 0.001").stdout
    expect asked.ends_with("Nothing overlaps at any of 2,001 steps, 0.001° apart.\n")
    expect run_draft(boom_and_bar()) == CommandResult { stdout: "{asked}{thin_part_warning}\n" }
  })
}

// Returns none if the design is blocked. None of these designs is warned of.
fn read_unwarned(draft: Draft, ran: CommandResult) -> Printout? {
  told = try printout.read_clear(draft, ran.stdout)
  expect told.warnings == []
  told
}

// The model counts time in the degrees that a hinge turns in it.
fn in_degrees(draft: Draft, times: [F64]) -> List<F64> {
  times.map(seconds => seconds * draft.degrees_per_second)
}

// The starts of the schedule, and then those of the order.
fn both_motions(draft: Draft, told: Printout) -> [List<F64>; 2] {
  [in_degrees(draft, told.exact_starts()), draft.in_turn(told.order)]
}

// A wing, and a bar that its last panel just misses or just hits, halfway between two samples of
// either the schedule or the order.
fn wing_and_close_bar(seed: Int) -> Draft {
  var rng = random.new(u32(seed))
  var draft = drafts.folded_wing(edit rng)
  told = read_unwarned(draft, run_draft(draft)) else panic("nothing is in its way")
  motions = both_motions(draft, told)
  starts = motions[if rng.chance(0.5) { 0 } else { 1 }]
  step = F64(told.step)
  last = draft.panels.size - 1
  time = starts[last] + (F64(rng.between(20, 55)) / step).round() * step + step / 2
  panel = draft.parts(draft.angles_at(starts, time))[last]
  draft.antennas.push(drafts.bar_at_tip(edit rng, panel, rng.float() * 0.5 - 0.1))
  draft
}

const round_steps: List<Step> = [1, 0.5, 0.25, 0.1, 0.05, 0.025, 0.01, 0.005, 0.002, 0.001]

test "the default is the first round step at which a design is blocked, or clear throughout"
    with scenarios {
  set_time_limit(120s)
  var kept = 0, schedule_cuts = 0, order_cuts = 0
  with_tool(() => {
    for seed in 0..60 {
      draft = wing_and_close_bar(seed)
      chosen = run_and_draw(draft)
      first = Sweeper(design.parse(draft.file()).satellite).starting_step(draft.motors)
      var is_found = false
      for step in round_steps.filter(step => step <= first) {
        asked = run_and_draw(draft, "--step {step}")
        is_found = asked == chosen
        told = read_unwarned(draft, asked.0) else break

        // Unlike `--step`, the default prints more places where a rounded start would cut too deep.
        if read_unwarned(draft, chosen.0) is some(default) and default.step == told.step {
          expect default.exact_starts() == told.exact_starts() and default.order == told.order
          expect draft.deepest_cut(in_degrees(draft, default.printed_starts())) <= 0.1
          expect is_found or draft.deepest_cut(in_degrees(draft, told.printed_starts())) > 0.08
          is_found = true
        }

        cuts = both_motions(draft, told).map(starts => draft.deepest_cut(starts))
        if is_found {
          expect cuts[0] <= 0.1 and cuts[1] <= 0.001
          if step == first { kept += 1 }
          break
        }

        expect cuts[0] > 0.08 or cuts[1] > 0.0005
        if cuts[1] == 0 { schedule_cuts += 1 }
        if cuts[0] == 0 { order_cuts += 1 }
      }

      expect is_found
    }
  })

  // Otherwise the drawn designs would be too easy to show anything.
  expect kept >= 10 and schedule_cuts >= 2 and order_cuts >= 2
}

const loose_kestrel_report = """
  Kestrel 3U
  Clear: it opens in at most 15.667 s with 3 motors.
  One at a time, it takes at most 40.000 s: east, east tip, east flap, west, west tip, west flap, north, south.

      start       end    from      to  hinge
    0.000 s   3.333 s      0°     90°  east
    0.000 s   6.667 s      0°    180°  east flap
    2.333 s   9.000 s      0°    180°  east tip
    3.333 s   6.667 s      0°     90°  west
    6.667 s  13.333 s      0°    180°  west tip
    6.667 s  13.333 s      0°    180°  west flap
    9.000 s  12.333 s      0°     90°  north
   12.333 s  15.667 s      0°     90°  south

  Nothing overlaps at any of 4,701 steps, 0.1° apart.
  That holds with each hinge up to 10% fast or slow.

  """

test "a tolerance leaves a margin, and the report says so" with scenarios {
  with_tool(() => {
    expect run_command("kestrel.json d.svg --tolerance 10")
      == CommandResult { stdout: loose_kestrel_report }
  })
}

test "--tolerance replaces the design's tolerance" with scenarios {
  with_tool(() => {
    loose = Draft { ..kestrel(), speed_tolerance: 10 }
    expect run_draft(loose).stdout == loose_kestrel_report
    expect run_draft(loose, "--tolerance 0").stdout == kestrel_report
    expect run_draft(Draft { ..loose, speed_tolerance: 50 }, "--tolerance 10").stdout
      == loose_kestrel_report
  })
}

const tucked_report = """
  Tucked
  Clear: it opens in 11.60 s with 2 motors.
  One at a time, it takes 13.20 s: wing, tip.

      start       end    from      to  hinge
     0.00 s    6.00 s      0°     90°  wing
     4.40 s   11.60 s      0°    180°  tip

  Nothing overlaps at any of 291 steps, 1° apart.

  """

test "each hinge may have its own speed" with scenarios {
  with_tool(() => {
    expect run_draft(tucked(15, 25)) == CommandResult { stdout: tucked_report }
  })
}

const pair_report = """
  Pair
  Clear: it opens in at most 17.63 s with 1 motor.
  One at a time, it takes at most 17.63 s: east, west.

      start       end    from      to  hinge
     0.00 s    3.33 s      0°     90°  east
     3.33 s   17.63 s      0°     90°  west

  Nothing overlaps at any of 530 steps, 1° apart.
  That holds with each hinge up to 10% fast or slow.

  """

test "a move holds its motor until it would be open at its slowest" with scenarios {
  with_tool(() => {
    expect run_draft(loose_pair(7)) == CommandResult { stdout: pair_report }
  })
}

fn boom() -> Draft {
  tip = Leaf { ..tip_panel("front", 200, 3), inset: -5, stowed: 90, open: 270 }
  Draft {
    name: "Boom",
    motors: 2,
    speed_tolerance: 50,
    body: three_units,
    antennas: [crossbar("bar", 353, -244, 4)],
    panels: [side_panel("wing", "+x", 290, 3), tip],
  }
}

const boom_report = """
  Boom
  Clear: it opens in at most 12.67 s with 2 motors.
  One at a time, it takes at most 18.00 s: wing, tip.

      start       end    from      to  hinge
     0.00 s    6.00 s      0°     90°  wing
     0.67 s   12.67 s     90°    270°  tip

  Nothing overlaps at any of 761 steps, 0.5° apart.
  That holds with each hinge up to 50% fast or slow.

  """

test "a start that only clashes at speeds between the extremes is passed over" with scenarios {
  with_tool(() => {
    expect run_draft(boom()) == CommandResult { stdout: boom_report }
  })
}

const stepped_report = """
  Tucked
  Clear: it opens in 16.00 s with 2 motors.
  One at a time, it takes 18.00 s: wing, tip.

      start       end    from      to  hinge
     0.00 s    6.00 s      0°     90°  wing
     4.00 s   16.00 s      0°    180°  tip

  Nothing overlaps at any of 121 steps, 2° apart.
  Careful: at this step, a thin part could pass through another between samples.

  """

test "one speed on every panel, with no tolerance, is as if it were the design's" with scenarios {
  with_tool(() => {
    own_speeds = Draft { ..tucked(15, 15), speed_tolerance: 10 }
    ran = run_and_draw(own_speeds, "--tolerance 0 --step 2")
    expect ran.0 == CommandResult { stdout: stepped_report }
    expect run_and_draw(Draft { ..tucked(none, none), degrees_per_second: 15 }, "--step 2") == ran
  })
}

test "a blocked report is the same whatever the speeds" with scenarios {
  with_tool(() => {
    expect run_draft(loosely_snagged()) == CommandResult { exit_code: 1, stdout: snagged_report }
  })
}

test "speeds and tolerances that can't be planned for are refused, and nothing is written"
    with scenarios {
  with_tool(() => {
    write_file("uneven.json", tucked(15, 25).file())
    write_file("loose.json", loose_pair(30).file())
    write_file("apart.json", loose_pair(0.29).file())
    write_file("stopped.json", loose_pair(0).file())
    before = all_files()
    for arguments in ["uneven.json", "loose.json", "kestrel.json --tolerance 1"] {
      expect run_command("{arguments} d.svg --step 1")
        == refusal("--step can't be used with a tolerance or with different speeds")
    }

    expect run_command("apart.json d.svg")
      == refusal("no hinge may be more than 100 times as fast as another")
    expect run_command("stopped.json d.svg")
      == refusal(`"panels[1].degrees_per_second": must be 0.001 to 100000`)
    for percent in ["51", "-1", "2.5", "10%"] {
      expect run_command("kestrel.json d.svg --tolerance {percent}").exit_code == 2
    }

    expect all_files() == before
    expect run_draft(tucked(0.29, 29), "--tolerance 50").exit_code == 0
  })
}

// The design, with a small panel that's out of the way, and turns at this speed.
fn with_petal(take draft: Draft, speed: F64) -> Draft {
  petal = side_panel("petal", "-x", 10, 3, open: 1)
  draft.panels.push(Leaf { ..petal, width: 10, degrees_per_second: speed })
  draft
}

test "the step gets finer for an order that cuts into a bar, whatever the speeds" with scenarios {
  with_tool(() => {
    expect run_draft(with_petal(wing_and_bar(259, -69), 70), "--tolerance 5").stdout
      .contains("as wing reaches 43.5°.")
    printed = run_draft(detour(), "--tolerance 5").stdout
    expect printed.contains(" s: tip, wing.") and printed.contains(" steps, 0.25° apart.")
  })
}

test "a cut at the finest step is warned of, unless a slower hinge is sampled in it"
    with scenarios {
  with_tool(() => {
    expect run_draft(boom_and_bar(), "--tolerance 20").stdout.contains(
      "2,501 steps, 0.001° apart.\nThat holds with each hinge up to 20% fast or slow.\nCareful:"
    )

    ran = run_draft(with_petal(boom_and_bar(), 60))
    expect ran.exit_code == 1
      and ran.stdout.contains("boom and bar clash as boom reaches 45.0005°.")
  })
}

const timed_pair_report = """
  Pair
  Clear: it opens in 7.00 s with 1 motor.
  One at a time, it takes 6.33 s: east, west.

      start       end    from      to  hinge
     0.00 s    3.33 s      0°    100°  east
     4.00 s    7.00 s      0°     90°  west

  Nothing overlaps at any of 211 steps, 1° apart.
  Every start is on a tick of the 1 s timer.

  """

const timed_loose_pair_report = """
  Pair
  Clear: it opens in at most 17.80 s with 1 motor.
  One at a time, it takes at most 17.63 s: east, west.

      start       end    from      to  hinge
     0.00 s    3.33 s      0°     90°  east
     3.50 s   17.80 s      0°     90°  west

  Nothing overlaps at any of 535 steps, 1° apart.
  That holds with each hinge up to 10% fast or slow.
  Every start is on a tick of the 0.5 s timer.

  """

const timed_tucked_report = """
  Tucked
  Clear: it opens in 12.20 s with 2 motors.
  One at a time, it takes 13.20 s: wing, tip.

      start       end    from      to  hinge
     0.00 s    6.00 s      0°     90°  wing
     5.00 s   12.20 s      0°    180°  tip

  Nothing overlaps at any of 306 steps, 1° apart.
  Every start is on a tick of the 1 s timer.

  """

const timed_stepped_report = """
  Tucked
  Clear: it opens in 16.80 s with 2 motors.
  One at a time, it takes 18.00 s: wing, tip.

      start       end    from      to  hinge
     0.00 s    6.00 s      0°     90°  wing
     4.80 s   16.80 s      0°    180°  tip

  Nothing overlaps at any of 127 steps, 2° apart.
  Every start is on a tick of the 1.2 s timer.
  Careful: at this step, a thin part could pass through another between samples.

  """

test "with a timer, each move waits for a tick, and the report says so" with scenarios {
  with_tool(() => {
    for (draft, flags, stdout) in [
      (pair(east_open: 100), "--timer 1", timed_pair_report),
      (loose_pair(7), "--timer 0.5", timed_loose_pair_report),
      (tucked(15, 25), "--timer 1", timed_tucked_report),
      (
        Draft { ..tucked(15, 15), speed_tolerance: 10 },
        "--tolerance 0 --step 2 --timer 1.2",
        timed_stepped_report,
      ),
    ] {
      expect run_draft(draft, flags) == CommandResult { stdout }
    }

    expect run_command("kestrel.json d.svg --timer 1")
      == CommandResult { stdout: kestrel_report + "Every start is on a tick of the 1 s timer.\n" }
  })
}

// Samples are 0.04 s apart, so the tick at 4.1 s is halfway between two.
const between_samples_report = """
  Pair
  Clear: it opens in 7.70 s with 1 motor.
  One at a time, it takes 7.60 s: east, west.

      start       end    from      to  hinge
     0.00 s    4.00 s      0°    100°  east
     4.10 s    7.70 s      0°     90°  west

  Nothing overlaps at any of 194 steps, 1° apart.
  Every start is on a tick of the 2.05 s timer.

  """

test "a move starts right on a tick that's between two samples" with scenarios {
  with_tool(() => {
    expect run_draft(Draft { ..pair(100, 25), degrees_per_second: 25 }, "--timer 2.05")
      == CommandResult { stdout: between_samples_report }
  })
}

test "a start on a tick has as many places as the other times" with scenarios {
  with_tool(() => {
    printed = run_command("kestrel.json d.svg --tolerance 10 --timer 1").stdout
    expect printed.contains("\n  3.000 s   9.667 s      0°    180°  east tip\n")
  })
}

test "a timer is 0.01 to 10 s, with at most two places, or else nothing is written" with scenarios {
  with_tool(() => {
    write_file("d.json", pair(east_open: 100).file())
    before = all_files()
    for seconds in ["0", "0.125", "0.009", "10.01", "-1", "1s", "nan", ""] {
      ran = run_command("d.json d.svg --timer {seconds}")
      expect ran.exit_code == 2 and ran.stdout == "" and ran.stderr.contains("--timer")
    }

    expect all_files() == before
    for (seconds, shown) in [("0.01", "0.01"), ("0.50", "0.5"), ("10", "10"), ("10.00", "10")] {
      expect run_command("d.json d.svg --timer {seconds}").stdout.ends_with(" {shown} s timer.\n")
    }
  })
}

test "a timer doesn't clear a design that only a finer step shows to be blocked" with scenarios {
  with_tool(() => {
    blocked = run_and_draw(bar_and_post())
    expect blocked.0.stdout.contains("Blocked: petal and post clash as petal reaches 45.75°.")
    expect run_and_draw(bar_and_post(), "--timer 1") == blocked
  })
}

test "a blocked design's report and picture are the same with a timer" with scenarios {
  with_tool(() => {
    blocked = run_and_draw(loosely_snagged())
    expect blocked.0 == CommandResult { exit_code: 1, stdout: snagged_report }
    expect run_and_draw(loosely_snagged(), "--timer 0.5") == blocked
  })
}

const four = """
  \{"name": "Four", "motors": 4, "body": [100, 100, 100],
   "panels": [
     \{"name": "a", "face": "+x", "edge": "-z", "lift": 4,
      "width": 40, "length": 190, "thickness": 3, "stowed": 90, "open": 0},
     \{"name": "b", "face": "-x", "edge": "+z",
      "width": 190, "length": 60, "thickness": 2, "stowed": 90, "open": 180},
     \{"name": "b flap", "parent": "b", "face": "front", "edge": "right",
      "width": 100, "length": 290, "thickness": 3, "stowed": 0, "open": 100},
     \{"name": "a tip", "parent": "a", "face": "back", "edge": "tip",
      "width": 96, "length": 60, "thickness": 1, "stowed": 0, "open": 180}]}
  """

const four_report = """
  Four
  Clear: it opens in at most 7.000 s with 4 motors.
  One at a time, it takes at most 17.040 s: a, b flap, b, a tip.

      start       end    from      to  hinge
    0.000 s   3.333 s     90°      0°  a
    0.000 s   3.707 s      0°    100°  b flap
    0.333 s   7.000 s      0°    180°  a tip
    1.500 s   4.833 s     90°    180°  b

  Nothing overlaps at any of 2,101 steps, 0.1° apart.
  That holds with each hinge up to 10% fast or slow.

  """

const trio = """
  \{"name": "Trio", "motors": 3, "body": [100, 100, 200],
   "panels": [
     \{"name": "a", "face": "-x", "edge": "+y", "lift": 10, "shift": -21,
      "width": 190, "length": 190, "thickness": 2, "stowed": 90, "open": 180},
     \{"name": "b", "parent": "a", "face": "back", "edge": "left",
      "width": 40, "length": 290, "thickness": 8, "stowed": 90, "open": 14},
     \{"name": "c", "face": "-x", "edge": "-z", "lift": 4,
      "width": 100, "length": 190, "thickness": 1, "stowed": 0, "open": 90}]}
  """

const trio_report = """
  Trio
  Clear: it opens in at most 4.417 s with 3 motors.
  One at a time, it takes at most 10.667 s: a, b, c.

      start       end    from      to  hinge
    0.000 s   3.750 s     90°    180°  a
    0.000 s   3.167 s     90°     14°  b
    0.667 s   4.417 s      0°     90°  c

  Nothing overlaps at any of 531 steps, 0.25° apart.
  That holds with each hinge up to 20% fast or slow.

  """

test "a small design with a tolerance is answered without a long wait" with scenarios {
  (source, percent, stdout) = each((four, 10, four_report), (trio, 20, trio_report))
  with_tool(() => {
    write_file("d.json", source)
    expect run_command("d.json d.svg --tolerance {percent}") == CommandResult { stdout }
  })
}

const petal_report = """
  Petal
  Blocked: petal and post clash as petal reaches 45.75°.
  That's after opening wing, tip.
  No order is clear. The hinges involved: petal.

  """

const brush = """
  \{"name": "Brush", "motors": 2, "degrees_per_second": 7, "body": [100, 200, 200],
   "antennas": [
     \{"name": "rod", "from": [-80, -181.917, 30.628], "to": [80, -181.917, 30.628], "thickness": 10}],
   "panels": [
     \{"name": "a", "face": "+y", "edge": "+z",
      "width": 100, "length": 100, "thickness": 2, "stowed": 90, "open": 45},
     \{"name": "b", "parent": "a", "face": "back", "edge": "right", "lift": 10,
      "width": 40, "length": 190, "thickness": 8, "stowed": 0, "open": 135},
     \{"name": "c", "face": "-y", "edge": "+z",
      "width": 96, "length": 100, "thickness": 8, "stowed": 0, "open": 90}]}
  """

const brush_report = """
  Brush
  Blocked: c and rod clash as c reaches 45.5°.
  That's after opening b, a.
  No order is clear. The hinges involved: c.

  """

fn rod() -> Draft {
  Draft {
    name: "Rod",
    motors: 1,
    degrees_per_second: 25,
    body: two_units,
    antennas: [crossbar("rod", 190.837, -40.353, 4)],
    panels: [side_panel("a", "-x", 196, 3, open: 85), side_panel("b", "+x", 196, 3)],
  }
}

const rod_report = """
  Rod
  Blocked: b and rod clash as b reaches 44.5°.
  That's after opening a.
  No order is clear. The hinges involved: b.

  """

test "a panel that goes 0.02 to 0.06 mm into an antenna is blocked, whatever the options"
    with scenarios {
  (source, stdout) =
    each((bar_and_post().file(), petal_report), (brush, brush_report), (rod().file(), rod_report))

  flags = each("", "--tolerance 10", "--timer 0.5", "--motors 1")
  with_tool(() => {
    write_file("d.json", source)
    expect run_command("d.json d.svg {flags}") == CommandResult { exit_code: 1, stdout }
  })
}

fn three() -> Draft {
  Draft {
    name: "Three",
    motors: 1,
    degrees_per_second: 25,
    body: two_units,
    panels: [
      side_panel("a", "+x", 196, 2, open: 80),
      side_panel("b", "-x", 196, 2, open: 100),
      side_panel("c", "+y", 196, 2, open: 100),
    ],
  }
}

const three_report = """
  Three
  Clear: it opens in 11.50 s with 1 motor.
  One at a time, it takes 11.20 s: a, b, c.

      start       end    from      to  hinge
     0.00 s    3.20 s      0°     80°  a
     3.50 s    7.50 s      0°    100°  b
     7.50 s   11.50 s      0°    100°  c

  Nothing overlaps at any of 289 steps, 1° apart.
  Every start is on a tick of the 0.5 s timer.

  """

test "a move that starts between samples frees its motor for the tick on which it ends"
    with scenarios {
  with_tool(() => {
    expect run_draft(three(), "--timer 0.5") == CommandResult { stdout: three_report }
  })
}

// At a step of 1°, b passes through the post between two samples.
fn post() -> Draft {
  Draft {
    name: "Post",
    motors: 1,
    degrees_per_second: 25,
    body: three_units,
    antennas: [crossbar("post", -261.1, -56.9, 10)],
    panels: [side_panel("a", "+x", 290, 10, open: 85), side_panel("b", "-x", 290, 1)],
  }
}

const post_report = """
  Post
  Clear: it opens in 7.60 s with 1 motor.
  One at a time, it takes 7.00 s: a, b.

      start       end    from      to  hinge
     0.00 s    3.40 s      0°     85°  a
     4.00 s    7.60 s      0°     90°  b

  Nothing overlaps at any of 191 steps, 1° apart.
  Every start is on a tick of the 0.5 s timer.
  Careful: b and post overlap between samples. Try it without --step.

  """

test "with --step, an overlap that a move skips a tick for but can't avoid is warned of"
    with scenarios {
  with_tool(() => {
    expect run_draft(post(), "--step 1 --timer 0.5") == CommandResult { stdout: post_report }
  })
}

// Thin flaps in a row. Each may have a bar that it hits between two samples, though not always
// where a tick would put a sample.
fn flaps_and_bars(edit rng: random.Rng) -> Draft {
  var draft = Draft { motors: 1, degrees_per_second: 25, body: [100.0, 1000.0, 300.0] }
  for index in 0..rng.between(2, 4) {
    draft.panels.push(Leaf {
      name: "p{index}",
      face: "+x",
      edge: "+z",
      shift: F64(index) * 200 - 300,
      width: 96,
      length: 290,
      thickness: 0.5,
      stowed: 0,
      open: units.Degrees.units(rng.between(60, 90) * 1000),
    })

    if rng.chance(0.3) { continue }
    panel = draft.parts(draft.panels.map(_ => 45.3 + 0.4 * rng.float()))[index]
    bar = drafts.bar_at_tip(edit rng, panel, 0.3 * rng.float())
    draft.antennas.push(Antenna { ..bar, name: "bar{index}" })
  }

  draft
}

// With one motor, a move only passes over a tick for an overlap that it has on its own.
test "with --step, the first overlap that cost a tick is warned of, and no other" with scenarios {
  set_time_limit(120s)
  var warned = 0, unseen = 0
  with_tool(() => {
    for seed in 0..60 {
      var rng = random.new(u32(seed))
      draft = flaps_and_bars(edit rng)
      period = [0.25, 0.3, 0.5][seed % 3]
      ran = run_draft(draft, "--step 1 --timer {period}")
      if ran.exit_code == 1 { continue }
      told = printout.read_clear(draft, ran.stdout) else panic("it isn't blocked")

      var free_from = 0.0, expected = List<Text>()
      for hinge, start in told.printed_starts() {
        if start - period > free_from - 1e-9 and expected.is_empty() {
          expected.push(
            "Careful: p{hinge} and bar{hinge} overlap between samples. Try it without --step."
          )
        }

        free_from = start + draft.travel(hinge) / 25
      }

      expect ran.exit_code == 0 and told.timer is not none
      expect told.warnings == expected + [thin_part_warning]
      if not expected.is_empty() { warned += 1 } else if draft.antennas.size > 0 { unseen += 1 }
    }
  })

  // Otherwise the drawn designs would be too easy to show anything.
  expect warned >= 5 and unseen >= 5
}

fn timed_printout(draft: Draft, flags: Str) -> Printout {
  told = printout.read_clear(draft, run_draft(draft, flags).stdout) else panic("it's clear")
  expect told.timer is not none
  told
}

test "a tick that's skipped for another move, or for a motor, isn't warned of" with scenarios {
  with_tool(() => {
    // The tips wait for their wings to get out of the way.
    told = timed_printout(kestrel(), "--step 0.1 --timer 0.33")
    expect told.rows.any(row => row.start == 2.31 and row.end == 8.31) and told.warnings == []

    // The ticks before 4 s would put a sample in the post, but a has the motor then.
    var later = post()
    later.panels[0].open = 99
    expect timed_printout(later, "--step 1 --timer 0.5").warnings == []
  })
}

test "an overlap that costs a tick is warned of while another hinge is moving too" with scenarios {
  var busy = Draft { ..post(), motors: 2 }
  busy.panels.insert(0, side_panel("c", "+y", 100, 10, open: 180))
  with_tool(() => {
    expect timed_printout(busy, "--step 1 --timer 0.5").warnings
      == ["Careful: b and post overlap between samples. Try it without --step."]
  })
}

fn close() -> Draft {
  Draft {
    name: "Close",
    motors: 2,
    degrees_per_second: 45,
    body: three_units,
    panels: [Leaf { ..side_panel("wing", "+x", 290, 8), lift: 8 }, tip_panel("back", 207, 8)],
  }
}

const close_report = """
  Close
  Clear: it opens in 4.333 s with 2 motors.
  One at a time, it takes 6.000 s: wing, tip.

      start       end    from      to  hinge
    0.000 s   2.000 s      0°     90°  wing
    0.333 s   4.333 s      0°    180°  tip

  Nothing overlaps at any of 196 steps, 1° apart.

  """

test "a start gets another decimal place if its rounding would cause a collision" with scenarios {
  with_tool(() => {
    expect run_draft(close()) == CommandResult { stdout: close_report }
    expect read_file("d.svg") is some(picture)
      and picture.contains("Clear: it opens in 4.333 s")
      and picture.contains(">4.333 s<")

    expect run_draft(close(), "--step 1").stdout.contains("\n   0.33 s    4.33 s ")
  })
}

fn pinched() -> Draft {
  Draft {
    name: "Pinched",
    motors: 2,
    body: two_units,
    panels: [Leaf { ..side_panel("wing", "+x", 196, 2), lift: 2 }, tip_panel("back", 190, 3)],
  }
}

fn crossed() -> Draft {
  mast = Antenna { name: "post", from: [200, 0, 90], to: [200, 0, 150], thickness: 4 }
  Draft { ..one_wing("Crossed"), antennas: [mast] }
}

test "parts that overlap at rest are shown in a still picture" with scenarios {
  (draft, flags, stdout) = each(
    (pinched(), "", "Pinched\nBlocked: tip and body overlap while stowed.\n"),
    (crossed(), "--timer 1", "Crossed\nBlocked: wing and post overlap when fully open.\n"),
  )

  with_tool(() => {
    (ran, picture) = run_and_draw(draft, flags)
    expect ran == CommandResult { exit_code: 1, stdout }
    expect picture.contains("r='17'") and not picture.contains("<g class=")
  })
}

fn with_fixed_panel() -> Draft {
  Draft {
    motors: 1,
    body: two_units,
    panels: [
      Leaf { ..side_panel("east", "+x", 196, 3), stowed: 135, open: 47.5 },
      Leaf { ..side_panel("fixed", "+y", 196, 3), stowed: 90, open: 90 },
      side_panel("west", "-x", 196, 3),
      side_panel("south", "-y", 196, 3, open: 60),
    ],
  }
}

const fixed_panel_report = """
  Satellite
  Clear: it opens in 4.92 s with 2 motors.
  One at a time, it takes 7.92 s: east, fixed, west, south.

      start       end    from      to  hinge
     0.00 s    2.92 s    135°   47.5°  east
     0.00 s    0.00 s     90°     90°  fixed
     0.00 s    3.00 s      0°     90°  west
     2.92 s    4.92 s      0°     60°  south

  Nothing overlaps at any of 296 steps, 0.5° apart.

  """

test "a hinge with nowhere to go has a row, but takes no time and no motor" with scenarios {
  with_tool(() => {
    expect run_draft(with_fixed_panel(), "--motors 2")
      == CommandResult { stdout: fixed_panel_report }
  })
}

const snap_report = """
  Snap
  Clear: it opens in 0.02714 s with 1 motor.
  One at a time, it takes 0.02714 s: east, west.

      start       end    from      to  hinge
  0.00000 s 0.01429 s      0°    100°  east
  0.01429 s 0.02714 s      0°     90°  west

  Nothing overlaps at any of 191 steps, 1° apart.

  """

test "times with five decimal places still line up with their headings" with scenarios {
  with_tool(() => {
    expect run_draft(Draft { ..pair(east_open: 100), name: "Snap", degrees_per_second: 7000 })
      == CommandResult { stdout: snap_report }
  })
}

const long_boom_report = """
  Long boom
  Clear: it opens in 0.06667 s with 1 motor.
  One at a time, it takes 0.06667 s: boom.

      start       end    from      to  hinge
  0.00000 s 0.06667 s     44°     46°  boom

  Nothing overlaps at any of 2,001 steps, 0.001° apart.
  Careful: at this step, a thin part could pass through another between samples.

  """

test "a design that's warned of at the finest step still gets its schedule" with scenarios {
  with_tool(() => {
    expect run_draft(boom_and_bar()) == CommandResult { stdout: long_boom_report }
  })
}

test "if both warnings are due, the one about a thin part comes last" with scenarios {
  with_tool(() => {
    thin = Draft { ..post(), name: "Thin post", antennas: [crossbar("post", -255.8, -51.7, 1)] }
    stdout = "Thin post{post_report.trim_prefix("Post")}{thin_part_warning}\n"
    expect run_draft(thin, "--step 1 --timer 0.5") == CommandResult { stdout }
  })
}

test "a panel that's listed before its parent is refused, and nothing is written" with scenarios {
  with_tool(() => {
    var tip_first = one_wing("Satellite")
    tip_first.panels.insert(0, tip_panel("front", 190, 2))
    write_file("d.json", tip_first.file())
    before = all_files()
    expect run_command("d.json d.svg")
      == refusal("panel tip: its parent, wing, must be the body or a panel that's listed before it")
    expect all_files() == before
  })
}

test "if the animation's folder is missing, nothing is printed or written" with scenarios {
  with_tool(() => {
    write_file("d.json", one_wing("Satellite").file())
    before = all_files()
    ran = run_command("d.json nowhere/d.svg")
    expect ran.exit_code == 3 and ran.stdout == "" and ran.stderr.contains("no such file or folder")
    expect all_files() == before
  })
}
