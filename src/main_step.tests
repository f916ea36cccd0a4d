// How the command chooses its step, and when it warns that the step is too coarse.
import random
import server/scenarios { CommandResult, run_command, write_file }
import ./catalog {
  bar_and_post, crossbar, one_unit, one_wing_report, side_panel, thin_part_warning, three_units,
  tip_panel, two_units,
}
import ./design
import ./drafts { Antenna, Draft, Leaf }
import ./main { run_and_draw, run_draft, with_tool }
import ./printout { Printout }
import ./sweep { Sweeper }
import ./units { Step }

test "a step is warned of just when it's too coarse for the motors in use" with scenarios {
  with_tool(() => {
    is_warned = ["--step 0.2", "--step 0.3", "--step 0.3 --motors 1"].map(
      flags => run_command("kestrel.json out.svg {flags}").stdout.contains("Careful:")
    )
    expect is_warned == [false, true, false]
  })
}

// A wing that's 300 mm long, and a bar across its way.
fn wing_and_bar(x: F64, z: F64) -> Draft {
  Draft {
    name: "Graze",
    motors: 1,
    body: three_units,
    antennas: [crossbar("bar", x, z, 6)],
    panels: [side_panel("wing", "+x", 300, 1.6)],
  }
}

test "a wing that cuts into a bar between two samples is blocked" with scenarios {
  with_tool(() => {
    for (x, z, angle) in [(259.0, -69.0, "43.5"), (253.0, -76.0, "41.75")] {
      stdout = """
        Graze
        Blocked: wing and bar clash as wing reaches {angle}°.
        That's the first move.
        No order is clear. The hinges involved: wing.

        """
      expect run_draft(wing_and_bar(x, z)) == CommandResult { exit_code: 1, stdout }
    }
  })
}

test "the step isn't made finer for a near miss, or if it was asked for" with scenarios {
  with_tool(() => {
    clear = CommandResult { stdout: one_wing_report("Graze") }
    expect run_draft(wing_and_bar(261, -70)) == clear
    expect run_draft(wing_and_bar(259, -69), "--step 1") == clear
  })
}

fn detour() -> Draft {
  Draft {
    name: "Detour",
    motors: 2,
    body: three_units,
    antennas: [crossbar("bar", 137, 354, 10)],
    panels: [side_panel("wing", "+x", 290, 1.6), tip_panel("front", 280, 1.6)],
  }
}

const detour_report = """
  Detour
  Clear: it opens in 6.00 s with 2 motors.
  One at a time, it takes 9.00 s: tip, wing.

      start       end    from      to  hinge
     0.00 s    6.00 s      0°    180°  tip
     0.00 s    3.00 s      0°     90°  wing

  Nothing overlaps at any of 721 steps, 0.25° apart.

  """

test "an order that cuts into a bar gives way to one that's clear" with scenarios {
  with_tool(() => {
    expect run_draft(detour()) == CommandResult { stdout: detour_report }
  })
}

// Returns none if the design is blocked. None of these designs is warned of.
fn read_unwarned(draft: Draft, ran: CommandResult) -> Printout? {
  told = try printout.read_clear(draft, ran.stdout)
  expect told.warnings == []
  told
}

// The model counts time in the degrees that a hinge turns in it.
fn in_degrees(draft: Draft, times: [F64]) -> List<F64> {
  times.map(seconds => seconds * draft.degrees_per_second)
}

// The starts of the schedule, and then those of the order.
fn both_motions(draft: Draft, told: Printout) -> [List<F64>; 2] {
  [in_degrees(draft, told.exact_starts()), draft.in_turn(told.order)]
}

// A wing, and a bar that its last panel just misses or just hits, halfway between two samples of
// either the schedule or the order.
fn wing_and_close_bar(seed: Int) -> Draft {
  var rng = random.new(u32(seed))
  var draft = drafts.folded_wing(edit rng)
  told = read_unwarned(draft, run_draft(draft)) else panic("nothing is in its way")
  motions = both_motions(draft, told)
  starts = motions[if rng.chance(0.5) { 0 } else { 1 }]
  step = F64(told.step)
  last = draft.panels.size - 1
  time = starts[last] + (F64(rng.between(20, 55)) / step).round() * step + step / 2
  panel = draft.parts(draft.angles_at(starts, time))[last]
  draft.antennas.push(drafts.bar_at_tip(edit rng, panel, rng.float() * 0.5 - 0.1))
  draft
}

const round_steps: List<Step> = [1, 0.5, 0.25, 0.1, 0.05, 0.025, 0.01, 0.005, 0.002, 0.001]

test "the default is the first round step at which a design is blocked, or clear throughout"
    with scenarios {
  set_time_limit(120s)
  var kept = 0, schedule_cuts = 0, order_cuts = 0
  with_tool(() => {
    for seed in 0..60 {
      draft = wing_and_close_bar(seed)
      chosen = run_and_draw(draft)
      first = Sweeper(design.parse(draft.file()).satellite).starting_step(draft.motors)
      var is_found = false
      for step in round_steps.filter(step => step <= first) {
        asked = run_and_draw(draft, "--step {step}")
        is_found = asked == chosen
        told = read_unwarned(draft, asked.0) else break

        // Unlike `--step`, the default prints more places where a rounded start would cut too deep.
        if read_unwarned(draft, chosen.0) is some(default) and default.step == told.step {
          expect default.exact_starts() == told.exact_starts() and default.order == told.order
          expect draft.deepest_cut(in_degrees(draft, default.printed_starts())) <= 0.1
          expect is_found or draft.deepest_cut(in_degrees(draft, told.printed_starts())) > 0.08
          is_found = true
        }

        cuts = both_motions(draft, told).map(starts => draft.deepest_cut(starts))
        if is_found {
          expect cuts[0] <= 0.1 and cuts[1] <= 0.001
          if step == first { kept += 1 }
          break
        }

        expect cuts[0] > 0.08 or cuts[1] > 0.0005
        if cuts[1] == 0 { schedule_cuts += 1 }
        if cuts[0] == 0 { order_cuts += 1 }
      }

      expect is_found
    }
  })

  // Otherwise the drawn designs would be too easy to show anything.
  expect kept >= 10 and schedule_cuts >= 2 and order_cuts >= 2
}

// The design, with a small panel that's out of the way, and turns at this speed.
fn with_petal(take draft: Draft, speed: F64) -> Draft {
  petal = side_panel("petal", "-x", 10, 3, open: 1)
  draft.panels.push(Leaf { ..petal, width: 10, degrees_per_second: speed })
  draft
}

test "the step gets finer for an order that cuts into a bar, whatever the speeds" with scenarios {
  with_tool(() => {
    expect run_draft(with_petal(wing_and_bar(259, -69), 70), "--tolerance 5").stdout
      .contains("as wing reaches 43.5°.")
    printed = run_draft(detour(), "--tolerance 5").stdout
    expect printed.contains(" s: tip, wing.") and printed.contains(" steps, 0.25° apart.")
  })
}

const petal_report = """
  Petal
  Blocked: petal and post clash as petal reaches 45.75°.
  That's after opening wing, tip.
  No order is clear. The hinges involved: petal.

  """

const brush = """
  \{"name": "Brush", "motors": 2, "degrees_per_second": 7, "body": [100, 200, 200],
   "antennas": [
     \{"name": "rod", "from": [-80, -181.917, 30.628], "to": [80, -181.917, 30.628], "thickness": 10}],
   "panels": [
     \{"name": "a", "face": "+y", "edge": "+z",
      "width": 100, "length": 100, "thickness": 2, "stowed": 90, "open": 45},
     \{"name": "b", "parent": "a", "face": "back", "edge": "right", "lift": 10,
      "width": 40, "length": 190, "thickness": 8, "stowed": 0, "open": 135},
     \{"name": "c", "face": "-y", "edge": "+z",
      "width": 96, "length": 100, "thickness": 8, "stowed": 0, "open": 90}]}
  """

const brush_report = """
  Brush
  Blocked: c and rod clash as c reaches 45.5°.
  That's after opening b, a.
  No order is clear. The hinges involved: c.

  """

fn rod() -> Draft {
  Draft {
    name: "Rod",
    motors: 1,
    degrees_per_second: 25,
    body: two_units,
    antennas: [crossbar("rod", 190.837, -40.353, 4)],
    panels: [side_panel("a", "-x", 196, 3, open: 85), side_panel("b", "+x", 196, 3)],
  }
}

const rod_report = """
  Rod
  Blocked: b and rod clash as b reaches 44.5°.
  That's after opening a.
  No order is clear. The hinges involved: b.

  """

test "a panel that goes 0.02 to 0.06 mm into an antenna is blocked, whatever the options"
    with scenarios {
  (source, stdout) =
    each((bar_and_post().file(), petal_report), (brush, brush_report), (rod().file(), rod_report))

  flags = each("", "--tolerance 10", "--timer 0.5", "--motors 1")
  with_tool(() => {
    write_file("d.json", source)
    expect run_command("d.json d.svg {flags}") == CommandResult { exit_code: 1, stdout }
  })
}

// The wire is halfway between two samples that are 0.001° apart, and the panel only touches it at
// each of them.
fn foil_and_wire() -> Draft {
  wire = Antenna {
    name: "wire",
    from: [859.294309, 0, -759.273113],
    to: [865.658325, 0, -765.637019],
    thickness: 0.01,
  }

  foil = Leaf { ..side_panel("foil", "+x", 1145, 0.01), width: 10 }
  Draft { motors: 1, body: one_unit, antennas: [wire], panels: [foil] }
}

test "if even the finest step lets a panel through a wire, the report warns of it" with scenarios {
  with_tool(() => {
    expect run_draft(foil_and_wire()).stdout.contains("0.001° apart.\nCareful:")
  })
}

// The bar's corner is 0.4 mm inside the tip's path, halfway between two samples that are 0.001°
// apart. The parts are thick enough for that step to count as safe.
fn boom_and_bar() -> Draft {
  Draft {
    name: "Long boom",
    motors: 1,
    body: one_unit,
    antennas: [crossbar("bar", 70766.012, -70664.778, 10)],
    panels: [Leaf { ..side_panel("boom", "+x", 100_000, 0.1), width: 10, stowed: 44, open: 46 }],
  }
}

test "if a corner is cut even at the finest step, the report warns of it" with scenarios {
  with_tool(() => {
    asked = run_draft(boom_and_bar(), "--step 0.001").stdout
    expect asked.ends_with("Nothing overlaps at any of 2,001 steps, 0.001° apart.\n")
    expect run_draft(boom_and_bar()) == CommandResult { stdout: "{asked}{thin_part_warning}\n" }
  })
}

const long_boom_report = """
  Long boom
  Clear: it opens in 0.06667 s with 1 motor.
  One at a time, it takes 0.06667 s: boom.

      start       end    from      to  hinge
  0.00000 s 0.06667 s     44°     46°  boom

  Nothing overlaps at any of 2,001 steps, 0.001° apart.
  Careful: at this step, a thin part could pass through another between samples.

  """

test "a design that's warned of at the finest step still gets its schedule" with scenarios {
  with_tool(() => {
    expect run_draft(boom_and_bar()) == CommandResult { stdout: long_boom_report }
  })
}

test "a cut at the finest step is warned of, unless a slower hinge is sampled in it"
    with scenarios {
  with_tool(() => {
    expect run_draft(boom_and_bar(), "--tolerance 20").stdout.contains(
      "2,501 steps, 0.001° apart.\nThat holds with each hinge up to 20% fast or slow.\nCareful:"
    )

    ran = run_draft(with_petal(boom_and_bar(), 60))
    expect ran.exit_code == 1
      and ran.stdout.contains("boom and bar clash as boom reaches 45.0005°.")
  })
}
