// Runs the whole command, and tests its files and exit codes. The tests of what it prints are in
// commands/, with a file for each subject.

import server/scenarios { CommandResult, run_command, write_file }
import ./crew { laid_line, promised_lpm }
import ./drawn { safe_plans }
import ./gear { Hose, Pump }
import ./jobs { Kind, job, working_lpm }
import ./model { has_stronger_spare, hose_counts }
import ./plan { Plan }
import ./route { Spot }
import ./samples { narrow, wide }
import ./commands/fixtures { from_dam, hilltop_job, one_pump, piston, piston_job, twin_gear }

const gear_file: [u8] = embed "../examples/gear.json"
pub const ridge_file: [u8] = embed "../examples/ridge.json"

pub fn with_tool(scene: fn()) {
  files: [(Str, [u8])] = [("gear", gear_file), ("ridge", ridge_file)]
  scenarios.run(main, autostart: false, files: files, scene)
}

pub fn run_job(gear: Gear, route: Route, options: Str = "") -> CommandResult {
  write_file("truck", json.encode(gear))
  write_file("route", json.encode(route))
  run_command("{options} truck route".trim())
}

pub fn expect_printed(gear: Gear, route: Route, options: Str = "", exit_code: u8 = 0, stdout: Str) {
  with_tool(() => {
    expect run_job(gear, route, options) == CommandResult { exit_code, stdout }
  })
}

fn refusal(message: Str) -> CommandResult {
  CommandResult { exit_code: 2, stderr: "hose-relay: {message}\n" }
}

test "each route gets a card" with scenarios {
  with_tool(() => {
    one = run_command("gear ridge")
    expect one.exit_code == 0 and one.stderr == ""
    expect one.stdout.starts_with("LAYING CARD: Top dam to Kelly's shed\nDelivers 167.2 L/min")
    expect run_command("gear ridge ridge")
      == CommandResult { stdout: "{one.stdout}\n\n{one.stdout}" }
  })
}

test "a route with no plan exits with 1, and the others still get cards" with scenarios {
  with_tool(() => {
    write_file("far", ridge_file.replace("1120", "2000"))
    both = run_command("gear far ridge")
    expect both.exit_code == 1
    expect both.stdout.starts_with("NO PLAN: ") and both.stdout.contains("LAYING CARD: ")
  })
}

test "a bad file is named, and nothing is printed" with scenarios {
  with_tool(() => {
    expect run_command("gear ridge none") == refusal("none: no such file or folder")
    write_file("bad", gear_file.replace("1000", "9000"))
    expect run_command("bad ridge") == refusal(`bad: "hoses[0].rating_kpa": must be 0 to 5000`)
    expect run_command("ridge gear")
      == refusal("ridge: line 2: the name at column 3 isn't allowed here")
    write_file("bad", "\{\n\n  oops")
    expect run_command("gear bad")
      == refusal("bad: must be JSON, but has a syntax error at line 3, column 3")
    expect run_command("gear").exit_code == 2
  })
}

test "from any drawn files, the printed line is safe and no line is better" (kind: Kind, seed: u32)
    with scenarios {
  (gear, route) = job(kind, seed)
  best = safe_plans(gear, route).map(plan => plan.flow).max()
  with_tool(() => {
    printed = run_job(gear, route)
    expect printed.stderr == ""
    expect printed.stdout.contains("\nThe best safe line delivers less than 1 L/min.\n")
      == (best is some(flow) and flow < 100)
    expect not printed.stdout.contains(" deliver 0.")
    if best is some(flow) and flow >= 100 {
      expect printed.exit_code == 0
      expect Plan(gear, route, laid_line(gear, printed.stdout)).flow == flow
      expect (promised_lpm(printed.stdout) * 10.0).round() == F64(flow / 10)
    } else {
      expect printed.exit_code == 1 and printed.stdout.starts_with("NO PLAN: {route.name}\n")
    }
  })
}

test "gear with too many kinds is refused" with scenarios {
  (gear, _) = job(:small, 0)
  pumps = List.filled_by(64, i => Pump { ..gear.pumps[0], name: "pump {i}", count: 1 })
  with_tool(() => {
    write_file("many", json.encode(Gear { ..gear, pumps }))
    expect run_command("--flow 100 many ridge") == refusal("too many kinds of gear")
    expect run_command("many ridge") == refusal("too many kinds of gear")
  })
}

test "a hose that just keeps its minimum gets a card, with readings at the plan's flow"
    with scenarios {
  (gear, route) = piston_job(301)
  expect_printed(gear, route, stdout: """
    LAYING CARD: Flat
    Delivers 100.8 L/min at 309 kPa.
    The nozzle is 30 m away, and 0.0 m above the water.

    Gear    Use  Spare
    Piston    1      0
    38 mm     1      0

    At m  Height  What           In kPa  Out kPa  Then lay
       0     0.0  Piston at dam       0      326  1 × 38 mm
      30     0.0  Nozzle            309

    The pumps add        326  kPa, which goes to:
      the climb            0
      friction in 38 mm   17
      the nozzle         309

    Bottleneck: the nozzle, which takes 309 kPa.
    Closest limit: 38 mm at 30 m has 309 kPa, and needs 301.

    """)
}

test "a pump stays on the truck if its intake would really be below its minimum" with scenarios {
  booster = Pump {
    ..one_pump("Booster", [(0, 400), (200, 300)]),
    min_intake_kpa: 305,
    max_lift_m: 1,
  }

  gear = Gear {
    min_hose_kpa: 50,
    hoses: [Hose { ..narrow(), count: 2 }],
    pumps: [piston(), booster],
  }

  var route = from_dam("Two pumps", -2, (100, 626), [(0, 0), (60, 0)])
  route.pump_spots.push(Spot { name: "gate", from_m: 30, to_m: 30 })
  expect_printed(gear, route, stdout: """
    LAYING CARD: Two pumps
    Delivers 100.3 L/min at 636 kPa.
    The nozzle is 60 m away, and 2.0 m above the water.

    Gear     Use  Spare
    Piston     1      0
    Booster    0      1
    38 mm      2      0

    At m  Height  What           In kPa  Out kPa  Then lay
       0     0.0  Piston at dam     -20      670  2 × 38 mm
      60     0.0  Nozzle            636

    The pumps add        690  kPa, which goes to:
      the climb           20
      friction in 38 mm   34
      the nozzle         636

    Bottleneck: the nozzle, which takes 636 kPa.
    Closest limit: 38 mm at 60 m has 636 kPa, and needs 50.

    """)
}

test "a little over 1 L/min gets a card" with scenarios {
  (gear, route) = hilltop_job(61.1)
  expect_printed(gear, route, stdout: """
    LAYING CARD: Hilltop
    Delivers 1.1 L/min at 0 kPa.
    The nozzle is 120 m away, and 61.1 m above the water.

    Gear             Use  Spare
    Single impeller    1      0
    38 mm              4      0

    At m  Height  What                    In kPa  Out kPa  Then lay
       0     0.0  Single impeller at dam       0      599  4 × 38 mm
     120    61.1  Nozzle                       0

    The pumps add        599  kPa, which goes to:
      the climb          599
      friction in 38 mm    0
      the nozzle           0

    Bottleneck: the climb, which takes 599 kPa.
    Closest limit: 38 mm at 120 m has 0 kPa, and needs 0.
    WARNING: The nozzle is below its rated 700 kPa, so the jet will be weak.

    """)
}

// The nozzle is rated for 500 kPa, and gets 3 kPa less than the pump adds.
fn yard_job(pump_kpa: Int) -> (Gear, Route) {
  hose = Hose { ..wide(), count: 1, rating_kpa: 1400 }
  pump = one_pump("Steady", [(0, pump_kpa), (400, pump_kpa)])
  (
    Gear { min_hose_kpa: 50, hoses: [hose], pumps: [pump] },
    from_dam("Yard", 0, (150, 500), [(0, 0), (30, 0)]),
  )
}

const hard_to_hold =
  "WARNING: The nozzle is well above its rated 500 kPa, so it will be hard to hold.\n"

test "a nozzle that's rated for 500 kPa gets a warning at 626, and none at 625" with scenarios {
  (kpa, lpm, warning) = each((625, "167.6", ""), (626, "167.8", hard_to_hold))
  (gear, route) = yard_job(kpa + 3)
  expect_printed(gear, route, stdout: """
    LAYING CARD: Yard
    Delivers {lpm} L/min at {kpa} kPa.
    The nozzle is 30 m away, and 0.0 m above the water.

    Gear    Use  Spare
    Steady    1      0
    65 mm     1      0

    At m  Height  What           In kPa  Out kPa  Then lay
       0     0.0  Steady at dam       0      {kpa + 3}  1 × 65 mm
      30     0.0  Nozzle            {kpa}

    The pumps add        {kpa + 3}  kPa, which goes to:
      the climb            0
      friction in 65 mm    3
      the nozzle         {kpa}

    Bottleneck: the nozzle, which takes {kpa} kPa.
    Closest limit: 65 mm at 30 m has {kpa} kPa, and needs 50.
    {warning}
    """)
}

test "an overdriven nozzle doesn't change the line, and its warning comes first" with scenarios {
  twin = one_pump("Twin impeller", [(0, 880), (150, 700), (300, 400), (400, 100)])
  single = one_pump("Single impeller", [(0, 600), (250, 440), (500, 80)])
  gear = Gear {
    min_hose_kpa: 50,
    hoses: [Hose { ..wide(), count: 12 }, Hose { ..narrow(), count: 30 }],
    pumps: [Pump { ..twin, count: 2 }, Pump { ..single, count: 2 }],
  }

  var route = from_dam("Home paddock", 0, (150, 500), [(0, 0), (120, 0)])
  route.pump_spots.push(Spot { name: "gate", from_m: 60, to_m: 60 })
  expect_printed(gear, route, stdout: """
    LAYING CARD: Home paddock
    Delivers 211.3 L/min at 992 kPa.
    The nozzle is 120 m away, and 0.0 m above the water.

    Gear             Use  Spare
    Twin impeller      2      0
    Single impeller    0      2
    65 mm              2     10
    38 mm              2     28

    At m  Height  What                   In kPa  Out kPa  Then lay
       0     0.0  Twin impeller at dam        0      577  2 × 65 mm
      60     0.0  Twin impeller at gate     567    1,144  2 × 38 mm
     120     0.0  Nozzle                    992

    The pumps add        1,155  kPa, which goes to:
      the climb              0
      friction in 65 mm     10
      friction in 38 mm    152
      the nozzle           992

    Bottleneck: the nozzle, which takes 992 kPa.
    Closest limit: 38 mm at 60 m has 1,144 kPa, and is rated for 1,400.
    WARNING: The nozzle is well above its rated 500 kPa, so it will be hard to hold.
    WARNING: Shutting the nozzle can burst the line.
      With it shut, 38 mm at 60 m has 1,760 kPa, and is rated for 1,400.

    """)
}

// The old hose is listed first, and there's enough of either for the route.
fn old_and_new() -> Gear {
  worn = Hose { ..narrow(), name: "old", rating_kpa: 700 }
  Gear { ..twin_gear(0, 1), hoses: [worn, Hose { ..narrow(), name: "new" }] }
}

test "flat out, the strong hose is laid, and the weak stays on the truck" with scenarios {
  route = from_dam("Flat", 0, (230, 700), [(0, 0), (150, 0)])
  expect_printed(old_and_new(), route, stdout: """
    LAYING CARD: Flat
    Delivers 173.3 L/min at 398 kPa.
    The nozzle is 150 m away, and 0.0 m above the water.

    Gear  Use  Spare
    Twin    1      0
    old     0     10
    new     5      5

    At m  Height  What         In kPa  Out kPa  Then lay
       0     0.0  Twin at dam       0      653  5 × new
     150     0.0  Nozzle          398

    The pumps add      653  kPa, which goes to:
      the climb          0
      friction in new  256
      the nozzle       398

    Bottleneck: friction in new, which takes 256 kPa.
    Closest limit: new at 150 m has 398 kPa, and needs 50.
    WARNING: The nozzle is below its rated 700 kPa, so the jet will be weak.

    """)
}

test "at a working flow, the strong hose is laid, and the weak stays on the truck" with scenarios {
  route = from_dam("Flat", 0, (230, 700), [(0, 0), (150, 0)])
  expect_printed(old_and_new(), route, "--flow 170", stdout: """
    LAYING CARD: Flat
    Delivers 170.0 L/min at 382 kPa.
    The nozzle is 150 m away, and 0.0 m above the water.

    Gear  Use  Spare
    Twin    1      0
    old     0     10
    new     5      5

    At m  Height  What         In kPa  Out kPa  Then lay
       0     0.0  Twin at dam       0      629  5 × new
     150     0.0  Nozzle          382

    Set the pump at 0 m to 629 kPa. It adds 629 of a possible 660.

    The pumps add      629  kPa, which goes to:
      the climb          0
      friction in new  246
      the nozzle       382

    Bottleneck: friction in new, which takes 246 kPa.
    Closest limit: new at 150 m has 382 kPa, and needs 50.
    WARNING: The nozzle is below its rated 700 kPa, so the jet will be weak.

    """)
}

test "strong hose that runs short is all used, but not one with more friction" with scenarios {
  var gear = old_and_new()
  gear.hoses[1].count = 3
  lined = Hose { ..narrow(), name: "lined", count: 5, rating_kpa: 2100, friction_factor: 0.007 }
  gear.hoses.insert(1, lined)
  route = from_dam("Hay shed", -1, (230, 700), [(0, 0), (150, 12)])
  expect_printed(gear, route, stdout: """
    LAYING CARD: Hay shed
    Delivers 159.5 L/min at 337 kPa.
    The nozzle is 150 m away, and 13.0 m above the water.

    Gear   Use  Spare
    Twin     1      0
    old      2      8
    lined    0      5
    new      3      0

    At m  Height  What         In kPa  Out kPa  Then lay
       0     0.0  Twin at dam     -10      671  3 × new
      90     7.2  Change hose              471  2 × old
     150    12.0  Nozzle          337

    The pumps add      681  kPa, which goes to:
      the climb        127
      friction in old   87
      friction in new  130
      the nozzle       337

    Bottleneck: friction in new, which takes 130 kPa.
    Closest limit: old at 90 m has 471 kPa, and is rated for 700.
    WARNING: The nozzle is below its rated 700 kPa, so the jet will be weak.
    WARNING: Shutting the nozzle can burst the line.
      With it shut, old at 90 m has 800 kPa, and is rated for 700.

    """)
}

test "no drawn card lays a hose while a stronger one like it stays spare" with scenarios {
  set_time_limit(120s)
  with_tool(() => {
    var cards = 0
    for seed in 0..100 {
      (gear, route) = job(:aged, seed)
      flow = "--flow {working_lpm(route, seed)}"
      for options in ["", flow, "{flow} --gauge 50"] {
        printed = run_job(gear, route, options)
        if printed.exit_code == 1 { continue }
        expect not has_stronger_spare(gear, hose_counts(gear, laid_line(gear, printed.stdout)))
        cards += 1
      }
    }

    expect cards >= 100
  })
}
