// The cards that the command prints without --flow.

import server/scenarios
import /src/crew { laid_line, promised_lpm }
import /src/drawn { safe_plans }
import /src/gear { Gear, Hose, Pump }
import /src/jobs { Kind, job }
import /src/main { expect_printed, run_job, with_tool }
import /src/plan { Plan }
import /src/route { Route, Spot }
import /src/samples { narrow, wide }
import ./fixtures { from_dam, hilltop_job, one_pump, piston, piston_job, twin_gear }

test "from any drawn files, the printed line is safe and no line is better" (kind: Kind, seed: u32)
    with scenarios {
  (gear, route) = job(kind, seed)
  best = safe_plans(gear, route).map(plan => plan.flow).max()
  with_tool(() => {
    printed = run_job(gear, route)
    expect printed.stderr == ""
    expect printed.stdout.contains("\nThe best safe line delivers less than 1 L/min.\n")
      == (best is some(flow) and flow < 100)
    expect not printed.stdout.contains(" deliver 0.")
    if best is some(flow) and flow >= 100 {
      expect printed.exit_code == 0
      expect Plan(gear, route, laid_line(gear, printed.stdout)).flow == flow
      expect (promised_lpm(printed.stdout) * 10.0).round() == F64(flow / 10)
    } else {
      expect printed.exit_code == 1 and printed.stdout.starts_with("NO PLAN: {route.name}\n")
    }
  })
}

test "a spring above the nozzle feeds the line with no pump and no spot" with scenarios {
  route = Route { ..from_dam("Spring", 208, (150, 500), [(0, 200), (140, 150)]), pump_spots: [] }
  expect_printed(twin_gear(6, 1), route, stdout: """
    LAYING CARD: Spring
    Delivers 136.0 L/min at 411 kPa.
    The nozzle is 140 m away, and 58.0 m below the water.

    Gear   Use  Spare
    Twin     0      1
    38 mm    5      1

    At m  Height  What          In kPa  Out kPa  Then lay
       0   200.0  Gravity feed               78  5 × 38 mm
     140   150.0  Nozzle           411
    The last hose has 10 m of slack.

    The pumps add           0  kPa, which goes to:
      the climb          -569
      friction in 38 mm   158
      the nozzle          411

    Bottleneck: friction in 38 mm, which takes 158 kPa.
    Closest limit: 38 mm at 0 m has 78 kPa, and needs 50.
    WARNING: The nozzle is below its rated 500 kPa, so the jet will be weak.

    """)
}

test "a narrow hose that keeps a crest full is still named as the bottleneck" with scenarios {
  var gear = twin_gear(0, 1)
  gear.hoses = [
    Hose { ..wide(), count: 8, rating_kpa: 1400 },
    Hose { ..narrow(), name: "25 mm", count: 2, diameter_mm: 25 },
  ]

  route = from_dam("Crest", 0, (230, 700), [(0, 0), (90, 55), (180, -20)])
  expect_printed(gear, route, stdout: """
    LAYING CARD: Crest
    Delivers 174.9 L/min at 405 kPa.
    The nozzle is 180 m away, and 20.0 m below the water.

    Gear   Use  Spare
    Twin     1      0
    65 mm    5      3
    25 mm    1      1

    At m  Height  What         In kPa  Out kPa  Then lay
       0     0.0  Twin at dam       0      650  5 × 65 mm
     150     5.0  Change hose              583  1 × 25 mm
     180   -20.0  Nozzle          405

    The pumps add         650  kPa, which goes to:
      the climb          -196
      friction in 65 mm    18
      friction in 25 mm   423
      the nozzle          405

    Bottleneck: friction in 25 mm, which takes 423 kPa.
    Closest limit: 65 mm at 90 m has 100 kPa, and needs 50.
    WARNING: The nozzle is below its rated 700 kPa, so the jet will be weak.

    """)
}

test "a hose that just keeps its minimum gets a card, with readings at the plan's flow"
    with scenarios {
  (gear, route) = piston_job(301)
  expect_printed(gear, route, stdout: """
    LAYING CARD: Flat
    Delivers 100.8 L/min at 309 kPa.
    The nozzle is 30 m away, and 0.0 m above the water.

    Gear    Use  Spare
    Piston    1      0
    38 mm     1      0

    At m  Height  What           In kPa  Out kPa  Then lay
       0     0.0  Piston at dam       0      326  1 × 38 mm
      30     0.0  Nozzle            309

    The pumps add        326  kPa, which goes to:
      the climb            0
      friction in 38 mm   17
      the nozzle         309

    Bottleneck: the nozzle, which takes 309 kPa.
    Closest limit: 38 mm at 30 m has 309 kPa, and needs 301.

    """)
}

test "a pump stays on the truck if its intake would really be below its minimum" with scenarios {
  booster = Pump {
    ..one_pump("Booster", [(0, 400), (200, 300)]),
    min_intake_kpa: 305,
    max_lift_m: 1,
  }

  gear = Gear {
    min_hose_kpa: 50,
    hoses: [Hose { ..narrow(), count: 2 }],
    pumps: [piston(), booster],
  }

  var route = from_dam("Two pumps", -2, (100, 626), [(0, 0), (60, 0)])
  route.pump_spots.push(Spot { name: "gate", from_m: 30, to_m: 30 })
  expect_printed(gear, route, stdout: """
    LAYING CARD: Two pumps
    Delivers 100.3 L/min at 636 kPa.
    The nozzle is 60 m away, and 2.0 m above the water.

    Gear     Use  Spare
    Piston     1      0
    Booster    0      1
    38 mm      2      0

    At m  Height  What           In kPa  Out kPa  Then lay
       0     0.0  Piston at dam     -20      670  2 × 38 mm
      60     0.0  Nozzle            636

    The pumps add        690  kPa, which goes to:
      the climb           20
      friction in 38 mm   34
      the nozzle         636

    Bottleneck: the nozzle, which takes 636 kPa.
    Closest limit: 38 mm at 60 m has 636 kPa, and needs 50.

    """)
}

test "a little over 1 L/min gets a card" with scenarios {
  (gear, route) = hilltop_job(61.1)
  expect_printed(gear, route, stdout: """
    LAYING CARD: Hilltop
    Delivers 1.1 L/min at 0 kPa.
    The nozzle is 120 m away, and 61.1 m above the water.

    Gear             Use  Spare
    Single impeller    1      0
    38 mm              4      0

    At m  Height  What                    In kPa  Out kPa  Then lay
       0     0.0  Single impeller at dam       0      599  4 × 38 mm
     120    61.1  Nozzle                       0

    The pumps add        599  kPa, which goes to:
      the climb          599
      friction in 38 mm    0
      the nozzle           0

    Bottleneck: the climb, which takes 599 kPa.
    Closest limit: 38 mm at 120 m has 0 kPa, and needs 0.
    WARNING: The nozzle is below its rated 700 kPa, so the jet will be weak.

    """)
}

// The nozzle is rated for 500 kPa, and gets 3 kPa less than the pump adds.
fn yard_job(pump_kpa: Int) -> (Gear, Route) {
  hose = Hose { ..wide(), count: 1, rating_kpa: 1400 }
  pump = one_pump("Steady", [(0, pump_kpa), (400, pump_kpa)])
  (
    Gear { min_hose_kpa: 50, hoses: [hose], pumps: [pump] },
    from_dam("Yard", 0, (150, 500), [(0, 0), (30, 0)]),
  )
}

const hard_to_hold =
  "WARNING: The nozzle is well above its rated 500 kPa, so it will be hard to hold.\n"

test "a nozzle that's rated for 500 kPa gets a warning at 626, and none at 625" with scenarios {
  (kpa, lpm, warning) = each((625, "167.6", ""), (626, "167.8", hard_to_hold))
  (gear, route) = yard_job(kpa + 3)
  expect_printed(gear, route, stdout: """
    LAYING CARD: Yard
    Delivers {lpm} L/min at {kpa} kPa.
    The nozzle is 30 m away, and 0.0 m above the water.

    Gear    Use  Spare
    Steady    1      0
    65 mm     1      0

    At m  Height  What           In kPa  Out kPa  Then lay
       0     0.0  Steady at dam       0      {kpa + 3}  1 × 65 mm
      30     0.0  Nozzle            {kpa}

    The pumps add        {kpa + 3}  kPa, which goes to:
      the climb            0
      friction in 65 mm    3
      the nozzle         {kpa}

    Bottleneck: the nozzle, which takes {kpa} kPa.
    Closest limit: 65 mm at 30 m has {kpa} kPa, and needs 50.
    {warning}
    """)
}

test "an overdriven nozzle doesn't change the line, and its warning comes first" with scenarios {
  twin = one_pump("Twin impeller", [(0, 880), (150, 700), (300, 400), (400, 100)])
  single = one_pump("Single impeller", [(0, 600), (250, 440), (500, 80)])
  gear = Gear {
    min_hose_kpa: 50,
    hoses: [Hose { ..wide(), count: 12 }, Hose { ..narrow(), count: 30 }],
    pumps: [Pump { ..twin, count: 2 }, Pump { ..single, count: 2 }],
  }

  var route = from_dam("Home paddock", 0, (150, 500), [(0, 0), (120, 0)])
  route.pump_spots.push(Spot { name: "gate", from_m: 60, to_m: 60 })
  expect_printed(gear, route, stdout: """
    LAYING CARD: Home paddock
    Delivers 211.3 L/min at 992 kPa.
    The nozzle is 120 m away, and 0.0 m above the water.

    Gear             Use  Spare
    Twin impeller      2      0
    Single impeller    0      2
    65 mm              2     10
    38 mm              2     28

    At m  Height  What                   In kPa  Out kPa  Then lay
       0     0.0  Twin impeller at dam        0      577  2 × 65 mm
      60     0.0  Twin impeller at gate     567    1,144  2 × 38 mm
     120     0.0  Nozzle                    992

    The pumps add        1,155  kPa, which goes to:
      the climb              0
      friction in 65 mm     10
      friction in 38 mm    152
      the nozzle           992

    Bottleneck: the nozzle, which takes 992 kPa.
    Closest limit: 38 mm at 60 m has 1,144 kPa, and is rated for 1,400.
    WARNING: The nozzle is well above its rated 500 kPa, so it will be hard to hold.
    WARNING: Shutting the nozzle can burst the line.
      With it shut, 38 mm at 60 m has 1,760 kPa, and is rated for 1,400.

    """)
}
