// What the command prints for a route that has no plan, flat out or at a working flow.

import server/scenarios { CommandResult }
import /src/band { Band }
import /src/drawn { safe_plans }
import /src/gear { Gear, Hose, Pump }
import /src/jobs { Kind, job }
import /src/main { expect_printed, run_job, run_routes, with_tool }
import /src/probe { probe_line }
import /src/route { Route, Spot }
import /src/samples { narrow, wide }
import ./fixtures { from_dam, hilltop_job, one_pump, piston_job, twin_gear }

test "NO PLAN names a boggy bank, a deep well or a high point as its reason" with scenarios {
  var bank = from_dam("Boggy bank", -1, (150, 500), [(0, 0), (90, 0)])
  bank.pump_spots = [Spot { name: "gate", from_m: 30, to_m: 30 }]
  var well = from_dam("Deep well", 0, (150, 500), [(0, 0), (90, 0)])
  well.water_level_m = -6.5
  well.pump_spots[0].name = "well"
  lookout = from_dam("Lookout", -2, (150, 500), [(0, 0), (200, 90), (260, 70)])
  stdout = """
    NO PLAN: Boggy bank
    The line needs a pump at the source, but no spot includes 0 m.


    NO PLAN: Deep well
    The water is 6.5 m below the bank, which is more than any pump can lift.


    NO PLAN: Lookout
    It takes 952 kPa to fill the hose at the high point, 200 m along. All the pumps together add at most 880.

    """

  with_tool(() => {
    expect run_routes(twin_gear(10, 1), [bank, well, lookout])
      == CommandResult { exit_code: 1, stdout }
  })
}

test "a spot that just misses a coupling gives no plan, and the hint names it" with scenarios {
  var gear = twin_gear(2, 2)
  gear.hoses[0].length_m = 60
  routes = [("Narrow gate", 61), ("Wide gate", 60)].map(((name, from_m)) => {
    var route = from_dam(name, -2, (230, 700), [(0, 0), (120, 90)])
    route.pump_spots.push(Spot { name: "gate", from_m, to_m: 70 })
    route
  })

  stdout = """
    NO PLAN: Narrow gate
    Every placement breaks a limit on pressure, or on a pump's flow.
    If pumps could stand at 0 m, 60 m, they would deliver 154.6 L/min.


    LAYING CARD: Wide gate
    Delivers 154.6 L/min at 316 kPa.
    The nozzle is 120 m away, and 92.0 m above the water.

    Gear   Use  Spare
    Twin     2      0
    38 mm    2      0

    At m  Height  What          In kPa  Out kPa  Then lay
       0     0.0  Twin at dam      -20      671  1 × 38 mm
      60    45.0  Twin at gate     148      839  1 × 38 mm
     120    90.0  Nozzle           316

    The pumps add        1,382  kPa, which goes to:
      the climb            902
      friction in 38 mm    163
      the nozzle           316

    Bottleneck: the climb, which takes 902 kPa.
    Closest limit: the intake at 60 m has 148 kPa, and needs 100.
    WARNING: The nozzle is below its rated 700 kPa, so the jet will be weak.

    """

  with_tool(() => {
    expect run_routes(gear, routes) == CommandResult { exit_code: 1, stdout }
  })
}

test "a pump whose curve stops short gets a hint, and a flow that's on the curve" with scenarios {
  gear = Gear { ..twin_gear(4, 1), pumps: [one_pump("Twin", [(0, 880), (100, 760)])] }
  route = from_dam("Flat", 0, (230, 700), [(0, 0), (60, 0)])
  expect_printed(gear, route, exit_code: 1, stdout: """
    NO PLAN: Flat
    Every placement breaks a limit on pressure, or on a pump's flow.
    A pump would run past the end of its curve. If it can pass more, add points to the curve.
    With --flow 100, the same gear has a plan.

    """)
}

test "there's no plan if the hose would really be below its minimum" with scenarios {
  (gear, route) = piston_job(305)
  expect_printed(gear, route, exit_code: 1, stdout: """
    NO PLAN: Flat
    Every placement breaks a limit on pressure, or on a pump's flow.
    With --flow 100, the same gear has a plan.

    """)
}

test "a trickle is no plan" with scenarios {
  (gear, route) = hilltop_job(61.12)
  expect_printed(gear, route, exit_code: 1, stdout: """
    NO PLAN: Hilltop
    The best safe line delivers less than 1 L/min.

    """)
}

test "exactly 1 L/min is a plan, and 0.99 isn't" with scenarios {
  (kpa, flow, exit_code) = each((501, 100, 0), (500, 99, 1))
  gear = Gear {
    min_hose_kpa: 50,
    hoses: [narrow()],
    pumps: [one_pump("Steady", [(0, kpa), (9, kpa)])],
  }

  route = from_dam("Drip", 0, (1, 500), [(0, 0), (30, 0)])
  expect safe_plans(gear, route).map(plan => Int(plan.flow)) == [flow]
  with_tool(() => { expect run_job(gear, route).exit_code == exit_code })
}

// This one balances at 0.01 L/min, and at 0.02 the top of its hose is below 0 kPa.
test "an unsafe trickle is told that every placement breaks a limit" with scenarios {
  (gear, route) = hilltop_job(61.18)
  expect_printed(gear, route, exit_code: 1, stdout: """
    NO PLAN: Hilltop
    Every placement breaks a limit on pressure, or on a pump's flow.

    """)
}

test "the usual hints follow a trickle" with scenarios {
  (gear, route) = hilltop_job(61.12)
  two_pumps = Gear { ..gear, pumps: [Pump { ..gear.pumps[0], count: 2 }] }
  expect_printed(two_pumps, route, exit_code: 1, stdout: """
    NO PLAN: Hilltop
    The best safe line delivers less than 1 L/min.
    If pumps could stand at 0 m, 30 m, they would deliver 144.0 L/min.

    """)
}

test "a hint that would only give a trickle is left out" with scenarios {
  (gear, route) = hilltop_job(61.12)
  weak_hose = Gear { ..gear, hoses: [Hose { ..narrow(), rating_kpa: 500 }] }
  expect_printed(weak_hose, route, exit_code: 1, stdout: """
    NO PLAN: Hilltop
    Every placement breaks a limit on pressure, or on a pump's flow.

    """)
}

test "a route with no plan flat out is told the greatest flow that has one, if any" with scenarios {
  near = from_dam("Flat", 0, (100, 460), [(0, 0), (60, 0)])
  gorge = from_dam("Gorge", 0, (100, 460), [(0, 0), (90, -75), (180, 0)])
  stdout = """
    NO PLAN: Flat
    Every placement breaks a limit on pressure, or on a pump's flow.
    If the hose were rated for 734 kPa, it would deliver 121.8 L/min.
    With --flow 119, the same gear has a plan.


    NO PLAN: Gorge
    Every placement breaks a limit on pressure, or on a pump's flow.
    If the hose were rated for 1,411 kPa, it would deliver 114.8 L/min.

    """

  with_tool(() => {
    expect run_routes(twin_gear(10, 1, rating_kpa: 700), [near, gorge])
      == CommandResult { exit_code: 1, stdout }
  })
}

test "the --flow that NO PLAN names is in digits alone, and is at most 2,000" with scenarios {
  (top_lpm, most) = each((1200, "1200"), (2001, "2000"))
  hose = Hose { ..wide(), diameter_mm: 150, rating_kpa: 300 }
  pump = one_pump("Flood", [(0, 900), (top_lpm, 800)])
  gear = Gear { min_hose_kpa: 50, hoses: [hose], pumps: [pump] }
  with_tool(() => {
    printed = run_job(gear, from_dam("Flat", 0, (2000, 200), [(0, 0), (30, 0)]))
    expect printed.stdout.ends_with("\nWith --flow {most}, the same gear has a plan.\n")
  })
}

// Each flow is tried by itself, with no bands.
fn greatest_flow_with_a_line(gear: Gear, route: Route) -> Int? {
  for lpm in reverse 1..=2000 {
    if probe_line(gear, route, Band { low: lpm * 100, high: lpm * 100 }) is not none { return lpm }
  }

  none
}

test "a drawn NO PLAN ends with the greatest flow that gets a card, and only flat out"
    with scenarios {
  set_time_limit(120s)
  with_tool(() => {
    var named = 0, unnamed = 0
    for kind in Kind.all {
      for seed in 0..40 {
        (gear, route) = job(kind, seed)
        expect not run_job(gear, route, "--flow 2000").stdout.contains("--flow")
        printed = run_job(gear, route)
        most = if printed.exit_code == 1 { greatest_flow_with_a_line(gear, route) } else { none }
        expect printed.stdout.count("--flow") == Int(most is not none)
        if most is some(lpm) {
          expect printed.stdout.ends_with("\nWith --flow {lpm}, the same gear has a plan.\n")
          expect run_job(gear, route, "--flow {lpm}").exit_code == 0
          named += 1
        } else {
          unnamed += Int(printed.exit_code == 1)
        }
      }
    }

    expect named >= 10 and unnamed >= 10
  })
}

test "a route with no plan at its flow is told the most below that, if anything" with scenarios {
  gear = twin_gear(6, 1, rating_kpa: 1000)
  routes = [
    from_dam("Far paddock", 99, (230, 700), [(0, 100), (180, 115)]),
    from_dam("Deep gully", 199, (230, 700), [(0, 200), (140, 70), (180, 90)]),
    from_dam("Creek crossing", 199, (230, 700), [(0, 200), (120, 82), (180, 140)]),
    from_dam("Back block", 99, (230, 700), [(0, 100), (400, 115)]),
  ]

  stdout = """
    NO PLAN: Far paddock
    No safe line delivers 230 L/min.
    The most below that is 151 L/min.


    NO PLAN: Deep gully
    No safe line delivers 230 L/min.
    The most below that is 227 L/min.


    NO PLAN: Creek crossing
    No safe line delivers 230 L/min.


    NO PLAN: Back block
    The nozzle is 400 m away, and there's only 180 m of hose.

    """

  with_tool(() => {
    expect run_routes(gear, routes, "--flow 230") == CommandResult { exit_code: 1, stdout }

    // With less flow, there's too little friction to protect the hose in the gully.
    expect run_job(gear, routes[1], "--flow 227").exit_code == 0
    expect run_job(gear, routes[1], "--flow 100").stdout
      == "NO PLAN: Deep gully\nNo safe line delivers 100 L/min.\n"
  })
}
