// What the command prints for a route that has no plan, flat out or at a working flow.

import json
import server/scenarios { CommandResult, run_command, write_file }
import /src/band { Band }
import /src/drawn { safe_plans }
import /src/gear { Gear, Hose, Pump }
import /src/jobs { Kind, job }
import /src/main { expect_printed, run_job, with_tool }
import /src/probe { probe_line }
import /src/route { Route }
import /src/samples { narrow, wide }
import ./fixtures { from_dam, hilltop_job, one_pump, piston_job, twin_gear }

test "there's no plan if the hose would really be below its minimum" with scenarios {
  (gear, route) = piston_job(305)
  expect_printed(gear, route, exit_code: 1, stdout: """
    NO PLAN: Flat
    Every placement breaks a limit on pressure, or on a pump's flow.
    With --flow 100, the same gear has a plan.

    """)
}

test "a trickle is no plan" with scenarios {
  (gear, route) = hilltop_job(61.12)
  expect_printed(gear, route, exit_code: 1, stdout: """
    NO PLAN: Hilltop
    The best safe line delivers less than 1 L/min.

    """)
}

test "exactly 1 L/min is a plan, and 0.99 isn't" with scenarios {
  (kpa, flow, exit_code) = each((501, 100, 0), (500, 99, 1))
  gear = Gear {
    min_hose_kpa: 50,
    hoses: [narrow()],
    pumps: [one_pump("Steady", [(0, kpa), (9, kpa)])],
  }

  route = from_dam("Drip", 0, (1, 500), [(0, 0), (30, 0)])
  expect safe_plans(gear, route).map(plan => Int(plan.flow)) == [flow]
  with_tool(() => { expect run_job(gear, route).exit_code == exit_code })
}

// This one balances at 0.01 L/min, and at 0.02 the top of its hose is below 0 kPa.
test "an unsafe trickle is told that every placement breaks a limit" with scenarios {
  (gear, route) = hilltop_job(61.18)
  expect_printed(gear, route, exit_code: 1, stdout: """
    NO PLAN: Hilltop
    Every placement breaks a limit on pressure, or on a pump's flow.

    """)
}

test "the usual hints follow a trickle" with scenarios {
  (gear, route) = hilltop_job(61.12)
  two_pumps = Gear { ..gear, pumps: [Pump { ..gear.pumps[0], count: 2 }] }
  expect_printed(two_pumps, route, exit_code: 1, stdout: """
    NO PLAN: Hilltop
    The best safe line delivers less than 1 L/min.
    If pumps could stand at 0 m, 30 m, they would deliver 144.0 L/min.

    """)
}

test "a hint that would only give a trickle is left out" with scenarios {
  (gear, route) = hilltop_job(61.12)
  weak_hose = Gear { ..gear, hoses: [Hose { ..narrow(), rating_kpa: 500 }] }
  expect_printed(weak_hose, route, exit_code: 1, stdout: """
    NO PLAN: Hilltop
    Every placement breaks a limit on pressure, or on a pump's flow.

    """)
}

test "a route with no plan flat out is told the greatest flow that has one, if any" with scenarios {
  near = from_dam("Flat", 0, (100, 460), [(0, 0), (60, 0)])
  gorge = from_dam("Gorge", 0, (100, 460), [(0, 0), (90, -75), (180, 0)])
  stdout = """
    NO PLAN: Flat
    Every placement breaks a limit on pressure, or on a pump's flow.
    If the hose were rated for 734 kPa, it would deliver 121.8 L/min.
    With --flow 119, the same gear has a plan.


    NO PLAN: Gorge
    Every placement breaks a limit on pressure, or on a pump's flow.
    If the hose were rated for 1,411 kPa, it would deliver 114.8 L/min.

    """

  with_tool(() => {
    write_file("truck", json.encode(twin_gear(10, 1, rating_kpa: 700)))
    write_file("near", json.encode(near))
    write_file("gorge", json.encode(gorge))
    expect run_command("truck near gorge") == CommandResult { exit_code: 1, stdout }
  })
}

test "the --flow that NO PLAN names is in digits alone, and is at most 2,000" with scenarios {
  (top_lpm, most) = each((1200, "1200"), (2001, "2000"))
  hose = Hose { ..wide(), diameter_mm: 150, rating_kpa: 300 }
  pump = one_pump("Flood", [(0, 900), (top_lpm, 800)])
  gear = Gear { min_hose_kpa: 50, hoses: [hose], pumps: [pump] }
  with_tool(() => {
    printed = run_job(gear, from_dam("Flat", 0, (2000, 200), [(0, 0), (30, 0)]))
    expect printed.stdout.ends_with("\nWith --flow {most}, the same gear has a plan.\n")
  })
}

// Each flow is tried by itself, with no bands.
fn greatest_flow_with_a_line(gear: Gear, route: Route) -> Int? {
  for lpm in reverse 1..=2000 {
    if probe_line(gear, route, Band { low: lpm * 100, high: lpm * 100 }) is not none { return lpm }
  }

  none
}

test "a drawn NO PLAN ends with the greatest flow that gets a card, and only flat out"
    with scenarios {
  set_time_limit(120s)
  with_tool(() => {
    var named = 0, unnamed = 0
    for kind in Kind.all {
      for seed in 0..40 {
        (gear, route) = job(kind, seed)
        expect not run_job(gear, route, "--flow 2000").stdout.contains("--flow")
        printed = run_job(gear, route)
        most = if printed.exit_code == 1 { greatest_flow_with_a_line(gear, route) } else { none }
        expect printed.stdout.count("--flow") == Int(most is not none)
        if most is some(lpm) {
          expect printed.stdout.ends_with("\nWith --flow {lpm}, the same gear has a plan.\n")
          expect run_job(gear, route, "--flow {lpm}").exit_code == 0
          named += 1
        } else {
          unnamed += Int(printed.exit_code == 1)
        }
      }
    }

    expect named >= 10 and unnamed >= 10
  })
}

test "a route with no plan at its flow is told the most below that, if anything" with scenarios {
  routes = [
    from_dam("Far paddock", 99, (230, 700), [(0, 100), (180, 115)]),
    from_dam("Deep gully", 199, (230, 700), [(0, 200), (140, 70), (180, 90)]),
    from_dam("Creek crossing", 199, (230, 700), [(0, 200), (120, 82), (180, 140)]),
    from_dam("Back block", 99, (230, 700), [(0, 100), (400, 115)]),
  ]

  stdout = """
    NO PLAN: Far paddock
    No safe line delivers 230 L/min.
    The most below that is 151 L/min.


    NO PLAN: Deep gully
    No safe line delivers 230 L/min.
    The most below that is 227 L/min.


    NO PLAN: Creek crossing
    No safe line delivers 230 L/min.


    NO PLAN: Back block
    The nozzle is 400 m away, and there's only 180 m of hose.

    """

  with_tool(() => {
    write_file("truck", json.encode(twin_gear(6, 1, rating_kpa: 1000)))
    for i, route in routes { write_file("route{i}", json.encode(route)) }
    expect run_command("--flow 230 truck route0 route1 route2 route3")
      == CommandResult { exit_code: 1, stdout }

    // With less flow, there's too little friction to protect the hose in the gully.
    expect run_command("--flow 227 truck route1").exit_code == 0
    expect run_command("--flow 100 truck route1").stdout
      == "NO PLAN: Deep gully\nNo safe line delivers 100 L/min.\n"
  })
}
