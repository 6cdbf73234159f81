import ./jobs { Kind, job }
import ./samples { ground, metres, narrow, truck, twin }

fn reason(gear: Gear, route: Route) -> List<Text> {
  expect best_plan(gear, route) is none
  card = no_plan_card(gear, route)
  expect card.starts_with("NO PLAN: Test\n")
  card.lines()[1..].map(line => "{line}")
}

const every_placement = "Every placement breaks a limit on pressure, or on a pump's flow."

test "too little hose" {
  expect reason(truck(), ground([(0, 0), (361, 0)], [(0, 0)]))
    == ["The nozzle is 361 m away, and there's only 360 m of hose."]
}

test "no way to start" {
  flat = ground([(0, 0), (60, 0)], [(0, 0)])
  expect reason(truck(), Route { ..flat, pump_spots: [] })
    == ["The line needs a pump at the source, but no spot includes 0 m."]
  expect reason(Gear { ..truck(), pumps: [] }, flat)
    == ["The line needs a pump at the source, but there's none."]
  expect reason(truck(), Route { ..flat, water_level_m: metres(-5) })
    == ["The water is 5.0 m below the bank, which is more than any pump can lift."]
}

test "a hill that's too high" {
  expect reason(truck(), ground([(0, 0), (250, 200), (300, 170)], [(0, 300)])) == [
    "It takes 2,011 kPa to fill the hose at the high point, 250 m along."
      + " All the pumps together add at most 1,800.",
  ]
}

test "a second pump has nowhere to stand" {
  expect reason(Gear { ..truck(), hoses: [narrow()] }, ground([(0, 0), (120, 100)], [(0, 0)]))
    == [every_placement, "If pumps could stand at 0 m, 30 m, they would deliver 112.6 L/min."]
}

test "the hose is too weak for a gully" {
  gear = Gear { ..truck(), hoses: [narrow()] }
  expect reason(gear, ground([(0, 0), (120, -120), (240, 0)], [(0, 0)]))
    == [every_placement, "If the hose were rated for 1,691 kPa, it would deliver 132.9 L/min."]
}

test "the curve stops short" {
  curve: List<CurvePoint> = [CurvePoint { lpm: 0, kpa: 900 }, CurvePoint { lpm: 100, kpa: 700 }]
  gear = Gear { ..truck(), pumps: [Pump { ..twin(), curve }] }
  expect reason(gear, ground([(0, 0), (30, 0)], [(0, 0)]))[1]
    .starts_with("A pump would run past the end of its curve.")
}

test "a plain reason is never given for a route that has a plan" (kind: Kind, seed: u32) {
  (gear, route) = job(kind, seed)
  if best_plan(gear, route) is none {
    expect no_plan_card(gear, route).lines().size >= 2
  } else {
    expect hose_shortage(gear, route) is none
    expect source_problem(gear, route) is none
    expect height_problem(gear, route) is none
  }
}
