import ./gear { CurvePoint, Hose, Nozzle, Pump }
import ./jobs { Kind, job }
import ./line { Throttle }
import ./model { all_lines, checks, kpa_tolerance, least_room, solve }
import ./samples { ground, lay, metres, narrow, truck, twin }
import ./stage { Reading }

fn flat() -> Route { ground([(0, 0), (90, 0)], [(0, 60)]) }

test "a sound line becomes a plan" {
  plan = Plan(truck(), flat(), lay("Pnnn"))
  expect plan.flow == 14_852
  expect plan.stages.map(stage => (Int(stage.start_m), stage.outlet / one_kpa))
    == [(0, 602), (30, 565), (60, 527)]
  expect plan.stages[2].end / one_kpa == 490
}

test "a line can't use more than the brigade owns" {
  expect Plan(truck(), flat(), lay(each("Pwww", "PnPnPn"))) fails :not_owned
  expect Plan(Gear { ..truck(), hoses: [narrow()] }, flat(), lay("Pnnw")) fails :not_owned
  expect Plan(Gear { ..truck(), pumps: [] }, flat(), lay("Pnnn")) fails :not_owned
}

test "the last hose is the one that reaches the nozzle" {
  expect Plan(truck(), flat(), lay("Pnn")) fails :too_short
  expect Plan(truck(), flat(), lay("Pnnnn")) fails :too_long
  expect Plan(truck(), flat(), []) fails :no_balance
}

test "a pump has to stand on a spot" {
  expect Plan(truck(), ground([(0, 0), (90, 0)], [(0, 59)]), lay("PnnPn")) fails :off_spot(Stage {
    start_m: 60,
    ..,
  })

  expect Plan(truck(), flat(), lay("PnnPn")).flow > 14_852
}

test "a pump can't run past the end of its curve" {
  pump = Pump {
    ..twin(),
    curve: [CurvePoint { lpm: 0, kpa: 900 }, CurvePoint { lpm: 100, kpa: 700 }],
  }

  legs = [Leg { pump, hose: narrow() }]
  expect Plan(
    Gear { ..truck(), pumps: [pump] },
    ground([(0, 0), (30, 0)], [(0, 0)]),
    legs,
  ) fails :off_curve(_)
}

test "two pumps close together burst the weaker hose" {
  route = ground([(0, 0), (90, 0), (150, 50)], [(0, 30)])
  expect Plan(truck(), route, lay("PwPwnnn")) fails :past_limit(_, Margin {
    limit: :hose_rating,
    reading: Reading { at_m: 30, .. },
    ..,
  })

  expect Plan(truck(), route, lay("PwPnnnw")).flow > 0
}

test "a crest between two couplings goes flat, though the nozzle is low enough" {
  route = ground([(0, 0), (75, 52), (150, 0)], [(0, 0)])
  expect Plan(truck(), route, lay("Pnnnnn")) fails :past_limit(_, Margin {
    limit: :hose_minimum,
    reading: Reading { at_m: 75, .. },
    ..,
  })
}

test "a pump that's too far up the hill is starved" {
  route = ground([(0, 0), (60, 42), (90, 42)], [(0, 60)])
  expect Plan(truck(), route, lay("PnnPn")) fails :past_limit(_, Margin {
    limit: :intake,
    reading: Reading { at_m: 60, .. },
    ..,
  })
}

test "a pump can't draw from water that's too far below it" {
  expect Plan(
    truck(),
    Route { ..flat(), water_level_m: metres(-5) },
    lay("Pnnn"),
  ) fails :past_limit(_, Margin { limit: :intake, reading: Reading { at_m: 0, .. }, .. })
}

// Judges each line at the model's flow, which isn't rounded. Returns the limit of each line that
// would seem to keep all of its limits if that flow were rounded down, but doesn't.
fn expect_real_minimums(kind: Kind, seed: Int) -> List<Text> {
  (gear, route) = job(kind, seed)
  var hidden = List<Text>()
  for legs in all_lines(gear, route) {
    lpm = solve(route, legs)
    broken = checks(gear, route, legs, lpm)
        .first_where(check => { not check.is_rating and check.room() < -kpa_tolerance })
      else continue

    expect Plan(gear, route, legs) fails _
    if least_room(checks(gear, route, legs, (lpm * 100.0).floor() / 100.0)) > 0.0 {
      hidden.push(if broken.what == "the intake" { "an intake" } else { "a hose" })
    }
  }

  hidden
}

test "no plan is below a minimum where it really balances, in any drawn job" (
  kind: Kind,
  seed: u32,
) {
  _ = expect_real_minimums(kind, seed)
}

test "on a cliff, rounding the flow often hides a flat hose or a starved pump" {
  hidden = List.filled_by(800, seed => expect_real_minimums(:cliff, seed))
  for limit in ["a hose", "an intake"] { expect hidden.count(limits => limits.has(limit)) >= 10 }
}

// Throttles the line's first pump, which adds 700 kPa at 100 L/min when it's flat out.
fn at_100_lpm(route: Route, line: Str, throttle: Int) -> Plan {
  var legs = lay(line)
  legs[0].throttle = throttle
  Plan.at_flow(truck(), route, legs, 100 * one_lpm)
}

test "a throttled line has to bring the nozzle its pressure, and may bring more" {
  // The hose loses 51.114 kPa, and the nozzle takes 222.222.
  plan = at_100_lpm(flat(), "Pnnn", 426 * one_kpa)
  expect plan.stages[0].outlet == 274 * one_kpa and plan.flow == 10_000
  expect at_100_lpm(flat(), "Pnnn", 0).last_stage().end / one_kpa == 648

  excess = plan.last_stage().end - flat().nozzle.pressure(plan.flow)
  expect at_100_lpm(flat(), "Pnnn", 426 * one_kpa + excess).is_set
  expect at_100_lpm(flat(), "Pnnn", 426 * one_kpa + excess + 1) fails :weak_nozzle
}

test "a pump adds no more than its curve, and no less than nothing" {
  downhill = ground([(0, -10), (90, -50)], [(0, 0)])
  expect at_100_lpm(downhill, "Pnnn", each(0, 700 * one_kpa)).is_set
  expect at_100_lpm(downhill, "Pnnn", 700 * one_kpa + 1) fails :bad_throttle
  expect Throttle.of(-1) is none
}

test "a throttled line keeps the rules on gear, ground and pressure at its flow" {
  expect at_100_lpm(flat(), "Pwww", 0) fails :not_owned
  expect at_100_lpm(flat(), "Pnn", 0) fails :too_short
  expect at_100_lpm(ground([(0, 0), (90, 0)], []), "Pnnn", 0) fails :off_spot(_)

  gully = ground([(0, 0), (60, -40)], [(0, 0)])
  expect at_100_lpm(gully, "Pww", 100 * one_kpa).is_set
  expect at_100_lpm(gully, "Pww", 0) fails :past_limit(_, Margin { limit: :hose_rating, .. })

  crest = ground([(0, 0), (45, 40), (90, 0)], [(0, 0)])
  expect at_100_lpm(crest, "Pnnn", 230 * one_kpa).is_set
  expect at_100_lpm(crest, "Pnnn", 240 * one_kpa) fails :past_limit(_, Margin {
    limit: :hose_minimum,
    ..,
  })
}

test "a pump may run at the very end of its curve" {
  route = Route { ..ground([(0, 0), (30, 0)], [(0, 0)]), nozzle: Nozzle { lpm: 2000, kpa: 100 } }
  expect Plan.at_flow(truck(), route, lay("Pw"), 400 * one_lpm).is_set
  expect Plan.at_flow(truck(), route, lay("Pw"), 401 * one_lpm) fails :off_curve(_)
}

test "pumps aren't throttled unless a flow is asked for" {
  expect Plan(truck(), flat(), at_100_lpm(flat(), "Pnnn", 1).legs) fails :bad_throttle
}
