import ./crew { between, decimal, whole }
import ./drawn { safe_plans, set_plans }
import ./jobs { Kind, job, working_lpm }
import ./line { Leg, balance }
import ./model { all_lines, climb, height, is_nearest, pressure_room }
import ./samples { ground, metres, narrow, truck, twin }
import ./probe { probe_line }
import ./band { Band }

fn reason(gear: Gear, route: Route) -> List<Text> {
  expect best_plan(gear, route) is none
  card = no_plan_card(gear, route, has_trickle: false, most_lpm: none)
  expect card.starts_with("NO PLAN: Test\n")
  card.lines()[1..].map(line => "{line}")
}

const every_placement = "Every placement breaks a limit on pressure, or on a pump's flow."
const only_a_trickle = "The best safe line delivers less than 1 L/min."

test "NO PLAN says when there's too little hose" {
  expect reason(truck(), ground([(0, 0), (361, 0)], [(0, 0)]))
    == ["The nozzle is 361 m away, and there's only 360 m of hose."]
}

test "NO PLAN says why no pump can draw from the source" {
  flat = ground([(0, 0), (60, 0)], [(0, 0)])
  expect reason(truck(), Route { ..flat, pump_spots: [] })
    == ["The line needs a pump at the source, but no spot includes 0 m."]
  expect reason(Gear { ..truck(), pumps: [] }, flat)
    == ["The line needs a pump at the source, but there's none."]
  expect reason(truck(), Route { ..flat, water_level_m: metres(-5) })
    == ["The water is 5.0 m below the bank, which is more than any pump can lift."]
}

test "NO PLAN says when a hill is too high for all of the pumps together" {
  expect reason(truck(), ground([(0, 0), (250, 200), (300, 170)], [(0, 300)])) == [
    "It takes 2,011 kPa to fill the hose at the high point, 250 m along."
      + " All the pumps together add at most 1,800.",
  ]
}

test "a hint says where a second pump would have to stand" {
  expect reason(Gear { ..truck(), hoses: [narrow()] }, ground([(0, 0), (120, 100)], [(0, 0)]))
    == [every_placement, "If pumps could stand at 0 m, 30 m, they would deliver 112.6 L/min."]
}

test "a hint names the rating that the hose would need in a gully" {
  gear = Gear { ..truck(), hoses: [narrow()] }
  expect reason(gear, ground([(0, 0), (120, -120), (240, 0)], [(0, 0)]))
    == [every_placement, "If the hose were rated for 1,691 kPa, it would deliver 132.9 L/min."]
}

test "a hint says when a pump's curve stops short" {
  curve: List<CurvePoint> = [CurvePoint { lpm: 0, kpa: 900 }, CurvePoint { lpm: 100, kpa: 700 }]
  gear = Gear { ..truck(), pumps: [Pump { ..twin(), curve }] }
  expect reason(gear, ground([(0, 0), (30, 0)], [(0, 0)]))[1]
    .starts_with("A pump would run past the end of its curve.")
}

test "a plain reason is never given for a route that has a plan" (kind: Kind, seed: u32) {
  (gear, route) = job(kind, seed)
  if best_plan(gear, route) is none {
    expect no_plan_card(gear, route, has_trickle: false, most_lpm: none).lines().size >= 2
  } else {
    expect hose_shortage(gear, route) is none
    expect source_problem(gear, route) is none
    expect height_problem(gear, route) is none
  }
}

// Returns the most that any listed line delivers, in tenths of a litre a minute, or none if that's
// less than 1 L/min.
fn best_tenths(gear: Gear, route: Route) -> Int? {
  safe_plans(gear, route).filter(plan => plan.flow >= 100).map(plan => plan.flow / 10).max()
}

fn promised_tenths(hint: Str) -> Int {
  whole(between(hint, " deliver ", " L/min.").replace(".", ""))
}

fn with_spots(route: Route, stretches: [(Int, Int)]) -> Route {
  Route {
    ..route,
    pump_spots: stretches.map(((from_m, to_m)) => Spot { name: "new", from_m, to_m }),
  }
}

fn rated(gear: Gear, rating_kpa: Int) -> Gear {
  Gear { ..gear, hoses: gear.hoses.map(hose => Hose { ..hose, rating_kpa }) }
}

// Each hint is given just when its change would help, and doing as it says delivers what it says.
fn expect_hints(gear: Gear, route: Route, hints: [Text]) {
  spots = hints.first_where(hint => hint.starts_with("If pumps could stand"))
  anywhere = best_tenths(gear, with_spots(route, [(0, route.length())]))
  expect spots.map(hint => promised_tenths(hint)) == anywhere
  if spots is some(hint) {
    places = between(hint, " stand at ", " m, they").split_text(" m, ").map(place => whole(place))
    expect best_tenths(gear, with_spots(route, places.map(at_m => (at_m, at_m)))) == anywhere
  }

  rating = hints.first_where(hint => hint.starts_with("If the hose were rated"))
  strongest = best_tenths(rated(gear, 5000), route)
  expect rating.map(hint => promised_tenths(hint)) == strongest
  if rating is some(hint) {
    expect best_tenths(rated(gear, whole(between(hint, " rated for ", " kPa"))), route) == strongest
  }

  curve = hints.first_where(hint => hint.starts_with("A pump would run past"))
  expect (curve is not none)
    == all_lines(gear, route).any(legs => is_only_off_curve(gear, route, legs))
  expect hints.size == Int(spots is not none) + Int(rating is not none) + Int(curve is not none)
}

// The model holds a curve level past its end, and `pressure_room` leaves that limit out.
fn is_only_off_curve(gear: Gear, route: Route, legs: [Leg]) -> Bool {
  flow = balance(route, legs) else return false
  flow >= 100 and pressure_room(gear, route, legs, F64(flow) / 100.0) > -1e-9
}

// Expects what the reason says to be so, and returns which reason it is.
fn expect_true_reason(gear: Gear, route: Route, line: Str) -> Text {
  pumps = gear.pumps.filter(pump => pump.count > 0)
  needs_pump = -climb(route, 0) < F64(gear.min_hose_kpa)
  if line.starts_with("The nozzle is") {
    owned = gear.hoses.sum(hose => hose.count * hose.length_m)
    expect whole(between(line, " is ", " m away")) == route.length()
    expect whole(between(line, " only ", " m of hose")) == owned and owned < route.length()
    "short"
  } else if line.ends_with("no spot includes 0 m.") {
    expect needs_pump and route.pump_spots.all(spot => spot.from_m > 0)
    "no spot"
  } else if line.ends_with("but there's none.") {
    expect needs_pump and pumps.is_empty()
    "no pump"
  } else if line.starts_with("The water is") {
    depth_mm = route.profile[0].height_m.units - route.water_level_m.units
    expect (decimal(between(line, " is ", " m below")) - F64(depth_mm) / 1000.0).abs() < 0.0501
    expect pumps.all(pump => pump.max_lift_m.units < depth_mm)
    "lift"
  } else {
    top_m = whole(between(line, "high point, ", " m along"))
    needed = climb(route, top_m) + F64(gear.min_hose_kpa)
    available = pumps.sum(pump => pump.count * pump.curve[0].kpa)
    expect route.profile.all(point => height(route, point.at_m) < height(route, top_m) + 1e-9)
    expect is_nearest(whole(between(line, "It takes ", " kPa")), needed)
    expect whole(between(line, "at most ", ".")) == available and F64(available) < needed
    "height"
  }
}

test "for any drawn job with no plan, the reason is true and the hints work" {
  set_time_limit(120s)
  var seen = Map<Text, Int>()
  for kind in Kind.all {
    for seed in 0..600 {
      (gear, route) = job(kind, seed)
      best = best_plan(gear, route)
      if best is some(plan) and plan.flow >= 100 { continue }

      has_trickle = best is not none
      lines = no_plan_card(gear, route, has_trickle, most_lpm: none).lines().map(line => "{line}")
      expect lines[0] == "NO PLAN: {route.name}"
      expect (lines[1] == only_a_trickle) == has_trickle
      if has_trickle or lines[1] == every_placement {
        expect_hints(gear, route, lines[2..])
        for hint in lines[2..] { seen.increment(hint.first_bytes(6)) }
        if has_trickle {
          seen.increment(if lines.size > 2 { "hinted trickle" } else { "bare trickle" })
        }
      } else {
        expect lines.size == 2
        seen.increment(expect_true_reason(gear, route, lines[1]))
      }
    }
  }

  // There are five plain reasons, three hints, and a trickle with hints and without.
  expect seen.size == 10 and seen.all((_, count) => count >= 5)
}

// Expects the card to be true, and returns what kind of answer it is.
fn expect_true_working_reason(gear: Gear, route: Route, lpm: Int) -> Text {
  lines = no_working_plan_card(gear, route, lpm).lines().map(line => "{line}")
  expect lines[0] == "NO PLAN: {route.name}"

  // Each flow is tried by itself, with no bands.
  flows = List.filled_by(lpm - 1, i => i + 1).filter(less => {
    probe_line(gear, route, Band { low: less * 100, high: less * 100 }) is not none
  })

  if plain_reason(gear, route) is some(plain) {
    expect lines[1..] == [plain] and flows.is_empty()
    return "plain"
  }

  expect lines[1] == "No safe line delivers {lpm.with_commas()} L/min."
  expect lines[2..]
    == flows.last_items(1).map(most => "The most below that is {most.with_commas()} L/min.")
  most = flows.last() else return "nothing"
  expect not set_plans(gear, route, most).is_empty()
  if flows.size < most { "not every flow below" } else { "every flow below" }
}

test "for any drawn job with no plan at its working flow, the most below it is right" {
  set_time_limit(120s)
  var seen = Map<Text, Int>()
  for kind in Kind.all {
    for seed in 0..300 {
      (gear, route) = job(kind, seed)
      lpm = min(2 * working_lpm(route, seed), 400)
      if set_plans(gear, route, lpm).is_empty() {
        seen.increment(expect_true_working_reason(gear, route, lpm))
      } else {
        expect plain_reason(gear, route) is none
      }
    }
  }

  expect seen.size == 4 and seen.all((_, count) => count >= 5)
}
