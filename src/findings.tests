import ./card { laying_card }
import ./crew { between, cells, paragraph, whole }
import ./drawn { many_marked_plans, many_plans, many_set_plans }
import ./gear { Gear, Nozzle }
import ./line { Leg }
import ./model {
  Check, boost, checks, climb, friction, gauge, is_nearest, kpa_tolerance, least_room, nozzle_kpa,
}
import ./route { Height, Route }
import ./samples { ground, lay, truck }
import ./settings { set_pumps }
import ./units { one_lpm }

fn one_pump(points: [(Int, Int)], line: Str) -> Plan {
  Plan(truck(), ground(points, [(0, 0)]), lay(line))
}

test "the bottleneck is the largest loss, but not a nozzle that's short of pressure" {
  expect bottleneck(one_pump([(0, 0), (90, 0)], "Pnnn"))
    == "Bottleneck: friction in 38 mm, which takes 113 kPa.\n"
  expect bottleneck(one_pump([(0, 0), (90, 30)], "Pnnn"))
    == "Bottleneck: the climb, which takes 294 kPa.\n"
  expect bottleneck(one_pump([(0, 0), (60, 0)], "Pww")).starts_with("Bottleneck: the nozzle")
}

test "the closest limit may be a crest or a rating, but not the lift at the source" {
  expect closest_limit(one_pump([(0, 0), (50, 45), (90, 5)], "Pnnn"))
    == "Closest limit: 38 mm at 50 m has 113 kPa, and needs 50.\n"
  expect closest_limit(one_pump([(0, 0), (40, -30), (60, -10)], "Pww"))
    == "Closest limit: 65 mm at 40 m has 848 kPa, and is rated for 1,000.\n"
}

test "each warning comes only when it applies" {
  expect warnings(one_pump([(0, 0), (60, 0)], "Pww")) == ""
  expect warnings(one_pump([(0, 0), (90, 0)], "Pnnn"))
    == "WARNING: The nozzle is below its rated 500 kPa, so the jet will be weak.\n"

  // With the nozzle shut, the pump adds 900 kPa, and each metre of the dip adds 9.8 more.
  expect warnings(one_pump([(0, 0), (40, -10), (60, 0)], "Pww")) == ""
  expect warnings(one_pump([(0, 0), (40, -11), (60, 0)], "Pww"))
    .ends_with("With it shut, 65 mm at 40 m has 1,008 kPa, and is rated for 1,000.\n")
}

test "a gravity line can burst when it's shut, too" {
  plan = Plan(truck(), ground([(0, -6), (150, -150)], []), lay("nnnnn"))
  expect warnings(plan) == """
    WARNING: The nozzle is well above its rated 500 kPa, so it will be hard to hold.
    WARNING: Shutting the nozzle can burst the line.
      With it shut, 38 mm at 150 m has 1,471 kPa, and is rated for 1,400.

    """
}

test "of the limits that settings leave no room, the one nearest the source is named" {
  route = ground([(0, 0), (60, 0), (105, 40), (150, 0)], [(0, 60)])
  expect closest_limit(set_pumps(truck(), route, lay("PnnPnnn"), 100 * one_lpm))
    == "Closest limit: the intake at 60 m has 100 kPa, and needs 100.\n"
}

// The hose loses 1 kPa a metre, so it's at its rating where it starts, and at the minimum 30 m on.
test "a rating that ties with a minimum further along the same hose is named" {
  hose = Hose { ..samples.narrow(), diameter_mm: 30, friction_factor: 0.0027, rating_kpa: 330 }
  gear = Gear { ..truck(), min_hose_kpa: 300, hoses: [hose] }
  legs = [Leg { pump: samples.twin(), hose }]
  expect closest_limit(set_pumps(gear, ground([(0, 0), (30, 0)], [(0, 0)]), legs, 100 * one_lpm))
    == "Closest limit: 38 mm at 0 m has 330 kPa, and is rated for 330.\n"
}

// The pump adds 227 kPa as it's set, and 200 more with no flow. The dip adds 9.8 for each metre.
test "with the nozzle shut, a throttled pump only gains the rise in its curve" {
  depth = each(58, 59)
  route = ground([(0, 0), (60, -depth), (120, 0)], [(0, 0)])
  gear = Gear { ..truck(), hoses: [Hose { ..samples.wide(), count: 4 }] }
  legs = lay("Pwwww").map(leg => Leg { ..leg, hose: gear.hoses[0] })
  expect warnings(set_pumps(gear, route, legs, 100 * one_lpm))
      .ends_with("With it shut, 65 mm at 60 m has 1,005 kPa, and is rated for 1,000.\n")
    == (depth == 59)
}

fn lpm_of(plan: Plan) -> F64 { F64(plan.flow) / 100.0 }

// Where the model says that the pressure goes, by the card's name for each loss.
fn model_losses(plan: Plan) -> Map<Text, F64> {
  var found = Map<Text, F64>()
  found["the climb"] = climb(plan.route, plan.route.length())
  found["the nozzle"] = gauge(plan.route, plan.legs, lpm_of(plan))
  if plan.is_set {
    excess = found["the nozzle"] - nozzle_kpa(plan.route, lpm_of(plan))
    found["the nozzle"] -= excess

    // The model can't tell which way an excess of almost exactly half a kPa rounds.
    is_close = (excess - 0.5).abs() < kpa_tolerance
    exact = F64(plan.last_stage().end - plan.route.nozzle.pressure(plan.flow)) / 1e6
    if (if is_close { exact } else { excess }) >= 0.5 { found["the nozzle's valve"] = excess }
  }

  for leg in plan.legs {
    found.get_or_insert("friction in {leg.hose.name}", 0.0) += friction(
      leg.hose,
      leg.hose.length_m,
      lpm_of(plan),
    )
  }

  found
}

fn expect_losses(plan: Plan, card: Str) {
  listed = paragraph(card, "The pumps add").map(cells)
  var added = 0.0
  for leg in plan.legs { added += boost(leg, lpm_of(plan)) }
  expect is_nearest(whole(listed[0][1]), added)

  expected = model_losses(plan)
  expect listed[1..].map(row => row[0]).sorted() == expected.keys().sorted()
  for row in listed[1..] { expect is_nearest(whole(row[1]), expected[row[0]]) }
}

// Returns the first two words of the bottleneck.
fn expect_bottleneck(plan: Plan, card: Str) -> Text {
  is_weak = whole(between(card, " L/min at ", " kPa.")) < plan.route.nozzle.kpa
  expect card.contains("WARNING: The nozzle is below") == is_weak
  if is_weak {
    expect whole(between(card, "below its rated ", " kPa")) == plan.route.nozzle.kpa
  }

  var candidates = model_losses(plan)
  candidates.retain((name, _) => name != "the nozzle's valve")
  if is_weak { candidates.retain((name, _) => name != "the nozzle") }
  named = between(card, "Bottleneck: ", ", which takes")
  expect candidates.has(named)
  expect is_nearest(whole(between(card, "which takes ", " kPa")), candidates[named])
  expect candidates.all((_, kpa) => kpa < candidates[named] + kpa_tolerance)
  named.words().list()[..2].join(" ")
}

// Expects a sentence to describe, truly, the tightest of the limits that count at this flow.
fn expect_tightest(plan: Plan, lpm: F64, sentence: Str, counts: fn(Check) -> Bool) {
  at_m = whole(between(sentence, " at ", " m has "))
  found = checks(plan.gear, plan.route, plan.legs, lpm, at_m).filter(counts)
  least = least_room(found)
  expect found.any(check => {
    verb = if check.is_rating { "is rated for" } else { "needs" }
    sentence.starts_with("{check.what} at ")
      and check.at_m == at_m
      and is_nearest(whole(between(sentence, " m has ", " kPa")), check.kpa)
      and sentence.ends_with(" kPa, and {verb} {check.bound.to_int_clamped(0, 5000).with_commas()}")
      and check.room() < least + kpa_tolerance
  })
}

// Returns the kind of limit that's closest.
fn expect_closest_limit(plan: Plan, card: Str) -> Text {
  sentence = between(card, "Closest limit: ", ".\n")
  expect_tightest(
    plan,
    lpm_of(plan),
    sentence,
    check => check.what != "the intake" or check.at_m > 0,
  )
  if sentence.starts_with("the intake") { return "an intake" }
  if sentence.contains("rated") { "a rating" } else { "a crest" }
}

// Expects the line after the closest limit to warn of the nozzle just when the pressure in the
// card's heading calls for it. Returns how the nozzle is.
fn expect_nozzle_warning(plan: Plan, card: Str) -> Text {
  (shown, rated) = (F64(whole(between(card, " L/min at ", " kPa."))), plan.route.nozzle.kpa)
  rating = "its rated {rated.with_commas()} kPa"
  (state, warning) = if shown < F64(rated) {
    ("weak", "WARNING: The nozzle is below {rating}, so the jet will be weak.\n")
  } else if shown > 1.25 * F64(rated) {
    ("overdriven", "WARNING: The nozzle is well above {rating}, so it will be hard to hold.\n")
  } else {
    ("sound", "")
  }

  expect card.count("WARNING: The nozzle") == Int(state != "sound")
  expect card.contains("Closest limit: {between(card, "Closest limit: ", "\n")}\n{warning}")
  state
}

fn expect_shut_warning(plan: Plan, card: Str) -> Text {
  room = least_room(checks(plan.gear, plan.route, plan.legs, 0.0).filter(check => check.is_rating))
  if not card.contains("WARNING: Shutting the nozzle can burst the line.\n") {
    expect room > -kpa_tolerance
    return "holds"
  }

  expect room < kpa_tolerance
  expect_tightest(plan, 0.0, between(card, "With it shut, ", ".\n"), check => check.is_rating)
  "bursts"
}

test "the foot of any drawn card agrees with the model" {
  set_time_limit(120s)
  var seen = Map<Text, Int>()
  plans = match each("flat out", "lowest", "on marks") {
    "flat out" => many_plans()
    "lowest" => many_set_plans()
    else => many_marked_plans().map(((plan, _)) => plan)
  }

  for plan in plans {
    card = laying_card(plan)
    expect_losses(plan, card)
    seen.increment(expect_bottleneck(plan, card))
    seen.increment(expect_closest_limit(plan, card))
    seen.increment(expect_nozzle_warning(plan, card))
    seen.increment(expect_shut_warning(plan, card))
  }

  // There are three kinds of bottleneck, of limit and of nozzle, and two ends to shutting it.
  expect seen.size == 11 and seen.all((_, count) => count >= 20)
}

test "a shut line that's exactly at its rating gets no warning" {
  route = ground([(0, 0), (30, 0)], [(0, 0)])
  rating_kpa = each(899, 900)
  hose = Hose { ..samples.wide(), rating_kpa }
  plan = Plan(Gear { ..truck(), hoses: [hose] }, route, [Leg { pump: samples.twin(), hose }])
  expect warnings(plan).contains("can burst") == (rating_kpa == 899)
}

// Each millimetre of fall adds a hundredth of a kPa, so these pass through every way of rounding.
test "the nozzle's warning starts at the right kPa, for any remainder of its rating" {
  kpa = each(100, 501, 502, 503, 1000)
  route = ground([(0, 0), (30, 0)], [])
  gear = Gear { ..truck(), hoses: [Hose { ..samples.wide(), rating_kpa: 5000 }] }
  var seen = Set<Text>()
  for extra_mm in -300..300 {
    water_level_m = Height.units(kpa * 1_250_000 / 9807 + extra_mm)
    plan = Plan(gear, Route { ..route, water_level_m, nozzle: Nozzle { lpm: 10, kpa } }, [
      Leg { pump: none, hose: gear.hoses[0] },
    ])

    seen.add(expect_nozzle_warning(plan, laying_card(plan)))
  }

  expect seen.keys() == ["sound", "overdriven"]
}
