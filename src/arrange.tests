import ./drawn { many_plans, safe_plans }
import ./jobs { Kind, brigade_job, job }
import ./model { all_lines, checks, least_room }
import ./patience { endless_patience }
import ./route { Route }
import ./samples { ground, lay, letters, truck }
import ./search { best_plan }

fn arranged(route: Route, line: Str) -> Text {
  letters(arrange(Plan(truck(), route, lay(line))).legs)
}

test "hose of one kind is kept together" {
  expect arranged(ground([(0, 0), (150, 0)], [(0, 0)]), "Pnwnwn") is "Pwwnnn" | "Pnnnww"
}

test "the weaker hose goes where the pressure is low" {
  expect arranged(ground([(0, 0), (150, 65)], [(0, 0), (60, 60)]), "PnnPwwn") == "PwwPnnn"
}

test "a pump is moved away from where it's nearly starved" {
  expect arranged(ground([(0, 0), (120, 70)], [(0, 0), (30, 60)]), "PnnPnn") == "PnPnnn"
}

fn changes(legs: [Leg]) -> Int {
  var count = 0
  for i in 1..legs.size {
    if legs[i].hose != legs[i - 1].hose { count += 1 }
  }

  count
}

fn gear_names(legs: [Leg]) -> List<Text> {
  (
    legs.map(leg => "{leg.hose.name}") + legs.filter_map(leg => leg.pump.map(pump => "{pump.name}"))
  ).sorted()
}

// Each leg's intake, lowest point and highest point counts for the square of how far it comes
// within 200 kPa of its limit, in whole kPa. The model's floats may fall either side of a whole
// kPa, so `doubt` moves them all one way.
fn model_strain(plan: Plan, doubt: F64) -> F64 {
  found = checks(plan.gear, plan.route, plan.legs, F64(plan.flow) / 100.0)
  var total = 0.0
  for _, group in found.group_by(check => (check.leg, check.what, check.is_rating)) {
    total += max(200.0 - (least_room(group) + doubt).floor(), 0.0).powi(2)
  }

  total
}

// Returns true if the other order has as few changes, and is plainly more of a strain.
fn expect_no_worse(tidy: Plan, other: Plan) -> Bool {
  expect changes(tidy.legs) <= changes(other.legs)
  if changes(tidy.legs) < changes(other.legs) { return false }

  expect model_strain(tidy, 0.02) <= model_strain(other, -0.02)
  model_strain(tidy, -0.02) < model_strain(other, 0.02)
}

test "any plan keeps its gear and its flow, with the fewest changes and then the least strain" {
  set_time_limit(120s)
  kind = each(Kind.all)
  var eased = 0
  for seed in 0..150 {
    (gear, route) = job(kind, seed)
    plans = safe_plans(gear, route)
    for plan in plans.first_items(40) {
      tidy = arrange(plan)
      expect tidy.flow == plan.flow and gear_names(tidy.legs) == gear_names(plan.legs)
      orders = plans.filter(other => gear_names(other.legs) == gear_names(plan.legs))
      expect changes(tidy.legs) == orders.map(other => changes(other.legs)).min()
      for other in orders { eased += Int(expect_no_worse(tidy, other)) }
    }
  }

  expect eased >= 100
}

// Returns the minimums that keep the plan from an order with fewer changes, though only at 0.01
// L/min more than its flow.
fn near_misses(tidy: Plan, lines: [List<Leg>]) -> List<Text> {
  lpm = F64(tidy.flow) / 100.0
  lines.filter_map(legs => {
    if changes(legs) >= changes(tidy.legs) or gear_names(legs) != gear_names(tidy.legs) {
      return none
    }

    if least_room(checks(tidy.gear, tidy.route, legs, lpm)) < 0.0 { return none }
    broken = checks(tidy.gear, tidy.route, legs, lpm + 0.01).filter(check => check.room() < 0.0)
    if broken.all(check => check.what == "the intake") { "an intake" } else { "a hose" }
  })
}

test "on a cliff, a tidier order is passed over if it would really be below a minimum" {
  set_time_limit(120s)
  var seen = Set<Text>()
  for seed in 0..2000 {
    (gear, route) = job(:cliff, seed)
    lines = all_lines(gear, route)
    var flows = Set<Int>()
    for plan in safe_plans(gear, route) {
      if not flows.add(plan.flow) { continue }
      tidy = arrange(plan)
      expect tidy.flow == plan.flow
      seen.extend(near_misses(tidy, lines))
    }
  }

  expect seen.keys().sorted() == ["a hose", "an intake"]
}

// Returns each line that swaps what stands at two couplings, or that starts with a later hose.
fn nearby_orders(legs: [Leg]) -> List<List<Leg>> {
  var orders = List<List<Leg>>()
  for i, leg in legs {
    orders.push(List.filled_by(legs.size, j => Leg {
      ..legs[j],
      hose: legs[(i + j) % legs.size].hose,
    }))

    if leg.pump is none { continue }
    for j in 0..legs.size {
      var moved = copy legs
      moved[i].pump = legs[j].pump
      moved[j].pump = leg.pump
      orders.push(moved)
    }
  }

  orders
}

test "at a brigade's size, no nearby order is better" {
  set_time_limit(120s)
  var eased = 0
  for seed in 0..30 {
    (gear, route) = brigade_job(seed)
    tidy = arrange(best_plan(gear, route) else continue)
    for legs in nearby_orders(tidy.legs) {
      eased += Int(expect_no_worse(tidy, Plan(gear, route, legs) catch _ { continue }))
    }
  }

  expect eased >= 20
}

test "the check of a new order sees a hose or a pump that was swapped, added or left out" {
  expect has_same_gear(truck(), lay("PnnPw"), lay("PwPnn"))
  expect not has_same_gear(truck(), lay("PnnPw"), lay(each("PnwPw", "PnnPwn", "Pnnw", "PnPnPw")))
}

fn cost(plan: Plan, legs: [Leg]) -> (Int, Int) {
  stages = Plan(plan.gear, plan.route, legs).stages
  (
    changes(legs),
    stages.sum(stage => stage.margins(plan.gear).sum(margin => strain(margin.room()))),
  )
}

test "the scout never costs a plan its best order" {
  set_time_limit(120s)
  for plan in many_plans() {
    expect cost(plan, best_order(plan, patience: 0))
      == cost(plan, best_order(plan, patience: endless_patience))
  }
}
