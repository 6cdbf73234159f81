import ./drawn { set_plans }
import ./exhaustive { least_costs }
import ./gear { CurvePoint, Hose, Pump }
import ./jobs { Kind, aged_brigade_job, brigade_job, job, working_lpm }
import ./line { Leg }
import ./model { has_stronger_spare, hose_counts }
import ./samples { ground, letters, narrow, truck, twin, wide }

fn best_letters(gear: Gear, route: Route) -> Text {
  letters((working_plan(gear, route, 100) else return "none").legs)
}

test "one pump is enough, and the wide hose leaves the most in hand" {
  found = best_letters(truck(), ground([(0, 0), (120, 30)], [(0, 120)]))
  expect found is "Pwwnn" | "Pnnww"
}

test "the stronger pump leaves more in hand, though the weaker would do" {
  weak = Pump { ..twin(), name: "Weak", curve: [CurvePoint { lpm: 0, kpa: 500 }, twin().curve[1]] }
  gear = Gear { ..truck(), pumps: [weak, twin()] }
  expect working_plan(gear, ground([(0, 0), (60, 0)], [(0, 0)]), 100)?.legs[0].pump == twin()
}

test "hose is changed twice if that's what it takes to keep the wide hose out of a gully" {
  gear = Gear { ..truck(), hoses: [narrow(), Hose { ..wide(), rating_kpa: 400 }] }
  expect best_letters(gear, ground([(0, 0), (30, 0), (60, -20), (90, 0), (120, 0)], [(0, 0)]))
    == "Pwnnw"
}

test "of two sets of gear with as much in hand, the one with fewer changes is taken" {
  short = Hose { ..narrow(), name: "short", count: 4, length_m: 15 }
  gear = Gear { ..truck(), hoses: [Hose { ..narrow(), count: 1 }, short] }
  plan = working_plan(gear, ground([(0, 0), (60, 0)], [(0, 0)]), 100)
  expect plan?.legs.map(leg => leg.hose) == List.filled(4, short)
}

test "the second pump stands where it evens out the settings" {
  gear = Gear { ..truck(), hoses: [narrow()] }
  expect best_letters(gear, ground([(0, 0), (180, 60)], [(0, 180)])) == "PnnnnPnn"
}

test "a gravity feed takes no pump" {
  expect best_letters(truck(), ground([(0, -6), (60, -40)], [(0, 60)])) == "ww"
}

// README.md's five rules, in its order.
fn rank(plan: Plan) -> (Int, Int, Bool, Int, Int) {
  pumped = plan.stages.filter(stage => stage.leg.pump is not none)
  in_hand = plan.legs.sum(leg => {
    Leg { ..leg, throttle: 0 }.boost(plan.flow) - leg.friction(plan.flow)
  })

  var runs = plan.legs.map(leg => leg.hose)
  runs.dedup()
  is_weak = has_stronger_spare(plan.gear, hose_counts(plan.gear, plan.legs))
  (pumped.size, -in_hand, is_weak, runs.size, pumped.map(stage => stage.outlet).max() else 0)
}

// Checks the plan against every line there is, and returns the rules that ruled out some safe line.
fn compare_with_every_line(kind: Kind, seed: Int) -> List<Text> {
  (gear, route) = job(kind, seed)
  lpm = working_lpm(route, seed)
  ranks = set_plans(gear, route, lpm).map(plan => rank(plan))
  expect working_plan(gear, route, lpm).map(plan => rank(plan)) == ranks.min()

  best = ranks.min() else return ["no plan"]
  ranks.filter(other => other != best).map(other => {
    if other.0 != best.0 { return "pumps" }
    if other.1 != best.1 { return "in hand" }
    if other.2 != best.2 { return "strength" }
    if other.3 != best.3 { "changes" } else { "peak" }
  })
}

test "the plan for a working flow is the best of all lines, in any drawn job" (
  kind: Kind,
  seed: u32,
) {
  _ = compare_with_every_line(kind, seed)
}

test "each rule for choosing a line often decides a drawn job" {
  set_time_limit(120s)
  seen = Kind.all.flat_map(kind => List.filled_by(400, seed => compare_with_every_line(kind, seed)))
  for rule in ["no plan", "pumps", "in hand", "strength", "changes", "peak"] {
    expect seen.count(rules => rules.has(rule)) >= 30
  }
}

// Checks the plan against the plain search, and returns how many changes of hose it has.
fn compare_with_exhaustive(drawn: (Gear, Route), seed: Int) -> Int? {
  (gear, route) = drawn
  lpm = working_lpm(route, seed)
  least = least_costs(gear, route, lpm * one_lpm, 5000 * units.one_kpa)
  plan = working_plan(gear, route, lpm) else {
    expect least is none
    return none
  }

  (pumps, loss, is_weak, runs, peak) = rank(plan)
  expect least == (pumps, loss, is_weak, runs - 1) and not is_weak
  expect pumps == 0 or least_costs(gear, route, plan.flow, peak - 1) != least
  runs - 1
}

test "at a brigade's size, the plan is as good as a search with no pruning finds" {
  set_time_limit(180s)
  changes = List.filled_by(100, seed => compare_with_exhaustive(brigade_job(seed), seed))
  expect changes.count(count => count is none) >= 5
  expect changes.count(count => count is some(1)) >= 5
  expect changes.count(count => count is some(n) and n >= 2) >= 5
}

test "with some of a brigade's hose aged, the plan is as good as a search with no pruning finds" {
  set_time_limit(180s)
  changes = List.filled_by(20, seed => compare_with_exhaustive(aged_brigade_job(seed), seed))
  expect changes.count(count => count is some(n) and n >= 2) >= 5
}
