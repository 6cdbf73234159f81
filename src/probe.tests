import ./drawn { set_plans }
import ./gear { Hose }
import ./goal { Costs }
import ./jobs { Kind, aged_brigade_job, brigade_job, job, working_lpm }
import ./samples { band, ground, letters, narrow, truck }
import ./settings { set_pumps }
import ./units { one_lpm }
import ./working { working_plan }

test "a pump is throttled to spare the hose, and a second one makes up for it" {
  gear = Gear { ..truck(), hoses: [Hose { ..narrow(), rating_kpa: 400 }] }
  route = ground([(0, 0), (90, 30)], [(0, 0), (60, 60)])
  expect probe_line(gear, route, band(100, 100)).map(legs => letters(legs)) == "PnnPn"
  expect probe_line(gear, route, band(120, 120)) is none
}

test "a goal can limit the changes or ask for the strongest hose, each without the other" {
  worn = Hose { ..narrow(), name: "old", rating_kpa: 700 }
  gear = Gear { ..truck(), hoses: [worn, Hose { ..narrow(), name: "new", count: 1 }] }
  route = ground([(0, 0), (60, 0)], [(0, 0)])
  cases: List<(Goal, Int?)> = [
    (Goal { changes: 0 }, 2),
    (Goal { may_be_weak: false }, 1),
    (Goal { may_be_weak: false, changes: 0 }, none),
  ]

  for (goal, worn_laid) in cases {
    found = probe_line(gear, route, band(100, 100), goal)
    expect found.map(legs => legs.count(leg => leg.hose == worn)) == worn_laid
  }
}

test "a line is found just when some line is safe, in any drawn job" (kind: Kind, seed: u32) {
  (gear, route) = job(kind, seed)
  lpm = working_lpm(route, seed)
  found = probe_line(gear, route, band(lpm, lpm))
  expect (found is none) == set_plans(gear, route, lpm).is_empty()
  if found is some(legs) {
    expect set_pumps(gear, route, legs, lpm * one_lpm).is_set
    for wider in [band(1, lpm), band(lpm, 2000), band(lpm / 2 + 1, 2 * lpm)] {
      expect probe_line(gear, route, wider) is not none
    }
  }
}

fn expect_found_in_short_turns(gear: Gear, route: Route, lpm: Int, goal: Goal, is_met: Bool) {
  for patience in [1, 20] {
    found = probe_line(gear, route, band(lpm, lpm), goal, patience)
    expect (found is not none) == is_met
    if found is some(legs) {
      expect not Costs.of(set_pumps(gear, route, legs, lpm * one_lpm)).misses(goal)
    }
  }
}

// The best line has to be found again, and none that beats it.
fn expect_same_in_short_turns(gear: Gear, route: Route, lpm: Int) {
  best = working_plan(gear, route, lpm)
  expect_found_in_short_turns(gear, route, lpm, Goal {}, best is not none)
  costs = Costs.of(best else return)
  just = Goal { ..Goal.changes_up_to(costs, costs.changes), peak: costs.peak }
  for goal in [Goal { pumps: costs.pumps, loss: costs.loss }, Goal.strongest_hose(costs), just] {
    expect_found_in_short_turns(gear, route, lpm, goal, true)
  }

  better = [
    Goal.fewer_pumps(costs),
    Goal.more_in_hand(costs),
    Goal.changes_up_to(costs, costs.changes - 1),
    Goal.lower_peak(costs),
  ]

  for goal in better { expect_found_in_short_turns(gear, route, lpm, goal, false) }
}

test "short turns change no answer, in any drawn job" (kind: Kind, seed: u32) {
  (gear, route) = job(kind, seed)
  expect_same_in_short_turns(gear, route, working_lpm(route, seed))
}

test "short turns change no answer at a brigade's size" {
  set_time_limit(120s)
  for seed in 0..20 {
    for (gear, route) in [brigade_job(seed), aged_brigade_job(seed)] {
      expect_same_in_short_turns(gear, route, working_lpm(route, seed))
    }
  }
}
