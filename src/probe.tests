import ./drawn { set_plans }
import ./gear { Hose }
import ./goal { Costs, Criterion }
import ./jobs { Kind, aged_brigade_job, brigade_job, job, working_lpm }
import ./samples { band, ground, letters, narrow, truck }
import ./settings { set_pumps }
import ./units { one_lpm }
import ./working { working_plan }

test "a pump is throttled to spare the hose, and a second one makes up for it" {
  gear = Gear { ..truck(), hoses: [Hose { ..narrow(), rating_kpa: 400 }] }
  route = ground([(0, 0), (90, 30)], [(0, 0), (60, 60)])
  expect probe_line(gear, route, band(100, 100)).map(legs => letters(legs)) == "PnnPn"
  expect probe_line(gear, route, band(120, 120)) is none
}

test "a line is found just when some line is safe, in any drawn job" (kind: Kind, seed: u32) {
  (gear, route) = job(kind, seed)
  lpm = working_lpm(route, seed)
  found = probe_line(gear, route, band(lpm, lpm))
  expect (found is none) == set_plans(gear, route, lpm).is_empty()
  if found is some(legs) {
    expect set_pumps(gear, route, legs, lpm * one_lpm).is_set
    for wider in [band(1, lpm), band(lpm, 2000), band(lpm / 2 + 1, 2 * lpm)] {
      expect probe_line(gear, route, wider) is not none
    }
  }
}

fn expect_found_in_short_turns(gear: Gear, route: Route, lpm: Int, goal: Goal, is_met: Bool) {
  for patience in [1, 20] {
    found = probe_line(gear, route, band(lpm, lpm), goal, patience)
    expect (found is not none) == is_met
    if found is some(legs) {
      expect not Costs.of(set_pumps(gear, route, legs, lpm * one_lpm)).misses(goal)
    }
  }
}

// The best line has to be found again, and none that beats it.
fn expect_same_in_short_turns(gear: Gear, route: Route, lpm: Int) {
  best = working_plan(gear, route, lpm)
  expect_found_in_short_turns(gear, route, lpm, Goal {}, best is not none)
  costs = Costs.of(best else return)
  just = Goal { pumps: costs.pumps, loss: costs.loss, changes: costs.changes, peak: costs.peak }
  expect_found_in_short_turns(gear, route, lpm, just, true)
  expect_found_in_short_turns(gear, route, lpm, Goal { ..just, changes: none, peak: none }, true)
  for criterion in Criterion.all {
    expect_found_in_short_turns(gear, route, lpm, costs.to_beat(criterion), false)
  }
}

test "short turns change no answer, in any drawn job" (kind: Kind, seed: u32) {
  (gear, route) = job(kind, seed)
  expect_same_in_short_turns(gear, route, working_lpm(route, seed))
}

test "short turns change no answer at a brigade's size" {
  set_time_limit(120s)
  for seed in 0..20 {
    for (gear, route) in [brigade_job(seed), aged_brigade_job(seed)] {
      expect_same_in_short_turns(gear, route, working_lpm(route, seed))
    }
  }
}
