// Plans for drawn jobs, for the tests of what's done with a plan once it's found.

import random
import ./arrange { arrange }
import ./gauge { Gauge, raise_to_marks }
import ./gear { Gear }
import ./jobs { Kind, brigade_job, job, working_lpm }
import ./model { all_lines }
import ./plan { Plan }
import ./route { Route }
import ./search { best_plan }
import ./settings { set_pumps }
import ./units { one_lpm }

pub fn safe_plans(gear: Gear, route: Route) -> List<Plan> {
  all_lines(gear, route).filter_map(legs => Plan(gear, route, legs) catch _ { none })
}

pub fn set_plans(gear: Gear, route: Route, lpm: Int) -> List<Plan> {
  all_lines(gear, route)
    .filter_map(legs => set_pumps(gear, route, legs, lpm * one_lpm) catch _ { none })
}

// Returns a few safe lines of many small jobs, in whatever order they were listed, and the plans
// that would be printed for some of a real size.
pub fn many_plans() -> List<Plan> {
  var plans = List<Plan>()
  for kind in Kind.all {
    for seed in 0..300 {
      (gear, route) = job(kind, seed)
      var rng = random.new(seed)
      plans.append(rng.sample(safe_plans(gear, route), 4))
    }
  }

  for seed in 0..30 {
    (gear, route) = brigade_job(seed)
    plans.push(arrange(best_plan(gear, route) else continue))
  }

  plans
}

// Returns a few lines of many small jobs that are safe at a working flow.
pub fn many_set_plans() -> List<Plan> {
  var plans = List<Plan>()
  for kind in Kind.all {
    for seed in 0..300 {
      (gear, route) = job(kind, seed)
      var rng = random.new(seed)
      overdriving = route.nozzle.lpm * 6 / 5
      for lpm in [working_lpm(route, seed), overdriving] {
        plans.append(rng.sample(set_plans(gear, route, lpm), 3))
      }
    }
  }

  plans
}

// Returns those lines with their settings raised, each with its own gauge.
pub fn many_marked_plans() -> List<(Plan, Gauge)> {
  var rng = random.new(0)
  many_set_plans().map(plan => {
    gauge = Gauge { step_kpa: rng.between(1, 100) }
    (raise_to_marks(plan, gauge), gauge)
  })
}
