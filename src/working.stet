// Finds the best safe line for a working flow.

import ./band { Band }
import ./gear { Gear }
import ./goal { Costs, Criterion, Goal }
import ./plan { Plan }
import ./probe { probe_line }
import ./route { Route }
import ./settings { set_pumps }
import ./units { one_lpm }

pub type WorkingLpm = Int where 1 <= it <= 2000

// The flow that a crew asks for.
pub type WorkingFlow = rated | exactly(WorkingLpm)

pub WorkingFlow is Shown {
  fn text(self) -> Text {
    match self {
      :rated => "rated"
      :exactly(lpm) => "{lpm}"
    }
  }
}

pub WorkingFlow is FromText {
  misfit = "must be a whole number of L/min from 1 to 2,000, or rated"

  fn read(text: Str) -> WorkingFlow? {
    if text == "rated" { return :rated }
    :exactly(try WorkingLpm.of(try text.parse_digits(10)))
  }
}

pub fn WorkingFlow.lpm(self, route: Route) -> WorkingLpm {
  match self {
    :rated => route.nozzle.lpm
    :exactly(lpm) => lpm
  }
}

// Returns any plan that meets the goal.
fn find_plan(gear: Gear, route: Route, lpm: WorkingLpm, goal: Goal) -> Plan? {
  flow = lpm * one_lpm
  legs = try probe_line(gear, route, Band { low: flow, high: flow }, goal)
  plan = set_pumps(gear, route, legs, flow) catch _ {
    panic("a probe of a single flow only finds safe lines")
  }

  if Costs.of(plan).misses(goal) { panic("a probe only finds lines that meet its goal") }
  plan
}

// Starts with any safe line, and beats it by each criterion in turn for as long as that can be
// done.
pub fn working_plan(gear: Gear, route: Route, lpm: WorkingLpm) -> Plan? {
  var best = try find_plan(gear, route, lpm, Goal {})
  for criterion in Criterion.all {
    while find_plan(gear, route, lpm, Costs.of(best).to_beat(criterion)) is some(better) {
      best = better
    }
  }

  best
}

// Returns the greatest whole flow from `low` to `high` that has a plan. Less flow isn't always
// safer, so a half is only passed over if no line might be safe anywhere in it.
pub fn greatest_lpm(gear: Gear, route: Route, low: WorkingLpm, high: Int) -> WorkingLpm? {
  if low > high { return none }
  if low == high {
    return if find_plan(gear, route, low, Goal {}) is none { none } else { low }
  }

  _ = try probe_line(gear, route, Band { low: low * one_lpm, high: high * one_lpm })
  middle = (low + high) / 2
  greatest_lpm(gear, route, middle + 1, high) else greatest_lpm(gear, route, low, middle)
}
