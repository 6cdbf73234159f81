// Finds the best safe line for a working flow.

import ./band { Band }
import ./gear { Gear }
import ./goal { Costs, Goal, exceeds, line_loss, pump_count }
import ./line { Leg }
import ./plan { Plan, is_safe_as_set }
import ./probe { probe_line }
import ./route { Route }
import ./settings { set_pumps }
import ./strength { takes_strongest }
import ./tally { key_count }
import ./units { one_lpm }

pub const max_working_lpm = 2000

pub type WorkingLpm = Int where 1 <= it <= max_working_lpm

// The flow that a crew asks for.
pub type WorkingFlow = rated | exactly(WorkingLpm)

pub WorkingFlow is Shown {
  fn text(self) -> Text {
    match self {
      :rated => "rated"
      :exactly(lpm) => "{lpm}"
    }
  }
}

pub WorkingFlow is FromText {
  misfit = "must be a whole number of L/min from 1 to 2,000, or rated"

  fn read(text: Str) -> WorkingFlow? {
    if text == "rated" { return :rated }
    :exactly(try WorkingLpm.of(try text.parse_digits(10)))
  }
}

pub fn WorkingFlow.lpm(self, route: Route) -> WorkingLpm {
  match self {
    :rated => route.nozzle.lpm
    :exactly(lpm) => lpm
  }
}

// No line is safe at this flow, however its pumps are set.
pub spec fn is_out_of_reach(gear: Gear, route: Route, lpm: WorkingLpm) -> Bool {
  every legs: List<Leg> { not is_safe_as_set(gear, route, legs, lpm * one_lpm) }
}

// No safe line delivers the plan's flow with fewer pumps.
pub spec fn has_fewest_pumps(plan: Plan) -> Bool {
  every legs: List<Leg> {
    if is_safe_as_set(plan.gear, plan.route, legs, plan.flow) {
      pump_count(legs) >= pump_count(plan.legs)
    }
  }
}

// No safe line with as few pumps has more in hand.
pub spec fn has_most_in_hand(plan: Plan) -> Bool {
  every legs: List<Leg> {
    if is_safe_as_set(plan.gear, plan.route, legs, plan.flow)
        and pump_count(legs) <= pump_count(plan.legs) {
      line_loss(legs, plan.flow) >= line_loss(plan.legs, plan.flow)
    }
  }
}

// Returns any plan that meets the goal.
fn find_plan(gear: Gear, route: Route, lpm: WorkingLpm, goal: Goal) -> Plan? {
  claim if succeeds and result is some(found) {
    found.is_set_for(gear, route, lpm * one_lpm)
      and not exceeds(pump_count(found.legs), goal.pumps)
      and not exceeds(line_loss(found.legs, found.flow), goal.loss)
      and (goal.may_be_weak or takes_strongest(gear, found.legs))
  }

  claim every legs: List<Leg> {
    if succeeds
        and result is none
        and not goal.breaks_ties()
        and is_safe_as_set(gear, route, legs, lpm * one_lpm) {
      exceeds(pump_count(legs), goal.pumps) or exceeds(line_loss(legs, lpm * one_lpm), goal.loss)
    }
  }

  claim if fails { key_count(gear) >= 1 << 63 }

  flow = lpm * one_lpm
  legs = try probe_line(gear, route, Band { low: flow, high: flow }, goal)
  plan = set_pumps(gear, route, legs, flow) catch _ {
    panic("a probe of a single flow only finds safe lines")
  }

  if Costs.of(plan).misses(goal) { panic("a probe only finds lines that meet its goal") }
  plan
}

// Of the lines that take the strongest hose, and have as few pumps and as much in hand as the plan,
// returns one with the fewest changes.
fn strongest_with_fewest_changes(gear: Gear, route: Route, lpm: WorkingLpm, plan: Plan) -> Plan {
  costs = Costs.of(plan)
  for changes in 0..plan.legs.size {
    goal = Goal.changes_up_to(costs, changes)
    if find_plan(gear, route, lpm, goal) is some(found) { return found }
  }

  panic("the plan's own line is as safe with the strongest hose")
}

// Starts with any safe line, and improves on it by each of the five rules in goal.stet in turn.
pub fn working_plan(gear: Gear, route: Route, lpm: WorkingLpm) -> Plan? {
  claim if succeeds and result is none { is_out_of_reach(gear, route, lpm) }
  claim if succeeds and result is some(found) {
    found.is_set_for(gear, route, lpm * one_lpm)
      and has_fewest_pumps(found)
      and has_most_in_hand(found)
      and takes_strongest(gear, found.legs)
  }

  // It only gives up if the gear has 2⁶³ or more combinations of counts.
  claim if fails { key_count(gear) >= 1 << 63 }

  var best = try find_plan(gear, route, lpm, Goal {})

  // 1. The fewest pumps.
  while find_plan(gear, route, lpm, Goal.fewer_pumps(Costs.of(best))) is some(better) {
    best = better
  }

  // 2. The most in hand.
  while find_plan(gear, route, lpm, Goal.more_in_hand(Costs.of(best))) is some(better) {
    invariant best.is_set_for(gear, route, lpm * one_lpm) and has_fewest_pumps(best)

    best = better
  }

  // 3. The strongest hose. Any line can have that at no cost, so it needs no search of its own.
  // 4. The fewest changes of hose.
  best = strongest_with_fewest_changes(gear, route, lpm, best)

  // 5. The lowest peak.
  while find_plan(gear, route, lpm, Goal.lower_peak(Costs.of(best))) is some(better) {
    best = better
  }

  best
}

// Returns the greatest whole flow from `low` to `high` that has a plan. Less flow isn't always
// safer, so a half is only passed over if no line might be safe anywhere in it.
pub fn greatest_lpm(gear: Gear, route: Route, low: WorkingLpm, high: Int) -> WorkingLpm? {
  claim if succeeds and result is some(most) {
    low <= most <= high and not is_out_of_reach(gear, route, most)
  }

  claim every lpm: WorkingLpm {
    if succeeds and low <= lpm <= high and lpm > (result else 0) {
      is_out_of_reach(gear, route, lpm)
    }
  }

  if low > high { return none }
  if low == high {
    return if find_plan(gear, route, low, Goal {}) is none { none } else { low }
  }

  _ = try probe_line(gear, route, Band { low: low * one_lpm, high: high * one_lpm })
  middle = (low + high) / 2
  greatest_lpm(gear, route, middle + 1, high) else greatest_lpm(gear, route, low, middle)
}
