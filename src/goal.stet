// What makes one line better than another at a working flow. Each of these rules only decides
// between lines that tie by those before it:
// 1. the fewest pumps
// 2. the most in hand
// 3. no hose laid while a stronger one like it stays spare
// 4. the fewest changes of hose
// 5. the lowest peak setting

import ./line { Leg }
import ./plan { Plan }
import ./strength { next_swap, takes_strongest }
import ./units { Flow, Pressure }

// How a line does by each rule, in that order. Less is better, and false is better than true.
pub data Costs {
  pumps: Int,
  loss: Pressure,  // its friction less what its pumps could add: the opposite of what's in hand
  is_weak: Bool,   // it lays a hose while a stronger one like it stays spare
  changes: Int,    // of hose, at a pump or not
  peak: Pressure,  // the highest setting, or 0 with no pump
}

pub spec fn pump_count(legs: [Leg]) -> Int { legs.count(leg => leg.pump is not none) }

pub spec fn line_loss(legs: [Leg], flow: Flow) -> Int {
  legs.sum(leg => leg.friction(flow) - (leg.pump?.boost(flow) else 0))
}

pub fn Costs.of(plan: Plan) -> Costs {
  claim result.pumps == pump_count(plan.legs) and result.loss == line_loss(plan.legs, plan.flow)
  claim result.is_weak != takes_strongest(plan.gear, plan.legs)

  is_weak = next_swap(plan.gear, plan.legs) is not none
  var costs = Costs { pumps: 0, loss: 0, is_weak, changes: 0, peak: 0 }
  for i, leg in plan.legs {
    costs.loss += leg.friction(plan.flow)
    if i > 0 and leg.hose != plan.legs[i - 1].hose { costs.changes += 1 }
    if leg.pump is some(pump) {
      costs.pumps += 1
      costs.loss -= pump.boost(plan.flow)
      costs.peak = max(costs.peak, plan.stages[i].outlet)
    }
  }

  costs
}

// The most that a line may cost by each rule, where none is no limit.
pub data Goal {
  pumps: Int? = none,
  loss: Pressure? = none,
  may_be_weak: Bool = true,
  changes: Int? = none,
  peak: Pressure? = none,
}

// It asks for something by one of the last three rules.
pub spec fn Goal.breaks_ties(self) -> Bool {
  not @may_be_weak or @changes is not none or @peak is not none
}

// Here is a goal for each rule in turn. Each also asks for no worse than these costs by the rules
// before its own.
pub fn Goal.fewer_pumps(costs: Costs) -> Goal { Goal { pumps: costs.pumps - 1 } }

pub fn Goal.more_in_hand(costs: Costs) -> Goal { Goal { pumps: costs.pumps, loss: costs.loss - 1 } }

pub fn Goal.strongest_hose(costs: Costs) -> Goal {
  Goal { pumps: costs.pumps, loss: costs.loss, may_be_weak: false }
}

pub fn Goal.changes_up_to(costs: Costs, changes: Int) -> Goal {
  Goal { ..Goal.strongest_hose(costs), changes }
}

pub fn Goal.lower_peak(costs: Costs) -> Goal {
  Goal { ..Goal.changes_up_to(costs, costs.changes), peak: costs.peak - 1 }
}

pub spec fn exceeds(cost: Int, limit: Int?) -> Bool { limit is some(most) and cost > most }

pub fn is_over(cost: Int, limit: Int?) -> Bool { limit is some(most) and cost > most }

pub fn Costs.misses(self, goal: Goal) -> Bool {
  is_over(@pumps, goal.pumps)
    or is_over(@loss, goal.loss)
    or (@is_weak and not goal.may_be_weak)
    or is_over(@changes, goal.changes)
    or is_over(@peak, goal.peak)
}
