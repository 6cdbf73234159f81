// What makes one line better than another at a working flow.

import ./line { Leg }
import ./plan { Plan }
import ./units { Flow, Pressure }

// The costs that a search brings down a step at a time. The changes are counted up from 0 instead.
pub type Criterion = pumps | loss | peak

// These are in order of importance, and less is better for each.
pub data Costs {
  pumps: Int,
  loss: Pressure,  // the opposite of what's in hand: its friction, less what its pumps could add
  changes: Int,    // of hose, at a pump or not
  peak: Pressure,  // the highest setting, or 0 with no pump
}

pub spec fn pump_count(legs: [Leg]) -> Int { legs.count(leg => leg.pump is not none) }

pub spec fn line_loss(legs: [Leg], flow: Flow) -> Int {
  legs.sum(leg => leg.friction(flow) - (leg.pump?.boost(flow) else 0))
}

pub fn Costs.of(plan: Plan) -> Costs {
  claim result.pumps == pump_count(plan.legs) and result.loss == line_loss(plan.legs, plan.flow)

  var costs = Costs { pumps: 0, loss: 0, changes: 0, peak: 0 }
  for i, leg in plan.legs {
    costs.loss += leg.friction(plan.flow)
    if i > 0 and leg.hose != plan.legs[i - 1].hose { costs.changes += 1 }
    if leg.pump is some(pump) {
      costs.pumps += 1
      costs.loss -= pump.boost(plan.flow)
      costs.peak = max(costs.peak, plan.stages[i].outlet)
    }
  }

  costs
}

// The most that a line may cost, where none is no limit. Taking the strongest hose comes before the
// changes, so a goal that limits them asks for that too.
pub data Goal {
  pumps: Int? = none,
  loss: Pressure? = none,
  changes: Int? = none,
  peak: Pressure? = none,
}

// Returns the goal of doing better by this criterion, and no worse by those that come before it.
pub fn Costs.to_beat(self, criterion: Criterion) -> Goal {
  match criterion {
    :pumps => Goal { pumps: @pumps - 1 }
    :loss => Goal { pumps: @pumps, loss: @loss - 1 }
    :peak => Goal { pumps: @pumps, loss: @loss, changes: @changes, peak: @peak - 1 }
  }
}

pub spec fn exceeds(cost: Int, limit: Int?) -> Bool { limit is some(most) and cost > most }

pub fn is_over(cost: Int, limit: Int?) -> Bool { limit is some(most) and cost > most }

pub fn Costs.misses(self, goal: Goal) -> Bool {
  is_over(@pumps, goal.pumps)
    or is_over(@loss, goal.loss)
    or is_over(@changes, goal.changes)
    or is_over(@peak, goal.peak)
}
