// Why a line stays safe when its settings are raised. Every pressure gains what the last pump
// before it gained, and that pump was only raised if there was room.

part of gauge

import /src/plan { is_owned, is_safe_leg }

// Which leg has the pump that a gain after this one comes from.
spec fn raised_by(plan: Plan, gauge: Gauge, legs: [Leg], i: Int) -> Int {
  claim if are_raised(plan, gauge, legs) and 0 <= i < legs.size and gain(plan, legs, i + 1) > 0 {
    0 <= result <= i
      and has_room(plan, result, gain(plan, legs, i + 1))
      and every j, leg in plan.legs {
        if result < j <= i { leg.pump is none }
      }
  }

  if i <= 0 or i >= legs.size or legs[i].pump is not none { return i }
  raised_by(plan, gauge, legs, i - 1)
}

proof fn leg_stays_safe(plan: Plan, gauge: Gauge, legs: [Leg], i: Size) {
  require are_raised(plan, gauge, legs) and i < legs.size
  claim legs[i].boost(plan.flow) >= 0
  claim is_safe_leg(
    plan.gear,
    plan.route,
    plan.flow,
    legs[i],
    hose_length(legs[..i]),
    net_boost(legs[..i], plan.flow),
  )

  spec stage = plan.stages[i]
  spec before = gain(plan, legs, i)
  spec after = gain(plan, legs, i + 1)
  same_couplings(legs, plan.legs, i)
  prove legs[i].boost(plan.flow) == stage.leg.boost(plan.flow) + after - before
  prove if before > 0 and stage.leg.pump is not none { before <= stage.leg.boost(plan.flow) } by {
    prove has_room(plan, raised_by(plan, gauge, legs, i - 1), before)
  }

  prove if after > 0 {
    stage.highest.pressure + after <= stage.leg.hose.rating_kpa * one_kpa
  } by {
    prove has_room(plan, raised_by(plan, gauge, legs, i), after)
  }
}

proof fn stays_safe(plan: Plan, gauge: Gauge, legs: [Leg]) {
  require are_raised(plan, gauge, legs)
  claim is_safe_as_set(plan.gear, plan.route, legs, plan.flow)

  same_couplings(legs, plan.legs, legs.size)
  prove gain(plan, legs, legs.size) >= 0
  prove is_owned(plan.gear, legs)
  prove every i, leg in legs {
    leg.boost(plan.flow) >= 0
      and is_safe_leg(
        plan.gear,
        plan.route,
        plan.flow,
        leg,
        hose_length(legs[..i]),
        net_boost(legs[..i], plan.flow),
      )
  } by {
    leg_stays_safe(plan, gauge, legs, i)
  }
}
