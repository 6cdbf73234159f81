// Of hoses that differ only in their rating, a line takes the strongest first.

import ./gear { Gear, Hose }
import ./line { Leg, net_boost }
import ./plan { Plan, hose_length, is_owned, is_safe, is_safe_leg, leg_has_minimums }
import ./route { Route }
import ./units { Flow }

// No hose is laid while one that's stronger, and otherwise the same, stays spare.
pub spec fn takes_strongest(gear: Gear, legs: [Leg]) -> Bool {
  every weak in gear.hoses, strong in gear.hoses {
    if strong.length_m == weak.length_m
        and strong.diameter_mm == weak.diameter_mm
        and strong.friction_factor == weak.friction_factor
        and strong.rating_kpa > weak.rating_kpa
        and legs.count(leg => leg.hose == weak) > 0 {
      legs.count(leg => leg.hose == strong) >= strong.count
    }
  }
}

// Returns a kind of hose that's laid, and a spare that could take its place and is stronger.
pub fn next_swap(gear: Gear, legs: [Leg]) -> (Hose, Hose)? {
  claim (result is none) == takes_strongest(gear, legs)
  claim if result is some((weak, strong)) {
    gear.hoses.has(strong)
      and strong.outdoes(weak)
      and legs.count(leg => leg.hose == strong) < strong.count
  }

  for weak in gear.hoses {
    for strong in gear.hoses {
      if strong.outdoes(weak)
          and legs.count(leg => leg.hose == weak) > 0
          and legs.count(leg => leg.hose == strong) < strong.count {
        return (weak, strong)
      }
    }
  }

  none
}

// Swaps hoses for stronger spares until there are none. No pressure changes.
pub fn strengthen(plan: Plan) -> Plan {
  proved require not plan.is_set
  claim result.gear == plan.gear and result.route == plan.route and not result.is_set
  claim result.flow == plan.flow and takes_strongest(plan.gear, result.legs)

  var legs = copy plan.legs
  while next_swap(plan.gear, legs) is some((weak, strong)) {
    // A swap only takes a spare, and only raises a rating.
    invariant is_owned(plan.gear, legs) and is_as_strong(legs, plan.legs)

    at = legs.find_where(leg => leg.hose == weak) else panic("the weak hose is laid")
    legs[at].hose = strong
  }

  proof stays_safe(plan.gear, plan.route, legs, plan.legs, plan.flow)
  Plan(plan.gear, plan.route, legs) catch _ { panic("stronger hose is as safe") }
}

// The same line, but for hoses that outdo those that they replace.
spec fn is_as_strong(legs: [Leg], before: [Leg]) -> Bool {
  legs.size == before.size and every i, leg in legs {
    leg.pump == before[i].pump
      and leg.throttle == before[i].throttle
      and (leg.hose == before[i].hose or leg.hose.outdoes(before[i].hose))
  }
}

proof fn same_pressures(legs: [Leg], before: [Leg], flow: Flow, count: Int) {
  require is_as_strong(legs, before) and 0 <= count <= legs.size
  claim hose_length(legs[..count]) == hose_length(before[..count])
  claim net_boost(legs[..count], flow) == net_boost(before[..count], flow)

  if count > 0 { same_pressures(legs, before, flow, count - 1) }
}

proof fn stays_safe(gear: Gear, route: Route, legs: [Leg], before: [Leg], flow: Flow) {
  require is_safe(gear, route, before, flow) and is_as_strong(legs, before) and is_owned(gear, legs)
  claim is_safe(gear, route, legs, flow)

  same_pressures(legs, before, flow, legs.size)
  same_pressures(legs, before, flow + 1, legs.size)
  prove every i, leg in legs {
    spec at_m = hose_length(legs[..i])
    is_safe_leg(gear, route, flow, leg, at_m, net_boost(legs[..i], flow))
      and leg_has_minimums(gear, route, flow + 1, leg, at_m, net_boost(legs[..i], flow + 1))
  } by {
    same_pressures(legs, before, flow, i)
    same_pressures(legs, before, flow + 1, i)
  }
}
