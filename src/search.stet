// Finds the safe line that delivers the most water, even if that's only a trickle.

import ./band { Band }
import ./gear { Gear }
import ./line { Leg, balances_once }
import ./plan { Plan, is_safe }
import ./route { Route }
import ./stock { KeySet }
import ./sweep { are_dead, find_line }
import ./tally { key_count }
import ./units { Flow, max_flow }
import ./ways { can_arrive, is_dead_end, safe_line_is_a_way }

// A band that's still to be swept, and the dead ends that wider sweeps have found.
type Lead { band: Band, dead: KeySet }

spec fn is_in(leads: [Lead], flow: Int) -> Bool {
  any lead in leads { lead.band.low <= flow <= lead.band.high }
}

// Starts with the band of all flows. A band with no line in it is dropped, and any other is split
// in two, until no band is left above the best plan so far.
pub fn best_plan(gear: Gear, route: Route) -> Plan? {
  claim if succeeds and result is some(found) {
    found.gear == gear and found.route == route and not found.is_set
  }

  // If any line is safe, there's a plan, and it delivers at least as much.
  claim every legs: List<Leg>, flow: Flow {
    if succeeds and is_safe(gear, route, legs, flow) {
      result is some(found) and found.flow >= flow
    }
  } by {
    safe_line_is_a_way(gear, route, legs, flow)
  }

  // It only gives up if the gear has 2⁶³ or more combinations of counts.
  claim if fails { key_count(gear) >= 1 << 63 }

  var best: Plan? = none
  var leads: List<Lead> = [Lead { band: Band { low: 1, high: max_flow - 1 }, dead: KeySet() }]
  while take leads.pop() is some(lead) {
    invariant every other in leads { are_dead(gear, route, other.band, other.dead) }
    invariant if best is some(found) {
      found.gear == gear and found.route == route and not found.is_set
    }

    invariant every flow in (best?.flow else 0) + 1..max_flow {
      if can_arrive(gear, route, flow, 0, 0) { is_in(leads, flow) }
    }

    low = max(lead.band.low, (best?.flow else 0) + 1)
    high = lead.band.high
    if low > high { continue }

    var dead = take lead.dead
    legs = find_line(gear, route, Band { low, high }, edit dead) else continue
    best = Plan(gear, route, legs) catch _ {
      if low == high { panic("a sweep of a single flow only finds safe lines") }
      best
    }

    prove if best is some(found) and found.legs == legs { found.flow >= low } by {
      if best is some(found) { balances_once(route, legs, found.flow, low) }
    }

    if low < high {
      middle = (low + high) / 2
      leads.push(Lead { band: Band { low, high: middle }, dead })
      leads.push(Lead { band: Band { low: middle + 1, high }, dead })
    }
  }

  best
}
