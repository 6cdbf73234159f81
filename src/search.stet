// Finds the safe line that delivers the most water, even if that's only a trickle.

import ./band { Band }
import ./gear { Gear }
import ./line { Leg, balances_once }
import ./plan { Plan, is_safe }
import ./route { Route }
import ./sweep { find_line }
import ./tally { key_count }
import ./units { Flow, max_flow }
import ./ways { can_arrive, is_dead_end, safe_line_is_a_way }

spec fn is_in(bands: [Band], flow: Int) -> Bool {
  any band in bands { band.low <= flow <= band.high }
}

// Starts with the band of all flows. A band with no line in it is dropped, and any other is split
// in two, until no band is left above the best plan so far.
pub fn best_plan(gear: Gear, route: Route) -> Plan? {
  claim if succeeds and result is some(found) {
    found.gear == gear and found.route == route and not found.is_set
  }

  // If any line is safe, there's a plan, and it delivers at least as much.
  claim every legs: List<Leg>, flow: Flow {
    if succeeds and is_safe(gear, route, legs, flow) {
      result is some(found) and found.flow >= flow
    }
  } by {
    safe_line_is_a_way(gear, route, legs, flow)
  }

  // It only gives up if the gear has 2⁶³ or more combinations of counts.
  claim if fails { key_count(gear) >= 1 << 63 }

  var best: Plan? = none
  var bands: List<Band> = [Band { low: 1, high: max_flow - 1 }]
  while bands.pop() is some(band) {
    invariant if best is some(found) {
      found.gear == gear and found.route == route and not found.is_set
    }

    invariant every flow in (best?.flow else 0) + 1..max_flow {
      if can_arrive(gear, route, flow, 0, 0) { is_in(bands, flow) }
    }

    low = max(band.low, (best?.flow else 0) + 1)
    high = band.high
    if low > high { continue }

    legs = find_line(gear, route, Band { low, high }) else continue
    best = Plan(gear, route, legs) catch _ {
      if low == high { panic("a sweep of a single flow only finds safe lines") }
      best
    }

    prove if best is some(found) and found.legs == legs { found.flow >= low } by {
      if best is some(found) { balances_once(route, legs, found.flow, low) }
    }

    if low < high {
      middle = (low + high) / 2
      bands.push(Band { low, high: middle })
      bands.push(Band { low: middle + 1, high })
    }
  }

  best
}
