// Finds the plan that delivers the most water.

import ./band { Band }
import ./gear { Gear }
import ./plan { Plan }
import ./route { Route }
import ./sweep { find_line }
import ./units { max_flow }

// Starts with the band of all flows. A band with no line in it is dropped, and any other is split
// in two, until no band is left above the best plan so far.
pub fn best_plan(gear: Gear, route: Route) -> Plan? {
  claim if succeeds and result is some(found) { found.gear == gear and found.route == route }

  var best: Plan? = none
  var bands: List<Band> = [Band { low: 1, high: max_flow - 1 }]
  while bands.pop() is some(band) {
    low = max(band.low, (best?.flow else 0) + 1)
    high = band.high
    if low > high { continue }

    legs = find_line(gear, route, Band { low, high }) else continue
    best = Plan(gear, route, legs) catch _ {
      if low == high { panic("a sweep of a single flow only finds safe lines") }
      best
    }

    if low < high {
      middle = (low + high) / 2
      bands.push(Band { low, high: middle })
      bands.push(Band { low: middle + 1, high })
    }
  }

  best
}
