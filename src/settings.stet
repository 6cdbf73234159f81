// Sets a line's pumps for a working flow.

import ./gear { Gear }
import ./line { Leg, Throttle }
import ./plan { Fault, Plan, lay_out }
import ./route { Route }
import ./stage { Stage, min_intake }
import ./units { Flow, Pressure, one_kpa }

// Returns the least pressure that will do at the start of each hose. Working back from the nozzle,
// each pump does all that it can before it asks the one before it for help.
fn needed_outlets(gear: Gear, route: Route, stages: [Stage], flow: Flow) -> List<Pressure> {
  var outlets = List.filled(stages.size, 0), needed = route.nozzle.pressure(flow)
  for i, stage in reverse stages {
    needed =
      stage.outlet + max(needed - stage.end, gear.min_hose_kpa * one_kpa - stage.lowest.pressure)
    outlets[i] = needed
    if stage.leg.pump is some(pump) {
      needed = max(needed - pump.boost(flow), min_intake(pump, stage.start_m))
    }
  }

  outlets
}

// Gives each pump the lowest setting that lets the rest of the line keep its minimums and feed the
// nozzle. Any other settings that do so give at least as much pressure everywhere. So if these
// break a rating or ask too much of a pump, and this fails, then no settings are safe.
pub fn set_pumps(gear: Gear, route: Route, legs: [Leg], flow: Flow) -> Plan {
  claim if succeeds { result.is_set_for(gear, route, flow) }

  stages = lay_out(route, legs, flow)
  outlets = needed_outlets(gear, route, stages, flow)
  var set = copy legs, pressure = -route.climb(0)
  for i, edit leg in set {
    if leg.pump is some(pump) {
      added = max(outlets[i] - pressure, 0)
      leg.throttle = Throttle.of(pump.boost(flow) - added) else fail Fault.bad_throttle
      pressure += added
    }

    pressure += stages[i].end - stages[i].outlet
  }

  Plan.at_flow(gear, route, set, flow)
}
