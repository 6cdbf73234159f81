// For proofs only. Says when a line that has been started can be finished safely at a certain flow,
// in terms of the stock's key, which is all that the search knows of it. Any safe line is such a
// way to finish from the source, so a search that misses no way misses no line.

import ./band { Band }
import ./gear { Gear }
import ./line { Leg, is_balanced, net_boost }
import ./plan {
  can_lie, can_stand, leg_has_minimums, hose_length, is_fed, is_safe, is_safe_leg, stays_full,
}
import ./route { Distance, Route }
import ./tally {
  after_hose, after_pump, has_hose, has_pump, head, head_after_hose, head_after_pump, hose_place,
  hoses_laid, key_count, pump_place, pumps_laid, reach,
}
import ./units { Flow, max_flow }

pub spec fn balances(gear: Gear, route: Route, flow: Flow, key: Int) -> Bool {
  spec climb = route.climb(route.length())
  0 < flow < max_flow
    and head(gear, key, flow) - climb >= route.nozzle.pressure(flow)
    and head(gear, key, flow + 1) - climb < route.nozzle.pressure(flow + 1)
}

pub spec fn pump_fits(
  gear: Gear,
  route: Route,
  flow: Flow,
  key: Int,
  at_m: Int,
  pump: Int,
) -> Bool {
  0 <= at_m < route.length()
    and has_pump(gear, key, pump)
    and can_stand(route, flow, gear.pumps[pump], at_m, head(gear, key, flow))
    and flow < max_flow
    and is_fed(route, gear.pumps[pump], at_m, head(gear, key, flow + 1))
}

// There's a way on from the end of a hose.
pub spec fn can_arrive(gear: Gear, route: Route, flow: Flow, key: Int, at_m: Int) -> Bool {
  decreases (route.length() - at_m, 2)

  if at_m >= route.length() { return balances(gear, route, flow, key) }
  can_depart(gear, route, flow, key, at_m) or any pump in 0..gear.pumps.size {
    pump_fits(gear, route, flow, key, at_m, pump)
      and can_depart(gear, route, flow, key + pump_place(gear, pump), at_m)
  }
}

// There's a way on from a coupling, after its pump if it has one.
pub spec fn can_depart(gear: Gear, route: Route, flow: Flow, key: Int, at_m: Int) -> Bool {
  decreases (route.length() - at_m, 1)

  0 <= at_m < route.length()
    and any hose in 0..gear.hoses.size { can_depart_by(gear, route, flow, key, at_m, hose) }
}

pub spec fn can_depart_by(
  gear: Gear,
  route: Route,
  flow: Flow,
  key: Int,
  at_m: Int,
  hose: Int,
) -> Bool {
  decreases (route.length() - at_m, 0)

  0 <= at_m < route.length()
    and has_hose(gear, key, hose)
    and can_lie(gear, route, flow, gear.hoses[hose], at_m, head(gear, key, flow))
    and flow < max_flow
    and stays_full(gear, route, flow + 1, gear.hoses[hose], at_m, head(gear, key, flow + 1))
    and can_arrive(
      gear,
      route,
      flow,
      key + hose_place(gear, hose),
      at_m + gear.hoses[hose].length_m,
    )
}

// No flow in the band has a way on from the end of the hoses that this key stands for.
pub spec fn is_dead_end(gear: Gear, route: Route, band: Band, key: Int) -> Bool {
  opaque

  every flow in band.low..=band.high { not can_arrive(gear, route, flow, key, reach(gear, key)) }
}

// The same from a coupling, after its pump if it has one.
pub spec fn is_stuck(gear: Gear, route: Route, band: Band, key: Int) -> Bool {
  opaque

  every flow in band.low..=band.high { not can_depart(gear, route, flow, key, reach(gear, key)) }
}

pub proof fn safe_line_is_a_way(gear: Gear, route: Route, legs: [Leg], flow: Flow) {
  require is_safe(gear, route, legs, flow)
  claim can_arrive(gear, route, flow, 0, 0)

  rest_is_a_way(gear, route, legs, flow, 0, 0)
}

// The key stands for these legs.
spec fn is_key_of(gear: Gear, flow: Flow, key: Int, legs: [Leg]) -> Bool {
  0 <= key < key_count(gear)
    and flow < max_flow
    and head(gear, key, flow) == net_boost(legs, flow)
    and head(gear, key, flow + 1) == net_boost(legs, flow + 1)
    and (every i in 0..gear.hoses.size {
      hoses_laid(gear, key, i) <= legs.count(leg => leg.hose == gear.hoses[i])
    })
    and every i in 0..gear.pumps.size {
      pumps_laid(gear, key, i) <= legs.count(leg => leg.pump == gear.pumps[i])
    }
}

proof fn rest_is_a_way(gear: Gear, route: Route, legs: [Leg], flow: Flow, done: Int, key: Int) {
  require is_safe(gear, route, legs, flow) and 0 <= done <= legs.size
  require is_key_of(gear, flow, key, legs[..done])
  claim can_arrive(gear, route, flow, key, hose_length(legs[..done]))
  decreases legs.size - done

  if done < legs.size {
    spec leg = legs[done]
    spec at_m = hose_length(legs[..done])
    prove is_safe_leg(gear, route, flow, leg, at_m, net_boost(legs[..done], flow))
    prove leg_has_minimums(gear, route, flow + 1, leg, at_m, net_boost(legs[..done], flow + 1))
    spec hose = gear.hoses.find(leg.hose) else 0
    prove gear.hoses[hose] == leg.hose
    prove legs[..done].count(other => other.hose == leg.hose)
      < legs.count(other => other.hose == leg.hose)
    prove hose_length(legs[..done + 1]) == at_m + leg.hose.length_m
    if leg.pump is some(model) {
      spec pump = gear.pumps.find(model) else 0
      prove gear.pumps[pump] == model
      prove legs[..done].count(other => other.pump == leg.pump)
        < legs.count(other => other.pump == leg.pump)
      after_pump(gear, key, pump)
      head_after_pump(gear, key, pump, flow)
      head_after_pump(gear, key, pump, flow + 1)
      spec pumped = key + pump_place(gear, pump)
      after_hose(gear, pumped, hose)
      head_after_hose(gear, pumped, hose, flow)
      head_after_hose(gear, pumped, hose, flow + 1)
      rest_is_a_way(gear, route, legs, flow, done + 1, pumped + hose_place(gear, hose))
      prove can_depart_by(gear, route, flow, pumped, at_m, hose)
    } else {
      after_hose(gear, key, hose)
      head_after_hose(gear, key, hose, flow)
      head_after_hose(gear, key, hose, flow + 1)
      rest_is_a_way(gear, route, legs, flow, done + 1, key + hose_place(gear, hose))
      prove can_depart_by(gear, route, flow, key, at_m, hose)
    }
  }
}
