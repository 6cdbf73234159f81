// A band of flows, and what a hose or a pump may do to the pressure anywhere in it.

import ./gear { Gear, Hose }
import ./line { Leg }
import ./route { Distance, Route }
import ./stage { Stage }
import ./units { Flow, Pressure, max_flow, one_kpa }

pub data Band { low: Flow, high: Flow } where 1 <= low <= high < max_flow

// A pressure, or a change in one, at the band's two ends and at the first flow above it.
pub data Pressures { low: Pressure, high: Pressure, above: Pressure }

pub fn Band.pressures(self, at_flow: fn(Flow) -> Pressure) -> Pressures {
  Pressures { low: at_flow(@low), high: at_flow(@high), above: at_flow(@high + 1) }
}

pub fn Pressures.plus(self, change: Pressures) -> Pressures {
  Pressures { low: @low + change.low, high: @high + change.high, above: @above + change.above }
}

// What it takes to lay one kind of hose from a certain coupling.
pub data Crossing {
  least: Pressure,  // at its start, to stay above the minimum at the low flow
  most: Pressure,   // at its start, to stay under the rating at the high flow
  change: Pressures,
}

pub fn Crossing.new(gear: Gear, route: Route, band: Band, hose: Hose, at_m: Distance) -> Crossing {
  leg = Leg { pump: none, hose }
  slow = Stage(route, leg, at_m, 0, band.low)
  fast = Stage(route, leg, at_m, 0, band.high)
  climb = route.climb(at_m + hose.length_m) - route.climb(at_m)
  Crossing {
    least: gear.min_hose_kpa * one_kpa - slow.lowest.pressure,
    most: hose.rating_kpa * one_kpa - fast.highest.pressure,
    change: band.pressures(flow => -climb - leg.friction(flow)),
  }
}
