// A band of flows, and what a hose or a pump may do to the pressure anywhere in it.

import ./gear { Gear, Hose, friction_rises }
import ./line { Leg }
import ./plan { can_lie, stays_full }
import ./route { Distance, Route }
import ./stage { Stage }
import ./units { Flow, Pressure, max_flow, one_kpa }

pub data Band { low: Flow, high: Flow } where 1 <= low <= high < max_flow

// A pressure, or a change in one, at the band's two ends and at the flow that follows each.
pub data Pressures { low: Pressure, next: Pressure, high: Pressure, above: Pressure }

pub fn Band.pressures(self, at_flow: fn(Flow) -> Pressure) -> Pressures {
  Pressures {
    low: at_flow(@low),
    next: at_flow(@low + 1),
    high: at_flow(@high),
    above: at_flow(@high + 1),
  }
}

pub fn Pressures.plus(self, change: Pressures) -> Pressures {
  Pressures {
    low: @low + change.low,
    next: @next + change.next,
    high: @high + change.high,
    above: @above + change.above,
  }
}

// What it takes to lay one kind of hose from a certain coupling.
pub data Crossing {
  least: Pressure,  // at its start, to stay above the minimum at the flow after the low one
  most: Pressure,   // at its start, to stay under the rating at the high flow
  change: Pressures,
}

// What the hose loses to friction and to the climb, this many metres from its start.
pub spec fn loss(route: Route, hose: Hose, at_m: Distance, flow: Flow, metres: Size) -> Int {
  hose.friction_per_metre(flow) * metres + route.climb(at_m + metres) - route.climb(at_m)
}

// Each bound comes from some point on the hose, and the changes are those along all of it.
pub spec fn Crossing.is_of(
  self,
  gear: Gear,
  route: Route,
  band: Band,
  hose: Hose,
  at_m: Distance,
) -> Bool {
  (any metres in 0..=hose.length_m {
    @least == gear.min_hose_kpa * one_kpa + loss(route, hose, at_m, band.low + 1, metres)
  })
    and (any metres in 0..=hose.length_m {
      @most == hose.rating_kpa * one_kpa + loss(route, hose, at_m, band.high, metres)
    })
    and @change.low == -loss(route, hose, at_m, band.low, hose.length_m)
    and @change.next == -loss(route, hose, at_m, band.low + 1, hose.length_m)
    and @change.high == -loss(route, hose, at_m, band.high, hose.length_m)
    and @change.above == -loss(route, hose, at_m, band.high + 1, hose.length_m)
}

pub spec fn are_crossings(
  crossings: [Crossing],
  gear: Gear,
  route: Route,
  band: Band,
  at_m: Distance,
) -> Bool {
  crossings.size == gear.hoses.size
    and every i, crossing in crossings { crossing.is_of(gear, route, band, gear.hoses[i], at_m) }
}

// A hose that's safe at any flow in the band starts between the crossing's bounds. `next_head` is
// the head at one step more.
pub proof fn crossing_allows(
  crossing: Crossing,
  gear: Gear,
  route: Route,
  band: Band,
  hose: Hose,
  at_m: Distance,
  flow: Flow,
  head: Int,
  next_head: Int,
) {
  require crossing.is_of(gear, route, band, hose, at_m) and band.low <= flow <= band.high
  require can_lie(gear, route, flow, hose, at_m, head)
  require stays_full(gear, route, flow + 1, hose, at_m, next_head)
  claim crossing.least <= next_head - route.climb(at_m)
  claim head - route.climb(at_m) <= crossing.most

  friction_rises(hose, band.low + 1, flow + 1)
  friction_rises(hose, flow, band.high)
}

pub fn Crossing.new(gear: Gear, route: Route, band: Band, hose: Hose, at_m: Distance) -> Crossing {
  claim result.is_of(gear, route, band, hose, at_m)

  leg = Leg { pump: none, hose }
  slow = Stage(route, leg, at_m, 0, band.low + 1)
  fast = Stage(route, leg, at_m, 0, band.high)
  climb = route.climb(at_m + hose.length_m) - route.climb(at_m)
  Crossing {
    least: gear.min_hose_kpa * one_kpa - slow.lowest.pressure,
    most: hose.rating_kpa * one_kpa - fast.highest.pressure,
    change: band.pressures(flow => -climb - leg.friction(flow)),
  }
}
