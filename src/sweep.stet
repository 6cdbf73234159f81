// Looks for a line that might be safe and balance somewhere in a band of flows.
//
// More flow means less pressure everywhere. So a line is ruled out for the whole band if it's under
// a minimum even at the band's low flow, or over a rating even at its high flow. When the band is a
// single flow, that's exactly the test that a Plan has to pass.
//
// At a given flow, the distance and the pressure at a coupling depend on which gear has been laid,
// and not on its order. So the sweep goes on from each combination of gear just once.

import ./gear { Gear }
import ./line { Leg }
import ./route { Distance, Route }
import ./stage { Stage, min_intake }
import ./stock { KeySet, Stock }
import ./units { Flow, Pressure, max_flow, one_kpa }

pub data Band { low: Flow, high: Flow } where 1 <= low <= high < max_flow

// A pressure, or a change in one, at the band's two ends and at the first flow above it.
data Pressures { low: Pressure, high: Pressure, above: Pressure }

fn Band.pressures(self, at_flow: fn(Flow) -> Pressure) -> Pressures {
  Pressures { low: at_flow(@low), high: at_flow(@high), above: at_flow(@high + 1) }
}

fn Pressures.plus(self, change: Pressures) -> Pressures {
  Pressures { low: @low + change.low, high: @high + change.high, above: @above + change.above }
}

// What it takes to lay one kind of hose from a certain coupling.
data Crossing {
  least: Pressure,  // at its start, to stay above the minimum at the low flow
  most: Pressure,   // at its start, to stay under the rating at the high flow
  change: Pressures,
}

fn Crossing.new(gear: Gear, route: Route, band: Band, leg: Leg, at_m: Distance) -> Crossing {
  slow = Stage(route, leg, at_m, 0, band.low)
  fast = Stage(route, leg, at_m, 0, band.high)
  climb = route.climb(at_m + leg.hose.length_m) - route.climb(at_m)
  Crossing {
    least: gear.min_hose_kpa * one_kpa - slow.lowest.pressure,
    most: leg.hose.rating_kpa * one_kpa - fast.highest.pressure,
    change: band.pressures(flow => -climb - leg.friction(flow)),
  }
}

type Sweep {
  gear: read Gear,
  route: read Route,
  band: Band,
  boosts: List<Pressures>,
  crossings: Map<(Int, Int), Crossing> = Map(),  // by distance and hose
  stock: Stock,
  arrived: KeySet = KeySet(),
  departed: KeySet = KeySet(),
}

// Returns such a line, or none if no safe line balances in the band.
pub fn find_line(gear: Gear, route: Route, band: Band) -> List<Leg>? {
  boosts = gear.pumps.map(pump => band.pressures(flow => pump.boost(flow)))
  var sweep = Sweep { gear, route, band, boosts, stock: Stock(gear) }
  backward = try sweep.arrive(0, band.pressures(_ => -route.climb(0)))
  backward.reversed()
}

// Goes on from the end of a hose, and returns the rest of the line, starting from the nozzle.
fn Sweep.arrive(edit self, at_m: Size, pressures: Pressures) -> List<Leg>? {
  if at_m >= @route.length() {
    needed = @band.pressures(flow => @route.nozzle.pressure(flow))
    return if pressures.low >= needed.low and pressures.above < needed.above { [] } else { none }
  }

  if not @arrived.add(@stock.key) { return none }
  if @route.spot_at(at_m) is not none {
    for index in 0..@gear.pumps.size {
      if not @can_pump(index, at_m, pressures.low) { continue }
      @stock.lay_pump(index)
      found = @depart(at_m, pressures.plus(@boosts[index]), index)
      @stock.lay_pump(index, -1)
      if found is not none { return found }
    }
  }

  @depart(at_m, pressures, none)
}

fn Sweep.can_pump(self, index: Size, at_m: Distance, intake: Pressure) -> Bool {
  pump = @gear.pumps[index]
  @stock.pumps[index].left > 0 and @band.low <= pump.top_flow() and intake >= min_intake(pump, at_m)
}

// Tries each kind of hose from this coupling, after its pump if it has one.
fn Sweep.depart(edit self, at_m: Distance, pressures: Pressures, pump: Size?) -> List<Leg>? {
  if not @departed.add(@stock.key) { return none }
  for index in 0..@gear.hoses.size {
    if @stock.hoses[index].left == 0 { continue }
    crossing = @crossing(at_m, index)
    if pressures.low < crossing.least or pressures.high > crossing.most { continue }

    @stock.lay_hose(index)
    found = @arrive(at_m + @gear.hoses[index].length_m, pressures.plus(crossing.change))
    @stock.lay_hose(index, -1)
    if take found is some(legs) {
      return legs + [Leg { pump: pump.map(at => @gear.pumps[at]), hose: @gear.hoses[index] }]
    }
  }

  none
}

fn Sweep.crossing(edit self, at_m: Distance, hose: Size) -> Crossing {
  if @crossings.get((at_m, hose)) is some(known) { return known }
  crossing = Crossing(@gear, @route, @band, Leg { pump: none, hose: @gear.hoses[hose] }, at_m)
  @crossings[(at_m, hose)] = crossing
  crossing
}
