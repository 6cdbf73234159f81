// Looks for a line that might be safe and balance somewhere in a band of flows.
//
// More flow means less pressure everywhere. So a line is ruled out for the whole band if it's under
// a minimum even one step above the band's low flow, or over a rating even at its high flow. When
// the band is a single flow, that's exactly the test that a Plan has to pass.
//
// At a given flow, the distance and the pressure at a coupling depend on which gear has been laid,
// and not on its order. So the sweep goes on from each combination of gear just once, and
// only if the Outlook leaves some hope. A dead end in one band is one in any band inside it, so
// those are handed on from sweep to sweep.

part proofs/sweep

import ./band { Band, Crossing, Pressures, are_crossings }
import ./gear { Gear }
import ./line { Leg, net_boost, surplus }
import ./loads { may_have_load }
import ./outlook { Outlook }
import ./patience { Patience, endless_patience, sweep_patience }
import ./route { Distance, Route }
import ./stage { min_intake }
import ./stock { KeySet, Stock }
import ./tally { key_count }
import ./trade { Trade, is_outdone, trades, uses_as_short }
import ./units { Pressure }
import ./ways { is_dead_end, is_stuck }

// A tie goes to the hose that's listed first. But trades only save time if the long hose is tried
// before the short.
type HoseOrder = as_listed | long_first

data OutOfPatience {}

type Sweep {
  gear: read Gear,
  route: read Route,
  band: Band,
  boosts: List<Pressures>,
  trades: List<Trade>,
  order: List<Size>,   // in which to try the kinds of hose
  patience: Patience,  // how many more dead ends it may find before it gives up
  stock: Stock,
}

fn Sweep.new(
  gear: Gear,
  route: Route,
  band: Band,
  take stock: Stock,
  hose_order: HoseOrder,
  patience: Patience,
) -> Sweep {
  boosts = gear.pumps.map(pump => band.pressures(flow => pump.boost(flow)))
  found = trades(gear)
  var order: List<Size> = List.filled_by(gear.hoses.size, index => index)
  if hose_order is :long_first { order.sort_by(hose => uses_as_short(found, hose)) }
  Sweep { gear, route, band, boosts, trades: found, order, patience, stock }
}

// No flow in the band has a way on from the end of the hoses that any of these keys stands for.
pub spec fn are_dead(gear: Gear, route: Route, band: Band, keys: KeySet) -> Bool {
  every key: Int {
    if keys.has(key) { is_dead_end(gear, route, band, key) }
  }
}

// Returns such a line, or none if no safe line balances in the band.
pub fn find_line(
  gear: Gear,
  route: Route,
  band: Band,
  edit dead: KeySet,
  patience: Patience = sweep_patience,
) -> List<Leg>? {
  proved require are_dead(gear, route, band, dead)
  claim are_dead(gear, route, band, dead)
  claim if succeeds and result is none { is_dead_end(gear, route, band, 0) }
  claim if succeeds and result is some(legs) { surplus(route, legs, band.low) >= 0 }
  claim if fails { key_count(gear) > Int.max_value() }

  outlook = Outlook(gear, route, band)
  full = Stock(gear)
  source = band.pressures(_ => -route.climb(0))

  // The outlook rules out most bands at once, so the loads are only tried for the others.
  if outlook.coupling(0, source.low, source.high, full) is not none
      and not may_have_load(gear, route, band) {
    return none
  }

  // A sweep that drags on gives way to a second, which starts with the dead ends that it found.
  attempts: [(HoseOrder, Patience); 2] = [(:as_listed, patience), (:long_first, endless_patience)]
  for (hose_order, limit) in attempts {
    var sweep = Sweep(gear, route, band, full, hose_order, limit)
    backward = sweep.arrive(outlook, edit dead, 0, source) catch OutOfPatience(_) { continue }
    return (try backward).reversed()
  }

  panic("the last sweep's patience is endless")
}

// Goes on from the end of a hose, and returns the rest of the line, starting from the nozzle.
fn Sweep.arrive(
  edit self,
  outlook: Outlook,
  edit dead: KeySet,
  at_m: Size,
  pressures: Pressures,
) -> List<Leg>? {
  proved require @is_at(outlook, at_m, pressures) and are_dead(@gear, @route, @band, dead)
  claim @is_like(old self) and are_dead(@gear, @route, @band, dead)
  claim if succeeds { @is_back_at(old self) }
  claim if succeeds and result is none { is_dead_end(@gear, @route, @band, @stock.key) }
  claim if succeeds and result is some(legs) { @can_drive(@stock.key, legs, none) }

  if at_m >= @route.length() {
    proof nozzle_decides(self, outlook, at_m, pressures)
    needed = @band.pressures(flow => @route.nozzle.pressure(flow))
    return if pressures.low >= needed.low and pressures.above < needed.above { [] } else { none }
  }

  if dead.has(@stock.key) { return none }
  if is_outdone(@trades, @gear, @stock, dead) {
    dead.add(@stock.key)
    return none
  }

  coupling = try outlook.coupling(at_m, pressures.low, pressures.high, @stock)
  spec start = self
  spec key = @stock.key
  if coupling.is_spot {
    for index in 0..@gear.pumps.size {
      invariant @is_back_at(start) and are_dead(@gear, @route, @band, dead)
      invariant every done in 0..index { is_pump_useless(@gear, @route, @band, key, done) }

      proof pump_is_ruled_out(self, outlook, at_m, pressures, index)
      if not @can_pump(index, at_m, pressures.next) { continue }

      proof after_pump(@gear, key, index)
      proof heads_after_pump(@gear, @band, key, index)
      @stock.lay_pump(index)
      found =
        @depart(outlook, edit dead, at_m, coupling.crossings, pressures.plus(@boosts[index]), index)
      @stock.lay_pump(index, -1)
      if found is not none { return found }
    }
  }

  proof all_ways_are_tried(@gear, @route, @band, key)
  unpumped = @depart(outlook, edit dead, at_m, coupling.crossings, pressures, none)
  if unpumped is not none { return unpumped }

  dead.add(@stock.key)
  if @patience == 0 { fail OutOfPatience {} }
  @patience -= 1
  none
}

fn Sweep.can_pump(self, index: Size, at_m: Distance, intake: Pressure) -> Bool {
  pump = @gear.pumps[index]
  @stock.pumps[index].left > 0 and @band.low <= pump.top_flow() and intake >= min_intake(pump, at_m)
}

// Tries each kind of hose from this coupling, after its pump if it has one.
fn Sweep.depart(
  edit self,
  outlook: Outlook,
  edit dead: KeySet,
  at_m: Distance,
  crossings: [Crossing],
  pressures: Pressures,
  pump: Size?,
) -> List<Leg>? {
  proved require @is_at(outlook, at_m, pressures) and are_dead(@gear, @route, @band, dead)
  proved require at_m < @route.length() and are_crossings(crossings, @gear, @route, @band, at_m)
  proved require if pump is some(index) { index < @gear.pumps.size }
  claim @is_like(old self) and are_dead(@gear, @route, @band, dead)
  claim if succeeds { @is_back_at(old self) }
  claim if succeeds and result is none { is_stuck(@gear, @route, @band, @stock.key) }
  claim if succeeds and result is some(legs) { @can_drive(@stock.key, legs, pump) }

  spec start = self
  spec key = @stock.key
  for tried in 0..@order.size {
    invariant @is_back_at(start) and are_dead(@gear, @route, @band, dead)

    // Each hose so far is unsafe here, or leads to a dead end.
    invariant every done in @order[..tried] { is_hose_useless(@gear, @route, @band, key, done) }

    index = @order[tried]
    crossing = crossings[index]
    proof hose_is_ruled_out(self, outlook, at_m, pressures, crossing, index)
    if @stock.hoses[index].left == 0 { continue }
    if pressures.next < crossing.least or pressures.high > crossing.most { continue }

    proof after_hose(@gear, key, index)
    proof heads_after_hose(@gear, @band, key, index)
    @stock.lay_hose(index)
    found = @arrive(
      outlook,
      edit dead,
      at_m + @gear.hoses[index].length_m,
      pressures.plus(crossing.change),
    )
    @stock.lay_hose(index, -1)
    if take found is some(legs) {
      return legs + [Leg { pump: pump.map(at => @gear.pumps[at]), hose: @gear.hoses[index] }]
    }
  }

  proof all_hoses_are_tried(@gear, @route, @band, key)
  none
}
