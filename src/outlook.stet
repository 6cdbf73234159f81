// Tells a sweep, at each coupling, whether the rest of the route could still be laid.
//
// It works back from the nozzle to find the least and the most pressure that's any use at each
// coupling, as if the truck never ran out. That alone would be too hopeful, because good hose and
// pumps are scarce. So it also puts a price, in pressure, on each item that's laid, and credits the
// sweep with the price of all that it has left. A real line can't spend more than its credit, so
// any prices give a sound bound (a Lagrangian relaxation), and several sets are tried at once.

part proofs/outlook

import ./band { Band, Crossing, Pressures, are_crossings }
import ./gear { Gear, Hose }
import ./pricing { Prices, lowering_prices, raising_prices }
import ./route { Distance, Route }
import ./stage { min_intake }
import ./stock { Stock }
import ./tally { counts, head, key_count, reach }
import ./ways { is_dead_end }
import ./units { Flow, Pressure }

// The pressures that could do at some point. `least` has a bound for each of the prices on gear
// that keeps the pressure up, and `most` for each of those on gear that brings it down.
data Window { least: List<Pressure>, most: List<Pressure> }

fn Window.widen(edit self, other: Window) {
  proved require @least.size == other.least.size and @most.size == other.most.size
  claim @covers(old self) and @covers(other)

  for index, least in other.least { @least[index] = min(@least[index], least) }
  for index, most in other.most { @most[index] = max(@most[index], most) }
}

pub data Coupling {
  is_spot: Bool,
  crossings: List<Crossing>,  // for each kind of hose
  window: Window,             // on arrival, before any pump
}

pub spec fn Coupling.is_at(self, gear: Gear, route: Route, band: Band, at_m: Distance) -> Bool {
  are_crossings(@crossings, gear, route, band, at_m)
    and @is_spot == any spot in route.pump_spots { spot.from_m <= at_m <= spot.to_m }
}

pub type Outlook {
  raising: List<Prices>,
  lowering: List<Prices>,
  full: Stock,
  at_nozzle: Window,
  // By distance. One that's missing can't be reached, or is a dead end.
  couplings: Map<Int, Coupling> = Map(),
  terms: ProofOnly<Terms>,
}
  claim @terms.raising == @raising and @terms.lowering == @lowering and @terms.are_sane()
  claim @full.is_of(@terms.gear) and @full.key == 0
  claim @terms.serves_nozzle(@at_nozzle)

// The outlook is for this job, and leaves room at every coupling for each safe way on from it.
pub spec fn Outlook.is_for(self, gear: Gear, route: Route, band: Band) -> Bool {
  @terms.gear == gear
    and @terms.route == route
    and @terms.band == band
    and @terms.is_sound_from(@couplings, 0)
}

pub fn Outlook.new(gear: Gear, route: Route, band: Band) -> Outlook {
  claim if succeeds { result.is_for(gear, route, band) }
  claim if fails { key_count(gear) > Int.max_value() }

  raising = raising_prices(gear, band)
  lowering = lowering_prices(gear, band)
  most = route.nozzle.pressure(band.high) + max_surplus(gear, route, band)
  at_nozzle = Window {
    least: List.filled(raising.size, route.nozzle.pressure(band.low)),
    most: List.filled(lowering.size, most),
  }

  spec terms = Terms { gear, route, band, raising, lowering }
  proof nozzle_is_served(terms, at_nozzle, most)
  var outlook = Outlook {
    raising,
    lowering,
    at_nozzle,
    full: Stock(gear),
    terms: proof_only(terms),
  }

  reached = reachable(gear, route)
  for at_m in reverse 0..route.length() {
    // The couplings beyond this one leave room for every safe way on.
    invariant outlook.terms == terms and terms.is_sound_from(outlook.couplings, at_m)
    invariant every done, _ in outlook.couplings { done >= at_m }

    coupling = if reached[at_m] { outlook.work_back(gear, route, band, at_m) } else { none }
    if take coupling is some(found) { outlook.couplings[at_m] = found }
  }

  outlook
}

// Returns the coupling at this distance, given those beyond it, or none if it's a dead end.
fn Outlook.work_back(self, gear: Gear, route: Route, band: Band, at_m: Distance) -> Coupling? {
  proved require @terms.gear == gear and @terms.route == route and @terms.band == band
  proved require at_m < route.length() and @terms.is_sound_from(@couplings, at_m + 1)
  claim @terms.serves(result?.window, at_m, :arrival)
  claim if result is some(coupling) { coupling.is_at(gear, route, band, at_m) }

  crossings = gear.hoses.map(hose => Crossing(gear, route, band, hose, at_m))
  outlet = @outlet_window(gear, route, at_m, crossings)
  is_spot = route.spot_at(at_m) is not none
  proof outlet_is_enough(@terms, outlet, at_m)
  window = if is_spot { @intake_window(gear, band, at_m, try outlet) } else { outlet }
  Coupling { is_spot, crossings, window: try window }
}

// Returns the window for going on by any hose, or none if there's no way on.
fn Outlook.outlet_window(
  self,
  gear: Gear,
  route: Route,
  at_m: Distance,
  crossings: [Crossing],
) -> Window? {
  proved require @terms.gear == gear and @terms.route == route
  proved require at_m < route.length() and @terms.is_sound_from(@couplings, at_m + 1)
  proved require are_crossings(crossings, gear, route, @terms.band, at_m)
  claim @terms.serves(result, at_m, :departure)

  var widest: Window? = none
  for index, hose in gear.hoses {
    // The window has room for going on by each hose so far.
    invariant every done in 0..index { @terms.serves(widest, at_m, :hose(done)) }

    end_m = at_m + hose.length_m
    next = @window_at(route, end_m)
    proof hose_is_no_use(@terms, widest, next, at_m, index)
    if hose.count == 0 { continue }

    beyond = next else continue
    window = @before_hose(index, crossings[index], beyond)
    proof hose_is_served(@terms, window, beyond, crossings[index], at_m, index)
    @include(edit widest, window)
  }

  proof departure_is_served(@terms, widest, at_m)
  widest
}

fn Outlook.window_at(self, route: Route, at_m: Size) -> read Window? {
  from self
  proved require @terms.route == route and @terms.is_sound_from(@couplings, at_m)
  claim @terms.serves(result, at_m, :arrival)

  if at_m >= route.length() { return @at_nozzle }
  (try @couplings.get(at_m)).window
}

// Returns the window for going on through any pump, or with none.
fn Outlook.intake_window(self, gear: Gear, band: Band, at_m: Distance, outlet: Window) -> Window? {
  proved require @terms.gear == gear and @terms.band == band
  proved require at_m < @terms.route.length() and @terms.serves(outlet, at_m, :departure)
  claim @terms.serves(result, at_m, :arrival)

  var widest: Window? = outlet
  for index, pump in gear.pumps {
    invariant @terms.serves(widest, at_m, :departure)
    invariant every done in 0..index { @terms.serves(widest, at_m, :pump(done)) }

    if pump.count == 0 or pump.top_flow() < band.low { continue }

    boost = band.pressures(flow => pump.boost(flow))
    window = @before_pump(index, boost, min_intake(pump, at_m), outlet)
    proof pump_is_served(@terms, window, outlet, boost, at_m, index)
    @include(edit widest, window)
  }

  proof arrival_is_served(@terms, widest, at_m)
  widest
}

// Widens `widest` to take in the window, unless that's shut even with a full truck.
fn Outlook.include(self, edit widest: Window?, window: Window) {
  proved require @terms.fits(widest) and @terms.fits(window)
  claim @terms.fits(widest)
  claim every at_m: Distance, way: Way {
    if @terms.serves(old widest, at_m, way) or @terms.serves(window, at_m, way) {
      @terms.serves(widest, at_m, way)
    }
  }

  (least, most) = @bounds(window, @full)
  if least > most {
    proof shut_is_no_use(@terms, window, widest, least, most)
    return
  }

  if edit widest is some(wide) { wide.widen(window) } else { widest = window }
}

// Says, for each distance short of the nozzle, whether some of the brigade's hoses add up to it.
pub fn reachable(gear: Gear, route: Route) -> List<Bool> {
  claim result.size == route.length()
  claim every key in 0..key_count(gear) {
    if 0 <= reach(gear, key) < route.length() { result[reach(gear, key)] }
  }

  var spare: List<Int?> = List.filled(route.length(), none)
  spare[0] = 0
  for index, hose in gear.hoses {
    // Each distance that the kinds so far add up to has been reached.
    invariant spare.size == route.length() and has_reaches(spare, gear, index)

    spec before = spare
    add_reaches(edit spare, hose)
    proof reaches_are_added(before, spare, gear, index)
  }

  proof reaches_are_all(spare, gear)
  spare.map(left => left is not none)
}

// Each distance that's been reached gets how many of this kind of hose are still spare there.
fn add_reaches(edit spare: List<Int?>, hose: Hose) {
  claim spare.size == (old spare).size
  claim every at_m in 0..spare.size { is_spare_kept(old spare, spare, hose, at_m) }

  for at_m in 0..spare.size {
    if spare[at_m] is not none {
      spare[at_m] = hose.count
    } else if spare.get(at_m - hose.length_m) is some(some(left)) and left > 0 {
      spare[at_m] = left - 1
    }
  }
}

// A flow is rounded down, so a balanced line has a little more pressure than its nozzle takes. That
// surplus is less than what one more step of flow would cost with all of the gear laid. The 2s
// cover the rounding in each formula.
fn max_surplus(gear: Gear, route: Route, band: Band) -> Pressure {
  claim result
    >= route.nozzle.pressure(band.high + 1)
      - route.nozzle.pressure(band.high)
      + step_cost(gear, band)

  nozzle = band.pressures(flow => route.nozzle.pressure(flow))
  hoses = gear.hoses.sum(hose => {
    friction = band.pressures(flow => hose.friction_per_metre(flow))
    (friction.above - friction.high + 2) * hose.length_m * hose.count
  })

  nozzle.above
    - nozzle.high
    + 2
    + hoses
    + gear.pumps.sum(pump => (pump.steepest_drop() + 2) * pump.count)
}

fn Outlook.before_hose(self, hose: Size, crossing: Crossing, next: Window) -> Window {
  proved require @terms.fits(next) and hose < @terms.gear.hoses.size
  claim @terms.is_before_hose(result, hose, crossing, next)

  Window {
    least: List.filled_by(@raising.size, i => {
      max(crossing.least, next.least[i] - crossing.change.low) + @raising[i].hoses[hose]
    }),
    most: List.filled_by(@lowering.size, i => {
      min(crossing.most, next.most[i] - crossing.change.high) - @lowering[i].hoses[hose]
    }),
  }
}

fn Outlook.before_pump(
  self,
  pump: Size,
  boost: Pressures,
  intake: Pressure,
  next: Window,
) -> Window {
  proved require @terms.fits(next) and pump < @terms.gear.pumps.size
  claim @terms.is_before_pump(result, pump, boost, intake, next)

  Window {
    least: List.filled_by(
      @raising.size,
      i => max(intake, next.least[i] - boost.low) + @raising[i].pumps[pump],
    ),
    most: next.most.map(most => most - boost.high),
  }
}

// Returns the least and the most pressure that the window allows with this stock.
fn Outlook.bounds(self, window: Window, stock: Stock) -> (Pressure, Pressure) {
  claim if @terms.fits(window) and stock.is_of(@terms.gear) {
    @terms.are_bounds(window, stock.key, result.0, result.1)
  }

  var least = Int.min_value(), most = Int.max_value()
  for i, prices in @raising { least = max(least, window.least[i] - prices.credit(stock)) }
  for i, prices in @lowering { most = min(most, window.most[i] + prices.credit(stock)) }
  (least, most)
}

// Returns the coupling, or none if no safe line in the band can go on from it with this stock, and
// these pressures at the band's two ends.
pub fn Outlook.coupling(
  self,
  at_m: Size,
  low: Pressure,
  high: Pressure,
  stock: Stock,
) -> read Coupling? {
  from self
  claim every gear: Gear, route: Route, band: Band {
    if @is_for(gear, route, band) and result is some(found) {
      at_m < route.length() and found.is_at(gear, route, band, at_m)
    }
  }

  claim every gear: Gear, route: Route, band: Band {
    if @is_for(gear, route, band)
        and stock.is_of(gear)
        and at_m == reach(gear, stock.key)
        and at_m < route.length()
        and low == head(gear, stock.key, band.low) - route.climb(at_m)
        and high == head(gear, stock.key, band.high) - route.climb(at_m)
        and result is none {
      is_dead_end(gear, route, band, stock.key)
    }
  }

  coupling = try @couplings.get(at_m)
  (least, most) = @bounds(coupling.window, stock)
  proof outside_is_dead_end(@terms, coupling.window, stock.key, least, most)
  if least > most or low < least or high > most { return none }
  coupling
}
