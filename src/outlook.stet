// Tells a sweep, at each coupling, whether the rest of the route could still be laid.
//
// It works back from the nozzle to find the least and the most pressure that's any use at each
// coupling, as if the truck never ran out. That alone would be too hopeful, because good hose and
// pumps are scarce. So it also puts a price, in pressure, on each item that's laid, and credits the
// sweep with the price of all that it has left. A real line can't spend more than its credit, so
// any prices give a sound bound (a Lagrangian relaxation), and several sets are tried at once.

import ./band { Band, Crossing, Pressures }
import ./gear { Gear, Hose }
import ./route { Distance, Route }
import ./stage { min_intake }
import ./stock { Stock }
import ./units { Flow, Pressure, one_kpa }

// A higher price would rule out no more, and could overflow a credit.
const max_price = 1_000_000 * one_kpa

data Prices { hoses: List<Pressure>, pumps: List<Pressure> }

fn Prices.credit(self, stock: Stock) -> Pressure {
  var total = 0
  for index, price in @hoses { total += price * stock.hoses[index].left }
  for index, price in @pumps { total += price * stock.pumps[index].left }
  total
}

// Charges each hose what it saves over the base hose or, with a sign of -1, what it loses over it.
fn hose_prices(gear: Gear, base: Hose, flow: Flow, sign: Int) -> List<Pressure> {
  gear.hoses.map(hose => {
    saving = (base.friction_per_metre(flow) - hose.friction_per_metre(flow)) * hose.length_m
    (sign * saving).clamp(0, max_price)
  })
}

// Makes a set of prices for each pair of a base hose and a base pump, or no pump.
fn raising_prices(gear: Gear, band: Band) -> List<Prices> {
  boosts = gear.pumps.map(pump => pump.boost(band.low))
  pump_prices = (boosts + [0]).map(base => boosts.map(boost => max(boost - base, 0)))
  gear.hoses.flat_map(base => {
    pump_prices.map(pumps => Prices { hoses: hose_prices(gear, base, band.low, 1), pumps })
  })
}

fn lowering_prices(gear: Gear, band: Band) -> List<Prices> {
  gear.hoses.map(base => Prices { hoses: hose_prices(gear, base, band.high, -1), pumps: [] })
}

// The pressures that could do at some point. `least` has a bound for each of the prices on gear
// that keeps the pressure up, and `most` for each of those on gear that brings it down.
data Window { least: List<Pressure>, most: List<Pressure> }

fn Window.widen(edit self, other: Window) {
  for index, least in other.least { @least[index] = min(@least[index], least) }
  for index, most in other.most { @most[index] = max(@most[index], most) }
}

pub data Coupling {
  is_spot: Bool,
  crossings: List<Crossing>,  // for each kind of hose
  window: Window,             // on arrival, before any pump
}

pub type Outlook {
  raising: List<Prices>,
  lowering: List<Prices>,
  full: Stock,
  at_nozzle: Window,
  // By distance. One that's missing can't be reached, or is a dead end.
  couplings: Map<Int, Coupling> = Map(),
}

pub fn Outlook.new(gear: Gear, route: Route, band: Band) -> Outlook {
  raising = raising_prices(gear, band)
  lowering = lowering_prices(gear, band)
  most = route.nozzle.pressure(band.high) + max_surplus(gear, route, band)
  at_nozzle = Window {
    least: List.filled(raising.size, route.nozzle.pressure(band.low)),
    most: List.filled(lowering.size, most),
  }

  var outlook = Outlook { raising, lowering, at_nozzle, full: Stock(gear) }
  for at_m in coupling_distances(gear, route).reversed() {
    crossings = gear.hoses.map(hose => Crossing(gear, route, band, hose, at_m))
    outlet = outlook.outlet_window(gear, route, at_m, crossings) else continue
    is_spot = route.spot_at(at_m) is not none
    window = if is_spot { outlook.intake_window(gear, band, at_m, outlet) } else { outlet }
    outlook.couplings[at_m] = Coupling { is_spot, crossings, window }
  }

  outlook
}

// Returns the window for going on by any hose, or none if there's no way on.
fn Outlook.outlet_window(
  self,
  gear: Gear,
  route: Route,
  at_m: Distance,
  crossings: [Crossing],
) -> Window? {
  var windows = List<Window>()
  for index, hose in gear.hoses {
    if hose.count == 0 { continue }
    end_m = at_m + hose.length_m
    if end_m >= route.length() {
      windows.push(@before_hose(index, crossings[index], @at_nozzle))
    } else if @couplings.get(end_m) is some(next) {
      windows.push(@before_hose(index, crossings[index], next.window))
    }
  }

  windows.retain(window => @is_open(window))
  var widest = try windows.pop()
  for window in windows { widest.widen(window) }
  widest
}

// Returns the window for going on through any pump, or with none.
fn Outlook.intake_window(self, gear: Gear, band: Band, at_m: Distance, outlet: Window) -> Window {
  var widest = outlet
  for index, pump in gear.pumps {
    if pump.count == 0 or pump.top_flow() < band.low { continue }
    boost = band.pressures(flow => pump.boost(flow))
    window = @before_pump(index, boost, min_intake(pump, at_m), outlet)
    if @is_open(window) { widest.widen(window) }
  }

  widest
}

// Returns each distance short of the nozzle that some of the brigade's hoses add up to.
fn coupling_distances(gear: Gear, route: Route) -> List<Distance> {
  // Each distance that's been reached has how many of the current kind of hose are still spare.
  var spare: List<Int?> = List.filled(route.length(), none)
  spare[0] = 0
  for hose in gear.hoses {
    for at_m in 0..spare.size {
      if spare[at_m] is not none {
        spare[at_m] = hose.count
      } else if spare.get(at_m - hose.length_m) is some(some(left)) and left > 0 {
        spare[at_m] = left - 1
      }
    }
  }

  var found = List<Distance>()
  for at_m, left in spare {
    if left is not none { found.push(at_m) }
  }

  found
}

// A flow is rounded down, so a balanced line has a little more pressure than its nozzle takes. That
// surplus is less than what one more step of flow would cost with all of the gear laid. The 2s
// cover the rounding in each formula.
fn max_surplus(gear: Gear, route: Route, band: Band) -> Pressure {
  nozzle = band.pressures(flow => route.nozzle.pressure(flow))
  hoses = gear.hoses.sum(hose => {
    friction = band.pressures(flow => hose.friction_per_metre(flow))
    (friction.above - friction.high + 2) * hose.length_m * hose.count
  })

  nozzle.above
    - nozzle.high
    + 2
    + hoses
    + gear.pumps.sum(pump => (pump.steepest_drop() + 2) * pump.count)
}

fn Outlook.before_hose(self, hose: Size, crossing: Crossing, next: Window) -> Window {
  Window {
    least: List.filled_by(@raising.size, i => {
      max(crossing.least, next.least[i] - crossing.change.low) + @raising[i].hoses[hose]
    }),
    most: List.filled_by(@lowering.size, i => {
      min(crossing.most, next.most[i] - crossing.change.high) - @lowering[i].hoses[hose]
    }),
  }
}

fn Outlook.before_pump(
  self,
  pump: Size,
  boost: Pressures,
  intake: Pressure,
  next: Window,
) -> Window {
  Window {
    least: List.filled_by(
      @raising.size,
      i => max(intake, next.least[i] - boost.low) + @raising[i].pumps[pump],
    ),
    most: next.most.map(most => most - boost.high),
  }
}

// Returns the least and the most pressure that the window allows with this stock.
fn Outlook.bounds(self, window: Window, stock: Stock) -> (Pressure, Pressure) {
  var least = Int.min_value(), most = Int.max_value()
  for i, prices in @raising { least = max(least, window.least[i] - prices.credit(stock)) }
  for i, prices in @lowering { most = min(most, window.most[i] + prices.credit(stock)) }
  (least, most)
}

fn Outlook.is_open(self, window: Window) -> Bool {
  (least, most) = @bounds(window, @full)
  least <= most
}

// Returns the coupling, or none if no safe line in the band can go on from it with this stock, and
// these pressures at the band's two ends.
pub fn Outlook.coupling(
  self,
  at_m: Size,
  low: Pressure,
  high: Pressure,
  stock: Stock,
) -> read Coupling? {
  from self

  coupling = try @couplings.get(at_m)
  (least, most) = @bounds(coupling.window, stock)
  if least > most or low < least or high > most { return none }
  coupling
}
