// Tells a probe, at each place, what the rest of the route would take at the very least.
//
// Like the Outlook, it works back from the nozzle as if the truck never ran out, and makes up for
// that with prices. Any prices give a sound bound, so a probe consults several forecasts.

import ./band { Band }
import ./course { Course, Place, Step }
import ./passage { Span }
import ./pricing { Prices, raising_prices }
import ./stock { Item, Stock }
import ./units { Pressure }

// The pressures that could do at some point, and the least loss from there to the nozzle. `least`
// and `loss` include the price of the gear that it takes.
data Need { least: Pressure, most: Pressure, loss: Pressure }

// Returns the need of a line that may go on in either way.
fn Need.or_else(self, other: Need?) -> Need {
  that = other else return self
  Need { least: min(@least, that.least), most: max(@most, that.most), loss: min(@loss, that.loss) }
}

pub type Forecast {
  prices: Prices,
  fee: Pressure,  // a further price on a pump of any model, if the goal only allows so many
  // By distance, and whether there's a pump there already. One that's missing is a dead end.
  needs: Map<(Int, Bool), Need> = Map(),
}

// Takes the stock before anything is laid.
pub fn forecasts(course: Course, band: Band, full: Stock) -> List<Forecast> {
  var found = List<Forecast>()
  for usual in raising_prices(course.gear, band) {
    // A pump that's past the end of its curve earns no credit. With the fee, no other pump adds
    // more than it costs.
    var prices = copy usual, fee = 0
    for i, pump in course.gear.pumps {
      if pump.top_flow() < band.low {
        prices.pumps[i] = 0
      } else {
        fee = max(fee, pump.boost(band.low) - prices.pumps[i])
      }
    }

    found.push(Forecast(course, prices, 0, full))
    if fee > 0 and course.goal.pumps is not none { found.push(Forecast(course, prices, fee, full)) }
  }

  found
}

fn Forecast.new(course: Course, prices: Prices, fee: Pressure, full: Stock) -> Forecast {
  var forecast = Forecast { prices, fee }
  credit = forecast.credit(course, full, 0)
  for at_m in reverse 0..course.length_m {
    steps = course.steps.get(at_m) else continue
    forecast.work_back(course, credit, steps, at_m, true)
    forecast.work_back(course, credit, steps, at_m, false)
  }

  forecast
}

// Returns the price of all that's left, once this many pumps have been laid.
fn Forecast.credit(self, course: Course, stock: Stock, pumps: Int) -> Pressure {
  @prices.credit(stock) + if course.goal.pumps is some(most) { @fee * (most - pumps) } else { 0 }
}

pub fn Forecast.price(self, item: Item) -> Pressure {
  match item {
    :pump(index) => @prices.pumps[index] + @fee
    :hose(index) => @prices.hoses[index]
  }
}

fn Forecast.need(self, course: Course, at_m: Size, has_pump: Bool) -> Need? {
  if at_m < course.length_m { return @needs.get((at_m, has_pump)) }
  Need { least: course.nozzle.low, most: course.nozzle.high, loss: 0 }
}

// Adds the need at this coupling, given those beyond it.
fn Forecast.work_back(
  edit self,
  course: Course,
  full_credit: Pressure,
  steps: [Step],
  at_m: Size,
  has_pump: Bool,
) {
  var widest: Need? = none
  for step in steps {
    if has_pump and step.is_pump() { continue }
    if @need_before(course, full_credit, step, at_m) is some(need) { widest = need.or_else(widest) }
  }

  if widest is some(need) { @needs[(at_m, has_pump)] = need }
}

// Returns the need for going on by this step, or none if no pressure would do even with a full
// truck.
fn Forecast.need_before(
  self,
  course: Course,
  full_credit: Pressure,
  step: Step,
  at_m: Size,
) -> Need? {
  beyond = try @need(course, at_m + step.length_m, step.is_pump())
  if beyond.least - full_credit > step.passage.ceiling { return none }

  (entry, gain, price) = (step.passage.entry, step.passage.gain, @price(step.item))
  least = max(entry.low, beyond.least - gain.high) + price
  most = min(entry.high, beyond.most - gain.low)
  if max(entry.low, least - full_credit) > most { return none }
  Need { least, most, loss: beyond.loss + step.loss + price }
}

// The pressures that could do at a place, and the least loss that the whole line could end with.
pub data Prospect { window: Span, loss: Pressure }

// Returns none if the place is a dead end.
pub fn Forecast.prospect(self, course: Course, place: Place, stock: Stock) -> Prospect? {
  need = try @need(course, place.at_m, place.has_pump)
  credit = @credit(course, stock, place.pumps)
  Prospect {
    window: Span { low: need.least - credit, high: need.most },
    loss: place.loss + need.loss - credit,
  }
}
