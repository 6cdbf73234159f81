// Tells a probe, at each place, what the rest of the route would take at the very least.
//
// Like the Outlook, it works back from the nozzle as if the truck never ran out, and makes up for
// that with prices. Any prices give a sound bound, so a probe consults several forecasts.

part proofs/forecast

import ./band { Band }
import ./course { Course, Place, Step }
import ./passage { Span }
import ./pricing { Prices, raising_prices }
import ./stock { Item, Stock }
import ./units { Pressure }

// The fee is a further price on a pump of any model, if the goal only allows so many.
data Tariff { prices: Prices, fee: Pressure }

// Returns the price of all that's left, once this many pumps have been laid.
fn Tariff.credit(self, course: Course, stock: Stock, pumps: Int) -> Pressure {
  claim if @is_for(course) and stock.is_of(course.gear) {
    result == @credit_at(course, stock.key, pumps)
  }

  @prices.credit(stock) + if course.goal.pumps is some(most) { @fee * (most - pumps) } else { 0 }
}

// The pressures that could do at some point, and the least loss from there to the nozzle. `least`
// and `loss` include the price of the gear that it takes.
data Need { least: Pressure, most: Pressure, loss: Pressure }

// Returns the need of a line that may go on in either way.
fn Need.or_else(self, other: Need?) -> Need {
  that = other else return self
  Need { least: min(@least, that.least), most: max(@most, that.most), loss: min(@loss, that.loss) }
}

pub type Forecast {
  tariff: Tariff,
  // By distance, and whether there's a pump there already. One that's missing is a dead end.
  needs: Map<(Int, Bool), Need> = Map(),
}

// Takes the stock before anything is laid.
pub fn forecasts(course: Course, band: Band, full: Stock) -> List<Forecast> {
  proved require full.is_of(course.gear) and full.key == 0
  claim every forecast in result { forecast.is_for(course) }

  var found = List<Forecast>()
  for usual in raising_prices(course.gear, band) {
    // A pump that's past the end of its curve earns no credit. With the fee, no other pump adds
    // more than it costs.
    var prices = copy usual, fee = 0
    for i, pump in course.gear.pumps {
      if pump.top_flow() < band.low {
        prices.pumps[i] = 0
      } else {
        fee = max(fee, pump.boost(band.low) - prices.pumps[i])
      }
    }

    found.push(Forecast(course, Tariff { prices, fee: 0 }, full))
    if fee > 0 and course.goal.pumps is not none {
      found.push(Forecast(course, Tariff { prices, fee }, full))
    }
  }

  found
}

fn Forecast.new(course: Course, tariff: Tariff, full: Stock) -> Forecast {
  proved require tariff.is_for(course) and full.is_of(course.gear) and full.key == 0
  claim result.is_for(course)

  var forecast = Forecast { tariff }
  credit = tariff.credit(course, full, 0)
  for at_m in reverse 0..course.length_m {
    invariant forecast.tariff == tariff and forecast.is_sound_from(course, at_m)
    invariant every (done, _), _ in forecast.needs { done >= at_m }

    if forecast.widest_need(course, credit, at_m, true) is some(need) {
      forecast.needs[(at_m, true)] = need
    }

    if forecast.widest_need(course, credit, at_m, false) is some(need) {
      forecast.needs[(at_m, false)] = need
    }
  }

  forecast
}

pub fn Forecast.price(self, item: Item) -> Pressure {
  claim result == @tariff.price_of(item)

  match item {
    :pump(index) => @tariff.prices.pumps[index] + @tariff.fee
    :hose(index) => @tariff.prices.hoses[index]
  }
}

fn Forecast.need(self, course: Course, at_m: Size, has_pump: Bool) -> Need? {
  if at_m < course.length_m { return @needs.get((at_m, has_pump)) }
  Need { least: course.nozzle.low, most: course.nozzle.high, loss: 0 }
}

// Returns the need for going on by any step, or none if there's no way on.
fn Forecast.widest_need(
  self,
  course: Course,
  full_credit: Pressure,
  at_m: Size,
  has_pump: Bool,
) -> Need? {
  proved require @is_ready(course, full_credit, at_m, has_pump)
  claim @tariff.serves(course, result, at_m, has_pump) by {
    coupling_is_served(@tariff, course, result, at_m, has_pump)
  }

  var widest: Need? = none
  steps = try course.steps.get(at_m)
  for i, step in steps {
    invariant every done in steps[..i] {
      is_barred(done, has_pump) or @tariff.serves_step(course, widest, at_m, done)
    }

    if has_pump and step.is_pump() { continue }
    need = @need_before(course, full_credit, step, at_m)
    if need is some(found) { widest = found.or_else(widest) }
  }

  widest
}

// Returns the need for going on by this step, or none if no pressure would do even with a full
// truck.
fn Forecast.need_before(
  self,
  course: Course,
  full_credit: Pressure,
  step: Step,
  at_m: Size,
) -> Need? {
  proved require @is_ready(course, full_credit, at_m, not step.is_pump())
  claim if not is_barred(step, false) { @tariff.serves_step(course, result, at_m, step) } by {
    spec end_m = at_m + step.length_m
    step_is_served(@tariff, course, result, at_m, step, @need(course, end_m, step.is_pump()))
  }

  beyond = try @need(course, at_m + step.length_m, step.is_pump())
  if beyond.least - full_credit > step.passage.ceiling { return none }

  (entry, gain, price) = (step.passage.entry, step.passage.gain, @price(step.item))
  least = max(entry.low, beyond.least - gain.high) + price
  most = min(entry.high, beyond.most - gain.low)
  if max(entry.low, least - full_credit) > most { return none }
  Need { least, most, loss: beyond.loss + step.loss + price }
}

// The pressures that could do at a place, and the least loss that the whole line could end with.
pub data Prospect { window: Span, loss: Pressure }

// Returns none if the place is a dead end.
pub fn Forecast.prospect(self, course: Course, place: Place, stock: Stock) -> Prospect? {
  claim every pressure: Int {
    if @is_for(course)
        and stock.is_of(course.gear)
        and stock.key == place.key
        and place.at_m < course.length_m
        and course.can_finish(place.progress(), pressure) {
      result is some(found)
        and found.window.has(pressure)
        and not exceeds(found.loss, course.goal.loss)
    }
  }

  need = try @need(course, place.at_m, place.has_pump)
  credit = @tariff.credit(course, stock, place.pumps)
  Prospect {
    window: Span { low: need.least - credit, high: need.most },
    loss: place.loss + need.loss - credit,
  }
}
