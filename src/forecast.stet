// Tells a probe, at each place, what the rest of the route would take at the very least.
//
// Like the Outlook, it works back from the nozzle as if the truck never ran out, and makes up for
// that with prices. Any prices give a sound bound, so a probe consults several forecasts.
//
// Prices can't tell that a rating keeps a pump from adding all that it could, or that the last few
// lengths of some hose have nowhere to go. So a forecast may count the pumps and one kind of hose
// too, with a cell at each coupling for each number of them that could be left. That takes hundreds
// of times as long.

part proofs/forecast

import ./band { Band }
import ./course { Course, Place, Step }
import ./passage { Span }
import ./pricing { Prices, raising_prices }
import ./stock { Item, Stock }
import ./units { Pressure }

// The fee is a further price on a pump of any model, if the goal only allows so many.
pub type Tariff { prices: Prices, fee: Pressure = 0, counted_hose: Size? = none }

// Returns the price of all that's left, once this many pumps have been laid.
fn Tariff.credit(self, course: Course, stock: Stock, pumps: Int) -> Pressure {
  claim if @is_for(course) and stock.is_of(course.gear) {
    result == @credit_at(course, stock.key, pumps)
  }

  @prices.credit(stock) + if course.goal.pumps is some(most) { @fee * (most - pumps) } else { 0 }
}

// A tariff that counts has a table of cells, with a row for each number of pumps that may still be
// laid, and a column for each number of the counted hose that's left. Both start at 0, and the
// cells are numbered row by row. A tariff that counts nothing has only cell 0.
fn cells_per_row(course: Course, counted_hose: Size) -> Int {
  course.gear.hoses[counted_hose].count + 1
}

// Returns the cell for what's left, once this many pumps have been laid.
fn Tariff.cell(self, course: Course, stock: Stock, pumps: Int) -> Size {
  claim if @is_for(course) and stock.is_of(course.gear) {
    result == @cell_at(course, stock.key, pumps)
  }

  hose = @counted_hose else return 0
  left = stock.pumps_left()
  allowed = if course.goal.pumps is some(most) { min(left, most - pumps) } else { left }
  allowed * cells_per_row(course, hose) + stock.hoses[hose].left
}

// Returns the cell that's left after the item is laid, or none if there's no more of it. A pump
// goes back a row, and the counted hose goes back a column.
fn Tariff.cell_after(self, course: Course, cell: Size, item: Item) -> Size? {
  hose = @counted_hose else return cell
  row_size = cells_per_row(course, hose)
  match item {
    :pump(_) => Size.of(cell - row_size)
    :hose(index) if index != hose => cell
    :hose(_) => if cell % row_size == 0 { none } else { cell - 1 }
  }
}

// Returns how many needs a forecast by this tariff has to work out.
pub fn Tariff.size(self, course: Course, full: Stock) -> Int {
  2 * course.steps.size * (@cell(course, full, 0) + 1)
}

// The pressures that could do at some point, and the least loss from there to the nozzle. `least`
// and `loss` include the price of the gear that it takes.
data Need { least: Pressure, most: Pressure, loss: Pressure }

// Returns the need of a line that may go on in either way.
fn Need.or_else(self, other: Need?) -> Need {
  that = other else return self
  Need { least: min(@least, that.least), most: max(@most, that.most), loss: min(@loss, that.loss) }
}

pub type Forecast {
  tariff: Tariff,
  at_nozzle: List<Need?>,  // for each cell
  // By distance, and whether there's a pump there already. One that's missing is a dead end.
  needs: Map<(Int, Bool), List<Need?>> = Map(),
}

// Returns the tariffs that count nothing.
pub fn plain_tariffs(course: Course, band: Band) -> List<Tariff> {
  claim every tariff in result { tariff.is_for(course) }

  var found = List<Tariff>()
  for usual in raising_prices(course.gear, band) {
    // A pump that's past the end of its curve earns no credit. With the fee, no other pump adds
    // more than it costs.
    var prices = copy usual, fee = 0
    for i, pump in course.gear.pumps {
      if pump.top_flow() < band.low {
        prices.pumps[i] = 0
      } else {
        fee = max(fee, pump.boost(band.low) - prices.pumps[i])
      }
    }

    found.push_unique(Tariff { prices })
    if course.goal.pumps is not none { found.push_unique(Tariff { prices, fee }) }
  }

  found
}

// Plain prices charge each pump for what it adds over some base pump, which is then free, or else
// for all that it adds. A pump that's of no use at this flow is free either way.
fn Tariff.charges_every_pump(self) -> Bool {
  not @prices.pumps.is_empty() and @prices.pumps.all(price => price > 0)
}

// Returns a tariff that counts each kind of hose, for each of the plain prices. What's counted
// needs no price. So that hose is free, there's no fee, and prices that charge every pump are left
// out.
pub fn counting_tariffs(course: Course, plain: [Tariff]) -> List<Tariff> {
  proved require every tariff in plain { tariff.is_for(course) }
  claim every tariff in result { tariff.is_for(course) }

  var found = List<Tariff>()
  for tariff in plain {
    if tariff.charges_every_pump() { continue }
    for hose in 0..course.gear.hoses.size {
      var prices = copy tariff.prices
      prices.hoses[hose] = 0
      found.push_unique(Tariff { prices, counted_hose: hose })
    }
  }

  found
}

// Takes the stock before anything is laid.
pub fn Forecast.new(course: Course, tariff: Tariff, full: Stock) -> Forecast {
  proved require tariff.is_for(course) and full.is_of(course.gear) and full.key == 0
  claim result.is_for(course)

  last = Need { least: course.nozzle.low, most: course.nozzle.high, loss: 0 }
  var forecast = Forecast { tariff, at_nozzle: List.filled(tariff.cell(course, full, 0) + 1, last) }
  credit = tariff.credit(course, full, 0)
  for at_m in reverse 0..course.length_m {
    invariant forecast.tariff == tariff and forecast.is_sound_from(course, at_m)
    invariant every (done, _), _ in forecast.needs { done >= at_m }

    if take forecast.widest_needs(course, credit, at_m, true) is some(needs) {
      forecast.needs[(at_m, true)] = needs
    }

    if take forecast.widest_needs(course, credit, at_m, false) is some(needs) {
      forecast.needs[(at_m, false)] = needs
    }
  }

  forecast
}

pub fn Forecast.price(self, item: Item) -> Pressure {
  claim result == @tariff.price_of(item)

  match item {
    :pump(index) => @tariff.prices.pumps[index] + @tariff.fee
    :hose(index) => @tariff.prices.hoses[index]
  }
}

fn need_in(needs: [Need?], cell: Int) -> Need? { try needs.get(cell) }

fn Forecast.needs_at(self, course: Course, at_m: Size, has_pump: Bool) -> [Need?] {
  from self

  if at_m < course.length_m { @needs.get((at_m, has_pump)) else [] } else { @at_nozzle }
}

// Returns each cell's need for going on by any step, or none if there's no coupling here.
fn Forecast.widest_needs(
  self,
  course: Course,
  full_credit: Pressure,
  at_m: Size,
  has_pump: Bool,
) -> List<Need?>? {
  proved require @is_ready(course, full_credit, at_m, has_pump)
  claim @are_served(course, result else [], at_m, has_pump) by {
    coupling_is_served(self, course, result else [], at_m, has_pump)
  }

  steps = try course.steps.get(at_m)
  var widest: List<Need?> = List.filled(@at_nozzle.size, none)
  for i, step in steps {
    if has_pump and step.is_pump() { continue }
    beyond = @needs_at(course, at_m + step.length_m, step.is_pump())
    proof beyond_is_served(self, course, full_credit, at_m, has_pump, step)
    for cell in 0..widest.size {
      // Each cell has room for the earlier steps, and those before this one for this step too.
      invariant every done in steps[..i], other in 0..widest.size {
        is_barred(done, has_pump) or @tariff.serves_step(course, widest[other], at_m, done, other)
      }

      invariant every other in 0..cell {
        is_barred(step, has_pump) or @tariff.serves_step(course, widest[other], at_m, step, other)
      }

      need = @need_before(course, full_credit, step, at_m, beyond, cell)
      if need is some(found) { widest[cell] = found.or_else(widest[cell]) }
    }
  }

  widest
}

// Returns the need for going on by this step, or none if no pressure would do even with a full
// truck.
fn Forecast.need_before(
  self,
  course: Course,
  full_credit: Pressure,
  step: Step,
  at_m: Size,
  needs: [Need?],
  cell: Size,
) -> Need? {
  proved require @is_ready(course, full_credit, at_m, not step.is_pump()) and cell < @at_nozzle.size
  proved require is_barred(step, false)
    or @are_served(course, needs, at_m + step.length_m, step.is_pump())
  claim if not is_barred(step, false) { @tariff.serves_step(course, result, at_m, step, cell) } by {
    spec beyond = need_in(needs, @tariff.cell_after(course, cell, step.item) else -1)
    step_is_served(@tariff, course, result, at_m, step, cell, beyond)
  }

  beyond = try need_in(needs, try @tariff.cell_after(course, cell, step.item))
  if beyond.least - full_credit > step.passage.ceiling { return none }

  (entry, gain, price) = (step.passage.entry, step.passage.gain, @price(step.item))
  least = max(entry.low, beyond.least - gain.high) + price
  most = min(entry.high, beyond.most - gain.low)
  if max(entry.low, least - full_credit) > most { return none }
  Need { least, most, loss: beyond.loss + step.loss + price }
}

// The pressures that could do at a place, and the least loss that the whole line could end with.
pub data Prospect { window: Span, loss: Pressure }

// Returns none if the place is a dead end.
pub fn Forecast.prospect(self, course: Course, place: Place, stock: Stock) -> Prospect? {
  claim every pressure: Int {
    if @is_for(course)
        and stock.is_of(course.gear)
        and stock.key == place.key
        and place.at_m < course.length_m
        and course.can_finish(place.progress(), pressure) {
      result is some(found)
        and found.window.has(pressure)
        and not exceeds(found.loss, course.goal.loss)
    }
  }

  cell = @tariff.cell(course, stock, place.pumps)
  if cell >= @at_nozzle.size { panic("no stock has more than a full one") }
  need = try need_in(@needs_at(course, place.at_m, place.has_pump), cell)
  credit = @tariff.credit(course, stock, place.pumps)
  Prospect {
    window: Span { low: need.least - credit, high: need.most },
    loss: place.loss + need.loss - credit,
  }
}
