// An early choice can doom millions of lines that start with it. So a probe works in turns, which
// each start from the source with all that's been learned, and try the steps in two different
// orders. Between turns, it spends about as long again on forecasts that are slower but sharper.
// Most probes need only one turn.

import ./course { Course, Place }
import ./forecast { Forecast, Tariff }
import ./goal { is_over }
import ./passage { Span }
import ./patience { Patience }
import ./stock { Stock }

pub type Turn {
  patience: Patience,
  // it tries the steps in the order that saves the best gear
  pub readonly is_thrifty: Bool = false,
  dead_ends: List<(Place, Span)> = [],  // each with the span that it was reached with
}

pub fn Turn.first(patience: Patience) -> Turn { Turn { patience } }

pub fn Turn.record(edit self, place: Place, span: Span) { @dead_ends.push((place, span)) }

pub fn Turn.is_spent(self) -> Bool { @dead_ends.size >= @patience }

pub fn Turn.start_next(edit self) {
  @dead_ends.clear()
  @is_thrifty = not @is_thrifty
}

// Each forecast slows every step, so it has to foresee a twentieth of the last turn's dead ends.
fn is_worth_asking(forecast: Forecast, course: Course, full: Stock, turn: Turn) -> Bool {
  var stock = copy full
  foreseen = turn.dead_ends.count(((place, span)) => {
    stock.restore(place.key)
    prospect = forecast.prospect(course, place, stock) else return true
    is_over(prospect.loss, course.goal.loss) or span.outside(prospect.window) is not none
  })

  20 * foreseen >= turn.dead_ends.size
}

// A dead end takes about as long as this many of a forecast's needs.
const needs_per_dead_end = 40

// The sharper forecasts that a probe hasn't made yet, and the time that its turns have earned.
pub data Budget {
  untried: List<Tariff>,  // the last is tried first
  allowance: Int = 0,     // how many needs it may work out
}

// Adds the time that the turn took, and makes each forecast that it can then afford. Returns those
// that are worth asking. Takes the stock before anything is laid.
pub fn Budget.spend(edit self, course: Course, full: Stock, turn: Turn) -> List<Forecast> {
  proved require full.is_of(course.gear) and full.key == 0
  proved require every tariff in @untried { tariff.is_for(course) }
  claim every tariff in @untried { tariff.is_for(course) }
  claim every forecast in result { forecast.is_for(course) }

  var found = List<Forecast>()
  @allowance += turn.dead_ends.size * needs_per_dead_end
  while @untried.last() is some(tariff) and tariff.size(course, full) <= @allowance {
    @allowance -= tariff.size(course, full)
    forecast = Forecast(course, tariff, full)
    _ = @untried.pop()
    if is_worth_asking(forecast, course, full, turn) { found.push(forecast) }
  }

  found
}
