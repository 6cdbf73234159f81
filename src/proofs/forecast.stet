// Why a forecast never rules out a way to finish. A need *serves* a coupling if it has room for the
// pressure and the loss of each way on from there. The nozzle's need serves it, and working back by
// a step keeps that true. If the tariff counts, a need only has to serve the ways from its own
// cell.

part of forecast

import /src/course { Progress }
import /src/goal { exceeds }
import /src/pricing { credit_after_hose, credit_after_pump, credit_bounds }
import /src/tally { after_hose, after_pump, hoses_laid, pumps_left, pumps_left_after }

pub spec fn Tariff.is_for(self, course: Course) -> Bool {
  @prices.are_for(course.gear)
    and @prices.pumps.size == course.gear.pumps.size
    and @fee >= 0
    and (if course.goal.pumps is none { @fee == 0 })
    and if @counted_hose is some(hose) { hose < course.gear.hoses.size }
}

spec fn Tariff.credit_at(self, course: Course, key: Int, pumps: Int) -> Int {
  opaque

  @prices.credit_at(course.gear, key)
    + if course.goal.pumps is some(most) { @fee * (most - pumps) } else { 0 }
}

spec fn Tariff.cell_at(self, course: Course, key: Int, pumps: Int) -> Int {
  opaque

  hose = @counted_hose else return 0
  count = course.gear.hoses.get(hose)?.count else 0
  left = pumps_left(course.gear, key)
  allowed = if course.goal.pumps is some(most) { min(left, most - pumps) } else { left }
  allowed * (count + 1) + count - hoses_laid(course.gear, key, hose)
}

spec fn Tariff.price_of(self, item: Item) -> Int {
  match item {
    :pump(index) => (@prices.pumps.get(index) else 0) + @fee
    :hose(index) => @prices.hoses.get(index) else 0
  }
}

proof fn step_spends_credit(tariff: Tariff, course: Course, laid: Progress, step: Step) {
  require tariff.is_for(course) and laid.can_take(course.gear, step)

  spec next = laid.after(course.gear, step)
  claim tariff.credit_at(course, next.key, next.pumps)
    == tariff.credit_at(course, laid.key, laid.pumps) - tariff.price_of(step.item)

  match step.item {
    :pump(index) => credit_after_pump(tariff.prices, course.gear, laid.key, index)
    :hose(index) => credit_after_hose(tariff.prices, course.gear, laid.key, index)
  }
}

proof fn step_moves_cell(tariff: Tariff, course: Course, laid: Progress, step: Step, cell: Size) {
  spec next = laid.after(course.gear, step)

  require tariff.is_for(course) and laid.can_take(course.gear, step)
  require cell == tariff.cell_at(course, laid.key, laid.pumps)
  require not exceeds(next.pumps, course.goal.pumps)

  claim tariff.cell_after(course, cell, step.item) is some(after)
    and after == tariff.cell_at(course, next.key, next.pumps)

  match step.item {
    :pump(index) => {
      after_pump(course.gear, laid.key, index)
      pumps_left_after(course.gear, laid.key, index, next.key)
    }
    :hose(index) => {
      after_hose(course.gear, laid.key, index)
      pumps_left_after(course.gear, laid.key, course.gear.pumps.size + index, next.key)
    }
  }
}

spec fn Tariff.admits(self, course: Course, need: Need?, laid: Progress, pressure: Int) -> Bool {
  spec credit = @credit_at(course, laid.key, laid.pumps)
  need is some(found)
    and found.least - credit <= pressure <= found.most
    and not exceeds(laid.loss + found.loss - credit, course.goal.loss)
}

spec fn Tariff.serves(
  self,
  course: Course,
  need: Need?,
  at_m: Int,
  has_pump: Bool,
  cell: Int,
) -> Bool {
  opaque

  every laid: Progress, pressure: Int {
    if laid.at_m == at_m
        and laid.has_pump == has_pump
        and @cell_at(course, laid.key, laid.pumps) == cell
        and course.can_finish(laid, pressure) {
      @admits(course, need, laid, pressure)
    }
  }
}

// The same for the ways that start with this step.
spec fn Tariff.serves_step(
  self,
  course: Course,
  need: Need?,
  at_m: Int,
  step: Step,
  cell: Int,
) -> Bool {
  opaque

  every laid: Progress, pressure: Int {
    if laid.at_m == at_m
        and laid.pumps >= 0
        and @cell_at(course, laid.key, laid.pumps) == cell
        and course.can_finish_by(laid, pressure, step) {
      @admits(course, need, laid, pressure)
    }
  }
}

// Each cell of a coupling is served.
spec fn Forecast.are_served(
  self,
  course: Course,
  needs: [Need?],
  at_m: Int,
  has_pump: Bool,
) -> Bool {
  every cell in 0..@at_nozzle.size {
    @tariff.serves(course, need_in(needs, cell), at_m, has_pump, cell)
  }
}

// The needs from this distance on are done.
spec fn Forecast.is_sound_from(self, course: Course, from_m: Int) -> Bool {
  (every need in @at_nozzle { is_nozzles(need, course) })
    and every at_m in from_m..course.length_m, has_pump: Bool {
      @are_served(course, @needs.get((at_m, has_pump)) else [], at_m, has_pump)
    }
}

// All that the need at this coupling depends on is done. The one after a pump comes first.
spec fn Forecast.is_ready(
  self,
  course: Course,
  full_credit: Int,
  at_m: Size,
  has_pump: Bool,
) -> Bool {
  @tariff.is_for(course)
    and full_credit == @tariff.credit_at(course, 0, 0)
    and at_m < course.length_m
    and @is_sound_from(course, at_m + 1)
    and (has_pump or @are_served(course, @needs.get((at_m, true)) else [], at_m, true))
}

pub spec fn Forecast.is_for(self, course: Course) -> Bool {
  opaque

  @tariff.is_for(course) and @is_sound_from(course, 0)
}

// `need` is what `need_before` makes of `beyond`.
spec fn Tariff.is_before(self, course: Course, need: Need?, step: Step, beyond: Need?) -> Bool {
  next = beyond else return true
  (entry, gain, price) = (step.passage.entry, step.passage.gain, @price_of(step.item))
  least = max(entry.low, next.least - gain.high) + price
  most = min(entry.high, next.most - gain.low)
  full_credit = @credit_at(course, 0, 0)
  next.least - full_credit > step.passage.ceiling
    or max(entry.low, least - full_credit) > most
    or (need is some(found)
      and found.least == least
      and found.most == most
      and found.loss == next.loss + step.loss + price)
}

proof fn step_is_served(
  tariff: Tariff,
  course: Course,
  need: Need?,
  at_m: Int,
  step: Step,
  cell: Size,
  beyond: Need?,
) {
  require tariff.is_for(course) and tariff.is_before(course, need, step, beyond)
  require if tariff.cell_after(course, cell, step.item) is some(after) {
    tariff.serves(course, beyond, at_m + step.length_m, step.is_pump(), after)
  }

  claim tariff.serves_step(course, need, at_m, step, cell) by {
    prove every laid: Progress, pressure: Int, next: Int {
      if laid.at_m == at_m
          and laid.pumps >= 0
          and tariff.cell_at(course, laid.key, laid.pumps) == cell
          and laid.can_take(course.gear, step)
          and step.passage.allows(pressure, next)
          and course.can_finish(laid.after(course.gear, step), next) {
        tariff.admits(course, need, laid, pressure)
      }
    } by {
      spec after = laid.after(course.gear, step)
      if laid.at_m == at_m
          and laid.pumps >= 0
          and tariff.cell_at(course, laid.key, laid.pumps) == cell
          and laid.can_take(course.gear, step)
          and course.can_finish(after, next) {
        step_spends_credit(tariff, course, laid, step)
        step_moves_cell(tariff, course, laid, step, cell)
      }
    }
  }
}

// The step can't be taken at this coupling, so it needs no room.
spec fn is_barred(step: Step, has_pump: Bool) -> Bool {
  if step.is_pump() { has_pump } else { step.length_m == 0 }
}

proof fn coupling_is_served(
  forecast: Forecast,
  course: Course,
  needs: [Need?],
  at_m: Int,
  has_pump: Bool,
) {
  spec cells = forecast.at_nozzle.size

  require at_m < course.length_m
  require if course.steps.get(at_m) is some(steps) {
    every step in steps, cell in 0..cells {
      is_barred(step, has_pump)
        or forecast.tariff.serves_step(course, need_in(needs, cell), at_m, step, cell)
    }
  }

  claim forecast.are_served(course, needs, at_m, has_pump)
}

proof fn beyond_is_served(
  forecast: Forecast,
  course: Course,
  full_credit: Int,
  at_m: Size,
  has_pump: Bool,
  step: Step,
) {
  require forecast.is_ready(course, full_credit, at_m, has_pump)

  spec end_m = at_m + step.length_m
  spec needs = if end_m < course.length_m {
    forecast.needs.get((end_m, step.is_pump())) else []
  } else {
    forecast.at_nozzle
  }

  claim is_barred(step, has_pump) or forecast.are_served(course, needs, end_m, step.is_pump())

  if end_m >= course.length_m {
    prove every cell in 0..needs.size {
      forecast.tariff.serves(course, needs[cell], end_m, step.is_pump(), cell)
    } by {
      nozzle_is_served(forecast.tariff, course, needs[cell], end_m, step.is_pump(), cell)
    }
  }
}

spec fn is_nozzles(need: Need?, course: Course) -> Bool {
  need is some(last)
    and last.least == course.nozzle.low
    and last.most == course.nozzle.high
    and last.loss == 0
}

proof fn nozzle_is_served(
  tariff: Tariff,
  course: Course,
  need: Need?,
  at_m: Int,
  has_pump: Bool,
  cell: Int,
) {
  require tariff.is_for(course) and is_nozzles(need, course) and at_m >= course.length_m
  claim tariff.serves(course, need, at_m, has_pump, cell)
}
