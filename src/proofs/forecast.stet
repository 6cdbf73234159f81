// Why a forecast never rules out a way to finish. A need *serves* a coupling if it has room for the
// pressure and the loss of each way on from there. The nozzle's need serves it, and working back by
// a step keeps that true.

part of forecast

import /src/course { Progress }
import /src/goal { exceeds }
import /src/pricing { credit_after_hose, credit_after_pump, credit_bounds }

spec fn Tariff.is_for(self, course: Course) -> Bool {
  @prices.are_for(course.gear)
    and @prices.pumps.size == course.gear.pumps.size
    and @fee >= 0
    and if course.goal.pumps is none { @fee == 0 }
}

spec fn Tariff.credit_at(self, course: Course, key: Int, pumps: Int) -> Int {
  opaque

  @prices.credit_at(course.gear, key)
    + if course.goal.pumps is some(most) { @fee * (most - pumps) } else { 0 }
}

spec fn Tariff.price_of(self, item: Item) -> Int {
  match item {
    :pump(index) => (@prices.pumps.get(index) else 0) + @fee
    :hose(index) => @prices.hoses.get(index) else 0
  }
}

proof fn step_spends_credit(tariff: Tariff, course: Course, laid: Progress, step: Step) {
  require tariff.is_for(course) and laid.can_take(course.gear, step)

  spec next = laid.after(course.gear, step)
  claim tariff.credit_at(course, next.key, next.pumps)
    == tariff.credit_at(course, laid.key, laid.pumps) - tariff.price_of(step.item)

  match step.item {
    :pump(index) => credit_after_pump(tariff.prices, course.gear, laid.key, index)
    :hose(index) => credit_after_hose(tariff.prices, course.gear, laid.key, index)
  }
}

spec fn Tariff.admits(self, course: Course, need: Need?, laid: Progress, pressure: Int) -> Bool {
  spec credit = @credit_at(course, laid.key, laid.pumps)
  need is some(found)
    and found.least - credit <= pressure <= found.most
    and not exceeds(laid.loss + found.loss - credit, course.goal.loss)
}

spec fn Tariff.serves(self, course: Course, need: Need?, at_m: Int, has_pump: Bool) -> Bool {
  opaque

  every laid: Progress, pressure: Int {
    if laid.at_m == at_m and laid.has_pump == has_pump and course.can_finish(laid, pressure) {
      @admits(course, need, laid, pressure)
    }
  }
}

// The same for the ways that start with this step.
spec fn Tariff.serves_step(self, course: Course, need: Need?, at_m: Int, step: Step) -> Bool {
  opaque

  every laid: Progress, pressure: Int {
    if laid.at_m == at_m and laid.pumps >= 0 and course.can_finish_by(laid, pressure, step) {
      @admits(course, need, laid, pressure)
    }
  }
}

// The needs from this distance on are done.
spec fn Forecast.is_sound_from(self, course: Course, from_m: Int) -> Bool {
  every at_m in from_m..course.length_m, has_pump: Bool {
    @tariff.serves(course, @needs.get((at_m, has_pump)), at_m, has_pump)
  }
}

// All that the need at this coupling depends on is done. The one after a pump comes first.
spec fn Forecast.is_ready(
  self,
  course: Course,
  full_credit: Int,
  at_m: Size,
  has_pump: Bool,
) -> Bool {
  @tariff.is_for(course)
    and full_credit == @tariff.credit_at(course, 0, 0)
    and at_m < course.length_m
    and @is_sound_from(course, at_m + 1)
    and (has_pump or @tariff.serves(course, @needs.get((at_m, true)), at_m, true))
}

pub spec fn Forecast.is_for(self, course: Course) -> Bool {
  opaque

  @tariff.is_for(course) and @is_sound_from(course, 0)
}

// `need` is what `need_before` makes of `beyond`.
spec fn Tariff.is_before(self, course: Course, need: Need?, step: Step, beyond: Need?) -> Bool {
  next = beyond else return true
  (entry, gain, price) = (step.passage.entry, step.passage.gain, @price_of(step.item))
  least = max(entry.low, next.least - gain.high) + price
  most = min(entry.high, next.most - gain.low)
  full_credit = @credit_at(course, 0, 0)
  next.least - full_credit > step.passage.ceiling
    or max(entry.low, least - full_credit) > most
    or (need is some(found)
      and found.least == least
      and found.most == most
      and found.loss == next.loss + step.loss + price)
}

proof fn step_is_served(
  tariff: Tariff,
  course: Course,
  need: Need?,
  at_m: Int,
  step: Step,
  beyond: Need?,
) {
  require tariff.is_for(course) and tariff.is_before(course, need, step, beyond)
  require tariff.serves(course, beyond, at_m + step.length_m, step.is_pump())
  claim tariff.serves_step(course, need, at_m, step) by {
    prove every laid: Progress, pressure: Int, next: Int {
      if laid.at_m == at_m
          and laid.pumps >= 0
          and laid.can_take(course.gear, step)
          and step.passage.allows(pressure, next)
          and course.can_finish(laid.after(course.gear, step), next) {
        tariff.admits(course, need, laid, pressure)
      }
    } by {
      spec after = laid.after(course.gear, step)
      if laid.at_m == at_m
          and laid.pumps >= 0
          and laid.can_take(course.gear, step)
          and course.can_finish(after, next) {
        step_spends_credit(tariff, course, laid, step)
      }
    }
  }
}

// The step can't be taken at this coupling, so it needs no room.
spec fn is_barred(step: Step, has_pump: Bool) -> Bool {
  if step.is_pump() { has_pump } else { step.length_m == 0 }
}

proof fn coupling_is_served(
  tariff: Tariff,
  course: Course,
  need: Need?,
  at_m: Int,
  has_pump: Bool,
) {
  require at_m < course.length_m
  require if course.steps.get(at_m) is some(steps) {
    every step in steps {
      is_barred(step, has_pump) or tariff.serves_step(course, need, at_m, step)
    }
  }

  claim tariff.serves(course, need, at_m, has_pump)
}
