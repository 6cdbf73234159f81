// Says when a line that has been started can be finished by the course's steps. Any safe line that
// meets the goal is such a way to finish from the source, so a probe that misses no way misses no
// line. Nothing is said of a goal that breaks ties, by strong hose, the changes or the peak.

part of course

import /src/digits { left_worth, worth_bounds }
import /src/gear { boost_falls, nozzle_pressure_rises }
import /src/goal { exceeds, line_loss, pump_count }
import /src/line { Leg, net_boost }
import /src/passage { hose_is_allowed }
import /src/plan { can_lie, can_stand, hose_length, is_owned, is_safe_as_set, is_safe_leg }
import /src/stage { min_intake }
import /src/tally {
  after_hose, after_pump, counts, has_hose, has_pump, hose_place, hoses_laid, key_count, lengths,
  pump_place, pumps_laid, reach,
}

// A Place, less what only serves to count the changes, and with no limit on its numbers.
pub spec data Progress { key: Int, at_m: Int, has_pump: Bool, pumps: Int, loss: Int }

pub spec fn Place.progress(self) -> Progress {
  Progress { key: @key, at_m: @at_m, has_pump: @has_pump, pumps: @pumps, loss: @loss }
}

pub spec fn Progress.after(self, gear: Gear, step: Step) -> Progress {
  Progress {
    key: @key + match step.item {
      :pump(index) => pump_place(gear, index)
      :hose(index) => hose_place(gear, index)
    },
    at_m: @at_m + step.length_m,
    has_pump: step.is_pump(),
    pumps: @pumps + Int(step.is_pump()),
    loss: @loss + step.loss,
  }
}

pub spec fn Progress.can_take(self, gear: Gear, step: Step) -> Bool {
  match step.item {
    :pump(index) => has_pump(gear, @key, index) and not @has_pump
    :hose(index) => has_hose(gear, @key, index) and step.length_m > 0
  }
}

pub spec fn Course.can_finish(self, laid: Progress, pressure: Int) -> Bool {
  decreases (@length_m - laid.at_m, Int(not laid.has_pump), 1)

  not @goal.breaks_ties()
    and laid.pumps >= 0
    and not exceeds(laid.pumps, @goal.pumps)
    and if laid.at_m >= @length_m {
      @nozzle.has(pressure) and not exceeds(laid.loss, @goal.loss)
    } else {
      laid.at_m >= 0
        and @steps.get(laid.at_m) is some(steps)
        and any step in steps { @can_finish_by(laid, pressure, step) }
    }
}

pub spec fn Course.can_finish_by(self, laid: Progress, pressure: Int, step: Step) -> Bool {
  decreases (@length_m - laid.at_m, Int(not laid.has_pump), 0)

  laid.at_m < @length_m and laid.can_take(@gear, step) and any next: Int {
    step.passage.allows(pressure, next) and @can_finish(laid.after(@gear, step), next)
  }
}

spec fn Step.is_of_pump(
  self,
  gear: Gear,
  band: Band,
  peak: Int,
  at_m: Distance,
  index: Size,
) -> Bool {
  index < gear.pumps.size
    and @item == :pump(index)
    and @length_m == 0
    and @loss == -gear.pumps[index].boost(band.low)
    and @passage.entry.low == min_intake(gear.pumps[index], at_m)
    and @passage.entry.high == peak
    and @passage.gain.low == 0
    and @passage.gain.high == gear.pumps[index].boost(band.low)
    and @passage.ceiling == peak
}

spec fn Step.is_of_hose(
  self,
  gear: Gear,
  route: Route,
  band: Band,
  at_m: Distance,
  index: Size,
) -> Bool {
  index < gear.hoses.size
    and @item == :hose(index)
    and @length_m == gear.hoses[index].length_m
    and @loss == gear.hoses[index].friction_per_metre(band.low) * gear.hoses[index].length_m
    and @passage.carries(gear, route, band, gear.hoses[index], at_m)
}

spec fn has_pump_steps(
  steps: [Step],
  gear: Gear,
  band: Band,
  peak: Int,
  at_m: Distance,
  models: Int,
) -> Bool {
  every i in 0..min(models, gear.pumps.size) {
    if gear.pumps[i].count > 0 and band.low <= gear.pumps[i].top_flow() {
      any step in steps { step.is_of_pump(gear, band, peak, at_m, i) }
    }
  }
}

spec fn has_hose_steps(
  steps: [Step],
  gear: Gear,
  route: Route,
  band: Band,
  at_m: Distance,
  kinds: Int,
) -> Bool {
  every i in 0..min(kinds, gear.hoses.size) {
    if gear.hoses[i].count > 0 {
      any step in steps { step.is_of_hose(gear, route, band, at_m, i) }
    }
  }
}

spec fn are_all_steps(
  steps: [Step],
  gear: Gear,
  route: Route,
  band: Band,
  peak: Int,
  at_m: Distance,
) -> Bool {
  opaque

  has_hose_steps(steps, gear, route, band, at_m, gear.hoses.size)
    and if route.spot_at(at_m) is not none {
      has_pump_steps(steps, gear, band, peak, at_m, gear.pumps.size)
    }
}

pub spec fn Course.is_for(self, gear: Gear, route: Route, band: Band, goal: Goal) -> Bool {
  @gear == gear
    and @goal == goal
    and @length_m == route.length()
    and @nozzle.low == route.nozzle.pressure(band.low)
    and @nozzle.high == max_kpa * one_kpa
    and (every key in 0..key_count(gear) {
      if 0 <= reach(gear, key) < route.length() { @steps.has(reach(gear, key)) }
    })
    and every at_m, steps in @steps {
      0 <= at_m < route.length()
        and are_all_steps(steps, gear, route, band, goal.peak else max_kpa * one_kpa, at_m)
    }
}

// The line is safe at a flow in the band, and meets a goal that limits only its pumps and its loss.
pub spec fn is_wanted(
  gear: Gear,
  route: Route,
  band: Band,
  goal: Goal,
  legs: [Leg],
  flow: Flow,
) -> Bool {
  band.low <= flow <= band.high
    and is_safe_as_set(gear, route, legs, flow)
    and not goal.breaks_ties()
    and not exceeds(pump_count(legs), goal.pumps)
    and not exceeds(line_loss(legs, band.low), goal.loss)
}

// The key stands for these legs.
spec fn is_key_of(gear: Gear, key: Int, legs: [Leg]) -> Bool {
  0 <= key < key_count(gear)
    and reach(gear, key) == hose_length(legs)
    and (every i in 0..gear.hoses.size {
      hoses_laid(gear, key, i) <= legs.count(leg => leg.hose == gear.hoses[i])
    })
    and every i in 0..gear.pumps.size {
      pumps_laid(gear, key, i) <= legs.count(leg => leg.pump == gear.pumps[i])
    }
}

// The key once this leg's pump is laid, if it has one, and before its hose is.
spec fn pump_key(gear: Gear, key: Int, leg: Leg) -> Int {
  model = leg.pump else return key
  key + pump_place(gear, gear.pumps.find(model) else 0)
}

// The key once all of this leg is laid.
spec fn leg_key(gear: Gear, key: Int, leg: Leg) -> Int {
  pump_key(gear, key, leg) + hose_place(gear, gear.hoses.find(leg.hose) else 0)
}

proof fn leg_is_in_stock(gear: Gear, legs: [Leg], done: Int, key: Int) {
  require is_owned(gear, legs) and 0 <= done < legs.size and is_key_of(gear, key, legs[..done])

  spec leg = legs[done]
  spec hose = gear.hoses.find(leg.hose) else 0
  claim if leg.pump is some(model) {
    gear.pumps.find(model) is some(pump) and has_pump(gear, key, pump)
  }

  claim gear.hoses.has(leg.hose) and has_hose(gear, pump_key(gear, key, leg), hose)
  claim is_key_of(gear, leg_key(gear, key, leg), legs[..done + 1])

  prove legs[..done].count(other => other.hose == leg.hose)
    < legs.count(other => other.hose == leg.hose)
  if leg.pump is some(model) {
    spec pump = gear.pumps.find(model) else 0
    prove legs[..done].count(other => other.pump == leg.pump)
      < legs.count(other => other.pump == leg.pump)
    after_pump(gear, key, pump)
  }

  after_hose(gear, pump_key(gear, key, leg), hose)
}

proof fn owned_length(gear: Gear, kinds: Size) {
  require kinds <= gear.hoses.size
  claim left_worth(counts(gear), 0, gear.pumps.size, lengths(gear)[..kinds])
    == gear.hoses[..kinds].sum(hose => hose.count * hose.length_m)

  if kinds > 0 { owned_length(gear, kinds - 1) }
}

// A line is no longer than all of the brigade's hoses.
pub proof fn is_within_reach(gear: Gear, legs: [Leg], done: Int, key: Int) {
  require is_owned(gear, legs) and 0 <= done <= legs.size and is_key_of(gear, key, legs[..done])
  claim hose_length(legs) <= gear.hoses.sum(hose => hose.count * hose.length_m)
  decreases legs.size - done

  if done < legs.size {
    leg_is_in_stock(gear, legs, done, key)
    is_within_reach(gear, legs, done + 1, leg_key(gear, key, legs[done]))
  } else {
    owned_length(gear, gear.hoses.size)
    worth_bounds(counts(gear), key, gear.pumps.size, lengths(gear))
  }
}

proof fn goes_on_by_hose(
  course: Course,
  route: Route,
  band: Band,
  flow: Flow,
  laid: Progress,
  head: Int,
  index: Size,
) {
  require course.is_for(course.gear, route, band, course.goal) and band.low <= flow <= band.high
  require 0 <= laid.at_m < route.length() and course.steps.has(laid.at_m)
  require has_hose(course.gear, laid.key, index)

  spec hose = course.gear.hoses[index]
  spec next = Progress {
    ..laid,
    key: laid.key + hose_place(course.gear, index),
    at_m: laid.at_m + hose.length_m,
    has_pump: false,
    loss: laid.loss + hose.friction_per_metre(band.low) * hose.length_m,
  }

  spec after =
    head - hose.friction_per_metre(flow) * hose.length_m - route.climb(laid.at_m + hose.length_m)

  require can_lie(course.gear, route, flow, hose, laid.at_m, head)
  require course.can_finish(next, after)

  claim course.can_finish(laid, head - route.climb(laid.at_m))

  spec steps = course.steps[laid.at_m]
  prove has_hose_steps(steps, course.gear, route, band, laid.at_m, course.gear.hoses.size)
  prove every step in steps {
    if step.is_of_hose(course.gear, route, band, laid.at_m, index) {
      course.can_finish_by(laid, head - route.climb(laid.at_m), step)
    }
  } by {
    if step.is_of_hose(course.gear, route, band, laid.at_m, index) {
      hose_is_allowed(step.passage, course.gear, route, band, hose, laid.at_m, flow, head)
    }
  }
}

proof fn goes_on_by_pump(
  course: Course,
  route: Route,
  band: Band,
  flow: Flow,
  laid: Progress,
  head: Int,
  index: Size,
  added: Int,
) {
  require course.is_for(course.gear, route, band, course.goal) and band.low <= flow <= band.high
  require 0 <= laid.at_m < route.length() and course.steps.has(laid.at_m)
  require has_pump(course.gear, laid.key, index) and not laid.has_pump and laid.pumps >= 0

  spec pump = course.gear.pumps[index]
  spec next = Progress {
    ..laid,
    key: laid.key + pump_place(course.gear, index),
    has_pump: true,
    pumps: laid.pumps + 1,
    loss: laid.loss - pump.boost(band.low),
  }

  spec intake = head - route.climb(laid.at_m)

  require can_stand(route, flow, pump, laid.at_m, head)
  require 0 <= added <= pump.boost(flow) and intake + added <= max_kpa * one_kpa
  require course.can_finish(next, intake + added)

  claim course.can_finish(laid, intake)

  boost_falls(pump, band.low, flow)
  spec steps = course.steps[laid.at_m]
  prove has_pump_steps(
    steps,
    course.gear,
    band,
    max_kpa * one_kpa,
    laid.at_m,
    course.gear.pumps.size,
  )
  prove every step in steps {
    if step.is_of_pump(course.gear, band, max_kpa * one_kpa, laid.at_m, index) {
      course.can_finish_by(laid, intake, step)
    }
  }
}

spec fn progress_of(band: Band, key: Int, legs: [Leg]) -> Progress {
  Progress {
    key,
    at_m: hose_length(legs),
    has_pump: false,
    pumps: pump_count(legs),
    loss: line_loss(legs, band.low),
  }
}

proof fn rest_is_a_way(
  course: Course,
  route: Route,
  band: Band,
  legs: [Leg],
  flow: Flow,
  done: Int,
  key: Int,
) {
  spec gear = course.gear

  require course.is_for(gear, route, band, course.goal)
  require is_wanted(gear, route, band, course.goal, legs, flow)
  require 0 <= done <= legs.size and is_key_of(gear, key, legs[..done])

  spec laid = progress_of(band, key, legs[..done])
  spec head = net_boost(legs[..done], flow)

  require done == 0 or head - route.climb(laid.at_m) <= max_kpa * one_kpa

  claim course.can_finish(laid, head - route.climb(laid.at_m))

  decreases legs.size - done

  if done == legs.size {
    nozzle_pressure_rises(route.nozzle, band.low, flow)
  } else {
    spec leg = legs[done]
    spec outlet = head + leg.boost(flow)
    prove is_safe_leg(gear, route, flow, leg, laid.at_m, head)
    prove hose_length(legs[..done + 1]) == laid.at_m + leg.hose.length_m
    prove net_boost(legs[..done + 1], flow) == outlet - leg.friction(flow)
    leg_is_in_stock(gear, legs, done, key)
    rest_is_a_way(course, route, band, legs, flow, done + 1, leg_key(gear, key, leg))

    spec hose = gear.hoses.find(leg.hose) else 0
    if leg.pump is some(model) {
      spec pumped = Progress {
        ..laid,
        key: pump_key(gear, key, leg),
        has_pump: true,
        pumps: laid.pumps + 1,
        loss: laid.loss - model.boost(band.low),
      }

      goes_on_by_hose(course, route, band, flow, pumped, outlet, hose)
      goes_on_by_pump(
        course,
        route,
        band,
        flow,
        laid,
        head,
        gear.pumps.find(model) else 0,
        leg.boost(flow),
      )
    } else {
      goes_on_by_hose(course, route, band, flow, laid, head, hose)
    }
  }
}

pub proof fn wanted_line_is_a_way(
  course: Course,
  route: Route,
  band: Band,
  legs: [Leg],
  flow: Flow,
) {
  require course.is_for(course.gear, route, band, course.goal)
  require is_wanted(course.gear, route, band, course.goal, legs, flow)
  claim course.can_finish(Place {}.progress(), -route.climb(0))

  rest_is_a_way(course, route, band, legs, flow, 0, 0)
}
