// Raises the settings for a working flow to the marks on the pumps' gauges.

part proofs/gauge

import ./goal { line_loss, pump_count }
import ./line { Leg, net_boost }
import ./plan { Plan, hose_length, is_safe_as_set }
import ./units { Pressure, one_kpa, whole_kpa }

pub type MarkStep = Int where 1 <= it <= 100

// A gauge that has a mark at each multiple of `step_kpa`.
pub data Gauge { step_kpa: MarkStep }

pub Gauge is Shown {
  fn text(self) -> Text { "{@step_kpa}" }
}

pub Gauge is FromText {
  misfit = "must be a whole number of kPa from 1 to 100"

  fn read(text: Str) -> Gauge? {
    Gauge { step_kpa: try MarkStep.of(try text.parse_digits(10)) }
  }
}

// This goes by the figure that the card prints.
pub fn Gauge.is_between_marks(self, setting: Pressure) -> Bool {
  whole_kpa(setting) % @step_kpa != 0
}

// How far this pressure is below the next mark, which is 0 if it's on one.
spec fn Gauge.shortfall(self, pressure: Int) -> Int {
  opaque

  claim 0 <= result < @step_kpa * one_kpa and (pressure + result) % (@step_kpa * one_kpa) == 0

  (-pressure).floor_mod(@step_kpa * one_kpa)
}

fn Gauge.rise_to_mark(self, pressure: Pressure) -> Pressure {
  claim result == @shortfall(pressure)

  pressure.round_up(@step_kpa * one_kpa) - pressure
}

// The hoses from the pump at `start` to the next one can stand this much more pressure, and the
// next one can keep its setting by adding that much less. It always can in a plan with the fewest
// pumps, or the line would have done without it.
spec fn has_room(plan: Plan, start: Int, extra: Int) -> Bool {
  every i, stage in plan.stages {
    if start <= i and every j, leg in plan.legs {
      if start < j < i { leg.pump is none }
    } {
      if i > start and stage.leg.pump is not none {
        extra <= stage.leg.boost(plan.flow)
      } else {
        stage.highest.pressure + extra <= stage.leg.hose.rating_kpa * one_kpa
      }
    }
  }
}

// What more pressure from a pump meets first: a hose that it would put over its rating, the leg
// with the next pump, or the nozzle.
type Obstacle = weak_hose | pump(Size) | nozzle

fn first_obstacle(plan: Plan, start: Size, extra: Pressure) -> Obstacle {
  claim match result {
    :weak_hose => not has_room(plan, start, extra)
    :pump(i) => i < plan.legs.size
      and has_room(plan, start, extra) == (extra <= plan.legs[i].boost(plan.flow))
    :nozzle => has_room(plan, start, extra)
  }

  for i in start..plan.stages.size {
    stage = plan.stages[i]
    if i > start and stage.leg.pump is not none { return :pump(i) }
    if stage.highest.pressure + extra > stage.leg.hose.rating_kpa * one_kpa { return :weak_hose }
  }

  :nozzle
}

fn can_take(plan: Plan, start: Size, extra: Pressure) -> Bool {
  claim result == has_room(plan, start, extra)

  match first_obstacle(plan, start, extra) {
    :weak_hose => false
    :pump(i) => extra <= plan.legs[i].boost(plan.flow)
    :nozzle => true
  }
}

// Returns the next mark for the pump at `start`, if that would put a hose before the next pump over
// its rating.
pub fn bursting_mark(plan: Plan, gauge: Gauge, start: Size) -> Pressure? {
  setting = plan.stages[start].outlet
  rise = gauge.rise_to_mark(setting)
  if first_obstacle(plan, start, rise) is :weak_hose { setting + rise } else { none }
}

// The same pumps and hoses in the same places, however they're set.
spec fn is_same_line(a: [Leg], b: [Leg]) -> Bool {
  a.size == b.size and every i, leg in a { leg.pump == b[i].pump and leg.hose == b[i].hose }
}

proof fn same_couplings(a: [Leg], b: [Leg], count: Size) {
  require is_same_line(a, b) and count <= a.size
  claim hose_length(a[..count]) == hose_length(b[..count])

  if count > 0 { same_couplings(a, b, count - 1) }
}

// How much more pressure the first `count` of these legs leave than the plan's do.
spec fn gain(plan: Plan, legs: [Leg], count: Int) -> Int {
  if not (0 <= count <= min(legs.size, plan.legs.size)) { return 0 }
  net_boost(legs[..count], plan.flow) - net_boost(plan.legs[..count], plan.flow)
}

// What a stage's outlet should gain, if its intake has gained `extra`.
spec fn due_gain(plan: Plan, gauge: Gauge, i: Int, extra: Int) -> Int {
  stage = plan.stages.get(i) else return 0
  if stage.leg.pump is none { return extra }
  rise = gauge.shortfall(stage.outlet)
  if rise <= stage.leg.throttle + extra and has_room(plan, i, rise) { rise } else { 0 }
}

spec fn are_raised(plan: Plan, gauge: Gauge, legs: [Leg]) -> Bool {
  is_same_line(legs, plan.legs)
    and (every i in 0..=legs.size { gain(plan, legs, i) >= 0 })
    and every i in 0..legs.size {
      gain(plan, legs, i + 1) == due_gain(plan, gauge, i, gain(plan, legs, i))
    }
}

fn raised_legs(plan: Plan, gauge: Gauge) -> List<Leg> {
  claim are_raised(plan, gauge, result)

  // So the check never refuses them, and a gauge never costs a route its card.
  claim is_safe_as_set(plan.gear, plan.route, result, plan.flow)

  // `extra` is how much more pressure the hose has here than it had in the plan.
  var legs = List<Leg>(), extra = 0
  for i, stage in plan.stages {
    invariant is_same_line(legs, plan.legs[..i]) and extra == gain(plan, legs, i)
    invariant every j in 0..=i { gain(plan, legs, j) >= 0 }
    invariant every j in 0..i {
      gain(plan, legs, j + 1) == due_gain(plan, gauge, j, gain(plan, legs, j))
    }

    var leg = stage.leg
    if leg.pump is not none {
      spare = leg.throttle + extra
      rise = gauge.rise_to_mark(stage.outlet)
      extra = if rise <= spare and can_take(plan, i, rise) { rise } else { 0 }
      leg.throttle = spare - extra
    }

    spec before = legs
    legs.push(leg)
    prove every j in 0..=i { gain(plan, legs, j) == gain(plan, before, j) } by {
      prove legs[..j] == before[..j]
    }

    prove gain(plan, legs, i + 1) == extra
    prove extra == due_gain(plan, gauge, i, gain(plan, before, i))
  }

  proof stays_safe(plan, gauge, legs)
  legs
}

// Working from the source, raises each pump to its next mark. One that can't reach it, or that
// would put a hose over its rating there, keeps its setting.
pub fn raise_to_marks(plan: Plan, gauge: Gauge) -> Plan {
  claim result.is_set_for(plan.gear, plan.route, plan.flow) and is_same_line(result.legs, plan.legs)
  claim pump_count(result.legs) == pump_count(plan.legs)
  claim line_loss(result.legs, plan.flow) == line_loss(plan.legs, plan.flow)
  claim every hose in plan.gear.hoses {
    result.legs.count(leg => leg.hose == hose) == plan.legs.count(leg => leg.hose == hose)
  }

  // No setting is lowered, and no intake has less than it had.
  claim every i, stage in plan.stages {
    result.stages[i].outlet >= stage.outlet and result.stages[i].intake >= stage.intake
  }

  claim every i, stage in plan.stages {
    if stage.leg.pump is some(pump) {
      mark = stage.outlet + gauge.shortfall(stage.outlet)
      result.stages[i].outlet
        == if mark <= result.stages[i].intake + pump.boost(plan.flow)
            and has_room(plan, i, mark - stage.outlet) {
              mark
            } else {
              stage.outlet
            }
    }
  }

  raised = Plan.at_flow(plan.gear, plan.route, raised_legs(plan, gauge), plan.flow) catch _ {
    panic("a pump is only raised if the line stays safe")
  }

  prove every i, stage in plan.stages {
    raised.stages[i].intake == stage.intake + gain(plan, raised.legs, i)
      and raised.stages[i].outlet == stage.outlet + gain(plan, raised.legs, i + 1)
  } by {
    same_couplings(raised.legs, plan.legs, i)
  }

  raised
}
