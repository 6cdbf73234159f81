// Raises the settings for a working flow to the marks on the pumps' gauges.

import ./plan { Plan }
import ./units { Pressure, one_kpa }

pub type MarkStep = Int where 1 <= it <= 100

// A gauge that has a mark at each multiple of `step_kpa`.
pub data Gauge { step_kpa: MarkStep }

pub Gauge is Shown {
  fn text(self) -> Text { "{@step_kpa}" }
}

pub Gauge is FromText {
  misfit = "must be a whole number of kPa from 1 to 100"

  fn read(text: Str) -> Gauge? {
    Gauge { step_kpa: try MarkStep.of(try text.parse_digits(10)) }
  }
}

pub fn Gauge.has_mark(self, kpa: Int) -> Bool { kpa % @step_kpa == 0 }

// Returns the first mark that isn't below this pressure.
fn Gauge.next_mark(self, pressure: Pressure) -> Pressure { pressure.round_up(@step_kpa * one_kpa) }

// The hoses from the pump at `start` to the next one can stand this much more pressure, and the
// next one can keep its setting by adding that much less. It always can in a plan with the fewest
// pumps, or the line would have done without it.
fn can_take(plan: Plan, start: Size, extra: Pressure) -> Bool {
  for i in start..plan.stages.size {
    stage = plan.stages[i]
    if i > start and stage.leg.pump is not none { return extra <= stage.leg.boost(plan.flow) }
    if stage.highest.pressure + extra > stage.leg.hose.rating_kpa * one_kpa { return false }
  }

  true
}

// Working from the source, raises each pump to its next mark. One that can't reach it, or that
// would put a hose over its rating there, keeps its setting.
pub fn raise_to_marks(plan: Plan, gauge: Gauge) -> Plan {
  // `extra` is how much more pressure the hose has here than it had in the plan.
  var legs = copy plan.legs, extra = 0
  for i, stage in plan.stages {
    if stage.leg.pump is none { continue }
    spare = stage.leg.throttle + extra
    rise = gauge.next_mark(stage.outlet) - stage.outlet
    extra = if rise <= spare and can_take(plan, i, rise) { rise } else { 0 }
    legs[i].throttle = spare - extra
  }

  Plan.at_flow(plan.gear, plan.route, legs, plan.flow) catch _ {
    panic("a pump is only raised if the line stays safe")
  }
}
