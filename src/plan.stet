// Decides whether a line may be laid. The search only proposes lines, and a card can only be
// printed for a Plan, so every rule about safety is here.

import ./gear { Gear, Hose, Pump, friction_rises }
import ./line {
  Leg, balance, balances_once, can_drive, is_balanced, leg_costs_more, net_boost, net_boost_falls,
  surplus,
}
import ./route { Distance, Route }
import ./stage { Margin, Stage, min_intake }
import ./units { Flow, Pressure, one_kpa, one_lpm }

pub spec fn hose_length(legs: [Leg]) -> Int { legs.sum(leg => leg.hose.length_m) }

pub spec fn is_owned(gear: Gear, legs: [Leg]) -> Bool {
  every leg in legs {
    gear.hoses.has(leg.hose)
      and legs.count(other => other.hose == leg.hose) <= leg.hose.count
      and if leg.pump is some(pump) {
        gear.pumps.has(pump) and legs.count(other => other.pump == leg.pump) <= pump.count
      }
  }
}

// A pump may stand here at this flow. `head` is what the gear before it adds, less its friction.
pub spec fn can_stand(route: Route, flow: Flow, pump: Pump, at_m: Distance, head: Int) -> Bool {
  flow <= pump.top_flow()
    and head - route.climb(at_m) >= min_intake(pump, at_m)
    and any spot in route.pump_spots { spot.from_m <= at_m <= spot.to_m }
}

// Every metre of a hose that starts here is between the minimum pressure and its rating.
pub spec fn can_lie(
  gear: Gear,
  route: Route,
  flow: Flow,
  hose: Hose,
  at_m: Distance,
  head: Int,
) -> Bool {
  every metres in 0..=hose.length_m {
    gear.min_hose_kpa * one_kpa
      <= head - hose.friction_per_metre(flow) * metres - route.climb(at_m + metres)
      <= hose.rating_kpa * one_kpa
  }
}

// A pump that stands here has its minimum at its intake.
pub spec fn is_fed(route: Route, pump: Pump, at_m: Distance, head: Int) -> Bool {
  head - route.climb(at_m) >= min_intake(pump, at_m)
}

// Every metre of a hose that starts here has the minimum pressure.
pub spec fn stays_full(
  gear: Gear,
  route: Route,
  flow: Flow,
  hose: Hose,
  at_m: Distance,
  head: Int,
) -> Bool {
  every metres in 0..=hose.length_m {
    gear.min_hose_kpa * one_kpa
      <= head - hose.friction_per_metre(flow) * metres - route.climb(at_m + metres)
  }
}

pub spec fn leg_has_minimums(
  gear: Gear,
  route: Route,
  flow: Flow,
  leg: Leg,
  at_m: Int,
  head: Int,
) -> Bool {
  0 <= at_m < route.length()
    and (if leg.pump is some(pump) { is_fed(route, pump, at_m, head) })
    and stays_full(gear, route, flow, leg.hose, at_m, head + leg.boost(flow))
}

pub spec fn is_safe_leg(
  gear: Gear,
  route: Route,
  flow: Flow,
  leg: Leg,
  at_m: Int,
  head: Int,
) -> Bool {
  0 <= at_m < route.length()
    and (if leg.pump is some(pump) { can_stand(route, flow, pump, at_m, head) })
    and can_lie(gear, route, flow, leg.hose, at_m, head + leg.boost(flow))
}

pub spec fn line_has_minimums(gear: Gear, route: Route, legs: [Leg], flow: Flow) -> Bool {
  every i, leg in legs {
    leg_has_minimums(gear, route, flow, leg, hose_length(legs[..i]), net_boost(legs[..i], flow))
  }
}

// The line keeps rules 1 to 5 of NOTES.md at this flow, with its pumps flat out. This is said of
// the legs alone, so that a claim can speak of lines that the program never looks at. The flow is
// rounded down, so the minimums have to hold at the next one too.
pub spec fn is_safe(gear: Gear, route: Route, legs: [Leg], flow: Flow) -> Bool {
  is_owned(gear, legs)
    and (every leg in legs { leg.throttle == 0 })
    and hose_length(legs) >= route.length()
    and is_balanced(route, legs, flow)
    and (every i, leg in legs {
      is_safe_leg(gear, route, flow, leg, hose_length(legs[..i]), net_boost(legs[..i], flow))
    })
    and line_has_minimums(gear, route, legs, flow + 1)
}

// The pump adds anything from nothing up to its curve.
pub spec fn is_in_range(leg: Leg, flow: Flow) -> Bool {
  if leg.pump is some(pump) { 0 <= leg.boost(flow) <= pump.boost(flow) }
}

// The line keeps rules 1 to 5 and 7 at exactly this flow, with its pumps as they're set. The
// nozzle's valve takes any surplus.
pub spec fn is_safe_as_set(gear: Gear, route: Route, legs: [Leg], flow: Flow) -> Bool {
  is_owned(gear, legs)
    and (every leg in legs { is_in_range(leg, flow) })
    and hose_length(legs) >= route.length()
    and surplus(route, legs, flow) >= 0
    and every i, leg in legs {
      is_safe_leg(gear, route, flow, leg, hose_length(legs[..i]), net_boost(legs[..i], flow))
    }
}

// The stages are these legs laid end to end from the source, with their pressures at this flow.
spec fn are_laid(route: Route, legs: [Leg], flow: Flow, stages: [Stage]) -> Bool {
  stages.size <= legs.size and every i, stage in stages {
    stage.leg == legs[i]
      and stage.start_m == hose_length(legs[..i])
      and stage.start_m < route.length()
      and stage.intake == net_boost(legs[..i], flow) - route.climb(stage.start_m)
      and stage.is_true(route, flow)
  }
}

spec fn is_allowed(gear: Gear, route: Route, flow: Flow, stage: Stage) -> Bool {
  stage.is_within_limits(gear)
    and if stage.leg.pump is some(pump) {
      flow <= pump.top_flow()
        and any spot in route.pump_spots { spot.from_m <= stage.start_m <= spot.to_m }
    }
}

pub type Plan {
  pub readonly gear: Gear,
  pub readonly route: Route,
  pub readonly legs: List<Leg>,
  pub readonly flow: Flow,
  pub readonly stages: List<Stage>,
  // The flow was asked for, and the pumps and the nozzle's valve are set to give it.
  pub readonly is_set: Bool,
}
  claim is_owned(@gear, @legs)
  claim hose_length(@legs) >= @route.length()
  claim @is_set or is_balanced(@route, @legs, @flow)
  claim @stages.size == @legs.size and are_laid(@route, @legs, @flow, @stages)
  claim every stage in @stages { is_allowed(@gear, @route, @flow, stage) }
  claim @is_set or is_safe(@gear, @route, @legs, @flow)
  claim is_safe_as_set(@gear, @route, @legs, @flow)

// Why a line can't be laid.
pub type Fault =
  | not_owned
  | too_short
  | too_long  // A hose starts at the nozzle or beyond it.
  | no_balance
  | bad_throttle
  | weak_nozzle  // The hose brings less than the nozzle takes.
  | off_spot(Stage)
  | off_curve(Stage)
  | past_limit(Stage, Margin)

fn owns(gear: Gear, legs: [Leg]) -> Bool {
  claim result == is_owned(gear, legs)

  legs.all(leg => {
    if leg.pump is some(pump) {
      used = legs.count(other => other.pump == leg.pump)
      if used > pump.count or not gear.pumps.has(pump) { return false }
    }

    gear.hoses.has(leg.hose) and legs.count(other => other.hose == leg.hose) <= leg.hose.count
  })
}

fn check_stage(gear: Gear, route: Route, flow: Flow, stage: Stage) {
  claim succeeds == is_allowed(gear, route, flow, stage)

  if stage.leg.pump is some(pump) {
    if route.spot_at(stage.start_m) is none { fail Fault.off_spot(stage) }
    if flow > pump.top_flow() { fail Fault.off_curve(stage) }
  }

  if stage.broken_limit(gear) is some(margin) { fail Fault.past_limit(stage, margin) }
}

// Returns the stages of a line at any flow, and fails unless its last hose is the one that reaches
// the nozzle.
pub fn lay_out(route: Route, legs: [Leg], flow: Flow) -> List<Stage> {
  claim if succeeds {
    result.size == legs.size and are_laid(route, legs, flow, result)
  }

  claim succeeds
    == (hose_length(legs) >= route.length()
      and every i in 0..legs.size { hose_length(legs[..i]) < route.length() })

  var stages = List<Stage>(), at_m = 0, intake = -route.climb(0)
  for i, leg in legs {
    invariant stages.size == i and are_laid(route, legs, flow, stages)
    invariant at_m >= 0 and at_m == hose_length(legs[..i])
    invariant intake == net_boost(legs[..i], flow) - route.climb(at_m)

    if at_m >= route.length() { fail Fault.too_long }
    stage = Stage(route, leg, at_m, intake, flow)
    at_m += leg.hose.length_m
    intake = stage.end
    stages.push(stage)
  }

  if at_m < route.length() { fail Fault.too_short }
  stages
}

fn check_minimums(gear: Gear, route: Route, legs: [Leg], flow: Flow) {
  claim succeeds
    == (hose_length(legs) >= route.length() and line_has_minimums(gear, route, legs, flow))

  stages = lay_out(route, legs, flow)
  prove every i, stage in stages {
    stage.keeps_minimums(gear) == leg_has_minimums(
      gear,
      route,
      flow,
      legs[i],
      hose_length(legs[..i]),
      net_boost(legs[..i], flow),
    )
  }

  for stage in stages {
    if stage.broken_minimum(gear) is some(margin) { fail Fault.past_limit(stage, margin) }
  }
}

// Returns the stages of a line, and fails unless each keeps its limits at this flow.
fn check_stages(gear: Gear, route: Route, legs: [Leg], flow: Flow) -> List<Stage> {
  claim if succeeds {
    result.size == legs.size
      and are_laid(route, legs, flow, result)
      and every stage in result { is_allowed(gear, route, flow, stage) }
  }

  claim succeeds
    == (hose_length(legs) >= route.length() and every i, leg in legs {
      is_safe_leg(gear, route, flow, leg, hose_length(legs[..i]), net_boost(legs[..i], flow))
    })

  stages = lay_out(route, legs, flow)
  prove every i, stage in stages {
    is_allowed(gear, route, flow, stage)
      == is_safe_leg(gear, route, flow, legs[i], hose_length(legs[..i]), net_boost(legs[..i], flow))
  } by {
    allowed_is_safe(gear, route, flow, stage, net_boost(legs[..i], flow))
  }

  for stage in stages { check_stage(gear, route, flow, stage) }
  stages
}

// Runs the pumps flat out, and fails with the first rule that the line breaks.
pub fn Plan.new(gear: Gear, route: Route, legs: [Leg]) -> Plan {
  claim if succeeds {
    result.gear == gear and result.route == route and result.legs == legs and not result.is_set
  }

  // No safe line is refused.
  claim every flow: Flow {
    if is_safe(gear, route, legs, flow) { succeeds and result.flow == flow }
  }

  if not owns(gear, legs) { fail Fault.not_owned }
  if legs.any(leg => leg.throttle != 0) { fail Fault.bad_throttle }
  flow = balance(route, legs) else fail Fault.no_balance
  stages = check_stages(gear, route, legs, flow)
  check_minimums(gear, route, legs, flow + 1)
  Plan { gear, route, legs, flow, stages, is_set: false }
}

// Runs the line at exactly this flow, with its pumps as they're set, and fails with the first rule
// that it breaks.
pub fn Plan.at_flow(gear: Gear, route: Route, legs: [Leg], flow: Flow) -> Plan {
  claim succeeds == is_safe_as_set(gear, route, legs, flow)
  claim if succeeds { result.is_set_for(gear, route, flow) and result.legs == legs }

  if not owns(gear, legs) { fail Fault.not_owned }
  if legs.any(leg => leg.boost(flow) < 0) { fail Fault.bad_throttle }
  if not can_drive(route, legs, flow) { fail Fault.weak_nozzle }
  Plan { gear, route, legs, flow, stages: check_stages(gear, route, legs, flow), is_set: true }
}

pub spec fn Plan.is_set_for(self, gear: Gear, route: Route, flow: Int) -> Bool {
  @is_set and @gear == gear and @route == route and @flow == flow
}

proof fn allowed_is_safe(gear: Gear, route: Route, flow: Flow, stage: Stage, head: Int) {
  require stage.is_true(route, flow) and stage.start_m < route.length()
  require stage.intake == head - route.climb(stage.start_m)
  claim is_allowed(gear, route, flow, stage)
    == is_safe_leg(gear, route, flow, stage.leg, stage.start_m, head)
}

// The line is safe, but it delivers too little to be worth laying.
pub fn Plan.is_trickle(self) -> Bool { @flow < one_lpm }

pub fn Plan.last_stage(self) -> read Stage { @stages[@stages.size - 1] }

// Returns what the nozzle itself has, after its valve.
pub fn Plan.nozzle_pressure(self) -> Pressure {
  if @is_set { @route.nozzle.pressure(@flow) } else { @last_stage().end }
}

// Wherever you stand between the source and the nozzle, there is hose at your feet, and it neither
// bursts nor goes flat.
pub proof fn is_sound_all_the_way(plan: Plan, at_m: Distance) {
  require at_m <= plan.route.length()
  claim any stage in plan.stages {
    stage.start_m <= at_m <= stage.start_m + stage.leg.hose.length_m
      and plan.gear.min_hose_kpa * one_kpa
        <= stage.pressure_after(plan.route, plan.flow, at_m - stage.start_m)
        <= stage.leg.hose.rating_kpa * one_kpa
  }

  spec i = leg_at(plan.legs, at_m)
  spec here = plan.stages[i]
  prove here.leg == plan.legs[i] and here.start_m == hose_length(plan.legs[..i])
}

// Flat out, a line really balances somewhere short of the first flow that its pumps can't keep up.
// At every flow up to and including that one, no pump is starved and no metre of hose goes flat.
pub proof fn keeps_its_minimums(plan: Plan, flow: Flow, i: Size) {
  require not plan.is_set
  require flow > 0 and surplus(plan.route, plan.legs, flow - 1) >= 0 and i < plan.legs.size

  spec leg = plan.legs[i]
  spec at_m = hose_length(plan.legs[..i])
  spec head = net_boost(plan.legs[..i], flow)
  claim if leg.pump is some(pump) { head - plan.route.climb(at_m) >= min_intake(pump, at_m) }
  claim every metres in 0..=leg.hose.length_m {
    head
        + leg.boost(flow)
        - leg.hose.friction_per_metre(flow) * metres
        - plan.route.climb(at_m + metres)
      >= plan.gear.min_hose_kpa * one_kpa
  }

  balances_once(plan.route, plan.legs, plan.flow, flow - 1)
  net_boost_falls(plan.legs[..i], flow, plan.flow + 1)
  leg_costs_more(leg, flow, plan.flow + 1)
  friction_rises(leg.hose, flow, plan.flow + 1)
}

// Which leg covers this distance.
spec fn leg_at(legs: [Leg], at_m: Int) -> Int {
  claim if legs.size > 0 and 0 <= at_m <= hose_length(legs) {
    0 <= result < legs.size
      and hose_length(legs[..result]) <= at_m
      and at_m <= hose_length(legs[..result]) + legs[result].hose.length_m
  }

  if legs.size <= 1 { return 0 }
  before = legs[..legs.size - 1]
  if hose_length(before) <= at_m { before.size } else { leg_at(before, at_m) }
}

// The pressure that reaches the nozzle is enough for the flow that the card promises.
pub proof fn keeps_its_promise(plan: Plan) {
  claim plan.stages.last() is some(last) and last.end >= plan.route.nozzle.pressure(plan.flow)

  spec i = plan.legs.size - 1
  spec final = plan.stages[i]
  spec end_m = final.start_m + final.leg.hose.length_m
  prove final.end == net_boost(plan.legs, plan.flow) - plan.route.climb(end_m)
}
