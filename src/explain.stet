// Says why a route has no plan, and where it can, what would have to change.

import ./arrange { arrange }
import ./gear { CurvePoint, Gear, Hose, Pump }
import ./plan { Plan }
import ./route { Route, Spot }
import ./search { best_plan }
import ./stage { min_intake }
import ./units { distance_text, flow_text, height_text, kpa_text, one_kpa }
import ./working { WorkingLpm, greatest_lpm }

// Call this only for a route that has no safe line flat out, or whose best is a trickle. `most_lpm`
// is the greatest working flow that it does have one for.
pub fn no_plan_card(gear: Gear, route: Route, has_trickle: Bool, most_lpm: WorkingLpm?) -> Text {
  reason = plain_reason(gear, route) else what_would_help(gear, route, has_trickle)
  throttled = most_lpm.map(lpm => "With --flow {lpm}, the same gear has a plan.\n") else ""
  "NO PLAN: {route.name}\n{reason}\n{throttled}"
}

// Call this only for a route that has no safe line at this flow.
pub fn no_working_plan_card(gear: Gear, route: Route, lpm: WorkingLpm) -> Text {
  reason = plain_reason(gear, route) else what_would_flow(gear, route, lpm)
  "NO PLAN: {route.name}\n{reason}\n"
}

// These rule out every line, at any flow.
fn plain_reason(gear: Gear, route: Route) -> Text? {
  hose_shortage(gear, route) else source_problem(gear, route) else height_problem(gear, route)
}

fn hose_shortage(gear: Gear, route: Route) -> Text? {
  owned = gear.hose_length()
  if owned >= route.length() { return none }
  "The nozzle is {distance_text(route.length())} away, and there's only {distance_text(owned)} of hose."
}

fn source_problem(gear: Gear, route: Route) -> Text? {
  pressure = -route.climb(0)
  if pressure >= gear.min_hose_kpa * one_kpa { return none }
  if route.spot_at(0) is none {
    return "The line needs a pump at the source, but no spot includes 0 m."
  }

  if gear.pumps.all(pump => pump.count == 0) {
    return "The line needs a pump at the source, but there's none."
  }

  if gear.pumps.any(pump => pump.count > 0 and pressure >= min_intake(pump, 0)) { return none }
  depth = height_text(route.height_mm(0) - route.water_level_m.units)
  "The water is {depth} m below the bank, which is more than any pump can lift."
}

fn height_problem(gear: Gear, route: Route) -> Text? {
  top = route.profile.max_by(point => point.height_m) else panic("a profile has points")
  needed = route.climb(top.at_m) + gear.min_hose_kpa * one_kpa
  available = gear.pumps.sum(pump => pump.count * pump.boost(0))
  if available >= needed { return none }
  "It takes {kpa_text(needed)} kPa to fill the hose at the high point, {distance_text(top.at_m)} along."
    + " All the pumps together add at most {kpa_text(available)}."
}

fn what_would_flow(gear: Gear, route: Route, lpm: WorkingLpm) -> Text {
  reason = "No safe line delivers {lpm.with_commas()} L/min."
  most = greatest_lpm(gear, route, 1, lpm - 1) else return reason
  "{reason}\nThe most below that is {most.with_commas()} L/min."
}

// Searches again with one limit lifted at a time.
fn what_would_help(gear: Gear, route: Route, has_trickle: Bool) -> Text {
  reason = if has_trickle {
    "The best safe line delivers less than 1 L/min."
  } else {
    "Every placement breaks a limit on pressure, or on a pump's flow."
  }

  var lines: List<Text> = [reason]
  for hint in [
    with_more_spots(gear, route),
    with_stronger_hose(gear, route),
    with_longer_curves(gear, route),
  ] {
    if hint is some(line) { lines.push(line) }
  }

  lines.join("\n")
}

// A change that only gives a trickle is no help.
fn useful_plan(gear: Gear, route: Route) -> Plan? {
  plan = try best_plan(gear, route)
  if plan.is_trickle() { none } else { plan }
}

fn with_more_spots(gear: Gear, route: Route) -> Text? {
  anywhere = Spot { name: "anywhere", from_m: 0, to_m: route.length() }
  plan = arrange(try useful_plan(gear, Route { ..route, pump_spots: [anywhere] }))
  places = plan.stages
    .filter(stage => stage.leg.pump is not none)
    .map(stage => distance_text(stage.start_m))
  "If pumps could stand at {places.join(", ")}, they would deliver {flow_text(plan.flow)}."
}

fn with_stronger_hose(gear: Gear, route: Route) -> Text? {
  hoses = gear.hoses.map(hose => Hose { ..hose, rating_kpa: units.max_kpa })
  plan = arrange(try useful_plan(Gear { ..gear, hoses }, route))
  peak = plan.stages.map(stage => stage.highest.pressure).max() else panic("a plan has a stage")
  "If the hose were rated for {peak.ceil_div(one_kpa).with_commas()} kPa, it would deliver {flow_text(plan.flow)}."
}

fn with_longer_curves(gear: Gear, route: Route) -> Text? {
  pumps = gear.pumps.map(pump => {
    if pump.top_flow() == units.max_flow { return pump }
    level = CurvePoint {
      lpm: units.max_flow / units.one_lpm,
      kpa: pump.curve[pump.curve.size - 1].kpa,
    }

    Pump { ..pump, curve: pump.curve + [level] }
  })

  _ = try useful_plan(Gear { ..gear, pumps }, route)
  "A pump would run past the end of its curve. If it can pass more, add points to the curve."
}
