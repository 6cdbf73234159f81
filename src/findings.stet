// The foot of the card: where the pressure goes, the bottleneck, and what to watch out for.

import unicode
import ./gauge { Gauge, bursting_mark }
import ./gear { Hose }
import ./plan { Plan, lay_out }
import ./stage { Margin, Stage }
import ./units { Pressure, distance_text, kpa_text, one_kpa }

// Something that uses up the pumps' pressure.
type Drain = climb | friction(Hose) | valve | nozzle

data Loss { drain: Drain, pressure: Pressure }

// Returns what the nozzle's valve takes, or none if that's too little to show.
pub fn gated_pressure(plan: Plan) -> Pressure? {
  excess = plan.last_stage().end - plan.nozzle_pressure()
  if units.whole_kpa(excess) >= 1 { excess } else { none }
}

fn losses(plan: Plan) -> List<Loss> {
  var found: List<Loss> = [Loss { drain: :climb, pressure: plan.route.climb(plan.route.length()) }]
  for hose in plan.gear.hoses {
    legs = plan.legs.filter(leg => leg.hose == hose)
    if legs.is_empty() { continue }
    found.push(Loss { drain: :friction(hose), pressure: legs.sum(leg => leg.friction(plan.flow)) })
  }

  if gated_pressure(plan) is some(pressure) { found.push(Loss { drain: :valve, pressure }) }
  found + [Loss { drain: :nozzle, pressure: plan.nozzle_pressure() }]
}

fn Drain.label(self) -> Text {
  match self {
    :climb => "the climb"
    :friction(hose) => "friction in {hose.name}"
    :valve => "the nozzle's valve"
    :nozzle => "the nozzle"
  }
}

pub fn pressure_table(plan: Plan) -> Text {
  boost = plan.legs.sum(leg => leg.boost(plan.flow))
  var rows: List<List<Text>> = [["The pumps add", kpa_text(boost), "kPa, which goes to:"]]
  for loss in losses(plan) {
    rows.push(["  {loss.drain.label()}", kpa_text(loss.pressure)])
  }

  unicode.format_table(rows, [:left, :right])
}

// Pressures are compared as the card shows them, so that it can't call 700 kPa less than 700 kPa.
fn is_nozzle_starved(plan: Plan) -> Bool {
  units.whole_kpa(plan.nozzle_pressure()) < plan.route.nozzle.kpa
}

// It has more than a quarter above its rated pressure, again as the card shows it.
fn is_nozzle_overdriven(plan: Plan) -> Bool {
  4 * units.whole_kpa(plan.nozzle_pressure()) > 5 * plan.route.nozzle.kpa
}

// The bottleneck is the largest loss. A nozzle that's short of pressure isn't what holds the water
// back, so it only counts once it has its rated pressure. Its valve only takes what's left over.
pub fn bottleneck(plan: Plan) -> Text {
  largest = losses(plan)
      .filter(loss => loss.drain is not :valve)
      .filter(loss => loss.drain is not :nozzle or not is_nozzle_starved(plan))
      .max_by(loss => loss.pressure)
    else panic("there's always a climb")
  "Bottleneck: {largest.drain.label()}, which takes {kpa_text(largest.pressure)} kPa.\n"
}

// Says where a pressure is, and what its limit is.
fn describe(stage: Stage, margin: Margin) -> Text {
  (hose, at) = (stage.leg.hose.name, distance_text(margin.reading.at_m))
  (pressure, bound) = (kpa_text(margin.reading.pressure), kpa_text(margin.bound))
  match margin.limit {
    :intake => "the intake at {at} has {pressure} kPa, and needs {bound}"
    :hose_minimum => "{hose} at {at} has {pressure} kPa, and needs {bound}"
    :hose_rating => "{hose} at {at} has {pressure} kPa, and is rated for {bound}"
  }
}

// Describes the tightest of the margins that pass the test, and returns its room too. Settings
// leave several limits with no room at all, and then the one that's nearest the source is named.
fn tightest(plan: Plan, stages: [Stage], counts: fn(Margin) -> Bool) -> (Pressure, Text) {
  var found = List<(Margin, Text)>()
  for stage in stages {
    for margin in stage.margins(plan.gear) {
      if counts(margin) { found.push((margin, describe(stage, margin))) }
    }
  }

  if plan.is_set { found.sort_by(((margin, _)) => margin.reading.at_m) }
  (closest, place) =
    found.min_by(((margin, _)) => margin.room()) else panic("every stage has a rating")
  (closest.room(), place)
}

// The lift at the source is left out. It never has much room, and it doesn't move with the flow.
pub fn closest_limit(plan: Plan) -> Text {
  (_, place) =
    tightest(plan, plan.stages, margin => margin.limit != :intake or margin.reading.at_m > 0)
  "Closest limit: {place}.\n"
}

pub fn warnings(plan: Plan, gauge: Gauge? = none) -> Text {
  var text = ""
  rated = kpa_text(plan.route.nozzle.kpa * one_kpa)
  if is_nozzle_starved(plan) {
    text.add("WARNING: The nozzle is below its rated {rated} kPa, so the jet will be weak.\n")
  } else if is_nozzle_overdriven(plan) {
    text.add(
      "WARNING: The nozzle is well above its rated {rated} kPa, so it will be hard to hold.\n"
    )
  }

  shut = lay_out(plan.route, plan.legs, 0) catch _ { panic("a plan's hoses reach the nozzle") }
  (room, place) = tightest(plan, shut, margin => margin.limit == :hose_rating)
  if room < 0 {
    text.add("WARNING: Shutting the nozzle can burst the line.\n")
    text.add("  With it shut, {place}.\n")
  }

  if gauge is some(marks) { text.add(mark_warnings(plan, marks)) }
  text
}

// A crew is apt to round up a setting that's between marks.
fn mark_warnings(plan: Plan, gauge: Gauge) -> Text {
  var text = ""
  for i, stage in plan.stages {
    if stage.leg.pump is none or not gauge.is_between_marks(stage.outlet) { continue }
    mark = bursting_mark(plan, gauge, i) else continue
    at = distance_text(stage.start_m)
    text.add("WARNING: Don't raise the pump at {at} to {kpa_text(mark)} kPa.")
    text.add(" That would put a hose over its rating.\n")
  }

  text
}
