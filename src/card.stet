// The laying card: what to take, where it goes and what the gauges should read.

import unicode
import ./findings
import ./gauge { Gauge }
import ./plan { Plan }
import ./stage { Stage }
import ./units { distance_text, flow_text, height_text, kpa_text }

pub fn laying_card(plan: Plan, gauge: Gauge? = none) -> Text {
  paragraphs = [
    heading(plan),
    gear_table(plan),
    laying_table(plan),
    if plan.is_set { settings(plan, gauge) } else { "" },
    findings.pressure_table(plan),
    findings.bottleneck(plan) + findings.closest_limit(plan) + findings.warnings(plan, gauge),
  ]

  paragraphs.filter(paragraph => not paragraph.is_empty()).join("\n")
}

fn heading(plan: Plan) -> Text {
  route = plan.route
  rise = route.height_mm(route.length()) - route.water_level_m.units
  side = if rise < 0 { "below" } else { "above" }
  """
    LAYING CARD: {route.name}
    Delivers {flow_text(plan.flow)} at {kpa_text(plan.nozzle_pressure())} kPa.
    The nozzle is {distance_text(route.length())} away, and {height_text(rise.abs())} m {side} the water.

    """
}

fn gear_table(plan: Plan) -> Text {
  var rows: List<List<Text>> = [["Gear", "Use", "Spare"]]
  for pump in plan.gear.pumps {
    used = plan.legs.count(leg => leg.pump == pump)
    rows.push([pump.name, "{used}", "{pump.count - used}"])
  }

  for hose in plan.gear.hoses {
    used = plan.legs.count(leg => leg.hose == hose)
    rows.push([hose.name, "{used}", "{hose.count - used}"])
  }

  unicode.format_table(rows, [:left, :right, :right])
}

// Splits the stages wherever there's a pump or a change of hose.
fn runs(stages: [Stage]) -> List<[Stage]> {
  var found = List<[Stage]>(), start = 0
  for i in 1..=stages.size {
    if stages.get(i) is some(next)
        and next.leg.pump is none
        and next.leg.hose == stages[start].leg.hose {
      continue
    }

    found.push(stages[start..i])
    start = i
  }

  found
}

fn run_row(plan: Plan, run: [Stage]) -> List<Text> {
  first = run[0]
  var place = "", intake = ""
  if first.leg.pump is some(pump) {
    spot = plan.route.spot_at(first.start_m) else panic("a plan's pumps are on spots")
    place = "{pump.name} at {spot.name}"
    intake = kpa_text(first.intake)
  } else {
    place = if first.start_m == 0 { "Gravity feed" } else { "Change hose" }
  }

  [
    first.start_m.with_commas(),
    height_text(plan.route.height_mm(first.start_m)),
    place,
    intake,
    kpa_text(first.outlet),
    "{run.size} × {first.leg.hose.name}",
  ]
}

fn laying_table(plan: Plan) -> Text {
  var rows: List<List<Text>> = [["At m", "Height", "What", "In kPa", "Out kPa", "Then lay"]]
  for run in runs(plan.stages) { rows.push(run_row(plan, run)) }

  (length, last) = (plan.route.length(), plan.last_stage())
  rows.push([
    length.with_commas(),
    height_text(plan.route.height_mm(length)),
    "Nozzle",
    kpa_text(last.end),
  ])
  slack = last.start_m + last.leg.hose.length_m - length
  unicode.format_table(rows, [:right, :right, :left, :right, :right])
    + if slack > 0 { "The last hose has {distance_text(slack)} of slack.\n" } else { "" }
}

fn settings(plan: Plan, gauge: Gauge?) -> Text {
  var text = ""
  for stage in plan.stages {
    pump = stage.leg.pump else continue
    (added, possible) = (stage.leg.boost(plan.flow), pump.boost(plan.flow))
    text.add("Set the pump at {distance_text(stage.start_m)} to {kpa_text(stage.outlet)} kPa")
    if gauge is some(marks) and marks.is_between_marks(stage.outlet) { text.add(", between marks") }

    text.add(". It adds {kpa_text(added)} of a possible {kpa_text(possible)}.\n")
  }

  if findings.gated_pressure(plan) is some(excess) {
    text.add("Gate the nozzle back by {kpa_text(excess)} kPa.\n")
  }

  text
}
