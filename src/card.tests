import ./crew { Row, between, cells, decimal, laid_line, paragraph, promised_lpm, rows, whole }
import ./drawn { many_marked_plans, many_plans, many_set_plans }
import ./gear { Gear, Hose }
import ./line { Leg }
import ./model {
  boost, checks, gauge, height, is_nearest, kpa_tolerance, least_room, nozzle_kpa, room_to_rise,
}
import ./route { Height, Route }
import ./samples { ground, lay, narrow, truck, twin }
import ./settings { set_pumps }
import ./units { one_kpa, one_lpm }

// The figures here were worked out apart from the program.
test "a card has a row for each pump, each change of hose and the nozzle" {
  plan = Plan(truck(), ground([(0, 1), (170, 52)], [(0, 0), (90, 95)]), lay("PwwnPnnn"))
  expect laying_card(plan) == """
    LAYING CARD: Test
    Delivers 152.4 L/min at 516 kPa.
    The nozzle is 170 m away, and 52.0 m above the water.

    Gear   Use  Spare
    Twin     2      0
    38 mm    4      6
    65 mm    2      0

    At m  Height  What          In kPa  Out kPa  Then lay
       0     1.0  Twin at spot     -10      585  2 × 65 mm
      60    19.0  Change hose               403  1 × 38 mm
      90    28.0  Twin at spot     276      871  3 × 38 mm
     170    52.0  Nozzle           516
    The last hose has 10 m of slack.

    The pumps add        1,190  kPa, which goes to:
      the climb            510
      friction in 38 mm    158
      friction in 65 mm      5
      the nozzle           516

    Bottleneck: the nozzle, which takes 516 kPa.
    Closest limit: the intake at 90 m has 276 kPa, and needs 100.
    WARNING: Shutting the nozzle can burst the line.
      With it shut, 38 mm at 90 m has 1,525 kPa, and is rated for 1,400.

    """
}

test "a line with no pump starts with a gravity feed" {
  card = laying_card(Plan(truck(), ground([(0, -6), (60, -40)], []), lay("ww")))
  expect card.contains("40.0 m below the water")
  expect card.contains("   0    -6.0  Gravity feed               59  2 × 65 mm\n")
  expect not card.contains("slack")
}

// At 100 L/min a pump can add 700 kPa, a narrow hose loses 17.038 and the nozzle takes 222.222.
test "a card for a working flow says how to set each pump and the nozzle's valve" {
  route = ground([(0, 0), (30, 0), (120, 80), (210, 0)], [(0, 30)])
  expect laying_card(set_pumps(truck(), route, lay("PnPnnnnnn"), 100 * one_lpm)) == """
    LAYING CARD: Test
    Delivers 100.0 L/min at 222 kPa.
    The nozzle is 210 m away, and 0.0 m above the water.

    Gear   Use  Spare
    Twin     2      0
    38 mm    7      3
    65 mm    0      2

    At m  Height  What          In kPa  Out kPa  Then lay
       0     0.0  Twin at spot       0      203  1 × 38 mm
      30     0.0  Twin at spot     186      886  6 × 38 mm
     210     0.0  Nozzle           783

    Set the pump at 0 m to 203 kPa. It adds 203 of a possible 700.
    Set the pump at 30 m to 886 kPa. It adds 700 of a possible 700.
    Gate the nozzle back by 561 kPa.

    The pumps add         903  kPa, which goes to:
      the climb             0
      friction in 38 mm   119
      the nozzle's valve  561
      the nozzle          222

    Bottleneck: friction in 38 mm, which takes 119 kPa.
    Closest limit: 38 mm at 120 m has 50 kPa, and needs 50.
    WARNING: The nozzle is below its rated 500 kPa, so the jet will be weak.

    """
}

// The hose and the nozzle take 24.397 m of water, and 0.051 m more is half a kPa.
test "the valve is left out, and so is an empty paragraph, until its excess rounds to 1 kPa" {
  (level_mm, is_gated) = each((24_447, false), (24_448, true))
  route = Route { ..ground([(0, 0), (30, 0)], []), water_level_m: Height.units(level_mm) }
  card = laying_card(set_pumps(truck(), route, lay("n"), 100 * one_lpm))
  expect card.contains("\n\nGate the nozzle back by 1 kPa.\n\n") == is_gated
  expect card.contains("valve") == is_gated
  expect card.count("\n\n") == 4 + Int(is_gated) and not card.contains("\n\n\n")
}

fn expect_heading(plan: Plan, card: Str) {
  expect card.starts_with("LAYING CARD: {plan.route.name}\n")
  expect (promised_lpm(card) * 10.0).round() == F64(plan.flow / 10)

  at_nozzle = gauge(plan.route, plan.legs, F64(plan.flow) / 100.0)
  expect is_nearest(whole(between(card, " L/min at ", " kPa.")), at_nozzle)

  length = plan.route.profile[plan.route.profile.size - 1].at_m
  expect whole(between(card, "The nozzle is ", " m away")) == length

  [rise, "m", side] =
    between(card, " away, and ", " the water.").words().list() else panic("{card}")
  expect side is "above" | "below"
  water = F64(plan.route.water_level_m.units) / 1000.0
  shown = water + if side == "above" { decimal(rise) } else { -decimal(rise) }
  expect (shown - height(plan.route, length)).abs() < 0.0501
}

fn expect_gear_counted(plan: Plan, card: Str) {
  var used = Map<Text, Int>()
  for leg in laid_line(plan.gear, card) {
    used.increment(leg.hose.name)
    if leg.pump is some(pump) { used.increment(pump.name) }
  }

  owned = plan.gear.pumps.map(pump => ("{pump.name}", Int(pump.count)))
    + plan.gear.hoses.map(hose => ("{hose.name}", Int(hose.count)))
  listed = paragraph(card, "Spare")[1..].map(cells)
  expect listed.size == owned.size
  for i, (name, count) in owned {
    use = used.get(name) else 0
    expect listed[i] == [name, "{use}", "{count - use}"]
  }
}

// Checks one row, given the legs that the rows above it have laid.
fn expect_row(plan: Plan, row: Row, before: [Leg]) {
  lpm = F64(plan.flow) / 100.0
  intake = gauge(plan.route, before, lpm)
  first = row.legs(plan.gear)[0]
  expect row.at_m == before.sum(leg => Int(leg.hose.length_m))
  expect is_nearest(row.out_kpa, intake + boost(first, lpm))

  if first.pump is some(pump) {
    expect is_nearest(row.in_kpa, intake)
    expect plan.route.pump_spots.any(spot => {
      row.what == "{pump.name} at {spot.name}" and spot.from_m <= row.at_m <= spot.to_m
    })
  } else if before.last() is some(last) {
    expect row.what == "Change hose" and row.in_kpa is none and last.hose != first.hose
  } else {
    expect row.what == "Gravity feed" and row.in_kpa is none
  }
}

fn expect_table(plan: Plan, card: Str) {
  table_rows = rows(card)
  for row in table_rows {
    expect (row.height_m - height(plan.route, row.at_m)).abs() < 0.0511
  }

  var laid = List<Leg>()
  for row in table_rows[..table_rows.size - 1] {
    expect_row(plan, row, laid)
    laid.append(row.legs(plan.gear))
  }

  last = table_rows[table_rows.size - 1]
  expect last.what == "Nozzle" and last.out_kpa is none and last.then_lay == ""
  expect last.at_m == plan.route.profile[plan.route.profile.size - 1].at_m
  expect is_nearest(last.in_kpa, gauge(plan.route, laid, F64(plan.flow) / 100.0))

  slack = laid.sum(leg => Int(leg.hose.length_m)) - last.at_m
  expect card.contains("slack") == (slack > 0)
  if slack > 0 {
    expect whole(between(card, "The last hose has ", " m of slack.")) == slack
  }
}

test "a crew that follows a card lays the line that was checked, and sees its readings" {
  set_time_limit(120s)
  plans = many_plans()
  expect plans.size >= 800
  for plan in plans {
    card = laying_card(plan)
    expect laid_line(plan.gear, card) == plan.legs
    expect_heading(plan, card)
    expect_gear_counted(plan, card)
    expect_table(plan, card)
  }
}

// Sets each pump to the figure on the card, and returns the legs with the throttle that it takes.
fn set_as_printed(plan: Plan, card: Str) -> List<Leg> {
  lpm = promised_lpm(card)
  var legs = laid_line(plan.gear, card)
  var lines = card.lines().filter(line => line.starts_with("Set the pump")).reversed()
  for i in 0..legs.size {
    if legs[i].pump is none { continue }
    line = lines.pop() else panic("a pump has no setting")
    at_m = whole(between(line, " at ", " m to "))
    expect at_m == legs[..i].sum(leg => Int(leg.hose.length_m))

    (setting, possible) = (whole(between(line, " m to ", " kPa")), boost(legs[i], lpm))
    expect rows(card).any(row => row.at_m == at_m and row.out_kpa == setting)
    expect is_nearest(whole(between(line, "a possible ", ".")), possible)
    expect is_nearest(whole(between(line, "It adds ", " of")), boost(plan.legs[i], lpm))

    // Its own setting and the one before it may each have been rounded by half a kPa.
    added = F64(setting) - gauge(plan.route, legs[..i], lpm)
    expect -1.02 < added < possible + 1.02

    // A pump that can't quite reach its figure runs flat out.
    legs[i].throttle = (max(possible - added, 0.0) * 1e6).to_int() else panic("{added}")
  }

  expect lines.is_empty()
  legs
}

fn expect_set_safely(plan: Plan, card: Str) {
  expect laid_line(plan.gear, card) == plan.legs.map(leg => Leg { ..leg, throttle: 0 })
  expect_gear_counted(plan, card)

  (legs, lpm) = (set_as_printed(plan, card), promised_lpm(card))
  expect lpm * 100.0 == F64(plan.flow)
  expect least_room(checks(plan.gear, plan.route, legs, lpm)) > -0.52
  expect gauge(plan.route, legs, lpm) > nozzle_kpa(plan.route, lpm) - 0.52

  (brought, needed) = (gauge(plan.route, plan.legs, lpm), nozzle_kpa(plan.route, lpm))
  gated = if card.contains("Gate") { whole(between(card, " back by ", " kPa.")) } else { 0 }
  expect is_nearest(rows(card).last()?.in_kpa else 0, brought)
  expect is_nearest(whole(between(card, " L/min at ", " kPa.")), needed)
  expect is_nearest(gated, brought - needed)
}

test "a crew that sets its pumps from a card gets its flow and keeps its limits, but for rounding" {
  set_time_limit(120s)
  plans = many_set_plans()
  expect plans.size >= 800
  for plan in plans { expect_set_safely(plan, laying_card(plan)) }
}

test "a crew with a gauge keeps its limits, sees the card's readings and is told what's off a mark" {
  set_time_limit(120s)
  var between_marks = 0, on_marks = 0
  for (plan, marks) in many_marked_plans() {
    card = laying_card(plan, marks)
    expect_set_safely(plan, card)

    lines = card.lines().filter(line => line.starts_with("Set the pump"))
    for line in lines {
      is_off = whole(between(line, " m to ", " kPa")) % marks.step_kpa != 0
      expect line.contains(if is_off { " kPa, between marks. It adds " } else { " kPa. It adds " })
      if is_off { between_marks += 1 } else { on_marks += 1 }
    }

    // A setting that was kept is rounded for the card, and so are the readings that follow from it.
    (legs, lpm) = (set_as_printed(plan, card), promised_lpm(card))
    tolerance = if plan.stages.all(stage => stage.leg.pump is none or stage.outlet % one_kpa == 0) {
      0.52
    } else {
      1.02
    }

    var laid = 0
    for row in rows(card) {
      arriving = gauge(plan.route, legs[..laid], lpm)
      if row.in_kpa is some(kpa) { expect (F64(kpa) - arriving).abs() < tolerance }
      if row.out_kpa is some(kpa) {
        expect (F64(kpa) - arriving - boost(legs[laid], lpm)).abs() < tolerance
      }

      laid += row.legs(plan.gear).size
    }
  }

  expect between_marks >= 100 and on_marks >= 100
}

test "a crew that goes up to a mark bursts a hose just when the card's last lines say not to" {
  set_time_limit(120s)
  var seen = Map<Text, Int>()
  for (plan, marks) in many_marked_plans() {
    (card, lpm) = (laying_card(plan, marks), F64(plan.flow) / 100.0)
    var warnings = ""
    for i, stage in plan.stages {
      place = "the pump at {stage.start_m.with_commas()} m to "
      line = card.lines().first_where(line => line.starts_with("Set {place}")) else continue
      if not line.contains("between marks") { continue }

      mark = whole(between(line, place, " kPa")).round_up(marks.step_kpa)
      rise = F64(mark) - gauge(plan.route, plan.legs[..i], lpm) - boost(plan.legs[i], lpm)
      (by_curve, by_rating) = room_to_rise(plan.gear, plan.route, plan.legs, lpm, i)
      warning = "WARNING: Don't raise {place}{mark.with_commas()} kPa."
        + " That would put a hose over its rating.\n"
      if card.contains(warning) {
        expect rise > by_rating - kpa_tolerance
        warnings.add(warning)
        seen.increment(if rise > by_curve { "out of reach" } else { "in reach" })
      } else {
        expect rise < by_rating + kpa_tolerance
        seen.increment("harmless")
      }
    }

    expect card.ends_with(warnings) and card.count("Don't") == warnings.count("Don't")
    expect not laying_card(plan).contains("Don't")
  }

  expect seen.size == 3 and seen.all((_, count) => count >= 10)
}

// The pumps are set to 117 and 239 kPa.
test "the warnings about marks are in order from the source" {
  near = Hose { ..narrow(), name: "near", rating_kpa: 140 }
  far = Hose { ..narrow(), name: "far", rating_kpa: 240 }
  legs = [near, far].map(hose => Leg { pump: twin(), hose })
  route = ground([(0, 0), (60, 0)], [(0, 30)])
  plan = set_pumps(Gear { ..truck(), hoses: [near, far] }, route, legs, 100 * one_lpm)
  expect laying_card(plan, Gauge { step_kpa: 50 }).lines().last_items(2) == [
    "WARNING: Don't raise the pump at 0 m to 150 kPa. That would put a hose over its rating.",
    "WARNING: Don't raise the pump at 30 m to 250 kPa. That would put a hose over its rating.",
  ]
}
