import ./jobs { Kind, job, working_lpm }
import ./model { all_lines, judge_set, kpa_tolerance }
import ./samples { ground, lay, truck }
import ./units { one_lpm, whole_kpa }

// Returns each pump's setting and what it adds. At this flow a pump can add 700 kPa, a narrow hose
// loses 17 and the nozzle takes 222.
fn at_100_lpm(points: [(Int, Int)], line: Str) -> List<(Int, Int)> {
  set_pumps(truck(), ground(points, [(0, 90)]), lay(line), 100 * one_lpm).stages
    .filter(stage => stage.leg.pump is not none)
    .map(stage => (whole_kpa(stage.outlet), whole_kpa(stage.outlet - stage.intake)))
}

test "a pump is set to feed the nozzle, or to fill the hose at a crest" {
  expect at_100_lpm([(0, 0), (90, 0)], "Pnnn") == [(273, 273)]
  expect at_100_lpm([(0, 0), (45, 40), (90, 0)], "Pnnn") == [(468, 468)]
}

test "a pump only feeds the next one's intake, unless that one is flat out" {
  expect at_100_lpm([(0, 0), (30, 0), (90, 50)], "PnPnn") == [(117, 117), (747, 647)]
  expect at_100_lpm([(0, 0), (30, 0), (90, 60)], "PnPnn") == [(162, 162), (845, 700)]
}

test "a pump that isn't needed adds nothing" {
  expect at_100_lpm([(0, -10), (90, -50)], "Pnnn") == [(98, 0)]
}

test "a hill that's too high asks too much of the pump" {
  expect at_100_lpm([(0, 0), (90, 50)], "Pnnn") fails :bad_throttle
}

// Returns what became of each of the job's lines.
fn compare_with_model(kind: Kind, seed: Int) -> Set<Text> {
  (gear, route) = job(kind, seed)
  lpm = working_lpm(route, seed)
  var seen = Set<Text>()
  for legs in all_lines(gear, route) {
    verdict = judge_set(gear, route, legs, F64(lpm))
    plan = set_pumps(gear, route, legs, lpm * one_lpm) catch fault {
      expect verdict.room < kpa_tolerance
      seen.add(if fault is :past_limit(_, _) { "past a limit" } else { "too weak" })
      continue
    }

    expect verdict.room > -kpa_tolerance
    for i, stage in plan.stages {
      expect (F64(stage.outlet) / 1e6 - verdict.outlets[i]).abs() < kpa_tolerance
      if stage.leg.pump is none { continue }
      if stage.outlet == stage.intake { seen.add("idle") }
      seen.add(if stage.leg.throttle == 0 { "flat out" } else { "throttled" })
    }
  }

  seen
}

test "any drawn line is set as the model sets it, and is only refused if it has to be" (
  kind: Kind,
  seed: u32,
) {
  _ = compare_with_model(kind, seed)
}

test "drawn lines are often refused, and often have pumps that are idle, flat out or throttled" {
  seen = Kind.all.flat_map(kind => List.filled_by(300, seed => compare_with_model(kind, seed)))
  for outcome in ["past a limit", "too weak", "idle", "flat out", "throttled"] {
    expect seen.count(outcomes => outcomes.has(outcome)) >= 30
  }
}
