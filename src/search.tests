import ./gear { Hose, Pump }
import ./jobs { Kind, brigade_job, job }
import ./line { balance }
import ./model { all_lines, judge, kpa_tolerance, solve }
import ./plain { all_loads, safe_line }
import ./samples { ground, letters, narrow, truck, twin, wide }
import ./stock { TooManyKinds }

fn best_letters(gear: Gear, route: Route) -> Text {
  letters((best_plan(gear, route) else return "none").legs)
}

test "the wide hose and both pumps are used" {
  found = best_letters(truck(), ground([(0, 0), (120, 30)], [(0, 120)]))
  expect (found.count("P"), found.count("w"), found.count("n")) == (2, 2, 2)
}

test "a pump stays on the truck if no coupling falls on its spot" {
  gear = Gear { ..truck(), hoses: [narrow()] }
  expect best_letters(gear, ground([(0, 0), (120, 30)], [(0, 0), (61, 89)])) == "Pnnnn"
  expect best_letters(gear, ground([(0, 0), (120, 30)], [(0, 0), (61, 90)])) == "PnnnPn"
}

test "a pump stays on the truck if it would burst the hose" {
  gear = Gear { ..truck(), hoses: [Hose { ..narrow(), rating_kpa: 700 }] }
  expect best_letters(gear, ground([(0, 0), (90, 0)], [(0, 90)])) == "Pnnn"
}

test "narrow hose is used to hold a crest up" {
  gear = Gear { ..truck(), hoses: [Hose { ..wide(), count: 10 }, narrow()] }
  found = best_letters(gear, ground([(0, 0), (90, 55), (180, 0)], [(0, 0)]))

  // With one more wide hose, the flow would be 155 L/min, and the crest would be at 42 kPa.
  expect found == "Pwwwwnn"
}

test "a dam above the nozzle needs no pump" {
  route = Route { ..ground([(0, -6), (60, -40)], []), water_level_m: 0 }
  expect best_letters(truck(), route) == "ww"
}

test "there's no plan without enough hose, or without a pump at a low dam" {
  expect best_letters(truck(), ground([(0, 0), (361, 0)], [(0, 361)])) == "none"
  expect best_letters(truck(), ground([(0, 0), (60, 0)], [(1, 60)])) == "none"
  expect best_letters(Gear { ..truck(), hoses: [] }, ground([(0, 0), (1, 0)], [(0, 0)])) == "none"
}

test "too many kinds of gear are refused" {
  pumps = List.filled_by(64, i => Pump { ..twin(), name: "pump {i}", count: 1 })
  expect best_plan(Gear { ..truck(), pumps }, ground([(0, 0), (30, 0)], [])) fails TooManyKinds {}
}

// Checks the plan against every line there is, and returns what decided it.
fn compare_with_model(kind: Kind, seed: Int) -> Text {
  (gear, route) = job(kind, seed)
  lines = all_lines(gear, route)
  var best_flow = 0, best_unchecked_flow = 0
  for legs in lines {
    flow = balance(route, legs) else 0
    lpm = F64(flow) / 100.0

    // The planner rounds each metre's friction down to a millipascal. Over kilometres of very wide
    // hose, that can be worth a hundredth of a litre a minute.
    lost_kpa = F64(legs.sum(leg => Int(leg.hose.length_m))) / 1e6
    expect solve(route, legs) - 0.011 < lpm < solve(route, legs, lost_kpa) + 0.001
    best_unchecked_flow = max(best_unchecked_flow, flow)

    verdict = judge(gear, route, legs, lpm)
    checked = Plan(gear, route, legs) catch _ {
      expect flow == 0 or verdict.room < kpa_tolerance
      continue
    }

    expect checked.flow == flow and verdict.room > -kpa_tolerance
    for i, stage in checked.stages {
      expect (F64(stage.outlet) / 1e6 - verdict.outlets[i]).abs() < kpa_tolerance
    }

    best_flow = max(best_flow, checked.flow)
  }

  found = best_plan(gear, route)
  expect (found?.flow else 0) == best_flow
  plan = found else return "no plan"
  expect lines.has(plan.legs)
  if best_unchecked_flow > plan.flow + 2 { "a limit" } else { "the gear" }
}

test "the plan is the best of all lines, in any drawn job" (kind: Kind, seed: u32) {
  _ = compare_with_model(kind, seed)
}

test "drawn jobs often have no plan, and often a limit rules out the fastest line" {
  (kind, jobs) = each((Kind.small, 400), (Kind.odd, 800), (Kind.cliff, 400))
  outcomes = List.filled_by(jobs, seed => compare_with_model(kind, seed))
  for outcome in ["no plan", "a limit", "the gear"] {
    expect outcomes.count(other => other == outcome) >= 60
  }
}

// Checks the plan against the plain search, and returns what decided it.
fn compare_with_plain(seed: Int) -> Text {
  (gear, route) = brigade_job(seed)
  loads = all_loads(gear, route)
  best = loads.find_where(load => safe_line(gear, route, load) is not none)
  expect best_plan(gear, route)?.flow == best.map(index => loads[index].flow)
  match best {
    none => "no plan"
    some(0) => "the gear"
    some(_) => "a limit"
  }
}

test "at a brigade's size, the plan is as good as a search with no pruning finds" {
  set_time_limit(180s)
  outcomes = List.filled_by(40, compare_with_plain)
  for outcome in ["no plan", "a limit", "the gear"] {
    expect outcomes.count(other => other == outcome) >= 5
  }
}
