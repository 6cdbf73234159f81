import random
import ./jobs { Kind, brigade_job, job }
import ./model { all_lines }
import ./plain { all_loads, safe_line }
import ./plan { Plan }
import ./units { max_flow }

// The search's own tests only see the best line, so this one looks for every other safe line too.
fn expect_no_line_missed(kind: Kind, seed: Int) {
  (gear, route) = job(kind, seed)
  var flows = Set<Int>()
  for legs in all_lines(gear, route) {
    flows.add((Plan(gear, route, legs) catch _ { continue }).flow)
  }

  expect_flows_found(gear, route, flows.keys())
}

fn sweep_afresh(gear: Gear, route: Route, band: Band) -> List<Leg>? {
  var dead = KeySet()
  find_line(gear, route, band, edit dead)
}

fn expect_flows_found(gear: Gear, route: Route, flows: [Int]) {
  for flow in flows {
    exact = sweep_afresh(gear, route, Band { low: flow, high: flow })
    expect exact is some(legs) and Plan(gear, route, legs).flow == flow

    // This one starts again at its first dead end.
    var dead = KeySet()
    hasty = find_line(gear, route, Band { low: flow, high: flow }, edit dead, patience: 0)
    expect hasty is some(legs) and Plan(gear, route, legs).flow == flow
    for (below, above) in [(0, 1), (1, 0), (30, 500), (5000, 0), (0, max_flow)] {
      band = Band { low: max(flow - below, 1), high: min(flow + above, max_flow - 1) }
      expect sweep_afresh(gear, route, band) is not none
    }
  }
}

test "no band with a safe line in it comes up empty" {
  kind = each(Kind.all)
  for seed in 0..500 { expect_no_line_missed(kind, seed) }
}

test "at a brigade's size, no band with a safe line in it comes up empty" {
  set_time_limit(180s)
  var safe_count = 0
  for seed in 100..120 {
    (gear, route) = brigade_job(seed)
    var rng = random.new(seed)
    loads = rng.sample(all_loads(gear, route), 30)
    flows =
      loads.filter(load => safe_line(gear, route, load) is not none).map(load => Int(load.flow))
    expect_flows_found(gear, route, flows)
    safe_count += flows.size
  }

  expect safe_count >= 100
}
