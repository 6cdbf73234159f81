import ./jobs { Kind, job }
import ./model { all_lines }
import ./plan { Plan }
import ./units { max_flow }

// The search's own tests only see the best line, so this one looks for every other safe line too.
fn expect_no_line_missed(kind: Kind, seed: Int) {
  (gear, route) = job(kind, seed)
  var flows = Set<Int>()
  for legs in all_lines(gear, route) {
    flows.add((Plan(gear, route, legs) catch _ { continue }).flow)
  }

  for flow in flows {
    exact = find_line(gear, route, Band { low: flow, high: flow })
    expect exact is some(legs) and Plan(gear, route, legs).flow == flow
    for (below, above) in [(0, 1), (1, 0), (30, 500), (5000, 0), (0, max_flow)] {
      band = Band { low: max(flow - below, 1), high: min(flow + above, max_flow - 1) }
      expect find_line(gear, route, band) is not none
    }
  }
}

test "no band with a safe line in it comes up empty" {
  kind = each(Kind.all)
  for seed in 0..500 { expect_no_line_missed(kind, seed) }
}
