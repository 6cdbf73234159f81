import ./drawn { set_plans }
import ./gear { Hose }
import ./jobs { Kind, job, working_lpm }
import ./samples { ground, letters, narrow, truck }
import ./settings { set_pumps }
import ./units { one_lpm }

fn band(low: Int, high: Int) -> Band { Band { low: low * one_lpm, high: high * one_lpm } }

test "a pump is throttled to spare the hose, and a second one makes up for it" {
  gear = Gear { ..truck(), hoses: [Hose { ..narrow(), rating_kpa: 400 }] }
  route = ground([(0, 0), (90, 30)], [(0, 0), (60, 60)])
  expect probe_line(gear, route, band(100, 100)).map(legs => letters(legs)) == "PnnPn"
  expect probe_line(gear, route, band(120, 120)) is none
}

test "a line is found just when some line is safe, in any drawn job" (kind: Kind, seed: u32) {
  (gear, route) = job(kind, seed)
  lpm = working_lpm(route, seed)
  found = probe_line(gear, route, band(lpm, lpm))
  expect (found is none) == set_plans(gear, route, lpm).is_empty()
  if found is some(legs) {
    expect set_pumps(gear, route, legs, lpm * one_lpm).is_set
    for wider in [band(1, lpm), band(lpm, 2000), band(lpm / 2 + 1, 2 * lpm)] {
      expect probe_line(gear, route, wider) is not none
    }
  }
}
