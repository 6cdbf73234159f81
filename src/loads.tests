import ./gear { Hose }
import ./jobs { brigade_job }
import ./line { balance }
import ./plain { all_loads }
import ./samples { ground, lay, narrow, truck }
import ./units { max_flow }

fn narrow_truck() -> Gear { Gear { ..truck(), hoses: [narrow()] } }

// The claim would let it always say true, and so save no time.
test "the bands between two loads are ruled out" {
  route = ground([(0, 0), (100, 10)], [(0, 100)])
  one = balance(route, lay("Pnnnn")) else panic("one pump delivers water")
  two = balance(route, lay("PnPnnn")) else panic("so do two")
  bands = [(1, one - 1), (one, one), (one + 1, two - 1), (two, two), (two + 1, max_flow - 1)]
  expect bands.map(((low, high)) => may_have_load(narrow_truck(), route, Band { low, high }))
    == [false, true, false, true, false]
}

test "a band is kept if there isn't time to rule it out" {
  route = ground([(0, 0), (100, 10)], [(0, 100)])
  band = Band { low: 1, high: 1 }
  expect not may_have_load(narrow_truck(), route, band)
  expect may_have_load(narrow_truck(), route, band, steps: 5)
}

test "at a brigade's size, each load's flow is kept" {
  set_time_limit(120s)
  for seed in 0..10 {
    (gear, route) = brigade_job(seed)
    for load in all_loads(gear, route) {
      expect may_have_load(gear, route, Band { low: load.flow, high: load.flow })
    }
  }
}

test "the most friction that the files allow doesn't overflow" {
  worst = Hose { ..narrow(), count: 1000, length_m: 1000, diameter_mm: 12, friction_factor: 0.02 }
  gear = Gear { ..truck(), hoses: [worst, Hose { ..worst, name: "other" }] }
  band = Band { low: max_flow - 1, high: max_flow - 1 }
  expect not may_have_load(gear, ground([(0, 0), (100_000, 0)], [(0, 0)]), band)
}
