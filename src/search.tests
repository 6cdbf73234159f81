import ./gear { Hose, Pump }
import ./samples { ground, letters, narrow, truck, twin, wide }
import ./stock { TooManyKinds }

fn best_letters(gear: Gear, route: Route) -> Text {
  letters((best_plan(gear, route) else return "none").legs)
}

test "the wide hose and both pumps are used" {
  found = best_letters(truck(), ground([(0, 0), (120, 30)], [(0, 120)]))
  expect (found.count("P"), found.count("w"), found.count("n")) == (2, 2, 2)
}

test "a pump stays on the truck if no coupling falls on its spot" {
  gear = Gear { ..truck(), hoses: [narrow()] }
  expect best_letters(gear, ground([(0, 0), (120, 30)], [(0, 0), (61, 89)])) == "Pnnnn"
  expect best_letters(gear, ground([(0, 0), (120, 30)], [(0, 0), (61, 90)])) == "PnnnPn"
}

test "a pump stays on the truck if it would burst the hose" {
  gear = Gear { ..truck(), hoses: [Hose { ..narrow(), rating_kpa: 700 }] }
  expect best_letters(gear, ground([(0, 0), (90, 0)], [(0, 90)])) == "Pnnn"
}

test "narrow hose is used to hold a crest up" {
  gear = Gear { ..truck(), hoses: [Hose { ..wide(), count: 10 }, narrow()] }
  found = best_letters(gear, ground([(0, 0), (90, 55), (180, 0)], [(0, 0)]))

  // With one more wide hose, the flow would be 155 L/min, and the crest would be at 42 kPa.
  expect found == "Pwwwwnn"
}

test "a dam above the nozzle needs no pump" {
  route = Route { ..ground([(0, -6), (60, -40)], []), water_level_m: 0 }
  expect best_letters(truck(), route) == "ww"
}

test "there's no plan without enough hose, or without a pump at a low dam" {
  expect best_letters(truck(), ground([(0, 0), (361, 0)], [(0, 361)])) == "none"
  expect best_letters(truck(), ground([(0, 0), (60, 0)], [(1, 60)])) == "none"
  expect best_letters(Gear { ..truck(), hoses: [] }, ground([(0, 0), (1, 0)], [(0, 0)])) == "none"
}

test "too many kinds of gear are refused" {
  pumps = List.filled_by(64, i => Pump { ..twin(), name: "pump {i}", count: 1 })
  expect best_plan(Gear { ..truck(), pumps }, ground([(0, 0), (30, 0)], [])) fails TooManyKinds {}
}
