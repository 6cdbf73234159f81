import ./samples { ground, lay, truck }
import ./units { one_lpm, whole_kpa }

// Returns each pump's setting and what it adds. At this flow a pump can add 700 kPa, a narrow hose
// loses 17 and the nozzle takes 222.
fn at_100_lpm(points: [(Int, Int)], line: Str) -> List<(Int, Int)> {
  set_pumps(truck(), ground(points, [(0, 90)]), lay(line), 100 * one_lpm).stages
    .filter(stage => stage.leg.pump is not none)
    .map(stage => (whole_kpa(stage.outlet), whole_kpa(stage.outlet - stage.intake)))
}

test "a pump is set to feed the nozzle, or to fill the hose at a crest" {
  expect at_100_lpm([(0, 0), (90, 0)], "Pnnn") == [(273, 273)]
  expect at_100_lpm([(0, 0), (45, 40), (90, 0)], "Pnnn") == [(468, 468)]
}

test "a pump only feeds the next one's intake, unless that one is flat out" {
  expect at_100_lpm([(0, 0), (30, 0), (90, 50)], "PnPnn") == [(117, 117), (747, 647)]
  expect at_100_lpm([(0, 0), (30, 0), (90, 60)], "PnPnn") == [(162, 162), (845, 700)]
}

test "a pump that isn't needed adds nothing" {
  expect at_100_lpm([(0, -10), (90, -50)], "Pnnn") == [(98, 0)]
}

test "a hill that's too high asks too much of the pump" {
  expect at_100_lpm([(0, 0), (90, 50)], "Pnnn") fails :bad_throttle
}
