import ./samples { ground, lay, truck }

fn one_pump(points: [(Int, Int)], line: Str) -> Plan {
  Plan(truck(), ground(points, [(0, 0)]), lay(line))
}

test "the bottleneck is the largest loss, but not a nozzle that's short of pressure" {
  expect bottleneck(one_pump([(0, 0), (90, 0)], "Pnnn"))
    == "Bottleneck: friction in 38 mm, which takes 113 kPa.\n"
  expect bottleneck(one_pump([(0, 0), (90, 30)], "Pnnn"))
    == "Bottleneck: the climb, which takes 294 kPa.\n"
  expect bottleneck(one_pump([(0, 0), (60, 0)], "Pww")).starts_with("Bottleneck: the nozzle")
}

test "the closest limit may be a crest or a rating, but not the lift at the source" {
  expect closest_limit(one_pump([(0, 0), (50, 45), (90, 5)], "Pnnn"))
    == "Closest limit: 38 mm at 50 m has 113 kPa, and needs 50.\n"
  expect closest_limit(one_pump([(0, 0), (40, -30), (60, -10)], "Pww"))
    == "Closest limit: 65 mm at 40 m has 848 kPa, and is rated for 1,000.\n"
}

test "each warning comes only when it applies" {
  expect warnings(one_pump([(0, 0), (60, 0)], "Pww")) == ""
  expect warnings(one_pump([(0, 0), (90, 0)], "Pnnn"))
    == "WARNING: The nozzle is below its rated 500 kPa, so the jet will be weak.\n"

  // With the nozzle shut, the pump adds 900 kPa, and each metre of the dip adds 9.8 more.
  expect warnings(one_pump([(0, 0), (40, -10), (60, 0)], "Pww")) == ""
  expect warnings(one_pump([(0, 0), (40, -11), (60, 0)], "Pww"))
    .ends_with("With it shut, 65 mm at 40 m has 1,008 kPa, and is rated for 1,000.\n")
}

test "a gravity line can burst when it's shut, too" {
  plan = Plan(truck(), ground([(0, -6), (150, -150)], []), lay("nnnnn"))
  expect warnings(plan) == """
    WARNING: Shutting the nozzle can burst the line.
      With it shut, 38 mm at 150 m has 1,471 kPa, and is rated for 1,400.

    """
}
