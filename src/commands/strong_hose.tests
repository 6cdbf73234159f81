// No card lays a hose while a stronger one like it stays spare.

import server/scenarios
import /src/crew { laid_line }
import /src/gear { Gear, Hose }
import /src/jobs { job, working_lpm }
import /src/main { expect_printed, run_job, with_tool }
import /src/model { has_stronger_spare, hose_counts }
import /src/samples { narrow }
import ./fixtures { from_dam, twin_gear }

// The old hose is listed first, and there's enough of either for the route.
fn old_and_new() -> Gear {
  worn = Hose { ..narrow(), name: "old", rating_kpa: 700 }
  Gear { ..twin_gear(0, 1), hoses: [worn, Hose { ..narrow(), name: "new" }] }
}

test "flat out, the strong hose is laid, and the weak stays on the truck" with scenarios {
  route = from_dam("Flat", 0, (230, 700), [(0, 0), (150, 0)])
  expect_printed(old_and_new(), route, stdout: """
    LAYING CARD: Flat
    Delivers 173.3 L/min at 398 kPa.
    The nozzle is 150 m away, and 0.0 m above the water.

    Gear  Use  Spare
    Twin    1      0
    old     0     10
    new     5      5

    At m  Height  What         In kPa  Out kPa  Then lay
       0     0.0  Twin at dam       0      653  5 × new
     150     0.0  Nozzle          398

    The pumps add      653  kPa, which goes to:
      the climb          0
      friction in new  256
      the nozzle       398

    Bottleneck: friction in new, which takes 256 kPa.
    Closest limit: new at 150 m has 398 kPa, and needs 50.
    WARNING: The nozzle is below its rated 700 kPa, so the jet will be weak.

    """)
}

test "at a working flow, the strong hose is laid, and the weak stays on the truck" with scenarios {
  route = from_dam("Flat", 0, (230, 700), [(0, 0), (150, 0)])
  expect_printed(old_and_new(), route, "--flow 170", stdout: """
    LAYING CARD: Flat
    Delivers 170.0 L/min at 382 kPa.
    The nozzle is 150 m away, and 0.0 m above the water.

    Gear  Use  Spare
    Twin    1      0
    old     0     10
    new     5      5

    At m  Height  What         In kPa  Out kPa  Then lay
       0     0.0  Twin at dam       0      629  5 × new
     150     0.0  Nozzle          382

    Set the pump at 0 m to 629 kPa. It adds 629 of a possible 660.

    The pumps add      629  kPa, which goes to:
      the climb          0
      friction in new  246
      the nozzle       382

    Bottleneck: friction in new, which takes 246 kPa.
    Closest limit: new at 150 m has 382 kPa, and needs 50.
    WARNING: The nozzle is below its rated 700 kPa, so the jet will be weak.

    """)
}

test "strong hose that runs short is all used, but not one with more friction" with scenarios {
  var gear = old_and_new()
  gear.hoses[1].count = 3
  lined = Hose { ..narrow(), name: "lined", count: 5, rating_kpa: 2100, friction_factor: 0.007 }
  gear.hoses.insert(1, lined)
  route = from_dam("Hay shed", -1, (230, 700), [(0, 0), (150, 12)])
  expect_printed(gear, route, stdout: """
    LAYING CARD: Hay shed
    Delivers 159.5 L/min at 337 kPa.
    The nozzle is 150 m away, and 13.0 m above the water.

    Gear   Use  Spare
    Twin     1      0
    old      2      8
    lined    0      5
    new      3      0

    At m  Height  What         In kPa  Out kPa  Then lay
       0     0.0  Twin at dam     -10      671  3 × new
      90     7.2  Change hose              471  2 × old
     150    12.0  Nozzle          337

    The pumps add      681  kPa, which goes to:
      the climb        127
      friction in old   87
      friction in new  130
      the nozzle       337

    Bottleneck: friction in new, which takes 130 kPa.
    Closest limit: old at 90 m has 471 kPa, and is rated for 700.
    WARNING: The nozzle is below its rated 700 kPa, so the jet will be weak.
    WARNING: Shutting the nozzle can burst the line.
      With it shut, old at 90 m has 800 kPa, and is rated for 700.

    """)
}

test "at a working flow, strong hose that runs short is all used, next to the pump" with scenarios {
  var gear = old_and_new()
  gear.hoses[0].rating_kpa = 450
  gear.hoses[1].count = 2
  route = from_dam("Stockyards", 0, (100, 400), [(0, 0), (150, -1)])
  expect_printed(gear, route, "--flow rated", stdout: """
    LAYING CARD: Stockyards
    Delivers 100.0 L/min at 400 kPa.
    The nozzle is 150 m away, and 1.0 m below the water.

    Gear  Use  Spare
    Twin    1      0
    old     3      7
    new     2      0

    At m  Height  What         In kPa  Out kPa  Then lay
       0     0.0  Twin at dam       0      475  2 × new
      60    -0.4  Change hose              445  3 × old
     150    -1.0  Nozzle          400

    Set the pump at 0 m to 475 kPa. It adds 475 of a possible 760.

    The pumps add      475  kPa, which goes to:
      the climb        -10
      friction in old   51
      friction in new   34
      the nozzle       400

    Bottleneck: the nozzle, which takes 400 kPa.
    Closest limit: old at 60 m has 445 kPa, and is rated for 450.
    WARNING: Shutting the nozzle can burst the line.
      With it shut, old at 150 m has 605 kPa, and is rated for 450.

    """)
}

test "no drawn card lays a hose while a stronger one like it stays spare" with scenarios {
  set_time_limit(120s)
  with_tool(() => {
    var cards = 0
    for seed in 0..100 {
      (gear, route) = job(:aged, seed)
      flow = "--flow {working_lpm(route, seed)}"
      for options in ["", flow, "{flow} --gauge 50"] {
        printed = run_job(gear, route, options)
        if printed.exit_code == 1 { continue }
        expect not has_stronger_spare(gear, hose_counts(gear, laid_line(gear, printed.stdout)))
        cards += 1
      }
    }

    expect cards >= 100
  })
}
