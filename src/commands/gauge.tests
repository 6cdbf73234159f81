// What the command prints with --gauge.

import server/scenarios { CommandResult, run_command }
import /src/gear { Gear }
import /src/main { expect_printed, run_job, run_routes, with_tool }
import /src/route { Route, Spot }
import ./fixtures { from_dam, twin_gear }

test "a gauge needs a flow, and a whole number from 1 to 100" with scenarios {
  with_tool(() => {
    alone = run_command("--gauge 50 gear ridge")
    expect alone.exit_code == 2 and alone.stdout == "" and alone.stderr.contains("needs --flow")
    for step in ["0", "101", "-5", "+5", "2.5", "1e1", "rated", "", "9".repeat(30)] {
      refused = run_command("--flow rated --gauge={step} gear ridge")
      expect refused.exit_code == 2 and refused.stdout == "" and refused.stderr.contains("--gauge")
    }

    expect run_command("--flow rated --gauge 0 gear ridge").exit_code == 2
    expect run_command("--flow 120 gear ridge --gauge").exit_code == 2
    expect run_command("--flow 120 --gauge 1 gear ridge").stdout.contains(" at 375 m to 614 kPa.")
    expect run_command("--gauge 100 --flow 120 gear ridge").stdout.contains(" at 375 m to 700 kPa.")
  })
}

test "each setting goes up to a mark, and the extra is gated off" with scenarios {
  var route = from_dam("Shearing shed", 99, (150, 500), [(0, 100), (240, 166)])
  route.pump_spots.push(Spot { name: "track", from_m: 115, to_m: 125 })
  expect_printed(twin_gear(8, 2), route, "--flow 120 --gauge 50", stdout: """
    LAYING CARD: Shearing shed
    Delivers 120.0 L/min at 320 kPa.
    The nozzle is 240 m away, and 67.0 m above the water.

    Gear   Use  Spare
    Twin     2      0
    38 mm    8      0

    At m  Height  What           In kPa  Out kPa  Then lay
       0   100.0  Twin at dam       -10      550  4 × 38 mm
     120   133.0  Twin at track     128      750  4 × 38 mm
     240   166.0  Nozzle            328

    Set the pump at 0 m to 550 kPa. It adds 560 of a possible 736.
    Set the pump at 120 m to 750 kPa. It adds 622 of a possible 736.
    Gate the nozzle back by 8 kPa.

    The pumps add         1,182  kPa, which goes to:
      the climb             657
      friction in 38 mm     196
      the nozzle's valve      8
      the nozzle            320

    Bottleneck: the climb, which takes 657 kPa.
    Closest limit: the intake at 120 m has 128 kPa, and needs 100.
    WARNING: The nozzle is below its rated 500 kPa, so the jet will be weak.

    """)
}

test "a setting that's exactly on a mark stays" with scenarios {
  route = from_dam("Down the gully", 99, (100, 300), [(0, 100), (150, 54)])
  gear = Gear { ..twin_gear(5, 1), min_hose_kpa: 60 }
  expect_printed(gear, route, "--flow rated --gauge 20", stdout: """
    LAYING CARD: Down the gully
    Delivers 100.0 L/min at 300 kPa.
    The nozzle is 150 m away, and 45.0 m below the water.

    Gear   Use  Spare
    Twin     1      0
    38 mm    5      0

    At m  Height  What         In kPa  Out kPa  Then lay
       0   100.0  Twin at dam     -10       60  5 × 38 mm
     150    54.0  Nozzle          426

    Set the pump at 0 m to 60 kPa. It adds 70 of a possible 760.
    Gate the nozzle back by 126 kPa.

    The pumps add           70  kPa, which goes to:
      the climb           -441
      friction in 38 mm     85
      the nozzle's valve   126
      the nozzle           300

    Bottleneck: the nozzle, which takes 300 kPa.
    Closest limit: 38 mm at 0 m has 60 kPa, and needs 60.

    """)
}

// Its lowest setting is 500.15 kPa.
fn house_block() -> Route {
  from_dam("House block", 99, (100, 400), [(0, 100), (90, 105)])
}

test "a setting is raised before it's rounded" with scenarios {
  expect_printed(twin_gear(3, 1), house_block(), "--flow rated --gauge 25", stdout: """
    LAYING CARD: House block
    Delivers 100.0 L/min at 400 kPa.
    The nozzle is 90 m away, and 6.0 m above the water.

    Gear   Use  Spare
    Twin     1      0
    38 mm    3      0

    At m  Height  What         In kPa  Out kPa  Then lay
       0   100.0  Twin at dam     -10      525  3 × 38 mm
      90   105.0  Nozzle          425

    Set the pump at 0 m to 525 kPa. It adds 535 of a possible 760.
    Gate the nozzle back by 25 kPa.

    The pumps add         535  kPa, which goes to:
      the climb            59
      friction in 38 mm    51
      the nozzle's valve   25
      the nozzle          400

    Bottleneck: the nozzle, which takes 400 kPa.
    Closest limit: 38 mm at 90 m has 425 kPa, and needs 50.

    """)
}

test "a pump that was flat out reaches its mark once the one before it is raised" with scenarios {
  var route = from_dam("Woolshed", 99, (200, 500), [(0, 100), (60, 104), (180, 122)])
  route.pump_spots.push(Spot { name: "yards", from_m: 55, to_m: 65 })
  expect_printed(twin_gear(6, 2), route, "--flow rated --gauge 50", stdout: """
    LAYING CARD: Woolshed
    Delivers 200.0 L/min at 500 kPa.
    The nozzle is 180 m away, and 23.0 m above the water.

    Gear   Use  Spare
    Twin     2      0
    38 mm    6      0

    At m  Height  What           In kPa  Out kPa  Then lay
       0   100.0  Twin at dam       -10      550  2 × 38 mm
      60   104.0  Twin at yards     374      950  4 × 38 mm
     180   122.0  Nozzle            501

    Set the pump at 0 m to 550 kPa. It adds 560 of a possible 600.
    Set the pump at 60 m to 950 kPa. It adds 576 of a possible 600.
    Gate the nozzle back by 1 kPa.

    The pumps add         1,135  kPa, which goes to:
      the climb             226
      friction in 38 mm     409
      the nozzle's valve      1
      the nozzle            500

    Bottleneck: the nozzle, which takes 500 kPa.
    Closest limit: the intake at 60 m has 374 kPa, and needs 100.
    WARNING: Shutting the nozzle can burst the line.
      With it shut, 38 mm at 60 m has 1,646 kPa, and is rated for 1,400.

    """)
}

test "a gauge changes nothing on a card with no pump, or a route with no plan" with scenarios {
  var tank = from_dam("Header tank", 208, (100, 300), [(0, 200), (150, 140)])
  tank.pump_spots[0].name = "tank"
  paddock = from_dam("Top paddock", 99, (100, 400), [(0, 100), (180, 140)])
  stdout = """
    LAYING CARD: Header tank
    Delivers 100.0 L/min at 300 kPa.
    The nozzle is 150 m away, and 68.0 m below the water.

    Gear   Use  Spare
    Twin     0      1
    38 mm    5      1

    At m  Height  What          In kPa  Out kPa  Then lay
       0   200.0  Gravity feed               78  5 × 38 mm
     150   140.0  Nozzle           582

    Gate the nozzle back by 282 kPa.

    The pumps add            0  kPa, which goes to:
      the climb           -667
      friction in 38 mm     85
      the nozzle's valve   282
      the nozzle           300

    Bottleneck: the nozzle, which takes 300 kPa.
    Closest limit: 38 mm at 0 m has 78 kPa, and needs 50.


    NO PLAN: Top paddock
    No safe line delivers 100 L/min.
    The most below that is 86 L/min.

    """

  with_tool(() => {
    expect run_routes(twin_gear(6, 1), [tank, paddock], "--flow rated --gauge 50")
      == CommandResult { exit_code: 1, stdout }
  })
}

test "a pump that can't reach its mark is set between marks" with scenarios {
  var route = from_dam("Silos", 99, (200, 500), [(0, 100), (60, 104), (180, 124)])
  route.pump_spots.push(Spot { name: "yards", from_m: 55, to_m: 65 })
  expect_printed(twin_gear(6, 2), route, "--flow rated --gauge 50", stdout: """
    LAYING CARD: Silos
    Delivers 200.0 L/min at 500 kPa.
    The nozzle is 180 m away, and 25.0 m above the water.

    Gear   Use  Spare
    Twin     2      0
    38 mm    6      0

    At m  Height  What           In kPa  Out kPa  Then lay
       0   100.0  Twin at dam       -10      550  2 × 38 mm
      60   104.0  Twin at yards     374      969  4 × 38 mm
     180   124.0  Nozzle            500

    Set the pump at 0 m to 550 kPa. It adds 560 of a possible 600.
    Set the pump at 60 m to 969 kPa, between marks. It adds 594 of a possible 600.

    The pumps add        1,154  kPa, which goes to:
      the climb            245
      friction in 38 mm    409
      the nozzle           500

    Bottleneck: the nozzle, which takes 500 kPa.
    Closest limit: the intake at 60 m has 374 kPa, and needs 100.
    WARNING: Shutting the nozzle can burst the line.
      With it shut, 38 mm at 60 m has 1,665 kPa, and is rated for 1,400.

    """)
}

test "a pump stays between marks if its mark would burst the hose" with scenarios {
  route = from_dam("Old hose", 99, (100, 400), [(0, 100), (90, 103)])
  (rating_kpa, setting) =
    each((500, "500 kPa. It adds 510"), (499, "481 kPa, between marks. It adds 490"))

  with_tool(() => {
    printed = run_job(twin_gear(3, 1, rating_kpa), route, "--flow rated --gauge 50")
    expect printed.exit_code == 0
    expect printed.stdout.contains("\nSet the pump at 0 m to {setting} of a possible 760.\n")
  })
}

test "a kept setting that prints as a mark isn't said to be between marks" with scenarios {
  gear = twin_gear(3, 1, rating_kpa: 510)
  with_tool(() => {
    printed = run_job(gear, house_block(), "--flow rated --gauge 25")
    expect printed.stdout.contains("\nSet the pump at 0 m to 500 kPa. It adds 510 of")
    expect printed == run_job(gear, house_block(), "--flow rated")
  })
}

test "a crew is warned off a mark that would put a hose over its rating" with scenarios {
  route = from_dam("Flat", 0, (100, 460), [(0, 0), (60, 0)])
  expect_printed(twin_gear(10, 1, rating_kpa: 499), route, "--flow rated --gauge 50", stdout: """
    LAYING CARD: Flat
    Delivers 100.0 L/min at 460 kPa.
    The nozzle is 60 m away, and 0.0 m above the water.

    Gear   Use  Spare
    Twin     1      0
    38 mm    2      8

    At m  Height  What         In kPa  Out kPa  Then lay
       0     0.0  Twin at dam       0      494  2 × 38 mm
      60     0.0  Nozzle          460

    Set the pump at 0 m to 494 kPa, between marks. It adds 494 of a possible 760.

    The pumps add        494  kPa, which goes to:
      the climb            0
      friction in 38 mm   34
      the nozzle         460

    Bottleneck: the nozzle, which takes 460 kPa.
    Closest limit: 38 mm at 0 m has 494 kPa, and is rated for 499.
    WARNING: Shutting the nozzle can burst the line.
      With it shut, 38 mm at 0 m has 614 kPa, and is rated for 499.
    WARNING: Don't raise the pump at 0 m to 500 kPa. That would put a hose over its rating.

    """)
}

test "a crew is warned off a mark over a rating even if the pump couldn't reach it" with scenarios {
  var route = from_dam("Silos", 99, (200, 500), [(0, 100), (60, 104), (180, 124)])
  route.pump_spots.push(Spot { name: "yards", from_m: 55, to_m: 65 })
  expect_printed(twin_gear(6, 2, rating_kpa: 990), route, "--flow rated --gauge 50", stdout: """
    LAYING CARD: Silos
    Delivers 200.0 L/min at 500 kPa.
    The nozzle is 180 m away, and 25.0 m above the water.

    Gear   Use  Spare
    Twin     2      0
    38 mm    6      0

    At m  Height  What           In kPa  Out kPa  Then lay
       0   100.0  Twin at dam       -10      550  2 × 38 mm
      60   104.0  Twin at yards     374      969  4 × 38 mm
     180   124.0  Nozzle            500

    Set the pump at 0 m to 550 kPa. It adds 560 of a possible 600.
    Set the pump at 60 m to 969 kPa, between marks. It adds 594 of a possible 600.

    The pumps add        1,154  kPa, which goes to:
      the climb            245
      friction in 38 mm    409
      the nozzle           500

    Bottleneck: the nozzle, which takes 500 kPa.
    Closest limit: 38 mm at 60 m has 969 kPa, and is rated for 990.
    WARNING: Shutting the nozzle can burst the line.
      With it shut, 38 mm at 60 m has 1,665 kPa, and is rated for 990.
    WARNING: Don't raise the pump at 60 m to 1,000 kPa. That would put a hose over its rating.

    """)
}
