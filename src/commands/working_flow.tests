// The cards that the command prints with --flow.

import server/scenarios { run_command, write_file }
import /src/gear { Hose }
import /src/main { expect_printed, ridge_file, with_tool }
import /src/route { Spot }
import /src/samples { wide }
import ./fixtures { from_dam, one_pump, twin_gear }

test "a flow has to be rated, or a whole number from 1 to 2,000" with scenarios {
  with_tool(() => {
    for flow in ["0", "2001", "-5", "+5", "1.5", "1,000", "1e2", "Rated", "", "9".repeat(30)] {
      refused = run_command("--flow={flow} gear ridge")
      expect refused.exit_code == 2 and refused.stdout == "" and refused.stderr.contains("--flow")
    }

    expect run_command("--flow 0 gear ridge").exit_code == 2
    expect run_command("gear ridge --flow").exit_code == 2
    expect run_command("--flow 1 gear ridge").stdout.contains("\nDelivers 1.0 L/min at 0 kPa.\n")
    expect run_command("--flow 2000 gear ridge").stdout.contains(" delivers 2,000 L/min.\n")
  })
}

test "a rated flow is taken from each route's own nozzle" with scenarios {
  with_tool(() => {
    write_file("fine", ridge_file.replace(`"lpm": 230`, `"lpm": 100`))
    both = run_command("--flow rated gear ridge fine")
    expect both.exit_code == 1 and both.stderr == ""
    expect both.stdout.contains("\nNo safe line delivers 230 L/min.\n")
    expect both.stdout.contains("\nDelivers 100.0 L/min at 700 kPa.\n")
  })
}

test "a working flow takes one pump of two, and keeps the weak hose away from it" with scenarios {
  var gear = twin_gear(4, 1)
  gear.hoses.push(Hose { ..wide(), rating_kpa: 600 })
  gear.pumps.insert(0, one_pump("Single", [(0, 600), (250, 440), (500, 80)]))
  var route = from_dam("Hay shed", 98, (150, 500), [(0, 100), (115, 106)])
  route.pump_spots.push(Spot { name: "gate", from_m: 55, to_m: 65 })
  expect_printed(gear, route, "--flow rated", stdout: """
    LAYING CARD: Hay shed
    Delivers 150.0 L/min at 500 kPa.
    The nozzle is 115 m away, and 8.0 m above the water.

    Gear    Use  Spare
    Single    0      1
    Twin      1      0
    38 mm     2      2
    65 mm     2      0

    At m  Height  What         In kPa  Out kPa  Then lay
       0   100.0  Twin at dam     -20      641  2 × 38 mm
      60   103.1  Change hose              533  2 × 65 mm
     115   106.0  Nozzle          500
    The last hose has 5 m of slack.

    Set the pump at 0 m to 641 kPa. It adds 660 of a possible 700.

    The pumps add        660  kPa, which goes to:
      the climb           78
      friction in 38 mm   77
      friction in 65 mm    5
      the nozzle         500

    Bottleneck: the nozzle, which takes 500 kPa.
    Closest limit: 65 mm at 60 m has 533 kPa, and is rated for 600.
    WARNING: Shutting the nozzle can burst the line.
      With it shut, 65 mm at 60 m has 790 kPa, and is rated for 600.

    """)
}

test "a pump is set to just feed the next one, which stands for the lowest peak" with scenarios {
  var route = from_dam("Top tank", 99, (150, 500), [(0, 100), (240, 172)])
  route.pump_spots.push(Spot { name: "track", from_m: 85, to_m: 125 })
  expect_printed(twin_gear(8, 2), route, "--flow 115", stdout: """
    LAYING CARD: Top tank
    Delivers 115.0 L/min at 294 kPa.
    The nozzle is 240 m away, and 73.0 m above the water.

    Gear   Use  Spare
    Twin     2      0
    38 mm    8      0

    At m  Height  What           In kPa  Out kPa  Then lay
       0   100.0  Twin at dam       -10      543  4 × 38 mm
     120   136.0  Twin at track     100      737  4 × 38 mm
     240   172.0  Nozzle            294

    Set the pump at 0 m to 543 kPa. It adds 553 of a possible 742.
    Set the pump at 120 m to 737 kPa. It adds 637 of a possible 742.

    The pumps add        1,190  kPa, which goes to:
      the climb            716
      friction in 38 mm    180
      the nozzle           294

    Bottleneck: the climb, which takes 716 kPa.
    Closest limit: the intake at 120 m has 100 kPa, and needs 100.
    WARNING: The nozzle is below its rated 500 kPa, so the jet will be weak.

    """)
}

test "a pump helps a later one that's flat out" with scenarios {
  var route = from_dam("Woolshed", 99, (200, 500), [(0, 100), (60, 104), (180, 122)])
  route.pump_spots.push(Spot { name: "yards", from_m: 55, to_m: 65 })
  expect_printed(twin_gear(6, 2), route, "--flow rated", stdout: """
    LAYING CARD: Woolshed
    Delivers 200.0 L/min at 500 kPa.
    The nozzle is 180 m away, and 23.0 m above the water.

    Gear   Use  Spare
    Twin     2      0
    38 mm    6      0

    At m  Height  What           In kPa  Out kPa  Then lay
       0   100.0  Twin at dam       -10      525  2 × 38 mm
      60   104.0  Twin at yards     349      949  4 × 38 mm
     180   122.0  Nozzle            500

    Set the pump at 0 m to 525 kPa. It adds 534 of a possible 600.
    Set the pump at 60 m to 949 kPa. It adds 600 of a possible 600.

    The pumps add        1,134  kPa, which goes to:
      the climb            226
      friction in 38 mm    409
      the nozzle           500

    Bottleneck: the nozzle, which takes 500 kPa.
    Closest limit: the intake at 60 m has 349 kPa, and needs 100.
    WARNING: Shutting the nozzle can burst the line.
      With it shut, 38 mm at 60 m has 1,645 kPa, and is rated for 1,400.

    """)
}

test "the excess after a crest is gated off" with scenarios {
  route = from_dam("Over the ridge", 99, (100, 400), [(0, 100), (70, 135), (180, 78)])
  expect_printed(twin_gear(6, 1), route, "--flow 100", stdout: """
    LAYING CARD: Over the ridge
    Delivers 100.0 L/min at 400 kPa.
    The nozzle is 180 m away, and 21.0 m below the water.

    Gear   Use  Spare
    Twin     1      0
    38 mm    6      0

    At m  Height  What         In kPa  Out kPa  Then lay
       0   100.0  Twin at dam     -10      433  6 × 38 mm
     180    78.0  Nozzle          547

    Set the pump at 0 m to 433 kPa. It adds 443 of a possible 760.
    Gate the nozzle back by 147 kPa.

    The pumps add          443  kPa, which goes to:
      the climb           -206
      friction in 38 mm    102
      the nozzle's valve   147
      the nozzle           400

    Bottleneck: the nozzle, which takes 400 kPa.
    Closest limit: 38 mm at 70 m has 50 kPa, and needs 50.

    """)
}

test "a gravity feed has only its valve to set" with scenarios {
  var route = from_dam("Header tank", 208, (100, 300), [(0, 200), (150, 140)])
  route.pump_spots[0].name = "tank"
  expect_printed(twin_gear(5, 1), route, "--flow 120", stdout: """
    LAYING CARD: Header tank
    Delivers 120.0 L/min at 432 kPa.
    The nozzle is 150 m away, and 68.0 m below the water.

    Gear   Use  Spare
    Twin     0      1
    38 mm    5      0

    At m  Height  What          In kPa  Out kPa  Then lay
       0   200.0  Gravity feed               78  5 × 38 mm
     150   140.0  Nozzle           544

    Gate the nozzle back by 112 kPa.

    The pumps add            0  kPa, which goes to:
      the climb           -667
      friction in 38 mm    123
      the nozzle's valve   112
      the nozzle           432

    Bottleneck: the nozzle, which takes 432 kPa.
    Closest limit: 38 mm at 0 m has 78 kPa, and needs 50.
    WARNING: The nozzle is well above its rated 300 kPa, so it will be hard to hold.

    """)
}

test "throttling a pump makes old hose safe, until the nozzle is shut" with scenarios {
  route = from_dam("Old hose", 99, (100, 400), [(0, 100), (90, 103)])
  expect_printed(twin_gear(3, 1, rating_kpa: 600), route, "--flow rated", stdout: """
    LAYING CARD: Old hose
    Delivers 100.0 L/min at 400 kPa.
    The nozzle is 90 m away, and 4.0 m above the water.

    Gear   Use  Spare
    Twin     1      0
    38 mm    3      0

    At m  Height  What         In kPa  Out kPa  Then lay
       0   100.0  Twin at dam     -10      481  3 × 38 mm
      90   103.0  Nozzle          400

    Set the pump at 0 m to 481 kPa. It adds 490 of a possible 760.

    The pumps add        490  kPa, which goes to:
      the climb           39
      friction in 38 mm   51
      the nozzle         400

    Bottleneck: the nozzle, which takes 400 kPa.
    Closest limit: 38 mm at 0 m has 481 kPa, and is rated for 600.
    WARNING: Shutting the nozzle can burst the line.
      With it shut, 38 mm at 0 m has 601 kPa, and is rated for 600.

    """)
}
