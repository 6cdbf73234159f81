import ./samples { ground, lay, truck }

// The figures here were worked out apart from the program.
test "a card has a row for each pump, each change of hose and the nozzle" {
  plan = Plan(truck(), ground([(0, 1), (170, 52)], [(0, 0), (90, 95)]), lay("PwwnPnnn"))
  expect laying_card(plan) == """
    LAYING CARD: Test
    Delivers 152.4 L/min at 516 kPa.
    The nozzle is 170 m away, and 52.0 m above the water.

    Gear   Use  Spare
    Twin     2      0
    38 mm    4      6
    65 mm    2      0

    At m  Height  What          In kPa  Out kPa  Then lay
       0     1.0  Twin at spot     -10      585  2 × 65 mm
      60    19.0  Change hose               403  1 × 38 mm
      90    28.0  Twin at spot     276      871  3 × 38 mm
     170    52.0  Nozzle           516
    The last hose has 10 m of slack.

    The pumps add        1,190  kPa, which goes to:
      the climb            510
      friction in 38 mm    158
      friction in 65 mm      5
      the nozzle           516

    Bottleneck: the nozzle, which takes 516 kPa.
    Closest limit: the intake at 90 m has 276 kPa, and needs 100.
    WARNING: Shutting the nozzle can burst the line.
      With it shut, 38 mm at 90 m has 1,525 kPa, and is rated for 1,400.

    """
}

test "a line with no pump starts with a gravity feed" {
  card = laying_card(Plan(truck(), ground([(0, -6), (60, -40)], []), lay("ww")))
  expect card.contains("40.0 m below the water")
  expect card.contains("   0    -6.0  Gravity feed               59  2 × 65 mm\n")
  expect not card.contains("slack")
}
