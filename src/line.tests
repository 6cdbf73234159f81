import ./samples { ground, lay }

// Each flow here is the root of a quadratic, worked out apart from the program. In kPa, a pump adds
// 900 - 2Q, the nozzle takes 500 (Q / 150)², and a metre of narrow hose takes 4500 Q² / 38⁵.

test "one pump on the flat balances the friction and the nozzle" {
  expect balance(ground([(0, 0), (90, 0)], []), lay("Pnnn")) == 14_852
}

test "two pumps up a hill give the same flow wherever they stand" {
  expect balance(ground([(0, 0), (90, 40)], []), lay(each("PnPnn", "PnnPn"))) == 16_527
}

test "hose that's left over at the nozzle still has friction" {
  expect balance(ground([(0, 0), (61, 0)], []), lay("Pnnn")) == 14_852
}

test "water runs downhill with no pump" {
  expect balance(ground([(0, 0), (90, -40)], []), lay("nnn")) == 11_979
}

test "no water reaches a nozzle that's too high" {
  expect balance(ground([(0, 0), (120, 92)], []), lay("Pnnnn")) is none
  expect balance(ground([(0, 0), (30, 0)], []), lay("n")) is none
}
