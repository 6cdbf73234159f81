import json
import ./units { one_kpa }

const ridge_json = `{"name": "Ridge", "water_level_m": 99, "nozzle": {"lpm": 150, "kpa": 700},`
  + ` "profile": [{"at_m": 0, "height_m": 100}, {"at_m": 100, "height_m": 149},`
  + ` {"at_m": 150, "height_m": 124.5}],`
  + ` "pump_spots": [{"name": "bank", "from_m": 0, "to_m": 0},`
  + ` {"name": "gate", "from_m": 55, "to_m": 70}]}`

fn ridge() -> Route { json.decode_strict<Route>(ridge_json) }

fn complaint(from: Str, to: Str) -> Text {
  _ = json.decode_strict<Route>(ridge_json.replace(from, to)) catch e { return "{e}" }
  "none"
}

test "the ground runs straight between survey points, and is level past the nozzle" {
  route = ridge()
  expect route.length() == 150
  expect [0, 10, 100, 101, 150, 170].map(at => route.height_mm(Size(at)))
    == [100_000, 104_900, 149_000, 148_510, 124_500, 124_500]
}

test "the climb is counted from the water's surface" {
  expect ridge().climb(0) == 9_807_000
  expect ridge().climb(100) / one_kpa == 490
  expect Route { ..ridge(), water_level_m: 102 }.climb(0) == -19_614_000
}

test "a spot includes both its ends" {
  route = ridge()
  expect [0, 1, 54, 55, 70, 71].map(at => "{route.spot_at(at)?.name else "-"}")
    == ["bank", "-", "-", "gate", "gate", "-"]
}

test "mistakes in a route are refused" {
  expect complaint(`"at_m": 0`, `"at_m": 5`).contains("from 0 m, at rising distances")
  expect complaint(`"at_m": 150`, `"at_m": 100`).contains("from 0 m, at rising distances")
  expect complaint("124.5", "98.9").contains("can't rise or fall by more")
  expect complaint("124.5", "99") == "none"
  expect complaint("55", "71").contains("from_m is past to_m")
  expect complaint(`"to_m": 70`, `"to_m": 151`).contains("past the end of the profile")
  expect complaint(`"to_m": 70`, `"to_m": 150`) == "none"
}

test "each number is read at both ends of its range, and refused just past them" {
  (field, usual, inside, outside) = each(
    ("at_m", "150", ["125", "100000"], ["124", "100001"]),
    ("water_level_m", "99", ["-10000", "10000"], ["-10000.001", "10000.001"]),
    ("lpm", "150", ["1", "2000"], ["0", "2001"]),
    ("kpa", "700", ["100", "5000"], ["99", "5001"]),
  )
  for value in inside[..] + outside {
    is_read = complaint("\"{field}\": {usual}", "\"{field}\": {value}") == "none"
    expect is_read == inside.has(value)
  }
}
