import json

const hose_json =
  `{"name": "38 mm", "count": 9, "length_m": 30, "diameter_mm": 38, "rating_kpa": 1400}`

const pump_json = `{"name": "Twin", "count": 1, "min_intake_kpa": 100, "max_lift_m": 4.5,`
  + ` "curve": [{"lpm": 0, "kpa": 900}, {"lpm": 200, "kpa": 700}, {"lpm": 400, "kpa": 100}]}`

fn read(hoses: Str = hose_json, pumps: Str = pump_json) -> Gear {
  json.decode_strict<Gear>("\{\"min_hose_kpa\": 50, \"hoses\": [{hoses}], \"pumps\": [{pumps}]}")
}

fn complaint(hoses: Str = hose_json, pumps: Str = pump_json) -> Text {
  _ = read(hoses, pumps) catch e { return "{e}" }
  "none"
}

test "friction follows the fire service's formula" {
  // 9000 × 0.005 × 100 m × 250² / 38⁵ is 3.5496 bar.
  hose = read().hoses[0]
  expect hose.friction_per_metre(250 * one_lpm) * 100 / 1000 == 354_956
  expect hose.friction_per_metre(0) == 0
  expect Hose { ..hose, friction_factor: 0.01 }.friction_per_metre(250 * one_lpm) * 100 / one_kpa
    == 709
}

test "a pump follows its curve" {
  pump = read().pumps[0]
  expect [0, 50, 200, 300, 400].map(flow => pump.boost(flow * one_lpm))
    == [900, 850, 700, 400, 100].map(boost => boost * one_kpa)
  expect pump.top_flow() == 400 * one_lpm
}

test "twice the flow through a nozzle takes four times the pressure" {
  nozzle = Nozzle { lpm: 150, kpa: 700 }
  expect nozzle.pressure(75 * one_lpm) == 175 * one_kpa
  expect nozzle.pressure(300 * one_lpm) == 2800 * one_kpa
}

test "a curve has to start at no flow, and fall" {
  (from, to) = each(
    (`"lpm": 0`, `"lpm": 10`),
    (`"lpm": 400`, `"lpm": 200`),
    (`"kpa": 700`, `"kpa": 901`),
    (`, {"lpm": 200, "kpa": 700}, {"lpm": 400, "kpa": 100}`, ""),
  )
  expect complaint(pumps: pump_json.replace(from, to)).contains("needs two or more points")
}

test "mistakes in the gear are refused" {
  expect complaint() == "none"
  expect complaint(hoses: "{hose_json}, {hose_json}").contains("two hoses have the same name")
  expect complaint(pumps: "{pump_json}, {pump_json}").contains("two pumps have the same name")
  expect complaint(hoses: hose_json.replace("38 mm", `\u001b[2J`)).contains("control characters")
  expect complaint(hoses: hose_json.replace("30", "0")).contains("must be 1 to 1000")
  expect complaint(hoses: hose_json.replace("}", `, "friction": 0.01}`)).contains("friction")
}

test "names that a crew couldn't tell apart are refused" {
  alike = hose_json.replace("38 mm", each("38 mm ", " 38 mm", "38 MM"))
  expect complaint(hoses: "{hose_json}, {alike}").contains("two hoses have the same name")
  expect complaint(pumps: "{pump_json}, {pump_json.replace("Twin", "Twin ")}")
    .contains("two pumps have the same name")
  expect complaint(hoses: "{hose_json}, {hose_json.replace("38 mm", "38 mm B")}") == "none"
}

test "a name that was pasted with a no-break space is still the same name" {
  pasted = hose_json.replace("38 mm", "38\u{a0}mm")
  expect complaint(hoses: "{hose_json}, {pasted}").contains("two hoses have the same name")
}

// Returns each character that prints as nothing or as a gap, by Unicode's own lists.
fn unseen_chars() -> List<Char> {
  var found = List<Char>()
  for code in 0..=0x10ffff {
    c = Char.of(u32(code)) else continue
    if unicode.is_default_ignorable(c) or unicode.category(c) is :space_separator { found.push(c) }
  }

  found
}

// Says whether a file may have a hose, or a pump, with each of these names.
fn are_accepted(item_json: Str, names: [Str]) -> Bool {
  usual = if item_json == hose_json { `"38 mm"` } else { `"Twin"` }
  items = names.map(name => item_json.replace(usual, "\"{name}\"")).join(", ")
  (if item_json == hose_json { complaint(hoses: items) } else { complaint(pumps: items) }) == "none"
}

test "it takes something that can be seen to make a name, or to tell two apart" {
  item = each(hose_json, pump_json)
  for c in unseen_chars() {
    expect not are_accepted(item, ["{c}"])
    for alike in ["{c}No 1", "No{c} 1", "No {c}1", "No 1{c}"] {
      expect not are_accepted(item, ["No 1", alike])
    }

    inside = if unicode.is_default_ignorable(c) { "N{c}o 1" } else { "No{c}1" }
    expect not are_accepted(item, ["No 1", inside])
    expect are_accepted(item, ["No 1", "No{c}2"]) == not c.is_unsafe_to_print()
  }

  expect are_accepted(item, ["No 1", "No1", "No. 1", "Nö 1", "No 1 1", "No 11"])
}

test "each number is read at both ends of its range, and refused just past them" {
  (field, usual, inside, outside) = each(
    ("count", "9", ["0", "1000"], ["-1", "1001"]),
    ("length_m", "30", ["1", "1000"], ["0", "1001"]),
    ("diameter_mm", "38", ["12", "300"], ["11", "301"]),
    ("rating_kpa", "1400", ["0", "5000"], ["-1", "5001"]),
    ("friction_factor", "0.005", ["0.001", "0.02"], ["0.0009", "0.0201"]),
    ("max_lift_m", "4.5", ["0", "10"], ["-0.001", "10.001"]),
    ("lpm", "400", ["201", "20000"], ["200", "20001"]),
  )
  hose = hose_json.replace("}", `, "friction_factor": 0.005}`)
  for value in inside[..] + outside {
    (from, to) = ("\"{field}\": {usual}", "\"{field}\": {value}")
    is_read = complaint(hose.replace(from, to), pump_json.replace(from, to)) == "none"
    expect is_read == inside.has(value)
  }
}
