// The planner works in whole numbers of very small units, so that the search, the check and the
// card all get exactly the same pressures.

import unicode

// Whole kilopascals, as they're written in a file.
pub type Kpa = Int where 0 <= it <= max_kpa

// Millipascals above the pressure of the air.
pub type Pressure = Int

// Hundredths of a litre a minute.
pub type Flow = Int where 0 <= it <= max_flow

// What the brigade calls a hose, a pump or a place.
pub type Name = Text where is_name(it), "can't be blank or have control characters"

pub const max_kpa = 5000
pub const one_kpa = 1_000_000
pub const one_lpm = 100

// No nozzle passes this much at a pressure that any hose can hold (see `Nozzle.pressure`).
pub const max_flow = 20_000 * one_lpm

fn is_name(text: Str) -> Bool {
  not as_seen(text).is_empty() and not text.chars.any(c => c.is_unsafe_to_print())
}

// Returns what a reader can make out: the words, less any invisible characters, one space apart.
pub fn as_seen(name: Str) -> Text {
  var visible = ""
  for c in name.chars {
    if not unicode.is_default_ignorable(c) { visible.push_char(c) }
  }

  unicode.words(visible).join(" ")
}

// Rounds to the nearest kilopascal.
pub fn whole_kpa(pressure: Pressure) -> Int { (pressure + one_kpa / 2).floor_div(one_kpa) }

// Leaves out the unit.
pub fn kpa_text(pressure: Pressure) -> Text { whole_kpa(pressure).with_commas() }

// Rounds down to a tenth, so that it never promises more than there is.
pub fn flow_text(flow: Flow) -> Text {
  "{(flow / one_lpm).with_commas()}.{flow % one_lpm / 10} L/min"
}

pub fn distance_text(metres: Int) -> Text { "{metres.with_commas()} m" }

// Rounds to the nearest tenth of a metre, and leaves out the unit.
pub fn height_text(millimetres: Int) -> Text {
  tenths = (millimetres.abs() + 50) / 100
  sign = if millimetres < 0 and tenths > 0 { "-" } else { "" }
  "{sign}{(tenths / 10).with_commas()}.{tenths % 10}"
}
