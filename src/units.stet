// The planner works in whole numbers of very small units, so that the search, the check and the
// card all get exactly the same pressures.

// Whole kilopascals, as they're written in a file.
pub type Kpa = Int where 0 <= it <= max_kpa

// Millipascals above the pressure of the air.
pub type Pressure = Int

// Hundredths of a litre a minute.
pub type Flow = Int where 0 <= it <= max_flow

// What the brigade calls a hose, a pump or a place.
pub type Name = Text where is_name(it), "can't be blank or have control characters"

pub const max_kpa = 5000
pub const one_kpa = 1_000_000
pub const one_lpm = 100

// No nozzle passes this much at a pressure that any hose can hold (see `Nozzle.pressure`).
pub const max_flow = 20_000 * one_lpm

fn is_name(text: Str) -> Bool {
  not text.is_blank() and not text.chars.any(c => c.is_unsafe_to_print())
}
