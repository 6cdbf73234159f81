// Reads a printed card as a crew would, knowing only its text and what's on the truck.

import ./gear { Gear, Pump }
import ./line { Leg }

// A row of the laying table. A cell that's blank is none.
pub data Row { at_m: Int, height_m: F64, what: Text, in_kpa: Int?, out_kpa: Int?, then_lay: Text }

// Returns what's between two pieces of text.
pub fn between(text: Str, before: Str, after: Str) -> Text {
  (_, some(rest)) = text.cut_text(before) else panic("no \"{before}\" in {text}")
  (found, some(_)) = rest.cut_text(after) else panic("no \"{after}\" in {rest}")
  found
}

pub fn whole(text: Str) -> Int { maybe_whole(text) else panic("\"{text}\" is blank") }

fn maybe_whole(text: Str) -> Int? {
  if text.is_blank() { return none }
  text.trim().replace(",", "").to_int() else panic("\"{text}\" isn't a whole number")
}

pub fn decimal(text: Str) -> F64 {
  text.trim().replace(",", "").to_float() else panic("\"{text}\" isn't a number")
}

// Returns the lines of the paragraph that has this text.
pub fn paragraph(card: Str, title: Str) -> List<Text> {
  found = card.split_text("\n\n").first_where(part => part.contains(title))
    else panic("no \"{title}\" in {card}")
  found.lines().map(line => "{line}")
}

// Splits a line wherever it has two or more spaces.
pub fn cells(line: Str) -> List<Text> {
  line.split_text("  ").filter(cell => not cell.is_blank()).map(cell => "{cell.trim()}")
}

// Each cell is taken from under its heading, so a figure in the wrong column is misread.
pub fn rows(card: Str) -> List<Row> {
  lines = paragraph(card, "Then lay").filter(line => not line.starts_with("The last hose"))
  edges = ["  Height", "  What", "In kPa", "  Out kPa", "Then lay"].map(title => {
    if title == "  Height" { return lines[0].cut_text("At m").0.size + "At m".size }
    lines[0].cut_text(title).0.size
  })

  lines[1..].map(short => {
    line = short.pad_end(edges[4])
    Row {
      at_m: whole(line[..edges[0]]),
      height_m: decimal(line[edges[0]..edges[1]]),
      what: line[edges[1]..edges[2]].trim(),
      in_kpa: maybe_whole(line[edges[2]..edges[3]]),
      out_kpa: maybe_whole(line[edges[3]..edges[4]]),
      then_lay: line[edges[4]..],
    }
  })
}

// Returns the legs that one row tells the crew to lay.
pub fn Row.legs(self, gear: Gear) -> List<Leg> {
  (count, some(name)) = @then_lay.cut_text(" × ") else return []
  hose = gear.hoses.first_where(hose => hose.name == name) else panic("there's no hose {name}")
  pump: Pump? = gear.pumps.first_where(pump => @what.starts_with("{pump.name} at "))
  [Leg { pump, hose }] + List.filled(whole(count) - 1, Leg { pump: none, hose })
}

pub fn laid_line(gear: Gear, card: Str) -> List<Leg> { rows(card).flat_map(row => row.legs(gear)) }

pub fn promised_lpm(card: Str) -> F64 { decimal(between(card, "\nDelivers ", " L/min")) }
