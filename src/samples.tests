// Gear and routes that several modules' tests share.

import ./band { Band }
import ./gear { CurvePoint, Gear, Hose, Nozzle, Pump }
import ./line { Leg }
import ./route { Height, Route, Spot, SurveyPoint }
import ./units { one_lpm }

pub fn narrow() -> Hose {
  Hose { name: "38 mm", count: 10, length_m: 30, diameter_mm: 38, rating_kpa: 1400 }
}

pub fn wide() -> Hose {
  Hose { name: "65 mm", count: 2, length_m: 30, diameter_mm: 65, rating_kpa: 1000 }
}

// It adds 900 kPa, less 2 kPa for each litre a minute.
pub fn twin() -> Pump {
  Pump {
    name: "Twin",
    count: 2,
    curve: [CurvePoint { lpm: 0, kpa: 900 }, CurvePoint { lpm: 400, kpa: 100 }],
    min_intake_kpa: 100,
    max_lift_m: 4,
  }
}

pub fn truck() -> Gear {
  Gear { min_hose_kpa: 50, hoses: [narrow(), wide()], pumps: [twin()] }
}

// Takes each point as its distance and its height in metres. The water is at height 0.
pub fn ground(points: [(Int, Int)], spots: [(Int, Int)]) -> Route {
  Route {
    name: "Test",
    water_level_m: 0,
    profile: points.map(((at_m, height)) => SurveyPoint { at_m, height_m: metres(height) }),
    pump_spots: spots.map(((from_m, to_m)) => Spot { name: "spot", from_m, to_m }),
    nozzle: Nozzle { lpm: 150, kpa: 500 },
  }
}

pub fn metres(height: Int) -> Height { Height.units(height * 1000) }

// Takes whole litres a minute.
pub fn band(low: Int, high: Int) -> Band { Band { low: low * one_lpm, high: high * one_lpm } }

// Makes a line from a letter for each item: P for a twin pump, n for narrow hose and w for wide.
pub fn lay(letters: Str) -> List<Leg> {
  var legs = List<Leg>(), pump: Pump? = none
  for letter in letters.chars {
    if letter == 'P' {
      pump = twin()
    } else {
      legs.push(Leg { pump: pump.take(), hose: if letter == 'w' { wide() } else { narrow() } })
    }
  }

  legs
}

// The reverse of `lay`.
pub fn letters(legs: [Leg]) -> Text {
  var text = ""
  for leg in legs {
    if leg.pump is not none { text.add("P") }
    text.add(if leg.hose.name == wide().name { "w" } else { "n" })
  }

  text
}
