// Gear and routes that the tests of the whole command share.

import /src/gear { CurvePoint, Gear, Hose, Nozzle, Pump }
import /src/route { Height, Route, Spot, SurveyPoint }
import /src/samples { ground, metres, narrow }

fn curve(points: [(Int, Int)]) -> List<CurvePoint> {
  points.map(((lpm, kpa)) => CurvePoint { lpm, kpa })
}

pub fn one_pump(name: Str, points: [(Int, Int)]) -> Pump {
  Pump { name, count: 1, curve: curve(points), min_intake_kpa: 100, max_lift_m: 6 }
}

// Makes gear with one kind of 38 mm hose, and twin pumps.
pub fn twin_gear(hoses: Int, pumps: Int, rating_kpa: Int = 1400) -> Gear {
  twin = one_pump("Twin", [(0, 880), (150, 700), (300, 400), (400, 100)])
  Gear {
    min_hose_kpa: 50,
    hoses: [Hose { ..narrow(), count: hoses, rating_kpa }],
    pumps: [Pump { ..twin, count: pumps }],
  }
}

// Makes a route where a pump can stand at the dam. The nozzle is its rated L/min and kPa.
pub fn from_dam(name: Str, water_m: Int, nozzle: (Int, Int), points: [(Int, Int)]) -> Route {
  Route {
    ..ground(points, []),
    name,
    water_level_m: metres(water_m),
    nozzle: Nozzle { lpm: nozzle.0, kpa: nozzle.1 },
    pump_spots: [Spot { name: "dam", from_m: 0, to_m: 0 }],
  }
}

// From 100 L/min, each 0.01 L/min more takes 7 kPa off what it adds.
pub fn piston() -> Pump {
  one_pump("Piston", [(0, 900), (100, 900), (101, 200), (110, 0)])
}

// The hose ends with 309 kPa at the plan's flow, and with 302 where the line really balances.
pub fn piston_job(min_hose_kpa: Int) -> (Gear, Route) {
  gear = Gear { min_hose_kpa, hoses: [Hose { ..narrow(), count: 1 }], pumps: [piston()] }
  (gear, from_dam("Flat", 0, (100, 297), [(0, 0), (30, 0)]))
}

// The pump's 600 kPa is worth 61.181 m of climb.
pub fn hilltop_job(height_m: Height) -> (Gear, Route) {
  pump = one_pump("Single impeller", [(0, 600), (250, 440), (500, 80)])
  var route = from_dam("Hilltop", 0, (230, 700), [(0, 0), (120, 0)])
  route.profile = [route.profile[0], SurveyPoint { at_m: 120, height_m }]
  (Gear { min_hose_kpa: 0, hoses: [Hose { ..narrow(), count: 4 }], pumps: [pump] }, route)
}
