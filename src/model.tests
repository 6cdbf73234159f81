// A slow model of the whole planner, which shares only its data types. It lists every line that
// the gear can make, and judges each one in floats, with kPa, metres and litres a minute.

import ./gear { Gear, Hose, Pump }
import ./line { Leg }
import ./route { Route }

// The planner rounds the ground's height to a millimetre, which is just under this much water.
pub const kpa_tolerance = 0.02

pub data Verdict {
  room: F64,           // the least room to any limit, which is negative if one is broken
  outlets: List<F64>,  // at the start of each hose
}

// Returns every line that reaches the nozzle, with no more gear than is owned and its pumps on
// spots.
pub fn all_lines(gear: Gear, route: Route, start: [Leg] = []) -> List<List<Leg>> {
  at_m = start.sum(leg => Int(leg.hose.length_m))
  if at_m >= route.profile[route.profile.size - 1].at_m { return [copy start] }

  var pumps: List<Pump?> = [none]
  if route.pump_spots.any(spot => spot.from_m <= at_m <= spot.to_m) {
    for pump in gear.pumps {
      if start.count(leg => leg.pump == pump) < pump.count { pumps.push(pump) }
    }
  }

  var lines = List<List<Leg>>()
  for hose in gear.hoses.filter(hose => start.count(leg => leg.hose == hose) < hose.count) {
    for pump in pumps {
      lines.append(all_lines(gear, route, start + [Leg { pump, hose }]))
    }
  }

  lines
}

// Takes how many of each kind of hose are laid, and says whether one of them could be swapped for a
// spare that differs only in its higher rating.
pub fn has_stronger_spare(gear: Gear, laid: [Int]) -> Bool {
  for i, used in gear.hoses {
    for j, other in gear.hoses {
      like_used = Hose { ..other, name: used.name, count: used.count, rating_kpa: used.rating_kpa }
      is_stronger = like_used == used and other.rating_kpa > used.rating_kpa
      if is_stronger and laid[i] > 0 and laid[j] < other.count { return true }
    }
  }

  false
}

pub fn hose_counts(gear: Gear, legs: [Leg]) -> List<Int> {
  gear.hoses.map(hose => legs.count(leg => leg.hose == hose))
}

fn interpolate(points: [(F64, F64)], x: F64) -> F64 {
  for i in 1..points.size {
    ((x0, y0), (x1, y1)) = (points[i - 1], points[i])
    if x <= x1 { return y0 + (y1 - y0) * (x - x0) / (x1 - x0) }
  }

  points[points.size - 1].1
}

pub fn height(route: Route, at_m: Int) -> F64 {
  points = route.profile.map(point => (F64(point.at_m), F64(point.height_m.units) / 1000.0))
  interpolate(points, F64(at_m))
}

pub fn climb(route: Route, at_m: Int) -> F64 {
  9.807 * (height(route, at_m) - F64(route.water_level_m.units) / 1000.0)
}

pub fn boost(leg: Leg, lpm: F64) -> F64 {
  pump = leg.pump else return 0.0
  interpolate(pump.curve.map(point => (F64(point.lpm), F64(point.kpa))), lpm)
    - F64(leg.throttle) / 1e6
}

pub fn friction(hose: Hose, metres: Int, lpm: F64) -> F64 {
  factor = F64(hose.friction_factor.units) / 10_000.0
  100.0 * 9000.0 * factor * F64(metres) * lpm * lpm / F64(hose.diameter_mm).powi(5)
}

// Returns the pressure at the end of these legs, which start at the source.
pub fn gauge(route: Route, legs: [Leg], lpm: F64) -> F64 {
  var kpa = -climb(route, legs.sum(leg => Int(leg.hose.length_m)))
  for leg in legs {
    kpa += boost(leg, lpm) - friction(leg.hose, leg.hose.length_m, lpm)
  }

  kpa
}

// A printed pressure is the nearest kPa to the planner's, whose ground is rounded to a millimetre.
pub fn is_nearest(printed: Int?, kpa: F64) -> Bool {
  printed is some(whole) and (F64(whole) - kpa).abs() < 0.52
}

pub fn nozzle_kpa(route: Route, lpm: F64) -> F64 {
  F64(route.nozzle.kpa) * (lpm / F64(route.nozzle.lpm)).powi(2)
}

// Returns the flow at which the line balances, if it's given this much more pressure, or 0 if no
// water reaches the nozzle.
pub fn solve(route: Route, legs: [Leg], extra_kpa: F64 = 0.0) -> F64 {
  rise = climb(route, route.profile[route.profile.size - 1].at_m)
  var low = 0.0, high = 20_000.0
  for _ in 0..32 {
    lpm = (low + high) / 2.0
    var left = extra_kpa - rise - nozzle_kpa(route, lpm)
    for leg in legs {
      left += boost(leg, lpm) - friction(leg.hose, leg.hose.length_m, lpm)
    }

    if left > 0.0 { low = lpm } else { high = lpm }
  }

  low
}

// A pressure, and a limit on it. `what` is the hose's name, or "the intake".
pub data Check { leg: Size, what: Text, at_m: Int, kpa: F64, bound: F64, is_rating: Bool = false }

pub fn Check.room(self) -> F64 {
  if @is_rating { @bound - @kpa } else { @kpa - @bound }
}

// Checks each intake, and each hose at its ends and wherever the ground bends, since the pressure
// runs straight between those. It looks at one more distance if it's asked to.
pub fn checks(gear: Gear, route: Route, legs: [Leg], lpm: F64, also_at: Int = 0) -> List<Check> {
  points = route.profile.map(point => Int(point.at_m)) + [also_at]
  var found = List<Check>(), start = 0, head = 0.0
  for i, leg in legs {
    if leg.pump is some(pump) {
      lift = F64(pump.max_lift_m.units) / 1000.0
      bound = if start == 0 { -9.807 * lift } else { F64(pump.min_intake_kpa) }
      found.push(Check {
        leg: i,
        what: "the intake",
        at_m: start,
        kpa: head - climb(route, start),
        bound,
      })
    }

    head += boost(leg, lpm)
    (what, end) = (leg.hose.name, start + leg.hose.length_m)
    for at_m in points.filter(at => start < at < end) + [start, end] {
      kpa = head - friction(leg.hose, at_m - start, lpm) - climb(route, at_m)
      found.push(Check { leg: i, what, at_m, kpa, bound: F64(gear.min_hose_kpa) })
      found.push(Check {
        leg: i,
        what,
        at_m,
        kpa,
        bound: F64(leg.hose.rating_kpa),
        is_rating: true,
      })
    }

    head -= friction(leg.hose, leg.hose.length_m, lpm)
    start = end
  }

  found
}

pub fn least_room(found: [Check]) -> F64 {
  found.map(check => check.room()).min_by(room => room) else panic("a line has a leg")
}

// Every limit on pressure counts at the plan's flow, and the minimums at 0.01 L/min more as well.
pub fn pressure_room(gear: Gear, route: Route, legs: [Leg], lpm: F64) -> F64 {
  minimums = checks(gear, route, legs, lpm + 0.01).filter(check => not check.is_rating)
  least_room(checks(gear, route, legs, lpm) + minimums)
}

pub fn judge(gear: Gear, route: Route, legs: [Leg], lpm: F64) -> Verdict {
  var room = pressure_room(gear, route, legs, lpm), outlets = List<F64>()
  for i, leg in legs {
    if leg.pump is some(pump) {
      room = min(room, F64(pump.curve[pump.curve.size - 1].lpm) - lpm)
    }

    outlets.push(gauge(route, legs[..i], lpm) + boost(leg, lpm))
  }

  Verdict { room, outlets }
}

// Judges a line at a working flow, at the lowest settings. Each minimum is followed back to the
// source by itself, to find how far the pumps before each point may be throttled in all.
pub fn judge_set(gear: Gear, route: Route, legs: [Leg], lpm: F64) -> Verdict {
  // A minimum has the number of legs whose pumps are before it, and its room when they're flat out.
  flat_out = checks(gear, route, legs, lpm)
  minimums = flat_out
      .filter(check => not check.is_rating)
      .map(check => (check.leg + Int(check.what != "the intake"), check.room()))
    + [(legs.size, gauge(route, legs, lpm) - nozzle_kpa(route, lpm))]

  var room = 1e9, outlets = List<F64>(), cut = 0.0
  for (_, spare) in minimums { room = min(room, spare) }
  for i, leg in legs {
    cut += boost(leg, lpm)
    for (after, spare) in minimums {
      if after > i { cut = min(cut, spare) }
    }

    outlets.push(gauge(route, legs[..i], lpm) + boost(leg, lpm) - cut)
    for check in flat_out {
      if check.leg == i and check.is_rating { room = min(room, check.room() + cut) }
    }

    if leg.pump is some(pump) and lpm > F64(pump.curve[pump.curve.size - 1].lpm) { room = -1e9 }
  }

  Verdict { room, outlets }
}

// Returns how much higher the pump of this leg could be set, by its curve and by the ratings of the
// hoses before the next pump.
pub fn room_to_rise(gear: Gear, route: Route, legs: [Leg], lpm: F64, start: Size) -> (F64, F64) {
  end = start + 1 + (legs[start + 1..].find_where(leg => leg.pump is not none) else legs.size)
  fed = checks(gear, route, legs, lpm).filter(check => check.is_rating and start <= check.leg < end)
  (boost(Leg { ..legs[start], throttle: 0 }, lpm) - boost(legs[start], lpm), least_room(fed))
}
