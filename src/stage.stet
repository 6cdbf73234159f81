// The pressures along one leg of a line, and how far they are from their limits.

import ./gear { Gear, Pump }
import ./line { Leg }
import ./route { Distance, Route, water_column }
import ./units { Flow, Pressure, one_kpa }

pub data Reading { at_m: Size, pressure: Pressure }

pub data Stage {
  leg: Leg,
  start_m: Distance,
  intake: Pressure,  // before the leg's pump
  outlet: Pressure,  // after it, which is the same if there's none
  end: Pressure,
  lowest: Reading,
  highest: Reading,
}

// The pressure in the stage's hose, this many metres from its start.
pub spec fn Stage.pressure_after(self, route: Route, flow: Flow, metres: Size) -> Int {
  @outlet
    - @leg.hose.friction_per_metre(flow) * metres
    - (route.climb(@start_m + metres) - route.climb(@start_m))
}

// The stage's other pressures follow from its intake.
pub spec fn Stage.is_true(self, route: Route, flow: Flow) -> Bool {
  @outlet == @intake + @leg.boost(flow)
    and @end == @pressure_after(route, flow, @leg.hose.length_m)
    and @is_on_hose(route, flow, @lowest)
    and @is_on_hose(route, flow, @highest)
    and every metres in 0..=@leg.hose.length_m {
      @lowest.pressure <= @pressure_after(route, flow, metres) <= @highest.pressure
    }
}

spec fn Stage.is_on_hose(self, route: Route, flow: Flow, reading: Reading) -> Bool {
  @start_m <= reading.at_m <= @start_m + @leg.hose.length_m
    and reading.pressure == @pressure_after(route, flow, reading.at_m - @start_m)
}

// Works out the pressure at every metre of a leg, since a crest or a dip may be anywhere in it.
pub fn Stage.new(route: Route, leg: Leg, start_m: Distance, intake: Pressure, flow: Flow) -> Stage {
  claim result.leg == leg and result.start_m == start_m and result.intake == intake
  claim result.is_true(route, flow)

  outlet = intake + leg.boost(flow)
  head = outlet + route.climb(start_m)
  friction = leg.hose.friction_per_metre(flow)
  var lowest = Reading { at_m: start_m, pressure: outlet }
  var highest = lowest
  for metres in 0..leg.hose.length_m + 1 {
    at_m = start_m + metres
    pressure = head - friction * metres - route.climb(at_m)
    if pressure < lowest.pressure { lowest = Reading { at_m, pressure } }
    if pressure > highest.pressure { highest = Reading { at_m, pressure } }
  }

  end = head - leg.friction(flow) - route.climb(start_m + leg.hose.length_m)
  Stage { leg, start_m, intake, outlet, end, lowest, highest }
}

// At the source a pump can suck water up to itself. Anywhere else, suction would flatten the hose.
pub fn min_intake(pump: Pump, at_m: Distance) -> Pressure {
  claim result
    == if at_m == 0 { -9807 * pump.max_lift_m.units } else { pump.min_intake_kpa * one_kpa }

  if at_m == 0 { -water_column(pump.max_lift_m.units) } else { pump.min_intake_kpa * one_kpa }
}

pub type Limit = intake | hose_minimum | hose_rating

// A pressure, and the limit that it has to keep to.
pub data Margin { limit: Limit, bound: Pressure, reading: Reading }

// Returns how far the pressure could move toward its limit, which is negative if it's past it.
pub fn Margin.room(self) -> Pressure {
  match @limit {
    :intake | :hose_minimum => @reading.pressure - @bound
    :hose_rating => @bound - @reading.pressure
  }
}

// Returns a margin for each limit on the stage.
pub fn Stage.margins(self, gear: Gear) -> List<Margin> {
  var margins = List<Margin>()
  if @leg.pump is some(pump) {
    reading = Reading { at_m: @start_m, pressure: @intake }
    margins.push(Margin { limit: :intake, bound: min_intake(pump, @start_m), reading })
  }

  margins.push(Margin {
    limit: :hose_minimum,
    bound: gear.min_hose_kpa * one_kpa,
    reading: @lowest,
  })

  margins.push(Margin {
    limit: :hose_rating,
    bound: @leg.hose.rating_kpa * one_kpa,
    reading: @highest,
  })

  margins
}

pub spec fn Stage.keeps_minimums(self, gear: Gear) -> Bool {
  (if @leg.pump is some(pump) { @intake >= min_intake(pump, @start_m) })
    and @lowest.pressure >= gear.min_hose_kpa * one_kpa
}

pub spec fn Stage.is_within_limits(self, gear: Gear) -> Bool {
  @keeps_minimums(gear) and @highest.pressure <= @leg.hose.rating_kpa * one_kpa
}

// Returns the first limit that the stage breaks.
pub fn Stage.broken_limit(self, gear: Gear) -> Margin? {
  claim (result is none) == @is_within_limits(gear)

  for margin in @margins(gear) {
    if margin.room() < 0 { return margin }
  }

  none
}

// Returns the first minimum that the stage is below.
pub fn Stage.broken_minimum(self, gear: Gear) -> Margin? {
  claim (result is none) == @keeps_minimums(gear)

  for margin in @margins(gear) {
    if margin.limit != :hose_rating and margin.room() < 0 { return margin }
  }

  none
}
