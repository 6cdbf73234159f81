// What the brigade owns, as its gear file lists it, and what each item does to the water's
// pressure.

import json { Json }
import unicode
import ./units { Flow, Kpa, Name, Pressure, as_seen, one_kpa, one_lpm }

pub type Count = Int where 0 <= it <= 1000
pub type HoseLength = Int where 1 <= it <= 1000
pub type Diameter = Int where 12 <= it <= 300
pub type FrictionFactor = Decimal(4) where 0.001 <= it <= 0.02
pub type Lift = Decimal(3) where 0 <= it <= 10
pub type PumpLpm = Int where 0 <= it <= 20_000

// One kind of hose, of which the brigade has `count` lengths.
pub data Hose {
  name: Name,
  count: Count,
  length_m: HoseLength,
  diameter_mm: Diameter,
  rating_kpa: Kpa,
  friction_factor: FrictionFactor = 0.005,
}

// Returns the pressure that one metre of this hose loses. This is the fire service's formula, in
// which the loss in bar is 9000 f L Q² / d⁵, for L in metres, Q in L/min and d in millimetres.
pub fn Hose.friction_per_metre(self, flow: Flow) -> Pressure {
  claim result >= 0

  d = @diameter_mm
  9000 * @friction_factor.units * flow * flow / (d * d * d * d * d)
}

// It has a higher rating than the other hose, and is otherwise the same to lay.
pub fn Hose.outdoes(self, other: Hose) -> Bool {
  @rating_kpa > other.rating_kpa
    and @length_m == other.length_m
    and @diameter_mm == other.diameter_mm
    and @friction_factor == other.friction_factor
}

pub data CurvePoint { lpm: PumpLpm, kpa: Kpa }

pub type Curve = List<CurvePoint>
  where is_curve(it), "needs two or more points, from 0 L/min, with rising flows and no rise in kPa"

// The search depends on this: more flow never gives more pressure.
fn is_curve(points: [CurvePoint]) -> Bool {
  points.size >= 2 and points[0].lpm == 0 and every i in 1..points.size {
    points[i - 1].lpm < points[i].lpm and points[i - 1].kpa >= points[i].kpa
  }
}

proof fn curve_is_in_order(curve: Curve) {
  claim every i in 0..curve.size, j in i + 1..curve.size {
    curve[i].lpm < curve[j].lpm and curve[i].kpa >= curve[j].kpa
  }
}

// One model of pump, of which the brigade has `count`.
pub data Pump {
  name: Name,
  count: Count,
  curve: Curve,
  min_intake_kpa: Kpa,  // when a hose feeds it
  max_lift_m: Lift,     // when it draws from the source
}

// Returns the flow at which the pump's curve ends.
pub fn Pump.top_flow(self) -> Flow { @curve[@curve.size - 1].lpm * one_lpm }

// Returns the pressure that the pump adds, by a straight line between the points of its curve. Past
// the end of the curve it stays level, so that the solver can look there, but no plan may run
// there.
pub fn Pump.boost(self, flow: Flow) -> Pressure {
  claim result >= 0
  claim every point in @curve {
    if point.lpm * one_lpm == flow { result == point.kpa * one_kpa }
  }

  claim every point in @curve {
    if point.lpm * one_lpm <= flow {
      result <= point.kpa * one_kpa
    } else {
      result >= point.kpa * one_kpa
    }
  }

  claim every i in 1..@curve.size {
    if @curve[i - 1].lpm * one_lpm <= flow < @curve[i].lpm * one_lpm {
      is_on_curve(@curve[i - 1], @curve[i], flow, result)
    }
  }

  // This saves the prover a long search.
  proof curve_is_in_order(@curve)
  next = @curve.find_where(point => point.lpm * one_lpm > flow)
    else return @curve[@curve.size - 1].kpa * one_kpa

  // The flow is in just one stretch of the curve.
  prove every i in 1..@curve.size {
    if @curve[i - 1].lpm * one_lpm <= flow < @curve[i].lpm * one_lpm { i == next }
  }

  boost_between(@curve[next - 1], @curve[next], flow)
}

// The boost is less than a millipascal above the straight line through two points of a curve.
spec fn is_on_curve(from: CurvePoint, to: CurvePoint, flow: Int, boost: Int) -> Bool {
  opaque

  (start, end) = (from.lpm * one_lpm, to.lpm * one_lpm)
  weighted = (from.kpa * (end - flow) + to.kpa * (flow - start)) * one_kpa
  (boost - 1) * (end - start) < weighted <= boost * (end - start)
}

fn boost_between(from: CurvePoint, to: CurvePoint, flow: Flow) -> Pressure {
  require from.lpm * one_lpm <= flow < to.lpm * one_lpm and from.kpa >= to.kpa
  claim is_on_curve(from, to, flow, result)
  claim to.kpa * one_kpa <= result <= from.kpa * one_kpa
  claim if flow == from.lpm * one_lpm { result == from.kpa * one_kpa }

  drop = (from.kpa - to.kpa) * one_kpa
  from.kpa * one_kpa - drop * (flow - from.lpm * one_lpm) / ((to.lpm - from.lpm) * one_lpm)
}

// Returns the most that one step of flow takes off the pump's boost, rounded down.
pub fn Pump.steepest_drop(self) -> Pressure {
  claim result >= 0
  claim every i in 1..@curve.size {
    (@curve[i - 1].kpa - @curve[i].kpa) * one_kpa / ((@curve[i].lpm - @curve[i - 1].lpm) * one_lpm)
      <= result
  }

  var steepest = 0
  for i in 1..@curve.size {
    (from, to) = (@curve[i - 1], @curve[i])
    steepest = max(steepest, (from.kpa - to.kpa) * one_kpa / ((to.lpm - from.lpm) * one_lpm))
  }

  steepest
}

pub data Gear {
  min_hose_kpa: Kpa,  // Below this a hose goes flat, as it may at a crest.
  hoses: List<Hose>,
  pumps: List<Pump>,
}
  where are_distinct(hoses.map(hose => hose.name)), "two hoses have the same name",
    are_distinct(pumps.map(pump => pump.name)), "two pumps have the same name"

pub Gear is Json

// Returns how far all of the hoses would reach.
pub fn Gear.hose_length(self) -> Int { @hoses.sum(hose => hose.count * hose.length_m) }

// A crew knows its gear only by the name on the card, so two names mustn't even look the same.
fn are_distinct(names: [Name]) -> Bool {
  Set.of(names.map(name => unicode.name_key(as_seen(name)))).size == names.size
}

pub type NozzleLpm = Int where 1 <= it <= 2000
pub type NozzleKpa = Kpa where 100 <= it

// A nozzle with a fixed opening, which is rated to pass `lpm` at `kpa`.
pub data Nozzle { lpm: NozzleLpm, kpa: NozzleKpa }

// Returns the pressure that it takes to push this flow through the nozzle.
pub fn Nozzle.pressure(self, flow: Flow) -> Pressure {
  claim result >= 0
  claim if flow == @lpm * one_lpm { result == @kpa * one_kpa }
  claim if flow >= units.max_flow - 1 { result > units.max_kpa * one_kpa }

  @kpa * (one_kpa / (one_lpm * one_lpm)) * flow * flow / (@lpm * @lpm)
}

// More flow never raises the pressure anywhere. So a line balances at one flow only, and the search
// can rule out a band of flows by looking at its ends.
pub proof fn friction_rises(hose: Hose, less: Flow, more: Flow) {
  require less <= more
  claim hose.friction_per_metre(less) <= hose.friction_per_metre(more)
}

pub proof fn nozzle_pressure_rises(nozzle: Nozzle, less: Flow, more: Flow) {
  require less <= more
  claim nozzle.pressure(less) <= nozzle.pressure(more)
}

pub proof fn boost_falls(pump: Pump, less: Flow, more: Flow) {
  require less <= more
  claim pump.boost(less) >= pump.boost(more)
}

// One more step of flow costs no more friction here than at any higher flow, but for rounding.
pub proof fn friction_steepens(hose: Hose, less: Flow, more: Flow) {
  require less <= more < units.max_flow
  claim hose.friction_per_metre(less + 1) - hose.friction_per_metre(less)
    <= hose.friction_per_metre(more + 1) - hose.friction_per_metre(more) + 2
}

pub proof fn boost_falls_slowly(pump: Pump, flow: Flow) {
  require flow < units.max_flow
  claim pump.boost(flow) - pump.boost(flow + 1) <= pump.steepest_drop() + 2

  if pump.curve.find_where(point => point.lpm * one_lpm > flow) is some(next) {
    spec from = pump.curve[next - 1]
    spec to = pump.curve[next]
    slope_bounds_drop(from, to, flow, pump.boost(flow), pump.boost(flow + 1))
  }
}

proof fn slope_bounds_drop(from: CurvePoint, to: CurvePoint, flow: Int, here: Int, next: Int) {
  require from.lpm < to.lpm and from.kpa >= to.kpa
  require is_on_curve(from, to, flow, here) and is_on_curve(from, to, flow + 1, next)
  claim here - next <= (from.kpa - to.kpa) * one_kpa / ((to.lpm - from.lpm) * one_lpm) + 2
}
