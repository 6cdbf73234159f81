// A line is a list of legs from the source to the nozzle. This module finds the flow at which one
// balances, whether or not it's safe.

import ./gear { Hose, Pump, boost_falls, friction_rises, nozzle_pressure_rises }
import ./route { Route }
import ./units { Flow, Pressure, max_flow }

// How far below its curve a pump runs, at any flow. It can never run above it.
pub type Throttle = Pressure where 0 <= it

// One length of hose, and the pump, if any, that stands at the coupling where it starts.
pub data Leg { pump: Pump?, hose: Hose, throttle: Throttle = 0 }

pub fn Leg.boost(self, flow: Flow) -> Pressure {
  if @pump is some(pump) { pump.boost(flow) - @throttle } else { 0 }
}

pub fn Leg.friction(self, flow: Flow) -> Pressure {
  @hose.friction_per_metre(flow) * @hose.length_m
}

// What the pumps of these legs add, less what their hoses lose.
pub spec fn net_boost(legs: [Leg], flow: Flow) -> Int {
  legs.sum(leg => leg.boost(flow) - leg.friction(flow))
}

// What is left of the pumps' pressure after the friction, the climb and the nozzle.
pub spec fn surplus(route: Route, legs: [Leg], flow: Flow) -> Int {
  net_boost(legs, flow) - route.climb(route.length()) - route.nozzle.pressure(flow)
}

// The pumps can keep up this flow, and not one that's a hundredth of a litre a minute more.
pub spec fn is_balanced(route: Route, legs: [Leg], flow: Flow) -> Bool {
  0 < flow < max_flow and surplus(route, legs, flow) >= 0 and surplus(route, legs, flow + 1) < 0
}

// More flow never leaves more pressure at the end of any legs.
pub proof fn net_boost_falls(legs: [Leg], less: Flow, more: Flow) {
  require less <= more
  claim net_boost(legs, less) >= net_boost(legs, more)

  prove every leg in legs {
    leg.boost(more) - leg.friction(more) <= leg.boost(less) - leg.friction(less)
  } by {
    leg_costs_more(leg, less, more)
  }
}

pub proof fn leg_costs_more(leg: Leg, less: Flow, more: Flow) {
  require less <= more
  claim leg.boost(less) >= leg.boost(more) and leg.friction(less) <= leg.friction(more)

  friction_rises(leg.hose, less, more)
  if leg.pump is some(pump) { boost_falls(pump, less, more) }
}

// The pumps can keep up any flow up to the one where the line balances, and none above it. So a
// line balances at one flow only.
pub proof fn balances_once(route: Route, legs: [Leg], flow: Flow, other: Flow) {
  require is_balanced(route, legs, flow)
  claim (surplus(route, legs, other) >= 0) == (other <= flow)

  if other <= flow {
    net_boost_falls(legs, other, flow)
    nozzle_pressure_rises(route.nozzle, other, flow)
  } else {
    net_boost_falls(legs, flow + 1, other)
    nozzle_pressure_rises(route.nozzle, flow + 1, other)
  }
}

pub fn can_drive(route: Route, legs: [Leg], flow: Flow) -> Bool {
  claim result == (surplus(route, legs, flow) >= 0)

  var pressure = -route.climb(route.length())
  for leg in legs { pressure += leg.boost(flow) - leg.friction(flow) }
  pressure >= route.nozzle.pressure(flow)
}

// Returns none if no water reaches the nozzle, or if more does than any hose could stand.
pub fn balance(route: Route, legs: [Leg]) -> Flow? {
  claim if result is some(flow) { is_balanced(route, legs, flow) }
  claim (result is none) == (surplus(route, legs, 1) < 0 or surplus(route, legs, max_flow) >= 0)
  claim every flow: Flow {
    if is_balanced(route, legs, flow) { result == flow }
  }

  prove every flow: Flow, other: Flow {
    if is_balanced(route, legs, flow) { (surplus(route, legs, other) >= 0) == (other <= flow) }
  } by {
    balances_once(route, legs, flow, other)
  }

  var low: Flow = 1, high: Flow = max_flow
  if not can_drive(route, legs, low) or can_drive(route, legs, high) { return none }

  while high - low > 1 {
    invariant low < high and surplus(route, legs, low) >= 0 and surplus(route, legs, high) < 0

    middle = (low + high) / 2
    if can_drive(route, legs, middle) { low = middle } else { high = middle }
  }

  low
}
