// Lays a plan's gear in some new order, a leg at a time. The ordering and its scout both do that.

import ./band { Crossing }
import ./gear { Gear }
import ./line { Leg }
import ./plan { Plan }
import ./route { Route }
import ./stage { min_intake }
import ./stock { Stock }
import ./units { Pressure }

// The gear for one leg, by its positions in the gear's lists.
pub data Pick { pump: Size?, hose: Size }

// Returns each kind of hose that there's any of, by itself and then after each such model of pump.
pub fn all_picks(gear: Gear) -> List<Pick> {
  var picks = List<Pick>()
  for hose, kind in gear.hoses {
    if kind.count == 0 { continue }
    picks.push(Pick { pump: none, hose })
    for pump, model in gear.pumps {
      if model.count > 0 { picks.push(Pick { pump, hose }) }
    }
  }

  picks
}

// Its gear is still on the truck, and any pump has somewhere to stand.
pub fn Pick.is_available(self, stock: Stock, is_spot: Bool) -> Bool {
  if stock.hoses[@hose].left == 0 { return false }
  index = @pump else return true
  is_spot and stock.pumps[index].left > 0
}

pub fn Pick.leg(self, gear: Gear) -> Leg {
  Leg { pump: @pump.map(index => gear.pumps[index]), hose: gear.hoses[@hose] }
}

// A count of -1 puts it back.
pub fn Pick.lay(self, edit stock: Stock, count: Int = 1) {
  stock.lay_hose(@hose, count)
  if @pump is some(index) { stock.lay_pump(index, count) }
}

// Returns the key that the stock would have once this was laid.
pub fn Pick.key_after(self, stock: Stock) -> Int {
  pump_value = if @pump is some(index) { stock.pumps[index].place_value } else { 0 }
  stock.key + stock.hoses[@hose].place_value + pump_value
}

// The open end of a line that's partly laid, and the pressure that a pump there would take in.
pub data Tip {
  at_m: Size,
  intake: Pressure,       // at the plan's flow
  next_intake: Pressure,  // at 0.01 L/min more, where the minimums have to hold too
}

pub fn Tip.at_source(route: Route) -> Tip {
  Tip { at_m: 0, intake: -route.climb(0), next_intake: -route.climb(0) }
}

// Returns the tip after one more leg, or none if that leg would break a limit. The crossing is the
// one for its hose from here.
pub fn Tip.after(self, plan: Plan, pick: Pick, crossing: Crossing) -> Tip? {
  var outlet = @intake, next_outlet = @next_intake
  if pick.pump is some(index) {
    pump = plan.gear.pumps[index]
    if @next_intake < min_intake(pump, @at_m) { return none }
    outlet += pump.boost(plan.flow)
    next_outlet += pump.boost(plan.flow + 1)
  }

  if next_outlet < crossing.least or outlet > crossing.most { return none }
  Tip {
    at_m: @at_m + plan.gear.hoses[pick.hose].length_m,
    intake: outlet + crossing.change.low,
    next_intake: next_outlet + crossing.change.next,
  }
}
