// Prices, in pressure, on each kind of gear. A search is charged for each item that it lays, and
// credited with the price of all that it has left (see outlook.stet).

import ./band { Band }
import ./digits { left_worth, step_worth }
import ./gear { Gear, Hose }
import ./stock { Stock }
import ./tally { counts, has_hose, has_pump, hose_place, pump_place }
import ./units { Flow, Pressure, one_kpa }

// A higher price would rule out no more, and could overflow a credit.
const max_price = 1_000_000 * one_kpa

pub data Prices { hoses: List<Pressure>, pumps: List<Pressure> }

pub fn Prices.credit(self, stock: Stock) -> Pressure {
  claim every gear: Gear {
    if stock.is_of(gear) and @are_for(gear) { result == @credit_at(gear, stock.key) }
  }

  var total = 0
  for index, price in @hoses {
    invariant every gear: Gear {
      if stock.is_of(gear) and @are_for(gear) {
        total == left_worth(counts(gear), stock.key, gear.pumps.size, @hoses[..index])
      }
    }

    total += price * stock.hoses[index].left
  }

  for index, price in @pumps {
    invariant every gear: Gear {
      if stock.is_of(gear) and @are_for(gear) {
        total
          == left_worth(counts(gear), stock.key, gear.pumps.size, @hoses)
            + left_worth(counts(gear), stock.key, 0, @pumps[..index])
      }
    }

    total += price * stock.pumps[index].left
  }

  total
}

// Charges each hose what it saves over the base hose or, with a sign of -1, what it loses over it.
fn hose_prices(gear: Gear, base: Hose, flow: Flow, sign: Int) -> List<Pressure> {
  claim result.size == gear.hoses.size and every price in result { price >= 0 }

  gear.hoses.map(hose => {
    saving = (base.friction_per_metre(flow) - hose.friction_per_metre(flow)) * hose.length_m
    (sign * saving).clamp(0, max_price)
  })
}

// Makes a set of prices for each pair of a base hose and a base pump, or no pump.
pub fn raising_prices(gear: Gear, band: Band) -> List<Prices> {
  claim every prices in result {
    prices.are_for(gear) and prices.pumps.size == gear.pumps.size
  }

  boosts = gear.pumps.map(pump => pump.boost(band.low))
  bases = boosts + [0]
  var found = List<Prices>()
  for base_hose in gear.hoses {
    hoses = hose_prices(gear, base_hose, band.low, 1)
    for base in bases {
      found.push_unique(Prices { hoses, pumps: boosts.map(boost => max(boost - base, 0)) })
    }
  }

  found
}

pub fn lowering_prices(gear: Gear, band: Band) -> List<Prices> {
  claim every prices in result { prices.are_for(gear) and prices.pumps.size == 0 }

  gear.hoses.map(base => Prices { hoses: hose_prices(gear, base, band.high, -1), pumps: [] })
}

pub spec fn Prices.are_for(self, gear: Gear) -> Bool {
  @hoses.size == gear.hoses.size
    and @pumps.size <= gear.pumps.size
    and (every price in @hoses { price >= 0 })
    and every price in @pumps { price >= 0 }
}

pub spec fn Prices.credit_at(self, gear: Gear, key: Int) -> Int {
  opaque

  left_worth(counts(gear), key, gear.pumps.size, @hoses) + left_worth(counts(gear), key, 0, @pumps)
}

pub proof fn credit_bounds(prices: Prices, gear: Gear, key: Int) {
  require prices.are_for(gear)
  claim 0 <= prices.credit_at(gear, key) <= prices.credit_at(gear, 0)
}

pub proof fn credit_after_hose(prices: Prices, gear: Gear, key: Int, hose: Int) {
  require prices.are_for(gear) and has_hose(gear, key, hose)

  spec next = key + hose_place(gear, hose)
  claim 0 <= prices.credit_at(gear, next) == prices.credit_at(gear, key) - prices.hoses[hose]

  credit_bounds(prices, gear, next)
  step_worth(counts(gear), key, gear.pumps.size + hose, next, gear.pumps.size, prices.hoses)
  step_worth(counts(gear), key, gear.pumps.size + hose, next, 0, prices.pumps)
}

pub proof fn credit_after_pump(prices: Prices, gear: Gear, key: Int, pump: Int) {
  require prices.are_for(gear) and has_pump(gear, key, pump)

  spec next = key + pump_place(gear, pump)
  claim 0
    <= prices.credit_at(gear, next)
    == prices.credit_at(gear, key) - (prices.pumps.get(pump) else 0)

  credit_bounds(prices, gear, next)
  step_worth(counts(gear), key, pump, next, gear.pumps.size, prices.hoses)
  step_worth(counts(gear), key, pump, next, 0, prices.pumps)
}
