// Some short hoses, end to end, do all that one long one of the same bore does, and they can be
// laid apart too. So a line that has laid the long one, and still has the short ones, can go on in
// any way that one with the opposite can. If it's a dead end, then so is the other.

part proofs/trade

import ./band { Band }
import ./gear { Gear, Hose }
import ./route { Route }
import ./stock { KeySet, Stock }
import ./ways { is_dead_end }

// This many of the short hose can take the place of a long one. It may be just one that's as long.
pub data Trade { short: Size, long: Size, count: Size }

fn can_replace(short: Hose, long: Hose) -> Bool {
  long.length_m % short.length_m == 0
    and short.rating_kpa >= long.rating_kpa
    and short.diameter_mm == long.diameter_mm
    and short.friction_factor == long.friction_factor
}

pub fn trades(gear: Gear) -> List<Trade> {
  claim every trade in result { trade.is_for(gear) }

  var found = List<Trade>()
  for short, piece in gear.hoses {
    for long, whole in gear.hoses {
      if short != long and can_replace(piece, whole) {
        found.push(Trade { short, long, count: whole.length_m / piece.length_m })
      }
    }
  }

  found
}

// Trades only save time if a search tries the long hose first, which it does if it sorts by this.
pub fn uses_as_short(trades: [Trade], hose: Size) -> Int {
  trades.count(trade => trade.short == hose)
}

// Some trade would turn the stock into one that's known to be a dead end.
pub fn is_outdone(trades: [Trade], gear: Gear, stock: Stock, dead: KeySet) -> Bool {
  trades.any(trade => trade.better_key(gear, stock) is some(better) and dead.has(better))
}

// Returns the key that the stock would have after the trade, if it can be made. A long hose has to
// be left, since short ones would stop sooner at the nozzle, and so balance at another flow.
fn Trade.better_key(self, gear: Gear, stock: Stock) -> Int? {
  claim every route: Route, band: Band {
    if @is_for(gear)
        and stock.is_of(gear)
        and result is some(better)
        and is_dead_end(gear, route, band, better) {
      is_dead_end(gear, route, band, stock.key)
    }
  } by {
    if @is_for(gear) and stock.is_of(gear) and result is not none {
      dead_end_is_shared(self, gear, route, band, stock.key)
    }
  }

  (short, long) = (stock.hoses[@short], stock.hoses[@long])
  if gear.hoses[@short].count - short.left < @count or long.left < 2 { return none }
  stock.key - @count * short.place_value + long.place_value
}
