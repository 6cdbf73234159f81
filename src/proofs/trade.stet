// Why a trade loses no way on. The line that made it lays whatever the other does, until that lays
// a long hose. It then lays its short ones, and the two have the same key.

part of trade

import /src/digits { step_back }
import /src/plan { can_lie, stays_full }
import /src/route { Distance }
import /src/tally {
  after_hose, after_pump, counts, has_hose, head, head_after_hose, head_after_pump, hose_place,
  hoses_laid, key_count, pump_place, pumps_laid, reach,
}
import /src/units { Flow, max_flow }
import /src/ways { can_arrive, can_depart, can_depart_by, pump_fits }

pub spec fn Trade.is_for(self, gear: Gear) -> Bool {
  @short < gear.hoses.size
    and @long < gear.hoses.size
    and @short != @long
    and @count >= 1
    and @count * gear.hoses[@short].length_m == gear.hoses[@long].length_m
    and can_replace(gear.hoses[@short], gear.hoses[@long])
}

spec fn Trade.is_open(self, gear: Gear, key: Int) -> Bool {
  @is_for(gear)
    and 0 <= key < key_count(gear)
    and hoses_laid(gear, key, @short) >= @count
    and hoses_laid(gear, key, @long) + 2 <= gear.hoses[@long].count
}

// The key with one more long hose laid, and this many short ones taken up.
spec fn Trade.key_after(self, gear: Gear, key: Int, taken: Int) -> Int {
  key + hose_place(gear, @long) - taken * hose_place(gear, @short)
}

proof fn take_up(trade: Trade, gear: Gear, flow: Flow, key: Int, taken: Int) {
  require trade.is_open(gear, key) and 0 <= taken <= trade.count

  spec next = trade.key_after(gear, key, taken)
  spec short = gear.hoses[trade.short]
  spec metres = gear.hoses[trade.long].length_m - taken * short.length_m
  claim 0 <= next < key_count(gear) and reach(gear, next) == reach(gear, key) + metres
  claim head(gear, next, flow) == head(gear, key, flow) - short.friction_per_metre(flow) * metres
  claim every i in 0..gear.pumps.size { pumps_laid(gear, next, i) == pumps_laid(gear, key, i) }
  claim every i in 0..gear.hoses.size {
    hoses_laid(gear, next, i)
      == hoses_laid(gear, key, i) + Int(i == trade.long) - if i == trade.short { taken } else { 0 }
  }

  if taken == 0 {
    after_hose(gear, key, trade.long)
    head_after_hose(gear, key, trade.long, flow)
  } else {
    take_up(trade, gear, flow, key, taken - 1)
    step_back(counts(gear), trade.key_after(gear, key, taken - 1), gear.pumps.size + trade.short)
    after_hose(gear, next, trade.short)
  }
}

// A short hose is safe on any stretch of where a long one is.
proof fn stretch_is_safe(
  gear: Gear,
  route: Route,
  flow: Flow,
  short: Hose,
  long: Hose,
  at_m: Distance,
  from_m: Distance,
  head: Int,
) {
  require can_replace(short, long) and at_m <= from_m <= at_m + long.length_m - short.length_m

  spec there = head - short.friction_per_metre(flow) * (from_m - at_m)
  claim if can_lie(gear, route, flow, long, at_m, head) {
    can_lie(gear, route, flow, short, from_m, there)
  }

  claim if stays_full(gear, route, flow, long, at_m, head) {
    stays_full(gear, route, flow, short, from_m, there)
  }
}

// With this many short hoses still to lay, there's a way to the end of the long one, and on.
proof fn shorts_catch_up(
  trade: Trade,
  gear: Gear,
  route: Route,
  flow: Flow,
  key: Int,
  at_m: Int,
  left: Int,
) {
  require trade.is_open(gear, key) and 1 <= left <= trade.count

  spec short = gear.hoses[trade.short]
  spec long = gear.hoses[trade.long]
  spec from_m = at_m + long.length_m - left * short.length_m

  require can_depart_by(gear, route, flow, key, at_m, trade.long)
  require at_m + long.length_m < route.length()

  claim can_depart(gear, route, flow, trade.key_after(gear, key, left), from_m)

  decreases left

  if left > 1 {
    shorts_catch_up(trade, gear, route, flow, key, at_m, left - 1)
  }

  take_up(trade, gear, flow, key, left)
  take_up(trade, gear, flow + 1, key, left)
  stretch_is_safe(gear, route, flow, short, long, at_m, from_m, head(gear, key, flow))
  prove can_depart_by(gear, route, flow, trade.key_after(gear, key, left), from_m, trade.short)
}

proof fn hose_is_kept(
  trade: Trade,
  gear: Gear,
  route: Route,
  flow: Flow,
  key: Int,
  at_m: Int,
  hose: Int,
) {
  require trade.is_open(gear, key) and can_depart_by(gear, route, flow, key, at_m, hose)

  spec better = trade.key_after(gear, key, trade.count)
  claim can_depart(gear, route, flow, better, at_m)

  decreases (route.length() - at_m, 0)

  spec end_m = at_m + gear.hoses[hose].length_m
  if hose == trade.long and end_m < route.length() {
    shorts_catch_up(trade, gear, route, flow, key, at_m, trade.count)
  } else {
    take_up(trade, gear, flow, key, trade.count)
    take_up(trade, gear, flow + 1, key, trade.count)
    if end_m < route.length() {
      after_hose(gear, key, hose)
      arrival_is_kept(trade, gear, route, flow, key + hose_place(gear, hose), end_m)
    } else {
      // The same last hose leaves both lines with the same pressure at the nozzle.
      head_after_hose(gear, better, hose, flow)
    }

    prove can_depart_by(gear, route, flow, better, at_m, hose)
  }
}

proof fn departure_is_kept(
  trade: Trade,
  gear: Gear,
  route: Route,
  flow: Flow,
  key: Int,
  at_m: Int,
) {
  require trade.is_open(gear, key) and can_depart(gear, route, flow, key, at_m)

  spec better = trade.key_after(gear, key, trade.count)
  claim can_depart(gear, route, flow, better, at_m)

  decreases (route.length() - at_m, 1)

  prove every hose in 0..gear.hoses.size {
    if can_depart_by(gear, route, flow, key, at_m, hose) {
      can_depart(gear, route, flow, better, at_m)
    }
  } by {
    hose_is_kept(trade, gear, route, flow, key, at_m, hose)
  }
}

proof fn arrival_is_kept(trade: Trade, gear: Gear, route: Route, flow: Flow, key: Int, at_m: Int) {
  require trade.is_open(gear, key) and flow < max_flow and can_arrive(gear, route, flow, key, at_m)

  spec better = trade.key_after(gear, key, trade.count)
  claim can_arrive(gear, route, flow, better, at_m)

  decreases (route.length() - at_m, 2)

  take_up(trade, gear, flow, key, trade.count)
  take_up(trade, gear, flow + 1, key, trade.count)
  if can_depart(gear, route, flow, key, at_m) {
    departure_is_kept(trade, gear, route, flow, key, at_m)
  }

  prove every pump in 0..gear.pumps.size {
    if pump_fits(gear, route, flow, key, at_m, pump)
        and can_depart(gear, route, flow, key + pump_place(gear, pump), at_m) {
      pump_fits(gear, route, flow, better, at_m, pump)
        and can_depart(gear, route, flow, better + pump_place(gear, pump), at_m)
    }
  } by {
    after_pump(gear, key, pump)
    departure_is_kept(trade, gear, route, flow, key + pump_place(gear, pump), at_m)
  }
}

proof fn dead_end_is_shared(trade: Trade, gear: Gear, route: Route, band: Band, key: Int) {
  require trade.is_open(gear, key)
  require is_dead_end(gear, route, band, trade.key_after(gear, key, trade.count))
  claim is_dead_end(gear, route, band, key)

  take_up(trade, gear, band.low, key, trade.count)
  prove every flow in band.low..=band.high {
    not can_arrive(gear, route, flow, key, reach(gear, key))
  } by {
    if can_arrive(gear, route, flow, key, reach(gear, key)) {
      arrival_is_kept(trade, gear, route, flow, key, reach(gear, key))
    }
  }
}
