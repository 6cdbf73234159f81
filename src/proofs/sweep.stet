// Why the sweep misses no safe line. A key is only called dead once each pump and each hose from it
// has been shown to lead nowhere.

part of sweep

import /src/band { crossing_allows }
import /src/tally {
  after_hose, after_pump, has_hose, has_pump, head, head_after_hose, head_after_pump, head_falls,
  hose_place, hoses_laid, pump_place, pumps_laid, reach,
}
import /src/gear { nozzle_pressure_rises }
import /src/ways { can_arrive, can_depart, can_depart_by, pump_fits }

// The distance and the pressures are those of the gear that has been laid.
spec fn Sweep.is_at(self, outlook: Outlook, at_m: Size, pressures: Pressures) -> Bool {
  outlook.is_for(@gear, @route, @band)
    and @stock.is_of(@gear)
    and (every trade in @trades { trade.is_for(@gear) })
    and (every hose in 0..@gear.hoses.size { @order.has(hose) })
    and @boosts.size == @gear.pumps.size
    and (every i, boost in @boosts {
      boost.low == @gear.pumps[i].boost(@band.low)
        and boost.next == @gear.pumps[i].boost(@band.low + 1)
        and boost.high == @gear.pumps[i].boost(@band.high)
        and boost.above == @gear.pumps[i].boost(@band.high + 1)
    })
    and at_m == reach(@gear, @stock.key)
    and pressures.low == head(@gear, @stock.key, @band.low) - @route.climb(at_m)
    and pressures.next == head(@gear, @stock.key, @band.low + 1) - @route.climb(at_m)
    and pressures.high == head(@gear, @stock.key, @band.high) - @route.climb(at_m)
    and pressures.above == head(@gear, @stock.key, @band.high + 1) - @route.climb(at_m)
}

spec fn Sweep.is_like(self, before: Sweep) -> Bool {
  identical(@gear, before.gear)
    and identical(@route, before.route)
    and @band == before.band
    and identical(@boosts, before.boosts)
    and identical(@trades, before.trades)
    and identical(@order, before.order)
}

spec fn Sweep.is_back_at(self, before: Sweep) -> Bool {
  @is_like(before) and @stock.key == before.stock.key and @stock.is_of(@gear)
}

// The key's gear and these legs can keep up the band's low flow. The pump is in both.
spec fn Sweep.can_drive(self, key: Int, legs: [Leg], pump: Size?) -> Bool {
  spec twice = if pump is some(index) and index < @gear.pumps.size {
    @gear.pumps[index].boost(@band.low)
  } else {
    0
  }

  head(@gear, key, @band.low) - twice + surplus(@route, legs, @band.low) >= 0
}

proof fn nozzle_decides(sweep: Sweep, outlook: Outlook, at_m: Size, pressures: Pressures) {
  require sweep.is_at(outlook, at_m, pressures) and at_m >= sweep.route.length()

  spec nozzle = sweep.route.nozzle
  claim sweep.route.climb(at_m) == sweep.route.climb(sweep.route.length())
  claim if pressures.low < nozzle.pressure(sweep.band.low)
      or pressures.above >= nozzle.pressure(sweep.band.high + 1) {
    is_dead_end(sweep.gear, sweep.route, sweep.band, sweep.stock.key)
  } by {
    prove every flow in sweep.band.low..=sweep.band.high {
      not can_arrive(sweep.gear, sweep.route, flow, sweep.stock.key, at_m)
    } by {
      head_falls(sweep.gear, sweep.stock.key, sweep.band.low, flow)
      head_falls(sweep.gear, sweep.stock.key, flow + 1, sweep.band.high + 1)
      nozzle_pressure_rises(nozzle, sweep.band.low, flow)
      nozzle_pressure_rises(nozzle, flow + 1, sweep.band.high + 1)
    }
  }
}

spec fn is_pump_useless(gear: Gear, route: Route, band: Band, key: Int, pump: Int) -> Bool {
  is_stuck(gear, route, band, key + pump_place(gear, pump))
    or never_fits(gear, route, band, key, pump)
}

spec fn never_fits(gear: Gear, route: Route, band: Band, key: Int, pump: Int) -> Bool {
  opaque

  every flow in band.low..=band.high {
    not pump_fits(gear, route, flow, key, reach(gear, key), pump)
  }
}

proof fn pump_is_ruled_out(
  sweep: Sweep,
  outlook: Outlook,
  at_m: Distance,
  pressures: Pressures,
  pump: Size,
) {
  require sweep.is_at(outlook, at_m, pressures) and pump < sweep.gear.pumps.size

  spec model = sweep.gear.pumps[pump]
  claim if sweep.stock.pumps[pump].left <= 0
      or sweep.band.low > model.top_flow()
      or pressures.next < min_intake(model, at_m) {
    never_fits(sweep.gear, sweep.route, sweep.band, sweep.stock.key, pump)
  } by {
    prove every flow in sweep.band.low..=sweep.band.high {
      not pump_fits(sweep.gear, sweep.route, flow, sweep.stock.key, at_m, pump)
    } by {
      head_falls(sweep.gear, sweep.stock.key, sweep.band.low + 1, flow + 1)
    }
  }
}

proof fn heads_after_pump(gear: Gear, band: Band, key: Int, pump: Int) {
  require has_pump(gear, key, pump)

  spec next = key + pump_place(gear, pump)
  claim head(gear, next, band.low) == head(gear, key, band.low) + gear.pumps[pump].boost(band.low)
  claim head(gear, next, band.low + 1)
    == head(gear, key, band.low + 1) + gear.pumps[pump].boost(band.low + 1)
  claim head(gear, next, band.high)
    == head(gear, key, band.high) + gear.pumps[pump].boost(band.high)
  claim head(gear, next, band.high + 1)
    == head(gear, key, band.high + 1) + gear.pumps[pump].boost(band.high + 1)

  // The same lemma holds at each of the four flows.
  head_after_pump(gear, key, pump, band.low)
}

proof fn all_ways_are_tried(gear: Gear, route: Route, band: Band, key: Int) {
  spec at_m = reach(gear, key)

  require at_m < route.length()
  require (every pump in 0..gear.pumps.size { is_pump_useless(gear, route, band, key, pump) })
    or not any spot in route.pump_spots { spot.from_m <= at_m <= spot.to_m }

  claim if is_stuck(gear, route, band, key) { is_dead_end(gear, route, band, key) } by {
    prove every flow in band.low..=band.high { not can_arrive(gear, route, flow, key, at_m) } by {
      prove every pump in 0..gear.pumps.size {
        if pump_fits(gear, route, flow, key, at_m, pump) {
          not can_depart(gear, route, flow, key + pump_place(gear, pump), at_m)
        }
      } by {
        after_pump(gear, key, pump)
      }
    }
  }
}

spec fn is_hose_useless(gear: Gear, route: Route, band: Band, key: Int, hose: Int) -> Bool {
  is_dead_end(gear, route, band, key + hose_place(gear, hose))
    or never_lies(gear, route, band, key, hose)
}

spec fn never_lies(gear: Gear, route: Route, band: Band, key: Int, hose: Int) -> Bool {
  opaque

  every flow in band.low..=band.high {
    not can_depart_by(gear, route, flow, key, reach(gear, key), hose)
  }
}

proof fn hose_is_ruled_out(
  sweep: Sweep,
  outlook: Outlook,
  at_m: Distance,
  pressures: Pressures,
  crossing: Crossing,
  hose: Size,
) {
  spec gear = sweep.gear
  spec key = sweep.stock.key

  require sweep.is_at(outlook, at_m, pressures) and hose < gear.hoses.size
  require crossing.is_of(gear, sweep.route, sweep.band, gear.hoses[hose], at_m)

  claim if sweep.stock.hoses[hose].left == 0
      or pressures.next < crossing.least
      or pressures.high > crossing.most {
    never_lies(gear, sweep.route, sweep.band, key, hose)
  } by {
    prove every flow in sweep.band.low..=sweep.band.high {
      not can_depart_by(gear, sweep.route, flow, key, at_m, hose)
    } by {
      head_falls(gear, key, sweep.band.low + 1, flow + 1)
      head_falls(gear, key, flow, sweep.band.high)
      if can_depart_by(gear, sweep.route, flow, key, at_m, hose) {
        crossing_allows(
          crossing,
          gear,
          sweep.route,
          sweep.band,
          gear.hoses[hose],
          at_m,
          flow,
          head(gear, key, flow),
          head(gear, key, flow + 1),
        )
      }
    }
  }
}

proof fn heads_after_hose(gear: Gear, band: Band, key: Int, hose: Int) {
  require has_hose(gear, key, hose)

  spec next = key + hose_place(gear, hose)
  spec kind = gear.hoses[hose]
  claim head(gear, next, band.low)
    == head(gear, key, band.low) - kind.friction_per_metre(band.low) * kind.length_m
  claim head(gear, next, band.low + 1)
    == head(gear, key, band.low + 1) - kind.friction_per_metre(band.low + 1) * kind.length_m
  claim head(gear, next, band.high)
    == head(gear, key, band.high) - kind.friction_per_metre(band.high) * kind.length_m
  claim head(gear, next, band.high + 1)
    == head(gear, key, band.high + 1) - kind.friction_per_metre(band.high + 1) * kind.length_m

  // The same lemma holds at each of the four flows.
  head_after_hose(gear, key, hose, band.low)
}

proof fn all_hoses_are_tried(gear: Gear, route: Route, band: Band, key: Int) {
  require every hose in 0..gear.hoses.size { is_hose_useless(gear, route, band, key, hose) }
  claim is_stuck(gear, route, band, key)

  prove every flow in band.low..=band.high {
    not can_depart(gear, route, flow, key, reach(gear, key))
  } by {
    prove every hose in 0..gear.hoses.size {
      not can_depart_by(gear, route, flow, key, reach(gear, key), hose)
    } by {
      if has_hose(gear, key, hose) { after_hose(gear, key, hose) }
    }
  }
}
