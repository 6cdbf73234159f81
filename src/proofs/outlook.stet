// Why the outlook never rules out a safe line. A window *serves* a way on from a coupling if it has
// room for the pressure of each stock and flow that could take that way. The nozzle's window serves
// it, and working back by a hose or a pump keeps that true.

part of outlook

import /src/band { crossing_allows }
import /src/digits { digit, laid_worth, step_worth, worth_bounds }
import /src/gear {
  Pump, boost_falls, boost_falls_slowly, friction_rises, friction_steepens, nozzle_pressure_rises,
}
import /src/pricing { credit_after_hose, credit_after_pump, credit_bounds }
import /src/tally {
  after_hose, after_pump, boosts, frictions, has_hose, has_pump, head_after_hose, head_after_pump,
  head_falls, hose_place, hoses_laid, lengths, pump_place,
}
import /src/ways { balances, can_arrive, can_depart, can_depart_by, pump_fits }

// All that stays the same while an outlook is worked out.
data Terms { gear: Gear, route: Route, band: Band, raising: List<Prices>, lowering: List<Prices> }

spec fn Terms.are_sane(self) -> Bool {
  (every prices in @raising {
    prices.are_for(@gear) and prices.pumps.size == @gear.pumps.size
  }) and every prices in @lowering { prices.are_for(@gear) and prices.pumps.size == 0 }
}

spec fn Terms.fits(self, window: Window?) -> Bool {
  if window is some(found) {
    found.least.size == @raising.size and found.most.size == @lowering.size
  }
}

spec fn Terms.admits(self, window: Window, key: Int, pressure: Int) -> Bool {
  @fits(window)
    and Int.min_value() <= pressure <= Int.max_value()
    and (every i in 0..@raising.size {
      window.least[i] - @raising[i].credit_at(@gear, key) <= pressure
    })
    and every i in 0..@lowering.size {
      pressure <= window.most[i] + @lowering[i].credit_at(@gear, key)
    }
}

// A departure is by any hose, and an arrival goes on through any pump or with none.
type Way = hose(Size) | departure | pump(Size) | arrival

spec fn Terms.can_take(self, flow: Flow, key: Int, at_m: Int, way: Way) -> Bool {
  reach(@gear, key) == at_m and match way {
    :hose(hose) => can_depart_by(@gear, @route, flow, key, at_m, hose)
    :departure => can_depart(@gear, @route, flow, key, at_m)
    :pump(pump) => pump_fits(@gear, @route, flow, key, at_m, pump)
      and can_depart(@gear, @route, flow, key + pump_place(@gear, pump), at_m)
    :arrival => can_arrive(@gear, @route, flow, key, at_m)
  }
}

spec fn Terms.serves_one(
  self,
  window: Window?,
  at_m: Size,
  way: Way,
  flow: Flow,
  key: Int,
) -> Bool {
  if @can_take(flow, key, at_m, way) {
    window is some(found) and @admits(found, key, head(@gear, key, flow) - @route.climb(at_m))
  }
}

spec fn Terms.serves(self, window: Window?, at_m: Size, way: Way) -> Bool {
  opaque

  claim if result { @fits(window) }

  @fits(window) and every flow in @band.low..=@band.high, key in 0..key_count(@gear) {
    @serves_one(window, at_m, way, flow, key)
  }
}

proof fn is_served(terms: Terms, window: Window?, at_m: Size, way: Way, flow: Flow, key: Int) {
  require terms.serves(window, at_m, way)
  require terms.band.low <= flow <= terms.band.high and 0 <= key < key_count(terms.gear)
  claim terms.serves_one(window, at_m, way, flow, key)
}

spec fn Terms.serves_nozzle(self, window: Window) -> Bool {
  every at_m: Size {
    if at_m >= @route.length() { @serves(window, at_m, :arrival) }
  }
}

// The couplings from this distance on are done.
spec fn Terms.is_sound_from(self, couplings: Map<Int, Coupling>, from_m: Int) -> Bool {
  (every at_m in max(from_m, 0)..@route.length() {
    @serves(couplings.get(at_m)?.window, at_m, :arrival)
  })
    and every at_m, coupling in couplings {
      0 <= at_m < @route.length() and coupling.is_at(@gear, @route, @band, at_m)
    }
}

// The most that one more step of flow could cost anywhere in the band, with all of the gear laid.
spec fn step_cost(gear: Gear, band: Band) -> Int {
  gear.hoses.sum(hose => hose_step_cost(hose, band)) + gear.pumps.sum(pump => pump_step_cost(pump))
}

spec fn hose_step_cost(hose: Hose, band: Band) -> Int {
  (hose.friction_per_metre(band.high + 1) - hose.friction_per_metre(band.high) + 2) * hose.length_m
    * hose.count
}

spec fn pump_step_cost(pump: Pump) -> Int { (pump.steepest_drop() + 2) * pump.count }

proof fn hoses_cost_at_most(gear: Gear, band: Band, key: Int, flow: Flow, kinds: Int) {
  require band.low <= flow <= band.high and 0 <= kinds <= gear.hoses.size
  claim laid_worth(counts(gear), key, gear.pumps.size, frictions(gear, flow + 1)[..kinds])
      - laid_worth(counts(gear), key, gear.pumps.size, frictions(gear, flow)[..kinds])
    <= gear.hoses[..kinds].sum(hose => hose_step_cost(hose, band))

  if kinds > 0 {
    spec hose = gear.hoses[kinds - 1]
    hoses_cost_at_most(gear, band, key, flow, kinds - 1)
    friction_steepens(hose, flow, band.high)
    friction_rises(hose, flow, flow + 1)
  }
}

proof fn pumps_cost_at_most(gear: Gear, key: Int, flow: Flow, kinds: Int) {
  require flow < units.max_flow and 0 <= kinds <= gear.pumps.size
  claim laid_worth(counts(gear), key, 0, boosts(gear, flow)[..kinds])
      - laid_worth(counts(gear), key, 0, boosts(gear, flow + 1)[..kinds])
    <= gear.pumps[..kinds].sum(pump => pump_step_cost(pump))

  if kinds > 0 {
    spec pump = gear.pumps[kinds - 1]
    pumps_cost_at_most(gear, key, flow, kinds - 1)
    boost_falls_slowly(pump, flow)
  }
}

proof fn step_costs_at_most(gear: Gear, band: Band, key: Int, flow: Flow) {
  require band.low <= flow <= band.high
  claim head(gear, key, flow) - head(gear, key, flow + 1) <= step_cost(gear, band)

  hoses_cost_at_most(gear, band, key, flow, gear.hoses.size)
  pumps_cost_at_most(gear, key, flow, gear.pumps.size)
}

proof fn credits_bound(terms: Terms, key: Int) {
  require terms.are_sane()
  claim every prices in terms.raising {
    0 <= prices.credit_at(terms.gear, key) <= prices.credit_at(terms.gear, 0)
  } by {
    credit_bounds(prices, terms.gear, key)
  }

  claim every prices in terms.lowering {
    0 <= prices.credit_at(terms.gear, key) <= prices.credit_at(terms.gear, 0)
  }
}

proof fn nozzle_is_served(terms: Terms, window: Window, most: Pressure) {
  spec nozzle = terms.route.nozzle

  require terms.are_sane() and terms.fits(window)
  require nozzle.pressure(terms.band.high + 1) + step_cost(terms.gear, terms.band)
    <= most
    <= Int.max_value()
  require every bound in window.least { bound == nozzle.pressure(terms.band.low) }
  require every bound in window.most { bound == most }

  claim terms.serves_nozzle(window)

  prove every at_m: Size {
    if at_m >= terms.route.length() { terms.serves(window, at_m, :arrival) }
  } by {
    prove every flow in terms.band.low..=terms.band.high, key in 0..key_count(terms.gear) {
      terms.serves_one(window, at_m, :arrival, flow, key)
    } by {
      step_costs_at_most(terms.gear, terms.band, key, flow)
      nozzle_pressure_rises(nozzle, terms.band.low, flow)
      nozzle_pressure_rises(nozzle, flow + 1, terms.band.high + 1)
      credits_bound(terms, key)
    }
  }
}

spec fn Terms.is_before_hose(
  self,
  window: Window,
  hose: Size,
  crossing: Crossing,
  next: Window,
) -> Bool {
  @are_sane()
    and @fits(window)
    and @fits(next)
    and hose < @gear.hoses.size
    and (every i in 0..@raising.size {
      window.least[i]
        <= max(crossing.least, next.least[i] - crossing.change.low) + @raising[i].hoses[hose]
    })
    and every i in 0..@lowering.size {
      window.most[i]
        >= min(crossing.most, next.most[i] - crossing.change.high) - @lowering[i].hoses[hose]
    }
}

proof fn hose_is_served(
  terms: Terms,
  window: Window,
  next: Window,
  crossing: Crossing,
  at_m: Distance,
  hose: Size,
) {
  require terms.is_before_hose(window, hose, crossing, next)
  require crossing.is_of(terms.gear, terms.route, terms.band, terms.gear.hoses[hose], at_m)
  require terms.serves(next, at_m + terms.gear.hoses[hose].length_m, :arrival)
  claim terms.serves(window, at_m, :hose(hose))

  prove every flow in terms.band.low..=terms.band.high, key in 0..key_count(terms.gear) {
    terms.serves_one(window, at_m, :hose(hose), flow, key)
  } by {
    if terms.can_take(flow, key, at_m, :hose(hose)) {
      spec gear = terms.gear
      spec kind = gear.hoses[hose]
      spec after = key + hose_place(gear, hose)
      spec here = head(gear, key, flow) - terms.route.climb(at_m)
      spec there = head(gear, after, flow) - terms.route.climb(at_m + kind.length_m)
      after_hose(gear, key, hose)
      head_after_hose(gear, key, hose, flow)
      prove terms.admits(next, after, there)
      crossing_allows(
        crossing,
        gear,
        terms.route,
        terms.band,
        kind,
        at_m,
        flow,
        head(gear, key, flow),
        head(gear, key, flow + 1),
      )
      head_falls(gear, key, flow, flow + 1)
      friction_rises(kind, terms.band.low, flow)
      friction_rises(kind, flow, terms.band.high)
      prove every i in 0..terms.raising.size {
        window.least[i] - terms.raising[i].credit_at(gear, key) <= here
      } by {
        credit_after_hose(terms.raising[i], gear, key, hose)
      }
    }
  }
}

proof fn hose_is_no_use(terms: Terms, window: Window?, next: Window?, at_m: Distance, hose: Size) {
  require terms.fits(window) and hose < terms.gear.hoses.size

  spec end_m = at_m + terms.gear.hoses[hose].length_m

  require terms.serves(next, end_m, :arrival)

  claim if terms.gear.hoses[hose].count == 0 or next is none {
    terms.serves(window, at_m, :hose(hose))
  } by {
    prove every flow in terms.band.low..=terms.band.high, key in 0..key_count(terms.gear) {
      not terms.can_take(flow, key, at_m, :hose(hose))
    } by {
      if has_hose(terms.gear, key, hose) { after_hose(terms.gear, key, hose) }
    }
  }
}

proof fn departure_is_served(terms: Terms, window: Window?, at_m: Distance) {
  require terms.fits(window)
  require every hose in 0..terms.gear.hoses.size { terms.serves(window, at_m, :hose(hose)) }
  claim terms.serves(window, at_m, :departure)

  prove every flow in terms.band.low..=terms.band.high, key in 0..key_count(terms.gear) {
    terms.serves_one(window, at_m, :departure, flow, key)
  } by {
    prove every hose in 0..terms.gear.hoses.size {
      if reach(terms.gear, key) == at_m
          and can_depart_by(terms.gear, terms.route, flow, key, at_m, hose) {
        window is some(found)
          and terms.admits(found, key, head(terms.gear, key, flow) - terms.route.climb(at_m))
      }
    }
  }
}

spec fn Terms.is_before_pump(
  self,
  window: Window,
  pump: Size,
  boost: Pressures,
  intake: Int,
  next: Window,
) -> Bool {
  @are_sane()
    and @fits(window)
    and @fits(next)
    and pump < @gear.pumps.size
    and (every i in 0..@raising.size {
      window.least[i] <= max(intake, next.least[i] - boost.low) + @raising[i].pumps[pump]
    })
    and every i in 0..@lowering.size { window.most[i] >= next.most[i] - boost.high }
}

proof fn pump_is_served(
  terms: Terms,
  window: Window,
  next: Window,
  boost: Pressures,
  at_m: Distance,
  pump: Size,
) {
  require pump < terms.gear.pumps.size

  spec model = terms.gear.pumps[pump]

  require terms.is_before_pump(window, pump, boost, min_intake(model, at_m), next)
  require boost.low == model.boost(terms.band.low) and boost.high == model.boost(terms.band.high)
  require terms.serves(next, at_m, :departure)

  claim terms.serves(window, at_m, :pump(pump))

  prove every flow in terms.band.low..=terms.band.high, key in 0..key_count(terms.gear) {
    terms.serves_one(window, at_m, :pump(pump), flow, key)
  } by {
    if terms.can_take(flow, key, at_m, :pump(pump)) {
      spec gear = terms.gear
      spec after = key + pump_place(gear, pump)
      spec here = head(gear, key, flow) - terms.route.climb(at_m)
      after_pump(gear, key, pump)
      head_after_pump(gear, key, pump, flow)
      is_served(terms, next, at_m, :departure, flow, after)
      boost_falls(model, terms.band.low, flow)
      boost_falls(model, flow, terms.band.high)
      prove every i in 0..terms.raising.size {
        window.least[i] - terms.raising[i].credit_at(gear, key) <= here
      } by {
        credit_after_pump(terms.raising[i], gear, key, pump)
      }
    }
  }
}

proof fn arrival_is_served(terms: Terms, window: Window?, at_m: Distance) {
  require at_m < terms.route.length() and terms.serves(window, at_m, :departure)
  require every pump in 0..terms.gear.pumps.size { terms.serves(window, at_m, :pump(pump)) }
  claim terms.serves(window, at_m, :arrival)

  prove every flow in terms.band.low..=terms.band.high, key in 0..key_count(terms.gear) {
    terms.serves_one(window, at_m, :arrival, flow, key)
  } by {
    prove every pump in 0..terms.gear.pumps.size {
      if reach(terms.gear, key) == at_m
          and pump_fits(terms.gear, terms.route, flow, key, at_m, pump)
          and can_depart(terms.gear, terms.route, flow, key + pump_place(terms.gear, pump), at_m) {
        window is some(found)
          and terms.admits(found, key, head(terms.gear, key, flow) - terms.route.climb(at_m))
      }
    }
  }
}

// A pump is no use off a spot, or where no hose can go on from it.
proof fn outlet_is_enough(terms: Terms, outlet: Window?, at_m: Distance) {
  require at_m < terms.route.length() and terms.serves(outlet, at_m, :departure)

  spec is_spot = any spot in terms.route.pump_spots { spot.from_m <= at_m <= spot.to_m }
  claim if outlet is none or not is_spot { terms.serves(outlet, at_m, :arrival) } by {
    prove every pump in 0..terms.gear.pumps.size { terms.serves(outlet, at_m, :pump(pump)) } by {
      prove every flow in terms.band.low..=terms.band.high, key in 0..key_count(terms.gear) {
        not terms.can_take(flow, key, at_m, :pump(pump))
      } by {
        if has_pump(terms.gear, key, pump) { after_pump(terms.gear, key, pump) }
      }
    }

    arrival_is_served(terms, outlet, at_m)
  }
}

spec fn Window.covers(self, other: Window) -> Bool {
  @least.size == other.least.size
    and @most.size == other.most.size
    and (every i in 0..@least.size { @least[i] <= other.least[i] })
    and every i in 0..@most.size { @most[i] >= other.most[i] }
}

// Each bound is one of the window's with this key's credit, unless it has none.
spec fn Terms.is_least(self, window: Window, key: Int, least: Int) -> Bool {
  least == Int.min_value() or any i in 0..@raising.size {
    window.least.get(i) is some(bound) and least == bound - @raising[i].credit_at(@gear, key)
  }
}

spec fn Terms.is_most(self, window: Window, key: Int, most: Int) -> Bool {
  most == Int.max_value() or any i in 0..@lowering.size {
    window.most.get(i) is some(bound) and most == bound + @lowering[i].credit_at(@gear, key)
  }
}

spec fn Terms.are_bounds(self, window: Window, key: Int, least: Int, most: Int) -> Bool {
  @is_least(window, key, least) and @is_most(window, key, most)
}

proof fn shut_is_no_use(terms: Terms, shut: Window, other: Window?, least: Int, most: Int) {
  require terms.are_sane()
    and terms.fits(other)
    and terms.are_bounds(shut, 0, least, most)
    and least > most
  claim every at_m: Distance, way: Way {
    if terms.serves(shut, at_m, way) { terms.serves(other, at_m, way) }
  } by {
    prove every flow in terms.band.low..=terms.band.high, key in 0..key_count(terms.gear) {
      terms.serves_one(other, at_m, way, flow, key)
    } by {
      credits_bound(terms, key)
    }
  }
}

// The pressure at any flow in the band is between those at its two ends.
proof fn outside_is_dead_end(terms: Terms, window: Window, key: Int, least: Int, most: Int) {
  spec at_m = reach(terms.gear, key)
  claim if 0 <= key < key_count(terms.gear)
      and 0 <= at_m < terms.route.length()
      and terms.serves(window, at_m, :arrival)
      and terms.are_bounds(window, key, least, most)
      and (least > most
        or head(terms.gear, key, terms.band.low) - terms.route.climb(at_m) < least
        or head(terms.gear, key, terms.band.high) - terms.route.climb(at_m) > most) {
    is_dead_end(terms.gear, terms.route, terms.band, key)
  } by {
    prove every flow in terms.band.low..=terms.band.high {
      not can_arrive(terms.gear, terms.route, flow, key, at_m)
    } by {
      head_falls(terms.gear, key, terms.band.low, flow)
      head_falls(terms.gear, key, flow, terms.band.high)
    }
  }
}

// A distance that had been reached has all of this hose spare, and any other has at most one fewer
// than a length before it.
spec fn is_spare_kept(before: [Int?], after: [Int?], hose: Hose, at_m: Int) -> Bool {
  0 <= at_m < before.size
    and before.size == after.size
    and (if before[at_m] is not none { after[at_m] == hose.count })
    and (if after[at_m] is some(left) { left <= hose.count })
    and if at_m >= hose.length_m and after[at_m - hose.length_m] is some(earlier) and earlier > 0 {
      after[at_m] is some(left) and left >= earlier - 1
    }
}

spec fn reach_of_first(gear: Gear, key: Int, kinds: Int) -> Int {
  claim result >= 0

  if kinds <= 0 or kinds > gear.hoses.size { return 0 }
  reach_of_first(gear, key, kinds - 1)
    + hoses_laid(gear, key, kinds - 1) * gear.hoses[kinds - 1].length_m
}

// Each distance that the first kinds of hose add up to has been reached.
spec fn has_reaches(spare: [Int?], gear: Gear, kinds: Int) -> Bool {
  every key in 0..key_count(gear) {
    if reach_of_first(gear, key, kinds) < spare.size {
      spare[reach_of_first(gear, key, kinds)] is not none
    }
  }
}

proof fn reaches_are_added(before: [Int?], after: [Int?], gear: Gear, hose: Int) {
  require 0 <= hose < gear.hoses.size
    and has_reaches(before, gear, hose)
    and before.size == after.size
  require every at_m in 0..after.size { is_spare_kept(before, after, gear.hoses[hose], at_m) }
  claim has_reaches(after, gear, hose + 1)

  prove every key in 0..key_count(gear) {
    if reach_of_first(gear, key, hose + 1) < after.size {
      after[reach_of_first(gear, key, hose + 1)] is not none
    }
  } by {
    lengths_are_reached(
      before,
      after,
      gear.hoses[hose],
      reach_of_first(gear, key, hose),
      hoses_laid(gear, key, hose),
    )
  }
}

proof fn lengths_are_reached(before: [Int?], after: [Int?], hose: Hose, from_m: Int, laid: Int) {
  spec end_m = from_m + laid * hose.length_m

  require before.size == after.size
    and every at_m in 0..after.size { is_spare_kept(before, after, hose, at_m) }
  require 0 <= laid <= hose.count
    and 0 <= from_m <= end_m < after.size
    and before[from_m] is not none

  claim after[end_m] is some(left) and left >= hose.count - laid

  if laid > 0 { lengths_are_reached(before, after, hose, from_m, laid - 1) }
}

proof fn reaches_are_all(spare: [Int?], gear: Gear) {
  require has_reaches(spare, gear, gear.hoses.size)
  claim every key in 0..key_count(gear) {
    if 0 <= reach(gear, key) < spare.size { spare[reach(gear, key)] is not none }
  } by {
    first_is_laid_worth(gear, key, gear.hoses.size)
  }
}

proof fn first_is_laid_worth(gear: Gear, key: Int, kinds: Int) {
  require 0 <= kinds <= gear.hoses.size
  claim reach_of_first(gear, key, kinds)
    == laid_worth(counts(gear), key, gear.pumps.size, lengths(gear)[..kinds])

  if kinds > 0 { first_is_laid_worth(gear, key, kinds - 1) }
}
