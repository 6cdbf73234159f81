// Why a band with no load has no safe line. Any way on from the source ends at a key that balances,
// and that key's digits are a load.

part of loads

import /src/digits { digit, laid_worth }
import /src/gear { nozzle_pressure_rises }
import /src/tally {
  after_hose, after_pump, boosts, counts, frictions, head, head_falls, hose_place, key_count,
  lengths, pump_place, reach,
}
import /src/units { Flow }
import /src/ways { can_arrive, can_depart, can_depart_by, pump_fits }

spec fn have_bounds(kinds: [Kind]) -> Bool {
  every i, kind in kinds {
    kind.item.metres >= 0
      and kind.most_metres
        == (if i == 0 { 0 } else { kinds[i - 1].most_metres }) + kind.count * kind.item.metres
      and kind.most_low
        == (if i == 0 { 0 } else { kinds[i - 1].most_low }) + kind.count * max(kind.item.low, 0)
  }
}

// These are the gear's first kinds, in the order of a key's digits.
spec fn kinds_are_of(kinds: [Kind], gear: Gear, band: Band) -> Bool {
  kinds.size <= gear.pumps.size + gear.hoses.size and every i, kind in kinds {
    if i < gear.pumps.size {
      spec pump = gear.pumps[i]
      kind.count == pump.count
        and kind.item.metres == 0
        and kind.item.low == pump.boost(band.low)
        and kind.item.above == pump.boost(band.high + 1)
    } else {
      spec hose = gear.hoses[i - gear.pumps.size]
      kind.count == hose.count
        and kind.item.metres == hose.length_m
        and kind.item.low == -hose.friction_per_metre(band.low) * hose.length_m
        and kind.item.above == -hose.friction_per_metre(band.high + 1) * hose.length_m
    }
  }
}

// Some number of each kind makes a load of gear that has these sums to spare.
spec fn can_finish(kinds: [Kind], longest_m: Int, metres: Int, low: Int, above: Int) -> Bool {
  decreases (kinds.size, 1)

  kind = kinds.last() else return 0 <= metres < longest_m and low >= 0 and above < 0
  any taken in 0..=kind.count { can_finish_with(kinds, taken, longest_m, metres, low, above) }
}

// The same, with this many of the last kind.
spec fn can_finish_with(
  kinds: [Kind],
  taken: Int,
  longest_m: Int,
  metres: Int,
  low: Int,
  above: Int,
) -> Bool {
  decreases (kinds.size, 0)

  kind = kinds.last() else return false
  can_finish(
    kinds[..kinds.size - 1],
    longest_m,
    metres + taken * kind.item.metres,
    low + taken * kind.item.low,
    above + taken * kind.item.above,
  )
}

proof fn bounds_hold(kinds: [Kind], longest_m: Int, metres: Int, low: Int, above: Int) {
  require have_bounds(kinds)

  spec most_metres = kinds.last()?.most_metres else 0
  spec most_low = kinds.last()?.most_low else 0
  spec fits = metres < longest_m and metres + most_metres >= 0 and low + most_low >= 0
  claim if can_finish(kinds, longest_m, metres, low, above) { fits }

  decreases kinds.size

  if kinds.last() is some(kind) {
    prove every taken in 0..=kind.count {
      if can_finish_with(kinds, taken, longest_m, metres, low, above) { fits }
    } by {
      bounds_hold(
        kinds[..kinds.size - 1],
        longest_m,
        metres + taken * kind.item.metres,
        low + taken * kind.item.low,
        above + taken * kind.item.above,
      )
    }
  }
}

proof fn slack_only_grows(
  kinds: [Kind],
  taken: Int,
  longest_m: Int,
  metres: Int,
  low: Int,
  above: Int,
) {
  require have_bounds(kinds) and kinds.size > 0

  spec kind = kinds[kinds.size - 1]
  claim every more in taken..=kind.count {
    if can_finish_with(kinds, more, longest_m, metres, low, above) {
      metres + taken * kind.item.metres < longest_m
    }
  } by {
    bounds_hold(
      kinds[..kinds.size - 1],
      longest_m,
      metres + more * kind.item.metres,
      low + more * kind.item.low,
      above + more * kind.item.above,
    )
  }
}

// What the key's first kinds are worth, if an item of each pump and each hose has these values.
spec fn hoses_worth(gear: Gear, key: Int, kinds: Int, values: [Int]) -> Int {
  laid_worth(
    counts(gear),
    key,
    gear.pumps.size,
    values[..(kinds - gear.pumps.size).clamp(0, values.size)],
  )
}

spec fn head_of_first(gear: Gear, key: Int, kinds: Int, flow: Flow) -> Int {
  laid_worth(counts(gear), key, 0, boosts(gear, flow)[..kinds.clamp(0, gear.pumps.size)])
    - hoses_worth(gear, key, kinds, frictions(gear, flow))
}

proof fn key_is_a_load(
  gear: Gear,
  band: Band,
  key: Int,
  kinds: [Kind],
  longest_m: Int,
  metres: Int,
  low: Int,
  above: Int,
) {
  require kinds_are_of(kinds, gear, band)
  require 0 <= metres + hoses_worth(gear, key, kinds.size, lengths(gear)) < longest_m
  require low + head_of_first(gear, key, kinds.size, band.low) >= 0
  require above + head_of_first(gear, key, kinds.size, band.high + 1) < 0
  claim can_finish(kinds, longest_m, metres, low, above)
  decreases kinds.size

  if kinds.last() is some(kind) {
    spec taken = digit(counts(gear), key, kinds.size - 1)
    key_is_a_load(
      gear,
      band,
      key,
      kinds[..kinds.size - 1],
      longest_m,
      metres + taken * kind.item.metres,
      low + taken * kind.item.low,
      above + taken * kind.item.above,
    )
    prove can_finish_with(kinds, taken, longest_m, metres, low, above)
  }
}

spec fn has_load(route: Route, band: Band, kinds: [Kind], longest_m: Int) -> Bool {
  spec climb = route.climb(route.length())
  can_finish(
    kinds,
    longest_m,
    -route.length(),
    -climb - route.nozzle.pressure(band.low),
    -climb - route.nozzle.pressure(band.high + 1),
  )
}

spec fn is_list_of(kinds: [Kind], longest_m: Int, gear: Gear, band: Band) -> Bool {
  kinds_are_of(kinds, gear, band)
    and kinds.size == gear.pumps.size + gear.hoses.size
    and longest_m >= 0
    and every hose in gear.hoses { hose.length_m <= longest_m }
}

proof fn way_ends_in_a_load(
  gear: Gear,
  route: Route,
  band: Band,
  kinds: [Kind],
  longest_m: Int,
  flow: Flow,
  key: Int,
  at_m: Int,
) {
  require is_list_of(kinds, longest_m, gear, band) and band.low <= flow <= band.high
  require at_m == reach(gear, key) and at_m < route.length() + longest_m
  claim if can_arrive(gear, route, flow, key, at_m) { has_load(route, band, kinds, longest_m) }
  decreases (route.length() + longest_m - at_m, 1)

  if at_m < route.length() {
    departure_ends_in_a_load(gear, route, band, kinds, longest_m, flow, key, at_m)
    prove every pump in 0..gear.pumps.size {
      if pump_fits(gear, route, flow, key, at_m, pump)
          and can_depart(gear, route, flow, key + pump_place(gear, pump), at_m) {
        has_load(route, band, kinds, longest_m)
      }
    } by {
      if pump_fits(gear, route, flow, key, at_m, pump) {
        after_pump(gear, key, pump)
        departure_ends_in_a_load(
          gear,
          route,
          band,
          kinds,
          longest_m,
          flow,
          key + pump_place(gear, pump),
          at_m,
        )
      }
    }
  } else if can_arrive(gear, route, flow, key, at_m) {
    spec climb = route.climb(route.length())
    head_falls(gear, key, band.low, flow)
    head_falls(gear, key, flow + 1, band.high + 1)
    nozzle_pressure_rises(route.nozzle, band.low, flow)
    nozzle_pressure_rises(route.nozzle, flow + 1, band.high + 1)

    // With every kind counted, the load's sums are the key's.
    prove reach(gear, key) == hoses_worth(gear, key, kinds.size, lengths(gear))
    prove head(gear, key, band.low) == head_of_first(gear, key, kinds.size, band.low)
    prove head(gear, key, band.high + 1) == head_of_first(gear, key, kinds.size, band.high + 1)
    key_is_a_load(
      gear,
      band,
      key,
      kinds,
      longest_m,
      -route.length(),
      -climb - route.nozzle.pressure(band.low),
      -climb - route.nozzle.pressure(band.high + 1),
    )
  }
}

proof fn departure_ends_in_a_load(
  gear: Gear,
  route: Route,
  band: Band,
  kinds: [Kind],
  longest_m: Int,
  flow: Flow,
  key: Int,
  at_m: Int,
) {
  require is_list_of(kinds, longest_m, gear, band) and band.low <= flow <= band.high
  require at_m == reach(gear, key) and at_m < route.length()
  claim if can_depart(gear, route, flow, key, at_m) { has_load(route, band, kinds, longest_m) }
  decreases (route.length() + longest_m - at_m, 0)

  prove every hose in 0..gear.hoses.size {
    if can_depart_by(gear, route, flow, key, at_m, hose) { has_load(route, band, kinds, longest_m) }
  } by {
    if can_depart_by(gear, route, flow, key, at_m, hose) {
      after_hose(gear, key, hose)
      way_ends_in_a_load(
        gear,
        route,
        band,
        kinds,
        longest_m,
        flow,
        key + hose_place(gear, hose),
        at_m + gear.hoses[hose].length_m,
      )
    }
  }
}

proof fn no_load_is_dead_end(gear: Gear, route: Route, band: Band, kinds: [Kind], longest_m: Int) {
  require is_list_of(kinds, longest_m, gear, band)
  claim if not has_load(route, band, kinds, longest_m) { is_dead_end(gear, route, band, 0) } by {
    prove every flow in band.low..=band.high { not can_arrive(gear, route, flow, 0, 0) } by {
      way_ends_in_a_load(gear, route, band, kinds, longest_m, flow, 0, 0)
    }
  }
}
