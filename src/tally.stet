// For proofs only. What a stock's key says about the gear that has been laid: how much of each
// kind, how far it reaches and what it does to the pressure. None of those depends on its order.

import ./digits {
  digit, is_step, laid_worth, left_worth, place, step_digits, step_worth, worth_bounds,
  worth_compares,
}
import ./gear { Gear, boost_falls, friction_rises }
import ./units { Flow }

// The pumps' piles come first, and then the hoses'.
pub spec fn counts(gear: Gear) -> [Size] {
  opaque

  claim result.size == gear.pumps.size + gear.hoses.size
  claim every i in 0..gear.pumps.size { result[i] == gear.pumps[i].count }
  claim every i in 0..gear.hoses.size { result[gear.pumps.size + i] == gear.hoses[i].count }

  gear.pumps.map(pump => Size(pump.count)) + gear.hoses.map(hose => Size(hose.count))
}

pub spec fn key_count(gear: Gear) -> Int { place(counts(gear), counts(gear).size) }

pub spec fn pumps_laid(gear: Gear, key: Int, pump: Int) -> Int { digit(counts(gear), key, pump) }

pub spec fn hoses_laid(gear: Gear, key: Int, hose: Int) -> Int {
  digit(counts(gear), key, gear.pumps.size + hose)
}

pub spec fn pump_place(gear: Gear, pump: Int) -> Int { place(counts(gear), pump) }

pub spec fn hose_place(gear: Gear, hose: Int) -> Int { place(counts(gear), gear.pumps.size + hose) }

pub spec fn has_pump(gear: Gear, key: Int, pump: Int) -> Bool {
  0 <= key < key_count(gear)
    and 0 <= pump < gear.pumps.size
    and pumps_laid(gear, key, pump) < gear.pumps[pump].count
}

pub spec fn has_hose(gear: Gear, key: Int, hose: Int) -> Bool {
  0 <= key < key_count(gear)
    and 0 <= hose < gear.hoses.size
    and hoses_laid(gear, key, hose) < gear.hoses[hose].count
}

pub spec fn lengths(gear: Gear) -> [Int] { gear.hoses.map(hose => Int(hose.length_m)) }

pub spec fn boosts(gear: Gear, flow: Flow) -> [Int] { gear.pumps.map(pump => pump.boost(flow)) }

pub spec fn frictions(gear: Gear, flow: Flow) -> [Int] {
  gear.hoses.map(hose => hose.friction_per_metre(flow) * hose.length_m)
}

// How many pumps of any model are still on the truck.
pub spec fn pumps_left(gear: Gear, key: Int) -> Int {
  opaque

  left_worth(counts(gear), key, 0, gear.pumps.map(_ => 1))
}

// How far the hoses that have been laid reach.
pub spec fn reach(gear: Gear, key: Int) -> Int {
  opaque

  claim if key == 0 { result == 0 }

  laid_worth(counts(gear), key, gear.pumps.size, lengths(gear))
}

// What the pumps that have been laid add, less what the hoses lose.
pub spec fn head(gear: Gear, key: Int, flow: Flow) -> Int {
  opaque

  claim if key == 0 { result == 0 }

  laid_worth(counts(gear), key, 0, boosts(gear, flow))
    - laid_worth(counts(gear), key, gear.pumps.size, frictions(gear, flow))
}

pub proof fn after_pump(gear: Gear, key: Int, pump: Int) {
  require has_pump(gear, key, pump)

  spec next = key + pump_place(gear, pump)
  claim key < next < key_count(gear) and reach(gear, next) == reach(gear, key)
  claim every i in 0..gear.pumps.size {
    pumps_laid(gear, next, i) == pumps_laid(gear, key, i) + Int(i == pump)
  }

  claim every i in 0..gear.hoses.size { hoses_laid(gear, next, i) == hoses_laid(gear, key, i) }

  step_digits(counts(gear), key, pump, next)
}

pub proof fn after_hose(gear: Gear, key: Int, hose: Int) {
  require has_hose(gear, key, hose)

  spec next = key + hose_place(gear, hose)
  claim key < next < key_count(gear)
    and reach(gear, next) == reach(gear, key) + gear.hoses[hose].length_m
  claim every i in 0..gear.pumps.size { pumps_laid(gear, next, i) == pumps_laid(gear, key, i) }
  claim every i in 0..gear.hoses.size {
    hoses_laid(gear, next, i) == hoses_laid(gear, key, i) + Int(i == hose)
  }

  step_digits(counts(gear), key, gear.pumps.size + hose, next)
  step_worth(counts(gear), key, gear.pumps.size + hose, next, gear.pumps.size, lengths(gear))
}

pub proof fn pumps_left_after(gear: Gear, key: Int, pile: Int, next: Int) {
  require is_step(counts(gear), key, pile, next)
  claim 0 <= pumps_left(gear, next) == pumps_left(gear, key) - Int(pile < gear.pumps.size)

  step_worth(counts(gear), key, pile, next, 0, gear.pumps.map(_ => 1))
  worth_bounds(counts(gear), next, 0, gear.pumps.map(_ => 1))
}

pub proof fn head_after_pump(gear: Gear, key: Int, pump: Int, flow: Flow) {
  require has_pump(gear, key, pump)

  spec next = key + pump_place(gear, pump)
  claim head(gear, next, flow) == head(gear, key, flow) + gear.pumps[pump].boost(flow)

  step_worth(counts(gear), key, pump, next, 0, boosts(gear, flow))
  step_worth(counts(gear), key, pump, next, gear.pumps.size, frictions(gear, flow))
}

pub proof fn head_after_hose(gear: Gear, key: Int, hose: Int, flow: Flow) {
  require has_hose(gear, key, hose)

  spec next = key + hose_place(gear, hose)
  claim head(gear, next, flow)
    == head(gear, key, flow) - gear.hoses[hose].friction_per_metre(flow) * gear.hoses[hose].length_m

  step_worth(counts(gear), key, gear.pumps.size + hose, next, 0, boosts(gear, flow))
  step_worth(
    counts(gear),
    key,
    gear.pumps.size + hose,
    next,
    gear.pumps.size,
    frictions(gear, flow),
  )
}

pub proof fn head_falls(gear: Gear, key: Int, less: Flow, more: Flow) {
  require less <= more
  claim head(gear, key, less) >= head(gear, key, more)

  prove every i in 0..gear.pumps.size { boosts(gear, more)[i] <= boosts(gear, less)[i] } by {
    boost_falls(gear.pumps[i], less, more)
  }

  prove every i in 0..gear.hoses.size { frictions(gear, less)[i] <= frictions(gear, more)[i] } by {
    friction_rises(gear.hoses[i], less, more)
  }

  worth_compares(counts(gear), key, 0, boosts(gear, more), boosts(gear, less))
}
