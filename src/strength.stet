// Of hoses that differ only in their rating, a line takes the strongest first.

import ./gear { Gear }
import ./line { Leg }

// No hose is laid while one that's stronger, and otherwise the same, stays spare.
pub spec fn takes_strongest(gear: Gear, legs: [Leg]) -> Bool {
  every weak in gear.hoses, strong in gear.hoses {
    if strong.length_m == weak.length_m
        and strong.diameter_mm == weak.diameter_mm
        and strong.friction_factor == weak.friction_factor
        and strong.rating_kpa > weak.rating_kpa
        and legs.count(leg => leg.hose == weak) > 0 {
      legs.count(leg => leg.hose == strong) >= strong.count
    }
  }
}
