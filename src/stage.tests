import ./samples { ground, lay, truck }
import ./units { one_lpm }

// The hose from 30 m to 60 m goes down through a gully, and then over a crest.
fn gully_and_crest(letters: Str, intake_kpa: Int) -> Stage {
  route = ground([(0, 0), (30, 0), (36, -5), (52, 10), (60, 4), (90, 4)], [])
  Stage(route, lay(letters)[0], 30, intake_kpa * one_kpa, 100 * one_lpm)
}

test "the lowest and highest pressures are between the couplings" {
  stage = gully_and_crest("Pn", 200)
  expect stage.outlet == 900 * one_kpa
  expect stage.highest.at_m == 36 and stage.highest.pressure / one_kpa == 945
  expect stage.lowest.at_m == 52 and stage.lowest.pressure / one_kpa == 789
  expect stage.end / one_kpa == 843
}

test "each limit is found, just past its bound" {
  expect gully_and_crest("n", 161).broken_limit(truck()) is none
  expect gully_and_crest("n", 160).broken_limit(truck())?.limit == :hose_minimum
  expect gully_and_crest("n", 1354).broken_limit(truck()) is none
  expect gully_and_crest("n", 1355).broken_limit(truck())?.limit == :hose_rating
  expect gully_and_crest("Pn", 100).broken_limit(truck()) is none
  expect gully_and_crest("Pn", 99).broken_limit(truck())?.limit == :intake
}

test "a pump at the source may lift its water as far as it's rated to" {
  route = ground([(0, 0), (30, 0)], [])
  expect Stage(route, lay("Pn")[0], 0, -water_column(4000), 100).broken_limit(truck()) is none
  expect Stage(route, lay("Pn")[0], 0, -water_column(4001), 100).broken_limit(truck())?.limit
    == :intake
}
