// A load is a number of each kind of gear, and it balances at the same flow in any order. Hoses
// come in whole lengths, so near the best flow there are bands in which no load balances. The
// Outlook can't see that, and a sweep would have to try millions of ways to start a line before it
// did.

part proofs/loads

import ./band { Band }
import ./gear { Gear }
import ./route { Route }
import ./units { Pressure }
import ./ways { is_dead_end }

// These take about a tenth of a second. Giving up only leaves the band to the sweep.
const usual_steps = 20_000_000

// Metres of hose, and pressure at the band's low flow and at the first flow above the band.
data Sums { metres: Int, low: Pressure, above: Pressure }

fn Sums.plus(self, other: Sums) -> Sums {
  Sums { metres: @metres + other.metres, low: @low + other.low, above: @above + other.above }
}

// One kind of hose or pump.
data Kind {
  count: Size,
  item: Sums,
  // The most that this kind and those before it can add.
  most_metres: Int,
  most_low: Pressure,
}

fn add_kind(edit kinds: List<Kind>, count: Size, item: Sums) {
  proved require have_bounds(kinds) and item.metres >= 0
  claim have_bounds(kinds) and kinds.size == (old kinds).size + 1
  claim kinds[..kinds.size - 1] == old kinds
  claim kinds[kinds.size - 1].count == count and kinds[kinds.size - 1].item == item

  most_metres = (kinds.last()?.most_metres else 0) + count * item.metres
  most_low = (kinds.last()?.most_low else 0) + count * max(item.low, 0)
  kinds.push(Kind { count, item, most_metres, most_low })
}

// The hoses come last, and so are chosen first.
fn list_kinds(gear: Gear, band: Band) -> List<Kind> {
  claim kinds_are_of(result, gear, band) and result.size == gear.pumps.size + gear.hoses.size
  claim have_bounds(result)

  var kinds = List<Kind>()
  for i, pump in gear.pumps {
    invariant kinds.size == i and have_bounds(kinds) and kinds_are_of(kinds, gear, band)

    (low, above) = (pump.boost(band.low), pump.boost(band.high + 1))
    add_kind(edit kinds, pump.count, Sums { metres: 0, low, above })
  }

  for i, hose in gear.hoses {
    invariant kinds.size == gear.pumps.size + i

    low = -hose.friction_per_metre(band.low) * hose.length_m
    above = -hose.friction_per_metre(band.high + 1) * hose.length_m
    add_kind(edit kinds, hose.count, Sums { metres: hose.length_m, low, above })
  }

  kinds
}

// Tries each number of each of these kinds. `spare` is what the gear that has been chosen has over
// what the route needs. A line ends with less than a hose of slack, and with pressure to spare at
// the low flow but not above the band.
fn may_finish(kinds: [Kind], spare: Sums, longest_m: Int, edit steps_left: Int) -> Bool {
  proved require have_bounds(kinds)
  claim result or not can_finish(kinds, longest_m, spare.metres, spare.low, spare.above)

  kind =
    kinds.last() else return 0 <= spare.metres < longest_m and spare.low >= 0 and spare.above < 0

  proof bounds_hold(kinds, longest_m, spare.metres, spare.low, spare.above)
  if spare.metres + kind.most_metres < 0 or spare.low + kind.most_low < 0 { return false }
  if steps_left <= kind.count { return true }
  steps_left -= kind.count + 1

  rest = kinds[..kinds.size - 1]
  var sums = spare
  for taken in 0..kind.count + 1 {
    invariant sums.metres == spare.metres + taken * kind.item.metres
    invariant sums.low == spare.low + taken * kind.item.low
    invariant sums.above == spare.above + taken * kind.item.above
    invariant every fewer in 0..taken {
      not can_finish_with(kinds, fewer, longest_m, spare.metres, spare.low, spare.above)
    }

    proof slack_only_grows(kinds, taken, longest_m, spare.metres, spare.low, spare.above)
    if sums.metres >= longest_m { return false }
    if may_finish(rest, sums, longest_m, edit steps_left) { return true }
    sums = sums.plus(kind.item)
  }

  false
}

// Returns false only if no load reaches the nozzle and balances in the band.
pub fn may_have_load(gear: Gear, route: Route, band: Band, steps: Size = usual_steps) -> Bool {
  claim result or is_dead_end(gear, route, band, 0)

  needed = band.pressures(flow => route.climb(route.length()) + route.nozzle.pressure(flow))
  spare = Sums { metres: -route.length(), low: -needed.low, above: -needed.above }
  longest_m = gear.hoses.map(hose => Int(hose.length_m)).max() else 0
  kinds = list_kinds(gear, band)
  proof no_load_is_dead_end(gear, route, band, kinds, longest_m)
  var steps_left: Int = steps
  may_finish(kinds, spare, longest_m, edit steps_left)
}
