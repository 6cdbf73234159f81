// A plain search, for jobs that are too large to list line by line. It takes each set of gear that
// could reach the nozzle, finds its flow, and tries to lay it. It shares the proved physics with
// the planner, but has no bands, no outlook and no numbering of the stock.

import ./gear { Gear }
import ./line { Leg, balance }
import ./route { Distance, Route }
import ./stage { Stage }
import ./units { Flow, Pressure }

// How many of each kind, in the order of the gear's lists.
pub data Load { hoses: List<Int>, pumps: List<Int>, flow: Flow }

// Returns every list of counts that's no higher than this one in any place.
fn choices(most: [Int]) -> List<List<Int>> {
  last = most.last() else return [[]]
  choices(most[..most.size - 1]).flat_map(start => List.filled_by(last + 1, n => start + [n]))
}

// Returns the gear in any order, which is all that its flow depends on, or none if there are more
// pumps than couplings.
fn in_any_order(gear: Gear, hoses: [Int], pumps: [Int]) -> List<Leg>? {
  var legs = List<Leg>(), at = 0
  for i, hose in gear.hoses { legs.grow_by(hoses[i], Leg { pump: none, hose }) }
  if pumps.sum() > legs.size { return none }
  for i, pump in gear.pumps {
    for _ in 0..pumps[i] {
      legs[at].pump = pump
      at += 1
    }
  }

  legs
}

// Returns each load that reaches the nozzle with no hose to spare and balances, fastest first.
pub fn all_loads(gear: Gear, route: Route) -> List<Load> {
  var loads = List<Load>()
  for hoses in choices(gear.hoses.map(hose => Int(hose.count))) {
    var slack = -route.length(), longest = 0
    for i, hose in gear.hoses {
      slack += hoses[i] * hose.length_m
      if hoses[i] > 0 { longest = max(longest, hose.length_m) }
    }

    if not (0 <= slack < longest) { continue }
    for pumps in choices(gear.pumps.map(pump => Int(pump.count))) {
      flow = balance(route, in_any_order(gear, hoses, pumps) else continue) else continue
      loads.push(Load { hoses, pumps, flow })
    }
  }

  loads.sorted_by(load => -load.flow)
}

type Attempt {
  gear: read Gear,
  route: read Route,
  left: Load,
  dead_ends: Set<List<Int>> = Set(),  // by the gear that was left
}

// Returns a safe line that uses the whole load, if there is one.
pub fn safe_line(gear: Gear, route: Route, load: Load) -> List<Leg>? {
  var attempt = Attempt { gear, route, left: load }
  (try attempt.lay_from(0, -route.climb(0), -route.climb(0))).reversed()
}

// Returns the rest of the line, starting from the nozzle. `faster` is the intake at 0.01 L/min
// more.
fn Attempt.lay_from(edit self, at_m: Size, intake: Pressure, faster: Pressure) -> List<Leg>? {
  left = @left.hoses + @left.pumps
  if at_m >= @route.length() {
    return if left.sum() == 0 { [] } else { none }
  }

  if not @dead_ends.add(left) { return none }

  var pumps: List<Size?> = [none]
  if @route.spot_at(at_m) is not none {
    for index, pump in @gear.pumps {
      if @left.pumps[index] > 0 and @left.flow <= pump.top_flow() { pumps.push(index) }
    }
  }

  for pump in pumps {
    for hose in 0..@gear.hoses.size {
      if @left.hoses[hose] == 0 { continue }
      if take @lay_leg(pump, hose, at_m, intake, faster) is some(legs) { return legs }
    }
  }

  none
}

fn Attempt.lay_leg(
  edit self,
  pump: Size?,
  hose: Size,
  at_m: Distance,
  intake: Pressure,
  faster: Pressure,
) -> List<Leg>? {
  leg = Leg { pump: pump.map(index => @gear.pumps[index]), hose: @gear.hoses[hose] }
  stage = Stage(@route, leg, at_m, intake, @left.flow)
  if stage.broken_limit(@gear) is not none { return none }
  next = Stage(@route, leg, at_m, faster, @left.flow + 1)
  if next.broken_minimum(@gear) is not none { return none }

  before = @left
  @left.hoses[hose] -= 1
  if pump is some(index) { @left.pumps[index] -= 1 }
  rest = @lay_from(at_m + leg.hose.length_m, stage.end, next.end)
  @left = before
  (try rest) + [leg]
}
