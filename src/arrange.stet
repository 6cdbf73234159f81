// The same gear gives the same flow in any order, and the search stops at the first safe one. This
// picks the order that a crew would want: the fewest changes of hose, and then the least strain.

import ./band { Band, Crossing }
import ./gear { Gear, Hose, Pump }
import ./line { Leg }
import ./outlook { Outlook }
import ./patience { Patience, ordering_patience }
import ./plan { Plan }
import ./route { Distance }
import ./stage { Stage, min_intake }
import ./stock { KeySet, Stock }
import ./trade { Trade, is_outdone, trades, uses_as_short }
import ./units { Pressure, one_kpa }

// A pressure that's this far from its limit is no strain at all.
const comfortable_kpa = 200

// It's squared, so that one near miss counts for more than several slight ones.
fn strain(room: Pressure) -> Int { max(comfortable_kpa - room / one_kpa, 0).pow(2) }

// The start of a line. A search may hold millions, so they share their earlier steps.
type Draft {
  trail: Frozen<Trail>? = none,
  stock_key: Int = 0,
  at_m: Size = 0,
  intake: Pressure,
  next_intake: Pressure,  // at one step above the plan's flow, where the minimums have to hold too
  // How often it left a kind of hose that it has to come back to. Each means one more change.
  splits: Int = 0,
  strain: Int = 0,
}

type Trail { step: Step, before: Frozen<Trail>? }

data Step { pump: Size?, hose: Size }

fn Step.leg(self, gear: Gear) -> Leg {
  Leg { pump: @pump.map(index => gear.pumps[index]), hose: gear.hoses[@hose] }
}

fn Step.lay(self, edit stock: Stock, count: Int) {
  stock.lay_hose(@hose, count)
  if @pump is some(index) { stock.lay_pump(index, count) }
}

fn Draft.cost(self) -> (Int, Int) { (@splits, @strain) }

fn is_better(a: Draft, b: Draft) -> Bool { a.cost() < b.cost() }

// Drafts in the same state can go on in the same ways, at the same cost.
fn Draft.state(self) -> (Int, Size?) { (@stock_key, @trail?.step.hose) }

fn Draft.legs(self, gear: Gear) -> List<Leg> {
  var legs = List<Leg>(), rest = @trail
  while rest is some(trail) {
    legs.push(trail.step.leg(gear))
    rest = trail.before
  }

  legs.reversed()
}

// Returns the brigade's gear, with counts of just what the plan uses.
fn gear_in(plan: Plan) -> Gear {
  hoses =
    plan.gear.hoses.map(hose => Hose { ..hose, count: plan.legs.count(leg => leg.hose == hose) })
  pumps =
    plan.gear.pumps.map(pump => Pump { ..pump, count: plan.legs.count(leg => leg.pump == pump) })
  Gear { ..plan.gear, hoses, pumps }
}

// Takes the intake at the plan's flow and at one step above it. Returns the outlet at each, or none
// if the step would break a limit.
fn Step.outlets(
  self,
  plan: Plan,
  at_m: Distance,
  crossing: Crossing,
  intake: Pressure,
  next_intake: Pressure,
) -> (Pressure, Pressure)? {
  var outlet = intake, next_outlet = next_intake
  if @pump is some(index) {
    pump = plan.gear.pumps[index]
    if next_intake < min_intake(pump, at_m) { return none }
    outlet += pump.boost(plan.flow)
    next_outlet += pump.boost(plan.flow + 1)
  }

  if next_outlet < crossing.least or outlet > crossing.most { return none }
  (outlet, next_outlet)
}

// The least that each kind of hose needs at a coupling, at the plan's flow.
fn least_outlets(plan: Plan, at_m: Distance) -> List<Pressure> {
  plan.gear.hoses.map(hose => {
    stage = Stage(plan.route, Leg { pump: none, hose }, at_m, 0, plan.flow)
    plan.gear.min_hose_kpa * one_kpa - stage.lowest.pressure
  })
}

// Returns the draft with one more leg, or none if that would break a limit.
fn Draft.extended(
  self,
  plan: Plan,
  stock: Stock,
  step: Step,
  crossing: Crossing,
  least: Pressure,
) -> Draft? {
  (outlet, next_outlet) = try step.outlets(plan, @at_m, crossing, @intake, @next_intake)
  var added = strain(outlet - least) + strain(crossing.most - outlet)
  if step.pump is some(index) {
    added += strain(@intake - min_intake(plan.gear.pumps[index], @at_m))
  }

  pump_key = if step.pump is some(index) { stock.pumps[index].place_value } else { 0 }
  is_split = @trail?.step.hose is some(last) and last != step.hose and stock.hoses[last].left > 0
  Draft {
    trail: Frozen.of(Trail { step, before: @trail }),
    stock_key: @stock_key + stock.hoses[step.hose].place_value + pump_key,
    at_m: @at_m + plan.gear.hoses[step.hose].length_m,
    intake: outlet + crossing.change.low,
    next_intake: next_outlet + crossing.change.next,
    splits: @splits + Int(is_split),
    strain: @strain + added,
  }
}

fn next_steps(stock: Stock, is_spot: Bool) -> List<Step> {
  var steps = List<Step>()
  for hose, hoses in stock.hoses {
    if hoses.left == 0 { continue }
    steps.push(Step { pump: none, hose })
    for pump, pumps in stock.pumps {
      if is_spot and pumps.left > 0 { steps.push(Step { pump, hose }) }
    }
  }

  steps
}

// Finds out which drafts can be finished at all. That doesn't depend on their costs or their last
// hose, so it's far quicker than trying to finish each.
type Scout {
  plan: read Plan,
  gear: read Gear,
  trades: List<Trade>,
  steps: List<Step>,
  stock: Stock,
  open: KeySet = KeySet(),
  dead: KeySet = KeySet(),
  allowance: Int = 0,  // how many more stocks it may go on from
}

// A draft takes about as long as this many of the scout's stocks.
const stocks_per_draft = 10

fn Scout.new(plan: Plan, gear: Gear) -> Scout {
  (stock, found) = (Stock(gear), trades(gear))
  steps = next_steps(stock, true).sorted_by(step => uses_as_short(found, step.hose))
  Scout { plan, gear, trades: found, steps, stock }
}

// The pressures are those at the plan's flow and at one step above it. Returns true if it can't
// afford to find out.
fn Scout.may_finish(
  edit self,
  outlook: Outlook,
  at_m: Size,
  intake: Pressure,
  next_intake: Pressure,
) -> Bool {
  if at_m >= @plan.route.length() { return @stock.is_empty() }
  if @open.has(@stock.key) { return true }
  if @dead.has(@stock.key) { return false }
  if is_outdone(@trades, @gear, @stock, @dead) {
    @dead.add(@stock.key)
    return false
  }

  coupling = outlook.coupling(at_m, intake, intake, @stock) else return false
  if @allowance == 0 { return true }
  @allowance -= 1

  for i in 0..@steps.size {
    step = @steps[i]
    if @stock.hoses[step.hose].left == 0 { continue }
    if step.pump is some(index) and (not coupling.is_spot or @stock.pumps[index].left == 0) {
      continue
    }

    crossing = coupling.crossings[step.hose]
    (outlet, next_outlet) = step.outlets(@plan, at_m, crossing, intake, next_intake) else continue
    (end_m, change) = (at_m + @gear.hoses[step.hose].length_m, crossing.change)
    step.lay(edit @stock, 1)
    is_open = @may_finish(outlook, end_m, outlet + change.low, next_outlet + change.next)
    step.lay(edit @stock, -1)
    if is_open {
      if @allowance > 0 { @open.add(@stock.key) }
      return true
    }
  }

  @dead.add(@stock.key)
  false
}

// This is Dijkstra's search, so the first draft to use all of the gear is the best. The scout is
// only worth its time once there are more than `patience` drafts, and only gets about as long as
// those have taken.
fn best_order(plan: Plan, patience: Patience = ordering_patience) -> List<Leg> {
  gear = gear_in(plan)
  outlook = Outlook(gear, plan.route, Band { low: plan.flow, high: plan.flow })
  var stock = Stock(gear), drafts = Heap<Draft>(), costs = Map<(Int, Size?), (Int, Int)>()
  var scout = Scout(plan, gear), leasts = Map<Int, List<Pressure>>()
  var next_grant: Int = patience
  source = -plan.route.climb(0)
  drafts.push(Draft { intake: source, next_intake: source }, is_better)
  while drafts.pop(is_better) is some(draft) {
    if costs.get(draft.state()) is some(cost) and cost < draft.cost() { continue }
    stock.restore(draft.stock_key)
    if draft.at_m >= plan.route.length() and stock.is_empty() { return draft.legs(plan.gear) }

    if costs.size > next_grant {
      scout.allowance += costs.size * stocks_per_draft
      next_grant = 2 * costs.size
    }

    if scout.allowance > 0 {
      scout.stock.restore(draft.stock_key)
      if not scout.may_finish(outlook, draft.at_m, draft.intake, draft.next_intake) { continue }
    }

    coupling = outlook.coupling(draft.at_m, draft.intake, draft.intake, stock) else continue
    least = leasts.get_or_insert_by(draft.at_m, () => least_outlets(plan, draft.at_m))
    for step in next_steps(stock, coupling.is_spot) {
      crossing = coupling.crossings[step.hose]
      next = draft.extended(plan, stock, step, crossing, least[step.hose]) else continue
      if costs.get(next.state()) is some(cost) and cost <= next.cost() { continue }
      costs[next.state()] = next.cost()
      drafts.push(next, is_better)
    }
  }

  panic("the plan's own order is one that works")
}

fn has_same_gear(gear: Gear, a: [Leg], b: [Leg]) -> Bool {
  gear.hoses.all(hose => a.count(leg => leg.hose == hose) == b.count(leg => leg.hose == hose))
    and gear.pumps.all(pump => a.count(leg => leg.pump == pump) == b.count(leg => leg.pump == pump))
}

// The order that's found is only a proposal. It's checked, so that a slip in the search above can't
// put other gear or less water on the card.
pub fn arrange(plan: Plan) -> Plan {
  claim result.gear == plan.gear and result.route == plan.route and not result.is_set
  claim result.flow == plan.flow and has_same_gear(plan.gear, result.legs, plan.legs)

  arranged = Plan(plan.gear, plan.route, best_order(plan)) catch _ {
    panic("a safe order of the same gear is a plan")
  }

  if arranged.flow != plan.flow or not has_same_gear(plan.gear, arranged.legs, plan.legs) {
    panic("a new order has the same gear, and so the same flow")
  }

  arranged
}
