// The same gear gives the same flow in any order, and the search stops at the first safe one. This
// picks the order that a crew would want: the fewest changes of hose, and then the least strain.

import ./band { Band, Crossing }
import ./gear { Gear, Hose, Pump }
import ./laying { Pick, Tip, all_picks }
import ./line { Leg }
import ./outlook { Outlook }
import ./patience { Patience, ordering_patience }
import ./plan { Plan }
import ./route { Distance }
import ./scout { Scout }
import ./stage { Stage, min_intake }
import ./stock { Stock }
import ./units { Pressure, one_kpa }

// A pressure that's this far from its limit is no strain at all.
const comfortable_kpa = 200

// It's squared, so that one near miss counts for more than several slight ones.
fn strain(room: Pressure) -> Int { max(comfortable_kpa - room / one_kpa, 0).pow(2) }

// The start of a line. A search may hold millions, so they share their earlier picks.
type Draft {
  trail: Frozen<Trail>? = none,
  stock_key: Int = 0,
  tip: Tip,
  // How often it left a kind of hose that it has to come back to. Each means one more change.
  splits: Int = 0,
  strain: Int = 0,
}

type Trail { pick: Pick, before: Frozen<Trail>? }

fn Draft.cost(self) -> (Int, Int) { (@splits, @strain) }

fn is_better(a: Draft, b: Draft) -> Bool { a.cost() < b.cost() }

// Drafts in the same state can go on in the same ways, at the same cost.
fn Draft.state(self) -> (Int, Size?) { (@stock_key, @trail?.pick.hose) }

fn Draft.legs(self, gear: Gear) -> List<Leg> {
  var legs = List<Leg>(), rest = @trail
  while rest is some(trail) {
    legs.push(trail.pick.leg(gear))
    rest = trail.before
  }

  legs.reversed()
}

// The least outlet that keeps each kind of hose at its minimum, by the distance of its coupling. A
// crossing's `least` is for 0.01 L/min above the plan's flow, and decides whether a leg is safe.
// These are for the plan's own flow, where the card's readings and so the strain are taken.
type LeastOutlets { known: Map<Int, List<Pressure>> = Map() }

// It takes a walk along each hose, so a coupling's are only worked out once.
fn LeastOutlets.at(edit self, plan: Plan, at_m: Distance) -> edit List<Pressure> {
  @known.get_or_insert_by(at_m, () => plan.gear.hoses.map(hose => {
    stage = Stage(plan.route, Leg { pump: none, hose }, at_m, 0, plan.flow)
    plan.gear.min_hose_kpa * one_kpa - stage.lowest.pressure
  }))
}

// Returns the draft with one more leg, or none if that would break a limit.
fn Draft.extended(
  self,
  plan: Plan,
  stock: Stock,
  pick: Pick,
  crossing: Crossing,
  least: Pressure,
) -> Draft? {
  tip = try @tip.after(plan, pick, crossing)
  outlet = tip.intake - crossing.change.low
  var added = strain(outlet - least) + strain(crossing.most - outlet)
  if pick.pump is some(index) {
    added += strain(@tip.intake - min_intake(plan.gear.pumps[index], @tip.at_m))
  }

  is_split = @trail?.pick.hose is some(last) and last != pick.hose and stock.hoses[last].left > 0
  Draft {
    trail: Frozen.of(Trail { pick, before: @trail }),
    stock_key: pick.key_after(stock),
    tip,
    splits: @splits + Int(is_split),
    strain: @strain + added,
  }
}

// The drafts that are still to be extended, and the least cost at which each state has been
// reached.
type Frontier { drafts: Heap<Draft>, costs: Map<(Int, Size?), (Int, Int)> = Map() }

fn Frontier.new(take start: Draft) -> Frontier {
  var drafts = Heap<Draft>()
  drafts.push(start, is_better)
  Frontier { drafts }
}

// Drops the draft unless it's the cheapest yet in its state.
fn Frontier.offer(edit self, take draft: Draft) {
  if @costs.get(draft.state()) is some(cost) and cost <= draft.cost() { return }
  @costs[draft.state()] = draft.cost()
  @drafts.push(draft, is_better)
}

// Passes over any draft that has been beaten in its state since it was offered.
fn Frontier.pop_cheapest(edit self) -> Draft? {
  while take @drafts.pop(is_better) is some(draft) {
    if @costs.get(draft.state()) is some(cost) and cost < draft.cost() { continue }
    return draft
  }

  none
}

// Returns the brigade's gear, with counts of just what the plan uses.
fn gear_in(plan: Plan) -> Gear {
  hoses =
    plan.gear.hoses.map(hose => Hose { ..hose, count: plan.legs.count(leg => leg.hose == hose) })
  pumps =
    plan.gear.pumps.map(pump => Pump { ..pump, count: plan.legs.count(leg => leg.pump == pump) })
  Gear { ..plan.gear, hoses, pumps }
}

// This is Dijkstra's search, so the first draft to use all of the gear is the best.
fn best_order(plan: Plan, patience: Patience = ordering_patience) -> List<Leg> {
  gear = gear_in(plan)
  picks = all_picks(gear)
  outlook = Outlook(gear, plan.route, Band { low: plan.flow, high: plan.flow })
  var stock = Stock(gear), scout = Scout(plan, gear, patience), least_outlets = LeastOutlets {}
  var frontier = Frontier(Draft { tip: Tip.at_source(plan.route) })
  while frontier.pop_cheapest() is some(draft) {
    tip = draft.tip
    stock.restore(draft.stock_key)
    if tip.at_m >= plan.route.length() and stock.is_empty() { return draft.legs(plan.gear) }

    scout.keep_pace_with(frontier.costs.size)
    if scout.rules_out(outlook, tip, edit stock) { continue }

    coupling = outlook.coupling(tip.at_m, tip.intake, tip.intake, stock) else continue
    least = least_outlets.at(plan, tip.at_m)
    for pick in picks {
      if not pick.is_available(stock, coupling.is_spot) { continue }
      crossing = coupling.crossings[pick.hose]
      next = draft.extended(plan, stock, pick, crossing, least[pick.hose]) else continue
      frontier.offer(next)
    }
  }

  panic("the plan's own order is one that works")
}

fn has_same_gear(gear: Gear, a: [Leg], b: [Leg]) -> Bool {
  gear.hoses.all(hose => a.count(leg => leg.hose == hose) == b.count(leg => leg.hose == hose))
    and gear.pumps.all(pump => a.count(leg => leg.pump == pump) == b.count(leg => leg.pump == pump))
}

// The order that's found is only a proposal. It's checked, so that a slip in the search above can't
// put other gear or less water on the card.
pub fn arrange(plan: Plan) -> Plan {
  claim result.gear == plan.gear and result.route == plan.route and not result.is_set
  claim result.flow == plan.flow and has_same_gear(plan.gear, result.legs, plan.legs)

  arranged = Plan(plan.gear, plan.route, best_order(plan)) catch _ {
    panic("a safe order of the same gear is a plan")
  }

  if arranged.flow != plan.flow or not has_same_gear(plan.gear, arranged.legs, plan.legs) {
    panic("a new order has the same gear, and so the same flow")
  }

  arranged
}
