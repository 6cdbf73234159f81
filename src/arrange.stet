// The same gear gives the same flow in any order, and the search stops at the first safe one. This
// picks the order that a crew would want: the fewest changes of hose, and then the least strain.

import ./gear { Gear, Hose, Pump }
import ./line { Leg }
import ./plan { Plan }
import ./stage { Margin, Stage }
import ./stock { Stock }
import ./units { Pressure, one_kpa }

// A pressure that's this far from its limit is no strain at all.
const comfortable_kpa = 200

// It's squared, so that one near miss counts for more than several slight ones.
fn strain(margin: Margin) -> Int { max(comfortable_kpa - margin.room() / one_kpa, 0).pow(2) }

// The start of a line.
type Draft {
  steps: List<Step> = [],
  stock: Stock,
  at_m: Size = 0,
  intake: Pressure,
  // How often it left a kind of hose that it has to come back to. Each means one more change.
  splits: Int = 0,
  strain: Int = 0,
}

data Step { pump: Size?, hose: Size }

fn Step.leg(self, gear: Gear) -> Leg {
  Leg { pump: @pump.map(index => gear.pumps[index]), hose: gear.hoses[@hose] }
}

fn is_better(a: Draft, b: Draft) -> Bool { (a.splits, a.strain) < (b.splits, b.strain) }

// Returns the brigade's gear, with counts of just what the plan uses.
fn gear_in(plan: Plan) -> Gear {
  hoses =
    plan.gear.hoses.map(hose => Hose { ..hose, count: plan.legs.count(leg => leg.hose == hose) })
  pumps =
    plan.gear.pumps.map(pump => Pump { ..pump, count: plan.legs.count(leg => leg.pump == pump) })
  Gear { ..plan.gear, hoses, pumps }
}

// Returns the draft with one more leg, or none if that would break a rule.
fn Draft.extended(self, plan: Plan, step: Step) -> Draft? {
  stage = Stage(plan.route, step.leg(plan.gear), @at_m, @intake, plan.flow)
  margins = stage.margins(plan.gear)
  if margins.any(margin => margin.room() < 0) { return none }

  var stock = @stock
  stock.lay_hose(step.hose)
  if step.pump is some(index) { stock.lay_pump(index) }
  is_split =
    @steps.last() is some(last) and last.hose != step.hose and stock.hoses[last.hose].left > 0
  Draft {
    steps: @steps + [step],
    stock,
    at_m: @at_m + stage.leg.hose.length_m,
    intake: stage.end,
    splits: @splits + Int(is_split),
    strain: @strain + margins.sum(strain),
  }
}

fn Draft.next_steps(self, plan: Plan) -> List<Step> {
  is_spot = plan.route.spot_at(@at_m) is not none
  var steps = List<Step>()
  for hose, hoses in @stock.hoses {
    if hoses.left == 0 { continue }
    steps.push(Step { pump: none, hose })
    for pump, pumps in @stock.pumps {
      if is_spot and pumps.left > 0 { steps.push(Step { pump, hose }) }
    }
  }

  steps
}

// This is Dijkstra's search, so the first draft to use all of the gear is the best.
fn best_order(plan: Plan) -> List<Leg> {
  var drafts = Heap<Draft>(), seen = Set<(Int, Size?)>()
  drafts.push(Draft { stock: Stock(gear_in(plan)), intake: -plan.route.climb(0) }, is_better)
  while drafts.pop(is_better) is some(draft) {
    if not seen.add((draft.stock.key, draft.steps.last()?.hose)) { continue }
    if draft.at_m >= plan.route.length() {
      if draft.stock.is_empty() { return draft.steps.map(step => step.leg(plan.gear)) }
      continue
    }

    for step in draft.next_steps(plan) {
      drafts.push(draft.extended(plan, step) else continue, is_better)
    }
  }

  panic("the plan's own order is one that works")
}

pub fn arrange(plan: Plan) -> Plan {
  claim result.gear == plan.gear and result.route == plan.route

  Plan(plan.gear, plan.route, best_order(plan)) catch _ {
    panic("a safe order of the same gear is a plan")
  }
}
