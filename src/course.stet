// What could be laid at each coupling of a route, and what it would do at the flows in a band.

part proofs/course

import ./band { Band }
import ./gear { Gear }
import ./goal { Goal }
import ./outlook { reachable }
import ./passage { Passage, Span }
import ./route { Distance, Route }
import ./stock { Item }
import ./units { Flow, Pressure, max_kpa, one_kpa }

pub data Step {
  item: Item,
  length_m: Size,
  loss: Pressure,  // a hose's friction, or the opposite of a pump's curve, at the band's low flow
  passage: Passage,
}

pub fn Step.is_pump(self) -> Bool { @item is :pump(_) }

pub type Course {
  pub readonly gear: Gear,
  pub readonly goal: Goal,
  pub readonly length_m: Distance,
  pub readonly nozzle: Span,                 // what it can take at the band's low flow
  pub readonly steps: Map<Int, List<Step>>,  // by the distance of their coupling
}

pub fn Course.new(gear: Gear, route: Route, band: Band, goal: Goal) -> Course {
  claim result.is_for(gear, route, band, goal)

  peak = goal.peak else max_kpa * one_kpa
  var steps = Map<Int, List<Step>>()
  reached = reachable(gear, route)
  for at_m, is_reached in reached {
    invariant every done in 0..at_m {
      if reached[done] { steps.has(done) }
    }

    if is_reached { steps[at_m] = steps_at(gear, route, band, peak, at_m) }
  }

  nozzle = Span { low: route.nozzle.pressure(band.low), high: max_kpa * one_kpa }
  Course { gear, goal, length_m: route.length(), nozzle, steps }
}

// The likeliest come first: the pumps from the strongest down, and then the freest hose.
fn steps_at(gear: Gear, route: Route, band: Band, peak: Pressure, at_m: Distance) -> List<Step> {
  claim are_all_steps(result, gear, route, band, peak, at_m)

  var steps = List<Step>()
  if route.spot_at(at_m) is not none {
    for index, pump in gear.pumps {
      invariant has_pump_steps(steps, gear, band, peak, at_m, index)

      if pump.count == 0 or pump.top_flow() < band.low { continue }
      passage = Passage.of_pump(pump, band, at_m, peak)
      steps.push(Step { item: :pump(index), length_m: 0, loss: -pump.boost(band.low), passage })
    }
  }

  for index, hose in gear.hoses {
    invariant has_hose_steps(steps, gear, route, band, at_m, index)
    invariant if route.spot_at(at_m) is not none {
      has_pump_steps(steps, gear, band, peak, at_m, gear.pumps.size)
    }

    if hose.count == 0 { continue }
    steps.push(Step {
      item: :hose(index),
      length_m: hose.length_m,
      loss: hose.friction_per_metre(band.low) * hose.length_m,
      passage: Passage.of_hose(gear, route, band, hose, at_m),
    })
  }

  steps.sorted_by(step => step.loss / max(step.length_m, 1))
}

// Saves the best gear for where it's needed: the worst hose comes first, and the pumps last. But a
// line that has to beat a loss would only just do so with the worst hose.
pub fn in_thrifty_order(steps: [Step], goal: Goal) -> List<Step> {
  if goal.loss is not none { return steps.sorted_by(step => step.is_pump()) }
  steps.sorted_by(step => {
    (step.is_pump(), -step.loss / max(step.length_m, 1), step.passage.ceiling)
  })
}

// How far a line has got. The ways in which it can go on depend only on this and its pressure.
pub data Place {
  key: Int = 0,  // the stock's
  at_m: Size = 0,
  has_pump: Bool = false,  // at this coupling, which can't take a second
  pumps: Int = 0,
  loss: Pressure = 0,
  // These would split one place into many, so they're only kept if the goal limits the changes.
  last_hose: Size? = none,
  changes: Int = 0,
}

pub fn Place.after(self, step: Step, key: Int, goal: Goal) -> Place {
  var next = Place {
    ..self,
    key,
    at_m: @at_m + step.length_m,
    has_pump: step.is_pump(),
    pumps: @pumps + Int(step.is_pump()),
    loss: @loss + step.loss,
  }

  if goal.changes is not none and step.item is :hose(hose) {
    next.changes += Int(@last_hose is some(last) and last != hose)
    next.last_hose = hose
  }

  next
}
