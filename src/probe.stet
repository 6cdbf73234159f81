// Looks for a line that might be safe, with its pumps throttled, at some flow in a band. When the
// band is a single flow, the line that's found is safe at its lowest settings.
//
// The pressure at a coupling depends on settings that can't be chosen until the rest of the line is
// known. So the probe carries the whole span of pressures that settings could give. When a place
// turns out to be a dead end, it keeps the widest span for which it has shown that, so that the
// same gear in another order is seldom tried again.
//
// A probe that drags on is stopped and started again, as turns.stet says.

part proofs/probe

import ./band { Band }
import ./course { Course, Place, in_thrifty_order }
import ./forecast { Forecast, counting_tariffs, plain_tariffs }
import ./gear { Gear, Pump }
import ./goal { Goal, is_over }
import ./line { Leg }
import ./passage { Span }
import ./patience { Patience, probe_patience }
import ./route { Route }
import ./stock { Item, Stock }
import ./turns { Budget, Turn }

type Probe { stock: Stock, forecasts: List<Forecast>, dead_ends: Map<Place, List<Span>> = Map() }

// The rest of the line, starting from the nozzle, or pressures from which there's no way on, or the
// end of a turn.
type Outcome = found(List<Item>) | dead(Span) | paused

// Returns such a line with its pumps not yet set, or none if no line that meets the goal is safe
// in the band. Its loss is judged at the band's low flow.
pub fn probe_line(
  gear: Gear,
  route: Route,
  band: Band,
  goal: Goal = Goal {},
  patience: Patience = probe_patience,
) -> List<Leg>? {
  require patience >= 1  // A turn that found no dead end would leave the next no wiser.
  claim every legs: List<Leg>, flow: Flow {
    if succeeds and is_wanted(gear, route, band, goal, legs, flow) { result is not none }
  }

  claim if fails { key_count(gear) > Int.max_value() }

  // Even a line with no pump has a peak of 0.
  if is_over(0, goal.peak) { return none }

  stock = Stock(gear)
  prove every legs: List<Leg> {
    if is_owned(gear, legs) {
      hose_length(legs) <= gear.hoses.sum(hose => hose.count * hose.length_m)
    }
  } by {
    is_within_reach(gear, legs, 0, 0)
  }

  if gear.hose_length() < route.length() { return none }

  course = Course(gear, route, band, goal)
  prove every legs: List<Leg>, flow: Flow {
    if is_wanted(gear, route, band, goal, legs, flow) {
      course.can_finish(Place {}.progress(), -route.climb(0))
    }
  } by {
    wanted_line_is_a_way(course, route, band, legs, flow)
  }

  tariffs = plain_tariffs(course, band)
  forecasts = tariffs.map(tariff => Forecast(course, tariff, stock))
  var probe = Probe { stock, forecasts }, turn = Turn.first(patience)
  var budget = Budget { untried: counting_tariffs(course, tariffs).reversed() }
  source = Span { low: -route.climb(0), high: -route.climb(0) }
  loop {
    match probe.explore(course, edit turn, Place {}, source) {
      :found(backward) => return legs_of(gear, backward.reversed())
      :dead(_) => return none
      :paused => {
        probe.forecasts.append(budget.spend(course, probe.stock, turn))
        turn.start_next()
      }
    }
  }
}

fn legs_of(gear: Gear, items: [Item]) -> List<Leg> {
  var legs = List<Leg>(), pump: Pump? = none
  for item in items {
    match item {
      :pump(index) => pump = gear.pumps[index]
      :hose(index) => legs.push(Leg { pump: pump.take(), hose: gear.hoses[index] })
    }
  }

  legs
}

fn Probe.explore(edit self, course: Course, edit turn: Turn, place: Place, span: Span) -> Outcome {
  proved require @is_at(course, place.key)
  claim @is_at(course, place.key)
  claim if result is :dead(dead) {
    dead.covers(span) and is_dead(course, place.progress(), dead)
  }

  if @known_dead_end(course, place, span) is some(known) { return :dead(known) }
  if place.at_m >= course.length_m { return :found([]) }
  if turn.is_spent() { return :paused }

  var dead = Span.all()
  usual = course.steps[place.at_m]
  steps = if turn.is_thrifty { in_thrifty_order(usual, course.goal) } else { usual }
  for i, step in steps {
    invariant @is_at(course, place.key) and dead.covers(span)
    invariant every done in steps[..i] { is_useless(course, place.progress(), dead, done) }

    match @explore_by(course, edit turn, place, span, step) {
      :found(items) => return :found(items + [step.item])
      :dead(useless) => dead = dead.overlap(useless)
      :paused => return :paused
    }
  }

  proof all_steps_are_tried(course, place.progress(), dead)
  @dead_ends.get_or_insert(place, []).push(dead)
  turn.record(place, span)
  :dead(dead)
}

// Tries one step. A dead span is then one from which there's no way on by that step.
fn Probe.explore_by(
  edit self,
  course: Course,
  edit turn: Turn,
  place: Place,
  span: Span,
  step: Step,
) -> Outcome {
  proved require @is_at(course, place.key)
  claim @is_at(course, place.key)
  claim if result is :dead(dead) {
    dead.covers(span) and is_useless(course, place.progress(), dead, step)
  }

  if @stock.pile(step.item).left == 0 or (place.has_pump and step.is_pump()) {
    return :dead(Span.all())
  }

  if span.outside(step.passage.entry) is some(refused) { return :dead(refused) }

  proof if step.item is :pump(index) { after_pump(course.gear, place.key, index) }
  proof if step.item is :hose(index) { after_hose(course.gear, place.key, index) }
  @stock.lay(step.item)
  next = place.after(step, @stock.key, course.goal)
  outcome = @explore(course, edit turn, next, step.passage.after(span))
  @stock.lay(step.item, -1)
  :dead(beyond) = outcome else return outcome
  :dead(step.passage.before(beyond))
}

// Returns a dead span that covers this one, if it takes no search to find one.
fn Probe.known_dead_end(self, course: Course, place: Place, span: Span) -> Span? {
  proved require @is_at(course, place.key)
  claim if result is some(dead) {
    dead.covers(span) and is_dead(course, place.progress(), dead)
  }

  goal = course.goal
  if is_over(place.pumps, goal.pumps) or is_over(place.changes, goal.changes) { return Span.all() }
  if not goal.may_be_weak and @strands_stronger_hose(course, place) { return Span.all() }
  if place.at_m >= course.length_m {
    if is_over(place.loss, goal.loss) { return Span.all() }
    return span.outside(course.nozzle)
  }

  if @dead_ends.get(place) is some(spans)
      and spans.first_where(dead => dead.covers(span)) is some(dead) {
    return dead
  }

  var window = Span.all()
  for forecast in @forecasts {
    invariant every pressure: Int {
      if course.can_finish(place.progress(), pressure) { window.has(pressure) }
    }

    prospect = forecast.prospect(course, place, @stock) else return Span.all()
    if is_over(prospect.loss, goal.loss) { return Span.all() }
    window = window.overlap(prospect.window)
  }

  if @needs_too_many_changes(course, place) { return Span.all() }
  span.outside(window)
}

// A weaker hose like this one has been laid, so the goal needs all of this one to be laid too.
fn Probe.owes(self, course: Course, hose: Size) -> Bool {
  if course.goal.may_be_weak { return false }
  for i, pile in @stock.hoses {
    if pile.left < pile.count and course.gear.hoses[hose].outdoes(course.gear.hoses[i]) {
      return true
    }
  }

  false
}

// The line would reach the nozzle before it had laid all of a hose that it owes.
fn Probe.strands_stronger_hose(self, course: Course, place: Place) -> Bool {
  for i, hose in course.gear.hoses {
    left = @stock.hoses[i].left
    last_m = place.at_m + (left - 1) * hose.length_m
    if left > 0 and last_m >= course.length_m and @owes(course, i) { return true }
  }

  false
}

// Each other kind of hose that the line can't do without means one more change. It can't do without
// one that it owes, or if the rest wouldn't reach the nozzle, or if it would lose too much with no
// credit for that one.
fn Probe.needs_too_many_changes(self, course: Course, place: Place) -> Bool {
  claim if result { course.goal.changes is not none }

  (some(most), some(last)) = (course.goal.changes, place.last_hose) else return false
  spare_m = course.gear.hose_length() - course.length_m
  var changes = place.changes
  for i, hose in course.gear.hoses {
    left = @stock.hoses[i].left
    if i == last or left == 0 { continue }
    is_needed = @owes(course, i) or left * hose.length_m > spare_m or @forecasts.any(forecast => {
      prospect = forecast.prospect(course, place, @stock) else return true
      is_over(prospect.loss + left * forecast.price(:hose(i)), course.goal.loss)
    })

    changes += Int(is_needed)
  }

  changes > most
}
