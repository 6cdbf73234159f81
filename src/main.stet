// hose-relay [--flow N [--gauge N]] GEAR ROUTE...
//
// Prints a laying card for each route. Every file is read before anything is printed.

import cli
import io
import json { Json }
import system
import ./arrange { arrange }
import ./card { laying_card }
import ./explain { no_plan_card, no_working_plan_card }
import ./gauge { Gauge, raise_to_marks }
import ./gear { Gear }
import ./line { Leg }
import ./plan { is_safe }
import ./route { Route }
import ./search { best_plan }
import ./stock
import ./strength { strengthen, takes_strongest }
import ./units { Flow, one_lpm }
import ./working {
  WorkingFlow, WorkingLpm, greatest_lpm, has_fewest_pumps, has_most_in_hand, is_out_of_reach,
  max_working_lpm, working_plan,
}

// No card and no hint promises less than 1 L/min.
claim before laying_card(plan, _) { plan.flow >= one_lpm }
claim before units.flow_text(flow) { flow >= one_lpm }

// No card leaves a stronger hose on the truck.
claim before laying_card(plan, _) { takes_strongest(plan.gear, plan.legs) }

// Flat out, a card is for the best safe line, and a route only goes without if none delivers
// 1 L/min.
claim before laying_card(plan, _) {
  plan.is_set or delivers_at_most(plan.gear, plan.route, plan.flow)
}

claim before no_plan_card(gear, route, _, _) { delivers_at_most(gear, route, one_lpm - 1) }

// It's then told the greatest working flow that has a safe line, whenever there's one.
claim before no_plan_card(gear, route, _, most_lpm) {
  (if most_lpm is some(most) { not is_out_of_reach(gear, route, most) }) and every lpm: WorkingLpm {
    if lpm > (most_lpm else 0) { is_out_of_reach(gear, route, lpm) }
  }
}

// At a working flow, a card is for the fewest pumps that can deliver it safely, with the most in
// hand, and a route only goes without if no line can.
claim before laying_card(plan, _) {
  not plan.is_set or (has_fewest_pumps(plan) and has_most_in_hand(plan))
}

claim before no_working_plan_card(gear, route, lpm) { is_out_of_reach(gear, route, lpm) }

spec fn delivers_at_most(gear: Gear, route: Route, most: Int) -> Bool {
  every legs: List<Leg>, flow: Flow {
    if is_safe(gear, route, legs, flow) { flow <= most }
  }
}

// Places pumps along each ROUTE to deliver the most water with the hoses and pumps in GEAR, and
// prints a laying card. Both are JSON files.
data Options {
  gear: cli.File,
  routes: Files,
  // deliver just N L/min from the fewest pumps; "rated" takes N from the nozzle
  flow: WorkingFlow?,
  // with --flow, raise each pump's setting to a mark on a gauge that's marked every N kPa
  gauge: Gauge?,
} where gauge is none or flow is not none, "--gauge needs --flow"

type Files = List<cli.File> where it.size > 0

Options is cli.Cli {
  gear as "GEAR", routes as "ROUTE", flow as "--flow N", gauge as "--gauge N"
}

const exit_no_plan: u8 = 1
const exit_bad_input: u8 = 2
const exit_lost_output: u8 = 3

data BadInput { message: LogLine }

fn read_json<T: Json + Owned>(file: cli.File) -> T {
  name = system.unquoted_line(file.text())
  text = io.read_text(file.path()) catch e { fail BadInput { message: "{name}: {e.reason}" } }
  json.decode_strict<T>(text) catch e { fail BadInput { message: "{name}: {e}" } }
}

// Returns false if there's no plan.
fn print_flat_out_card(gear: Gear, route: Route) -> Bool {
  best = best_plan(gear, route)
  if best is some(plan) and not plan.is_trickle() {
    io.write_stdout(laying_card(arrange(strengthen(plan))))
    return true
  }

  most_lpm = greatest_lpm(gear, route, 1, max_working_lpm)
  io.write_stdout(no_plan_card(gear, route, has_trickle: best is not none, most_lpm: most_lpm))
  false
}

// Returns false if there's no plan.
fn print_working_card(gear: Gear, route: Route, lpm: WorkingLpm, gauge: Gauge?) -> Bool {
  if working_plan(gear, route, lpm) is some(lowest) {
    plan = if gauge is some(marks) { raise_to_marks(lowest, marks) } else { lowest }
    io.write_stdout(laying_card(plan, gauge))
    return true
  }

  io.write_stdout(no_working_plan_card(gear, route, lpm))
  false
}

spec fn is_asked(asked: WorkingFlow?, route: Route, flow: Int) -> Bool {
  match asked {
    none => false
    some(:rated) => flow == route.nozzle.lpm * one_lpm
    some(:exactly(lpm)) => flow == lpm * one_lpm
  }
}

// Returns false if any route has no plan.
fn print_cards(gear: Gear, routes: [Route], flow: WorkingFlow?, gauge: Gauge?) -> Bool {
  // Each answer is for the flow that was asked for, and pumps are only throttled if there was one.
  claim before laying_card(plan, _) {
    plan.gear == gear
      and routes.has(plan.route)
      and plan.is_set == (flow is not none)
      and if plan.is_set { is_asked(flow, plan.route, plan.flow) }
  }

  claim before no_working_plan_card(_, route, lpm) { is_asked(flow, route, lpm * one_lpm) }
  claim before no_plan_card(_, _, _, _) { flow is none }

  // With a gauge, a card for a working flow has the settings that were raised to its marks.
  claim if gauge is none { raise_to_marks never called }
  claim before raise_to_marks(_, marks) { gauge == marks }
  claim before laying_card(plan, marks) {
    if plan.is_set and gauge is not none { marks == gauge and last raise_to_marks returned plan }
  }

  var has_every_plan = true
  for index, route in routes {
    if index > 0 { io.write_stdout("\n\n") }
    has_plan = match flow {
      none => print_flat_out_card(gear, route)
      some(asked) => print_working_card(gear, route, asked.lpm(route), gauge)
    }

    if not has_plan { has_every_plan = false }
  }

  has_every_plan
}

fn run(options: Options) -> u8 {
  gear = read_json<Gear>(options.gear)
  routes = options.routes.map(file => read_json<Route>(file))
  if print_cards(gear, routes, options.flow, options.gauge) { 0 } else { exit_no_plan }
}

fn main() -> u8 {
  options = cli.read<Options>("hose-relay") catch e { return cli.report(e) }
  run(options) catch e {
    match e {
      BadInput(bad) => io.report(exit_bad_input, "hose-relay: {bad.message}")
      stock.TooManyKinds(_) => io.report(exit_bad_input, "hose-relay: too many kinds of gear")
      io.Error(cause) => io.report(exit_lost_output, "hose-relay: output was lost: {cause.reason}")
    }
  }
}
