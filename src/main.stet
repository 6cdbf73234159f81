// hose-relay GEAR ROUTE...
//
// Prints a laying card for each route. Every file is read before anything is printed.

import cli
import io
import json { Json }
import system
import ./arrange { arrange }
import ./card { laying_card }
import ./explain { no_plan_card }
import ./gear { Gear }
import ./line { Leg }
import ./plan { is_safe }
import ./route { Route }
import ./search { best_plan }
import ./stock
import ./units { Flow, one_lpm }

// No card and no hint promises less than 1 L/min.
claim before laying_card(plan) { plan.flow >= one_lpm }
claim before units.flow_text(flow) { flow >= one_lpm }

// A card is for the best safe line, and a route only goes without if none delivers 1 L/min.
claim before laying_card(plan) { delivers_at_most(plan.gear, plan.route, plan.flow) }
claim before no_plan_card(gear, route, _) { delivers_at_most(gear, route, one_lpm - 1) }

spec fn delivers_at_most(gear: Gear, route: Route, most: Int) -> Bool {
  every legs: List<Leg>, flow: Flow {
    if is_safe(gear, route, legs, flow) { flow <= most }
  }
}

// Places pumps along each ROUTE to deliver the most water with the hoses and pumps in GEAR, and
// prints a laying card. Both are JSON files.
data Options { gear: cli.File, routes: Files }

type Files = List<cli.File> where it.size > 0

Options is cli.Cli { gear as "GEAR", routes as "ROUTE" }

const exit_no_plan: u8 = 1
const exit_bad_input: u8 = 2
const exit_lost_output: u8 = 3

data BadInput { message: LogLine }

fn read_json<T: Json + Owned>(file: cli.File) -> T {
  name = system.unquoted_line(file.text())
  text = io.read_text(file.path()) catch e { fail BadInput { message: "{name}: {e.reason}" } }
  json.decode_strict<T>(text) catch e { fail BadInput { message: "{name}: {e}" } }
}

// Returns false if any route has no plan.
fn print_cards(gear: Gear, routes: [Route]) -> Bool {
  var has_every_plan = true
  for index, route in routes {
    if index > 0 { io.write_stdout("\n\n") }
    best = best_plan(gear, route)
    if best is some(plan) and not plan.is_trickle() {
      io.write_stdout(laying_card(arrange(plan)))
    } else {
      has_every_plan = false
      io.write_stdout(no_plan_card(gear, route, has_trickle: best is not none))
    }
  }

  has_every_plan
}

fn run(options: Options) -> u8 {
  gear = read_json<Gear>(options.gear)
  routes = options.routes.map(file => read_json<Route>(file))
  if print_cards(gear, routes) { 0 } else { exit_no_plan }
}

fn main() -> u8 {
  options = cli.read<Options>("hose-relay") catch e { return cli.report(e) }
  run(options) catch e {
    match e {
      BadInput(bad) => io.report(exit_bad_input, "hose-relay: {bad.message}")
      stock.TooManyKinds(_) => io.report(exit_bad_input, "hose-relay: too many kinds of gear")
      io.Error(cause) => io.report(exit_lost_output, "hose-relay: output was lost: {cause.reason}")
    }
  }
}
