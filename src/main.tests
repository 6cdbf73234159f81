// Runs the whole command, and tests its files and exit codes. The tests of what it prints are in
// commands/, with a file for each subject.

import server/scenarios { CommandResult, run_command, write_file }
import ./gear { Hose, Pump }
import ./jobs { job }
import ./samples { narrow }
import ./commands/fixtures { from_dam, twin_gear }

const gear_file: [u8] = embed "../examples/gear.json"
pub const ridge_file: [u8] = embed "../examples/ridge.json"

pub fn with_tool(scene: fn()) {
  files: [(Str, [u8])] = [("gear", gear_file), ("ridge", ridge_file)]
  scenarios.run(main, autostart: false, files: files, scene)
}

// The files are called truck, route0, route1 and so on.
pub fn run_routes(gear: Gear, routes: [Route], options: Str = "") -> CommandResult {
  write_file("truck", json.encode(gear))
  var command = "{options} truck"
  for i, route in routes {
    write_file("route{i}", json.encode(route))
    command.add(" route{i}")
  }

  run_command(command.trim())
}

pub fn run_job(gear: Gear, route: Route, options: Str = "") -> CommandResult {
  run_routes(gear, [route], options)
}

pub fn expect_printed(gear: Gear, route: Route, options: Str = "", exit_code: u8 = 0, stdout: Str) {
  with_tool(() => {
    expect run_job(gear, route, options) == CommandResult { exit_code, stdout }
  })
}

fn refusal(message: Str) -> CommandResult {
  CommandResult { exit_code: 2, stderr: "hose-relay: {message}\n" }
}

test "each route gets a card" with scenarios {
  with_tool(() => {
    one = run_command("gear ridge")
    expect one.exit_code == 0 and one.stderr == ""
    expect one.stdout.starts_with("LAYING CARD: Top dam to Kelly's shed\nDelivers 167.2 L/min")
    expect run_command("gear ridge ridge")
      == CommandResult { stdout: "{one.stdout}\n\n{one.stdout}" }
  })
}

test "a route with no plan exits with 1, and the others still get cards" with scenarios {
  with_tool(() => {
    write_file("far", ridge_file.replace("1120", "2000"))
    both = run_command("gear far ridge")
    expect both.exit_code == 1
    expect both.stdout.starts_with("NO PLAN: ") and both.stdout.contains("LAYING CARD: ")
  })
}

test "a bad file is named, and nothing is printed" with scenarios {
  with_tool(() => {
    expect run_command("gear ridge none") == refusal("none: no such file or folder")
    write_file("bad", gear_file.replace("1000", "9000"))
    expect run_command("bad ridge") == refusal(`bad: "hoses[0].rating_kpa": must be 0 to 5000`)
    expect run_command("ridge gear")
      == refusal("ridge: line 2: the name at column 3 isn't allowed here")
    write_file("bad", "\{\n\n  oops")
    expect run_command("gear bad")
      == refusal("bad: must be JSON, but has a syntax error at line 3, column 3")
    expect run_command("gear").exit_code == 2
  })
}

test "a bad route after a good one is named, and neither gets a card" with scenarios {
  with_tool(() => {
    write_file("truck", json.encode(twin_gear(4, 1)))
    write_file("flat", json.encode(from_dam("Flat", 0, (230, 700), [(0, 0), (60, 0)])))
    steepest = json.encode(from_dam("Cliff", 0, (230, 700), [(0, 0), (31, 31)]))
    write_file("cliff", steepest.replace(`"at_m":31`, `"at_m":30`))
    expect run_command("truck flat cliff")
      == refusal(`cliff: "profile": can't rise or fall by more than the distance along the ground`)
  })
}

test "gear with two hoses whose names print alike is refused" with scenarios {
  var gear = twin_gear(4, 1)
  gear.hoses.push(Hose { ..narrow(), name: "old", count: 2, rating_kpa: 700 })
  with_tool(() => {
    write_file("truck", json.encode(gear).replace(`"old"`, `"38 MM "`))
    write_file("flat", json.encode(from_dam("Flat", 0, (230, 700), [(0, 0), (60, 0)])))
    expect run_command("truck flat") == refusal("truck: two hoses have the same name")
  })
}

test "gear with too many kinds is refused" with scenarios {
  (gear, _) = job(:small, 0)
  pumps = List.filled_by(64, i => Pump { ..gear.pumps[0], name: "pump {i}", count: 1 })
  with_tool(() => {
    write_file("many", json.encode(Gear { ..gear, pumps }))
    expect run_command("--flow 100 many ridge") == refusal("too many kinds of gear")
    expect run_command("many ridge") == refusal("too many kinds of gear")
  })
}
