import ./jobs { Kind, job }
import ./model { all_lines }
import ./route { Route }
import ./samples { ground, lay, letters, truck }

fn arranged(route: Route, line: Str) -> Text {
  letters(arrange(Plan(truck(), route, lay(line))).legs)
}

test "hose of one kind is kept together" {
  expect arranged(ground([(0, 0), (150, 0)], [(0, 0)]), "Pnwnwn") is "Pwwnnn" | "Pnnnww"
}

test "the weaker hose goes where the pressure is low" {
  expect arranged(ground([(0, 0), (150, 65)], [(0, 0), (60, 60)]), "PnnPwwn") == "PwwPnnn"
}

test "a pump is moved away from where it's nearly starved" {
  expect arranged(ground([(0, 0), (120, 70)], [(0, 0), (30, 60)]), "PnnPnn") == "PnPnnn"
}

fn changes(legs: [Leg]) -> Int {
  var count = 0
  for i in 1..legs.size {
    if legs[i].hose != legs[i - 1].hose { count += 1 }
  }

  count
}

fn gear_names(legs: [Leg]) -> List<Text> {
  (
    legs.map(leg => "{leg.hose.name}") + legs.filter_map(leg => leg.pump.map(pump => "{pump.name}"))
  ).sorted()
}

test "any plan keeps its gear and its flow, with the fewest changes of any safe order" {
  kind = each(Kind.all)
  for seed in 0..150 {
    (gear, route) = job(kind, seed)
    var plans = List<Plan>()
    for legs in all_lines(gear, route) {
      plans.push(Plan(gear, route, legs) catch _ { continue })
    }

    for plan in plans.first_items(40) {
      tidy = arrange(plan)
      expect tidy.flow == plan.flow and gear_names(tidy.legs) == gear_names(plan.legs)
      orders = plans.filter(other => gear_names(other.legs) == gear_names(plan.legs))
      expect changes(tidy.legs) == orders.map(other => changes(other.legs)).min()
    }
  }
}

test "the last check sees a hose or a pump that was swapped, added or left out" {
  expect has_same_gear(truck(), lay("PnnPw"), lay("PwPnn"))
  expect not has_same_gear(truck(), lay("PnnPw"), lay(each("PnwPw", "PnnPwn", "Pnnw", "PnPnPw")))
}
