// A plain search at a working flow, for jobs that are too large to list line by line. It lays one
// more leg on every start of a line in each round. It shares the proved physics with the planner,
// but has no forecasts, no dead ends and no numbering of the stock.

import ./gear { Gear }
import ./line { Leg }
import ./model { has_stronger_spare }
import ./route { Route }
import ./stage { Stage, min_intake }
import ./units { Flow, Pressure, one_kpa }

// What has been laid, by the order of the gear's lists.
data Laid { hoses: List<Int>, pumps: List<Int>, at_m: Int = 0, loss: Int = 0, last: Int = -1 }

// The pressures that settings could leave at its end, when it's laid in some order.
data Order { low: Pressure, high: Pressure, changes: Int }

fn Order.is_as_good_as(self, other: Order) -> Bool {
  @low <= other.low and @high >= other.high and @changes <= other.changes
}

type Round = Map<Laid, List<Order>>

fn keep(edit round: Round, laid: Laid, order: Order) {
  if order.low > order.high { return }
  edit orders = round.get_or_insert(laid, [])
  if orders.any(other => other.is_as_good_as(order)) { return }
  orders.retain(other => not order.is_as_good_as(other))
  orders.push(order)
}

fn with_pumps(gear: Gear, route: Route, flow: Flow, peak: Pressure, round: Round) -> Round {
  var next = copy round
  for laid, orders in round {
    if route.spot_at(laid.at_m) is none { continue }
    for i, pump in gear.pumps {
      if laid.pumps[i] == pump.count or flow > pump.top_flow() { continue }
      var after = Laid { ..laid, loss: laid.loss - pump.boost(flow) }
      after.pumps[i] += 1
      for order in orders {
        low = max(order.low, min_intake(pump, laid.at_m))
        high = min(order.high + pump.boost(flow), peak)
        if low <= order.high { keep(edit next, after, Order { ..order, low, high }) }
      }
    }
  }

  next
}

fn with_hoses(gear: Gear, route: Route, flow: Flow, round: Round) -> Round {
  var next = Map<Laid, List<Order>>(), stages = Map<(Int, Int), Stage>()
  for laid, orders in round {
    for i, hose in gear.hoses {
      if laid.hoses[i] == hose.count { continue }
      leg = Leg { pump: none, hose }
      stage = stages.get_or_insert_by((laid.at_m, i), () => Stage(route, leg, laid.at_m, 0, flow))
      var after = Laid { ..laid, at_m: laid.at_m + hose.length_m, last: i }
      after.loss += leg.friction(flow)
      after.hoses[i] += 1
      for order in orders {
        keep(edit next, after, Order {
          low: max(order.low, gear.min_hose_kpa * one_kpa - stage.lowest.pressure) + stage.end,
          high: min(order.high, hose.rating_kpa * one_kpa - stage.highest.pressure) + stage.end,
          changes: order.changes + Int(laid.last != -1 and laid.last != i),
        })
      }
    }
  }

  next
}

// The pumps, the loss, whether a stronger hose stays spare, and the changes.
type Ranking = (Int, Int, Bool, Int)

// Returns the least costs of the lines that need no setting over `peak`.
pub fn least_costs(gear: Gear, route: Route, flow: Flow, peak: Pressure) -> Ranking? {
  var round = Map<Laid, List<Order>>(), costs = List<Ranking>()
  start = Laid { hoses: gear.hoses.map(_ => 0), pumps: gear.pumps.map(_ => 0) }
  keep(edit round, start, Order { low: -route.climb(0), high: -route.climb(0), changes: 0 })
  while not round.is_empty() {
    round = with_hoses(gear, route, flow, with_pumps(gear, route, flow, peak, round))
    for laid, orders in round {
      for order in orders {
        if laid.at_m >= route.length() and order.high >= route.nozzle.pressure(flow) {
          is_weak = has_stronger_spare(gear, laid.hoses)
          costs.push((laid.pumps.sum(), laid.loss, is_weak, order.changes))
        }
      }
    }

    round.retain((laid, _) => laid.at_m < route.length())
  }

  costs.min()
}
