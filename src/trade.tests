import ./jobs { aged_brigade_job }
import ./plain { all_loads, safe_line }
import ./samples { narrow, truck, wide }
import ./search { best_plan }

fn with_narrow(other: Hose) -> Gear { Gear { ..truck(), hoses: [narrow(), other] } }

// The claims would let there be no trades, and so save no time.
test "short or strong hose stands in for long or weak hose that's otherwise the same" {
  short = Hose { ..narrow(), name: "short", length_m: 10 }
  expect trades(with_narrow(short)) == [Trade { short: 1, long: 0, count: 3 }]
  expect trades(with_narrow(Hose { ..narrow(), name: "old", rating_kpa: 700 }))
    == [Trade { short: 0, long: 1, count: 1 }]

  expect trades(with_narrow(Hose { ..short, length_m: 20 })).is_empty()
  expect trades(with_narrow(Hose { ..short, rating_kpa: 1399 })).is_empty()
  expect trades(with_narrow(Hose { ..short, friction_factor: 0.006 })).is_empty()
  expect trades(with_narrow(wide())).is_empty()
}

test "a trade takes up the short hoses and lays a long one" {
  gear = with_narrow(Hose { ..narrow(), name: "short", length_m: 10 })
  trade = trades(gear)[0]
  var stock = Stock(gear)
  stock.lay_hose(1, 2)
  expect trade.better_key(gear, stock) is none

  stock.lay_hose(1, 2)
  better = trade.better_key(gear, stock) else panic("four short hoses are laid")
  stock.restore(better)
  expect stock.hoses.map(pile => pile.left) == [9, 9]
}

test "with trades to make, the plan is as good as a search with no pruning finds" {
  set_time_limit(180s)
  for seed in 0..12 {
    (drawn, route) = aged_brigade_job(seed)
    gear = Gear { ..drawn, hoses: drawn.hoses.map(hose => Hose { ..hose, friction_factor: 0.005 }) }
    best = all_loads(gear, route).first_where(load => safe_line(gear, route, load) is not none)
    expect best_plan(gear, route)?.flow == best?.flow
  }
}
