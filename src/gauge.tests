import ./gear { CurvePoint, Gear, Hose, Nozzle, Pump }
import ./jobs { Kind, brigade_job, job, working_lpm }
import ./line { Leg }
import ./model { boost, kpa_tolerance, room_to_rise }
import ./route { Route }
import ./samples { ground, narrow, twin }
import ./settings { set_pumps }
import ./units { one_lpm, whole_kpa }
import ./working { working_plan }

// At 100 L/min each hose loses exactly 30 kPa. Each leg is what its pump can add, or 0 for no pump,
// and its hose's rating. Returns each pump's lowest setting, and its setting with marks every 50.
fn raised(points: [(Int, Int)], nozzle_kpa: Int, line: [(Int, Int)]) -> List<(Int, Int)> {
  var gear = Gear { min_hose_kpa: 50, hoses: [], pumps: [] }, legs = List<Leg>()
  for i, (kpa, rating_kpa) in line {
    hose = Hose { ..narrow(), name: "{i}", diameter_mm: 30, friction_factor: 0.0027, rating_kpa }
    curve: List<CurvePoint> = [CurvePoint { lpm: 0, kpa }, CurvePoint { lpm: 200, kpa }]
    pump = Pump { ..twin(), name: "{i}", curve }
    gear.hoses.push(hose)
    gear.pumps.push(pump)
    legs.push(Leg { pump: if kpa > 0 { pump } else { none }, hose })
  }

  route = Route { ..ground(points, [(0, 30)]), nozzle: Nozzle { lpm: 100, kpa: nozzle_kpa } }
  lowest = set_pumps(gear, route, legs, 100 * one_lpm)
  var settings = List<(Int, Int)>()
  for i, stage in raise_to_marks(lowest, Gauge { step_kpa: 50 }).stages {
    if stage.leg.pump is none { continue }
    settings.push((whole_kpa(lowest.stages[i].outlet), whole_kpa(stage.outlet)))
  }

  settings
}

const level: List<(Int, Int)> = [(0, 0), (60, 0)]

test "a setting goes up to its next mark, and one that's on a mark stays" {
  expect raised(level, 440, [(900, 1400), (0, 1400)]) == [(500, 500)]
  expect raised(level, 441, [(900, 1400), (0, 1400)]) == [(501, 550)]

  // The nozzle is a metre up, so this is 500.807 kPa, and a metre down it's 500.193.
  expect raised([(0, 0), (60, 1)], 431, [(900, 1400), (0, 1400)]) == [(501, 550)]
  expect raised([(0, 0), (60, -1)], 450, [(900, 1400), (0, 1400)]) == [(500, 550)]
}

test "a pump that can't reach its mark keeps its setting" {
  expect raised(level, 460, [(550, 1400), (0, 1400)]) == [(520, 550)]
  expect raised(level, 460, [(549, 1400), (0, 1400)]) == [(520, 520)]
}

test "a pump may reach its mark with the help of what the one before it has gained" {
  expect raised(level, 600, [(500, 1400), (480, 1400)]) == [(180, 200), (630, 650)]
  expect raised(level, 600, [(500, 1400), (479, 1400)]) == [(181, 200), (630, 630)]
  expect raised(level, 600, [(199, 1400), (480, 1400)]) == [(180, 180), (630, 630)]
}

test "a pump keeps its setting if its mark would put a hose over its rating" {
  expect raised(level, 460, [(900, 550), (0, 520)]) == [(520, 550)]
  expect raised(level, 460, [(900, 549), (0, 520)]) == [(520, 520)]
  expect raised(level, 460, [(900, 550), (0, 519)]) == [(520, 520)]

  // The bottom of this gully has 151.14 kPa more than the pump's outlet.
  gully: List<(Int, Int)> = [(0, 0), (20, 0), (45, -20), (60, -10)]
  expect raised(gully, 560, [(900, 1400), (0, 702)]) == [(522, 550)]
  expect raised(gully, 560, [(900, 1400), (0, 701)]) == [(522, 522)]
}

test "a weak hose only holds back the pump that feeds it" {
  expect raised(level, 600, [(500, 1400), (600, 630)]) == [(130, 150), (630, 630)]
  expect raised(level, 600, [(500, 130), (600, 1400)]) == [(130, 130), (630, 650)]
}

// No plan with the fewest pumps is like this, since the first pump could do it alone.
test "a pump doesn't push the next one past its setting" {
  expect raised([(0, 0), (30, 0), (60, -2)], 100, [(500, 1400), (500, 1400)])
    == [(130, 130), (110, 150)]
}

// Expects each pump of the job's best line to go to its mark just when the model has room for that.
// Returns what became of each.
fn compare_with_model(gear: Gear, route: Route, seed: Int, step_kpa: MarkStep) -> List<Text> {
  lpm = working_lpm(route, seed)
  lowest = working_plan(gear, route, lpm) else return []
  plan = raise_to_marks(lowest, Gauge { step_kpa })
  expect plan.flow == lowest.flow
  expect plan.legs.map(leg => (leg.pump, leg.hose)) == lowest.legs.map(leg => (leg.pump, leg.hose))

  var seen = List<Text>()
  for i, stage in lowest.stages {
    if stage.leg.pump is none { continue }
    var mark = 0
    while mark < stage.outlet { mark += step_kpa * one_kpa }

    // The pumps before this one have their new settings, and it still has its lowest.
    var legs = plan.legs[..i] + lowest.legs[i..]
    legs[i].throttle += plan.stages[i].intake - stage.intake
    (by_curve, by_rating) = room_to_rise(gear, route, legs, F64(lpm), i)
    (room, rise) = (min(by_curve, by_rating), F64(mark - stage.outlet) / 1e6)
    if plan.stages[i].outlet == mark {
      expect rise < room + kpa_tolerance
      seen.push(if mark - stage.outlet > stage.leg.throttle { "helped" } else { "on a mark" })
    } else {
      expect plan.stages[i].outlet == stage.outlet and rise > room - kpa_tolerance
      seen.push(if by_curve < by_rating { "out of reach" } else { "over a rating" })
    }
  }

  seen
}

test "in any drawn job, only its curve or a rating keeps a pump off its mark" (
  kind: Kind,
  seed: u32,
  step_kpa: MarkStep,
) {
  (gear, route) = job(kind, seed)
  _ = compare_with_model(gear, route, seed, step_kpa)
}

test "drawn pumps often reach a mark, alone or with help, and often a curve or a rating stops them" {
  set_time_limit(120s)
  var seen = Map<Text, Int>()
  for seed in 0..600 {
    var drawn = Kind.all.map(kind => job(kind, seed))
    if seed < 40 { drawn.push(brigade_job(seed)) }
    for (gear, route) in drawn {
      for outcome in compare_with_model(gear, route, seed, 100 - seed % 51) {
        seen.increment(outcome)
      }
    }
  }

  expect seen.size == 4 and seen.all((_, count) => count >= 20)
}
