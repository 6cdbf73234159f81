// Jobs that are drawn from a seed, for the tests that compare the planner with a model.

import random
import ./gear { CurvePoint, FrictionFactor, Gear, Hose, Lift, Nozzle, Pump }
import ./route { Height, Route, Spot, SurveyPoint }

// All are small enough that every line can be listed.
pub type Kind = small | odd | cliff | trickle | gully | aged

pub fn job(kind: Kind, seed: Int) -> (Gear, Route) {
  var rng = random.new(seed)
  match kind {
    :small => small_job(edit rng)
    :odd => odd_job(edit rng)
    :cliff => cliff_job(edit rng)
    :trickle => trickle_job(edit rng)
    :gully => gully_job(edit rng)
    :aged => aged_job(edit rng)
  }
}

// Makes a job of ordinary gear, on ground steep enough that the limits often matter.
fn small_job(edit rng: random.Rng) -> (Gear, Route) {
  hoses = List.filled_by(rng.between(2, 3), i => Hose {
    name: "hose {i}",
    count: rng.between(1, 4),
    length_m: 5 * rng.between(5, 8),
    diameter_mm: rng.between(22, 50),
    rating_kpa: rng.between(500, 1400),
  })

  pumps = List.filled_by(rng.between(1, 2), i => {
    (lpm, kpa) = (rng.between(60, 250), rng.between(300, 1100))
    Pump {
      name: "pump {i}",
      count: rng.between(1, 2),
      curve: [
        CurvePoint { lpm: 0, kpa },
        CurvePoint { lpm, kpa: kpa * rng.between(6, 10) / 10 },
        CurvePoint { lpm: 2 * lpm, kpa: kpa * rng.between(0, 5) / 10 },
      ],
      min_intake_kpa: rng.between(0, 200),
      max_lift_m: 4,
    }
  })

  var profile: List<SurveyPoint> = [SurveyPoint { at_m: 0, height_m: 0 }], at_m = 0, height_mm = 0
  for _ in 0..rng.between(2, 4) {
    step = rng.between(15, 36)
    at_m += step
    height_mm += step * rng.between(-900, 1000)
    profile.push(SurveyPoint { at_m, height_m: Height.units(height_mm) })
  }

  pump_spots = List.filled_by(rng.between(1, 3), i => {
    from_m = if i == 0 and rng.below(8) > 0 { 0 } else { rng.between(0, at_m) }
    Spot { name: "spot {i}", from_m, to_m: rng.between(from_m, at_m) }
  })

  route = Route {
    name: "Small",
    water_level_m: Height.units(rng.between(-4500, 6000)),
    profile,
    pump_spots,
    nozzle: Nozzle { lpm: rng.between(80, 400), kpa: rng.between(300, 700) },
  }

  (Gear { min_hose_kpa: rng.between(10, 80), hoses, pumps }, route)
}

// Makes a small job whose first pump loses most of its pressure within 1 L/min. Many lines balance
// on that cliff, where a hundredth of a litre a minute is worth tens of kPa.
fn cliff_job(edit rng: random.Rng) -> (Gear, Route) {
  (gear, route) = small_job(edit rng)
  (lpm, kpa) = (rng.between(60, 200), rng.between(1000, 5000))
  var pumps = gear.pumps
  pumps[0].curve = [
    CurvePoint { lpm: 0, kpa },
    CurvePoint { lpm, kpa },
    CurvePoint { lpm: lpm + 1, kpa: rng.between(0, 100) },
    CurvePoint { lpm: 2 * lpm, kpa: 0 },
  ]

  (Gear { ..gear, pumps }, route)
}

// Makes a small job whose nozzle is so fine that its lines deliver about 1 L/min, more or less.
fn trickle_job(edit rng: random.Rng) -> (Gear, Route) {
  (gear, route) = small_job(edit rng)
  (gear, Route { ..route, nozzle: Nozzle { lpm: 1, kpa: rng.between(300, 1200) } })
}

// Makes a small job with a gully about as deep as its first hose can stand. Friction on the way
// down protects the hose, so a line may be safe at one flow and burst at a lower one.
fn gully_job(edit rng: random.Rng) -> (Gear, Route) {
  (gear, route) = small_job(edit rng)
  hoses = gear.hoses.map(hose => Hose { ..hose, rating_kpa: hose.rating_kpa / 2 })
  depth_mm = hoses[0].rating_kpa * rng.between(70, 120)
  bottom_m = depth_mm / 1000 + rng.between(1, 20)
  beyond_m = rng.between(10, 40)
  profile: List<SurveyPoint> = [
    SurveyPoint { at_m: 0, height_m: 0 },
    SurveyPoint { at_m: bottom_m, height_m: Height.units(-depth_mm) },
    SurveyPoint {
      at_m: bottom_m + beyond_m,
      height_m: Height.units(beyond_m * rng.between(0, 1000) - depth_mm),
    },
  ]

  track = Spot { name: "track", from_m: 0, to_m: rng.between(0, bottom_m + beyond_m) }
  (Gear { ..gear, hoses }, Route { ..route, profile, pump_spots: [track] })
}

// Makes a small job with two more kinds like its first hose, each at a rating of its own. The
// second may differ from it in one other way.
fn aged_job(edit rng: random.Rng) -> (Gear, Route) {
  (gear, route) = small_job(edit rng)
  var hoses = copy gear.hoses[..2]
  for name in ["aged", "patched"] {
    (count, rating_kpa) = (rng.between(1, 2), 100 * rng.between(5, 14))
    hoses.push(Hose { ..hoses[0], name, count, rating_kpa })
  }

  match rng.below(6) {
    0 => hoses[3].length_m += 1
    1 => hoses[3].diameter_mm -= 1
    2 => hoses[3].friction_factor = 0.0051
    else => {}
  }

  rng.shuffle(edit hoses)
  (Gear { ..gear, hoses }, route)
}

// Returns a number in the range, which is often one of its ends.
fn leaning(edit rng: random.Rng, low: Int, high: Int) -> Int {
  match rng.below(8) {
    0 => low
    1 => high
    else => rng.between(low, high)
  }
}

// Makes a curve of two to six points, which may have level stretches and cliffs.
fn odd_curve(edit rng: random.Rng, usual_lpm: Int, top_kpa: Int) -> List<CurvePoint> {
  var curve: List<CurvePoint> = [CurvePoint { lpm: 0, kpa: top_kpa }], lpm = 0, kpa = top_kpa
  steps = rng.between(1, 5)
  for _ in 0..steps {
    lpm += leaning(edit rng, 1, 5 * usual_lpm / steps)
    kpa -= leaning(edit rng, 0, kpa / 2)
    curve.push(CurvePoint { lpm, kpa })
  }

  curve
}

// Makes ground of this length, whose slopes are at most `steepest` millimetres in a metre.
fn rough_ground(edit rng: random.Rng, length: Int, bends: Int, steepest: Int) -> List<SurveyPoint> {
  var distances = (List.filled_by(bends, _ => rng.between(1, length)) + [length]).sorted()
  distances.dedup()
  var profile: List<SurveyPoint> = [SurveyPoint { at_m: 0, height_m: 0 }], at_m = 0, height_mm = 0
  for next in distances {
    height_mm += leaning(edit rng, -steepest * (next - at_m), steepest * (next - at_m))
    at_m = next
    profile.push(SurveyPoint { at_m, height_m: Height.units(height_mm) })
  }

  profile
}

// Makes a job with what the small ones lack: counts of 0, any friction factor, any shape of curve,
// kinds of gear that are alike, limits of 0, and hoses from 1 m to 1 km and from 12 to 300 mm.
fn odd_job(edit rng: random.Rng) -> (Gear, Route) {
  longest = [4, 30, 30, 1000][rng.below(4)]
  (bore, lpm) = [(12, 15), (30, 150), (30, 150), (150, 2000)][rng.below(4)]
  kpa = [600, 1500, 5000][rng.below(3)]

  var hoses = List.filled_by(rng.between(1, 3), i => Hose {
    name: "hose {i}",
    count: rng.between(0, 3),
    length_m: leaning(edit rng, longest / 3, longest),
    diameter_mm: leaning(edit rng, bore, 2 * bore),
    rating_kpa: leaning(edit rng, kpa / 3, kpa),
    friction_factor: FrictionFactor.units(leaning(edit rng, 10, 200)),
  })

  var pumps = List.filled_by(rng.between(1, 2), i => Pump {
    name: "pump {i}",
    count: rng.between(0, 2),
    curve: odd_curve(edit rng, lpm, rng.between(kpa / 4, kpa)),
    min_intake_kpa: leaning(edit rng, 0, kpa / 6),
    max_lift_m: Lift.units(leaning(edit rng, 0, 10_000)),
  })

  if rng.below(5) == 0 {
    hoses.push(Hose { ..hoses[0], name: "hose alike", count: 1 })
  }

  if rng.below(5) == 0 {
    pumps.push(Pump { ..pumps[0], name: "pump alike", count: 1 })
  }

  owned = hoses.sum(hose => hose.count * hose.length_m)
  length = leaning(edit rng, 1, min(owned + 1, 3 * longest))
  profile = rough_ground(edit rng, length, rng.between(0, 4), min(60 * kpa / length, 1000))
  pump_spots = List.filled_by(rng.between(1, 3), i => {
    from_m = if i == 0 and rng.below(8) > 0 { 0 } else { leaning(edit rng, 0, length) }
    Spot { name: "spot {i}", from_m, to_m: leaning(edit rng, from_m, length) }
  })

  route = Route {
    name: "Odd",
    water_level_m: Height.units([0, rng.between(-6000, 0), rng.between(0, 30_000)][rng.below(3)]),
    profile,
    pump_spots,
    nozzle: Nozzle { lpm: leaning(edit rng, lpm / 15, lpm), kpa: leaning(edit rng, 100, kpa) },
  }

  (Gear { min_hose_kpa: leaning(edit rng, 0, 100), hoses, pumps }, route)
}

// Makes a job like the one in examples/: 30 to 60 hoses of three kinds and three to six pumps of
// two models, on hills that take most of the hose.
pub fn brigade_job(seed: Int) -> (Gear, Route) {
  var rng = random.new(seed)
  hoses = [(65, 30, 14), (38, 30, 42), (38, 15, 4)].map(((diameter_mm, length_m, most)) => Hose {
    name: "{length_m} m of {diameter_mm} mm",
    count: rng.between(most / 2, most),
    length_m,
    diameter_mm,
    rating_kpa: 100 * rng.between(9, 16),
    friction_factor: FrictionFactor.units(rng.between(35, 70)),
  })

  pumps = List.filled_by(2, i => Pump {
    name: "pump {i}",
    count: rng.between(1 + i, 3),
    curve: odd_curve(edit rng, 200, rng.between(600, 1200)),
    min_intake_kpa: rng.between(50, 150),
    max_lift_m: 6,
  })

  length = hoses.sum(hose => hose.count * hose.length_m) * rng.between(60, 95) / 100
  pump_spots = List.filled_by(rng.between(3, 6), i => {
    from_m = if i == 0 { 0 } else { rng.between(0, length) }
    Spot { name: "spot {i}", from_m, to_m: min(from_m + rng.between(0, 120), length) }
  })

  route = Route {
    name: "Brigade",
    water_level_m: Height.units(rng.between(-4000, 0)),
    profile: rough_ground(edit rng, length, rng.between(4, 10), 300),
    pump_spots,
    nozzle: Nozzle { lpm: rng.between(100, 300), kpa: rng.between(500, 700) },
  }

  (Gear { min_hose_kpa: 50, hoses, pumps }, route)
}

// Makes a brigade's job in which some of its wide hose or its narrow has lost part of its rating.
pub fn aged_brigade_job(seed: Int) -> (Gear, Route) {
  (gear, route) = brigade_job(seed)
  var rng = random.new(seed), hoses = gear.hoses
  sound = hoses[seed % 2]
  count = rng.between(1, sound.count - 1)
  hoses[seed % 2].count -= count
  hoses.push(Hose { ..sound, name: "aged", count, rating_kpa: sound.rating_kpa * 3 / 4 })
  rng.shuffle(edit hoses)
  (Gear { ..gear, hoses }, route)
}

// Returns a working flow in L/min for a job, of which most are under its nozzle's rating.
pub fn working_lpm(route: Route, seed: Int) -> Int {
  var rng = random.new(seed)
  leaning(edit rng, 1, min(route.nozzle.lpm * rng.between(3, 12) / 10 + 1, 2000))
}
