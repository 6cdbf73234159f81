// The way from a dam or a creek to the nozzle, as a route file describes it.

import json { Json }
import ./gear { Nozzle }
import ./units { Name, Pressure }

// Metres from the source, measured along the ground as the hose lies.
pub type Distance = Int where 0 <= it <= 100_000

// Metres above sea level, or above any other mark.
pub type Height = Decimal(3) where -10_000 <= it <= 10_000

// The pressure under one millimetre of water.
const pressure_per_mm = 9807

pub data SurveyPoint { at_m: Distance, height_m: Height }

pub type Profile = List<SurveyPoint>
  where is_in_order(it), "needs two or more points, from 0 m, at rising distances",
    is_walkable(it), "can't rise or fall by more than the distance along the ground"

fn is_in_order(points: [SurveyPoint]) -> Bool {
  points.size >= 2
    and points[0].at_m == 0
    and every i in 1..points.size { points[i - 1].at_m < points[i].at_m }
}

fn is_walkable(points: [SurveyPoint]) -> Bool {
  every i in 1..points.size {
    (points[i].height_m.units - points[i - 1].height_m.units).abs()
      <= (points[i].at_m - points[i - 1].at_m) * 1000
  }
}

// A stretch of ground, with both its ends, where a pump can stand.
pub data Spot { name: Name, from_m: Distance, to_m: Distance }
  where from_m <= to_m, "from_m is past to_m"

pub data Route {
  name: Name,
  water_level_m: Height,
  profile: Profile,
  pump_spots: List<Spot>,
  nozzle: Nozzle,
}
  where pump_spots.all(spot => spot.to_m <= profile[profile.size - 1].at_m),
    "a pump spot goes past the end of the profile"

pub Route is Json

// Returns the distance from the source to the nozzle.
pub fn Route.length(self) -> Distance { @profile[@profile.size - 1].at_m }

// Returns the spot that lets a pump stand at this distance, if there is one.
pub fn Route.spot_at(self, at: Int) -> read Spot? {
  claim (result is not none) == any spot in @pump_spots { spot.from_m <= at <= spot.to_m }

  @pump_spots.first_where(spot => spot.from_m <= at <= spot.to_m)
}

// The height is less than a millimetre from the straight line through two survey points, and is no
// higher or lower than both of them.
spec fn is_on_slope(from: SurveyPoint, to: SurveyPoint, at: Int, height_mm: Int) -> Bool {
  opaque

  (start, end) = (from.height_m.units, to.height_m.units)
  span = to.at_m - from.at_m
  weighted = start * (to.at_m - at) + end * (at - from.at_m)
  (height_mm - 1) * span < weighted < (height_mm + 1) * span
    and min(start, end) <= height_mm <= max(start, end)
}

// Returns the height of the hose in millimetres, by a straight line between the survey's points.
// Hose that's left over lies at the nozzle's height.
pub fn Route.height_mm(self, at: Size) -> Int {
  claim every point in @profile {
    if point.at_m == at { result == point.height_m.units }
  }

  claim if at >= @length() { result == @profile[@profile.size - 1].height_m.units }
  claim every i in 1..@profile.size {
    if @profile[i - 1].at_m <= at < @profile[i].at_m {
      is_on_slope(@profile[i - 1], @profile[i], at, result)
    }
  }

  next = @profile.partition_point(point => point.at_m <= at)
  from = @profile[next - 1]
  to = @profile.get(next) else return from.height_m.units
  prove every i in 1..@profile.size {
    if @profile[i - 1].at_m <= at < @profile[i].at_m { i == next }
  }

  height_between(from, to, at)
}

fn height_between(from: SurveyPoint, to: SurveyPoint, at: Size) -> Int {
  require from.at_m <= at < to.at_m
  claim is_on_slope(from, to, at, result)
  claim if at == from.at_m { result == from.height_m.units }

  rise = to.height_m.units - from.height_m.units
  from.height_m.units + rise * (at - from.at_m) / (to.at_m - from.at_m)
}

// Returns the pressure that it takes to lift water from the source's surface to this distance. It's
// negative where the ground is below that surface.
pub fn Route.climb(self, at: Size) -> Pressure {
  claim result == 9807 * (@height_mm(at) - @water_level_m.units)

  water_column(@height_mm(at) - @water_level_m.units)
}

// Returns the pressure under water of this depth.
pub fn water_column(depth_mm: Int) -> Pressure { depth_mm * pressure_per_mm }
