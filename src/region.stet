// Search regions: circles on the globe, which have no trouble with the pole or the date line.
import ./sphere { Point, Vector }

// A radius is in whole hundreds of metres, and the centre is in thousandths of a degree, so a
// circle holds as many trials when it's printed as it does here.
pub data Region { centre: Point, radius_50: Int, radius_90: Int }

// Its unit is 100 m, like a radius's.
pub type Kilometres = Decimal(1)

pub fn Region.km_50(self) -> Kilometres { Kilometres.units(@radius_50) }

pub fn Region.km_90(self) -> Kilometres { Kilometres.units(@radius_90) }

// Returns circles about the places' mean that hold 50% and 90% of them, or none if there are none.
pub fn Region.around(places: [Point]) -> Region? {
  claim is_around(places, result)

  if places.is_empty() { return none }
  Region.about(centre_of(places), places)
}

// Like `around`, but if the mean isn't allowed, the centre is the place that's nearest to it.
pub fn Region.around_allowed(places: [Point], is_allowed: fn(Point) -> Bool) -> Region? {
  claim is_around(places, result)
  claim if result is some(region) {
    mean = centre_of(places)
    if is_allowed(mean) {
      identical(region.centre, mean)
    } else {
      any i, place in places {
        is_first_nearest(places, i, mean) and identical(region.centre, rounded(place))
      }
    }
  }

  if places.is_empty() { return none }
  mean = centre_of(places)
  if is_allowed(mean) { return Region.about(mean, places) }
  nearest = places.min_by(place => mean.distance(place)) else panic("there's a place")
  Region.about(rounded(nearest), places)
}

fn Region.about(centre: Point, places: [Point]) -> Region {
  require not places.is_empty()

  claim identical(result.centre, centre) and is_around(places, result)

  distances = places.map(place => hectometres(centre, place))
  Region { centre, radius_50: percentile(distances, 50), radius_90: percentile(distances, 90) }
}

pub spec fn is_around(places: [Point], found: Region?) -> Bool {
  region = found else return places.is_empty()
  not places.is_empty()
    and is_tightest(places, region.centre, region.radius_50, 50)
    and is_tightest(places, region.centre, region.radius_90, 90)
}

// The circle holds that share of the places, and a smaller one about the same centre wouldn't.
spec fn is_tightest(places: [Point], centre: Point, radius: Int, percent: Int) -> Bool {
  100 * places.count(place => hectometres(centre, place) <= radius) >= percent * places.size
    and 100 * places.count(place => hectometres(centre, place) < radius) < percent * places.size
}

spec fn is_first_nearest(places: [Point], at: Int, mean: Point) -> Bool {
  0 <= at < places.size and every i, place in places {
    not (mean.distance(place) < mean.distance(places[at]))
      and not (i < at and mean.distance(place) == mean.distance(places[at]))
  }
}

fn centre_of(places: [Point]) -> Point {
  var total = Vector.zero()
  for place in places { total += place.up }

  // Places that are spread evenly round the globe have no mean, and any centre is as good.
  rounded(Point.toward(total) else places[0])
}

// Returns the place as it's printed, which is less than 80 m away.
pub fn rounded(place: Point) -> Point { Point.at(place.lat.round_to(3), place.lon.round_to(3)) }

fn hectometres(from: Point, to: Point) -> Int {
  (from.distance(to) / 100.0).ceil().to_int() else panic("a distance is finite")
}

fn percentile(values: [Int], percent: Int) -> Int {
  require values.size > 0, 0 < percent <= 100

  claim 100 * values.count(value => value <= result) >= percent * values.size
  claim 100 * values.count(value => value < result) < percent * values.size

  values.sorted()[(percent * values.size).ceil_div(100) - 1]
}
