import math
import ./fixtures { buoy_at, exact_buoy_at }

fn mean_of(trials: [Trial], f: fn(Trial) -> F64) -> F64 {
  math.sum_of(trials, f) / F64(trials.size)
}

test "trials scatter as much as the buoy's file says, at the pole as elsewhere" {
  buoy = buoy_at(each(90.0, 70.0), 180.0)
  fix = Point.at(buoy.lat, buoy.lon)
  trials = List.filled_by(2000, number => Trial(buoy, 1, number))
  expect mean_of(trials, t => t.start.distance(fix).powi(2) / 2.0).sqrt().is_near(1000.0, 50.0)
  expect mean_of(trials, t => (t.floe.air_drag / 0.0015).ln().powi(2)).sqrt().is_near(0.2, 0.01)
  expect mean_of(trials, t => t.current_error.value.dot(fix.east()).powi(2))
    .sqrt()
    .is_near(0.02, 0.001)
}

// Returns all that's drawn for a trial, each as a multiple of the error that the buoy's file gives.
fn draws(trial: Trial, buoy: Buoy) -> List<F64> {
  fix = Point.at(buoy.lat, buoy.lon)
  var all: List<F64> = [
    (trial.floe.thickness / buoy.ice_thickness_m).ln() / buoy.floe_spread,
    (trial.floe.air_drag / buoy.air_drag).ln() / buoy.floe_spread,
    (trial.floe.water_drag / buoy.water_drag).ln() / buoy.floe_spread,
  ]
  for direction in [fix.east(), fix.north()] {
    all.push(trial.start.up.dot(direction) * 6371.0 / buoy.position_error_km)
    all.push(trial.wind_error.value.dot(direction) / buoy.wind_error)
    all.push(trial.current_error.value.dot(direction) / buoy.current_error)
  }

  all
}

// None of these is a default, so that a figure that's written into the code would show.
test "each unknown varies about the buoy's figure by its own error, and apart from the others" {
  buoy = Buoy {
    ..buoy_at(each(90.0, 70.0), 180.0),
    ice_thickness_m: 3.0,
    air_drag: 0.002,
    water_drag: 0.008,
    floe_spread: 0.3,
    position_error_km: 5.0,
    wind_error: 3.0,
    current_error: 0.05,
  }

  rows = List.filled_by(4000, number => draws(Trial(buoy, 1, number), buoy))
  for i in 0..9 {
    expect (math.sum_of(rows, row => row[i]) / 4000.0).is_near(0.0, 0.1)
    for j in 0..=i {
      covariance = math.sum_of(rows, row => row[i] * row[j]) / 4000.0
      expect covariance.is_near(if i == j { 1.0 } else { 0.0 }, 0.1)
    }
  }
}

test "a wind error fades over two days, and a new one of the same size takes its place" {
  var products = 0.0, squares = 0.0
  for number in 0..1000 {
    var trial = Trial(buoy_at(80.0, 0.0), 1, number)
    before = trial.wind_error.value
    for _ in 0..8 { trial.age(6h) }
    products += before.dot(trial.wind_error.value)
    squares += trial.wind_error.value.length_squared()
  }

  expect (squares / 3000.0).sqrt().is_near(2.0, 0.1)
  expect (products / squares).is_near(0.368, 0.05)
}

test "a trial's errors never push it up or down" (
  seed: Int,
  lat: sphere.Latitude,
  lon: sphere.Longitude,
) {
  place = Point.at(lat, lon)
  velocity = Trial(buoy_at(80.0, 0.0), seed, 0).velocity(place, place.east(), place.north())
  expect velocity.dot(place.up).abs() < 1e-12
}

test "with no errors, a trial is the buoy as it was given" (seed: Int, number: u16) {
  var trial = Trial(exact_buoy_at(80.0, 10.0), seed, number)
  trial.age(1h)
  expect trial.start.distance(Point.at(80.0, 10.0)) < 1e-6
  expect trial.floe == Floe { thickness: 2.0, air_drag: 0.0015, water_drag: 0.005 }
  expect trial.velocity(trial.start, Vector.zero(), Vector.zero()) == Vector.zero()
}
