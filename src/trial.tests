import math
import ./fixtures { buoy_at, exact_buoy_at }

fn mean_of(trials: [Trial], f: fn(Trial) -> F64) -> F64 {
  math.sum_of(trials, f) / F64(trials.size)
}

test "trials scatter as much as the buoy's file says, at the pole as elsewhere" {
  buoy = buoy_at(each(90.0, 70.0), 180.0)
  fix = Point.at(buoy.lat, buoy.lon)
  trials = List.filled_by(2000, number => Trial(buoy, 1, number))
  expect mean_of(trials, t => t.start.distance(fix).powi(2) / 2.0).sqrt().is_near(1000.0, 50.0)
  expect mean_of(trials, t => (t.floe.air_drag / 0.0015).ln().powi(2)).sqrt().is_near(0.2, 0.01)
  expect mean_of(trials, t => t.current_error.value.dot(fix.east()).powi(2))
    .sqrt()
    .is_near(0.02, 0.001)
}

test "a wind error fades over two days, and a new one of the same size takes its place" {
  var products = 0.0, squares = 0.0
  for number in 0..1000 {
    var trial = Trial(buoy_at(80.0, 0.0), 1, number)
    before = trial.wind_error.value
    for _ in 0..8 { trial.age(6h) }
    products += before.dot(trial.wind_error.value)
    squares += trial.wind_error.value.length_squared()
  }

  expect (squares / 3000.0).sqrt().is_near(2.0, 0.1)
  expect (products / squares).is_near(0.368, 0.05)
}

test "with no errors, a trial is the buoy as it was given" (seed: Int, number: u16) {
  var trial = Trial(exact_buoy_at(80.0, 10.0), seed, number)
  trial.age(1h)
  expect trial.start.distance(Point.at(80.0, 10.0)) < 1e-6
  expect trial.floe == Floe { thickness: 2.0, air_drag: 0.0015, water_drag: 0.005 }
  expect trial.velocity(trial.start, Vector.zero(), Vector.zero()) == Vector.zero()
}
