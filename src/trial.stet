// One guess at what the team doesn't know: the floe's true shape, and how wrong the grids are.
import random { Rng }
import vectors { vec3 }
import ./buoy { Buoy }
import ./floe { Floe }
import ./sphere { Point, Vector }

// How long an error lasts before it has faded to 1/e of itself.
const wind_memory = 48h
const current_memory = 240h

// It's unique because a copy would repeat its random numbers.
pub unique type Trial {
  pub readonly start: Point,
  floe: Floe,
  wind_error: Wander,
  current_error: Wander,
  rng: Rng,
}

// An error that wanders at random and keeps its spread (an Ornstein-Uhlenbeck process). It's a 3D
// vector, of which only the horizontal part is used, so it doesn't swing round at the pole.
data Wander { value: Vector, spread: F64, memory: Duration }

// Each trial has its own random numbers, so it doesn't depend on how many others there are.
pub fn Trial.new(buoy: Buoy, seed: Int, number: Int) -> Trial {
  var rng = random.stream(seed, number)
  offset = normal_vector(edit rng) * (buoy.position_error_km * 1000.0)
  floe = Floe {
    thickness: buoy.ice_thickness_m * (buoy.floe_spread * rng.normal()).exp(),
    air_drag: buoy.air_drag * (buoy.floe_spread * rng.normal()).exp(),
    water_drag: buoy.water_drag * (buoy.floe_spread * rng.normal()).exp(),
  }

  wind_error = Wander(buoy.wind_error, wind_memory, edit rng)
  current_error = Wander(buoy.current_error, current_memory, edit rng)
  fix = Point.at(buoy.lat, buoy.lon)
  Trial { start: fix.moved(offset), floe, wind_error, current_error, rng }
}

// Returns the floe's velocity, given what the grids say of the wind and the current.
pub fn Trial.velocity(self, place: Point, wind: Vector, current: Vector) -> Vector {
  @floe.velocity(
    place,
    wind + place.horizontal(@wind_error.value),
    current + place.horizontal(@current_error.value),
  )
}

// How a place is written, as with 180 or -180, or with any longitude at a pole, can't change how
// fast a trial goes there for a given wind and current, or where a move from there ends.
pub proof fn coordinates_play_no_part(
  trial: Trial,
  a: Point,
  b: Point,
  wind: Vector,
  current: Vector,
  metres: Vector,
) {
  require identical(a.up, b.up)

  claim identical(trial.velocity(a, wind, current), trial.velocity(b, wind, current))
  claim if a.moved(metres) returns end { identical(end, b.moved(metres)) }
}

pub fn Trial.age(edit self, elapsed: Duration) {
  @wind_error.age(elapsed, edit @rng)
  @current_error.age(elapsed, edit @rng)
}

fn Wander.new(spread: F64, memory: Duration, edit rng: Rng) -> Wander {
  Wander { value: normal_vector(edit rng) * spread, spread, memory }
}

fn Wander.age(edit self, elapsed: Duration, edit rng: Rng) {
  kept = (-elapsed.float_seconds() / @memory.float_seconds()).exp()
  @value = @value * kept + normal_vector(edit rng) * (@spread * (1.0 - kept * kept).sqrt())
}

fn normal_vector(edit rng: Rng) -> Vector { vec3(rng.normal(), rng.normal(), rng.normal()) }
