// How fast a floe in free drift moves. Ice settles to a change of wind within an hour or so, so its
// inertia is left out, and three forces on each square metre balance:
//
//     air drag + water drag + Coriolis force = 0
//
// The current is taken to be in balance with the sea's slope, so the Coriolis force and the water
// drag both act on the floe's velocity through the water.
import ./sphere { Point, Vector }

const air_density = 1.3  // kg/m³
const water_density = 1026.0
const ice_density = 910.0
const earth_spin = 7.2921e-5  // radians a second

// The thickness is in metres. The drags are the coefficients of the square law.
pub data Floe { thickness: F64, air_drag: F64, water_drag: F64 }

// Takes and returns horizontal velocities in m/s.
pub fn Floe.velocity(self, place: Point, wind: Vector, current: Vector) -> Vector {
  // The wind is some fifty times as fast as the ice, so the ice's own motion is left out of it.
  stress = wind * (air_density * @air_drag * wind.length())
  stress_squared = stress.length_squared()
  if stress_squared < 1e-30 { return current }  // A calm, where the formula would be 0 / 0.

  water = water_density * @water_drag
  turning = ice_density * @thickness * 2.0 * earth_spin * place.up.z

  // For a velocity w through the water, stress = water |w| w + turning (up × w). Those terms are at
  // right angles, which gives a quadratic in |w|². This form of its root doesn't cancel.
  root = (turning.powi(4) + 4.0 * water * water * stress_squared).sqrt()
  braking = water * (2.0 * stress_squared / (turning * turning + root)).sqrt()
  current
    + (stress * braking - place.up.cross(stress) * turning)
      / (braking * braking + turning * turning)
}
