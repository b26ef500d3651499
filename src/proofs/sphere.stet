// Why a move is never longer than it's asked to be, in spite of rounding.
part of sphere

proof fn move_is_short(from: Point, metres: Vector) {
  require is_unit(from.up), is_within(metres, 1e6)

  claim (from.up + from.horizontal(metres) / earth_radius).normalize() is some(up)
    and is_unit(up)
    and (up - from.up).length_squared() * (earth_radius * earth_radius)
      <= metres.length_squared() + 100.0

  level = from.horizontal(metres)
  prove level.dot(from.up).abs() <= 1e-7
  prove level.length_squared() <= metres.length_squared() + 0.1
  prove is_within(level, 3e6)
  tangent = level / earth_radius
  prove is_within(tangent, 0.5)
  prove tangent.dot(from.up).abs() <= 3e-14
  prove tangent.length_squared() * (earth_radius * earth_radius) <= level.length_squared() + 1.0
  chord_is_shorter_than_tangent(from.up, tangent)
  if (from.up + tangent).normalize() is some(up) {
    in_metres((up - from.up).length_squared(), tangent.length_squared(), metres.length_squared())
  }
}

proof fn in_metres(chord: F64, tangent: F64, metres: F64) {
  require 0.0 <= chord <= 20.0, 0.0 <= tangent <= 1.0, 0.0 <= metres <= 4e12
  require chord <= tangent + 2e-12, tangent * (earth_radius * earth_radius) <= metres + 2.0

  claim chord * (earth_radius * earth_radius) <= metres + 100.0
}

proof fn chord_is_shorter_than_tangent(up: Vector, tangent: Vector) {
  require is_unit(up), is_within(tangent, 0.5), tangent.dot(up).abs() <= 3e-14

  claim (up + tangent).normalize() is some(end)
    and is_unit(end)
    and (end - up).length_squared() <= tangent.length_squared() + 2e-12

  secant = (up + tangent).length()
  prove (secant * secant - 1.0 - tangent.length_squared()).abs() <= 1e-13
  prove 0.9 <= secant <= 2.0
  if (up + tangent).normalize() is some(end) {
    prove is_unit(end)
    prove (end.dot(up) * secant - 1.0).abs() <= 1e-13
    cosine_is_near_one(end.dot(up), secant, tangent.length_squared())
    prove ((end - up).length_squared() - (2.0 - 2.0 * end.dot(up))).abs() <= 1e-13
  }
}

// A chord's square is 2 - 2 cos.
proof fn cosine_is_near_one(cosine: F64, secant: F64, tangent_squared: F64) {
  require 0.0 <= tangent_squared <= 1.0, 0.9 <= secant <= 2.0, cosine.abs() <= 4.0
  require (secant * secant - 1.0 - tangent_squared).abs() <= 1e-13
  require (cosine * secant - 1.0).abs() <= 1e-13

  claim 2.0 - 2.0 * cosine <= tangent_squared + 1e-12

  prove 2.0 * secant <= 2.0 + tangent_squared + 2e-13
}
