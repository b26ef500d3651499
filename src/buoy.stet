// What the team knows of the buoy and its floe, and how well they know it.
import json { Json }
import time
import ./sphere { Latitude, Longitude }

// These ranges are far wider than nature's. They catch a wrong unit, and keep every speed finite.
type Thickness = F64 where 0.0 <= it <= 100.0, "must be from 0 to 100"
type Drag = F64 where 0.0001 <= it <= 0.1, "must be from 0.0001 to 0.1"
type Spread = F64 where 0.0 <= it <= 1.0, "must be from 0 to 1"
type PositionError = F64 where 0.0 <= it <= 500.0, "must be from 0 to 500"
type WindError = F64 where 0.0 <= it <= 50.0, "must be from 0 to 50"
type CurrentError = F64 where 0.0 <= it <= 5.0, "must be from 0 to 5"

// Each error is a standard deviation, in each horizontal direction. Those of the wind and current
// are in m/s. `floe_spread` is that of the logarithms of the thickness and of both drags.
pub data Buoy {
  time: time.Timestamp,
  lat: Latitude,
  lon: Longitude,
  ice_thickness_m: Thickness = 2.0,
  air_drag: Drag = 0.0015,
  water_drag: Drag = 0.005,
  floe_spread: Spread = 0.2,
  position_error_km: PositionError = 1.0,
  wind_error: WindError = 2.0,
  current_error: CurrentError = 0.02,
}

Buoy is Json

// A misspelled name is refused, or its default would be used unnoticed.
pub fn Buoy.parse(source: [u8]) -> Buoy { json.decode_strict<Buoy>(source) }

test "a buoy needs only its last time and position" {
  fix = `"time": "2027-08-01T06:00:00Z", "lat": 85, "lon": -170.5`
  buoy = Buoy.parse("\{{fix}}")
  expect (buoy.lat, buoy.lon, buoy.ice_thickness_m) == (85.0, -170.5, 2.0)
  expect Buoy.parse("\{{fix}, \"wind_eror\": 1}") fails json.Error { .. }
  expect Buoy.parse("\{{fix}, \"water_drag\": 0}") fails json.Error { path: "water_drag", .. }
  expect Buoy.parse("\{{fix.replace("85", "95")}}") fails json.Error { path: "lat", .. }
}
