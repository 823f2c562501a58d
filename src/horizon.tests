fn look(latitude: F64, longitude: F64, position: Vec3<F64>, velocity: Vec3<F64>) -> Look {
  Horizon(Station { name: "A", latitude, longitude, altitude_m: 0.0 })
    .look_at(State { position, velocity })
}

fn elevation(latitude: F64, longitude: F64, position: Vec3<F64>) -> F64 {
  look(latitude, longitude, position, Vec3.zero()).elevation
}

test "a station's place matches Vallado's worked example" {
  station = Station { name: "A", latitude: 39.007, longitude: -104.883, altitude_m: 2187.0 }
  expect (Horizon(station).site.position - vec3(-1275.1219, -4797.9890, 3994.2975)).length() < 0.01
}

test "elevation is measured from the ellipsoid's tangent" {
  expect elevation(0.0, 90.0, vec3(0.0, 7000.0, 0.0)).is_near(90.0, 1e-9)
  expect elevation(0.0, -90.0, vec3(0.0, 7000.0, 0.0)).is_near(-90.0, 1e-9)
  expect elevation(0.0, 0.0, vec3(6378.137, 300.0, 400.0)).is_near(0.0, 1e-9)
  expect elevation(0.0, 0.0, vec3(6878.137, 300.0, 400.0)).is_near(45.0, 1e-9)
  expect elevation(-90.0, 0.0, vec3(500.0, 0.0, -6856.7523)).is_near(45.0, 1e-4)
  expect elevation(45.0, 0.0, vec3(1e12, 0.0, 1e12)).is_near(90.0, 1e-4)
}

test "a satellite climbs as it comes nearer to overhead" {
  position = vec3(7000.0, 0.0, 900.0)
  expect look(0.0, 0.0, position, vec3(0.0, 0.0, -7.0)).is_climbing
  expect not look(0.0, 0.0, position, vec3(0.0, 0.0, 7.0)).is_climbing
}

test "an azimuth is clockwise from north, to the nearest degree, and never 360" {
  (degrees, expected) =
    each((0.4, 0), (0.6, 1), (90.0, 90), (180.0, 180), (270.0, 270), (359.4, 359), (359.6, 0))
  (east, north) = (degrees.to_radians().sin(), degrees.to_radians().cos())
  local = Horizon(Station { name: "A", latitude: 0.0, longitude: 0.0, altitude_m: 0.0 })
  position = vec3(6400.0, 900.0 * east, 900.0 * north)
  expect local.azimuth_of(State { position, velocity: Vec3.zero() }) == expected
}
