// The quantities and constants that the parts of the orbit model share. Inside the model, lengths
// are in Earth radii, times in minutes and angles in radians.
import vectors { Vec3 }
import extra/space { Mat3 }

// These are WGS 72's values, since element sets are fitted with them.
pub const earth_radius_km = 6378.135
pub const root_gm = 60.0 / (earth_radius_km.powi(3) / 398_600.8).sqrt()
pub const j2 = 0.001082616
pub const j3 = -0.00000253881
pub const j4 = -0.00000165597

// A position in km and a velocity in km/s.
pub data State { position: Vec3<F64>, velocity: Vec3<F64> }
pub State is vector

pub fn State.rotated(self, rotation: Mat3<F64>) -> State {
  State { position: rotation.apply(@position), velocity: rotation.apply(@velocity) }
}

// Mean elements, or how fast they change.
pub data Orbit {
  eccentricity: F64 = 0.0,
  inclination: F64 = 0.0,
  node: F64 = 0.0,
  perigee: F64 = 0.0,
  anomaly: F64 = 0.0,
  mean_motion: F64 = 0.0,
}

pub Orbit is vector

pub fn semi_major_axis(mean_motion: F64) -> F64 { (root_gm / mean_motion).pow(2.0 / 3.0) }

// Returns coefficients[0] + coefficients[1] * x + coefficients[2] * x^2, and so on.
pub fn polynomial(x: F64, coefficients: [F64]) -> F64 {
  var total = 0.0
  for coefficient in reverse coefficients { total = total * x + coefficient }
  total
}
