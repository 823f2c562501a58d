// SGP4's model of air drag. The short names are those of Spacetrack Report No. 3.
import ./orbit { Orbit, earth_radius_km, j2, j3, polynomial, semi_major_axis }

pub type Drag {
  // These two are polynomials in the time since the epoch.
  shrinkage: [F64; 5],
  anomaly_gain: [F64; 6],
  node_acceleration: F64,
  eccentricity_rate: F64,
  perigee_terms: PerigeeTerms?,
}

// The terms that depend on where the satellite is in its orbit.
data PerigeeTerms { eta: F64, turn_rate: F64, turn: F64, eccentricity: F64, start_anomaly: F64 }

pub fn Drag.new(start: Orbit, b_star: F64, is_deep_space: Bool) -> Drag {
  e = start.eccentricity
  n = start.mean_motion
  a = semi_major_axis(n)
  cos_i = start.inclination.cos()
  cos2_i = cos_i * cos_i
  beta2 = 1.0 - e * e

  // The model's atmosphere begins lower down for a satellite that dips into it.
  perigee_km = (a * (1.0 - e) - 1.0) * earth_radius_km
  floor_km = (perigee_km - 78.0).clamp(20.0, 78.0)
  s = 1.0 + floor_km / earth_radius_km
  xi = 1.0 / (a - s)
  eta = a * e * xi
  eta2 = eta * eta
  psi2 = (1.0 - eta2).abs()
  density = ((120.0 - floor_km) / earth_radius_km * xi).powi(4)
  strength = b_star * density / psi2.pow(3.5)

  oblate = j2 * xi / psi2
  c1_round = a * (1.0 + 1.5 * eta2 + e * eta * (4.0 + eta2))
  c1_oblate = 0.375 * oblate * (3.0 * cos2_i - 1.0) * (8.0 + 3.0 * eta2 * (8.0 + eta2))
  c1 = strength * n * (c1_round + c1_oblate)

  c4_round = eta * (2.0 + 0.5 * eta2) + e * (0.5 + 2.0 * eta2)
  c4_steady = 3.0 * (1.0 - 3.0 * cos2_i) * (1.0 - 2.0 * e * eta + eta2 * (1.5 - 0.5 * e * eta))
  c4_turning = 0.75 * (1.0 - cos2_i) * (2.0 * eta2 - e * eta * (1.0 + eta2))
  c4_oblate = oblate / a * (c4_steady + c4_turning * (2.0 * start.perigee).cos())

  simple = Drag {
    shrinkage: [1.0, -c1, 0.0, 0.0, 0.0],
    anomaly_gain: [0.0, 0.0, 1.5 * c1, 0.0, 0.0, 0.0],
    node_acceleration: -5.25 * j2 * n * cos_i * c1 / (a * a * beta2),
    eccentricity_rate: 2.0 * n * strength * a * beta2 * (c4_round - c4_oblate),
    perigee_terms: none,
  }

  if is_deep_space or perigee_km < 220.0 { return simple }

  d2 = 4.0 * a * xi * c1 * c1
  d3 = d2 * xi * c1 * (17.0 * a + s) / 3.0
  d4 = d2 * a * (xi * c1).powi(2) * (221.0 * a + 31.0 * s) / 6.0

  // A circle has no perigee to turn.
  turning = if e > 1e-4 { b_star * density / e } else { 0.0 }
  Drag {
    ..simple,
    shrinkage: [1.0, -c1, -d2, -d3, -d4],
    anomaly_gain: [
      0.0,
      0.0,
      1.5 * c1,
      d2 + 2.0 * c1 * c1,
      0.25 * (3.0 * d3 + c1 * (12.0 * d2 + 10.0 * c1 * c1)),
      0.2 * (3.0 * d4 + 12.0 * c1 * d3 + 6.0 * d2 * d2 + 15.0 * c1 * c1 * (2.0 * d2 + c1 * c1)),
    ],
    perigee_terms: PerigeeTerms {
      eta,
      turn_rate: -2.0 * turning * xi * j3 / j2 * n * start.inclination.sin() * start.perigee.cos(),
      turn: if e > 1e-4 { -2.0 / 3.0 * turning / eta } else { 0.0 },
      eccentricity: 2.0 * strength * a * beta2 * (1.0 + 2.75 * (eta2 + e * eta) + e * eta * eta2),
      start_anomaly: start.anomaly,
    },
  }
}

// Returns the orbit after drag has worked on it for this long, or none if nothing is left of it.
pub fn Drag.apply(self, before: Orbit, start_mean_motion: F64, minutes: F64) -> Orbit? {
  // Past its zero, this polynomial would have a satellite that has burned up climb again.
  shrinkage = polynomial(minutes, @shrinkage)
  if shrinkage <= 0.0 { return none }

  var after = before
  after.mean_motion /= shrinkage.powi(3)
  after.node += @node_acceleration * minutes * minutes
  after.eccentricity -= @eccentricity_rate * minutes
  if @perigee_terms is some(terms) {
    swing = terms.thickness(before.anomaly) - terms.thickness(terms.start_anomaly)
    turn = terms.turn_rate * minutes + terms.turn * swing
    after.anomaly += turn
    after.perigee -= turn
    after.eccentricity -= terms.eccentricity * (after.anomaly.sin() - terms.start_anomaly.sin())
  }

  after.anomaly += start_mean_motion * polynomial(minutes, @anomaly_gain)
  if not (-0.001 <= after.eccentricity < 1.0) { return none }
  after.eccentricity = max(after.eccentricity, 1e-6)
  after
}

fn PerigeeTerms.thickness(self, anomaly: F64) -> F64 { (1.0 + @eta * anomaly.cos()).powi(3) }
