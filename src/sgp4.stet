// SGP4, the orbit model that element sets are made for, as revised in "Revisiting Spacetrack Report
// #3" (Vallado, Crawford, Hujsak and Kelso, 2006).
import math { tau }
import vectors { vec3 }
import ./drag { Drag }
import ./orbit { Orbit, State, earth_radius_km, j2, j3, j4, polynomial, root_gm, semi_major_axis }
import ./resonance { Resonance }
import ./sun_moon { SunAndMoon }
import ./tle { ElementSet, Elements }

pub type Model {
  pub readonly epoch: Moment,
  start: Orbit,
  rates: Orbit,
  drag: Drag,
  sun_and_moon: SunAndMoon? = none,
  resonance: Resonance? = none,
  // The satellite is known to get through each perigee from the epoch up to this many minutes.
  next_perigee: F64 = 0.0,
}

pub fn Model.new(set: ElementSet) -> Model {
  start = starting_orbit(set.elements)
  is_deep_space = tau / start.mean_motion >= 225.0
  var model = Model {
    epoch: set.epoch,
    start,
    rates: secular_rates(start),
    drag: Drag(start, set.elements.drag, is_deep_space),
  }

  if is_deep_space {
    sun_and_moon = SunAndMoon(start, set.epoch)
    perigee_rate = model.rates.perigee
    model.rates += sun_and_moon.rates
    model.sun_and_moon = sun_and_moon
    model.resonance = resonance.find(start, model.rates, perigee_rate, set.epoch)
  }

  model
}

// Returns the state in the model's own frame (true equator, mean equinox). Returns none if the
// elements describe no orbit at that time, or the satellite has come down since the epoch.
pub fn Model.state_at(edit self, time: Moment) -> State? {
  minutes = (time - @epoch).float_seconds() / 60.0

  // SGP4 itself lets a satellite go through the ground at its perigee, and come out again.
  while @next_perigee <= minutes {
    mean = try @mean_at(@next_perigee)
    if state_in(mean) is none { return none }
    @next_perigee += max((tau - mean.anomaly.floor_mod(tau)) / mean.mean_motion, 1.0 / 60.0)
  }

  state_in(try @mean_at(minutes))
}

fn Model.mean_at(edit self, minutes: F64) -> Orbit? {
  var mean = @start + @rates * minutes
  if edit @resonance is some(resonant) { mean = resonant.apply(mean, minutes) }
  mean = try @drag.apply(mean, @start.mean_motion, minutes)
  if @sun_and_moon is some(bodies) { mean = try bodies.add_wobble(mean, minutes) }
  mean
}

// An element set has Kozai's mean motion, and the model needs Brouwer's.
fn starting_orbit(elements: Elements) -> Orbit {
  e = elements.eccentricity
  inclination = elements.inclination.to_radians()
  kozai = elements.revolutions_per_day * tau / 1440.0
  oblate = 0.75 * j2 * (3.0 * inclination.cos().powi(2) - 1.0) / (1.0 - e * e).pow(1.5)
  first_axis = semi_major_axis(kozai)
  axis =
    first_axis * polynomial(oblate / first_axis.powi(2), [1.0, -1.0 / 3.0, -1.0, -134.0 / 81.0])
  Orbit {
    eccentricity: e,
    inclination,
    node: elements.ascending_node.to_radians(),
    perigee: elements.argument_of_perigee.to_radians(),
    anomaly: elements.mean_anomaly.to_radians(),
    mean_motion: kozai / (1.0 + oblate / axis.powi(2)),
  }
}

// The steady change per minute, with the drift that the Earth's bulge causes.
fn secular_rates(start: Orbit) -> Orbit {
  n = start.mean_motion
  cos_i = start.inclination.cos()
  cos2_i = cos_i * cos_i
  beta2 = 1.0 - start.eccentricity.powi(2)
  p2 = (semi_major_axis(n) * beta2).powi(2)
  by_j2 = 1.5 * j2 * n / p2
  by_j2_squared = 0.5 * by_j2 * j2 / p2
  by_j4 = -0.46875 * j4 * n / (p2 * p2)

  anomaly_drift = 0.5 * by_j2 * (3.0 * cos2_i - 1.0)
    + 0.0625 * by_j2_squared * polynomial(cos2_i, [13.0, -78.0, 137.0])
  perigee = 0.5 * by_j2 * (5.0 * cos2_i - 1.0)
    + 0.0625 * by_j2_squared * polynomial(cos2_i, [7.0, -114.0, 395.0])
    + by_j4 * polynomial(cos2_i, [3.0, -36.0, 49.0])
  node_drift = 0.5 * by_j2_squared * (4.0 - 19.0 * cos2_i) + 2.0 * by_j4 * (3.0 - 7.0 * cos2_i)
  Orbit { anomaly: n + beta2.sqrt() * anomaly_drift, perigee, node: (node_drift - by_j2) * cos_i }
}

// Adds the periodic effects of the Earth's shape to mean elements, and finds the satellite.
fn state_in(mean: Orbit) -> State? {
  e = mean.eccentricity
  a = semi_major_axis(mean.mean_motion)
  sin_i = mean.inclination.sin()
  cos_i = mean.inclination.cos()
  cos2_i = cos_i * cos_i

  // The long-period terms. The floor on the divisor is for an inclination of 180 degrees.
  pear_shape = -0.5 * j3 / j2 * sin_i / (a * (1.0 - e * e))
  e_x = e * mean.perigee.cos()
  e_y = e * mean.perigee.sin() + pear_shape
  lead = 0.5 * pear_shape * e_x * (3.0 + 5.0 * cos_i) / max(1.0 + cos_i, 1.5e-12)

  (sin_e, cos_e) = solve_kepler((mean.anomaly + mean.perigee + lead).floor_mod(tau), e_x, e_y)
  e_sin = e_x * sin_e - e_y * cos_e
  beta = (1.0 - e_x * e_x - e_y * e_y).sqrt()
  p = a * beta * beta
  r = a * (1.0 - e_x * cos_e - e_y * sin_e)
  sin_u = a / r * (sin_e - e_y - e_x * e_sin / (1.0 + beta))
  cos_u = a / r * (cos_e - e_x + e_y * e_sin / (1.0 + beta))
  sin_2u = 2.0 * sin_u * cos_u
  cos_2u = 1.0 - 2.0 * sin_u * sin_u

  // The short-period terms.
  k1 = 0.5 * j2 / p
  k2 = k1 / p
  k_rate = k1 * mean.mean_motion / root_gm
  radius = r * (1.0 - 1.5 * k2 * beta * (3.0 * cos2_i - 1.0)) + 0.5 * k1 * (1.0 - cos2_i) * cos_2u
  outward_speed = a.sqrt() * e_sin / r - k_rate * (1.0 - cos2_i) * sin_2u
  forward_speed = p.sqrt() / r + k_rate * ((1.0 - cos2_i) * cos_2u + 1.5 * (3.0 * cos2_i - 1.0))
  u = sin_u.atan2(cos_u) - 0.25 * k2 * (7.0 * cos2_i - 1.0) * sin_2u
  node = mean.node + 1.5 * k2 * cos_i * sin_2u
  inclination = mean.inclination + 1.5 * k2 * cos_i * sin_i * cos_2u

  to_node = vec3(node.cos(), node.sin(), 0.0)
  to_apex = vec3(-to_node.y * inclination.cos(), to_node.x * inclination.cos(), inclination.sin())
  outward = to_node * u.cos() + to_apex * u.sin()
  forward = to_apex * u.cos() - to_node * u.sin()
  state = earth_radius_km * State {
    position: outward * radius,
    velocity: (outward * outward_speed + forward * forward_speed) * (root_gm / 60.0),
  }

  // Elements that make no ellipse have turned into NaNs by now.
  if radius >= 1.0 and state.position.is_finite() and state.velocity.is_finite() {
    state
  } else {
    none
  }
}

// Returns the sine and cosine of the eccentric anomaly plus the argument of perigee, by Newton's
// method. Its steps are limited, or it would overshoot in a long, thin orbit.
fn solve_kepler(mean_angle: F64, e_x: F64, e_y: F64) -> (F64, F64) {
  var angle = mean_angle
  for _ in 0..10 {
    sin = angle.sin()
    cos = angle.cos()
    step = (mean_angle - e_y * cos + e_x * sin - angle) / (1.0 - e_x * cos - e_y * sin)
    if step.abs() < 1e-12 { return (sin, cos) }
    angle += step.clamp(-0.95, 0.95)
  }

  (angle.sin(), angle.cos())
}
