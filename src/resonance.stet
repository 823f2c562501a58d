// A satellite that goes round once or twice a day passes over the same bumps in the Earth's gravity
// again and again, so their effect builds up. SGP4 integrates it in steps from the epoch. The short
// names are those of Spacetrack Report No. 3.
import ./earth
import ./orbit { Orbit, polynomial, semi_major_axis }

const step_minutes = 720.0

// One bump. It speeds the satellite up by
// strength * sin(perigees * perigee + longitudes * longitude - phase).
data Term { strength: F64, perigees: F64, longitudes: F64, phase: F64 }

// The integrated quantities at one time. The longitude is measured against the turning Earth.
data Point { minutes: F64, longitude: F64, mean_motion: F64 }

type Kind = daily | twice_daily

pub type Resonance {
  kind: Kind,
  terms: List<Term>,
  start_rotation: F64,
  start_perigee: F64,
  perigee_rate: F64,
  longitude_drift: F64,
  start: Point,
  // The latest step. Going on from it gives the same answer as starting again, only sooner.
  reached: Point,
}

// Returns none if the orbit isn't resonant. `perigee_rate` leaves out the Sun and the Moon, and
// `rates` includes them.
pub fn find(start: Orbit, rates: Orbit, perigee_rate: F64, epoch: Moment) -> Resonance? {
  kind: Kind = if 0.0034906585 < start.mean_motion < 0.0052359877 {
    :daily
  } else if 8.26e-3 <= start.mean_motion <= 9.24e-3 and start.eccentricity >= 0.5 {
    :twice_daily
  } else {
    return none
  }

  start_rotation = earth.rotation_at(epoch)
  longitude = start.anomaly + kind.offset(start, start_rotation)
  point = Point { minutes: 0.0, longitude, mean_motion: start.mean_motion }
  Resonance {
    kind,
    terms: match kind {
      :daily => daily_terms(start)
      :twice_daily => twice_daily_terms(start)
    },
    start_rotation,
    start_perigee: start.perigee,
    perigee_rate,
    longitude_drift: rates.anomaly
      + kind.offset(rates, earth.radians_per_minute)
      - start.mean_motion,
    start: point,
    reached: point,
  }
}

// How far the longitude is ahead of the mean anomaly.
fn Kind.offset(self, mean: Orbit, rotation: F64) -> F64 {
  match self {
    :daily => mean.node + mean.perigee - rotation
    :twice_daily => 2.0 * (mean.node - rotation)
  }
}

// Returns the orbit with the anomaly and the mean motion that the resonance has led to.
pub fn Resonance.apply(edit self, mean: Orbit, minutes: F64) -> Orbit {
  if minutes * @reached.minutes <= 0.0 or minutes.abs() < @reached.minutes.abs() {
    @reached = @start
  }

  while (minutes - @reached.minutes).abs() >= step_minutes {
    @reached = @advance(step_minutes.copysign(minutes))
  }

  point = @advance(minutes - @reached.minutes)
  rotation = @start_rotation + earth.radians_per_minute * minutes
  anomaly = point.longitude - @kind.offset(mean, rotation)
  Orbit { ..mean, anomaly, mean_motion: point.mean_motion }
}

fn Resonance.advance(self, minutes: F64) -> Point {
  perigee = @start_perigee + @perigee_rate * @reached.minutes
  speed = @reached.mean_motion + @longitude_drift
  var acceleration = 0.0, jerk = 0.0
  for term in @terms {
    angle = term.perigees * perigee + term.longitudes * @reached.longitude - term.phase
    acceleration += term.strength * angle.sin()
    jerk += term.strength * angle.cos() * term.longitudes * speed
  }

  Point {
    minutes: @reached.minutes + minutes,
    longitude: polynomial(minutes, [@reached.longitude, speed, acceleration / 2.0]),
    mean_motion: polynomial(minutes, [@reached.mean_motion, acceleration, jerk / 2.0]),
  }
}

fn Term.new(strength: F64, perigees: F64, longitudes: F64, phase: F64) -> Term {
  Term { strength, perigees, longitudes, phase }
}

// The scale of the terms of one degree, which weaken with height.
fn scale(start: Orbit, degree: Int) -> F64 {
  3.0 * start.mean_motion.powi(2) / semi_major_axis(start.mean_motion).powi(degree)
}

fn daily_terms(start: Orbit) -> List<Term> {
  e2 = start.eccentricity.powi(2)
  sin = start.inclination.sin()
  cos = start.inclination.cos()
  f220 = 0.75 * (1.0 + cos).powi(2)
  f311 = 0.9375 * sin * sin * (1.0 + 3.0 * cos) - 0.75 * (1.0 + cos)
  f330 = 1.875 * (1.0 + cos).powi(3)
  g200 = polynomial(e2, [1.0, -2.5, 0.8125])
  g300 = polynomial(e2, [1.0, -6.0, 6.60937])
  g310 = 1.0 + 2.0 * e2
  [
    Term(scale(start, 3) * 2.1460748e-6 * f311 * g310, 0.0, 1.0, 0.13130908),
    Term(2.0 * scale(start, 2) * 1.7891679e-6 * f220 * g200, 0.0, 2.0, 2.0 * 2.8843198),
    Term(3.0 * scale(start, 3) * 2.2123015e-7 * f330 * g300, 0.0, 3.0, 3.0 * 0.37448087),
  ]
}

fn twice_daily_terms(start: Orbit) -> List<Term> {
  // Each of these is fitted by one cubic for rounder orbits, and by another for thinner ones.
  e = start.eccentricity
  g201 = -0.306 - (e - 0.64) * 0.440
  g211 = cubic(e, e <= 0.65, [3.616, -13.247, 16.29, 0.0], [-72.099, 331.819, -508.738, 266.724])
  g310 = cubic(
    e,
    e <= 0.65,
    [-19.302, 117.39, -228.419, 156.591],
    [-346.844, 1582.851, -2415.925, 1246.113],
  )
  g322 = cubic(
    e,
    e <= 0.65,
    [-18.9068, 109.7927, -214.6334, 146.5816],
    [-342.585, 1554.908, -2366.899, 1215.972],
  )
  g410 = cubic(
    e,
    e <= 0.65,
    [-41.122, 242.694, -471.094, 313.953],
    [-1052.797, 4758.686, -7193.992, 3651.957],
  )
  g422 = cubic(
    e,
    e <= 0.65,
    [-146.407, 841.88, -1629.014, 1083.435],
    [-3581.69, 16178.11, -24462.77, 12422.52],
  )
  g520 = if e > 0.715 {
    polynomial(e, [-5149.66, 29936.92, -54087.36, 31324.56])
  } else {
    cubic(
      e,
      e <= 0.65,
      [-532.114, 3017.977, -5740.032, 3708.276],
      [1464.74, -4664.75, 3763.64, 0.0],
    )
  }

  g521 = cubic(
    e,
    e < 0.7,
    [-822.71072, 4568.6173, -8491.4146, 5337.524],
    [-51752.104, 218913.95, -309468.16, 146349.42],
  )
  g532 = cubic(
    e,
    e < 0.7,
    [-853.666, 4690.25, -8624.77, 5341.4],
    [-40023.88, 170470.89, -242699.48, 115605.82],
  )
  g533 = cubic(
    e,
    e < 0.7,
    [-919.2277, 4988.61, -9064.77, 5542.21],
    [-37995.78, 161616.52, -229838.2, 109377.94],
  )

  sin = start.inclination.sin()
  cos = start.inclination.cos()
  f220 = 0.75 * (1.0 + cos).powi(2)
  f221 = 1.5 * sin * sin
  f321 = 1.875 * sin * polynomial(cos, [1.0, -2.0, -3.0])
  f322 = -1.875 * sin * polynomial(cos, [1.0, 2.0, -3.0])
  f441 = 35.0 * sin * sin * f220
  f442 = 39.375 * sin.powi(4)
  f522 = 9.84375 * sin.powi(3) * polynomial(cos, [1.0, -2.0, -5.0])
    + 9.84375 * 0.33333333 * sin * polynomial(cos, [-2.0, 4.0, 6.0])
  f523 = 4.92187512 * sin.powi(3) * polynomial(cos, [-2.0, -4.0, 10.0])
    + 6.56250012 * sin * polynomial(cos, [1.0, 2.0, -3.0])
  f542 = 29.53125 * sin * polynomial(cos, [2.0, -8.0, -12.0, 8.0, 10.0])
  f543 = 29.53125 * sin * polynomial(cos, [-2.0, -8.0, 12.0, 8.0, -10.0])

  d22 = scale(start, 2) * 1.7891679e-6
  d32 = scale(start, 3) * 3.7393792e-7
  d44 = 2.0 * scale(start, 4) * 7.3636953e-9
  d52 = scale(start, 5) * 1.1428639e-7
  d54 = 2.0 * scale(start, 5) * 2.1765803e-9
  [
    Term(d22 * f220 * g201, 2.0, 1.0, 5.7686396),
    Term(d22 * f221 * g211, 0.0, 1.0, 5.7686396),
    Term(d32 * f321 * g310, 1.0, 1.0, 0.95240898),
    Term(d32 * f322 * g322, -1.0, 1.0, 0.95240898),
    Term(d44 * f441 * g410, 2.0, 2.0, 1.8014998),
    Term(d44 * f442 * g422, 0.0, 2.0, 1.8014998),
    Term(d52 * f522 * g520, 1.0, 1.0, 1.0508330),
    Term(d52 * f523 * g532, -1.0, 1.0, 1.0508330),
    Term(d54 * f542 * g521, 1.0, 2.0, 4.4108898),
    Term(d54 * f543 * g533, -1.0, 2.0, 4.4108898),
  ]
}

fn cubic(e: F64, is_rounder: Bool, rounder: [F64; 4], thinner: [F64; 4]) -> F64 {
  polynomial(e, if is_rounder { rounder } else { thinner })
}
