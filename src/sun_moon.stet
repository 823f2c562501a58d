// The pull of the Sun and the Moon, which SGP4 adds for orbits of 225 minutes or more. The short
// names are those of Spacetrack Report No. 3.
import math { pi, tau }
import ./orbit { Orbit }

// How a body seems to go round the Earth. Its angles are measured from the equator.
data Body {
  strength: F64,
  eccentricity: F64,
  inclination: F64,
  node: F64,
  perigee: F64,
  anomaly: F64,
  mean_motion: F64,
}

// What one body does to one orbit: a steady drift, and three waves that follow the body round. The
// node's part is still to be divided by the sine of the inclination, and the perigee's includes the
// node's motion.
data Pull { body: Body, drift: Orbit, waves: [Orbit; 3] }

pub type SunAndMoon { pulls: [Pull; 2], pub readonly rates: Orbit }

// Noon on December 31, 1899, which the Sun's and the Moon's angles are counted from.
const origin = Moment.from_seconds(-2_209_032_000)

pub fn SunAndMoon.new(start: Orbit, epoch: Moment) -> SunAndMoon {
  days = (epoch - origin).float_seconds() / 86_400.0
  pulls = [Pull(sun(days), start), Pull(moon(days), start)]
  var rates = pulls[0].drift + pulls[1].drift

  // An orbit within 3 degrees of the equator has no clear node to move.
  is_tilted = 5.2359877e-2 <= start.inclination <= pi - 5.2359877e-2
  rates.node = if is_tilted { rates.node / start.inclination.sin() } else { 0.0 }
  rates.perigee -= start.inclination.cos() * rates.node
  SunAndMoon { pulls, rates }
}

fn sun(days: F64) -> Body {
  Body {
    strength: 2.9864797e-6,
    eccentricity: 0.01675,
    inclination: F64.atan2(0.39785416, 0.91744867),
    node: 0.0,
    perigee: F64.atan2(-0.98088458, 0.1945905),
    anomaly: 6.2565837 + 0.017201977 * days,
    mean_motion: 1.19459e-5,
  }
}

fn moon(days: F64) -> Body {
  ecliptic_node = 4.5236020 - 9.2422029e-4 * days
  inclination = (0.91375164 - 0.03568096 * ecliptic_node.cos()).acos()
  node = (0.089683511 * ecliptic_node.sin() / inclination.sin()).asin()
  perigee_longitude = 5.8351514 + 0.0019443680 * days
  between_nodes = F64.atan2(
    0.39785416 * ecliptic_node.sin() / inclination.sin(),
    node.cos() * ecliptic_node.cos() + 0.91744867 * node.sin() * ecliptic_node.sin(),
  )
  Body {
    strength: 4.7968065e-7,
    eccentricity: 0.05490,
    inclination,
    node,
    perigee: perigee_longitude + between_nodes - ecliptic_node,
    anomaly: 4.7199672 + 0.22997150 * days - perigee_longitude,
    mean_motion: 1.5835218e-4,
  }
}

// Returns the direction at this angle round the body's orbit, as its parts along the satellite's
// node, across that node, and out of the satellite's plane.
fn Body.direction(self, angle: F64, start: Orbit) -> (F64, F64, F64) {
  turn = start.node - @node
  level = angle.sin() * @inclination.cos()
  up = angle.sin() * @inclination.sin()
  across = level * turn.cos() - angle.cos() * turn.sin()
  (
    angle.cos() * turn.cos() + level * turn.sin(),
    across * start.inclination.cos() + up * start.inclination.sin(),
    up * start.inclination.cos() - across * start.inclination.sin(),
  )
}

fn Pull.new(body: Body, start: Orbit) -> Pull {
  (a1, a2, a5) = body.direction(body.perigee, start)
  (a3, a4, a6) = body.direction(body.perigee + pi / 2.0, start)
  sin = start.perigee.sin()
  cos = start.perigee.cos()
  (x1, x2, x3, x4) =
    (a1 * cos + a2 * sin, a3 * cos + a4 * sin, a2 * cos - a1 * sin, a4 * cos - a3 * sin)
  (x5, x6, x7, x8) = (a5 * sin, a6 * sin, a5 * cos, a6 * cos)

  e2 = start.eccentricity.powi(2)
  z31 = 12.0 * x1 * x1 - 3.0 * x3 * x3
  z32 = 24.0 * x1 * x2 - 6.0 * x3 * x4
  z33 = 12.0 * x2 * x2 - 3.0 * x4 * x4
  z1 = 6.0 * (a1 * a1 + a2 * a2) + (1.0 + e2) * z31
  z2 = 12.0 * (a1 * a3 + a2 * a4) + (1.0 + e2) * z32
  z3 = 6.0 * (a3 * a3 + a4 * a4) + (1.0 + e2) * z33
  z11 = -6.0 * a1 * a5 - e2 * (24.0 * x1 * x7 + 6.0 * x3 * x5)
  z12 = -6.0 * (a1 * a6 + a3 * a5) - e2 * (24.0 * (x2 * x7 + x1 * x8) + 6.0 * (x3 * x6 + x4 * x5))
  z13 = -6.0 * a3 * a6 - e2 * (24.0 * x2 * x8 + 6.0 * x4 * x6)
  z21 = 6.0 * a2 * a5 + e2 * (24.0 * x1 * x5 - 6.0 * x3 * x7)
  z22 = 6.0 * (a4 * a5 + a2 * a6) + e2 * (24.0 * (x2 * x5 + x1 * x6) - 6.0 * (x4 * x7 + x3 * x8))
  z23 = 6.0 * a4 * a6 + e2 * (24.0 * x2 * x6 - 6.0 * x4 * x8)

  s3 = body.strength / start.mean_motion
  s2 = -0.5 * s3 / (1.0 - e2).sqrt()
  s4 = s3 * (1.0 - e2).sqrt()
  s1 = -15.0 * start.eccentricity * s4

  drift = body.mean_motion * Orbit {
    eccentricity: s1 * (x1 * x3 + x2 * x4),
    inclination: s2 * (z11 + z13),
    node: -s2 * (z21 + z23),
    perigee: s4 * (z31 + z33 - 6.0),
    anomaly: -s3 * (z1 + z3 - 14.0 - 6.0 * e2),
  }

  first_wave = 2.0 * Orbit {
    eccentricity: s1 * (x2 * x3 + x1 * x4),
    inclination: s2 * z12,
    node: -s2 * z22,
    perigee: s4 * z32,
    anomaly: -s3 * z2,
  }

  second_wave = 2.0 * Orbit {
    eccentricity: s1 * (x2 * x4 - x1 * x3),
    inclination: s2 * (z13 - z11),
    node: -s2 * (z23 - z21),
    perigee: s4 * (z33 - z31),
    anomaly: -s3 * (z3 - z1),
  }

  third_wave = body.eccentricity * Orbit { perigee: -18.0 * s4, anomaly: s3 * (42.0 + 18.0 * e2) }
  Pull { body, drift, waves: [first_wave, second_wave, third_wave] }
}

fn Pull.wobble(self, minutes: F64) -> Orbit {
  anomaly = @body.anomaly + @body.mean_motion * minutes
  angle = anomaly + 2.0 * @body.eccentricity * anomaly.sin()
  sin = angle.sin()
  @waves[0] * (0.5 * sin * sin - 0.25) - @waves[1] * (0.5 * sin * angle.cos()) + @waves[2] * sin
}

// Returns the orbit with the waves added, or none if it's no longer an ellipse.
pub fn SunAndMoon.add_wobble(self, mean: Orbit, minutes: F64) -> Orbit? {
  wobble = @pulls[0].wobble(minutes) + @pulls[1].wobble(minutes)
  var after = mean + wobble
  sin_i = after.inclination.sin()
  cos_i = after.inclination.cos()
  if after.inclination >= 0.2 {
    after.node = mean.node + wobble.node / sin_i
    after.perigee -= cos_i * wobble.node / sin_i
  } else {
    // Lyddane's form, which doesn't divide by a sine that may be 0.
    node = mean.node.floor_mod(tau)
    turn = wobble.node.atan2(sin_i + wobble.inclination * cos_i)
    after.node = node + turn
    after.perigee -= cos_i * turn + wobble.inclination * node * sin_i
  }

  if after.inclination < 0.0 {
    after.inclination = -after.inclination
    after.node += pi
    after.perigee -= pi
  }

  if 0.0 <= after.eccentricity < 1.0 { after } else { none }
}
