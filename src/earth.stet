// The Earth's rotation.
import math { tau }
import vectors { vec3 }
import extra/space
import ./orbit { State, polynomial }

pub const radians_per_minute = 4.37526908801129966e-3

// Noon on January 1, 2000.
const j2000 = Moment.from_seconds(946_728_000)

// Returns Greenwich mean sidereal time (IAU 1982) as an angle. UTC stands in for UT1, which is
// within a second of it.
pub fn rotation_at(time: Moment) -> F64 {
  centuries = (time - j2000).float_seconds() / (36_525.0 * 86_400.0)
  seconds = polynomial(centuries, [67_310.54841, 3_164_400_184.812866, 0.093104, -6.2e-6])
  seconds.floor_mod(86_400.0) * (tau / 86_400.0)
}

// Converts a state from SGP4's frame to the one that turns with the Earth.
pub fn fix_to_earth(state: State, time: Moment) -> State {
  turn_back = space.direction(-rotation_at(time))
  rotation = space.Mat3.from_axis_cos_sin(vec3(0.0, 0.0, 1.0), turn_back)
    else panic("the polar axis has a length")
  turned = state.rotated(rotation)
  spin = vec3(0.0, 0.0, radians_per_minute / 60.0)
  State { ..turned, velocity: turned.velocity - spin.cross(turned.position) }
}
