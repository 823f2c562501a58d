// How a satellite looks from a station.
import vectors { Vec3, vec3 }
import extra/space { Mat3 }
import ./orbit { State }
import ./stations { Station }

// WGS 84's ellipsoid, which maps and GPS receivers use.
const equator_km = 6378.137
const flattening = 1.0 / 298.257223563

// A station's place on the Earth, and the rotation to its east, north and up.
pub type Horizon { site: State, to_local: Mat3<F64> }

// The elevation is geometric, in degrees above the horizon.
pub data Look { elevation: F64, is_climbing: Bool }

// Whole degrees, clockwise from north.
pub type Azimuth = Int where 0 <= it <= 359

pub fn Horizon.new(station: Station) -> Horizon {
  latitude = space.direction_from_degrees(station.latitude)
  longitude = space.direction_from_degrees(station.longitude)
  up = Vec3.of(longitude * latitude.x, latitude.y)
  east = Vec3.of(longitude.perpendicular(), 0.0)

  squash = (1.0 - flattening).powi(2)
  curvature_km = equator_km / (latitude.x.powi(2) + squash * latitude.y.powi(2)).sqrt()
  at_sea_level = vec3(up.x, up.y, up.z * squash) * curvature_km
  Horizon {
    site: State {
      position: at_sea_level + up * (station.altitude_m / 1000.0),
      velocity: Vec3.zero(),
    },
    to_local: Mat3 { x: east, y: up.cross(east), z: up }.transpose(),
  }
}

// The satellite's state has to be in the frame that turns with the Earth.
pub fn Horizon.look_at(self, satellite: State) -> Look {
  State { position, velocity } = (satellite - @site).rotated(@to_local)
  Look {
    elevation: position.z.atan2(position.xy().length()).to_degrees(),
    is_climbing: velocity.z * position.length_squared() > position.z * position.dot(velocity),
  }
}

pub fn Horizon.azimuth_of(self, satellite: State) -> Azimuth {
  position = (satellite - @site).rotated(@to_local).position
  degrees = position.x.atan2(position.y).to_degrees().round().to_int(-180, 180)
    else panic("a position is finite")
  degrees.floor_mod(360)
}
