// The club's ground stations, as the operators list them in a CSV file.
import csv

pub type Name = Text where is_name(it), "can't be blank, or have control characters"
pub type Latitude = F64 where -90.0 <= it <= 90.0, "must be from -90 to 90"
pub type Longitude = F64 where -180.0 <= it <= 180.0, "must be from -180 to 180"
pub type Altitude = F64 where -1000.0 <= it <= 10_000.0, "must be from -1000 to 10000"

// The angles are degrees north and east.
pub data Station { name: Name, latitude: Latitude, longitude: Longitude, altitude_m: Altitude }
Station is csv.Csv

pub data InvalidStations { reason: Text }

fn is_name(text: Str) -> Bool {
  not text.is_blank() and not text.char_list().any(character => character.is_unsafe_to_print())
}

pub fn parse(text: Str) -> List<Station> {
  stations = csv.decode<Station>(text, ',', csv.RecordOptions { trim_cells: true }) catch e {
    fail InvalidStations { reason: "{e}" }
  }

  if stations.is_empty() { fail InvalidStations { reason: "it lists no stations" } }
  var names = Set<Text>()
  for station in stations {
    if names.has(station.name) {
      fail InvalidStations { reason: "{station.name} is listed twice" }
    }

    names.add(station.name)
  }

  stations
}
