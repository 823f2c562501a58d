// Element sets for tests.
import time
import ./earth
import ./horizon { Horizon, Look }
import ./passes { Pass, Span }
import ./sgp4 { Model }
import ./stations { Station }
import ./tle { ElementSet }

pub const iss_line1 = "1 25544U 98067A   08264.51782528 -.00002182  00000-0 -11606-4 0  2927"
pub const iss_line2 = "2 25544  51.6416 247.4627 0006703 130.5360 325.0288 15.72125391563537"

pub const example_older: Str = embed "../examples/older.tle"
pub const example_newer: Str = embed "../examples/newer.tle"

// These follow newer.tle's DEMOSAT by about 16 and 31 minutes.
pub const beta = """
  BETA
  1 99002U 27001A   27007.00000000  .00000000  00000+0  00000+0 0  9994
  2 99002 101.9900  20.0000 0012000 100.0000  38.5000 12.53690000100001

  """

pub const gamma = """
  GAMMA
  1 99003U 27001A   27007.00000000  .00000000  00000+0  00000+0 0  9995
  2 99003 101.9900  20.0000 0012000 100.0000 348.5000 12.53690000100006

  """

// This takes 32 hours for a turn, so its passes last almost two days.
pub const slow = """
  SLOW
  1 99004U 27001A   27007.00000000  .00000000  00000+0  00000+0 0  9996
  2 99004   0.1000   0.0000 0001000   0.0000 207.0000  0.75000000100008

  """

pub type Lines = first | second | both

// Where each part of a set begins. Columns count from 0.
pub table Place              | lines: Lines | column: Int {
  catalog_number             | :both        | 2
  blank_after_classification | :first       | 8
  epoch                      | :first       | 18
  epoch_last_digits          | :first       | 27
  drag                       | :first       | 53
  ephemeris_type             | :first       | 62
  inclination                | :second      | 8
  blank_after_inclination    | :second      | 16
  ascending_node             | :second      | 17
  eccentricity               | :second      | 26
  mean_anomaly               | :second      | 43
  mean_motion                | :second      | 52
}

// Overwrites a line from this place on, for as long as the text is, and corrects its checksum.
pub fn patched(line: Str, place: Place, text: Str) -> Text { patched_at(line, place.column, text) }

pub fn patched_at(line: Str, column: Int, text: Str) -> Text {
  body = "{line[..column]}{text}{line[column + text.size..68]}"
  "{body}{Char(tle.checksum(body))}"
}

// The same as `patched`, for a whole set with its title.
pub fn edited(set: Str, place: Place, text: Str) -> Text {
  [title, line1, line2] = set.lines() else panic("a sample has three lines")
  first: Text = if place.lines is :second { line1 } else { patched(line1, place, text) }
  second: Text = if place.lines is :first { line2 } else { patched(line2, place, text) }
  "{title}\n{first}\n{second}\n"
}

pub fn element_set(line1: Str, line2: Str, name: Str = "") -> ElementSet {
  tle.parse(name, line1, line2) catch e { panic("a sample is invalid: {e.message()}") }
}

pub fn moment(text: Str) -> Moment { time.parse(text) else panic("a sample time is invalid") }

// The ISS's elements, given to any satellite on any day of 2027.
pub fn dated(satellite: Int, day: Int) -> ElementSet {
  number = satellite.zero_pad(5)
  line1 =
    patched(patched(iss_line1, :catalog_number, number), :epoch, "27{day.zero_pad(3)}.00000000")
  element_set(line1, patched(iss_line2, :catalog_number, number))
}

// Test cases from "Revisiting Spacetrack Report #3", whose positions are published.
pub table Published | line1: Str | line2: Str {
  eccentric         | "1 00005U 58002B   00179.78495062  .00000023  00000-0  28098-4 0  4753" | "2 00005  34.2682 348.7242 1859667 331.7664  19.3264 10.82419157413667"
  low               | "1 06251U 62025E   06176.82412014  .00008885  00000-0  12808-3 0  3985" | "2 06251  58.0579  54.0425 0030035 139.1568 221.1854 15.56387291  6774"
  decaying          | "1 88888U          80275.98708465  .00073094  13844-3  66816-4 0    87" | "2 88888  72.8435 115.9689 0086731  52.6988 110.5714 16.05824518  1058"
  transfer          | "1 11801U          80230.29629788  .01431103  00000-0  14311-1      13" | "2 11801  46.7916 230.4354 7318036  47.4722  10.4117  2.28537848    13"
  molniya           | "1 08195U 75081A   06176.33215444  .00000099  00000-0  11873-3 0   813" | "2 08195  64.1586 279.0717 6877146 264.7651  20.2257  2.00491383225656"
  thin_molniya      | "1 09880U 77021A   06176.56157475  .00000421  00000-0  10000-3 0  9814" | "2 09880  64.5968 349.3786 7069051 270.0229  16.3320  2.00813614112380"
  geostationary     | "1 28626U 05008A   06176.46683397 -.00000205  00000-0  10000-3 0  2190" | "2 28626   0.0019 286.9433 0000335  13.7918  55.6504  1.00270176  4891"
}

pub fn Published.set(self) -> ElementSet { element_set(@line1, @line2) }

// A pass with these times, which peaks halfway at 45 degrees. They have to be 2 s or more apart.
pub fn pass(rise: Int, set: Int) -> Pass {
  sky = passes.find(Span { from: rise, to: set }, time => Look {
    elevation: 180.0 * F64((time - rise) * (set - time)) / F64(set - rise).powi(2),
    is_climbing: 2 * time < rise + set,
  })

  sky.passes[0]
}

// A made-up satellite in a 115-minute polar orbit, with no drag. Every set for it has the same
// elements, so its epoch says how late it runs.
pub fn oscar(epoch: Moment, number: Int = 7530) -> ElementSet {
  date = time.date(epoch)
  fraction = (epoch - date.start_of_day()) / 864us
  stamp = "{(date.year % 100).zero_pad(2)}{date.day_of_year().zero_pad(3)}.{fraction.zero_pad(8)}"
  line1 = "1 07530U 74089B   27007.00000000  .00000000  00000+0  00000+0 0  9990"
  line2 = "2 07530 101.9900  20.0000 0012000 100.0000 260.0000 12.53690000100000"
  digits = number.zero_pad(5)
  element_set(
    patched(patched(line1, :catalog_number, digits), :epoch, stamp),
    patched(line2, :catalog_number, digits),
    "OSCAR",
  )
}

// A 12-hour orbit whose perigee is underground if the eccentricity is over about 0.7604, so that
// the satellite comes down at the end of this turn. The anomaly is in whole degrees.
pub fn plunging(epoch: Moment, eccentricity: Str, anomaly: Int) -> ElementSet {
  set = oscar(epoch)
  angles = "270.0000 {anomaly.zero_pad(3)}.0000"
  element_set(
    set.line1,
    patched(set.line2, :inclination, " 63.4000 170.0000 {eccentricity} {angles}  2.00600000"),
  )
}

// A satellite that's drifting along the geostationary belt, and so is in view for weeks on end.
pub fn drifting(epoch: Moment, anomaly: Int, motion: Str = " 0.99000000") -> ElementSet {
  set = oscar(epoch)
  angles = "000.0000 {anomaly.zero_pad(3)}.0000"
  element_set(
    set.line1,
    patched(set.line2, :inclination, "  0.0500   0.0000 0001000 {angles} {motion}"),
  )
}

pub fn elevation(edit model: Model, local: Horizon, second: Int) -> F64 {
  time = Moment.from_seconds(second)
  state = model.state_at(time) else panic("there's no orbit")
  local.look_at(earth.fix_to_earth(state, time)).elevation
}

pub const club: List<Station> = [
  Station { name: "Hilltop", latitude: 51.5, longitude: -0.1, altitude_m: 35.0 },
  Station { name: "Harbor", latitude: -33.9, longitude: 151.2, altitude_m: 5.0 },
]
