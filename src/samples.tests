// Element sets for tests.
import time
import ./tle { ElementSet }

pub const iss_line1 = "1 25544U 98067A   08264.51782528 -.00002182  00000-0 -11606-4 0  2927"
pub const iss_line2 = "2 25544  51.6416 247.4627 0006703 130.5360 325.0288 15.72125391563537"

// Overwrites part of a line, and corrects its checksum.
pub fn patched(line: Str, column: Int, text: Str) -> Text {
  body = "{line[..column]}{text}{line[column + text.size..68]}"
  "{body}{Char(tle.checksum(body))}"
}

pub fn element_set(line1: Str, line2: Str, name: Str = "") -> ElementSet {
  tle.parse(name, line1, line2) catch e { panic("a sample is invalid: {e.message()}") }
}

pub fn moment(text: Str) -> Moment { time.parse(text) else panic("a sample time is invalid") }

// The ISS's elements, given to any satellite on any day of 2027.
pub fn dated(satellite: Int, day: Int) -> ElementSet {
  number = satellite.zero_pad(5)
  line1 = patched(patched(iss_line1, 2, number), 18, "27{day.zero_pad(3)}.00000000")
  element_set(line1, patched(iss_line2, 2, number))
}
