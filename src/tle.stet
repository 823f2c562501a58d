// One two-line element set (TLE). `parse` is the only way to make an ElementSet, so no other module
// can get hold of one that's incomplete or fails a checksum.
import time

const line_size = 69

// A satellite's catalog number. The largest is the one that's written Z9999.
pub type CatalogNumber = Int where 0 <= it <= 339_999

// The mean elements, in the format's own units. Angles are in degrees.
pub data Elements {
  inclination: F64,
  ascending_node: F64,
  eccentricity: F64,
  argument_of_perigee: F64,
  mean_anomaly: F64,
  revolutions_per_day: F64,
  drag: F64,  // B*, per Earth radius
}

pub type ElementSet {
  pub readonly name: Text,  // This is empty if the set had no title line.
  pub readonly line1: Text,
  pub readonly line2: Text,
  pub readonly satellite: CatalogNumber,
  pub readonly epoch: Moment,
  pub readonly elements: Elements,
}
  // Both lines are there in full, pass their checksums, and are about the same satellite.
  claim is_intact(@line1.bytes, '1') and is_intact(@line2.bytes, '2')
  claim @line1.bytes[2..7] == @line2.bytes[2..7]

// What the operators know a satellite by.
pub data Satellite { number: CatalogNumber, name: Text }

pub fn Satellite.new(set: ElementSet) -> Satellite {
  Satellite { number: set.satellite, name: set.name }
}

pub type Defect =
  | missing_line(Int)
  | malformed_line(Int)
  | bad_checksum(Int)
  | different_satellites
  | mangled
  | bad_field(Field)

pub type Field =
  | catalog_number
  | epoch
  | drag
  | ephemeris_type
  | inclination
  | ascending_node
  | eccentricity
  | argument_of_perigee
  | mean_anomaly
  | mean_motion

pub fn Defect.message(self) -> Text {
  match self {
    :missing_line(number) => "line {number} is missing"
    :malformed_line(number) => "line {number} is cut short or malformed"
    :bad_checksum(number) => "line {number} fails its checksum"
    :different_satellites => "its lines are for different satellites"
    :mangled => "it's indented, quoted or otherwise not in the plain two-line format"
    :bad_field(field) => "its {field.name.replace("_", " ")} isn't valid"
  }
}

// The last of a line's 69 characters is the sum of its other digits, modulo 10. A minus counts
// as 1.
spec fn is_intact(line: [u8], number: u8) -> Bool {
  line.size == 69 and line[0] == number and Int(line[68]) - 48 == line[..68].sum(weight) % 10
}

spec fn weight(character: u8) -> Int {
  if 48 <= character <= 57 { Int(character) - 48 } else if character == 45 { 1 } else { 0 }
}

pub fn parse(name: Str, line1: Str, line2: Str) -> ElementSet {
  claim if succeeds { result.line1 == line1 and result.line2 == line2 }

  first = line1.bytes
  second = line2.bytes
  check_line(first, 1, [1, 8, 17, 32, 43, 52, 61, 63])
  check_line(second, 2, [1, 7, 16, 25, 33, 42, 51])
  if first[2..7] != second[2..7] { fail Defect.different_satellites }

  // Types above 3 were fitted to other models than SGP4, and would give wrong positions here.
  if first[62] is not (' ' | '0'..='3') { fail Defect.bad_field(:ephemeris_type) }

  satellite = parse_catalog_number(first[2..7]) else fail Defect.bad_field(:catalog_number)
  epoch = parse_epoch(first[18..20], first[20..32]) else fail Defect.bad_field(:epoch)
  eccentricity = second[26..33].parse_digits(10) else fail Defect.bad_field(:eccentricity)
  mean_motion = parse_fixed(second[52..63], 8) else fail Defect.bad_field(:mean_motion)
  if mean_motion == 0 { fail Defect.bad_field(:mean_motion) }

  elements = Elements {
    inclination: parse_angle(second[8..16], 180, :inclination),
    ascending_node: parse_angle(second[17..25], 360, :ascending_node),
    eccentricity: F64.from_decimal(eccentricity, -7),
    argument_of_perigee: parse_angle(second[34..42], 360, :argument_of_perigee),
    mean_anomaly: parse_angle(second[43..51], 360, :mean_anomaly),
    revolutions_per_day: F64.from_decimal(mean_motion, -8),
    drag: parse_exponential(first[53..61]) else fail Defect.bad_field(:drag),
  }

  ElementSet { name, line1, line2, satellite, epoch, elements }
}

fn check_line(line: [u8], number: u8, blank_columns: [Int]) {
  require 1 <= number <= 2
  claim if succeeds { is_intact(line, '0' + number) }

  is_laid_out = line.size == line_size
    and line[0] == '0' + number
    and line.all(character => character is ' '..='~')
    and blank_columns.all(column => line[column] == ' ')
  if not is_laid_out { fail Defect.malformed_line(number) }
  if line[line_size - 1] != checksum(line[..line_size - 1]) { fail Defect.bad_checksum(number) }
}

// Returns the digit that has to follow these characters.
pub fn checksum(characters: [u8]) -> u8 {
  claim Int(result) - 48 == characters.sum(weight) % 10

  var total = 0
  for character in characters {
    if character.is_digit() { total += character - '0' } else if character == '-' { total += 1 }
  }

  '0' + u8(total % 10)
}

// Reads a number as the program prints it, or as an element set has it.
pub fn read_catalog_number(text: Str) -> CatalogNumber? {
  if text.size == 5 { return parse_catalog_number(text.bytes) }
  CatalogNumber.of(try text.parse_digits(10))
}

// From 100,000 up, a letter other than I or O stands for the first two digits ("Alpha-5").
fn parse_catalog_number(field: [u8]) -> CatalogNumber? {
  if "ABCDEFGHJKLMNPQRSTUVWXYZ".find(field[0]) is some(letter) {
    return CatalogNumber.of((10 + letter) * 10_000 + try field[1..].parse_digits(10))
  }

  CatalogNumber.of(try field.trim_start().parse_digits(10))
}

// The years run from 1957 to 2056, and day 1.0 is the start of January 1.
fn parse_epoch(year_field: [u8], day_field: [u8]) -> Moment? {
  short_year = try year_field.parse_digits(10)
  year = short_year + if short_year < 57 { 2000 } else { 1900 }
  new_year = try time.Date.of(year, 1, 1)

  // The field's last place is a hundred-millionth of a day, which is exactly 864 microseconds.
  epoch = new_year.start_of_day() - 24h + 864us * try parse_fixed(day_field, 8)
  if time.date(epoch).year == year { epoch } else { none }
}

fn parse_angle(text: [u8], max_degrees: Int, field: Field) -> F64 {
  units = parse_fixed(text, 4) else fail Defect.bad_field(field)
  if units > max_degrees * 10_000 { fail Defect.bad_field(field) }
  F64.from_decimal(units, -4)
}

// Reads a number such as " 51.6416" in units of its last place.
fn parse_fixed(field: [u8], places: Int) -> Int? {
  (whole, some(fraction)) = field.trim_start().cut('.') else return none
  if fraction.size != places { return none }
  concat([whole, fraction]).parse_digits(10)
}

// Reads a number such as "-11606-4", which stands for -0.11606e-4. A positive one may give up its
// sign's column to a second digit of a negative exponent, as in "87000-10".
fn parse_exponential(field: [u8]) -> F64? {
  if field[5] == '-' {
    return F64.from_decimal(try field[..5].parse_digits(10), -5 - try field[6..].parse_digits(10))
  }

  digits = try parse_sign(field[0]) * try field[1..6].parse_digits(10)
  exponent = try parse_sign(field[6]) * try field[7..].parse_digits(10)
  F64.from_decimal(digits, exponent - 5)
}

table parse_sign(character: u8) -> Int? {
  ' ' or '+' => 1
  '-'        => -1
  else       => none
}
