import ./samples { Place, iss_line1, iss_line2, moment, patched, patched_at }

fn with_line1(place: Place, text: Str) -> ElementSet {
  parse("", patched(iss_line1, place, text), iss_line2)
}

fn with_line2(place: Place, text: Str) -> ElementSet {
  parse("", iss_line1, patched(iss_line2, place, text))
}

fn with_number(text: Str) -> ElementSet {
  parse("", patched(iss_line1, :catalog_number, text), patched(iss_line2, :catalog_number, text))
}

test "every field of a published set is read" {
  set = parse("ISS", iss_line1, iss_line2)
  expect set.name == "ISS" and set.satellite == 25544
  expect set.epoch == moment("2008-09-20T12:25:40.104192Z")
  expect set.elements == Elements {
    inclination: 51.6416,
    ascending_node: 247.4627,
    eccentricity: 0.0006703,
    argument_of_perigee: 130.536,
    mean_anomaly: 325.0288,
    revolutions_per_day: 15.72125391,
    drag: -0.11606e-4,
  }
}

test "a line that's cut short anywhere is refused" {
  size = each(0..69)
  expect parse("", iss_line1[..size], iss_line2) fails :malformed_line(1)
  expect parse("", iss_line1, iss_line2[..size]) fails :malformed_line(2)
}

test "changing any one digit fails the checksum" {
  column = each(2..69)
  number = each(1, 2)
  var lines: List<List<u8>> = [copy iss_line1.bytes, copy iss_line2.bytes]
  edit character = lines[number - 1][column]
  if not character.is_digit() { return }
  character = '0' + (character - '0' + u8(each(1, 5, 9))) % 10
  expect parse("", lines[0].utf8_lossy(), lines[1].utf8_lossy()) fails :bad_checksum(_)
}

test "lines that are swapped, too long or for different satellites are refused" {
  expect parse("", iss_line2, iss_line1) fails :malformed_line(1)
  expect parse("", iss_line1, "{iss_line2}0") fails :malformed_line(2)
  expect with_line2(:catalog_number, "25545") fails :different_satellites
}

test "damage that the checksum can't see is refused" {
  expect with_line2(:eccentricity, "O") fails :bad_field(:eccentricity)
  expect with_line2(:inclination, "51.6416 ") fails :bad_field(:inclination)
  expect with_line2(:blank_after_inclination, "0") fails :malformed_line(2)
  expect with_line1(:blank_after_classification, "\0") fails :malformed_line(1)
  expect with_line1(:drag, "x") fails :bad_field(:drag)
}

test "values out of range are refused" {
  expect with_line2(:inclination, "180.0000").elements.inclination == 180.0
  expect with_line2(:inclination, "180.0001") fails :bad_field(:inclination)
  expect with_line2(:mean_anomaly, "360.0001") fails :bad_field(:mean_anomaly)
  expect with_line2(:mean_motion, " 0.00000000") fails :bad_field(:mean_motion)
  expect with_line1(:ephemeris_type, "4") fails :bad_field(:ephemeris_type)
}

test "epochs run from 1957 to 2056, and stay inside their year" {
  expect with_line1(:epoch, "57001.00000000").epoch == moment("1957-01-01T00:00:00Z")
  expect with_line1(:epoch, "56366.50000000").epoch == moment("2056-12-31T12:00:00Z")
  expect with_line1(:epoch, "99365.99999999").epoch < with_line1(:epoch, "00001.00000000").epoch
  expect with_line1(:epoch, each("27366.00000000", "27000.99999999")) fails :bad_field(:epoch)
}

test "catalog numbers may be padded, or begin with a letter" {
  expect with_number(each("07530", " 7530")).satellite == 7530
  expect with_number("A0001").satellite == 100_001
  expect with_number("J2931").satellite == 182_931
  expect with_number("Z9999").satellite == 339_999
  expect with_number(each("I0001", "     ")) fails :bad_field(:catalog_number)
}

test "no character in any column causes a panic" (column: u8, character: u8) {
  text = "{Char(character % 128)}"
  _ = parse("", patched_at(iss_line1, Int(column) % 68, text), iss_line2) catch _ {}
  _ = parse("", iss_line1, patched_at(iss_line2, Int(column) % 68, text)) catch _ {}
}

// The number that a drag field stands for, written out, going by where its digits and signs are.
fn spelled_out(field: Str) -> Text? {
  shape = field.bytes.map(byte => if byte.is_digit() { u8('9') } else { byte }).utf8_lossy()
  if shape == "99999-99" { return "0.{field[..5]}e{field[5..]}" }

  is_usual =
    " +-".has(shape[0]) and shape[1..6] == "99999" and " +-".has(shape[6]) and shape[7] == '9'
  if not is_usual { return none }
  "{field[..1]}0.{field[1..6]}e{field[6..]}".replace(" ", "")
}

test "every form of drag is read as the number that it stands for, or refused" {
  set_time_limit(120s)
  digits = each("87000010", "12345699", "00001000")
  for form in 0..4.pow(8) {
    var field = ""
    for column in 0..8 {
      choice = form / 4.pow(column) % 4
      field.push(if choice == 3 { digits[column] } else { " +-"[choice] })
    }

    if spelled_out(field) is some(number) {
      expect with_line1(:drag, field).elements.drag == number.to_float()
    } else {
      expect with_line1(:drag, field) fails :bad_field(:drag)
    }
  }
}
