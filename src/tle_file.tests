import ./samples { Published, example_newer, example_older, iss_line1, iss_line2, patched }

fn read(text: Str) -> Contents {
  var parser = Parser.new()
  for line in text.split('\n') { parser.add_line(line) }
  parser.finish()
}

fn names(text: Str) -> List<Text> { read(text).sets.map(set => set.name) }

const iss = "{iss_line1}\n{iss_line2}\n"

test "a set may have a title, in either style" {
  expect names("ISS (ZARYA)   \n{iss}{iss}0 ISS\n{iss}1KUNS-PF\n{iss}")
    == ["ISS (ZARYA)", "", "ISS", "1KUNS-PF"]
}

test "prose, blank lines and carriage returns are passed over" {
  contents = read("Orbital elements\r\n\r\nISS\r\n{iss_line1} \r\r\n\n{iss_line2}\r\n/EX\r\n")
  expect contents.sets.map(set => set.name) == ["ISS"] and contents.rejections.is_empty()
}

test "the program's own report and log aren't taken for mangled sets" {
  line = each(
    "added: A (07530) at B: rise 2027-01-07T16:20:59Z, peak 60.1° 2027-01-07T16:31:53Z, set 2027-01-07T16:42:48Z",
    "info: superseded satellite=07530 epoch=2027-01-07T00:01:40.000224Z by=2027-01-07T01:00:00.000288Z",
  )

  expect read(line) == Contents {}
}

test "a title can't carry control characters" {
  expect not names("A\u{1b}[2JB\n{iss}")[0].contains("\u{1b}")
}

test "a set that's missing a line is rejected, and its neighbors are kept" {
  contents = read("A\n{iss_line1}\nB\n{iss}C\n{iss_line2}\n{iss}{iss_line1}")
  expect contents.sets.map(set => set.name) == ["B", ""]
  expect contents.rejections == [
    Rejection { line_number: 2, defect: :missing_line(2) },
    Rejection { line_number: 7, defect: :missing_line(1) },
    Rejection { line_number: 10, defect: :missing_line(2) },
  ]
}

test "the halves of two sets don't make one" {
  expect names("A\n{iss_line1}\nB\n{iss_line2}\n").is_empty()
  expect read("{iss_line1}\n{patched(iss_line2, :catalog_number, "07530")}\n").rejections
    == [Rejection { line_number: 1, defect: :different_satellites }]
}

// What mail, web pages and other systems do to a text.
table Mangling    | from: Str | to: Str {
  indented        | "\n"      | "\n  "
  tabbed          | "\n"      | "\n\t"
  quoted          | "\n"      | "\n> "
  marked          | "\n"      | "\n\u{feff}"
  joined          | "\n"      | " "
  returns_only    | "\n"      | "\r"
  no_break_spaces | " "       | "\u{a0}"
  html_spaces     | " "       | "&nbsp;"
  tabs_for_spaces | " "       | "\t"
}

test "however a set was mangled, it's used or rejected, and doesn't name the next one" (
  sample: Published,
  manglings: List<Mangling>,
  is_utf16: Bool,
) {
  var text = "\nA\n{sample.line1}\n{sample.line2}"
  for mangling in manglings { text = text.replace(mangling.from, mangling.to) }
  if is_utf16 {
    text = text.char_list().map(character => "{character}\0").join("")
  }

  contents = read("{text}\n{iss}")
  expect contents.sets.size == 2 or not contents.rejections.is_empty()
  expect contents.sets.last()?.name == ""
}

test "a half-copied file gives only the sets that have fully arrived" {
  whole = "A\n{iss}B\n{iss}"
  size = each(0..=284)
  expected: List<Text> = if size >= 283 { ["A", "B"] } else if size >= 141 { ["A"] } else { [] }
  expect names(whole[..size]) == expected
}

// The next two tests mark the limit that NOTES.md gives for rule 2. They aren't what anyone wants.
fn overwritten(older: Str, newer: Str, size: Int) -> Text { "{newer[..size]}{older[size..]}" }

test "an abandoned overwrite is taken for a set wherever both checksums hold" {
  size = each(0..example_newer.size)
  text = overwritten(example_older, example_newer, size)
  if text == example_older or text == example_newer { return }
  expect read(text).sets.size == if 77 <= size <= 96 { 1 } else { 0 }  // Line 2 starts at 78.
}

test "an overwrite that's abandoned inside line 1 can give a later epoch than either set's" {
  older = "{patched(iss_line1, :epoch, "27006.59")}\n{iss_line2}"
  newer = "{patched(iss_line1, :epoch, "27007.41")}\n{iss_line2}"
  expect read(overwritten(older, newer, 25)).sets[0].epoch > read(newer).sets[0].epoch
}

test "arbitrary bytes hold no set" (lines: List<List<u8>>) {
  var parser = Parser.new()
  for line in lines { parser.add_line(line) }
  expect parser.finish().sets.is_empty()
}
