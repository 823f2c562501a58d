import ./samples { iss_line1, iss_line2, patched }

fn read(text: Str) -> Contents {
  var parser = Parser.new()
  for line in text.split('\n') { parser.add_line(line) }
  parser.finish()
}

fn names(text: Str) -> List<Text> { read(text).sets.map(set => set.name) }

const iss = "{iss_line1}\n{iss_line2}\n"

test "a set may have a title, in either style" {
  expect names("ISS (ZARYA)   \n{iss}{iss}0 ISS\n{iss}1KUNS-PF\n{iss}")
    == ["ISS (ZARYA)", "", "ISS", "1KUNS-PF"]
}

test "prose, blank lines and carriage returns are passed over" {
  contents = read("Orbital elements\r\n\r\nISS\r\n{iss_line1} \r\r\n\n{iss_line2}\r\n/EX\r\n")
  expect contents.sets.map(set => set.name) == ["ISS"] and contents.rejections.is_empty()
}

test "a title can't carry control characters" {
  expect not names("A\u{1b}[2JB\n{iss}")[0].contains("\u{1b}")
}

test "a set that's missing a line is rejected, and its neighbors are kept" {
  contents = read("A\n{iss_line1}\nB\n{iss}C\n{iss_line2}\n{iss}{iss_line1}")
  expect contents.sets.map(set => set.name) == ["B", ""]
  expect contents.rejections == [
    Rejection { line_number: 2, defect: :missing_line(2) },
    Rejection { line_number: 7, defect: :missing_line(1) },
    Rejection { line_number: 10, defect: :missing_line(2) },
  ]
}

test "the halves of two sets don't make one" {
  expect names("A\n{iss_line1}\nB\n{iss_line2}\n").is_empty()
  expect read("{iss_line1}\n{patched(iss_line2, 2, "07530")}\n").rejections
    == [Rejection { line_number: 1, defect: :different_satellites }]
}

test "a half-copied file gives only the sets that have fully arrived" {
  whole = "A\n{iss}B\n{iss}"
  size = each(0..=284)
  expected: List<Text> = if size >= 283 { ["A", "B"] } else if size >= 141 { ["A"] } else { [] }
  expect names(whole[..size]) == expected
}

test "arbitrary bytes hold no set" (lines: List<List<u8>>) {
  var parser = Parser.new()
  for line in lines { parser.add_line(line) }
  expect parser.finish().sets.is_empty()
}
