// Finds the element sets in a file. Each is judged by itself, so one damaged set doesn't spoil the
// rest, and text between the sets, as in a bulletin, is passed over.
import printf
import ./tle { Defect, ElementSet }

const digits = ascii_set("0123456789")

pub data Rejection { line_number: Int, defect: Defect }
pub data Contents { sets: List<ElementSet> = [], rejections: List<Rejection> = [] }

// Takes a file a line at a time, so that a large file of some other kind needn't fit in memory.
pub type Parser {
  contents: Contents = Contents {},
  line_number: Int = 0,
  title: Text = "",
  opening: Opening? = none,
}

// A set's line 1, which is waiting for its line 2.
data Opening { line_number: Int, title: Text, line1: Text }

pub fn Parser.new() -> Parser { Parser {} }

pub fn Parser.add_line(edit self, bytes: [u8]) {
  @line_number += 1
  line = bytes.trim_end().utf8_lossy()
  if line.is_empty() { return }

  if is_numbered(line, "2") {
    @close_set(line)
  } else if is_numbered(line, "1") {
    @reject_unclosed_set()
    @opening = Opening { line_number: @line_number, title: replace(edit @title, ""), line1: line }
  } else if has_elements(line) {
    @reject_unclosed_set()
    @title.clear()
    @reject(@line_number, :mangled)
  } else {
    @reject_unclosed_set()
    @title = printf.replace_control_chars(line.trim_prefix("0 ").trim())
  }
}

pub fn Parser.finish(edit self) -> Contents {
  @reject_unclosed_set()
  replace(edit @contents, Contents {})
}

fn is_numbered(line: Str, number: Str) -> Bool { line.cut(' ').0 == number }

// A line 2 has five numbers with four or more decimal places, which no title or prose has. They're
// still there if the line is indented, quoted or run together with others, or is in UTF-16.
fn has_elements(line: Str) -> Bool {
  digit_runs = line.replace("\0", "").split('.').map(part => part.bytes.skip(0, digits))
  digit_runs[1..].count(places => places >= 4) >= 5
}

fn Parser.close_set(edit self, line2: Str) {
  @title.clear()
  opening = @opening.take() else return @reject(@line_number, :missing_line(1))
  set = tle.parse(opening.title, opening.line1, line2) catch defect {
    return @reject(opening.line_number, defect)
  }

  @contents.sets.push(set)
}

fn Parser.reject_unclosed_set(edit self) {
  if @opening.take() is some(opening) { @reject(opening.line_number, :missing_line(2)) }
}

fn Parser.reject(edit self, line_number: Int, defect: Defect) {
  @contents.rejections.push(Rejection { line_number, defect })
}
