// A start removes only the files that the program wrote.
import server/scenarios { read_file, start_command, write_file }
import /src/samples { beta, example_newer }
import ./club {
  arguments, at_noon, demosat_row, only_wanted, restart, start_pair, start_with, stop,
  with_wanted_file, write_rows,
}
import ./output { agenda, schedule, schedule_names }

test "an operator's agenda.txt is neither removed nor replaced by a start" with scenarios {
  at_noon(() => {
    notes = "Agenda from the club meeting"
    write_file("state/agenda.txt", notes)
    stop(start_pair(arguments))
    expect schedule(99001).contains("rise") and agenda() == notes

    refused = start_command(with_wanted_file)
    expect refused.wait_for_exit(5s) == 1 and agenda() == notes
    expect refused.stderr()
      == "pass-refresher: state/agenda.txt isn't an agenda that this program wrote, so move it or empty it\n"

    write_file("state/agenda.txt", "")
    var process = start_pair(with_wanted_file)
    expect agenda().contains("booked DEMOSAT")
    restart(edit process)
    expect read_file("state/agenda.txt") is none
  })
}

test "an operator's file with a schedule's name stays until that schedule is written"
    with scenarios {
  at_noon(() => {
    write_rows(demosat_row)
    stop(start_with("{example_newer}{beta}", only_wanted))
    write_file("state/passes/99002.txt", "my own notes")
    var process = start_with("{example_newer}{beta}", only_wanted)
    expect schedule(99002) == "my own notes"

    restart(edit process, with_wanted_file)
    expect schedule(99002).starts_with("BETA (99002), from the elements of ")
    restart(edit process, only_wanted)
    expect schedule_names() == ["99001.txt"]
  })
}

// What a file in the state folder may hold, given the first line that the program writes there.
type FileText =
  | empty
  | headed(rest: Text)
  | cut_short(Lost)
  | zeroed
  | heading_second
  | annotated(note: Text)
  | misplaced
  | own(Text)

type Lost = Int where 1 <= it <= 40

fn FileText.under(self, heading: Str) -> Text {
  match self {
    :empty => ""
    :headed(rest) => "{heading}\n{rest}"
    :cut_short(lost) => heading[..heading.size - lost]
    :zeroed => "\0".repeat(heading.size)
    :heading_second => "\n{heading}\n"
    :annotated(note) => "{heading} {note}\n"
    :misplaced => "GAMMA (99003), from the elements of 2027-01-01T00:00:00Z\n"
    :own(text) => "{text.replace("\n", " ")}.\n{heading}\n"
  }
}

fn FileText.is_programs(self) -> Bool { self is :empty | :headed(_) }

type Run = plain | booking | leaving_out

// DEMOSAT has a row, BETA is only in the catalog, and 12345 is in neither.
test "whatever is in the state folder, a start removes only the program's own files" (
  texts: [FileText; 4],
  run: Run,
) with scenarios {
  set_time_limit(120s)
  at_noon(() => {
    stop(start_pair())
    files: [(Str, Str); 4] = [
      ("agenda.txt", "Agenda from 2027-01-01T00:00:00Z to 2027-01-02T00:00:00Z"),
      ("passes/99001.txt", "DEMOSAT (99001), from the elements of 2027-01-01T00:00:00Z"),
      ("passes/99002.txt", "BETA (99002), from the elements of 2027-01-01T00:00:00Z"),
      ("passes/12345.txt", "12345, from the elements of 2027-01-01T00:00:00Z"),
    ]

    before = List.filled_by(4, i => texts[i].under(files[i].1))
    for i, (name, _) in files { write_file("state/{name}", before[i]) }
    options: Str = match run {
      :plain => arguments
      :booking => with_wanted_file
      :leaving_out => only_wanted
    }

    process = start_pair(options)
    after = files.map(((name, _)) => read_file("state/{name}"))
    if run is not :plain and not texts[0].is_programs() {
      expect process.exit_code() == 1 and process.stderr().contains("agenda.txt")
      for i in 0..4 { expect after[i] == before[i] }
      return
    }

    expect process.exit_code() is none
    is_written = [run is not :plain, true, run is not :leaving_out, false]
    is_unwanted = [run is :plain, false, run is :leaving_out, run is :leaving_out]
    for i in 0..4 {
      if is_written[i] {
        expect after[i]?.contains("rise 2027-01-07T") == true
      } else if is_unwanted[i] and texts[i].is_programs() {
        expect after[i] is none
      } else {
        expect after[i] == before[i]
      }
    }
  })
}
