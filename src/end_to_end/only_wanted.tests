// With --only-wanted, a satellite that has no row is left out, and later starts afresh.
import server/scenarios {
  HostProcess, move_clock, read_file, read_file_bytes, remove_file, start_command, wait, write_file,
}
import /src/samples { beta, edited, example_newer, example_older, gamma }
import ./club {
  Degrees, Hours, afternoon_lines, at_noon, clock, copy_in, demosat_row, interrupt_at_any_point,
  kill, lines_after, only_wanted, restart, start_booking, start_pair, start_with, stop,
  with_wanted_file, write_older_catalog, write_rows,
}
import ./output {
  agenda, bookings, day_start, is_scheduled_from_newer, lines_at, schedule, schedule_names,
}
import ./sets { beta_at, creeping, lowered, pair, redated, trio }

// A schedule or an agenda, without the second at which it was written.
fn undated(text: Str) -> List<Text> {
  text.lines()
    .filter(line => not line.starts_with("Passes from") and not line.starts_with("Agenda from"))
    .map(line => "{line}")
}

test "a satellite with no row gets no schedule, and isn't named in the log" with scenarios {
  at_noon(() => {
    process = start_pair()
    expect schedule_names() == ["99001.txt"]
    expect schedule(99001).contains("\nHilltop\n  rise")
      and schedule(99001).contains("\nHarbor\n  rise")
    expect process.stderr().contains(`accepted satellite="99001"`)
    expect process.stderr().contains("read sets=2 rejected=0")
    expect not process.stderr().contains("99002")

    _plain = start_with(pair, with_wanted_file.replace("--state state", "--state plain"))
    expect undated(schedule(99001)) == undated(read_file("plain/passes/99001.txt") else "")
    expect undated(agenda()) == undated(read_file("plain/agenda.txt") else "")
  })
}

test "an update has lines for a wanted satellite at every station, and none for another"
    with scenarios {
  at_noon(() => {
    process = start_pair()
    lines = lines_after(process, example_newer + beta_at("27007.00100000"))
    expect lines.size == 17 and schedule_names() == ["99001.txt"]
    expect lines.count(line => line.starts_with("shifted: DEMOSAT (99001) at Hilltop: ")) == 10
    expect lines.count(line => line.starts_with("shifted: DEMOSAT (99001) at Harbor: ")) == 7
    expect lines[2]
      == "shifted: DEMOSAT (99001) at Hilltop: rise 2027-01-07T16:20:59Z (+48s), peak 60.1° 2027-01-07T16:31:53Z, set 2027-01-07T16:42:48Z (+52s)"
  })
}

test "a left-out satellite's rejected sets are logged" with scenarios {
  (text, details) = each(
    (beta.replace("100001\n", "100002\n"), `line=2 reason="line 2 fails its checksum"`),
    (
      beta_at("28007.00000000"),
      `satellite="99002" epoch=2028-01-07T00:00:00.000Z reason="its epoch is more than seven days after the clock"`,
    ),
  )

  at_noon(() => {
    process = start_pair()
    logged = process.stderr().size
    copy_in("b", text)
    expect process.stderr()[logged..]
      == "warn: rejected {details} file=\"b\"\ninfo: read sets=0 rejected=1 file=\"b\"\n"
  })
}

test "no good set of a left-out satellite is logged, however odd it is" with scenarios {
  at_noon(() => {
    mistyped = redated("28007.00000000", "348.5000", gamma)
    write_older_catalog(mistyped, mistyped)
    write_rows(demosat_row)
    sets = [
      beta_at("26300.00000000"),  // stale
      copy beta,
      redated("27007.00000000", " 39.0000", beta),  // other elements for that epoch
      beta_at("27006.00000000"),                    // superseded
      beta_at("27012.00000000"),                    // in the future
    ]

    process = start_with(sets.join(""), only_wanted)
    expect process.stderr().lines()
      == ["info: started stations=2 satellites=1", `info: read sets=5 rejected=0 file="all.tle"`]
  })
}

test "a wanted file with no rows leaves out every satellite" with scenarios {
  at_noon(() => {
    write_rows("")
    _process = start_with(pair, only_wanted)
    expect schedule_names() == [] and bookings() == ["no passes", "no passes"]
  })
}

test "a left-out satellite's schedule is removed at the start, and isn't renewed" with scenarios {
  is_in_catalog = each(true, false)
  at_noon(() => {
    first = start_pair(with_wanted_file)
    expect schedule_names() == ["99001.txt", "99002.txt"]
    stop(first)

    for name in ["12345.txt", "notes.txt"] { write_file("state/passes/{name}", "Ours") }
    if not is_in_catalog { write_older_catalog(example_older, example_older) }
    process = start_pair()
    expect schedule_names() == ["12345.txt", "99001.txt", "notes.txt"]

    wait(2h)
    expect schedule_names() == ["12345.txt", "99001.txt", "notes.txt"]
    expect clock() - day_start(schedule(99001)) <= 62m and process.stdout() == ""
  })
}

test "a satellite whose number has a letter is wanted by it, and left out without it"
    with scenarios {
  at_noon(() => {
    write_rows("Hilltop,A0001,60.1\n")
    var process = start_with(edited(example_newer, :catalog_number, "A0001"), only_wanted)
    expect schedule_names() == ["100001.txt"]
    expect lines_at("Hilltop", agenda()) == [
      "booked DEMOSAT (100001): rise 2027-01-07T16:20:59Z, peak 60.1° 2027-01-07T16:31:53Z, set 2027-01-07T16:42:48Z, azimuth 139° to 341°",
    ]

    write_rows("")
    restart(edit process, only_wanted)
    expect schedule_names() == []
  })
}

test "a satellite that's no longer left out starts afresh" with scenarios {
  gets_row = each(false, true)
  at_noon(() => {
    var process = start_pair(with_wanted_file)
    restart(edit process, only_wanted)
    copy_in("b", beta_at("27007.00100000"))
    expect process.stdout() == ""

    if gets_row { write_rows("{demosat_row}Harbor,99002,30\n") }
    restart(edit process, if gets_row { only_wanted } else { with_wanted_file })
    (at_hilltop, _) = schedule(99002).cut_text("Harbor")
    expect at_hilltop.lines()
      .any(line => line.starts_with("  rise 2027-01-07T16:37:53Z") and line.ends_with("16:59:55Z"))
    expect lines_after(process, beta_at("27007.00200000")).has(
      "shifted: BETA (99002) at Hilltop: rise 2027-01-07T16:39:17Z (+84s), peak 72.3° 2027-01-07T16:50:18Z, set 2027-01-07T17:01:20Z (+85s)"
    )
  })
}

test "a set that came while the program was stopped is an update, even for a returning satellite"
    with scenarios {
  at_noon(() => {
    stop(start_pair())
    write_file("in/b", beta_at("27007.00100000"))
    process = start_command(with_wanted_file)
    wait(2s)
    expect process.stdout()
      .contains("shifted: BETA (99002) at Hilltop: rise 2027-01-07T16:37:53Z (+84s)")
  })
}

test "told times from before a satellite was left out are forgotten, even with no new set"
    with scenarios {
  at_noon(() => {
    write_rows("")
    var process = start_with(example_newer, with_wanted_file)
    expect lines_after(process, creeping[0]) == []
    restart(edit process, only_wanted)
    restart(edit process, with_wanted_file)
    expect afternoon_lines(process, creeping[1]) == []
    expect afternoon_lines(process, creeping[2])
      == ["shifted: rise 16:21:58Z (+39s), set 16:43:47Z (+39s)"]
  })
}

test "a set that came while its satellite was left out keeps an older one out" with scenarios {
  at_noon(() => {
    write_rows("")
    first = start_with(example_older, only_wanted)
    copy_in("b", example_newer)
    remove_file("in/b")
    kill(first)

    _second = start_with(example_older, with_wanted_file)
    expect is_scheduled_from_newer()
  })
}

test "a report that was still to come is dropped when its satellite is left out" with scenarios {
  at_noon(() => {
    write_older_catalog(lowered, example_newer)
    write_rows("")
    stop(start_with("", only_wanted))
    _process = start_booking("")
    expect schedule(99001).contains("rise 2027-01-07T16:20:36Z")
  })
}

// A row for DEMOSAT takes the antenna from BETA, and its lowered set would give it back.
test "after a signal at any point of a run that leaves a satellite out, it still starts afresh"
    with scenarios {
  set_time_limit(120s)
  is_kill = each(false, true)
  at_noon(() => {
    stop(start_booking("{example_newer}{beta}"))
    write_rows("Hilltop,99002,60.1\n")
    write_file("in/all.tle", lowered)
    first = start_command(only_wanted)
    interrupt_at_any_point(first, 200, is_kill)
    expect first.stdout() == ""

    _second = start_booking("")
    expect schedule(99001).contains("rise")
  })
}

test "whatever fails as a satellite is left out, it gets no line, and then has no schedule"
    with scenarios {
  set_time_limit(120s)
  at_noon(() => {
    stop(start_pair(with_wanted_file))
    write_file("in/all.tle", beta_at("27007.00100000"))
    first = start_command(only_wanted)
    simulate(() => wait(3s))
    kill(first)

    // A schedule whose first line was spoiled by a power cut counts as the operator's.
    left = read_file_bytes("state/passes/99002.txt")
    is_spoiled = left is some(bytes)
      and not bytes.is_empty()
      and bytes.cut('\n').0 != "BETA (99002), from the elements of 2027-01-07T00:00:00Z".bytes

    var process = start_with(beta_at("27007.00100000"), only_wanted)
    expect read_file_bytes("state/passes/99002.txt") == if is_spoiled { left } else { none }
    expect first.stdout() == "" and schedule(99001).contains("rise")
    restart(edit process, with_wanted_file)
    expect schedule(99002).contains("rise 2027-01-07T16:37:53Z")
  })
}

// The rows for DEMOSAT, BETA and GAMMA, and whether the run has --only-wanted.
data Setup { rows: [RowAt; 3], has_option: Bool }
type RowAt = nowhere | hilltop | harbor
type ClubStep = update([Degrees?; 3]) | pause(Hours) | restart(Setup) | crash(Setup)

fn Setup.leaves_out(self, index: Int) -> Bool { @has_option and @rows[index] is :nowhere }

// Starts one copy by this setup, and another on the same folder that never has the option.
fn Setup.start(self) -> [HostProcess; 2] {
  var rows = ""
  for i, row in @rows {
    if row is :nowhere { continue }
    rows.add("{if row is :hilltop { "Hilltop" } else { "Harbor" }},{99001 + i},60\n")
  }

  write_rows(rows)
  [
    start_command(if @has_option { only_wanted } else { with_wanted_file }),
    start_command(with_wanted_file.replace("--state state", "--state plain")),
  ]
}

test "whatever the updates and wanted files, the option changes only what it leaves out" (
  rows: [RowAt; 3],
  steps: [ClubStep; 8],
) with scenarios {
  set_time_limit(120s)
  at_noon(() => {
    sets: [Str; 3] = [example_newer, beta, gamma]
    write_file("in/all.tle", trio)
    var setup = Setup { rows, has_option: true }, anomalies = [88, 38, 348]
    var copies = setup.start(), was_left_out = [false; 3]
    wait(2s)

    for turn, step in steps {
      var printed = copies.map(process => process.stdout().size)
      for i in 0..3 {
        if setup.leaves_out(i) { was_left_out[i] = true }
      }

      match step {
        :update(moves) => {
          var text = ""
          for i, move in moves {
            degrees = move else continue
            anomalies[i] = (anomalies[i] + 2 * degrees) % 360
            text.add(redated("27007.0001{turn}000", "{anomalies[i].zero_pad(3)}.5000", sets[i]))
          }

          copy_in("update.tle", text)
        }
        :pause(hours) => {
          move_clock(1h * hours)
          wait(2m)
        }
        :restart(next) | :crash(next) => {
          for process in copies {
            if step is :crash(_) { kill(process) } else { stop(process) }
          }

          setup = next
          copies = setup.start()
          printed = [0, 0]
          wait(2s)
          expect copies[0].stdout() == ""
        }
      }

      expect undated(agenda()) == undated(read_file("plain/agenda.txt") else "")
      reports = [0, 1].map(k => "{copies[k].stdout()[printed[k]..]}")
      for i in 0..3 {
        number = 99001 + i
        about = reports.map(
          report => report.lines().filter(line => line.contains("({number})")).join("\n")
        )
        if setup.leaves_out(i) {
          expect about[0] == "" and read_file("state/passes/{number}.txt") is none
          expect not copies[0].stderr().contains("{number}")
        } else {
          expect undated(schedule(number))
            == undated(read_file("plain/passes/{number}.txt") else "")
          expect schedule(number).contains("rise") and (was_left_out[i] or about[0] == about[1])
        }
      }
    }
  })
}
