// The schedules and the agenda are written again every hour, in silence.
import sim
import server/scenarios { HostProcess, becomes_true, move_clock, read_file, wait, write_file }
import /src/samples { example_newer, plunging }
import ./club {
  afternoon_lines, arguments, at_noon, clock, kill, lines_after, noon, start_with, wanted_csv,
  with_turnaround,
}
import ./output { afternoon_times, agenda, day_start, schedule }
import ./sets { creeping, trio }

test "a schedule is left alone for its first hour" with scenarios {
  at_noon(() => {
    _process = start_with(trio, arguments)
    first = schedule(99001)
    wait(59m)
    expect schedule(99001) == first
  })
}

// Copies in a file, and returns what this prints about DEMOSAT's pass on the second evening.
fn second_evening_lines(process: HostProcess, text: Str) -> List<Text> {
  lines_after(process, text).filter(line => line.contains("at Hilltop: rise 2027-01-08T17:"))
}

test "the files are renewed in silence, and the passes that they add have told times"
    with scenarios {
  set_time_limit(120s)
  has_crash = each(false, true)
  has_agenda = each(false, true)
  options = if has_agenda { with_turnaround } else { arguments }
  at_noon(() => {
    write_file("wanted.csv", wanted_csv)
    var process = start_with(trio, options)
    logged = process.stderr()
    while clock() < noon + 25h {
      wait(1m)
      for satellite in 99001..=99003 { expect clock() - day_start(schedule(satellite)) <= 62m }
      if has_agenda { expect clock() - day_start(agenda()) <= 62m }
    }

    if has_agenda {
      expect agenda().contains("DEMOSAT (99001): rise 2027-01-08T17:13:31Z")
    }

    expect process.stdout() == "" and process.stderr() == logged
    expect schedule(99001)
      .lines()
      .any(line => line.starts_with("  rise 2027-01-08T17:13:31Z") and line.ends_with("17:35:45Z"))

    if has_crash {
      kill(process)
      process = start_with(trio, options)
    }

    expect second_evening_lines(process, creeping[0]) == []
    expect second_evening_lines(process, creeping[1]) is [line]
      and line.starts_with("shifted: DEMOSAT (99001) at Hilltop: rise 2027-01-08T17:14:10Z (+39s)")
      and line.ends_with("set 2027-01-08T17:36:24Z (+39s)")
  })
}

test "renewal follows a clock that jumps away and back, and the told times stay" with scenarios {
  jump = each(2h, -2h, 72h, -72h)
  at_noon(() => {
    process = start_with(example_newer, arguments)
    expect lines_after(process, creeping[0]) == []
    for step in [jump, -jump] {
      move_clock(step)
      wait(2m)
      expect 0s <= clock() - day_start(schedule(99001)) <= 2m and process.stdout() == ""
    }

    expect afternoon_lines(process, creeping[1])
      == ["shifted: rise 16:21:38Z (+39s), set 16:43:27Z (+39s)"]
  })
}

test "renewal doesn't repeat the warning about a satellite that has come down" with scenarios {
  at_noon(() => {
    set = plunging(noon, "7650000", 60)
    process = start_with("{set.line1}\n{set.line2}\n", arguments)
    wait(3h)
    expect process.stderr().count("warn") == 1 and clock() - day_start(schedule()) <= 62m
  })
}

// The pause makes the renewal outlast its slice.
test "a slow renewal goes on to its end, and a set that arrives at any point of it is reported"
    with scenarios {
  set_time_limit(120s)
  operation = each(1..=60)
  has_update = each(false, true)
  at_noon(() => {
    process = start_with(trio, arguments)
    expect lines_after(process, creeping[0]) == []
    move_clock(1h)
    (_, paused) = sim.pause_at_file_operation(
      operation,
      1m,
      () => becomes_true(70s, () => read_file("paused") is not none),
      _ => {
        write_file("paused", "")
        if has_update { write_file("in/update.tle", creeping[1]) }
        wait(2s)
      },
    )

    if operation == 60 { expect paused is none }  // So no operation was left out.
    wait(2s)
    for satellite in 99001..=99003 { expect day_start(schedule(satellite)) > noon + 1h }
    expect afternoon_times(process.stdout())
      == if has_update and paused is not none {
        ["shifted: rise 16:21:38Z (+39s), set 16:43:27Z (+39s)"]
      } else {
        []
      }
  })
}
