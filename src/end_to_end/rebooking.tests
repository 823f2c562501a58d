// A new set that changes a booking is reported, however a run ends.
import server/scenarios { start_command, wait, write_file }
import /src/samples { beta, edited, example_newer, gamma }
import ./club {
  afternoon_lines, arguments, at_noon, copy_in, interrupt_at_any_point, kill, lines_after, noon,
  restart, start_booking, wanted_csv, with_turnaround, write_older_catalog,
}
import ./output { afternoon_times, agenda, bookings, first_agenda, schedule }
import ./sets { file_text, lowered, redated, trio }

const lowered_lines: List<Text> = [
  "unbooked: DEMOSAT (99001) at Hilltop: rise 2027-01-07T16:20:36Z, peak 59.8° 2027-01-07T16:31:30Z, set 2027-01-07T16:42:25Z",
  "booked: BETA (99002) at Hilltop: rise 2027-01-07T16:36:29Z, peak 70.3° 2027-01-07T16:47:29Z, set 2027-01-07T16:58:30Z",
  "unbooked: GAMMA (99003) at Hilltop: rise 2027-01-07T16:52:02Z, peak 81.8° 2027-01-07T17:03:06Z, set 2027-01-07T17:14:12Z",
]

const first_set_lines: List<Text> = ["un{lowered_lines[1]}", "{lowered_lines[2].trim_prefix("un")}"]

test "changes of booking are reported whatever the threshold, and set told times" with scenarios {
  has_restart = each(false, true)
  at_noon(() => {
    var process = start_booking()
    expect lines_after(process, lowered) == lowered_lines
    expect bookings()[..2] == ["BETA 16:36", "GAMMA 16:52 for BETA"]

    if has_restart { restart(edit process, with_turnaround) }
    lines = lines_after(process, redated("27007.00060000", " 93.4000"))
    expect schedule(99001).contains("rise 2027-01-07T16:20:19Z")
    expect lines.size > 0 and afternoon_times(lines.join("\n")) == []
  })
}

test "a first set gives lines for the passes that it affects, and not for its own" with scenarios {
  at_noon(() => {
    process = start_booking("{beta}{gamma}")
    expect bookings()[..5] == [
      "BETA 16:36",
      "GAMMA 16:52 for BETA",
      "GAMMA 06:40",
      "no elements for 99001",
      "no elements for 00007",
    ]

    expect lines_after(process, example_newer) == first_set_lines
    expect agenda().ends_with("Z\n\n{first_agenda}")
  })
}

test "sets that arrive together are compared together, after all their other lines" with scenarios {
  at_noon(() => {
    process = start_booking(trio + file_text(noon))

    // DEMOSAT's set alone would give BETA the antenna, but BETA's takes its pass away.
    lines = lines_after(
      process,
      lowered + redated("27007.00050000", "120.0000", beta) + file_text(noon + 2m),
    )

    expect lines.filter(line => line.contains("booked: ") and line.contains("rise 2027-01-07T16:"))
      == lowered_lines[..1]
    expect lines.find_last_where(line => line.starts_with("shifted: OSCAR")) is some(last)
      and lines.find_where(line => line.contains("booked: ")) == last + 1
  })
}

test "a booked pass that's gone is dropped, and then unbooked with its previous times"
    with scenarios {
  at_noon(() => {
    process = start_booking()
    fallen = edited(edited(example_newer, :epoch_last_digits, "1"), :mean_motion, "18")
    gone = "DEMOSAT (99001) at Hilltop: rise 2027-01-07T16:20:59Z, peak 60.1° 2027-01-07T16:31:53Z, set 2027-01-07T16:42:48Z"
    printed = lines_after(process, fallen)
    expect printed.has("dropped: {gone}")
    expect printed.last_items(3) == ["unbooked: {gone}", lowered_lines[1], lowered_lines[2]]
  })
}

test "after a signal at any point of an update, each line is printed once, or again after a kill"
    with scenarios {
  set_time_limit(120s)
  is_kill = each(false, true)
  is_first_set = each(false, true)
  at_noon(() => {
    first = start_booking(if is_first_set { "{beta}{gamma}" } else { trio })
    write_file("in/update.tle", if is_first_set { example_newer } else { lowered })
    interrupt_at_any_point(first, 110, is_kill)

    second = start_command(with_turnaround)
    wait(2s)
    report = (if is_first_set { first_set_lines } else { lowered_lines }).join("\n") + "\n"
    printed = first.stdout() + second.stdout()
    expect printed == report or (is_kill and printed == report + report)
  })
}

test "whatever fails, no change of booking is lost, and the agenda is whole" with scenarios {
  set_time_limit(120s)
  at_noon(() => {
    first = start_booking()
    write_file("in/update.tle", lowered)
    simulate(() => wait(3s))
    kill(first)
    expect agenda().starts_with("Agenda from") and agenda().ends_with("Harbor\n  no passes\n")

    write_file("in/update.tle", lowered)
    second = start_command(with_turnaround)
    wait(3s)
    expect [first, second].any(process => process.stdout() == lowered_lines.join("\n") + "\n")
    expect afternoon_lines(second, redated("27007.00060000", " 93.4000")) == []
  })
}

test "changes of booking that couldn't be written go by the next run's options" with scenarios {
  has_agenda = each(false, true)
  at_noon(() => {
    first = start_booking()
    first.close_output()
    copy_in("update.tle", lowered)
    expect first.wait_for_exit(5s) == 1

    var process = start_command(if has_agenda { with_turnaround } else { arguments })
    wait(2s)
    expect process.stdout() == if has_agenda { lowered_lines.join("\n") + "\n" } else { "" }
    restart(edit process, with_turnaround)
  })
}

test "an older catalog's bookings are counted from its reported set" with scenarios {
  is_pending = each(false, true)
  at_noon(() => {
    write_older_catalog(if is_pending { lowered } else { example_newer }, example_newer)
    write_file("wanted.csv", wanted_csv)
    process = start_command(with_turnaround)
    wait(2s)
    expect process.stdout() == if is_pending { "{lowered_lines[0]}\n" } else { "" }
  })
}
