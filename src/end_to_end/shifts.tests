// A pass that moves by more than the threshold is reported, however a run ends.
import server/scenarios { start_command, wait, write_file }
import /src/main { with_club }
import /src/samples { moment }
import ./club {
  arguments, copy_in, interrupt_at_any_point, kill, lines_after, start_with, starting_at, stop,
}
import ./output { Listed, is_scheduled_from, listed_passes, schedule }
import ./sets { file_text, redated }

test "a better set refreshes the schedule, and only a move beyond the threshold is reported"
    with scenarios {
  with_club(epoch => {
    process = start_command(arguments)
    copy_in("amateur.txt", file_text(epoch))
    expect is_scheduled_from(epoch) and process.stderr().contains("accepted")

    copy_in("amateur.txt", file_text(epoch + 5s))
    expect is_scheduled_from(epoch + 5s) and process.stdout() == ""

    copy_in("amateur.txt", file_text(epoch + 125s))
    report = process.stdout()
    shifted = report.lines().filter(line => line.starts_with("shifted: OSCAR (07530) at "))
    expect shifted.size == schedule().count("rise") and shifted.size >= 12
    expect report.contains(" at Hilltop: ") and report.contains(" at Harbor: ")

    wait(5m)
    stop(process)
    expect process.stdout() == report
  })
}

// The report as someone would work it out from two schedules that list the same passes.
fn plain_report(before: [Listed], after: [Listed], threshold: Duration) -> Text {
  expect before.size == after.size >= 12
  var report = ""
  for i, now in after {
    expect now.rise < now.peak < now.set
    moves = [now.rise - before[i].rise, now.set - before[i].set]
    if moves.all(move => -threshold <= move <= threshold) { continue }

    notes = moves.map(move => "({if move < 0s { "" } else { "+" }}{move.seconds()}s)")
    rise = "rise {now.rise} {notes[0]}"
    rest = "peak {now.elevation} {now.peak}, set {now.set} {notes[1]}"
    report.add("shifted: OSCAR (07530) at {now.station}: {rise}, {rest}\n")
  }

  report.replace(".000Z", "Z")
}

test "the report has just the passes that moved by more than --threshold" with scenarios {
  threshold = 1s * each(110..=150)
  with_club(epoch => {
    process = start_command(arguments.replace("30s", "{threshold}"))
    copy_in("a", file_text(epoch))
    before = listed_passes()
    copy_in("a", file_text(epoch + 2m))
    after = listed_passes()
    expect process.stdout() == plain_report(before, after, threshold)

    // The thresholds span all the moves, so each move meets one that it equals, and one just below.
    expect plain_report(before, after, 110s).lines().size == after.size
    expect plain_report(before, after, 150s) == ""
  })
}

test "a set that arrives while the program is stopped is reported at the next start"
    with scenarios {
  with_club(epoch => {
    first = start_command(arguments)
    copy_in("a", file_text(epoch))
    stop(first)

    // The satellite goes from the reported set straight to the newest.
    for delay in [2m, 4m] { write_file("in/{delay}", file_text(epoch + delay)) }
    second = start_command(arguments)
    wait(2s)
    expect is_scheduled_from(epoch + 4m)
    expect second.stdout().count("shifted") == schedule().count("rise")
    stop(second)

    third = start_command(arguments)
    wait(2s)
    expect third.stdout() == ""
  })
}

test "a report that couldn't be written is made by the next run" with scenarios {
  with_club(epoch => {
    first = start_command(arguments)
    copy_in("a", file_text(epoch))
    first.close_output()
    copy_in("a", file_text(epoch + 2m))
    expect first.wait_for_exit(5s) == 1

    write_file("in/a", file_text(epoch - 1h))
    second = start_command(arguments)
    wait(2s)
    expect is_scheduled_from(epoch + 2m) and second.stdout().contains("shifted")
  })
}

test "whatever fails, no shift is lost, and no reported set gives way to an older one"
    with scenarios {
  with_club(epoch => {
    first = start_command(arguments)
    copy_in("a", file_text(epoch))
    write_file("in/a", file_text(epoch + 2m))
    simulate(() => wait(3s))
    kill(first)

    // The newer set's file is gone now, so the program has only its own records to go by.
    write_file("in/a", file_text(epoch + 1m))
    second = start_command(arguments)
    wait(5s)
    expect is_scheduled_from(epoch + 2m) or (first.stdout() == "" and is_scheduled_from(epoch + 1m))
    expect max(first.stdout().count("shifted"), second.stdout().count("shifted"))
      == schedule().count("rise")
  })
}

test "after a signal at any point of a refresh, each shift is reported exactly once"
    with scenarios {
  set_time_limit(120s)
  with_club(epoch => {
    satellites = [1, 2, 3]
    first = start_command(arguments)
    copy_in("a", satellites.map(satellite => file_text(epoch, satellite)).join(""))
    write_file("in/a", satellites.map(satellite => file_text(epoch + 2m, satellite)).join(""))
    interrupt_at_any_point(first, 120)

    second = start_command(arguments)
    wait(2s)
    lines = (first.stdout() + second.stdout()).lines()
    expect lines.size == satellites.sum(satellite => schedule(satellite).count("rise")) >= 36
    expect Set.of(lines.map(line => "{line}")).size == lines.size
  })
}

// DRIFTER creeps along the geostationary belt, and stays above Hilltop for almost four days.
fn drifter(epoch: Str, anomaly: Str) -> Text {
  lines = """
    DRIFTER
    1 99003U 27001A   27007.00000000  .00000000  00000+0  00000+0 0  9995
    2 99003   0.1000   0.0000 0001000   0.0000 203.0000  0.89000000100008
    """
  redated(epoch, anomaly, lines)
}

// Whether DRIFTER's schedule has one line for Hilltop, with this beginning and this end.
fn is_at_hilltop(ends: (Str, Str)) -> Bool {
  schedule(99003).lines() is [_, _, _, "Hilltop", line, "", ..]
    and line.trim().starts_with(ends.0)
    and line.ends_with(ends.1)
}

test "a long pass that the other set has as a stay gets no line" with scenarios {
  (first, second, before, after) = each(
    (
      "203.0000",
      "209.0000",
      ("rise 2027-01-07T11:40:24Z, peak", "set 2027-01-11T06:52:54Z"),
      ("rise 2027-01-07T14:57:37Z, and still in view", "Z"),
    ),
    (
      "209.0000",
      "203.0000",
      ("rise 2027-01-07T15:", "Z"),
      ("rise 2027-01-07T11:29:17Z, peak", "set 2027-01-11T06:41:42Z"),
    ),
  )

  starting_at(moment("2027-01-07T20:46:00Z"), () => {
    process = start_with(drifter("27007.00000000", first), arguments)
    expect is_at_hilltop(before)
    expect lines_after(process, drifter("27007.00100000", second)) == []
    expect is_at_hilltop(after)
  })
}

test "a long pass that both sets have as a pass is shifted" with scenarios {
  starting_at(moment("2027-01-07T20:46:00Z"), () => {
    process = start_with(drifter("27007.00000000", "170.0000"), arguments)
    expect lines_after(process, drifter("27007.00100000", "176.0000")) == [
      "shifted: DRIFTER (99003) at Hilltop: rise 2027-01-06T19:25:09Z (+12064s), peak 31.7° 2027-01-08T17:48:29Z, set 2027-01-10T14:33:39Z (+11860s)",
    ]
  })
}
