// The agenda books each station's wanted passes by rank.
import server/scenarios { read_file, run_command, wait, write_file }
import /src/samples { edited, example_newer, moment, slow }
import ./club {
  arguments, at_noon, clock, copy_in, noon, restart, start_booking, start_with, starting_at,
  wanted_csv, with_turnaround, with_wanted_file, write_rows,
}
import ./output { agenda, bookings, day_start, first_agenda, lines_at, schedule }
import ./sets { file_text, trio }

test "the agenda has each station's wanted passes, booked by rank" with scenarios {
  at_noon(() => {
    _process = start_booking()
    start = day_start(agenda())
    expect noon <= start <= noon + 2s
    expect agenda()
      == "Agenda from {start} to {start + 24h}\n\n".replace(".000Z", "Z") + first_agenda
  })
}

test "a start writes the agenda by its own options, or removes it, and prints nothing"
    with scenarios {
  at_noon(() => {
    var process = start_booking()
    restart(edit process, with_turnaround.replace("2m", "554s"))
    expect bookings()[2] == "GAMMA 16:52"
    restart(edit process, with_turnaround.replace("2m", "555s"))
    expect bookings()[2] == "GAMMA 16:52 for DEMOSAT"

    write_file("wanted.csv", wanted_csv.replace("Hilltop,99001,60.1\n", ""))
    restart(edit process, with_turnaround)
    expect bookings()[..2] == ["BETA 16:36", "GAMMA 16:52 for BETA"]

    // A copy that's refused leaves the working one's agenda alone.
    expect run_command(arguments).exit_code == 1 and agenda() != ""
    restart(edit process)
    expect read_file("state/agenda.txt") is none
  })
}

test "a start with no sets has an agenda too" with scenarios {
  at_noon(() => {
    _process = start_booking("", "{wanted_csv}Harbor,7,0\n")
    expect bookings()
      == ["99001", "99002", "99003", "00007", "00007"].map(number => "no elements for {number}")
  })
}

test "a pass that's over still takes part in booking" with scenarios {
  starting_at(moment("2027-01-07T16:50:00Z"), () => {
    _process = start_booking()
    expect bookings()[..2] == ["BETA 16:36 for DEMOSAT", "GAMMA 16:52"]
  })
}

test "a pass beyond the day takes part in booking" with scenarios {
  starting_at(moment("2027-01-06T16:40:00Z"), () => {
    rows = wanted_csv.lines()
    _process = start_booking(trio, [0, 3, 2, 1, 4].map(i => rows[i]).join("\n"))
    expect bookings().last_items(4)
      == ["DEMOSAT 16:20", "BETA 16:36 for GAMMA", "no elements for 00007", "no passes"]
  })
}

// DEMOSAT's one wanted pass sets at 07:30:59 on the 7th, and clashes with SLOW's.
test "a pass takes part in booking until it has been over for 24 hours" with scenarios {
  starting_at(moment("2027-01-08T07:30:00Z"), () => {
    write_rows("Hilltop,99001,87.3\nHilltop,99004,0\n")
    var process = start_with("{example_newer}{slow}", with_wanted_file)
    pass = "SLOW (99004): rise 2027-01-07T05:55:32Z, peak 32.6° 2027-01-08T02:29:20Z, set 2027-01-08T23:17:33Z, azimuth 99° to 261°"
    expect lines_at("Hilltop", agenda()) == ["skipped {pass}, for DEMOSAT (99001)"]

    wait(moment("2027-01-08T07:32:00Z") - clock())
    expect process.stdout() == ""
    restart(edit process, with_wanted_file)
    expect lines_at("Hilltop", agenda()) == ["booked {pass}"]
  })
}

test "a geostationary satellite has no pass in the agenda, and is in view in its schedule"
    with scenarios {
  at_noon(() => {
    write_rows("Hilltop,99004,0\n")
    parked = edited(edited(slow, :mean_anomaly, "132.0000"), :mean_motion, " 1.00270000")
    _process = start_with(parked, with_wanted_file)
    for station in ["Hilltop", "Harbor"] { expect lines_at(station, agenda()) == ["no passes"] }
    expect lines_at("Harbor", schedule(99004)) == ["no passes"]
    expect lines_at("Hilltop", schedule(99004))
      == ["in view from 2027-01-05T00:01:00Z to 2027-01-10T23:59:00Z, and for longer still"]
  })
}

test "only a wanted satellite's update rewrites the agenda" with scenarios {
  at_noon(() => {
    _process = start_booking()
    first = agenda()
    copy_in("other.tle", file_text(noon))
    expect agenda() == first
    copy_in("other.tle", file_text(noon, 7))
    expect agenda().contains("booked OSCAR (00007)") and not agenda().contains("no elements")
  })
}
