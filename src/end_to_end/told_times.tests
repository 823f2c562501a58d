// A pass is also compared with the times that the operators were last told.
import server/scenarios { move_clock, start_command, wait, write_file }
import /src/main { stations_csv }
import /src/samples { beta, example_newer, gamma, moment, oscar, patched }
import ./club {
  Degrees, Hours, afternoon_lines, arguments, at_noon, copy_in, kill, lines_after, noon, restart,
  start_booking, start_with, starting_at, stop, write_older_catalog,
}
import ./output { Listed, afternoon_times, agenda, listed_passes, schedule }
import ./sets { creeping, redated, trio }

test "small moves are reported once they add up to more than the threshold" with scenarios {
  has_restarts = each(false, true)
  at_noon(() => {
    var process = start_command(arguments), lines = List<List<Text>>()
    copy_in("demo.tle", example_newer)
    for text in creeping {
      if has_restarts { restart(edit process) }
      lines.push(afternoon_lines(process, text))
    }

    expect lines == [
      [],
      ["shifted: rise 16:21:38Z (+39s), set 16:43:27Z (+39s)"],
      [],
      ["shifted: rise 16:22:17Z (+39s), set 16:44:07Z (+40s)"],
    ]
  })
}

test "small moves that add up to exactly the threshold aren't reported" with scenarios {
  at_noon(() => {
    process = start_command(arguments.replace("30s", "39s"))
    copy_in("demo.tle", example_newer)
    expect creeping[..3].map(text => afternoon_lines(process, text))
      == [[], [], ["shifted: rise 16:21:58Z (+59s), set 16:43:47Z (+59s)"]]
  })
}

test "a pass that's near its told times is still compared with the previous set" with scenarios {
  at_noon(() => {
    process = start_command(arguments)
    for text in [example_newer, creeping[0]] { copy_in("demo.tle", text) }
    expect afternoon_lines(process, redated("27007.00050000", " 92.0000"))
      == ["shifted: rise 16:20:36Z (-43s), set 16:42:25Z (-43s)"]
  })
}

test "a start prints nothing with a lower threshold, and the next update does" with scenarios {
  at_noon(() => {
    var process = start_command(arguments.replace("30s", "2m"))
    for text in [example_newer, creeping[2]] { copy_in("demo.tle", text) }
    restart(edit process)
    expect afternoon_lines(process, creeping[3])
      == ["shifted: rise 16:22:17Z (+78s), set 16:44:07Z (+79s)"]
  })
}

test "a station that has moved starts from its next schedule, and the others go on" with scenarios {
  at_noon(() => {
    var process = start_command(arguments)
    for text in [example_newer, creeping[0]] { copy_in("demo.tle", text) }
    write_file("stations.csv", stations_csv.replace("-0.1,35", "-0.1,36"))
    restart(edit process)
    expect afternoon_lines(process, creeping[1]) == [] and process.stdout().contains("at Harbor")
    expect afternoon_lines(process, creeping[2])
      == ["shifted: rise 16:21:58Z (+39s), set 16:43:47Z (+39s)"]
  })
}

test "a told pass that has moved beyond the day is dropped when it disappears" with scenarios {
  starting_at(moment("2027-01-06T20:50:00Z"), () => {
    process = start_with(trio, arguments)
    expect schedule(99003).contains("rise 2027-01-07T20:48:33Z")
    expect lines_after(process, redated("27007.00350000", "348.5000", gamma)).any(
      line => line.starts_with(
        "shifted: GAMMA (99003) at Hilltop: rise 2027-01-07T20:54:28Z (+355s)"
      ) and line.ends_with("set 2027-01-07T21:01:21Z (+264s)")
    )

    expect lines_after(process, redated("27007.00360000", "288.5000", gamma)).has(
      "dropped: GAMMA (99003) at Hilltop: rise 2027-01-07T20:54:28Z, peak 1.4° 2027-01-07T20:57:54Z, set 2027-01-07T21:01:21Z"
    )
  })
}

test "an agenda that's the first to list a pass sets its told times" with scenarios {
  has_crash = each(false, true)
  starting_at(moment("2027-01-06T16:25:00Z"), () => {
    var process = start_booking()
    wait(15m)
    expect lines_after(process, creeping[0]) == []
    expect agenda().contains("T16:36:29Z") and not schedule(99002).contains("T16:36:29Z")
    if has_crash {
      kill(process)
      process = start_booking()
    }

    expect afternoon_lines(process, redated("27007.00023148", " 38.5000", beta)) == []
    expect afternoon_lines(process, redated("27007.00046296", " 38.5000", beta))
      == ["shifted: BETA (99002) at Hilltop: rise 16:37:07Z (+38s), set 16:59:09Z (+39s)"]
  })
}

test "an agenda leaves the told times that a pass has" with scenarios {
  at_noon(() => {
    process = start_booking()
    expect lines_after(process, creeping[0]) == []
    wait(2h)
    expect afternoon_lines(process, creeping[1])
      == ["shifted: rise 16:21:38Z (+39s), set 16:43:27Z (+39s)"]
  })
}

test "an older catalog's told times are its reported set's, even if a report was still to come"
    with scenarios {
  newest = each(copy example_newer, creeping[0])
  at_noon(() => {
    write_older_catalog(newest, example_newer)
    process = start_command(arguments)
    wait(2s)
    expect process.stdout() == ""
    expect afternoon_lines(process, creeping[1])
      == ["shifted: rise 16:21:38Z (+39s), set 16:43:27Z (+39s)"]
  })
}

test "whatever fails during an update, the told times survive" with scenarios {
  set_time_limit(120s)
  interrupted = each(0, 1)  // The first of these updates has no line, and the second has one.
  at_noon(() => {
    var process = start_command(arguments), printed = ""
    copy_in("demo.tle", example_newer)
    for i, text in creeping {
      write_file("in/demo.tle", text)
      if i == interrupted {
        simulate(() => wait(3s))
        kill(process)
        printed = process.stdout()
        write_file("in/demo.tle", text)
        process = start_command(arguments)
      }

      wait(3s)
    }

    // A crash may repeat a line.
    var lines = afternoon_times(printed + process.stdout())
    lines.dedup()
    expect lines == [
      "shifted: rise 16:21:38Z (+39s), set 16:43:27Z (+39s)",
      "shifted: rise 16:22:17Z (+39s), set 16:44:07Z (+40s)",
    ]
  })
}

// What someone knows who reads every line and every schedule, and nothing else.
data Operator { told: List<Listed> = [], last_schedule: List<Listed> = [] }

// No pass moves nearly this far in these tests, and they're almost two hours apart.
fn Listed.is_same_pass(self, other: Listed) -> Bool {
  @station == other.station and -30m < @rise - other.rise < 30m
}

fn Listed.is_within_30s(self, other: Listed) -> Bool {
  -30s <= @rise - other.rise <= 30s and -30s <= @set - other.set <= 30s
}

fn Operator.read_report(edit self, report: Str) {
  var mentioned = List<Listed>()
  for line in report.lines() {
    words = line.replace(",", "").words().list()
    moves = words.filter_map(word => word.strip_prefix("(")?.strip_suffix("s)")?.to_int())
    [kind, _, _, _, station, _, rise, _, elevation, peak, _, set] =
      words.filter(word => not word.ends_with("s)")) else panic("a line has another form")
    now = Listed {
      station: station.trim_suffix(":"),
      rise: moment(rise),
      peak: moment(peak),
      set: moment(set),
      elevation,
    }

    expect not mentioned.any(other => other.is_same_pass(now))
    mentioned.push(now)

    if kind == "shifted:" {
      from = Listed { ..now, rise: now.rise - 1s * moves[0], set: now.set - 1s * moves[1] }
      expect not from.is_within_30s(now)
      known = @told.first_where(pass => pass.is_same_pass(now) and not pass.is_within_30s(now))
        else @last_schedule.first_where(pass => pass.is_same_pass(now))
      if known is some(was) { expect (from.rise, from.set) == (was.rise, was.set) }
    }

    @told.retain(pass => not pass.is_same_pass(now))
    if kind != "dropped:" { @told.push(now) }
  }
}

fn Operator.read_schedule(edit self) {
  @last_schedule = listed_passes()
  for now in @last_schedule {
    if @told.first_where(pass => pass.is_same_pass(now)) is some(told) {
      expect told.is_within_30s(now)
    } else {
      @told.push(now)
    }
  }
}

type DayStep = update(Degrees) | nudge | pause(Hours) | restart | crash

test "whatever the updates and restarts, no pass is far from the times that were told" (
  steps: [DayStep; 10],
) with scenarios {
  set_time_limit(120s)
  at_noon(() => {
    var process = start_command(arguments), operator = Operator {}, anomaly = 260
    for i, step in [DayStep.update(0)] + copy steps[..] {
      var printed = process.stdout().size
      match step {
        :update(degrees) => anomaly += degrees
        :nudge => anomaly -= 1
        :pause(hours) => {
          move_clock(1h * hours)

          // The operator has to see the renewed schedule before the next step replaces it.
          wait(2m)
        }
        :restart | :crash => {
          if step is :crash { kill(process) } else { stop(process) }
          process = start_command(arguments)
          printed = 0
        }
      }

      if step is :update(_) | :nudge {
        set = oscar(noon + 1s * i)
        copy_in("a", "OSCAR\n{set.line1}\n{patched(set.line2, :mean_anomaly, "{anomaly}")}\n")
      } else {
        wait(2s)
        expect process.stdout().size == printed
      }

      operator.read_report(process.stdout()[printed..])
      operator.read_schedule()
    }
  })
}
