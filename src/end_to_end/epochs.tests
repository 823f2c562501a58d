// An epoch that's far from the clock gets a warning, or is rejected.
import server/scenarios { move_clock, start_command, wait, write_file }
import /src/main { with_club }
import /src/samples { example_newer, moment, oscar, patched }
import ./club {
  afternoon_lines, arguments, at_noon, clock, copy_in, demosat_row, noon, only_wanted, restart,
  start_with, stop, write_older_catalog, write_rows,
}
import ./output { held_lines, is_scheduled_from, is_scheduled_from_newer, schedule, warnings }
import ./sets { beta_at, creeping, file_text, redated }

const too_old = "warn: this epoch is more than 30 days old"
const too_early = "warn: this epoch is in the future, and outranks all sets until then"

test "an epoch more than seven days ahead is rejected, and keeps no real set out" with scenarios {
  at_noon(() => {
    process = start_command(arguments)
    for text in [example_newer, redated("28007.00000000"), redated("27014.60000000")] {
      copy_in("demo.tle", text)
    }

    expect process.stdout() == "" and is_scheduled_from_newer()
    reason = `reason="its epoch is more than seven days after the clock" file="demo.tle"`
    expect warnings(process) == [
      `warn: rejected satellite="99001" epoch=2028-01-07T00:00:00.000Z ` + reason,
      `warn: rejected satellite="99001" epoch=2027-01-14T14:24:00.000Z ` + reason,
    ]

    expect afternoon_lines(process, creeping[1])
      == ["shifted: rise 16:21:38Z (+39s), set 16:43:27Z (+39s)"]

    copy_in("demo.tle", redated("27014.50000000"))
    expect schedule(99001).contains("elements of 2027-01-14T12:00:00Z")
    expect process.stderr().count("warn: this epoch is in the future") == 1
  })
}

test "whatever epoch is typed, a real set is used again within seven days" with scenarios {
  lead = each(1m, 25h, 167h, 169h, 24h * 31, 24h * 365, 24h * 365 * 29)
  is_first = each(false, true)
  at_noon(() => {
    _process = start_command(arguments)
    if not is_first { copy_in("a", file_text(noon)) }
    copy_in("a", file_text(noon + lead) + file_text(noon, 1))
    expect is_scheduled_from(noon + lead) == (lead <= 168h) and is_scheduled_from(noon, 1)

    move_clock(168h)
    copy_in("a", file_text(noon + 168h))
    expect is_scheduled_from(noon + 168h)
  })
}

test "a set that was too far ahead is judged again after a change or a start" with scenarios {
  has_restart = each(false, true)
  at_noon(() => {
    var process = start_command(arguments)
    copy_in("a", file_text(noon + 192h))
    expect process.stderr().contains("info: read sets=0 rejected=1")
    move_clock(24h)
    wait(5m)
    expect schedule() == ""

    if has_restart { restart(edit process) } else { copy_in("a", file_text(noon + 192h)) }
    expect is_scheduled_from(noon + 192h)
  })
}

test "an epoch a few days in the future is accepted with a warning" with scenarios {
  with_club(epoch => {
    process = start_command(arguments)
    copy_in("a", file_text(epoch + 24h * 6))
    expect is_scheduled_from(epoch + 24h * 6) and process.stderr().contains("in the future")
  })
}

test "a far-future set that's in the catalog stays, and each start warns about it" with scenarios {
  at_noon(() => {
    mistyped = redated("28007.00000000")
    write_older_catalog(mistyped, mistyped)
    write_file("in/a", example_newer)
    for _ in 0..2 {
      process = start_command(arguments)
      wait(2s)
      stop(process)
      expect warnings(process) == [
        `warn: this epoch is in the future, and outranks all sets until then satellite="99001" epoch=2028-01-07T00:00:00.000Z`,
      ]

      expect mistyped.ends_with(held_lines()) and schedule(99001).contains("elements of 2028")
    }
  })
}

test "a set that's over 30 days old is used, with a warning as it's accepted" with scenarios {
  (epoch, warnings) = each(("26341.00000000", 1), ("26343.00000000", 0))
  at_noon(() => {
    process = start_command(arguments)
    for text in [redated(epoch), redated(epoch), redated("26300.00000000")] { copy_in("a", text) }
    warning = `warn: this epoch is more than 30 days old satellite="99001" epoch=2026-12-07T00:00`
    expect process.stderr().count("warn") == process.stderr().count(warning) == warnings
    expect schedule(99001).contains("rise")
  })
}

test "a set that's warned of as it's accepted isn't warned of again" with scenarios {
  at_noon(() => {
    process = start_with(redated("26341.00000000"), arguments)
    wait(3h)
    expect warnings(process)
      == ["{too_old} satellite=\"99001\" epoch=2026-12-07T00:00:00.000Z file=\"all.tle\""]
  })
}

fn wait_until(time: Str) { wait(moment("2027-01-07T{time}:00Z") - clock()) }

test "a held set that passes 30 days gets one warning in each run" with scenarios {
  at_noon(() => {
    var process = start_with(redated("26342.60000000"), arguments)
    wait_until("14:20")
    expect process.stderr().contains("accepted") and warnings(process) == []

    warning = "{too_old} satellite=\"99001\" epoch=2026-12-08T14:24:00.000Z"
    for time in ["15:30", "20:00"] {
      wait_until(time)
      expect warnings(process) == [warning] and process.stdout() == ""
    }

    restart(edit process)
    expect warnings(process) == [warning] and schedule(99001).contains("rise")
  })
}

test "an odd epoch gets its warning once its satellite is no longer left out" with scenarios {
  (epoch, expected): (Str, List<Text>) = each(
    ("26172.50000000", ["{too_old} satellite=\"99002\" epoch=2026-06-21T12:00:00.000Z"]),
    ("27013.00000000", ["{too_early} satellite=\"99002\" epoch=2027-01-13T00:00:00.000Z"]),
    ("27008.00000000", []),
  )

  at_noon(() => {
    write_rows(demosat_row)
    var process = start_with("{example_newer}{beta_at(epoch)}", only_wanted)
    wait(3h)
    expect warnings(process) == [] and process.stdout() == ""
    restart(edit process, only_wanted)
    expect warnings(process) == []

    write_rows("{demosat_row}Harbor,99002,30\n")
    restart(edit process, only_wanted)
    expect warnings(process) == expected and schedule(99002).contains("rise")
  })
}

test "a file's warnings come in its order, and a start's come with the future epochs first"
    with scenarios {
  at_noon(() => {
    var process = start_with(redated("26341.00000000") + beta_at("27013.00000000"), arguments)
    of_age = "{too_old} satellite=\"99001\" epoch=2026-12-07T00:00:00.000Z"
    of_future = "{too_early} satellite=\"99002\" epoch=2027-01-13T00:00:00.000Z"
    expect warnings(process) == ["{of_age} file=\"all.tle\"", "{of_future} file=\"all.tle\""]

    restart(edit process)
    expect warnings(process) == [of_future, of_age]
  })
}

// These steps move the clock by six hours at a time, and each epoch passes 30 days between two.
type Quarters = Int where -2 <= it <= 3
type Dating = aging(Quarters) | ahead
type AgeStep = copy_in(Dating, is_corrected: Bool) | pause | restart(is_left_out: Bool)

fn Dating.epoch(self) -> Moment {
  match self {
    :aging(quarters) => noon - 720h + 6h * quarters + 3h
    :ahead => noon + 33h
  }
}

// The warnings that one run owes about one satellite. A set is an epoch, and whether it's
// corrected.
data Owed { is_left_out: Bool, old_sets: List<(Moment, Bool)> = [], early_sets: Int = 0 }

fn Owed.note(edit self, set: (Moment, Bool), is_new_to_run: Bool) {
  if @is_left_out { return }
  if clock() - set.0 > 720h { @old_sets.push_unique(set) }
  if is_new_to_run and set.0 - clock() > 24h { @early_sets += 1 }
}

test "however a run comes to use an old set, it warns of that set once" (
  is_left_out: Bool,
  steps: [AgeStep; 10],
) with scenarios {
  set_time_limit(120s)
  at_noon(() => {
    write_rows("")
    var process = start_with("", if is_left_out { only_wanted } else { arguments })
    var owed = Owed { is_left_out }, held: (Moment, Bool)? = none, pauses = 0
    for step in steps {
      match step {
        :copy_in(dating, is_corrected) => {
          set = oscar(dating.epoch())
          line2 = patched(set.line2, :mean_anomaly, if is_corrected { "261" } else { "260" })
          copy_in("a", "{set.line1}\n{line2}\n")
          offered = (set.epoch, is_corrected)
          if held is not some(was) or (offered != was and set.epoch >= was.0) {
            held = offered
            owed.note(offered, is_new_to_run: true)
          }
        }
        :pause => {
          pauses += 1
          move_clock(noon + 6h * pauses - clock())
          wait(65m)
        }
        :restart(is_now_left_out) => {
          restart(edit process, if is_now_left_out { only_wanted } else { arguments })
          owed = Owed { is_left_out: is_now_left_out }
        }
      }

      if held is some(set) { owed.note(set, is_new_to_run: step is :restart(_)) }
      logged = warnings(process).map(line => "{line.trim_suffix(" file=\"a\"")}")
      expect logged.filter(line => not line.starts_with(too_early))
        == owed.old_sets.map(((epoch, _)) => "{too_old} satellite=\"07530\" epoch={epoch}")
      expect logged.count(line => line.starts_with(too_early)) == owed.early_sets
    }
  })
}
