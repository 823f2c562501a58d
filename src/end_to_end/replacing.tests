// Only a later epoch, or a correction in its own file, replaces a satellite's set.
import tasks
import server/scenarios { read_file, remove_file, start_command, wait, write_file }
import /src/main { with_club }
import /src/samples { edited, example_newer, example_older, oscar, patched }
import ./club {
  afternoon_lines, arguments, at_noon, copy_in, kill, lines_after, noon, restart, stop,
  write_older_catalog,
}
import ./output { held_lines, is_scheduled_from, is_scheduled_from_newer, schedule }
import ./sets { file_text }

test "an older set never replaces a newer one, even after a restart" with scenarios {
  with_club(epoch => {
    first = start_command(arguments)
    copy_in("amateur.txt", file_text(epoch))
    copy_in("amateur.txt", file_text(epoch - 1h))
    stop(first)

    second = start_command(arguments)
    wait(2s)
    expect is_scheduled_from(epoch)
    for process in [first, second] {
      expect process.stdout() == "" and process.stderr().contains("info: superseded")
    }
  })
}

test "a correction is logged in the same way as a later set" with scenarios {
  at_noon(() => {
    process = start_command(arguments)
    for text in [example_older, example_newer] { copy_in("demo.tle", text) }
    expect lines_after(process, edited(example_newer, :mean_anomaly, " 88.6000"), "demo.tle") == []
    expect process.stderr().lines() == [
      "info: started stations=2 satellites=0",
      `info: accepted satellite="99001" epoch=2027-01-06T00:00:00.000Z file="demo.tle"`,
      `info: read sets=1 rejected=0 file="demo.tle"`,
      `info: accepted satellite="99001" epoch=2027-01-07T00:00:00.000Z file="demo.tle"`,
      `info: superseded satellite="99001" epoch=2027-01-06T00:00:00.000Z by=2027-01-07T00:00:00.000Z file="demo.tle"`,
      `info: read sets=1 rejected=0 file="demo.tle"`,
      `info: accepted satellite="99001" epoch=2027-01-07T00:00:00.000Z file="demo.tle"`,
      `info: superseded satellite="99001" epoch=2027-01-07T00:00:00.000Z by=2027-01-07T00:00:00.000Z file="demo.tle"`,
      `info: read sets=1 rejected=0 file="demo.tle"`,
    ]
  })
}

test "a set with no title loses the satellite's name, and a title alone doesn't bring it back"
    with scenarios {
  at_noon(() => {
    process = start_command(arguments)
    copy_in("demo.tle", example_older)
    lines = lines_after(process, example_newer.trim_prefix("DEMOSAT\n"), "demo.tle")
    expect lines.size == 17
    expect lines[2]
      == "shifted: 99001 at Hilltop: rise 2027-01-07T16:20:59Z (+48s), peak 60.1° 2027-01-07T16:31:53Z, set 2027-01-07T16:42:48Z (+52s)"

    expect lines_after(process, example_newer, "demo.tle") == []
    expect schedule(99001).starts_with("99001, from the elements of 2027-01-07T00:00:00Z\n")
  })
}

type Satellite = Int where 1 <= it <= 2
type Minutes = Int where 0 <= it <= 5

test "when several people copy at once, each satellite ends with its latest set" (
  copies: [(Satellite, Minutes); 5],
) with scenarios {
  with_club(epoch => {
    process = start_command(arguments)
    _ = tasks.map_index(copies.size, i => {
      (satellite, minutes) = copies[i]
      text = file_text(epoch + 1m * minutes, satellite)
      write_file("in/{i}", text[..100])
      _ = tasks.sleep(700ms * i)
      write_file("in/{i}", text)
    })

    wait(2s)
    stop(process)
    for (satellite, _) in copies {
      latest = copies.filter(each => each.0 == satellite).map(each => each.1).max()
        else panic("it has one")
      expect is_scheduled_from(epoch + 1m * latest, satellite)
    }
  })
}

// What's left by writing the first 90 bytes of newer.tle over older.tle.
const mixture: Text = "{example_newer[..90]}{example_older[90..]}"

test "a finished copy repairs an interrupted one" with scenarios {
  has_restart = each(false, true)
  at_noon(() => {
    var process = start_command(arguments)
    copy_in("demo.tle", example_older)
    copy_in("demo.tle", mixture)
    expect schedule(99001).contains("rise 2027-01-07T15:28:19Z")

    if has_restart { restart(edit process) }
    logged = process.stderr().size
    expect afternoon_lines(process, example_newer)
      == ["shifted: rise 16:20:59Z (+3160s), set 16:42:48Z (+3231s)"]
    expect is_scheduled_from_newer() and process.stderr()[logged..].starts_with("info: accepted")
  })
}

test "wherever an overwrite stops, the finished copy's set is the one that's used" with scenarios {
  set_time_limit(120s)
  written = each(0..example_newer.size)
  at_noon(() => {
    _process = start_command(arguments)
    copy_in("a", example_older)
    copy_in("a", "{example_newer[..written]}{example_older[written..]}")
    copy_in("a", example_newer)
    expect is_scheduled_from_newer() and example_newer.ends_with(held_lines())
  })
}

// This is the limit that README.md gives, and its way out.
test "after an abandoned overwrite, another file's whole set gets a warning until the entry is removed"
    with scenarios {
  at_noon(() => {
    first = start_command(arguments)
    copy_in("a", example_older)
    copy_in("a", "{example_newer[..96]}{example_older[96..]}")
    copy_in("b", example_newer)
    stop(first)
    line2 = example_newer.lines()[2]
    expect read_file("state/catalog.json")?.count(line2) == 0
    expect first.stderr().contains("warn: ignored, since other elements have this epoch")

    remove_file("in/a")
    write_file("state/catalog.json", `{"satellites": []}`)
    _second = start_command(arguments)
    wait(2s)
    expect read_file("state/catalog.json")?.count(line2) == 2
  })
}

test "a set with the same epoch is ignored while the held set's file still has it" with scenarios {
  at_noon(() => {
    var process = start_command(arguments)
    for _ in 0..2 {
      copy_in("b.tle", example_newer)
      copy_in("a.tle", mixture)
    }

    expect process.stderr().count("warn: ignored, since other elements have this epoch") == 2
    expect process.stdout() == ""

    restart(edit process)
    copy_in("b.tle", mixture + example_newer)
    expect process.stdout() == "" and is_scheduled_from_newer()
  })
}

test "a set in an older catalog counts as given by the first file that it's read from"
    with scenarios {
  at_noon(() => {
    write_older_catalog(mixture, mixture)
    first = start_command(arguments)
    copy_in("a", example_newer)
    for name in ["b", "c"] { copy_in(name, mixture) }
    kill(first)

    second = start_command(arguments)
    copy_in("c", example_newer)
    expect mixture.ends_with(held_lines()) and first.stdout() + second.stdout() == ""
    copy_in("b", example_newer)
    expect is_scheduled_from_newer()
  })
}

// One of three different sets for each of two epochs.
data Version { is_later: Bool, anomaly: Anomaly }
type Anomaly = Int where 1 <= it <= 3
type FileName = a | b
type FileStep = write(FileName, [Version?; 3]) | restart

fn Version.lines(self) -> Text {
  set = oscar(if @is_later { noon } else { noon - 1h })
  "{set.line1}\n{patched(set.line2, :mean_anomaly, "{@anomaly}")}\n"
}

test "only a later epoch or a correction in its own file replaces a set" (steps: [FileStep; 8])
    with scenarios {
  set_time_limit(120s)
  at_noon(() => {
    var process = start_command(arguments), held: (FileName, Version)? = none
    for step in steps {
      match step {
        :restart => restart(edit process)
        :write(file, drawn) => {
          versions = drawn.filter_map(version => version)
          copy_in(file.name, versions.map(version => version.lines()).join(""))
          if versions.min_by(version => not version.is_later) is some(best) {
            if held is not some((source, set))
                or best.is_later > set.is_later
                or (best.is_later == set.is_later and file == source and not versions.has(set)) {
              held = (file, best)
            }
          }
        }
      }

      expect held_lines() == (held.map(((_, set)) => set.lines()) else "")
    }

    // However the files now disagree, reading them again changes nothing.
    before = (held_lines(), process.stdout())
    for name in ["a", "b", "a"] { copy_in(name, read_file("in/{name}") else "") }
    expect (held_lines(), process.stdout()) == before
  })
}
