// These tests start the real main with a setup that's wrong. Those in end_to_end/ run it for each
// of its rules.
import server/scenarios {
  CommandResult, checkpoint, read_file, run_command, start_command, wait, write_file,
}
import ./end_to_end/club {
  arguments, at_noon, copy_in, demosat_row, only_wanted, start_with, stop, wanted_csv,
  with_turnaround, write_rows,
}
import ./end_to_end/output { is_scheduled_from }
import ./end_to_end/sets { file_text }

pub const stations_csv =
  "name,latitude,longitude,altitude_m\nHilltop,51.5,-0.1,35\nHarbor,-33.9,151.2,5\n"

// Runs a scene on a simulated machine that has the real main, a stations file and an empty folder
// to watch. The scene gets an epoch for its first set.
pub fn with_club(scene: fn(Moment)) {
  files: [(Str, [u8]); 2] = [("stations.csv", stations_csv), ("in/.keep", "")]
  scenarios.run(
    main,
    autostart: false,
    files: files,
    () => scene(Moment.from_ms(checkpoint().at).round_down(24h)),
  )
}

test "a mistake in the setup is named" with scenarios {
  with_club(_ => {
    expect run_command(arguments.replace("30s", "1.5s")).exit_code == 2
    expect run_command(arguments.replace("stations.csv", "none.csv")) == CommandResult {
      exit_code: 2,
      stderr: "pass-refresher: none.csv: no such file or folder\n",
    }

    expect run_command(arguments.replace("in ", "out "))
      == CommandResult { exit_code: 1, stderr: "pass-refresher: out: no such file or folder\n" }
    expect run_command(arguments.replace("--state state", "--state in/")).stderr
      == "pass-refresher: --state would put files in the folder that's watched\n"

    write_file("stations.csv", "{stations_csv}Harbor,0,0,0\n")
    expect run_command(arguments) == CommandResult {
      exit_code: 2,
      stderr: "pass-refresher: stations.csv: Harbor is listed twice\n",
    }
  })
}

test "a mistake in the wanted file is named" with scenarios {
  (row, reason) = each(
    ("Hilltop,99002,10", "99002 is listed twice for Hilltop"),
    ("Moor,99001,10", `"Moor" isn't in the stations file`),
    ("Harbor,99001,91", "least_peak: must be from 0 to 90, on line 6"),
  )

  at_noon(() => {
    expect run_command(with_turnaround) == CommandResult {
      exit_code: 2,
      stderr: "pass-refresher: wanted.csv: no such file or folder\n",
    }

    write_file("wanted.csv", "{wanted_csv}{row}\n")
    expect run_command(with_turnaround)
      == CommandResult { exit_code: 2, stderr: "pass-refresher: wanted.csv: {reason}\n" }
  })
}

test "the turnaround is a whole number of seconds, up to 30 minutes" with scenarios {
  at_noon(() => {
    write_file("wanted.csv", wanted_csv)
    for turnaround in ["31m", "1801s", "1.5s", "-1s", "soon"] {
      result = run_command(with_turnaround.replace("2m", turnaround))
      expect result.exit_code == 2 and result.stderr.contains("--turnaround")
    }

    for turnaround in ["0s", "30m"] {
      stop(start_with("", with_turnaround.replace("2m", turnaround)))
    }
  })
}

test "--only-wanted needs --wanted, and takes no value" with scenarios {
  at_noon(() => {
    write_rows(demosat_row)
    result = run_command("{arguments} --only-wanted")
    expect result.exit_code == 2 and result.stderr.contains("--only-wanted needs --wanted")
    expect run_command("{only_wanted}=yes").exit_code == 2
  })
}

test "a set's file isn't overwritten by its schedule" with scenarios {
  with_club(epoch => {
    write_file("passes/07530.txt", file_text(epoch))
    process = start_command("passes --stations stations.csv --state . --threshold 30s")
    wait(3s)
    expect read_file("passes/07530.txt") == file_text(epoch) and process.exit_code() == 2
  })
}

test "however the two folders are nested, no file is written in the watched one" with scenarios {
  watched = each("a", "passes", "a/passes", "a/passes/in")
  state = each(".", "a", "a/passes", "passes")
  with_club(epoch => {
    write_file("{watched}/set", file_text(epoch))
    process = start_command("{watched} --stations stations.csv --state {state} --threshold 30s")
    wait(3s)

    // The program logs each file that it finds there, so one of its own would show.
    reads = process.stderr().lines().filter(line => line.starts_with("info: read"))
    if process.exit_code() == 2 {
      expect reads.is_empty()
        and (watched == state or "{state}/passes".trim_prefix("./") == watched)
    } else {
      expect reads == [`info: read sets=1 rejected=0 file="set"`]
    }
  })
}

test "of two copies that start at once, one works and the other leaves" with scenarios {
  with_club(epoch => {
    copies = [start_command(arguments), start_command(arguments)]
    copy_in("a", file_text(epoch))
    refused = copies.filter(process => process.exit_code() is not none)
    expect refused.size == 1 and refused[0].exit_code() == 1
    expect refused[0].stderr() == "pass-refresher: another copy is using state\n"
    expect is_scheduled_from(epoch)
  })
}

test "a damaged catalog stops the program, and is left as it is" with scenarios {
  with_club(_ => {
    write_file("state/catalog.json", "[")
    result = run_command(arguments)
    expect result.exit_code == 1 and result.stderr.contains("state/catalog.json is damaged")
    expect read_file("state/catalog.json") == "["
  })
}
