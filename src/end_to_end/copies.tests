// A file that's unfinished, damaged or unusual gives only its whole and valid sets.
import io
import sim
import server/scenarios {
  becomes_true, main_host, read_file, remove_file, start_command, wait, write_file,
}
import /src/main { with_club }
import /src/samples { beta, edited, example_newer, example_older, oscar, patched }
import ./club { arguments, at_noon, copy_in, lines_after, restart, start_with }
import ./output {
  held_lines, is_scheduled_from, is_scheduled_from_newer, schedule, schedule_names, warnings,
}
import ./sets { file_text }

test "a half-copied or damaged set is rejected, and the whole one is then accepted" with scenarios {
  with_club(epoch => {
    process = start_command(arguments)
    copy_in("a", file_text(epoch))
    better = file_text(epoch + 2m)
    copy_in("a", better[..76])
    copy_in("a", better[..better.size - 2])
    copy_in("a", better.replace("101.99", "101.98"))
    expect is_scheduled_from(epoch) and process.stdout() == ""
    expect warnings(process) == [
      `warn: rejected line=2 reason="line 2 is missing" file="a"`,
      `warn: rejected line=2 reason="line 2 is cut short or malformed" file="a"`,
      `warn: rejected line=2 reason="line 2 fails its checksum" file="a"`,
    ]

    copy_in("a", better)
    expect is_scheduled_from(epoch + 2m) and process.stdout().contains("shifted")
  })
}

test "a damaged set doesn't keep out the others in its file" with scenarios {
  with_club(epoch => {
    _process = start_command(arguments)
    damaged = file_text(epoch, 2).replace("101.99", "101.98")
    copy_in("a", file_text(epoch, 1) + damaged + file_text(epoch, 3))
    expect is_scheduled_from(epoch, 1) and schedule(2) == "" and is_scheduled_from(epoch, 3)
  })
}

test "a set that's indented is logged as rejected, and doesn't name the next one" with scenarios {
  with_club(epoch => {
    process = start_command(arguments)
    indented = file_text(epoch, 1).lines().map(line => "  {line}\n").join("")
    copy_in("a", "{indented}{file_text(epoch, 2).trim_prefix("OSCAR\n")}")
    expect process.stderr().contains("warn: rejected line=3 ")
    expect schedule(1) == "" and schedule(2).starts_with("00002, from the elements")
  })
}

type CopyStart = overwrite | truncate | remove

// The writer doesn't hold the file open, so only the file's size and time can give it away.
test "a copy that begins at any point of a read isn't used until it's whole" with scenarios {
  operation = each(1..=25)
  start = each(CopyStart.all)
  with_club(epoch => {
    process = start_command(arguments)
    wait(1s)
    older = file_text(epoch)
    spliced = file_text(epoch + 2m)  // This has the newer line 1, on the older line 2.
    line2 = patched(oscar(epoch).line2, :ascending_node, " 20.0100")
    newer = spliced.replace(oscar(epoch).line2, line2)

    write_file("in/a", older)
    (_, was_read) = sim.pause_at_file_operation(
      operation,
      1m,
      () => becomes_true(3s, () => read_file("in/a") != older),
      _ => {
        match start {
          :overwrite => write_file("in/a", spliced)
          :truncate => write_file("in/a", "")
          :remove => remove_file("in/a")
        }

        process.stderr().contains("accepted")
      },
    )

    if operation == 25 { expect was_read == true }  // So no point of the read was left out.
    wait(500ms)
    copy_in("a", newer)
    expect is_scheduled_from(epoch + 2m) and read_file("state/catalog.json")?.count(line2) == 2
    expect not process.stderr().contains("warn")

    // The whole set would have corrected the spliced one, which would only show in the log.
    expect process.stderr().count("accepted satellite=\"07530\" epoch={oscar(epoch + 2m).epoch}")
      == 1
  })
}

test "a file that's kept open gets one warning, and its set is accepted once it's closed"
    with scenarios {
  at_noon(() => {
    process = start_command(arguments)
    main_host().run_function(() => {
      file = io.open_to_write("in/slow.tle")
      file.add(example_newer)
      wait(9m)
      expect not process.stderr().contains("warn")
      wait(16m)
      expect process.stderr().count("warn") == process.stderr().count("slow.tle") == 1
      expect schedule(99001) == ""
      _ = take file
    })

    wait(2s)
    expect is_scheduled_from_newer()
  })
}

const largest_file = 67_108_864

// DEMOSAT's set, and then short lines of text.
fn padded_to(size: Int) -> Text {
  line = "{"No passes were worked this week. ".repeat(3)}\n"
  "{example_newer}{line.repeat(size / line.size)}"[..size]
}

test "a file of over 64 MiB is skipped with one warning, until it's smaller" with scenarios {
  set_time_limit(120s)
  at_noon(() => {
    var process = start_with(padded_to(largest_file + 1), arguments)
    for _ in 0..2 {
      wait(5m)
      expect process.stderr().lines() == [
        "info: started stations=2 satellites=0",
        `warn: skipped file="all.tle" reason=it's too large, at over 64 MiB`,
      ]

      expect schedule_names() == []
      restart(edit process)
    }

    main_host().run_function(() => io.open_to_write("in/all.tle").resize(largest_file))
    wait(5s)  // The fake disk takes 2 ms for each 64 KB.
    expect is_scheduled_from_newer()
  })
}

test "a file with a very long line is skipped as not text, and none of its sets is used"
    with scenarios {
  at_noon(() => {
    process = start_command(arguments)
    copy_in("big.txt", "{beta}{"x".repeat(2_000_000)}\n")
    wait(5m)
    expect schedule_names() == []
    expect process.stderr().lines() == [
      "info: started stations=2 satellites=0",
      `warn: skipped file="big.txt" reason=it isn't a text file`,
    ]
  })
}

test "a set whose drag has a two-digit exponent is accepted, and kept" with scenarios {
  at_noon(() => {
    var process = start_with(example_older, arguments)
    expect lines_after(process, edited(example_newer, :drag, "87000+10")) == []
    expect warnings(process)
      == [`warn: rejected line=2 reason="its drag isn't valid" file="update.tle"`]

    lines = lines_after(process, edited(example_newer, :drag, "87000-10"))
    expect lines.size == 17
    expect lines.count(line => line.starts_with("shifted: DEMOSAT (99001) at Hilltop: ")) == 10
    expect lines.count(line => line.starts_with("shifted: DEMOSAT (99001) at Harbor: ")) == 7
    expect lines[2]
      == "shifted: DEMOSAT (99001) at Hilltop: rise 2027-01-07T16:20:59Z (+48s), peak 60.1° 2027-01-07T16:31:53Z, set 2027-01-07T16:42:48Z (+52s)"

    remove_file("in/update.tle")
    restart(edit process)
    expect is_scheduled_from_newer() and held_lines().contains(" 87000-10 0  9990\n")
  })
}
