import file_details
import system { Disks, FakeDisk, FakeLog }
import unix { FakeWatch }
import ./samples { iss_line1, iss_line2 }

with Fs, Disk, Disks, FileInfo, FileControl = FakeDisk.new(),
  Watch = FakeWatch.new(),
  Log = FakeLog.new()

fn titled(title: Str) -> Text { "{title}\n{iss_line1}\n{iss_line2}\n" }

fn empty_inbox() -> Inbox {
  io.make_folders("in")
  Inbox.open("in")
}

// Runs the inbox for this long, and returns the titles of the sets that it delivers.
fn Inbox.run_for(edit self, time: Duration) -> List<Text> {
  var titles = List<Text>()
  tasks.limit_waits(time, () => {
    while not tasks.is_canceled() {
      @collect((_, contents) => titles.append(contents.sets.map(set => set.name)))
      @wait()
    }
  })

  titles
}

test "a file is delivered once, and again each time it's rewritten" {
  io.make_folders("in")
  io.save("in/a", titled("before the start"))
  var inbox = Inbox.open("in")
  expect inbox.run_for(5m) == ["before the start"]
  io.save("in/a", titled("again"))
  io.save("in/b", titled("new"))
  expect inbox.run_for(1.5s) == ["again", "new"]
  expect inbox.run_for(5m).is_empty()
}

test "a file that keeps changing waits until it stops" {
  var inbox = empty_inbox()
  for version in 0..10 {
    io.save("in/a", titled("version {version}"))
    expect inbox.run_for(700ms).is_empty()
  }

  expect inbox.run_for(5m) == ["version 9"]
}

test "a file waits for a full second" {
  io.make_folders("in")
  io.save("in/a", titled("A"))
  var inbox = Inbox.open("in")
  expect inbox.run_for(999ms).is_empty()
  expect inbox.run_for(300ms) == ["A"]
}

test "a rewrite that keeps the size and the time, as by cp -p, is read too" {
  var inbox = empty_inbox()
  io.save("in/a", titled("A"))
  expect inbox.run_for(5s) == ["A"]

  before = io.stat("in/a") else panic("it was just saved")
  io.open_to_write("in/a").write_at(0, "B")
  file_details.set_times("in/a", before.modified, before.modified)
  expect io.stat("in/a") == before
  expect inbox.run_for(5s) == ["B"]
}

test "a file that never stops changing holds up no other" {
  var inbox = empty_inbox()
  for name in ["a", "busy"] { io.save("in/{name}", titled(name)) }
  for tick in 1..=100 { Watch.after(50ms * tick, :written, "in/busy") }
  expect inbox.run_for(2s) == ["a"]
}

test "a file waits for as long as its writer has it open" {
  var inbox = empty_inbox()
  file = io.open_to_write("in/a")
  file.add(titled("A"))
  expect inbox.run_for(5m).is_empty()
  _ = take file
  expect inbox.run_for(1.5s) == ["A"]
}

const holdup_warning = `warn: not read for ten minutes, since it's open for writing file="slow.tle"`

test "a file that's open for ten minutes gets one warning for each such wait" {
  var inbox = empty_inbox()
  for waits in 0..2 {
    file = io.open_to_write("in/slow.tle")
    file.write_at(0, titled("A"))
    expect inbox.run_for(9m + 59s).is_empty() and Log.lines.size == waits
    expect inbox.run_for(3s).is_empty() and Log.lines.size == waits + 1
    expect inbox.run_for(15m).is_empty()
    _ = take file
    expect inbox.run_for(1.5s) == ["A"]
  }

  expect Log.lines == [holdup_warning, holdup_warning]
}

test "a writer that keeps writing gets that warning too, and just once" {
  set_time_limit(120s)
  pause = each(500ms, 30s)
  is_kernel_silent = each(false, true)
  var inbox = empty_inbox()
  if is_kernel_silent {
    for _ in 0..10_000 { FileInfo.has_writer_in.answer_next(:unknown) }
  }

  file = io.open_to_write("in/slow.tle")
  for (time, warnings) in [(9m, 0), (2m, 1), (14m, 1)] {
    for _ in 0..time / pause {
      file.add("\n")
      _ = inbox.run_for(pause)
    }

    expect Log.lines.size == warnings
  }

  expect Log.lines == [holdup_warning]
}

test "a file that's open but has been read, or that's closed between writes, gets no warning" {
  set_time_limit(120s)
  var inbox = empty_inbox()
  io.save("in/read", titled("A"))
  expect inbox.run_for(5s) == ["A"]
  _writer = io.open_to_write("in/read")
  for _ in 0..1000 {
    io.open_to_write("in/growing").add("\n")
    _ = inbox.run_for(700ms)
  }

  expect Log.lines.is_empty()
}

test "a file that takes another's name has its own ten minutes" {
  var inbox = empty_inbox()
  _first = io.open_to_write("in/slow.tle")
  _ = inbox.run_for(6m)
  io.remove("in/slow.tle")
  _second = io.open_to_write("in/slow.tle")
  expect inbox.run_for(9m).is_empty() and Log.lines.is_empty()
  expect inbox.run_for(2m).is_empty() and Log.lines == [holdup_warning]
}

test "if the kernel won't say who has a file open, it waits for a close, or for a minute" {
  var inbox = empty_inbox()
  for _ in 0..400 { FileInfo.has_writer_in.answer_next(:unknown) }
  closed = io.open_to_write("in/a")
  stalled = io.open_to_write("in/b")
  closed.add(titled("closed"))
  stalled.add(titled("stalled"))
  expect inbox.run_for(30s).is_empty()
  _ = take closed
  expect inbox.run_for(29s) == ["closed"]
  expect inbox.run_for(3s) == ["stalled"]
}

test "a change that raises no event is found within about a minute" {
  var inbox = empty_inbox()
  Fs.files["in/a"] = titled("A").bytes
  expect inbox.run_for(62s) == ["A"]
}

test "a file that grows with no events, as on a share, is read again once it stops" {
  var inbox = empty_inbox()
  io.save("in/a", titled("A"))
  expect inbox.run_for(5s) == ["A"]
  for size in 2..=200 {
    Fs.files["in/a"] = titled("B".repeat(size)).bytes
    expect inbox.run_for(700ms).is_empty()
  }

  expect inbox.run_for(62s) == ["B".repeat(200)]
}

test "after lost events, every file is read again" {
  var inbox = empty_inbox()
  io.save("in/a", titled("A"))
  expect inbox.run_for(5s) == ["A"]
  Watch.emit(-1, :events_lost, false, 0, [])
  expect inbox.run_for(5s) == ["A"]
}

test "temporary names, subfolders and links aren't read" {
  var inbox = empty_inbox()
  io.make_folders("in/old")
  for path in ["in/.a.x81b", "in/a~", "in/old/a", "elsewhere"] {
    _ = Fs.write(system.any_path(path), titled("A"))
  }

  file_details.make_symlink("../elsewhere", "in/link")
  expect inbox.run_for(5m).is_empty()
  expect Log.lines.size == 1 and Log.lines[0].starts_with("warn: skipped file=\"link\"")
}

test "a file that can't be read holds up no other, and is tried again" {
  var inbox = empty_inbox()
  for name in ["a", "b"] { io.save("in/{name}", titled(name)) }
  io.save("in/binary", List.filled(max_line_bytes + 1, u8(0)))
  FileInfo.has_writer_in.answer_next(:failed(:other))
  expect inbox.run_for(5s) == ["b"]
  expect inbox.run_for(5m) == ["a"] and Log.lines.size == 2
}

const size_warning = `warn: skipped file="pass.iq" reason=it's too large, at over 64 MiB`

test "a large file gets one warning, however slowly it's copied, and another after a change" {
  var inbox = empty_inbox()
  file = io.open_to_write("in/pass.iq")
  for extra in 1..=3 {
    file.resize(max_file_bytes + extra)
    expect inbox.run_for(5s).is_empty() and Log.lines.is_empty()
  }

  _ = take file
  io.save("in/z", titled("Z"))
  expect inbox.run_for(1.5s) == ["Z"]
  expect inbox.run_for(5m).is_empty() and Log.lines == [size_warning]

  io.open_to_write("in/pass.iq").write_at(0, titled("A"))
  expect inbox.run_for(5m).is_empty() and Log.lines == [size_warning, size_warning]
}

test "a large file that may not be opened gets that one warning too" {
  var inbox = empty_inbox()
  file = io.open_to_write("in/pass.iq")
  file.resize(max_file_bytes + 1)
  file_details.set_metadata(file, mode: 0)
  _ = take file
  expect io.open("in/pass.iq") fails io.Error { reason: :denied, .. }
  expect inbox.run_for(5m).is_empty() and Log.lines == [size_warning]
}

test "a listing that fails is tried again" {
  var inbox = empty_inbox()
  io.save("in/a", titled("A"))
  Disk.open.answer_next(:failed(:other))
  expect inbox.run_for(5m) == ["A"] and Log.lines.size == 1
}

test "losing the folder is a failure" {
  var inbox = empty_inbox()
  io.remove("in")
  expect inbox.wait() fails FolderGone {}
}
