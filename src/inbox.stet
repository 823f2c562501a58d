// The shared folder. It hands over a file's sets only once the copy seems to be over. Checksums
// alone aren't enough: while a file is overwritten in place, a new line 1 can sit on an old line 2.
import file_watch { TreeWatch }
import io
import logging
import system
import tasks
import unix
import ./tle_file { Contents }

// How long a file has to stay the same before it's read.
const settle_time = 1s

// The kernel doesn't report what other machines write to a network share, so the folder is also
// listed this often. A file that couldn't be read is tried again just as often.
const sweep_interval = 1m

// How long to wait for a writer's close, if the kernel won't say whether the file is still open.
// Some writes, such as a truncation by name, are never followed by one.
const close_timeout = 1m

// How long a file waits for its writer before the log says so.
const patience = 10m

// Events are gathered for this long, so that a burst of them leads to one listing.
const gather_time = 200ms

// A larger file isn't read, since a stray recording would hold up every update.
const max_file_bytes = 64 << 20

// A file with a longer line isn't text.
const max_line_bytes = 1 << 20

pub data FolderGone {}

pub type Inbox { path: Path, watch: TreeWatch, files: Map<Text, Watched> = Map() }

// All that's known of the file with one name.
data Watched {
  sighting: Sighting? = none,
  is_unclosed: Bool = false,  // It has been written to since it was last closed.
  holdup: Holdup? = none,
}

// A file as it has been since some time. `due` is when to try reading it, or none once that's done.
data Sighting { stat: io.Stat, since: MonotonicTime, due: MonotonicTime? }

// A file's wait for its writer. It goes on when the file changes, and ends once no writer is found.
data Holdup { since: MonotonicTime, is_logged: Bool = false }

type Event =
  | written
  | closed
  | replaced  // It was created, removed or moved, so the name is another file's or nobody's.
  | unlisted  // The latest listing doesn't have it.
  | doubted   // Its metadata changed, or the folder may have changed unseen.

fn Watched.note(edit self, event: Event) {
  // Its size and time may be what they were, as after `cp -p`, so the file counts as a new one.
  @sighting = none
  match event {
    :written => @is_unclosed = true
    :closed => @is_unclosed = false  // The holdup goes on, since it may have another writer.
    :replaced => self = Watched {}
    :unlisted => @holdup = none
    :doubted => {}
  }
}

// What came of trying to read a file.
type Reading = finished(Contents) | unfinished | too_large | not_text

// The watch begins before the first listing, so that no file can arrive unseen between the two.
pub fn Inbox.open(path: Path) -> Inbox {
  Inbox { path, watch: file_watch.watch_tree_filtered(path, [], is_ignored) }
}

// rsync and editors keep unfinished work under such names.
fn is_ignored(name: [u8], is_folder: Bool) -> Bool {
  is_folder or name.starts_with(".") or name.ends_with("~")
}

// Passes on the name and contents of each file that has settled since the last call.
pub fn Inbox.collect(edit self, deliver: fn(Str, Contents)) {
  @visit_all(deliver) catch e {
    if tasks.is_canceled() or e.reason is :missing | :not_folder { fail e }

    // A network share may come back, and then every file is read afresh.
    logging.warn("can't list the folder", [("reason", "{e.reason}")])
    @doubt_all()
  }

  // A name that nothing is known of needs no record.
  @files.retain((_, file) => file != Watched {})
}

fn Inbox.doubt_all(edit self) {
  for _, edit file in @files { file.note(:doubted) }
}

fn Inbox.visit_all(edit self, deliver: fn(Str, Contents)) {
  folder = io.Folder.open_to_read(@path)
  entries = folder.list().filter(entry => not is_ignored(entry.name, entry.stat.kind is :folder))
  now = Clock.monotonic()
  for entry in entries {
    edit file = @files.get_or_insert(entry.name, Watched {})
    var sighting = Sighting { stat: entry.stat, since: now, due: now + settle_time }
    if file.sighting is some(known) and known.stat == entry.stat { sighting = known }
    is_due = sighting.due is some(due) and due <= now
    if is_due {
      sighting.due = file.visit(folder, entry.name, sighting, deliver)
    }

    file.sighting = sighting

    // A file that's written to all the time is never due, so it has to be asked about too.
    may_be_open = is_due or file.is_unclosed or file.holdup is not none
    if sighting.due is not none and may_be_open and file.has_writer(folder, entry.name) {
      file.note_holdup(entry.name)
    } else {
      file.holdup = none
    }
  }

  listed = Set.of(entries.map(entry => entry.name))
  for name, edit file in @files {
    if not listed.has(name) { file.note(:unlisted) }
  }
}

// If the file can't be opened, that's for `visit` to report.
fn Watched.has_writer(self, folder: io.Folder, name: Str) -> Bool {
  answer = folder.is_open_for_writing(name) catch _ { none }
  answer else @is_unclosed
}

fn Watched.note_holdup(edit self, name: Str) {
  now = Clock.monotonic()
  var holdup = @holdup else Holdup { since: now }
  if not holdup.is_logged and now - holdup.since >= patience {
    logging.warn("not read for ten minutes, since it's open for writing", [("file", "{name}")])
    holdup.is_logged = true
  }

  @holdup = holdup
}

// Tries to deliver one file. Returns when to try again, if there's a need to.
fn Watched.visit(
  self,
  folder: io.Folder,
  name: Str,
  sighting: Sighting,
  deliver: fn(Str, Contents),
) -> MonotonicTime? {
  reading = @read_if_finished(folder, name, sighting) catch e {
    if tasks.is_canceled() { fail e }
    if e.reason is :missing { return Clock.monotonic() + settle_time }

    warn_of_skipping(name, "{e.reason}")
    return if e.reason is :link | :not_file { none } else { Clock.monotonic() + sweep_interval }
  }

  match reading {
    :unfinished => return Clock.monotonic() + settle_time
    :finished(contents) => deliver(name, contents)
    :too_large => warn_of_skipping(name, "it's too large, at over 64 MiB")
    :not_text => warn_of_skipping(name, "it isn't a text file")
  }

  none
}

fn warn_of_skipping(name: Str, reason: LogLine) {
  logging.warn("skipped", [("file", "{name}"), ("reason", reason)])
}

fn Watched.read_if_finished(self, folder: io.Folder, name: Str, sighting: Sighting) -> Reading {
  // Once the last line has been read, the file is found to be as it was when it was sighted.
  claim if succeeds and result is :finished(_) {
    io.File.each_line returned _ and after io.File.each_line returned _ {
      any io.File.stat returned stat { stat == sighting.stat }
    }
  }

  // The kernel is asked first, and doesn't say that the file has a writer.
  claim before io.File.each_line {
    last io.Folder.is_open_for_writing(_, asked) returned answer
      and asked == name
      and answer != true
  }

  // The file has just been found to be no larger than 64 MiB.
  claim before io.File.each_line { last io.File.stat returned stat and stat.size <= 67_108_864 }

  if sighting.stat.size > max_file_bytes {
    // The verdict waits until the copy is over, so that a slow one doesn't get a warning at each
    // pause. A file that can't be opened gets it at once.
    is_finished = (@open_if_finished(folder, name, sighting) is not none) catch e {
      if tasks.is_canceled() or e.reason is :missing { fail e }
      true
    }

    return if is_finished { :too_large } else { :unfinished }
  }

  file = @open_if_finished(folder, name, sighting) else return :unfinished
  var parser = tle_file.Parser.new()
  file.each_line(max_line_bytes, line => parser.add_line(line)) catch e {
    if e.reason is :busy { return :unfinished }
    if e.reason is :too_large { return :not_text }
    fail e
  }

  if file.stat() == sighting.stat { :finished(parser.finish()) } else { :unfinished }
}

// Returns none if the file is still being written, or has changed since it was sighted.
fn Watched.open_if_finished(self, folder: io.Folder, name: Str, sighting: Sighting) -> io.File? {
  file = folder.open(name)
  awaits_close = @is_unclosed and Clock.monotonic() - sighting.since < close_timeout
  if folder.is_open_for_writing(name) else awaits_close { return none }
  if file.stat() == sighting.stat { file } else { none }
}

// Returns when it's time to collect again, or the task is canceled. A caller that's busy with other
// work only waits to hear of the latest events.
pub fn Inbox.wait(edit self, is_busy: Bool = false) {
  var deadline = Clock.monotonic() + if is_busy { 0s } else { sweep_interval }
  for _, file in @files {
    if file.sighting?.due is some(due) { deadline = min(deadline, due) }
  }

  // Even when a file is overdue, the events that have queued up need to be heard first.
  deadline = max(deadline, Clock.monotonic() + gather_time)
  while tasks.limit_waits(deadline - Clock.monotonic(), () => @watch.next_skipping(is_ignored))
      is some(changes) {
    for change in changes { @notice(change) }
    deadline = min(deadline, Clock.monotonic() + gather_time)
    if Clock.monotonic() >= deadline { return }
  }
}

fn Inbox.notice(edit self, change: unix.Change) {
  event: Event = match change.kind {
    :written => :written
    :closed_after_write => :closed
    :created | :moved_here | :moved_away | :removed => :replaced
    :metadata_changed | :unreadable => :doubted
    :events_lost => return @doubt_all()
    :watch_ended => fail FolderGone {}
  }

  @files.get_or_insert(system.decode_file_name(change.name), Watched {}).note(event)
}
