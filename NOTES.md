# Notes

## Open questions
None.

## Rules that always hold
1. An element set never replaces one with a later epoch for the same satellite, even after a restart,
   or while the satellite is left out. Unchanged files that disagree never take turns.
2. A set that fails its line checksums, is missing lines or is half-written is never used, apart from
   the limit below.
3. A shift is reported only when a rise or set time moves by more than the threshold, from the told
   times or from the previous set's.
4. Every pass of the next day that moves by more than the threshold is reported, and afterwards none is
   more than the threshold from its told times, even after a stop or a crash. The exceptions are a long
   pass that the other set has as a stay, and rule 9.
5. Every reported pass rises before its peak, and peaks before it sets.
6. No two booked passes at a station clash, and a wanted pass is skipped only for a booked one that
   outranks it.
7. When an update changes a booking of the next day, its line is printed, even after a stop or a crash.
   A satellite's first set gives no lines for its own passes.
8. Renewal alone prints nothing, and changes no told times.
9. A satellite that's left out by `--only-wanted` has no schedule, and no line is printed about it. A
   later run prints nothing about how it moved meanwhile, even after a crash. For a satellite that's never
   left out, the option changes neither the schedule nor the lines.
10. An operator's file is never removed, and is replaced only within the two limits that README.md gives.
    That comes before rule 9, so a schedule whose first line was spoiled by a power cut stays.
11. No run goes on using a set that's over 30 days old without a warning.
12. A pass of up to 48 hours never loses a line because of a stay.

**The limit on rule 2.** An overwrite in place that stops early leaves new bytes followed by old ones, and
that mixture is used whenever it's well-formed and both checksums hold.
- They always hold from the end of line 1 up to the first byte in which the two line 2s differ, and
  elsewhere about one time in ten. Writing the first 77 to 96 bytes of examples/newer.tle over
  examples/older.tle gives such a set.
- The writer needn't have died. It's enough that it closes the file and pauses for a second. Where
  the kernel won't say who has the file open, so is a stall of a minute, or of a second if the
  program got no event for the write, as with another machine's write to a share.

## Other rules

### Files in the watched folder
- A file is read once it has been unchanged for a second and nobody has it open for writing. If the
  kernel won't say, as for another user's file, the program waits up to a minute for the close. Only then
  is a file's size judged.
- The warning about a file that's kept open comes once for each wait, whether or not the file is still
  being written to. A wait ends when the file has no writer, or is removed or replaced, or at a restart.
- Subfolders, symbolic links, and names that begin with `.` or end with `~` aren't read. A file with a
  line of over 1 MiB is skipped as not text, and none of its sets is used.
- Nothing in the watched folder is changed, so it can't be STATE or STATE/passes. Removing a file removes
  no set.
- The folder is also listed every minute, since other machines' writes to a share raise no events.

### Sets
- Each set in a file is judged by itself. The last line of text before a set is taken for its title, and
  other text is passed over.
- A set is rejected if it's indented, quoted, in UTF-16 or otherwise not in the plain format, if a field
  is out of range, or if its ephemeris type is above 3, as SGP4-XP's is. So is any other text with five
  numbers of four or more decimal places on a line.
- Two-digit years run from 1957 to 2056. Alpha-5 catalog numbers are accepted, in the wanted file too, and
  are written as plain numbers, so A0001 is 100001.
- A drag of five digits, a minus and two digits is positive, so `87000-10` is 0.87000 times ten to the
  power of -10. No other form has a two-digit exponent.
- Two sets are the same if their epochs and orbits are. When the file that gave the held set no longer has
  it, that file's first good set with the same satellite and epoch is a *correction*, and replaces it like
  a later set. From any other file, other elements with that epoch are ignored with a warning.
- Files go by name, also across a restart. If the catalog doesn't name a set's file, it's the first one
  that the set is next read from.
- A set that stops giving a position after its epoch, as at reentry, is accepted with a warning, and
  has no passes after that time. Where it gives none before its epoch, the satellite is out of view.

### Epochs and the clock
- A set that's more than seven days ahead is rejected, even as a satellite's first. It stays unused once
  the clock has caught up, until its file changes or the program starts again. One that's already in the
  catalog stays.
- A set that's over a day ahead gets its warning as it's accepted, and at each start. One that's up to a
  day ahead gets none, though it too outranks the real sets until then.
- A set that's over 30 days old is still used, and gets its warning once in each run: at the start, as
  it's accepted, or within 65 minutes of passing that age. A correction gets its own.

### Passes and told times
- Sets that arrive together give one report, from the last reported sets to the newest.
- An old and a new pass are the same one if each is the other's nearest, and they're at most half an
  orbit apart, or 12 hours if that's less.
- A pass with told times gets its `shifted` and `dropped` lines until it's over, even if it has moved
  beyond the next day, by up to a week. Only passes of the next day get `added` lines.
- A start prints nothing new, even with a lower threshold. If an older catalog has no told times, they
  start from the set that was last reported.
- A station is known by its name. Any edit of its latitude, longitude or altitude resets its told times,
  which then start from its next schedule, as a new station's do. Small moves can add up across that.
- A schedule or the agenda is renewed when the clock is an hour from its start, in either direction.
  Renewal logs nothing, so a reentry that it brings into the day shows only in the schedule. It waits
  for an update that's under way, and a long one pauses for new sets.

### Stays and long passes
- The next day includes passes that are under way at its start or its end, and they're followed for at
  least two days beyond it. A satellite that's up for longer has a stay, which is listed with its rise or
  its set if one of them was found. Daily passes that merge into a stay are `dropped`.
- A *long pass* lasts over 48 hours, and is never wanted. It isn't `added` or `dropped` if it overlaps a
  stay of the other set's, but it's `shifted` if it's matched with a pass of any length. One that moves
  beyond the new set's search is still `dropped`.
- A long pass that turns into a stay loses its told times, and gets new ones from the next schedule that
  lists it as a pass.

### Booking
- A wanted file with no rows is allowed. `--turnaround` is checked even without `--wanted`.
- A pass whose previous and new times are both beyond the day gets no line about its booking. The
  agenda that next lists it shows the change.
- Passes more than 24 hours from the day take no part in booking. So time alone can change a booking, with
  no line, at the end of an unbroken chain of clashes that's longer than that. One wanted pass of many
  hours is enough to make such a chain.

### Leaving out, and the operator's files
- The `started` line counts the left-out satellites too.
- A satellite that's no longer left out gets its schedule at the start, from the catalog's set. As with
  any new row, the start prints nothing about the bookings that it takes from others. A newer set that was
  copied in while the program was stopped is then an ordinary update.
- A left-out satellite's schedule is removed only if the file has exactly that schedule's name, and is
  empty or has a first line for that same satellite. The satellite needn't be in the catalog.
- A first line has to have its form exactly, so a note or a carriage return at its end makes the file the
  operator's. Later lines don't count. A folder, or a file that the program may not read, is the
  operator's too. A link goes by the file that it leads to. Leaving a file alone isn't logged.
- A start looks at agenda.txt once, before it loads the catalog or writes anything.

### Stops and crashes
- A set is logged as accepted just before it's saved. After a crash between the two, it's read again
  from its file, if that's still there.
- After a crash, a report may be repeated. After SIGTERM, SIGINT or SIGHUP it isn't, unless whatever
  reads the output has stalled for two seconds partway through a satellite's report. That report is
  then cut off, even within a line, and the next run makes all of it again. An update's `booked` and
  `unbooked` lines count as one more such report.
- A report that a stop or a crash interrupted goes by the next run's options and wanted file. So a line
  that was printed may not be repeated, and its pass then keeps the told times from before that line.
  Rules 3, 4 and 7 go by those options and times.
- The exit code is 2 for a mistake in the options, the stations file or the wanted file. It's 1 if the
  watched folder is missing, another copy has the state folder, the catalog is damaged, or something
  can't be written.
