# Notes

## Open questions
None.

## Rules that always hold
1. An element set never replaces one with a later epoch for the same satellite, even after a restart,
   or while the satellite is left out. Unchanged files that disagree never take turns.
2. A set that fails its line checksums, is missing lines or is half-written is never used, apart from
   the limit below.
3. A shift is reported only when a rise or set time moves by more than the threshold, from the told
   times or from the previous set's.
4. Every pass of the next day that moves by more than the threshold is reported, even if the program
   is stopped before it gets there. A stay of several days doesn't count as a pass (see below), and
   rule 10 comes first.
5. Every reported pass rises before its peak, and peaks before it sets.
6. After a satellite's report, none of its next day's passes is more than the threshold from its told
   times, even after a stop or a crash.
7. No two booked passes at a station clash, and a wanted pass is skipped only for a booked one that
   outranks it.
8. When an update changes a booking of the next day, its line is printed, even after a stop or a crash.
   A satellite's first set gives no lines for its own passes.
9. Renewal alone prints nothing, and changes no told times.
10. A satellite that's left out by `--only-wanted` has no schedule, and no line is printed about it. A
    later run that doesn't leave it out prints nothing about how it moved meanwhile, even after a crash.
11. For a satellite that's never left out, the schedule and the lines are the same with `--only-wanted`
    as without it.
12. An operator's file is never removed, and is replaced only within the two limits that README.md gives.
    That comes before rule 10, so a schedule whose first line was spoiled by a power cut stays.
13. No run goes on using a set that's over 30 days old without a warning.
14. A pass of up to 48 hours never loses a line because of a longer stay.

**The limit on rule 2.** An overwrite in place, which doesn't empty the file first, leaves new bytes
followed by old ones if it stops early. That mixture is used as a real set whenever it's well-formed
and both checksums hold, wherever the writer stopped.
- They always hold from the end of line 1 up to the first byte in which the two line 2s differ.
  Elsewhere in either line, they hold about one time in ten. Writing the first 77 to 96 bytes of
  examples/newer.tle over examples/older.tle gives such a set.
- The writer needn't have died. It's enough that it closes the file and pauses for a second. Where
  the kernel won't say who has the file open, so is a stall of a minute, or of a second if the
  program got no event for the write, as with another machine's write to a share.
- The mixture gives a wrong schedule and report, until its file is corrected. If the writer stopped
  inside the epoch, the mixture's may be the later one, and the whole set is then only logged as
  superseded. That mixture stays until a later set comes, or an operator removes it.
- One copy that empties the file first, as `cp` does, or renames it into place leaves no mixture.

## Other rules
- When the file that gave the held set no longer has it, the first good set in that file with the same
  satellite and epoch replaces it, like any improvement. From any other file, an equal epoch is
  ignored with a warning. Files go by name, also across a restart.
- Two sets are the same if their epochs and orbits are. A new title or element number corrects nothing.
- If the catalog doesn't name a set's file, it's the first one that the set is next read from.
- Each set in a file is judged by itself, so a damaged one doesn't spoil the others. A title line is
  optional. The last line of text before a set is taken for its title, and other text is passed over.
- A set that's indented, quoted, in UTF-16 or otherwise not in the plain format is logged as rejected.
  So is any other text with five numbers of four or more decimal places on a line.
- A set whose epoch is more than seven days after the clock is rejected, even as a satellite's first.
  It's judged again when its file is next read, after a change or a start. One that's already in the
  catalog stays. A set that's over a day ahead gets a warning as it's accepted, and at each start.
- A set whose epoch is more than 30 days before the clock is still used, and gets one warning in each
  run: at the start, as it's accepted, or within 65 minutes of passing that age. A correction is another
  set, and gets its own.
- A set is also rejected if a field is out of range, or if its ephemeris type is above 3, as
  SGP4-XP's is. Alpha-5 catalog numbers are accepted. Two-digit years run from 1957 to 2056.
- A drag of five digits, a minus and two digits is positive, so `87000-10` is 0.87000 times ten to the
  power of -10. No other form has a two-digit exponent.
- A file is read once it has been unchanged for a second and nobody has it open for writing. If the
  kernel won't say, as for another user's file, the program waits up to a minute for the close.
- A file that has waited ten minutes because it's open for writing gets one warning for that wait,
  whether or not it's still being written to. The wait ends when the file is found to have no writer, or
  is removed or replaced. A start begins it again.
- A file's size is judged when it would otherwise be read. So one that's too large gets its `skipped`
  warning only once its writer has finished.
- Subfolders, symbolic links, names that begin with `.` or end with `~`, and files with a line of over
  1 MiB aren't read. Nothing in the watched folder is changed, and removing a file removes no set.
  So the watched folder can't be STATE or STATE/passes.
- The folder is also listed every minute, since other machines' writes to a share raise no events.
- A satellite's first set gives a schedule, and no line about its own passes. Sets that arrive together
  give one report, from the last reported sets to the newest.
- A pass that appears or disappears isn't a shift. It's reported as `added` or `dropped`, whatever the
  threshold.
- Told times survive a stop or a crash. A start prints nothing new, even with a lower threshold, and
  resets only those of the satellites that it leaves out. If an older catalog has none, they start from
  the set that was last reported.
- A station is known by its name. If it's new, or its latitude, longitude or altitude changed, its told
  times start from its next schedule.
- A pass with told times gets its `shifted` and `dropped` lines until it's over, even if it has moved
  beyond the next day, by up to a week. Only passes of the next day get `added` lines.
- A schedule or the agenda is renewed when the clock is an hour from its start, in either direction.
  Renewal logs nothing, so a reentry that it brings into the day shows only in the schedule. It waits
  for an update that's under way, and a long one pauses for new sets.
- In the wanted file, a satellite may also have its Alpha-5 number. A file with no rows is allowed.
  `--turnaround` is checked even without `--wanted`.
- A stay of over 48 hours is never wanted, even where a schedule lists it as a pass.
- A pass whose previous and new times are both beyond the day gets no line about its booking. The
  agenda that next lists it shows the change.
- A left-out satellite's sets are still judged and kept in the catalog, and the `started` line counts
  it. It gets none of the warnings above about a set that's accepted, ignored or already in the catalog.
- A satellite that's no longer left out gets its schedule at the start, from the catalog's set. A newer
  one that was copied in while the program was stopped is then an ordinary update.
- A satellite that's no longer left out doesn't count as having a first set, so the start prints nothing
  about the bookings that it takes from others, as with any other new row.
- A file in STATE/passes is removed as a left-out satellite's schedule only if it has exactly that
  schedule's name, and is empty or has a first line for that same satellite. It needn't be in the catalog.
- A first line has to have its form exactly, so a note or a carriage return at its end makes the file the
  operator's. Later lines don't count. A folder, or a file that the program may not read, is the
  operator's too. A link goes by the file that it leads to. Leaving a file alone isn't logged.
- A start looks at agenda.txt once, before it loads the catalog or writes anything.
- Passes more than 24 hours from the day take no part in booking. So time alone can still change a
  booking at the end of an unbroken chain of clashes that's longer than that.
- The next day includes passes that are under way at its start or its end. They're followed for at
  least two days beyond it. A satellite that stays up for longer is listed as in view, with no pass,
  and with its rise or its set if one of them is that near. Such a stay gets no line, however it
  moves, and daily passes that merge into one are reported as `dropped`.
- A pass of over 48 hours isn't `added` or `dropped` if it overlaps such a stay of the other set's. If
  it's matched with a pass that has a rise and a set, of any length, it's still `shifted`. One that turns
  into a stay loses its told times, and gets new ones from the next schedule that lists it as a pass.
- An old and a new pass are the same one if each is the other's nearest, and they're at most half an
  orbit apart (or 12 hours, if that's less).
- A set that stops giving a position after its epoch, as at reentry, is accepted with a warning, and
  has no passes after that time. Where it gives none before its epoch, the satellite is out of view.
- A set is logged as accepted just before it's saved. After a crash between the two, it's read again
  from its file, if that's still there.
- After a crash, a report may be repeated. After SIGTERM, SIGINT or SIGHUP it isn't, unless whatever
  reads the output has stalled for two seconds partway through a satellite's report. That report is
  then cut off, even within a line, and the next run makes all of it again. An update's `booked` and
  `unbooked` lines count as one more such report.
- A report that a stop or a crash interrupted goes by the next run's options and wanted file. So a line
  that was printed may not be repeated, and its pass then keeps the told times from before that line.
  Rules 3, 4, 6 and 8 go by those options and times.
- The exit code is 2 for a mistake in the options, the stations file or the wanted file. It's 1 if the
  watched folder is missing, another copy has the state folder, the catalog is damaged, an operator's
  agenda.txt is in the way, or something can't be written.
