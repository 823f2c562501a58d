# Pass Forecast Refresher
Watches a folder where two-line element sets (TLEs) land. When a satellite's elements improve, it
recomputes the next 24 hours of passes for each ground station, and prints the passes whose rise or
set moved by more than your threshold. It can also keep an agenda that books each station's antenna.
It runs on Linux until it's stopped.

## Try it
`stet build` writes the program to tmp/main. The satellite in examples/ is made up.

    mkdir -p tmp/incoming
    tmp/main tmp/incoming --stations examples/stations.csv --state tmp/state --threshold 30s \
      --wanted examples/wanted.csv --turnaround 2m &
    cp examples/older.tle tmp/incoming; sleep 3
    cp examples/newer.tle tmp/incoming; sleep 3
    cat tmp/state/passes/99001.txt tmp/state/agenda.txt
    kill $!

The second copy prints a line like this for each pass that moved, with its new times in UTC:

    shifted: DEMOSAT (99001) at Hilltop: rise 2027-01-07T16:20:59Z (+48s), peak 60.1° 2027-01-07T16:31:53Z, set 2027-01-07T16:42:48Z (+52s)

A pass's *told times* are those in the last line about it or, before any line, in the first schedule
or agenda that listed it. At an update, a pass that's more than the threshold from them gets a line with
both moves counted from them, so small moves can't add up unnoticed. Any other pass is compared with the
previous set. A pass has one such line at most for each update, and may have one about its booking too.

| Where | What |
|-|-|
| `--stations` | A CSV file of `name,latitude,longitude,altitude_m`, in degrees north and east. It's read at the start |
| `--threshold` | A whole number of seconds, written as `30s` or `2m` |
| `--wanted` | An optional CSV file of `station,satellite,least_peak`: a listed station, a catalog number, and degrees from 0 to 90. It's read at the start |
| `--only-wanted` | Leaves out the satellites that have no row in the wanted file (see below). It takes no value, and needs `--wanted` |
| `--turnaround` | The time that an antenna needs between passes, written like the threshold, from `0s` (the default) to `30m` |
| Standard output | A `shifted` line for each pass that moved, and an `added` or `dropped` line for each that appeared or disappeared. Then a `booked` or `unbooked` line for each whose booking changed |
| Standard error | The log of sets that were accepted, superseded or rejected. It also warns of an epoch that's over a day ahead or over 30 days old, even if the set grew old in the catalog, and of a file that's kept open for ten minutes |
| STATE/passes/NUMBER.txt | A satellite's passes at every station. It's rewritten when the elements improve, at each start, and when it's an hour old. A start that leaves the satellite out removes it, unless it's your own file |
| STATE/agenda.txt | Each station's wanted passes. It's rewritten when a wanted satellite's elements improve, at each start, and when it's an hour old. A start without `--wanted` removes it, unless it's your own file |
| STATE/catalog.json | The newest set for each satellite, with its file's name and its told times. To take back a wrong one, stop the program, delete or mend its file in the watched folder, and remove that satellite's entry here and its schedule. Its next set counts as its first, so no report corrects the wrong one |

A file with the agenda's name or a schedule's counts as the program's only if it's empty, or its first
line has the form that the program writes there. Any other is yours, even if a power cut made it so, and
is never removed. With `--wanted`, a start that finds your own agenda.txt exits with 1, and leaves it as
it is. There are two limits: writing a schedule replaces whatever has its name, and so does writing the
agenda after the start.

A file of over 64 MiB (67,108,864 bytes) in the watched folder isn't read, and none of its sets is used.
It gets one `skipped` warning, and is judged again after a change or a start.

An overwrite in place that stops early can leave a mixture of two sets that passes both checksums.
Copy the whole file to the same name, and its set replaces the mixture. The mixture is still used
until it's corrected, and one with a later epoch stays.

Orbits follow SGP4, with its deep-space terms. Rise and set are at the geometric horizon, to the
second. A thousand satellites at ten stations take under ten seconds, and 30,000 at five take about
two and a half minutes, with 250 MB of memory and a catalog of 57 MB.

## The agenda
A pass is wanted if its peak, as printed, is at least its row's `least_peak`. Two passes at a station
clash if the later rise minus the earlier set is less than the turnaround. Wanted passes rank by row, and
then by rise. In that order, each is booked unless it clashes with one that's booked already, and it's
then skipped for the highest-ranking such one. Passes within 24 hours of the day take part too.

    Hilltop
      booked DEMOSAT (99001): rise 2027-01-07T16:20:59Z, peak 60.1° 2027-01-07T16:31:53Z, set 2027-01-07T16:42:48Z, azimuth 139° to 341°
      skipped BETA (99002): rise 2027-01-07T16:36:29Z, peak 70.3° 2027-01-07T16:47:29Z, set 2027-01-07T16:58:30Z, azimuth 146° to 341°, for DEMOSAT (99001)
      no elements for 00007

Azimuths are at the rise and the set, clockwise from north. One satellite's update can take the antenna
from another, so whatever the threshold, its output ends with a line for each pass of the day that's newly
booked, or was booked and is now skipped, too low or gone:

    unbooked: DEMOSAT (99001) at Hilltop: rise 2027-01-07T16:20:36Z, peak 59.8° 2027-01-07T16:31:30Z, set 2027-01-07T16:42:25Z
    booked: BETA (99002) at Hilltop: rise 2027-01-07T16:36:29Z, peak 70.3° 2027-01-07T16:47:29Z, set 2027-01-07T16:58:30Z

Each agenda is worked out afresh, which takes about 2 ms for each row of the wanted file. New sets wait
meanwhile.

## Only the wanted satellites
If a whole catalog is copied in and you work only a few of its satellites, add `--only-wanted`. A
satellite with a row for any station is treated as usual, at every station. Any other is left out:
- It gets no schedule and no line on standard output, and its passes aren't worked out.
- A schedule that an earlier run wrote for it is removed at the start. Other files in STATE/passes stay.
- The log says nothing of its good sets, though a file's `read` line counts them. Rejected sets are
  logged as usual.

Its newest set is still kept in the catalog. When a later run has a row for it, or doesn't have the
option, it starts afresh: it gets a schedule from that set, and no line about how its passes moved
meanwhile. Its told times begin with that schedule.

With 30 wanted satellites at five stations, a copy of 10,000 or 30,000 sets is dealt with in about two
seconds, which includes the second's wait for the file to settle.

## What's proved
The proofs are about what the program decides. The steps before and after that are only tested, for
every rule below:
- Reading the options, the two CSV files, and the numbers in a set, its epoch among them.
- Finding a satellite's passes.
- The text of each line, schedule and agenda.
- Looking up the told times, and keeping them equal to what was really printed or first listed.
- What carries over a restart: that the catalog loads as it was saved, and that the next run prints
  what a stopped one left unprinted.

**Which sets are used**
- A set can only be used if both its lines are complete, pass their checksums and are for the same
  satellite.
- A file isn't read if the kernel has just said that it's open for writing. What was read is used only
  if the file still has the size and time that were noted for it. The rest of the wait for a copy is
  only tested. An overwrite in place that stops early can pass all these checks, and NOTES.md says when.
- A file is read only if it has just been found to be no larger than 64 MiB. That one of just that size is
  read, and that a larger one gets its warning, is only tested.
- A satellite's set is replaced only by one with a later epoch, or by a correction. That's a set with
  the same epoch, from the file that gave the old one and no longer has it. Keeping track of which file
  has which sets is only tested.
- A set whose epoch is more than seven days after the clock is never taken from a file. After any other
  good set is read, its satellite has that epoch or a later one.
- A set is saved before any pass is worked out from it. For a correction, that's only tested.
- The catalog is never saved with an older set than it had at the start. If it's there but can't be
  read, the program stops.

**What's reported,** for a satellite that isn't left out
- Every pass rises before its peak, and peaks before it sets.
- An update compares the last reported set with the newest, over the next 24 hours at every station.
- A shift is reported only if a rise or set moved by more than `--threshold`, from the told times or
  from the previous set's.
- Every pass of the day, by either set, is reported unless the other set has one within the threshold
  of it, or it's over 48 hours long and overlaps a stay that the other set has only as in view. Such a
  pass is never `added` or `dropped`. A stay without both a rise and a set isn't a pass, and can move
  unreported.
- Every pass in a schedule gets told times. After an update, no pass of the day is more than the
  threshold from them.
- Apart from the help, standard output gets only reports, with one line for each change.
- A satellite counts as reported only once its report has been written out. The program doesn't wait
  for more files until every satellite is reported.

**How old and new passes are compared**

An old and a new pass *match* if each is the other's nearest, with no tie, and they're near enough.
These rules are proved for the step that compares two lists of passes. That it's given the right passes
and bookings, that "near enough" is half an orbit, and that its answers are all printed and kept, is
only tested.
- A matched pass is never `added` or `dropped`. It's `shifted` in just two cases: it's in the day and
  moved by more than the threshold, or it isn't over and is more than the threshold from its told times.
  That the moves are counted from the told times when both apply is only tested.
- A shifted pass's new times become its told times. Any other matched pass keeps the ones it had.
- A pass that has told times and isn't over gets a line, unless the new set has one within the threshold
  of those times, or it's over 48 hours long and overlaps a stay of the new set's. That holds up to a
  week beyond the day.
- A matched pass of the day gets a `booked` or `unbooked` line exactly when its booking changed. Any
  other booked pass of the day gets one too, unless it has only moved to or from a booked one nearby.

**Booking and renewal**
- No two passes that an agenda books at a station clash, by the value of `--turnaround`.
- Each wanted pass is either booked, or skipped for the highest-ranking booked one that it clashes with,
  which doesn't rank below it. Choosing the wanted passes, and copying these decisions into the agenda,
  is only tested.
- Once the program notices that a wanted satellite has a new set, it writes out the changes of booking
  before it counts them as reported. Noticing that is only tested.
- Renewal writes nothing to standard output, and changes no set. A renewed schedule's passes keep their
  told times until they're over. That a renewed agenda's do too, and when renewal happens, is only tested.

**What's left out**
- With `--only-wanted`, a satellite that has no row gets no schedule, and no `shifted`, `added` or
  `dropped` line. That it gets no line about a booking is only tested.
- Only such a satellite has its reports passed over, or its schedule removed. That the others' schedules
  and lines are the same as without the option is only tested. So is finding the old schedules.
- The catalog is never saved with a move or a change of booking still to report for a left-out
  satellite. That a later run then starts afresh with it is only tested.

**Your own files**
- A file is removed only if it has just been judged to be the program's, and no run writes an agenda
  until it has found none of yours in its place. Looking at the right file, and judging it by its first
  line, is only tested.

## What's only tested
- Positions, against SGP4's standard test cases. The model matches them to a centimeter, but the
  expected values were written from memory, and haven't been compared with the paper.
- Finding the sets in a file, and logging the damaged ones as rejected.
- Finding passes, against a look at every second of a day, and of the days around a reentry.
- The schedules, and the wording of the output. Whole reports are compared with ones worked out from
  the schedules, at thresholds a second apart.
- That a long stay changes no line of a pass of up to 48 hours, with drawn passes and stays.
- Told times, against a reader who sees only the lines and the schedules, through drawn updates, pauses,
  restarts and crashes.
- The agenda and the changes of booking, against a plain model, with drawn rows, updates and times. That
  time alone doesn't change a booking, and the azimuths.
- `--only-wanted`, against a second copy that runs without it, through drawn rows, updates, pauses,
  restarts and crashes.
- Opening an older catalog, the log's warnings, and its silence about left-out satellites. The warnings
  about epochs are compared with a plain model, through drawn sets, pauses and restarts.
- Waiting for a copy to finish, and surviving signals, kills, power cuts and a full disk, on a
  simulated machine. A copy is started at each step of a read, and a signal is sent at each step of
  a refresh and of a change of booking. The scripts in test/ add real files and signals, and need Python 3.

## What's checked as it runs
The ranges of `--threshold`, `--turnaround` and the two CSV files' fields are checked at the start, and
so is that `--only-wanted` comes with `--wanted`.
Nothing is proved about panics: a bad index or an overflow would stop the program, as a crash does.
