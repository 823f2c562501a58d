# Pass Forecast Refresher
Watches a folder where two-line element sets (TLEs) land. When a satellite's elements improve, it
recomputes the next 24 hours of passes for each ground station, and prints the passes whose rise or
set moved by more than your threshold. It can also keep an agenda that books each station's antenna.
It runs on Linux until it's stopped.

## Try it
`stet build` writes the program to tmp/main. The satellite in examples/ is made up.

    mkdir -p tmp/incoming
    tmp/main tmp/incoming --stations examples/stations.csv --state tmp/state --threshold 30s \
      --wanted examples/wanted.csv --turnaround 2m &
    cp examples/older.tle tmp/incoming; sleep 3
    cp examples/newer.tle tmp/incoming; sleep 3
    cat tmp/state/passes/99001.txt tmp/state/agenda.txt
    kill $!

The second copy prints a line like this for each pass that moved, with its new times in UTC:

    shifted: DEMOSAT (99001) at Hilltop: rise 2027-01-07T16:20:59Z (+48s), peak 60.1° 2027-01-07T16:31:53Z, set 2027-01-07T16:42:48Z (+52s)

A pass's *told times* are those in the last line about it or, before any line, in the first schedule
or agenda that listed it. At an update, a pass that's more than the threshold from them gets a line with
both moves counted from them, so small moves can't add up unnoticed. Any other pass is compared with the
previous set. A pass has one such line at most for each update, and may have one about its booking too.

| Where | What |
|-|-|
| `--stations` | A CSV file of `name,latitude,longitude,altitude_m`, in degrees north and east. It's read at the start |
| `--threshold` | A whole number of seconds, written as `30s` or `2m` |
| `--wanted` | An optional CSV file of `station,satellite,least_peak`: a listed station, a catalog number, and degrees from 0 to 90. It's read at the start |
| `--only-wanted` | Leaves out the satellites that have no row in the wanted file (see below). It takes no value, and needs `--wanted` |
| `--turnaround` | The time that an antenna needs between passes, written like the threshold, from `0s` (the default) to `30m` |
| Standard output | A `shifted` line for each pass that moved, and an `added` or `dropped` line for each that appeared or disappeared. Then a `booked` or `unbooked` line for each whose booking changed |
| Standard error | The log of sets that were accepted, superseded or rejected. It also warns of an epoch that's in the future or over 30 days old, and of a file that's kept open for ten minutes |
| STATE/passes/NUMBER.txt | A satellite's passes at every station. It's rewritten when the elements improve, at each start, and when it's an hour old. A start that leaves the satellite out removes it |
| STATE/agenda.txt | Each station's wanted passes. It's rewritten when a wanted satellite's elements improve, at each start, and when it's an hour old. A start without `--wanted` removes it |
| STATE/catalog.json | The newest set for each satellite, with its file's name and its told times. To take back a wrong one, stop the program, delete or mend its file in the watched folder, and remove that satellite's entry here and its schedule. Its next set counts as its first, so no report corrects the wrong one |

An overwrite in place that stops early can leave a mixture of two sets that passes both checksums.
Copy the whole file to the same name, and its set replaces the mixture. The mixture is still used
until it's corrected, and one with a later epoch stays.

Orbits follow SGP4, with its deep-space terms. Rise and set are at the geometric horizon, to the
second. A thousand satellites at ten stations take under ten seconds, and 30,000 at five take about
two and a half minutes, with 250 MB of memory and a catalog of 57 MB.

## The agenda
A pass is wanted if its peak, as printed, is at least its row's `least_peak`. Two passes at a station
clash if the later rise minus the earlier set is less than the turnaround. Wanted passes rank by row, and
then by rise. In that order, each is booked unless it clashes with one that's booked already, and it's
then skipped for the highest-ranking such one. Passes within 24 hours of the day take part too.

    Hilltop
      booked DEMOSAT (99001): rise 2027-01-07T16:20:59Z, peak 60.1° 2027-01-07T16:31:53Z, set 2027-01-07T16:42:48Z, azimuth 139° to 341°
      skipped BETA (99002): rise 2027-01-07T16:36:29Z, peak 70.3° 2027-01-07T16:47:29Z, set 2027-01-07T16:58:30Z, azimuth 146° to 341°, for DEMOSAT (99001)
      no elements for 00007

Azimuths are at the rise and the set, clockwise from north. One satellite's update can take the antenna
from another, so whatever the threshold, its output ends with a line for each pass of the day that's newly
booked, or was booked and is now skipped, too low or gone:

    unbooked: DEMOSAT (99001) at Hilltop: rise 2027-01-07T16:20:36Z, peak 59.8° 2027-01-07T16:31:30Z, set 2027-01-07T16:42:25Z
    booked: BETA (99002) at Hilltop: rise 2027-01-07T16:36:29Z, peak 70.3° 2027-01-07T16:47:29Z, set 2027-01-07T16:58:30Z

Each agenda is worked out afresh, which takes about 2 ms for each row of the wanted file. New sets wait
meanwhile.

## Only the wanted satellites
If a whole catalog is copied in and you work only a few of its satellites, add `--only-wanted`. A
satellite with a row for any station is treated as usual, at every station. Any other is left out:
- It gets no schedule and no line on standard output, and its passes aren't worked out.
- A schedule that an earlier run wrote for it is removed at the start. Other files in STATE/passes stay.
- The log says nothing of its good sets, though a file's `read` line counts them. Rejected sets are
  logged as usual.

Its newest set is still kept in the catalog. When a later run has a row for it, or doesn't have the
option, it starts afresh: it gets a schedule from that set, and no line about how its passes moved
meanwhile. Its told times begin with that schedule.

With 30 wanted satellites at five stations, a copy of 10,000 or 30,000 sets is dealt with in about two
seconds, which includes the second's wait for the file to settle.

## What's proved
**Which sets are used**
- A set can only be used if both its lines are complete, pass their checksums and are for the same
  satellite. Reading the numbers from those lines, the epoch among them, is only tested.
- A file isn't read if the kernel has just said that it has a writer. What was read is used only if
  the file's size and time are then still the ones that were noted. Noting them, and the rest of the
  wait for a copy, is only tested. An overwrite in place that stops early can pass all of these
  checks, and NOTES.md says when.
- While the program runs, a satellite's set is replaced exactly when one with a later epoch is
  offered, or one with the same epoch from the file that gave it and no longer has it. Passing on the
  file's name and its sets, and remembering the name across a restart, is only tested.
- No set is taken from a file if its epoch is more than seven days after the clock. Any other good set
  that's read leaves its satellite with that epoch or a later one.
- A set is saved before any pass is worked out from it, and no save holds an older set than the one
  that was loaded. A catalog that can't be read stops the program, unless it's missing. That the
  file loads as it was saved, and so that a set lasts across a restart, is only tested.

**What's reported**, for a satellite that isn't left out
- Every pass rises before its peak, and peaks before it sets.
- Every forecast is for the next 24 hours at each listed station, and compares the passes of the set
  that was last reported with the newest set's, by the value of `--threshold`. Reading the options
  and the stations file is only tested, and so is finding those passes.
- A shift is reported only if its rise or set moved by more than that threshold, in whole seconds,
  from the told times that the program holds or from the previous set's. Every pass of the day, old or
  new, is either reported or is within the threshold of one in the other forecast. A stay in view of
  several days isn't a pass, so its rise or set can move unreported.
- Every pass in a schedule gets told times, and after an update none of the day's is more than the
  threshold from them. That these are the times that were really printed or first listed, from one
  update to the next and across restarts, is only tested.
- If an old and a new pass are each the other's nearest, with no tie, and are near enough to be
  matched, the comparison picks them exactly when one is in the day and they differ by more than the
  threshold, or the pass isn't over and is more than the threshold from its told times. That's as a
  shift, and never as added or dropped. Its told times then become the new ones, and otherwise stay.
  That "near enough" is half an orbit, that the told times come first in counting the moves, and that
  the forecast keeps this pairing and these told times, is only tested.
- A pass with told times that isn't over, and is less than a week beyond the day, gets a line unless the
  new set has one within the threshold of those times.
- Apart from the help, standard output gets only reports, each with one line for each change. What a
  line says is only tested.
- The main loop marks a satellite as reported only after writing its report to standard output, and
  doesn't wait for more files while any satellite is unreported. That the next run makes the reports
  that a stopped one left is only tested.

**Booking and renewal**
- No two passes that an agenda shows as booked at a station clash, by the value of `--turnaround`.
- Each pass that's put up for booking is either booked, or skipped for the highest-ranking booked one that
  it clashes with, which doesn't rank below it. Choosing the wanted passes, and naming the right satellite
  in the agenda, is only tested.
- If an old and a new pass are matched as for a shift, they're picked for a line exactly when one is in the
  day and just one is booked. A booked pass of the day isn't picked only if the other sets have a booked
  one near it. Telling this comparison which passes are booked, and turning its picks into lines, is only
  tested.
- A wanted satellite's bookings are counted from its new set only after the changes of booking have been
  written to standard output. That the next run prints those that a stopped one left is only tested.
- Renewal writes nothing to standard output, and changes no set. The forecast behind a renewed schedule
  keeps the told times of every pass that isn't over. That a renewed agenda keeps them too, and when
  renewal happens, is only tested.

**What's left out**
- With `--only-wanted`, no schedule is worked out or written for a satellite that has no row, and so it
  has no `shifted`, `added` or `dropped` line. That it has no line about a booking, and that its old
  schedule is found and removed, is only tested.
- A satellite's reports are passed over, or its schedule is picked for removal, only with `--only-wanted`
  and if it has no row. That the others' schedules and lines are the same as without the option is only
  tested.
- Every catalog that a run saves has no move or change of booking left to report for a satellite that
  the run leaves out. That the next run then starts afresh with it, told times included, is only tested.

## What's only tested
- Positions, against SGP4's standard test cases. The model matches them to a centimeter, but the
  expected values were written from memory, and haven't been compared with the paper.
- Finding the sets in a file, and logging the damaged ones as rejected.
- Finding passes, against a look at every second of a day, and of the days around a reentry.
- The schedules, and the wording of the output. Whole reports are compared with ones worked out from
  the schedules, at thresholds a second apart.
- Told times, against a reader who sees only the lines and the schedules, through drawn updates, pauses,
  restarts and crashes.
- The agenda and the changes of booking, against a plain model, with drawn rows, updates and times. That
  time alone doesn't change a booking, and the azimuths.
- `--only-wanted`, against a second copy that runs without it, through drawn rows, updates, pauses,
  restarts and crashes.
- Opening an older catalog, the log's warnings, and its silence about left-out satellites.
- Waiting for a copy to finish, and surviving signals, kills, power cuts and a full disk, on a
  simulated machine. A copy is started at each step of a read, and a signal is sent at each step of
  a refresh and of a change of booking. The scripts in test/ add real files and signals, and need Python 3.

## What's checked as it runs
The ranges of `--threshold`, `--turnaround` and the two CSV files' fields are checked at the start, and
so is that `--only-wanted` comes with `--wanted`.
Nothing is proved about panics: a bad index or an overflow would stop the program, as a crash does.
