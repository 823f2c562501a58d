# Pass Forecast Refresher
This program is for a club of amateur ground stations that plans its antenna work around satellite
passes. It watches a folder where two-line element sets (TLEs) land. When a satellite gets a newer set,
it works out the next 24 hours of passes at each station, and prints the passes whose rise or set moved
by more than your threshold. It can also keep an agenda that books each station's antenna. It runs on
Linux until you stop it.

## Try it
Run these commands in the project's folder. They build the program, start it, and copy in two sets for a
made-up satellite.

    stet build
    mkdir -p tmp/incoming
    tmp/main tmp/incoming --stations examples/stations.csv --state tmp/state --threshold 30s \
      --wanted examples/wanted.csv --turnaround 2m &
    cp examples/older.tle tmp/incoming; sleep 3
    cp examples/newer.tle tmp/incoming; sleep 3
    cat tmp/state/passes/99001.txt tmp/state/agenda.txt
    kill $!

The first copy gives the satellite a schedule. The second prints a line like this one for each pass that
moved. All times are in UTC, and yours will be for the day on which you run it.

    shifted: DEMOSAT (99001) at Hilltop: rise 2027-01-07T16:20:59Z (+48s), peak 60.1° 2027-01-07T16:31:53Z, set 2027-01-07T16:42:48Z (+52s)

The two sets are from January 2027, so later the log also warns of their age. To run the example again,
remove tmp/incoming and tmp/state first.

## Options
The first argument is the folder to watch, and the first three options are required. Both CSV files are
read once, at the start.

| Option | Meaning |
|-|-|
| `--stations FILE` | This CSV file lists the stations as `name,latitude,longitude,altitude_m`, in degrees north and east. |
| `--state FOLDER` | The program keeps its own files here. This page calls the folder STATE. |
| `--threshold DURATION` | A move is reported if it's larger than this. Give a whole number of seconds, such as `30s` or `2m`. |
| `--wanted FILE` | This turns the agenda on. Each row of the CSV file is `station,satellite,least_peak`, with a listed station, a catalog number, and degrees from 0 to 90. |
| `--turnaround DURATION` | An antenna needs this long between passes. Give whole seconds from `0s`, the default, to `30m`. |
| `--only-wanted` | This leaves out the satellites that have no row in the wanted file, so it needs `--wanted`. |

## What it prints
Standard output gets a `shifted` line for each pass that moved. A pass that appears or disappears gets an
`added` or `dropped` line, whatever the threshold. A satellite's first set gives no lines for its own
passes. Orbits follow SGP4, and rise and set are at the geometric horizon, to the second.

Small moves can't add up unnoticed. A pass's *told times* are those in the last line about it or, before
any line, in the first schedule or agenda that listed it. At an update, a pass that's more than the
threshold from its told times gets a line, with both moves counted from them. Any other pass is compared
with the previous set. A pass gets at most one such line for each update.

Standard error is the log of the sets that were accepted, superseded or rejected. It also warns of an
epoch that's over a day ahead or over 30 days old, and of a file that's kept open for ten minutes.

A satellite's name comes from the title line of the set in use. So a newer set with no title loses the
name, and the satellite goes by its number. Copying that same set in again with its title changes nothing.

## The files in STATE
- **passes/NUMBER.txt** is a satellite's schedule, with its passes at every station. It's rewritten when
  the satellite gets a new set, at each start, and when it's an hour old.
- **agenda.txt** has each station's wanted passes. It's rewritten when a wanted satellite gets a new set,
  at each start, and when it's an hour old. A start without `--wanted` removes it.
- **catalog.json** holds each satellite's newest set and told times. To take back a wrong set, stop the
  program, delete or mend its file in the watched folder, and remove that satellite's entry here and its
  schedule. Its next set counts as its first, so no report corrects the wrong one.

STATE itself may be a link, but STATE/passes and STATE/agenda.txt can't be links out of STATE, as to a
web server's folder. A start that needs such a link exits with 1.

A file with the agenda's name or a schedule's counts as the program's only if it's empty, or its first
line has the form that the program writes there. Any other is yours, and is never removed. With
`--wanted`, a start that finds your own agenda.txt leaves it alone and exits with 1. There are two limits:
writing a schedule replaces whatever has its name, and so does writing the agenda after the start.

## The agenda
A pass is wanted if its peak, as printed, is at least its row's `least_peak`. Two passes at a station
clash if the later rise minus the earlier set is less than the turnaround. Wanted passes rank by row, and
then by rise. In that order, each is booked unless it clashes with one that's booked already, and it's
then skipped for the highest-ranking such one. Passes within 24 hours of the day take part too.

    Hilltop
      booked DEMOSAT (99001): rise 2027-01-07T16:20:59Z, peak 60.1° 2027-01-07T16:31:53Z, set 2027-01-07T16:42:48Z, azimuth 139° to 341°
      skipped BETA (99002): rise 2027-01-07T16:36:29Z, peak 70.3° 2027-01-07T16:47:29Z, set 2027-01-07T16:58:30Z, azimuth 146° to 341°, for DEMOSAT (99001)
      no elements for 00007

Azimuths are at the rise and the set, clockwise from north. One satellite's update can take the antenna
from another. So whatever the threshold, an update's output ends with a line for each pass of the day
that's newly booked, or that was booked and is now skipped, too low or gone:

    unbooked: DEMOSAT (99001) at Hilltop: rise 2027-01-07T16:20:36Z, peak 59.8° 2027-01-07T16:31:30Z, set 2027-01-07T16:42:25Z
    booked: BETA (99002) at Hilltop: rise 2027-01-07T16:36:29Z, peak 70.3° 2027-01-07T16:47:29Z, set 2027-01-07T16:58:30Z

## Only the wanted satellites
If a whole catalog is copied in and you work only a few of its satellites, add `--only-wanted`. A
satellite with a row for any station is treated as usual, at every station. Any other is left out. It
gets no schedule and no line on standard output, and the start removes a schedule that an earlier run
wrote for it. The log names only its rejected sets, though a file's `read` line counts the good ones too.

Its newest set is still kept in the catalog. When a later run no longer leaves it out, it starts afresh.
It gets a schedule from that set, with new told times, and no line about how its passes moved meanwhile.

## Limits
**A satellite that stays in view for days may have no pass.** Where its rise or its set is too far off to
find, the schedule lists a *stay*. A stay is never booked, and it can move with no line. So a wanted
geostationary satellite shows as `no passes` in the agenda, even at a station that always sees it. Its
schedule there has a line like this, whose times are only where the search gave up:

    in view from 2027-01-05T00:01:00Z to 2027-01-10T23:59:00Z, and for longer still

**An overwrite in place that stops early can leave a mixture of two sets** that passes both checksums,
and the mixture is used. Copy the whole file to the same name, and its set replaces the mixture, unless
the mixture's epoch is the later one. A copy by `cp`, or a rename into place, leaves no mixture.

**A file of over 64 MiB (67,108,864 bytes) isn't read.** It gets one `skipped` warning, and is judged again
after a change or a start.

**A large catalog takes time.** A thousand satellites at ten stations take under ten seconds, and 30,000
at five take about two and a half minutes and 250 MB of memory. If only 30 of those are wanted,
`--only-wanted` makes that two seconds. An agenda takes about 2 ms for each row of the wanted file, and new
sets wait meanwhile.

[NOTES.md](NOTES.md) has the finer rules, and the other limits.

## What's proved, and what's only tested
`stet prove` checks these rules for every input:
- A set is used only if both its lines are complete, pass their checksums and are for the same satellite.
  A file isn't read if it's too large or the kernel says that it has a writer, and isn't used if its size
  or time changes during the read. The rest of the wait for a copy is only tested.
- A set is replaced only by one with a later epoch, or by a correction from its own file. No set that's
  over seven days ahead is taken from a file, and after any other is read, its satellite has that epoch or
  a later one. Keeping track of which file has which sets is only tested.
- A new epoch is saved before any pass is worked out from it, and the catalog is never saved with an older
  set than it had at the start.
- Every pass rises before its peak, and peaks before it sets.
- A shift is reported only if a rise or set moved by more than the threshold. When a satellite that
  isn't left out is updated, every pass of the day, by either set, is reported unless the other set has
  one within the threshold of it, or it's over 48 hours long and overlaps a stay of the other set's.
- Every pass in a schedule gets told times, and after an update no pass of the day is more than the
  threshold from them. Looking them up, and keeping them equal to what was printed, is only tested.
- A satellite counts as reported only once its lines are written out. Nothing but reports and the help is
  printed, and the hourly rewriting prints nothing.
- No two booked passes at a station clash, and a pass is skipped only for a booked one that clashes with
  it and doesn't rank below it. Choosing the wanted passes, copying those decisions into the agenda, and
  that every change of booking reaches the output, are only tested.
- With `--only-wanted`, a satellite with no row gets no schedule and no `shifted`, `added` or `dropped`
  line, and no other satellite's schedule is removed. That the others' lines stay the same, and that a
  returning satellite starts afresh, is only tested.
- A file is removed only if it has just been judged to be the program's. The judging is only tested.

The steps before and after those decisions are only tested, by `stet test --scripts`, which needs Python
3. They are reading the options and files, finding the passes, the wording of the output and the log,
when the files are rewritten, and all that carries over a restart. Most of these tests run the whole
program on a simulated machine, with signals, crashes and a full disk. Positions match SGP4's standard
test cases to a centimeter, but the expected values were written from memory, and haven't been compared
with the paper. Nothing is proved about panics, so a bad index or an overflow would stop the program as
a crash does.
