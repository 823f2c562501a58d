# Pass Forecast Refresher
Watches a folder where two-line element sets (TLEs) land. When a satellite's elements improve, it
recomputes the next 24 hours of passes for each ground station, and prints the passes whose rise or
set moved by more than your threshold. It runs on Linux until it's stopped.

## Try it
`stet build` writes the program to tmp/main. The satellite in examples/ is made up.

    mkdir -p tmp/incoming
    tmp/main tmp/incoming --stations examples/stations.csv --state tmp/state --threshold 30s &
    cp examples/older.tle tmp/incoming; sleep 3
    cp examples/newer.tle tmp/incoming; sleep 3
    cat tmp/state/passes/99001.txt
    kill $!

The second copy prints a line like this for each pass that moved, with its new times in UTC:

    shifted: DEMOSAT (99001) at Hilltop: rise 2027-01-07T16:20:59Z (+48s), peak 60.1° 2027-01-07T16:31:53Z, set 2027-01-07T16:42:48Z (+52s)

| Where | What |
|-|-|
| `--stations` | A CSV file of `name,latitude,longitude,altitude_m`, in degrees north and east. It's read at the start |
| `--threshold` | A whole number of seconds, written as `30s` or `2m` |
| Standard output | A `shifted` line for each pass that moved, and an `added` or `dropped` line for each that appeared or disappeared |
| Standard error | The log of sets that were accepted, superseded or rejected |
| STATE/passes/NUMBER.txt | A satellite's passes at every station. It's rewritten when the elements improve, and at each start |
| STATE/catalog.json | The newest set for each satellite. To take back a wrong one, stop the program, delete its file from the watched folder, and remove that satellite's entry here |

Orbits follow SGP4, with its deep-space terms. Rise and set are at the geometric horizon, to the
second. A thousand satellites at ten stations take under ten seconds, and 30,000 at five take about
two and a half minutes.

## What's proved
- A set can only be used if both its lines are complete, pass their checksums and are for the same
  satellite. Reading the numbers from those lines is only tested.
- While the program runs, a satellite's set is replaced exactly when one with a later epoch is
  offered. Keeping it across a restart is only tested.
- Every pass rises before its peak, and peaks before it sets.
- Given the old and new passes, a shift is picked for the report only if its rise or set moved by
  more than the threshold. Every pass of the day, old or new, is either picked or is within the
  threshold of one in the other forecast. Pairing a pass with the right counterpart is only tested.
- The main loop marks a satellite as reported only after writing its report to standard output.

## What's only tested
- Positions, against SGP4's standard test cases. The model matches them to a centimeter, but the
  expected values were written from memory, and haven't been compared with the paper.
- Finding passes, against a look at every second of a day, and the wording of the output.
- Waiting for a copy to finish, and surviving kills, power cuts and a full disk, on a simulated
  machine. The scripts in test/ add real files and signals, and need Python 3.
