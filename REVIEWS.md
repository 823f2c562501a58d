# Reviews

## 2027-01-07, at 9889a5c
Two bugs, both narrow. Neither breaks one of SPEC.md's four rules.

**Tried,** on the built program, with examples/stations.csv and a threshold of 30s unless it says otherwise:
- 1,500 drawn orbits, from reentering to beyond geostationary, through three updates with an agenda and
  with stations at the pole and on the equator. No panic, and each of 26,000 lines had its times in order.
- Twelve updates of 200 wanted satellites among 300, each cut off by SIGKILL or SIGTERM, against a reader
  who keeps the told times. SIGTERM during an update of 30,000 satellites repeated no line.
- Odd file names, titles, line endings and CSV files; pipes and links; files coming and going during a
  listing; the watched folder swapped, or reached by a link that's changed; the output and the state
  inside the watched folder; the state folder removed.
- 30,000 files, 60 nightly catalogs of 10,000 sets, 40,000 sets of one satellite, and epochs 50 years
  old. Each took seconds.

Not tried: real network shares, other users' files, and an hour's renewal. Positions weren't compared
with another SGP4.

### Bugs
**1. `--only-wanted` deletes an operator's file that was never a schedule.**
- Input: the ticket's case 1, so BETA (99002) is read but left out, and never has a schedule. Stop. Write
  `my own notes` to STATE/passes/99002.txt, and start again with the same options.
- Right answer: the file stays. The ticket and README.md remove only "a schedule that an earlier run
  wrote", and say that other files there stay.
- What it did: it deleted the file, and logged nothing. NOTES.md allows this for any satellite in the
  catalog, but once a whole catalog has been copied in, that's every real satellite's number.

**2. A stay of several days is reported as `dropped` or `added` when it has only moved.**
- Input: with the clock at 2027-01-07T19:12Z, copy in the first set, and then the second.

      DRIFTER
      1 99003U 27001A   27007.00000000  .00000000  00000+0  00000+0 0  9995
      2 99003   0.1000   0.0000 0001000   0.0000 200.0000  0.89000000100005
      DRIFTER
      1 99003U 27001A   27007.00100000  .00000000  00000+0  00000+0 0  9996
      2 99003   0.1000   0.0000 0001000   0.0000 206.0000  0.89000000100001

- Right answer: no line, since NOTES.md says that such a stay "gets no line, however it moves". If it
  counts as a pass, then `shifted`. Both sets have the satellite above Hilltop for the whole day.
- What it did: it printed the line below, while the new schedule says `rise 2027-01-07T13:13:18Z, and
  still in view at 2027-01-11T07:13:00Z`.

      dropped: DRIFTER (99003) at Hilltop: rise 2027-01-07T09:56:15Z, peak 31.6° 2027-01-09T06:48:00Z, set 2027-01-11T05:07:38Z

- The reverse happens too. At 19:08Z, the same orbit with its mean anomaly going from 114.0 to 114.8
  gave `added` for a stay that began two days before, and that the previous schedule had listed.

### For the owner to decide
Each of these was seen. An owner could have wanted it, but it could hurt a user.
1. **A satellite that's no longer left out can start from a bad epoch with no warning, ever.** BETA was
   given an epoch 200 days old while it was left out, and then got a row. Its schedule came from that set,
   and neither run warned. With an epoch almost six days ahead, neither warned either, and the real set was
   then only logged as superseded. Without the option, both get a warning. Should the start give it?
2. **It can also get lines about how it moved before it was wanted.** Stop, copy in BETA's newer set, add
   its row and start: 18 `shifted` lines came at once, counted from a schedule that lasted a second. This
   is NOTES.md's open question. A nightly copy while the program is stopped is enough.
3. **A half-written set can replace a good one,** which SPEC.md rules out. Writing the first 80 bytes of
   examples/newer.tle over older.tle in place gave 21 false lines, with moves of over 50 minutes, and no
   warning.
4. **A wanted geostationary satellite shows as `no passes` in the agenda,** though it's in view all day.
   That it's never booked is settled, but nothing tells the operator why the row does nothing.
5. **A long stay's set can move by hours with no line.** At 0.97 orbits a day, one moved from 00:46 to 02:29
   that night. This is settled too.
6. **A set whose drag has a two-digit exponent,** such as `87000-10`, is rejected with a warning, though
   its checksums hold. If a club's source writes these, that satellite keeps its previous set.

## 2027-01-07, second review, at bdec64f
No new bug. The code hasn't changed since the review above, so its two bugs and six cases still stand.

**Tried,** on the built program, where that review didn't look:
- 1,000 drawn orbits of ten kinds at four stations, against a second SGP4 in Python. For 13,000 passes,
  the rises and sets agreed to the second, and the peaks and azimuths as printed. None was missing. The
  one exception was a deep-space orbit inclined at exactly 180°, where SGP4's formulas divide by almost 0.
  The second SGP4 was also written from memory, so a published one still hasn't been compared.
- 2,000 orbits with heavy drag, of which 280 come down. The agenda and the schedules had the same passes.
- 40 updates of 300 low, high and eccentric orbits, with restarts, against a reader of the lines, the
  schedules and the agenda. That included passes that split or merge.
- An hour in real time with 3,000 satellites. Renewal printed nothing and changed no booking, and small
  moves added up across it. A file that was held open got its one warning after ten minutes.
- Output and log that are closed, full or stalled, on pipes, a socket and a terminal, with SIGTERM during
  the stall. No line was lost, and only a report that was cut off was repeated. Also `nohup` and SIGSTOP.
- Files written through a mapping or a hard link, or owned by another user; files joined with `cat`;
  damaged catalogs; README.md's way to take back a set; and extreme thresholds.
- 30,000 satellites at 25 stations: 164 seconds, 780 MB, and a stop in under two seconds with no repeat.

Not tried: real network shares, a real change of the clock, and running as a user other than root.

### For the owner to decide
Each of these was seen. An owner could have wanted it, but it could hurt a user.
1. **A large stray file holds up every update for minutes, and again at each start.** With 8 GB of random
   bytes in the watched folder as `pass.iq`, standing in for a radio recording, a set that was copied in
   next was reported after 170 seconds, and the log had 1,896 `rejected` lines. After a restart, the next
   set waited 166 seconds. Only a line of over 1 MiB makes a file count as not text. Should size count too?
2. **An operator's own agenda.txt is deleted.** With `--state .` in a folder that had a hand-written
   agenda.txt, a first run without `--wanted` removed it, and logged nothing. README.md says that such a
   start removes STATE/agenda.txt, but this one was never the program's. It's akin to bug 1 above.
3. **A held set that grows old gets no warning.** One that was accepted just short of 30 days old got
   none once it had passed that age, even at a restart. So if the nightly job dies, the files are still
   renewed every hour, and only a schedule's first line shows the elements' age. The agenda doesn't.
4. **An epoch that's mistyped by less than a day gets no warning.** One that was 21 hours ahead was
   accepted, and the real set that followed was only logged as superseded.
5. **A set that was rejected as too far ahead stays unused once the clock has caught up,** until its file
   changes or the program restarts. A machine that starts with its clock over a week slow would go on with
   its old sets after the clock is put right.
6. **Any edit of a station's position lets small moves add up unreported.** DEMOSAT moved by 24 seconds,
   Hilltop's altitude was changed from 35 to 36 m, and DEMOSAT moved by 24 more. Harbor got `shifted` lines
   and Hilltop got none, though its passes were also about 48 seconds from what it had been told.
7. **One long pass is enough for time alone to change bookings,** with no line. Hilltop wanted a low
   satellite, then one at 0.75 orbits a day with a 44-hour pass, and then DEMOSAT. Between two starts a
   minute apart, a pass of the first came within 48 hours. The long pass went from booked to skipped, and
   five of DEMOSAT's from skipped to booked.
8. **STATE/passes and STATE/agenda.txt can't be links out of STATE,** as to a web server's folder. The
   program exits with 1, and for STATE/passes only when the first set arrives. Its message tells the
   operator to edit package.stet, and README.md doesn't mention the limit. STATE itself may be a link.
