// One satellite's next day at every station, and how it differs from what the operators last heard.
import ./catalog { Entry }
import ./passes { Pass, Span, Stay }
import ./shifts { Change, Criteria }
import ./stations { Station }
import ./tle { ElementSet }
import ./told_times { Told, max_lead }
import ./track { Track }

const length = 24h

// The day that a schedule or an agenda is for.
pub fn day_from(now: Moment) -> Span { Span { from: now.seconds(), to: (now + length).seconds() } }

// Rise and set times are whole seconds. A threshold with a fraction could therefore be crossed by
// rounding alone, where a whole one can't.
pub type Threshold = Duration
  where it >= 0s and it.micros() % 1_000_000 == 0, "must be a whole number of seconds, 0s or more"

pub data Forecast {
  set: ElementSet,
  day: Span,
  outlooks: List<Outlook> = [],
  // When, before the day's end, the set stops giving a position.
  lost_at: Int? = none,
}

pub data Outlook {
  station: Text,
  passes: List<Pass>,
  stays: List<Stay>,
  changes: List<Change>,
  told: List<Told> = [],  // The told times, once the changes and the schedule are out.
}

pub fn Forecast.told(self) -> Map<Text, List<Told>> {
  Map.of(@outlooks, outlook => (outlook.station, outlook.told))
}

// Whether a search was by this set, at this station, and covered the day.
spec fn is_search(
  track: Track,
  station: Station,
  span: Span,
  set: ElementSet,
  site: Station,
  day: Span,
) -> Bool {
  identical(track.set, set)
    and identical(station, site)
    and span.from <= day.from
    and day.to <= span.to
}

// A station's changes are those from the set that was last reported to the newest one, as judged by
// this threshold. There are none for a satellite's first set, or one that's been reported.
spec fn has_right_changes(
  outlook: Outlook,
  site: Station,
  entry: Entry,
  day: Span,
  threshold: Int,
) -> Bool {
  if entry.reported is some(reported) and not entry.is_reported() {
    any Track.sky_over(old_track, old_site, old_span) returned before {
      is_search(old_track, old_site, old_span, reported, site, day)
        and any Track.sky_over(new_track, new_site, new_span) returned after {
          is_search(new_track, new_site, new_span, entry.newest, site, day)
            and shifts.has_no_false_shift(
              outlook.changes,
              before.passes,
              after.passes,
              told_at(entry, site),
              threshold,
            )
            and shifts.misses_no_move(outlook.changes, before, after, day, threshold)
            and shifts.keeps_stays(outlook.changes, before, after)
            and shifts.is_current(outlook.told, day, threshold)
        }
    }
  } else {
    outlook.changes.is_empty()
  }
}

pub fn Forecast.new(entry: Entry, sites: [Station], now: Moment, threshold: Threshold) -> Forecast {
  claim identical(result.set, entry.newest)
  claim result.day.from == now.seconds() and result.day.to == (now + 24h).seconds()
  claim result.outlooks.size == sites.size
  claim every i, outlook in result.outlooks {
    outlook.station == sites[i].name
      and has_right_changes(outlook, sites[i], entry, result.day, threshold.seconds())
  }

  // Every pass in a schedule has told times from then on.
  claim every outlook in result.outlooks {
    every pass in outlook.passes {
      any known in outlook.told { known.pass == pass.span() }
    }
  }

  claim if entry.is_reported() {
    every i, outlook in result.outlooks {
      told_times.keeps_times(told_at(entry, sites[i]), outlook.told, result.day.from)
    }
  }

  day = day_from(now)
  criteria = Criteria { day, threshold: threshold.seconds(), reach: reach(entry.newest) }
  var forecast = Forecast { set: entry.newest, day }
  var newest = Track(entry.newest)
  var baseline = if entry.is_pending() { entry.reported.map(set => Track(set)) } else { none }
  for done, site in sites {
    invariant forecast.outlooks.size == done
    invariant if entry.is_pending() and entry.reported is some(set) {
      baseline is some(track) and identical(track.set, set)
    } else {
      baseline is none
    }

    var told = told_at(entry, site), changes = List<Change>()
    span = search_span(told, criteria)
    sky = newest.sky_over(site, span)
    if sky.lost_at is some(time) and time < day.to { forecast.lost_at = time }
    if edit baseline is some(previous) {
      before = previous.sky_over(site, span)

      // In an older catalog, the told times start from the set that was last reported.
      if entry.told is none { told_times.add_listed(edit told, during(before.passes, day)) }
      comparison = shifts.compare(before, sky, told, criteria)
      changes = comparison.changes
      told = comparison.told
    } else {
      // If the clock turns out to have jumped ahead, a later schedule gives the same times to the
      // passes that are forgotten here.
      told.retain(known => known.pass.to > span.from or known.times != known.pass)
    }

    listed = during(sky.passes, day)
    told_times.add_listed(edit told, listed)
    forecast.outlooks.push(Outlook {
      station: site.name,
      passes: listed,
      stays: sky.stays.filter(stay => stay.span.overlaps(day)),
      changes,
      told,
    })
  }

  forecast
}

fn told_at(entry: Entry, site: Station) -> List<Told> { entry.told?.get(site.name) else [] }

pub fn during(found: [Pass], day: Span) -> List<Pass> {
  found.filter(pass => pass.span().overlaps(day))
}

// A pass may have moved into the day or out of it, so the search goes further on each side. It also
// takes in the passes that have told times, and that earlier updates moved beyond the day.
fn search_span(told: [Told], criteria: Criteria) -> Span {
  claim result.from == criteria.day.from - criteria.reach
  claim result.to >= criteria.day.to + criteria.reach

  day = criteria.day
  var end = day.to
  for known in told {
    if day.to <= known.pass.from < day.to + max_lead { end = max(end, known.pass.to) }
  }

  Span { from: day.from - criteria.reach, to: end + criteria.reach }
}

// Half the usual time between passes, in seconds. That's half an orbit, or half a day for a
// satellite so slow that it's the Earth's turning that makes it rise.
pub fn reach(set: ElementSet) -> Size {
  (43_200.0 / max(set.elements.revolutions_per_day, 1.0)).round().to_int(0, 43_200)
    else panic("a mean motion is finite")
}
