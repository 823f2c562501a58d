// One satellite's next day at every station, and how it differs from what the operators last heard.
import ./catalog { Entry }
import ./passes { Pass, Span, Stay }
import ./shifts { Change, Criteria }
import ./stations { Station }
import ./tle { ElementSet }
import ./track { Track }

pub const length = 24h

// Rise and set times are whole seconds. A threshold with a fraction could therefore be crossed by
// rounding alone, where a whole one can't.
pub type Threshold = Duration
  where it >= 0s and it.micros() % 1_000_000 == 0, "must be a whole number of seconds, 0s or more"

pub data Forecast {
  set: ElementSet,
  day: Span,
  outlooks: List<Outlook> = [],
  // When, before the day's end, the set stops giving a position.
  lost_at: Int? = none,
}

pub data Outlook {
  station: Text,
  passes: List<Pass>,
  long_stays: List<Stay>,
  changes: List<Change>,
}

// Whether a search was by this set, at this station, and covered the day.
spec fn is_search(
  track: Track,
  station: Station,
  span: Span,
  set: ElementSet,
  site: Station,
  day: Span,
) -> Bool {
  identical(track.set, set)
    and identical(station, site)
    and span.from <= day.from
    and day.to <= span.to
}

// A station's changes are those from the set that was last reported to the newest one, as judged by
// this threshold. There are none for a satellite's first set, or one that's been reported.
spec fn has_right_changes(
  outlook: Outlook,
  site: Station,
  entry: Entry,
  day: Span,
  threshold: Int,
) -> Bool {
  if entry.reported is some(reported) and not entry.is_reported() {
    any Track.sky_over(old_track, old_site, old_span) returned before {
      is_search(old_track, old_site, old_span, reported, site, day)
        and any Track.sky_over(new_track, new_site, new_span) returned after {
          is_search(new_track, new_site, new_span, entry.newest, site, day)
            and shifts.has_no_false_shift(outlook.changes, before.passes, after.passes, threshold)
            and shifts.misses_no_move(outlook.changes, before.passes, after.passes, day, threshold)
        }
    }
  } else {
    outlook.changes.is_empty()
  }
}

pub fn Forecast.new(entry: Entry, sites: [Station], now: Moment, threshold: Threshold) -> Forecast {
  claim identical(result.set, entry.newest)
  claim result.day.from == now.seconds() and result.day.to == (now + 24h).seconds()
  claim result.outlooks.size == sites.size
  claim every i, outlook in result.outlooks {
    outlook.station == sites[i].name
      and has_right_changes(outlook, sites[i], entry, result.day, threshold.seconds())
  }

  day = Span { from: now.seconds(), to: (now + length).seconds() }
  criteria = Criteria { day, threshold: threshold.seconds(), reach: reach(entry.newest) }

  // A pass may have moved into the day or out of it, so the search goes further on each side.
  span = Span { from: day.from - criteria.reach, to: day.to + criteria.reach }
  var forecast = Forecast { set: entry.newest, day }
  var newest = Track(entry.newest)
  var baseline = if entry.is_pending() { entry.reported.map(set => Track(set)) } else { none }
  for done, site in sites {
    invariant forecast.outlooks.size == done
    invariant if entry.is_pending() and entry.reported is some(set) {
      baseline is some(track) and identical(track.set, set)
    } else {
      baseline is none
    }

    sky = newest.sky_over(site, span)
    if sky.lost_at is some(time) and time < day.to { forecast.lost_at = time }
    forecast.outlooks.push(Outlook {
      station: site.name,
      passes: sky.passes.filter(pass => pass.span().overlaps(day)),
      long_stays: sky.long_stays.filter(stay => stay.span.overlaps(day)),
      changes: if edit baseline is some(previous) {
        shifts.compare(previous.sky_over(site, span).passes, sky.passes, criteria)
      } else {
        []
      },
    })
  }

  forecast
}

// Half the usual time between passes, in seconds. That's half an orbit, or half a day for a
// satellite so slow that it's the Earth's turning that makes it rise.
fn reach(set: ElementSet) -> Size {
  (43_200.0 / max(set.elements.revolutions_per_day, 1.0)).round().to_int(0, 43_200)
    else panic("a mean motion is finite")
}
