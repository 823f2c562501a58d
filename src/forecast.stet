// One satellite's next day at every station, and how it differs from what the operators last heard.
import ./catalog { Entry }
import ./passes { Pass, Span }
import ./shifts { Change, Criteria }
import ./stations { Station }
import ./tle { ElementSet }
import ./track { Track }

pub const length = 24h

// Rise and set times are whole seconds. A threshold with a fraction could therefore be crossed by
// rounding alone, where a whole one can't.
pub type Threshold = Duration
  where it >= 0s and it.micros() % 1_000_000 == 0, "must be a whole number of seconds, 0s or more"

pub data Forecast {
  set: ElementSet,
  day: Span,
  outlooks: List<Outlook> = [],
  // When, before the day's end, the set stops giving a position.
  lost_at: Int? = none,
}

pub data Outlook {
  station: Text,
  passes: List<Pass>,
  long_stays: List<Span>,
  changes: List<Change>,
}

pub fn Forecast.new(entry: Entry, sites: [Station], now: Moment, threshold: Threshold) -> Forecast {
  claim result.set.satellite == entry.newest.satellite

  day = Span { from: now.seconds(), to: (now + length).seconds() }
  criteria = Criteria { day, threshold: threshold.seconds(), reach: reach(entry.newest) }

  // A pass may have moved into the day or out of it, so the search goes further on each side.
  span = Span { from: day.from - criteria.reach, to: day.to + criteria.reach }
  var forecast = Forecast { set: entry.newest, day }
  var newest = Track(entry.newest)
  var baseline = if entry.is_pending() { entry.reported.map(set => Track(set)) } else { none }
  for site in sites {
    sky = newest.sky_over(site, span)
    if sky.lost_at is some(time) and time < day.to { forecast.lost_at = time }
    forecast.outlooks.push(Outlook {
      station: site.name,
      passes: sky.passes.filter(pass => pass.span().overlaps(day)),
      long_stays: sky.long_stays.filter(stay => stay.overlaps(day)),
      changes: if edit baseline is some(previous) {
        shifts.compare(previous.sky_over(site, span).passes, sky.passes, criteria)
      } else {
        []
      },
    })
  }

  forecast
}

// Half the usual time between passes, in seconds. That's half an orbit, or half a day for a
// satellite so slow that it's the Earth's turning that makes it rise.
fn reach(set: ElementSet) -> Int {
  (43_200.0 / max(set.elements.revolutions_per_day, 1.0)).round().to_int()
    else panic("a mean motion is finite")
}
