// The passes of the wanted satellites, in the next day and around it.
import ./booking { Decision, Request }
import ./catalog { Entry }
import ./forecast
import ./horizon { Azimuth }
import ./passes { Pass, Span }
import ./stations { Station }
import ./tle { Satellite }
import ./track { Track }
import ./wanted { Wanted }

// Passes this near to the day take part in booking, so that time alone doesn't change one.
const margin = 86_400

pub data Survey {
  wanted: Wanted,
  day: Span,
  prospects: Map<Int, Prospect> = Map(),  // By row. One whose satellite has no set has none.
}

// One satellite over one station.
pub data Prospect {
  satellite: Satellite,
  passes: List<Pass>,                      // These include the ones that aren't wanted.
  azimuths: Map<Int, (Azimuth, Azimuth)>,  // For the day's wanted passes, by their rises.
}

pub fn Survey.new(take wanted: Wanted, now: Moment) -> Survey {
  Survey { wanted, day: Span { from: now.seconds(), to: (now + forecast.length).seconds() } }
}

// Finds the passes for these rows, which all want the entry's satellite.
pub fn Survey.add(edit self, entry: Entry, rows: [Int], sites: [Station]) {
  var newest = Track(entry.newest)
  for index in rows {
    row = @wanted.rows[index]
    site = sites.first_where(site => site.name == row.station) else panic("its station is listed")
    found = newest.sky_over(site, @day.widened(margin)).passes
    listed = found.filter(pass => pass.span().overlaps(@day) and row.wants(pass))
    @prospects[index] = Prospect {
      satellite: Satellite(entry.newest),
      passes: found,
      azimuths: Map.of(listed, pass => (pass.rise, newest.azimuths(site, pass))),
    }
  }
}

pub fn Survey.book_at(self, station: Str) -> List<Decision> {
  var requests = List<Request>()
  for index, prospect in @prospects {
    row = @wanted.rows[index]
    if row.station != station { continue }
    for pass in prospect.passes {
      if pass.span().overlaps(@day.widened(margin)) and row.wants(pass) {
        requests.push(Request { row: index, pass })
      }
    }
  }

  booking.book(requests, @wanted.turnaround.seconds())
}
