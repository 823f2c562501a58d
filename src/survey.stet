// The passes of the wanted satellites, in the next day and around it.
import ./booking { Decision, Request }
import ./catalog { Entry }
import ./forecast
import ./horizon { Azimuth }
import ./passes { Pass, Span }
import ./stations { Station }
import ./tle { Satellite }
import ./track { Track }
import ./wanted { Wanted }

// Passes this near to the day take part in booking, so that time alone doesn't change one.
const margin = 86_400

pub data Survey {
  wanted: Wanted,
  day: Span,
  prospects: Map<Int, Prospect> = Map(),  // By row. One whose satellite has no set has none.
}

// One satellite over one station.
pub data Prospect {
  satellite: Satellite,
  passes: List<Pass>,  // These include the ones that aren't wanted.
  azimuths: Map<Int, (Azimuth, Azimuth)>,  // For the day's wanted passes, by their rises.
  previous: List<Pass>?,  // By the set that changes of booking are counted from, if there's one.
  reach: Int,  // How far apart a previous pass and a new one can be, and still be the same.
}

pub type Sets = previous | newest

fn Prospect.passes_by(self, sets: Sets) -> [Pass] {
  match sets {
    :previous => @previous else []
    :newest => @passes
  }
}

pub fn Survey.new(take wanted: Wanted, now: Moment) -> Survey {
  Survey { wanted, day: forecast.day_from(now) }
}

// Finds the passes for these rows, which all want the entry's satellite.
pub fn Survey.add(edit self, entry: Entry, rows: [Int], sites: [Station]) {
  span = @day.widened(margin)
  var newest = Track(entry.newest)
  var earlier = if entry.may_change_bookings() {
    entry.booking_baseline.map(set => Track(set))
  } else {
    none
  }

  for index in rows {
    row = @wanted.rows[index]
    site = sites.first_where(site => site.name == row.station) else panic("its station is listed")
    found = newest.sky_over(site, span).passes
    listed = found.filter(pass => pass.span().overlaps(@day) and row.wants(pass))
    previous: List<Pass>? = if edit earlier is some(track) {
      track.sky_over(site, span).passes
    } else {
      entry.booking_baseline.map(_ => found)
    }

    @prospects[index] = Prospect {
      satellite: Satellite(entry.newest),
      passes: found,
      azimuths: Map.of(listed, pass => (pass.rise, newest.azimuths(site, pass))),
      previous,
      reach: forecast.reach(entry.newest),
    }
  }
}

pub fn Survey.book_at(self, station: Str, sets: Sets) -> List<Decision> {
  var requests = List<Request>()
  for index, prospect in @prospects {
    row = @wanted.rows[index]
    if row.station != station { continue }
    for pass in prospect.passes_by(sets) {
      if pass.span().overlaps(@day.widened(margin)) and row.wants(pass) {
        requests.push(Request { row: index, pass })
      }
    }
  }

  booking.book(requests, @wanted.turnaround.seconds())
}
