// Each station's wanted passes of the next day, and which of them get its antenna.
import ./booking { is_clash }
import ./horizon { Azimuth }
import ./passes { Pass, Span }
import ./stations { Station }
import ./survey { Survey }
import ./tle { CatalogNumber, Satellite }

pub data Agenda { day: Span, pages: List<Page> }

pub data Page { station: Text, slots: List<Slot>, without_elements: List<CatalogNumber> }

pub data Slot {
  satellite: Satellite,
  pass: Pass,
  azimuths: (Azimuth, Azimuth),
  skipped_for: Satellite?,
}

pub fn Agenda.new(found: Survey, sites: [Station]) -> Agenda {
  Agenda { day: found.day, pages: sites.map(site => Page(found, site.name)) }
}

fn Page.new(found: Survey, station: Str) -> Page {
  // The antenna is never needed for two passes at once.
  claim every i, later in result.slots {
    every earlier in result.slots[..i] {
      if earlier.skipped_for is none and later.skipped_for is none {
        not is_clash(earlier.pass, later.pass, found.wanted.turnaround.seconds())
      }
    }
  }

  var listed = found.book_at(station, :newest)
  listed.retain(decision => decision.request.pass.span().overlaps(found.day))
  listed.sort_by(decision => (decision.request.pass.rise, decision.request.row))
  slots = listed.map(decision => {
    prospect = found.prospects[decision.request.row]
    pass = decision.request.pass
    Slot {
      satellite: prospect.satellite,
      pass,
      azimuths: prospect.azimuths[pass.rise],
      skipped_for: decision.skipped_for.map(rival => found.prospects[rival.row].satellite),
    }
  })

  var without_elements = List<CatalogNumber>()
  for index, row in found.wanted.rows {
    if row.station == station and not found.prospects.has(index) {
      without_elements.push(row.satellite)
    }
  }

  Page { station, slots, without_elements }
}
