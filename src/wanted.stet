// The passes that the stations want, as the operators list them in a CSV file.
import csv
import ./passes { Pass }
import ./stations { Station }
import ./tle { CatalogNumber }

pub type Elevation = F64 where 0.0 <= it <= 90.0, "must be from 0 to 90"

// The time that an antenna needs between passes.
pub type Turnaround = Duration
  where 0s <= it <= 30m and it.micros() % 1_000_000 == 0,
    "must be a whole number of seconds, from 0s to 30m"

// An earlier row outranks a later one.
pub data Wanted { rows: List<Row>, turnaround: Turnaround }
pub data Row { station: Text, satellite: CatalogNumber, least_peak: Elevation }

data Cells { station: Text, satellite: Text, least_peak: Elevation }
Cells is csv.Csv

pub data InvalidRows { reason: Text }

// The peak counts as it's printed. A long pass is never wanted, since it would be a pass at some
// hours and only a stay at others.
pub fn Row.wants(self, pass: Pass) -> Bool {
  peak = pass.printed_peak().to_float() else panic("an elevation prints as a number")
  peak >= @least_peak and not pass.is_long()
}

// The positions of each satellite's rows.
pub fn Wanted.rows_by_satellite(self) -> Map<CatalogNumber, List<Int>> {
  List.filled_by(@rows.size, index => index).group_by(index => @rows[index].satellite)
}

pub fn parse(text: Str, sites: [Station]) -> List<Row> {
  listed = csv.decode<Cells>(text, ',', csv.RecordOptions { trim_cells: true }) catch e {
    fail InvalidRows { reason: "{e}" }
  }

  var rows = List<Row>(), seen = Set<(Text, CatalogNumber)>()
  for cells in listed {
    station = cells.station
    if not sites.any(site => site.name == station) {
      fail InvalidRows { reason: "\"{station}\" isn't in the stations file" }
    }

    satellite = tle.read_catalog_number(cells.satellite)
      else fail InvalidRows { reason: "satellite \"{cells.satellite}\" isn't a catalog number" }
    if seen.has((station, satellite)) {
      fail InvalidRows { reason: "{cells.satellite} is listed twice for {station}" }
    }

    seen.add((station, satellite))
    rows.push(Row { station, satellite, least_peak: cells.least_peak })
  }

  rows
}
