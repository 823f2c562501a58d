import ./horizon { Look }
import ./passes { Span }
import ./samples { club, pass }

const header = "station,satellite,least_peak\n"

fn complaint(rows: Str) -> Text {
  _ = parse("{header}{rows}", club) catch e { return e.reason }
  "none"
}

test "rows are read in order" {
  expect parse("{header}Harbor, 00007, 0\r\nHilltop,7,60.1\nHarbor,A0001,90\n", club) == [
    Row { station: "Harbor", satellite: 7, least_peak: 0.0 },
    Row { station: "Hilltop", satellite: 7, least_peak: 60.1 },
    Row { station: "Harbor", satellite: 100_001, least_peak: 90.0 },
  ]

  expect parse(header, club) == []
}

test "a mistake is named" {
  expect complaint("Moor,1,0") == `"Moor" isn't in the stations file`
  expect complaint("Harbor,7,0\nHarbor,00007,10") == "00007 is listed twice for Harbor"
  number = each("", "-1", "340000", "1.5", "A1", "I0001", "ISS")
  expect complaint("Harbor,{number},0") == "satellite \"{number}\" isn't a catalog number"
  expect complaint("Harbor,1,{each("90.01", "-1", "NaN", "", "high")}").contains("least_peak")
  expect complaint("Harbor,1").contains("line 2")
}

fn wants(least_peak: Elevation, pass: Pass) -> Bool {
  Row { station: "Harbor", satellite: 1, least_peak }.wants(pass)
}

fn peaking_at(elevation: F64) -> Pass {
  sky = passes.find(Span { from: 0, to: 200 }, time => Look {
    elevation: elevation * (1.0 - F64((time - 100).abs()) / 50.0),
    is_climbing: time < 100,
  })

  sky.passes[0]
}

test "a peak is judged as it's printed" {
  expect wants(60.1, peaking_at(60.051)) and not wants(60.1, peaking_at(60.049))
  expect not wants(60.11, peaking_at(60.149))
  expect wants(0.0, peaking_at(0.001)) and wants(90.0, peaking_at(89.96))
}

test "a stay of over two days isn't wanted" {
  expect wants(0.0, pass(0, 172_800)) and not wants(0.0, pass(0, 172_801))
}
