const header = "name,latitude,longitude,altitude_m\n"

fn complaint(rows: Str) -> Text {
  _ = parse("{header}{rows}") catch e { return e.reason }
  "none"
}

test "stations are read in order" {
  expect parse("{header}Hill top, 51.5, -0.1, 35\r\nPole,-90,180,2835\n") == [
    Station { name: "Hill top", latitude: 51.5, longitude: -0.1, altitude_m: 35.0 },
    Station { name: "Pole", latitude: -90.0, longitude: 180.0, altitude_m: 2835.0 },
  ]
}

test "a mistake is named" {
  expect complaint("") == "it lists no stations"
  expect complaint("A,0,0,0\nA,1,1,1\n") == "A is listed twice"
  expect complaint(each("A,90.1,0,0", "A,NaN,0,0", "A,51N,0,0")).contains("latitude")
  expect complaint("A,0,-181,0").contains("longitude")
  expect complaint("A,0,0,35000").contains("altitude_m")
  expect complaint(each(" ,0,0,0", "\"A\nB\",0,0,0")).contains("name")
  expect complaint("A,0,0").contains("line 2")
}
