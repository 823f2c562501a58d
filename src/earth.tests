import ./samples { moment }

test "sidereal time matches the worked examples of Meeus and Vallado" {
  expect rotation_at(moment("1987-04-10T19:21:00Z")).to_degrees().is_near(128.7378734, 1e-6)
  expect rotation_at(moment("1992-08-20T12:14:00Z")).to_degrees().is_near(152.5787878, 1e-6)
}
