import ./samples { Published, moment }
import ./sgp4

test "sidereal time matches the worked examples of Meeus and Vallado" {
  expect rotation_at(moment("1987-04-10T19:21:00Z")).to_degrees().is_near(128.7378734, 1e-6)
  expect rotation_at(moment("1992-08-20T12:14:00Z")).to_degrees().is_near(152.5787878, 1e-6)
}

test "a geostationary satellite stands still over the Earth" {
  set = Published.geostationary.set()
  var model = sgp4.Model(set)
  time = set.epoch + 1h * each(0..24)
  state = fix_to_earth(model.state_at(time) else panic("there's no orbit"), time)
  expect state.velocity.length() < 0.001

  // This is XM-3, whose slot was at 85.1 degrees west.
  expect state.position.y.atan2(state.position.x).to_degrees().is_near(-85.1, 0.1)
}
