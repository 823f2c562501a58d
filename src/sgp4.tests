import ./samples { Published, element_set, iss_line1, iss_line2, patched }

fn state_after(set: ElementSet, time: Duration) -> State? {
  var model = Model(set)
  model.state_at(set.epoch + time)
}

// The position has to be right to a centimeter.
fn expect_position(sample: Published, time: Duration, x: F64, y: F64, z: F64) {
  state = state_after(sample.set(), time) else panic("there's no orbit")
  expect (state.position - vec3(x, y, z)).length() < 1e-5
}

fn expect_velocity(sample: Published, time: Duration, x: F64, y: F64, z: F64) {
  state = state_after(sample.set(), time) else panic("there's no orbit")
  expect (state.velocity - vec3(x, y, z)).length() < 1e-8
}

test "near-Earth orbits match the published positions and velocities" {
  expect_position(:eccentric, 0m, 7022.46529266, -1400.08296755, 0.03995155)
  expect_velocity(:eccentric, 0m, 1.893841015, 6.405893759, 4.534807250)
  expect_position(:eccentric, 360m, -7154.03120202, -3783.17682504, -3536.19412294)
  expect_position(:eccentric, 4320m, -9060.47373569, 4658.70952502, 813.68673153)
  expect_velocity(:eccentric, 4320m, -2.232832783, -4.110453490, -3.157345433)
  expect_position(:low, 0m, 3988.31022699, 5498.96657235, 0.90055879)
  expect_position(:low, 120m, -3935.69800083, 409.10980837, 5471.33577327)
  expect_velocity(:low, 120m, -3.374784183, -6.635211043, -1.942056221)
  expect_position(:decaying, 0m, 2328.96975262, -5995.22051338, 1719.97297192)
  expect_position(:decaying, 1440m, 2742.55398832, -6079.67009123, -326.39012649)
}

test "an orbit that the Sun and the Moon disturb matches the published positions" {
  expect_position(:transfer, 0m, 7473.37102491, 428.94748312, 5828.74846783)
  expect_position(:transfer, 360m, -3305.22148694, 32410.84323331, -24697.16974954)
  expect_position(:transfer, 1440m, 9787.87836256, 33753.32249667, -15030.79874625)
  expect_velocity(:transfer, 1440m, -1.094251553, 0.923589906, -1.522311008)
}

test "resonant orbits match the published positions" {
  expect_position(:molniya, 0m, 2349.89483350, -14785.93811562, 0.02119378)
  expect_position(:molniya, 120m, 15223.91713658, -17852.95881713, 25280.39558224)
  expect_position(:molniya, 2880m, 3417.20931586, -16038.79510665, 1894.74934058)
  expect_position(:thin_molniya, 0m, 13020.06750784, -2449.07193500, 1.15896030)
  expect_position(:thin_molniya, 1440m, 14369.90303735, -1903.85601062, 1722.15319852)
  expect_position(:geostationary, 0m, 42080.71852213, -2646.86387436, 0.81851294)
  expect_position(:geostationary, 120m, 37740.00085593, 18802.76872802, 3.45512584)
  expect_position(:geostationary, 1440m, 42119.96263499, -1925.77567263, -0.19827433)
}

test "a state doesn't depend on the times that were asked for before" (
  sample: Published,
  offsets: List<i16>,
) {
  set = sample.set()
  var model = Model(set)
  for minutes in offsets {
    expect model.state_at(set.epoch + 1m * minutes) == state_after(set, 1m * minutes)
  }
}

test "a satellite that has come down stays down" {
  expect state_after(Published.decaying.set(), 24h * each(500, 1000, 5000, 17_000)) is none
}

test "elements that put the satellite underground give no state" {
  expect state_after(element_set(iss_line1, patched(iss_line2, :mean_motion, "18")), 0s) is none
}

test "circular and equatorial orbits work, in either direction" {
  line2 = patched(
    patched(iss_line2, :inclination, each("  0.0000", "180.0000")),
    :eccentricity,
    "0000000",
  )
  state = state_after(element_set(iss_line1, line2), 24h) else panic("there's no orbit")
  expect 6700.0 < state.position.length() < 6760.0 and state.position.z.abs() < 1e-3
}
