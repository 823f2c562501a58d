const day = Span { from: 0, to: 86_400 }

// A satellite that's up between these two times, and highest halfway.
fn hump(rise: Int, set: Int, time: Int) -> Look {
  Look { elevation: F64((time - rise) * (set - time)), is_climbing: 2 * time < rise + set }
}

fn times(sky: Sky) -> List<(Int, Int, Int)> {
  sky.passes.map(pass => (pass.rise, pass.peak, pass.set))
}

test "a pass is found to the second" {
  sky = find(day, time => hump(1001, 1605, time))
  expect times(sky) == [(1001, 1303, 1605)] and sky.passes[0].peak_elevation == 302.0 * 302.0
}

test "a pass that's up for one second is found, wherever it falls between the samples" {
  peak = each(600..=660)
  expect times(find(day, time => hump(peak - 1, peak + 1, time))) == [(peak - 1, peak, peak + 1)]
}

test "touching the horizon isn't a pass" {
  expect find(day, time => hump(630, 630, time)) == Sky {}
}

test "a pass that's under way at either end is followed to its rise or set" {
  expect times(find(day, time => hump(-9000, 10, time))) == [(-9000, -4495, 10)]
  expect times(find(day, time => hump(86_390, 99_000, time))) == [(86_390, 92_695, 99_000)]
}

test "a short dip below the horizon parts two passes" {
  sky = find(day, time => if time < 1030 { hump(0, 1028, time) } else { hump(1032, 2000, time) })
  expect times(sky) == [(0, 514, 1028), (1032, 1516, 2000)]
}

test "a stay with no rise or no set in reach isn't a pass" {
  (rise, set, found) = each(
    (-999_999, 999_999, Crossing.neither),
    (-999_999, 500, Crossing.set),
    (500, 999_999, Crossing.rise),
  )
  stay = Stay { span: Span { from: max(rise, -172_800), to: min(set, 259_200) }, found }
  expect find(day, time => hump(rise, set, time)) == Sky { stays: [stay] }
}

test "the passes before a satellite is lost are kept" {
  sky = find(day, time => if time < 6000 { hump(100, 200, time) } else { fail Lost { time } })
  expect times(sky) == [(100, 150, 200)] and sky.lost_at == 6000
}
