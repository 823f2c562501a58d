import ./samples { pass }

const criteria = Criteria { day: Span { from: 0, to: 86_400 }, threshold: 30, reach: 2700 }

test "a move of exactly the threshold isn't a shift, and one more second is" {
  was = pass(1000, 1600)
  (rise, set) = each((1, 0), (-1, 0), (0, 1), (0, -1), (1, 1))
  expect compare([was], [pass(1000 + 30 * rise, 1600 + 30 * set)], criteria).is_empty()

  now = pass(1000 + 31 * rise, 1600 + 31 * set)
  expect compare([was], [now], criteria) == [:shifted(was, now)]
}

test "a pass that comes or goes doesn't upset the matching of the others" {
  before = [pass(1000, 1040), pass(6500, 7100), pass(12_000, 12_600)]
  after = [pass(6505, 7105), pass(12_100, 12_700), pass(17_700, 17_730)]
  expect compare(before, after, criteria)
    == [:dropped(before[0]), :shifted(before[2], after[1]), :added(after[2])]
}

test "a pass a whole orbit later is another pass" {
  expect compare([pass(1000, 1040)], [pass(6500, 6540)], criteria)
    == [:dropped(pass(1000, 1040)), :added(pass(6500, 6540))]
}

test "a pass that splits in two goes on as the longer part" {
  after = [pass(1000, 5000), pass(5100, 30_000)]
  expect compare([pass(1000, 30_000)], after, criteria)
    == [:added(after[0]), :shifted(pass(1000, 30_000), after[1])]
}

test "a pass that crosses either end of the day is matched like any other" {
  (outside, inside) =
    each((pass(-600, 0), pass(-590, 10)), (pass(86_400, 87_000), pass(86_390, 86_990)))
  expect compare([outside], [inside], criteria).is_empty()
  expect compare([inside], [outside], criteria).is_empty()

  strict = Criteria { ..criteria, threshold: 0 }
  expect compare([outside], [inside], strict) == [:shifted(outside, inside)]
  expect compare([inside], [outside], strict) == [:shifted(inside, outside)]
}

test "passes outside the day aren't reported" {
  expect compare([pass(-900, -300)], [pass(-800, -200), pass(90_000, 90_600)], criteria).is_empty()
}

type Delay = Int where -1500 <= it <= 1500

test "when every orbit has a pass, just the ones that moved too far are reported" (
  delays: [Delay; 12],
) {
  before = List.filled_by(12, orbit => pass(2000 + 5500 * orbit, 2600 + 5500 * orbit))
  after = List.filled_by(12, i => pass(before[i].rise + delays[i], before[i].set + delays[i]))
  var expected = List<Change>()
  for i, delay in delays {
    if delay.abs() > 30 { expected.push(:shifted(before[i], after[i])) }
  }

  expect compare(before, after, criteria) == expected
}
