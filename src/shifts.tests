import ./samples { pass }

const criteria = Criteria { day: Span { from: 0, to: 86_400 }, threshold: 30, reach: 2700 }

fn changes(before: [Pass], after: [Pass], by: Criteria) -> List<Change> {
  compare(sky(before), sky(after), [], by).changes
}

fn sky(passes: [Pass]) -> Sky { Sky { passes } }

fn shift(was: Pass, now: Pass) -> Change { :shifted(was, now, was.span()) }

test "a move of exactly the threshold isn't a shift, and one more second is" {
  was = pass(1000, 1600)
  (rise, set) = each((1, 0), (-1, 0), (0, 1), (0, -1), (1, 1))
  expect changes([was], [pass(1000 + 30 * rise, 1600 + 30 * set)], criteria).is_empty()

  now = pass(1000 + 31 * rise, 1600 + 31 * set)
  expect changes([was], [now], criteria) == [shift(was, now)]
}

test "a pass that comes or goes doesn't upset the matching of the others" {
  before = [pass(1000, 1040), pass(6500, 7100), pass(12_000, 12_600)]
  after = [pass(6505, 7105), pass(12_100, 12_700), pass(17_700, 17_730)]
  expect changes(before, after, criteria)
    == [:dropped(before[0]), shift(before[2], after[1]), :added(after[2])]
}

test "a pass a whole orbit later is another pass" {
  expect changes([pass(1000, 1040)], [pass(6500, 6540)], criteria)
    == [:dropped(pass(1000, 1040)), :added(pass(6500, 6540))]
}

test "a pass that splits in two goes on as the longer part" {
  after = [pass(1000, 5000), pass(5100, 30_000)]
  expect changes([pass(1000, 30_000)], after, criteria)
    == [:added(after[0]), shift(pass(1000, 30_000), after[1])]
}

test "a pass that crosses either end of the day is matched like any other" {
  (outside, inside) =
    each((pass(-600, 0), pass(-590, 10)), (pass(86_400, 87_000), pass(86_390, 86_990)))
  expect changes([outside], [inside], criteria).is_empty()
  expect changes([inside], [outside], criteria).is_empty()

  strict = Criteria { ..criteria, threshold: 0 }
  expect changes([outside], [inside], strict) == [shift(outside, inside)]
  expect changes([inside], [outside], strict) == [shift(inside, outside)]
}

test "passes outside the day aren't reported" {
  expect changes([pass(-900, -300)], [pass(-800, -200), pass(90_000, 90_600)], criteria).is_empty()
}

type Delay = Int where -1500 <= it <= 1500

test "when every orbit has a pass, just the ones that moved too far are reported" (
  delays: [Delay; 12],
) {
  before = List.filled_by(12, orbit => pass(2000 + 5500 * orbit, 2600 + 5500 * orbit))
  after = List.filled_by(12, i => pass(before[i].rise + delays[i], before[i].set + delays[i]))
  var expected = List<Change>()
  for i, delay in delays {
    if delay.abs() > 30 { expected.push(shift(before[i], after[i])) }
  }

  expect changes(before, after, criteria) == expected
}

// The previous set has the pass at `was`, and the operators have it at `times`.
fn compare_told(times: Pass, was: Pass, now: Pass) -> Comparison {
  compare(sky([was]), sky([now]), [Told { pass: was.span(), times: times.span() }], criteria)
}

test "a rise or a set that strays from its told times is a shift from them" {
  (times, was) = (pass(1000, 1600), pass(1020, 1620))
  near = pass(1030, 1630)
  expect compare_told(times, was, near)
    == Comparison { changes: [], told: [Told { pass: near.span(), times: times.span() }] }

  // The last of these is far from the previous set's times too, and still gets one line.
  far = each(pass(1031, 1620), pass(1020, 1631), pass(1100, 1700))
  expect compare_told(times, was, far)
    == Comparison { changes: [:shifted(was, far, times.span())], told: [Told(far)] }
}

test "a pass with told times is followed beyond the day's end, and until it's over" {
  (start, is_reported) = each((86_390, true), (90_000, true), (-599, true), (-600, false))
  times = pass(start, start + 600)
  step = if start > 0 { 20 } else { -20 }
  was = pass(times.rise + step, times.set + step)
  now = pass(was.rise + step, was.set + step)
  expect compare_told(times, was, now).changes.size == if is_reported { 1 } else { 0 }
}

test "a pass that's dropped has no told times, and one that's added has its line's" {
  added = pass(6500, 6540)
  expect compare_told(pass(990, 1030), pass(1000, 1040), added)
    == Comparison { changes: [:dropped(pass(1000, 1040)), :added(added)], told: [Told(added)] }
}

test "a told pass that disappears is dropped until it's over, up to a week beyond the day" {
  (rise, is_dropped) =
    each((-600, false), (-599, true), (86_400, true), (691_199, true), (691_200, false))
  was = pass(rise, rise + 600)
  expect compare(sky([was]), sky([]), [Told(was)], criteria).changes.size
    == if is_dropped { 1 } else { 0 }
}

test "a pass beyond the day that nobody was told of disappears without a line" {
  expect changes([pass(86_400, 87_000)], [], criteria).is_empty()
}

fn in_view(from: Int, to: Int) -> Stay { Stay { span: Span { from, to }, found: :rise } }

test "only a pass of over 48 hours that overlaps the other set's stay goes without a line" {
  (length, stay_from, has_line) = each(
    (172_801, 2000, false),
    (172_800, 2000, true),
    (172_801, 173_800, false),
    (172_801, 173_801, true),
  )
  long = pass(1000, 1000 + length)
  staying = Sky { stays: [in_view(stay_from, 500_000)] }
  told: List<Told> = each([], [Told(long)])
  expect compare(sky([long]), staying, told, criteria).changes
    == if has_line { [:dropped(long)] } else { [] }
  expect compare(staying, sky([long]), [], criteria).changes
    == if has_line { [:added(long)] } else { [] }
}

test "daily passes that merge into a stay are dropped" {
  daily = [pass(1000, 40_000), pass(80_000, 120_000)]
  expect compare(sky(daily), Sky { stays: [in_view(500, 300_000)] }, [], criteria).changes
    == [:dropped(daily[0]), :dropped(daily[1])]
}

test "a long pass that's matched with a short one is shifted, though a stay follows" {
  (long, short) = (pass(1000, 200_000), pass(1000, 40_000))
  split = Sky { passes: [short], stays: [in_view(41_000, 300_000)] }
  expect compare(sky([long]), split, [], criteria).changes == [shift(long, short)]
  expect compare(split, sky([long]), [], criteria).changes == [shift(short, long)]
}

// The hours that a satellite is down and then up, and whether that's only known as a stay.
type Hours = Int where 1 <= it <= 60
data Visit { down: Hours, up: Hours, is_stay: Bool }

fn drawn_sky(visits: [Visit]) -> Sky {
  var drawn = Sky {}, time = -48 * 3600
  for visit in visits {
    rise = time + 600 * visit.down
    time = rise + 3600 * visit.up
    if visit.is_stay {
      drawn.stays.push(in_view(rise, time))
    } else {
      drawn.passes.push(pass(rise, time))
    }
  }

  drawn
}

test "stays change no line but a long pass's added or dropped" (
  first: [Visit; 4],
  second: [Visit; 4],
  is_told: Bool,
) {
  (before, after) = (drawn_sky(first), drawn_sky(second))
  told = before.passes.filter(_ => is_told).map(was => Told(was))
  slow = Criteria { ..criteria, reach: 43_200 }
  lines = compare(before, after, told, slow).changes
  without_stays = compare(sky(before.passes), sky(after.passes), told, slow).changes
  expect lines == without_stays.filter(line => lines.has(line))
  for line in without_stays {
    expect lines.has(line)
      or (line is :added(long) | :dropped(long) and long.set - long.rise > 172_800)
  }
}
