import ./samples { pass }

// Each pass has a row of its own. Returns the row that each is skipped for.
fn rivals(ranked: [Pass], turnaround: Size) -> List<Int?> {
  requests = List.filled_by(ranked.size, row => Request { row, pass: ranked[row] })
  book(requests.reversed(), turnaround).map(decision => decision.skipped_for?.row)
}

test "a gap of exactly the turnaround is enough, in either order" {
  turnaround = each(0, 120)
  (first, second) = (pass(0, 600), pass(600 + turnaround, 1200))
  expect rivals(each([first, second], [second, first]), turnaround) == [none, none]
  expect rivals(each([first, second], [second, first]), turnaround + 1) == [none, 0]
}

test "a pass clashes with one that's inside it, or has the same times" {
  expect rivals([pass(0, 600), each(pass(100, 200), pass(0, 600), pass(-9, 609))], 0) == [none, 0]
}

test "a skipped pass keeps no other out" {
  expect rivals([pass(0, 600), pass(500, 1100), pass(1000, 1600)], 0) == [none, 0, none]
}

test "a pass is skipped for the highest-ranking of the booked ones that it clashes with" {
  expect rivals([pass(1000, 1600), pass(0, 600), pass(500, 1100)], 0) == [none, none, 0]
}

test "of one row's passes, the earlier outranks the later" {
  (early, late) = (Request { row: 3, pass: pass(0, 600) }, Request { row: 3, pass: pass(700, 900) })
  expect book([late, early], 120) == [
    Decision { request: early, skipped_for: none },
    Decision { request: late, skipped_for: early },
  ]
}
