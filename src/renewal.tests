test "a file is due an hour from its start, on either side" {
  now = Moment.from_seconds(10_000)
  schedules = Map<CatalogNumber, Int>.of_pairs([(1, 6400), (2, 6401), (3, 13_599), (4, 13_600)])
  expect Starts { schedules }.due_schedules(now) == [1, 4]
}
