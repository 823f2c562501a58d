import ./samples { moment, oscar }

const epoch = moment("2027-01-14T12:00:00Z")

test "an epoch exactly seven days ahead isn't too far" {
  expect not is_too_far_ahead(oscar(epoch), epoch - 168h)
  expect is_too_far_ahead(oscar(epoch), epoch - 168h - 1us)
}

test "an epoch exactly 30 days old isn't stale" {
  expect not is_stale(oscar(epoch), epoch + 720h) and is_stale(oscar(epoch), epoch + 720h + 1us)
}
