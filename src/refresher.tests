import ./samples { moment, oscar }

const epoch = moment("2027-01-14T12:00:00Z")

test "an epoch exactly seven days ahead isn't too far" {
  expect not is_too_far_ahead(oscar(epoch), epoch - 168h)
  expect is_too_far_ahead(oscar(epoch), epoch - 168h - 1us)
}

test "an epoch exactly a day ahead isn't in the future" {
  expect not is_in_future(oscar(epoch), epoch - 24h)
  expect is_in_future(oscar(epoch), epoch - 24h - 1us)
}
