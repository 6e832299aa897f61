import ./studio { march }

// New York's clocks go from 02:00 to 03:00 on March 14, 2027, which is at 07:00 UTC.
test "a weekly class keeps its time of day when the clocks change" {
  expect weeks_after(march(2, 23), 1, "America/New_York") == march(9, 23)
  expect weeks_after(march(2, 23), 2, "America/New_York") == march(16, 22)
}

test "a time that the clocks skip is put forward" {
  expect weeks_after(march(7, 7) + 30m, 1, "America/New_York") == march(14, 7) + 30m
}

test "an unknown zone is taken as UTC" {
  expect weeks_after(march(2, 23), 2, each("", "Mars/Olympus")) == march(16, 23)
}
