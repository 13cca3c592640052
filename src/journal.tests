import ./samples { timed_history, water }

test "a well takes entries up to its limit" {
  history = timed_history([
    ("2027-03-01T06:00:00Z", water("mix", 1)),
    ("2027-03-01T07:00:00Z", water("mix", 1)),
  ])
  check(history, 0, 2)
  expect check(history, 0, 1) fails error.Error { status: 409, .. }
}
