import ./events { DownholeLoss }
import ./samples { depth, heron_history, level, spill, water }

fn march(day: Int) -> Date { Date.of(2027, 3, day) else panic("March has that day") }

fn two_days() -> History {
  heron_history([
    ("2027-03-01T08:00:00Z", water("active", 40_000)),
    ("2027-03-01T23:59:59.999Z", depth(80)),
    ("2027-03-02T00:00:00Z", water("mix", 5_000)),
    ("2027-03-02T06:00:00Z", level("active", 22_700, 120)),
    ("2027-03-02T09:00:00Z", :downhole_loss(DownholeLoss { layer: "clay", liters: 500 })),
    ("2027-03-02T10:00:00Z", spill("mix", 60)),
    ("2027-03-02T11:00:00Z", level("mix", 4_950)),
  ])
}

test "a day's losses are divided among the layers and the surface" {
  day = account(two_days(), march(2))
  expect day.opening_depth_m == 80 and day.closing_depth_m == 120 and day.new_hole_liters == 4_000
  expect day.opening_liters == 36_000 and day.added_liters == 5_000 and day.closing_liters == 39_150
  expect day.named_loss_liters == 1_560 and day.unexplained_liters == 290
  expect day.layers.map(row => (row.name[..], row.drilled_m)) == [("clay", 20), ("salt", 20)]
  expect day.layers.map(row => (row.cuttings_liters, row.downhole_liters, row.unexplained_liters))
    == [(1_000, 500, 0), (0, 0, 300)]
  expect day.surface.spilled_liters == 60 and day.surface.unexplained_liters == -10
  expect day.tanks.map(row => (row.opening_liters, row.closing_liters, row.unexplained_liters))
    == [(28_000, 22_200, 300), (0, 4_950, -10), (0, 0, 0)]
}

test "a day with no entries closes as it opened" {
  day = account(two_days(), march(9))
  expect day.opening_liters == 39_150 and day.closing_liters == 39_150 and day.layers.is_empty()
  expect account(two_days(), Date { year: 9999, month: 12, day: 31 }).closing_liters == 39_150
  expect account(two_days(), Date { year: 1, month: 1, day: 1 }).closing_liters == 0
}

test "a day runs from midnight at the rig" {
  var history = two_days()
  history.program.utc_offset_minutes = -7 * 60
  expect account(history, march(1)).closing_depth_m == 120
  history.program.utc_offset_minutes = 1
  expect account(history, march(1)).closing_depth_m == 0
}
