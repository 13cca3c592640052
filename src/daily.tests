import ./compare { as_event, expect_same_day }
import ./events { DownholeLoss }
import ./model { Job, Leak, Line, Step, Tons }
import ./program { UtcOffset }
import ./samples { cased_round_well, delivery, depth, timed_history, level, spill, water }

fn march(day: Int) -> Date { Date.of(2027, 3, day) else panic("March has that day") }

fn two_days() -> History {
  timed_history([
    ("2027-03-01T08:00:00Z", water("active", 40_000)),
    ("2027-03-01T23:59:59.999Z", depth(80)),
    ("2027-03-02T00:00:00Z", water("mix", 5_000)),
    ("2027-03-02T06:00:00Z", level("active", 22_700, 120)),
    ("2027-03-02T09:00:00Z", :downhole_loss(DownholeLoss { layer: "clay", liters: 500 })),
    ("2027-03-02T10:00:00Z", spill("mix", 60)),
    ("2027-03-02T11:00:00Z", level("mix", 4_950)),
  ])
}

test "a day's losses are divided among the layers and the surface" {
  day = account(two_days(), march(2))
  expect day.opening_depth_m == 80 and day.closing_depth_m == 120 and day.new_hole_liters == 4_000
  expect day.opening_liters == 36_000 and day.added_liters == 5_000 and day.closing_liters == 39_150
  expect day.named_loss_liters == 1_560 and day.unexplained_liters == 290
  expect day.layers.map(row => (row.name[..], row.drilled_m)) == [("clay", 20), ("salt", 20)]
  expect day.layers.map(row => (row.cuttings_liters, row.downhole_liters, row.unexplained_liters))
    == [(1_000, 500, 0), (0, 0, 300)]
  expect day.surface.spilled_liters == 60 and day.surface.unexplained_liters == -10
  expect day.tanks.map(row => (row.opening_liters, row.closing_liters, row.unexplained_liters))
    == [(28_000, 22_200, 300), (0, 4_950, -10), (0, 0, 0)]
}

test "a day with no entries closes as it opened" {
  day = account(two_days(), march(9))
  expect day.opening_liters == 39_150 and day.closing_liters == 39_150 and day.layers.is_empty()
  expect account(two_days(), Date { year: 9999, month: 12, day: 31 }).closing_liters == 39_150
  expect account(two_days(), Date { year: 1, month: 1, day: 1 }).closing_liters == 0
}

// The figures that have to balance: opening, added, closing, named loss and unexplained.
fn balance_in_barrels(history: History, day: Int) -> [Int; 5] {
  got = account(history, march(day)).barrels
  [got.opening, got.added, got.closing, got.named_loss, got.unexplained]
}

test "a day balances in barrels, even where the nearest barrels don't" {
  // 100.44 barrels are added and 0.60 are spilled, which leaves 99.84.
  history = timed_history([
    ("2027-03-01T08:00:00Z", water("mix", 15_968)),
    ("2027-03-01T09:00:00Z", spill("mix", 95)),
  ])
  expect balance_in_barrels(history, 1) == [0, 101, 100, 1, 0]
  expect balance_in_barrels(history, 2) == [100, 0, 100, 0, 0]
}

test "a milliliter can turn the closing barrel, but never makes a loss where there's none" {
  history = timed_history([
    ("2027-03-01T08:00:00Z", water("mix", 79.493)),
    ("2027-03-02T08:00:00Z", water("mix", 0.001)),
    ("2027-03-03T08:00:00Z", spill("mix", 0.001)),
    ("2027-03-04T08:00:00Z", level("mix", 79.494)),
  ])
  expect balance_in_barrels(history, 1) == [0, 0, 0, 0, 0]
  expect balance_in_barrels(history, 2) == [0, 1, 1, 0, 0]
  expect balance_in_barrels(history, 3) == [1, 0, 0, 1, 0]
  expect balance_in_barrels(history, 4) == [0, 0, 1, 0, -1]
}

test "two figures give way if the nearest barrels are two out" {
  // In barrels, 10.45 + 5.43 = 12.60 + 1.72 + 1.56.
  history = timed_history([
    ("2027-03-01T08:00:00Z", water("mix", 1_661)),
    ("2027-03-02T08:00:00Z", water("mix", 863)),
    ("2027-03-02T09:00:00Z", spill("mix", 273)),
    ("2027-03-02T10:00:00Z", level("mix", 2_003)),
  ])
  expect balance_in_barrels(history, 2) == [10, 6, 13, 2, 1]
}

test "a day runs from midnight at the rig" {
  var history = two_days()
  history.program.utc_offset_minutes = -7 * 60
  expect account(history, march(1)).closing_depth_m == 120
  history.program.utc_offset_minutes = 1
  expect account(history, march(1)).closing_depth_m == 0
}

type Pause = at_once | hours | until_last_minute | until_midnight

fn after(minute: Int, pause: Pause) -> Int {
  midnight = (minute + 1).round_up(24 * 60)
  match pause {
    :at_once => minute
    :hours => minute + 5 * 60
    :until_last_minute => midnight - 1
    :until_midnight => midnight
  }
}

// The lines' minutes are on the rig's clock, from the start of March there.
fn history_of(lines: [Line], offset: UtcOffset) -> History {
  var history = timed_history([("2027-02-01T00:00:00Z", delivery("barite", 10_000_000))])
  history.program = Program { ..cased_round_well(), utc_offset_minutes: offset }
  for line in lines {
    history.entries.push(Entry {
      id: history.entries.size + 1,
      at: march(1).start_of_day() + 1m * (line.minute - offset),
      event: json.AsText(as_event(line.report)),
    })
  }

  history
}

fn compare_with_model(steps: [(Pause, Step)], offset: UtcOffset) {
  var lines = model.first_lines(0), minute = 0
  for (pause, step) in steps {
    minute = after(minute, pause)
    longer = lines + [model.line_for(lines, minute, step)]
    if model.are_possible(longer) {
      lines = longer
    } else {
      expect history_of(longer, offset).replay() fails _
    }
  }

  history = history_of(lines, offset)
  for index in -1..=minute / (24 * 60) + 1 {
    day = account(history, march(1).plus_days(index) else panic("that's a date"))
    wanted = model.day_from(lines, index * 24 * 60) else panic("those lines are possible")
    expect_same_day(day, wanted, history.entries.size)
  }

  rig = model.rig_before(lines, minute + 1) else panic("those lines are possible")
  for pit, tank in history.replay().tanks {
    expect tank.liters == Liters(rig.liters[pit])
    expect (F64(tank.density) - rig.densities[pit]).abs() < 0.0005 * F64(history.entries.size)
  }
}

test "the accounts and the refusals agree with a plain model, in any time zone" (
  steps: List<(Pause, Step)>,
  offset: UtcOffset,
) {
  compare_with_model(steps, offset)
}

// A section is drilled to its bottom, a few tries are made at casing it, the active tank is read
// there, and other steps follow.
data Stint { level: Tons, tries: [(Pause, Job); 3], leak: Leak, then: [(Pause, Step); 3] }

test "they also agree on wells that are mostly cased, on days with or without drilling" (
  stints: [Stint; 2],
) {
  var steps = List<(Pause, Step)>()
  for leg in 0..2 {
    steps.push((:hours, :finish(stints[leg].level)))
    for (pause, job) in stints[leg].tries { steps.push((pause, :chore(:case(Job { ..job, leg })))) }
    steps.push((:at_once, :gauge(0, 0, stints[leg].leak)))
    steps.extend(stints[leg].then)
  }

  compare_with_model(steps, 0)
}
