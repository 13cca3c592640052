import ./events { Addition, DownholeLoss, Event }
import ./history { Entry }
import ./model { Day, Rig, Step, pit_names }
import ./samples { delivery, depth, heron_history, level, sacks, spill, transfer, water }

fn march(day: Int) -> Date { Date.of(2027, 3, day) else panic("March has that day") }

fn two_days() -> History {
  heron_history([
    ("2027-03-01T08:00:00Z", water("active", 40_000)),
    ("2027-03-01T23:59:59.999Z", depth(80)),
    ("2027-03-02T00:00:00Z", water("mix", 5_000)),
    ("2027-03-02T06:00:00Z", level("active", 22_700, 120)),
    ("2027-03-02T09:00:00Z", :downhole_loss(DownholeLoss { layer: "clay", liters: 500 })),
    ("2027-03-02T10:00:00Z", spill("mix", 60)),
    ("2027-03-02T11:00:00Z", level("mix", 4_950)),
  ])
}

test "a day's losses are divided among the layers and the surface" {
  day = account(two_days(), march(2))
  expect day.opening_depth_m == 80 and day.closing_depth_m == 120 and day.new_hole_liters == 4_000
  expect day.opening_liters == 36_000 and day.added_liters == 5_000 and day.closing_liters == 39_150
  expect day.named_loss_liters == 1_560 and day.unexplained_liters == 290
  expect day.layers.map(row => (row.name[..], row.drilled_m)) == [("clay", 20), ("salt", 20)]
  expect day.layers.map(row => (row.cuttings_liters, row.downhole_liters, row.unexplained_liters))
    == [(1_000, 500, 0), (0, 0, 300)]
  expect day.surface.spilled_liters == 60 and day.surface.unexplained_liters == -10
  expect day.tanks.map(row => (row.opening_liters, row.closing_liters, row.unexplained_liters))
    == [(28_000, 22_200, 300), (0, 4_950, -10), (0, 0, 0)]
}

test "a day with no entries closes as it opened" {
  day = account(two_days(), march(9))
  expect day.opening_liters == 39_150 and day.closing_liters == 39_150 and day.layers.is_empty()
  expect account(two_days(), Date { year: 9999, month: 12, day: 31 }).closing_liters == 39_150
  expect account(two_days(), Date { year: 1, month: 1, day: 1 }).closing_liters == 0
}

test "a day runs from midnight at the rig" {
  var history = two_days()
  history.program.utc_offset_minutes = -7 * 60
  expect account(history, march(1)).closing_depth_m == 120
  history.program.utc_offset_minutes = 1
  expect account(history, march(1)).closing_depth_m == 0
}

// What a hand would record for a step that left the rig like this.
fn as_event(step: Step, rig: Rig) -> Event {
  match step {
    :brine(pit, tons) => :add(Addition {
      tank: pit_names[pit],
      fluid_liters: Liters(tons * 800),
      fluid_density: 1_250,
    })
    :barite(pit, tons) => sacks(pit_names[pit], "barite", tons * 40)
    :pump(pit, tons) => transfer(pit_names[pit], pit_names[(pit + 1) % 3], Liters(tons * 400))
    :spill(pit, tons) => spill(pit_names[pit], Liters(tons * 10))
    :drill(_) | :midnight => depth(Meters(rig.depth))
    :gauge(pit, _, _) => level(pit_names[pit], Liters(rig.liters[pit]), Meters(rig.depth))
  }
}

fn expect_same_day(day: Account, wanted: Day) {
  expect day.added_liters == Liters(wanted.added) and day.closing_liters == Liters(wanted.closing)
  expect day.named_loss_liters == Liters(wanted.spilled + wanted.cuttings.sum())
  expect day.unexplained_liters == Liters(wanted.unexplained.sum())
  expect day.surface.spilled_liters == Liters(wanted.spilled)
  expect day.surface.unexplained_liters == Liters(wanted.unexplained[3])
  for at, name in ["clay", "salt", "sand"] {
    rows = day.layers.filter(row => row.name == name)
    expect rows.sum(row => row.cuttings_liters) == Liters(wanted.cuttings[at])
    expect rows.sum(row => row.unexplained_liters) == Liters(wanted.unexplained[at])
  }
}

test "the accounts agree with a plain model, and each day opens as the last one closed" (
  steps: List<Step>,
) {
  var history = heron_history([("2027-03-01T00:00:00Z", delivery("barite", 10_000_000))])
  var rig = Rig {}, days = [Day {}] + List<Day>()
  for step in [Step.brine(0, 25), :brine(0, 25)] + steps {
    var next = copy rig
    next.step(step)
    if not next.is_possible() { continue }
    rig = next
    if step is :midnight { days.push(Day {}) }
    days[days.size - 1] = rig.today
    at = march(1).start_of_day() + 24h * (days.size - 1)
    history.entries.push(Entry {
      id: history.entries.size + 1,
      at,
      event: json.AsText(as_event(step, rig)),
    })
  }

  var opening: Liters = 0
  for index, wanted in days {
    day = account(history, march(1).plus_days(index) else panic("that's a date"))
    expect day.opening_liters == opening
    expect_same_day(day, wanted)
    opening = day.closing_liters
  }

  tanks = history.replay().tanks
  for pit in 0..3 {
    expect tanks[pit].liters == Liters(rig.liters[pit])
    if rig.volume(pit) == 0 { continue }
    density = 1_000.0 * rig.kilograms[pit] / F64(rig.volume(pit))
    expect (F64(tanks[pit].density) - density).abs() < 0.0005 * F64(history.entries.size)
  }
}
