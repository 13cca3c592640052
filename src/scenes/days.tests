// A day's account, in liters and in barrels.
import keys { KeyChecks }
import server/scenarios
import /src/daily { Totals }
import /src/main { fake_keys, with_server }
import /src/samples { cased_heron, casing, depth, level, mud, round_well, transfer, water }
import ./crew { Worker, new_well }

with scenarios
with Keys, KeyChecks = fake_keys()

test "a late entry explains a day's difference" {
  with_server(() => {
    (ena, hal) = new_well(round_well())
    _ = hal.record(water("active", 30_000), "2027-02-27T12:00:00+01:00")
    _ = hal.record(level("active", 22_000, 50), "2027-02-28T18:00:00Z")
    before = ena.get("days/2027-02-28")
    expect before.json_at("new_hole_liters") == "5000.000"
    expect before.json_at("layers.0.cuttings_liters") == "2500.000"
    expect before.json_at("layers.0.unexplained_liters") == "500.000"

    _ = hal.record(transfer("active", "spare", 500), "2027-02-28T17:00:00Z")
    after = ena.get("days/2027-02-28")
    expect after.json_at("unexplained_liters") == "0.000"
    expect after.json_at("closing_liters") == "27500.000"
    expect ena.get("days/2027-03-01").json_at("opening_liters") == "27500.000"
    expect ena.get("days/2027-02-29").status() == 404
  })
}

const no_barrels = Totals<Int> {
  opening: 0,
  added: 0,
  closing: 0,
  named_loss: 0,
  unexplained: 0,
  new_hole: 0,
  displaced: 0,
}

test "every day has its totals in whole barrels, even with no entries" {
  with_server(() => {
    (_, hal) = new_well(cased_heron())
    expect hal.day().barrels == no_barrels
    _ = hal.record(water("active", 15_898.7))
    expect hal.get("days/2027-03-01").json_at("barrels")
      == `{"opening":0,"added":100,"closing":100,"named_loss":0,"unexplained":0,"new_hole":0,"displaced":0}`
  })
}

// Drills Heron 1's upper section on 2027-02-28, which closes with 249 barrels.
fn drill_yesterday(hand: Worker) {
  for event in [mud("active", 48_000, 1_070), depth(200)] {
    _ = hand.record(event, "2027-02-28T12:00:00Z")
  }
}

test "a day of drilling is given in barrels, and the next opens with its closing" {
  with_server(() => {
    (_, hal) = new_well(cased_heron())
    drill_yesterday(hal)
    expect hal.day("2027-02-28").barrels
      == Totals { ..no_barrels, added: 302, closing: 249, named_loss: 53, new_hole: 96 }
    expect hal.day("2027-02-28").closing_liters == 39_635.6
    expect hal.day().barrels == Totals { ..no_barrels, opening: 249, closing: 249 }
  })
}

test "the barrels follow a reading, its correction and its withdrawal, and a gain is negative" {
  with_server(() => {
    (_, hal) = new_well(cased_heron())
    drill_yesterday(hal)
    first = hal.record(level("active", 23_000, 200))
    expect hal.day().barrels == Totals { ..no_barrels, opening: 249, closing: 240, unexplained: 9 }

    corrected = hal.correct(first, level("active", 26_000, 200)).int_at("id")
    expect hal.day().barrels
      == Totals { ..no_barrels, opening: 249, closing: 259, unexplained: -10 }

    expect hal.withdraw(corrected).status() == 204
    expect hal.day().barrels == Totals { ..no_barrels, opening: 249, closing: 249 }
  })
}

test "a day of casing is given in barrels" {
  with_server(() => {
    (_, hal) = new_well(cased_heron())
    drill_yesterday(hal)
    _ = hal.record(casing("upper", cement_top_m: 120, dumped_liters: 1_000))
    expect hal.day().barrels
      == Totals { ..no_barrels, opening: 249, closing: 221, named_loss: 28, displaced: 26 }
  })
}
