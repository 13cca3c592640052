// These tests run the real server beside an empty database, on a simulated network and clock.
import json
import keys { FakeKeys }
import tasks
import server/db { Db, Schema }
import server/scenarios { Reply, TestClient, anonymous, as_user, kill, move_clock, start }
import server/test_db
import ./daily { Account, Totals }
import ./events { DownholeLoss, Event, SurfaceLoss }
import ./samples {
  at_200_m, at_the_lower_top, casing, delivery, depth, round_well_json, level, mud, heron_json,
  sacks, spill, transfer, water,
}
import ./scenes/crew { admin, entry_json, hire, liters_at, sacks_in_first_mix }
import ./units { Density, Liters, MaterialDensity, Meters, TankLiters }

with scenarios

with Keys, KeyChecks = fake_keys()

pub const admin_token: Str = "the admin's token for tests"

// The test database accepts any client, so its password is empty.
pub fn fake_keys() -> FakeKeys {
  FakeKeys.with_keys([("DATABASE_URL", "".bytes), ("ADMIN_TOKEN", admin_token.bytes)])
}

// Runs a scene against the real server, beside an empty database, on a simulated network and clock.
// It begins on 2027-03-01 at 09:00.
pub fn with_server(scene: fn()) { test_db.run(main, database.Migrations.steps, scene) }

// Runs a scene with an engineer, a hand and a well whose id is 1. It's 2027-03-01 09:00.
fn at_the_well(program: Str, scene: fn(TestClient, TestClient)) {
  with_server(() => {
    (ena, hal) = (hire("ena", "engineer"), hire("hal", "hand"))
    expect ena.post("/wells", program).status() == 201
    scene(ena, hal)
  })
}

fn at_the_rig(scene: fn(TestClient, TestClient)) { at_the_well(round_well_json, scene) }

fn send(hand: TestClient, event: Event, at: Str? = none) -> Reply {
  hand.post("/wells/1/entries", entry_json(event, at))
}

fn record(hand: TestClient, event: Event, at: Str? = none) -> Int {
  send(hand, event, at).int_at("id")
}

fn liters_in(client: TestClient, tank: Int) -> Text {
  client.get("/wells/1/state").json_at("tanks.{tank}.liters")
}

fn correct(hand: TestClient, id: Int, event: Event) -> Reply {
  hand.post("/wells/1/entries/{id}/correction", entry_json(event, none))
}

test "a late entry explains a day's difference" {
  at_the_rig((ena, hal) => {
    _ = record(hal, water("active", 30_000), "2027-02-27T12:00:00+01:00")
    _ = record(hal, level("active", 22_000, 50), "2027-02-28T18:00:00Z")
    before = ena.get("/wells/1/days/2027-02-28")
    expect before.json_at("new_hole_liters") == "5000.000"
    expect before.json_at("layers.0.cuttings_liters") == "2500.000"
    expect before.json_at("layers.0.unexplained_liters") == "500.000"

    _ = record(hal, transfer("active", "spare", 500), "2027-02-28T17:00:00Z")
    after = ena.get("/wells/1/days/2027-02-28")
    expect after.json_at("unexplained_liters") == "0.000"
    expect after.json_at("closing_liters") == "27500.000"
    expect ena.get("/wells/1/days/2027-03-01").json_at("opening_liters") == "27500.000"
    expect ena.get("/wells/1/days/2027-02-29").status() == 404
  })
}

// Runs a scene at a well after its engineer records these events.
fn after_recording(events: [Event], program: Str, scene: fn(TestClient, TestClient)) {
  at_the_well(program, (ena, hal) => {
    for event in events { _ = record(ena, event) }
    scene(ena, hal)
  })
}

fn at_the_cased_well(events: [Event], scene: fn(TestClient, TestClient)) {
  after_recording(events, json.encode(samples.cased_heron()), scene)
}

fn day_of(client: TestClient, date: Str = "2027-03-01") -> Account {
  json.decode<Account>(client.get("/wells/1/days/{date}").body)
}

fn barrels_on(client: TestClient, date: Str) -> Totals<Int> { day_of(client, date).barrels }

const no_barrels = Totals<Int> {
  opening: 0,
  added: 0,
  closing: 0,
  named_loss: 0,
  unexplained: 0,
  new_hole: 0,
  displaced: 0,
}

test "every day has its totals in whole barrels, even with no entries" {
  at_the_cased_well([], (_, hal) => {
    expect barrels_on(hal, "2027-03-01") == no_barrels
    _ = record(hal, water("active", 15_898.7))
    expect hal.get("/wells/1/days/2027-03-01").json_at("barrels")
      == `{"opening":0,"added":100,"closing":100,"named_loss":0,"unexplained":0,"new_hole":0,"displaced":0}`
  })
}

// Runs a scene at README's cased well, whose upper section was drilled on 2027-02-28.
fn after_a_day_of_drilling(scene: fn(TestClient)) {
  at_the_cased_well([], (_, hal) => {
    for event in [mud("active", 48_000, 1_070), depth(200)] {
      _ = record(hal, event, "2027-02-28T12:00:00Z")
    }

    scene(hal)
  })
}

test "a day of drilling is given in barrels, and the next opens with its closing" {
  after_a_day_of_drilling(hal => {
    expect barrels_on(hal, "2027-02-28")
      == Totals { ..no_barrels, added: 302, closing: 249, named_loss: 53, new_hole: 96 }
    expect day_of(hal, "2027-02-28").closing_liters == 39_635.6
    expect barrels_on(hal, "2027-03-01") == Totals { ..no_barrels, opening: 249, closing: 249 }
  })
}

test "the barrels follow a reading, its correction and its withdrawal, and a gain is negative" {
  after_a_day_of_drilling(hal => {
    first = record(hal, level("active", 23_000, 200))
    expect barrels_on(hal, "2027-03-01")
      == Totals { ..no_barrels, opening: 249, closing: 240, unexplained: 9 }

    corrected = correct(hal, first, level("active", 26_000, 200)).int_at("id")
    expect barrels_on(hal, "2027-03-01")
      == Totals { ..no_barrels, opening: 249, closing: 259, unexplained: -10 }

    expect hal.delete("/wells/1/entries/{corrected}").status() == 204
    expect barrels_on(hal, "2027-03-01") == Totals { ..no_barrels, opening: 249, closing: 249 }
  })
}

test "a day of casing is given in barrels" {
  after_a_day_of_drilling(hal => {
    _ = record(hal, casing("upper", cement_top_m: 120, dumped_liters: 1_000))
    expect barrels_on(hal, "2027-03-01")
      == Totals { ..no_barrels, opening: 249, closing: 221, named_loss: 28, displaced: 26 }
  })
}

test "README's first well has the barrels that it shows" {
  at_the_well(heron_json, (_, hal) => {
    for event in [
      delivery("barite", 300),
      water("active", 45_000),
      sacks("active", "barite", 160),
      level("active", 21_500, 200),
    ] {
      _ = record(hal, event)
    }

    expect barrels_on(hal, "2027-03-01") == Totals {
      ..no_barrels,
      added: 289,
      closing: 231,
      named_loss: 53,
      unexplained: 5,
      new_hole: 96,
    }
  })
}

fn density_in(client: TestClient, tank: Int) -> Density {
  json.decode<Density>(client.get("/wells/1/state").json_at("tanks.{tank}.density"))
}

test "water that's only read in an emptied tank isn't taken for its last mud" {
  events = [
    mud("active", 50_000, 1_220),
    depth(200),
    mud("mix", 20_000, 1_220),
    :loss(SurfaceLoss { tank: "mix", cause: :dumped, liters: 20_000 }),
    level("mix", 18_000),
  ]
  after_recording(events, heron_json, (ena, _) => {
    expect density_in(ena, 1) == 1_000
    day = day_of(ena)
    expect day.added_liters == 70_000 and day.unexplained_liters == -18_000

    recipe = ena.get("/wells/1/recipe")
    expect liters_at(recipe, "mixes.0.starting_liters") == 18_000
    expect sacks_in_first_mix(recipe) == [("bentonite", 40), ("barite", 199)]
    expect recipe.int_at("order.0.needed") == 367
  })
}

test "only a reserve tank's gain of over a twentieth is water, until a late entry explains it" {
  after_recording([], heron_json, (_, hal) => {
    _ = record(hal, mud("mix", 10_000, 1_220), "2027-03-01T06:00:00Z")
    var reading = record(hal, level("mix", 11_000), "2027-03-01T08:00:00Z")
    expect density_in(hal, 1) == 1_220
    reading = correct(hal, reading, level("mix", 11_001)).int_at("id")
    expect density_in(hal, 1) == 1_199.982
    _ = correct(hal, reading, level("mix", 20_000)).int_at("id")
    expect density_in(hal, 1) == 1_110

    _ = record(hal, mud("mix", 10_000, 1_220), "2027-03-01T07:00:00Z")
    expect density_in(hal, 1) == 1_220 and day_of(hal).unexplained_liters == 0

    _ = record(hal, mud("active", 10_000, 1_220))
    _ = record(hal, level("active", 20_000, 0))
    expect density_in(hal, 0) == 1_220
  })
}

// The day's unexplained liters at the surface, and in each layer that has a row.
fn unexplained(client: TestClient) -> (Liters, List<Liters>) {
  day = day_of(client)
  (day.surface.unexplained_liters, day.layers.map(row => row.unexplained_liters))
}

test "no rock is blamed for a difference while the hole stands at a set casing's bottom" {
  at_the_cased_well(at_200_m(), (_, hal) => {
    job = record(hal, casing("upper"))
    _ = record(hal, level("active", 30_000, 200))
    expect unexplained(hal) == (3_997.6, [0, 0])
    expect day_of(hal).tanks[0].unexplained_liters == 3_997.6

    _ = record(hal, level("active", 29_000, 210))
    expect unexplained(hal) == (3_997.6, [0, 524.07])

    expect hal.delete("/wells/1/entries/{job}").status() == 204
    expect unexplained(hal) == (0, [0, -3_048.33])
  })
}

test "a reading from before the casing still goes to the layer at the bit" {
  events = [level("active", 26_000, 200), casing("upper"), level("active", 30_000, 200)]
  at_the_cased_well(at_200_m() + events, (_, hal) => expect unexplained(hal) == (3_570, [0, 427.6]))
}
