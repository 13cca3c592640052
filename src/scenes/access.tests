// Who may do what, and requests that nobody thought of.
import keys { KeyChecks }
import server/access_test { Customer }
import server/request_search
import server/scenarios { anonymous }
import server/test_db
import /src/events { Event }
import /src/main { fake_keys, with_server }
import /src/program { Program }
import /src/samples {
  cased_round_well, casing, delivery, depth, downhole_loss, level, round_well, round_well_json,
  sacks, spill, transfer, water,
}
import ./crew { Worker, admin, hire, new_well, with_token }

with scenarios
with Keys, KeyChecks = fake_keys()

test "only an engineer adds a well" {
  with_server(() => {
    expect anonymous().post("/wells", round_well_json).status() == 401
    expect with_token("eve", "a guess").post("/wells", round_well_json).status() == 401
    expect hire("hal", "hand").post("/wells", round_well_json).status() == 403
    expect hire("ena", "engineer").post("/wells", round_well_json).int_at("id") == 1
  })
}

test "only the admin manages accounts, and a token ends when it's replaced or revoked" {
  with_server(() => {
    (ena, hal) = (hire("ena", "engineer"), hire("hal", "hand"))
    expect ena.post("/accounts", `{"name":"eve","role":"admin"}`).status() == 403
    expect ena.post("/accounts/3/token", "").status() == 403
    expect ena.delete("/accounts/3/token").status() == 403
    expect hal.get("/accounts").text_at("items.1.name") == "ena"

    expect admin().post("/accounts/2/token", "").status() == 201
    expect admin().delete("/accounts/3/token").status() == 204
    expect ena.get("/accounts").status() == 401 and hal.get("/accounts").status() == 401
  })
}

test "a hand changes only their own entries, and only through their own well" {
  with_server(() => {
    (_, hal) = new_well(round_well())
    (hugo, id) = (Worker { ..hal, client: hire("hugo", "hand") }, hal.record(water("mix", 100)))
    expect hugo.withdraw(id).status() == 403
    expect hugo.correct(id, water("mix", 1)).status() == 403

    (other, _) = new_well(round_well())
    expect Worker { ..hal, well: other.well }.withdraw(id).status() == 404
    expect hal.withdraw(id).status() == 204 and hal.liters_in("mix") == 0
  })
}

// Uses every route, so that the searches below have requests to start from.
fn set_up_crew(name: Str) -> Customer {
  program = Program { ..cased_round_well(), name, utc_offset_minutes: 60 }
  (ena, hal) = new_well(program)
  _ = ena.revise(program, rewrite_past: true).int_at("id")

  // These are sent again afterward, so none has a depth that the hole has passed by then.
  var last = 0
  for event in [
    water("active", 9_000),
    delivery("barite", 9),
    sacks("active", "barite", 2),
    depth(2),
    level("active", 8_000, 2),
    downhole_loss("clay", 7),
    transfer("active", "mix", 50),
    spill("mix", 5),
  ] {
    last = ena.correct(ena.record(event), event).int_at("id")
  }

  _ = ena.withdraw(last)
  _ = hal.get("days/2027-03-01")
  _ = hal.get("recipe?section=lower&tank=spare")
  (engineer, hand) = (ena.client, hal.client)
  for list in ["/accounts", "/wells/{hal.well}/entries"] {
    _ = hand.get("{list}?after={hand.get("{list}?limit=1").text_at("next")}")
  }

  Customer {
    people: [engineer, hand],
    staff: [admin()],
    staff_only: ["POST DELETE /accounts/*"],
    never_changes: [
      ([hand], "select * from well"),
      (
        [hand],
        "select * from entry where recorded_by in (select id from account where role <> 'hand')",
      ),
      ([engineer, hand], "select id, name, role, token_hash::text from account"),
    ],
  }
}

// This finds each route by itself, including any that's added later. It notes that some case of
// `event` never worked, because it makes up its own request for each, and mends one field at a
// time. Its `add` has no fluid and no sacks, and its `transfer` never names two real tanks at once.
// The next two tests send every case.
test "no route lets a hand change a program or an engineer's entry" {
  set_time_limit(5m)
  access_test.run(with_server, set_up_crew, [:shared("/*")], read_rows: test_db.rows)
}

test "a hand may record and correct each kind of event, and only an engineer may change another's" {
  with_server(() => {
    (ena, hal) = new_well(cased_round_well())
    hugo = Worker { ..hal, client: hire("hugo", "hand") }
    for event in [
      delivery("barite", 9),
      water("active", 9_000),
      sacks("active", "barite", 2),
      depth(1),
      level("active", 8_000, 2),
      downhole_loss("clay", 7),
      transfer("active", "mix", 50),
      spill("mix", 5),
      level("active", 8_000, 200),
      casing("upper", 120, 10, [("mix", 10)]),
    ] {
      own = hal.correct(hal.record(event), event).int_at("id")
      expect hugo.correct(own, event).status() == 403
      expect hal.correct(ena.correct(own, event).int_at("id"), event).status() == 403
    }
  })
}

test "whatever event a hand sends, it can't replace an engineer's entry" (event: Event) {
  with_server(() => {
    (ena, hal) = new_well(round_well())
    id = ena.record(water("active", 9_000))
    before = hal.get("entries").body
    expect hal.correct(id, event).status() == 403
    expect hal.get("entries").body == before
  })
}

test "no sequence of requests gets a 500" (seed: request_search.Seed) {
  set_time_limit(5m)
  request_search.run(with_server, seed, set_up_crew, requests: 300)
}
