// Recording entries, and correcting them.
import keys { KeyChecks }
import sql
import tasks
import server/db { Db }
import server/scenarios { kill, move_clock, start }
import server/test_db
import /src/main { fake_keys, with_server }
import /src/samples { level, round_well, spill, transfer, water }
import ./crew { Worker, hire, new_well }

with scenarios
with Keys, KeyChecks = fake_keys()

test "what the hands record gives each tank's volume and density, and outlasts a kill" {
  with_server(() => {
    (_, hal) = new_well(round_well())
    for event in [
      `{"type":"delivery","product":"barite","count":200}`,
      `{"type":"add","tank":"mix","fluid_liters":9000,"sacks":[{"product":"barite","count":160}]}`,
      `{"type":"transfer","from":"mix","to":"active","liters":8000}`,
      `{"type":"depth","depth_m":20}`,
      `{"type":"loss","tank":"mix","cause":"dumped","liters":500}`,
      `{"type":"downhole_loss","layer":"clay","liters":100}`,
      `{"type":"level","tank":"active","liters":4700,"depth_m":21}`,
    ] {
      expect hal.send_as_written(event).status() == 201
    }

    kill()
    start([])
    state = hal.get("state")
    expect state.json_at("depth_m") == "21.0" and state.json_at("hole_liters") == "2100.000"
    expect state.json_at("tanks.0") == `{"name":"active","liters":4700.000,"density":1300.000}`
    expect state.json_at("tanks.1.liters") == "1500.000" and state.int_at("stock.0.sacks") == 40
    expect hal.get("entries").int_at("items.6.recorded_by") == 3
  })
}

test "wells keep their own entries" {
  with_server(() => {
    (_, hal) = new_well(round_well())
    elsewhere = Worker { ..hal, well: 2 }
    expect elsewhere.send(water("mix", 5)).status() == 404
    for page in ["entries", "state", "days/2027-03-01", "recipe"] {
      expect elsewhere.get(page).status() == 404
    }

    _ = new_well(round_well())
    _ = elsewhere.record(water("mix", 5))
    expect hal.liters_in("mix") == 0 and hal.get("entries").int_at("items.size") == 0
  })
}

test "a late entry takes its place in time, unless it makes a later one impossible" {
  with_server(() => {
    (_, hal) = new_well(round_well())
    _ = hal.record(water("mix", 1_000), "2027-03-01T06:00:00Z")
    _ = hal.record(transfer("mix", "spare", 900), "2027-03-01T08:00:00Z")
    expect hal.send(spill("spare", 1), "2027-03-01T07:00:00Z").text_at("error")
      == "This entry needs 1.000 liters more than its tank has."

    refused = hal.send(spill("mix", 101), "2027-03-01T07:00:00Z")
    expect refused.status() == 409
    expect refused.text_at("error")
      == "Entry 2, at 2027-03-01T08:00:00.000Z, needs 1.000 liters more than its tank has."

    _ = hal.record(spill("mix", 100), "2027-03-01T07:00:00Z")
    expect hal.liters_in("mix") == 0 and hal.get("entries").int_at("items.size") == 3
  })
}

test "a reading counts after the addition before it, even if the clock was set back between them" {
  with_server(() => {
    (_, hal) = new_well(round_well())
    _ = hal.record(water("mix", 1_000))
    move_clock(-5s)
    _ = hal.record(level("mix", 1_000))
    expect hal.liters_in("mix") == 1_000
  })
}

test "an entry from a clock that was far ahead has to be corrected, and drags no other after it" {
  with_server(() => {
    (_, hal) = new_well(round_well())
    move_clock(48h)
    id = hal.record(water("mix", 1_000))
    move_clock(-48h)
    expect hal.send(spill("mix", 1)).text_at("code") == "clock_behind"

    expect hal.correct(id, water("mix", 1_000), "2027-03-01T08:00:00Z").status() == 201
    _ = hal.record(spill("mix", 1))
    expect hal.get("days/2027-03-01").json_at("closing_liters") == "999.000"
  })
}

test "an entry has to make sense by itself" {
  with_server(() => {
    (_, hal) = new_well(round_well())
    for at in ["2027-03-01T10:00:00Z", "1970-01-01T00:00:00Z"] {
      expect hal.send(water("mix", 1), at).text_at("code") == "bad_time"
    }

    for event in [
      `{"type":"add","tank":"mix"}`,
      `{"type":"add","tank":"mix","fluid_liters":-1}`,
      `{"type":"transfer","from":"mix","to":"mix","liters":1}`,
      `{"type":"depth","depth_m":1,"tank":"mix"}`,
    ] {
      expect hal.send_as_written(event).status() == 400
    }

    expect hal.send(level("active", 0)).text_at("code") == "depth_needed"
    expect hal.send(water("m\u{0}x", 1)).status() == 400
  })
}

test "hands who fill one tank at once can't overflow it" {
  with_server(() => {
    (ena, hal) = new_well(round_well())
    crew = [ena, hal]
    statuses = tasks.map_index(6, i => crew[i % 2].send(water("mix", 6_000)).status())
    expect statuses.sorted() == [201, 201, 201, 409, 409, 409] and hal.liters_in("mix") == 18_000
  })
}

test "a correction takes its original's place, and the original stays on record" {
  with_server(() => {
    (ena, hal) = new_well(round_well())
    wrong = hal.record(water("mix", 19_000), "2027-03-01T06:00:00Z")
    _ = hal.record(transfer("mix", "spare", 1_000), "2027-03-01T06:00:00Z")
    expect hal.withdraw(wrong).text_at("code") == "runs_dry"
    expect hal.correct(wrong, water("mix", 999)).text_at("code") == "runs_dry"

    closer = hal.correct(wrong, water("mix", 9_000)).int_at("id")
    expect ena.correct(closer, water("mix", 1_900)).status() == 201
    expect hal.liters_in("mix") == 900

    listed = hal.get("entries")
    expect listed.json_at("items.0.event.fluid_liters") == "19000.000"
    expect listed.int_at("items.0.withdrawn_by") == 3 and listed.int_at("items.2.withdrawn_by") == 2
    expect listed.int_at("items.3.original_id") == wrong
  })
}

test "when two people correct an entry at once, only one correction counts" {
  with_server(() => {
    (ena, hal) = new_well(round_well())
    (crew, id) = ([ena, hal], hal.record(water("mix", 100)))
    statuses = tasks.map_index(2, i => crew[i].correct(id, water("mix", 70)).status())
    expect statuses.sorted() == [201, 409] and hal.liters_in("mix") == 70
  })
}

fn expect_refused(reason: Str, statement: sql.Statement) {
  with Db = test_db.of_scene() {
    expect db.execute(statement) fails e and "{e}".contains(reason)
  }
}

// No route sends these, so they go straight to the database. Accounts 3 and 4 are hands.
test "the database refuses to erase an entry, count it twice or let another hand withdraw it" {
  with_server(() => {
    (_, hal) = new_well(round_well())
    _ = hire("hugo", "hand")
    _ = hal.correct(hal.record(water("mix", 100)), water("mix", 70)).int_at("id")
    before = hal.get("entries").body
    expect_refused("entry_is_never_erased", "delete from entry where id = 2")
    expect_refused("entry_is_only_withdrawn", "update entry set withdrawn_by = 2 where id = 1")
    expect_refused(
      "entry_is_only_withdrawn",
      "update entry set at = at - interval '1 day', withdrawn_by = 3, withdrawn_at = at where id = 2",
    )
    expect_refused(
      "withdrawn_by_author_or_engineer",
      "update entry set withdrawn_by = 4, withdrawn_at = at where id = 2",
    )
    expect_refused(
      "it already exists",
      """
        insert into entry (well_id, at, event, recorded_by, recorded_at, original_id)
        select well_id, at, event, recorded_by, recorded_at, id from entry where id = 1
        """,
    )
    expect hal.get("entries").body == before
  })
}
