// Writes that are repeated under an Idempotency-Key.
import keys { KeyChecks }
import tasks
import server/scenarios { move_clock }
import /src/main { fake_keys, with_server }
import /src/program { Program }
import /src/samples { round_well, round_well_json, spill, water }
import ./crew { Worker, admin, new_well, stored_rows }

with scenarios
with Keys, KeyChecks = fake_keys()

test "an entry that's sent again under its key counts once, even if a reply was lost" {
  with_server(() => {
    (_, hal) = new_well(round_well())
    retrying = hal.with_key("k")
    _ = simulate(only: [:lost_reply], () => retrying.send(water("mix", 100)))
    expect retrying.send(water("mix", 100)).status() == 201 and hal.liters_in("mix") == 100
  })
}

test "an entry that's sent again after a weekend with no link counts once" {
  with_server(() => {
    (_, hal) = new_well(round_well())
    retrying = hal.with_key("k")
    first = retrying.record(water("mix", 100))
    move_clock(48h)
    expect retrying.record(water("mix", 100)) == first and hal.liters_in("mix") == 100
  })
}

type Days = Int where 0 <= it <= 4_000

// Makes each write but that of a new token, under a key of its own, and returns the replies.
fn write_with_keys(ena: Worker) -> List<(Int, Text)> {
  replies = [
    admin().with_header("idempotency-key", "a").post("/accounts", `{"name":"ida","role":"hand"}`),
    admin().with_header("idempotency-key", "b").delete("/accounts/4/token"),
    ena.with_key("a").client.post("/wells", round_well_json),
    ena.with_key("b").revise(Program { ..round_well(), name: "Egret 1" }),
    ena.with_key("c").send(water("mix", 100)),
    ena.with_key("d").correct(1, water("mix", 70)),
    ena.with_key("e").withdraw(2),
  ]

  replies.map(reply => (reply.status(), copy reply.body))
}

test "however late a write is repeated, it gets its first reply and changes nothing" (days: Days) {
  set_time_limit(2m)
  with_server(() => {
    (ena, _) = new_well(round_well())
    first = write_with_keys(ena)
    expect first.map(reply => reply.0) == [201, 204, 201, 200, 201, 201, 204]
    expect admin().post("/accounts/4/token", "").status() == 201

    move_clock(24h * days)
    before = stored_rows()
    expect write_with_keys(ena) == first and stored_rows() == before
  })
}

test "a key is its caller's, is for one request, and isn't used up by a refusal" {
  with_server(() => {
    (ena, hal) = new_well(round_well())
    (other, _) = new_well(round_well())
    retrying = hal.with_key("k")
    expect retrying.send(spill("mix", 1)).text_at("code") == "runs_dry"
    _ = ena.with_key("k").record(water("mix", 100))
    _ = retrying.record(spill("mix", 1))

    expect retrying.send(spill("mix", 2)).text_at("code") == "key_reused"
    elsewhere = Worker { ..retrying, well: other.well }
    expect elsewhere.send(spill("mix", 1)).text_at("code") == "key_reused"
    expect hal.with_key(" ").send(spill("mix", 1)).status() == 400
    expect hal.liters_in("mix") == 99
  })
}

test "a write that's sent several times at once under one key is done once" {
  with_server(() => {
    (_, hal) = new_well(round_well())
    ids = tasks.map_index(3, _ => hal.with_key("k").record(water("mix", 100)))
    expect ids == [1, 1, 1] and hal.liters_in("mix") == 100
  })
}
