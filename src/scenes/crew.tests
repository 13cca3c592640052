// The people who call the server in this folder's scenes, and the one way to set up a well.
import json
import server/scenarios { Reply, TestClient, as_user }
import server/test_db
import /src/daily { Account }
import /src/events { Event }
import /src/main { admin_token }
import /src/program { Program }
import /src/units { Density, Liters }

pub fn with_token(name: Str, token: Str) -> TestClient {
  as_user(name).with_header("authorization", "Bearer {token}")
}

pub fn admin() -> TestClient { with_token("admin", admin_token) }

pub fn hire(name: Str, role: Str) -> TestClient {
  id = admin()
    .post("/accounts", json.object().put("name", name).put("role", role).finish())
    .int_at("id")
  with_token(name, admin().post("/accounts/{id}/token", "").text_at("token"))
}

// Someone in the crew, and the id of the well that they're working at.
pub data Worker { client: TestClient, well: Int }

// Returns an engineer and a hand at a new well, where the engineer has recorded these events. In a
// scene's first well, their accounts are 2 and 3.
pub fn new_well(program: Program, events: [Event] = []) -> (Worker, Worker) {
  (engineer, hand) =
    (hire("{program.name} engineer", "engineer"), hire("{program.name} hand", "hand"))
  added = engineer.post("/wells", json.encode(program))
  expect added.status() == 201

  ena = Worker { client: engineer, well: added.int_at("id") }
  for event in events { _ = ena.record(event) }
  (ena, Worker { client: hand, well: ena.well })
}

pub fn Worker.with_key(self, key: Str) -> Worker {
  Worker { ..self, client: @client.with_header("idempotency-key", key) }
}

// Gets one of the well's pages, such as "state" or "recipe?section=lower".
pub fn Worker.get(self, page: Str) -> Reply { @client.get("/wells/{@well}/{page}") }

fn entry_json(event: Event, at: Str?) -> Text {
  time = if at is some(given) { ",\"at\":\"{given}\"" } else { "" }
  "\{\"event\":{json.encode(event)}{time}}"
}

pub fn Worker.send(self, event: Event, at: Str? = none) -> Reply {
  @client.post("/wells/{@well}/entries", entry_json(event, at))
}

// Sends an event's JSON as a caller would write it, which may leave fields out or be wrong.
pub fn Worker.send_as_written(self, event: Str) -> Reply {
  @client.post("/wells/{@well}/entries", "\{\"event\":{event}}")
}

// Sends an entry that has to be accepted, and returns its id.
pub fn Worker.record(self, event: Event, at: Str? = none) -> Int {
  reply = @send(event, at)
  expect reply.status() == 201
  reply.int_at("id")
}

pub fn Worker.correct(self, id: Int, event: Event, at: Str? = none) -> Reply {
  @client.post("/wells/{@well}/entries/{id}/correction", entry_json(event, at))
}

pub fn Worker.withdraw(self, id: Int) -> Reply { @client.delete("/wells/{@well}/entries/{id}") }

pub fn Worker.revise(
  self,
  program: Program,
  revision: Int = 1,
  rewrite_past: Bool? = none,
) -> Reply {
  flag = if rewrite_past is some(given) { ",\"rewrite_past\":{given}" } else { "" }
  body = "\{\"revision\":{revision}{flag},\"program\":{json.encode(program)}}"
  @client.put("/wells/{@well}", body)
}

pub fn liters_at(reply: Reply, path: Str) -> Liters { json.decode<Liters>(reply.json_at(path)) }

pub fn sacks_in_first_mix(recipe: Reply) -> List<(Text, Int)> {
  :add(addition) =
    json.decode<Event>(recipe.json_at("mixes.0.event")) else panic("a mix is an addition")
  addition.sacks.map(each => (copy each.product, Int(each.count)))
}

// The JSON of one of a tank's figures, as the well stands.
fn Worker.tank_figure(self, tank: Str, figure: Str) -> Text {
  state = @get("state")
  for at in 0..state.int_at("tanks.size") {
    if state.text_at("tanks.{at}.name") == tank { return state.json_at("tanks.{at}.{figure}") }
  }

  panic("the well has no tank called {tank}")
}

pub fn Worker.liters_in(self, tank: Str) -> Liters {
  json.decode<Liters>(@tank_figure(tank, "liters"))
}

pub fn Worker.density_in(self, tank: Str) -> Density {
  json.decode<Density>(@tank_figure(tank, "density"))
}

// What the hole and the active tank hold.
pub fn Worker.circulating(self) -> (Liters, Liters) {
  state = @get("state")
  (liters_at(state, "hole_liters"), liters_at(state, "tanks.0.liters"))
}

pub fn Worker.day(self, date: Str = "2027-03-01") -> Account {
  json.decode<Account>(@get("days/{date}").body)
}

pub fn stored_rows() -> List<List<Text?>> {
  test_db.rows("select id, token_hash::text from account order by id")
    + test_db.rows("select * from well order by id")
    + test_db.rows("select * from entry order by id")
}
