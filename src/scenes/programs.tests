// Adding a well's program, and revising it. products.tests has the revisions of products.
import json
import keys { KeyChecks }
import tasks
import server/db { Db }
import server/scenarios
import server/test_db
import /src/main { fake_keys, with_server }
import /src/program { Casing, CasingDiameter, Program }
import /src/samples {
  at_200_m, cased_heron, casing, delivery, depth, downhole_loss, heron, heron_json, json_with, mud,
  round_well, round_well_json, water,
}
import ./crew { hire, new_well, stored_rows }

with scenarios
with Keys, KeyChecks = fake_keys()

test "a well's program is read back as it was sent" {
  (sent, program) = each((round_well_json, round_well()), (heron_json, heron()))
  with_server(() => {
    (ena, hal) = (hire("ena", "engineer"), hire("hal", "hand"))
    expect ena.post("/wells", json_with(program, "layers.1.top_m", "90")).status() == 400
    expect ena.post("/wells", sent).status() == 201
    expect hal.get("/wells").json_at("items") == "[\{\"id\":1,\"name\":\"{program.name}\"}]"
    expect json.decode<Program>(hal.get("/wells/1").json_at("program")) == program
    expect hal.get("/wells/2").status() == 404
  })
}

fn renamed() -> Program { Program { ..round_well(), name: "Egret 1" } }

test "a revised program applies to what's been recorded, and has to fit it" {
  var too_small = round_well(), other_tank = round_well(), more_on_cuttings = round_well()
  too_small.active_tank.capacity_liters = 49_999
  other_tank.active_tank.name = "suction"
  more_on_cuttings.layers[0].cuttings_loss_percent = 80
  with_server(() => {
    (ena, hal) = new_well(round_well(), [water("active", 50_000), depth(100)])
    expect hal.revise(renamed()).status() == 403
    expect ena.revise(too_small).text_at("code") == "overflows"
    expect ena.revise(other_tank).text_at("code") == "unknown_tank"
    expect hal.liters_in("active") == 35_000

    expect ena.revise(more_on_cuttings).int_at("revision") == 2
    expect hal.liters_in("active") == 32_000
    expect ena.revise(renamed()).text_at("code") == "stale_revision"
  })
}

// Heron 1, with its bentonite called gel throughout.
fn with_gel() -> Program {
  var products = heron().products, sections = heron().sections
  products[1].name = "gel"
  sections[1].mud.additives[0].product = "gel"
  Program { ..heron(), products, sections }
}

test "a product or a layer can be renamed only if no entry names it" {
  var sand_renamed = heron(), clay_renamed = heron()
  sand_renamed.layers[1].name = "gravel"
  clay_renamed.layers[0].name = "marl"
  events = at_200_m() + [delivery("bentonite", 10), downhole_loss("sand", 100)]
  with_server(() => {
    (ena, hal) = new_well(heron(), events)
    for (refusal, code) in [
      (ena.revise(with_gel()), "unknown_product"),
      (ena.revise(with_gel(), rewrite_past: true), "unknown_product"),
      (ena.revise(sand_renamed), "unknown_layer"),
    ] {
      expect refusal.status() == 409 and refusal.text_at("code") == code
    }

    expect ena.revise(clay_renamed).status() == 200
    first = hal.day().layers[0]
    expect first.name == "marl" and first.cuttings_liters == 6_083.2
  })
}

test "a revision changes only its own well" {
  with_server(() => {
    (ena, hal) = new_well(round_well())
    _ = new_well(round_well())
    expect ena.revise(renamed()).int_at("revision") == 2
    expect hal.client.get("/wells").json_at("items")
      == `[{"id":1,"name":"Egret 1"},{"id":2,"name":"Round 1"}]`
  })
}

test "a tank can't be shrunk while it's being filled" {
  var shrunk = round_well()
  shrunk.active_tank.capacity_liters = 1_000
  with_server(() => {
    (ena, hal) = new_well(round_well())
    statuses = tasks.map_index(2, i => {
      if i == 0 { return ena.revise(shrunk).status() }
      hal.send(water("active", 2_000)).status()
    })

    expect statuses.count(status => status == 409) == 1 and hal.get("state").status() == 200
  })
}

// The cased Heron 1, with these diameters for its lower casing.
fn with_liner(outer_diameter_mm: CasingDiameter, inner_diameter_mm: CasingDiameter) -> Program {
  var program = cased_heron()
  program.sections[1].casing = Casing { outer_diameter_mm, inner_diameter_mm, top_m: 150 }
  program
}

test "a new or revised program can't have a casing under 50 mm" {
  var both_thin = with_liner(7, 6.18)
  both_thin.sections[0].casing = Casing { outer_diameter_mm: 244.48, inner_diameter_mm: 8.68 }
  with_server(() => {
    (ena, _) = new_well(with_liner(60, 50))
    before = stored_rows()
    for (thin, field) in [
      (with_liner(7, 6.18), "sections[1].casing"),
      (with_liner(60, 49.99), "sections[1].casing"),
      (copy both_thin, "sections[0].casing"),
    ] {
      for refusal in [ena.client.post("/wells", json.encode(thin)), ena.revise(thin)] {
        expect refusal.status() == 400 and refusal.text_at("field") == field
      }
    }

    expect stored_rows() == before
  })
}

test "a well that was saved with a thinner casing goes on working, and can be put right" {
  with_server(() => {
    (ena, hal) = new_well(cased_heron(), at_200_m())
    thin = with_liner(7, 6.18)
    with Db = test_db.of_scene() {
      _ = db.execute("update well set program = {json.AsText(copy thin)}")
    }

    expect json.decode<Program>(hal.client.get("/wells/1").json_at("program")) == thin
    expect ena.get("recipe").status() == 200
    for event in [casing("upper"), mud("active", 20_000, 1_070), depth(900), casing("lower")] {
      _ = hal.record(event)
    }

    expect hal.circulating() == (5_751, 48_196.5) and hal.day().displaced_liters == 35_084
    expect ena.revise(thin).status() == 400
    expect ena.revise(cased_heron()).int_at("revision") == 2
    expect hal.circulating() == (20_263.5, 33_684)
  })
}
