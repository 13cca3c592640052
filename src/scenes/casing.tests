// Setting casing, and where the mud goes that no longer fits in the hole.
import keys { KeyChecks }
import tasks
import server/scenarios
import /src/daily { Account }
import /src/events { Event }
import /src/main { fake_keys, with_server }
import /src/samples {
  at_200_m, cased_heron, casing, depth, heron, json_with, level, mud, round_well,
}
import /src/units { Liters }
import ./crew { Worker, new_well }

with scenarios
with Keys, KeyChecks = fake_keys()

fn behind_casing(day: Account) -> List<(Text, Liters)> {
  day.layers.map(row => (copy row.name, row.behind_casing_liters))
}

fn refusal_of(hand: Worker, event: Event) -> Text {
  reply = hand.send(event)
  expect reply.status() == 409
  reply.text_at("code")
}

test "casing that's cemented to its top pushes mud into the active tank, and loses none" {
  with_server(() => {
    (_, hal) = new_well(cased_heron(), at_200_m())
    expect hal.get("state").json_at("cased") == "[]"
    expect hal.send_as_written(`{"type":"casing","section":"upper"}`).status() == 201
    expect hal.circulating() == (7_638, 33_997.6) and hal.density_in("active") == 1_070
    expect hal.get("state").json_at("cased") == `["upper"]`

    day = hal.day()
    expect day.added_liters == 50_000 and day.new_hole_liters == 15_208
    expect day.displaced_liters == 7_570 and day.named_loss_liters == 8_364.4
    expect day.unexplained_liters == 0 and day.closing_liters == 41_635.6
  })
}

test "mud above the cement is left behind, and the displaced mud may be stored or dumped" {
  with_server(() => {
    (_, hal) = new_well(cased_heron(), at_200_m())
    job = `"cement_top_m":120,"dumped_liters":1000,"stored":[{"tank":"mix","liters":5000}]`
    id = hal.send_as_written("\{\"type\":\"casing\",\"section\":\"upper\",{job}}").int_at("id")
    expect hal.circulating() == (7_638, 24_505.6)
    expect hal.get("state").json_at("tanks.1")
      == `{"name":"mix","liters":5000.000,"density":1070.000}`

    day = hal.day()
    expect day.displaced_liters == 4_078 and behind_casing(day) == [("clay", 2_910), ("sand", 582)]
    expect day.surface.dumped_liters == 1_000 and day.named_loss_liters == 12_856.4
    expect day.closing_liters == 37_143.6

    expect hal.withdraw(id).status() == 204
    expect hal.circulating() == (15_208, 26_427.6)
  })
}

test "a liner is set inside the casing above it" {
  events = at_200_m() + [casing("upper"), mud("active", 20_000, 1_070), depth(900)]
  with_server(() => {
    (_, hal) = new_well(cased_heron(), events)
    expect hal.circulating() == (33_265, 20_682.5)
    _ = hal.record(casing("lower", cement_top_m: 300))
    expect hal.circulating() == (20_263.5, 31_838)
    expect hal.get("state").json_at("cased") == `["upper","lower"]`

    day = hal.day()
    expect day.new_hole_liters == 40_835 and day.displaced_liters == 18_725.5
    expect behind_casing(day) == [("clay", 0), ("sand", 1_846)]
  })
}

test "only the levels that a casing ends with have to fit" {
  with_server(() => {
    (_, hal) = new_well(cased_heron(), at_200_m() + [mud("active", 30_000, 1_070)])
    expect refusal_of(hal, casing("upper")) == "overflows"
    expect refusal_of(hal, casing("upper", stored: [("mix", 20_001)])) == "overflows"
    expect refusal_of(hal, casing("upper", dumped_liters: 70_000)) == "runs_dry"
    _ = hal.record(casing("upper", dumped_liters: 4_000))
    expect hal.circulating() == (7_638, 59_997.6)
  })
}

test "a casing is set once, at its section's bottom, and nothing that it rests on can be undone" {
  with_server(() => {
    (ena, hal) = new_well(cased_heron(), at_200_m())
    expect refusal_of(hal, casing("middle")) == "unknown_section"
    expect refusal_of(hal, casing("upper", cement_top_m: 200.1)) == "bad_cement_top"
    expect refusal_of(hal, casing("upper", stored: [("active", 1)])) == "unknown_tank"
    expect refusal_of(hal, casing("lower")) == "not_at_bottom"

    _ = hal.record(casing("upper"))
    expect refusal_of(hal, casing("upper")) == "already_cased"
    expect ena.withdraw(2).status() == 409
    revised = ena.revise(heron())
    expect revised.status() == 409 and revised.text_at("code") == "no_casing"
    too_wide = json_with(cased_heron(), "sections.1.casing.outer_diameter_mm", "215.9")
    expect ena.client.post("/wells", too_wide).status() == 400
  })
}

test "a section with no casing planned can't have one set" {
  with_server(() => {
    (_, hal) = new_well(round_well())
    expect refusal_of(hal, casing("upper")) == "no_casing"
  })
}

test "hands who record one casing at once set it once" {
  with_server(() => {
    (ena, hal) = new_well(cased_heron(), at_200_m())
    crew = [ena, hal]
    statuses = tasks.map_index(3, i => crew[i % 2].send(casing("upper")).status())
    expect statuses.sorted() == [201, 409, 409] and hal.circulating() == (7_638, 33_997.6)
  })
}

test "a casing that's recorded late explains a gain" {
  with_server(() => {
    (_, hal) = new_well(cased_heron())
    for event in at_200_m() { _ = hal.record(event, "2027-02-27T12:00:00Z") }
    _ = hal.record(level("active", 33_997.6, 200), "2027-02-28T12:00:00Z")
    first = hal.day("2027-02-27")
    expect hal.day("2027-02-28").unexplained_liters == -7_570

    _ = hal.record(casing("upper"), "2027-02-28T08:00:00Z")
    day = hal.day("2027-02-28")
    expect day.unexplained_liters == 0
      and day.displaced_liters == 7_570
      and day.new_hole_liters == 0
    expect day.opening_liters == 41_635.6 and day.closing_liters == 41_635.6
    expect hal.day("2027-02-27") == first
  })
}
