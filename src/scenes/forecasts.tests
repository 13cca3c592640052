// The recipes for sections that drilling hasn't reached, or that are waiting for a casing.
import keys { KeyChecks }
import server/scenarios { Reply }
import /src/events { Event }
import /src/main { fake_keys, with_server }
import /src/program { Mud, Program }
import /src/samples { at_200_m, at_the_lower_top, cased_heron, casing, delivery, depth, heron, mud }
import /src/units { TankLiters }
import ./crew { liters_at, new_well, sacks_in_first_mix }

with scenarios
with Keys, KeyChecks = fake_keys()

fn ten_meters_down(liters: TankLiters) -> List<Event> {
  [delivery("barite", 300), mud("active", liters, 1_070), depth(10)]
}

// A section's recipe, at a new well where these events have been recorded.
fn recipe_after(events: [Event], section: Str = "lower", program: Program = heron()) -> Reply {
  (ena, _) = new_well(program, events)
  ena.get("recipe?section={section}")
}

test "the next section's recipe is a forecast, and leaves the circulating mud alone" {
  with_server(() => {
    (ena, _) = new_well(heron(), ten_meters_down(45_000))
    lower = ena.get("recipe")
    expect lower.text_at("section") == "lower" and lower.text_at("mixes.0.event.tank") == "active"
    expect sacks_in_first_mix(lower) == [("bentonite", 4), ("barite", 255)]
    expect liters_at(lower, "mixes.0.starting_liters") == 20_000
    expect lower.json_at("forecast") == "true" and lower.json_at("from_depth_m") == "200.0"
    expect liters_at(lower, "demand.new_hole_liters") == 25_627
    expect liters_at(lower, "demand.cuttings_liters") == 7_688.1
    expect liters_at(lower, "demand.spare_liters") == 30_000

    upper = ena.get("recipe?section=upper")
    expect upper.json_at("forecast") == "false" and upper.json_at("from_depth_m") == "10.0"
    expect upper.int_at("mixes.size") == 0
  })
}

test "a forecast's mixes don't hang on the mud that the section above will use" {
  with_server(() => {
    (ena, _) = new_well(heron(), at_the_lower_top(1_070))
    at_top = ena.get("recipe")
    expect at_top.json_at("forecast") == "false" and at_top.json_at("from_depth_m") == "200.0"
    expect at_top.int_at("order.0.to_order") == 670

    for events in [
      ten_meters_down(45_000),
      ten_meters_down(10_000),
      ten_meters_down(45_000) + [mud("mix", 20_000, 1_070)],
      [],
    ] {
      expect recipe_after(events).json_at("mixes") == at_top.json_at("mixes")
    }
  })
}

test "a forecast counts on reserve mud that only its own section can use" {
  with_server(() => {
    recipe = recipe_after(ten_meters_down(45_000) + [mud("mix", 20_000, 1_220)])
    expect liters_at(recipe, "ready_liters") == 20_000
    expect recipe.int_at("order.0.needed") == 471 and recipe.int_at("order.1.needed") == 48
  })
}

// Each product's `needed_before`, `needed` and `to_order`.
fn order_in(recipe: Reply) -> List<(Int, Int, Int)> {
  ["order.0", "order.1"].map(
    line => (
      recipe.int_at("{line}.needed_before"),
      recipe.int_at("{line}.needed"),
      recipe.int_at("{line}.to_order"),
    )
  )
}

test "a forecast's order allows for the sacks that the section above will use" {
  with_server(() => {
    expect order_in(recipe_after(ten_meters_down(45_000))) == [(0, 670, 370), (0, 88, 88)]
    expect order_in(recipe_after(ten_meters_down(10_000), "upper")) == [(0, 124, 0), (0, 0, 0)]
    expect order_in(recipe_after(ten_meters_down(10_000))) == [(124, 670, 494), (0, 88, 88)]
    expect order_in(recipe_after([])) == [(160, 670, 830), (0, 88, 88)]
  })
}

test "a forecast doesn't count on mud that the section above will mix into its own" {
  with_server(() => {
    recipe = recipe_after(ten_meters_down(10_000) + [mud("mix", 20_000, 1_220)])
    expect liters_at(recipe, "ready_liters") == 0 and order_in(recipe)[0] == (50, 670, 420)
  })
}

test "there's no forecast if the section above has no recipe" {
  var program = heron()
  name = each("upper", `12¼" hole`)
  program.sections[0].name = name
  program.sections[0].mud = Mud { min_density: 900, max_density: 950, weighting: "barite" }
  with_server(() => {
    refusal = recipe_after([], "lower", program)
    expect refusal.status() == 409 and refusal.text_at("code") == "no_mix_for_mixing_tank"
    expect refusal.text_at("error").starts_with("{name}: this section comes first")
    expect refusal.text_at("field") == name
  })
}

test "a recipe is a forecast until the casing above is set, or drilling goes on without it" {
  with_server(() => {
    (ena, hal) = new_well(cased_heron(), at_200_m())
    recipe = ena.get("recipe")
    expect recipe.json_at("forecast") == "true" and recipe.json_at("from_depth_m") == "200.0"
    expect liters_at(recipe, "mixes.0.starting_liters") == 20_000
    expect sacks_in_first_mix(recipe) == [("bentonite", 3), ("barite", 206)]
    expect recipe.int_at("order.0.needed") == 623 and recipe.int_at("order.1.needed") == 89
    expect recipe.int_at("order.0.needed_before") == 0
      and recipe.int_at("order.1.needed_before") == 0

    unbegun = recipe_after([], "lower", cased_heron())
    expect unbegun.json_at("mixes") == recipe.json_at("mixes")
    expect unbegun.int_at("order.0.needed_before") == 160

    _ = hal.record(depth(210))
    expect hal.circulating().0 == 15_574.1
    expect ena.get("recipe").json_at("forecast") == "false"
    refusal = hal.send(casing("upper"))
    expect refusal.status() == 409 and refusal.text_at("code") == "not_at_bottom"
  })
}
