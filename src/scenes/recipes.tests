// The mixes that a recipe gives. forecasts.tests has the recipes for sections that are yet to come.
import json
import keys { KeyChecks }
import server/scenarios { Reply }
import /src/events { Event }
import /src/main { fake_keys, with_server }
import /src/program { Additive, Mud, Program }
import /src/samples {
  at_200_m, at_the_lower_top, cased_heron, casing, delivery, depth, heron, level, mud, round_well,
  spill, transfer, water,
}
import /src/units { MaterialDensity, Meters }
import ./crew { Worker, liters_at, new_well, sacks_in_first_mix }

with scenarios
with Keys, KeyChecks = fake_keys()

// Makes each of a recipe's mixes, and expects it to end as promised. New mud goes to the spare tank
// or, while there's room, to the active one.
fn follow(hand: Worker, recipe: Reply) {
  for line in 0..recipe.int_at("order.size") {
    count = recipe.int_at("order.{line}.to_order")
    if count > 0 {
      _ = hand.record(delivery(recipe.text_at("order.{line}.product"), count))
    }
  }

  for at in 0..recipe.int_at("mixes.size") {
    tank = recipe.text_at("mixes.{at}.event.tank")
    place = if tank == "active" { "tanks.0" } else { "tanks.1" }
    for _ in 0..recipe.int_at("mixes.{at}.times") {
      expect hand.get("state").json_at("{place}.liters")
        == recipe.json_at("mixes.{at}.starting_liters")
      draw_off = liters_at(recipe, "mixes.{at}.draw_off_liters")
      if draw_off > 0 { _ = hand.record(spill(tank, draw_off)) }
      _ = hand.record(json.decode<Event>(recipe.json_at("mixes.{at}.event")))

      state = hand.get("state")
      expect state.json_at("{place}.liters") == recipe.json_at("mixes.{at}.final_liters")
      expect state.json_at("{place}.density") == recipe.json_at("mixes.{at}.final_density")
      if tank == "active" { continue }
      made = liters_at(state, "tanks.1.liters")
      has_room = liters_at(state, "tanks.0.liters") + made <= 60_000
      _ = hand.record(transfer("mix", if has_room { "active" } else { "spare" }, made))
    }
  }
}

test "a crew that follows the recipes has the mud and the sacks to drill the whole well" {
  with_server(() => {
    (ena, hal) = new_well(round_well())
    for (section, bottom) in [("upper", 200), ("lower", 1_000)] {
      recipe = ena.get("recipe")
      expect recipe.text_at("section") == section
      follow(hal, recipe)
      expect ena.get("recipe").int_at("mixes.size") == 0
      _ = hal.record(depth(Meters(bottom)))
    }

    expect 10_000 <= ena.liters_in("active") + ena.liters_in("spare") < 10_100
    state = ena.get("state")
    expect state.int_at("stock.0.sacks") == 0 and state.int_at("stock.1.sacks") == 0
    expect ena.get("recipe").text_at("code") == "drilled"
  })
}

test "a recipe makes room in a tank that's too full to weight up" {
  with_server(() => {
    (ena, hal) = new_well(round_well(), [water("active", 60_000)])
    recipe = ena.get("recipe")
    expect liters_at(recipe, "mixes.0.draw_off_liters") == 1_020
    follow(hal, recipe)
  })
}

test "a mixing tank that's full of water gets a recipe, even if barite comes in big bags" {
  var program = round_well()
  program.products[0].sack_kg = 1_500
  program.sections[0].mud = Mud { min_density: 1_240, max_density: 1_280, weighting: "barite" }
  with_server(() => {
    (ena, hal) = new_well(round_well())
    expect ena.revise(program).status() == 200
    _ = hal.record(water("mix", 20_000))

    // In a full tank, four bags give 1,225 kg/m3 and five 1,281. Four do with 1,250 liters less.
    recipe = ena.get("recipe")
    expect recipe.status() == 200 and recipe.int_at("mixes.0.event.sacks.0.count") == 4
    expect 2_750 <= liters_at(recipe, "mixes.0.draw_off_liters") <= 2_950
  })
}

test "the engineer may choose the section and the mixing tank" {
  var tiny_tank = round_well()
  tiny_tank.active_tank.capacity_liters = 100
  with_server(() => {
    (ena, hal) = new_well(round_well())
    recipe = ena.get("recipe?section=lower&tank=spare")
    expect recipe.json_at("demand.new_hole_liters") == "40000.000"
    expect recipe.text_at("mixes.1.event.tank") == "spare"
    expect ena.get("recipe?tank=active").text_at("code") == "unknown_tank"
    expect ena.get("recipe?section=middle").text_at("code") == "unknown_section"

    _ = hal.record(level("active", 100, 200))
    expect ena.get("recipe?section=upper").text_at("code") == "drilled"
    _ = ena.revise(tiny_tank).int_at("revision")
    expect ena.get("recipe").text_at("code") == "no_mix_for_active_tank"
  })
}

test "a batch that's made on water gets its whole dose, and one on mud only what's added" {
  (heel, bentonite) = each((mud("mix", 18_000, 1_070), 4), (water("mix", 18_000), 40))
  with_server(() => {
    (ena, _) = new_well(heron(), at_the_lower_top(1_220) + [copy heel])
    recipe = ena.get("recipe")
    expect liters_at(recipe, "mixes.0.starting_liters") == 18_000
    expect liters_at(recipe, "mixes.0.draw_off_liters") == 0
    expect sacks_in_first_mix(recipe)[0] == ("bentonite", bentonite)
  })
}

test "water in the active tank is dosed along with the hole's" {
  with_server(() => {
    (ena, _) = new_well(heron(), at_the_lower_top(1_000))
    recipe = ena.get("recipe")
    expect recipe.text_at("mixes.0.event.tank") == "active"

    // At 50 kg/m3, there's a sack in each 500 liters.
    bentonite = (liters_at(recipe, "mixes.0.final_liters") + 15_208).units.ceil_div(500_000)
    expect bentonite > 70 and sacks_in_first_mix(recipe)[0] == ("bentonite", bentonite)
  })
}

test "once the casing is set, a mix treats only what the cased hole holds" {
  with_server(() => {
    (ena, _) = new_well(cased_heron(), at_200_m() + [casing("upper")])
    recipe = ena.get("recipe")
    expect recipe.json_at("forecast") == "false" and recipe.int_at("order.0.needed") == 578
    expect liters_at(recipe, "mixes.0.starting_liters") == 33_997.6
    expect sacks_in_first_mix(recipe).has(("barite", 305))
  })
}

// Heron 1 with these fluids, and a range for `lower` that the mud of `upper` is in.
fn with_fluids(upper: MaterialDensity, lower: MaterialDensity) -> Program {
  var program = heron()
  program.sections[0].mud.fluid_density = upper
  program.sections[1].mud = Mud {
    ..program.sections[1].mud,
    min_density: 1_050,
    max_density: 1_090,
    fluid_density: lower,
  }

  program
}

fn is_warned(engineer: Worker, section: Str) -> Bool {
  json.decode<Bool>(engineer.get("recipe?section={section}").json_at("changes_fluid"))
}

test "a recipe warns of a change to oil until its section is begun, but counts on the old mud" {
  with_server(() => {
    (ena, hal) = new_well(with_fluids(1_000, 830))
    expect is_warned(ena, "lower") and not is_warned(ena, "upper")

    for event in at_200_m() { _ = hal.record(event) }
    recipe = ena.get("recipe")
    expect is_warned(ena, "lower") and liters_at(recipe, "ready_liters") == 26_427.6
    expect recipe.int_at("order.0.needed") == 378

    _ = hal.record(depth(210))
    expect not is_warned(ena, "lower")
  })
}

test "only a change between oil and water or brine is a change of fluid" {
  (program, is_change) = each(
    (with_fluids(830, 830), false),
    (with_fluids(1_000, 1_025), false),
    (with_fluids(830, 1_000), true),
  )
  with_server(() => {
    (ena, _) = new_well(program)
    expect is_warned(ena, "lower") == is_change and not is_warned(ena, "upper")
  })
}

// Heron 1 with barite in big bags, and this range and a little bentonite for `upper`.
fn with_big_bags(min_density: MaterialDensity, max_density: MaterialDensity) -> Program {
  var program = heron()
  program.products[0].sack_kg = 1_500
  program.sections[0].mud = Mud {
    min_density,
    max_density,
    weighting: "barite",
    additives: [Additive { product: "bentonite", kg_per_m3: 3 }],
  }

  program
}

test "big bags get no recipe if it would be many tiny batches, and otherwise get the usual one" {
  var larger_tank = with_big_bags(1_030, 1_050)
  larger_tank.reserve_tanks[0].capacity_liters = 40_000
  with_server(() => {
    (ena, _) = new_well(with_big_bags(1_030, 1_050))
    for section in ["upper", "lower"] {
      refusal = ena.get("recipe?section={section}")
      expect refusal.status() == 409 and refusal.text_at("code") == "no_mix_for_mixing_tank"
    }

    expect ena.get("recipe?section=lower").text_at("field") == "upper"

    for (program, needed) in [(copy larger_tank, (2, 8)), (with_big_bags(1_040, 1_100), (3, 7))] {
      (engineer, _) = new_well(program)
      recipe = engineer.get("recipe?section=upper")
      expect (recipe.int_at("order.0.needed"), recipe.int_at("order.1.needed")) == needed
    }
  })
}
