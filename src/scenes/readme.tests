// README's first well, with the figures that it shows.
import json
import keys { KeyChecks }
import server/scenarios
import /src/daily { Totals }
import /src/events { Event }
import /src/main { fake_keys, with_server }
import /src/recipes { Recipe }
import /src/samples { delivery, heron, level, sacks, water }
import ./crew { new_well }

with scenarios
with Keys, KeyChecks = fake_keys()

fn first_entries() -> List<Event> {
  [
    delivery("barite", 300),
    water("active", 45_000),
    sacks("active", "barite", 160),
    level("active", 21_500, 200),
  ]
}

test "README's first well has the barrels that it shows" {
  with_server(() => {
    (_, hal) = new_well(heron(), first_entries())
    expect hal.day().barrels == Totals {
      opening: 0,
      added: 289,
      closing: 231,
      named_loss: 53,
      unexplained: 5,
      new_hole: 96,
      displaced: 0,
    }
  })
}

test "README's first well has the mixes and the order that it shows" {
  with_server(() => {
    (ena, _) = new_well(heron(), first_entries())
    recipe = json.decode<Recipe>(ena.get("recipe").body)
    expect recipe.section == "lower" and recipe.demand.total() == 63_315.1

    poured = recipe.mixes.map(mix => {
      :add(addition) = mix.event else panic("a mix is an addition")
      listed = addition.sacks.map(each => "{each.count} {each.product}").join(", ")
      "{mix.times} in {addition.tank}: {addition.fluid_liters} liters, {listed}"
    })

    expect poured == [
      "1 in active: 4.000 liters, 4 bentonite, 275 barite",
      "1 in mix: 18430.000 liters, 40 bentonite, 199 barite",
      "2 in mix: 9288.000 liters, 21 bentonite, 99 barite",
    ]
    expect recipe.mixes.map(mix => (mix.final_liters, mix.final_density))
      == [(23_179.539, 1_201.469), (19_999.287, 1_220.294), (10_079.283, 1_219.134)]
    expect recipe.order.map(line => (line.needed, line.in_stock, line.to_order))
      == [(672, 140, 532), (86, 0, 86)]
  })
}
