// Drawn rigs whose crews follow a recipe. forecasts.tests has the recipes for later sections.
import ./program { Additive, Mud, TankSetup }
import ./samples { Percent, Stock, delivery, depth, round_well, level, spill, tank_names, transfer }
import ./units { Meters }

type Thousands = Int where 2 <= it <= 90
type Drilled = Int where 0 <= it <= 999
type Lowest = Int where 1_050 <= it <= 2_000
type Width = Int where 20 <= it <= 100
type Weight = Int where 900 <= it <= 2_400
type Kilos = Int where 0 <= it <= 60

// What a tank holds is given by the wanted range, or else few would be in it.
type Contents = in_range(Percent) | just_light | just_heavy | other(Weight)
data Heel { thousands: Thousands, full: Percent, contents: Contents }

// The round well, partly drilled, with other tanks and another mud for the section that it's in.
data Site {
  heels: [Heel; 3],
  barite: Stock,
  bentonite: Stock,
  depth_m: Drilled,
  low: Lowest,
  width: Width,
  dose: Kilos,
  spare_thousands: Percent,
  mixes_in_spare: Bool,
}

// The crew keeps finished batches in this tank, which starts empty.
const store: Str = "store"

// The place of the section that's being drilled.
fn Site.section(self) -> Size {
  if @depth_m < 200 { 0 } else { 1 }
}

fn Site.program(self) -> Program {
  setups = [0, 1, 2].map(at => TankSetup {
    name: tank_names[at],
    capacity_liters: Liters(@heels[at].thousands * 1_000),
  })

  var sections = round_well().sections
  sections[@section()].spare_liters = Liters(@spare_thousands * 1_000)
  sections[@section()].mud = Mud {
    min_density: Density(@low),
    max_density: Density(@low + @width),
    weighting: "barite",
    additives: if @dose == 0 {
      []
    } else {
      [Additive { product: "bentonite", kg_per_m3: Density(@dose) }]
    },
  }

  Program {
    ..round_well(),
    active_tank: setups[0],
    reserve_tanks: setups[1..] + [TankSetup { name: store, capacity_liters: 1_000_000 }],
    sections,
  }
}

fn Site.density(self, contents: Contents) -> Density {
  match contents {
    :in_range(percent) => Density(@low + @width * percent / 100)
    :just_light => Density(@low) - 0.001
    :just_heavy => Density(@low + @width) + 0.001
    :other(weight) => Density(weight)
  }
}

fn Site.ledger(self) -> Ledger {
  var ledger = Ledger(@program())
  for at, heel in @heels {
    (tank, fluid_density) = (tank_names[at], @density(heel.contents))
    ledger.record(samples.mud(tank, ledger.tanks[at].capacity, fluid_density))
    ledger.record(level(tank, Liters(heel.thousands * heel.full * 10), Meters(@depth_m)))
  }

  if @barite > 0 { ledger.record(delivery("barite", @barite)) }
  if @bentonite > 0 { ledger.record(delivery("bentonite", @bentonite)) }
  ledger
}

fn Site.allows(self, density: Density) -> Bool {
  Density(@low) <= density <= Density(@low + @width)
}

// Whether a tankful of the lightest or the heaviest mix takes the active tank and the hole well
// into the range. Neither has more than 60 kg/m3 of bentonite, so they're under 1,040 and over
// 3,800. If the hole has plain fluid, its share of bentonite takes part of the tank first.
fn Site.can_be_treated(self, now: Ledger) -> Bool {
  tank = now.tanks[active]
  (hole, capacity) = (F64(tank.in_hole), F64(tank.capacity))
  for_hole = if tank.density <= 1_000 { hole * F64(@dose) / 2_500.0 } else { 0.0 }
  (grams, room) = (hole * F64(tank.density) + for_hole * 2_500.0, capacity - for_hole)
  lightest = (grams + room * 1_040.0) / (hole + capacity)
  heaviest = (grams + room * 3_800.0) / (hole + capacity)

  // The tank's own bentonite takes under 3% of it.
  @allows(tank.density)
    or room >= capacity * 0.03
      and lightest <= F64(@low + @width - 10)
      and heaviest >= F64(@low + 10)
}

// Does what README.md says, and expects each mix to end as promised.
fn make_mixes(edit ledger: Ledger, site: Site, recipe: Recipe) {
  for line in recipe.order {
    if line.to_order > 0 { ledger.record(delivery(line.product, line.to_order)) }
  }

  for mix in recipe.mixes {
    :add(addition) = mix.event else panic("a mix is an addition")
    at = ledger.program.find_tank(addition.tank) else panic("a mix is for one of the tanks")
    for _ in 0..mix.times {
      in_the_way = ledger.tanks[at].liters
      if at != active and mix.starting_liters == 0 and in_the_way > 0 {
        ledger.record(transfer(addition.tank, store, in_the_way))
      }

      expect ledger.tanks[at].liters == mix.starting_liters
      if mix.draw_off_liters > 0 { ledger.record(spill(addition.tank, mix.draw_off_liters)) }
      ledger.record(mix.event)
      expect ledger.tanks[at].liters == mix.final_liters
      expect ledger.tanks[at].density == mix.final_density and site.allows(mix.final_density)
      if at != active {
        ledger.record(transfer(addition.tank, store, mix.final_liters))
      }
    }
  }
}

fn fill_active_tank(edit ledger: Ledger, site: Site) {
  for index, setup in ledger.program.reserve_tanks.map(each => copy each.name) {
    room = ledger.tanks[active].capacity - ledger.tanks[active].liters
    liters = min(ledger.tanks[1 + index].liters, room)
    if liters > 0 and site.allows(ledger.tanks[1 + index].density) {
      ledger.record(transfer(setup, "active", liters))
    }
  }
}

// Drills with only mud that's in range. A tenth of a meter takes at most 15 liters.
fn drill_to_the_bottom(edit ledger: Ledger, site: Site) {
  bottom = ledger.program.sections[site.section()].bottom_m
  while ledger.depth < bottom {
    fill_active_tank(edit ledger, site)
    expect site.allows(ledger.tanks[active].density)
    tenths = max(ledger.tanks[active].liters.to_int(:floor) / 15, 1)
    ledger.record(depth(min(ledger.depth + Meters.units(tenths), bottom)))
  }
}

fn follow_the_recipe(site: Site) {
  var ledger = site.ledger()
  section = copy ledger.program.sections[site.section()].name
  wanted = Wanted { section, tank: if site.mixes_in_spare { "spare" } else { none } }
  made = recipe_for(ledger, wanted) catch refusal {
    expect refusal.code == "no_mix_for_active_tank" and not site.can_be_treated(ledger)
    return
  }

  recipe = json.decode<Recipe>(json.encode(made))
  make_mixes(edit ledger, site, recipe)
  for at, line in recipe.order {
    expect ledger.stock[at] == max([site.barite, site.bentonite][at] - line.needed, 0)
  }

  ledger.begin_period()
  hole_before = ledger.tanks[active].in_hole
  drill_to_the_bottom(edit ledger, site)
  expect ledger.tanks[active].in_hole - hole_before == recipe.demand.new_hole_liters
  expect ledger.named_losses() == recipe.demand.cuttings_liters

  left = ledger.tanks.filter(tank => site.allows(tank.density)).sum(tank => tank.liters)
  expect left >= Liters(site.spare_thousands * 1_000)

  // The recipe's figures are all of the mud that there turns out to be.
  promised = recipe.ready_liters + recipe.mixes.sum(mix => mix.final_liters * mix.times)
  expect left == promised - recipe.demand.new_hole_liters - recipe.demand.cuttings_liters
}

test "a crew that follows the recipe reaches the bottom, whatever its tanks and stock" (
  site: Site,
) {
  follow_the_recipe(site)
}

type OverATwentieth = Int where 6 <= it <= 100

// The recipe comes from books that only have a reading, and is followed in a rig that has the
// water.
test "a recipe ends as promised in a mixing tank that got water with no record" (
  site: Site,
  poured: OverATwentieth,
) {
  at = if site.mixes_in_spare { 2 } else { 1 }
  var before = copy site
  before.heels[at].full = min(site.heels[at].full, 100 - poured)
  var books = before.ledger(), rig = before.ledger()
  rig.record(samples.water(tank_names[at], Liters(site.heels[at].thousands * poured * 10)))
  books.record(level(tank_names[at], rig.tanks[at].liters))

  section = copy books.program.sections[site.section()].name
  recipe = recipe_for(books, Wanted { section, tank: tank_names[at] }) catch refusal {
    expect refusal.code == "no_mix_for_active_tank" and not site.can_be_treated(rig)
    return
  }

  make_mixes(edit rig, site, recipe)
  drill_to_the_bottom(edit rig, site)
}

test "a mixing tank that's full of ready mud has to be emptied before its first mix" {
  empty = Heel { thousands: 20, full: 0, contents: :just_light }
  site = Site {
    heels: [
      Heel { ..empty, contents: :in_range(50) },
      Heel { thousands: 20, full: 100, contents: :in_range(50) },
      empty,
    ],
    barite: 0,
    bentonite: 0,
    depth_m: 200,
    low: 1_280,
    width: 40,
    dose: 0,
    spare_thousands: 0,
    mixes_in_spare: false,
  }

  recipe = recipe_for(site.ledger(), Wanted {})
  expect recipe.ready_liters == 20_000
  expect recipe.mixes.map(mix => (mix.starting_liters, mix.draw_off_liters)) == [(0, 0)]
  follow_the_recipe(site)
}

test "a small active tank may have no room for the dose of a hole that's full of water" {
  small = Heel { thousands: 2, full: 50, contents: :other(1_000) }
  (low, is_possible) = each((1_050, true), (1_070, false))
  site = Site {
    heels: [small; 3],
    barite: 0,
    bentonite: 0,
    depth_m: 999,
    low,
    width: 40,
    dose: 60,
    spare_thousands: 0,
    mixes_in_spare: false,
  }

  expect site.can_be_treated(site.ledger()) == is_possible
  follow_the_recipe(site)
}

type Asked = by_default | upper | lower

test "unless it's a forecast, a recipe only has mixes that suit the rock at the bit" (
  site: Site,
  asked: Asked,
) {
  now = site.ledger()
  wanted = Wanted { section: if asked is :by_default { none } else { asked.name } }
  recipe = recipe_for(now, wanted) catch _ { return }
  expect recipe.forecast or recipe.mixes.all(mix => site.allows(mix.final_density))
}
