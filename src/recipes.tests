import ./program { Additive, Casing, Mud, TankSetup }
import ./samples { Percent, casing, delivery, depth, round_well, level, spill, transfer }
import ./units { Meters, Millimeters }

type Thousands = Int where 2 <= it <= 90
type Stock = Int where 0 <= it <= 3_000
type Drilled = Int where 0 <= it <= 999
type Lowest = Int where 1_050 <= it <= 2_000
type Width = Int where 20 <= it <= 100
type Weight = Int where 900 <= it <= 2_400
type Kilos = Int where 0 <= it <= 60

// What a tank holds is given by the wanted range, or else few would be in it.
type Contents = in_range(Percent) | just_light | just_heavy | other(Weight)
data Heel { thousands: Thousands, full: Percent, contents: Contents }

// The round well, partly drilled, with other tanks and another mud for the section that it's in.
data Site {
  heels: [Heel; 3],
  barite: Stock,
  bentonite: Stock,
  depth_m: Drilled,
  low: Lowest,
  width: Width,
  dose: Kilos,
  spare_thousands: Percent,
  mixes_in_spare: Bool,
}

const tank_names: List<Text> = ["active", "mix", "spare"]

// The crew keeps finished batches in this tank, which starts empty.
const store: Str = "store"

// The place of the section that's being drilled.
fn Site.section(self) -> Size {
  if @depth_m < 200 { 0 } else { 1 }
}

fn Site.program(self) -> Program {
  setups = [0, 1, 2].map(at => TankSetup {
    name: tank_names[at],
    capacity_liters: Liters(@heels[at].thousands * 1_000),
  })

  var sections = round_well().sections
  sections[@section()].spare_liters = Liters(@spare_thousands * 1_000)
  sections[@section()].mud = Mud {
    min_density: Density(@low),
    max_density: Density(@low + @width),
    weighting: "barite",
    additives: if @dose == 0 {
      []
    } else {
      [Additive { product: "bentonite", kg_per_m3: Density(@dose) }]
    },
  }

  Program {
    ..round_well(),
    active_tank: setups[0],
    reserve_tanks: setups[1..] + [TankSetup { name: store, capacity_liters: 1_000_000 }],
    sections,
  }
}

fn Site.density(self, contents: Contents) -> Density {
  match contents {
    :in_range(percent) => Density(@low + @width * percent / 100)
    :just_light => Density(@low) - 0.001
    :just_heavy => Density(@low + @width) + 0.001
    :other(weight) => Density(weight)
  }
}

fn Site.ledger(self) -> Ledger {
  var ledger = Ledger(@program())
  for at, heel in @heels {
    (tank, fluid_density) = (tank_names[at], @density(heel.contents))
    ledger.record(samples.mud(tank, ledger.tanks[at].capacity, fluid_density))
    ledger.record(level(tank, Liters(heel.thousands * heel.full * 10), Meters(@depth_m)))
  }

  if @barite > 0 { ledger.record(delivery("barite", @barite)) }
  if @bentonite > 0 { ledger.record(delivery("bentonite", @bentonite)) }
  ledger
}

fn Site.allows(self, density: Density) -> Bool {
  Density(@low) <= density <= Density(@low + @width)
}

// Whether a tankful of the lightest or the heaviest mix takes the active tank and the hole well
// into the range. Neither has more than 60 kg/m3 of bentonite, so they're under 1,040 and over
// 3,800. If the hole has plain fluid, its share of bentonite takes part of the tank first.
fn Site.can_be_treated(self, now: Ledger) -> Bool {
  tank = now.tanks[active]
  (hole, capacity) = (F64(tank.in_hole), F64(tank.capacity))
  for_hole = if tank.density <= 1_000 { hole * F64(@dose) / 2_500.0 } else { 0.0 }
  (grams, room) = (hole * F64(tank.density) + for_hole * 2_500.0, capacity - for_hole)
  lightest = (grams + room * 1_040.0) / (hole + capacity)
  heaviest = (grams + room * 3_800.0) / (hole + capacity)

  // The tank's own bentonite takes under 3% of it.
  @allows(tank.density)
    or room >= capacity * 0.03
      and lightest <= F64(@low + @width - 10)
      and heaviest >= F64(@low + 10)
}

// Does what README.md says, and expects each mix to end as promised.
fn make_mixes(edit ledger: Ledger, site: Site, recipe: Recipe) {
  for line in recipe.order {
    if line.to_order > 0 { ledger.record(delivery(line.product, line.to_order)) }
  }

  for mix in recipe.mixes {
    :add(addition) = mix.event else panic("a mix is an addition")
    at = ledger.program.find_tank(addition.tank) else panic("a mix is for one of the tanks")
    for _ in 0..mix.times {
      in_the_way = ledger.tanks[at].liters
      if at != active and mix.starting_liters == 0 and in_the_way > 0 {
        ledger.record(transfer(addition.tank, store, in_the_way))
      }

      expect ledger.tanks[at].liters == mix.starting_liters
      if mix.draw_off_liters > 0 { ledger.record(spill(addition.tank, mix.draw_off_liters)) }
      ledger.record(mix.event)
      expect ledger.tanks[at].liters == mix.final_liters
      expect ledger.tanks[at].density == mix.final_density and site.allows(mix.final_density)
      if at != active {
        ledger.record(transfer(addition.tank, store, mix.final_liters))
      }
    }
  }
}

fn fill_active_tank(edit ledger: Ledger, site: Site) {
  for index, setup in ledger.program.reserve_tanks.map(each => copy each.name) {
    room = ledger.tanks[active].capacity - ledger.tanks[active].liters
    liters = min(ledger.tanks[1 + index].liters, room)
    if liters > 0 and site.allows(ledger.tanks[1 + index].density) {
      ledger.record(transfer(setup, "active", liters))
    }
  }
}

// Drills with only mud that's in range. A tenth of a meter takes at most 15 liters.
fn drill_to_the_bottom(edit ledger: Ledger, site: Site) {
  bottom = ledger.program.sections[site.section()].bottom_m
  while ledger.depth < bottom {
    fill_active_tank(edit ledger, site)
    expect site.allows(ledger.tanks[active].density)
    tenths = max(ledger.tanks[active].liters.to_int(:floor) / 15, 1)
    ledger.record(depth(min(ledger.depth + Meters.units(tenths), bottom)))
  }
}

fn follow_the_recipe(site: Site) {
  var ledger = site.ledger()
  section = copy ledger.program.sections[site.section()].name
  wanted = Wanted { section, tank: if site.mixes_in_spare { "spare" } else { none } }
  made = recipe_for(ledger, wanted) catch refusal {
    expect refusal.code == "no_mix_for_active_tank" and not site.can_be_treated(ledger)
    return
  }

  recipe = json.decode<Recipe>(json.encode(made))
  make_mixes(edit ledger, site, recipe)
  for at, line in recipe.order {
    expect ledger.stock[at] == max([site.barite, site.bentonite][at] - line.needed, 0)
  }

  ledger.begin_period()
  hole_before = ledger.tanks[active].in_hole
  drill_to_the_bottom(edit ledger, site)
  expect ledger.tanks[active].in_hole - hole_before == recipe.demand.new_hole_liters
  expect ledger.named_losses() == recipe.demand.cuttings_liters

  left = ledger.tanks.filter(tank => site.allows(tank.density)).sum(tank => tank.liters)
  expect left >= Liters(site.spare_thousands * 1_000)

  // The recipe's figures are all of the mud that there turns out to be.
  promised = recipe.ready_liters + recipe.mixes.sum(mix => mix.final_liters * mix.times)
  expect left == promised - recipe.demand.new_hole_liters - recipe.demand.cuttings_liters
}

test "a crew that follows the recipe reaches the bottom, whatever its tanks and stock" (
  site: Site,
) {
  follow_the_recipe(site)
}

type OverATwentieth = Int where 6 <= it <= 100

// The recipe comes from books that only have a reading, and is followed in a rig that has the
// water.
test "a recipe ends as promised in a mixing tank that got water with no record" (
  site: Site,
  poured: OverATwentieth,
) {
  at = if site.mixes_in_spare { 2 } else { 1 }
  var before = copy site
  before.heels[at].full = min(site.heels[at].full, 100 - poured)
  var books = before.ledger(), rig = before.ledger()
  rig.record(samples.water(tank_names[at], Liters(site.heels[at].thousands * poured * 10)))
  books.record(level(tank_names[at], rig.tanks[at].liters))

  section = copy books.program.sections[site.section()].name
  recipe = recipe_for(books, Wanted { section, tank: tank_names[at] }) catch refusal {
    expect refusal.code == "no_mix_for_active_tank" and not site.can_be_treated(rig)
    return
  }

  make_mixes(edit rig, site, recipe)
  drill_to_the_bottom(edit rig, site)
}

test "a mixing tank that's full of ready mud has to be emptied before its first mix" {
  empty = Heel { thousands: 20, full: 0, contents: :just_light }
  site = Site {
    heels: [
      Heel { ..empty, contents: :in_range(50) },
      Heel { thousands: 20, full: 100, contents: :in_range(50) },
      empty,
    ],
    barite: 0,
    bentonite: 0,
    depth_m: 200,
    low: 1_280,
    width: 40,
    dose: 0,
    spare_thousands: 0,
    mixes_in_spare: false,
  }

  recipe = recipe_for(site.ledger(), Wanted {})
  expect recipe.ready_liters == 20_000
  expect recipe.mixes.map(mix => (mix.starting_liters, mix.draw_off_liters)) == [(0, 0)]
  follow_the_recipe(site)
}

test "a small active tank may have no room for the dose of a hole that's full of water" {
  small = Heel { thousands: 2, full: 50, contents: :other(1_000) }
  (low, is_possible) = each((1_050, true), (1_070, false))
  site = Site {
    heels: [small; 3],
    barite: 0,
    bentonite: 0,
    depth_m: 999,
    low,
    width: 40,
    dose: 60,
    spare_thousands: 0,
    mixes_in_spare: false,
  }

  expect site.can_be_treated(site.ledger()) == is_possible
  follow_the_recipe(site)
}

type Asked = by_default | upper | lower

test "unless it's a forecast, a recipe only has mixes that suit the rock at the bit" (
  site: Site,
  asked: Asked,
) {
  now = site.ledger()
  wanted = Wanted { section: if asked is :by_default { none } else { asked.name } }
  recipe = recipe_for(now, wanted) catch _ { return }
  expect recipe.forecast or recipe.mixes.all(mix => site.allows(mix.final_density))
}

// One of four density ranges, which are 40 wide and don't overlap.
type Shade = Int where 0 <= it <= 3
type Fifties = Int where 0 <= it <= 5
type Filling = middle(Shade) | top(Shade) | bottom(Shade) | water

// A casing's top is a share of its leg's. It `is_set` if the hole has reached its bottom.
data Pipe { top: Percent, is_set: Bool }

table Base     | grams_per_m3: Int | is_oil: Bool {
  fresh_water  | 1_000_000         | false
  brine        | 1_025_000         | false
  diesel       | 830_000           | true
  heaviest_oil | 999_999           | true
}

data Leg {
  shade: Shade,
  spare_thousands: Percent,
  has_bentonite: Bool,
  pipe: Pipe? = none,
  base: Base = :fresh_water,
}

// The round well in four sections of 100 m, whose ranges may repeat, rise or fall. It's drilled to
// `fifties` times 50 m.
data Prospect {
  legs: [Leg; 4],
  tanks: [(Percent, Filling); 3],
  barite: Stock,
  fifties: Fifties,
  mixes_in_spare: Bool,
}

fn middle_of(shade: Shade) -> Density { Density(1_100 + 100 * shade) }

fn Prospect.program(self) -> Program {
  var sections = List<Section>()
  for at, leg in @legs {
    var section = copy round_well().sections[if leg.has_bentonite { 1 } else { 0 }]
    section.mud = Mud {
      ..section.mud,
      min_density: middle_of(leg.shade) - 20,
      max_density: middle_of(leg.shade) + 20,
      fluid_density: Density.units(leg.base.grams_per_m3),
    }

    sections.push(Section {
      ..section,
      name: "leg{at}",
      top_m: Meters(100 * at),
      bottom_m: Meters(100 * at + 100),
      spare_liters: Liters(leg.spare_thousands * 1_000),
      casing: leg.pipe.map(pipe => Casing {
        outer_diameter_mm: Millimeters(240 - 30 * at),
        inner_diameter_mm: Millimeters(220 - 30 * at),
        top_m: Meters(pipe.top * at),
      }),
    })
  }

  Program { ..round_well(), sections }
}

// Each tank's level and density.
fn Prospect.contents(self) -> List<(Liters, Density)> {
  [0, 1, 2].map(at => {
    (full, filling) = @tanks[at]
    density: Density = match filling {
      :middle(shade) => middle_of(shade)
      :top(shade) => middle_of(shade) + 20
      :bottom(shade) => middle_of(shade) - 20
      :water => 1_000
    }

    ((round_well().tanks()[at].capacity_liters * full).div(100, :down), density)
  })
}

fn Prospect.ledger_at(self, depth_m: Depth, contents: [(Liters, Density)], cased: [Int]) -> Ledger {
  var ledger = Ledger(@program())
  for at, (_, density) in contents {
    ledger.record(samples.mud(tank_names[at], ledger.tanks[at].capacity, density))
  }

  for at in cased {
    ledger.record(level("active", 0, Meters(100 * at + 100)))
    ledger.record(casing("leg{at}"))
  }

  for at, (liters, _) in contents { ledger.record(level(tank_names[at], liters, depth_m)) }

  if @barite > 0 { ledger.record(delivery("barite", @barite)) }
  ledger
}

// The legs whose casing has been set.
fn Prospect.cased(self) -> List<Int> {
  [0, 1, 2, 3].filter(at => at < @fifties / 2 and (@legs[at].pipe?.is_set else false))
}

// The legs whose casing is planned, and can still be set.
fn Prospect.yet_to_case(self) -> List<Int> {
  [0, 1, 2, 3].filter(
    at => 2 * (at + 1) >= @fifties and @legs[at].pipe is not none and not @cased().has(at)
  )
}

fn Prospect.ledger(self) -> Ledger { @ledger_at(Meters(50 * @fifties), @contents(), @cased()) }

// A well whose entries really have left it as a forecast for this leg assumes. `mixed_in` has the
// tank of each mix in the recipes of the legs above.
fn Prospect.ledger_at_top(self, leg: Size, mixed_in: [Text]) -> Ledger {
  var contents = @contents()
  for at in 1..3 {
    if mixed_in.has(tank_names[at]) { contents[at].0 = 0 }
  }

  upper = @legs[leg - 1]
  contents[0] = (Liters(min(upper.spare_thousands, 60) * 1_000), middle_of(upper.shade))
  for earlier in @legs[@fifties / 2..leg] {
    for edit reserve in contents[1..] {
      if (reserve.1 - middle_of(earlier.shade)).abs() <= 20 { reserve.0 = 0 }
    }
  }

  @ledger_at(Meters(100 * leg), contents, @cased() + @yet_to_case().filter(at => at < leg))
}

type Answer = given(Recipe) | refused(Text)

fn Prospect.ask(self, now: Ledger, leg: Size) -> Answer {
  wanted = Wanted { section: "leg{leg}", tank: if @mixes_in_spare { "spare" } else { none } }
  recipe = recipe_for(now, wanted) catch refusal { return :refused(refusal.public_message()) }
  :given(recipe)
}

fn expect_forecasts(prospect: Prospect) {
  (now, first) = (prospect.ledger(), prospect.fifties / 2)
  var mixed_in = List<Text>()
  for leg in first..4 {
    answer = prospect.ask(now, leg)
    is_forecast = leg > first or prospect.yet_to_case().has(leg - 1)
    match prospect.ask(if is_forecast { prospect.ledger_at_top(leg, mixed_in) } else { now }, leg) {
      :given(there) => {
        :given(recipe) = answer else panic("it has a recipe once the hole is there")
        expect not there.forecast
        expect recipe == Recipe { ..there, forecast: is_forecast, order: recipe.order }
        expect recipe.order.map(line => line.needed) == there.order.map(line => line.needed)
        for mix in there.mixes {
          if mix.event is :add(addition) { mixed_in.push(addition.tank) }
        }
      }
      :refused(reason) => {
        expect answer == :refused(reason)
        for below in leg + 1..4 {
          expect prospect.ask(now, below)
            == :refused("leg{leg}: this section comes first, and has no recipe. {reason}")
        }

        return
      }
    }
  }
}

test "a forecast is the recipe of a well that stands as it assumes" (prospect: Prospect) {
  expect_forecasts(prospect)
}

test "a recipe warns just if the hole has yet to enter its leg, from one on the other fluid" (
  prospect: Prospect,
) {
  now = prospect.ledger()
  for leg in prospect.fifties / 2..4 {
    :given(recipe) = prospect.ask(now, leg) else return
    is_entered = leg == 0 or prospect.fifties > 2 * leg
    in_hole = prospect.legs[if is_entered { leg } else { leg - 1 }].base
    expect recipe.changes_fluid == (in_hole.is_oil != prospect.legs[leg].base.is_oil)
  }
}

fn new_prospect() -> Prospect {
  Prospect {
    legs: [Leg { shade: 0, spare_thousands: 0, has_bentonite: false }; 4],
    tanks: [(0, :water); 3],
    barite: 0,
    fifties: 0,
    mixes_in_spare: false,
  }
}

test "a forecast is refused if one tankful can't thin the hole's mud as it will be" {
  var prospect = new_prospect()
  prospect.legs[2].shade = 3
  expect prospect.ask(prospect.ledger(), 3) is :refused(_)
  expect_forecasts(prospect)
}

test "a forecast assumes the casings that are set or still can be, and no others" {
  var prospect = new_prospect()
  prospect.fifties = each(0..=5)
  for at, edit leg in prospect.legs {
    leg.shade = Shade.of(at) else panic("there are four")
    leg.pipe = Pipe { top: 70, is_set: each(true, false) }
  }

  expect_forecasts(prospect)
}

test "the mixing tank counts as empty below a leg that mixes in it, even past one that doesn't" {
  var prospect = new_prospect()
  prospect.tanks = [(100, :middle(0)), (100, :middle(1)), (0, :water)]
  prospect.legs[1].spare_thousands = 100
  prospect.legs[3].shade = 1
  :given(between) = prospect.ask(prospect.ledger(), 2) else panic("it has a recipe")
  :given(last) = prospect.ask(prospect.ledger(), 3) else panic("it has a recipe")
  expect between.mixes.is_empty() and last.ready_liters == 0
  expect_forecasts(prospect)
}

fn sacks_named(recipe: Recipe, product: Str) -> Int {
  recipe.mixes.sum(mix => {
    :add(addition) = mix.event else panic("a mix is an addition")
    mix.times * addition.sacks.filter(each => each.product == product).sum(each => each.count)
  })
}

test "the stock and an order cover its mixes and those of each unfinished section above" (
  prospect: Prospect,
) {
  now = prospect.ledger()
  var before = [0, 0]
  for leg in prospect.fifties / 2..4 {
    :given(recipe) = prospect.ask(now, leg) else return
    for at, line in recipe.order {
      expect line.needed_before == before[at] and line.needed == sacks_named(recipe, line.product)
      before[at] += line.needed
      expect line.to_order == max(before[at] - [prospect.barite, 0][at], 0)
    }
  }
}

test "a forecast gets the first refusal from the sections above, which is named" {
  var program = new_prospect().program()

  // No tankful takes the hole from 1,100 to 3,900, and no water is as light as 950.
  program.sections[1].mud = Mud { min_density: 3_900, max_density: 3_950, weighting: "barite" }
  program.sections[2].mud = Mud { min_density: 900, max_density: 950, weighting: "barite" }
  leg = each(1, 2, 3)
  _ = recipe_for(Ledger(program), Wanted { section: "leg{leg}" }) catch refusal {
    expect refusal.code == "no_mix_for_active_tank"
    expect refusal.public_message().starts_with(if leg == 1 { "No mix" } else { "leg1: " })
    return
  }

  panic("there's no recipe")
}
