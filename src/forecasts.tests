// Drawn wells of four sections, whose forecasts are compared with wells that stand as they assume.
import ./ledger { Ledger }
import ./program { Casing, Mud, Program, Section }
import ./recipes { Recipe, Wanted, recipe_for }
import ./samples { Percent, Stock, casing, delivery, level, round_well, tank_names }
import ./units { Density, Depth, Liters, Meters, Millimeters }

// One of four density ranges, which are 40 wide and don't overlap.
type Shade = Int where 0 <= it <= 3
type Fifties = Int where 0 <= it <= 5
type Filling = middle(Shade) | top(Shade) | bottom(Shade) | water

// A casing's top is a share of its leg's. It `is_set` if the hole has reached its bottom.
data Pipe { top: Percent, is_set: Bool }

table Base     | grams_per_m3: Int | is_oil: Bool {
  fresh_water  | 1_000_000         | false
  brine        | 1_025_000         | false
  diesel       | 830_000           | true
  heaviest_oil | 999_999           | true
}

data Leg {
  shade: Shade,
  spare_thousands: Percent,
  has_bentonite: Bool,
  pipe: Pipe? = none,
  base: Base = :fresh_water,
}

// The round well in four sections of 100 m, whose ranges may repeat, rise or fall. It's drilled to
// `fifties` times 50 m.
data Prospect {
  legs: [Leg; 4],
  tanks: [(Percent, Filling); 3],
  barite: Stock,
  fifties: Fifties,
  mixes_in_spare: Bool,
}

fn middle_of(shade: Shade) -> Density { Density(1_100 + 100 * shade) }

fn Prospect.program(self) -> Program {
  var sections = List<Section>()
  for at, leg in @legs {
    var section = copy round_well().sections[if leg.has_bentonite { 1 } else { 0 }]
    section.mud = Mud {
      ..section.mud,
      min_density: middle_of(leg.shade) - 20,
      max_density: middle_of(leg.shade) + 20,
      fluid_density: Density.units(leg.base.grams_per_m3),
    }

    sections.push(Section {
      ..section,
      name: "leg{at}",
      top_m: Meters(100 * at),
      bottom_m: Meters(100 * at + 100),
      spare_liters: Liters(leg.spare_thousands * 1_000),
      casing: leg.pipe.map(pipe => Casing {
        outer_diameter_mm: Millimeters(240 - 30 * at),
        inner_diameter_mm: Millimeters(220 - 30 * at),
        top_m: Meters(pipe.top * at),
      }),
    })
  }

  Program { ..round_well(), sections }
}

// Each tank's level and density.
fn Prospect.contents(self) -> List<(Liters, Density)> {
  [0, 1, 2].map(at => {
    (full, filling) = @tanks[at]
    density: Density = match filling {
      :middle(shade) => middle_of(shade)
      :top(shade) => middle_of(shade) + 20
      :bottom(shade) => middle_of(shade) - 20
      :water => 1_000
    }

    ((round_well().tanks()[at].capacity_liters * full).div(100, :down), density)
  })
}

fn Prospect.ledger_at(self, depth_m: Depth, contents: [(Liters, Density)], cased: [Int]) -> Ledger {
  var ledger = Ledger(@program())
  for at, (_, density) in contents {
    ledger.record(samples.mud(tank_names[at], ledger.tanks[at].capacity, density))
  }

  for at in cased {
    ledger.record(level("active", 0, Meters(100 * at + 100)))
    ledger.record(casing("leg{at}"))
  }

  for at, (liters, _) in contents { ledger.record(level(tank_names[at], liters, depth_m)) }

  if @barite > 0 { ledger.record(delivery("barite", @barite)) }
  ledger
}

// The legs whose casing has been set.
fn Prospect.cased(self) -> List<Int> {
  [0, 1, 2, 3].filter(at => at < @fifties / 2 and (@legs[at].pipe?.is_set else false))
}

// The legs whose casing is planned, and can still be set.
fn Prospect.yet_to_case(self) -> List<Int> {
  [0, 1, 2, 3].filter(
    at => 2 * (at + 1) >= @fifties and @legs[at].pipe is not none and not @cased().has(at)
  )
}

fn Prospect.ledger(self) -> Ledger { @ledger_at(Meters(50 * @fifties), @contents(), @cased()) }

// A well whose entries really have left it as a forecast for this leg assumes. `mixed_in` has the
// tank of each mix in the recipes of the legs above.
fn Prospect.ledger_at_top(self, leg: Size, mixed_in: [Text]) -> Ledger {
  var contents = @contents()
  for at in 1..3 {
    if mixed_in.has(tank_names[at]) { contents[at].0 = 0 }
  }

  upper = @legs[leg - 1]
  contents[0] = (Liters(min(upper.spare_thousands, 60) * 1_000), middle_of(upper.shade))
  for earlier in @legs[@fifties / 2..leg] {
    for edit reserve in contents[1..] {
      if (reserve.1 - middle_of(earlier.shade)).abs() <= 20 { reserve.0 = 0 }
    }
  }

  @ledger_at(Meters(100 * leg), contents, @cased() + @yet_to_case().filter(at => at < leg))
}

type Answer = given(Recipe) | refused(Text)

fn Prospect.ask(self, now: Ledger, leg: Size) -> Answer {
  wanted = Wanted { section: "leg{leg}", tank: if @mixes_in_spare { "spare" } else { none } }
  recipe = recipe_for(now, wanted) catch refusal { return :refused(refusal.public_message()) }
  :given(recipe)
}

fn expect_forecasts(prospect: Prospect) {
  (now, first) = (prospect.ledger(), prospect.fifties / 2)
  var mixed_in = List<Text>()
  for leg in first..4 {
    answer = prospect.ask(now, leg)
    is_forecast = leg > first or prospect.yet_to_case().has(leg - 1)
    match prospect.ask(if is_forecast { prospect.ledger_at_top(leg, mixed_in) } else { now }, leg) {
      :given(there) => {
        :given(recipe) = answer else panic("it has a recipe once the hole is there")
        expect not there.forecast
        expect recipe == Recipe { ..there, forecast: is_forecast, order: recipe.order }
        expect recipe.order.map(line => line.needed) == there.order.map(line => line.needed)
        for mix in there.mixes {
          if mix.event is :add(addition) { mixed_in.push(addition.tank) }
        }
      }
      :refused(reason) => {
        expect answer == :refused(reason)
        for below in leg + 1..4 {
          expect prospect.ask(now, below)
            == :refused("leg{leg}: this section comes first, and has no recipe. {reason}")
        }

        return
      }
    }
  }
}

test "a forecast is the recipe of a well that stands as it assumes" (prospect: Prospect) {
  expect_forecasts(prospect)
}

test "a recipe warns just if the hole has yet to enter its leg, from one on the other fluid" (
  prospect: Prospect,
) {
  now = prospect.ledger()
  for leg in prospect.fifties / 2..4 {
    :given(recipe) = prospect.ask(now, leg) else return
    is_entered = leg == 0 or prospect.fifties > 2 * leg
    in_hole = prospect.legs[if is_entered { leg } else { leg - 1 }].base
    expect recipe.changes_fluid == (in_hole.is_oil != prospect.legs[leg].base.is_oil)
  }
}

fn new_prospect() -> Prospect {
  Prospect {
    legs: [Leg { shade: 0, spare_thousands: 0, has_bentonite: false }; 4],
    tanks: [(0, :water); 3],
    barite: 0,
    fifties: 0,
    mixes_in_spare: false,
  }
}

test "a forecast is refused if one tankful can't thin the hole's mud as it will be" {
  var prospect = new_prospect()
  prospect.legs[2].shade = 3
  expect prospect.ask(prospect.ledger(), 3) is :refused(_)
  expect_forecasts(prospect)
}

test "a forecast assumes the casings that are set or still can be, and no others" {
  var prospect = new_prospect()
  prospect.fifties = each(0..=5)
  for at, edit leg in prospect.legs {
    leg.shade = Shade.of(at) else panic("there are four")
    leg.pipe = Pipe { top: 70, is_set: each(true, false) }
  }

  expect_forecasts(prospect)
}

test "the mixing tank counts as empty below a leg that mixes in it, even past one that doesn't" {
  var prospect = new_prospect()
  prospect.tanks = [(100, :middle(0)), (100, :middle(1)), (0, :water)]
  prospect.legs[1].spare_thousands = 100
  prospect.legs[3].shade = 1
  :given(between) = prospect.ask(prospect.ledger(), 2) else panic("it has a recipe")
  :given(last) = prospect.ask(prospect.ledger(), 3) else panic("it has a recipe")
  expect between.mixes.is_empty() and last.ready_liters == 0
  expect_forecasts(prospect)
}

fn sacks_named(recipe: Recipe, product: Str) -> Int {
  recipe.mixes.sum(mix => {
    :add(addition) = mix.event else panic("a mix is an addition")
    mix.times * addition.sacks.filter(each => each.product == product).sum(each => each.count)
  })
}

test "the stock and an order cover its mixes and those of each unfinished section above" (
  prospect: Prospect,
) {
  now = prospect.ledger()
  var before = [0, 0]
  for leg in prospect.fifties / 2..4 {
    :given(recipe) = prospect.ask(now, leg) else return
    for at, line in recipe.order {
      expect line.needed_before == before[at] and line.needed == sacks_named(recipe, line.product)
      before[at] += line.needed
      expect line.to_order == max(before[at] - [prospect.barite, 0][at], 0)
    }
  }
}

test "a forecast gets the first refusal from the sections above, which is named" {
  var program = new_prospect().program()

  // No tankful takes the hole from 1,100 to 3,900, and no water is as light as 950.
  program.sections[1].mud = Mud { min_density: 3_900, max_density: 3_950, weighting: "barite" }
  program.sections[2].mud = Mud { min_density: 900, max_density: 950, weighting: "barite" }
  leg = each(1, 2, 3)
  _ = recipe_for(Ledger(program), Wanted { section: "leg{leg}" }) catch refusal {
    expect refusal.code == "no_mix_for_active_tank"
    expect refusal.public_message().starts_with(if leg == 1 { "No mix" } else { "leg1: " })
    return
  }

  panic("there's no recipe")
}
