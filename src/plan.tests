import ./events { Event }
import ./program { Additive, Mud }
import ./samples { delivery, depth, round_well, ledger_after, mud, water }
import ./tank { Tank }
import ./units { Density, Kilograms, Meters }

fn lower_plan(events: [Event]) -> Plan { plan(ledger_after(events), round_well().sections[1], 1) }

// Each batch's tank, how often it's made, and the liters that it leaves there.
fn outline(made: Plan) -> List<(Int, Int, Liters)> {
  made.stage.supply.batches.map(batch => (batch.tank, batch.times, batch.mix.after.liters))
}

test "the next section is the first that hasn't been begun" {
  (at, name) = each((0, "upper"), (1, "lower"), (200, "lower"), (999, "lower"), (1_000, "none"))
  expect (next_section(round_well(), Meters(at))?.name else "none") == name
}

test "a new well's mud is made in batches, and the order allows for the stock" {
  made = plan(
    ledger_after([delivery("barite", 40), delivery("bentonite", 9)]),
    round_well().sections[0],
    1,
  )
  expect made.stage.demand
    == Demand { new_hole_liters: 20_000, cuttings_liters: 6_000, spare_liters: 24_000 }
  expect outline(made) == [(1, 1, 20_000), (1, 2, 15_000)]

  // At 1,075 kg/m3, there's a sack of barite in each 250 liters.
  expect made.order == [
    OrderLine { product: "barite", needed_before: 0, needed: 200, in_stock: 40, to_order: 160 },
    OrderLine { product: "bentonite", needed_before: 0, needed: 0, in_stock: 9, to_order: 0 },
  ]
}

test "mud that's in range is used, and other mud in a reserve tank isn't" {
  drilled = [mud("active", 60_000, 1_300), depth(200)]
  enough = lower_plan(drilled + [mud("spare", 30_000, 1_290), mud("mix", 10, 1_290)])
  expect enough.stage.demand.total() == 58_000 and enough.stage.supply.ready == 64_010
  expect enough.stage.supply.batches.is_empty() and enough.order.all(line => line.to_order == 0)

  // A batch of 4,000 liters would fall just short once its water was rounded, so it's one step
  // more.
  short = lower_plan(drilled + [mud("spare", 30_000, 1_270)])
  expect short.stage.supply.ready == 34_000 and outline(short) == [(1, 1, 20_000), (1, 1, 4_019.25)]
}

test "the circulating mud is brought into range first" {
  made = lower_plan([water("active", 50_000), depth(200)])
  expect made.stage.supply.batches[0].tank == active
    and made.stage.supply.batches[0].mix.after.in_hole == 20_000
}

test "a plan says which tank has no mix" {
  expect lower_plan([
    mud("active", 60_000, 3_000),
    depth(200),
    mud("active", 20_000, 3_000),
  ]) fails NoPlan { section: "lower", why: :for_active_tank }

  var section = copy round_well().sections[0]
  section.mud.fluid_density = 1_200
  expect plan(ledger_after([]), section, 1) fails NoPlan { section: "upper", why: :for_mixing_tank }
}

type Thousands = Int where 2 <= it <= 40
type Packing = Int where 0 <= it <= 3
type Light = Int where 1_010 <= it <= 1_100
type Width = Int where 5 <= it <= 40
type Kilos = Int where 1 <= it <= 10
type Spare = Int where 1 <= it <= 60_000

// The round well, with a light mud for `upper` and sacks that may be too big for it. The hole is
// all but drilled, and the active tank has just enough for that, so only `spare` has to be mixed.
data Bagged {
  thousands: Thousands,
  barite: Packing,
  bentonite: Packing,
  low: Light,
  width: Width,
  dose: Kilos,
  spare: Spare,
}

fn Bagged.ledger(self) -> Ledger {
  var program = round_well()
  program.reserve_tanks[0].capacity_liters = Liters(@thousands * 1_000)
  program.products[0].sack_kg = Kilograms([500, 1_000, 1_500, 2_000][@barite])
  program.products[1].sack_kg = Kilograms([25, 50, 100, 250][@bentonite])
  program.sections[0].spare_liters = Liters(@spare)
  program.sections[0].mud = Mud {
    min_density: Density(@low),
    max_density: Density(@low + @width),
    weighting: "barite",
    additives: [Additive { product: "bentonite", kg_per_m3: Density(@dose) }],
  }

  ledger_after([mud("active", 26_000, Density(@low)), depth(199.9)], program)
}

fn Bagged.plan(self) -> Plan {
  now = @ledger()
  plan(now, now.program.sections[0], 1)
}

test "whatever the sacks, no small mix is made twice, and a large enough one is never refused" (
  well: Bagged,
) {
  capacity = Liters(well.thousands * 1_000)
  made = well.plan() catch NoPlan(refusal) {
    program = well.ledger().program
    formula = Formula.of(program, program.sections[0].mud)
    if mix.propose(Tank.empty(capacity), formula, capacity) is some(largest) {
      expect refusal.why is :too_small_to_repeat and largest.after.liters * 4 < capacity
    } else {
      expect refusal.why is :for_mixing_tank
    }

    return
  }

  batches = made.stage.supply.batches
  for batch in batches {
    times = batches.filter(each => each.mix.charge == batch.mix.charge).sum(each => each.times)
    expect times == 1 or batch.mix.after.liters * 4 >= capacity
  }
}

// One sack of bentonite brings 308 to 513 liters into range, and one of barite needs over 22,000.
const big_bags = Bagged {
  thousands: 20,
  barite: 2,
  bentonite: 0,
  low: 1_030,
  width: 20,
  dose: 3,
  spare: 1,
}

test "a small mix may be made once, but not twice, even if it's listed twice" {
  expect outline(Bagged { ..big_bags, spare: 490 }.plan()) == [(1, 1, 500)]
  expect outline(Bagged { ..big_bags, spare: 900 }.plan()) == [(1, 1, 500), (1, 1, 400)]
  expect Bagged { ..big_bags, spare: each(1_000, 1_001, 60_000) }.plan() fails NoPlan {
    section: "upper",
    why: :too_small_to_repeat,
  }
}

test "a mix that's repeated grows to just a quarter of the tank, if it can" {
  // Each batch has a sack of 250 kg. Two of 3,500 liters would do for the rest.
  well = Bagged { ..big_bags, bentonite: 3, spare: 12_000 }
  expect outline(well.plan()) == [(1, 1, 5_000), (1, 2, 5_000)]
  expect Bagged { ..well, thousands: 21 }.plan() fails NoPlan { why: :too_small_to_repeat, .. }
}
