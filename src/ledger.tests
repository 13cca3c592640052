import ./events { Moved }
import ./program { Layer, Name, Section }
import ./units { Meters, Millimeters }
import ./samples {
  Percent, cased_round_well, casing, delivery, depth, ledger_after, level, mud, sacks, spill,
  transfer, water,
}

test "mud that's mixed in one tank takes its density to the next" {
  ledger = ledger_after([
    delivery("barite", 200),
    water("mix", 9_000),
    sacks("mix", "barite", 160),
    water("active", 10_000),
    transfer("mix", "active", 5_000),
    spill("mix", 40),
  ])

  expect ledger.tanks.map(tank => tank.liters) == [15_000, 4_960, 0]
  expect ledger.tanks[active].density == 1_100 and ledger.tanks[1].density == 1_300
  expect ledger.added == 20_000 and ledger.named_losses() == 40
  expect ledger.stock == [40, 0]
}

test "what can't have happened is refused" {
  var ledger = ledger_after([delivery("barite", 3), water("mix", 19_990), water("spare", 50)])
  (event, refusal) = each(
    (water("mix", 11), Refusal.overflows(1)),
    (sacks("mix", "barite", 2), Refusal.overflows(2.5)),
    (transfer("spare", "mix", 50), Refusal.overflows(40)),
    (transfer("spare", "active", 51), Refusal.runs_dry(1)),
    (spill("active", 5), Refusal.runs_dry(5)),
    (sacks("spare", "barite", 5), Refusal.out_of_stock(2)),
    (level("mix", 20_001), Refusal.overflows(1)),
    (level("active", 0), Refusal.depth_needed),
    (depth(1), Refusal.runs_dry(150)),
    (depth(1_000.1), Refusal.deeper_than(1_000)),
    (water("pit", 1), Refusal.unknown_tank),
    (delivery("cement", 1), Refusal.unknown_product),
  )
  expect ledger.record(event) fails e and e == refusal
}

test "a product that's listed twice comes out of the same stock" {
  two = NamedSacks { product: "barite", count: 2 }
  addition = Addition { tank: "mix", sacks: [copy two, two] }
  expect ledger_after([delivery("barite", 3), :add(addition)]) fails Refusal.out_of_stock(1)
}

test "mud that fills new hole isn't lost, and the cuttings' share goes to each layer" {
  ledger = ledger_after([water("active", 50_000), depth(160)])
  expect ledger.tanks[active].in_hole == 16_000 and ledger.tanks[active].liters == 28_800
  expect ledger.losses
    == [Loss { cause: :cuttings(0), liters: 5_000 }, Loss { cause: :cuttings(2), liters: 200 }]
  expect ledger.unexplained() == 0
}

test "a reading that's the first news of drilling doesn't take the new hole for a loss" {
  ledger = ledger_after([water("active", 50_000), level("active", 28_800, 160)])
  expect ledger.unexplained() == 0 and ledger.named_losses() == 5_200 and ledger.depth == 160
}

test "a difference goes to the layer at the bit, unless it's in a reserve tank" {
  ledger = ledger_after([
    water("active", 50_000),
    level("active", 49_990, 0),
    level("active", 34_900, 100),
    level("spare", 70, 101),
    level("active", 34_825, 101),
  ])

  expect ledger.differences == [
    Difference { tank: active, layer: none, liters: 10 },
    Difference { tank: active, layer: 0, liters: 90 },
    Difference { tank: 2, layer: none, liters: -70 },
    Difference { tank: active, layer: 1, liters: -25 },
  ]
}

test "a reading stands even if the books had too little mud for the drilling" {
  ledger = ledger_after([water("active", 100), level("active", 30, 1)])
  expect ledger.unexplained() == -80 and ledger.tanks[active].liters == 30
}

test "the hole never gets shallower, and only a layer that it has reached can take mud" {
  var ledger = ledger_after([water("active", 50_000), depth(100)])
  ledger.record(:downhole_loss(DownholeLoss { layer: "clay", liters: 300 }))
  expect ledger.losses.last() == Loss { cause: :downhole(0), liters: 300 }

  (event, refusal) = each(
    (depth(99.9), Refusal.shallower_than(100)),
    (level("active", 1, 99.9), Refusal.shallower_than(100)),
    (Event.downhole_loss(DownholeLoss { layer: "salt", liters: 1 }), Refusal.layer_not_reached),
    (Event.downhole_loss(DownholeLoss { layer: "coal", liters: 1 }), Refusal.unknown_layer),
  )
  expect ledger.record(event) fails e and e == refusal
}

// The active tank has 24,000 liters, and `upper`'s casing would displace up to 6,000.
fn at_the_shoe() -> Ledger {
  ledger_after([mud("active", 50_000, 1_200), depth(200)], cased_round_well())
}

test "the active tank makes up what's stored beyond the displaced mud, and keeps its density" {
  var ledger = at_the_shoe()
  ledger.record(water("mix", 10_000))
  stored: List<(Name, Moved)> = [("mix", 4_000), ("spare", 19_000), ("mix", 6_000)]
  ledger.record(casing("upper", dumped_liters: 1_000, stored: stored))
  expect ledger.tanks.map(tank => (tank.liters, tank.density))
    == [(0, 1_200), (20_000, 1_100), (19_000, 1_200)]
  expect ledger.displaced == 6_000 and ledger.added == 60_000
}

test "a casing gets the first refusal that applies" {
  var ledger = at_the_shoe()
  (event, refusal) = each(
    (casing("lower", cement_top_m: 0, stored: [("pit", 1)]), Refusal.not_at_bottom(1_000)),
    (casing("upper", cement_top_m: 201, stored: [("pit", 1)]), Refusal.bad_cement_top),
    (casing("upper", stored: [("mix", 20_001), ("pit", 1)]), Refusal.not_a_reserve_tank),
    (casing("upper", dumped_liters: 30_001, stored: [("mix", 20_001)]), Refusal.overflows(1)),
    (casing("upper", stored: [("mix", 20_000), ("mix", 1)]), Refusal.overflows(1)),
    (casing("upper", dumped_liters: 30_000.001), Refusal.runs_dry(0.001)),
    (casing("upper", dumped_liters: 100_000_000), Refusal.runs_dry(99_970_000)),
  )
  expect ledger.record(event) fails e and e == refusal
}

test "a casing that drilling has passed can't be set, and one that's set stays so" {
  var ledger = at_the_shoe()
  (is_set, refusal) = each((true, Refusal.already_cased), (false, Refusal.not_at_bottom(200)))
  if is_set { ledger.record(casing("upper")) }
  ledger.record(depth(200.1))
  expect ledger.record(casing("upper")) fails e and e == refusal
}

test "a liner's cement may end anywhere along it, but not above it" {
  at_bottom = ledger_after([level("active", 0, 1_000)], cased_round_well())
  var ledger = copy at_bottom
  expect ledger.record(casing("lower", cement_top_m: 119.9)) fails Refusal.bad_cement_top

  // With no cement, only the steel displaces mud. `upper` was never cased, so it stays open.
  (cement_top, displaced) = each((120, 21_600), (1_000, 8_800))
  ledger = at_bottom
  ledger.record(casing("lower", cement_top_m: Meters(cement_top)))
  expect ledger.displaced == Liters(displaced) and ledger.tanks[active].in_hole == 38_400
}

type Tenths = Int where 1 <= it <= 40
type Gap = Int where 1 <= it <= 9_000

// A section and its casing. `gaps` are how much narrower, in hundredths of a millimeter, the hole
// is than the widest, the casing is than all above it, and its inside is than its outside.
data Run { length: Tenths, gaps: [Gap; 3], top: Percent, cement: Percent, is_set: Bool }

fn program_for(runs: [Run], layer_ends: [Tenths; 2]) -> Program {
  var sections = List<Section>(), top = 0, narrowest = 100_000
  for at, run in runs {
    diameter = 100_000 - 5 * run.gaps[0]
    outer = min(narrowest, diameter) - run.gaps[1]
    narrowest = outer - (run.gaps[2] + 1) / 3 - 1
    sections.push(Section {
      ..cased_round_well().sections[0],
      name: "run{at}",
      top_m: Meters.units(top),
      bottom_m: Meters.units(top + run.length),
      diameter_mm: Millimeters.units(diameter),
      casing: Casing {
        outer_diameter_mm: Millimeters.units(outer),
        inner_diameter_mm: Millimeters.units(narrowest),
        top_m: Meters.units(top * run.top / 100),
      },
    })

    top += run.length
  }

  ends = [0, layer_ends[0], layer_ends[0] + layer_ends[1], 160].map(tenths => Meters.units(tenths))
  layers = [0, 1, 2].map(at => Layer {
    name: "layer{at}",
    top_m: ends[at],
    bottom_m: ends[at + 1],
    cuttings_loss_percent: 0,
  })

  Program { ..cased_round_well(), sections, layers }
}

// The books take pi as 3.14159264, and round to the nearest milliliter.
fn in_a_tenth(diameter: Millimeters) -> Liters {
  (exact, milliliter) = (314_159_264 * diameter.units * diameter.units, 40_000_000_000_000)
  Liters.units((exact + milliliter / 2) / milliliter)
}

test "in any well, casing moves the mud that each tenth of a meter loses, and makes none" (
  runs: [Run; 4],
  layer_ends: [Tenths; 2],
) {
  program = program_for(runs, layer_ends)
  var ledger = ledger_after([water("active", 40_000)], program), tenths = List<Liters>()
  for at, section in program.sections {
    ledger.record(depth(section.bottom_m))
    tenths.grow_to(section.bottom_m.units, in_a_tenth(section.diameter_mm))
    if not runs[at].is_set { continue }

    pipe = section.casing else panic("each section has one")
    (top, bottom) = (pipe.top_m.units, section.bottom_m.units)
    cement_top = top + (bottom - top) * runs[at].cement / 100
    var behind: [Liters; 3] = [0; 3], displaced: Liters = 0
    for tenth in top..bottom {
      trapped = if tenth < cement_top {
        tenths[tenth] - in_a_tenth(pipe.outer_diameter_mm)
      } else {
        0
      }

      behind[program.layers.count(layer => layer.bottom_m.units <= tenth)] += trapped
      displaced += tenths[tenth] - in_a_tenth(pipe.inner_diameter_mm) - trapped
      tenths[tenth] = in_a_tenth(pipe.inner_diameter_mm)
    }

    ledger.begin_period()
    had = ledger.tanks[active].liters
    ledger.record(casing(section.name, Meters.units(cement_top)))
    expect ledger.tanks[active].in_hole == tenths.sum(liters => liters)
    expect ledger.displaced == displaced and ledger.tanks[active].liters == had + displaced
    for layer, liters in behind {
      expect ledger.losses
          .filter(loss => loss.cause == :behind_casing(layer))
          .sum(loss => loss.liters)
        == liters
    }

    expect displaced >= 0 and ledger.losses.all(loss => loss.liters >= 0)
  }
}
