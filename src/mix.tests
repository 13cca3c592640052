import ./program { SackWeight }
import ./samples { Percent, round_well }

// Water and barite, with no additives.
fn plain(low: MaterialDensity, high: MaterialDensity) -> Formula {
  Formula {
    range: DensityRange { low, high },
    fluid_density: 1_000,
    weighting: round_well().products[0],
    additives: [],
  }
}

fn found(tank: Tank, formula: Formula, wanted: Liters = 0) -> Mix {
  propose(tank, formula, wanted) else panic("there's a mix")
}

fn counts(mix: Mix) -> List<Int> { mix.charge.sacks.map(sacks => sacks.count) }

test "a fresh batch aims at the middle of the range, and has its additives" {
  well = round_well()
  mix = found(Tank.empty(20_000), Formula.of(well, well.sections[1].mud), 10_000)

  // 500 kg of bentonite take up 200 liters, and 3,600 kg of barite 900.
  expect counts(mix) == [20, 144] and mix.charge.fluid_liters == 8_900
  expect mix.after.liters == 10_000 and mix.after.density == 1_300
}

test "weighting up counts the mud in the hole" {
  mix = found(Tank.holding(20_000, 7_000, in_hole: 20_000, density: 1_000), plain(1_300, 1_320))
  expect counts(mix) == [480] and mix.charge.fluid_liters == 0 and mix.after.liters == 10_000
}

test "heavy mud is thinned, and some is drawn off only if there's no room otherwise" {
  roomy = found(Tank.holding(20_000, 10_000, in_hole: 0, density: 1_500), plain(1_200, 1_250))
  expect roomy.draw_off == 0 and roomy.charge.fluid_liters == 10_000 and counts(roomy) == []
  tight = found(Tank.holding(20_000, 16_000, in_hole: 0, density: 1_500), plain(1_200, 1_250))
  expect tight.draw_off == 6_000 and tight.charge.fluid_liters == 10_000
}

test "mud that's in range needs nothing" {
  mix = found(Tank.holding(20_000, 20_000, in_hole: 0, density: 1_200), plain(1_200, 1_250), 50_000)
  expect mix.draw_off == 0 and mix.charge.liters() == 0
}

test "a range that can't be reached has no mix" {
  expect propose(Tank.empty(20_000), each(plain(900, 950), plain(4_001, 4_100)), 100) is none
  expect propose(Tank.holding(1_000, 500, in_hole: 50_000, density: 2_000), plain(1_100, 1_200), 0)
    is none
}

test "the largest tank can be filled from the smallest sacks" {
  var formula = plain(7_900, 8_000)
  formula.weighting = Product { name: "galena", sack_kg: 1, density: 8_000 }
  mix = found(Tank.holding(1_000_000, 0, in_hole: 62_000_000, density: 8_000), formula, 1_000_000)
  expect mix.after.liters > 999_999
}

test "plain fluid that's in range is left alone, and is dosed if it's topped up" {
  var formula = plain(1_000, 1_100)
  formula.additives.push((round_well().products[1], 50))
  circulating = Tank.holding(20_000, 10_000, in_hole: 5_000, density: 1_000)
  expect found(circulating, formula).charge.liters() == 0
  nearly_full = Tank.holding(20_000, 19_900, in_hole: 0, density: 1_000)
  expect found(nearly_full, formula, 50_000).charge.liters() == 0
  half_full = Tank.holding(20_000, 10_000, in_hole: 0, density: 1_000)
  expect counts(found(half_full, formula, 50_000))[0] == 40
}

test "the largest hole's water has no mix if its dose is more than any tank holds" {
  var formula = plain(1_200, 1_240)
  formula.additives.push((Product { name: "gel", sack_kg: 1, density: 2_500 }, 500))
  expect propose(Tank.holding(1_000_000, 0, in_hole: 62_000_000, density: 1_000), formula, 0)
    is none
}

type Weight = Int where 1_000 <= it <= 2_400

// This works from the sacks' weights and densities in floats, and not through a Tank.
test "a mix really has the density and the level that it says" (
  capacity: Capacity,
  full: Percent,
  hole: Percent,
  density: Weight,
  low: Weight,
  width: Percent,
  sack_kg: SackWeight,
  solid: MaterialDensity,
  dose: Dose,
) {
  tank = Tank.holding(
    capacity,
    (capacity * full).div(100, :down),
    in_hole: Liters(hole * 100),
    density: Density(density),
  )
  var formula = plain(Density(low), Density(low + width))
  formula.additives.push((Product { name: "gel", sack_kg, density: solid }, dose))
  mix = propose(tank, formula, capacity) else return

  var liters = F64(tank.held() - mix.draw_off + mix.charge.fluid_liters)
  var grams =
    F64(tank.held() - mix.draw_off) * F64(tank.density) + F64(mix.charge.fluid_liters) * 1_000.0
  for sacks in mix.charge.sacks {
    poured = F64(sacks.count) * F64(sacks.product.sack_kg) * 1_000.0
    grams += poured
    liters += poured / F64(sacks.product.density)
  }

  // Each sack's volume is booked up to a milliliter high.
  rounding = F64(counts(mix).sum()) * 0.001
  expect liters - F64(tank.in_hole) <= F64(capacity) + 0.000001
  expect F64(low) - 0.001 <= grams / liters
    and grams / (liters + rounding) <= F64(low + width) + 0.001
}

test "if some sacks and water would do without discarding mud, so does the proposal" (
  full: Percent,
  density: Weight,
  low: Weight,
) {
  tank = Tank.holding(1_000, Liters(full * 10), in_hole: 0, density: Density(density))
  var is_possible = false
  for sacks in 0..=160 {
    for water in 0..=1_000 by 10 {
      liters = F64(full * 10 + water) + F64(sacks) * 6.25
      reached = F64(full * 10 * density + water * 1_000 + sacks * 25_000) / liters
      if 100.0 <= liters <= 1_000.0 and F64(low + 5) <= reached <= F64(low + 35) {
        is_possible = true
      }
    }
  }

  if is_possible {
    expect found(tank, plain(Density(low), Density(low + 40))).draw_off == 0
  }
}

type Thousands = Int where 2 <= it <= 120
type Margin = Int where 10 <= it <= 40
type Packing = Int where 0 <= it <= 3
const sack_weights = [25, 500, 1_000, 1_500]

// The range is put around a mix that's known to fit: some mud is drawn off, and then part of the
// room is filled with sacks, and part of what's left with water.
test "if a mix can be made, one is proposed that discards hardly more, whatever the sacks" (
  thousands: Thousands,
  empty: Percent,
  hole: Percent,
  density: Weight,
  packing: Packing,
  drawn: Percent,
  solid: Percent,
  wet: Percent,
  below: Margin,
  above: Margin,
) {
  (capacity, sack_kg) = (thousands * 1_000, sack_weights[packing])
  level = capacity * (100 - empty) / 100
  draw_off = level * drawn / 100
  room = capacity - level + draw_off
  sacks = 4 * room * solid / 100 / sack_kg
  water = (4 * room - sacks * sack_kg) * wet / 400

  kept = level - draw_off + hole * 100
  liters = F64(kept + water) + F64(sacks * sack_kg) / 4.0
  if liters < F64(capacity) / 4.0 { return }
  reached = F64(kept * density + water * 1_000 + sacks * sack_kg * 1_000) / liters
  middle = reached.round().to_int() else panic("a density is finite")

  var formula = plain(Density(middle - below), Density(middle + above))
  formula.weighting.sack_kg = units.Kilograms(sack_kg)
  tank = Tank.holding(
    Liters(capacity),
    Liters(level),
    in_hole: Liters(hole * 100),
    density: Density(density),
  )
  expect propose(tank, formula, 0) is some(mix)
    and mix.draw_off <= Liters(draw_off + capacity * 11 / 1_000)
}

type Fluid = Int where 800 <= it <= 1_300
type Lighter = Int where -2 <= it <= 2
type Kilos = Int where 1 <= it <= 60

// The tank holds something just heavier than the formula's fluid, just lighter, or the same.
test "a mix has its dose in whole sacks, for all that it ends with only if it's on plain fluid" (
  thousands: Thousands,
  full: Percent,
  hole: Percent,
  fluid: Fluid,
  lighter: Lighter,
  gain: Percent,
  dose: Kilos,
) {
  density = Density(fluid) - Density.units(lighter)
  tank = Tank.holding(
    Liters(thousands * 1_000),
    Liters(thousands * full * 10),
    in_hole: Liters(hole * 100),
    density: density,
  )
  var formula = plain(Density(fluid + 5 * gain), Density(fluid + 5 * gain + 60))
  formula.fluid_density = Density(fluid)
  formula.additives.push((round_well().products[1], Density(dose)))
  mix = propose(tank, formula, tank.capacity) else return
  if mix.charge.liters() == 0 { return }

  // The fluid is rounded down to a liter once the sacks have been counted.
  liters = F64(if lighter >= 0 { mix.after.held() } else { mix.charge.liters() })
  grams = F64(counts(mix)[0] * 25_000)
  expect liters * F64(dose) <= grams < (liters + 1.0) * F64(dose) + 25_000.0
}
