// Finds what to pour into one tank to bring its mud into a density range.
import ./program { Capacity, Dose, Mud, Product, Program }
import ./tank {
  Amount, Charge, Sacks, Tank, micrograms_of, milliliters_of, sack_liters, sack_micrograms,
}
import ./units { Density, Liters, MaterialDensity }

pub data DensityRange { low: MaterialDensity, high: MaterialDensity }

pub fn DensityRange.of(mud: Mud) -> DensityRange {
  DensityRange { low: mud.min_density, high: mud.max_density }
}

pub fn DensityRange.has(self, density: Density) -> Bool { @low <= density <= @high }

// A section's mud, with its products looked up.
pub data Formula {
  range: DensityRange,
  fluid_density: MaterialDensity,
  weighting: Product,
  additives: List<(Product, Dose)>,
}

pub fn Formula.of(program: Program, mud: Mud) -> Formula {
  Formula {
    range: DensityRange.of(mud),
    fluid_density: mud.fluid_density,
    weighting: product_named(program, mud.weighting),
    additives: mud.additives.map(each => (product_named(program, each.product), each.kg_per_m3)),
  }
}

fn product_named(program: Program, name: Str) -> Product {
  program.products[program.find_product(name) else panic("a program has its muds' products")]
}

// Take `draw_off` out of the tank as it is `before`, and then pour in `charge`.
pub type Mix {
  pub readonly range: DensityRange,
  pub readonly before: Tank,
  pub readonly draw_off: Amount,
  pub readonly charge: Charge,
  pub readonly after: Tank,
}
  // It fits in the tank.
  claim @draw_off <= @before.liters
    and @after.liters == @before.liters - @draw_off + @charge.liters()
    and @after.liters <= @before.capacity

  // It reaches the range, along with any mud in the hole.
  claim @after.in_hole == @before.in_hole and @range.low <= @after.density <= @range.high

  // That density is the total mass over the total volume, to the nearest gram per cubic meter.
  claim 2
      * (
        @after.density.units * @after.held().units
          - (@before.held() - @draw_off).units * @before.density.units
          - @charge.micrograms()
      ).abs()
    <= @after.held().units

// Whether the tank or the hole behind it has mud, and that's in range already.
pub spec fn is_usable(tank: Tank, range: DensityRange) -> Bool {
  tank.liters.units + tank.in_hole.units > 0 and range.low <= tank.density <= range.high
}

// Whether a charge would be a mix by itself, in an empty tank.
spec fn is_tankful(charge: Charge, capacity: Capacity, range: DensityRange) -> Bool {
  volume = milliliters_of(charge)
  0 < volume <= capacity.units
    and volume * range.low.units <= micrograms_of(charge) <= volume * range.high.units
}

// The only way to make a Mix. It does to the tank just what the ledger will when the mix is
// recorded.
fn try_out(before: Tank, range: DensityRange, draw_off: Amount, charge: Charge) -> Mix? {
  claim if result is some(mix) {
    mix.before == before
      and mix.range == range
      and mix.draw_off == draw_off
      and mix.charge == charge
  }

  claim if is_usable(before, range) and draw_off == 0 and charge.liters() == 0 {
    result is not none
  }

  claim if result is not none and charge.liters() == 0 { is_usable(before, range) }
  claim if draw_off == before.held()
      and before.in_hole == 0
      and is_tankful(charge, before.capacity, range) {
    result is not none
  }

  var after = before
  after.draw(draw_off) catch _ { return none }
  after.pour(charge) catch _ { return none }
  if after.held() == 0 or not range.has(after.density) { return none }
  Mix { range, before, draw_off, charge, after }
}

spec fn sacks_for(additive: (Product, Dose), milliliters: Int) -> Int {
  (additive.1.units * milliliters).ceil_div(sack_micrograms(additive.0))
}

spec fn additive_milliliters(additives: [(Product, Dose)], milliliters: Int) -> Int {
  additives.sum(each => sacks_for(each, milliliters) * sack_liters(each.0).units)
}

spec fn additive_micrograms(additives: [(Product, Dose)], milliliters: Int) -> Int {
  additives.sum(each => sacks_for(each, milliliters) * sack_micrograms(each.0))
}

// Whether a fresh tankful can plainly be mixed. With its additives, it's no heavier than the range
// if the rest is all fluid, and no lighter if that's all weighting. And the range is wide enough
// that one sack and two liters of mud, more or less, don't cross it.
pub spec fn can_be_mixed(formula: Formula, capacity: Capacity) -> Bool {
  (full, low, high) = (capacity.units, formula.range.low.units, formula.range.high.units)
  (sack, sack_mass) = (sack_liters(formula.weighting).units, sack_micrograms(formula.weighting))
  fluid = formula.fluid_density.units
  rest = full - additive_milliliters(formula.additives, full)
  lightest = additive_micrograms(formula.additives, full) + rest * fluid
  heaviest = lightest + (rest / sack) * (sack_mass - sack * fluid)
  rest >= 0
    and lightest <= full * low
    and heaviest >= full * high
    and sack_mass + 2_000 * max(high, fluid) <= full * (high - low)
}

// That asks little of ordinary mud, such as water and barite in a tank of 2,000 liters or more.
pub proof fn water_and_barite_can_be_mixed(formula: Formula, capacity: Capacity) {
  require formula.fluid_density == 1_000, formula.additives.is_empty(), capacity >= 2_000
  require formula.weighting.sack_kg == 25, formula.weighting.density == 4_200
  require 1_000 <= formula.range.low, formula.range.low + 20 <= formula.range.high <= 2_500
  claim can_be_mixed(formula, capacity)
}

// The search adds each multiple of this fraction of the tank.
const steps = 1_000

// It draws off each multiple of this fraction of the tank's mud, or what it takes to make room.
const draw_off_steps = 100

// Of the mixes that it finds, this returns the one that discards least, then the one that comes
// closest to leaving `wanted` liters in the tank, and then the one that adds least.
pub fn propose(tank: Tank, formula: Formula, wanted: Liters) -> Mix? {
  claim if result is some(mix) { is_mix_for(mix, tank, formula) }

  // Mud that's in range is never refused or discarded, and is left alone if there's enough of it.
  claim if is_usable(tank, formula.range) {
    result is some(mix) and mix.draw_off == 0 and (wanted > tank.liters or mix.charge.liters() == 0)
  }

  claim if tank.in_hole == 0 and can_be_mixed(formula, tank.capacity) { result is not none }
  claim if tank.held() == 0 and can_be_mixed(formula, tank.capacity) { makes(result, wanted) }

  var best = best_after(tank, formula, wanted, 0)
  if tank.liters == 0 { return best }

  // A mix that only makes room for itself ends with a full tank, and big sacks may step right over
  // the range in that.
  for step in 1..=draw_off_steps {
    least = (tank.liters * step).div(draw_off_steps, :down)
    if best is some(other) and other.draw_off <= least { break }
    mix = best_after(tank, formula, wanted, least) else continue
    if best is some(other) and other.cost(wanted) <= mix.cost(wanted) { continue }
    best = mix
  }

  best
}

// Whether there's a mix that leaves its tank with what's wanted, or within a liter of full.
spec fn makes(found: Mix?, wanted: Liters) -> Bool {
  found is some(mix) and mix.after.liters >= min(wanted, mix.before.capacity - 1)
}

// Whether a mix is for this tank and formula, and adds something unless the mud is in range
// already.
spec fn is_mix_for(mix: Mix, tank: Tank, formula: Formula) -> Bool {
  mix.before == tank
    and mix.range == formula.range
    and if mix.charge.liters() > 0 {
      is_dosed(mix, formula)
    } else {
      is_usable(tank, formula.range)
    }
}

// Whether a mix has the full dose of each additive: for all that it ends with if it's made on plain
// fluid, and otherwise for what it adds.
pub spec fn is_dosed(mix: Mix, formula: Formula) -> Bool {
  milliliters = if mix.before.density <= formula.fluid_density {
    mix.after.liters.units + mix.after.in_hole.units
  } else {
    milliliters_of(mix.charge)
  }

  every additive in formula.additives { has_dose(mix.charge, additive, milliliters) }
}

spec fn has_dose(charge: Charge, additive: (Product, Dose), milliliters: Int) -> Bool {
  any sacks in charge.sacks {
    sacks.product == additive.0
      and sacks.count * sack_micrograms(sacks.product) >= additive.1.units * milliliters
  }
}

// The best mix that draws off at least this much.
fn best_after(tank: Tank, formula: Formula, wanted: Liters, least: Amount) -> Mix? {
  proved require least <= tank.liters
  spec is_left_alone = least == 0 and is_usable(tank, formula.range)
  spec is_mixable = tank.in_hole == 0 and can_be_mixed(formula, tank.capacity)
  claim if result is some(mix) { is_mix_for(mix, tank, formula) }
  claim if is_left_alone {
    result is some(mix) and mix.draw_off == 0 and (wanted > tank.liters or mix.charge.liters() == 0)
  }

  claim if least == 0 and is_mixable { result is not none }
  claim if tank.liters == 0 and is_mixable { makes(result, wanted) }

  var best: Mix? = none
  for step in 0..steps + 1 {
    invariant if best is some(mix) { is_mix_for(mix, tank, formula) }

    // The last step draws off everything, and mixes a fresh tankful.
    invariant if step > steps and least == 0 and is_mixable { best is not none }
    invariant if step > steps and tank.liters == 0 and is_mixable { makes(best, wanted) }
    invariant if step > 0 and is_left_alone {
      best is some(mix) and mix.draw_off == 0 and (wanted > tank.liters or mix.charge.liters() == 0)
    }

    added = (tank.capacity * step).div(steps, :down)
    draw_off = max(tank.liters + added - tank.capacity, least)
    mix = by_adding(tank, formula, draw_off, added) else continue
    if best is some(other) and other.cost(wanted) <= mix.cost(wanted) { continue }
    best = mix
  }

  best
}

fn Mix.cost(self, wanted: Liters) -> (Liters, Liters, Liters) {
  (@draw_off, max(wanted - @after.liters, 0), @charge.liters())
}

// Tries to reach the range by adding this much in all. The additives get their dose, and the
// rest is shared between the fluid and the weighting so as to come nearest the middle of the range.
fn by_adding(tank: Tank, formula: Formula, draw_off: Amount, added: Amount) -> Mix? {
  proved require draw_off <= tank.liters
  claim if result is some(mix) { is_mix_for(mix, tank, formula) }
  claim if draw_off == 0 and added == 0 and is_usable(tank, formula.range) {
    result is some(mix) and mix.draw_off == 0 and mix.charge.liters() == 0
  }

  spec is_fresh = draw_off == tank.liters
    and added == tank.capacity
    and tank.in_hole == 0
    and can_be_mixed(formula, tank.capacity)
  claim if is_fresh { makes(result, added) }

  // Plain fluid has no additives yet, but it's only dosed if something is mixed into it.
  kept = tank.held() - draw_off
  is_on_plain_fluid = added > 0 and tank.density <= formula.fluid_density
  var charge =
    try additives_for(formula, if is_on_plain_fluid { kept + added } else { added }, added)
  spec dosed = charge
  rest = added - charge.liters()

  unweighted =
    kept.units * tank.density.units + charge.micrograms() + rest.units * formula.fluid_density.units
  aim = (kept + added).units * (formula.range.low + formula.range.high).units / 2
  count = weighting_sacks(formula, aim - unweighted, rest)
  if count > 0 {
    charge.sacks.push(Sacks { product: formula.weighting, count })
  }

  // Nobody at a rig measures less than a liter.
  charge.fluid_liters = Liters((added - charge.liters()).to_int(:floor))
  spec short = added.units - milliliters_of(charge)
  spec (sack, fluid) = (sack_liters(formula.weighting).units, formula.fluid_density.units)
  spec gain = sack_micrograms(formula.weighting) - sack * fluid
  prove if is_fresh { kept == 0 and gain > 0 and aim >= unweighted }
  prove if is_fresh { aim - unweighted <= (rest.units / sack) * gain }
  prove if is_fresh { 2 * (unweighted + count * gain - aim).abs() <= gain }
  prove if is_fresh { 0 <= short < 1_000 }
  prove charge.fluid_liters.units == rest.units - count * sack - short
  prove micrograms_of(charge)
    == micrograms_of(dosed)
      + count * sack_micrograms(formula.weighting)
      + charge.fluid_liters.units * fluid
  prove if is_fresh {
    micrograms_of(charge) == unweighted + count * gain - short * fluid
  }

  prove if is_fresh { is_tankful(charge, tank.capacity, formula.range) } by {
    stays_in_range(
      added.units,
      short,
      unweighted + count * gain,
      gain,
      fluid,
      formula.range.low.units,
      formula.range.high.units,
    )
  }

  spec ends_with = milliliters_of(charge) + if is_on_plain_fluid { kept.units } else { 0 }
  prove if added > 0 {
    every additive in formula.additives { has_dose(dosed, additive, ends_with) }
  }

  prove if added > 0 {
    every additive in formula.additives { has_dose(charge, additive, ends_with) }
  }

  try_out(tank, formula.range, draw_off, charge)
}

// A tankful whose `mass` is within half a sack's `gain` of the range's middle is still in range
// when it's `short` of under a liter of fluid.
proof fn stays_in_range(
  full: Int,
  short: Int,
  mass: Int,
  gain: Int,
  fluid: Int,
  low: Int,
  high: Int,
) {
  require 0 <= short < 1_000, 0 < fluid, 0 < low, 0 < high
  require 2 * (mass - full * (low + high) / 2).abs() <= gain
  require gain + 2_000 * max(high, fluid) <= full * (high - low)
  claim (full - short) * low <= mass - short * fluid <= (full - short) * high
}

// The additives for this many liters of mud, unless they'd take up more than `room`.
fn additives_for(formula: Formula, liters: Amount, room: Amount) -> Charge? {
  claim (result is none) == (additive_milliliters(formula.additives, liters.units) > room.units)
  claim if result is some(charge) {
    charge.fluid_liters == 0
      and charge.fluid_density == formula.fluid_density
      and milliliters_of(charge) == additive_milliliters(formula.additives, liters.units)
      and micrograms_of(charge) == additive_micrograms(formula.additives, liters.units)
      and if liters == 0 {
        charge.sacks.is_empty()
      } else {
        every additive in formula.additives { has_dose(charge, additive, liters.units) }
      }
  }

  var charge = Charge { fluid_liters: 0, fluid_density: formula.fluid_density }
  var left: Liters = room
  for at, (product, dose) in formula.additives {
    invariant milliliters_of(charge) == additive_milliliters(formula.additives[..at], liters.units)
    invariant micrograms_of(charge) == additive_micrograms(formula.additives[..at], liters.units)
    invariant left.units == room.units - milliliters_of(charge) and left >= 0

    count = (dose.units * liters.units).ceil_div(sack_micrograms(product))
    left -= sack_liters(product) * count
    prove left.units == room.units - additive_milliliters(formula.additives[..at + 1], liters.units)
    proof additives_take_room(formula.additives, at + 1, liters.units)
    if left < 0 { return none }
    if count > 0 { charge.sacks.push(Sacks { product, count }) }
  }

  charge
}

// All of the additives take at least as much room as the first `count`.
proof fn additives_take_room(additives: [(Product, Dose)], count: Int, milliliters: Int) {
  require 0 <= count <= additives.size, milliliters >= 0
  claim additive_milliliters(additives[..count], milliliters)
    <= additive_milliliters(additives, milliliters)

  if count < additives.size {
    additives_take_room(additives[..additives.size - 1], count, milliliters)
  }
}

// How many sacks, each in place of its own volume of fluid, come nearest to adding `micrograms`.
fn weighting_sacks(formula: Formula, micrograms: Int, room: Liters) -> Int {
  spec sack = sack_liters(formula.weighting).units
  spec extra = sack_micrograms(formula.weighting) - sack * formula.fluid_density.units
  claim if room >= 0 { 0 <= result and result * sack <= room.units }
  claim if room >= 0 and extra > 0 and 0 <= micrograms <= (room.units / sack) * extra {
    2 * (result * extra - micrograms).abs() <= extra
  }

  each = sack_liters(formula.weighting).units
  gain = sack_micrograms(formula.weighting) - each * formula.fluid_density.units
  if gain <= 0 or micrograms <= 0 { return 0 }
  min((micrograms + gain / 2) / gain, room.units / each)
}
