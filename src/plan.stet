// The mixes that take a well to the bottom of a section, and the sacks to order.
part proofs/plan

import ./hole
import ./ledger { Ledger, active }
import ./mix { DensityRange, Formula, Mix, can_be_mixed, is_dosed, is_usable }
import ./program { Program, Section }
import ./reckoning
import ./start { Start, is_start_of, unfinished_above }
import ./tank { Tank }
import ./units { Depth, Liters }

// A mix that's made more than once starts from an empty tank each time.
pub data Batch { tank: Size, times: Int, mix: Mix }

// `needed_before` is for the unfinished sections above.
pub data OrderLine { product: Text, needed_before: Int, needed: Int, in_stock: Int, to_order: Int }

// The mud that has to be there, and what for.
pub data Demand { new_hole_liters: Liters, cuttings_liters: Liters, spare_liters: Liters }

// `ready` is the mud in the tanks that's in range and isn't part of a batch.
pub data Supply { ready: Liters, batches: List<Batch> }

// The mud for one section, from its `start` to its bottom.
pub data Stage { start: Start, demand: Demand, supply: Supply }

// `earlier` has a stage for each unfinished section above.
pub data Plan { earlier: List<Stage>, stage: Stage, order: List<OrderLine> }

pub type NoMix = for_active_tank | for_mixing_tank | too_small_to_repeat

// The first section that has no mix, of those that a plan has to cover.
pub data NoPlan { section: Text, why: NoMix }

pub fn Demand.total(self) -> Liters { @new_hole_liters + @cuttings_liters + @spare_liters }

spec fn milliliters(supply: Supply) -> Int {
  supply.ready.units + supply.batches.sum(batch => batch.mix.after.liters.units * batch.times)
}

pub fn Supply.total(self) -> Liters {
  claim result.units == milliliters(self)

  @ready + @batches.sum(batch => batch.mix.after.liters * batch.times)
}

// The first section that hasn't been begun, or else the last one, unless that's finished.
pub fn next_section(program: Program, depth: Depth) -> Section? {
  if depth >= program.total_depth() { return none }
  program.sections.first_where(section => section.top_m >= depth) else program.sections.last()
}

pub fn plan(now: Ledger, section: Section, mixing_tank: Size) -> Plan fails NoPlan {
  require now.depth < section.bottom_m, active < mixing_tank < now.tanks.size
  claim if succeeds {
    is_start_of(result.stage.start, now, section, taken_by(result.earlier, mixing_tank))
  }

  claim if succeeds {
    covers(result.order, now, result.earlier, result.stage.supply.batches)
  }

  claim if succeeds { are_in_range(result.stage.supply.batches, section) }
  claim if succeeds { repeats_no_small_mix(result.stage.supply.batches) }

  // No unfinished section above is left out, and each has the stage that follows those before it.
  spec above = now.program.sections.filter(each => now.depth < each.bottom_m <= section.top_m)
  claim if succeeds {
    result.stage == stage_after(result.earlier, now, section, mixing_tank)
  }

  claim if succeeds { result.earlier.size == above.size }
  claim if succeeds {
    every at, each in above {
      stage_after(result.earlier[..at], now, each, mixing_tank) returns own
        and result.earlier[at] == own
    }
  }

  // Mud that a section above will mix into its own isn't counted on again.
  claim if succeeds {
    every stage in result.earlier {
      every batch in stage.supply.batches {
        if batch.tank == mixing_tank { result.stage.start.tanks[mixing_tank].liters == 0 }
      }
    }
  }

  // It's only refused for cause, in this section or one of those.
  claim if fails NoPlan(refusal) {
    is_refused(refusal, now, section, mixing_tank)
      or any each in unfinished_above(now, section) { is_refused(refusal, now, each, mixing_tank) }
  }

  var earlier = List<Stage>()
  for each in unfinished_above(now, section) {
    earlier.push(stage_after(earlier, now, each, mixing_tank))
  }

  stage = stage_after(earlier, now, section, mixing_tank)
  Plan { earlier, stage, order: order_for(now, earlier, stage.supply.batches) }
}

spec fn are_in_range(batches: [Batch], section: Section) -> Bool {
  every batch in batches {
    section.mud.min_density <= batch.mix.after.density <= section.mud.max_density
  }
}

// Whether each mix that's made more than once, or is listed again, leaves its tank a quarter full.
spec fn repeats_no_small_mix(batches: [Batch]) -> Bool {
  every at, batch in batches {
    is_listed_above = any other in batches[..at] {
      other.tank == batch.tank
        and other.mix.charge == batch.mix.charge
        and other.mix.after == batch.mix.after
    }

    if batch.times > 1 or is_listed_above {
      4 * batch.mix.after.liters.units >= batch.mix.before.capacity.units
    }
  }
}

// What's `taken` makes no difference here, since it changes no capacity and never the active tank.
spec fn is_refused(refusal: NoPlan, now: Ledger, section: Section, mixing_tank: Int) -> Bool {
  any taken: Size? {
    Start.of(now, section, taken) returns _
      and has_cause(refusal, Start.of(now, section, taken), now.program, section, mixing_tank)
  }
}

// Whether a refusal names this section, whose active tank is out of range or whose fresh mud can't
// plainly be mixed.
spec fn has_cause(
  refusal: NoPlan,
  start: Start,
  program: Program,
  section: Section,
  mixing_tank: Int,
) -> Bool {
  range = DensityRange { low: section.mud.min_density, high: section.mud.max_density }
  refusal.section == section.name and match refusal.why {
    :for_active_tank => start.tanks.get(active) is some(tank) and needs_treating(tank, range)
    :for_mixing_tank | :too_small_to_repeat => start.tanks.get(mixing_tank) is some(tank)
      and not can_be_mixed(Formula.of(program, section.mud), tank.capacity)
  }
}

// A mix takes in whatever its tank holds, so that mud is gone for the sections below.
fn taken_by(earlier: [Stage], mixing_tank: Size) -> Size? {
  has_mix = earlier.any(stage => stage.supply.batches.any(batch => batch.tank == mixing_tank))
  if has_mix { mixing_tank } else { none }
}

fn stage_after(earlier: [Stage], now: Ledger, section: Section, mixing_tank: Size) -> Stage
    fails NoPlan {
  proved require now.depth < section.bottom_m, active < mixing_tank < now.tanks.size
  claim if fails NoPlan(refusal) { is_refused(refusal, now, section, mixing_tank) }
  claim if succeeds { are_in_range(result.supply.batches, section) }
  claim if succeeds { repeats_no_small_mix(result.supply.batches) }

  start = Start.of(now, section, taken_by(earlier, mixing_tank))
  stage_from(start, now.program, section, mixing_tank) catch why {
    fail NoPlan { section: section.name, why }
  }
}

fn stage_from(start: Start, program: Program, section: Section, mixing_tank: Size) -> Stage
    fails NoMix {
  proved require active < mixing_tank < start.tanks.size, start.tanks[mixing_tank].in_hole == 0

  // A section's mud is only for its own stretch of hole.
  proved require section.top_m <= start.depth < section.bottom_m

  spec range = DensityRange { low: section.mud.min_density, high: section.mud.max_density }
  claim if succeeds { result.start == start }
  claim if succeeds { is_demand_of(result.demand, program, start.depth, section) }
  claim if succeeds { counts_mud_once(result.supply, start.tanks, range) }
  claim if succeeds { repeats_no_small_mix(result.supply.batches) }

  // Mud that's out of range is never left to circulate, and mud that's in range is never refused.
  claim if succeeds and needs_treating(start.tanks[active], range) {
    treats_first(result.supply, start.tanks[active])
  }

  claim if fails NoMix.for_active_tank { needs_treating(start.tanks[active], range) }

  // Nor is new mud refused, if a fresh tankful of it can be mixed.
  claim if fails NoMix(why) and why is not :for_active_tank {
    not can_be_mixed(Formula.of(program, section.mud), start.tanks[mixing_tank].capacity)
  }

  claim if succeeds { milliliters(result.supply) >= result.demand.total().units }
  claim if succeeds {
    has_none_too_many(result.supply, result.demand.total().units)
  }

  claim if succeeds {
    every batch in result.supply.batches {
      batch.mix.range.low == section.mud.min_density
        and batch.mix.range.high == section.mud.max_density
        and starts_from(batch, start.tanks)
    }
  }

  claim if succeeds {
    every batch in result.supply.batches { is_dosed(batch.mix, Formula.of(program, section.mud)) }
  }

  demand = demand_from(program, start.depth, section)
  supply = supply_for(start.tanks, mixing_tank, Formula.of(program, section.mud), demand.total())
  Stage { start, demand, supply }
}

// Whether that's what the ledger will book for drilling to the section's bottom, and the spare mud.
spec fn is_demand_of(demand: Demand, program: Program, from: Depth, section: Section) -> Bool {
  demand.new_hole_liters.units == hole.milliliters(program.sections, from, section.bottom_m)
    and demand.cuttings_liters.units == reckoning.on_cuttings(program, from, section.bottom_m)
    and demand.spare_liters == section.spare_liters
}

fn demand_from(program: Program, from: Depth, section: Section) -> Demand {
  claim is_demand_of(result, program, from, section)

  sections = program.sections[..]
  Demand {
    new_hole_liters: hole.volume(sections, from, section.bottom_m),
    cuttings_liters: program.layers.sum(
      layer => hole.cuttings_loss(sections, layer, from, section.bottom_m)
    ),
    spare_liters: section.spare_liters,
  }
}

// Whether a batch is for its tank as that is now, or once it has been emptied.
spec fn starts_from(batch: Batch, tanks: [Tank]) -> Bool {
  before = batch.mix.before
  tanks.get(batch.tank) is some(tank)
    and (before == tank and batch.times == 1
      or before.capacity == tank.capacity and before.liters == 0 and before.in_hole == 0)
}

spec fn needs_treating(tank: Tank, range: DensityRange) -> Bool {
  tank.liters.units + tank.in_hole.units > 0 and not is_usable(tank, range)
}

// How many of the batches take in the mud that a tank has now.
spec fn uses_of(batches: [Batch], tank: Int) -> Int {
  batches.sum(batch => if batch.tank == tank and batch.mix.before.liters > 0 {
    batch.times
  } else {
    0
  })
}

spec fn ready_in(tanks: [Tank], at: Int, batches: [Batch], range: DensityRange) -> Int {
  if tanks.get(at) is some(tank) and is_usable(tank, range) and uses_of(batches, at) == 0 {
    tank.liters.units
  } else {
    0
  }
}

// Whether each tank's mud goes into at most one batch, and otherwise is ready just if it's in
// range.
spec fn counts_mud_once(supply: Supply, tanks: [Tank], range: DensityRange) -> Bool {
  supply.ready.units
      == range_list(0, tanks.size).sum(at => ready_in(tanks, at, supply.batches, range))
    and (every batch in supply.batches { batch.times > 0 })
    and every at in 0..tanks.size { uses_of(supply.batches, at) <= 1 }
}

// The mud that's in range in the first `count` tanks, but for the active and mixing tanks.
spec fn ready_elsewhere(tanks: [Tank], count: Int, mixing_tank: Int, range: DensityRange) -> Int {
  range_list(0, count)
    .sum(at => if at == active or at == mixing_tank { 0 } else { ready_in(tanks, at, [], range) })
}

proof fn ready_by_tank(
  tanks: [Tank],
  count: Int,
  mixing_tank: Int,
  batches: [Batch],
  range: DensityRange,
) {
  require active < mixing_tank, count >= 0
  require every at in 0..count {
    at == active or at == mixing_tank or uses_of(batches, at) == 0
  }

  claim range_list(0, count).sum(at => ready_in(tanks, at, batches, range))
    == ready_elsewhere(tanks, count, mixing_tank, range)
      + (if active < count { ready_in(tanks, active, batches, range) } else { 0 })
      + (if mixing_tank < count { ready_in(tanks, mixing_tank, batches, range) } else { 0 })

  if count > 0 { ready_by_tank(tanks, count - 1, mixing_tank, batches, range) }
}

// Whether each batch follows the formula, and is for the active tank or the mixing tank as it will
// be.
spec fn are_for(batches: [Batch], tanks: [Tank], mixing_tank: Int, formula: Formula) -> Bool {
  every batch in batches {
    batch.mix.range == formula.range
      and is_dosed(batch.mix, formula)
      and batch.times > 0
      and (batch.tank == active or batch.tank == mixing_tank)
      and starts_from(batch, tanks)
  }
}

spec fn treats_first(supply: Supply, tank: Tank) -> Bool {
  supply.batches.first() is some(batch) and batch.tank == active and batch.mix.before == tank
}

// Whether the mud would fall short without the last batch of new mud.
spec fn has_none_too_many(supply: Supply, wanted: Int) -> Bool {
  last = supply.batches.last() else return true
  last.tank == active or milliliters(supply) - last.mix.after.liters.units < wanted
}

fn supply_for(tanks: [Tank], mixing_tank: Size, formula: Formula, wanted: Liters) -> Supply
    fails NoMix {
  proved require active < mixing_tank < tanks.size, tanks[mixing_tank].in_hole == 0
  claim if succeeds {
    milliliters(result) >= wanted.units and has_none_too_many(result, wanted.units)
  }

  claim if succeeds { are_for(result.batches, tanks, mixing_tank, formula) }
  claim if succeeds { counts_mud_once(result, tanks, formula.range) }
  claim if succeeds { repeats_no_small_mix(result.batches) }
  claim if succeeds and needs_treating(tanks[active], formula.range) {
    treats_first(result, tanks[active])
  }

  claim if fails NoMix.for_active_tank { needs_treating(tanks[active], formula.range) }
  claim if fails NoMix(why) and why is not :for_active_tank {
    not can_be_mixed(formula, tanks[mixing_tank].capacity)
  }

  var supply = supply_in_tanks(tanks, mixing_tank, formula, wanted)
  spec in_tanks = supply

  // The rest is made in as few batches as will do, all alike.
  rest = wanted - supply.total()
  if rest > 0 {
    empty = Tank.empty(tanks[mixing_tank].capacity)
    fewest = rest.units.ceil_div(new_mud(empty, formula, empty.capacity).after.liters.units)
    var each = new_mud(empty, formula, rest.div(fewest, :up))
    if each.after.liters < rest or supply.has(mixing_tank, each) {
      each = fit_to_repeat(each, formula)
    }

    supply.repeat(mixing_tank, each, rest)
  }

  prove uses_of(supply.batches, active) == uses_of(in_tanks.batches, active)
  prove uses_of(supply.batches, mixing_tank) == uses_of(in_tanks.batches, mixing_tank)
  prove are_for(supply.batches, tanks, mixing_tank, formula)

  proof ready_by_tank(tanks, tanks.size, mixing_tank, supply.batches, formula.range)
  supply
}

// What the tanks supply as they are now, with at most one mix each in the active and mixing tanks.
fn supply_in_tanks(tanks: [Tank], mixing_tank: Size, formula: Formula, wanted: Liters) -> Supply
    fails NoMix {
  proved require active < mixing_tank < tanks.size, tanks[mixing_tank].in_hole == 0
  spec range = formula.range
  claim if succeeds { are_for(result.batches, tanks, mixing_tank, formula) }
  claim if succeeds { has_none_too_many(result, wanted.units) }
  claim if succeeds { repeats_no_small_mix(result.batches) }
  claim if succeeds {
    uses_of(result.batches, active) <= 1 and uses_of(result.batches, mixing_tank) <= 1
  }

  claim if succeeds {
    result.ready.units
      == ready_elsewhere(tanks, tanks.size, mixing_tank, range)
        + ready_in(tanks, active, result.batches, range)
        + ready_in(tanks, mixing_tank, result.batches, range)
  }

  claim if succeeds and needs_treating(tanks[active], range) { treats_first(result, tanks[active]) }
  claim if fails NoMix.for_active_tank { needs_treating(tanks[active], range) }
  claim if fails NoMix.for_mixing_tank { not can_be_mixed(formula, tanks[mixing_tank].capacity) }

  var supply = Supply { ready: ready_mud(tanks, mixing_tank, formula), batches: [] }
  if tanks[active].held() > 0 {
    supply.add(active, mix.propose(tanks[active], formula, 0) else fail NoMix.for_active_tank)
  }

  if supply.total() < wanted or is_ready(tanks[mixing_tank], formula) {
    supply.add(mixing_tank, new_mud(tanks[mixing_tank], formula, wanted - supply.total()))
  }

  supply
}

fn ready_mud(tanks: [Tank], mixing_tank: Size, formula: Formula) -> Liters {
  claim result.units == ready_elsewhere(tanks, tanks.size, mixing_tank, formula.range)

  var ready: Liters = 0
  for at, tank in tanks {
    if at != active and at != mixing_tank and is_ready(tank, formula) { ready += tank.liters }
  }

  ready
}

fn is_ready(tank: Tank, formula: Formula) -> Bool {
  tank.liters > 0 and formula.range.has(tank.density)
}

fn new_mud(tank: Tank, formula: Formula, wanted: Liters) -> Mix fails NoMix {
  claim if succeeds { result.before == tank and result.range == formula.range }

  mix.propose(tank, formula, wanted) else fail NoMix.for_mixing_tank
}

// Returns a mix that leaves the tank at least a quarter full. A smaller one may be in range only
// because its additives were rounded up to whole sacks.
fn fit_to_repeat(take fresh: Mix, formula: Formula) -> Mix fails NoMix {
  quarter = fresh.before.capacity.div(4, :up)
  if fresh.after.liters >= quarter { return fresh }
  larger = new_mud(fresh.before, formula, quarter)
  if larger.after.liters < quarter { fail NoMix.too_small_to_repeat }
  larger
}

fn Supply.has(self, tank: Size, proposed: Mix) -> Bool {
  @batches.any(
    batch => batch.tank == tank
      and batch.mix.charge == proposed.charge
      and batch.mix.after == proposed.after
  )
}

fn Supply.add(edit self, tank: Size, take proposed: Mix) {
  if proposed.charge.liters() == 0 {
    @ready += proposed.after.liters
  } else {
    @batches.push(Batch { tank, times: 1, mix: proposed })
  }
}

// Makes a mix as many times as it takes to yield `liters`.
fn Supply.repeat(edit self, tank: Size, take proposed: Mix, liters: Liters) {
  proved require liters > 0
  claim 0 <= milliliters(self) - milliliters(old self) - liters.units < proposed.after.liters.units

  times = liters.units.ceil_div(proposed.after.liters.units)
  @batches.push(Batch { tank, times, mix: proposed })
}

fn sacks_used(batches: [Batch], product: Str) -> Int {
  claim result == sacks_in(batches, product)

  batches.sum(batch => {
    batch.times * batch.mix.charge.sacks
      .filter(sacks => sacks.product.name == product)
      .sum(sacks => sacks.count)
  })
}

spec fn sacks_in(batches: [Batch], product: Str) -> Int {
  batches.sum(
    batch => batch.times * batch.mix.charge.sacks.sum(sacks => if sacks.product.name == product {
      sacks.count
    } else {
      0
    })
  )
}

// Whether the order makes up each product's stock to what the earlier stages and these batches use,
// and to no more.
spec fn covers(order: [OrderLine], now: Ledger, earlier: [Stage], batches: [Batch]) -> Bool {
  order.size == now.program.products.size
    and order.size <= now.stock.size
    and every at, line in order {
      line.product == now.program.products[at].name
        and line.in_stock == now.stock[at]
        and line.needed_before == earlier.sum(stage => sacks_in(stage.supply.batches, line.product))
        and line.needed == sacks_in(batches, line.product)
        and line.to_order >= 0
        and now.stock[at] + line.to_order >= line.needed_before + line.needed
        and (line.to_order == 0
          or now.stock[at] + line.to_order == line.needed_before + line.needed)
    }
}

fn order_for(now: Ledger, earlier: [Stage], batches: [Batch]) -> List<OrderLine> {
  claim covers(result, now, earlier, batches)

  var order = List<OrderLine>()
  for at, product in now.program.products {
    needed_before = earlier.sum(stage => sacks_used(stage.supply.batches, product.name))
    (needed, in_stock) = (sacks_used(batches, product.name), now.stock[at])
    order.push(OrderLine {
      product: product.name,
      needed_before,
      needed,
      in_stock,
      to_order: max(needed_before + needed - in_stock, 0),
    })
  }

  order
}
