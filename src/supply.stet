// The mud for one section: what's ready in the tanks, and the batches that make up the rest.
import ./ledger { active }
import ./mix { DensityRange, Formula, Mix, can_be_mixed, is_dosed, is_usable }
import ./tank { Tank }
import ./units { Liters }

// A mix that's made more than once starts from an empty tank each time.
pub data Batch { tank: Size, times: Int, mix: Mix }

// `ready` is the mud in the tanks that's in range and isn't part of a batch.
pub data Supply { ready: Liters, batches: List<Batch> }

pub type NoMix = for_active_tank | for_mixing_tank | too_small_to_repeat

pub spec fn total_spec(supply: Supply) -> Int {
  supply.ready.units + supply.batches.sum(batch => batch.mix.after.liters.units * batch.times)
}

pub fn Supply.total(self) -> Liters {
  claim result.units == total_spec(self)

  @ready + @batches.sum(batch => batch.mix.after.liters * batch.times)
}

// What the tanks can't supply as they are is made fresh, in the emptied mixing tank.
pub fn supply_for(tanks: [Tank], mixing_tank: Size, formula: Formula, wanted: Liters) -> Supply
    fails NoMix {
  proved require active < mixing_tank < tanks.size, tanks[mixing_tank].in_hole == 0
  claim if succeeds {
    total_spec(result) >= wanted.units and has_none_too_many(result, wanted.units)
  }

  claim if succeeds { follow_formula(result.batches, formula) }
  claim if succeeds {
    use_active_or_mixing_tank(result.batches, tanks, mixing_tank)
  }

  claim if succeeds { counts_mud_once(result, tanks, formula.range) }
  claim if succeeds { repeats_no_small_mix(result.batches) }
  claim if succeeds and needs_treating(tanks[active], formula.range) {
    treats_first(result, tanks[active])
  }

  claim if fails NoMix.for_active_tank { needs_treating(tanks[active], formula.range) }
  claim if fails NoMix(why) and why is not :for_active_tank {
    not can_be_mixed(formula, tanks[mixing_tank].capacity)
  }

  var supply = supply_in_tanks(tanks, mixing_tank, formula, wanted)
  spec in_tanks = supply

  rest = wanted - supply.total()
  if rest > 0 {
    empty = Tank.empty(tanks[mixing_tank].capacity)
    var each = mix_for_fewest_batches(empty, formula, rest)
    if supply.would_make_more_than_once(mixing_tank, each, rest) {
      each = at_least_a_quarter_tank(each, formula)
    }

    supply.add_batches(mixing_tank, each, rest)
  }

  prove uses_of(supply.batches, active) == uses_of(in_tanks.batches, active)
  prove uses_of(supply.batches, mixing_tank) == uses_of(in_tanks.batches, mixing_tank)
  prove use_active_or_mixing_tank(supply.batches, tanks, mixing_tank)

  proof ready_by_tank(tanks, tanks.size, mixing_tank, supply.batches, formula.range)
  supply
}

// What the tanks supply as they are now, with at most one mix each in the active and mixing tanks.
fn supply_in_tanks(tanks: [Tank], mixing_tank: Size, formula: Formula, wanted: Liters) -> Supply
    fails NoMix {
  proved require active < mixing_tank < tanks.size, tanks[mixing_tank].in_hole == 0
  spec range = formula.range
  claim if succeeds { follow_formula(result.batches, formula) }
  claim if succeeds {
    use_active_or_mixing_tank(result.batches, tanks, mixing_tank)
  }

  claim if succeeds { has_none_too_many(result, wanted.units) }
  claim if succeeds { repeats_no_small_mix(result.batches) }
  claim if succeeds {
    uses_of(result.batches, active) <= 1 and uses_of(result.batches, mixing_tank) <= 1
  }

  claim if succeeds {
    result.ready.units
      == ready_elsewhere(tanks, tanks.size, mixing_tank, range)
        + ready_in(tanks, active, result.batches, range)
        + ready_in(tanks, mixing_tank, result.batches, range)
  }

  claim if succeeds and needs_treating(tanks[active], range) { treats_first(result, tanks[active]) }
  claim if fails NoMix.for_active_tank { needs_treating(tanks[active], range) }
  claim if fails NoMix.for_mixing_tank { not can_be_mixed(formula, tanks[mixing_tank].capacity) }

  var supply = Supply { ready: ready_mud(tanks, mixing_tank, formula), batches: [] }
  if tanks[active].held() > 0 {
    treated = mix.propose(tanks[active], formula, 0) else fail NoMix.for_active_tank
    supply.add_batch_or_ready_mud(active, treated)
  }

  if supply.total() < wanted or is_ready(tanks[mixing_tank], formula) {
    topped_up = new_mud(tanks[mixing_tank], formula, wanted - supply.total())
    supply.add_batch_or_ready_mud(mixing_tank, topped_up)
  }

  supply
}

fn ready_mud(tanks: [Tank], mixing_tank: Size, formula: Formula) -> Liters {
  claim result.units == ready_elsewhere(tanks, tanks.size, mixing_tank, formula.range)

  var ready: Liters = 0
  for at, tank in tanks {
    if at != active and at != mixing_tank and is_ready(tank, formula) { ready += tank.liters }
  }

  ready
}

fn is_ready(tank: Tank, formula: Formula) -> Bool {
  tank.liters > 0 and formula.range.has(tank.density)
}

fn new_mud(tank: Tank, formula: Formula, wanted: Liters) -> Mix fails NoMix {
  claim if succeeds { result.before == tank and result.range == formula.range }

  mix.propose(tank, formula, wanted) else fail NoMix.for_mixing_tank
}

// The mix that yields `liters` in as few batches as will do, all alike.
fn mix_for_fewest_batches(empty: Tank, formula: Formula, liters: Liters) -> Mix fails NoMix {
  fewest = liters.units.ceil_div(new_mud(empty, formula, empty.capacity).after.liters.units)
  new_mud(empty, formula, liters.div(fewest, :up))
}

// Whether the crew would make this mix more than once, if it had to yield `liters` more.
fn Supply.would_make_more_than_once(self, tank: Size, proposed: Mix, liters: Liters) -> Bool {
  takes_several_batches = proposed.after.liters < liters
  takes_several_batches or @already_lists(tank, proposed)
}

fn Supply.already_lists(self, tank: Size, proposed: Mix) -> Bool {
  @batches.any(
    batch => batch.tank == tank
      and batch.mix.charge == proposed.charge
      and batch.mix.after == proposed.after
  )
}

// Returns this mix if it leaves its tank at least a quarter full, and otherwise the smallest that
// does. A smaller one may be in range only because its additives were rounded up to whole sacks.
fn at_least_a_quarter_tank(take fresh: Mix, formula: Formula) -> Mix fails NoMix {
  quarter = fresh.before.capacity.div(4, :up)
  if fresh.after.liters >= quarter { return fresh }
  larger = new_mud(fresh.before, formula, quarter)
  if larger.after.liters < quarter { fail NoMix.too_small_to_repeat }
  larger
}

// A mix that adds nothing is no work for the crew, so its tank's mud just counts as ready.
fn Supply.add_batch_or_ready_mud(edit self, tank: Size, take proposed: Mix) {
  if proposed.charge.liters() == 0 {
    @ready += proposed.after.liters
  } else {
    @batches.push(Batch { tank, times: 1, mix: proposed })
  }
}

// Makes a mix as many times as it takes to yield `liters`.
fn Supply.add_batches(edit self, tank: Size, take proposed: Mix, liters: Liters) {
  proved require liters > 0
  claim 0 <= total_spec(self) - total_spec(old self) - liters.units < proposed.after.liters.units

  times = liters.units.ceil_div(proposed.after.liters.units)
  @batches.push(Batch { tank, times, mix: proposed })
}

// Whether each batch has the formula's range and its doses.
spec fn follow_formula(batches: [Batch], formula: Formula) -> Bool {
  every batch in batches {
    batch.mix.range == formula.range and is_dosed(batch.mix, formula)
  }
}

// Whether each batch is made at least once, in one of those two tanks as it will then be.
spec fn use_active_or_mixing_tank(batches: [Batch], tanks: [Tank], mixing_tank: Int) -> Bool {
  every batch in batches {
    batch.times > 0
      and (batch.tank == active or batch.tank == mixing_tank)
      and starts_from(batch, tanks)
  }
}

// Whether a batch is for its tank as that is now, or once it has been emptied.
pub spec fn starts_from(batch: Batch, tanks: [Tank]) -> Bool {
  before = batch.mix.before
  tanks.get(batch.tank) is some(tank)
    and (before == tank and batch.times == 1
      or before.capacity == tank.capacity and before.liters == 0 and before.in_hole == 0)
}

pub spec fn needs_treating(tank: Tank, range: DensityRange) -> Bool {
  tank.liters.units + tank.in_hole.units > 0 and not is_usable(tank, range)
}

pub spec fn treats_first(supply: Supply, tank: Tank) -> Bool {
  supply.batches.first() is some(batch) and batch.tank == active and batch.mix.before == tank
}

// Whether the mud would fall short without the last batch of new mud.
pub spec fn has_none_too_many(supply: Supply, wanted: Int) -> Bool {
  last = supply.batches.last() else return true
  last.tank == active or total_spec(supply) - last.mix.after.liters.units < wanted
}

// Whether each mix that's made more than once, or is listed again, leaves its tank a quarter full.
pub spec fn repeats_no_small_mix(batches: [Batch]) -> Bool {
  every at, batch in batches {
    is_listed_above = any other in batches[..at] {
      other.tank == batch.tank
        and other.mix.charge == batch.mix.charge
        and other.mix.after == batch.mix.after
    }

    if batch.times > 1 or is_listed_above {
      4 * batch.mix.after.liters.units >= batch.mix.before.capacity.units
    }
  }
}

// Whether each tank's mud goes into at most one batch, and otherwise is ready just if it's in
// range.
pub spec fn counts_mud_once(supply: Supply, tanks: [Tank], range: DensityRange) -> Bool {
  supply.ready.units
      == range_list(0, tanks.size).sum(at => ready_in(tanks, at, supply.batches, range))
    and (every batch in supply.batches { batch.times > 0 })
    and every at in 0..tanks.size { uses_of(supply.batches, at) <= 1 }
}

// How many of the batches take in the mud that a tank has now.
spec fn uses_of(batches: [Batch], tank: Int) -> Int {
  batches.sum(batch => if batch.tank == tank and batch.mix.before.liters > 0 {
    batch.times
  } else {
    0
  })
}

spec fn ready_in(tanks: [Tank], at: Int, batches: [Batch], range: DensityRange) -> Int {
  if tanks.get(at) is some(tank) and is_usable(tank, range) and uses_of(batches, at) == 0 {
    tank.liters.units
  } else {
    0
  }
}

// The mud that's in range in the first `count` tanks, but for the active and mixing tanks.
spec fn ready_elsewhere(tanks: [Tank], count: Int, mixing_tank: Int, range: DensityRange) -> Int {
  range_list(0, count)
    .sum(at => if at == active or at == mixing_tank { 0 } else { ready_in(tanks, at, [], range) })
}

proof fn ready_by_tank(
  tanks: [Tank],
  count: Int,
  mixing_tank: Int,
  batches: [Batch],
  range: DensityRange,
) {
  require active < mixing_tank, count >= 0
  require every at in 0..count {
    at == active or at == mixing_tank or uses_of(batches, at) == 0
  }

  claim range_list(0, count).sum(at => ready_in(tanks, at, batches, range))
    == ready_elsewhere(tanks, count, mixing_tank, range)
      + (if active < count { ready_in(tanks, active, batches, range) } else { 0 })
      + (if mixing_tank < count { ready_in(tanks, mixing_tank, batches, range) } else { 0 })

  if count > 0 { ready_by_tank(tanks, count - 1, mixing_tank, batches, range) }
}
