// The mixes that take a well from where it is to the bottom of a section, and the sacks to order.
import ./hole
import ./ledger { Ledger, active }
import ./mix { Formula, Mix }
import ./program { Program, Section }
import ./tank { Tank }
import ./units { Depth, Liters }

// A mix that's made more than once starts from an empty tank each time.
pub data Batch { tank: Size, times: Int, mix: Mix }

pub data OrderLine { product: Text, needed: Int, in_stock: Int, to_order: Int }

// The mud that has to be there, and what for.
pub data Demand { new_hole_liters: Liters, cuttings_liters: Liters, spare_liters: Liters }

// `ready` is the mud in the tanks that's in range and isn't part of a batch.
pub data Supply { ready: Liters, batches: List<Batch> }

pub data Plan { demand: Demand, supply: Supply, order: List<OrderLine> }

pub type NoMix = for_active_tank | for_mixing_tank

pub fn Demand.total(self) -> Liters { @new_hole_liters + @cuttings_liters + @spare_liters }

spec fn milliliters(supply: Supply) -> Int {
  supply.ready.units + supply.batches.sum(batch => batch.mix.after.liters.units * batch.times)
}

pub fn Supply.total(self) -> Liters {
  claim result.units == milliliters(self)

  @ready + @batches.sum(batch => batch.mix.after.liters * batch.times)
}

// The first section that hasn't been begun, or else the last one, unless that's finished.
pub fn next_section(program: Program, depth: Depth) -> Section? {
  if depth >= program.total_depth() { return none }
  program.sections.first_where(section => section.top_m >= depth) else program.sections.last()
}

pub fn plan(now: Ledger, section: Section, mixing_tank: Size) -> Plan fails NoMix {
  require now.depth < section.bottom_m, active < mixing_tank < now.tanks.size

  claim if succeeds { milliliters(result.supply) >= result.demand.total().units }
  claim if succeeds {
    every batch in result.supply.batches {
      batch.mix.range.low == section.mud.min_density
        and batch.mix.range.high == section.mud.max_density
        and starts_from(batch, now.tanks)
    }
  }

  claim if succeeds { covers(result.order, now, result.supply.batches) }

  demand = demand_until(now, section)
  supply = supply_for(now.tanks, mixing_tank, Formula.of(now.program, section.mud), demand.total())
  Plan { demand, supply, order: order_for(now, supply.batches) }
}

fn demand_until(now: Ledger, section: Section) -> Demand {
  sections = now.program.sections[..]
  Demand {
    new_hole_liters: hole.volume(sections, now.depth, section.bottom_m),
    cuttings_liters: now.program.layers.sum(
      layer => hole.cuttings_loss(sections, layer, now.depth, section.bottom_m)
    ),
    spare_liters: section.spare_liters,
  }
}

// Whether a batch is for its tank as that is now, or once it has been emptied.
spec fn starts_from(batch: Batch, tanks: [Tank]) -> Bool {
  before = batch.mix.before
  tanks.get(batch.tank) is some(tank)
    and (before == tank and batch.times == 1
      or before.capacity == tank.capacity and before.liters == 0 and before.in_hole == 0)
}

fn supply_for(tanks: [Tank], mixing_tank: Size, formula: Formula, wanted: Liters) -> Supply
    fails NoMix {
  claim if succeeds { milliliters(result) >= wanted.units }
  claim if succeeds {
    every batch in result.batches {
      batch.mix.range == formula.range and starts_from(batch, tanks)
    }
  }

  var ready: Liters = 0
  for at, tank in tanks {
    if at != active and at != mixing_tank and is_ready(tank, formula) { ready += tank.liters }
  }

  var supply = Supply { ready, batches: [] }
  if tanks[active].held() > 0 {
    supply.add(active, mix.propose(tanks[active], formula, 0) else fail NoMix.for_active_tank)
  }

  if supply.total() < wanted or is_ready(tanks[mixing_tank], formula) {
    supply.add(mixing_tank, new_mud(tanks[mixing_tank], formula, wanted - supply.total()))
  }

  // The rest is made in as few batches as will do, all alike.
  rest = wanted - supply.total()
  if rest > 0 {
    empty = Tank.empty(tanks[mixing_tank].capacity)
    fewest = rest.units.ceil_div(new_mud(empty, formula, empty.capacity).after.liters.units)
    each = new_mud(empty, formula, rest.div(fewest, :up))
    supply.repeat(mixing_tank, each, rest)
  }

  supply
}

fn is_ready(tank: Tank, formula: Formula) -> Bool {
  tank.liters > 0 and formula.range.has(tank.density)
}

fn new_mud(tank: Tank, formula: Formula, wanted: Liters) -> Mix fails NoMix {
  claim if succeeds { result.before == tank and result.range == formula.range }

  mix.propose(tank, formula, wanted) else fail NoMix.for_mixing_tank
}

fn Supply.add(edit self, tank: Size, take proposed: Mix) {
  if proposed.charge.liters() == 0 {
    @ready += proposed.after.liters
  } else {
    @batches.push(Batch { tank, times: 1, mix: proposed })
  }
}

// Makes a mix as many times as it takes to yield `liters`.
fn Supply.repeat(edit self, tank: Size, take proposed: Mix, liters: Liters) {
  claim milliliters(self) >= milliliters(old self) + liters.units

  times = liters.units.ceil_div(proposed.after.liters.units)
  @batches.push(Batch { tank, times, mix: proposed })
}

fn sacks_used(batches: [Batch], product: Str) -> Int {
  batches.sum(batch => {
    batch.times * batch.mix.charge.sacks
      .filter(sacks => sacks.product.name == product)
      .sum(sacks => sacks.count)
  })
}

// Whether the order makes up each product's stock to what the batches use, and to no more.
spec fn covers(order: [OrderLine], now: Ledger, batches: [Batch]) -> Bool {
  order.size == now.program.products.size
    and order.size <= now.stock.size
    and every at, line in order {
      line.product == now.program.products[at].name
        and line.needed == sacks_used(batches, line.product)
        and line.to_order >= 0
        and now.stock[at] + line.to_order >= line.needed
        and (line.to_order == 0 or now.stock[at] + line.to_order == line.needed)
    }
}

fn order_for(now: Ledger, batches: [Batch]) -> List<OrderLine> {
  claim covers(result, now, batches)

  var order = List<OrderLine>()
  for at, product in now.program.products {
    (needed, in_stock) = (sacks_used(batches, product.name), now.stock[at])
    order.push(OrderLine {
      product: product.name,
      needed,
      in_stock,
      to_order: max(needed - in_stock, 0),
    })
  }

  order
}
