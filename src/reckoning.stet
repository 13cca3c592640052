// What a well's entries say about its mud, worked out in the plainest way, one figure at a time.
// Only claims use it. Volumes are in milliliters, and a tank is given by its place in the program.
import ./events { CasingJob, Event, StoredMud }
import ./history { Entry }
import ./hole { Lining }
import ./ledger { Cause, active }
import ./program { Layer, Program }
import ./tank { sack_liters }
import ./units { Depth }

// The hole as it stands between two events: how deep it is, and which casings are set in it.
pub spec data Wellbore { program: Program, depth: Depth, linings: [Lining] }

// The mud that's expected to leave on cuttings between two depths.
pub spec fn on_cuttings(program: Program, from: Depth, to: Depth) -> Int {
  program.layers.sum(layer => hole.cuttings_loss_spec(program.sections, layer, from, to))
}

pub spec fn depth_after(depth: Depth, event: Event) -> Depth {
  match event {
    :depth(progress) => progress.depth_m
    :level(reading) => reading.depth_m else depth
    else => depth
  }
}

pub spec fn lining_for(program: Program, job: CasingJob) -> Lining? {
  Lining.of(try program.sections.first_where(section => section.name == job.section))
}

pub spec fn linings_after(program: Program, linings: [Lining], event: Event) -> [Lining] {
  :casing(job) = event else return linings
  lining = lining_for(program, job) else return linings
  linings + [lining]
}

// The mud that a casing leaves behind at a layer's depths.
pub spec fn trapped_by(bore: Wellbore, job: CasingJob, layer: Layer) -> Int {
  casing = lining_for(bore.program, job)?.casing else return 0
  cement_top = job.cement_top_m else casing.top_m
  hole.left_behind_spec(bore.program.sections, bore.linings, casing, cement_top, layer)
}

// The mud that no longer fits in the hole, and isn't left behind.
pub spec fn displaced_by(bore: Wellbore, event: Event) -> Int {
  :casing(job) = event else return 0
  relined = linings_after(bore.program, bore.linings, event)
  hole.volume_inside_spec(bore.program.sections, bore.linings, 0, bore.depth.units)
    - hole.volume_inside_spec(bore.program.sections, relined, 0, bore.depth.units)
    - bore.program.layers.sum(layer => trapped_by(bore, job, layer))
}

pub spec fn in_a_sack(program: Program, product: Str) -> Int {
  at = program.find_product(product) else return 0
  sack_liters(program.products[at]).units
}

pub spec fn added_by(program: Program, event: Event) -> Int {
  :add(addition) = event else return 0
  addition.fluid_liters.units
    + addition.sacks.sum(sacks => sacks.count * in_a_sack(program, sacks.product))
}

spec fn if_named(program: Program, name: Str, tank: Int, amount: Int) -> Int {
  if program.find_tank(name) is some(named) and named == tank { amount } else { 0 }
}

pub spec fn stored_in(program: Program, stored: [StoredMud], tank: Int) -> Int {
  stored.sum(each => if_named(program, each.tank, tank, each.liters.units))
}

// What a tank should gain from an event that begins with this hole, if nothing goes missing.
pub spec fn gain(bore: Wellbore, event: Event, tank: Int) -> Int {
  (program, depth) = (bore.program, bore.depth)
  match event {
    :delivery(_) => 0
    :add(addition) => if_named(program, addition.tank, tank, added_by(program, event))
    :transfer(moved) => if_named(program, moved.to, tank, moved.liters.units)
      - if_named(program, moved.from, tank, moved.liters.units)
    :loss(loss) => -if_named(program, loss.tank, tank, loss.liters.units)
    :downhole_loss(loss) => if tank == active { -loss.liters.units } else { 0 }
    :depth(_) | :level(_) => {
      if tank != active { return 0 }
      deeper = depth_after(depth, event)
      -hole.volume_spec(program.sections, depth, deeper) - on_cuttings(program, depth, deeper)
    }
    :casing(job) => if tank == active {
      displaced_by(bore, event)
        - job.dumped_liters.units
        - job.stored.sum(stored => stored.liters.units)
    } else {
      stored_in(program, job.stored, tank)
    }
  }
}

// A reading of the tank is the truth, whatever it was expected to have.
pub spec fn level_after(bore: Wellbore, level: Int, event: Event, tank: Int) -> Int {
  if event is :level(reading)
      and bore.program.find_tank(reading.tank) is some(read)
      and read == tank {
    return reading.liters.units
  }

  level + gain(bore, event, tank)
}

// The hole's depth after all of these entries.
pub spec fn depth(entries: [Entry]) -> Depth {
  last = entries.last() else return 0
  depth_after(depth(entries[..entries.size - 1]), last.event.value)
}

// The casings that all of these entries have set.
pub spec fn linings(program: Program, entries: [Entry]) -> [Lining] {
  last = entries.last() else return []
  linings_after(program, linings(program, entries[..entries.size - 1]), last.event.value)
}

pub spec fn wellbore(program: Program, entries: [Entry]) -> Wellbore {
  Wellbore { program, depth: depth(entries), linings: linings(program, entries) }
}

// What the hole holds after all of these entries.
pub spec fn in_hole(program: Program, entries: [Entry]) -> Int {
  hole.volume_inside_spec(program.sections, linings(program, entries), 0, depth(entries).units)
}

// A tank's level after all of these entries.
pub spec fn level(program: Program, entries: [Entry], tank: Int) -> Int {
  last = entries.last() else return 0
  earlier = entries[..entries.size - 1]
  booked = level(program, earlier, tank)
  level_after(wellbore(program, earlier), booked, last.event.value, tank)
}

// A line of an account. What's `unexplained_in` no layer is the surface's.
pub type Figure = added | displaced | lost(Cause) | unexplained_in(Size?) | missing_from(Size)

// The tank that an event reads. Any other event finds nothing missing, so it adds the same to each
// figure whichever tank stands in. Every well has an active tank, so its level can always be found.
pub spec fn tank_read_or_active(program: Program, event: Event) -> Size {
  :level(reading) = event else return active
  program.find_tank(reading.tank) else active
}

// What an event adds to a figure. `level` is that of the tank that it reads, just before it.
pub spec fn share(bore: Wellbore, level: Int, event: Event, figure: Figure) -> Int {
  tank = tank_read_or_active(bore.program, event)
  missing = if event is :level(reading) {
    level + gain(bore, event, tank) - reading.liters.units
  } else {
    0
  }

  bit = depth_after(bore.depth, event)
  is_in_rock = every lining in bore.linings { lining.bottom_m != bit }
  layer = if tank == active and is_in_rock { bore.program.layer_at(bit) } else { none }
  match figure {
    :added => added_by(bore.program, event)
    :displaced => displaced_by(bore, event)
    :lost(cause) => loss_share(bore, event, cause)
    :unexplained_in(place) => if place == layer { missing } else { 0 }
    :missing_from(place) => if place == tank { missing } else { 0 }
  }
}

// What an event adds to a named loss. That's one that a hand recorded, the cuttings' share of what
// was drilled, or the mud that a casing left behind.
pub spec fn loss_share(bore: Wellbore, event: Event, cause: Cause) -> Int {
  (program, depth) = (bore.program, bore.depth)
  match cause {
    :surface(kind) => match event {
      :loss(loss) if loss.cause == kind => loss.liters.units
      :casing(job) if kind == :dumped => job.dumped_liters.units
      else => 0
    }
    :downhole(at) => {
      :downhole_loss(loss) = event else return 0
      if program.layers.find_where(layer => layer.name == loss.layer) == at {
        loss.liters.units
      } else {
        0
      }
    }
    :cuttings(at) => {
      layer = program.layers.get(at) else return 0
      hole.cuttings_loss_spec(program.sections, layer, depth, depth_after(depth, event))
    }
    :behind_casing(at) => {
      :casing(job) = event else return 0
      layer = program.layers.get(at) else return 0
      trapped_by(bore, job, layer)
    }
  }
}

// A figure's total over all of these entries.
pub spec fn total(program: Program, entries: [Entry], figure: Figure) -> Int {
  last = entries.last() else return 0
  (earlier, event) = (entries[..entries.size - 1], last.event.value)
  booked = level(program, earlier, tank_read_or_active(program, event))
  total(program, earlier, figure) + share(wellbore(program, earlier), booked, event, figure)
}

// A figure's total for a period, given the entries from before it opens and before it closes.
pub spec fn between(program: Program, opening: [Entry], closing: [Entry], figure: Figure) -> Int {
  total(program, closing, figure) - total(program, opening, figure)
}
