// The account of one day, from midnight to midnight at the rig.
import json { Json }
import time { Date }
import ./barrels { is_close, is_nearest, nearest, round_to_total, rounded }
import ./history { Entry, History }
import ./hole
import ./ledger { Cause, Ledger }
import ./program { Program }
import ./reckoning { Figure, between }
import ./units { Density, Depth, Liters, Meters }

pub data LayerAccount {
  name: Text,
  drilled_m: Meters,
  cuttings_liters: Liters,
  downhole_liters: Liters,
  behind_casing_liters: Liters,
  unexplained_liters: Liters,
}

pub data SurfaceAccount {
  spilled_liters: Liters,
  dumped_liters: Liters,
  equipment_liters: Liters,
  unexplained_liters: Liters,
}

// A transfer that nobody recorded shows here, as a loss in one tank and a gain in another.
pub data TankAccount {
  name: Text,
  opening_liters: Liters,
  closing_liters: Liters,
  closing_density: Density,
  unexplained_liters: Liters,
}

// A day's totals, in liters or in whole barrels.
pub data Totals<T> {
  opening: T,
  added: T,
  closing: T,
  named_loss: T,
  unexplained: T,
  new_hole: T,
  displaced: T,
}

// The opening and closing liters are those of the tanks and the hole together. `layers` and
// `surface` divide up the losses, and `layers` has only those that were drilled or took mud.
// `displaced_liters` is what casing pushed out of the hole, before any was stored or dumped.
pub data Account {
  date: Date,
  opening_depth_m: Depth,
  closing_depth_m: Depth,
  opening_liters: Liters,
  added_liters: Liters,
  closing_liters: Liters,
  named_loss_liters: Liters,
  unexplained_liters: Liters,
  new_hole_liters: Liters,
  displaced_liters: Liters,
  barrels: Totals<Int>,
  layers: List<LayerAccount>,
  surface: SurfaceAccount,
  tanks: List<TankAccount>,
}

pub Account is Json

// The entries from before a day begins at the rig, or with `days` of 1, from before it ends.
spec fn entries_before(history: History, date: Date, days: Int) -> [Entry] {
  minutes = days * 24 * 60 - history.program.utc_offset_minutes
  history.entries.filter(
    entry => entry.at.micros() < date.start_of_day().micros() + minutes * 60_000_000
  )
}

// Whether the day opens and closes with the depths and the levels that the entries give.
spec fn has_levels(day: Account, program: Program, opening: [Entry], closing: [Entry]) -> Bool {
  day.opening_depth_m == reckoning.depth(opening)
    and day.closing_depth_m == reckoning.depth(closing)
    and day.tanks.size == 1 + program.reserve_tanks.size
    and every at, row in day.tanks {
      row.opening_liters.units == reckoning.level(program, opening, at)
        and row.closing_liters.units == reckoning.level(program, closing, at)
    }
}

// Whether the day's totals are its tanks and a full hole, and its new hole is what it drilled.
spec fn counts_the_hole(
  day: Account,
  program: Program,
  opening: [Entry],
  closing: [Entry],
) -> Bool {
  (from, to) = (day.opening_depth_m, day.closing_depth_m)
  day.opening_liters.units
      == day.tanks.sum(row => row.opening_liters.units) + reckoning.in_hole(program, opening)
    and day.closing_liters.units
      == day.tanks.sum(row => row.closing_liters.units) + reckoning.in_hole(program, closing)
    and day.new_hole_liters.units == hole.volume_spec(program.sections, from, to)
}

// Whether the additions, the displaced mud, and the rows for the surface and the tanks, are what
// the entries give.
spec fn has_figures(day: Account, program: Program, opening: [Entry], closing: [Entry]) -> Bool {
  surface = day.surface
  day.added_liters.units == between(program, opening, closing, :added)
    and day.displaced_liters.units == between(program, opening, closing, :displaced)
    and surface.spilled_liters.units
      == between(program, opening, closing, :lost(:surface(:spilled)))
    and surface.dumped_liters.units == between(program, opening, closing, :lost(:surface(:dumped)))
    and surface.equipment_liters.units
      == between(program, opening, closing, :lost(:surface(:equipment)))
    and surface.unexplained_liters.units
      == between(program, opening, closing, :unexplained_in(none))
    and every at, row in day.tanks {
      row.unexplained_liters.units == between(program, opening, closing, :missing_from(at))
    }
}

// Whether each layer's row has what the entries give for the layer of that name.
spec fn has_layers(day: Account, program: Program, opening: [Entry], closing: [Entry]) -> Bool {
  every row in day.layers {
    any at, layer in program.layers {
      row.name == layer.name
        and row.cuttings_liters.units == between(program, opening, closing, :lost(:cuttings(at)))
        and row.downhole_liters.units == between(program, opening, closing, :lost(:downhole(at)))
        and row.behind_casing_liters.units
          == between(program, opening, closing, :lost(:behind_casing(at)))
        and row.unexplained_liters.units == between(program, opening, closing, :unexplained_in(at))
    }
  }
}

spec fn named_in(row: LayerAccount) -> Int {
  row.cuttings_liters.units + row.downhole_liters.units + row.behind_casing_liters.units
}

// Whether the rows leave out none of the day's losses, and count none twice.
spec fn adds_up(day: Account) -> Bool {
  surface = day.surface
  in_layers = day.layers.sum(row => named_in(row))
  on_top =
    surface.spilled_liters.units + surface.dumped_liters.units + surface.equipment_liters.units
  day.named_loss_liters.units == in_layers + on_top
    and day.unexplained_liters.units
      == day.layers.sum(row => row.unexplained_liters.units) + surface.unexplained_liters.units
    and day.unexplained_liters.units == day.tanks.sum(row => row.unexplained_liters.units)
}

// Whether each figure in barrels is less than one from the day's liters, and those that never have
// to give way are the nearest.
spec fn has_barrels(day: Account) -> Bool {
  is_nearest(day.barrels.opening, day.opening_liters.units)
    and is_close(day.barrels.added, day.added_liters.units)
    and is_nearest(day.barrels.closing, day.closing_liters.units)
    and is_close(day.barrels.named_loss, day.named_loss_liters.units)
    and is_close(day.barrels.unexplained, day.unexplained_liters.units)
    and is_nearest(day.barrels.new_hole, day.new_hole_liters.units)
    and is_nearest(day.barrels.displaced, day.displaced_liters.units)
}

// Whether the other three are the nearest too, if those would balance.
spec fn gives_way_only_to_balance(day: Account) -> Bool {
  added = rounded(day.added_liters.units)
  named_loss = rounded(day.named_loss_liters.units)
  unexplained = rounded(day.unexplained_liters.units)
  day.barrels.opening + added != day.barrels.closing + named_loss + unexplained
    or (day.barrels.added == added
      and day.barrels.named_loss == named_loss
      and day.barrels.unexplained == unexplained)
}

pub proof fn opens_as_the_last_closed(history: History, date: Date, next: Date) {
  require date.plus_days(1) == next
  claim if account(history, date) returns last and account(history, next) returns day {
    day.opening_liters == last.closing_liters
      and day.barrels.opening == last.barrels.closing
      and day.opening_depth_m == last.closing_depth_m
      and day.tanks.map(row => row.opening_liters) == last.tanks.map(row => row.closing_liters)
  }

  prove entries_before(history, next, 0) == entries_before(history, date, 1)

  if account(history, date) returns last and account(history, next) returns day {
    prove every at, row in day.tanks { row.opening_liters == last.tanks[at].closing_liters }
  }
}

pub fn account(history: History, date: Date) -> Account {
  claim if succeeds {
    result.opening_liters + result.added_liters
      == result.closing_liters + result.named_loss_liters + result.unexplained_liters
  }

  claim if succeeds {
    result.barrels.opening + result.barrels.added
      == result.barrels.closing + result.barrels.named_loss + result.barrels.unexplained
  }

  claim if succeeds { adds_up(result) }
  claim if succeeds { has_barrels(result) and gives_way_only_to_balance(result) }

  spec opening = entries_before(history, date, 0)
  spec closing = entries_before(history, date, 1)
  claim if succeeds { has_levels(result, history.program, opening, closing) }
  claim if succeeds { has_figures(result, history.program, opening, closing) }
  claim if succeeds { has_layers(result, history.program, opening, closing) }
  claim if succeeds { counts_the_hole(result, history.program, opening, closing) }

  midnight = date.start_of_day() - 1m * history.program.utc_offset_minutes
  (start, end) = history.replay_period(midnight, midnight + 24h)
  liters = Totals<Liters> {
    opening: start.held(),
    added: end.added,
    closing: end.held(),
    named_loss: end.named_losses(),
    unexplained: end.unexplained(),
    new_hole: hole.volume(history.program.sections, start.depth, end.depth),
    displaced: end.displaced,
  }

  Account {
    date,
    opening_depth_m: start.depth,
    closing_depth_m: end.depth,
    opening_liters: liters.opening,
    added_liters: liters.added,
    closing_liters: liters.closing,
    named_loss_liters: liters.named_loss,
    unexplained_liters: liters.unexplained,
    new_hole_liters: liters.new_hole,
    displaced_liters: liters.displaced,
    barrels: in_barrels(liters),
    layers: by_layer(start, end),
    surface: at_surface(end),
    tanks: by_tank(start, end),
  }
}

// The nearest barrels needn't balance. The opening and the closing are shared with the days on
// either side, so it's the additions and the losses that give way.
fn in_barrels(liters: Totals<Liters>) -> Totals<Int> {
  proved require liters.opening + liters.added
    == liters.closing + liters.named_loss + liters.unexplained

  (opening, closing) = (nearest(liters.opening), nearest(liters.closing))
  changes =
    round_to_total([liters.added, -liters.named_loss, -liters.unexplained], closing - opening)
  Totals {
    opening,
    added: changes[0],
    closing,
    named_loss: -changes[1],
    unexplained: -changes[2],
    new_hole: nearest(liters.new_hole),
    displaced: nearest(liters.displaced),
  }
}

fn lost_to(ledger: Ledger, cause: Cause) -> Liters {
  claim result.units == ledger.total(:lost(cause))

  ledger.losses.filter(loss => loss.cause == cause).sum(loss => loss.liters)
}

fn unexplained_in(ledger: Ledger, layer: Size?) -> Liters {
  claim result.units == ledger.total(:unexplained_in(layer))

  ledger.differences.filter(each => each.layer == layer).sum(each => each.liters)
}

// These two add up what went to the top `count` layers.
spec fn lost_in_layers(ledger: Ledger, count: Int) -> Int {
  ledger.losses.sum(loss => if loss.cause.layer() is some(at) and at < count {
    loss.liters.units
  } else {
    0
  })
}

spec fn unexplained_in_layers(ledger: Ledger, count: Int) -> Int {
  ledger.differences.sum(each => if each.layer is some(at) and at < count {
    each.liters.units
  } else {
    0
  })
}

spec fn is_row_of(row: LayerAccount, ledger: Ledger, at: Size) -> Bool {
  ledger.program.layers.get(at) is some(layer)
    and row.name == layer.name
    and row.cuttings_liters.units == ledger.total(:lost(:cuttings(at)))
    and row.downhole_liters.units == ledger.total(:lost(:downhole(at)))
    and row.behind_casing_liters.units == ledger.total(:lost(:behind_casing(at)))
    and row.unexplained_liters.units == ledger.total(:unexplained_in(at))
}

fn by_layer(start: Ledger, end: Ledger) -> List<LayerAccount> {
  claim every row in result {
    any at in 0..end.program.layers.size { is_row_of(row, end, at) }
  }

  claim result.sum(row => named_in(row)) == lost_in_layers(end, end.program.layers.size)
  claim result.sum(row => row.unexplained_liters.units)
    == unexplained_in_layers(end, end.program.layers.size)

  var rows = List<LayerAccount>()
  for at, layer in end.program.layers {
    // Each row so far is that of a layer above this one.
    invariant every row in rows {
      any above in 0..at { is_row_of(row, end, above) }
    }

    invariant rows.sum(row => named_in(row)) == lost_in_layers(end, at)
    invariant rows.sum(row => row.unexplained_liters.units) == unexplained_in_layers(end, at)

    row = LayerAccount {
      name: layer.name,
      drilled_m: hole.meters_in_layer(layer, start.depth, end.depth),
      cuttings_liters: lost_to(end, :cuttings(at)),
      downhole_liters: lost_to(end, :downhole(at)),
      behind_casing_liters: lost_to(end, :behind_casing(at)),
      unexplained_liters: unexplained_in(end, at),
    }

    prove lost_in_layers(end, at + 1) == lost_in_layers(end, at) + named_in(row)
    prove unexplained_in_layers(end, at + 1)
      == unexplained_in_layers(end, at) + row.unexplained_liters.units

    // This is the layer that the new row stands for.
    prove is_row_of(row, end, at)
    took_mud = row.cuttings_liters != 0
      or row.downhole_liters != 0
      or row.behind_casing_liters != 0
      or row.unexplained_liters != 0
    if row.drilled_m > 0 or took_mud { rows.push(row) }
  }

  rows
}

fn at_surface(end: Ledger) -> SurfaceAccount {
  spec layers = end.program.layers.size
  claim result.spilled_liters.units + result.dumped_liters.units + result.equipment_liters.units
    == end.losses.sum(loss => loss.liters.units) - lost_in_layers(end, layers)
  claim result.unexplained_liters.units
    == end.differences.sum(each => each.liters.units) - unexplained_in_layers(end, layers)

  SurfaceAccount {
    spilled_liters: lost_to(end, :surface(:spilled)),
    dumped_liters: lost_to(end, :surface(:dumped)),
    equipment_liters: lost_to(end, :surface(:equipment)),
    unexplained_liters: unexplained_in(end, none),
  }
}

fn by_tank(start: Ledger, end: Ledger) -> List<TankAccount> {
  proved require start.program == end.program
  claim result.size == end.tanks.size
  claim every at, row in result {
    row.opening_liters == start.tanks[at].liters
      and row.closing_liters == end.tanks[at].liters
      and row.unexplained_liters.units == end.total(:missing_from(at))
  }

  claim result.sum(row => row.opening_liters.units) == start.tanks.sum(tank => tank.liters.units)
  claim result.sum(row => row.closing_liters.units) == end.tanks.sum(tank => tank.liters.units)
  claim result.sum(row => row.unexplained_liters.units)
    == end.differences.sum(each => each.liters.units)

  var rows = List<TankAccount>()
  for at, setup in end.program.tanks() {
    invariant rows.sum(row => row.unexplained_liters.units)
      == end.differences.sum(each => if each.tank < at { each.liters.units } else { 0 })

    rows.push(TankAccount {
      name: setup.name,
      opening_liters: start.tanks[at].liters,
      closing_liters: end.tanks[at].liters,
      closing_density: end.tanks[at].density,
      unexplained_liters: end.differences.filter(each => each.tank == at).sum(each => each.liters),
    })
  }

  rows
}
