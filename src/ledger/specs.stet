// The terms that the ledger's claims are written in. None of them runs.
part of ledger

pub spec fn Cause.layer(self) -> Size? {
  match self {
    :surface(_) => none
    :cuttings(at) | :downhole(at) | :behind_casing(at) => at
  }
}

pub spec fn milliliters_lost(losses: [Loss], cause: Cause) -> Int {
  losses.sum(loss => if loss.cause == cause { loss.liters.units } else { 0 })
}

// What the current period's account has for a figure, in milliliters.
pub spec fn Ledger.total(self, figure: Figure) -> Int {
  match figure {
    :added => @added.units
    :displaced => @displaced.units
    :lost(cause) => milliliters_lost(@losses, cause)
    :unexplained_in(layer) =>
      @differences.sum(each => if each.layer == layer { each.liters.units } else { 0 })
    :missing_from(tank) =>
      @differences.sum(each => if each.tank == tank { each.liters.units } else { 0 })
  }
}

pub spec fn Ledger.wellbore(self) -> Wellbore {
  Wellbore { program: @program, depth: @depth, linings: @linings }
}

// Whether one ledger has the depth, the casings and the levels that an event gives the other.
spec fn follows(before: Ledger, after: Ledger, event: Event) -> Bool {
  after.program == before.program
    and after.depth == reckoning.depth_after(before.depth, event)
    and after.linings == reckoning.linings_after(before.program, before.linings, event)
    and after.tanks.size == before.tanks.size
    and every at, tank in before.tanks {
      after.tanks[at].liters.units
        == reckoning.level_after(before.wellbore(), tank.liters.units, event, at)
    }
}

// Whether each figure of the account has grown by just what the event gives it.
spec fn accounts_for(before: Ledger, after: Ledger, event: Event) -> Bool {
  level = before.tanks[reckoning.tank_read_or_active(before.program, event)].liters.units
  every figure: Figure {
    after.total(figure)
      == before.total(figure) + reckoning.share(before.wellbore(), level, event, figure)
  }
}

// Whether the only named loss between two ledgers is on cuttings, and all that's unexplained is the
// part of the tanks' fall that neither those nor the new hole account for.
spec fn spares_new_hole(before: Ledger, after: Ledger) -> Bool {
  new_hole = hole.volume_spec(before.program.sections, before.depth, after.depth)
  cuttings = on_cuttings(before.program, before.depth, after.depth)
  fall = before.tanks.sum(tank => tank.liters.units) - after.tanks.sum(tank => tank.liters.units)
  named = after.losses.sum(loss => loss.liters.units) - before.losses.sum(loss => loss.liters.units)
  unexplained = after.differences.sum(each => each.liters.units)
    - before.differences.sum(each => each.liters.units)
  named == cuttings and unexplained == fall - new_hole - cuttings
}

// Whether a reserve tank that rose by over a twentieth between two ledgers weighs what it did plus
// that much water, to the nearest gram per cubic meter, and every other tank kept its density.
spec fn takes_large_gains_for_water(before: Ledger, after: Ledger) -> Bool {
  after.tanks.size == before.tanks.size and every at, tank in before.tanks {
    (liters, density) = (after.tanks[at].liters.units, after.tanks[at].density.units)
    gain = liters - tank.liters.units
    if at != active and 20 * gain > tank.capacity.units {
      2 * (density * liters - tank.liters.units * tank.density.units - gain * 1_000_000).abs()
        <= liters
    } else {
      density == tank.density.units
    }
  }
}

// Whether all that left the hole between two ledgers is in the tanks, or is a named loss for having
// been dumped or left behind.
spec fn keeps_the_mud(before: Ledger, after: Ledger, job: CasingJob) -> Bool {
  left_hole = before.tanks[active].in_hole.units - after.tanks[active].in_hole.units
  rise = after.tanks.sum(tank => tank.liters.units) - before.tanks.sum(tank => tank.liters.units)
  named = after.losses.sum(loss => loss.liters.units) - before.losses.sum(loss => loss.liters.units)
  behind = before.program.layers.sum(layer => reckoning.trapped_by(before.wellbore(), job, layer))
  left_hole == rise + named
    and named == job.dumped_liters.units + behind
    and after.added == before.added
    and after.tanks[active].density == before.tanks[active].density
}

// Whether these are the ledger's tanks, with this mud added to its reserve tanks.
spec fn have_stored(tanks: [Tank], before: Ledger, stored: [StoredMud]) -> Bool {
  tanks.size == before.tanks.size
    and tanks[active] == before.tanks[active]
    and tanks.sum(tank => tank.liters.units)
      == before.tanks.sum(tank => tank.liters.units) + stored.sum(each => each.liters.units)
    and every at in 1..tanks.size {
      tanks[at].capacity == before.tanks[at].capacity
        and tanks[at].in_hole == 0
        and tanks[at].liters.units
          == before.tanks[at].liters.units + reckoning.stored_in(before.program, stored, at)
    }
}
