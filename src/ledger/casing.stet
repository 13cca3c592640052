// Setting casing, and where the mud goes that no longer fits in the hole.
part of ledger

fn Ledger.set_casing(edit self, job: CasingJob) {
  claim @depth == old @depth
  claim if succeeds { keeps_the_mud(old self, self, job) }
  claim if succeeds { follows(old self, self, :casing(job)) }
  claim if succeeds { accounts_for(old self, self, :casing(job)) }

  lining = @lining_to_set(job)
  behind = @losses_behind(lining.casing, job.cement_top_m else lining.casing.top_m)
  linings = @linings + [lining]
  in_hole = hole.volume_inside(@program.sections, linings, 0, @depth)
  displaced = @tanks[active].in_hole - in_hole - behind.sum(loss => loss.liters)

  // The active tank only takes the balance, since just its final level has to fit.
  var tanks = @tanks_after_storing(job.stored)
  stored = job.stored.sum(each => each.liters)
  prove tanks.sum(tank => tank.in_hole.units) == @tanks.sum(tank => tank.in_hole.units)
  prove tanks.sum(tank => tank.liters + tank.in_hole)
    == @tanks.sum(tank => tank.liters + tank.in_hole) + stored
  prove displaced.units == reckoning.displaced_by(@wellbore(), :casing(job))
  tanks[active].shrink_hole(in_hole, balance: displaced - stored - job.dumped_liters)

  @tanks = tanks
  @linings = linings
  @displaced += displaced
  @losses.extend(behind)
  @losses.push(Loss { cause: :surface(:dumped), liters: job.dumped_liters })
  prove every cause: Cause {
    milliliters_lost(behind, cause)
        + (if cause == :surface(:dumped) { job.dumped_liters.units } else { 0 })
      == reckoning.loss_share((old self).wellbore(), :casing(job), cause)
  }

  prove every cause: Cause {
    milliliters_lost(@losses, cause)
      == milliliters_lost(old @losses, cause)
        + reckoning.loss_share((old self).wellbore(), :casing(job), cause)
  }
}

fn Ledger.lining_to_set(self, job: CasingJob) -> Lining {
  claim if succeeds {
    reckoning.lining_for(@program, job) == result and result.bottom_m == @depth
  }

  section = @program.sections.first_where(each => each.name == job.section)
    else fail Refusal.unknown_section
  lining = Lining.of(section) else fail Refusal.no_casing
  if @is_cased(section.name) { fail Refusal.already_cased }
  if @depth != section.bottom_m { fail Refusal.not_at_bottom(section.bottom_m) }
  if job.cement_top_m is some(top) and not (lining.casing.top_m <= top <= section.bottom_m) {
    fail Refusal.bad_cement_top
  }

  lining
}

// What a new casing leaves behind at each layer's depths.
fn Ledger.losses_behind(self, casing: Casing, cement_top: Depth) -> List<Loss> {
  claim every loss in result {
    loss.cause is :behind_casing(at) and at < @program.layers.size
  }

  claim result.sum(loss => loss.liters.units) == @program.layers.sum(
    layer => hole.left_behind_spec(@program.sections, @linings, casing, cement_top, layer)
  )
  claim every at: Size {
    milliliters_lost(result, :behind_casing(at))
      == if @program.layers.get(at) is some(layer) {
        hole.left_behind_spec(@program.sections, @linings, casing, cement_top, layer)
      } else {
        0
      }
  }

  var losses = List<Loss>()
  for at, layer in @program.layers {
    liters = hole.left_behind(@program.sections, @linings, casing, cement_top, layer)
    if liters != 0 { losses.push(Loss { cause: :behind_casing(at), liters }) }
  }

  losses
}

// The tanks once this mud from the hole has been poured in.
fn Ledger.tanks_after_storing(self, stored: [StoredMud]) -> List<Tank> {
  claim if succeeds { have_stored(result, self, stored) }

  if stored.any(each => (@program.find_tank(each.tank) else active) == active) {
    fail Refusal.not_a_reserve_tank
  }

  var tanks = copy @tanks
  for at, each in stored {
    invariant have_stored(tanks, self, stored[..at])

    charge = Charge { fluid_liters: each.liters, fluid_density: @tanks[active].density }
    tanks[@tank_named(each.tank)].pour(charge)
  }

  tanks
}
