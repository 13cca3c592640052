// The stages that take a well to the bottom of a section: one for it, and one for each unfinished
// section above. src/supply.stet finds each stage's mud, and src/order.stet adds up their sacks.
part proofs/plan

import ./hole
import ./ledger { Ledger, active }
import ./mix { DensityRange, Formula, can_be_mixed, is_dosed }
import ./order { OrderLine, covers, order_for }
import ./program { Program, Section }
import ./reckoning
import ./start { Start, is_start_of, unfinished_above }
import ./supply {
  Batch, NoMix, Supply, counts_mud_once, has_none_too_many, needs_treating, repeats_no_small_mix,
  starts_from, supply_for, total_spec, treats_first,
}
import ./units { Depth, Liters }

// The mud that has to be there, and what for.
pub data Demand { new_hole_liters: Liters, cuttings_liters: Liters, spare_liters: Liters }

// The mud for one section, from its `start` to its bottom.
pub data Stage { start: Start, demand: Demand, supply: Supply }

// `earlier` has a stage for each unfinished section above.
pub data Plan { earlier: List<Stage>, stage: Stage, order: List<OrderLine> }

// The first section that has no mix, of those that a plan has to cover.
pub data NoPlan { section: Text, why: NoMix }

pub fn Demand.total(self) -> Liters { @new_hole_liters + @cuttings_liters + @spare_liters }

// The first section that hasn't been begun, or else the last one, unless that's finished.
pub fn next_section(program: Program, depth: Depth) -> Section? {
  if depth >= program.total_depth() { return none }
  program.sections.first_where(section => section.top_m >= depth) else program.sections.last()
}

pub fn plan(now: Ledger, section: Section, mixing_tank: Size) -> Plan fails NoPlan {
  require now.depth < section.bottom_m, active < mixing_tank < now.tanks.size
  claim if succeeds {
    is_start_of(result.stage.start, now, section, taken_by(result.earlier, mixing_tank))
  }

  claim if succeeds {
    covers(result.order, now, result.earlier, result.stage.supply.batches)
  }

  claim if succeeds { are_in_range(result.stage.supply.batches, section) }
  claim if succeeds { repeats_no_small_mix(result.stage.supply.batches) }

  // No unfinished section above is left out, and each has the stage that follows those before it.
  spec above = now.program.sections.filter(each => now.depth < each.bottom_m <= section.top_m)
  claim if succeeds {
    result.stage == stage_after(result.earlier, now, section, mixing_tank)
  }

  claim if succeeds { result.earlier.size == above.size }
  claim if succeeds {
    every at, each in above {
      stage_after(result.earlier[..at], now, each, mixing_tank) returns own
        and result.earlier[at] == own
    }
  }

  // Mud that a section above will mix into its own isn't counted on again.
  claim if succeeds {
    every stage in result.earlier {
      every batch in stage.supply.batches {
        if batch.tank == mixing_tank { result.stage.start.tanks[mixing_tank].liters == 0 }
      }
    }
  }

  // It's only refused for cause, in this section or one of those.
  claim if fails NoPlan(refusal) {
    is_refused(refusal, now, section, mixing_tank)
      or any each in unfinished_above(now, section) { is_refused(refusal, now, each, mixing_tank) }
  }

  var earlier = List<Stage>()
  for each in unfinished_above(now, section) {
    earlier.push(stage_after(earlier, now, each, mixing_tank))
  }

  stage = stage_after(earlier, now, section, mixing_tank)
  Plan { earlier, stage, order: order_for(now, earlier, stage.supply.batches) }
}

spec fn are_in_range(batches: [Batch], section: Section) -> Bool {
  every batch in batches {
    section.mud.min_density <= batch.mix.after.density <= section.mud.max_density
  }
}

// What's `taken` makes no difference here, since it changes no capacity and never the active tank.
spec fn is_refused(refusal: NoPlan, now: Ledger, section: Section, mixing_tank: Int) -> Bool {
  any taken: Size? {
    Start.of(now, section, taken) returns _
      and has_cause(refusal, Start.of(now, section, taken), now.program, section, mixing_tank)
  }
}

// Whether a refusal names this section, whose active tank is out of range or whose fresh mud can't
// plainly be mixed.
spec fn has_cause(
  refusal: NoPlan,
  start: Start,
  program: Program,
  section: Section,
  mixing_tank: Int,
) -> Bool {
  range = DensityRange { low: section.mud.min_density, high: section.mud.max_density }
  refusal.section == section.name and match refusal.why {
    :for_active_tank => start.tanks.get(active) is some(tank) and needs_treating(tank, range)
    :for_mixing_tank | :too_small_to_repeat => start.tanks.get(mixing_tank) is some(tank)
      and not can_be_mixed(Formula.of(program, section.mud), tank.capacity)
  }
}

// A mix takes in whatever its tank holds, so that mud is gone for the sections below.
fn taken_by(earlier: [Stage], mixing_tank: Size) -> Size? {
  has_mix = earlier.any(stage => stage.supply.batches.any(batch => batch.tank == mixing_tank))
  if has_mix { mixing_tank } else { none }
}

fn stage_after(earlier: [Stage], now: Ledger, section: Section, mixing_tank: Size) -> Stage
    fails NoPlan {
  proved require now.depth < section.bottom_m, active < mixing_tank < now.tanks.size
  claim if fails NoPlan(refusal) { is_refused(refusal, now, section, mixing_tank) }
  claim if succeeds { are_in_range(result.supply.batches, section) }
  claim if succeeds { repeats_no_small_mix(result.supply.batches) }

  start = Start.of(now, section, taken_by(earlier, mixing_tank))
  stage_from(start, now.program, section, mixing_tank) catch why {
    fail NoPlan { section: section.name, why }
  }
}

fn stage_from(start: Start, program: Program, section: Section, mixing_tank: Size) -> Stage
    fails NoMix {
  proved require active < mixing_tank < start.tanks.size, start.tanks[mixing_tank].in_hole == 0

  // A section's mud is only for its own stretch of hole.
  proved require section.top_m <= start.depth < section.bottom_m

  spec range = DensityRange { low: section.mud.min_density, high: section.mud.max_density }
  claim if succeeds { result.start == start }
  claim if succeeds { is_demand_of(result.demand, program, start.depth, section) }
  claim if succeeds { counts_mud_once(result.supply, start.tanks, range) }
  claim if succeeds { repeats_no_small_mix(result.supply.batches) }

  // Mud that's out of range is never left to circulate, and mud that's in range is never refused.
  claim if succeeds and needs_treating(start.tanks[active], range) {
    treats_first(result.supply, start.tanks[active])
  }

  claim if fails NoMix.for_active_tank { needs_treating(start.tanks[active], range) }

  // Nor is new mud refused, if a fresh tankful of it can be mixed.
  claim if fails NoMix(why) and why is not :for_active_tank {
    not can_be_mixed(Formula.of(program, section.mud), start.tanks[mixing_tank].capacity)
  }

  claim if succeeds { total_spec(result.supply) >= result.demand.total().units }
  claim if succeeds {
    has_none_too_many(result.supply, result.demand.total().units)
  }

  claim if succeeds {
    every batch in result.supply.batches {
      batch.mix.range.low == section.mud.min_density
        and batch.mix.range.high == section.mud.max_density
        and starts_from(batch, start.tanks)
    }
  }

  claim if succeeds {
    every batch in result.supply.batches { is_dosed(batch.mix, Formula.of(program, section.mud)) }
  }

  demand = demand_from(program, start.depth, section)
  supply = supply_for(start.tanks, mixing_tank, Formula.of(program, section.mud), demand.total())
  Stage { start, demand, supply }
}

// Whether that's what the ledger will book for drilling to the section's bottom, and the spare mud.
spec fn is_demand_of(demand: Demand, program: Program, from: Depth, section: Section) -> Bool {
  demand.new_hole_liters.units == hole.volume_spec(program.sections, from, section.bottom_m)
    and demand.cuttings_liters.units == reckoning.on_cuttings(program, from, section.bottom_m)
    and demand.spare_liters == section.spare_liters
}

fn demand_from(program: Program, from: Depth, section: Section) -> Demand {
  claim is_demand_of(result, program, from, section)

  sections = program.sections[..]
  Demand {
    new_hole_liters: hole.volume(sections, from, section.bottom_m),
    cuttings_liters: program.layers.sum(
      layer => hole.cuttings_loss(sections, layer, from, section.bottom_m)
    ),
    spare_liters: section.spare_liters,
  }
}
