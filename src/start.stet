// What a section's recipe is worked out from: the well as it is, or for a forecast, as it's assumed
// to be at the section's top.
import ./hole { Lining }
import ./ledger { Ledger, active }
import ./mix { DensityRange }
import ./program { Section }
import ./tank { Tank }
import ./units { Depth }

pub data Start { is_forecast: Bool, depth: Depth, tanks: List<Tank> }

// `taken` is the mixing tank, if the recipe of an unfinished section above has a mix in it.
pub fn Start.of(now: Ledger, section: Section, taken: Size?) -> Start {
  claim is_start_of(result, now, section, taken)

  if section.top_m <= now.depth and not awaits_casing(now) {
    return Start { is_forecast: false, depth: now.depth, tanks: now.tanks }
  }

  above = unfinished_above(now, section)
  var tanks: List<Tank> = [active_at_top(now, section)]
  for at in active + 1..now.tanks.size {
    tank = now.tanks[at]
    is_used = taken == at or above.any(each => DensityRange.of(each.mud).has(tank.density))
    tanks.push(if is_used { Tank.empty(tank.capacity) } else { tank })
  }

  Start { is_forecast: true, depth: section.top_m, tanks }
}

// Until the casing is in, the next section's heavier mud could crack the open hole.
fn awaits_casing(now: Ledger) -> Bool {
  now.program.sections.any(
    each => each.bottom_m == now.depth and each.casing is not none and not now.is_cased(each.name)
  )
}

// The sections that still have to be drilled before this one, from the top down.
pub fn unfinished_above(now: Ledger, section: Section) -> List<Section> {
  // This only shortens the proof of `plan`, whose own claims say which sections it must cover.
  claim result == now.program.sections.filter(each => now.depth < each.bottom_m <= section.top_m)

  now.program.sections.filter(each => now.depth < each.bottom_m <= section.top_m)
}

fn active_at_top(now: Ledger, section: Section) -> Tank {
  upper = now.program.section_above(section) else panic("sections have no gaps")
  linings = now.program.sections
    .filter(
      each => each.bottom_m <= section.top_m
        and (each.bottom_m >= now.depth or now.is_cased(each.name))
    )
    .filter_map(each => Lining.of(each))
  capacity = now.tanks[active].capacity
  Tank.holding(
    capacity,
    min(upper.spare_liters, capacity),
    in_hole: hole.volume_inside(now.program.sections, linings, 0, section.top_m),
    density: (upper.mud.min_density + upper.mud.max_density).div(2, :half_even),
  )
}

// Whether any casing that's planned to end where the hole does has been set.
pub spec fn is_ready_to_drill(now: Ledger) -> Bool {
  every upper in now.program.sections {
    if upper.bottom_m == now.depth and upper.casing is not none {
      any lining in now.linings { lining.section == upper.name }
    }
  }
}

// Whether that's the well as it is if it's ready to drill the section, and otherwise is just what a
// forecast assumes.
pub spec fn is_start_of(start: Start, now: Ledger, section: Section, taken: Size?) -> Bool {
  if section.top_m <= now.depth and is_ready_to_drill(now) {
    return not start.is_forecast and start.depth == now.depth and start.tanks == now.tanks
  }

  start.is_forecast
    and start.depth == section.top_m
    and start.tanks.size == now.tanks.size
    and is_left_at_top(start.tanks[active], now, section)
    and every at in 1..now.tanks.size {
      if taken == at or is_spoken_for(now.tanks[at], now, section) {
        start.tanks[at] == Tank.empty(now.tanks[at].capacity)
      } else {
        start.tanks[at] == now.tanks[at]
      }
    }
}

// Each planned casing above a section, except those that drilling has passed without setting.
spec fn linings_above(now: Ledger, section: Section) -> [Lining] {
  now.program.sections
    .filter(each => each.bottom_m <= section.top_m and not is_passed(each, now))
    .filter_map(each => Lining.of(each))
}

spec fn is_passed(section: Section, now: Ledger) -> Bool {
  section.bottom_m < now.depth and every lining in now.linings { lining.section != section.name }
}

// Whether that's the active tank, with a full hole, as the section just above should leave them.
spec fn is_left_at_top(tank: Tank, now: Ledger, section: Section) -> Bool {
  tank.capacity == now.program.active_tank.capacity_liters
    and tank.in_hole.units == hole.volume_inside_spec(
      now.program.sections,
      linings_above(now, section),
      0,
      section.top_m.units,
    )
    and any upper in now.program.sections {
      ends = upper.mud.min_density.units + upper.mud.max_density.units
      upper.bottom_m == section.top_m
        and tank.liters == min(upper.spare_liters, tank.capacity)
        and (2 * tank.density.units - ends).abs() <= 1
    }
}

// Whether a tank's mud suits a section that has to be finished before this one.
spec fn is_spoken_for(tank: Tank, now: Ledger, section: Section) -> Bool {
  any earlier in now.program.sections {
    now.depth < earlier.bottom_m <= section.top_m
      and earlier.mud.min_density <= tank.density <= earlier.mud.max_density
  }
}
