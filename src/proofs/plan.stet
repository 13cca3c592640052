// A stage hangs on those before it, so this shows that plans for different sections agree.
part of plan

// The stage that a plan has for a section above is the one in that section's own plan.
pub proof fn agrees_with_plans_above(now: Ledger, section: Section, mixing_tank: Size, at: Size) {
  spec above = unfinished(now.program.sections, now.depth, section.top_m)

  require now.depth < section.bottom_m, active < mixing_tank < now.tanks.size, at < above.size

  claim if plan(now, section, mixing_tank) returns whole
      and plan(now, above[at], mixing_tank) returns own {
    own.stage == whole.earlier[at]
  }

  unfinished_ones_nest(now.program.sections, now.depth, section.top_m, at)
  if plan(now, section, mixing_tank) returns whole
      and plan(now, above[at], mixing_tank) returns own {
    stages_agree(own.earlier, whole.earlier, now, above, mixing_tank, at)
  }
}

spec fn are_in_order(sections: [Section]) -> Bool {
  every at, lower in sections {
    every upper in sections[..at] { upper.bottom_m <= lower.top_m }
  }
}

spec fn unfinished(sections: [Section], depth: Depth, until: Depth) -> [Section] {
  sections.filter(each => depth < each.bottom_m <= until)
}

// Those that are unfinished above one of them are just the ones before it.
proof fn unfinished_ones_nest(sections: [Section], depth: Depth, until: Depth, at: Size) {
  spec above = unfinished(sections, depth, until)

  require are_in_order(sections), at < above.size

  claim unfinished(sections, depth, above[at].top_m) == above[..at]

  spec (rest, last) = (sections[..sections.size - 1], sections[sections.size - 1])
  if at < unfinished(rest, depth, until).size {
    unfinished_ones_nest(rest, depth, until, at)
  } else {
    prove above[at] == last
      and above[..at] == unfinished(rest, depth, until)
      and last.bottom_m <= until
    prove every each in rest { each.bottom_m <= last.top_m }
    prove unfinished(rest, depth, last.top_m) == unfinished(rest, depth, until)
  }
}

// Whether each stage is its section's, given the stages before it.
spec fn follow_each_other(
  stages: [Stage],
  now: Ledger,
  sections: [Section],
  mixing_tank: Size,
) -> Bool {
  stages.size <= sections.size <= 20
    and active < mixing_tank < now.tanks.size
    and every at, stage in stages {
      now.depth < sections[at].bottom_m
        and stage_after(stages[..at], now, sections[at], mixing_tank) returns own
        and stage == own
    }
}

proof fn stages_agree(
  one: [Stage],
  other: [Stage],
  now: Ledger,
  sections: [Section],
  mixing_tank: Size,
  count: Size,
) {
  require follow_each_other(one, now, sections, mixing_tank),
    follow_each_other(other, now, sections, mixing_tank)
  require count <= one.size, count <= other.size
  claim one[..count] == other[..count]

  if count > 0 {
    stages_agree(one, other, now, sections, mixing_tank, count - 1)
  }
}
