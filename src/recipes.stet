// The route that gives a section's recipe and the sacks to order.
import error
import json { Json }
import server/db { Tx }
import server/http { SignedIn }
import server/verbs { Verbs }
import ./events { Addition, Event, NamedSacks }
import ./journal
import ./ledger { Ledger, active }
import ./order { OrderLine }
import ./plan { Demand, NoPlan }
import ./program { Program, Section }
import ./start { is_ready_to_drill }
import ./supply { Batch, NoMix }
import ./units { Density, Depth, Liters, water_density }

pub fn add_routes(edit router: http.Router<Text>) {
  router.query("GET /wells/:well/recipe", show_recipe)
}

// `tank` is the reserve tank to make new mud in.
pub data Wanted is http.Query { section: Text? = none, tank: Text? = none }

// The tank has to be at `starting_liters` first. That may be empty even for its first mix, since
// ready mud that fills it needs no mix. Once `event` has been done, it can be recorded as it is.
pub data MixView {
  times: Int,
  starting_liters: Liters,
  draw_off_liters: Liters,
  event: Event,
  final_liters: Liters,
  final_density: Density,
}

// A `forecast` is for a section that the hole hasn't reached, or that's waiting for the casing
// above, so its mixes aren't to be made yet. `changes_fluid` is only a warning, since the mixes and
// the order still count on the old mud.
pub data Recipe is Json {
  section: Text,
  forecast: Bool,
  from_depth_m: Depth,
  changes_fluid: Bool,
  demand: Demand,
  ready_liters: Liters,
  mixes: List<MixView>,
  order: List<OrderLine>,
}

fn show_recipe(caller: SignedIn<Text>, edit tx: Tx, well: Int, wanted: Wanted) -> Recipe {
  recipe_for(journal.current_ledger(edit tx, caller, well), wanted)
}

pub fn recipe_for(now: Ledger, wanted: Wanted) -> Recipe {
  // What the crew is told to mix now suits the rock at the bit.
  claim if succeeds and not result.forecast {
    result.from_depth_m == now.depth and suits_depth(result.mixes, now.program, now.depth)
  }

  // Nor is it told to change the mud in an open hole that's about to be cased.
  claim if succeeds and not result.forecast { is_ready_to_drill(now) }

  section = choose_section(now, wanted.section)

  // The section that was chosen is the one whose range `suits_depth` finds.
  prove now.program.sections.has(section)
  made = plan.plan(now, section, choose_tank(now.program, wanted.tank)) catch NoPlan(refusal) {
    fail no_recipe(refusal, section)
  }

  mixes = made.stage.supply.batches.map(batch => view(now.program, batch))

  // Unless it's a forecast, the bit is in that section.
  prove if not made.stage.start.is_forecast { section.top_m <= now.depth < section.bottom_m }
  prove every mix in mixes {
    section.mud.min_density <= mix.final_density <= section.mud.max_density
  }

  Recipe {
    section: section.name,
    forecast: made.stage.start.is_forecast,
    from_depth_m: made.stage.start.depth,
    changes_fluid: made.stage.start.depth == section.top_m and changes_fluid(now.program, section),
    demand: made.stage.demand,
    ready_liters: made.stage.supply.ready,
    mixes,
    order: made.order,
  }
}

// Whether the mixes are all in the range of the section that drilling goes on in from this depth.
spec fn suits_depth(mixes: [MixView], program: Program, depth: Depth) -> Bool {
  any section in program.sections {
    section.top_m <= depth < section.bottom_m and every mix in mixes {
      section.mud.min_density <= mix.final_density <= section.mud.max_density
    }
  }
}

// Whether just one of this section and the one above is on oil.
fn changes_fluid(program: Program, section: Section) -> Bool {
  upper = program.section_above(section) else return false
  is_on_oil(upper) != is_on_oil(section)
}

fn is_on_oil(section: Section) -> Bool { section.mud.fluid_density < water_density }

fn choose_section(now: Ledger, name: Text?) -> Section {
  wanted = name else {
    return plan.next_section(now.program, now.depth)
      else fail error.conflict("Every section has been drilled.", code: "drilled")
  }

  section = now.program.sections.first_where(each => each.name == wanted)
    else fail error.bad_request("That section isn't in the program.", code: "unknown_section")
  if section.bottom_m <= now.depth {
    fail error.conflict("That section has been drilled.", code: "drilled")
  }

  section
}

fn choose_tank(program: Program, name: Text?) -> Size {
  wanted = name else return active + 1
  if program.find_tank(wanted) is some(tank) and tank != active { return tank }
  fail error.bad_request("That isn't one of the reserve tanks.", code: "unknown_tank")
}

fn no_recipe(refusal: NoPlan, wanted: Section) -> error.Error {
  (code, reason) = explain(refusal.why)
  if refusal.section == wanted.name { return error.conflict(reason, code: code) }

  // A reason can't hold a name as it was written, but a field does, and begins the message.
  error.with_field(
    error.conflict("this section comes first, and has no recipe. {reason}", code: code),
    refusal.section,
  )
}

fn explain(why: NoMix) -> (error.Sentence, error.Sentence) {
  match why {
    :for_active_tank => (
      "no_mix_for_active_tank",
      "No mix was found that fits in the active tank and brings it and the hole into that range. Try changing the density in stages.",
    )
    :for_mixing_tank => (
      "no_mix_for_mixing_tank",
      "No mix of that fluid and whole sacks was found that reaches that range in the mixing tank.",
    )
    :too_small_to_repeat => (
      "no_mix_for_mixing_tank",
      "The only mixes that were found leave the mixing tank under a quarter full, and would have to be repeated. Try smaller sacks or a wider range.",
    )
  }
}

fn view(program: Program, batch: Batch) -> MixView {
  // The figures that the crew is given add up, and fit the tank that the mix was tried in.
  claim result.final_liters
    == result.starting_liters - result.draw_off_liters + batch.mix.charge.liters()
  claim result.draw_off_liters <= result.starting_liters
    and result.final_liters <= batch.mix.before.capacity
  claim batch.mix.range.low <= result.final_density <= batch.mix.range.high
  claim result.final_density == batch.mix.after.density

  charge = batch.mix.charge
  addition = Addition {
    tank: program.tanks()[batch.tank].name,
    fluid_liters: charge.fluid_liters,
    fluid_density: charge.fluid_density,
    sacks: charge.sacks.map(sacks => NamedSacks {
      product: sacks.product.name,
      count: sacks.count,
    }),
  }

  MixView {
    times: batch.times,
    starting_liters: batch.mix.before.liters,
    draw_off_liters: batch.mix.draw_off,
    event: :add(addition),
    final_liters: batch.mix.after.liters,
    final_density: batch.mix.after.density,
  }
}
