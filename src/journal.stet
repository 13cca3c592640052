// Loads a well's history, and has the only ways to change it.
import error
import json
import sql { Row }
import time { Date }
import server/db { Tx }
import server/http { SignedIn }
import ./access { Locked }
import ./daily
import ./history { Entry, History, Impossible }
import ./ledger { Ledger, Refusal }
import ./program { Program }

// Each request replays the well, so this bounds its time. It's a year of 137 entries a day.
const max_entries = 50_000

data StoredProgram is Row { id: Int, program: json.AsText<Program> }

fn load_program(edit tx: Tx, caller: SignedIn<Text>, well: Int) -> Program {
  error.found(tx.find<StoredProgram>(access.wells(caller), well)).program.value
}

fn load(edit tx: Tx, caller: SignedIn<Text>, well: Int) -> History {
  program = load_program(edit tx, caller, well)

  // Among entries with the same time, a correction keeps its original's place.
  entries = tx.all<Entry>("""
    select id, at, event from {access.entries(caller, well)}
    where withdrawn_at is null order by at, coalesce(original_id, id)
    """)

  // allow(slow-guard): Only Postgres knows that it sorted these, so History has to check. That's one
  // comparison for each entry, which costs far less than reading it did.
  History { program, entries }
}

pub fn current_ledger(edit tx: Tx, caller: SignedIn<Text>, well: Int) -> Ledger {
  history = load(edit tx, caller, well)
  history.replay() catch _ { panic("only what replays is ever saved") }
}

pub fn day_account(edit tx: Tx, caller: SignedIn<Text>, well: Int, date: Date) -> daily.Account {
  history = load(edit tx, caller, well)
  daily.account(history, date) catch _ { panic("only what replays is ever saved") }
}

// Runs `write`, and then fails, which rolls that back, unless the whole history can still have
// happened. The well's lock makes its writers take turns, so each sees all that the last one saved.
pub fn change<T: Owned>(
  edit tx: Tx,
  caller: SignedIn<Text>,
  well: Int,
  write: fn(edit Tx, Locked) -> T fails error.Error,
) -> T {
  locked = access.lock_well(edit tx, caller, well)
  last_saved = tx.one<Int>("select id from {access.entries(caller, well)} order by id desc limit 1")
  written = write(edit tx, locked)
  check(load(edit tx, caller, well), last_saved else 0, max_entries)
  written
}

// Like `change`, for a `write` that replaces the program. The checks come after it, so that its own
// refusal of a stale revision comes first, and so that they share one reading of the entries.
pub fn revise<T: Owned>(
  edit tx: Tx,
  caller: SignedIn<Text>,
  well: Int,
  may_rewrite_past: Bool,
  write: fn(edit Tx, Locked) -> T fails error.Error,
) -> T {
  locked = access.lock_well(edit tx, caller, well)
  before = load_program(edit tx, caller, well)
  written = write(edit tx, locked)
  history = load(edit tx, caller, well)

  // A changed product may also make an entry impossible, and is then the cause to report.
  if not may_rewrite_past { check_products(before, history) }

  // A revision adds no entry, so any that's refused was already saved.
  check(history, last_saved: Int.max_value(), entry_limit: max_entries)
  written
}

// An entry only counts sacks, so another weight or density would change mud that's already mixed.
fn check_products(before: Program, history: History) {
  after = history.program
  changed = before.products.filter(
    product => after.find_product(product.name) is some(at) and after.products[at] != product
  )
  if changed.is_empty() { return }

  in_use = history.products_in_use()
  product = changed.first_where(each => in_use.has(each.name)) else return
  fail error.with_field(
    error.conflict(
      "an entry names this product, so its sack_kg and density can't change. Add a new product instead. To put right a mistyped figure, send rewrite_past as true.",
      code: "product_in_use",
    ),
    product.name,
  )
}

fn check(history: History, last_saved: Int, entry_limit: Int) {
  if history.entries.size > entry_limit {
    fail error.conflict("A well can have at most {entry_limit} entries.", code: "too_many_entries")
  }

  _ = history.replay() catch impossible { fail conflict(impossible, last_saved) }
}

// An entry after `last_saved` is the caller's own, whose id is about to be rolled back.
fn conflict(impossible: Impossible, last_saved: Int) -> error.Error {
  (code, reason) = explain(impossible.refusal)
  if impossible.entry > last_saved { return error.conflict("This entry {reason}.", code: code) }
  error.conflict("Entry {impossible.entry}, at {impossible.at}, {reason}.", code: code)
}

fn explain(refusal: Refusal) -> (error.Sentence, error.Sentence) {
  match refusal {
    :unknown_tank => ("unknown_tank", "names a tank that isn't in the program")
    :unknown_product => ("unknown_product", "names a product that isn't in the program")
    :unknown_layer => ("unknown_layer", "names a layer that isn't in the program")
    :overflows(liters) => ("overflows", "would overflow its tank by {liters} liters")
    :runs_dry(liters) => ("runs_dry", "needs {liters} liters more than its tank has")
    :out_of_stock(sacks) => ("out_of_stock", "needs {sacks} more sacks than are in stock")
    :depth_needed => ("depth_needed", "reads the active tank, so it needs a depth_m")
    :shallower_than(depth) => ("shallower", "is shallower than the {depth} m drilled by then")
    :deeper_than(depth) => ("too_deep", "is below the last section, which ends at {depth} m")
    :layer_not_reached => ("layer_not_reached", "names a layer that the hole hasn't reached")
    :unknown_section => ("unknown_section", "names a section that isn't in the program")
    :no_casing => ("no_casing", "names a section that has no casing planned")
    :already_cased => ("already_cased", "sets a casing that's already set")
    :not_at_bottom(depth) => ("not_at_bottom", "sets a casing, so the hole has to be at {depth} m")
    :bad_cement_top => ("bad_cement_top", "has a cement top that's above or below its casing")
    :not_a_reserve_tank => ("unknown_tank", "stores mud in a tank that isn't a reserve tank")
  }
}
