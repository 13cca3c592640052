// Loads a well's history, and is the one way to change it.
import error
import json
import sql { Row }
import time { Date }
import server/db { Tx }
import server/http { SignedIn }
import ./access { Locked }
import ./daily
import ./history { Entry, History, Impossible }
import ./ledger { Ledger, Refusal }
import ./program { Name, Program }

// Each request replays the well, so this bounds its time. It's a year of 137 entries a day.
const max_entries = 50_000

data StoredProgram is Row { id: Int, program: json.AsText<Program> }

fn load(edit tx: Tx, caller: SignedIn<Text>, well: Int) -> History {
  stored = error.found(tx.find<StoredProgram>(access.wells(caller), well))

  // Among entries with the same time, a correction keeps its original's place.
  entries = tx.all<Entry>("""
    select id, at, event from {access.entries(caller, well)}
    where withdrawn_at is null order by at, coalesce(original_id, id)
    """)
  History { program: stored.program.value, entries }
}

pub fn current_ledger(edit tx: Tx, caller: SignedIn<Text>, well: Int) -> Ledger {
  history = load(edit tx, caller, well)
  history.replay() catch _ { panic("`change` saves only what replays") }
}

pub fn day_account(edit tx: Tx, caller: SignedIn<Text>, well: Int, date: Date) -> daily.Account {
  history = load(edit tx, caller, well)
  daily.account(history, date) catch _ { panic("`change` saves only what replays") }
}

// The products that the well's standing entries name.
pub fn products_in_use(edit tx: Tx, caller: SignedIn<Text>, well: Int) -> Set<Name> {
  var names = Set<Name>()
  for entry in load(edit tx, caller, well).entries {
    names.extend(entry.event.value.products_named())
  }

  names
}

// Runs `write`, and then fails, which rolls that back, unless the whole history can still have
// happened. The well's lock makes its writers take turns, so each sees all that the last one saved.
pub fn change<T: Owned>(
  edit tx: Tx,
  caller: SignedIn<Text>,
  well: Int,
  write: fn(edit Tx, Locked) -> T fails error.Error,
) -> T {
  locked = access.lock_well(edit tx, caller, well)
  last_saved = tx.one<Int>("select id from {access.entries(caller, well)} order by id desc limit 1")
  written = write(edit tx, locked)
  check(load(edit tx, caller, well), last_saved else 0, max_entries)
  written
}

fn check(history: History, last_saved: Int, entry_limit: Int) {
  if history.entries.size > entry_limit {
    fail error.conflict("A well can have at most {entry_limit} entries.", code: "too_many_entries")
  }

  _ = history.replay() catch impossible { fail conflict(impossible, last_saved) }
}

// An entry after `last_saved` is the caller's own, whose id is about to be rolled back.
fn conflict(impossible: Impossible, last_saved: Int) -> error.Error {
  (code, reason) = explain(impossible.refusal)
  if impossible.entry > last_saved { return error.conflict("This entry {reason}.", code: code) }
  error.conflict("Entry {impossible.entry}, at {impossible.at}, {reason}.", code: code)
}

fn explain(refusal: Refusal) -> (error.Sentence, error.Sentence) {
  match refusal {
    :unknown_tank => ("unknown_tank", "names a tank that isn't in the program")
    :unknown_product => ("unknown_product", "names a product that isn't in the program")
    :unknown_layer => ("unknown_layer", "names a layer that isn't in the program")
    :overflows(liters) => ("overflows", "would overflow its tank by {liters} liters")
    :runs_dry(liters) => ("runs_dry", "needs {liters} liters more than its tank has")
    :out_of_stock(sacks) => ("out_of_stock", "needs {sacks} more sacks than are in stock")
    :depth_needed => ("depth_needed", "reads the active tank, so it needs a depth_m")
    :shallower_than(depth) => ("shallower", "is shallower than the {depth} m drilled by then")
    :deeper_than(depth) => ("too_deep", "is below the last section, which ends at {depth} m")
    :layer_not_reached => ("layer_not_reached", "names a layer that the hole hasn't reached")
    :unknown_section => ("unknown_section", "names a section that isn't in the program")
    :no_casing => ("no_casing", "names a section that has no casing planned")
    :already_cased => ("already_cased", "sets a casing that's already set")
    :not_at_bottom(depth) => ("not_at_bottom", "sets a casing, so the hole has to be at {depth} m")
    :bad_cement_top => ("bad_cement_top", "has a cement top that's above or below its casing")
    :not_a_reserve_tank => ("unknown_tank", "stores mud in a tank that isn't a reserve tank")
  }
}
