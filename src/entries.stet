// The routes with which hands record what happens at the rig.
import error
import json { Json }
import sql { Row }
import server/db { Page, Tx }
import server/http { Created, SignedIn }
import server/owned
import server/row
import server/verbs { Verbs }
import ./access { Locked }
import ./events { Event }
import ./journal
import ./retries

pub fn add_routes(edit router: http.Router<Text>) {
  router.query("GET /wells/:well/entries", list_entries)
  router.change("POST /wells/:well/entries", add_entry, key: :ignored)
  router.change("POST /wells/:well/entries/:id/correction", correct_entry, key: :ignored)
  router.change("DELETE /wells/:well/entries/:id", withdraw_entry, key: :ignored)
}

// 2000-01-01. Anything earlier is a slip, or a clock that was never set.
const earliest = Moment.from_seconds(946_684_800)

data NewEntry is Json { at: Moment? = none, event: Event }
data Recorded is Row { id: Int, at: Moment }
Recorded is Json { is_saved = true }

fn add_entry(
  caller: SignedIn<Text>,
  edit tx: Tx,
  request: http.Request,
  well: Int,
  new: NewEntry,
) -> Created<Recorded> {
  Created(retries.once(edit tx, caller, request, new, first => {
    journal.change(edit first, caller, well, (same, locked) => {
      insert(edit same, caller, locked, new, none)
    })
  }))
}

// Both halves are one change, since later entries may be impossible with neither or with both.
fn correct_entry(
  caller: SignedIn<Text>,
  edit tx: Tx,
  request: http.Request,
  well: Int,
  id: Int,
  new: NewEntry,
) -> Created<Recorded> {
  Created(retries.once(edit tx, caller, request, new, first => {
    journal.change(edit first, caller, well, (same, locked) => {
      wrong = withdraw(edit same, caller, locked, id)
      right = NewEntry { at: new.at else wrong.at, event: new.event }
      insert(edit same, caller, locked, right, wrong.original_id else wrong.id)
    })
  }))
}

fn withdraw_entry(caller: SignedIn<Text>, edit tx: Tx, request: http.Request, well: Int, id: Int) {
  _ = retries.once(edit tx, caller, request, id, first => {
    journal.change(edit first, caller, well, (same, locked) => {
      withdraw(edit same, caller, locked, id).id
    })
  })
}

fn insert(
  edit tx: Tx,
  caller: SignedIn<Text>,
  locked: Locked,
  new: NewEntry,
  original_id: Int?,
) -> Recorded {
  // The clock is read under the lock, so entries with no time keep the order they were saved in.
  now = Clock.now()
  at = new.at else now
  error.check(
    earliest <= at <= now,
    "`at` can't be in the future or before 2000.",
    code: "bad_time",
  )
  row.required(tx.execute_one<Recorded>("""
    insert into {access.entries_to_write(locked)}
      (well_id, at, event, original_id, recorded_by, recorded_at)
    values ({locked.well}, {at}, {json.AsText(copy new.event)}, {original_id},
      {access.account_id(caller)}, {now})
    returning id, at
    """))
}

// The row stays, so that anyone can see what was corrected and by whom.
fn withdraw(edit tx: Tx, caller: SignedIn<Text>, locked: Locked, id: Int) -> Stored {
  entry = error.found(tx.find<Stored>(access.entries(caller, locked.well), id))
  if not access.may_correct(caller, entry.recorded_by) {
    fail error.forbidden("Only its author or an engineer may change an entry.")
  }

  if entry.withdrawn_at is not none {
    fail error.conflict("That entry has already been corrected or withdrawn.", code: "withdrawn")
  }

  tx.must_change("""
    update {access.entries_to_write(locked)}
    set withdrawn_by = {access.account_id(caller)}, withdrawn_at = {Clock.now()} where id = {id}
    """)
  entry
}

// A correction's `original_id` is the entry that was first recorded, however often it's corrected.
data Stored is Json, Row {
  id: Int,
  at: Moment,
  event: json.AsText<Event>,
  recorded_by: Int,
  recorded_at: Moment,
  original_id: Int?,
  withdrawn_by: Int?,
  withdrawn_at: Moment?,
}

fn list_entries(
  caller: SignedIn<Text>,
  edit tx: Tx,
  well: Int,
  paging: owned.Wanted<100>,
) -> Page<Stored> {
  _ = error.found(tx.one<Int>("select id from {access.wells(caller)} where id = {well}"))
  tx.page<Stored>(access.entries(caller, well), "id", paging.page())
}
