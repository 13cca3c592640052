// The routes with which hands record what happens at the rig.
import error
import json { Json }
import sql { Row }
import server/db { Page, Tx }
import server/http { Created, SignedIn }
import server/owned
import server/row
import server/verbs { Verbs }
import ./access { Locked }
import ./events { Event }
import ./journal
import ./retries

pub fn add_routes(edit router: http.Router<Text>) {
  router.query("GET /wells/:well/entries", list_entries)
  router.change("POST /wells/:well/entries", add_entry, key: :ignored)
  router.change("POST /wells/:well/entries/:id/correction", correct_entry, key: :ignored)
  router.change("DELETE /wells/:well/entries/:id", withdraw_entry, key: :ignored)
}

// 2000-01-01. Anything earlier is a slip, or a clock that was never set.
const earliest = Moment.from_seconds(946_684_800)

// An entry that's further ahead of the clock than this would put new ones on the wrong day.
const max_skew = 1h

data NewEntry is Json { at: Moment? = none, event: Event }
data Recorded is Row { id: Int, at: Moment }
Recorded is Json { is_saved = true }

fn add_entry(
  caller: SignedIn<Text>,
  edit tx: Tx,
  request: http.Request,
  well: Int,
  new: NewEntry,
) -> Created<Recorded> {
  Created(retries.once(edit tx, caller, request, new, first => {
    journal.change(edit first, caller, well, (same, locked) => {
      at = if new.at is some(given) {
        checked_time(given)
      } else {
        time_for_next(edit same, caller, locked)
      }

      insert(edit same, caller, locked, at, new.event, none)
    })
  }))
}

// Both halves are one change, since later entries may be impossible with neither or with both.
fn correct_entry(
  caller: SignedIn<Text>,
  edit tx: Tx,
  request: http.Request,
  well: Int,
  id: Int,
  new: NewEntry,
) -> Created<Recorded> {
  Created(retries.once(edit tx, caller, request, new, first => {
    journal.change(edit first, caller, well, (same, locked) => {
      wrong = withdraw(edit same, caller, locked, id)
      at = if new.at is some(given) { checked_time(given) } else { wrong.at }
      insert(edit same, caller, locked, at, new.event, wrong.original_id else wrong.id)
    })
  }))
}

fn withdraw_entry(caller: SignedIn<Text>, edit tx: Tx, request: http.Request, well: Int, id: Int) {
  _ = retries.once(edit tx, caller, request, id, first => {
    journal.change(edit first, caller, well, (same, locked) => {
      withdraw(edit same, caller, locked, id).id
    })
  })
}

fn checked_time(at: Moment) -> Moment {
  error.check(
    earliest <= at <= Clock.now(),
    "`at` can't be in the future or before 2000.",
    code: "bad_time",
  )
  at
}

// The time for an entry that gives none. The clock may have been set back, or be behind another
// copy's, so this looks at the well's last entry too. The lock keeps that the last.
fn time_for_next(edit tx: Tx, caller: SignedIn<Text>, locked: Locked) -> Moment {
  now = Clock.now()
  error.check(now >= earliest, "The server's clock isn't set.", code: "bad_time")
  last = tx.one<Recorded>("""
    select id, at from {access.entries(caller, locked.well)}
    where withdrawn_at is null order by at desc limit 1
    """)
    else return now
  if last.at > now + max_skew {
    fail error.conflict(
      "Entry {last.id}, at {last.at}, is ahead of the server's clock. Correct its time, or set the clock.",
      code: "clock_behind",
    )
  }

  max(now, last.at)
}

fn insert(
  edit tx: Tx,
  caller: SignedIn<Text>,
  locked: Locked,
  at: Moment,
  event: Event,
  original_id: Int?,
) -> Recorded {
  row.required(tx.execute_one<Recorded>("""
    insert into {access.entries_to_write(locked)}
      (well_id, at, event, original_id, recorded_by, recorded_at)
    values ({locked.well}, {at}, {json.AsText(copy event)}, {original_id},
      {access.account_id(caller)}, {Clock.now()})
    returning id, at
    """))
}

// The row stays, so that anyone can see what was corrected and by whom.
fn withdraw(edit tx: Tx, caller: SignedIn<Text>, locked: Locked, id: Int) -> Stored {
  entry = error.found(tx.find<Stored>(access.entries(caller, locked.well), id))
  if not access.may_correct(caller, entry.recorded_by) {
    fail error.forbidden("Only its author or an engineer may change an entry.")
  }

  if entry.withdrawn_at is not none {
    fail error.conflict("That entry has already been corrected or withdrawn.", code: "withdrawn")
  }

  tx.must_change("""
    update {access.entries_to_write(locked)}
    set withdrawn_by = {access.account_id(caller)}, withdrawn_at = {Clock.now()} where id = {id}
    """)
  entry
}

// A correction's `original_id` is the entry that was first recorded, however often it's corrected.
data Stored is Json, Row {
  id: Int,
  at: Moment,
  event: json.AsText<Event>,
  recorded_by: Int,
  recorded_at: Moment,
  original_id: Int?,
  withdrawn_by: Int?,
  withdrawn_at: Moment?,
}

fn list_entries(
  caller: SignedIn<Text>,
  edit tx: Tx,
  well: Int,
  paging: owned.Wanted<100>,
) -> Page<Stored> {
  _ = error.found(tx.one<Int>("select id from {access.wells(caller)} where id = {well}"))
  tx.page<Stored>(access.entries(caller, well), "id", paging.page())
}
