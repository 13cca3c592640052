// The routes with which hands record what happens at the rig.
import error
import json { Json }
import sql { Row }
import server/db { Page, Tx }
import server/http { Created, SignedIn }
import server/owned
import server/row
import server/verbs { Verbs }
import ./access
import ./events { Event }
import ./journal

pub fn add_routes(edit router: http.Router<Text>) {
  router.query("GET /wells/:well/entries", list_entries)
  router.change("POST /wells/:well/entries", add_entry)
}

// 2000-01-01. Anything earlier is a slip, or a clock that was never set.
const earliest = Moment.from_seconds(946_684_800)

data NewEntry is Json { at: Moment? = none, event: Event }
data Recorded is Json, Row { id: Int, at: Moment }

fn add_entry(caller: SignedIn<Text>, edit tx: Tx, well: Int, new: NewEntry) -> Created<Recorded> {
  Created(journal.change(edit tx, caller, well, locked => {
    // The clock is read under the lock, so entries with no time keep the order they were saved in.
    now = Clock.now()
    at = new.at else now
    error.check(
      earliest <= at <= now,
      "`at` can't be in the future or before 2000.",
      code: "bad_time",
    )
    row.required(locked.execute_one<Recorded>("""
      insert into {access.entries_to_write(caller, well)} (well_id, at, event, recorded_by, recorded_at)
      values ({well}, {at}, {json.AsText(copy new.event)}, {access.account_id(caller)}, {now})
      returning id, at
      """))
  }))
}

data Listed is Json, Row {
  id: Int,
  at: Moment,
  event: json.AsText<Event>,
  recorded_by: Int,
  recorded_at: Moment,
}

fn list_entries(
  caller: SignedIn<Text>,
  edit tx: Tx,
  well: Int,
  paging: owned.Wanted<100>,
) -> Page<Listed> {
  _ = error.found(tx.one<Int>("select id from {access.wells(caller)} where id = {well}"))
  tx.page<Listed>(access.entries(caller, well), "id", paging.page())
}
