// Who is calling, and which rows they may reach. A statement takes each table from one of these
// functions.

import error
import json { Json }
import keys
import sql { Row }
import server/auth
import server/db { Tx }
import server/http { SignedIn, Staff }
import server/tables
import server/verbs

// In order of rank, since the library knows a role by its number.
pub type Role = hand | engineer | admin
pub Role is Json
pub Role is Row

// An engineer, or the admin.
pub type Engineer = verbs.HasRole<Text, 1>
expect Int(Role.engineer) == 1

// The migration that creates the accounts adds this one.
const admin_id: Str = "1"

data TokenOwner is Row { id: Int, role: Role }

// The admin's token is a setting. Every other is stored, as its hash.
pub fn sign_in(request: http.SignInRequest, admin_token: keys.Key) -> auth.SignIn<Text> {
  proof = auth.verify_key("ADMIN_TOKEN", request.bearer(), admin_token) catch e {
    return auth.key_unavailable(e)
  }

  if proof is not none {
    return auth.by_proof_lookup(proof, _ => :found(copy admin_id, Int(Role.admin)))
  }

  auth.by_hash(request.bearer(), hash => {
    owner = Accounts.whole().find_by_token<TokenOwner>("token_hash", hash) else return :unknown
    :found("{owner.id}", Int(owner.role))
  })
}

pub fn account_id(caller: SignedIn<Text>) -> Int {
  caller.id.to_int() else panic("`sign_in` gives each caller their account's id")
}

pub type Accounts {}
Accounts is tables.Shared { name = "account" }

pub fn accounts(_: SignedIn<Text>) -> sql.Rows<Accounts> { Accounts.rows().read_only() }

pub fn accounts_for_admin(_: Staff<Text>) -> sql.Writable<Accounts, sql.Everyone> {
  Accounts.rows()
}

pub type Wells {}
Wells is tables.Shared { name = "well" }

pub fn wells(_: SignedIn<Text>) -> sql.Rows<Wells> { Wells.rows().read_only() }

// This reaches no stored well, so it's only good for adding one.
pub fn new_wells(_: Engineer) -> sql.Writable<Wells, sql.Everyone> { Wells.rows().where("false") }

pub fn well_to_revise(_: Engineer, locked: Locked) -> sql.Writable<Wells, sql.Everyone> {
  Wells.rows().where("id = {locked.well}")
}

// Shows that this transaction holds a well's lock. Only src/journal.stet may ask for one, so no
// entry is written, and no program revised, without the checks that it makes.
pub check Locked { pub readonly well: Int }

// Fails with 404 if there's no such well.
pub fn lock_well(edit tx: Tx, _: SignedIn<Text>, well: Int) -> Locked {
  _ = error.found(tx.execute_one<Int>("select id from {Wells.rows()} where id = {well} for update"))
  Locked { well }
}

pub type Entries {}

Entries is tables.Shared {
  name = "entry"
  fixed = ["well_id", "at", "event", "recorded_by", "recorded_at", "original_id"]
}

pub fn entries(_: SignedIn<Text>, well: Int) -> sql.Rows<Entries> {
  Entries.rows().where("well_id = {well}").read_only()
}

pub fn entries_to_write(locked: Locked) -> sql.Writable<Entries, sql.Everyone> {
  Entries.rows().where("well_id = {locked.well}")
}

pub fn may_correct(caller: SignedIn<Text>, author: Int) -> Bool {
  caller.role >= Int(Role.engineer) or author == account_id(caller)
}
