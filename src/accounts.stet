// The admin adds the crew's accounts, and hands out their tokens.
import json { Json }
import sql { Row }
import server/auth
import server/db { Page, Tx }
import server/http { Created, SignedIn, Staff }
import server/owned
import server/row
import server/verbs { Verbs }
import ./access { Role }
import ./retries

pub fn add_routes(edit router: http.Router<Text>) {
  router.read("GET /accounts", list_accounts)
  router.change("POST /accounts", add_account, key: :ignored)
  router.change("DELETE /accounts/:id/token", revoke_token, key: :ignored)

  // A token is never stored, so a retry can't be sent the same one. It gets a new one.
  router.change("POST /accounts/:id/token", replace_token, key: :ignored)
}

type PersonName = Text where 1 <= it.char_count() <= 100

data Account is Json, Row { id: Int, name: Text, role: Role }
data NewAccount is Json { name: PersonName, role: Role }
data Added is Row { id: Int }
Added is Json { is_saved = true }

// Anyone in the crew may see the others' names, since an entry only has its author's id.
fn list_accounts(caller: SignedIn<Text>, paging: owned.Wanted<100>) -> Page<Account> {
  db.page<Account>(access.accounts(caller), "id", paging.page())
}

fn add_account(
  admin: Staff<Text>,
  edit tx: Tx,
  request: http.Request,
  new: NewAccount,
) -> Created<Added> {
  Created(retries.once(edit tx, http.caller_of_staff(admin), request, new, first => {
    row.required(first.execute_one<Added>("""
      insert into {access.accounts_for_admin(admin)} (name, role) values ({new.name}, {new.role})
      returning id
      """))
  }))
}

fn replace_token(admin: Staff<Text>, edit tx: Tx, id: Int) -> http.Response {
  token = auth.new_token()
  tx.must_change(
    "update {access.accounts_for_admin(admin)} set token_hash = {token.hash} where id = {id}"
  )
  http.json_with_token(201, "token", token)
}

// The account stays, since its entries name it.
fn revoke_token(admin: Staff<Text>, edit tx: Tx, request: http.Request, id: Int) {
  _ = retries.once(edit tx, http.caller_of_staff(admin), request, id, first => {
    first.must_change(
      "update {access.accounts_for_admin(admin)} set token_hash = null where id = {id}"
    )
    id
  })
}
