// An admin adds accounts, and hands out their tokens.
import error
import json { Json }
import sql { Row }
import server/auth
import server/db { Page, Tx }
import server/http { Created }
import server/row
import server/verbs { Verbs }
import ./access { Bearer, ManageAccounts, May, Role }
import ./donors
import ./fields { Name, NoBody, Paging }

pub fn add_routes(edit router: http.Router<Bearer>) {
  router.change("POST /accounts", add_account)
  router.read("GET /accounts", list_accounts)

  // A token is never stored, so a retry can't be sent the same one. It gets a new one.
  router.change("POST /accounts/:id/token", replace_token, key: :ignored)
  router.change("DELETE /accounts/:id/token", revoke_token)
}

data NewAccount is Json { name: Name, role: Role, donor_id: Int? }
data Added is Json, Row { id: Int }

fn add_account(admin: May<ManageAccounts>, edit tx: Tx, new: NewAccount) -> Created<Added> {
  error.check(
    (new.role == :donor) == (new.donor_id is not none),
    "A donor's account needs a donor_id, and no other may have one.",
  )
  if new.donor_id is some(id) { donors.check_id(edit tx, admin.books(), id) }

  Created(row.required(tx.execute_one<Added>("""
    insert into {access.accounts(admin)} (name, role, donor_id)
    values ({new.name}, {new.role}, {new.donor_id}) returning *
    """)))
}

data Account is Json, Row { id: Int, name: Text, role: Role, donor_id: Int? }

fn list_accounts(admin: May<ManageAccounts>, paging: Paging) -> Page<Account> {
  db.page<Account>(access.accounts(admin), "id", paging.page())
}

// The account's last token stops working.
fn replace_token(admin: May<ManageAccounts>, edit tx: Tx, id: Int, _: NoBody) -> http.Response {
  token = auth.new_token()
  tx.must_change("update {access.accounts(admin)} set token_hash = {token.hash} where id = {id}")
  http.json_with_token(201, "token", token)
}

// For someone who has left. Their account stays, since the books name it.
fn revoke_token(admin: May<ManageAccounts>, edit tx: Tx, id: Int, _: NoBody) {
  tx.must_change("update {access.accounts(admin)} set token_hash = null where id = {id}")
}
