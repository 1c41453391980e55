// Operators add accounts, and hand out their tokens.
import error
import json { Json }
import sql { Row }
import server/auth
import server/db { Page, Tx }
import server/http { Created, Staff }
import server/owned
import server/verbs { Verbs }
import ./access { Role }

pub fn add_routes(edit router: http.Router<Text>) {
  router.read("GET /accounts", list_accounts)
  router.change("POST /accounts", add_account)
  router.change("POST /accounts/:id/token", replace_token)
}

// A name goes into mail, so it can't have line breaks or other control characters.
type Name = Text
  where 1 <= it.char_count() <= 100 and not it.char_list().any(c => c.is_unsafe_to_print())

data NewAccount is Json { name: Name, role: Role }
data Account is Json, Row { id: Int, name: Text, role: Role }

fn list_accounts(operator: Staff<Text>, paging: owned.Wanted<100>) -> Page<Account> {
  db.page<Account>(access.accounts(operator), "id", paging.page())
}

fn add_account(operator: Staff<Text>, edit tx: Tx, new: NewAccount) -> Created<Account> {
  added = tx.execute_one<Account>("""
    insert into {access.accounts(operator)} (name, role) values ({new.name}, {new.role})
    on conflict (name) do nothing returning *
    """)
  Created(added else fail error.conflict("an account has that name", code: "name_taken"))
}

// The account's last token stops working.
fn replace_token(operator: Staff<Text>, edit tx: Tx, id: Int) -> http.Response {
  if id == access.admin_id {
    fail error.conflict("to replace that token, change ADMIN_TOKEN", code: "token_is_a_setting")
  }

  token = auth.new_token()
  tx.must_change("update {access.accounts(operator)} set token_hash = {token.hash} where id = {id}")
  http.json_with_token(201, "token", token)
}
