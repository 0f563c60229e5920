// Coordinators add accounts, and hand out their tokens.
import error
import json { Json }
import sql { Row }
import server/auth
import server/db { Tx }
import server/http { Created, Staff }
import server/row
import server/verbs { Verbs }
import ./access { Role }
import ./names { Name }
import ./queries { NoQuery }

pub fn add_routes(edit router: http.Router<Text>) {
  router.change("POST /accounts", add_account)
  router.change("POST /accounts/:id/token", replace_token)
}

type PersonName = Text where 1 <= it.char_count() <= 100

data NewAccount is Json { name: PersonName, role: Role, department: Name? = none }
data Added is Json, Row { id: Int }

fn add_account(staff: Staff<Text>, edit tx: Tx, _: NoQuery, new: NewAccount) -> Created<Added> {
  error.check(
    (new.role is :artist) == (new.department is not none),
    "an artist has a department, and a coordinator has none",
  )

  Created(row.required(tx.execute_one<Added>("""
    insert into {access.accounts_for_staff(staff)} (name, role, department)
    values ({new.name}, {new.role}, {new.department})
    returning *
    """)))
}

// The account's last token stops working. `must_change` fails with 404 if no row matches.
fn replace_token(staff: Staff<Text>, edit tx: Tx, id: Int, _: NoQuery) -> http.Response {
  if id == access.admin_id {
    fail error.conflict(
      "change ADMIN_TOKEN to replace the admin's token",
      code: "token_is_a_setting",
    )
  }

  token = auth.new_token()
  tx.must_change(
    "update {access.accounts_for_staff(staff)} set token_hash = {token.hash} where id = {id}"
  )
  http.json_with_token(201, "token", token)
}
