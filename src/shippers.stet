// Staff keep the shippers' accounts, and hand out their tokens.
import error
import json { Json }
import smtp
import sql { Row }
import server/auth
import server/db { Page, Tx }
import server/http { Created, Staff }
import server/owned
import server/row
import server/verbs { Verbs }
import ./access
import ./days
import ./failures { Failure }
import ./hires
import ./names { Name }
import ./pages
import ./replies { Added }

pub fn add_routes(edit router: http.Router<Text>) {
  router.read("GET /shippers", list_shippers)
  router.change("POST /shippers", add_shipper)
  router.change("PUT /shippers/:id", change_shipper)
  router.change("DELETE /shippers/:id", remove_shipper)

  // A token is never stored, so a retry can't be sent the same one. It gets a new one.
  router.change("POST /shippers/:id/token", replace_token, key: :ignored)
}

type Email = Text where smtp.Address.parse(it) is not none, "must be an email address"

data Details is Json { name: Name, email: Email }
data Account is Json, Row { id: Int, name: Text, email: Text, mail_failure: json.AsText<Failure>? }

// Each has the latest failure among their searches. A tie always goes the same way.
fn list_shippers(
  staff: Staff<Text>,
  request: http.Request,
  paging: owned.Wanted<100>,
) -> Page<Account> {
  accounts: sql.Rows<Account> = """
    select shipper.id, shipper.name, shipper.email, (
      select failing.mail_failure from {access.mail_failures_for_staff(staff)} failing
      where failing.shipper_id = shipper.id
      order by (failing.mail_failure ->> 'at')::timestamptz desc, failing.mail_failure limit 1
    ) as mail_failure
    from {access.shippers_for_staff(staff)}
    """
  db.page<Account>(accounts, "id", pages.wanted(request, paging))
}

fn add_shipper(staff: Staff<Text>, edit tx: Tx, new: Details) -> Created<Added> {
  Created(row.required(tx.execute_one<Added>("""
    insert into {access.shippers_for_staff(staff)} (name, email) values ({new.name}, {new.email})
    returning *
    """)))
}

fn change_shipper(staff: Staff<Text>, edit tx: Tx, id: Int, new: Details) {
  shippers = access.shippers_for_staff(staff)
  tx.must_change("update {shippers} set name = {new.name}, email = {new.email} where id = {id}")
}

fn remove_shipper(staff: Staff<Text>, edit tx: Tx, id: Int) {
  shippers = access.shippers_for_staff(staff)
  if not access.lock_row(edit tx, shippers, id) { fail error.not_found() }
  today = days.today(edit tx)
  if hires.count_not_ended(edit tx, access.hires_for_staff(staff).read_only(), id, today) > 0 {
    fail error.conflict(code: "on_hire")
  }

  tx.must_change("delete from {shippers} where id = {id}")
}

// The shipper's last token stops working.
fn replace_token(staff: Staff<Text>, edit tx: Tx, id: Int) -> http.Response {
  token = auth.new_token()
  tx.must_change(
    "update {access.shippers_for_staff(staff)} set token_hash = {token.hash} where id = {id}"
  )
  http.json_with_token(201, "token", token)
}
