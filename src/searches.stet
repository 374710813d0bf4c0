// Shippers save searches, and see what they find.
import error
import filters
import json { Json }
import settings
import sql { Row }
import server/db { Page, Tx }
import server/http { Created }
import server/owned
import server/row
import server/verbs { Verbs }
import ./access { Shipper }
import ./failures { Failure }
import ./mailed
import ./matching
import ./names { Name }
import ./nights { Nights }

pub fn add_routes(edit router: http.Router<Text>) {
  router.query("GET /searches", list_searches)
  router.change("POST /searches", add_search)
  router.query("GET /searches/:id", show_search)
  router.change("PUT /searches/:id", change_search)
  router.change("DELETE /searches/:id", remove_search)
  router.query("GET /searches/:id/wagons", list_results)
  router.query("GET /searches/:id/mails", list_mails)
}

const max_searches_each = 200

type FilterText = Text where not it.is_blank() and it.size <= 4_000, "must have 1 to 4,000 bytes"

data Details is Json { name: Name, filter: FilterText }
data Added is Json, Row { id: Int }
data Search is Json { id: Int, name: Text, filter: Text, mail_failure: json.AsText<Failure>? }
Search is Row { filter as "filter_text" }

fn list_searches(me: Shipper, edit tx: Tx, paging: owned.Wanted<100>) -> Page<Search> {
  tx.page<Search>(access.own_searches(me.owner), "id", paging.page())
}

fn add_search(me: Shipper, edit tx: Tx, new: Details) -> Created<Added> {
  matching.validate(edit tx, new.filter)

  // The lock keeps the count true until the commit.
  _ = error.found(tx.one<Int>("select id from {access.own_account(me.owner)} for update"))
  searches = access.own_searches(me.owner)
  if row.required(tx.one<Int>("select count(*) from {searches}")) >= max_searches_each {
    fail error.conflict(code: "too_many_searches")
  }

  due_at = settings.Given<Nights>.get().next_after(Clock.now())
  Created(row.required(tx.execute_one<Added>("""
    insert into {searches} (name, filter_text, due_at)
    values ({new.name}, {new.filter}, {due_at}) returning *
    """)))
}

// Someone else's search gets 404, as if it didn't exist.
fn show_search(me: Shipper, edit tx: Tx, id: Int) -> Search {
  error.found(tx.find<Search>(access.own_searches(me.owner), id))
}

fn change_search(me: Shipper, edit tx: Tx, id: Int, new: Details) {
  matching.validate(edit tx, new.filter)
  searches = access.own_searches(me.owner)
  tx.must_change(
    "update {searches} set name = {new.name}, filter_text = {new.filter} where id = {id}"
  )
}

fn remove_search(me: Shipper, edit tx: Tx, id: Int) {
  tx.must_change("delete from {access.own_searches(me.owner)} where id = {id}")
}

fn list_results(me: Shipper, edit tx: Tx, id: Int, paging: owned.Wanted<100>) -> http.Response {
  filter = filters.parse(show_search(me, edit tx, id).filter)
  page = matching.find(edit tx, access.wagons(), filter, paging.page())
  http.json(200, page.json(filters.write_json))
}

fn list_mails(me: Shipper, edit tx: Tx, id: Int, paging: owned.Wanted<20>) -> Page<mailed.Entry> {
  mailed.history(edit tx, me.owner, show_search(me, edit tx, id).id, paging.page())
}
