// Shippers save searches, and see what they find.
import error
import filters
import json { Json }
import settings
import sql { Row }
import time { Date }
import server/db { Page, Tx }
import server/http { Created }
import server/owned
import server/row
import server/verbs { Verbs }
import ./access { Shipper }
import ./days
import ./failures { Failure }
import ./mailed
import ./matching { Criteria }
import ./names { Name }
import ./nights { Nights }
import ./pages
import ./replies { Added }

pub fn add_routes(edit router: http.Router<Text>) {
  router.query("GET /searches", list_searches)
  router.change("POST /searches", add_search)
  router.query("GET /searches/:id", show_search)
  router.change("PUT /searches/:id", change_search)
  router.change("DELETE /searches/:id", remove_search)
  router.query("GET /searches/:id/wagons", list_results)
  router.query("GET /searches/:id/mails", list_mails)
}

const max_searches_each = 200

type FilterText = Text where not it.is_blank() and it.size <= 4_000, "must have 1 to 4,000 bytes"

data Details is Json { name: Name, filter: FilterText, free_from: Date?, free_to: Date? }

data Search is Json {
  id: Int,
  name: Text,
  filter: Text,
  free_from: Date?,
  free_to: Date?,
  mail_failure: json.AsText<Failure>?,
}

Search is Row { filter as "filter_text" }

fn validate(edit tx: Tx, new: Details) {
  _ = days.of_search(new.free_from, new.free_to)
  matching.validate(edit tx, filters.parse(new.filter))
}

fn list_searches(
  me: Shipper,
  edit tx: Tx,
  request: http.Request,
  paging: owned.Wanted<100>,
) -> Page<Search> {
  tx.page<Search>(access.own_searches(me.owner), "id", pages.wanted(request, paging))
}

fn add_search(me: Shipper, edit tx: Tx, new: Details) -> Created<Added> {
  validate(edit tx, new)

  // The lock keeps the count true until the commit.
  _ = error.found(tx.one<Int>("select id from {access.own_account(me.owner)} for update"))
  searches = access.own_searches(me.owner)
  if row.required(tx.one<Int>("select count(*) from {searches}")) >= max_searches_each {
    fail error.conflict(code: "too_many_searches")
  }

  due_at = settings.Given<Nights>.get().next_after(Clock.now())
  Created(row.required(tx.execute_one<Added>("""
    insert into {searches} (name, filter_text, free_from, free_to, due_at)
    values ({new.name}, {new.filter}, {new.free_from}, {new.free_to}, {due_at}) returning *
    """)))
}

// Someone else's search gets 404, as if it didn't exist.
fn show_search(me: Shipper, edit tx: Tx, id: Int) -> Search {
  error.found(tx.find<Search>(access.own_searches(me.owner), id))
}

fn change_search(me: Shipper, edit tx: Tx, id: Int, new: Details) {
  validate(edit tx, new)
  searches = access.own_searches(me.owner)
  tx.must_change("""
    update {searches} set name = {new.name}, filter_text = {new.filter},
      free_from = {new.free_from}, free_to = {new.free_to}
    where id = {id}
    """)
}

fn remove_search(me: Shipper, edit tx: Tx, id: Int) {
  tx.must_change("delete from {access.own_searches(me.owner)} where id = {id}")
}

fn list_results(
  me: Shipper,
  edit tx: Tx,
  id: Int,
  request: http.Request,
  paging: owned.Wanted<100>,
) -> http.Response {
  wanted = pages.wanted(request, paging)
  search = show_search(me, edit tx, id)
  filter = filters.parse(search.filter)
  criteria = Criteria { filter, free_from: search.free_from, free_to: search.free_to }
  http.json(200, matching.list(edit tx, criteria, wanted).json(filters.write_json))
}

fn list_mails(
  me: Shipper,
  edit tx: Tx,
  id: Int,
  request: http.Request,
  paging: owned.Wanted<20>,
) -> Page<mailed.Entry> {
  wanted = pages.wanted(request, paging)
  mailed.history(edit tx, me.owner, show_search(me, edit tx, id).id, wanted)
}
