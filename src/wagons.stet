// Staff keep the wagons' records, and anyone who's signed in may look through them.
import error
import filters
import json { Json }
import server/db { Tx }
import server/http { SignedIn, Staff }
import server/owned
import server/verbs { Verbs }
import ./access
import ./matching
import ./payload { Measure }

pub fn add_routes(edit router: http.Router<Text>) {
  router.query("GET /wagons", list_wagons)
  router.query("GET /wagons/:number", show_wagon)
  router.change("PUT /wagons/:number", put_wagon)
  router.change("DELETE /wagons/:number", remove_wagon)
}

// There's only one way to spell a number, since it's how a mail knows that it has listed a wagon.
type Number = Text where 1 <= it.size <= 32 and it.bytes.all(byte => byte is 'A'..='Z' | '0'..='9')

// It goes on one line of a mail.
type Depot = Text
  where 1 <= it.char_count() <= 100 and not it.char_list().any(char => char.is_unsafe_to_print()),
    "must be 1 to 100 printable characters"

data Wagon is Json {
  tare_kg: Measure,
  axles: Measure,
  length_mm: Measure,
  covered: Bool,
  depot: Depot,
}

data Wanted is http.Query { filter: Text? }

fn list_wagons(
  _: SignedIn<Text>,
  edit tx: Tx,
  wanted: Wanted,
  paging: owned.Wanted<100>,
) -> http.Response {
  filter = if wanted.filter is some(text) { filters.parse(text) } else { filters.everything() }
  page = matching.query(access.wagons(), filter).record_page_in(edit tx, paging.page())
  http.json(200, page.json(filters.write_json))
}

fn show_wagon(_: SignedIn<Text>, edit tx: Tx, number: Number) -> http.Response {
  query = matching.query(access.wagons(), filters.compare("number", :equal, :text(number)))
  page = query.record_page_in(edit tx, db.PageRequest { limit: 1 })
  var body = ""
  filters.write_json(error.found(page.items.first()), edit body)
  http.json(200, body)
}

fn put_wagon(staff: Staff<Text>, edit tx: Tx, number: Str, wagon: Wagon) {
  key = error.check_field("number", Number.of(number), "must be 1 to 32 capitals or digits")
  tx.execute("""
    insert into {access.wagons_for_staff(staff)} (number, tare_kg, axles, length_mm, covered, depot)
    values ({key}, {wagon.tare_kg}, {wagon.axles}, {wagon.length_mm}, {wagon.covered}, {wagon.depot})
    on conflict (number) do update set
      tare_kg = excluded.tare_kg, axles = excluded.axles, length_mm = excluded.length_mm,
      covered = excluded.covered, depot = excluded.depot
    """)
}

fn remove_wagon(staff: Staff<Text>, edit tx: Tx, number: Number) {
  tx.must_change("delete from {access.wagons_for_staff(staff)} where number = {number}")
}
