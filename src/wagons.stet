// Staff keep the wagons' records, and anyone who's signed in may look through them.
import error
import filters
import json { Json }
import time { Date }
import server/db { Page, Tx }
import server/http { SignedIn, Staff }
import server/owned
import server/verbs { Verbs }
import ./access
import ./days { Days }
import ./fleet { Number, Wagon }
import ./matching { Criteria }
import ./pages
import ./replies { bad_field }
import ./taken

pub fn add_routes(edit router: http.Router<Text>) {
  router.query("GET /wagons", list_wagons)
  router.query("GET /wagons/:number", show_wagon)
  router.query("GET /wagons/:number/hires", list_taken_days)
  router.change("PUT /wagons/:number", put_wagon)
  router.change("DELETE /wagons/:number", remove_wagon)
  router.change("POST /wagons/:number/renumber", renumber_wagon)
}

data Wanted is http.Query { filter: Text?, free_from: Date?, free_to: Date? }

fn list_wagons(
  _: SignedIn<Text>,
  edit tx: Tx,
  wanted: Wanted,
  request: http.Request,
  paging: owned.Wanted<100>,
) -> http.Response {
  wanted_page = pages.wanted(request, paging, other_names: ["filter", "free_from", "free_to"])
  filter = if wanted.filter is some(text) { filters.parse(text) } else { filters.everything() }
  criteria = Criteria { filter, free_from: wanted.free_from, free_to: wanted.free_to }
  http.json(200, matching.list(edit tx, criteria, wanted_page).json(filters.write_json))
}

fn show_wagon(_: SignedIn<Text>, edit tx: Tx, number: Number) -> http.Response {
  filter = filters.compare("number", :equal, :text(number))
  page = matching.list(edit tx, Criteria { filter }, db.PageRequest { limit: 1 })
  var body = ""
  filters.write_json(error.found(page.items.first()), edit body)
  http.json(200, body)
}

fn list_taken_days(
  _: SignedIn<Text>,
  edit tx: Tx,
  number: Number,
  request: http.Request,
  paging: owned.Wanted<100>,
) -> Page<Days> {
  wanted = pages.wanted(request, paging)
  if not fleet.has_wagon(edit tx, number) { fail error.not_found() }
  taken.days_of(edit tx, number, wanted)
}

fn check_number(number: Str) -> Number {
  Number.of(number) else fail bad_field("number", "must be 1 to 32 capitals or digits")
}

fn intent_of(request: http.Request) -> fleet.Intent {
  match (request.header("if-match"), request.header("if-none-match")) {
    (none, none) => :add_or_edit
    (some("*"), none) => :only_edit
    (none, some("*")) => :only_add
    else => fail error.bad_request("send `If-Match: *`, `If-None-Match: *` or neither")
  }
}

fn put_wagon(staff: Staff<Text>, edit tx: Tx, request: http.Request, number: Str, wagon: Wagon) {
  key = check_number(number)
  intent = intent_of(request)
  fleet.save_wagon(edit tx, access.lock_fleet(staff, edit tx), key, wagon, intent)
}

fn remove_wagon(staff: Staff<Text>, edit tx: Tx, number: Number) {
  fleet.remove_wagon(edit tx, access.lock_fleet(staff, edit tx), number)
}

data NewNumber is Json { number: Text }

fn renumber_wagon(staff: Staff<Text>, edit tx: Tx, number: Number, new: NewNumber) {
  new_number = check_number(new.number)
  fleet.renumber_wagon(edit tx, access.lock_fleet(staff, edit tx), number, new_number)
}
