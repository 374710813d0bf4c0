// The model's saved searches, and their mail.
import json
import time { Date }
import server/scenarios { PeerResponse, day, set_peer }
import ../failures { Failure }
import ../scenes { all_items }
import ./dates { date_at, ends, today }
import ./fleet { Fleet, renumbered }
import ./shippers { Accounts, Shipper }

// `mails` has the wagons of each mail that it has had, oldest first.
data Search {
  id: Int,
  owner: Shipper,
  filter: Text,
  days: List<Date> = [],
  mails: List<List<Text>> = [],
  mailed: List<Text> = [],  // the same wagons, by the numbers that they have now
  is_newest_unconfirmed: Bool = false,
  failed_days: List<Moment> = [],  // since it last had no failure
}

pub type Searches { list: List<Search> }

// A step picks a search by its place in that list.
pub type SearchIndex = Int where 0 <= it <= 2

pub fn Searches.new() -> Searches { Searches { list: [] } }

// ## Changes

pub fn Searches.save(edit self, accounts: Accounts, owner: Shipper, filter: Str) {
  id = scenes.save_search(accounts.client(owner), filter, owner.name)
  @list.push(Search { id, owner, filter })
}

// The edit leaves out any days, and so removes them.
pub fn Searches.set_filter(edit self, accounts: Accounts, at: SearchIndex, filter: Str) {
  edit search = @list.get(at) else return
  body = scenes.search_json(filter, search.owner.name)
  expect accounts.client(search.owner).put("/searches/{search.id}", body).status() == 204
  search.filter = filter
  search.days = []
}

pub fn Searches.set_days(edit self, accounts: Accounts, at: SearchIndex, days: List<Date>) {
  edit search = @list.get(at) else return
  (from, to) = ends(days)
  body = json.object()
    .put("name", search.owner.name)
    .put("filter", search.filter)
    .put("free_from", "{from}")
    .put("free_to", "{to}")
    .finish()
  expect accounts.client(search.owner).put("/searches/{search.id}", body).status() == 204
  search.days = days
}

pub fn Searches.remove(edit self, accounts: Accounts, at: SearchIndex) {
  if at >= @list.size { return }
  search = @list.remove(at)
  expect accounts.client(search.owner).delete("/searches/{search.id}").status() == 204
}

pub fn Searches.renumber(edit self, from: Str, to: Str) {
  for edit search in @list { search.mailed = renumbered(search.mailed, from, to) }
}

// ## A night's mail

// What the relay does with all of one night's mail.
pub type Relay = accepts | refuses | never_confirms

fn Search.heading(self, on: Date) -> Text {
  start = "These wagons newly match your search \"{@owner.name}\""
  if @days.is_empty() { return "{start}." }
  (from, to) = ends(@days.filter(date => date >= on))
  "{start}, and are free from {from} to {to}."
}

// Compares all the mail of one night: its address, the search that it names, and each of its lines.
pub fn Searches.pass_night(edit self, accounts: Accounts, fleet: Fleet, relay: Relay) {
  var expected = List<(Text, Text, List<Text>)>()
  for edit search in @list {
    new = fleet.find_free(search.filter, search.days, on: date_at(1))
      .filter(number => not search.mailed.has(number))
    if new.is_empty() or relay != :refuses { search.failed_days.clear() }
    if new.is_empty() { continue }
    if relay == :refuses {
      search.failed_days.push((Clock.now() + day).round_down(day))
      continue
    }

    subject = "{new.size} new wagon{if new.size == 1 { "" } else { "s" }} for {search.owner.name}"
    var lines: List<Text> = [search.heading(on: date_at(1)), ""]
    for number in new { lines.push(fleet.line(number, search.filter)) }
    if search.is_newest_unconfirmed {
      lines.push("")
      lines.push(
        "An earlier mail for this search may not have arrived. Its wagons are listed at /searches/{search.id}/mails."
      )
    }

    expected.push((accounts.address(search.owner), subject, lines))
    search.mailed.extend(new)
    search.mails.push(new)
    search.is_newest_unconfirmed = relay == :never_confirms
  }

  response: PeerResponse = match relay {
    :accepts => :ok
    :refuses => :status(550)
    :never_confirms => :drop
  }

  set_peer("smtp", response, optional: true)
  night = scenes.next_night()
  if relay == :refuses { return }
  mailed = night.mails.map(mail => (copy mail.to, copy mail.subject, copy mail.lines))
  expect mailed.sorted() == expected.sorted()
}

// ## What shippers and staff are shown

// The days of a failure's `since` and `at`.
fn Search.failure(self) -> (Moment, Moment)? { (try @failed_days.first(), try @failed_days.last()) }

data Shown is json.Json {
  id: Int,
  name: Text,
  filter: Text,
  free_from: Date?,
  free_to: Date?,
  mail_failure: Failure?,
}

data Entry is json.Json { mail_failure: Failure? }

fn days_of(failure: Failure?) -> (Moment, Moment)? {
  failure.map(shown => (shown.since.round_down(day), shown.at.round_down(day)))
}

pub fn Searches.check(self, accounts: Accounts, fleet: Fleet) {
  for shipper in Shipper.all {
    client = accounts.client(shipper)
    own = @list.filter(search => search.owner == shipper)
    listed_searches = all_items(client, "/searches")
    shown = listed_searches.map(item => json.decode_strict<Shown>(item))
    expect listed_searches == shown.map(search => json.encode(search))
    expect shown.map(
      search => (search.id, search.name[..], search.filter[..], days_of(search.mail_failure))
    ) == own.map(search => (search.id, shipper.name, search.filter[..], search.failure()))

    entry = scenes.admin().get("/shippers").json_at("items.{Int(shipper)}")
    for_staff = json.decode<Entry>(entry).mail_failure
    failing = shown.filter_map(search => copy search.mail_failure)
    expect for_staff?.at == failing.map(failure => failure.at).max()
    expect failing.is_empty() or failing.any(failure => for_staff == failure)

    expect shown.map(search => (search.free_from, search.free_to))
      == own.map(search => (copy search.days.first(), copy search.days.last()))

    for search in own {
      found =
        fleet.find_free(search.filter, search.days, on: today()).map(number => fleet.shown(number))
      expect all_items(client, "/searches/{search.id}/wagons") == found
      if not search.days.is_empty() {
        (from, to) = ends(search.days)
        query = "filter={search.filter.percent_encode()}&free_from={from}&free_to={to}"
        expect all_items(client, "/wagons?{query}") == found
      }

      listed = all_items(client, "/searches/{search.id}/mails")
        .map(mail => json.parse(mail).at("wagons").decode<List<Text>>())
      expect listed == search.mails.reversed()
    }
  }
}
