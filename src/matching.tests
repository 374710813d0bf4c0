// Compares searches and their mail with a plain model, which keeps only what was sent and works out
// each payload from SPEC.md's words when it's asked.
import filters
import json
import time { Date }
import server/scenarios { PeerResponse, TestClient, day, kill, set_peer, start }
import ./failures { Failure }
import ./scenes { WagonBody, try_put }

with scenarios

// ## The fleet

table Class | kg_per_axle: Int | kg_per_meter: Int {
  a         | 16_000           | 5_000
  b2        | 18_000           | 6_400
  c4        | 20_000           | 8_000
  d4        | 22_500           | 8_000
}

// A few values of each, so that ties and both limits come up.
table Tare | kg: Int {
  light    | 22_000
  medium   | 32_000
  heavy    | 57_606
}

table Axles | count: Int {
  two       | 2
  four      | 4
  six       | 6
}

table Length | mm: Int {
  short      | 6_400
  medium     | 9_001
  long       | 14_040
}

data Shape { tare: Tare, axles: Axles, length: Length, covered: Bool, is_at_leeds: Bool }

const light = Shape { tare: :light, axles: :four, length: :long, covered: true, is_at_leeds: true }

fn Shape.body(self) -> WagonBody {
  WagonBody {
    tare_kg: @tare.kg,
    axles: @axles.count,
    length_mm: @length.mm,
    covered: @covered,
    depot: if @is_at_leeds { "Leeds" } else { "leeds" },
  }
}

// A wagon's number is W and its slot.
type Slot = Int where 0 <= it <= 4

// A class may be given another's limits.
type Change =
  | put_wagon(Slot, Shape)
  | add_wagon(Slot, Shape)
  | edit_wagon(Slot, Shape)
  | remove_wagon(Slot)
  | renumber(Slot, Slot)
  | put_class(Class, Class)

// `days` has every day of the hire. One with no owner holds wagons back.
data Hire { id: Int, owner: Shipper?, wagons: List<Text>, days: List<Date> }

type Model {
  wagons: Map<Text, WagonBody> = Map(),
  freed: Set<Text> = Set(),  // by a renumbering, and no wagon has had them since
  limits: Map<Text, Class> = Map(),
  hires: List<Hire> = [],
}

fn today() -> Date { time.date(Clock.now()) }

fn Hire.has_ended(self) -> Bool { @days.all(date => date < today()) }

fn Model.hires_of(self, number: Str) -> List<Hire> {
  @hires.filter(hire => hire.wagons.has(number) and not hire.has_ended())
}

fn is_free(hires: [Hire], number: Str, days: [Date]) -> Bool {
  days.all(date => not hires.any(hire => hire.wagons.has(number) and hire.days.has(date)))
}

fn Model.can_move(self, from: Str, to: Str) -> Bool { @wagons.has(from) and not @wagons.has(to) }

// The wagon that was `from` is now `to`, and nothing that had that number before is.
fn renumbered(numbers: [Text], from: Str, to: Str) -> List<Text> {
  others = numbers.filter(number => number != from and number != to)
  (if numbers.has(from) { others + [copy to] } else { others }).sorted()
}

fn Model.renumber(edit self, from: Str, to: Str) {
  reply = scenes.try_renumber(from, to)
  if @can_move(from, to) {
    expect reply.status() == 204
    @wagons[to] = @wagons.swap_remove(from) else panic("it's there")
    @freed.add(from)
    _ = @freed.swap_remove(to)
    for edit hire in @hires {
      if not hire.has_ended() { hire.wagons = renumbered(hire.wagons, from, to) }
    }
  } else if not @wagons.has(from) {
    expect reply.status() == 404
  } else {
    expect if from == to {
      reply.status() == 204
    } else {
      scenes.is_conflict(reply, "number_in_use")
    }
  }
}

fn Model.save(edit self, staff: TestClient, number: Str, shape: Shape) {
  expect try_put(staff, number, shape.body()).status() == 204
  @wagons[number] = shape.body()
  _ = @freed.swap_remove(number)
}

fn Model.apply(edit self, change: Change) {
  match change {
    :put_wagon(n, shape) if @freed.has("W{n}") =>
      expect scenes.is_conflict(try_put(scenes.admin(), "W{n}", shape.body()), "renumbered")
    :put_wagon(n, shape) => @save(scenes.admin(), "W{n}", shape)
    :add_wagon(n, shape) if @wagons.has("W{n}") =>
      expect try_put(scenes.adder(), "W{n}", shape.body()).status() == 412
    :add_wagon(n, shape) => @save(scenes.adder(), "W{n}", shape)
    :edit_wagon(n, shape) if not @wagons.has("W{n}") =>
      expect try_put(scenes.editor(), "W{n}", shape.body()).status() == 412
    :edit_wagon(n, shape) => @save(scenes.editor(), "W{n}", shape)
    :remove_wagon(n) if not @hires_of("W{n}").is_empty() =>
      expect scenes.is_conflict(scenes.admin().delete("/wagons/W{n}"), "on_hire")
    :remove_wagon(n) => {
      status = if @wagons.swap_remove("W{n}") is none { 404 } else { 204 }
      expect scenes.admin().delete("/wagons/W{n}").status() == status
    }
    :renumber(from, to) => @renumber("W{from}", "W{to}")
    :put_class(class, limits) => {
      scenes.put_class(class.name, limits.kg_per_axle, limits.kg_per_meter)
      @limits[class.name] = limits
    }
  }
}

// Returns the payload, and whether the wagon is unusable.
fn Class.payload_of(self, wagon: WagonBody) -> (Int, Bool) {
  grams = min(@kg_per_axle * wagon.axles * 1000, @kg_per_meter * wagon.length_mm)
  spare_grams = grams - wagon.tare_kg * 1000
  (if spare_grams > 0 { spare_grams / 1000 } else { 0 }, spare_grams < 1000)
}

fn Model.record(self, number: Str) -> filters.Record {
  wagon = @wagons[number]
  var record = filters.Record()
  record["number"] = :text(number)
  record["tare_kg"] = :int(wagon.tare_kg)
  record["axles"] = :int(wagon.axles)
  record["length_mm"] = :int(wagon.length_mm)
  record["covered"] = :bool(wagon.covered)
  record["depot"] = :text(wagon.depot)
  for name in @limits.keys().sorted() {
    (kg, is_unusable) = @limits[name].payload_of(wagon)
    record["payload_{name}"] = :int(kg)
    record["unusable_{name}"] = :bool(is_unusable)
  }

  record
}

fn Model.shown(self, number: Str) -> Text {
  var text = ""
  filters.write_json(@record(number), edit text)
  text
}

fn Model.find(self, text: Str) -> List<Text> {
  filter = filters.parse(text)
  @wagons.keys().sorted().filter(number => {
    filter.matches(@record(number)) else panic("the record has every field that's searched")
  })
}

// What a search finds on that date. It has no days if `days` is empty.
fn Model.find_free(self, filter: Str, days: [Date], on: Date) -> List<Text> {
  left = days.filter(date => date >= on)
  if left.is_empty() and not days.is_empty() { return [] }
  @find(filter).filter(number => is_free(@hires, number, left))
}

// Every item of a list, as JSON. The pages are small, so that most lists take several.
fn items(client: TestClient, path: Str) -> List<Text> {
  var all = List<Text>(), after = ""
  loop {
    page = client.get("{path}{if path.has('?') { "&" } else { "?" }}limit=2&after={after}")
    for at in 0..page.int_at("items.size") { all.push(page.json_at("items.{at}")) }
    after = json.parse(page.body).at("next").opt_text() else return all
  }
}

fn Model.check_filter(self, filter: Str) {
  found = items(scenes.admin(), "/wagons?filter={filter.percent_encode()}")
  expect (filter, found) == (filter, @find(filter).map(number => @shown(number)))
}

// Makes a change, and compares every wagon with the model's.
fn Model.change(edit self, change: Change) {
  @apply(change)
  @check_filter("true")
  if change is :put_wagon(n, _) and @wagons.has("W{n}") {
    expect scenes.admin().get("/wagons/W{n}").body == @shown("W{n}")
  }
}

// There's one more class, d4, which a change may add.
fn Model.new(first: [Shape]) -> Model {
  var model = Model {}
  for n, shape in first { model.apply(:put_wagon(n, shape)) }
  for class in [Class.a, :b2, :c4] { model.apply(:put_class(class, class)) }
  model
}

// ## Filters

table Comparison | sign: Str {
  equal          | "="
  unequal        | "!="
  under          | "<"
  at_most        | "<="
  over           | ">"
  at_least       | ">="
}

table Load | kg: Int {
  kg_0     | 0
  kg_18000 | 18_000
  kg_50000 | 50_000
}

// A filter can't name d4, since it may not have been added.
type NamedClass = Class where it != :d4
type Measure = tare(Tare) | axles(Axles) | length(Length)

type Term =
  | payload(NamedClass, Comparison, Load)
  | payloads(NamedClass, Comparison, NamedClass)
  | unusable(NamedClass)
  | measure(Comparison, Measure)
  | number(Comparison, Slot)
  | depot(Comparison)
  | depot_like
  | covered

fn Term.text(self) -> Text {
  match self {
    :payload(class, op, load) => "payload_{class.name} {op.sign} {load.kg}"
    :payloads(left, op, right) => "payload_{left.name} {op.sign} payload_{right.name}"
    :unusable(class) => "unusable_{class.name}"
    :measure(op, :tare(tare)) => "tare_kg {op.sign} {tare.kg}"
    :measure(op, :axles(axles)) => "axles {op.sign} {axles.count}"
    :measure(op, :length(length)) => "length_mm {op.sign} {length.mm}"
    :number(op, n) => "number {op.sign} 'W{n}'"
    :depot(op) => "depot {op.sign} 'Leeds'"
    :depot_like => "depot like 'LE%s'"
    :covered => "covered"
  }
}

type Condition = only(Term) | without(Term) | both(Term, Term) | either(Term, Term, Term)

fn Condition.text(self) -> Text {
  match self {
    :only(term) => term.text()
    :without(term) => "not {term.text()}"
    :both(left, right) => "{left.text()} and {right.text()}"
    :either(left, a, b) => "{left.text()} or not ({a.text()} and {b.text()})"
  }
}

const searches: List<Text> = [
  "true",
  "payload_c4 >= 58000 and covered = true and depot = 'Leeds'",
  "payload_c4 > 18000 or not covered",
  "payload_a = 0",
  "payload_a < 0 or payload_b2 < 0 or payload_c4 < 0",
  "payload_a != payload_c4",
  "payload_b2 in (14000, 35606, 50000)",
  "payload_b2 < 35606.5",
  "payload_c4 > tare_kg",
  "unusable_b2",
  "not unusable_a and depot contains 'LEE'",
]

test "searches find what the model finds, after any changes" (
  first: [Shape; 5],
  changes: [Change; 6],
  conditions: [Condition; 6],
) {
  set_time_limit(5m)
  scenes.with_server(() => {
    var model = Model.new(first)
    for change in changes { model.change(change) }
    for search in searches { model.check_filter(search) }
    for condition in conditions { model.check_filter(condition.text()) }
  })
}

type Kind = put_wagon | add_wagon | edit_wagon | remove_wagon | renumber
type LowSlot = Slot where it <= 2

// There are only three numbers, so that each is freed, taken and left again.
test "adding, editing, removing and renumbering in any order agree with the model" (
  steps: [(Kind, LowSlot, LowSlot, Shape); 40],
) {
  set_time_limit(5m)
  scenes.with_server(() => {
    var model = Model.new([light])
    for (kind, n, other, shape) in steps {
      model.change(match kind {
        :put_wagon => :put_wagon(n, shape)
        :add_wagon => :add_wagon(n, shape)
        :edit_wagon => :edit_wagon(n, shape)
        :remove_wagon => :remove_wagon(n)
        :renumber => :renumber(n, other)
      })
    }
  })
}

// A quick run has few generated inputs, so this doesn't leave any field to chance.
test "a change to any one field of a wagon or a class is shown" {
  scenes.with_server(() => {
    shape = Shape { ..light, length: :medium }
    var model = Model.new([shape, shape])
    for changed in [
      Shape { ..shape, tare: :heavy },
      Shape { ..shape, axles: :two },
      Shape { ..shape, length: :long },
      Shape { ..shape, covered: false },
      Shape { ..shape, is_at_leeds: false },
    ] {
      model.change(:put_wagon(1, changed))
      model.change(:put_wagon(1, shape))
    }

    model.change(:put_wagon(1, Shape { ..shape, length: :long }))
    for limits in Class.all {
      model.change(:put_class(:d4, limits))
      shown = scenes.admin().get("/line-classes").json_at("d4")
      expect shown == scenes.limits_json(limits.kg_per_axle, limits.kg_per_meter)
    }
  })
}

// ## Saved searches and their mail

type Shipper = ann | bo

// What the relay does with all of one night's mail.
type Relay = accepts | refuses | never_confirms

// Days, counted from today. They're few, so that they often overlap, pass or are out of order.
type Offset = Int where -1 <= it <= 4
type ExtraDays = Int where 0 <= it <= 3
data Span { start: Offset, extra_days: ExtraDays }

fn date_at(offset: Int) -> Date { today().plus_days(offset) else panic("it's in 2027") }

fn Span.days(self) -> List<Date> { date_at(@start).through(date_at(@start + @extra_days)) }

// A hire or a search is picked by its place in the model's list.
type HireIndex = Int where 0 <= it <= 2
type SearchIndex = Int where 0 <= it <= 2

// A caller of none is staff.
type Hiring =
  | hire(Shipper?, Slot, Slot, Span)
  | move_end(Shipper?, HireIndex, Offset)
  | cancel(Shipper?, HireIndex)
  | set_days(SearchIndex, Span)

type Step =
  | fleet(Change)
  | hiring(Hiring)
  | save(Shipper, Condition)
  | edit_search(SearchIndex, Condition)
  | remove_search(SearchIndex)
  | move_shipper(Shipper)
  | restart
  | night(Relay)

// `mails` has the wagons of each mail that it has had, oldest first.
data Search {
  id: Int,
  owner: Shipper,
  filter: Text,
  days: List<Date> = [],
  mails: List<List<Text>> = [],
  mailed: List<Text> = [],  // the same wagons, by the numbers that they have now
  is_newest_unconfirmed: Bool = false,
  failed_days: List<Moment> = [],  // since it last had no failure
}

// The days of a failure's `since` and `at`.
fn Search.failure(self) -> (Moment, Moment)? { (try @failed_days.first(), try @failed_days.last()) }

data Shown is json.Json {
  id: Int,
  name: Text,
  filter: Text,
  free_from: Date?,
  free_to: Date?,
  mail_failure: Failure?,
}

data Entry is json.Json { mail_failure: Failure? }

fn days_of(failure: Failure?) -> (Moment, Moment)? {
  failure.map(shown => (shown.since.round_down(day), shown.at.round_down(day)))
}

// The lists are by shipper.
type Service {
  fleet: Model,
  clients: List<TestClient>,
  addresses: List<Text>,
  searches: List<Search> = [],
}

fn Service.new(first: [Shape]) -> Service {
  Service {
    fleet: Model.new(first),
    clients: Shipper.all.map(shipper => scenes.add_shipper(shipper.name)),
    addresses: Shipper.all.map(shipper => "{shipper.name}@example.com"),
  }
}

fn Service.take_step(edit self, step: Step) {
  match step {
    :fleet(change) => {
      if change is :renumber(from, to) and @fleet.can_move("W{from}", "W{to}") {
        for edit search in @searches {
          search.mailed = renumbered(search.mailed, "W{from}", "W{to}")
        }
      }

      @fleet.apply(change)
    }
    :hiring(:hire(caller, a, b, span)) =>
      @hire(caller, Set.of(["W{a}", "W{b}"]).keys(), span.days())
    :hiring(:move_end(caller, at, to)) => @move_end(caller, at, date_at(to))
    :hiring(:cancel(caller, at)) => @cancel(caller, at)
    :hiring(:set_days(at, span)) => if edit @searches.get(at) is some(search) {
      search.days = span.days()
      (from, to) = ends(search.days)
      body = json.object()
        .put("name", search.owner.name)
        .put("filter", search.filter)
        .put("free_from", "{from}")
        .put("free_to", "{to}")
        .finish()
      expect @clients[Int(search.owner)].put("/searches/{search.id}", body).status() == 204
    }
    :save(owner, condition) => {
      id = scenes.save_search(@clients[Int(owner)], condition.text(), owner.name)
      @searches.push(Search { id, owner, filter: condition.text() })
    }
    :edit_search(at, condition) => if edit @searches.get(at) is some(search) {
      body = scenes.search_json(condition.text(), search.owner.name)
      expect @clients[Int(search.owner)].put("/searches/{search.id}", body).status() == 204
      search.filter = condition.text()
      search.days = []
    }
    :remove_search(at) => if at < @searches.size {
      search = @searches.remove(at)
      expect @clients[Int(search.owner)].delete("/searches/{search.id}").status() == 204
    }
    :move_shipper(shipper) => {
      @addresses[Int(shipper)] = "new.{@addresses[Int(shipper)]}"
      body = scenes.shipper_json(shipper.name, @addresses[Int(shipper)])
      expect scenes.admin().put("/shippers/{Int(shipper) + 1}", body).status() == 204
    }
    :restart => {
      kill()
      start([])
    }
    :night(relay) => @pass_night(relay)
  }
}

fn ends(days: [Date]) -> (Date, Date) { (days[0], days[days.size - 1]) }

fn Service.client(self, caller: Shipper?) -> TestClient {
  if caller is some(shipper) { @clients[Int(shipper)] } else { scenes.admin() }
}

fn Hire.is_for(self, caller: Shipper?) -> Bool { caller is none or caller == @owner }

fn Service.hire(edit self, owner: Shipper?, wagons: List<Text>, days: List<Date>) {
  (from, to) = ends(days)
  body = scenes.HireBody { wagons, from: "{from}", to: "{to}" }
  reply = @client(owner).post("/hires", json.encode(body))
  taken = wagons.sorted().filter(number => not is_free(@fleet.hires, number, days))
  if from < today() or wagons.any(number => not @fleet.wagons.has(number)) {
    expect reply.status() == 400
  } else if not taken.is_empty() {
    expect scenes.refused_wagons(reply) == taken
  } else {
    expect reply.status() == 201
    @fleet.hires.push(Hire { id: reply.int_at("id"), owner, wagons: wagons.sorted(), days })
  }
}

fn Service.move_end(edit self, caller: Shipper?, at: HireIndex, to: Date) {
  hire = copy @fleet.hires.get(at) else return
  reply = @client(caller).put("/hires/{hire.id}", scenes.end_json("{to}"))
  others = @fleet.hires.filter(other => other.id != hire.id)
  days = hire.days[0].through(to)

  // Its days that have passed were its own, whichever wagons had these numbers then.
  left = days.filter(date => date >= today())
  taken = hire.wagons.filter(number => not is_free(others, number, left))
  if not hire.is_for(caller) {
    expect reply.status() == 404
  } else if to < today() or to < hire.days[0] {
    expect reply.status() == 400
  } else if hire.has_ended() {
    expect scenes.is_conflict(reply, "hire_ended")
  } else if not taken.is_empty() {
    expect scenes.refused_wagons(reply) == taken
  } else {
    expect reply.status() == 204
    @fleet.hires[at].days = days
  }
}

fn Service.cancel(edit self, caller: Shipper?, at: HireIndex) {
  hire = copy @fleet.hires.get(at) else return
  reply = @client(caller).delete("/hires/{hire.id}")
  if not hire.is_for(caller) {
    expect reply.status() == 404
  } else if caller is not none and hire.days[0] <= today() {
    expect scenes.is_conflict(reply, "hire_started")
  } else {
    expect reply.status() == 204
    _ = @fleet.hires.remove(at)
  }
}

data ShownHire is json.Json { id: Int, shipper: Int?, wagons: List<Text>, from: Date, to: Date }

fn Hire.shown(self) -> Text {
  (from, to) = ends(@days)
  shipper = @owner.map(owner => Int(owner) + 1)
  json.encode(ShownHire { id: @id, shipper, wagons: @wagons, from, to })
}

fn Service.check_hires(self) {
  for caller in [some(Shipper.ann), some(Shipper.bo), none] {
    own = @fleet.hires.filter(hire => hire.is_for(caller))
    expect items(@client(caller), "/hires") == own.map(hire => hire.shown())
  }

  for number, _ in @fleet.wagons {
    taken = @fleet.hires_of(number).map(hire => ends(hire.days)).sorted()
    expect items(@client(:bo), "/wagons/{number}/hires")
      == taken.map(((from, to)) => json.object().put("from", "{from}").put("to", "{to}").finish())
  }
}

// A wagon's line in a mail has its payload on each class that the filter names.
fn Model.line(self, number: Str, filter: Str) -> Text {
  wagon = @wagons[number]
  var line = "{number}: {wagon.depot}, {if wagon.covered { "covered" } else { "open" }}"
  var named = List<Text>()
  for word in filter.replace(")", "").words() {
    if word.cut('_').1 is some(class) and @limits.has(class) { named.push_unique(class) }
  }

  for class in named {
    (kg, is_unusable) = @limits[class].payload_of(wagon)
    line.add(if is_unusable { ", unusable on {class}" } else { ", {kg} kg on {class}" })
  }

  line
}

fn Search.heading(self, on: Date) -> Text {
  start = "These wagons newly match your search \"{@owner.name}\""
  if @days.is_empty() { return "{start}." }
  (from, to) = ends(@days.filter(date => date >= on))
  "{start}, and are free from {from} to {to}."
}

// Compares all the mail of one night: its address, the search that it names, and each of its lines.
fn Service.pass_night(edit self, relay: Relay) {
  var expected = List<(Text, Text, List<Text>)>()
  for edit search in @searches {
    new = @fleet.find_free(search.filter, search.days, on: date_at(1))
      .filter(number => not search.mailed.has(number))
    if new.is_empty() or relay != :refuses { search.failed_days.clear() }
    if new.is_empty() { continue }
    if relay == :refuses {
      search.failed_days.push((Clock.now() + day).round_down(day))
      continue
    }

    subject = "{new.size} new wagon{if new.size == 1 { "" } else { "s" }} for {search.owner.name}"
    var lines: List<Text> = [search.heading(on: date_at(1)), ""]
    for number in new { lines.push(@fleet.line(number, search.filter)) }
    if search.is_newest_unconfirmed {
      lines.push("")
      lines.push(
        "An earlier mail for this search may not have arrived. Its wagons are listed at /searches/{search.id}/mails."
      )
    }

    expected.push((@addresses[Int(search.owner)], subject, lines))
    search.mailed.extend(new)
    search.mails.push(new)
    search.is_newest_unconfirmed = relay == :never_confirms
  }

  response: PeerResponse = match relay {
    :accepts => :ok
    :refuses => :status(550)
    :never_confirms => :drop
  }

  set_peer("smtp", response, optional: true)
  night = scenes.next_night()
  if relay == :refuses { return }
  mailed = night.mails.map(mail => (copy mail.to, copy mail.subject, copy mail.lines))
  expect mailed.sorted() == expected.sorted()
}

fn Service.check_searches(self) {
  for shipper in Shipper.all {
    client = @clients[Int(shipper)]
    own = @searches.filter(search => search.owner == shipper)
    listed_searches = items(client, "/searches")
    shown = listed_searches.map(item => json.decode_strict<Shown>(item))
    expect listed_searches == shown.map(search => json.encode(search))
    expect shown.map(
      search => (search.id, search.name[..], search.filter[..], days_of(search.mail_failure))
    ) == own.map(search => (search.id, shipper.name, search.filter[..], search.failure()))

    entry = scenes.admin().get("/shippers").json_at("items.{Int(shipper)}")
    for_staff = json.decode<Entry>(entry).mail_failure
    failing = shown.filter_map(search => copy search.mail_failure)
    expect for_staff?.at == failing.map(failure => failure.at).max()
    expect failing.is_empty() or failing.any(failure => for_staff == failure)

    expect shown.map(search => (search.free_from, search.free_to))
      == own.map(search => (copy search.days.first(), copy search.days.last()))

    for search in own {
      found = @fleet.find_free(search.filter, search.days, on: today())
        .map(number => @fleet.shown(number))
      expect items(client, "/searches/{search.id}/wagons") == found
      if not search.days.is_empty() {
        (from, to) = ends(search.days)
        query = "filter={search.filter.percent_encode()}&free_from={from}&free_to={to}"
        expect items(client, "/wagons?{query}") == found
      }

      listed = items(client, "/searches/{search.id}/mails")
        .map(mail => json.parse(mail).at("wagons").decode<List<Text>>())
      expect listed == search.mails.reversed()
    }
  }
}

fn compare_with_model(first: [Shape], rounds: [List<Step>]) {
  scenes.with_server(() => {
    var service = Service.new(first)
    for steps in rounds {
      for step in steps { service.take_step(step) }
      service.check_searches()
      service.check_hires()
      service.pass_night(:accepts)
      service.check_searches()
    }
  })
}

test "saved searches and their mail agree with the model, night after night" (
  first: [Shape; 4],
  conditions: [Condition; 2],
  changes: [Change; 4],
  steps: [Step; 6],
) {
  set_time_limit(10m)
  compare_with_model(first, [
    [:save(:ann, conditions[0]), :save(:bo, conditions[1]), :save(:ann, :only(:covered))],
    [:fleet(changes[0]), :fleet(changes[1])] + steps[..3],
    [:fleet(changes[2]), :fleet(changes[3])] + steps[3..],
  ])
}

test "two shippers' searches agree with the model through each kind of step" {
  heavy = Shape { tare: :heavy, axles: :two, length: :medium, covered: false, is_at_leeds: false }
  roomy = Condition.only(:payload(:c4, :at_least, :kg_50000))
  either = Condition.either(:unusable(:a), :payloads(:b2, :under, :c4), :covered)
  compare_with_model(
    [light, heavy, light, Shape { ..light, tare: :medium, covered: false }],
    [
      [:save(:ann, roomy), :save(:bo, roomy), :save(:ann, either)],
      [:fleet(:put_class(:c4, :d4)), :move_shipper(:ann), :restart],
      [
        :fleet(:remove_wagon(0)),
        :night(:accepts),
        :fleet(:put_wagon(0, light)),
        :fleet(:put_wagon(1, light)),
      ],
      [
        :fleet(:put_wagon(4, heavy)),
        :edit_search(0, either),
        :remove_search(2),
        :save(:bo, either),
      ],
      [:save(:ann, roomy), :night(:refuses), :save(:ann, either), :restart, :night(:refuses)],
      [:save(:bo, roomy), :night(:never_confirms), :fleet(:put_wagon(3, light)), :night(:refuses)],
    ],
  )
}

test "hires and searches with days agree with the model, night after night" (
  hires: [(Shipper?, Span); 3],
  days: [Span; 2],
  hirings: [Hiring; 12],
  changes: [Change; 2],
) {
  set_time_limit(10m)
  var first: List<Step> = [:save(:ann, :only(:covered)), :save(:bo, :only(:covered))]
  for at, span in days { first.push(:hiring(:set_days(at, span))) }
  for at, (caller, span) in hires { first.push(:hiring(:hire(caller, at, at + 1, span))) }
  later = hirings.map(hiring => Step.hiring(hiring))
  compare_with_model(
    [light, light, light, light],
    [first, copy later[..4], later[4..8] + [:fleet(changes[0])], later[8..] + [:fleet(changes[1])]],
  )
}

test "hires agree with the model through each kind of step" {
  soon = Span { start: 1, extra_days: 1 }
  next = Span { start: 3, extra_days: 1 }
  compare_with_model(
    [light, light, light, light],
    [
      [
        :save(:ann, :only(:covered)),
        :hiring(:set_days(0, Span { start: -1, extra_days: 3 })),
        :save(:bo, :only(:covered)),
        :hiring(:set_days(1, Span { start: 2, extra_days: 3 })),
        :hiring(:hire(:ann, 1, 0, soon)),
        :hiring(:hire(:bo, 1, 2, soon)),
        :hiring(:hire(:bo, 1, 2, next)),
        :hiring(:hire(none, 3, 3, soon)),
      ],
      [
        :hiring(:move_end(:ann, 0, 2)),
        :hiring(:move_end(:bo, 0, 0)),
        :hiring(:move_end(:ann, 0, 0)),
        :hiring(:cancel(:ann, 0)),
        :fleet(:remove_wagon(0)),
      ],
      [:hiring(:move_end(none, 0, 0)), :fleet(:remove_wagon(0)), :hiring(:cancel(:bo, 1))],
      [:fleet(:put_wagon(0, light)), :night(:refuses), :edit_search(0, :only(:covered))],
    ],
  )
}

test "renumbered wagons agree with the model, in hires and in mail, night after night" (
  hires: [(Shipper?, Span); 2],
  moves: [(Slot, Slot); 12],
  changes: [Change; 4],
  hirings: [Hiring; 4],
) {
  set_time_limit(10m)
  var rounds: List<List<Step>> = [
    [:save(:ann, :only(:covered)), :save(:bo, :only(:number(:under, 2)))],
  ]
  for at, (caller, span) in hires { rounds[0].push(:hiring(:hire(caller, at, at + 1, span))) }
  for at in 0..4 {
    steps = moves[at * 3..at * 3 + 3].map(((from, to)) => Step.fleet(:renumber(from, to)))
    rounds.push(steps + [:fleet(changes[at]), :hiring(hirings[at])])
  }

  compare_with_model([light, light, Shape { ..light, covered: false }], rounds)
}

test "wagons that swap numbers, or take a removed one's, agree with the model" {
  swap: List<Step> = [:fleet(:renumber(0, 4)), :fleet(:renumber(2, 0)), :fleet(:renumber(4, 2))]
  compare_with_model(
    [light, light, Shape { ..light, covered: false }],
    [
      [
        :save(:ann, :only(:covered)),
        :save(:bo, :only(:number(:equal, 0))),
        :hiring(:hire(:ann, 0, 1, Span { start: 0, extra_days: 1 })),
        :hiring(:hire(:bo, 2, 2, Span { start: 0, extra_days: 3 })),
      ],
      swap + [:fleet(:renumber(0, 1)), :fleet(:renumber(1, 1)), :fleet(:renumber(3, 1))],
      swap + [:fleet(:add_wagon(4, light)), :hiring(:move_end(:bo, 1, 3))],
      [:fleet(:remove_wagon(1)), :fleet(:renumber(2, 1)), :fleet(:put_wagon(1, light))],
      [:fleet(:renumber(1, 3)), :fleet(:add_wagon(1, light)), :fleet(:renumber(3, 2))],
    ],
  )
}
