// Compares searches and their mail with a plain model, which keeps only what was sent and works out
// each payload from SPEC.md's words when it's asked.
import filters
import json
import server/scenarios {
  PeerResponse, TestClient, checkpoint, day, kill, move_clock, set_peer, start, wait,
}
import ./failures { Failure }
import ./scenes { WagonBody }

with scenarios

// ## The fleet

table Class | kg_per_axle: Int | kg_per_meter: Int {
  a         | 16_000           | 5_000
  b2        | 18_000           | 6_400
  c4        | 20_000           | 8_000
  d4        | 22_500           | 8_000
}

// A few values of each, so that ties and both limits come up.
type Three = Int where 0 <= it <= 2
const tares = [22_000, 32_000, 57_606]
const axle_counts = [2, 4, 6]
const lengths = [6_400, 9_001, 14_040]

data Shape { tare: Three, axles: Three, length: Three, covered: Bool, is_at_leeds: Bool }

fn Shape.body(self) -> WagonBody {
  WagonBody {
    tare_kg: tares[@tare],
    axles: axle_counts[@axles],
    length_mm: lengths[@length],
    covered: @covered,
    depot: if @is_at_leeds { "Leeds" } else { "leeds" },
  }
}

type Slot = Int where 0 <= it <= 4

// A class may be given another's limits.
type Change = put_wagon(Slot, Shape) | remove_wagon(Slot) | put_class(Class, Class)

type Model { wagons: Map<Text, WagonBody> = Map(), limits: Map<Text, Class> = Map() }

fn Model.apply(edit self, change: Change) {
  match change {
    :put_wagon(n, shape) => {
      scenes.put_wagon("W{n}", shape.body())
      @wagons["W{n}"] = shape.body()
    }
    :remove_wagon(n) => {
      status = if @wagons.swap_remove("W{n}") is none { 404 } else { 204 }
      expect scenes.admin().delete("/wagons/W{n}").status() == status
    }
    :put_class(class, limits) => {
      scenes.put_class(class.name, limits.kg_per_axle, limits.kg_per_meter)
      @limits[class.name] = limits
    }
  }
}

// Returns the payload, and whether the wagon is unusable.
fn Class.payload_of(self, wagon: WagonBody) -> (Int, Bool) {
  grams = min(@kg_per_axle * wagon.axles * 1000, @kg_per_meter * wagon.length_mm)
  spare_grams = grams - wagon.tare_kg * 1000
  (if spare_grams > 0 { spare_grams / 1000 } else { 0 }, spare_grams < 1000)
}

fn Model.record(self, number: Str) -> filters.Record {
  wagon = @wagons[number]
  var record = filters.Record()
  record["number"] = :text(number)
  record["tare_kg"] = :int(wagon.tare_kg)
  record["axles"] = :int(wagon.axles)
  record["length_mm"] = :int(wagon.length_mm)
  record["covered"] = :bool(wagon.covered)
  record["depot"] = :text(wagon.depot)
  for name in @limits.keys().sorted() {
    (kg, is_unusable) = @limits[name].payload_of(wagon)
    record["payload_{name}"] = :int(kg)
    record["unusable_{name}"] = :bool(is_unusable)
  }

  record
}

fn Model.shown(self, number: Str) -> Text {
  var text = ""
  filters.write_json(@record(number), edit text)
  text
}

fn Model.find(self, text: Str) -> List<Text> {
  filter = filters.parse(text)
  @wagons.keys().sorted().filter(number => {
    filter.matches(@record(number)) else panic("the record has every field that's searched")
  })
}

// Every item of a list, as JSON. The pages are small, so that most lists take several.
fn items(client: TestClient, path: Str) -> List<Text> {
  var all = List<Text>(), after = ""
  loop {
    page = client.get("{path}{if path.has('?') { "&" } else { "?" }}limit=2&after={after}")
    for at in 0..page.int_at("items.size") { all.push(page.json_at("items.{at}")) }
    after = json.parse(page.body).at("next").opt_text() else return all
  }
}

fn Model.check_filter(self, filter: Str) {
  found = items(scenes.admin(), "/wagons?filter={filter.percent_encode()}")
  expect (filter, found) == (filter, @find(filter).map(number => @shown(number)))
}

// Makes a change, and compares every wagon with the model's.
fn Model.change(edit self, change: Change) {
  @apply(change)
  @check_filter("true")
  if change is :put_wagon(n, _) {
    expect scenes.admin().get("/wagons/W{n}").body == @shown("W{n}")
  }
}

// There's one more class, d4, which a change may add.
fn Model.new(first: [Shape]) -> Model {
  var model = Model {}
  for n, shape in first { model.apply(:put_wagon(n, shape)) }
  for class in [Class.a, :b2, :c4] { model.apply(:put_class(class, class)) }
  model
}

// ## Filters

type Comparison = Int where 0 <= it <= 5
const comparisons: List<Text> = ["=", "!=", "<", "<=", ">", ">="]

type Term =
  | payload(Three, Comparison, Three)
  | payloads(Three, Comparison, Three)
  | unusable(Three)
  | measure(Three, Comparison, Three)
  | number(Comparison, Slot)
  | depot(Comparison)
  | depot_like
  | covered

fn Term.text(self) -> Text {
  match self {
    :payload(class, op, kg) =>
      "payload_{Class.all[class].name} {comparisons[op]} {[0, 18_000, 50_000][kg]}"
    :payloads(left, op, right) =>
      "payload_{Class.all[left].name} {comparisons[op]} payload_{Class.all[right].name}"
    :unusable(class) => "unusable_{Class.all[class].name}"
    :measure(0, op, at) => "tare_kg {comparisons[op]} {tares[at]}"
    :measure(1, op, at) => "axles {comparisons[op]} {axle_counts[at]}"
    :measure(_, op, at) => "length_mm {comparisons[op]} {lengths[at]}"
    :number(op, n) => "number {comparisons[op]} 'W{n}'"
    :depot(op) => "depot {comparisons[op]} 'Leeds'"
    :depot_like => "depot like 'LE%s'"
    :covered => "covered"
  }
}

type Condition = only(Term) | without(Term) | both(Term, Term) | either(Term, Term, Term)

fn Condition.text(self) -> Text {
  match self {
    :only(term) => term.text()
    :without(term) => "not {term.text()}"
    :both(left, right) => "{left.text()} and {right.text()}"
    :either(left, a, b) => "{left.text()} or not ({a.text()} and {b.text()})"
  }
}

const searches: List<Text> = [
  "true",
  "payload_c4 >= 58000 and covered = true and depot = 'Leeds'",
  "payload_c4 > 18000 or not covered",
  "payload_a = 0",
  "payload_a < 0 or payload_b2 < 0 or payload_c4 < 0",
  "payload_a != payload_c4",
  "payload_b2 in (14000, 35606, 50000)",
  "payload_b2 < 35606.5",
  "payload_c4 > tare_kg",
  "unusable_b2",
  "not unusable_a and depot contains 'LEE'",
]

test "searches find what the model finds, after any changes" (
  first: [Shape; 5],
  changes: [Change; 6],
  conditions: [Condition; 6],
) {
  set_time_limit(5m)
  scenes.with_server(() => {
    var model = Model.new(first)
    for change in changes { model.change(change) }
    for search in searches { model.check_filter(search) }
    for condition in conditions { model.check_filter(condition.text()) }
  })
}

// A quick run has few generated inputs, so this doesn't leave any field to chance.
test "a change to any one field of a wagon or a class is shown" {
  scenes.with_server(() => {
    shape = Shape { tare: 0, axles: 1, length: 1, covered: true, is_at_leeds: true }
    var model = Model.new([shape, shape])
    for changed in [
      Shape { ..shape, tare: 2 },
      Shape { ..shape, axles: 0 },
      Shape { ..shape, length: 2 },
      Shape { ..shape, covered: false },
      Shape { ..shape, is_at_leeds: false },
    ] {
      model.change(:put_wagon(1, changed))
      model.change(:put_wagon(1, shape))
    }

    model.change(:put_wagon(1, Shape { ..shape, length: 2 }))
    for limits in Class.all {
      model.change(:put_class(:d4, limits))
      shown = scenes.admin().get("/line-classes").json_at("d4")
      expect shown == scenes.limits_json(limits.kg_per_axle, limits.kg_per_meter)
    }
  })
}

// ## Saved searches and their mail

type Shipper = ann | bo

// What the relay does with all of one night's mail.
type Relay = accepts | refuses | never_confirms

type Step =
  | fleet(Change)
  | save(Shipper, Condition)
  | edit_search(Three, Condition)
  | remove_search(Three)
  | move_shipper(Shipper)
  | restart
  | night(Relay)

// `mails` has the wagons of each mail that it has had, oldest first.
data Search {
  id: Int,
  owner: Shipper,
  filter: Text,
  mails: List<List<Text>> = [],
  is_newest_unconfirmed: Bool = false,
  failed_days: List<Moment> = [],  // since it last had no failure
}

// The days of a failure's `since` and `at`.
fn Search.failure(self) -> (Moment, Moment)? { (try @failed_days.first(), try @failed_days.last()) }

data Shown is json.Json { id: Int, name: Text, filter: Text, mail_failure: Failure? }
data Entry is json.Json { mail_failure: Failure? }

fn days_of(failure: Failure?) -> (Moment, Moment)? {
  failure.map(shown => (shown.since.round_down(day), shown.at.round_down(day)))
}

// The lists are by shipper.
type Service {
  fleet: Model,
  clients: List<TestClient>,
  addresses: List<Text>,
  searches: List<Search> = [],
}

fn Service.new(first: [Shape]) -> Service {
  Service {
    fleet: Model.new(first),
    clients: Shipper.all.map(shipper => scenes.add_shipper(shipper.name)),
    addresses: Shipper.all.map(shipper => "{shipper.name}@example.com"),
  }
}

fn Service.take_step(edit self, step: Step) {
  match step {
    :fleet(change) => @fleet.apply(change)
    :save(owner, condition) => {
      id = scenes.save_search(@clients[Int(owner)], condition.text(), owner.name)
      @searches.push(Search { id, owner, filter: condition.text() })
    }
    :edit_search(at, condition) => if edit @searches.get(at) is some(search) {
      body = scenes.search_json(condition.text(), search.owner.name)
      expect @clients[Int(search.owner)].put("/searches/{search.id}", body).status() == 204
      search.filter = condition.text()
    }
    :remove_search(at) => if at < @searches.size {
      search = @searches.remove(at)
      expect @clients[Int(search.owner)].delete("/searches/{search.id}").status() == 204
    }
    :move_shipper(shipper) => {
      @addresses[Int(shipper)] = "new.{@addresses[Int(shipper)]}"
      body = scenes.shipper_json(shipper.name, @addresses[Int(shipper)])
      expect scenes.admin().put("/shippers/{Int(shipper) + 1}", body).status() == 204
    }
    :restart => {
      kill()
      start([])
    }
    :night(relay) => @pass_night(relay)
  }
}

// A wagon's line in a mail has its payload on each class that the filter names.
fn Model.line(self, number: Str, filter: Str) -> Text {
  wagon = @wagons[number]
  var line = "{number}: {wagon.depot}, {if wagon.covered { "covered" } else { "open" }}"
  var named = List<Text>()
  for word in filter.replace(")", "").words() {
    if word.cut('_').1 is some(class) and @limits.has(class) { named.push_unique(class) }
  }

  for class in named {
    (kg, is_unusable) = @limits[class].payload_of(wagon)
    line.add(if is_unusable { ", unusable on {class}" } else { ", {kg} kg on {class}" })
  }

  line
}

// Compares all the mail of one night: its address, the search that it names, and each wagon's line.
fn Service.pass_night(edit self, relay: Relay) {
  var expected = List<(Text, Text, List<Text>)>()
  for edit search in @searches {
    new = @fleet.find(search.filter)
      .filter(number => not search.mails.any(mail => mail.has(number)))
    if new.is_empty() or relay != :refuses { search.failed_days.clear() }
    if new.is_empty() { continue }
    if relay == :refuses {
      search.failed_days.push((Clock.now() + day).round_down(day))
      continue
    }

    subject = "{new.size} new wagon{if new.size == 1 { "" } else { "s" }} for {search.owner.name}"
    var lines = new.map(number => @fleet.line(number, search.filter))
    if search.is_newest_unconfirmed {
      lines.push("")
      lines.push(
        "An earlier mail for this search may not have arrived. Its wagons are listed at /searches/{search.id}/mails."
      )
    }

    expected.push((@addresses[Int(search.owner)], subject, lines))
    search.mails.push(new)
    search.is_newest_unconfirmed = relay == :never_confirms
  }

  response: PeerResponse = match relay {
    :accepts => :ok
    :refuses => :status(550)
    :never_confirms => :drop
  }

  set_peer("smtp", response, optional: true)
  since = checkpoint()
  move_clock(day)
  wait(5s)
  if relay == :refuses { return }
  var mailed = List<(Text, Text, List<Text>)>()
  for address in @addresses {
    for call in since.outgoing_calls("MAIL {address}") {
      mailed.push((address, call.header("subject"), call.body.lines()[2..].map(line => copy line)))
    }
  }

  expect mailed.sorted() == expected.sorted()
  expect since.outgoing_calls("MAIL").size == expected.size
}

fn Service.check_searches(self) {
  for shipper in Shipper.all {
    client = @clients[Int(shipper)]
    own = @searches.filter(search => search.owner == shipper)
    listed_searches = items(client, "/searches")
    shown = listed_searches.map(item => json.decode_strict<Shown>(item))
    expect listed_searches == shown.map(search => json.encode(search))
    expect shown.map(
      search => (search.id, search.name[..], search.filter[..], days_of(search.mail_failure))
    ) == own.map(search => (search.id, shipper.name, search.filter[..], search.failure()))

    entry = scenes.admin().get("/shippers").json_at("items.{Int(shipper)}")
    for_staff = json.decode<Entry>(entry).mail_failure
    failing = shown.filter_map(search => copy search.mail_failure)
    expect for_staff?.at == failing.map(failure => failure.at).max()
    expect failing.is_empty() or failing.any(failure => for_staff == failure)

    for search in own {
      expect items(client, "/searches/{search.id}/wagons")
        == @fleet.find(search.filter).map(number => @fleet.shown(number))
      listed = items(client, "/searches/{search.id}/mails")
        .map(mail => json.parse(mail).at("wagons").decode<List<Text>>())
      expect listed == search.mails.reversed()
    }
  }
}

fn compare_with_model(first: [Shape], rounds: [List<Step>]) {
  scenes.with_server(() => {
    var service = Service.new(first)
    for steps in rounds {
      for step in steps { service.take_step(step) }
      service.check_searches()
      service.pass_night(:accepts)
      service.check_searches()
    }
  })
}

test "saved searches and their mail agree with the model, night after night" (
  first: [Shape; 4],
  conditions: [Condition; 2],
  changes: [Change; 4],
  steps: [Step; 6],
) {
  set_time_limit(10m)
  compare_with_model(first, [
    [:save(:ann, conditions[0]), :save(:bo, conditions[1]), :save(:ann, :only(:covered))],
    [:fleet(changes[0]), :fleet(changes[1])] + steps[..3],
    [:fleet(changes[2]), :fleet(changes[3])] + steps[3..],
  ])
}

test "two shippers' searches agree with the model through each kind of step" {
  light = Shape { tare: 0, axles: 1, length: 2, covered: true, is_at_leeds: true }
  heavy = Shape { tare: 2, axles: 0, length: 1, covered: false, is_at_leeds: false }
  roomy = Condition.only(:payload(2, 5, 2))  // payload_c4 >= 50000
  either = Condition.either(:unusable(0), :payloads(1, 2, 2), :covered)
  compare_with_model(
    [light, heavy, light, Shape { ..light, tare: 1, covered: false }],
    [
      [:save(:ann, roomy), :save(:bo, roomy), :save(:ann, either)],
      [:fleet(:put_class(:c4, :d4)), :move_shipper(:ann), :restart],
      [
        :fleet(:remove_wagon(0)),
        :night(:accepts),
        :fleet(:put_wagon(0, light)),
        :fleet(:put_wagon(1, light)),
      ],
      [
        :fleet(:put_wagon(4, heavy)),
        :edit_search(0, either),
        :remove_search(2),
        :save(:bo, either),
      ],
      [:save(:ann, roomy), :night(:refuses), :save(:ann, either), :restart, :night(:refuses)],
      [:save(:bo, roomy), :night(:never_confirms), :fleet(:put_wagon(3, light)), :night(:refuses)],
    ],
  )
}
