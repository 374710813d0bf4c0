// Helpers for the tests that run the real server beside an empty database, on a simulated network
// and clock. That starts on 2027-03-01, just after 09:00 UTC.
import json
import sql
import tasks
import server/db { Schema }
import server/scenarios {
  Reply, TestClient, as_user, checkpoint, day, host, mail_relay_address, move_clock, wait,
}
import server/test_db
import ./database
import ./fake_relay
import ./inbox { Inbox, mail_since }
import ./main

const admin_token: Str = "the-admin-token-for-tests"

fn settings(relay: Str) -> List<Text> {
  ["ADMIN_TOKEN={admin_token}", "SMTP={relay}", "MAIL_FROM=wagons@example.com"]
}

pub fn with_server(scene: fn()) {
  with_upgraded_server(database.Migrations.steps.size, [], scene)
}

// How many migrations come before check_payloads, create_hire and add_wagon_id.
pub const migrations_before_payload_checks = 8
pub const migrations_before_hires = 15
pub const migrations_before_ids = 18

// The server starts on a database that has had only its first migrations, and then `inserts`.
pub fn with_upgraded_server(migrations: Size, inserts: [Sql], scene: fn()) {
  test_db.run(
    main.main,
    database.Migrations.steps[..migrations],
    settings: settings(mail_relay_address("smtp")).map(text => text[..]),
    inserts: inserts,
    scene,
  )
}

// The server's mail goes to fake_relay, and not to the peer "smtp".
pub fn with_fake_relay(scene: fn()) {
  test_db.run(
    main.main,
    database.Migrations.steps,
    settings: settings(fake_relay.address).map(text => text[..]),
    beside: fake_relay.serve,
    scene,
  )
}

// Starts a second copy, on a machine of its own, which knows the first one as "server".
pub fn start_spare_server() {
  arguments = "{settings(mail_relay_address("smtp")).join(" ")} DATABASE_URL={test_db.url}"
  host("spare")
    .start_service("{arguments.replace("127.0.0.1", "server")} HOST=0.0.0.0 HOSTS=spare PORT=8090")
}

// The same client, calling that copy.
pub fn at_spare(client: TestClient) -> TestClient { client.with_host(host("spare").address()) }

// ## Callers and their replies

fn with_token(name: Str, token: Str) -> TestClient {
  as_user(name).with_header("authorization", "Bearer {token}")
}

pub fn admin() -> TestClient { with_token("admin", admin_token) }

pub fn shipper_json(name: Str, email: Str) -> Text {
  json.object().put("name", name).put("email", email).finish()
}

// Their mail goes to NAME@example.com.
pub fn add_shipper(name: Str) -> TestClient {
  id = admin().post("/shippers", shipper_json(name, "{name}@example.com")).int_at("id")
  with_token(name, admin().post("/shippers/{id}/token", "").text_at("token"))
}

// There's the class c4 and the wagon W1. The scene is given Ann and Bo.
pub fn with_shippers(scene: fn(TestClient, TestClient)) {
  with_server(() => {
    (ann, bo) = (add_shipper("ann"), add_shipper("bo"))
    put_class("c4")
    put_wagon("W1")
    scene(ann, bo)
  })
}

// The field that a 400 names.
pub fn refused_field(reply: Reply) -> Text {
  expect reply.status() == 400
  reply.text_at("field")
}

pub fn is_conflict(reply: Reply, code: Str) -> Bool {
  reply.status() == 409 and reply.text_at("code") == code
}

// Every item of a list, as JSON. The pages are small, so that most lists take several.
pub fn all_items(client: TestClient, path: Str) -> List<Text> {
  var all = List<Text>(), after = ""
  loop {
    page = client.get("{path}{if path.has('?') { "&" } else { "?" }}limit=2&after={after}")
    for at in 0..page.int_at("items.size") { all.push(page.json_at("items.{at}")) }
    after = json.parse(page.body).at("next").opt_text() else return all
  }
}

// ## The fleet

// On C4, this one may carry 58,000 kg.
pub data WagonBody is json.Json {
  tare_kg: Int = 22_000,
  axles: Int = 4,
  length_mm: Int = 14_040,
  covered: Bool = true,
  depot: Text = "Leeds",
}

// Staff whose `PUT` of a wagon only adds, and staff whose `PUT` only edits.
pub fn adder() -> TestClient { admin().with_header("if-none-match", "*") }
pub fn editor() -> TestClient { admin().with_header("if-match", "*") }

pub fn try_put(client: TestClient, number: Str, wagon: WagonBody = WagonBody {}) -> Reply {
  client.put("/wagons/{number}", json.encode(wagon))
}

pub fn put_wagon(number: Str, wagon: WagonBody = WagonBody {}) {
  expect try_put(admin(), number, wagon).status() == 204
}

pub fn add_wagon(number: Str) { expect try_put(adder(), number).status() == 204 }

pub fn number_json(number: Str) -> Text { json.object().put("number", number).finish() }

pub fn try_renumber(number: Str, new_number: Str) -> Reply {
  admin().post("/wagons/{number}/renumber", number_json(new_number))
}

pub fn renumber(number: Str, new_number: Str) {
  expect try_renumber(number, new_number).status() == 204
}

// The numbers of the wagons on a page.
pub fn numbers(page: Reply) -> List<Text> {
  List.filled_by(page.int_at("items.size"), at => page.text_at("items.{at}.number"))
}

pub fn find(filter: Str) -> List<Text> {
  numbers(admin().get("/wagons?filter={filter.percent_encode()}"))
}

pub fn limits_json(kg_per_axle: Int, kg_per_meter: Int) -> Text {
  json.object().put("kg_per_axle", kg_per_axle).put("kg_per_meter", kg_per_meter).finish()
}

// The defaults are C4's limits.
pub fn put_class(name: Str, kg_per_axle: Int = 20_000, kg_per_meter: Int = 8_000) {
  expect admin().put("/line-classes/{name}", limits_json(kg_per_axle, kg_per_meter)).status() == 204
}

// ## Searches and their mail

pub fn search_json(filter: Str, name: Str = "Grain") -> Text {
  json.object().put("name", name).put("filter", filter).finish()
}

pub fn search_with_days(filter: Str, from: Int, to: Int, name: Str = "Grain") -> Text {
  json.object()
    .put("name", name)
    .put("filter", filter)
    .put("free_from", march(from))
    .put("free_to", march(to))
    .finish()
}

pub fn save_search(shipper: TestClient, filter: Str, name: Str = "Grain") -> Int {
  shipper.post("/searches", search_json(filter, name)).int_at("id")
}

// Moves the clock on, and gives the server time to run the searches that are then due.
pub fn pass(time: Duration) {
  move_clock(time)
  wait(5s)
}

// Lets a day pass, and returns that night's mail.
pub fn next_night() -> Inbox {
  since = checkpoint()
  pass(day)
  mail_since(since)
}

// ## Hires

pub fn march(day_of_month: Int) -> Text { "2027-03-{day_of_month.zero_pad(2)}" }

pub data HireBody is json.Json { wagons: List<Text>, from: Text, to: Text, shipper: Int? = none }

// The days are in March.
pub fn hire_json(wagons: List<Text>, from: Int, to: Int, shipper: Int? = none) -> Text {
  json.encode(HireBody { wagons, from: march(from), to: march(to), shipper })
}

pub fn hire(client: TestClient, wagons: List<Text>, from: Int, to: Int) -> Reply {
  client.post("/hires", hire_json(wagons, from, to))
}

pub fn end_json(to: Str) -> Text { json.object().put("to", to).finish() }

pub fn move_end(client: TestClient, id: Int, to: Int) -> Reply {
  client.put("/hires/{id}", end_json(march(to)))
}

// The wagons that a refusal names.
pub fn refused_wagons(reply: Reply) -> List<Text> {
  expect is_conflict(reply, "wagons_taken")
  json.decode<List<Text>>(reply.json_at("wagons"))
}

// It's noon on the 5th, and Ann has hire 1, of W1 and W2 from the 10th to the 20th. W3 is free, and
// all three carry 58,000 kg on C4. The scene is given Ann and Bo.
pub fn with_hire(scene: fn(TestClient, TestClient)) {
  with_shippers((ann, bo) => {
    move_clock(day * 4 + 3h)
    for number in ["W2", "W3"] { put_wagon(number) }
    expect hire(ann, ["W2", "W1"], 10, 20).int_at("id") == 1
    scene(ann, bo)
  })
}

// ## Another program on the same database

pub type Act = run(Sql) | stay_busy(Duration)

pub fn transact(acts: [Act], is_serializable: Bool = true) {
  with db.Pool = db.new_pool(), db.Db = test_db.of_scene() {
    if is_serializable {
      db.serializable(tx => perform(edit tx, acts))
    } else {
      db.read_committed(tx => perform(edit tx, acts))
    }
  }
}

fn perform(edit tx: db.Tx, acts: [Act]) {
  for act in acts {
    match act {
      :run(statement) => tx.execute(sql.unchecked(statement))

      // A transaction can't sleep.
      :stay_busy(time) => {
        until = Clock.now() + time
        while Clock.now() < until { _ = tx.one<Int>(sql.unchecked("select 1")) }
      }
    }
  }
}

pub fn execute(statement: Sql) { transact([:run(statement)]) }

pub fn hold_locks(statements: [Sql], time: Duration) {
  transact(statements.map(statement => Act.run(statement)) + [:stay_busy(time)])
}

// Adds wagons W1 and on. Their tares all differ. Call it before there's a class, or the database
// refuses them for having no payload on it.
pub fn insert_wagons(count: Int) {
  execute("""
    insert into wagon (number, tare_kg, axles, length_mm, covered, depot)
    select 'W' || n, 20000 + n, 4, 14040, true, 'Leeds' from generate_series(1, {count}::int) n
    """)
}

// Holds `lock` for a second, and meanwhile sends each request after its delay. So both have begun
// before either can write what's locked. Returns their replies.
pub fn overlap(
  lock: Sql,
  first: concurrent fn() -> Reply,
  second: concurrent fn() -> Reply,
  delays: (Duration, Duration) = (100ms, 700ms),
) -> (Reply, Reply) {
  (_, first_reply, second_reply) = tasks.all(
    () => hold_locks([lock], 1s),
    () => {
      wait(delays.0)
      first()
    },
    () => {
      wait(delays.1)
      second()
    },
  )

  (first_reply, second_reply)
}
