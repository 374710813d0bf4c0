// What shippers, staff and the log are told when the relay turns a mail down.
import json
import server/scenarios {
  TestClient, anonymous, becomes_true, checkpoint, day, kill, move_clock, start, wait,
}
import server/two_worlds
import ./fake_relay { FakeRelay, Relay, Rule, Stage }
import ./scenes {
  add_shipper, admin, pass, put_class, put_wagon, save_search, search_json, shipper_json,
  with_fake_relay,
}

with scenarios, Relay = FakeRelay()

// Ann has search 1, which W1 is new to.
fn with_ann(scene: fn(TestClient)) {
  with_fake_relay(() => {
    put_class("c4")
    put_wagon("W1")
    ann = add_shipper("ann")
    _ = save_search(ann, "payload_c4 >= 58000")
    scene(ann)
  })
}

// Each mail that has arrived, as its address and its wagons.
fn delivered() -> List<Text> {
  Relay.delivered.map(mail => "{mail.to} {mail.wagons.join(" ")}")
}

// An item's `mail_failure`, which has to be four values or left out.
fn failure_in(item: Str) -> Failure? {
  if not item.contains("mail_failure") { return none }
  json.decode_strict<Failure>(json.parse(item).at("mail_failure").json())
}

// It has to be the same in the shipper's list.
fn failure_of(shipper: TestClient, id: Int = 1) -> Failure? {
  search = shipper.get("/searches/{id}")
  expect search.status() == 200 and shipper.get("/searches").body.contains(search.body)
  failure_in(search.body)
}

fn shown_to_staff(shipper_id: Int = 1) -> Failure? {
  failure_in(admin().get("/shippers").json_at("items.{shipper_id - 1}"))
}

// For a shipper with one search, so staff have to see the same.
fn expect_failure(shipper: TestClient, outcome: Outcome, reason: Str) -> Failure {
  failure = failure_of(shipper) else panic("the search has no mail_failure")
  expect (failure.outcome, failure.reason) == (outcome, reason) and shown_to_staff() == failure
  failure
}

fn is_clear(shipper: TestClient) -> Bool {
  failure_of(shipper) is none and shown_to_staff() is none
}

const no_such_user: Str = "550 5.1.1 no such user"
const spam: Str = "554 5.7.1 looks like spam"

// The relay refuses Ann's address from now on, and a night passes.
fn refuse_ann(ann: TestClient) -> Failure {
  Relay.follow(Rule { stage: :recipient, words: no_such_user, to: "ann@example.com" })
  night = Clock.now() + day
  pass(day)
  failure = expect_failure(ann, :refused, no_such_user)
  expect night <= failure.at <= Clock.now()
  failure
}

test "a mistyped address is shown until mail gets through, and loses no wagon" {
  with_ann(ann => {
    bo = add_shipper("bo")
    _ = save_search(bo, "covered")
    first = refuse_ann(ann)
    expect first.since == first.at
    expect ann.get("/searches/1/mails").int_at("items.size") == 0
    expect delivered() == ["bo@example.com W1"] and failure_of(bo, 2) is none
    expect shown_to_staff(2) is none

    put_wagon("W2")
    second = refuse_ann(ann)
    expect second.since == first.since and day <= second.at - first.at <= day + 10s

    expect admin().put("/shippers/1", shipper_json("ann", "ann@example.org")).status() == 204
    expect ann.put("/searches/1", search_json("covered")).status() == 204
    expect failure_of(ann) == second and shown_to_staff() == second

    pass(day)
    expect delivered()[2..] == ["ann@example.org W1 W2"] and is_clear(ann)
  })
}

test "a mail that's called spam is shown as deferred, until it goes a quarter of an hour later" {
  with_ann(ann => {
    Relay.follow(Rule { stage: :last_line, words: spam })
    pass(day)
    _ = expect_failure(ann, :deferred, spam)

    Relay.follow(none)
    pass(15m)
    expect delivered() == ["ann@example.com W1"] and is_clear(ann)
  })
}

test "a later failure replaces all but `since`, even if it comes after the mail's last line" {
  with_ann(ann => {
    first = refuse_ann(ann)
    Relay.follow(Rule { stage: :last_line, words: spam })
    pass(day)
    second = expect_failure(ann, :deferred, spam)
    expect second.since == first.since and second.at > first.at
  })
}

test "a run that finds nothing clears the failure, and the next one starts afresh" {
  with_ann(ann => {
    first = refuse_ann(ann)
    expect admin().delete("/wagons/W1").status() == 204
    Relay.follow(none)
    pass(day)
    expect delivered().is_empty() and is_clear(ann)

    put_wagon("W1")
    second = refuse_ann(ann)
    expect second.since == second.at and second.since > first.since
  })
}

test "a mail from before the failure doesn't clear it" {
  last_answer = each(some(copy "250 ok"), none)
  with_ann(ann => {
    Relay.follow(Rule { stage: :last_line, words: last_answer })
    pass(day)
    put_wagon("W2")
    first = refuse_ann(ann)
    expect refuse_ann(ann).since == first.since
  })
}

test "staff see the failure of the search that's left, and nothing else of it" {
  with_ann(ann => {
    _ = save_search(ann, "covered = true")
    Relay.follow(Rule { stage: :recipient, words: no_such_user })
    pass(day)
    [some(first), some(second)] = [failure_of(ann, 1), failure_of(ann, 2)] else panic("both failed")
    (later, other) = if first.at > second.at { (1, second) } else { (2, first) }
    expect ann.delete("/searches/{later}").status() == 204
    entry = json.object().put("id", 1).put("name", "ann").put("email", "ann@example.com")
    expect admin().get("/shippers").json_at("items.0") == entry.put("mail_failure", other).finish()

    expect ann.delete("/searches/{3 - later}").status() == 204
    expect shown_to_staff() is none
  })
}

// The third search has no mail, and so no failure.
test "staff see a shipper's latest failure, whichever search has it" {
  latest = each(1, 2)
  with_ann(ann => {
    for filter in ["covered", "not covered"] { _ = save_search(ann, filter) }
    Relay.follow(Rule { stage: :recipient, words: no_such_user })
    pass(day)

    Relay.follow(Rule { stage: :last_line, words: spam })
    scenes.execute(
      if latest == 1 {
        "update search set due_at = now() where id = 1"
      } else {
        "update search set due_at = now() where id = 2"
      }
    )

    pass(1m)
    expect failure_of(ann, 3 - latest) is some(earlier) and earlier.reason == no_such_user
    expect failure_of(ann, latest) is some(later) and later.reason == spam
    expect shown_to_staff() == failure_of(ann, latest)
  })
}

test "Bo can't tell that Ann's mail is failing" {
  set_time_limit(5m)
  two_worlds.run(with_fake_relay, worlds => {
    (ann, bo) = (add_shipper("ann"), add_shipper("bo"))
    put_wagon("W1")
    _ = save_search(ann, "covered")
    _ = save_search(bo, "covered")
    Relay.follow(Rule { stage: :recipient, words: no_such_user, to: "typo@example.com" })
    _ = worlds.secretly(
      owner: ann,
      outsiders: [bo, anonymous()],
      () => admin().put("/shippers/1", shipper_json("ann", "typo@example.com")),
    )

    pass(day)
    expect (failure_of(ann) is none) == delivered().has("ann@example.com W1")
  })
}

test "an unconfirmed mail clears the failure" {
  with_ann(ann => {
    _ = refuse_ann(ann)
    Relay.follow(Rule { stage: :last_line, words: none })
    pass(day)
    expect ann.get("/searches/1/mails").text_at("items.0.status") == "unconfirmed"
    expect is_clear(ann)
  })
}

test "so does one that a crash left unconfirmed, even if the relay then turns the service away" {
  with_ann(ann => {
    _ = refuse_ann(ann)
    Relay.follow(Rule { stage: :last_line, words: "250-and then silence" })
    pass(day)
    kill()
    Relay.follow(Rule { stage: :greeting, words: "554 go away" })
    scenes.execute("""
      insert into wagon select 'W2', tare_kg, axles, length_mm, covered, depot, payload_kg, unusable
      from wagon
      """)
    start([])
    expect ann.get("/searches/1/mails").text_at("items.0.status") == "unconfirmed"
    expect becomes_true(1m, () => shown_to_staff() is none) and is_clear(ann)
  })
}

test "a failure outlasts a restart and a relay that can't be reached" {
  with_ann(ann => {
    first = refuse_ann(ann)
    kill()
    start(["SMTP=127.0.0.1:2526"])
    since = checkpoint()
    pass(day)
    expect since.was_logged("the relay") and failure_of(ann) == first
  })
}

const other_troubles: List<Rule> = [
  Rule { stage: :greeting, words: "554 go away" },
  Rule { stage: :sign_in, words: "535 5.7.8 wrong password" },
  Rule { stage: :sender, words: "530 5.7.0 sign in first" },
  Rule { stage: :last_line, words: "530 5.7.0 sign in first" },
  Rule { stage: :recipient, words: none },
  Rule { stage: :recipient, words: "nonsense" },
  Rule { stage: :body, words: none },
]

test "a relay that's lost, or that turns away the service itself, leaves the field as it was" {
  (trouble, was_failing) = (each(other_troubles), each(false, true))
  with_ann(ann => {
    kill()
    start(["SMTP_LOGIN=wagons:hunter2@127.0.0.1"])
    before = if was_failing { some(refuse_ann(ann)) } else { none }
    Relay.follow(copy trouble)
    since = checkpoint()
    pass(day)
    expect since.was_logged("the relay") or since.was_logged("ended as deferred")
    expect failure_of(ann) == before and delivered().is_empty()
  })
}

test "a long reply with a NUL gives one short line, and the search waits for the next night" {
  start_of_reply = "550-5.1.1 no\u{0}such user\r\n" + "550-{"x".repeat(394)}\r\n".repeat(4) + "550 "
  reply = start_of_reply.pad_end(2_000, 'y')
  with_ann(ann => {
    Relay.follow(Rule { stage: :recipient, words: copy reply })
    pass(day)
    _ = expect_failure(ann, :refused, "550 5.1.1 no such user {"x".repeat(394)} {"x".repeat(82)}")

    Relay.follow(none)
    pass(1h)
    expect delivered().is_empty()
    pass(day)
    expect delivered() == ["ann@example.com W1"]
  })
}

// The library gives up on these, and has the mail tried again.
test "a refusal that's too long to read is shown too" {
  reply = each("550 {"x".repeat(50_000)}", "550-x\r\n".repeat(5_000))
  with_ann(ann => {
    Relay.follow(Rule { stage: :recipient, words: copy reply })
    pass(day)
    expect failure_of(ann) is some(failure)
      and failure.outcome == :deferred
      and failure.reason.starts_with("550 x")

    Relay.follow(none)
    pass(15m)
    expect delivered() == ["ann@example.com W1"]
  })
}

test "a mail that's over the size that the relay announces is shown as refused" {
  with_fake_relay(() => {
    scenes.insert_wagons(1_000)
    ann = add_shipper("ann")
    _ = save_search(ann, "covered")
    pass(day)
    _ = expect_failure(ann, :refused, "the mail was refused (552 5.3.4 at sender)")
  })
}

test "whatever else fails, a refusal is shown, and loses no wagon" {
  set_time_limit(5m)
  with_ann(ann => {
    Relay.follow(Rule { stage: :recipient, words: no_such_user })
    simulate(() => {
      move_clock(day)
      wait(3s)
    })

    // A try that a fault cuts off is deferred, for a quarter of an hour from when that's saved.
    move_clock(20m)
    expect becomes_true(20m, () => shown_to_staff()?.outcome == :refused)
    _ = expect_failure(ann, :refused, no_such_user)

    // A job runner that a fault stopped takes some seconds to look for due searches again.
    Relay.follow(none)
    move_clock(day)
    expect becomes_true(30s, () => shown_to_staff() is none)
    expect delivered() == ["ann@example.com W1"] and is_clear(ann)
  })
}

test "the log gives the relay's reason, at whichever stage it's given" {
  stage = each(Stage.sender, :recipient, :body, :last_line)
  with_ann(_ => {
    Relay.follow(Rule { stage, words: "452 4.2.2 mailbox full" })
    since = checkpoint()
    pass(day)
    expect since.was_logged(`the mail for search 1 ended as deferred: "452 4.2.2 mailbox full"`)
  })
}

test "the log names a mail that's refused or unconfirmed, and none that's sent" {
  with_ann(ann => {
    since = checkpoint()
    _ = refuse_ann(ann)
    expect since.was_logged(`the mail for search 1 ended as refused: "550 5.1.1 no such user"`)

    Relay.follow(Rule { stage: :last_line, words: none })
    pass(day)
    expect since.was_logged(`the mail for search 1 ended as maybe_sent: "the `)

    Relay.follow(none)
    put_wagon("W2")
    last_night = checkpoint()
    pass(day)
    expect delivered() == ["ann@example.com W2"] and not last_night.was_logged("ended as")
  })
}

test "a relay that hangs up partway through a mail loses none of its wagons" {
  with_ann(_ => {
    Relay.follow(Rule { stage: :body, words: none })
    since = checkpoint()
    pass(day)
    expect since.was_logged(`ended as deferred: "the relay stopped answering`)

    Relay.follow(none)
    pass(15m)
    expect delivered() == ["ann@example.com W1"]
  })
}

test "a password that the relay echoes goes nowhere" {
  with_ann(_ => {
    kill()
    start(["SMTP_LOGIN=wagons:hunter2@127.0.0.1"])
    Relay.follow(Rule { stage: :sign_in, words: "535 5.7.8 hunter2 is wrong" })
    since = checkpoint()
    pass(day)
    expect since.was_logged("535") and since.places_reached("hunter2").is_empty()
  })
}
