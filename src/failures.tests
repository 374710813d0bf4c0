// What shippers, staff and the log are told when the relay turns a mail down.
import server/scenarios { TestClient, checkpoint, day, kill, move_clock, start, wait }
import ./fake_relay { FakeRelay, Relay, Rule, Stage }
import ./scenes { add_shipper, put_class, put_wagon, save_search, with_fake_relay }

with scenarios, Relay = FakeRelay()

// Ann has search 1, which W1 is new to.
fn with_ann(scene: fn(TestClient)) {
  with_fake_relay(() => {
    put_class("c4")
    put_wagon("W1")
    ann = add_shipper("ann")
    _ = save_search(ann, "payload_c4 >= 58000")
    scene(ann)
  })
}

fn pass(time: Duration) {
  move_clock(time)
  wait(5s)
}

// Each mail that has arrived, as its address and its wagons.
fn delivered() -> List<Text> {
  Relay.delivered.map(mail => "{mail.to} {mail.wagons.join(" ")}")
}

test "the log gives the relay's reason, at whichever stage it's given" {
  stage = each(Stage.sender, :recipient, :body, :last_line)
  with_ann(_ => {
    Relay.follow(Rule { stage, words: "452 4.2.2 mailbox full" })
    since = checkpoint()
    pass(day)
    expect since.was_logged(`the mail for search 1 ended as deferred: "452 4.2.2 mailbox full"`)
  })
}

test "a relay that hangs up partway through a mail loses none of its wagons" {
  with_ann(_ => {
    Relay.follow(Rule { stage: :body, words: none })
    since = checkpoint()
    pass(day)
    expect since.was_logged(`ended as deferred: "the relay stopped answering`)

    Relay.follow(none)
    pass(15m)
    expect delivered() == ["ann@example.com W1"]
  })
}

test "a password that the relay echoes goes nowhere" {
  with_ann(_ => {
    kill()
    start(["SMTP_LOGIN=wagons:hunter2@127.0.0.1"])
    Relay.follow(Rule { stage: :sign_in, words: "535 5.7.8 hunter2 is wrong" })
    since = checkpoint()
    pass(day)
    expect since.was_logged("535") and since.places_reached("hunter2").is_empty()
  })
}
