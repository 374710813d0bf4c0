import tasks
import server/scenarios {
  TestClient, becomes_true, checkpoint, day, kill, mail_relay_address, main_host, move_clock,
  set_peer, start, wait,
}
import server/test_db
import ./inbox { mail_since }
import ./scenes {
  WagonBody, add_shipper, admin, next_night, pass, put_class, put_wagon, renumber, save_search,
  search_json, with_server,
}

with scenarios

test "the mail comes at 02:00, to the search's shipper alone" {
  with_server(() => {
    (ann, _) = (add_shipper("ann"), add_shipper("bo"))
    put_class("c4")
    put_wagon("W1")
    put_wagon("W2", WagonBody { tare_kg: 22_001 })
    _ = save_search(ann, "payload_c4 >= 58000 and covered = true and depot = 'Leeds'")

    since = checkpoint()
    pass(16h + 59m)
    expect mail_since(since).is_empty()

    pass(1m)
    first = mail_since(since)
    expect first.lines_for("ann")[2..] == ["W1: Leeds, covered, 58000 kg on c4"]
    expect first.mails[0].subject == "1 new wagon for Grain"

    put_wagon("W3")
    pass(23h + 59m)
    expect mail_since(since) == first

    pass(1m)
    expect mail_since(since).wagons_for("ann") == [["W1"], ["W3"]]
  })
}

test "each night's mail has only the wagons that haven't been mailed" {
  with_server(() => {
    put_class("c4")
    put_wagon("W1")
    put_wagon("W2", WagonBody { tare_kg: 23_000 })
    _ = save_search(add_shipper("ann"), "payload_c4 >= 58000")
    expect next_night().wagons_for("ann") == [["W1"]]
    expect next_night().is_empty()

    put_wagon("W0")
    put_class("c4", kg_per_axle: 20_250)
    expect next_night().wagons_for("ann") == [["W0", "W2"]]
  })
}

test "a wagon that leaves and comes back isn't mailed again, except for another search" {
  with_server(() => {
    ann = add_shipper("ann")
    put_wagon("W1")
    put_wagon("W2")
    id = save_search(ann, "depot = 'Leeds'")
    expect next_night().wagons_for("ann") == [["W1", "W2"]]

    put_wagon("W1", WagonBody { depot: "York" })
    expect admin().delete("/wagons/W2").status() == 204
    expect next_night().is_empty()

    for number in ["W1", "W2", "W3"] { put_wagon(number) }
    expect ann.put("/searches/{id}", search_json("covered")).status() == 204
    expect next_night().wagons_for("ann") == [["W3"]]

    _ = save_search(ann, "covered")
    expect next_night().wagons_for("ann") == [["W1", "W2", "W3"]]
  })
}

test "a renumbered wagon isn't mailed again, and a new one with its old number is" {
  with_server(() => {
    ann = set_up_ann()
    expect next_night().wagons_for("ann") == [["W1", "W2"]]

    renumber("W1", "W7")
    renumber("W2", "W1")
    expect next_night().is_empty()

    expect admin().delete("/wagons/W7").status() == 204
    scenes.add_wagon("W2")
    put_wagon("W7")
    expect next_night().wagons_for("ann") == [["W2"]]
    expect ann.get("/searches/1/mails").json_at("items.1.wagons") == `["W1","W2"]`
  })
}

test "a wagon that hasn't been mailed still is, under the number of a removed one that was" {
  with_server(() => {
    _ = set_up_ann()
    expect next_night().wagons_for("ann") == [["W1", "W2"]]

    put_wagon("W3")
    expect admin().delete("/wagons/W1").status() == 204
    renumber("W3", "W1")
    expect next_night().wagons_for("ann") == [["W1"]]
  })
}

test "removing a mistyped wagon and adding it under the right number leaves the mail right" {
  with_server(() => {
    _ = save_search(add_shipper("ann"), "covered")
    put_wagon("G1")
    expect next_night().wagons_for("ann") == [["G1"]]
    expect admin().delete("/wagons/G1").status() == 204

    for (mistyped, number, depot) in [("G1", "G7", "York"), ("G11", "G1", "Leeds")] {
      put_wagon(mistyped, WagonBody { depot })
      expect admin().delete("/wagons/{mistyped}").status() == 204
      put_wagon(number, WagonBody { depot })
    }

    expect next_night().wagons_for("ann") == [["G7"]]
  })
}

test "a wagon that was mailed before wagons had ids isn't mailed again, even if it was removed" {
  rows: [Sql] = [
    "insert into shipper (name, email) values ('ann', 'ann@example.com')",
    "insert into wagon values ('W1', 22000, 4, 14040, true, 'Leeds')",
    "insert into search (shipper_id, name, filter_text) values (1, 'Grain', 'covered')",
    "insert into mail (search_id, status) values (1, 'sent')",
    "insert into mailed_wagon select 1, unnest(array['W1', 'W2']), id from mail",
  ]

  scenes.with_upgraded_server(scenes.migrations_before_ids, rows, () => {
    for number in ["W2", "W3"] { put_wagon(number) }
    expect next_night().wagons_for("ann") == [["W3"]]
  })
}

test "a wagon isn't mailed again if another program changes its number" {
  with_server(() => {
    _ = set_up_ann()
    expect next_night().wagons_for("ann") == [["W1", "W2"]]

    scenes.execute("update wagon set number = 'W7' where number = 'W1'")
    scenes.add_wagon("W1")
    expect next_night().wagons_for("ann") == [["W1"]]
  })
}

test "mail stops when a search or its shipper is removed" {
  with_server(() => {
    ann = add_shipper("ann")
    ids = [save_search(ann, "covered"), save_search(ann, "true")]
    put_wagon("W1")
    expect next_night().wagons_for("ann") == [["W1"], ["W1"]]

    put_wagon("W2")
    expect ann.delete("/searches/{ids[0]}").status() == 204
    expect next_night().wagons_for("ann") == [["W2"]]

    put_wagon("W3")
    expect admin().delete("/shippers/1").status() == 204
    expect next_night().is_empty()
  })
}

test "wagons that don't fit in one mail follow in another that night" {
  with_server(() => {
    scenes.insert_wagons(1_001)
    _ = save_search(add_shipper("ann"), "covered")
    mails = next_night().wagons_for("ann")
    expect mails.map(numbers => numbers.size) == [1_000, 1]
    expect Set.of(mails[0] + mails[1]).size == 1_001
  })
}

test "a search lists its mails, newest first" {
  with_server(() => {
    ann = add_shipper("ann")
    id = save_search(ann, "covered")
    for numbers in [["W2", "W1"], ["W3", "W1"]] {
      for number in numbers { put_wagon(number) }
      pass(day)
    }

    newest = ann.get("/searches/{id}/mails?limit=1")
    expect newest.json_at("items.0.wagons") == `["W3"]`
    expect newest.text_at("items.0.status") == "sent"
    older = ann.get("/searches/{id}/mails?after={newest.text_at("next")}")
    expect older.json_at("items.0.wagons") == `["W1","W2"]`
  })
}

// Ann has a search that W1 and W2 are new to.
fn set_up_ann() -> TestClient {
  ann = add_shipper("ann")
  put_wagon("W1")
  put_wagon("W2")
  _ = save_search(ann, "covered")
  ann
}

fn statuses(shipper: TestClient) -> List<Text> {
  page = shipper.get("/searches/1/mails")
  List.filled_by(page.int_at("items.size"), at => page.text_at("items.{at}.status"))
}

test "a mail waits for a relay that's down" {
  with_server(() => {
    ann = set_up_ann()
    set_peer("smtp", :down)
    expect next_night().is_empty() and statuses(ann).is_empty()

    since = checkpoint()
    set_peer("smtp", :ok)
    expect becomes_true(15m, () => statuses(ann) == ["sent"])
    expect mail_since(since).wagons_for("ann") == [["W1", "W2"]]
  })
}

test "a mail that the relay defers, or refuses without blaming it, is sent that night" {
  status = each(451, 554)
  with_server(() => {
    ann = set_up_ann()
    set_peer("smtp", :status(status))
    pass(day)
    expect statuses(ann).is_empty()

    since = checkpoint()
    set_peer("smtp", :ok)
    pass(15m)
    expect mail_since(since).wagons_for("ann") == [["W1", "W2"]]
  })
}

test "the wagons of a mail that the relay refuses are sent the next night" {
  with_server(() => {
    ann = set_up_ann()
    set_peer("smtp", :status(550))
    pass(day)
    set_peer("smtp", :ok)
    pass(1h)
    expect statuses(ann).is_empty()
    expect next_night().wagons_for("ann") == [["W1", "W2"]]
  })
}

test "a mail that the relay takes and doesn't confirm isn't sent again" {
  with_server(() => {
    ann = set_up_ann()
    set_peer("smtp", :drop)
    expect next_night().wagons_for("ann") == [["W1", "W2"]]
    expect statuses(ann) == ["unconfirmed"]

    set_peer("smtp", :ok)
    put_wagon("W3")
    expect next_night().wagons_for("ann") == [["W3"]]
  })
}

fn doubt(search_id: Int) -> Text {
  "An earlier mail for this search may not have arrived. "
    + "Its wagons are listed at /searches/{search_id}/mails."
}

test "the mail after an unconfirmed one mentions it, and the one after that doesn't" {
  with_server(() => {
    ann = add_shipper("ann")
    put_class("c4")
    put_wagon("W1")
    _ = save_search(ann, "payload_c4 >= 58000")
    set_peer("smtp", :drop)
    expect next_night().lines_for("ann")[2..] == ["W1: Leeds, covered, 58000 kg on c4"]
    expect statuses(ann) == ["unconfirmed"] and not ann.get("/searches/1").contains("mail_failure")

    set_peer("smtp", :ok)
    expect next_night().is_empty()

    put_wagon("W2")
    expect next_night().lines_for("ann")[2..]
      == ["W2: Leeds, covered, 58000 kg on c4", "", doubt(1)]
    expect statuses(ann) == ["sent", "unconfirmed"]

    put_wagon("W3")
    expect next_night().lines_for("ann")[2..] == ["W3: Leeds, covered, 58000 kg on c4"]
  })
}

test "an unconfirmed mail is mentioned by its own search alone, even after a refusal" {
  with_server(() => {
    ann = add_shipper("ann")
    for filter in ["not covered", "covered"] { _ = save_search(ann, filter) }
    put_wagon("W1")
    set_peer("smtp", :drop)
    pass(day)

    set_peer("smtp", :ok)
    put_wagon("W2", WagonBody { covered: false })
    expect next_night().lines_for("ann")[2..] == ["W2: Leeds, open"]

    put_wagon("W3")
    set_peer("smtp", :status(550))
    pass(day)
    set_peer("smtp", :ok)
    expect next_night().lines_for("ann")[2..] == ["W3: Leeds, covered", "", doubt(2)]
  })
}

test "the wagons that didn't fit in an unconfirmed mail follow after a quarter of an hour" {
  with_server(() => {
    scenes.insert_wagons(1_001)
    ann = add_shipper("ann")
    _ = save_search(ann, "covered")
    since = checkpoint()
    set_peer("smtp", :drop)
    expect next_night().wagons_for("ann").map(numbers => numbers.size) == [1_000]

    set_peer("smtp", :ok)
    pass(14m)
    expect statuses(ann) == ["unconfirmed"]

    pass(1m)
    expect statuses(ann) == ["sent", "unconfirmed"]
    mailed = mail_since(since).wagons_for("ann").flat_map(numbers => copy numbers)
    expect mailed == List.filled_by(1_001, at => "W{at + 1}").sorted()
  })
}

test "a full mail that the relay refuses holds the rest back until the next night" {
  with_server(() => {
    scenes.insert_wagons(1_001)
    ann = add_shipper("ann")
    _ = save_search(ann, "covered")
    set_peer("smtp", :status(550))
    pass(day)

    set_peer("smtp", :ok)
    pass(1h)
    expect statuses(ann).is_empty()
    expect next_night().wagons_for("ann").map(numbers => numbers.size) == [1_000, 1]
  })
}

fn has_draft() -> Bool {
  not test_db.rows("select 1 from mail where status = 'draft'").is_empty()
}

// Starts the night's run, and freezes the server once it has a draft that it hasn't committed to.
fn freeze_at_draft(time: Duration) {
  move_clock(day)
  for _ in 0..2_000 {
    if has_draft() { break }
  }

  main_host().pause(time)
  expect has_draft()
}

test "a mail goes if nothing changes after it's drafted" {
  with_server(() => {
    ann = set_up_ann()
    since = checkpoint()
    freeze_at_draft(2s)
    wait(5s)
    expect mail_since(since).wagons_for("ann") == [["W1", "W2"]] and statuses(ann) == ["sent"]
  })
}

test "a mail is stopped if its search or its shipper is removed after it's drafted" {
  is_shipper = each(false, true)
  with_server(() => {
    _ = set_up_ann()
    since = checkpoint()
    freeze_at_draft(2s)
    scenes.execute(if is_shipper { "delete from shipper" } else { "delete from search" })
    wait(5s)
    expect next_night().is_empty() and mail_since(since).is_empty()
  })
}

test "a mail that's drafted keeps its address and its wagons, and the next has the new ones" {
  with_server(() => {
    _ = set_up_ann()
    since = checkpoint()
    freeze_at_draft(2s)
    scenes.execute("update shipper set email = 'new@example.com'")
    scenes.execute("update search set filter_text = 'not covered'")
    wait(5s)
    put_wagon("W3", WagonBody { covered: false })
    pass(day)
    expect mail_since(since).wagons_for("ann") == [["W1", "W2"]]
      and mail_since(since).wagons_for("new") == [["W3"]]
  })
}

test "a wagon that's renumbered between being found and being recorded is mailed once" {
  with_server(() => {
    _ = set_up_ann()
    put_wagon("W3", WagonBody { covered: false })
    since = checkpoint()
    move_clock(16h + 59m + 58s)
    _ = tasks.all(
      () => scenes.hold_locks(["lock table mailed_wagon in share mode"], 4s),
      () => {
        wait(3s)
        renumber("W1", "W7")
        renumber("W3", "W1")
      },
    )

    wait(5s)
    expect mail_since(since).wagons_for("ann") == [["W1", "W2"]]
    expect next_night().is_empty()

    put_wagon("W1")
    expect next_night().wagons_for("ann") == [["W1"]]
  })
}

test "a mail is stopped if its draft is forgotten, and its wagons go in a later one" {
  with_server(() => {
    ann = set_up_ann()
    since = checkpoint()
    freeze_at_draft(2s)
    scenes.execute("delete from mail")
    wait(5s)
    expect mail_since(since).is_empty()

    expect next_night().wagons_for("ann") == [["W1", "W2"]] and statuses(ann) == ["sent"]
  })
}

test "a server that wakes with a draft doesn't repeat the mail of one that took over" {
  with_server(() => {
    ann = set_up_ann()
    since = checkpoint()
    freeze_at_draft(40s)
    scenes.start_spare_server()
    expect becomes_true(35s, () => mail_since(since).wagons_for("ann") == [["W1", "W2"]])

    wait(45s)
    expect mail_since(since).wagons_for("ann") == [["W1", "W2"]] and statuses(ann) == ["sent"]
  })
}

test "a draft that a crash left behind is sent after all" {
  with_server(() => {
    ann = set_up_ann()
    since = checkpoint()
    freeze_at_draft(2s)
    kill()
    start([])
    expect statuses(ann).is_empty()
    expect becomes_true(1m, () => statuses(ann) == ["sent"])
    expect mail_since(since).wagons_for("ann") == [["W1", "W2"]]
  })
}

test "a night that the server missed is made up for" {
  with_server(() => {
    _ = set_up_ann()
    since = checkpoint()
    kill()
    wait(day * 3)
    start([])
    wait(5s)
    expect mail_since(since).wagons_for("ann") == [["W1", "W2"]]
  })
}

test "a run that's still going when the next night comes doesn't skip that night" {
  with_server(() => {
    _ = set_up_ann()
    since = checkpoint()
    set_peer("smtp", :slow(10s))

    // The first night's run begins just before the second's time.
    move_clock(day + 16h + 59m + 52s)
    wait(3s)
    put_wagon("W3")
    wait(30s)
    expect mail_since(since).wagons_for("ann") == [["W1", "W2"], ["W3"]]
  })
}

test "whatever fails, no wagon is mailed twice, and none is lost without a trace" {
  set_time_limit(5m)
  with_server(() => {
    ann = set_up_ann()
    since = checkpoint()
    simulate(() => {
      move_clock(day)
      wait(3s)
    })

    put_wagon("W3")
    move_clock(day)
    expect becomes_true(
      20m,
      () => mail_since(since).wagons_for("ann").any(numbers => numbers.has("W3")),
    )

    // A wagon may only be missing if its mail is listed as unconfirmed.
    mailed = mail_since(since).wagons_for("ann").flat_map(numbers => copy numbers)
    if mailed != ["W1", "W2", "W3"] {
      expect mailed == ["W3"]
      history = ann.get("/searches/1/mails")
      expect history.text_at("items.1.status") == "unconfirmed"
      expect history.json_at("items.1.wagons") == `["W1","W2"]`
    }
  })
}

test "the database refuses to record a wagon twice for one search" {
  with_server(() => {
    _ = set_up_ann()
    pass(day)
    again: Sql = "insert into mailed_wagon select * from mailed_wagon"
    expect scenes.execute(again) fails error.Error { status: 409, .. }
  })
}

test "the operator chooses the time, and gives the relay a login" {
  with_server(() => {
    relay = mail_relay_address("smtp")
    kill()
    start(["MAIL_AT=09:30", "SMTP_LOGIN=wagons:secret@{relay.cut(':').0}"])
    _ = set_up_ann()
    since = checkpoint()
    pass(30m)
    expect mail_since(since).wagons_for("ann") == [["W1", "W2"]]
  })
}

// A search that was saved and then failed each night would never be mailed.
test "a search that's odd but valid is mailed" {
  filters: List<Text> = [
    "tare_kg < 99999999999999999999999999",
    "payload_c4 < 1e999 and payload_c4 > 1e-999",
    "payload_c4 < {"9".repeat(3_000)}",
    "tare_kg in ({"1,".repeat(1_900)}22000)",
    "not payload_c4 in ()",
    "`payload_c4` != null",
    "unusable_c4 < covered",
    "depot like depot and not depot like '\\\\'",
    "depot != '\u{10FFFF}'\nand\t1 = 1",
    "not ".repeat(100) + "covered",
    "not (covered and ".repeat(48) + "covered" + ")".repeat(48),
  ]

  with_server(() => {
    ann = add_shipper("ann")
    put_class("c4")
    put_wagon("W1")
    for filter in filters { _ = save_search(ann, filter) }
    expect next_night().wagons_for("ann") == filters.map(_ => List.filled(1, copy "W1"))
  })
}
