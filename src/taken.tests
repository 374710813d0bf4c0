// Searches with days.
import server/scenarios { Reply, TestClient, day, move_clock }
import ./scenes {
  WagonBody, admin, refused_field, hire, march, next_night, numbers, put_wagon, search_with_days,
  with_hire,
}

with scenarios

const the_filter: Str = "payload_c4 >= 58000"

fn list(client: TestClient, query: Str) -> Reply {
  client.get("/wagons?filter={the_filter.percent_encode()}&{query}")
}

fn free(client: TestClient, from: Int, to: Int) -> List<Text> {
  numbers(list(client, "free_from={march(from)}&free_to={march(to)}"))
}

test "a list with days has the matching wagons that are free on all of them" {
  with_hire((ann, bo) => {
    put_wagon("W4", WagonBody { tare_kg: 22_001 })
    for client in [ann, bo] { expect free(client, 20, 22) == ["W3"] }
    for (from, to) in [(5, 10), (12, 13), (9, 21)] { expect free(bo, from, to) == ["W3"] }
    for (from, to) in [(21, 22), (5, 9)] { expect free(bo, from, to) == ["W1", "W2", "W3"] }
    expect numbers(list(bo, "")) == ["W1", "W2", "W3"]
    expect numbers(bo.get("/wagons?free_from={march(20)}&free_to={march(22)}")) == ["W3", "W4"]

    expect hire(admin(), ["W3"], 22, 22).status() == 201
    expect free(bo, 20, 22).is_empty()
  })
}

test "days before today don't count, and once all have passed nothing is found" {
  with_hire((_, bo) => {
    expect free(bo, 1, 4).is_empty()
    expect free(bo, 1, 5) == ["W1", "W2", "W3"]
    expect numbers(list(bo, "free_from=0000-01-01&free_to=9999-12-31")) == ["W3"]

    move_clock(day * 15)
    expect free(bo, 10, 21) == ["W3"]
    move_clock(day)
    expect free(bo, 10, 21) == ["W1", "W2", "W3"]
  })
}

test "a list's days come as a pair, in order" {
  with_hire((_, bo) => {
    bad_days = [
      "free_from={march(20)}",
      "free_to={march(20)}",
      "free_from={march(22)}&free_to={march(21)}",
      "free_from={march(2)}&free_to={march(1)}",
      "free_from={march(22)}&free_to=2027-04-31",
    ]

    for query in bad_days { expect list(bo, query).status() == 400 }
    expect bo.get("/wagons?filter=color&free_from={march(1)}&free_to={march(2)}").status() == 400
  })
}

test "a refusal of a list's days names the one that's missing or out of order" {
  scenes.with_shippers((ann, _) => {
    expect refused_field(ann.get("/wagons?free_from={march(20)}")) == "free_to"
    expect refused_field(ann.get("/wagons?free_to={march(20)}")) == "free_from"
    expect refused_field(ann.get("/wagons?free_from={march(22)}&free_to={march(21)}")) == "free_to"
  })
}

test "free wagons come a page at a time, even if midnight comes between pages" {
  with_hire((_, bo) => {
    query = "free_from={march(1)}&free_to={march(9)}&limit=2"
    first = list(bo, query)
    expect numbers(first) == ["W1", "W2"]
    move_clock(day)
    expect numbers(list(bo, "{query}&after={first.text_at("next")}")) == ["W3"]
  })
}

// ## Saved searches and their mail

fn results(shipper: TestClient) -> List<Text> { numbers(shipper.get("/searches/1/wagons")) }

fn mail_of(wagons: [Text], from: Int, to: Int) -> List<Text> {
  heading: List<Text> = [
    "These wagons newly match your search \"Grain\", and are free from {march(from)} to {march(to)}.",
    "",
  ]

  heading + wagons.map(number => "{number}: Leeds, covered, 58000 kg on c4")
}

test "a saved search shows its days as given, and an edit that leaves them out removes them" {
  with_hire((_, bo) => {
    expect bo.post("/searches", search_with_days("covered", 1, 10)).status() == 201
    shown =
      `{"id":1,"name":"Grain","filter":"covered","free_from":"2027-03-01","free_to":"2027-03-10"}`
    expect bo.get("/searches/1").body == shown and results(bo) == ["W3"]

    bad_searches = [
      search_with_days("covered", 22, 21),
      search_with_days("covered", 21, 32),
      `{"name":"Grain","filter":"covered","free_from":"2027-03-10"}`,
      `{"name":"Grain","filter":"covered","free_to":"2027-03-10"}`,
    ]

    for body in bad_searches {
      expect bo.post("/searches", body).status() == 400
      expect bo.put("/searches/1", body).status() == 400
    }

    expect bo.get("/searches").json_at("items") == "[{shown}]"

    expect bo.put("/searches/1", scenes.search_json("covered")).status() == 204
    expect bo.get("/searches/1").body == `{"id":1,"name":"Grain","filter":"covered"}`
    expect results(bo) == ["W1", "W2", "W3"]
    expect next_night().lines_for("bo")[0] == `These wagons newly match your search "Grain".`
  })
}

test "a search may have the earliest and the latest days that can be written" {
  with_hire((_, bo) => {
    body = `{"name":"Grain","filter":"covered","free_from":"0000-01-01","free_to":"9999-12-31"}`
    expect bo.post("/searches", body).status() == 201
    expect bo.get("/searches/1").text_at("free_from") == "0000-01-01" and results(bo) == ["W3"]
    expect next_night().lines_for("bo")[0].ends_with("free from 2027-03-06 to 9999-12-31.")
  })
}

test "a taken wagon is mailed once it comes free, and never again" {
  with_hire((ann, bo) => {
    expect bo.post("/searches", search_with_days(the_filter, 10, 20)).status() == 201
    expect next_night().lines_for("bo") == mail_of(["W3"], 10, 20)

    expect ann.delete("/hires/1").status() == 204
    expect next_night().lines_for("bo") == mail_of(["W1", "W2"], 10, 20)

    id = hire(ann, ["W1"], 10, 20).int_at("id")
    expect next_night().is_empty() and results(bo) == ["W2", "W3"]

    expect ann.delete("/hires/{id}").status() == 204
    expect bo.put("/searches/1", search_with_days(the_filter, 21, 25)).status() == 204
    expect next_night().is_empty() and results(bo) == ["W1", "W2", "W3"]
  })
}

test "a taken wagon that's renumbered and edited is mailed as it is when it comes free" {
  scenes.with_shippers((ann, bo) => {
    expect hire(ann, ["W1"], 2, 6).status() == 201
    expect bo.post("/searches", search_with_days("unusable_c4", 2, 6)).status() == 201
    scenes.renumber("W1", "W7")
    expect scenes.try_put(scenes.editor(), "W7", WagonBody { tare_kg: 80_000 }).status() == 204
    expect ann.get("/hires/1").json_at("wagons") == `["W7"]`
    expect next_night().is_empty()

    expect admin().delete("/hires/1").status() == 204
    expect next_night().lines_for("bo")[2..] == ["W7: Leeds, covered, unusable on c4"]
  })
}

test "a mail goes by the days that still count, and none comes once they have passed" {
  with_hire((ann, bo) => {
    expect scenes.move_end(ann, 1, 11).status() == 204
    expect bo.post("/searches", search_with_days(the_filter, 10, 13)).status() == 201
    expect next_night().lines_for("bo") == mail_of(["W3"], 10, 13)
    for _ in 7..=11 { expect next_night().is_empty() }
    expect next_night().lines_for("bo") == mail_of(["W1", "W2"], 12, 13)

    expect next_night().is_empty()
    put_wagon("W4")
    expect results(bo).has("W4")
    expect next_night().is_empty() and results(bo).is_empty()
    search = bo.get("/searches/1")
    expect search.text_at("free_from") == march(10) and search.text_at("free_to") == march(13)

    expect bo.put("/searches/1", search_with_days(the_filter, 10, 15)).status() == 204
    expect next_night().lines_for("bo") == mail_of(["W4"], 15, 15)
  })
}

test "a search that was saved before there were hires ignores them" {
  rows: [Sql] = [
    "insert into wagon values ('W1', 22000, 4, 14040, true, 'Leeds')",
    "insert into shipper (name, email) values ('bo', 'bo@example.com')",
    """
      insert into search (shipper_id, name, filter_text, due_at)
      values (1, 'Grain', 'covered', '2027-03-01 22:00Z')
      """,
  ]

  scenes.with_upgraded_server(scenes.migrations_before_hires, rows, () => {
    expect hire(admin(), ["W1"], 1, 31).status() == 201
    expect next_night().lines_for("bo")
      == [`These wagons newly match your search "Grain".`, "", "W1: Leeds, covered"]
  })
}
