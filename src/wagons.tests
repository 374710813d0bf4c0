import json
import server/scenarios { Reply, TestClient, anonymous, wait }
import ./scenes {
  WagonBody, add_shipper, adder, admin, editor, find, is_conflict, next_night, number_json, numbers,
  renumber, try_put, try_renumber, with_server,
}

with scenarios

test "staff add, replace and remove a wagon, and shippers only read it" {
  with_server(() => {
    ann = add_shipper("ann")
    scenes.put_wagon("W1")
    scenes.put_wagon("W1", WagonBody { depot: "York" })
    expect ann.get("/wagons/W1").body
      == `{"number":"W1","tare_kg":22000,"axles":4,"length_mm":14040,"covered":true,"depot":"York"}`

    expect anonymous().get("/wagons").status() == 401
    expect ann.put("/wagons/W2", json.encode(WagonBody {})).status() == 403
    expect ann.delete("/wagons/W1").status() == 403

    expect admin().delete("/wagons/W1").status() == 204
    expect ann.get("/wagons/W1").status() == 404
  })
}

test "a wagon that makes no sense is refused" {
  with_server(() => {
    bad_wagons = [
      WagonBody { tare_kg: -1 },
      WagonBody { axles: 0 },
      WagonBody { length_mm: 10_000_001 },
      WagonBody { depot: "" },
      WagonBody { depot: "Leeds\nW9: York" },
    ]

    for wagon in bad_wagons {
      expect admin().put("/wagons/W1", json.encode(wagon)).status() == 400
    }

    for number in ["w1", "W-1", "W".repeat(33)] {
      expect admin().put("/wagons/{number}", json.encode(WagonBody {})).status() == 400
    }

    expect numbers(admin().get("/wagons")).is_empty()
  })
}

test "wagons are filtered, and come a page at a time" {
  with_server(() => {
    scenes.put_wagon("W3")
    scenes.put_wagon("W2", WagonBody { covered: false })
    scenes.put_wagon("W1", WagonBody { depot: "King's Lynn" })
    expect find("covered = true") == ["W1", "W3"]
    expect find("covered and depot = 'Leeds'") == ["W3"]
    expect find(`depot = "King's Lynn" or axles > 4`) == ["W1"]

    first = admin().get("/wagons?limit=2")
    expect numbers(first) == ["W1", "W2"]
    expect numbers(admin().get("/wagons?after={first.text_at("next")}")) == ["W3"]

    for filter in ["covered =", "color = 'red'", "axles = 'four'", "id = 'W1'"] {
      expect admin().get("/wagons?filter={filter.percent_encode()}").status() == 400
    }
  })
}

test "a backslash puts a quote in a filter's text, and only ASCII letters' case is ignored" {
  with_server(() => {
    scenes.put_wagon("W1", WagonBody { depot: "King's Lynn" })
    scenes.put_wagon("W2", WagonBody { depot: "Köln" })
    expect find(`depot = 'King\'s Lynn'`) == ["W1"]
    doubled = "depot = 'King''s Lynn'"
    expect admin().get("/wagons?filter={doubled.percent_encode()}").status() == 400
    expect find("depot contains 'KöLN'") == ["W2"]
    expect find("depot contains 'KÖLN'").is_empty()
  })
}

// ## Renumbering

// On C4, W1 carries 58,000 kg and W2 carries 56,000 kg. The scene is given Ann.
fn with_two_wagons(scene: fn(TestClient)) {
  with_server(() => {
    scenes.put_class("c4")
    scenes.put_wagon("W1")
    scenes.put_wagon("W2", WagonBody { tare_kg: 24_000, covered: false, depot: "York" })
    scene(add_shipper("ann"))
  })
}

test "a renumbered wagon is the same wagon, in the place that its new number gives it" {
  with_two_wagons(ann => {
    renumber("W1", "W7")
    expect ann.get("/wagons/W7").body
      == `{"number":"W7","tare_kg":22000,"axles":4,"length_mm":14040,"covered":true,`
        + `"depot":"Leeds","payload_c4":58000,"unusable_c4":false}`
    expect ann.get("/wagons/W1").status() == 404
    expect numbers(ann.get("/wagons")) == ["W2", "W7"]
  })
}

test "a renumbering that's refused, or that gives the same number, changes nothing" {
  with_two_wagons(ann => {
    before = ann.get("/wagons").body
    expect is_conflict(try_renumber("W1", "W2"), "number_in_use")
    for number in ["W7", "W2", "W9"] { expect try_renumber("W9", number).status() == 404 }
    renumber("W1", "W1")

    for number in ["w7", "W 7", "", "1".repeat(33)] {
      expect try_renumber("W1", number).status() == 400
    }

    for body in [`{}`, `{"number":7}`, `{"number":null}`] {
      expect admin().post("/wagons/W1/renumber", body).status() == 400
    }

    expect try_renumber("W9", "w7").status() == 400
    expect ann.post("/wagons/W1/renumber", number_json("W7")).status() == 403
    expect anonymous().post("/wagons/W1/renumber", number_json("W7")).status() == 401
    expect ann.get("/wagons").body == before

    renumber("W1", "1".repeat(32))
    expect numbers(ann.get("/wagons")) == ["1".repeat(32), "W2"]
  })
}

test "a renumbered wagon follows a class's changes, and another may have its old number" {
  with_two_wagons(_ => {
    renumber("W1", "W7")
    scenes.put_class("c4", kg_per_axle: 22_500)
    expect find("payload_c4 = 68000") == ["W7"] and find("payload_c4 = 66000") == ["W2"]

    renumber("W2", "W1")
    expect find("not covered and depot = 'York' and payload_c4 = 66000") == ["W1"]
    expect find("true") == ["W1", "W7"]
  })
}

test "a saved filter keeps its text, and finds whichever wagon has that number now" {
  with_two_wagons(ann => {
    for filter in ["payload_c4 >= 58000", "number = 'W1'"] { _ = scenes.save_search(ann, filter) }
    renumber("W1", "W7")
    expect numbers(ann.get("/searches/1/wagons")) == ["W7"]
    expect numbers(ann.get("/searches/2/wagons")).is_empty()
    expect ann.get("/searches/2").text_at("filter") == "number = 'W1'"

    renumber("W2", "W1")
    expect ann.get("/searches/2/wagons").text_at("items.0.depot") == "York"
  })
}

// The wagons' numbers and depots.
fn depots() -> List<Text> {
  page = admin().get("/wagons")
  List.filled_by(page.int_at("items.size"), at => {
    "{page.text_at("items.{at}.number")} {page.text_at("items.{at}.depot")}"
  })
}

// Sends the first request to one server, and the second to another, a little before or after it.
// Neither can write a wagon until both have had time to look.
fn at_two_servers(
  first: concurrent fn() -> Reply,
  second: concurrent fn(TestClient) -> Reply,
) -> (Reply, Reply) {
  scenes.start_spare_server()
  wait(2s)
  scenes.overlap(
    "lock table wagon in share mode",
    first,
    () => second(scenes.at_spare(admin())),
    delays: (200ms, each(100ms, 200ms, 300ms)),
  )
}

fn race_to_w7(method: Str, path: Str, body: Str) -> (Reply, Reply) {
  at_two_servers(() => try_renumber("W1", "W7"), staff => staff.call(method, path, body))
}

test "of two wagons that are given one number at once, just one gets it" {
  with_two_wagons(_ => {
    (first, second) = race_to_w7("POST", "/wagons/W2/renumber", number_json("W7"))
    if first.status() == 204 {
      expect is_conflict(second, "number_in_use") and depots() == ["W2 York", "W7 Leeds"]
    } else {
      expect is_conflict(first, "number_in_use") and second.status() == 204
      expect depots() == ["W1 Leeds", "W7 York"]
    }
  })
}

test "a wagon that's given two numbers at once gets just one" {
  with_two_wagons(_ => {
    (first, second) = race_to_w7("POST", "/wagons/W1/renumber", number_json("W8"))
    expect [first.status(), second.status()].sorted() == [204, 404]
    expect depots() == ["W2 York", if first.status() == 204 { "W7 Leeds" } else { "W8 Leeds" }]
  })
}

test "a class that changes during a renumbering doesn't bring the old number back" {
  with_two_wagons(_ => {
    (renumbered, changed) = race_to_w7("PUT", "/line-classes/c4", scenes.limits_json(22_500, 8_000))
    expect renumbered.status() == 204 and changed.status() == 204
    expect depots() == ["W2 York", "W7 Leeds"] and find("payload_c4 = 68000") == ["W7"]
  })
}

// ## Adding or editing

const york = WagonBody { depot: "York" }

test "an edit under a wagon's old number makes no copy, and an add doesn't overwrite it" {
  with_server(() => {
    (ann, bo) = (add_shipper("ann"), add_shipper("bo"))
    scenes.put_class("c4")
    scenes.put_wagon("W1")
    _ = scenes.save_search(ann, "covered")
    expect next_night().wagons_for("ann") == [["W1"]]
    expect scenes.hire(ann, ["W1"], 3, 7).status() == 201
    renumber("W1", "W7")

    expect is_conflict(try_put(admin(), "W1", york), "renumbered")
    expect try_put(editor(), "W1", york).status() == 412
    expect depots() == ["W7 Leeds"]
    expect scenes.hire(bo, ["W1"], 3, 7).status() == 400
    expect scenes.refused_wagons(scenes.hire(bo, ["W7"], 3, 7)) == ["W7"]
    expect next_night().is_empty()

    heavy = WagonBody { tare_kg: 30_000 }
    expect try_put(adder(), "W7", heavy).status() == 412 and find("payload_c4 = 58000") == ["W7"]
    expect try_put(editor(), "W7", heavy).status() == 204 and find("payload_c4 = 50000") == ["W7"]

    scenes.add_wagon("W1")
    expect next_night().wagons_for("ann") == [["W1"]]
    scenes.put_wagon("W1")
    expect admin().delete("/wagons/W1").status() == 204
    scenes.put_wagon("W1")
  })
}

test "each number that a wagon has left is refused, until a wagon has it again" {
  with_server(() => {
    scenes.put_wagon("W1")
    renumber("W1", "W7")
    renumber("W7", "W8")
    for number in ["W1", "W7"] { expect is_conflict(try_put(admin(), number), "renumbered") }
    scenes.put_wagon("W2")

    renumber("W8", "W1")
    expect find("true") == ["W1", "W2"]
    expect admin().delete("/wagons/W1").status() == 204
    scenes.put_wagon("W1")
  })
}

test "a bad wagon or a bad header gets 400, whatever has become of the number" {
  with_two_wagons(ann => {
    renumber("W1", "W8")
    before = ann.get("/wagons").body

    // A space arrives as an empty value. With "", the client would leave the header out.
    var confused: List<TestClient> = [
      adder().with_header("if-match", "*"),
      editor().with_header("if-none-match", " "),
    ]
    for name in ["if-match", "if-none-match"] {
      for value in [`"abc"`, `"*"`, "*, *", " "] { confused.push(admin().with_header(name, value)) }
    }

    for number in ["W1", "W8", "W9"] {
      for client in confused { expect try_put(client, number, york).status() == 400 }
      for client in [admin(), adder(), editor()] {
        expect try_put(client, number, WagonBody { axles: 0 }).status() == 400
      }
    }

    expect try_put(editor(), "w1").status() == 400
    expect try_put(ann, "W1").status() == 403
    expect ann.get("/wagons").body == before
  })
}

test "an addition that's repeated under its key gets the first reply, and does nothing" {
  with_server(() => {
    expect try_put(adder().with_header("idempotency-key", "first"), "W1").status() == 204
    scenes.put_wagon("W1", york)
    for staff in [adder(), editor()] {
      expect try_put(staff.with_header("idempotency-key", "first"), "W1").status() == 204
    }

    expect depots() == ["W1 York"]
  })
}

test "of two wagons that are only added under one number at once, just one is" {
  with_server(() => {
    (first, second) = at_two_servers(
      () => try_put(adder(), "W3"),
      staff => try_put(staff.with_header("if-none-match", "*"), "W3", york),
    )
    expect [first.status(), second.status()].sorted() == [204, 412]
    expect depots() == [if first.status() == 204 { "W3 Leeds" } else { "W3 York" }]
  })
}

test "a wagon that's edited and renumbered at once isn't copied" {
  with_server(() => {
    scenes.put_wagon("W3")
    (renumbered, edited) = at_two_servers(
      () => try_renumber("W3", "W4"),
      staff => try_put(staff, "W3", WagonBody { depot: "Hull" }),
    )
    expect renumbered.status() == 204
    if edited.status() == 204 {
      expect depots() == ["W4 Hull"]
    } else {
      expect is_conflict(edited, "renumbered") and depots() == ["W4 Leeds"]
    }
  })
}

test "a wagon that's only edited while it's being removed doesn't come back" {
  with_server(() => {
    scenes.put_wagon("W3")
    (edited, removed) =
      at_two_servers(() => try_put(editor(), "W3", york), staff => staff.delete("/wagons/W3"))
    expect edited.status() is 204 | 412 and removed.status() == 204
    expect depots().is_empty()
  })
}
