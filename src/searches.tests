import tasks
import server/access_test { Customer }
import server/scenarios { anonymous, day }
import server/two_worlds
import ./scenes {
  WagonBody, admin, add_shipper, numbers, pass, put_class, put_wagon, save_search, search_json,
  with_server,
}

with scenarios

test "a saved search finds what matches now" {
  with_server(() => {
    ann = add_shipper("ann")
    put_class("c4")
    put_wagon("W1")
    put_wagon("W2", WagonBody { tare_kg: 22_001 })
    put_wagon("W3", WagonBody { covered: false })
    put_wagon("W4", WagonBody { depot: "York" })
    id = save_search(ann, "payload_c4 >= 58000 and covered = true and depot = 'Leeds'")
    expect numbers(ann.get("/searches/{id}/wagons")) == ["W1"]

    put_class("c4", kg_per_axle: 20_001)
    expect numbers(ann.get("/searches/{id}/wagons")) == ["W1", "W2"]

    expect ann.put("/searches/{id}", search_json("not covered")).status() == 204
    expect ann.get("/searches").text_at("items.0.filter") == "not covered"
    expect numbers(ann.get("/searches/{id}/wagons")) == ["W3"]

    expect ann.delete("/searches/{id}").status() == 204
    expect ann.get("/searches/{id}/wagons").status() == 404
  })
}

test "a search that can't be run isn't saved" {
  with_server(() => {
    ann = add_shipper("ann")
    put_class("c4")
    id = save_search(ann, "covered")
    bad_filters = [
      " ",
      "payload_c4 >=",
      "payload_d4 > 0",
      "payload_c4 = 'heavy'",
      "depot = $me",
      "depot = '\u{0}'",
      "shipper.email contains 'a'",
      "(".repeat(1_900) + "covered" + ")".repeat(1_900),
    ]

    for filter in bad_filters {
      expect ann.post("/searches", search_json(filter)).status() == 400
      expect ann.put("/searches/{id}", search_json(filter)).status() == 400
    }

    expect ann.get("/searches").json_at("items") == `[{"id":1,"name":"Grain","filter":"covered"}]`
  })
}

test "a search is its shipper's alone" {
  with_server(() => {
    (ann, bo) = (add_shipper("ann"), add_shipper("bo"))
    id = save_search(ann, "covered")
    expect bo.get("/searches").int_at("items.size") == 0
    expect bo.get("/searches/{id}/wagons").status() == 404
    expect bo.get("/searches/{id}/mails").status() == 404
    expect bo.put("/searches/{id}", search_json("true")).status() == 404
    expect bo.delete("/searches/{id}").status() == 404
    expect admin().post("/searches", search_json("true")).status() == 403
  })
}

test "a shipper with 200 searches can edit one, and has to remove one to save another" {
  scenes.with_shippers((ann, _) => {
    for _ in 0..200 { _ = save_search(ann, "covered") }
    expect scenes.is_conflict(ann.post("/searches", search_json("covered")), "too_many_searches")
    expect ann.post("/searches", search_json("color = 'red'")).status() == 400
    expect ann.put("/searches/1", search_json("not covered")).status() == 204

    expect ann.delete("/searches/1").status() == 204
    expect ann.post("/searches", search_json("covered")).status() == 201
  })
}

test "two searches that are saved at once can't both be a shipper's 200th" {
  with_server(() => {
    ann = add_shipper("ann")
    for _ in 0..199 { _ = save_search(ann, "covered") }
    statuses = tasks.map_index(2, _ => ann.post("/searches", search_json("covered")).status())
    expect statuses.sorted() == [201, 409]
  })
}

fn set_up_shipper(name: Str) -> Customer {
  shipper = add_shipper(name)
  put_class("c4")
  put_wagon("W1")

  // W2 doesn't match. A `next` that both shippers got for the same wagon would look like a leak.
  put_wagon("W2", WagonBody { covered: false })
  filter = "covered and depot != '{name}'"
  for _ in 0..2 { _ = save_search(shipper, filter, name) }
  with_days = scenes.search_with_days(filter, 5, 6, name)
  id = shipper.post("/searches", with_days).int_at("id")
  expect shipper.put("/searches/{id}", with_days).status() == 204

  // Each customer hires the same wagons, on days of their own.
  first = 10 + 2 * admin().get("/hires").int_at("items.size")
  for at in [first, first + 2] {
    expect scenes.hire(shipper, ["W1", "W2"], at, at).status() == 201
  }

  _ = shipper.get("/hires?after={shipper.get("/hires?limit=1").text_at("next")}")
  pass(day)  // so that each search has a mail
  _ = shipper.get("/searches?after={shipper.get("/searches?limit=1").text_at("next")}")
  Customer { people: [shipper], staff: [admin()], staff_only: ["/shippers/*"] }
}

// This finds each route by itself, including any that's added later.
test "each route keeps shippers apart" {
  set_time_limit(5m)
  access_test.run(with_server, set_up_shipper, [:shared("/wagons/*"), :shared("/line-classes/*")])
}

// Ann gets a mail in both worlds, so that Bo's draws the same random id in each.
test "neither Bo nor staff can tell what Ann searches for, or what she's mailed" {
  set_time_limit(5m)
  two_worlds.run(with_server, worlds => {
    (ann, bo) = (add_shipper("ann"), add_shipper("bo"))
    put_wagon("W1")
    put_wagon("W2", WagonBody { covered: false })
    _ = worlds.secretly_either(
      owner: ann,
      outsiders: [bo, admin(), anonymous()],
      () => ann.post("/searches", search_json("covered", "Grain")),
      () => ann.post("/searches", search_json("not covered", "Steel")),
    )

    // The same name and filter as hers may be, so that a clash would show.
    _ = bo.post("/searches", search_json("covered", "Grain"))
    pass(day)
  })
}

// Searches are numbered together, so the id of one that Bo saves now would tell him (NOTES.md).
test "Bo can't tell that Ann has a search, short of saving another" {
  set_time_limit(5m)
  two_worlds.run(
    with_server,
    worlds => {
      (ann, bo) = (add_shipper("ann"), add_shipper("bo"))
      put_wagon("W1")
      _ = save_search(bo, "covered")
      _ = worlds.secretly(
        owner: ann,
        outsiders: [bo, admin(), anonymous()],
        () => ann.post("/searches", search_json("covered")),
      )
    },
    except: ["POST /searches"],
  )
}
