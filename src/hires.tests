import tasks
import server/scenarios { anonymous, day, move_clock, wait }
import server/two_worlds
import ./scenes {
  HireBody, admin, refused_field, hire, hire_json, is_conflict, march, move_end, overlap,
  refused_wagons, renumber, try_renumber, with_hire, with_server,
}

with scenarios

const anns_hire: Str =
  `{"id":1,"shipper":1,"wagons":["W1","W2"],"from":"2027-03-10","to":"2027-03-20"}`

test "a hire is shown to its shipper and to staff, and to nobody else" {
  with_hire((ann, bo) => {
    for client in [ann, admin()] {
      expect client.get("/hires/1").body == anns_hire
      expect client.get("/hires").json_at("items") == "[{anns_hire}]"
    }

    expect bo.get("/hires").json_at("items") == "[]"
    expect bo.get("/hires/1").status() == 404
    expect move_end(bo, 1, 21).status() == 404 and bo.delete("/hires/1").status() == 404
    expect ann.get("/hires/1").body == anns_hire
    expect anonymous().get("/hires").status() == 401
  })
}

test "a hire gets all its wagons or none, and a refusal names those that are taken" {
  with_hire((ann, bo) => {
    expect refused_wagons(hire(bo, ["W2", "W3"], 20, 25)) == ["W2"]
    expect bo.get("/wagons/W3/hires").json_at("items") == "[]"
    expect refused_wagons(hire(ann, ["W3", "W2", "W1"], 5, 10)) == ["W1", "W2"]
    expect admin().get("/hires").int_at("items.size") == 1

    expect hire(bo, ["W2", "W3"], 21, 25).status() == 201
    expect hire(bo, ["W2", "W3"], 5, 9).status() == 201
  })
}

test "staff hold wagons back for nobody, and hires are paged in order of id" {
  with_hire((ann, _) => {
    expect hire(admin(), ["W3"], 5, 5).status() == 201
    first = admin().get("/hires?limit=1")
    expect first.json_at("items") == "[{anns_hire}]"
    expect admin().get("/hires?after={first.text_at("next")}").json_at("items")
      == `[{"id":2,"wagons":["W3"],"from":"2027-03-05","to":"2027-03-05"}]`

    expect ann.get("/hires/2").status() == 404
    expect refused_wagons(hire(ann, ["W3"], 5, 6)) == ["W3"]
  })
}

fn w3_until(to: Str, shipper: Int? = none) -> Text {
  json.encode(HireBody { wagons: ["W3"], from: march(5), to, shipper })
}

test "a hire that makes no sense is refused, even if its wagons are taken too" {
  with_hire((_, bo) => {
    bad_hires = [
      hire_json([], 21, 22),
      hire_json(["W3", "W3"], 21, 22),
      hire_json(List.filled_by(101, at => "W{at}"), 21, 22),
      hire_json(["W1", "W9"], 10, 20),
      hire_json(["w3"], 21, 22),
      hire_json(["W3"], 4, 22),
      hire_json(["W1"], 4, 22),
      hire_json(["W3"], 22, 21),
      w3_until("2027-04-31"),
      w3_until("2037-03-03"),
      hire_json(["W3"], 21, 22, shipper: 1),
      hire_json(["W3"], 21, 22, shipper: 2),
    ]

    for body in bad_hires {
      expect (body, bo.post("/hires", body).status()) == (body, 400)
    }

    expect admin().post("/hires", hire_json(["W1"], 10, 20, shipper: 99)).status() == 400
    expect admin().get("/hires").int_at("items.size") == 1

    expect admin().post("/hires", w3_until("2037-03-02", shipper: 2)).status() == 201
    expect bo.get("/hires").json_at("items")
      == `[{"id":2,"shipper":2,"wagons":["W3"],"from":"2027-03-05","to":"2037-03-02"}]`
  })
}

test "a bad hire's refusal names its first bad field" {
  scenes.with_shippers((ann, _) => {
    move_clock(day * 4)  // to the 5th
    expect refused_field(hire(ann, ["W9"], 6, 6)) == "wagons"
    expect refused_field(hire(ann, ["W1"], 4, 6)) == "from"
    expect refused_field(hire(ann, ["W9"], 4, 6)) == "wagons"
    expect refused_field(hire(ann, ["W1"], 7, 6)) == "to"
    expect refused_field(ann.post("/hires", hire_json(["W1"], 6, 6, shipper: 1))) == "shipper"
    expect refused_field(admin().post("/hires", hire_json(["W1"], 6, 6, shipper: 99))) == "shipper"
  })
}

test "a hire may have 100 wagons with the longest numbers, and a refusal names them all" {
  with_server(() => {
    numbers = List.filled_by(101, at => at.zero_pad(32))
    for number in numbers { scenes.put_wagon(number) }
    expect hire(admin(), numbers, 1, 1).status() == 400
    expect hire(admin(), copy numbers[1..], 1, 1).status() == 201
    expect refused_wagons(hire(admin(), copy numbers[1..], 1, 1)) == numbers[1..]
  })
}

test "a shipper has at most 200 hires that haven't ended, even if they and staff ask at once" {
  with_server(() => {
    scenes.insert_wagons(203)
    (ann, bo) = (scenes.add_shipper("ann"), scenes.add_shipper("bo"))
    for n in 1..200 {
      expect hire(ann, ["W{n}"], 1, if n == 1 { 1 } else { 2 }).status() == 201
    }

    replies = tasks.map_index(4, at => {
      if at < 2 { return hire(ann, ["W{200 + at}"], 2, 2) }
      admin().post("/hires", hire_json(["W{200 + at}"], 2, 2, shipper: 1))
    })

    expect replies.count(reply => reply.status() == 201) == 1
    expect replies.count(reply => is_conflict(reply, "too_many_hires")) == 3
    expect hire(ann, ["W999"], 3, 3).status() == 400
    expect hire(bo, ["W1"], 3, 3).status() == 201 and hire(admin(), ["W2"], 3, 3).status() == 201

    move_clock(day)
    expect hire(ann, ["W3"], 3, 3).status() == 201
    expect is_conflict(hire(ann, ["W4"], 3, 3), "too_many_hires")
  })
}

test "a hire that's sent again under its key gets its first reply" {
  with_hire((_, bo) => {
    retrying = bo.with_header("idempotency-key", "first")
    for _ in 0..2 { expect hire(retrying, ["W3"], 10, 20).int_at("id") == 2 }
  })
}

test "a hire is kept longer if its wagons are free, and frees them if it's returned early" {
  with_hire((ann, bo) => {
    expect hire(bo, ["W2", "W3"], 21, 25).status() == 201
    for client in [ann, admin()] { expect refused_wagons(move_end(client, 1, 21)) == ["W2"] }
    expect ann.get("/hires/1").body == anns_hire
    expect refused_wagons(hire(bo, ["W1"], 20, 20)) == ["W1"]

    expect move_end(ann, 1, 15).status() == 204
    expect ann.get("/hires/1").body == anns_hire.replace(march(20), march(15))
    expect hire(bo, ["W1"], 16, 16).status() == 201

    expect move_end(admin(), 2, 30).status() == 204
    expect refused_wagons(hire(ann, ["W1", "W2", "W3"], 30, 31)) == ["W2", "W3"]
  })
}

test "a hire's end can't be before its start or today, or too far off, and nothing else moves" {
  with_hire((ann, _) => {
    bad_ends = [
      scenes.end_json(march(9)),
      scenes.end_json("2037-03-03"),
      scenes.end_json("2027-04-31"),
      `{"from":"2027-03-11","to":"2027-03-20"}`,
      `{"wagons":["W1"],"to":"2027-03-20"}`,
      `{}`,
    ]

    for body in bad_ends {
      expect (body, ann.put("/hires/1", body).status()) == (body, 400)
    }

    expect move_end(ann, 1, 10).status() == 204
    expect ann.put("/hires/1", scenes.end_json("2037-03-02")).status() == 204

    move_clock(day * 7)
    expect move_end(ann, 1, 11).status() == 400
    expect ann.put("/hires/1", scenes.end_json("2037-03-09")).status() == 204
    expect move_end(ann, 1, 12).status() == 204
  })
}

test "a hire can be changed until the end of its last day" {
  with_hire((ann, _) => {
    move_clock(day * 15 + 11h + 59m)
    expect move_end(ann, 1, 20).status() == 204

    move_clock(1m)
    for client in [ann, admin()] { expect is_conflict(move_end(client, 1, 25), "hire_ended") }
    expect move_end(ann, 1, 20).status() == 400
    expect ann.get("/hires/1").body == anns_hire
  })
}

test "a shipper cancels a hire until its first day, and staff at any time" {
  with_hire((ann, bo) => {
    move_clock(day * 4 + 11h + 59m)
    expect ann.delete("/hires/1").status() == 204 and ann.get("/hires/1").status() == 404
    for number in ["W1", "W2"] { expect hire(bo, [number], 10, 20).status() == 201 }

    move_clock(1m)
    expect is_conflict(bo.delete("/hires/2"), "hire_started")
    expect admin().delete("/hires/2").status() == 204

    move_clock(day * 11)
    expect is_conflict(bo.delete("/hires/3"), "hire_started")
    expect admin().delete("/hires/3").status() == 204
    expect admin().get("/hires").json_at("items") == "[]"
  })
}

test "anyone who's signed in sees when a wagon is taken, earliest first, and nothing more" {
  with_hire((_, bo) => {
    tenth = `[{"from":"2027-03-10","to":"2027-03-20"}]`
    expect bo.get("/wagons/W1/hires").json_at("items") == tenth
    expect bo.get("/wagons/W3/hires").json_at("items") == "[]"
    expect bo.get("/wagons/W9/hires").status() == 404
    expect anonymous().get("/wagons/W1/hires").status() == 401

    expect hire(admin(), ["W1"], 5, 6).status() == 201
    first = bo.get("/wagons/W1/hires?limit=1")
    expect first.json_at("items") == `[{"from":"2027-03-05","to":"2027-03-06"}]`
    expect bo.get("/wagons/W1/hires?after={first.text_at("next")}").json_at("items") == tenth
  })
}

test "a wagon or a shipper can't be removed until their hires have ended" {
  with_hire((ann, _) => {
    scenes.put_wagon("W1", scenes.WagonBody { depot: "York" })
    expect admin().delete("/wagons/W3").status() == 204
    expect admin().delete("/shippers/2").status() == 204
    for days_later in [0, 5, 10] {  // the 5th, the 10th and the 20th
      move_clock(day * days_later)
      expect is_conflict(admin().delete("/wagons/W1"), "on_hire")
      expect is_conflict(admin().delete("/shippers/1"), "on_hire")
      expect ann.get("/wagons/W1/hires").int_at("items.size") == 1
    }

    move_clock(day)
    expect admin().delete("/wagons/W1").status() == 204
    expect is_conflict(move_end(ann, 1, 25), "hire_ended")
    expect ann.get("/hires/1").body == anns_hire
    expect ann.get("/wagons/W2/hires").json_at("items") == "[]"

    expect admin().delete("/shippers/1").status() == 204
    expect admin().get("/hires/1").status() == 404
  })
}

test "a wagon that's held back can't be removed either" {
  with_hire((_, _) => {
    expect hire(admin(), ["W3"], 30, 31).status() == 201
    expect is_conflict(admin().delete("/wagons/W3"), "on_hire")
    expect admin().delete("/hires/2").status() == 204
    expect admin().delete("/wagons/W3").status() == 204
  })
}

test "a hire keeps a wagon that's renumbered, and doesn't get one that's given its old number" {
  with_hire((ann, bo) => {
    renumber("W1", "W7")
    renumber("W3", "W1")
    expect ann.get("/hires/1").json_at("wagons") == `["W2","W7"]`
    expect bo.get("/wagons/W7/hires").int_at("items.size") == 1
    expect scenes.numbers(bo.get("/wagons?free_from={march(10)}&free_to={march(10)}")) == ["W1"]
    expect is_conflict(admin().delete("/wagons/W7"), "on_hire")

    expect move_end(ann, 1, 25).status() == 204
    expect refused_wagons(hire(bo, ["W1", "W7"], 25, 26)) == ["W7"]
    expect hire(bo, ["W1"], 10, 26).status() == 201
  })
}

test "a hire lists new numbers until the end of its last day, and then stays as it was" {
  with_hire((ann, _) => {
    move_clock(day * 15 + 11h + 59m)
    renumber("W1", "W7")

    move_clock(1m)
    renumber("W7", "W8")
    expect admin().delete("/wagons/W2").status() == 204
    renumber("W8", "W2")
    expect ann.get("/hires/1").json_at("wagons") == `["W2","W7"]`
  })
}

test "a wagon on hire can have the number of one whose ended hire had some of the same days" {
  was_removed = each(false, true)
  with_hire((ann, bo) => {
    expect hire(bo, ["W3"], 15, 25).int_at("id") == 2
    move_clock(day * 16)
    if was_removed {
      expect admin().delete("/wagons/W1").status() == 204
    } else {
      renumber("W1", "W7")
    }

    renumber("W3", "W1")
    expect move_end(bo, 2, 30).status() == 204
    expect bo.get("/hires/2").json_at("wagons") == `["W1"]`
    expect refused_wagons(hire(ann, ["W1", "W2"], 30, 31)) == ["W1"]
    expect ann.get("/hires/1").body == anns_hire
  })
}

// ## At the same time

test "of twenty requests for the same wagons, at two servers, just one gets them" {
  with_hire((ann, bo) => {
    scenes.start_spare_server()
    wait(2s)
    replies = tasks.map_index(20, at => {
      shipper = if at % 2 == 0 { ann } else { bo }
      client = if at % 4 < 2 { shipper } else { scenes.at_spare(shipper) }
      hire(client, if at % 8 < 4 { ["W1", "W2", "W3"] } else { ["W3", "W2", "W1"] }, 22, 25)
    })

    refusals = replies.filter(reply => reply.status() != 201)
    expect refusals.size == 19
    for reply in refusals { expect refused_wagons(reply) == ["W1", "W2", "W3"] }
    expect admin().get("/hires").int_at("items.size") == 2
  })
}

// The first request of an `overlap` gets as far as writing a hire's wagons.
const hires_lock: Sql = "lock table hired_wagon in share mode"

test "a longer hire and a new one can't both have a day" {
  with_hire((ann, bo) => {
    (longer, new) =
      overlap(hires_lock, () => move_end(ann, 1, 25), () => hire(bo, ["W3", "W2"], 25, 26))
    expect (longer.status() == 204) != (new.status() == 201)
    expect refused_wagons(if longer.status() == 204 { new } else { longer }) == ["W2"]
  })
}

test "a hire's wagons aren't free while its end is being moved" {
  with_hire((ann, bo) => {
    (shorter, new) =
      overlap(hires_lock, () => move_end(ann, 1, 15), () => hire(bo, ["W1", "W2"], 15, 15))
    expect shorter.status() == 204 and refused_wagons(new) == ["W1", "W2"]
  })
}

test "two changes to one hire take turns" {
  with_hire((ann, _) => {
    expect hire(admin(), ["W3"], 10, 20).status() == 201
    for (id, client) in [(1, ann), (2, admin())] {
      (cancelled, moved) =
        overlap(hires_lock, () => admin().delete("/hires/{id}"), () => move_end(client, id, 25))
      expect cancelled.status() == 204 and moved.status() == 404
    }
  })
}

test "a wagon or a shipper isn't removed while it's being hired" {
  path = each("/wagons/W3", "/shippers/2")
  with_hire((_, bo) => {
    (hired, removal) =
      overlap(hires_lock, () => hire(bo, ["W3"], 10, 20), () => admin().delete(path))
    expect hired.status() == 201 and is_conflict(removal, "on_hire")
  })
}

test "a wagon that's renumbered while it's being hired is in the hire" {
  with_hire((_, bo) => {
    (hired, renumbered) =
      overlap(hires_lock, () => hire(bo, ["W3"], 10, 20), () => try_renumber("W3", "W7"))
    expect hired.status() == 201 and renumbered.status() == 204
    expect bo.get("/hires/2").json_at("wagons") == `["W7"]`
  })
}

test "a wagon can't be hired by the number that it's losing" {
  with_hire((_, bo) => {
    (renumbered, hired) =
      overlap(hires_lock, () => try_renumber("W3", "W7"), () => hire(bo, ["W3"], 10, 20))
    expect renumbered.status() == 204 and hired.status() == 400
  })
}

test "a hire keeps a wagon that's renumbered while its end is being moved" {
  is_moved_first = each(false, true)
  with_hire((ann, bo) => {
    (first, second) = if is_moved_first {
      overlap(hires_lock, () => move_end(ann, 1, 25), () => try_renumber("W1", "W7"))
    } else {
      overlap(hires_lock, () => try_renumber("W1", "W7"), () => move_end(ann, 1, 25))
    }

    expect first.status() == 204 and second.status() == 204
    expect ann.get("/hires/1").json_at("wagons") == `["W2","W7"]`
    expect refused_wagons(hire(bo, ["W7"], 25, 25)) == ["W7"]
  })
}

// Goes on to half a second before the end of the 20th.
fn go_to_last_moment() {
  move_clock((time.parse("2027-03-20T23:59:59.500Z") else panic("it's a time")) - Clock.now())
}

test "a hire that's extended just before midnight keeps its wagons and its shipper just after" {
  path = each("/wagons/W1", "/shippers/1")
  with_hire((ann, _) => {
    go_to_last_moment()
    (longer, removal) = overlap(hires_lock, () => move_end(ann, 1, 25), () => admin().delete(path))
    expect longer.status() == 204 and is_conflict(removal, "on_hire")
  })
}

test "a hire that's extended just before midnight follows a renumbering just after" {
  with_hire((ann, _) => {
    go_to_last_moment()
    (longer, renumbered) =
      overlap(hires_lock, () => move_end(ann, 1, 25), () => try_renumber("W1", "W7"))
    expect longer.status() == 204 and renumbered.status() == 204
    expect ann.get("/hires/1").json_at("wagons") == `["W2","W7"]`
  })
}

test "a request that waits past midnight for a lock goes by the new day" {
  with_hire((ann, bo) => {
    go_to_last_moment()
    _ = tasks.all(
      () => scenes.hold_locks(["select from wagon for update"], 1s),
      () => {
        wait(100ms)
        expect is_conflict(move_end(ann, 1, 25), "hire_ended")
      },
      () => {
        wait(100ms)
        expect hire(bo, ["W3"], 20, 25).status() == 400
      },
    )
  })
}

test "a slow change to a line class holds up no hire" {
  with_hire((ann, bo) => {
    _ = tasks.all(
      () => scenes.hold_locks(["select from wagon where number = 'W3' for no key update"], 2s),
      () => {
        wait(100ms)
        scenes.put_class("c4", kg_per_axle: 19_000)  // It has rewritten W1 and W2, and waits.
      },
      () => {
        wait(500ms)
        expect hire(bo.with_timeout(500ms), ["W1", "W2"], 26, 27).end is :status(201)
        expect move_end(ann.with_timeout(500ms), 1, 25).end is :status(204)
      },
    )
  })
}

test "whatever fails, a hire has all its wagons or none, and one that was granted is kept" {
  set_time_limit(5m)
  with_hire((ann, bo) => {
    var was_moved = false, was_hired = false
    simulate(() => {
      (moved, hired) = tasks.all(() => move_end(ann, 1, 25), () => hire(bo, ["W3", "W2"], 25, 26))
      was_moved = moved.end is :status(204)
      was_hired = hired.end is :status(201)
    })

    // A commit that was cut off may still be on its way, and this waits for it.
    expect refused_wagons(hire(admin(), ["W1", "W2", "W3"], 20, 26)).size >= 2
    shown = admin().get("/hires")
    is_moved = shown.text_at("items.0.to") == march(25)
    is_hired = shown.int_at("items.size") == 2
    expect (is_moved or not was_moved) and (is_hired or not was_hired)
    expect not (is_moved and is_hired)
    expect shown.json_at("items.0.wagons") == `["W1","W2"]`
    if is_hired { expect shown.json_at("items.1.wagons") == `["W2","W3"]` }
    expect bo.get("/wagons/W3/hires").int_at("items.size") == if is_hired { 1 } else { 0 }
  })
}

test "whatever fails, a wagon and its hire have the same number, and a renumbering is kept" {
  set_time_limit(5m)
  with_hire((ann, _) => {
    var was_renumbered = false
    simulate(() => {
      was_renumbered = try_renumber("W1", "W7").end is :status(204)
    })

    renumber("W3", "W3")  // This waits for a commit that was cut off.
    wagons = scenes.find("number != 'W3'")
    expect wagons == ["W2", "W7"] or (wagons == ["W1", "W2"] and not was_renumbered)
    expect ann.get("/hires/1").json_at("wagons") == json.encode(wagons)
  })
}

// ## What others can learn

test "Bo can't tell whether a hire is Ann's, or is Cy's or holds wagons back" {
  set_time_limit(5m)
  is_cys = each(false, true)
  two_worlds.run(with_server, worlds => {
    (ann, bo, cy) = (scenes.add_shipper("ann"), scenes.add_shipper("bo"), scenes.add_shipper("cy"))
    for number in ["W1", "W2", "W3"] { scenes.put_wagon(number) }
    _ = worlds.secretly_either(
      owner: ann,
      outsiders: [bo, anonymous()],
      () => hire(ann, ["W1", "W2"], 10, 20),
      () => hire(if is_cys { cy } else { admin() }, ["W1", "W2"], 10, 20),
    )

    expect refused_wagons(hire(bo, ["W2", "W3"], 5, 10)) == ["W2"]
    id = hire(bo, ["W2", "W3"], 5, 9).int_at("id")
    expect refused_wagons(move_end(bo, id, 10)) == ["W2"]
    _ = bo.post("/searches", scenes.search_with_days("covered", 10, 20))
    worlds.also_get(["/hires/1", "/wagons/W2/hires?limit=1"])
  })
}
