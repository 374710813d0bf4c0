import tasks
import server/scenarios
import ./scenes { WagonBody, add_shipper, admin, find, limits_json, put_wagon, with_server }

with scenarios

test "a wagon has a payload on every class, whichever was saved last" {
  with_server(() => {
    scenes.put_class("c4")
    put_wagon("W1")
    put_wagon("HEAVY", WagonBody { tare_kg: 70_000 })
    scenes.put_class("a", 16_000, 5_000)
    expect admin()
      .get("/wagons/HEAVY").body
      .ends_with(`"payload_a":0,"unusable_a":true,"payload_c4":10000,"unusable_c4":false}`)
    expect find("payload_c4 >= 58000 and covered = true and depot = 'Leeds'") == ["W1"]
    expect find("unusable_a") == ["HEAVY"]

    scenes.put_class("c4", kg_per_axle: 19_999)
    expect find("payload_c4 = 57996") == ["W1"]

    put_wagon("HEAVY", WagonBody { tare_kg: 63_999 })
    expect find("payload_a = 1 and not unusable_a") == ["HEAVY"]
  })
}

test "only staff save a class, and only one that makes sense" {
  with_server(() => {
    (ann, c4) = (add_shipper("ann"), limits_json(20_000, 8_000))
    expect ann.put("/line-classes/c4", c4).status() == 403
    expect admin().put("/line-classes/C4", c4).status() == 400
    expect admin().put("/line-classes/c4", limits_json(0, 8_000)).status() == 400

    scenes.put_class("c4")
    expect ann.get("/line-classes").body == `{"c4":{"kg_per_axle":20000,"kg_per_meter":8000}}`
  })
}

test "the 51st class is refused, and the others can still be changed" {
  with_server(() => {
    put_wagon("W1")
    for n in 0..50 { scenes.put_class("c{n}") }
    expect admin().put("/line-classes/c50", limits_json(1, 1)).status() == 409
    scenes.put_class("c49", 1, 1)
    expect find("unusable_c49 and payload_c48 = 58000") == ["W1"]
  })
}

test "a class reaches every wagon of a fleet that takes several batches" {
  with_server(() => {
    scenes.insert_wagons(1_001)
    scenes.put_class("c4")
    expect find("not payload_c4 > 0").is_empty()
    expect find("payload_c4 <= 59000") == ["W1000", "W1001"]
  })
}

test "wagons and classes that are saved at the same time leave no stale payload" {
  with_server(() => {
    scenes.put_class("c4")
    put_wagon("W1")
    simulate(only: [], () => {
      _ = tasks.map_index(4, turn => match turn {
        0 => scenes.put_class("c4", kg_per_axle: 19_000)
        1 => put_wagon("W1", WagonBody { tare_kg: 20_000 })
        2 => scenes.put_class("d4", kg_per_axle: 22_500)
        else => put_wagon("W2", WagonBody { tare_kg: 20_000 })
      })
    })

    expect find("payload_c4 = 56000 and payload_d4 = 70000") == ["W1", "W2"]
  })
}
