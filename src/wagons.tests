import json
import server/scenarios { anonymous }
import ./scenes { WagonBody, add_shipper, admin, find, numbers, with_server }

with scenarios

test "staff add, replace and remove a wagon, and shippers only read it" {
  with_server(() => {
    ann = add_shipper("ann")
    scenes.put_wagon("W1")
    scenes.put_wagon("W1", WagonBody { depot: "York" })
    expect ann.get("/wagons/W1").body
      == `{"number":"W1","tare_kg":22000,"axles":4,"length_mm":14040,"covered":true,"depot":"York"}`

    expect anonymous().get("/wagons").status() == 401
    expect ann.put("/wagons/W2", json.encode(WagonBody {})).status() == 403
    expect ann.delete("/wagons/W1").status() == 403

    expect admin().delete("/wagons/W1").status() == 204
    expect ann.get("/wagons/W1").status() == 404
  })
}

test "a wagon that makes no sense is refused" {
  with_server(() => {
    bad_wagons = [
      WagonBody { tare_kg: -1 },
      WagonBody { axles: 0 },
      WagonBody { length_mm: 10_000_001 },
      WagonBody { depot: "" },
      WagonBody { depot: "Leeds\nW9: York" },
    ]

    for wagon in bad_wagons {
      expect admin().put("/wagons/W1", json.encode(wagon)).status() == 400
    }

    for number in ["w1", "W-1", "W".repeat(33)] {
      expect admin().put("/wagons/{number}", json.encode(WagonBody {})).status() == 400
    }

    expect numbers(admin().get("/wagons")).is_empty()
  })
}

test "wagons are filtered, and come a page at a time" {
  with_server(() => {
    scenes.put_wagon("W3")
    scenes.put_wagon("W2", WagonBody { covered: false })
    scenes.put_wagon("W1", WagonBody { depot: "King's Lynn" })
    expect find("covered = true") == ["W1", "W3"]
    expect find("covered and depot = 'Leeds'") == ["W3"]
    expect find(`depot = "King's Lynn" or axles > 4`) == ["W1"]

    first = admin().get("/wagons?limit=2")
    expect numbers(first) == ["W1", "W2"]
    expect numbers(admin().get("/wagons?after={first.text_at("next")}")) == ["W3"]

    for filter in ["covered =", "color = 'red'", "axles = 'four'", "id = 'W1'"] {
      expect admin().get("/wagons?filter={filter.percent_encode()}").status() == 400
    }
  })
}
