import server/scenarios { anonymous }
import ./scenes { admin, shipper_json, with_server }

with scenarios

test "staff add a shipper, who needs a real address" {
  with_server(() => {
    ann = shipper_json("ann", "ann@example.com")
    expect anonymous().post("/shippers", ann).status() == 401
    expect admin().post("/shippers", ann).int_at("id") == 1

    for email in ["", "ann", "ann@example.com\r\nBcc: bo@example.com"] {
      expect admin().post("/shippers", shipper_json("ann", email)).status() == 400
    }
  })
}

test "only staff hand out tokens, and a new token ends the last one" {
  with_server(() => {
    ann = scenes.add_shipper("ann")
    expect ann.post("/shippers/1/token", "").status() == 403
    expect admin().post("/shippers/1/token", "").status() == 201
    expect ann.post("/shippers/1/token", "").status() == 401
  })
}

test "staff change a shipper's address, and remove the shipper" {
  with_server(() => {
    ann = scenes.add_shipper("ann")
    expect admin().put("/shippers/1", shipper_json("ann", "ann@example.org")).status() == 204
    expect admin().get("/shippers").text_at("items.0.email") == "ann@example.org"

    expect admin().delete("/shippers/1").status() == 204
    expect admin().delete("/shippers/1").status() == 404
    expect ann.get("/shippers").status() == 401
  })
}
