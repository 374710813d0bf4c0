import server/scenarios { anonymous }
import ./scenes { admin, shipper_json, with_server }

with scenarios

test "staff add a shipper, who needs a real address" {
  with_server(() => {
    ann = shipper_json("ann", "ann@example.com")
    expect anonymous().post("/shippers", ann).status() == 401
    expect admin().post("/shippers", ann).int_at("id") == 1

    for email in ["", "ann", "ann@example.com\r\nBcc: bo@example.com"] {
      expect admin().post("/shippers", shipper_json("ann", email)).status() == 400
    }
  })
}
