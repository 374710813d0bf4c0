// Helpers for the tests that run the real server beside an empty database, on a simulated network
// and clock. That starts on 2027-03-01, just after 09:00 UTC.
import json
import server/db { Schema }
import server/scenarios { Reply, TestClient, as_user }
import server/test_db
import ./database
import ./main

const admin_token: Str = "the admin's token for tests"

pub fn with_server(scene: fn()) {
  test_db.run(main.main, database.Migrations.steps, settings: ["ADMIN_TOKEN={admin_token}"], scene)
}

fn with_token(name: Str, token: Str) -> TestClient {
  as_user(name).with_header("authorization", "Bearer {token}")
}

pub fn admin() -> TestClient { with_token("admin", admin_token) }

pub fn shipper_json(name: Str, email: Str) -> Text {
  json.object().put("name", name).put("email", email).finish()
}

// Their mail goes to NAME@example.com.
pub fn add_shipper(name: Str) -> TestClient {
  id = admin().post("/shippers", shipper_json(name, "{name}@example.com")).int_at("id")
  with_token(name, admin().post("/shippers/{id}/token", "").text_at("token"))
}

// On C4, this one may carry 58,000 kg.
pub data WagonBody is json.Json {
  tare_kg: Int = 22_000,
  axles: Int = 4,
  length_mm: Int = 14_040,
  covered: Bool = true,
  depot: Text = "Leeds",
}

pub fn put_wagon(number: Str, wagon: WagonBody = WagonBody {}) {
  expect admin().put("/wagons/{number}", json.encode(wagon)).status() == 204
}

// The numbers of the wagons on a page.
pub fn numbers(page: Reply) -> List<Text> {
  List.filled_by(page.int_at("items.size"), at => page.text_at("items.{at}.number"))
}

pub fn find(filter: Str) -> List<Text> {
  numbers(admin().get("/wagons?filter={filter.percent_encode()}"))
}
