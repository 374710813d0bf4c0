// Searches with days.
import server/scenarios { Reply, TestClient, day, move_clock }
import ./scenes { WagonBody, admin, hire, march, numbers, put_wagon, with_hire }

with scenarios

const the_filter: Str = "payload_c4 >= 58000"

fn list(client: TestClient, query: Str) -> Reply {
  client.get("/wagons?filter={the_filter.percent_encode()}&{query}")
}

fn free(client: TestClient, from: Int, to: Int) -> List<Text> {
  numbers(list(client, "free_from={march(from)}&free_to={march(to)}"))
}

test "a list with days has the matching wagons that are free on all of them" {
  with_hire((ann, bo) => {
    put_wagon("W4", WagonBody { tare_kg: 22_001 })
    for client in [ann, bo] { expect free(client, 20, 22) == ["W3"] }
    for (from, to) in [(5, 10), (12, 13), (9, 21)] { expect free(bo, from, to) == ["W3"] }
    for (from, to) in [(21, 22), (5, 9)] { expect free(bo, from, to) == ["W1", "W2", "W3"] }
    expect numbers(list(bo, "")) == ["W1", "W2", "W3"]
    expect numbers(bo.get("/wagons?free_from={march(20)}&free_to={march(22)}")) == ["W3", "W4"]

    expect hire(admin(), ["W3"], 22, 22).status() == 201
    expect free(bo, 20, 22).is_empty()
  })
}

test "days before today don't count, and once all have passed nothing is found" {
  with_hire((_, bo) => {
    expect free(bo, 1, 4).is_empty()
    expect free(bo, 1, 5) == ["W1", "W2", "W3"]
    expect numbers(list(bo, "free_from=0000-01-01&free_to=9999-12-31")) == ["W3"]

    move_clock(day * 15)
    expect free(bo, 10, 21) == ["W3"]
    move_clock(day)
    expect free(bo, 10, 21) == ["W1", "W2", "W3"]
  })
}

test "a list's days come as a pair, in order" {
  with_hire((_, bo) => {
    bad_days = [
      "free_from={march(20)}",
      "free_to={march(20)}",
      "free_from={march(22)}&free_to={march(21)}",
      "free_from={march(2)}&free_to={march(1)}",
      "free_from={march(22)}&free_to=2027-04-31",
    ]

    for query in bad_days { expect list(bo, query).status() == 400 }
    expect bo.get("/wagons?filter=color&free_from={march(1)}&free_to={march(2)}").status() == 400
  })
}

test "free wagons come a page at a time, even if midnight comes between pages" {
  with_hire((_, bo) => {
    query = "free_from={march(1)}&free_to={march(9)}&limit=2"
    first = list(bo, query)
    expect numbers(first) == ["W1", "W2"]
    move_clock(day)
    expect numbers(list(bo, "{query}&after={first.text_at("next")}")) == ["W3"]
  })
}
