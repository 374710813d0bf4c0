import server/scenarios { Reply }
import ./scenes { march, numbers, with_hire }

with scenarios

fn unknown_name(reply: Reply) -> Text {
  expect reply.status() == 400 and reply.text_at("code") == "unknown_name"
  reply.text_at("field")
}

test "days under a hire's names are refused, and so is any other name that would be ignored" {
  with_hire((ann, _) => {
    (from, to) = (march(10), march(10))
    expect unknown_name(ann.get("/wagons?from={from}&to={to}")) == "from"
    expect numbers(ann.get("/wagons?free_from={from}&free_to={to}&filter=covered&limit=5"))
      == ["W3"]
    expect unknown_name(ann.get("/wagons?fliter=covered")) == "fliter"
    expect unknown_name(ann.get("/hires?wagon=W9")) == "wagon"

    _ = scenes.save_search(ann, "covered")
    expect unknown_name(ann.get("/searches/1/wagons?filter=covered")) == "filter"
    expect numbers(ann.get("/searches/1/wagons?limit=5")) == ["W1", "W2", "W3"]
    expect ann.get("/healthz?x=1").status() == 200
  })
}
