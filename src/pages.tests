import server/scenarios { Reply, served_routes }
import ./scenes { refused_field, march, numbers, with_hire, with_shippers }

with scenarios

fn unknown_name(reply: Reply) -> Text {
  expect reply.status() == 400 and reply.text_at("code") == "unknown_name"
  reply.text_at("field")
}

test "days under a hire's names are refused, and so is any other name that would be ignored" {
  with_hire((ann, _) => {
    (from, to) = (march(10), march(10))
    expect unknown_name(ann.get("/wagons?from={from}&to={to}")) == "from"
    expect numbers(ann.get("/wagons?free_from={from}&free_to={to}&filter=covered&limit=5"))
      == ["W3"]
    expect unknown_name(ann.get("/wagons?fliter=covered")) == "fliter"
    expect unknown_name(ann.get("/hires?wagon=W9")) == "wagon"

    _ = scenes.save_search(ann, "covered")
    expect unknown_name(ann.get("/searches/1/wagons?filter=covered")) == "filter"
    expect numbers(ann.get("/searches/1/wagons?limit=5")) == ["W1", "W2", "W3"]
    expect ann.get("/healthz?x=1").status() == 200
  })
}

// This finds each route by itself, including any that's added later.
test "no route that gives a page ignores a name in its query" {
  with_hire((ann, _) => {
    _ = scenes.save_search(ann, "covered")
    names = [
      "after", "filter", "free_from", "free_to", "from", "id", "number", "Limit",
      "limit[]", "é &=",
    ]

    var paged_routes = 0
    for (method, pattern) in served_routes() {
      if method != "GET" { continue }
      path = pattern.replace(":id", "1").replace(":number", "W1")
      client = if ann.get(path).status() == 403 { scenes.admin() } else { ann }
      plain = client.get(path)
      expect plain.status() == 200
      if not plain.body.contains(`"items":`) { continue }

      paged_routes += 1
      taken = names[..if path == "/wagons" { 4 } else { 1 }]
      for name in names {
        if taken.has(name) {
          expect client.get("{path}?{name}=").body == plain.body
          continue
        }

        sent = name.percent_encode()
        for query in ["{sent}", "{sent}=", "{sent}=1&limit=1", "limit=1&{sent}=1"] {
          expect unknown_name(client.get("{path}?{query}")) == name
        }
      }

      // These have no name, or one that's known.
      for query in ["", "&", "limit=20", "%6Cimit=20&"] {
        expect client.get("{path}?{query}").body == plain.body
      }
    }

    expect paged_routes == 7
  })
}

test "an unknown name is refused before a search or a wagon is looked for" {
  with_shippers((ann, bo) => {
    _ = scenes.save_search(ann, "covered")
    paths = [
      "/searches/1/wagons", "/searches/1/mails", "/searches/99/wagons", "/searches/99/mails",
      "/wagons/W9/hires",
    ]

    for path in paths {
      expect bo.get(path).status() == 404
      expect unknown_name(bo.get("{path}?x=1")) == "x"
    }
  })
}

test "a page has 1 to 20 mails, or 1 to 100 of anything else" {
  with_shippers((ann, _) => {
    _ = scenes.save_search(ann, "covered")
    largest_limits = [
      ("/searches/1/mails", 20),
      ("/searches/1/wagons", 100),
      ("/searches", 100),
      ("/wagons", 100),
      ("/wagons/W1/hires", 100),
      ("/hires", 100),
      ("/shippers", 100),
    ]

    for (path, largest) in largest_limits {
      client = if path == "/shippers" { scenes.admin() } else { ann }
      expect client.get("{path}?limit={largest}").status() == 200
      for limit in [0, largest + 1] {
        expect refused_field(client.get("{path}?limit={limit}")) == "limit"
      }
    }
  })
}
