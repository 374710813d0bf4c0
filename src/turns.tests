// Whatever one caller asks for, the others are still served. A statement takes none of a scene's
// time, so a lock stands in for a slow one.
import json
import sql
import tasks
import server/scenarios { wait }
import ./scenes { WagonBody, add_shipper, admin, hold_locks, with_server }

with scenarios

// These stop every route but the lists of classes and shippers, and let anyone sign in.
const all_locks: [Sql] = [
  "lock table wagon, search, fleet_lock, hire",
  "lock table shipper in exclusive mode",
]

type Caller = ann | staff

// A caller, a method, a path and a body.
type Request = (Caller, Str, Str, Text)

fn requests() -> List<Request> {
  search = scenes.search_json("covered")
  shipper = scenes.shipper_json("cy", "cy@example.com")
  [
    (:ann, "GET", "/wagons", ""),
    (:ann, "GET", "/wagons/W1", ""),
    (:ann, "GET", "/searches", ""),
    (:ann, "POST", "/searches", search),
    (:ann, "GET", "/searches/1", ""),
    (:ann, "PUT", "/searches/1", search),
    (:ann, "DELETE", "/searches/1", ""),
    (:ann, "GET", "/searches/1/wagons", ""),
    (:ann, "GET", "/searches/1/mails", ""),
    (:ann, "GET", "/wagons/W2/hires", ""),
    (:ann, "GET", "/hires", ""),
    (:ann, "POST", "/hires", scenes.hire_json(["W2"], 21, 22)),
    (:ann, "GET", "/hires/1", ""),
    (:ann, "PUT", "/hires/1", scenes.end_json(scenes.march(15))),
    (:ann, "DELETE", "/hires/1", ""),
    (:staff, "GET", "/wagons", ""),
    (:staff, "PUT", "/wagons/W1", json.encode(WagonBody {})),
    (:staff, "DELETE", "/wagons/W1", ""),
    (:staff, "POST", "/wagons/W1/renumber", scenes.number_json("W1")),
    (:staff, "PUT", "/line-classes/c4", scenes.limits_json(20_000, 8_000)),
    (:staff, "POST", "/shippers", shipper),
    (:staff, "PUT", "/shippers/1", shipper),
    (:staff, "DELETE", "/shippers/1", ""),
    (:staff, "POST", "/shippers/1/token", ""),
  ]
}

// Sends the request 20 times at once while the locks are held. Meanwhile Bo reads `bos_path`, and
// whichever of Ann and staff isn't busy lists the classes.
fn expect_nobody_held_up(request: Request, locks: [Sql], bos_path: Str) {
  (caller, method, path, body) = request
  with_server(() => {
    (ann, bo) = (add_shipper("ann"), add_shipper("bo"))
    scenes.put_wagon("W1")
    _ = scenes.save_search(ann, "covered")
    if path.contains("/hires") {
      scenes.put_wagon("W2")
      expect scenes.hire(ann, ["W2"], 10, 20).status() == 201
    }

    // Only the first removal finds its row, and only the first hire finds its wagon free.
    refusal = if method == "DELETE" {
      404
    } else if (method, path) == ("POST", "/hires") {
      409
    } else {
      0
    }

    (busy, other) = if caller is :ann { (ann, admin()) } else { (admin(), ann) }
    _ = tasks.all(
      () => hold_locks(locks, 1s),
      () => {
        wait(100ms)
        statuses = tasks.map_index(20, _ => busy.call(method, path, body).status())
        expect statuses.count(status => status < 300) == if refusal == 0 { 20 } else { 1 }
        expect statuses.all(status => status < 300 or status == refusal)
        if method == "GET" { expect statuses.all(status => status == 200) }
      },
      () => {
        wait(300ms)
        for (client, other_path) in [(bo, bos_path), (other, "/line-classes")] {
          expect client.with_timeout(300ms).get(other_path).end is :status(200)
        }
      },
    )
  })
}

test "a caller's slow requests hold up nobody else, and each is answered in the end" {
  expect_nobody_held_up(requests()[each(0..requests().size)], all_locks, "/line-classes")
}

test "a shipper's slow searches don't hold up another shipper" {
  expect_nobody_held_up((:ann, "GET", "/searches/1/wagons", ""), ["lock table wagon"], "/searches")
}

test "a request that gets no turn in 30 s does nothing, and those that have begun keep their time" {
  set_time_limit(2m)
  with_server(() => {
    _ = tasks.all(
      () => hold_locks(["lock table fleet_lock"], 31s),
      () => {
        wait(100ms)
        _ = tasks.map_index(3, n => scenes.put_class("c{n}"))
      },
      () => {
        wait(200ms)
        expect admin().post("/shippers", scenes.shipper_json("cy", "cy@example.com")).status()
          == 503
      },
    )

    expect admin().get("/shippers").int_at("items.size") == 0
  })
}

test "a request that can't be run is refused as usual" {
  with_server(() => {
    expect admin().get("/wagons/%ff").status() == 400
    expect admin().get("/trains").status() == 404
    expect admin().patch("/wagons", "").status() == 405
    expect scenarios.anonymous().get("/wagons").status() == 401
  })
}
