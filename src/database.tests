// What the database refuses, whoever sends it.
import sql
import tasks
import server/scenarios { day, set_peer, wait }
import server/test_db
import ./payload
import ./scenes { WagonBody, execute, find, pass, put_class, put_wagon, transact, with_server }

with scenarios

// Postgres's codes for a refusal, so that a slip in a statement doesn't pass for one.
const raised: Str = "P0001"
const broken_rule: Str = "23R01"

fn expect_refusal(statement: Sql, code: Str) {
  expect execute(statement) fails e and e.status == 500 and e.code == code
}

const wrong_payloads: [Sql] = [
  // It's negative, too large, too small, or marked wrongly.
  "update wagon set payload_kg = jsonb_build_object('c4', -10000) where number = 'HEAVY'",
  "update wagon set payload_kg = jsonb_build_object('c4', 58001) where number = 'W1'",
  "update wagon set payload_kg = jsonb_build_object('c4', 57999) where number = 'W1'",
  "update wagon set payload_kg = jsonb_build_object('c4', 58000.4) where number = 'W1'",
  "update wagon set unusable = jsonb_build_object('c4', true) where number = 'W1'",
  "update wagon set unusable = jsonb_build_object('c4', false) where number = 'HEAVY'",

  // It's stale.
  "update wagon set tare_kg = 22001 where number = 'W1'",
  "update wagon set axles = 3 where number = 'W1'",
  "update wagon set length_mm = 9999 where number = 'W1'",
  "update line_class set kg_per_axle = 20001",
  "update line_class set kg_per_meter = 5000",

  // It's missing.
  "update wagon set payload_kg = jsonb_build_object()",
  "update wagon set unusable = jsonb_build_object()",
  "insert into wagon values ('W2', 22000, 4, 14040, true, 'Leeds')",
  "insert into line_class values ('d4', 22500, 8000)",
  "update line_class set name = 'd4'",
]

test "the database refuses a payload that's wrong, stale or missing" {
  with_server(() => {
    put_class("c4")
    put_wagon("W1")
    put_wagon("HEAVY", WagonBody { tare_kg: 90_000 })
    before = scenes.admin().get("/wagons").body
    for statement in wrong_payloads { expect_refusal(statement, code: raised) }

    expect scenes.admin().get("/wagons").body == before

    execute("""
      update wagon set tare_kg = 22001, payload_kg = jsonb_build_object('c4', 57999)
      where number = 'W1'
      """)
    expect find("payload_c4 = 57999") == ["W1"]
  })
}

// Staff act 100 ms into another program's transaction.
fn during(transaction: concurrent fn(), staff_act: concurrent fn()) {
  _ = tasks.all(transaction, () => {
    wait(100ms)
    staff_act()
  })
}

const insert_w1_on_c4: Sql = """
  insert into wagon values ('W1', 22000, 4, 14040, true, 'Leeds',
    jsonb_build_object('c4', 58000), jsonb_build_object('c4', false))
  """

test "a class that changes while another program commits a wagon leaves no stale payload" {
  with_server(() => {
    put_class("c4")
    during(
      () => transact([
        :run(insert_w1_on_c4),
        :run("set constraints all immediate"),
        :stay_busy(300ms),
      ]),
      () => put_class("c4", kg_per_axle: 19_000),
    )

    expect find("payload_c4 = 54000") == ["W1"]
  })
}

test "a serializable program can't commit a payload from a class's old limits" {
  with_server(() => {
    put_class("c4")
    during(
      () => transact([:stay_busy(300ms), :run(insert_w1_on_c4)], is_serializable: true) catch e {
        expect e.code == raised
      },
      () => put_class("c4", kg_per_axle: 19_000),
    )

    expect find("payload_c4 > 54000") == []
  })
}

const fleet_changes: [Sql] = [
  "insert into wagon values ('W2', 23000, 4, 14040, true, 'Leeds')",
  "update wagon set tare_kg = 24000 where number = 'W1'",
  "insert into line_class values ('a', 16000, 5000)",
  "update line_class set kg_per_axle = 18000 where name = 'c4'",
]

const store_payloads_as_seen: Sql = """
  update wagon set (payload_kg, unusable) = (
    select jsonb_object_agg(class, kg), jsonb_object_agg(class, kg = 0)
    from true_payload where true_payload.number = wagon.number)
  where number in (select number from true_payload where not is_stored)
  """

// The other program tries again if it's told of a conflict, so both changes have to succeed.
test "any change by another program, beside any by staff, leaves every payload true" {
  (change, is_serializable, staff_change) = (each(fleet_changes), each(false, true), each(0..4))
  with_server(() => {
    put_class("c4")
    put_wagon("W1")
    during(
      () => transact(
        [:stay_busy(300ms), :run(change), :run(store_payloads_as_seen)],
        is_serializable,
      ),
      () => match staff_change {
        0 => put_wagon("W3")
        1 => put_wagon("W1", WagonBody { axles: 2 })
        2 => put_class("d4", kg_per_axle: 22_500)
        else => put_class("c4", kg_per_meter: 4_000)
      },
    )

    expect test_db.rows("select number, class from true_payload where not is_stored").is_empty()
  })
}

test "an upgrade mends the payloads that were stored before they were checked" {
  rows: [Sql] = [
    "insert into line_class values ('a', 16000, 5000), ('c4', 20000, 8000)",
    "insert into wagon values ('NONE', 70000, 4, 14040, true, 'Leeds')",
    """
      insert into wagon values ('WRONG', 70000, 4, 14040, true, 'Leeds',
        jsonb_build_object('a', -6000, 'c4', 10000), jsonb_build_object('a', true, 'c4', false))
      """,
  ]

  scenes.with_upgraded_server(scenes.migrations_before_payload_checks, rows, () => {
    expect find("payload_a = 0 and unusable_a and payload_c4 = 10000 and not unusable_c4")
      == ["NONE", "WRONG"]
  })
}

// The two formulas are written apart, and the database refuses a save where they differ.
test "any wagon can be saved on any class" (build: payload.Build, limits: payload.Limits) {
  with_server(() => {
    put_class("x", limits.kg_per_axle, limits.kg_per_meter)
    put_wagon("W1", WagonBody {
      tare_kg: build.tare_kg,
      axles: build.axles,
      length_mm: build.length_mm,
    })

    put_class("y", limits.kg_per_axle, limits.kg_per_meter)
    kg = payload.payload_on(build, limits).kg
    expect find("payload_x = {kg} and payload_y = {kg}") == ["W1"]
  })
}

test "the largest payload is stored whole" {
  with_server(() => {
    put_class("x", 10_000_000, 10_000_000)
    put_wagon("W1", WagonBody { tare_kg: 1, axles: 10_000_000, length_mm: 10_000_000 })
    expect scenes.admin().get("/wagons/W1").json_at("payload_x") == "99999999999"
  })
}

test "the database keeps the record of a sent mail until its search is removed" {
  with_server(() => {
    ann = scenes.add_shipper("ann")
    put_wagon("W1")
    id = scenes.save_search(ann, "covered")
    pass(day)
    expect_refusal("delete from mail", code: broken_rule)
    expect_refusal("update mail set status = 'draft'", code: broken_rule)
    expect_refusal("update mail set status = 'unconfirmed'", code: broken_rule)
    expect_refusal("delete from mailed_wagon", code: raised)
    expect_refusal("update mailed_wagon set wagon_number = 'W2'", code: raised)

    expect ann.delete("/searches/{id}").status() == 204
    expect test_db.rows("select 1 from mail union all select 1 from mailed_wagon").is_empty()
  })
}

test "the database won't make an unconfirmed mail a draft, which the next run would forget" {
  with_server(() => {
    put_wagon("W1")
    _ = scenes.save_search(scenes.add_shipper("ann"), "covered")
    set_peer("smtp", :drop)
    pass(day)
    expect_refusal("update mail set status = 'draft'", code: broken_rule)
  })
}

test "the database refuses to put a wagon in two hires on one day" {
  scenes.with_hire((_, _) => {
    execute("insert into hire values (2, 2, '2027-03-20', '2027-03-25')")
    twice: Sql = "insert into hired_wagon values (2, 'W2', '2027-03-20', '2027-03-25')"
    expect execute(twice) fails e and e.cause == :duplicate("hired_once")

    // Nor may a wagon's days differ from its hire's.
    apart: [Sql] = [
      "insert into hired_wagon values (2, 'W2', '2027-03-21', '2027-03-25')",
      "update hire set last_day = '2027-03-21' where id = 1",
    ]

    for statement in apart {
      expect execute(statement) fails e and e.cause is :foreign_key(_)
    }
  })
}

test "a hire from before wagons had ids still has its wagons" {
  rows: [Sql] = [
    "insert into wagon values ('W1', 22000, 4, 14040, true, 'Leeds')",
    "insert into hire (first_day, last_day) values ('2027-03-10', '2027-03-20')",
    "insert into hired_wagon values (1, 'W1', '2027-03-10', '2027-03-20')",
  ]

  scenes.with_upgraded_server(scenes.migrations_before_ids, rows, () => {
    expect scenes.refused_wagons(scenes.hire(scenes.admin(), ["W1"], 20, 25)) == ["W1"]

    // It's the wagon that's taken, under any number.
    execute("update wagon set number = 'W7'")
    scenes.add_wagon("W1")
    expect scenes.refused_wagons(scenes.hire(scenes.admin(), ["W1", "W7"], 20, 25)) == ["W7"]
  })
}
