// Every change to wagons and line classes. A wagon is stored with its payload on each class, so
// that a search can run in SQL, and a change to either one stores the new payloads in its
// transaction. The database refuses to commit one that doesn't (database.stet).
import error
import json { Json }
import sql { Row }
import server/db { Tx }
import ./access { LockedFleet, Wagons }
import ./names { Name }
import ./payload { Build, Limits, Measure, payload_on }
import ./taken

// There's only one way to spell a number, since it's how a wagon that's added again is known.
pub type Number = Text
  where 1 <= it.size <= 32 and it.bytes.all(byte => byte is 'A'..='Z' | '0'..='9')

pub data Wagon is Json, Row {
  tare_kg: Measure,
  axles: Measure,
  length_mm: Measure,
  covered: Bool,
  depot: Name,
}

// It's part of a field's name in filters, as in payload_c4.
pub type ClassName = Text
  where 1 <= it.size <= 16 and it.bytes.all(byte => byte is 'a'..='z' | '0'..='9')

pub data LineClass is Row { name: Text, limits: Limits }

// Each class makes every wagon's row larger. The European and British schemes have 22 between them.
const max_classes = 50
const wagons_per_batch = 500

pub fn line_classes(edit tx: Tx) -> List<LineClass> {
  tx.all<LineClass>("select * from {access.line_classes()} order by name")
}

pub fn has_wagon(edit tx: Tx, number: Number) -> Bool {
  tx.one<Text>("select number from {access.wagons()} where number = {number}") is not none
}

fn was_freed_by_renumbering(edit tx: Tx, fleet: LockedFleet, number: Number) -> Bool {
  tx.one<Text>("select number from {fleet.freed_numbers} where number = {number}") is not none
}

pub type Intent = only_add | only_edit | add_or_edit

pub fn save_wagon(edit tx: Tx, fleet: LockedFleet, number: Number, wagon: Wagon, intent: Intent) {
  // An edit is only stored if a wagon has the number, and an addition only if none has.
  claim before store(_, _, _, wagons) {
    wagons.size == 1 and wagons[0].number == number and any has_wagon(_, asked) returned found {
      asked == number and if found { intent != :only_add } else { intent != :only_edit }
    }
  }

  is_in_use = has_wagon(edit tx, number)
  match intent {
    :only_add => if is_in_use { fail error.new(412, "a wagon has this number") }
    :only_edit => if not is_in_use { fail error.new(412, "no wagon has this number") }

    // This may be meant for the wagon that left, and would then add a copy of it.
    :add_or_edit => if not is_in_use and was_freed_by_renumbering(edit tx, fleet, number) {
      fail error.conflict(code: "renumbered")
    }
  }

  store(edit tx, fleet, line_classes(edit tx), [Numbered { id: none, number, wagon }])
}

pub fn remove_wagon(edit tx: Tx, fleet: LockedFleet, number: Number) {
  // The delete comes first, since it waits for anyone who's hiring the wagon.
  tx.must_change("delete from {fleet.wagons} where number = {number}")
  if taken.is_on_hire(edit tx, number) { fail error.conflict(code: "on_hire") }
}

// The wagon keeps its id, and so its place in the record of what's been mailed (database.stet).
pub fn renumber_wagon(edit tx: Tx, fleet: LockedFleet, number: Number, new_number: Number) {
  if not has_wagon(edit tx, number) { fail error.not_found() }
  if new_number == number { return }
  if has_wagon(edit tx, new_number) { fail error.conflict(code: "number_in_use") }

  // This comes first, since it waits for anyone who's hiring the wagon or changing its hire.
  tx.must_change("update {fleet.wagons} set number = {new_number} where number = {number}")
  taken.renumber(edit tx, fleet, number, new_number)
}

pub fn save_class(edit tx: Tx, fleet: LockedFleet, name: ClassName, limits: Limits) {
  tx.execute("""
    insert into {fleet.line_classes} (name, kg_per_axle, kg_per_meter)
    values ({name}, {limits.kg_per_axle}, {limits.kg_per_meter})
    on conflict (name) do update set
      kg_per_axle = excluded.kg_per_axle, kg_per_meter = excluded.kg_per_meter
    """)
  if line_classes(edit tx).size > max_classes { fail error.conflict(code: "too_many_classes") }

  var after = ""
  loop {
    batch = tx.all<Numbered>("""
      select id, number, tare_kg, axles, length_mm, covered, depot from {fleet.wagons}
      where number > {after} order by number limit {wagons_per_batch}
      """)
    last = batch.last() else break
    store(edit tx, fleet, [LineClass { name, limits }], batch)
    after = copy last.number
  }
}

// The database looks up an id that's none, which would be slow for the whole fleet.
data Numbered is Row { id: Text?, number: Text, wagon: Wagon }

// The Maps are by the name of the class.
data Stored is Row {
  id: Text?,
  number: Text,
  wagon: Wagon,
  payload_kg: json.AsText<Map<Text, Int>>,
  unusable: json.AsText<Map<Text, Bool>>,
}

// Whether the row has the payload of its own wagon on this class.
spec fn has_payload_on(row: Stored, class: LineClass) -> Bool {
  wagon = row.wagon
  build = Build { tare_kg: wagon.tare_kg, axles: wagon.axles, length_mm: wagon.length_mm }
  row.payload_kg.value.get(class.name) == some(payload_on(build, class.limits).kg)
    and row.unusable.value.get(class.name) == some(payload_on(build, class.limits).is_unusable)
}

// The table's key sees to this.
spec fn names_differ(classes: [LineClass]) -> Bool {
  every i in 0..classes.size {
    every j in 0..i { classes[i].name != classes[j].name }
  }
}

fn with_payloads(numbered: Numbered, classes: [LineClass]) -> Stored {
  claim result.number == numbered.number and result.wagon == numbered.wagon
  claim if names_differ(classes) {
    every class in classes { has_payload_on(result, class) }
  }

  claim every _, kg in result.payload_kg.value { kg >= 0 }

  wagon = numbered.wagon
  build = Build { tare_kg: wagon.tare_kg, axles: wagon.axles, length_mm: wagon.length_mm }
  var payload_kg = Map<Text, Int>(), unusable = Map<Text, Bool>()
  for class in classes {
    payload = payload_on(build, class.limits)
    payload_kg[class.name] = payload.kg
    unusable[class.name] = payload.is_unusable
  }

  Stored {
    id: numbered.id,
    number: numbered.number,
    wagon,
    payload_kg: json.AsText(payload_kg),
    unusable: json.AsText(unusable),
  }
}

// A wagon keeps its payloads on any other classes, so pass them all if its measures may have
// changed.
fn store(edit tx: Tx, fleet: LockedFleet, classes: [LineClass], wagons: [Numbered]) {
  // Each wagon is sent to the database as it was given, with its payload on each class.
  claim if succeeds { Tx.insert_all returned _ }
  claim before Tx.insert_all<Wagons, sql.Everyone, Stored>(_, _, items, _) {
    items.size == wagons.size and every at, row in items {
      row.number == wagons[at].number
        and row.wagon == wagons[at].wagon
        and if names_differ(classes) {
          every class in classes { has_payload_on(row, class) }
        }
    }
  }

  _ = tx.insert_all(fleet.wagons, wagons.map(wagon => with_payloads(wagon, classes)), """
    (number) do update set
      tare_kg = excluded.tare_kg, axles = excluded.axles, length_mm = excluded.length_mm,
      covered = excluded.covered, depot = excluded.depot,
      payload_kg = wagon.payload_kg || excluded.payload_kg,
      unusable = wagon.unusable || excluded.unusable
    """)
}
