// Runs a filter over the wagons, as SQL. A wagon is shown as the very record that filters test.
import filters { Filter, Record }
import sql
import server/db { Page, Tx }
import server/db_query
import ./access { Wagons }
import ./fleet { LineClass }

fn describe(wagons: sql.Rows<Wagons>, classes: [LineClass], with_ids: Bool) -> db_query.Table {
  var fields: List<db_query.FieldOf<Wagons>> = [
    db_query.column("number", :text),
    db_query.column("tare_kg", :int),
    db_query.column("axles", :int),
    db_query.column("length_mm", :int),
    db_query.column("covered", :bool),
    db_query.column("depot", :text),
  ]

  if with_ids { fields.push(db_query.column("id", :text)) }
  for class in classes {
    fields.push(db_query.json_member("payload_{class.name}", :number, "payload_kg", class.name))
    fields.push(db_query.json_member("unusable_{class.name}", :bool, "unusable", class.name))
  }

  db_query.table(wagons, fields, rule: filters.everything(), key: ["number"])
}

// A page of those `wagons` that match, in order of number. Fails with 400 if the filter names a
// field that wagons don't have, or compares values of different kinds. `with_ids` adds the field
// `id`, which callers of the service never see or filter by.
pub fn find(
  edit tx: Tx,
  wagons: sql.Rows<Wagons>,
  filter: Filter,
  wanted: db.PageRequest,
  with_ids: Bool = false,
) -> Page<Record> {
  classes = fleet.line_classes(edit tx)
  query = db_query.build("wagons", filter, [], _ => describe(wagons, classes, with_ids))
  query.record_page_in(edit tx, wanted)
}

// Fails with 400 unless the filter can be run. It's tried on no rows, so that the database sees its
// values too.
pub fn validate(edit tx: Tx, filter: Str) {
  _ = find(edit tx, access.wagons().where("false"), filters.parse(filter), db.PageRequest {
    limit: 1,
  })
}
