// The fields of a wagon's record. A wagon is shown as the very record that filters test.
import decimal
import filters { Filter, Record, Value }
import server/db_query
import ./access { Wagons }
import ./fleet { LineClass }

pub type Field = db_query.FieldOf<Wagons>

pub fn shown(classes: [LineClass]) -> List<Field> {
  var fields: List<Field> = [
    db_query.column("number", :text),
    db_query.column("tare_kg", :int),
    db_query.column("axles", :int),
    db_query.column("length_mm", :int),
    db_query.column("covered", :bool),
    db_query.column("depot", :text),
  ]

  for class in classes {
    fields.push(db_query.json_member("payload_{class.name}", :number, "payload_kg", class.name))
    fields.push(db_query.json_member("unusable_{class.name}", :bool, "unusable", class.name))
  }

  fields
}

// ## What a night's run reads

pub data ClassPayload { class: Text, kg: decimal.Unbounded, is_unusable: Bool }

pub data Summary {
  id: Text,
  number: Text,
  depot: Text,
  is_covered: Bool,
  payloads: List<ClassPayload>,
}

// Callers of the service never see the id, or filter by it. It's read in the same statement as the
// rest, since a number could be another wagon's by the next.
pub fn for_summary(classes: [LineClass]) -> List<Field> {
  shown(classes) + [db_query.column("id", :text)]
}

// The record has the fields of `for_summary`.
pub fn summarize(record: Record, classes: [Text]) -> Summary {
  Summary {
    id: text_field(record, "id"),
    number: text_field(record, "number"),
    depot: text_field(record, "depot"),
    is_covered: field(record, "covered") is :bool(true),
    payloads: classes.map(class => payload_on(record, class)),
  }
}

// Each comes once, in the order in which the filter first names it.
pub fn classes_named(filter: Filter) -> List<Text> {
  var classes = List<Text>()
  for path in filter.paths() else panic("this filter has just been run") {
    for name in path {
      if (name.strip_prefix("payload_") else name.strip_prefix("unusable_")) is some(class) {
        classes.push_unique(class)
      }
    }
  }

  classes
}

fn payload_on(record: Record, class: Str) -> ClassPayload {
  :decimal(kg) = field(record, "payload_{class}") else panic("a payload is a number")
  ClassPayload { class, kg, is_unusable: field(record, "unusable_{class}") is :bool(true) }
}

fn text_field(record: Record, name: Str) -> Text {
  :text(text) = field(record, name) else panic("this field is a text")
  copy text
}

fn field(record: Record, name: Str) -> read Value {
  from record

  record.get(name) else panic("a wagon has every field that a search can name")
}
