// The words of a nightly mail.
import filters { Filter, Record, Value }
import ./days { Need }

pub data Letter { subject: Text, text: Text }

// `wagons` are as `matching.find` returns them. Each gets one line. `in_doubt` is the search's id,
// if its last mail is unconfirmed.
pub fn write(
  search_name: Str,
  filter: Filter,
  need: Need,
  wagons: [Record],
  in_doubt: Int? = none,
) -> Letter {
  subject = "{wagons.size.with_noun("new wagon", "new wagons")} for {search_name}"
  classes = classes_named(filter)
  var text = "These wagons newly match your search \"{search_name}\""
  if need is :free_on(days) { text.add(", and are free from {days.from} to {days.to}") }
  text.add(".\n\n")
  for wagon in wagons { text.add("{line(wagon, classes)}\n") }
  if in_doubt is some(id) {
    text.add("\nAn earlier mail for this search may not have arrived. ")
    text.add("Its wagons are listed at /searches/{id}/mails.\n")
  }

  Letter { subject, text }
}

// The classes that a shipper asked about are the ones whose lines they will use.
fn classes_named(filter: Filter) -> List<Text> {
  var classes = List<Text>()
  for path in filter.paths() else panic("this filter has just been run") {
    for name in path {
      if (name.strip_prefix("payload_") else name.strip_prefix("unusable_")) is some(class) {
        classes.push_unique(class)
      }
    }
  }

  classes
}

fn line(wagon: Record, classes: [Text]) -> Text {
  cover = if field(wagon, "covered") is :bool(true) { "covered" } else { "open" }
  var text = "{number_of(wagon)}: {text_field(wagon, "depot")}, {cover}"
  for class in classes {
    :decimal(kg) = field(wagon, "payload_{class}") else panic("a payload is a number")
    is_unusable = field(wagon, "unusable_{class}") is :bool(true)
    text.add(if is_unusable { ", unusable on {class}" } else { ", {kg} kg on {class}" })
  }

  text
}

pub fn number_of(wagon: Record) -> Text { text_field(wagon, "number") }

pub fn id_of(wagon: Record) -> Text { text_field(wagon, "id") }

fn text_field(wagon: Record, name: Str) -> Text {
  :text(text) = field(wagon, name) else panic("this field is a text")
  copy text
}

fn field(wagon: Record, name: Str) -> read Value {
  from wagon

  wagon.get(name) else panic("a wagon has every field that a search can name")
}
