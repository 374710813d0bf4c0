// The words of a nightly mail.
import ./days { Need }
import ./fields { Summary }

pub data Letter { subject: Text, text: Text }

// Each wagon gets one line. `in_doubt` is the search's id, if its last mail is unconfirmed.
pub fn write(search_name: Str, need: Need, wagons: [Summary], in_doubt: Int? = none) -> Letter {
  subject = "{wagons.size.with_noun("new wagon", "new wagons")} for {search_name}"
  var text = "These wagons newly match your search \"{search_name}\""
  if need is :free_on(days) { text.add(", and are free from {days.from} to {days.to}") }
  text.add(".\n\n")
  for wagon in wagons { text.add("{line(wagon)}\n") }
  if in_doubt is some(id) {
    text.add("\nAn earlier mail for this search may not have arrived. ")
    text.add("Its wagons are listed at /searches/{id}/mails.\n")
  }

  Letter { subject, text }
}

fn line(wagon: Summary) -> Text {
  var text = "{wagon.number}: {wagon.depot}, {if wagon.is_covered { "covered" } else { "open" }}"
  for payload in wagon.payloads {
    text.add(if payload.is_unusable { ", unusable" } else { ", {payload.kg} kg" })
    text.add(" on {payload.class}")
  }

  text
}
