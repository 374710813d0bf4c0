import decimal
import filters { Filter, Record }

fn wagon(number: Str, is_covered: Bool, payload_a: Int) -> Record {
  var record = Record()
  record["id"] = :text("never shown")
  record["number"] = :text(number)
  record["depot"] = :text("Leeds")
  record["covered"] = :bool(is_covered)
  for (class, kg) in [("a", payload_a), ("c4", 58_000), ("d4", 68_000)] {
    record["payload_{class}"] = :decimal(decimal.Unbounded.of_int(kg))
    record["unusable_{class}"] = :bool(kg == 0)
  }

  record
}

fn letter_for(search_name: Str, filter: Filter, records: [Record]) -> Letter {
  classes = fields.classes_named(filter)
  write(search_name, :no_days, records.map(record => fields.summarize(record, classes)))
}

test "a letter gives each wagon's payload on the classes that the search names" {
  filter = filters.parse("payload_c4 > 0 and payload_c4 < 60000 or unusable_a")
  letter = letter_for("Grain", filter, [wagon("W1", true, 42_000), wagon("W2", false, 0)])
  expect letter.subject == "2 new wagons for Grain"
  expect letter.text == """
    These wagons newly match your search "Grain".

    W1: Leeds, covered, 58000 kg on c4, 42000 kg on a
    W2: Leeds, open, 58000 kg on c4, unusable on a

    """
}

test "a search may name no class" {
  letter = letter_for("Any", filters.everything(), [wagon("W1", true, 0)])
  expect letter.subject == "1 new wagon for Any"
  expect letter.text.ends_with("\nW1: Leeds, covered\n")
}
