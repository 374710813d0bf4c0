fn next_after(moment: Str) -> Text {
  nights = Nights { mail_at: TimeOfDay { hour: 2, minute: 0, second: 0, ms: 0 } }
  "{nights.next_after(time.parse(moment) else panic("it's a time"))}"
}

expect next_after("2027-03-01T01:59:59Z") == "2027-03-01T02:00:00.000Z"
expect next_after("2027-03-01T02:00:00Z") == "2027-03-02T02:00:00.000Z"
expect next_after("2027-12-31T23:00:00Z") == "2028-01-01T02:00:00.000Z"
