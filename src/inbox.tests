// Reads the mail that the server gives the scenes' own relay.
import server/scenarios { Checkpoint }

pub data Mail { to: Text, subject: Text, lines: List<Text> }

// Everyone's mail, oldest first.
pub data Inbox { mails: List<Mail> }

pub fn mail_since(since: Checkpoint) -> Inbox {
  mails = since.outgoing_calls("MAIL").map(call => Mail {
    to: call.text.words().get(1) else panic("it begins with MAIL and an address"),
    subject: call.header("subject"),
    lines: call.body.lines().map(line => copy line),
  })

  Inbox { mails }
}

pub fn Inbox.is_empty(self) -> Bool { @mails.is_empty() }

// The wagons in each mail to NAME@example.com.
pub fn Inbox.wagons_for(self, name: Str) -> List<List<Text>> {
  @mails.filter(mail => mail.to == "{name}@example.com").map(mail => wagons_in(mail.lines))
}

// The lines of the one mail, which has to be to NAME@example.com.
pub fn Inbox.lines_for(self, name: Str) -> List<Text> {
  expect @mails.size == 1 and @mails[0].to == "{name}@example.com"
  copy @mails[0].lines
}

pub fn wagons_in(lines: [Text]) -> List<Text> {
  lines.filter(line => line.contains(": ")).map(line => copy line.cut(':').0)
}
