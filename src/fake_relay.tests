// A mail relay whose words a test chooses. The scenes' own relay only takes a code.
import net { Conn }
import tasks
import tls { Tls }
import ./inbox

const relay_port: net.Port = 2525
pub const address: Str = "127.0.0.1:2525"

// `body` is when the relay has the start of the mail, and `last_line` is when it has it all.
pub type Stage = greeting | sign_in | sender | recipient | body | last_line

// At this stage the relay says these words instead, or hangs up if there are none. A rule with an
// address is only for the mail to it.
pub data Rule { stage: Stage, words: Text?, to: Text? = none }

pub data Delivery { to: Text, wagons: List<Text> }

pub port Relay {
  follow(take rule: Rule?)
  current_rule() -> Rule?
  deliver(take delivery: Delivery)
}

pub shared type FakeRelay { rule: Rule? = none, pub delivered: List<Delivery> = [] }

pub fn FakeRelay.new() -> FakeRelay { FakeRelay {} }

pub FakeRelay is Relay {
  fn follow(edit self, take rule: Rule?) { @rule = rule }
  fn current_rule(self) -> Rule? { copy @rule }
  fn deliver(edit self, take delivery: Delivery) { @delivered.push(delivery) }
}

pub fn serve() {
  listener = net.listen("127.0.0.1", relay_port) catch _ { panic("the relay's port is free") }
  tasks.workers(
    max_tasks: 20,
    () => listener.next_client(),
    conn => {
      talk(conn) catch _ {}  // Either side may hang up.
    },
  )
}

data HungUp {}

fn read_until(conn: Conn, edit unread: List<u8>, end: Str) -> Text {
  loop {
    if unread.find_bytes(end) is some(at) {
      text = unread[..at].utf8_lossy()
      unread.remove_range(0, at + end.size)
      return text
    }

    unread.extend(conn.next() else fail HungUp {})
  }
}

// Says what the rule has for this stage, and returns false if it has nothing.
fn misbehaves(conn: Conn, stage: Stage, to: Str = "") -> Bool {
  rule = Relay.current_rule() else return false
  if rule.stage != stage or (rule.to is some(only) and only != to) { return false }
  conn.add("{rule.words else fail HungUp {}}\r\n")
  true
}

fn talk(conn: Conn) {
  var unread = List<u8>(), to = ""
  if not misbehaves(conn, :greeting) { conn.add("220 ready\r\n") }
  loop {
    command = read_until(conn, edit unread, "\r\n")
    match command.first_bytes(4) {
      "EHLO" => conn.add("250-relay\r\n250-STARTTLS\r\n250-AUTH PLAIN\r\n250 SIZE 10000\r\n")
      "STAR" => {
        conn.add("220 go on\r\n")
        expect Tls.accept(conn, tls.any_identity(1), [], none) is :secured
      }
      "AUTH" => if not misbehaves(conn, :sign_in) { conn.add("235 ok\r\n") }
      "MAIL" => if not misbehaves(conn, :sender) { conn.add("250 ok\r\n") }
      "RCPT" => {
        to = command.trim_prefix("RCPT TO:<").trim_suffix(">")
        if not misbehaves(conn, :recipient, to) { conn.add("250 ok\r\n") }
      }
      "DATA" => take_mail(conn, edit unread, to)
      else => return
    }
  }
}

fn take_mail(conn: Conn, edit unread: List<u8>, to: Str) {
  conn.add("354 go on\r\n")
  _ = read_until(conn, edit unread, "\r\n\r\n")
  if misbehaves(conn, :body, to) { fail HungUp {} }
  lines = read_until(conn, edit unread, "\r\n.\r\n").lines().map(line => copy line)
  if misbehaves(conn, :last_line, to) { return }
  Relay.deliver(Delivery { to, wagons: inbox.wagons_in(lines) })
  conn.add("250 ok\r\n")
}
