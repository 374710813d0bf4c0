// The words with which a relay turns a mail down. `mail.try_send_smtp_if` only reports their code.
// The library's other calls have the words, but ask whether to finish a mail before the relay has
// its text, so a relay that hung up partway would leave it unconfirmed, and its wagons lost.
import net { Conn, Net }

const max_chars = 500

// Wraps the connection for one mail, and keeps what the relay says. It changes nothing that passes.
pub type Listener { is_offered: Bool = false, heard: List<u8> = [] }

pub fn Listener.new() -> Listener { Listener {} }

pub Listener is Net {
  forward listen, listen_as, accept, connect, connect_public, write_pieces, write_counted
  forward read_some, peek, write_some, wait_for_any, wait_for_close, bytes_written, unacked_bytes
  forward peer_key, cancel_on_close, shutdown, cancel_holder, close, reset_on_close, is_open
  forward keep_open, attach_to_task

  // Answers until then are about the service itself, and may echo its password.
  fn write(edit self, conn: Conn, bytes: [u8]) -> Net.write {
    if bytes.starts_with("MAIL FROM:") { @is_offered = true }
    Net.write(conn, bytes)
  }

  // The library stops reading an answer that's too long, so `heard` stays small.
  fn read(edit self, conn: Conn, edit into: List<u8>, max_bytes: Int) -> Net.read {
    start = into.size
    ended = Net.read(conn, edit into, max_bytes)
    if @is_offered { @heard.extend(into[start..]) }
    ended
  }
}

// It's none if the relay hasn't refused or deferred the mail.
pub fn Listener.reason(self) -> Text? { first_refusal(@heard.utf8_lossy()) }

// Later ones only follow from it, as "554 no valid recipients" does.
fn first_refusal(answers: Str) -> Text? {
  lines = answers.lines()
  first = try lines.find_where(is_refusal)
  code = lines[first].first_bytes(3)
  var reason = copy code
  for line in lines[first..] {
    rest = line.trim_prefix(code)
    reason.add(" {rest.trim_prefix("-").trim()}")
    if not rest.starts_with("-") { break }  // A hyphen means that the answer has another line.
  }

  one_line(reason.trim())
}

fn is_refusal(line: Str) -> Bool {
  line.first_bytes(3).parse_digits(10) is some(code) and 400 <= code <= 599
}

// Postgres can't store a NUL, and a run that couldn't save its reason would never end.
fn one_line(text: Str) -> Text {
  var line = ""
  for char in text.char_list().first_items(max_chars) {
    line.push_char(if char.is_unsafe_to_print() { ' ' } else { char })
  }

  line
}
