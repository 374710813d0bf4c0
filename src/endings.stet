// How a try at sending a mail ended.
import error { Verdict }
import ./failures

// `sent` and `unconfirmed` are the mail's status afterward. In the other cases it surely didn't go.
// Each text says why.
pub type Ending =
  | sent
  | unconfirmed(Text)
  | turned_down(failures.Outcome, Text)
  | interrupted(Text)  // The relay was lost or turned the service away, or the draft had gone.

pub spec fn Ending.agrees_with(self, verdict: Verdict<Text>) -> Bool {
  match self {
    :sent => verdict is :done(_)
    :unconfirmed(_) => verdict is :outcome_unknown(_)
    :turned_down(:refused, _) => verdict is :give_up(_, _)

    // `:busy` is trouble with the service itself, which is never put down to this mail.
    :turned_down(:deferred, _) => verdict is :retry(_)
    :interrupted(_) => verdict is :retry(_) | :busy(_)
  }
}

// `refusal` is the relay's own words, if it turned the mail down. The verdict has the library's.
pub fn of(verdict: Verdict<Text>, take refusal: Text?) -> Ending {
  claim result.agrees_with(verdict)

  match verdict {
    :done(_) => :sent
    :outcome_unknown(why) => :unconfirmed(refusal else why.operator_message())
    :give_up(why, _) => :turned_down(:refused, refusal else why.operator_message())
    :retry(_) if refusal is some(words) => :turned_down(:deferred, words)
    :retry(why) | :busy(why) => :interrupted(refusal else why.operator_message())
  }
}

// A sent mail has none. The log has its own words for two endings, which operators may search for.
pub fn Ending.log_line(self, search_id: Int) -> LogLine? {
  how: LogLine = match self {
    :sent => return none
    :unconfirmed(reason) => "maybe_sent: {reason}"
    :turned_down(outcome, reason) => "{outcome}: {reason}"
    :interrupted(reason) => "deferred: {reason}"
  }

  "the mail for search {search_id} ended as {how}"
}
