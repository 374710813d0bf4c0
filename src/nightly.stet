// Runs each search when it's due, and mails its shipper the wagons that are new to it. Each run is
// `write_draft`, `send` and `settle`, and no two runs of one search overlap.
import error
import filters
import net { Net }
import settings
import smtp
import sql { Row }
import time { Date }
import server/auth { Owner }
import server/db { Tx }
import server/jobs
import server/jobs_sql
import server/mail
import server/row
import ./access
import ./endings { Ending }
import ./failures
import ./fields { Summary }
import ./letter { Letter }
import ./mailed { MailRef }
import ./matching { Criteria, Found }
import ./nights { Nights }
import ./refusal

pub type Post { pub relay: mail.Relay, pub sender: smtp.Address }

const wagons_per_mail = 1_000
const retry_wait = 15m

pub fn run(post: Post) {
  claim never uses network except [send, db.Db]

  jobs_sql.run_due_as_owner(
    "searches",
    () => access.searches_for_job(),
    "due_at",
    once_per: "due_at",
    write_draft,
    (owner, job) => send(post, owner, job.value),
    settle,
    jobs.Options { max_concurrent: 4, try_timeout: mail.try_timeout },
    pace: :one_peer,
  )
}

data Search is Row {
  id: Int,
  name: Text,
  filter_text: Text,
  free_from: Date?,
  free_to: Date?,
  due_at: Moment,
}

data Draft { mail: MailRef, email: Text, letter: Letter, has_more: Bool, next_night: Moment }

// Records the wagons of the next mail, if there are any.
fn write_draft(owner: Owner, edit tx: Tx, search: Search, _was_cut_short: Bool) -> Draft? {
  // The wagons that were found are recorded for this search, and the letter is written from them.
  claim if succeeds and result is some(draft) {
    any matching.for_mail(_, _, _, _) returned found {
      draft.has_more == (found.page.next is not none)
        and (any letter.write(_, _, wagons, _) returned written {
          identical(wagons, found.page.items[..]) and written == draft.letter
        })
        and any mailed.add_draft(_, _, search_id, recorded) returned added {
          search_id == search.id
            and added == draft.mail
            and recorded == found.page.items.map(as_mailed)
        }
    }
  }

  // The letter gives the days for which the wagons were picked.
  claim before letter.write(_, stated, _, _) {
    any matching.for_mail(_, _, _, _) returned found { found.need == stated }
  }

  // There's a draft whenever a wagon was found.
  claim if succeeds and result is none {
    any matching.for_mail(_, _, _, _) returned found { found.page.items.is_empty() }
  }

  // A failure is cleared if there's nothing to mail.
  claim if succeeds and result is none { failures.clear(search_id: search.id) returned _ }

  // This counts from before the wagons are read, so that a run that ends late skips no night.
  next_night = settings.Given<Nights>.get().next_after(now(search))

  mailed.forget_drafts(edit tx, owner, search.id)
  failures.clear_if_mailed_since(edit tx, owner, search.id)
  filter = filters.parse(search.filter_text)
  Found { page, need } = matching.for_mail(
    edit tx,
    mailed.wagons_not_mailed(owner, search.id),
    Criteria { filter, free_from: search.free_from, free_to: search.free_to },
    db.PageRequest { limit: wagons_per_mail },
  )

  if page.items.is_empty() {
    failures.clear(edit tx, owner, search.id)
    run_again_at(edit tx, owner, search, next_night)
    return none
  }

  is_in_doubt = mailed.is_newest_unconfirmed(edit tx, owner, search.id)
  Draft {
    mail: mailed.add_draft(edit tx, owner, search.id, page.items.map(as_mailed)),
    email: row.required(tx.one<Text>("select email from {access.own_account(owner)}")),
    letter: letter.write(search.name, need, page.items, if is_in_doubt { search.id } else { none }),
    has_more: page.next is not none,
    next_night,
  }
}

fn as_mailed(wagon: Summary) -> mailed.Wagon {
  mailed.Wagon { wagon_id: wagon.id, wagon_number: wagon.number }
}

data Attempt { mail: MailRef, ending: Ending, has_more: Bool, next_night: Moment }

fn send(post: Post, owner: Owner, draft: Draft) -> Attempt {
  // A draft is offered to the relay once, with its own words, for its own address alone.
  claim never uses network except [mail.try_send_smtp_if, db.Db]
  claim mail.try_send_smtp_if.calls.size <= 1
  claim before mail.try_send_smtp_if(_, _, offered, _, _, _) {
    offered.to.size == 1
      and some(offered.to[0].address) == smtp.Address.parse(draft.email)
      and offered.cc.is_empty()
      and offered.bcc.is_empty()
      and offered.text == draft.letter.text
  }

  // It's this draft that's recorded as perhaps sent.
  claim before deliver(_, whose, which, _) { identical(whose, owner) and which == draft.mail }

  // What's settled is this draft, by the relay's answer.
  claim if succeeds {
    result.mail == draft.mail
      and result.has_more == draft.has_more
      and result.next_night == draft.next_night
      and any mail.try_send_smtp_if(_, _, _, _, _, _) returned answer {
        result.ending.agrees_with(answer)
      }
  }

  ending = deliver(post.relay, owner, draft.mail, message_of(draft, post.sender))
  Attempt { mail: draft.mail, ending, has_more: draft.has_more, next_night: draft.next_night }
}

fn message_of(draft: Draft, sender: smtp.Address) -> smtp.Mail {
  recipient = smtp.Address.parse(draft.email) else panic("an address is checked before it's saved")
  smtp.Mail {
    sender: smtp.Mailbox { name: "Wagon Fleet Search", address: sender },
    to: [smtp.Mailbox { name: "", address: recipient }],
    subject: draft.letter.subject,
    text: draft.letter.text,
  }
}

fn deliver(relay: mail.Relay, owner: Owner, draft: MailRef, take message: smtp.Mail) -> Ending {
  // The relay can't deliver the mail until this closure has returned true.
  var is_draft = true
  (verdict, words) = offer(relay, "{draft.id}", message, () => {
    claim if succeeds and result { mailed.commit_to_sending(owner, draft) returned true }

    is_draft = false
    mailed.commit_to_sending(owner, draft)
  })

  // Failing slows every search down until the relay is back. The next run forgets the draft.
  if is_draft and verdict is :busy(reason) { fail copy reason }
  endings.of(verdict, words)
}

// Returns the library's verdict, and the relay's words if it turned the mail down. `confirm` is
// written outside this `with`, so the listener doesn't hear it talk to the database.
fn offer(
  relay: mail.Relay,
  key: Str,
  take message: smtp.Mail,
  confirm: fn() -> Bool fails error.Error,
) -> (error.Verdict<Text>, Text?) {
  var listener = refusal.Listener()
  verdict = with Net = edit listener { mail.try_send_smtp_if(relay, key, message, confirm) }
  (verdict, listener.reason())
}

fn settle(owner: Owner, edit tx: Tx, found: Search?, attempt: Attempt) {
  // A mail that may have arrived is never forgotten, and one that surely didn't always is.
  claim if attempt.ending is :sent | :unconfirmed(_) { mailed.forget never called }
  claim if succeeds
      and found is not none
      and attempt.ending is :turned_down(_, _) | :interrupted(_) {
    mailed.forget(mail: attempt.mail) returned _
  }

  // A mail is marked as sent if the relay accepted it, and not otherwise.
  claim before mailed.confirm(_, _, sent) { sent == attempt.mail and attempt.ending is :sent }
  claim if succeeds and found is not none and attempt.ending is :sent { mailed.confirm returned _ }

  // A failure is recorded for this search, with its reason, just when the relay turned the mail
  // down.
  claim if succeeds and found is some(search) and attempt.ending is :turned_down(how, why) {
    failures.record(search_id: search.id, outcome: how, reason: why) returned _
  }

  claim before failures.record(_, _, _, _, _) { attempt.ending is :turned_down(_, _) }

  // It's cleared just when the mail has gone, or may have.
  claim before failures.clear(_, _, _) { attempt.ending is :sent | :unconfirmed(_) }
  claim if succeeds and found is some(search) and attempt.ending is :sent | :unconfirmed(_) {
    failures.clear(search_id: search.id) returned _
  }

  // The search is then set to run at the time that `next_run` gives.
  claim if succeeds and found is some(search) {
    any now(_) returned ended_at {
      run_again_at(search: search, due_at: next_run(attempt, ended_at)) returned _
    }
  }

  claim run_again_at.calls.size <= 1

  search = found else return
  match attempt.ending {
    :sent => {
      mailed.confirm(edit tx, owner, attempt.mail)
      failures.clear(edit tx, owner, search.id)
    }
    :unconfirmed(_) => failures.clear(edit tx, owner, search.id)
    :turned_down(outcome, reason) => {
      mailed.forget(edit tx, owner, attempt.mail)
      failures.record(edit tx, owner, search.id, outcome, reason)
    }
    :interrupted(_) => mailed.forget(edit tx, owner, attempt.mail)
  }

  if attempt.ending.log_line(search.id) is some(line) { tx.log_after_commit(line) }
  run_again_at(edit tx, owner, search, next_run(attempt, now(search)))
}

// Whether the mail didn't go, but may if it's tried again.
spec fn can_retry(ending: Ending) -> Bool { ending is :turned_down(:deferred, _) | :interrupted(_) }

fn next_run(attempt: Attempt, ended_at: Moment) -> Moment {
  // Wagons that didn't fit in the mail follow it, and a deferred or interrupted mail is tried
  // again.
  claim if attempt.has_more and attempt.ending is :sent { result == ended_at }
  claim if can_retry(attempt.ending) or (attempt.has_more and attempt.ending is :unconfirmed(_)) {
    result == ended_at + 15m
  }

  // Otherwise the search is done for the night.
  claim if attempt.ending is :turned_down(:refused, _)
      or not (attempt.has_more or can_retry(attempt.ending)) {
    result == attempt.next_night
  }

  // However a mail ends, it can't put off the next night's by more than a quarter of an hour.
  claim result <= max(attempt.next_night, ended_at + 15m)

  match attempt.ending {
    :sent if attempt.has_more => ended_at

    // A relay that's dropping mail would otherwise use up all the search's wagons in a moment.
    :unconfirmed(_) if attempt.has_more => ended_at + retry_wait
    :turned_down(:deferred, _) | :interrupted(_) => ended_at + retry_wait
    :sent | :unconfirmed(_) | :turned_down(:refused, _) => attempt.next_night
  }
}

// The database found the search due by its own clock, which may be ahead of this server's.
fn now(search: Search) -> Moment { max(Clock.now(), search.due_at + 1ms) }

fn run_again_at(edit tx: Tx, owner: Owner, search: Search, due_at: Moment) {
  tx.must_change("update {access.own_searches(owner)} set due_at = {due_at} where id = {search.id}")
}
