// Whether a search's mail is getting through. If it isn't, the search's row has the latest failure.
import json { Json }
import sql { Row }
import server/auth { Owner }
import server/db { Tx }
import server/row
import ./access
import ./mailed

// A refused mail waits for the next night, and a deferred one is tried again sooner.
pub type Outcome = refused | deferred

// `at` is the latest failed try, and `since` is the first since the search last had no failure.
pub data Failure is Json { outcome: Outcome, reason: Text, at: Moment, since: Moment }

data Before is Row { mail_failure: json.AsText<Failure>?, now: Moment }

// The run has locked the search. Times are the database's, as a mail's `written_at` is.
pub fn record(edit tx: Tx, owner: Owner, search_id: Int, outcome: Outcome, reason: Str) {
  searches = access.own_searches(owner)
  before = row.required(
    tx.one<Before>("select mail_failure, now() from {searches} where id = {search_id}")
  )
  since = before.mail_failure?.value.since else before.now
  failure = json.AsText(Failure { outcome, reason, at: before.now, since })
  tx.must_change("update {searches} set mail_failure = {failure} where id = {search_id}")
}

pub fn clear(edit tx: Tx, owner: Owner, search_id: Int) {
  tx.execute("""
    update {access.own_searches(owner)} set mail_failure = null
    where id = {search_id} and mail_failure is not null
    """)
}

// A run that's cut short may leave an unconfirmed mail, without having cleared an older failure.
pub fn clear_if_mailed_since(edit tx: Tx, owner: Owner, search_id: Int) {
  tx.execute("""
    update {access.own_searches(owner)} set mail_failure = null
    where id = {search_id} and mail_failure is not null and exists (
      select 1 from {access.own_mails(owner, search_id)}
      where mail.status <> {mailed.Status.draft}
        and mail.written_at > (search.mail_failure ->> 'at')::timestamptz)
    """)
}
