// The record of which wagons each search has been mailed. A wagon is recorded before its mail goes
// out, under a key that refuses a second one, and is forgotten only if that mail surely didn't go.
import json { Json }
import sql { Row }
import uuid { Uuid }
import server/auth { Owner }
import server/db { Page, Tx }
import server/row
import ./access { Wagons }

// A draft surely hasn't been sent. An unconfirmed mail may have been.
pub type Status = draft | unconfirmed | sent
pub Status is Json, Row

pub data MailRef { search_id: Int, id: Uuid }

// The mailed ids are read once, into an object whose keys are quick to look up. With a join or
// `not exists`, Postgres reads them all again for each wagon if it expects the search to have few.
pub fn wagons_not_mailed(owner: Owner, search_id: Int) -> sql.Rows<Wagons> {
  access.wagons().where("""
    not (
      select coalesce(jsonb_object_agg(mailed_wagon.wagon_id, true), jsonb_build_object())
      from {access.own_mailed_wagons(owner, search_id)}
    ) ? wagon.id
    """)
}

// A wagon is known by its id. Its number is the one in the mail, and may since have changed.
pub data Wagon { wagon_id: Text, wagon_number: Text }
Wagon is Row

data Listed is Row { wagon: Wagon, mail_id: Uuid }

pub fn add_draft(edit tx: Tx, owner: Owner, search_id: Int, wagons: [Wagon]) -> MailRef {
  id = row.required(
    tx.execute_one<Uuid>(
      "insert into {access.own_mails(owner, search_id)} (status) values ({Status.draft}) returning id"
    )
  )
  listed = wagons.map(wagon => Listed { wagon, mail_id: id })
  _ = tx.insert_all(access.own_mailed_wagons(owner, search_id), listed)
  MailRef { search_id, id }
}

// Frees the wagons of any try that was cut short. If that try is still running, it can't send now.
pub fn forget_drafts(edit tx: Tx, owner: Owner, search_id: Int) {
  tx.execute("delete from {access.own_mails(owner, search_id)} where status = {Status.draft}")
}

// Returns whether the mail may go. It mayn't if its draft, its search or its shipper is gone.
pub fn commit_to_sending(owner: Owner, mail: MailRef) -> Bool {
  db.transaction(
    tx => tx.execute_and_count("""
      update {access.own_mails(owner, mail.search_id)} set status = {Status.unconfirmed}
      where id = {mail.id} and status = {Status.draft}
      """)
      == 1
  )
}

pub fn confirm(edit tx: Tx, owner: Owner, mail: MailRef) {
  mails = access.own_mails(owner, mail.search_id)
  tx.execute("update {mails} set status = {Status.sent} where id = {mail.id}")
}

// Its wagons are new to the search again.
pub fn forget(edit tx: Tx, owner: Owner, mail: MailRef) {
  tx.execute("delete from {access.own_mails(owner, mail.search_id)} where id = {mail.id}")
}

pub data Entry is Json, Row { id: Uuid, written_at: Moment, status: Status, wagons: List<Text> }

// The search's mails, newest first. It's where a shipper finds the wagons of one that never came.
pub fn history(edit tx: Tx, owner: Owner, search_id: Int, wanted: db.PageRequest) -> Page<Entry> {
  entries: sql.Rows<Entry> = """
    select mail.id, mail.written_at, mail.status,
      array(
        select mailed_wagon.wagon_number from {access.own_mailed_wagons(owner, search_id)}
        where mailed_wagon.mail_id = mail.id order by mailed_wagon.wagon_number
      ) as wagons
    from {access.own_mails(owner, search_id)} where mail.status <> {Status.draft}
    """
  tx.page<Entry>(entries, "written_at desc, id desc", wanted)
}

pub fn is_newest_unconfirmed(edit tx: Tx, owner: Owner, search_id: Int) -> Bool {
  newest = history(edit tx, owner, search_id, db.PageRequest { limit: 1 })
  newest.items.any(entry => entry.status == :unconfirmed)
}
