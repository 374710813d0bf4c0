// Which wagons are taken, and when. Each wagon of a hire has a row with that hire's days, and the
// database refuses two for one wagon that share a day (database.stet).
import sql { Row }
import server/db { Page, Tx }
import server/http { MaybeStaff }
import ./access { LockedFleet, Wagons }
import ./days { Days, Need }
import ./replies

// If there are days, call `plan_for_many_hires` before you read these rows.
pub fn only_free(take wagons: sql.Rows<Wagons>, need: Need) -> sql.Rows<Wagons> {
  match need {
    :no_days => wagons
    :all_passed => wagons.where("false")
    :free_on(days) => wagons.where("""
      not exists (
        select 1 from {access.taken_days()} taken where taken.wagon_number = wagon.number
          and taken.first_day <= {days.to} and taken.last_day >= {days.from})
      """)
  }
}

// Postgres compares every wagon with every hire if it expects few on those days, or has kept a plan
// from when there were few at all. This has it use an index or a hash, until the commit.
pub fn plan_for_many_hires(edit tx: Tx) {
  _ = tx.one<Text>("select set_config('enable_material', 'off', true)")
  _ = tx.one<Text>("select set_config('plan_cache_mode', 'force_custom_plan', true)")
}

// The days of the wagon's hires that haven't ended, earliest first.
pub fn days_of(edit tx: Tx, number: Str, wanted: db.PageRequest) -> Page<Days> {
  today = days.today(edit tx)
  not_ended = access.taken_days().where("wagon_number = {number} and last_day >= {today}")
  tx.page<Days>(not_ended, "first_day", wanted)
}

pub fn is_on_hire(edit tx: Tx, number: Str) -> Bool {
  not days_of(edit tx, number, db.PageRequest { limit: 1 }).items.is_empty()
}

fn wagons_of(edit tx: Tx, caller: MaybeStaff<Text>, hire_id: Int) -> List<Text> {
  tx.all<Text>("select wagon_number from {access.hired_wagons(caller)} where hire_id = {hire_id}")
}

data Hired is Row { hire_id: Int, wagon_number: Text, days: Days }

// Gives the hire all of these wagons, or fails and names those that aren't free. An insert waits
// for any rival's commit, so everyone goes in order of number, lest two wait for each other.
pub fn reserve(edit tx: Tx, caller: MaybeStaff<Text>, hire_id: Int, numbers: [Text], days: Days) {
  claim if succeeds {
    any wagons_of(_, _, id) returned held {
      id == hire_id and every number in numbers { held.has(number) }
    }
  }

  in_order = numbers.sorted()
  rows = in_order.map(number => Hired { hire_id, wagon_number: number, days })
  _ = tx.insert_all(access.hired_wagons(caller), rows, "do nothing")
  reserved = wagons_of(edit tx, caller, hire_id)
  refused = in_order.filter(number => not reserved.has(number))
  if not refused.is_empty() { fail replies.wagons_taken(refused) }
}

pub fn release(edit tx: Tx, caller: MaybeStaff<Text>, hire_id: Int) {
  tx.execute("delete from {access.hired_wagons(caller)} where hire_id = {hire_id}")
}

// An ended hire keeps the numbers that it had. Any other has its wagons' present ones, so from
// today on, a wagon's hires can be found by its number.
pub fn renumber(edit tx: Tx, fleet: LockedFleet, number: Str, new_number: Str) {
  today = days.today(edit tx)
  tx.execute("""
    update {fleet.hired_wagons} set wagon_number = {new_number}
    where wagon_number = {number} and last_day >= {today}
    """)
}
