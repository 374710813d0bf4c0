// The model's hires.
import json
import time { Date }
import ../scenes { all_items }
import ./dates { ends, today }
import ./fleet { renumbered }
import ./shippers { Accounts, Shipper }

// `days` has every day of the hire. One with no owner holds wagons back.
data Hire { id: Int, owner: Shipper?, wagons: List<Text>, days: List<Date> }

fn Hire.has_ended(self) -> Bool { @days.all(date => date < today()) }

fn Hire.is_for(self, caller: Shipper?) -> Bool { caller is none or caller == @owner }

fn is_free(hires: [Hire], number: Str, days: [Date]) -> Bool {
  days.all(date => not hires.any(hire => hire.wagons.has(number) and hire.days.has(date)))
}

pub type Hires { list: List<Hire> }

// A step picks a hire by its place in that list.
pub type HireIndex = Int where 0 <= it <= 2

pub fn Hires.new() -> Hires { Hires { list: [] } }

fn Hires.not_ended(self, number: Str) -> List<Hire> {
  @list.filter(hire => hire.wagons.has(number) and not hire.has_ended())
}

pub fn Hires.is_on_hire(self, number: Str) -> Bool { not @not_ended(number).is_empty() }

pub fn Hires.leave_free(self, number: Str, days: [Date]) -> Bool { is_free(@list, number, days) }

pub fn Hires.renumber(edit self, from: Str, to: Str) {
  for edit hire in @list {
    if not hire.has_ended() { hire.wagons = renumbered(hire.wagons, from, to) }
  }
}

// `existing` has the number of every wagon in the fleet.
pub fn Hires.add(
  edit self,
  accounts: Accounts,
  owner: Shipper?,
  wagons: List<Text>,
  days: List<Date>,
  existing: [Text],
) {
  (from, to) = ends(days)
  body = scenes.HireBody { wagons, from: "{from}", to: "{to}" }
  reply = accounts.client(owner).post("/hires", json.encode(body))
  taken = wagons.sorted().filter(number => not is_free(@list, number, days))
  if from < today() or wagons.any(number => not existing.has(number)) {
    expect reply.status() == 400
  } else if not taken.is_empty() {
    expect scenes.refused_wagons(reply) == taken
  } else {
    expect reply.status() == 201
    @list.push(Hire { id: reply.int_at("id"), owner, wagons: wagons.sorted(), days })
  }
}

pub fn Hires.move_end(edit self, accounts: Accounts, caller: Shipper?, at: HireIndex, to: Date) {
  hire = copy @list.get(at) else return
  reply = accounts.client(caller).put("/hires/{hire.id}", scenes.end_json("{to}"))
  others = @list.filter(other => other.id != hire.id)
  days = hire.days[0].through(to)

  // Its days that have passed were its own, whichever wagons had these numbers then.
  left = days.filter(date => date >= today())
  taken = hire.wagons.filter(number => not is_free(others, number, left))
  if not hire.is_for(caller) {
    expect reply.status() == 404
  } else if to < today() or to < hire.days[0] {
    expect reply.status() == 400
  } else if hire.has_ended() {
    expect scenes.is_conflict(reply, "hire_ended")
  } else if not taken.is_empty() {
    expect scenes.refused_wagons(reply) == taken
  } else {
    expect reply.status() == 204
    @list[at].days = days
  }
}

pub fn Hires.cancel(edit self, accounts: Accounts, caller: Shipper?, at: HireIndex) {
  hire = copy @list.get(at) else return
  reply = accounts.client(caller).delete("/hires/{hire.id}")
  if not hire.is_for(caller) {
    expect reply.status() == 404
  } else if caller is not none and hire.days[0] <= today() {
    expect scenes.is_conflict(reply, "hire_started")
  } else {
    expect reply.status() == 204
    _ = @list.remove(at)
  }
}

data ShownHire is json.Json { id: Int, shipper: Int?, wagons: List<Text>, from: Date, to: Date }

fn Hire.shown(self) -> Text {
  (from, to) = ends(@days)
  shipper = @owner?.id()
  json.encode(ShownHire { id: @id, shipper, wagons: @wagons, from, to })
}

pub fn Hires.check(self, accounts: Accounts, existing: [Text]) {
  for caller in [some(Shipper.ann), some(Shipper.bo), none] {
    own = @list.filter(hire => hire.is_for(caller))
    expect all_items(accounts.client(caller), "/hires") == own.map(hire => hire.shown())
  }

  for number in existing {
    taken = @not_ended(number).map(hire => ends(hire.days)).sorted()
    expect all_items(accounts.client(:bo), "/wagons/{number}/hires")
      == taken.map(((from, to)) => json.object().put("from", "{from}").put("to", "{to}").finish())
  }
}
