// A plain model of the whole service, apart from its code. Each step is taken by the real server
// and by the model, and their answers have to agree. This folder's other files are the model's
// parts, and its tests are in src/matching.tests and src/whole_service.tests.
import server/scenarios { kill, start }
import ../scenes
import ./conditions { Condition }
import ./dates { Offset, Span, date_at }
import ./fleet { Change, Fleet, Shape, Slot }
import ./hires { HireIndex }
import ./searches { Relay, SearchIndex, Searches }
import ./shippers { Accounts, Shipper }

// A caller of none is staff.
pub type Hiring =
  | hire(Shipper?, Slot, Slot, Span)
  | move_end(Shipper?, HireIndex, Offset)
  | cancel(Shipper?, HireIndex)
  | set_days(SearchIndex, Span)

pub type Step =
  | fleet(Change)
  | hiring(Hiring)
  | save(Shipper, Condition)
  | edit_search(SearchIndex, Condition)
  | remove_search(SearchIndex)
  | move_shipper(Shipper)
  | restart
  | night(Relay)

type Service { fleet: Fleet, accounts: Accounts, searches: Searches }

fn Service.take_step(edit self, step: Step) {
  match step {
    :fleet(change) => {
      if change is :renumber(from, to) and @fleet.can_move("W{from}", "W{to}") {
        @searches.renumber("W{from}", "W{to}")
      }

      @fleet.apply(change)
    }
    :hiring(:hire(caller, a, b, span)) => {
      wagons = Set.of(["W{a}", "W{b}"]).keys()
      @fleet.hires.add(@accounts, caller, wagons, span.days(), existing: @fleet.numbers())
    }
    :hiring(:move_end(caller, at, to)) => @fleet.hires.move_end(@accounts, caller, at, date_at(to))
    :hiring(:cancel(caller, at)) => @fleet.hires.cancel(@accounts, caller, at)
    :hiring(:set_days(at, span)) => @searches.set_days(@accounts, at, span.days())
    :save(owner, condition) => @searches.save(@accounts, owner, condition.text())
    :edit_search(at, condition) => @searches.set_filter(@accounts, at, condition.text())
    :remove_search(at) => @searches.remove(@accounts, at)
    :move_shipper(shipper) => @accounts.change_address(shipper)
    :restart => {
      kill()
      start([])
    }
    :night(relay) => @searches.pass_night(@accounts, @fleet, relay)
  }
}

// The fleet starts with the wagons in `first`. A night follows each round.
pub fn compare_with_model(first: [Shape], rounds: [List<Step>]) {
  scenes.with_server(() => {
    var service = Service { fleet: Fleet(first), accounts: Accounts(), searches: Searches() }
    for steps in rounds { service.play_round(steps) }
  })
}

fn Service.play_round(edit self, steps: [Step]) {
  for step in steps { @take_step(step) }
  @searches.check(@accounts, @fleet)
  @fleet.hires.check(@accounts, existing: @fleet.numbers())
  @take_step(:night(:accepts))
  @searches.check(@accounts, @fleet)
}
