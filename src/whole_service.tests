// Compares the whole service with the model (model/service.tests).
import server/scenarios
import ./model/conditions { Condition }
import ./model/dates { Span }
import ./model/fleet { Change, Fleet, Shape, Slot, light }
import ./model/service { Hiring, Step, compare_with_model }
import ./model/shippers { Shipper }
import ./scenes

with scenarios

// ## Saved searches and their mail

test "saved searches and their mail agree with the model, night after night" (
  first: [Shape; 4],
  conditions: [Condition; 2],
  changes: [Change; 4],
  steps: [Step; 6],
) {
  set_time_limit(10m)
  compare_with_model(first, [
    [:save(:ann, conditions[0]), :save(:bo, conditions[1]), :save(:ann, :only(:covered))],
    [:fleet(changes[0]), :fleet(changes[1])] + steps[..3],
    [:fleet(changes[2]), :fleet(changes[3])] + steps[3..],
  ])
}

test "two shippers' searches agree with the model through each kind of step" {
  heavy = Shape { tare: :heavy, axles: :two, length: :medium, covered: false, is_at_leeds: false }
  roomy = Condition.only(:payload(:c4, :at_least, :kg_50000))
  either = Condition.either(:unusable(:a), :payloads(:b2, :under, :c4), :covered)
  compare_with_model(
    [light, heavy, light, Shape { ..light, tare: :medium, covered: false }],
    [
      [:save(:ann, roomy), :save(:bo, roomy), :save(:ann, either)],
      [:fleet(:put_class(:c4, :d4)), :move_shipper(:ann), :restart],
      [
        :fleet(:remove_wagon(0)),
        :night(:accepts),
        :fleet(:put_wagon(0, light)),
        :fleet(:put_wagon(1, light)),
      ],
      [
        :fleet(:put_wagon(4, heavy)),
        :edit_search(0, either),
        :remove_search(2),
        :save(:bo, either),
      ],
      [:save(:ann, roomy), :night(:refuses), :save(:ann, either), :restart, :night(:refuses)],
      [:save(:bo, roomy), :night(:never_confirms), :fleet(:put_wagon(3, light)), :night(:refuses)],
    ],
  )
}

// ## Hires

test "hires and searches with days agree with the model, night after night" (
  hires: [(Shipper?, Span); 3],
  days: [Span; 2],
  hirings: [Hiring; 12],
  changes: [Change; 2],
) {
  set_time_limit(10m)
  var first: List<Step> = [:save(:ann, :only(:covered)), :save(:bo, :only(:covered))]
  for at, span in days { first.push(:hiring(:set_days(at, span))) }
  for at, (caller, span) in hires { first.push(:hiring(:hire(caller, at, at + 1, span))) }
  later = hirings.map(hiring => Step.hiring(hiring))
  compare_with_model(
    [light, light, light, light],
    [first, copy later[..4], later[4..8] + [:fleet(changes[0])], later[8..] + [:fleet(changes[1])]],
  )
}

test "hires agree with the model through each kind of step" {
  soon = Span { start: 1, extra_days: 1 }
  next = Span { start: 3, extra_days: 1 }
  compare_with_model(
    [light, light, light, light],
    [
      [
        :save(:ann, :only(:covered)),
        :hiring(:set_days(0, Span { start: -1, extra_days: 3 })),
        :save(:bo, :only(:covered)),
        :hiring(:set_days(1, Span { start: 2, extra_days: 3 })),
        :hiring(:hire(:ann, 1, 0, soon)),
        :hiring(:hire(:bo, 1, 2, soon)),
        :hiring(:hire(:bo, 1, 2, next)),
        :hiring(:hire(none, 3, 3, soon)),
      ],
      [
        :hiring(:move_end(:ann, 0, 2)),
        :hiring(:move_end(:bo, 0, 0)),
        :hiring(:move_end(:ann, 0, 0)),
        :hiring(:cancel(:ann, 0)),
        :fleet(:remove_wagon(0)),
      ],
      [:hiring(:move_end(none, 0, 0)), :fleet(:remove_wagon(0)), :hiring(:cancel(:bo, 1))],
      [:fleet(:put_wagon(0, light)), :night(:refuses), :edit_search(0, :only(:covered))],
    ],
  )
}

// ## Renumbering

type Kind = put_wagon | add_wagon | edit_wagon | remove_wagon | renumber
type LowSlot = Slot where it <= 2

// There are only three numbers, so that each is freed, taken and left again.
test "adding, editing, removing and renumbering in any order agree with the model" (
  steps: [(Kind, LowSlot, LowSlot, Shape); 40],
) {
  set_time_limit(5m)
  scenes.with_server(() => {
    var model = Fleet.new([light])
    for (kind, n, other, shape) in steps {
      model.change(match kind {
        :put_wagon => :put_wagon(n, shape)
        :add_wagon => :add_wagon(n, shape)
        :edit_wagon => :edit_wagon(n, shape)
        :remove_wagon => :remove_wagon(n)
        :renumber => :renumber(n, other)
      })
    }
  })
}

test "renumbered wagons agree with the model, in hires and in mail, night after night" (
  hires: [(Shipper?, Span); 2],
  moves: [(Slot, Slot); 12],
  changes: [Change; 4],
  hirings: [Hiring; 4],
) {
  set_time_limit(10m)
  var rounds: List<List<Step>> = [
    [:save(:ann, :only(:covered)), :save(:bo, :only(:number(:under, 2)))],
  ]
  for at, (caller, span) in hires { rounds[0].push(:hiring(:hire(caller, at, at + 1, span))) }
  for at in 0..4 {
    steps = moves[at * 3..at * 3 + 3].map(((from, to)) => Step.fleet(:renumber(from, to)))
    rounds.push(steps + [:fleet(changes[at]), :hiring(hirings[at])])
  }

  compare_with_model([light, light, Shape { ..light, covered: false }], rounds)
}

test "wagons that swap numbers, or take a removed one's, agree with the model" {
  swap: List<Step> = [:fleet(:renumber(0, 4)), :fleet(:renumber(2, 0)), :fleet(:renumber(4, 2))]
  compare_with_model(
    [light, light, Shape { ..light, covered: false }],
    [
      [
        :save(:ann, :only(:covered)),
        :save(:bo, :only(:number(:equal, 0))),
        :hiring(:hire(:ann, 0, 1, Span { start: 0, extra_days: 1 })),
        :hiring(:hire(:bo, 2, 2, Span { start: 0, extra_days: 3 })),
      ],
      swap + [:fleet(:renumber(0, 1)), :fleet(:renumber(1, 1)), :fleet(:renumber(3, 1))],
      swap + [:fleet(:add_wagon(4, light)), :hiring(:move_end(:bo, 1, 3))],
      [:fleet(:remove_wagon(1)), :fleet(:renumber(2, 1)), :fleet(:put_wagon(1, light))],
      [:fleet(:renumber(1, 3)), :fleet(:add_wagon(1, light)), :fleet(:renumber(3, 2))],
    ],
  )
}
