// Compares the wagons that filters find, and their values, with the model's (model/service.tests).
import server/scenarios
import ./model/conditions { Condition }
import ./model/fleet as model_fleet { Change, Class, Fleet, Shape, light }
import ./scenes

with scenarios

const searches: List<Text> = [
  "true",
  "payload_c4 >= 58000 and covered = true and depot = 'Leeds'",
  "payload_c4 > 18000 or not covered",
  "payload_a = 0",
  "payload_a < 0 or payload_b2 < 0 or payload_c4 < 0",
  "payload_a != payload_c4",
  "payload_b2 in (14000, 35606, 50000)",
  "payload_b2 < 35606.5",
  "payload_c4 > tare_kg",
  "unusable_b2",
  "not unusable_a and depot contains 'LEE'",
]

test "searches find what the model finds, after any changes" (
  first: [Shape; 5],
  changes: [Change; 6],
  conditions: [Condition; 6],
) {
  set_time_limit(5m)
  scenes.with_server(() => {
    var model = Fleet.new(first)
    for change in changes { model.change(change) }
    for search in searches { model.check_filter(search) }
    for condition in conditions { model.check_filter(condition.text()) }
  })
}

// A quick run has few generated inputs, so this doesn't leave any field to chance.
test "a change to any one field of a wagon or a class is shown" {
  scenes.with_server(() => {
    shape = Shape { ..light, length: :medium }
    var model = Fleet.new([shape, shape])
    for changed in [
      Shape { ..shape, tare: :heavy },
      Shape { ..shape, axles: :two },
      Shape { ..shape, length: :long },
      Shape { ..shape, covered: false },
      Shape { ..shape, is_at_leeds: false },
    ] {
      model.change(:put_wagon(1, changed))
      model.change(:put_wagon(1, shape))
    }

    model.change(:put_wagon(1, Shape { ..shape, length: :long }))
    for limits in Class.all {
      model.change(:put_class(:d4, limits))
      shown = scenes.admin().get("/line-classes").json_at("d4")
      expect shown == scenes.limits_json(limits.kg_per_axle, limits.kg_per_meter)
    }
  })
}
