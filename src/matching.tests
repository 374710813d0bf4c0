// Compares the server's searches with a plain model, which keeps only what staff sent and works out
// each payload from SPEC.md's words when it's asked.
import filters
import server/scenarios
import ./scenes { WagonBody }

with scenarios

table Class | kg_per_axle: Int | kg_per_meter: Int {
  a         | 16_000           | 5_000
  b2        | 18_000           | 6_400
  c4        | 20_000           | 8_000
}

// A few values of each, so that ties and both limits come up.
type Three = Int where 0 <= it <= 2
data Shape { tare: Three, axles: Three, length: Three, covered: Bool, is_at_leeds: Bool }

fn Shape.body(self) -> WagonBody {
  WagonBody {
    tare_kg: [22_000, 32_000, 57_606][@tare],
    axles: [2, 4, 6][@axles],
    length_mm: [6_400, 9_001, 14_040][@length],
    covered: @covered,
    depot: if @is_at_leeds { "Leeds" } else { "leeds" },
  }
}

// A class may be given another's limits.
type Change = put_wagon(Three, Shape) | remove_wagon(Three) | put_class(Class, Class)

type Model { wagons: Map<Text, WagonBody> = Map(), limits: Map<Text, Class> = Map() }

fn Model.apply(edit self, change: Change) {
  match change {
    :put_wagon(n, shape) => {
      scenes.put_wagon("W{n}", shape.body())
      @wagons["W{n}"] = shape.body()
    }
    :remove_wagon(n) => {
      status = if @wagons.swap_remove("W{n}") is none { 404 } else { 204 }
      expect scenes.admin().delete("/wagons/W{n}").status() == status
    }
    :put_class(class, limits) => {
      scenes.put_class(class.name, limits.kg_per_axle, limits.kg_per_meter)
      @limits[class.name] = limits
    }
  }
}

fn Model.record(self, wagon: WagonBody) -> filters.Record {
  var record = filters.Record()
  record["tare_kg"] = :int(wagon.tare_kg)
  record["covered"] = :bool(wagon.covered)
  record["depot"] = :text(wagon.depot)
  for name, limits in @limits {
    grams = min(limits.kg_per_axle * wagon.axles * 1000, limits.kg_per_meter * wagon.length_mm)
    spare_grams = grams - wagon.tare_kg * 1000
    record["payload_{name}"] = :int(if spare_grams > 0 { spare_grams / 1000 } else { 0 })
    record["unusable_{name}"] = :bool(spare_grams < 1000)
  }

  record
}

fn Model.find(self, text: Str) -> List<Text> {
  filter = filters.parse(text)
  @wagons.keys().sorted().filter(number => {
    wagon = @wagons.get(number) else panic("it's one of the keys")
    filter.matches(@record(wagon)) else panic("the record has every field that's searched")
  })
}

const searches: List<Text> = [
  "true",
  "payload_c4 >= 58000 and covered = true and depot = 'Leeds'",
  "payload_c4 > 18000 or not covered",
  "payload_a = 0",
  "payload_a < 0 or payload_b2 < 0 or payload_c4 < 0",
  "payload_a != payload_c4",
  "payload_b2 in (14000, 35606, 50000)",
  "payload_b2 < 35606.5",
  "payload_c4 > tare_kg",
  "unusable_b2",
  "not unusable_a and depot contains 'LEE'",
]

test "searches find what the model finds, after any changes" (
  first: [Shape; 3],
  changes: [Change; 6],
) {
  set_time_limit(3m)
  scenes.with_server(() => {
    var model = Model {}
    for n in 0..3 { model.apply(:put_wagon(n, first[n])) }
    for class in Class.all { model.apply(:put_class(class, class)) }
    for change in changes { model.apply(change) }
    for search in searches {
      expect (search, scenes.find(search)) == (search, model.find(search))
    }
  })
}
