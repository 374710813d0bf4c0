// The model's wagons and line classes. It keeps only what was sent, and works out each payload from
// SPEC.md's words when it's asked.
import filters
import time { Date }
import server/scenarios { TestClient }
import ../scenes { WagonBody, all_items, try_put }
import ./hires { Hires }

pub table Class | kg_per_axle: Int | kg_per_meter: Int {
  a             | 16_000           | 5_000
  b2            | 18_000           | 6_400
  c4            | 20_000           | 8_000
  d4            | 22_500           | 8_000
}

// A few values of each, so that ties and both limits come up.
pub table Tare | kg: Int {
  light        | 22_000
  medium       | 32_000
  heavy        | 57_606
}

pub table Axles | count: Int {
  two           | 2
  four          | 4
  six           | 6
}

pub table Length | mm: Int {
  short          | 6_400
  medium         | 9_001
  long           | 14_040
}

pub data Shape { tare: Tare, axles: Axles, length: Length, covered: Bool, is_at_leeds: Bool }

pub const light = Shape {
  tare: :light,
  axles: :four,
  length: :long,
  covered: true,
  is_at_leeds: true,
}

fn Shape.body(self) -> WagonBody {
  WagonBody {
    tare_kg: @tare.kg,
    axles: @axles.count,
    length_mm: @length.mm,
    covered: @covered,
    depot: if @is_at_leeds { "Leeds" } else { "leeds" },
  }
}

// A wagon's number is W and its slot.
pub type Slot = Int where 0 <= it <= 4

// A class may be given another's limits.
pub type Change =
  | put_wagon(Slot, Shape)
  | add_wagon(Slot, Shape)
  | edit_wagon(Slot, Shape)
  | remove_wagon(Slot)
  | renumber(Slot, Slot)
  | put_class(Class, Class)

pub type Fleet {
  wagons: Map<Text, WagonBody> = Map(),
  freed: Set<Text> = Set(),  // by a renumbering, and no wagon has had them since
  limits: Map<Text, Class> = Map(),
  pub hires: Hires,
}

// There's one more class, d4, which a change may add.
pub fn Fleet.new(first: [Shape]) -> Fleet {
  var fleet = Fleet { hires: Hires() }
  for n, shape in first { fleet.apply(:put_wagon(n, shape)) }
  for class in [Class.a, :b2, :c4] { fleet.apply(:put_class(class, class)) }
  fleet
}

pub fn Fleet.numbers(self) -> List<Text> { @wagons.keys() }

// ## Changes

pub fn Fleet.can_move(self, from: Str, to: Str) -> Bool {
  @wagons.has(from) and not @wagons.has(to)
}

// The wagon that was `from` is now `to`, and nothing that had that number before is.
pub fn renumbered(numbers: [Text], from: Str, to: Str) -> List<Text> {
  others = numbers.filter(number => number != from and number != to)
  (if numbers.has(from) { others + [copy to] } else { others }).sorted()
}

fn Fleet.renumber(edit self, from: Str, to: Str) {
  reply = scenes.try_renumber(from, to)
  if @can_move(from, to) {
    expect reply.status() == 204
    @wagons[to] = @wagons.swap_remove(from) else panic("it's there")
    @freed.add(from)
    _ = @freed.swap_remove(to)
    @hires.renumber(from, to)
  } else if not @wagons.has(from) {
    expect reply.status() == 404
  } else {
    expect if from == to {
      reply.status() == 204
    } else {
      scenes.is_conflict(reply, "number_in_use")
    }
  }
}

fn Fleet.save(edit self, staff: TestClient, number: Str, shape: Shape) {
  expect try_put(staff, number, shape.body()).status() == 204
  @wagons[number] = shape.body()
  _ = @freed.swap_remove(number)
}

pub fn Fleet.apply(edit self, change: Change) {
  match change {
    :put_wagon(n, shape) if @freed.has("W{n}") =>
      expect scenes.is_conflict(try_put(scenes.admin(), "W{n}", shape.body()), "renumbered")
    :put_wagon(n, shape) => @save(scenes.admin(), "W{n}", shape)
    :add_wagon(n, shape) if @wagons.has("W{n}") =>
      expect try_put(scenes.adder(), "W{n}", shape.body()).status() == 412
    :add_wagon(n, shape) => @save(scenes.adder(), "W{n}", shape)
    :edit_wagon(n, shape) if not @wagons.has("W{n}") =>
      expect try_put(scenes.editor(), "W{n}", shape.body()).status() == 412
    :edit_wagon(n, shape) => @save(scenes.editor(), "W{n}", shape)
    :remove_wagon(n) if @hires.is_on_hire("W{n}") =>
      expect scenes.is_conflict(scenes.admin().delete("/wagons/W{n}"), "on_hire")
    :remove_wagon(n) => {
      status = if @wagons.swap_remove("W{n}") is none { 404 } else { 204 }
      expect scenes.admin().delete("/wagons/W{n}").status() == status
    }
    :renumber(from, to) => @renumber("W{from}", "W{to}")
    :put_class(class, limits) => {
      scenes.put_class(class.name, limits.kg_per_axle, limits.kg_per_meter)
      @limits[class.name] = limits
    }
  }
}

// Makes a change, and compares every wagon with the model's.
pub fn Fleet.change(edit self, change: Change) {
  @apply(change)
  @check_filter("true")
  if change is :put_wagon(n, _) and @wagons.has("W{n}") {
    expect scenes.admin().get("/wagons/W{n}").body == @shown("W{n}")
  }
}

// ## What is shown and found

// Returns the payload, and whether the wagon is unusable.
fn Class.payload_of(self, wagon: WagonBody) -> (Int, Bool) {
  grams = min(@kg_per_axle * wagon.axles * 1000, @kg_per_meter * wagon.length_mm)
  spare_grams = grams - wagon.tare_kg * 1000
  (if spare_grams > 0 { spare_grams / 1000 } else { 0 }, spare_grams < 1000)
}

fn Fleet.record(self, number: Str) -> filters.Record {
  wagon = @wagons[number]
  var record = filters.Record()
  record["number"] = :text(number)
  record["tare_kg"] = :int(wagon.tare_kg)
  record["axles"] = :int(wagon.axles)
  record["length_mm"] = :int(wagon.length_mm)
  record["covered"] = :bool(wagon.covered)
  record["depot"] = :text(wagon.depot)
  for name in @limits.keys().sorted() {
    (kg, is_unusable) = @limits[name].payload_of(wagon)
    record["payload_{name}"] = :int(kg)
    record["unusable_{name}"] = :bool(is_unusable)
  }

  record
}

pub fn Fleet.shown(self, number: Str) -> Text {
  var text = ""
  filters.write_json(@record(number), edit text)
  text
}

fn Fleet.find(self, text: Str) -> List<Text> {
  filter = filters.parse(text)
  @wagons.keys().sorted().filter(number => {
    filter.matches(@record(number)) else panic("the record has every field that's searched")
  })
}

// What a search finds on that date. It has no days if `days` is empty.
pub fn Fleet.find_free(self, filter: Str, days: [Date], on: Date) -> List<Text> {
  left = days.filter(date => date >= on)
  if left.is_empty() and not days.is_empty() { return [] }
  @find(filter).filter(number => @hires.leave_free(number, left))
}

pub fn Fleet.check_filter(self, filter: Str) {
  found = all_items(scenes.admin(), "/wagons?filter={filter.percent_encode()}")
  expect (filter, found) == (filter, @find(filter).map(number => @shown(number)))
}

// A wagon's line in a mail has its payload on each class that the filter names.
pub fn Fleet.line(self, number: Str, filter: Str) -> Text {
  wagon = @wagons[number]
  var line = "{number}: {wagon.depot}, {if wagon.covered { "covered" } else { "open" }}"
  var named = List<Text>()
  for word in filter.replace(")", "").words() {
    if word.cut('_').1 is some(class) and @limits.has(class) { named.push_unique(class) }
  }

  for class in named {
    (kg, is_unusable) = @limits[class].payload_of(wagon)
    line.add(if is_unusable { ", unusable on {class}" } else { ", {kg} kg on {class}" })
  }

  line
}
