// Filters that tests can generate.
import ./fleet { Axles, Class, Length, Slot, Tare }

pub table Comparison | sign: Str {
  equal              | "="
  unequal            | "!="
  under              | "<"
  at_most            | "<="
  over               | ">"
  at_least           | ">="
}

pub table Load | kg: Int {
  kg_0         | 0
  kg_18000     | 18_000
  kg_50000     | 50_000
}

// A filter can't name d4, since it may not have been added.
pub type NamedClass = Class where it != :d4
pub type Measure = tare(Tare) | axles(Axles) | length(Length)

pub type Term =
  | payload(NamedClass, Comparison, Load)
  | payloads(NamedClass, Comparison, NamedClass)
  | unusable(NamedClass)
  | measure(Comparison, Measure)
  | number(Comparison, Slot)
  | depot(Comparison)
  | depot_like
  | covered

fn Term.text(self) -> Text {
  match self {
    :payload(class, op, load) => "payload_{class.name} {op.sign} {load.kg}"
    :payloads(left, op, right) => "payload_{left.name} {op.sign} payload_{right.name}"
    :unusable(class) => "unusable_{class.name}"
    :measure(op, :tare(tare)) => "tare_kg {op.sign} {tare.kg}"
    :measure(op, :axles(axles)) => "axles {op.sign} {axles.count}"
    :measure(op, :length(length)) => "length_mm {op.sign} {length.mm}"
    :number(op, n) => "number {op.sign} 'W{n}'"
    :depot(op) => "depot {op.sign} 'Leeds'"
    :depot_like => "depot like 'LE%s'"
    :covered => "covered"
  }
}

pub type Condition = only(Term) | without(Term) | both(Term, Term) | either(Term, Term, Term)

pub fn Condition.text(self) -> Text {
  match self {
    :only(term) => term.text()
    :without(term) => "not {term.text()}"
    :both(left, right) => "{left.text()} and {right.text()}"
    :either(left, a, b) => "{left.text()} or not ({a.text()} and {b.text()})"
  }
}
