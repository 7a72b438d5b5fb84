// Compares `finalize` with a slow model, in whole cents, that shares none of its code. The world is
// small, so that dates tie, refunds cross a first portion and ceilings are reached.

import random
import time { Date }
import ./overhead { Award, Books, Expense, Money, Name, Percent, Rate, Reclassification, Rules }

type Day = Int where 1 <= it <= 6
type Cents = Int where -60 <= it <= 120
type Cap = Int where 0 <= it <= 600
type Points = Int where 0 <= it <= 80
type Share = Int where 0 <= it <= 100

table Kind      | category: Str | subcontract: Str? {
  pay           | "pay"         | none
  equipment     | "equipment"   | none
  lab           | "sub"         | "lab"
  lab_pay       | "pay"         | "lab"
  lab_equipment | "equipment"   | "lab"
  clinic        | "sub"         | "clinic"
}

// `moved` is a percentage of the amount, and the kind that it's moved to.
data Entry { is_first_award: Bool, day: Day, cents: Cents, kind: Kind, moved: (Share, Kind)? }
data Terms { ceiling: Cap, locked: Points?, first_portion: Share? }

// The provisional periods are days 1 to 3 and 4 to 6. The final ones are 1 to 2, 3 to 4 and 5 to 6.
data World {
  provisional: [Points; 2],
  final: [Points?; 3],
  first_portion: Share,
  terms: [Terms; 2],
  entries: List<Entry>,
}

fn date(day: Int) -> Date { Date.of(2024, 1, day) else panic("a day is in January") }

fn rate(from: Int, through: Int, points: Points) -> Rate {
  Rate { activity: "research", from: date(from), through: date(through), percent: Percent(points) }
}

fn World.books(self) -> Books {
  var books = Books {
    rules: Rules {
      categories: Map.of_pairs([
        ("pay", :charged),
        ("equipment", :excluded),
        ("sub", :subcontract),
      ]),
      first_portion: Money.units(@first_portion),
    },
    provisional_rates: [rate(4, 6, @provisional[1]), rate(1, 3, @provisional[0])],
    awards: [],
    expenses: [],
  }

  for i, settled in @final {
    if settled is some(points) { books.final_rates.push(rate(2 * i + 1, 2 * i + 2, points)) }
  }

  for i, terms in @terms {
    var award = Award {
      id: "A{i}",
      ceiling: Money.units(terms.ceiling),
      rate: :activity("research"),
      subcontracts: Set<Name>.of(["lab", "clinic"]),
    }

    if terms.locked is some(points) { award.rate = :locked(Percent(points)) }
    if terms.first_portion is some(cents) { award.first_portion = Money.units(cents) }
    books.awards.push(award)
  }

  for i, entry in @entries {
    books.expenses.push(Expense {
      id: "E{i}",
      award: if entry.is_first_award { "A0" } else { "A1" },
      date: date(entry.day),
      amount: Money.units(entry.cents),
      category: entry.kind.category,
      subcontract: entry.kind.subcontract,
    })

    (share, kind) = entry.moved else continue
    books.reclassifications.push(Reclassification {
      expense: "E{i}",
      amount: if share == 100 { none } else { Money.units(entry.cents * share / 100) },
      category: kind.category,
      subcontract: kind.subcontract,
    })
  }

  books
}

fn Entry.cents_in(self, kinds: [Kind], is_final: Bool) -> Int {
  (share, new_kind) = @moved else (0, @kind)
  moved = if is_final { @cents * share / 100 } else { 0 }
  (if kinds.has(new_kind) { moved } else { 0 })
    + (if kinds.has(@kind) { @cents - moved } else { 0 })
}

// The whole base at the end of a day, worked out from nothing.
fn base_by(day: Int, entries: [Entry], first_portion: Int, is_final: Bool) -> Int {
  so_far = entries.filter(entry => entry.day <= day)
  lab = so_far.sum(entry => entry.cents_in([:lab, :lab_pay], is_final))
  clinic = so_far.sum(entry => entry.cents_in([:clinic], is_final))
  so_far.sum(entry => entry.cents_in([:pay], is_final))
    + max(0, min(lab, first_portion))
    + max(0, min(clinic, first_portion))
}

// Returns a name for the day's period, and its rate.
fn World.period(self, terms: Terms, day: Int, is_final: Bool) -> (Text, Int) {
  if terms.locked is some(points) { return ("locked", points) }
  if is_final and @final[(day - 1) / 2] is some(points) { return ("final {(day - 1) / 2}", points) }
  ("provisional {(day - 1) / 3}", @provisional[(day - 1) / 3])
}

data Figures { base: Int, overhead: Int, billed: Int, absorbed: Int, remaining: Int }

fn World.figures(self, award: Int, is_final: Bool) -> Figures {
  terms = @terms[award]
  entries = @entries.filter(entry => entry.is_first_award == (award == 0))
  first_portion = terms.first_portion else @first_portion
  var hundredths = Map<Text, Int>()
  for day in 1..=6 {
    (name, points) = @period(terms, day, is_final)
    growth = base_by(day, entries, first_portion, is_final)
      - base_by(day - 1, entries, first_portion, is_final)
    hundredths.get_or_insert(name, 0) += growth * points
  }

  overhead = hundredths.values().sum(exact => exact.sign() * ((exact.abs() + 50) / 100))
  cost = entries.sum(entry => entry.cents) + overhead
  excess = max(0, cost - terms.ceiling)
  Figures {
    base: base_by(6, entries, first_portion, is_final),
    overhead,
    billed: cost - excess,
    absorbed: max(0, min(excess, overhead)),
    remaining: max(0, terms.ceiling - cost),
  }
}

fn figures_of(statement: overhead.Statement) -> Figures {
  Figures {
    base: statement.base.units,
    overhead: statement.billing.overhead.units,
    billed: statement.billing.billed.units,
    absorbed: statement.billing.absorbed_overhead.units,
    remaining: statement.billing.remaining.units,
  }
}

test "every settlement matches the model" (world: World) {
  for i, settlement in overhead.finalize(world.books()) {
    before = world.figures(i, is_final: false)
    after = world.figures(i, is_final: true)
    expect figures_of(settlement.provisional) == before
    expect figures_of(settlement.final) == after
    expect settlement.adjustment.units == after.billed - before.billed
  }
}

test "the order of the books changes no line and no bill" (world: World, seed: u64) {
  var shuffled = world.books(), rng = random.new(seed)
  rng.shuffle(edit shuffled.expenses)
  rng.shuffle(edit shuffled.reclassifications)
  rng.shuffle(edit shuffled.final_rates)

  expected = overhead.finalize(world.books())
  for i, settlement in overhead.finalize(shuffled) {
    expect settlement.final.lines == expected[i].final.lines
    expect settlement.final.billing == expected[i].final.billing
    expect settlement.adjustment == expected[i].adjustment
  }
}

test "final rates that confirm the provisional ones adjust nothing" (world: World) {
  books = world.books()
  confirmed = Books { ..books, final_rates: books.provisional_rates, reclassifications: [] }
  expect overhead.finalize(confirmed).all(settlement => settlement.adjustment == 0)
}
