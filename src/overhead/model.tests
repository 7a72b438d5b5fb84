// Compares `finalize` with a slow model, in whole cents, that shares none of its code.

import random
import ./overhead { Applied, Books, Line, Money, Percent }
import ./worlds { Kind, Period, Terms, World, date, last_day }

// An expense, or a part of one.
data Piece { day: Int, cents: Int, kind: Kind }

// An award's pieces, by day, and within a day in the books' order.
fn pieces_of(world: World, award: Int, is_final: Bool) -> List<Piece> {
  var pieces = List<Piece>()
  for entry in world.entries {
    if entry.award() != award { continue }
    day = world.day_of(entry)
    moved: List<(Int, Kind)> = if is_final { entry.moved_cents() } else { [] }
    for (cents, kind) in moved { pieces.push(Piece { day, cents, kind }) }

    rest = entry.cents - moved.sum(move => move.0)
    if moved.is_empty() or rest != 0 { pieces.push(Piece { day, cents: rest, kind: entry.kind }) }
  }

  pieces.sorted_by(piece => piece.day)
}

fn cents_in(pieces: [Piece], kinds: [Kind]) -> Int {
  pieces.filter(piece => kinds.has(piece.kind)).sum(piece => piece.cents)
}

// The whole base of some pieces, worked out from nothing.
fn base_of(pieces: [Piece], first_portion: Int) -> Int {
  cents_in(pieces, [:pay])
    + max(0, min(cents_in(pieces, [:lab, :lab_pay]), first_portion))
    + max(0, min(cents_in(pieces, [:clinic]), first_portion))
}

fn Period.applied(self, source: overhead.Source) -> Applied {
  Applied { source, percent: Percent.units(@units), from: date(@from) }
}

fn rate_on(world: World, terms: Terms, day: Int, is_final: Bool) -> Applied {
  if terms.locked is some(percentage) {
    return Applied { source: :locked, percent: Percent.units(percentage.units()) }
  }

  calendars = world.calendars[Int(terms.activity)]
  if is_final and calendars.final is some(final) and final.period_on(day) is some(period) {
    return period.applied(:final)
  }

  period = calendars.provisional.period_on(day) else panic("a world only spends on open days")
  period.applied(:provisional)
}

data Figures { base: Int, overhead: Int, billed: Int, absorbed: Int, remaining: Int }

fn figures(world: World, award: Int, is_final: Bool) -> Figures {
  terms = world.terms[award]
  pieces = pieces_of(world, award, is_final)
  first_portion = terms.first_portion else world.first_portion
  var overhead = 0, done = 0
  for run in pieces.chunks_by(piece => rate_on(world, terms, piece.day, is_final)) {
    rate = rate_on(world, terms, run[0].day, is_final)
    base =
      base_of(pieces[..done + run.size], first_portion) - base_of(pieces[..done], first_portion)
    done += run.size
    millionths = base * rate.percent.units
    overhead += millionths.sign() * ((millionths.abs() + 500_000) / 1_000_000)
  }

  cost = cents_in(pieces, Kind.all) + overhead
  excess = max(0, cost - terms.ceiling)
  Figures {
    base: base_of(pieces, first_portion),
    overhead,
    billed: cost - excess,
    absorbed: max(0, min(excess, overhead)),
    remaining: max(0, terms.ceiling - cost),
  }
}

fn figures_of(statement: overhead.Statement) -> Figures {
  Figures {
    base: statement.base.units,
    overhead: statement.billing.overhead.units,
    billed: statement.billing.billed.units,
    absorbed: statement.billing.absorbed_overhead.units,
    remaining: statement.billing.remaining.units,
  }
}

test "every settlement matches the model" (world: World) {
  for i, settlement in overhead.finalize(world.books()) {
    before = figures(world, i, is_final: false)
    after = figures(world, i, is_final: true)
    expect figures_of(settlement.provisional) == before
    expect figures_of(settlement.final) == after
    expect settlement.adjustment.units == after.billed - before.billed
  }
}

test "the order of the books changes no line and no bill" (world: World, seed: u64) {
  var shuffled = world.books(), rng = random.new(seed)
  rng.shuffle(edit shuffled.expenses)
  rng.shuffle(edit shuffled.reclassifications)
  rng.shuffle(edit shuffled.provisional_rates)
  rng.shuffle(edit shuffled.final_rates)

  expected = overhead.finalize(world.books())
  for i, settlement in overhead.finalize(shuffled) {
    expect settlement.final.lines == expected[i].final.lines
    expect settlement.final.billing == expected[i].final.billing
    expect settlement.adjustment == expected[i].adjustment
  }
}

test "final rates that confirm the provisional ones adjust nothing" (world: World) {
  books = world.books()
  confirmed = Books { ..books, final_rates: books.provisional_rates, reclassifications: [] }
  expect overhead.finalize(confirmed).all(settlement => settlement.adjustment == 0)
}
