// Compares `finalize`, `to_send` and `held_back` with a slow model, in whole cents, that shares
// none of their code.

import random
import ./helpers { refusal }
import ./overhead {
  Account, Applied, Books, Charge, Cost, Draft, Expense, HeldBack, Line, Mistake, Money, Percent,
  Treatment, Year,
}
import ./worlds { Cents, Entry, Invoicing, Kind, Period, Terms, World, date, last_day }

// An expense, or a part of one.
data Piece { expense: Text, day: Int, cents: Int, kind: Kind }

// An award's pieces, by day, and within a day in the books' order.
fn pieces_of(world: World, award: Int, is_final: Bool) -> List<Piece> {
  var pieces = List<Piece>()
  for i, entry in world.entries {
    if entry.award() != award { continue }
    whole = Piece {
      expense: "E{i}",
      day: world.day_of(entry),
      cents: entry.cents,
      kind: entry.kind,
    }

    moved: List<(Int, Kind)> = if is_final { entry.moved_cents() } else { [] }
    var listed = moved.map(((cents, kind)) => Piece { ..whole, cents, kind })
    rest = entry.cents - moved.sum(move => move.0)
    if moved.is_empty() or rest != 0 { listed.push(Piece { ..whole, cents: rest }) }

    // A refund counts on its expense's day, and only moves if all of the expense does.
    kind = if is_final { entry.moved_as_a_whole() else entry.kind } else { entry.kind }
    for n, (cents, refund) in entry.refunded_cents() {
      piece = Piece { expense: "E{i}R{n}", day: whole.day, cents, kind }
      listed.insert(if refund.is_listed_first { 0 } else { listed.size }, piece)
    }

    pieces.append(listed)
  }

  pieces.sorted_by(piece => piece.day)
}

fn cents_in(pieces: [Piece], kinds: [Kind]) -> Int {
  pieces.filter(piece => kinds.has(piece.kind)).sum(piece => piece.cents)
}

// The whole base of some pieces, worked out from nothing.
fn base_of(pieces: [Piece], first_portion: Int) -> Int {
  cents_in(pieces, [:pay])
    + max(0, min(cents_in(pieces, [:lab, :lab_pay]), first_portion))
    + max(0, min(cents_in(pieces, [:clinic]), first_portion))
}

fn Period.applied(self, source: overhead.Source) -> Applied {
  Applied { source, percent: Percent.units(@units), from: date(@from) }
}

fn rate_on(world: World, terms: Terms, day: Int, is_final: Bool) -> Applied {
  if terms.locked is some(percentage) {
    return Applied { source: :locked, percent: Percent.units(percentage.units()) }
  }

  calendars = world.calendars[Int(terms.activity)]
  if is_final and calendars.final is some(final) and final.period_on(day) is some(period) {
    return period.applied(:final)
  }

  period = calendars.provisional.period_on(day) else panic("a world only spends on open days")
  period.applied(:provisional)
}

// The highest rate from the award's latest expense on. No rate changes between two of a world's
// dates, so it's enough to try each of them and the day after it.
fn highest_units(world: World, award: Int) -> Int {
  terms = world.terms[award]
  if terms.locked is some(percentage) { return percentage.units() }

  calendars = world.calendars[Int(terms.activity)]
  finals: List<Period> = calendars.final?.periods() else []
  latest = pieces_of(world, award, is_final: true).last()?.day else 0
  var borne = List<Int>()
  for day in latest..=last_day {
    for later in [0, 1] {
      on = date(day).plus_days(later) else continue
      period = (finals + calendars.provisional.periods()).first_where(
        period => date(period.from) <= on <= date(period.through else last_day)
      ) else continue
      borne.push(period.units)
    }
  }

  borne.max() else panic("an activity has a provisional period")
}

table treatment_of(kind: Kind) -> Treatment {
  :pay                         => :charged
  :equipment or :lab_equipment => :excluded
  :lab or :lab_pay             => :subcontract("lab")
  :clinic                      => :subcontract("clinic")
}

fn charges_of(world: World, award: Int, is_final: Bool) -> List<Charge> {
  terms = world.terms[award]
  first_portion = terms.first_portion else world.first_portion
  pieces = pieces_of(world, award, is_final)
  List.filled_by(pieces.size, i => Charge {
    cost: Cost {
      expense: pieces[i].expense,
      date: date(pieces[i].day),
      amount: Money.units(pieces[i].cents),
      treatment: treatment_of(pieces[i].kind),
      rate: rate_on(world, terms, pieces[i].day, is_final),
    },
    chargeable: Money.units(
      base_of(pieces[..i + 1], first_portion) - base_of(pieces[..i], first_portion)
    ),
  })
}

fn line_of(rate: Applied, all: [Charge]) -> Line {
  charges = all.filter(charge => charge.cost.rate == rate)
  base = charges.sum(charge => charge.chargeable.units)
  millionths = base * rate.percent.units
  Line {
    from: charges[0].cost.date,
    through: charges[charges.size - 1].cost.date,
    rate,
    direct: Money.units(charges.sum(charge => charge.cost.amount.units)),
    base: Money.units(base),
    overhead: Money.units(millionths.sign() * ((millionths.abs() + 500_000) / 1_000_000)),
  }
}

data Figures {
  charges: List<Charge>,
  lines: List<Line>,
  base: Int,
  direct: Int,
  overhead: Int,
  billed: Int,
  absorbed_overhead: Int,
  absorbed_direct: Int,
  remaining: Int,
}

fn figures(world: World, award: Int, is_final: Bool) -> Figures {
  ceiling = world.terms[award].ceiling
  charges = charges_of(world, award, is_final)
  var rates = List<Applied>()
  for charge in charges { rates.push_unique(charge.cost.rate) }
  lines = rates.map(rate => line_of(rate, charges))
  direct = world.entries.filter(entry => entry.award() == award).sum(entry => entry.net_cents())
  overhead = lines.sum(line => line.overhead.units)
  excess = max(0, direct + overhead - ceiling)
  Figures {
    charges,
    lines,
    base: lines.sum(line => line.base.units),
    direct,
    overhead,
    billed: direct + overhead - excess,
    absorbed_overhead: max(0, min(excess, overhead)),
    absorbed_direct: max(0, direct + min(overhead, 0) - ceiling),
    remaining: max(0, ceiling - direct - overhead),
  }
}

fn figures_of(statement: overhead.Statement) -> Figures {
  Figures {
    charges: statement.charges,
    lines: statement.lines,
    base: statement.base.units,
    direct: statement.billing.direct.units,
    overhead: statement.billing.overhead.units,
    billed: statement.billing.billed.units,
    absorbed_overhead: statement.billing.absorbed_overhead.units,
    absorbed_direct: statement.billing.absorbed_direct.units,
    remaining: statement.billing.remaining.units,
  }
}

// Settles the award from nothing, through this year and through the one before.
fn year_of(world: World, award: Int, year: Int, invoicing: Invoicing) -> Year {
  so_far = world.through(year, invoicing)
  earlier = world.through(year - 1, invoicing)
  after = figures(so_far, award, is_final: true)
  before = figures(earlier, award, is_final: true)
  billable = after.billed - before.billed
  as_booked =
    figures(so_far, award, is_final: false).billed - figures(earlier, award, is_final: false).billed
  invoiced = invoicing.bills
    .filter(bill => bill.award() == award and bill.year() == year)
    .sum(bill => Int(bill.cents))
  Year {
    year,
    direct: Money.units(after.direct - before.direct),
    overhead: Money.units(after.overhead - before.overhead),
    absorbed: Money.units(
      after.absorbed_overhead
        + after.absorbed_direct
        - before.absorbed_overhead
        - before.absorbed_direct
    ),
    billable: Money.units(billable),
    adjustment: Money.units(billable - as_booked),
    invoiced: Money.units(invoiced),
    due: Money.units(billable - invoiced),
    awaits_final_rates: charges_of(world, award, is_final: true).any(
      charge => invoicing.year_of(charge.cost.date) == year
        and charge.cost.rate.source == :provisional
    ),
    has_expenses: after.charges.size > before.charges.size,
  }
}

fn account_of(world: World, award: Int, invoicing: Invoicing) -> Account {
  var years = List<Int>()
  for entry in world.entries {
    if entry.award() == award {
      years.push_unique(invoicing.year_of(date(world.day_of(entry))))
    }
  }

  for bill in invoicing.bills {
    if bill.award() == award { years.push_unique(bill.year()) }
  }

  rows = years.sorted().map(year => year_of(world, award, year, invoicing))
  invoiced = rows.sum(row => row.invoiced)
  Account {
    invoiced,
    due: rows.sum(row => row.due),
    over_ceiling: invoiced.units > world.terms[award].ceiling,
    years: rows,
  }
}

fn is_advance(world: World, award: Int, year: Int, invoicing: Invoicing) -> Bool {
  pieces_of(world, award, is_final: true).all(piece => invoicing.year_of(date(piece.day)) < year)
}

// Starts with every due that isn't flagged or an advance, and takes cents off the latest bill until
// they fit.
fn drafts_of(world: World, award: Int, invoicing: Invoicing) -> List<Draft> {
  found = account_of(world, award, invoicing)
  var lines = found.years
    .filter(row => not row.awaits_final_rates and not is_advance(world, award, row.year, invoicing))
    .map(row => Draft { award: "A{award}", fiscal_year: row.year, amount: row.due })
  while (found.invoiced + lines.sum(line => line.amount)).units > world.terms[award].ceiling {
    latest = lines.find_last_where(line => line.amount > 0) else break
    lines[latest].amount -= 0.01
  }

  lines.filter(line => line.amount != 0)
}

fn held_of(world: World, award: Int, invoicing: Invoicing) -> List<HeldBack> {
  lines = drafts_of(world, award, invoicing)
  account_of(world, award, invoicing).years
    .filter(row => not row.awaits_final_rates)
    .map(row => HeldBack {
      award: "A{award}",
      fiscal_year: row.year,
      amount: row.due - lines.filter(line => line.fiscal_year == row.year).sum(line => line.amount),
      reason: if is_advance(world, award, row.year, invoicing) { :advance } else { :ceiling },
    })
    .filter(rest => rest.amount != 0)
}

fn expect_model(world: World) {
  settlements = overhead.finalize(world.books())
  expect settlements.map(settlement => settlement.award) == ["A0", "A1"]
  for i, settlement in settlements {
    before = figures(world, i, is_final: false)
    after = figures(world, i, is_final: true)
    expect figures_of(settlement.provisional) == before
    expect figures_of(settlement.final) == after
    expect settlement.adjustment.units == after.billed - before.billed
    expect settlement.awaits_final_rates
      == after.charges.any(charge => charge.cost.rate.source == :provisional)

    highest = highest_units(world, i)
    expect settlement.latest_percent.units == highest
    var spending = after.remaining
    while spending * (1_000_000 + highest) > after.remaining * 1_000_000 { spending -= 1 }
    expect settlement.left_for_research.units == spending
    expect settlement.account == world.invoicing.map(invoicing => account_of(world, i, invoicing))
  }

  if world.invoicing is some(invoicing) {
    expect overhead.to_send(settlements)
      == drafts_of(world, 0, invoicing) + drafts_of(world, 1, invoicing)
    expect overhead.held_back(settlements)
      == held_of(world, 0, invoicing) + held_of(world, 1, invoicing)
  }
}

test "every settlement matches the model" (world: World) { expect_model(world) }

// Generated worlds seldom spend on many days, so this has one award spend on all of them.
test "an award that spends every day matches the model" (world: World, entries: [Entry; 12]) {
  var unlocked = world
  unlocked.terms[0].locked = none
  expect_model(worlds.busy(unlocked, entries, world.invoicing))
}

test "an award that's invoiced close to its ceiling matches the model" (
  world: World,
  entries: [Entry; 12],
  invoicing: Invoicing,
  room: Cents,
) {
  expect_model(worlds.prepaid(world, entries, invoicing, room))
}

test "an expense is refused on just the days that have no provisional rate" (world: World) {
  for day in 0..=last_day {
    var books = world.books()
    books.expenses.push(Expense {
      id: "extra",
      award: "A0",
      date: date(day),
      amount: 1,
      category: "pay",
    })

    if world.open_days(0).has(day) {
      expect overhead.finalize(books) succeeds
    } else {
      expect overhead.finalize(books) fails Mistake.no_rate("extra", date(day))
    }
  }
}

test "the order of the books changes no line and no bill" (world: World, seed: u64) {
  var shuffled = world.books(), rng = random.new(seed)
  rng.shuffle(edit shuffled.expenses)
  rng.shuffle(edit shuffled.reclassifications)
  rng.shuffle(edit shuffled.provisional_rates)
  rng.shuffle(edit shuffled.final_rates)
  if edit shuffled.invoices is some(invoices) { rng.shuffle(edit invoices) }

  expected = overhead.finalize(world.books())
  for i, settlement in overhead.finalize(shuffled) {
    expect settlement.final.lines == expected[i].final.lines
    expect settlement.final.billing == expected[i].final.billing
    expect settlement.adjustment == expected[i].adjustment
    expect settlement.account == expected[i].account
  }
}

// The award spends on its first and last days, so that the purchase falls between two expenses.
test "an excluded expense changes no overhead, on any day" (world: World, ends: [Entry; 2]) {
  var spread = world
  spread.terms[0].locked = none
  days = spread.open_days(0)
  spread.entries.push(Entry { ..ends[0], is_first_award: true, day: 0 })
  spread.entries.push(Entry { ..ends[1], is_first_award: true, day: days.size - 1 })

  expected = overhead.finalize(spread.books())[0]
  for day in days {
    var books = spread.books()
    books.expenses.push(Expense {
      id: "extra",
      award: "A0",
      date: date(day),
      amount: 1,
      category: "equipment",
      subcontract: if day % 2 == 0 { "lab" } else { none },
    })

    settlement = overhead.finalize(books)[0]
    expect settlement.provisional.billing.overhead == expected.provisional.billing.overhead
    expect settlement.final.billing.overhead == expected.final.billing.overhead
  }
}

// This doesn't use the model.
test "an expense and its refunds settle as one expense of their sum" (world: World) {
  books = world.books()
  netted = books.expenses.filter(expense => expense.reverses is none).map(expense => Expense {
    ..expense,
    amount: expense.amount
      + books.expenses.filter(refund => refund.reverses == expense.id).sum(refund => refund.amount),
  })

  expected = overhead.finalize(Books { ..books, expenses: netted })
  for i, settlement in overhead.finalize(books) {
    expect without_charges(settlement) == without_charges(expected[i])
  }
}

fn without_charges(take settlement: overhead.Settlement) -> overhead.Settlement {
  settlement.provisional.charges.clear()
  settlement.final.charges.clear()
  settlement
}

test "final rates that confirm the provisional ones adjust nothing" (world: World) {
  books = world.books()
  confirmed = Books { ..books, final_rates: books.provisional_rates, reclassifications: [] }
  expect overhead.finalize(confirmed).all(settlement => settlement.adjustment == 0)
}

test "saying that a cost leaves its subcontract changes nothing where it isn't needed" (
  world: World,
) {
  var books = world.books()
  for edit change in books.reclassifications {
    change.leaves_subcontract = change.subcontract is none
  }

  expect overhead.finalize(books) == overhead.finalize(world.books())
}

// The ways to misfile an expense or a reclassification.
table Slip            | category: Str | subcontract: Str? | message: Str {
  unknown_category    | "toys"        | none              | "the rules have no category toys"
  unknown_subcontract | "equipment"   | "lbo"             | "its award has no subcontract lbo"
  unnamed_subcontract | "sub"         | none              | "its category needs a subcontract"
}

test "a refusal names the one entry that's wrong, whichever it is" (world: World, slip: Slip) {
  valid = world.books()
  for i, change in valid.reclassifications {
    var books = copy valid
    books.reclassifications[i] = overhead.Reclassification {
      expense: change.expense,
      amount: change.amount,
      category: slip.category,
      subcontract: slip.subcontract,
    }

    expect refusal(books) == "reclassification of expense {change.expense}: {slip.message}"
  }

  for i, expense in valid.expenses {
    var books = copy valid
    books.expenses[i] = Expense {
      ..expense,
      category: slip.category,
      subcontract: slip.subcontract,
    }

    // An expense and a refund that disagree are both named.
    message = refusal(books)
    if valid.expenses.first_where(refund => refund.reverses == expense.id) is some(refund) {
      expect message.starts_with("refund {refund.id} of expense {expense.id}: it needs the same")
    } else if expense.reverses is some(id) {
      expect message.starts_with("refund {expense.id} of expense {id}: it needs the same")
    } else {
      expect message == "expense {expense.id}: {slip.message}"
    }
  }
}
