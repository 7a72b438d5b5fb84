// Describes valid books in a form that tests can generate. A world has few days and small amounts,
// so that dates tie, refunds cross a first portion and ceilings are reached.

import time { Date }
import ./helpers
import ./overhead {
  Award, Books, Expense, Invoice, Money, Month, Name, Percent, Rate, Reclassification, Rules,
}

// The only dates in a world. Several are neighbors across the end of a month or a year.
const dates: List<Text> = [
  "1969-12-31", "1999-12-31", "2000-01-01", "2023-06-30", "2023-07-01", "2024-02-29", "2024-03-01",
  "2026-12-31", "2027-01-01", "2028-07-15", "2100-03-01", "9999-12-31",
]

pub const last_day = 11

pub type Day = Int where 0 <= it <= last_day
pub type Cents = Int where -60 <= it <= 120
type Cap = Int where 0 <= it <= 600
type Share = Int where 0 <= it <= 100
type Gap = Int where 0 <= it <= 3
type Length = Int where 1 <= it <= 5
type Points = Int where 0 <= it <= 120
type TenThousandths = Int where 0 <= it <= 9999

pub fn date(day: Int) -> Date { helpers.day(dates[day]) }

// Many percentages are whole, since those often land on half a cent.
pub data Percentage { points: Points, fraction: TenThousandths? }

pub fn Percentage.units(self) -> Int { @points * 10_000 + (@fraction else 0) }

pub type Activity = campus | field

pub table Kind  | category: Str | subcontract: Str? {
  pay           | "pay"         | none
  lab           | "sub"         | "lab"
  equipment     | "equipment"   | none
  lab_pay       | "pay"         | "lab"
  lab_equipment | "equipment"   | "lab"
  clinic        | "sub"         | "clinic"
}

// A period starts `gap` days after the one before it is over.
pub data Step { gap: Gap, length: Length, percentage: Percentage }
pub data Calendar { first: Step, later: List<Step>, has_no_end: Bool }
pub data Period { from: Int, through: Int?, units: Int }

pub fn Calendar.periods(self) -> List<Period> {
  var periods = List<Period>(), next = 0
  for step in [@first] + @later {
    from = next + step.gap
    if from > last_day { break }
    next = min(from + step.length, last_day + 1)
    periods.push(Period { from, through: next - 1, units: step.percentage.units() })
  }

  if @has_no_end { periods[periods.size - 1].through = none }
  periods
}

pub fn Calendar.period_on(self, day: Int) -> Period? {
  @periods().first_where(period => period.from <= day <= (period.through else last_day))
}

pub data Calendars { provisional: Calendar, final: Calendar? }

pub data Terms { ceiling: Cap, activity: Activity, locked: Percentage?, first_portion: Share? }

// It gives back a share of what earlier refunds left, `delay` days after its expense. That day
// needn't have a rate.
pub data Refund { share: Share, delay: Day, is_listed_first: Bool }

// Each of `moves` takes a share of what the refunds and the moves before it left, and gives it a
// new kind. Or `whole_move` takes the entry and its refunds together, with no amount.
pub data Entry {
  is_first_award: Bool,
  day: Day,
  cents: Cents,
  kind: Kind,
  refunds: List<Refund>,
  moves: List<(Share, Kind)>,
  whole_move: Kind?,
}

pub fn Entry.award(self) -> Int {
  if @is_first_award { 0 } else { 1 }
}

// The refunds that name it, with their amounts, which are negative.
pub fn Entry.refunded_cents(self) -> List<(Int, Refund)> {
  var refunded = List<(Int, Refund)>(), rest = Int(@cents)
  for refund in @refunds.first_items(3) {
    if rest <= 0 { break }
    cents = max(1, rest * refund.share / 100)
    refunded.push((-cents, refund))
    rest -= cents
  }

  refunded
}

pub fn Entry.net_cents(self) -> Int { @cents + @refunded_cents().sum(refunded => refunded.0) }

pub fn Entry.moved_as_a_whole(self) -> Kind? {
  if @refunded_cents().is_empty() { none } else { @whole_move }
}

pub fn Entry.moved_cents(self) -> List<(Int, Kind)> {
  if @moved_as_a_whole() is some(kind) { return [(@cents, kind)] }

  var moved = List<(Int, Kind)>(), rest = @net_cents()
  for (share, kind) in @moves.first_items(3) {
    moved.push((rest * share / 100, kind))
    rest -= rest * share / 100
  }

  moved
}

// An invoice for the calendar year of `day`, or for the one after it.
pub data Bill { is_first_award: Bool, day: Day, is_for_next_year: Bool, cents: Cents }

pub fn Bill.award(self) -> Int {
  if @is_first_award { 0 } else { 1 }
}

pub fn Bill.year(self) -> Int {
  Int(date(@day).year) + if @is_for_next_year { 1 } else { 0 }
}

pub data Invoicing { first_month: Month, bills: List<Bill> }

// This counts the months up to the fiscal year's last, and takes that one's calendar year.
pub fn Invoicing.year_of(self, day: Date) -> Int {
  var months = Int(day.year) * 12 + day.month - 1
  while (months + 1) % 12 + 1 != @first_month { months += 1 }
  months / 12
}

pub data World {
  calendars: [Calendars; 2],  // One for each activity.
  first_portion: Share,
  terms: [Terms; 2],  // One for each award.
  entries: List<Entry>,
  invoicing: Invoicing?,
}

// The days on which an award may spend. Unless its rate is locked, those need a provisional rate.
pub fn World.open_days(self, award: Int) -> List<Int> {
  terms = @terms[award]
  calendar = @calendars[Int(terms.activity)].provisional
  List
    .filled_by(last_day + 1, day => day)
    .filter(day => terms.locked is not none or calendar.period_on(day) is not none)
}

pub fn World.day_of(self, entry: Entry) -> Int {
  days = @open_days(entry.award())
  days[entry.day % days.size]
}

// The same world, without the entries that count after a fiscal year.
pub fn World.through(self, year: Int, invoicing: Invoicing) -> World {
  World {
    ..self,
    entries: @entries.filter(entry => invoicing.year_of(date(@day_of(entry))) <= year),
  }
}

// The first award spends on every day, since generated worlds seldom have many years.
pub fn busy(take world: World, entries: [Entry; 12], invoicing: Invoicing?) -> World {
  for day, entry in entries {
    world.entries.push(Entry { ..entry, is_first_award: true, day })
  }

  World { ..world, invoicing }
}

// The first award has early years that are final, and a last one that isn't. That one is invoiced
// until no more than `room` is left under the ceiling, so the early years' bills often don't fit.
pub fn prepaid(
  take world: World,
  entries: [Entry; 12],
  take invoicing: Invoicing,
  room: Cents,
) -> World {
  world.terms[0] = Terms { ..world.terms[0], ceiling: 600, activity: :campus, locked: none }
  first = world.calendars[0].provisional.first
  world.calendars[0] = Calendars {
    provisional: Calendar { first: Step { ..first, gap: 0 }, later: [], has_no_end: true },
    final: Calendar { first: Step { ..first, length: 5 }, later: [], has_no_end: false },
  }

  var rest =
    600 - room - invoicing.bills.filter(bill => bill.is_first_award).sum(bill => Int(bill.cents))
  while rest > 0 {
    cents = min(rest, 120)
    is_for_next_year = invoicing.first_month != 1
    invoicing.bills.push(Bill { is_first_award: true, day: last_day, is_for_next_year, cents })
    rest -= cents
  }

  busy(world, entries, invoicing)
}

// They're listed with the latest first, since the books needn't be in order.
fn Calendar.rates(self, activity: Activity) -> List<Rate> {
  @periods().reversed().map(period => Rate {
    activity: activity.name,
    from: date(period.from),
    through: period.through.map(day => date(day)),
    percent: Percent.units(period.units),
  })
}

fn Terms.award(self, id: Name) -> Award {
  var award = Award {
    id,
    ceiling: Money.units(@ceiling),
    rate: :activity(@activity.name),
    subcontracts: Set<Name>.of(["lab", "clinic"]),
  }

  if @locked is some(percentage) { award.rate = :locked(Percent.units(percentage.units())) }
  if @first_portion is some(cents) { award.first_portion = Money.units(cents) }
  award
}

pub fn World.books(self) -> Books {
  var books = Books {
    rules: Rules {
      categories: Map.of_pairs([
        ("pay", :charged),
        ("equipment", :excluded),
        ("sub", :subcontract),
      ]),
      first_portion: Money.units(@first_portion),
    },
    awards: [@terms[0].award("A0"), @terms[1].award("A1")],
    expenses: [],
  }

  if @invoicing is some(invoicing) {
    bills = invoicing.bills
    books.rules.fiscal_year_starts = invoicing.first_month
    books.invoices = List.filled_by(bills.size, i => Invoice {
      id: "E{i}",
      award: "A{bills[i].award()}",
      amount: Money.units(bills[i].cents),
      fiscal_year: bills[i].year(),
    })
  }

  for activity in Activity.all {
    calendars = @calendars[Int(activity)]
    books.provisional_rates.append(calendars.provisional.rates(activity))
    if calendars.final is some(final) { books.final_rates.append(final.rates(activity)) }
  }

  for i, entry in @entries {
    expense = Expense {
      id: "E{i}",
      award: "A{entry.award()}",
      date: date(@day_of(entry)),
      amount: Money.units(entry.cents),
      category: entry.kind.category,
      subcontract: entry.kind.subcontract,
    }

    var listed: List<Expense> = [expense]
    for n, (cents, refund) in entry.refunded_cents() {
      listed.insert(if refund.is_listed_first { 0 } else { listed.size }, Expense {
        ..expense,
        id: "E{i}R{n}",
        date: date(min(@day_of(entry) + refund.delay, last_day)),
        amount: Money.units(cents),
        reverses: expense.id,
      })
    }

    books.expenses.append(listed)

    for (cents, kind) in entry.moved_cents() {
      books.reclassifications.push(Reclassification {
        expense: "E{i}",
        amount: if cents == entry.cents { none } else { Money.units(cents) },
        category: kind.category,
        subcontract: kind.subcontract,
        leaves_subcontract: entry.kind.subcontract is not none and kind == :pay,
      })
    }
  }

  books
}
