import json
import ./books { Award, Books, Invoice }
import ./helpers { books_of, each_march, invoiced, near, partly_final, research, spent }
import ./overhead
import ./worlds { Cents, Entry, Invoicing, World }

fn to_send(input: Books) -> List<Draft> { overhead.to_send(overhead.finalize(input)) }

fn lines(input: Books) -> List<(Int, Money)> {
  to_send(input).map(draft => (draft.fiscal_year, draft.amount))
}

fn held(input: Books) -> List<(Int, Money, Reason)> {
  overhead.held_back(overhead.finalize(input))
    .map(rest => (rest.fiscal_year, rest.amount, rest.reason))
}

fn with_drafts_entered(input: Books) -> Books {
  sent = to_send(input).map(draft => Invoice {
    id: "{draft.award} {draft.fiscal_year}",
    award: draft.award,
    amount: draft.amount,
    fiscal_year: draft.fiscal_year,
  })

  Books { ..input, invoices: (input.invoices else panic("the books have invoices")) + sent }
}

test "the dues of the years with final rates are sent" {
  expect to_send(partly_final()) == [
    Draft { award: "A", fiscal_year: 2023, amount: -2000 },
    Draft { award: "A", fiscal_year: 2024, amount: 5000 },
  ]
}

test "once they're entered, nothing is sent until another year is final" {
  var input = with_drafts_entered(partly_final())
  expect lines(input) == []
  input.final_rates.push(research("2025-01-01", "2025-12-31", 52))
  expect lines(input) == [(2025, 32_000)]
}

test "a flagged year's credit isn't sent" {
  input = invoiced(each_march([2024, 2025], 100_000), [(2024, 155_000), (2025, 160_000)])
  expect lines(input) == []
}

test "a fiscal year waits if any of its expenses has no final rate" {
  dates = ["2024-06-30", "2024-07-01", "2025-01-01"]
  expenses = dates.map(date => spent(date, date, 10_000, "supplies"))
  expect lines(invoiced(expenses, starts: 7)) == [(2024, 15_500)]
}

test "a final year is sent, even after a flagged one" {
  var input = partly_final()
  input.final_rates = [research("2024-01-01", "2024-12-31", 55)]
  expect lines(input) == [(2024, 5000)]
}

test "an advance isn't sent as a credit, even if its year has a final rate" {
  var input = invoiced(each_march([2024], 100_000), [(2024, 155_000), (2026, 80_000)])
  expect lines(input) == []
  input.final_rates.push(research("2026-01-01", "2026-12-31", 52))
  expect lines(input) == []
}

test "an advance year gets no bill either" {
  expect lines(invoiced(each_march([2024], 100_000), [(2024, 155_000), (2026, -500)])) == []
}

test "an advance counts toward the ceiling, and its credit makes no room" {
  var input = helpers.invoiced_ahead()
  if each(false, true) {
    input.final_rates.push(research("2026-01-01", "2026-12-31", 52))
  }

  expect lines(input) == [(2024, 5000)]
  expect held(input) == [(2026, -80_000, :advance)]
  input.awards[0].ceiling = 232_000
  expect lines(input) == [(2024, 2000)]
  expect held(input) == [(2024, 3000, :ceiling), (2026, -80_000, :advance)]
}

test "an advance is credited once the award has spent in a later year, even a flagged one" {
  input = invoiced(each_march([2024, 2027], 100_000), [(2024, 155_000), (2026, 80_000)])
  expect lines(input) == [(2026, -80_000)]
}

test "even an excluded expense of 0.00 ends an advance" {
  var input = invoiced(each_march([2024], 100_000), [(2024, 155_000), (2026, 80_000)])
  input.expenses.push(spent("Q", "2027-03-01", 0, "equipment"))
  expect lines(input) == [(2026, -80_000)] and held(input) == []

  // In the advance's own year, it flags that year.
  input.expenses[1].date = helpers.day("2026-03-01")
  expect lines(input) == [] and held(input) == []
}

test "a year whose expenses were all refunded isn't an advance" {
  expect lines(helpers.all_refunded()) == [(2024, -15_500)]
}

test "every year is an advance for an award with no expenses, and a locked award has them too" {
  expect to_send(helpers.with_advances()) == [
    Draft { award: "B", fiscal_year: 2022, amount: -700 },
    Draft { award: "B", fiscal_year: 2025, amount: 22_000 },
  ]
}

test "a settlement that was saved without has_expenses still reads, and sends no advance" {
  saved = json.encode(overhead.finalize(helpers.with_advances()))
    .replace(`,"has_expenses":true`, "")
    .replace(`,"has_expenses":false`, "")
  expect overhead.to_send(json.decode_strict<List<overhead.Settlement>>(saved)) == []
}

test "an award's advances are held back last, even if a caller has reordered its years" {
  var input = helpers.invoiced_ahead()
  input.awards[0].ceiling = 232_000
  var settlements = overhead.finalize(input)
  if edit settlements[0].account is some(found) { found.years.reverse() }
  expect overhead.held_back(settlements).map(rest => (rest.fiscal_year, rest.reason))
    == [(2024, :ceiling), (2026, :advance)]
}

test "books without invoices have no list" {
  expect to_send(books_of([])) fails overhead.NoAccount { award: "A" }
  expect held(books_of([])) fails overhead.NoAccount { award: "A" }
}

test "a bill is cut to what fits under the ceiling" {
  expect lines(near(305_000)) == [(2024, 5000)]
  expect lines(near(304_999.99)) == [(2024, 4999.99)]
  expect lines(near(300_000.01)) == [(2024, 0.01)]
  expect lines(near(each(300_000, 299_000))) == []
}

test "what's cut from a bill is held back, even once the rest is entered" {
  expect held(near(305_000)) == []
  expect held(near(302_000)) == [(2024, 3000, :ceiling)]
  expect held(with_drafts_entered(near(302_000))) == [(2024, 3000, :ceiling)]
  expect held(near(300_000)) == [(2024, 5000, :ceiling)]
}

test "an advance year with nothing due holds nothing back" {
  expect held(invoiced([], [(2026, 500), (2026, -500)])) == []
}

test "the rest of a bill is sent with the credit that makes room for it" {
  var input = with_drafts_entered(near(302_000))
  expect lines(input) == []
  input.final_rates.push(research("2025-01-01", "2025-12-31", 52))
  expect lines(input) == [(2024, 3000), (2025, -3000)]
}

test "the earliest bills use the room, and any year's credit adds to it" {
  var input = invoiced(each_march([2023, 2024, 2025], 100_000), [
    (2023, 145_000),
    (2024, 150_000),
    (2025, 204_000),
    (2026, 1000),
  ])

  // With no spending after it, 2026 would be an advance.
  input.expenses.append(each_march([2027], 0))
  expect lines(input) == [(2023, 1000), (2026, -1000)]
  input.awards[0].ceiling = 504_000
  expect lines(input) == [(2023, 3000), (2024, 2000), (2026, -1000)]
}

test "an award that stays over its ceiling is sent only its credits" {
  var input = partly_final()
  input.awards[0].ceiling = 400_000
  expect lines(input) == [(2023, -2000)]
}

test "a flagged year's refund makes no room until it's credited" {
  var input = invoiced(each_march([2024], 1000) + each_march([2025], -1000), [(2025, 500)])
  input.awards[0].ceiling = 1550
  expect lines(input) == [(2024, 1050)]
}

test "the room under a ceiling can be more than an amount holds" {
  largest = Money.units(Int.max_value())
  var input = invoiced(each_march([2024], 100), [(2022, largest), (2025, -largest)])
  input.expenses.append(each_march([2025], 0))
  input.awards[0] = Award { id: "A", ceiling: largest, rate: :locked(0) }
  expect lines(input) == [(2022, -largest), (2024, 100), (2025, largest)]
}

test "a cut bill still waits for an advance once every year is final" {
  input = invoiced(each_march([2024], 100_000), [(2026, 500_000)])
  expect lines(input) == []
  expect lines(helpers.with_invoices(input, [(2026, -500_000)])) == [(2024, 155_000)]
}

// This doesn't use the model.
test "what's sent is final, is due and fits under the ceiling, and leaves nothing to send" (
  world: World,
  entries: [Entry; 12],
  invoicing: Invoicing,
  room: Cents,
) {
  busy = worlds.busy(world, entries, invoicing)
  prepaid = worlds.prepaid(world, entries, invoicing, room)
  for input in [busy.books(), prepaid.books()] {
    entered = with_drafts_entered(input)
    expect to_send(entered) == []

    for i, settlement in overhead.finalize(input) {
      found = settlement.account else panic("the world has invoices")
      for draft in overhead.to_send([settlement]) {
        row = found.years.first_where(row => row.year == draft.fiscal_year)
          else panic("a line is for one of its award's years")
        expect not row.awaits_final_rates
        expect 0 < draft.amount <= row.due or row.due <= draft.amount < 0
        if draft.amount > 0 {
          expect overhead.finalize(entered)[i].account?.over_ceiling == false
        }
      }
    }
  }
}
