import time { Date }
import ./books { Award, Books, Expense, Invoice, Month, Name, Reclassification, Rules }
import ./money { Money, Percent }
import ./overhead
import ./rates { Rate }

pub fn day(text: Str) -> Date { Date.read(text) else panic("a test's date is valid") }

// A rate for the activity "research". If `through` is empty, it has no end.
pub fn research(from: Str, through: Str, percent: Percent) -> Rate {
  Rate {
    activity: "research",
    from: day(from),
    through: if through.is_empty() { none } else { day(through) },
    percent,
  }
}

pub fn spent(
  id: Str,
  date: Str,
  amount: Money,
  category: Str,
  subcontract: Str? = none,
) -> Expense {
  Expense { id, award: "A", date: day(date), amount, category, subcontract }
}

// Award A was billed at 50%, and its final rates are 48% for 2023 and 55% for 2024.
pub fn books_of(expenses: [Expense], reclassifications: [Reclassification] = []) -> Books {
  Books {
    rules: Rules {
      categories: Map.of_pairs([
        ("supplies", :charged),
        ("equipment", :excluded),
        ("subcontracts", :subcontract),
      ]),
      first_portion: 25_000,
    },
    provisional_rates: [research("2023-01-01", "", 50)],
    final_rates: [
      research("2023-01-01", "2023-12-31", 48),
      research("2024-01-01", "2024-12-31", 55),
    ],
    awards: [
      Award {
        id: "A",
        ceiling: 500_000,
        rate: :activity("research"),
        subcontracts: Set<Name>.of(["lab"]),
      },
    ],
    expenses,
    reclassifications,
  }
}

pub fn invoiced(expenses: [Expense], bills: [(Int, Money)] = [], starts: Month = 1) -> Books {
  var input = books_of(expenses)
  input.rules.fiscal_year_starts = starts
  input.invoices = List.filled_by(bills.size, i => Invoice {
    id: "I{i}",
    award: "A",
    fiscal_year: bills[i].0,
    amount: bills[i].1,
  })

  input
}

pub fn each_march(years: [Int], amount: Money) -> List<Expense> {
  years.map(year => spent("E{year}", "{year}-03-01", amount, "supplies"))
}

// A has no expenses. B is locked, and was invoiced both before and after its only spending.
pub fn with_advances() -> Books {
  var input = invoiced([Expense { ..spent("E", "2025-03-01", 20_000, "supplies"), award: "B" }])
  input.awards.push(Award { id: "B", ceiling: 50_000, rate: :locked(10) })
  input.invoices = [
    Invoice { id: "I0", award: "A", fiscal_year: 2023, amount: 10_000 },
    Invoice { id: "I1", award: "B", fiscal_year: 2022, amount: 700 },
    Invoice { id: "I2", award: "B", fiscal_year: 2026, amount: 5000 },
  ]

  input
}

// The only expense was invoiced for 2024, and was given back in 2025.
pub fn all_refunded() -> Books {
  refund = Expense { ..spent("R", "2025-03-01", -10_000, "supplies"), reverses: "E2024" }
  invoiced(each_march([2024], 10_000) + [refund], [(2024, 15_500)])
}

pub fn base_and_adjustment(input: Books) -> List<Money> {
  settlement = overhead.finalize(input)[0]
  [settlement.final.base, settlement.adjustment]
}
