import time { Date }
import ./books { Award, Books, Expense, Invoice, Month, Name, Reclassification, Rules }
import ./money { Money, Percent }
import ./overhead
import ./rates { Rate }

pub fn day(text: Str) -> Date { Date.read(text) else panic("a test's date is valid") }

// A rate for the activity "research". If `through` is empty, it has no end.
pub fn research(from: Str, through: Str, percent: Percent) -> Rate {
  Rate {
    activity: "research",
    from: day(from),
    through: if through.is_empty() { none } else { day(through) },
    percent,
  }
}

pub fn spent(
  id: Str,
  date: Str,
  amount: Money,
  category: Str,
  subcontract: Str? = none,
) -> Expense {
  Expense { id, award: "A", date: day(date), amount, category, subcontract }
}

// Award A was billed at 50%, and its final rates are 48% for 2023 and 55% for 2024.
pub fn books_of(expenses: [Expense], reclassifications: [Reclassification] = []) -> Books {
  Books {
    rules: Rules {
      categories: Map.of_pairs([
        ("supplies", :charged),
        ("equipment", :excluded),
        ("subcontracts", :subcontract),
      ]),
      first_portion: 25_000,
    },
    provisional_rates: [research("2023-01-01", "", 50)],
    final_rates: [
      research("2023-01-01", "2023-12-31", 48),
      research("2024-01-01", "2024-12-31", 55),
    ],
    awards: [
      Award {
        id: "A",
        ceiling: 500_000,
        rate: :activity("research"),
        subcontracts: Set<Name>.of(["lab"]),
      },
    ],
    expenses,
    reclassifications,
  }
}

pub fn invoiced(expenses: [Expense], bills: [(Int, Money)] = [], starts: Month = 1) -> Books {
  var input = books_of(expenses)
  input.rules.fiscal_year_starts = starts
  input.invoices = List.filled_by(bills.size, i => Invoice {
    id: "I{i}",
    award: "A",
    fiscal_year: bills[i].0,
    amount: bills[i].1,
  })

  input
}

pub fn each_march(years: [Int], amount: Money) -> List<Expense> {
  years.map(year => spent("E{year}", "{year}-03-01", amount, "supplies"))
}

pub fn base_and_adjustment(input: Books) -> List<Money> {
  settlement = overhead.finalize(input)[0]
  [settlement.final.base, settlement.adjustment]
}
