// Settles one award by calling the library directly.

import time { Date }
import ../src/overhead/overhead { Award, Books, Expense, Rate, Rules }

fn main() {
  july = Date { year: 2023, month: 7, day: 1 }
  books = Books {
    rules: Rules { categories: Map.of_pairs([("salaries", :charged)]), first_portion: 25_000 },
    provisional_rates: [Rate { activity: "on-campus", from: july, percent: 52 }],
    final_rates: [Rate { activity: "on-campus", from: july, percent: 55.5 }],
    awards: [Award { id: "GLACIER", ceiling: 153_000, rate: :activity("on-campus") }],
    expenses: [
      Expense { id: "E1", award: "GLACIER", date: july, amount: 100_000, category: "salaries" },
    ],
  }

  for settlement in overhead.finalize(books) {
    absorbed = settlement.final.billing.absorbed_overhead
    Console.print("{settlement.award}: bill {settlement.adjustment} more, and absorb {absorbed}")
  }
}
