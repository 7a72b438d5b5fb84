// Lays settlements out as tables for people to read.

import unicode { Align }
import ./overhead/overhead { Money, Settlement }

pub data TotalTooLarge {}

TotalTooLarge is Shown {
  fn text(self) -> Text { "the awards' amounts are too large to add up" }
}

// One row for each award, and a row of totals.
pub fn summary(settlements: [Settlement]) -> Text {
  var rows: List<List<Text>> = [
    [
      "Award", "Final base", "Adjustment", "Remaining", "For research", "Absorbed overhead",
      "Absorbed expenses",
    ],
  ]

  var totals: [Money; 6] = [0; 6]
  for settlement in settlements {
    billing = settlement.final.billing
    amounts: [Money; 6] = [
      settlement.final.base,
      settlement.adjustment,
      billing.remaining,
      settlement.left_for_research,
      billing.absorbed_overhead,
      billing.absorbed_direct,
    ]

    rows.push(
      row(settlement.award + if settlement.awaits_final_rates { " *" } else { "" }, amounts)
    )
    for i, amount in amounts {
      totals[i] = totals[i].checked_add(amount) else fail TotalTooLarge {}
    }
  }

  rows.push(row("Total", totals))
  var text = format_table(rows, text_columns: 1)
  if settlements.any(settlement => settlement.awaits_final_rates) {
    text.add("\n* Some of its expenses have no final rate yet, and keep the provisional one.\n")
  }

  text
}

fn row(label: Str, amounts: [Money]) -> List<Text> {
  var cells: List<Text> = [label]
  cells.append(amounts.map(money_text))
  cells
}

fn money_text(amount: Money) -> Text { amount.text().with_commas() }

// The first row is the heading. Text is on the left, and is followed by numbers.
fn format_table(rows: [List<Text>], text_columns: Size) -> Text {
  alignments =
    List<Align>.filled_by(rows[0].size, i => if i < text_columns { :left } else { :right })
  unicode.format_table(rows, alignments)
}
