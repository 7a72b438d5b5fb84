// Lays settlements out as tables for people to read.

import unicode { Align }
import ./overhead/overhead { Money, Percent, Settlement, Statement }

pub data TotalTooLarge {}

TotalTooLarge is Shown {
  fn text(self) -> Text { "the awards' amounts are too large to add up" }
}

// One row for each award, and a row of totals.
pub fn summary(settlements: [Settlement]) -> Text {
  var rows: List<List<Text>> = [
    [
      "Award", "Final base", "Adjustment", "Remaining", "For research", "Absorbed overhead",
      "Absorbed expenses",
    ],
  ]

  var totals: [Money; 6] = [0; 6]
  for settlement in settlements {
    billing = settlement.final.billing
    amounts: [Money; 6] = [
      settlement.final.base,
      settlement.adjustment,
      billing.remaining,
      settlement.left_for_research,
      billing.absorbed_overhead,
      billing.absorbed_direct,
    ]

    rows.push(
      row(settlement.award + if settlement.awaits_final_rates { " *" } else { "" }, amounts)
    )
    for i, amount in amounts {
      totals[i] = totals[i].checked_add(amount) else fail TotalTooLarge {}
    }
  }

  rows.push(row("Total", totals))
  var text = format_table(rows, text_columns: 1)
  if settlements.any(settlement => settlement.awaits_final_rates) {
    text.add("\n* Some of its expenses have no final rate yet, and keep the provisional one.\n")
  }

  text
}

// Shows how one award's settlement was reached, so that it can be checked by hand.
pub fn worksheet(settlement: Settlement) -> Text {
  before = settlement.provisional.billing
  after = settlement.final.billing
  comparison: List<List<Text>> = [
    ["Award {settlement.award}", "Provisional", "Final"],
    row("Expenses", [before.direct, after.direct]),
    row("Overhead", [before.overhead, after.overhead]),
    row("Absorbed overhead", [before.absorbed_overhead, after.absorbed_overhead]),
    row("Absorbed expenses", [before.absorbed_direct, after.absorbed_direct]),
    row("Billed", [before.billed, after.billed]),
    row("Ceiling", [before.ceiling, after.ceiling]),
    row("Remaining", [before.remaining, after.remaining]),
    ["Adjustment", "", money_text(settlement.adjustment)],
    [
      "For research, at {percent_text(settlement.latest_percent)}",
      "",
      money_text(settlement.left_for_research),
    ],
  ]

  sections: List<Text> = [
    format_table(comparison, text_columns: 1),
    lines_table("As booked", settlement.provisional),
    lines_table("As settled", settlement.final),
  ]

  sections.join("\n")
}

fn lines_table(title: Str, statement: Statement) -> Text {
  var rows: List<List<Text>> = [[title, "Rate", "Percent", "Expenses", "Base", "Overhead"]]
  for line in statement.lines {
    rows.push([
      "{line.from} to {line.through}",
      line.rate.source.name,
      percent_text(line.rate.percent),
      money_text(line.direct),
      money_text(line.base),
      money_text(line.overhead),
    ])
  }

  format_table(rows, text_columns: 2)
}

fn row(label: Str, amounts: [Money]) -> List<Text> {
  var cells: List<Text> = [label]
  cells.append(amounts.map(money_text))
  cells
}

fn money_text(amount: Money) -> Text { amount.text().with_commas() }

fn percent_text(percent: Percent) -> Text { "{percent.text().without_trailing_zeros()}%" }

// The first row is the heading. Text is on the left, and is followed by numbers.
fn format_table(rows: [List<Text>], text_columns: Size) -> Text {
  alignments =
    List<Align>.filled_by(rows[0].size, i => if i < text_columns { :left } else { :right })
  unicode.format_table(rows, alignments)
}
