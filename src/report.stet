// Lays settlements out as tables for people to read.

import unicode { Align }
import ./overhead/overhead { Draft, HeldBack, Money, Percent, Settlement, Statement, Year }

pub data TotalTooLarge {}

TotalTooLarge is Shown {
  fn text(self) -> Text { "the awards' amounts are too large to add up" }
}

const provisional_note =
  "* Some of its expenses have no final rate yet, and keep the provisional one.\n"

const year_note =
  "* Some of that year's expenses have no final rate yet, and keep the provisional one.\n"

const ceiling_note = "! It has been invoiced beyond its ceiling.\n"

// One row for each award, and a row of totals. Books with invoices get two more columns, even if
// they have no awards.
pub fn summary(settlements: [Settlement], has_invoices: Bool) -> Text {
  var heading: List<Text> = [
    "Award", "Final base", "Adjustment", "Remaining", "For research", "Absorbed overhead",
    "Absorbed expenses",
  ]

  if has_invoices { heading.append(["Invoiced", "Due"]) }

  var rows: List<List<Text>> = [heading], totals = List<Money>.filled(heading.size - 1, 0)
  for settlement in settlements {
    billing = settlement.final.billing
    var amounts: List<Money> = [
      settlement.final.base,
      settlement.adjustment,
      billing.remaining,
      settlement.left_for_research,
      billing.absorbed_overhead,
      billing.absorbed_direct,
    ]

    if settlement.account is some(account) { amounts.append([account.invoiced, account.due]) }

    var label = starred(settlement.award, settlement.awaits_final_rates)
    if is_over_ceiling(settlement) { label.add(" !") }
    rows.push(row(label, amounts))
    add_to(edit totals, amounts)
  }

  rows.push(row("Total", totals))
  var notes = ""
  if settlements.any(settlement => settlement.awaits_final_rates) { notes.add(provisional_note) }
  if settlements.any(is_over_ceiling) { notes.add(ceiling_note) }
  format_table(rows, text_columns: 1) + if notes.is_empty() { "" } else { "\n{notes}" }
}

// One row for each year of each account, then any totals for each year, and a grand total.
pub fn years(settlements: [Settlement], has_yearly_totals: Bool) -> Text {
  var rows: List<List<Text>> = [
    [
      "Award", "Year", "Expenses", "Overhead", "Absorbed", "Billable", "Adjustment", "Invoiced",
      "Due",
    ],
  ]

  var by_year = Map<Int, [Money; 7]>(), has_star = false
  for settlement in settlements {
    account = settlement.account else panic("books with invoices have accounts")
    for year in account.years {
      amounts = amounts_of(year)
      rows.push(
        year_row(settlement.award, starred("{year.year}", year.awaits_final_rates), amounts)
      )
      add_to(edit by_year.get_or_insert(year.year, [0; 7]), amounts)
      if year.awaits_final_rates { has_star = true }
    }
  }

  var totals: [Money; 7] = [0; 7]
  for year in by_year.keys().sorted() {
    if has_yearly_totals { rows.push(year_row("Total", "{year}", by_year[year])) }
    add_to(edit totals, by_year[year])
  }

  rows.push(year_row("Total", "", totals))
  format_table(rows, text_columns: 2) + if has_star { "\n{year_note}" } else { "" }
}

// One row for each invoice to send, and their total.
pub fn to_send(drafts: [Draft]) -> Text {
  var rows: List<List<Text>> = [["Award", "Year", "Amount"]], total: [Money; 1] = [0]
  for draft in drafts {
    rows.push(year_row(draft.award, "{draft.fiscal_year}", [draft.amount]))
    add_to(edit total, [draft.amount])
  }

  rows.push(year_row("Total", "", total))
  format_table(rows, text_columns: 2)
}

// One row for each year whose due isn't wholly listed, with no total.
pub fn held_back(held: [HeldBack]) -> Text {
  var rows: List<List<Text>> = [["Held back", "Year", "Amount", "Reason"]]
  for rest in held {
    rows.push([rest.award, "{rest.fiscal_year}", money_text(rest.amount), rest.reason.name])
  }

  unicode.format_table(rows, [:left, :left, :right, :left])
}

fn amounts_of(year: Year) -> [Money; 7] {
  [
    year.direct,
    year.overhead,
    year.absorbed,
    year.billable,
    year.adjustment,
    year.invoiced,
    year.due,
  ]
}

fn year_row(label: Str, year: Str, amounts: [Money]) -> List<Text> {
  var cells = row(label, amounts)
  cells.insert(1, year)
  cells
}

fn is_over_ceiling(settlement: Settlement) -> Bool {
  settlement.account is some(account) and account.over_ceiling
}

fn starred(label: Str, awaits_final_rates: Bool) -> Text {
  label + if awaits_final_rates { " *" } else { "" }
}

fn add_to(edit totals: [Money], amounts: [Money]) {
  for i, amount in amounts {
    totals[i] = totals[i].checked_add(amount) else fail TotalTooLarge {}
  }
}

// Shows how one award's settlement was reached, so that it can be checked by hand.
pub fn worksheet(settlement: Settlement) -> Text {
  before = settlement.provisional.billing
  after = settlement.final.billing
  comparison: List<List<Text>> = [
    ["Award {settlement.award}", "Provisional", "Final"],
    row("Expenses", [before.direct, after.direct]),
    row("Overhead", [before.overhead, after.overhead]),
    row("Absorbed overhead", [before.absorbed_overhead, after.absorbed_overhead]),
    row("Absorbed expenses", [before.absorbed_direct, after.absorbed_direct]),
    row("Billed", [before.billed, after.billed]),
    row("Ceiling", [before.ceiling, after.ceiling]),
    row("Remaining", [before.remaining, after.remaining]),
    ["Adjustment", "", money_text(settlement.adjustment)],
    [
      "For research, at {percent_text(settlement.latest_percent)}",
      "",
      money_text(settlement.left_for_research),
    ],
  ]

  var sections: List<Text> = [
    format_table(comparison, text_columns: 1),
    lines_table("As booked", settlement.provisional),
    lines_table("As settled", settlement.final),
  ]

  if settlement.account is not none { sections.push(years([settlement], has_yearly_totals: false)) }

  sections.join("\n")
}

fn lines_table(title: Str, statement: Statement) -> Text {
  var rows: List<List<Text>> = [[title, "Rate", "Percent", "Expenses", "Base", "Overhead"]]
  for line in statement.lines {
    rows.push([
      "{line.from} to {line.through}",
      line.rate.source.name,
      percent_text(line.rate.percent),
      money_text(line.direct),
      money_text(line.base),
      money_text(line.overhead),
    ])
  }

  format_table(rows, text_columns: 2)
}

fn row(label: Str, amounts: [Money]) -> List<Text> {
  var cells: List<Text> = [label]
  cells.append(amounts.map(money_text))
  cells
}

fn money_text(amount: Money) -> Text { amount.text().with_commas() }

fn percent_text(percent: Percent) -> Text { "{percent.text().without_trailing_zeros()}%" }

// The first row is the heading. Text is on the left, and is followed by numbers.
fn format_table(rows: [List<Text>], text_columns: Size) -> Text {
  alignments =
    List<Align>.filled_by(rows[0].size, i => if i < text_columns { :left } else { :right })
  unicode.format_table(rows, alignments)
}
