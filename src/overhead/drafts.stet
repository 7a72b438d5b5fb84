// Lists the invoices that settle an account's dues, for the years whose rates are final.

import json { Json }
import ./account { Account, Year }
import ./money { Limit, Money }

// An invoice to send, which only lacks an id. A credit is negative.
pub data Draft { award: Text, fiscal_year: Int, amount: Money }

pub Draft is Json

pub spec fn total_of(lines: [Draft]) -> Int { lines.sum(line => line.amount.units) }

pub spec fn sent_for(year: Int, lines: [Draft]) -> Int {
  lines.sum(line => if line.fiscal_year == year { line.amount.units } else { 0 })
}

// Whether a line is for a year that isn't flagged, goes the same way as its due and is no larger.
pub spec fn is_due(line: Draft, rows: [Year]) -> Bool {
  any row in rows {
    row.year == line.fiscal_year
      and not row.awaits_final_rates
      and (0 < line.amount <= row.due or row.due <= line.amount < 0)
  }
}

// Whether a year is later than every one in which an expense counts.
pub spec fn is_advance(year: Int, rows: [Year]) -> Bool {
  every row in rows {
    if row.has_expenses { row.year < year }
  }
}

pub spec fn is_by_year(lines: [Draft]) -> Bool {
  every j in 0..lines.size {
    every i in 0..j { lines[i].fiscal_year < lines[j].fiscal_year }
  }
}

pub spec fn has_bill_after(year: Int, lines: [Draft]) -> Bool {
  any line in lines { line.fiscal_year > year and line.amount > 0 }
}

pub spec fn are_drafts_of(lines: [Draft], found: Account, ceiling: Limit) -> Bool {
  invoiced = found.invoiced.units + total_of(lines)
  is_by_year(lines)
    and (every line in lines { is_due(line, found.years) })
    and (every line in lines { not is_advance(line.fiscal_year, found.years) })
    // No bill takes the award past its ceiling.
    and (every line in lines { line.amount < 0 or invoiced <= ceiling.units })
    // Nothing is held back, except advances, and the latest bills once the ceiling is reached.
    and every row in found.years {
      row.awaits_final_rates
        or is_advance(row.year, found.years)
        or sent_for(row.year, lines) == row.due.units
        or (row.due > 0 and invoiced >= ceiling.units and not has_bill_after(row.year, lines))
    }
}

pub spec fn is_in_order(rows: [Year]) -> Bool {
  every j in 0..rows.size {
    every i in 0..j { rows[i].year < rows[j].year }
  }
}

spec fn credits_in(rows: [Year]) -> Int { rows.sum(row => min(row.due.units, 0)) }

// A year's bill may only fit under the ceiling because of a credit that can't be sent yet, for a
// flagged year or an advance. So bills are cut to the room that there is now, and the earliest
// years use it first.
internal fn for_account(award: Str, found: Account, ceiling: Limit) -> List<Draft> {
  claim every line in result { line.award == award }
  claim if is_in_order(found.years) { are_drafts_of(result, found, ceiling) }

  last_spent = found.years.filter(row => row.has_expenses).map(row => row.year).max() else return []
  ready = found.years.filter(row => not row.awaits_final_rates and row.year <= last_spent)
  var room = i128(ceiling.units) - found.invoiced.units
  for at, row in ready {
    invariant room == ceiling.units - found.invoiced.units - credits_in(ready[..at])

    room -= min(row.due.units, 0)
  }

  var drafts = List<Draft>()
  spec is_sorted = is_in_order(found.years)
  prove if is_sorted { is_in_order(ready) }
  for at, row in ready {
    invariant room
      == ceiling.units - found.invoiced.units - total_of(drafts) - credits_in(ready[at..])
    invariant every line in drafts { line.award == award and is_due(line, ready[..at]) }
    invariant every line in drafts { line.amount < 0 or room >= 0 }
    invariant if is_sorted { is_by_year(drafts) }
    invariant if is_sorted {
      every done in ready[..at] {
        sent_for(done.year, drafts) == done.due.units
          or (done.due > 0 and room <= 0 and not has_bill_after(done.year, drafts))
      }
    }

    cents = Int(min(i128(row.due.units), max(room, 0)))
    if cents > 0 { room -= cents }
    if cents != 0 {
      drafts.push(Draft { award, fiscal_year: row.year, amount: Money.units(cents) })
    }
  }

  drafts
}
