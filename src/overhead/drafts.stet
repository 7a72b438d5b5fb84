// Divides the dues of an account's final years into the invoices to send and what's held back.

import json { Json }
import ./account { Account, Year, is_by_year }
import ./money { Limit, Money }

// An invoice to send, which only lacks an id. A credit is negative.
pub data Draft { award: Text, fiscal_year: Int, amount: Money }

pub Draft is Json

// The part of a final year's due that has no invoice to send. A credit is negative.
pub data HeldBack { award: Text, fiscal_year: Int, amount: Money, reason: Reason }

// The year is after its award's last spending, or else its bill doesn't fit under the ceiling.
pub type Reason = advance | ceiling

pub data Listing { lines: List<Draft> = [], held: List<HeldBack> = [] }

pub spec fn total_of(lines: [Draft]) -> Int { lines.sum(line => line.amount.units) }

pub spec fn sent_for(year: Int, lines: [Draft]) -> Int {
  lines.sum(line => if line.fiscal_year == year { line.amount.units } else { 0 })
}

// Whether a line is for a year that isn't flagged, goes the same way as its due and is no larger.
pub spec fn is_due(line: Draft, rows: [Year]) -> Bool {
  any row in rows {
    row.year == line.fiscal_year
      and not row.awaits_final_rates
      and (0 < line.amount <= row.due or row.due <= line.amount < 0)
  }
}

// Whether a year is later than every one in which an expense counts.
pub spec fn is_advance(year: Int, rows: [Year]) -> Bool {
  every row in rows {
    if row.has_expenses { row.year < year }
  }
}

pub spec fn has_bill_after(year: Int, lines: [Draft]) -> Bool {
  any line in lines { line.fiscal_year > year and line.amount > 0 }
}

pub spec fn are_drafts_of(lines: [Draft], found: Account, ceiling: Limit) -> Bool {
  invoiced = found.invoiced.units + total_of(lines)
  is_by_year(lines, line => line.fiscal_year)
    and (every line in lines { is_due(line, found.years) })
    and (every line in lines { not is_advance(line.fiscal_year, found.years) })
    // No bill takes the award past its ceiling.
    and (every line in lines { line.amount < 0 or invoiced <= ceiling.units })
    // Nothing is held back, except advances, and the latest bills once the ceiling is reached.
    and every row in found.years {
      row.awaits_final_rates
        or is_advance(row.year, found.years)
        or sent_for(row.year, lines) == row.due.units
        or (row.due > 0 and invoiced >= ceiling.units and not has_bill_after(row.year, lines))
    }
}

pub spec fn held_for(year: Int, held: [HeldBack]) -> Int {
  held.sum(rest => if rest.fiscal_year == year { rest.amount.units } else { 0 })
}

// Whether something is held back, for a year that isn't flagged.
pub spec fn is_unsettled(rest: HeldBack, rows: [Year]) -> Bool {
  rest.amount != 0
    and any row in rows { row.year == rest.fiscal_year and not row.awaits_final_rates }
}

pub spec fn are_held_of(held: [HeldBack], lines: [Draft], rows: [Year]) -> Bool {
  is_by_year(held, rest => rest.fiscal_year)
    and (every rest in held { is_unsettled(rest, rows) })
    and (every rest in held {
      (rest.reason == :advance) == is_advance(rest.fiscal_year, rows)
    })
    and every row in rows {
      row.awaits_final_rates
        or sent_for(row.year, lines) + held_for(row.year, held) == row.due.units
    }
}

spec fn credits_in(rows: [Year]) -> Int { rows.sum(row => min(row.due.units, 0)) }

// A year's bill may only fit under the ceiling because of a credit that can't be sent yet, for a
// flagged year or an advance. So bills are cut to the room that there is now, and the earliest
// years use it first.
internal fn for_account(award: Str, found: Account, ceiling: Limit) -> Listing {
  claim every line in result.lines { line.award == award }
  claim every rest in result.held { rest.award == award }
  claim if is_by_year(found.years, row => row.year) { are_drafts_of(result.lines, found, ceiling) }
  claim if is_by_year(found.years, row => row.year) {
    are_held_of(result.held, result.lines, found.years)
  }

  last_spent = found.years.filter(row => row.has_expenses).map(row => row.year).max()
  ready = found.years.filter(row => not row.awaits_final_rates and not is_after(row, last_spent))
  var room = i128(ceiling.units) - found.invoiced.units
  for at, row in ready {
    invariant room == ceiling.units - found.invoiced.units - credits_in(ready[..at])

    room -= min(row.due.units, 0)
  }

  var drafts = List<Draft>(), held = List<HeldBack>()
  spec is_sorted = is_by_year(found.years, row => row.year)
  prove if is_sorted { is_by_year(ready, row => row.year) }
  for at, row in ready {
    invariant room
      == ceiling.units - found.invoiced.units - total_of(drafts) - credits_in(ready[at..])
    invariant every line in drafts { line.award == award and is_due(line, ready[..at]) }
    invariant every line in drafts { line.amount < 0 or room >= 0 }
    invariant every rest in held {
      rest.award == award and rest.reason == :ceiling and is_unsettled(rest, ready[..at])
    }

    invariant if is_sorted {
      is_by_year(drafts, line => line.fiscal_year) and is_by_year(held, rest => rest.fiscal_year)
    }

    invariant if is_sorted {
      every done in ready[..at] {
        sent_for(done.year, drafts) == done.due.units
          or (done.due > 0 and room <= 0 and not has_bill_after(done.year, drafts))
      }
    }

    invariant if is_sorted {
      every done in ready[..at] {
        sent_for(done.year, drafts) + held_for(done.year, held) == done.due.units
      }
    }

    cents = Int(min(i128(row.due.units), max(room, 0)))
    if cents > 0 { room -= cents }
    amount = Money.units(cents)
    if amount != 0 { drafts.push(Draft { award, fiscal_year: row.year, amount }) }
    if amount != row.due {
      held.push(HeldBack {
        award,
        fiscal_year: row.year,
        amount: row.due - amount,
        reason: :ceiling,
      })
    }
  }

  advances = advances_of(award, found.years, last_spent)
  prove every row in found.years {
    if is_after(row, last_spent) {
      sent_for(row.year, drafts) == 0 and held_for(row.year, held) == 0
    }
  } by {
    prove every line in drafts { line.fiscal_year != row.year }
    prove every rest in held { rest.fiscal_year != row.year }
  }

  Listing { lines: drafts, held: held + advances }
}

// An advance year's whole due is held back.
fn advances_of(award: Str, rows: [Year], last_spent: Int?) -> List<HeldBack> {
  claim every rest in result {
    rest.award == award
      and rest.reason == :advance
      and is_unsettled(rest, rows)
      and (if last_spent is some(last) { rest.fiscal_year > last })
  }

  claim if is_by_year(rows, row => row.year) { is_by_year(result, rest => rest.fiscal_year) }
  claim every row in rows {
    if is_by_year(rows, each => each.year) and not row.awaits_final_rates {
      held_for(row.year, result) == if is_after(row, last_spent) { row.due.units } else { 0 }
    }
  }

  rows
    .filter(row => not row.awaits_final_rates and is_after(row, last_spent) and row.due != 0)
    .map(row => HeldBack { award, fiscal_year: row.year, amount: row.due, reason: :advance })
}

fn is_after(row: Year, last_spent: Int?) -> Bool {
  last = last_spent else return true
  row.year > last
}
