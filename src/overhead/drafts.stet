// Divides the dues of an account's final years into the invoices to send and what's held back.

part proofs/drafts

import json { Json }
import ./account { Account, Year, is_by_year }
import ./money { Limit, Money }

// An invoice to send, which only lacks an id. A credit is negative.
pub data Draft { award: Text, fiscal_year: Int, amount: Money }

pub Draft is Json

// The part of a final year's due that has no invoice to send. A credit is negative.
pub data HeldBack { award: Text, fiscal_year: Int, amount: Money, reason: Reason }

// The year is after its award's last spending, or else its bill doesn't fit under the ceiling.
pub type Reason = advance | ceiling

pub data Listing { lines: List<Draft> = [], held: List<HeldBack> = [] }

pub spec fn total_of(lines: [Draft]) -> Int { lines.sum(line => line.amount.units) }

pub spec fn sent_for(year: Int, lines: [Draft]) -> Int {
  lines.sum(line => if line.fiscal_year == year { line.amount.units } else { 0 })
}

// Whether a line is for a year that isn't flagged, goes the same way as its due and is no larger.
pub spec fn is_due(line: Draft, rows: [Year]) -> Bool {
  any row in rows {
    row.year == line.fiscal_year
      and not row.awaits_final_rates
      and (0 < line.amount <= row.due or row.due <= line.amount < 0)
  }
}

// Whether a year is later than every one in which an expense counts.
pub spec fn is_advance(year: Int, rows: [Year]) -> Bool {
  every row in rows {
    if row.has_expenses { row.year < year }
  }
}

pub spec fn has_bill_after(year: Int, lines: [Draft]) -> Bool {
  any line in lines { line.fiscal_year > year and line.amount > 0 }
}

pub spec fn are_drafts_of(lines: [Draft], found: Account, ceiling: Limit) -> Bool {
  invoiced = found.invoiced.units + total_of(lines)
  is_by_year(lines, line => line.fiscal_year)
    and (every line in lines { is_due(line, found.years) })
    and (every line in lines { not is_advance(line.fiscal_year, found.years) })
    // No bill takes the award past its ceiling.
    and (every line in lines { line.amount < 0 or invoiced <= ceiling.units })
    // Nothing is held back, except advances, and the latest bills once the ceiling is reached.
    and every row in found.years {
      row.awaits_final_rates
        or is_advance(row.year, found.years)
        or sent_for(row.year, lines) == row.due.units
        or (row.due > 0 and invoiced >= ceiling.units and not has_bill_after(row.year, lines))
    }
}

pub spec fn held_for(year: Int, held: [HeldBack]) -> Int {
  held.sum(rest => if rest.fiscal_year == year { rest.amount.units } else { 0 })
}

pub spec fn is_final_year(year: Int, rows: [Year]) -> Bool {
  any row in rows { row.year == year and not row.awaits_final_rates }
}

pub spec fn are_held_of(held: [HeldBack], lines: [Draft], rows: [Year]) -> Bool {
  is_by_year(held, rest => rest.fiscal_year)
    and (every rest in held { rest.amount != 0 and is_final_year(rest.fiscal_year, rows) })
    and (every rest in held {
      (rest.reason == :advance) == is_advance(rest.fiscal_year, rows)
    })
    and every row in rows {
      row.awaits_final_rates
        or sent_for(row.year, lines) + held_for(row.year, held) == row.due.units
    }
}

// A flagged year awaits final rates. An advance year is after its award's last spending.
type Standing = flagged | advance | ready

// `last_spent` is the latest year in which one of the award's expenses counts, if any does.
fn standing_of(row: Year, last_spent: Int?) -> Standing {
  if row.awaits_final_rates { return :flagged }
  if last_spent is some(last) and row.year <= last { :ready } else { :advance }
}

// What's left under the ceiling, in cents, after the invoices and the credits that are sent now. A
// flagged or advance year's credit can't be sent yet, so it makes no room.
fn room_for_bills(found: Account, ceiling: Limit, last_spent: Int?) -> i128 {
  claim result == ceiling.units - found.invoiced.units - credits_in(found.years, last_spent)

  var room = i128(ceiling.units) - found.invoiced.units
  for row in found.years {
    if standing_of(row, last_spent) == :ready { room -= min(row.due.units, 0) }
  }

  room
}

internal fn for_account(award: Str, found: Account, ceiling: Limit) -> Listing {
  spec is_sorted = is_by_year(found.years, row => row.year)

  claim every line in result.lines { line.award == award }
  claim every rest in result.held { rest.award == award }
  claim if is_sorted { are_drafts_of(result.lines, found, ceiling) }
  claim if is_sorted { are_held_of(result.held, result.lines, found.years) }

  rows = found.years
  last_spent = rows.filter(row => row.has_expenses).map(row => row.year).max()
  var room = room_for_bills(found, ceiling, last_spent)
  var lines = List<Draft>(), cuts = List<HeldBack>(), advances = List<HeldBack>()
  for at, row in rows {
    invariant room
      == ceiling.units - found.invoiced.units - total_of(lines) - credits_in(rows[at..], last_spent)
    invariant every line in lines { line.award == award and (line.amount < 0 or room >= 0) }
    invariant are_lines_so_far(lines, rows[..at], last_spent)
    invariant are_held_so_far(cuts, award, :ceiling, rows[..at], last_spent)
    invariant are_held_so_far(advances, award, :advance, rows[..at], last_spent)
    invariant if is_sorted { is_by_year(lines, line => line.fiscal_year) }
    invariant if is_sorted { is_by_year(cuts, rest => rest.fiscal_year) }

    // Advance years are the latest, so the two lists are still in order when they're joined.
    invariant if is_sorted { is_by_year(advances, rest => rest.fiscal_year) }
    invariant if is_sorted { are_sent_while_room(lines, room, rows[..at], last_spent) }
    invariant if is_sorted { are_dues_divided(lines, cuts, advances, rows[..at]) }

    match standing_of(row, last_spent) {
      // Its due can still change, so it's neither sent nor held back.
      :flagged => {}
      :advance => hold(edit advances, award, row.year, row.due, :advance)
      // A credit is sent whole. A bill is cut to the room that the earlier years have left.
      :ready => {
        amount = Money.units(Int(min(i128(row.due.units), max(room, 0))))
        if amount > 0 { room -= amount.units }
        if amount != 0 { lines.push(Draft { award, fiscal_year: row.year, amount }) }
        hold(edit cuts, award, row.year, row.due - amount, :ceiling)
      }
    }
  }

  Listing { lines, held: cuts + advances }
}

fn hold(edit held: List<HeldBack>, award: Str, fiscal_year: Int, amount: Money, reason: Reason) {
  if amount != 0 { held.push(HeldBack { award, fiscal_year, amount, reason }) }
}
