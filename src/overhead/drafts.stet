// Lists the invoices that settle an account's dues, for the years whose rates are final.

import json { Json }
import ./account { Account }
import ./money { Limit, Money }

// An invoice to send, which only lacks an id. A credit is negative.
pub data Draft { award: Text, fiscal_year: Int, amount: Money }

pub Draft is Json

// A year's bill may only fit under the ceiling because of a flagged year's credit, which can't be
// sent yet. So bills are cut to the room that there is now, and the earliest years use it first.
internal fn for_account(award: Str, found: Account, ceiling: Limit) -> List<Draft> {
  ready = found.years.filter(row => not row.awaits_final_rates)
  var room = i128(ceiling.units) - found.invoiced.units
  for row in ready { room -= min(row.due.units, 0) }

  var drafts = List<Draft>()
  for row in ready {
    cents = Int(min(i128(row.due.units), max(room, 0)))
    if cents > 0 { room -= cents }
    if cents != 0 {
      drafts.push(Draft { award, fiscal_year: row.year, amount: Money.units(cents) })
    }
  }

  drafts
}
