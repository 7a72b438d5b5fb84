// What `for_account` has made of the years that it has been through.

part of drafts

spec fn is_reached(year: Int, last_spent: Int?) -> Bool {
  last_spent is some(last) and year <= last
}

// This doesn't call `standing_of`, so that it would catch a slip there.
spec fn is_ready(row: Year, last_spent: Int?) -> Bool {
  not row.awaits_final_rates and is_reached(row.year, last_spent)
}

// The credits that are sent, in cents. They're negative.
spec fn credits_in(rows: [Year], last_spent: Int?) -> Int {
  rows.sum(row => if is_ready(row, last_spent) { min(row.due.units, 0) } else { 0 })
}

spec fn are_lines_so_far(lines: [Draft], done: [Year], last_spent: Int?) -> Bool {
  every line in lines {
    is_due(line, done) and is_reached(line.fiscal_year, last_spent)
  }
}

spec fn are_held_so_far(
  held: [HeldBack],
  award: Str,
  reason: Reason,
  done: [Year],
  last_spent: Int?,
) -> Bool {
  every rest in held {
    rest.award == award
      and rest.reason == reason
      and rest.amount != 0
      and is_final_year(rest.fiscal_year, done)
      and is_reached(rest.fiscal_year, last_spent) == (reason == :ceiling)
  }
}

// Whether each ready year is sent its whole due, until a bill uses up the room.
spec fn are_sent_while_room(lines: [Draft], room: Int, done: [Year], last_spent: Int?) -> Bool {
  every row in done {
    not is_ready(row, last_spent)
      or sent_for(row.year, lines) == row.due.units
      or (row.due > 0 and room <= 0 and not has_bill_after(row.year, lines))
  }
}

spec fn are_dues_divided(
  lines: [Draft],
  cuts: [HeldBack],
  advances: [HeldBack],
  done: [Year],
) -> Bool {
  every row in done {
    row.awaits_final_rates
      or sent_for(row.year, lines) + held_for(row.year, cuts) + held_for(row.year, advances)
        == row.due.units
  }
}
