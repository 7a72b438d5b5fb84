// The list to send is made of each award's own lines.

part of overhead

proof fn one_more_award(lines: [Draft], own: [Draft], settlements: [Settlement], at: Int) {
  require 0 <= at < settlements.size

  spec next = settlements[at]
  spec done = settlements[..at]

  require every line in own { line.award == next.award }
  require if are_tidy(settlements) {
    is_list_for(lines, done)
      and next.account is some(found)
      and drafts.are_drafts_of(own, found, next.final.billing.ceiling)
  }

  claim if are_tidy(settlements) { is_list_for(lines + own, settlements[..at + 1]) }

  if are_tidy(settlements) {
    prove every line in lines { line.award != next.award }
    prove lines_of(next.award, lines + own) == own
    prove every settlement in done {
      lines_of(settlement.award, lines + own) == lines_of(settlement.award, lines)
    }

    flat_map_same(
      done,
      settlement => lines_of(settlement.award, lines + own),
      done,
      settlement => lines_of(settlement.award, lines),
    )
    prove settlements[..at + 1] == done + [next]
  }
}

proof fn settled_books_are_tidy(settled: [Settlement], input: Books) {
  require are_valid(input), input.invoices is not none, settled.size == input.awards.size
  require every i, award in input.awards { settles(settled[i], award, input) }
  claim are_tidy(settled)
  claim every settlement in settled { settlement.account is not none }
}
