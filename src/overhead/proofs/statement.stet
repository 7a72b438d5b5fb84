part of statement

// Whether `charge` can come next after `done`.
spec fn is_next(charge: Charge, done: [Charge]) -> Bool {
  every earlier in done {
    earlier.cost.date <= charge.cost.date
      and (if earlier.cost.date == charge.cost.date { earlier.cost.rate == charge.cost.rate })
  }
}

// Whether `after` is `before` with the charge added to it.
spec fn adds(before: Line, charge: Charge, after: Line) -> Bool {
  after.from == before.from
    and after.through == charge.cost.date
    and after.rate == before.rate
    and after.direct == before.direct + charge.cost.amount
    and after.base == before.base + charge.chargeable
}

spec fn empty_line(charge: Charge) -> Line {
  Line { from: charge.cost.date, through: charge.cost.date, rate: charge.cost.rate }
}

proof fn earlier_line_stays(line: Line, done: [Charge], charge: Charge) {
  require sums_up(line, done), line.through < charge.cost.date
  claim sums_up(line, done + [charge])
}

proof fn new_line_starts(line: Line, done: [Charge], charge: Charge) {
  require adds(empty_line(charge), charge, line)
  require every earlier in done { earlier.cost.date < charge.cost.date }
  claim sums_up(line, done + [charge])
}

proof fn last_line_grows(before: Line, after: Line, done: [Charge], charge: Charge) {
  require sums_up(before, done), adds(before, charge, after), before.rate == charge.cost.rate
  require before.through <= charge.cost.date
  require every earlier in done { earlier.cost.date <= before.through }
  claim sums_up(after, done + [charge])

  prove every earlier in done { spans(before, earlier) == spans(after, earlier) }
}

proof fn one_more_charge(before: [Line], after: [Line], done: [Charge], charge: Charge) {
  spec last = after.size - 1
  spec grows = before.size > 0 and before[before.size - 1].rate == charge.cost.rate

  require are_runs_of(before, done), is_next(charge, done)
  require after.size == before.size + if grows { 0 } else { 1 }
  require every i in 0..last { after[i] == before[i] }
  require adds(if grows { before[last] } else { empty_line(charge) }, charge, after[last])

  claim are_runs_of(after, done + [charge])

  prove every i in 0..last { before[i].through < after[last].from <= charge.cost.date }
  prove every i in 0..last { sums_up(after[i], done + [charge]) } by {
    earlier_line_stays(before[i], done, charge)
  }

  if grows {
    last_line_grows(before[last], after[last], done, charge)
  } else {
    new_line_starts(after[last], done, charge)
  }

  prove spans(after[last], charge)
  prove every earlier in done {
    any line in after { spans(line, earlier) }
  }
}
