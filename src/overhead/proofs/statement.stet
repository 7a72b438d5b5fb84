part of statement

// Whether `after` is `before` with the charge added to it.
spec fn adds(before: Line, charge: Charge, after: Line) -> Bool {
  after.from == before.from
    and after.through == charge.cost.date
    and after.rate == before.rate
    and after.direct == before.direct + charge.cost.amount
    and after.base == before.base + charge.chargeable
}

spec fn empty_line(charge: Charge) -> Line {
  Line { from: charge.cost.date, through: charge.cost.date, rate: charge.cost.rate }
}

proof fn other_line_stays(line: Line, done: [Charge], charge: Charge) {
  require sums_up(line, done), not is_in(charge, line)
  claim sums_up(line, done + [charge])
}

proof fn new_line_starts(line: Line, done: [Charge], charge: Charge) {
  require adds(empty_line(charge), charge, line)
  require every earlier in done { not is_in(earlier, line) }
  claim sums_up(line, done + [charge])
}

proof fn line_grows(before: Line, after: Line, done: [Charge], charge: Charge) {
  require sums_up(before, done), adds(before, charge, after), is_in(charge, before)
  require every earlier in done { earlier.cost.date <= charge.cost.date }
  claim sums_up(after, done + [charge])
}

// Where a charge's line is, or where it goes if there's none yet.
spec fn slot_for(charge: Charge, lines: [Line]) -> Int {
  lines.find_where(line => is_in(charge, line)) else lines.size
}

proof fn one_more_charge(before: [Line], after: [Line], done: [Charge], charge: Charge) {
  spec slot = slot_for(charge, before)
  spec grows = slot < before.size

  require are_lines_of(before, done)
  require every earlier in done { earlier.cost.date <= charge.cost.date }
  require after.size == before.size + if grows { 0 } else { 1 }
  require every i in 0..before.size { i == slot or after[i] == before[i] }
  require adds(if grows { before[slot] } else { empty_line(charge) }, charge, after[slot])

  claim are_lines_of(after, done + [charge])

  prove every i in 0..before.size {
    if i != slot { sums_up(after[i], done + [charge]) }
  } by {
    if i != slot { other_line_stays(before[i], done, charge) }
  }

  if grows {
    line_grows(before[slot], after[slot], done, charge)
  } else {
    new_line_starts(after[slot], done, charge)
  }
}

// Whether the lines' figures are within what the charges come to without their signs.
spec fn are_no_larger(lines: [Line], charges: [Charge]) -> Bool {
  (every line in lines {
    max(magnitude(line.direct), magnitude(line.base)) <= gross_of(charges)
  }) and lines.sum(line => magnitude(line.base)) <= gross_of(charges)
}

proof fn overhead_is_bounded(lines: [Line], priced: [Line]) {
  require priced.size == lines.size
  require every i, line in lines {
    magnitude(priced[i].overhead) <= overhead_multiple * magnitude(line.base)
  }

  claim priced.sum(line => magnitude(line.overhead))
    <= overhead_multiple * lines.sum(line => magnitude(line.base))

  if lines.size > 0 {
    overhead_is_bounded(lines[..lines.size - 1], priced[..lines.size - 1])
  }
}
