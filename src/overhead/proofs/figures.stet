// A statement's figures depend only on what was spent on each day under each treatment, and not on
// how that's divided into charges.

part of overhead

// Two lists that have the same total for each key also do for any choice of keys.
proof fn totals_agree<T: Exact, K: Key>(
  a: [T],
  b: [T],
  key: fn(T) -> K,
  value: fn(T) -> Int,
  is_chosen: fn(K) -> Bool,
) {
  require every k: K {
    a.sum(x => if key(x) == k { value(x) } else { 0 })
      == b.sum(x => if key(x) == k { value(x) } else { 0 })
  }

  claim a.sum(x => if is_chosen(key(x)) { value(x) } else { 0 })
    == b.sum(x => if is_chosen(key(x)) { value(x) } else { 0 })
  decreases a.size + b.size

  if a.size + b.size > 0 {
    spec first = key(if a.size > 0 { a[0] } else { b[0] })
    spec rest_a = a.filter(x => key(x) != first)
    spec rest_b = b.filter(x => key(x) != first)
    prove every k: K {
      rest_a.sum(x => if key(x) == k { value(x) } else { 0 })
        == rest_b.sum(x => if key(x) == k { value(x) } else { 0 })
    } by {
      cases k == first
    }

    totals_agree(rest_a, rest_b, key, value, is_chosen)
    without_key(a, first, key, value, is_chosen)
    without_key(b, first, key, value, is_chosen)
  }
}

proof fn without_key<T: Exact, K: Key>(
  items: [T],
  k: K,
  key: fn(T) -> K,
  value: fn(T) -> Int,
  is_chosen: fn(K) -> Bool,
) {
  claim items.sum(x => if is_chosen(key(x)) { value(x) } else { 0 })
    == items.filter(x => key(x) != k).sum(x => if is_chosen(key(x)) { value(x) } else { 0 })
      + if is_chosen(k) {
        items.sum(x => if key(x) == k { value(x) } else { 0 })
      } else {
        0
      }
}

data Slot { date: Date, treatment: Treatment }

spec fn slot_of(charge: Charge) -> Slot {
  Slot { date: charge.cost.date, treatment: charge.cost.treatment }
}

spec fn spent_in(slot: Slot, charges: [Charge]) -> Int {
  charges.sum(charge => if slot_of(charge) == slot { charge.cost.amount.units } else { 0 })
}

spec fn base_in(slot: Slot, charges: [Charge]) -> Int {
  charges.sum(charge => if slot_of(charge) == slot { charge.chargeable.units } else { 0 })
}

spec fn spend_alike(a: [Charge], b: [Charge]) -> Bool {
  every slot: Slot { spent_in(slot, a) == spent_in(slot, b) }
}

// Whether `slot` has the treatment of `end` and an earlier date, or if `is_inclusive` the same one.
spec fn leads_to(slot: Slot, end: Slot, is_inclusive: Bool) -> Bool {
  slot.treatment == end.treatment
    and (slot.date < end.date or (is_inclusive and slot.date == end.date))
}

spec fn spent_by(end: Slot, is_inclusive: Bool, charges: [Charge]) -> Int {
  charges.sum(charge => if leads_to(slot_of(charge), end, is_inclusive) {
    charge.cost.amount.units
  } else {
    0
  })
}

spec fn base_by(end: Slot, is_inclusive: Bool, charges: [Charge]) -> Int {
  charges.sum(charge => if leads_to(slot_of(charge), end, is_inclusive) {
    charge.chargeable.units
  } else {
    0
  })
}

proof fn dates_ascend(charges: [Charge]) {
  require every i in 1..charges.size { charges[i - 1].cost.date <= charges[i].cost.date }
  claim every j in 0..charges.size {
    every i in 0..j { charges[i].cost.date <= charges[j].cost.date }
  }
}

proof fn portion_by_date(end: Slot, is_inclusive: Bool, charges: [Charge], first_portion: Limit) {
  require base.follows_rules(charges, first_portion), end.treatment is :subcontract(_)
  claim base_by(end, is_inclusive, charges)
    == max(0, min(spent_by(end, is_inclusive, charges), first_portion.units))

  dates_ascend(charges)
  spec n = charges.find_where(
    charge => charge.cost.date > end.date or (not is_inclusive and charge.cost.date == end.date)
  ) else charges.size
  if end.treatment is :subcontract(name) {
    prove base.uses_portions_once(charges[..n], first_portion)
    prove every charge in charges[n..] { not leads_to(slot_of(charge), end, is_inclusive) }
    prove base_by(end, is_inclusive, charges[..n]) == base.portion_used(charges[..n], name)
    prove spent_by(end, is_inclusive, charges[..n]) == base.paid_to(charges[..n], name)
    prove base_by(end, is_inclusive, charges) == base_by(end, is_inclusive, charges[..n])
    prove spent_by(end, is_inclusive, charges) == spent_by(end, is_inclusive, charges[..n])
  }
}

proof fn portions_agree(
  end: Slot,
  is_inclusive: Bool,
  a: [Charge],
  b: [Charge],
  first_portion: Limit,
) {
  require base.follows_rules(a, first_portion), base.follows_rules(b, first_portion)
  require spend_alike(a, b), end.treatment is :subcontract(_)
  claim base_by(end, is_inclusive, a) == base_by(end, is_inclusive, b)

  totals_agree(
    a,
    b,
    charge => slot_of(charge),
    charge => charge.cost.amount.units,
    slot => leads_to(slot, end, is_inclusive),
  )

  // On both sides, the portion that's used by a date follows from what was spent by then.
  portion_by_date(end, is_inclusive, a, first_portion)
  portion_by_date(end, is_inclusive, b, first_portion)
}

proof fn slot_bases_agree(slot: Slot, a: [Charge], b: [Charge], first_portion: Limit) {
  require base.follows_rules(a, first_portion), base.follows_rules(b, first_portion)
  require spend_alike(a, b)
  claim base_in(slot, a) == base_in(slot, b)

  match slot.treatment {
    :charged => {
      prove base_in(slot, a) == spent_in(slot, a) and base_in(slot, b) == spent_in(slot, b)
    }
    :excluded => { prove base_in(slot, a) == 0 and base_in(slot, b) == 0 }
    :subcontract(_) => {
      portions_agree(slot, true, a, b, first_portion)
      portions_agree(slot, false, a, b, first_portion)
      prove base_in(slot, a) == base_by(slot, true, a) - base_by(slot, false, a)
      prove base_in(slot, b) == base_by(slot, true, b) - base_by(slot, false, b)
    }
  }
}

spec fn overhead_at(rate: Applied, lines: [Line]) -> Int {
  lines.sum(line => if line.rate == rate { line.overhead.units } else { 0 })
}

proof fn overhead_of_rate(rate: Applied, sheet: Statement) {
  require statement.are_lines_of(sheet.lines, sheet.charges)
  claim if sheet.lines.first_where(line => line.rate == rate) is some(line) {
    overhead_at(rate, sheet.lines) == line.overhead.units
      and base_at(rate, sheet.charges) == line.base.units
  } else {
    overhead_at(rate, sheet.lines) == 0 and base_at(rate, sheet.charges) == 0
  }
}

proof fn overheads_agree(rate: Applied, a: Statement, b: Statement) {
  require statement.are_lines_of(a.lines, a.charges), statement.are_lines_of(b.lines, b.charges)
  require every line in a.lines { statement.is_priced(line) }
  require every line in b.lines { statement.is_priced(line) }
  require base_at(rate, a.charges) == base_at(rate, b.charges)
  claim overhead_at(rate, a.lines) == overhead_at(rate, b.lines)

  overhead_of_rate(rate, a)
  overhead_of_rate(rate, b)
}

proof fn figures_agree(
  a: Statement,
  b: Statement,
  ceiling: Limit,
  first_portion: Limit,
  rate_on: fn(Date) -> Applied?,
) {
  require statement.is_sound(a, ceiling, first_portion),
    statement.is_sound(b, ceiling, first_portion)
  require every charge in a.charges { rate_on(charge.cost.date) == charge.cost.rate }
  require every charge in b.charges { rate_on(charge.cost.date) == charge.cost.rate }
  require spend_alike(a.charges, b.charges)
  claim a.base == b.base and a.billing == b.billing

  prove a.billing.direct == b.billing.direct by {
    totals_agree(
      a.charges,
      b.charges,
      charge => slot_of(charge),
      charge => charge.cost.amount.units,
      _ => true,
    )
  }

  prove every slot: Slot { base_in(slot, a.charges) == base_in(slot, b.charges) } by {
    slot_bases_agree(slot, a.charges, b.charges, first_portion)
  }

  prove a.base == b.base by {
    totals_agree(
      a.charges,
      b.charges,
      charge => slot_of(charge),
      charge => charge.chargeable.units,
      _ => true,
    )
  }

  prove every rate: Applied { overhead_at(rate, a.lines) == overhead_at(rate, b.lines) } by {
    totals_agree(
      a.charges,
      b.charges,
      charge => slot_of(charge),
      charge => charge.chargeable.units,
      slot => rate_on(slot.date) == rate,
    )
    overheads_agree(rate, a, b)
  }

  prove a.billing.overhead == b.billing.overhead by {
    totals_agree(a.lines, b.lines, line => line.rate, line => line.overhead.units, _ => true)
  }
}
