// Works out how much of each of an award's costs bears overhead.

import time { Date }
import ./bounds
import ./money { Limit, Money }
import ./rates { Applied }

// A subcontract's costs bear overhead until they have filled its first portion.
pub type Treatment = charged | excluded | subcontract(Text)

// An expense, or a part of one, with the rule and the rate that apply to it. A refund is negative.
pub data Cost { expense: Text, date: Date, amount: Money, treatment: Treatment, rate: Applied }

pub data Charge { cost: Cost, chargeable: Money }

// What the costs come to if refunds are counted as spending. No sum of them can be larger.
pub spec fn gross_of(costs: [Cost]) -> Int { costs.sum(cost => money.magnitude(cost.amount)) }

pub spec fn paid_to(charges: [Charge], name: Text) -> Int {
  charges.sum(charge => if charge.cost.treatment == :subcontract(name) {
    charge.cost.amount.units
  } else {
    0
  })
}

pub spec fn portion_used(charges: [Charge], name: Text) -> Int {
  charges.sum(charge => if charge.cost.treatment == :subcontract(name) {
    charge.chargeable.units
  } else {
    0
  })
}

pub spec fn base_at(rate: Applied, charges: [Charge]) -> Int {
  charges.sum(charge => if charge.cost.rate == rate { charge.chargeable.units } else { 0 })
}

pub spec fn outside_subcontracts(charges: [Charge]) -> Int {
  charges.sum(charge => if charge.cost.treatment is :subcontract(_) {
    0
  } else {
    charge.chargeable.units
  })
}

// Whether a charge is all of its cost, none of it or a part of it, as its treatment allows.
pub spec fn follows_treatment(charge: Charge) -> Bool {
  amount = charge.cost.amount
  match charge.cost.treatment {
    :charged => charge.chargeable == amount
    :excluded => charge.chargeable == 0
    :subcontract(_) => min(amount, 0) <= charge.chargeable <= max(amount, 0)
  }
}

// Whether each subcontract is chargeable for what it was paid, up to one first portion.
pub spec fn uses_portions_once(charges: [Charge], first_portion: Limit) -> Bool {
  every name: Text {
    portion_used(charges, name) == max(0, min(paid_to(charges, name), first_portion.units))
  }
}

// The rule holds after every charge, and not just the last, so the earliest costs use a portion.
pub spec fn follows_rules(charges: [Charge], first_portion: Limit) -> Bool {
  (every i in 1..charges.size { charges[i - 1].cost.date <= charges[i].cost.date })
    and (every charge in charges { follows_treatment(charge) })
    and (every n in 0..=charges.size { uses_portions_once(charges[..n], first_portion) })
}

// Returns a charge for each cost, in order of date.
pub fn charges_for(take costs: List<Cost>, first_portion: Limit) -> List<Charge> {
  claim if succeeds { is_permutation(result.map(charge => charge.cost), old costs) }
  claim if succeeds { follows_rules(result, first_portion) }
  claim if gross_of(old costs) <= bounds.safe_amount.units { succeeds }

  costs.sort_by(cost => cost.date)
  var charges = List<Charge>(), paid = Map<Text, Money>()
  for at, cost in costs {
    invariant charges.map(charge => charge.cost) == costs[..at]
    invariant every charge in charges { follows_treatment(charge) }
    invariant every name: Text { (paid.get(name) else 0).units == paid_to(charges, name) }
    invariant every name: Text {
      money.magnitude(paid.get(name) else 0) <= gross_of(costs[..at])
    }

    invariant uses_portions_once(charges, first_portion)
    invariant every n in 0..=charges.size { uses_portions_once(charges[..n], first_portion) }

    chargeable: Money = match cost.treatment {
      :charged => cost.amount
      :excluded => 0
      :subcontract(name) => {
        // Comparing totals handles refunds too: one only lowers the base once it reaches back into
        // the first portion, and what it frees can be used again.
        before: Money = paid.get(name) else 0
        after = money.add(before, cost.amount)
        paid[name] = after
        after.clamp(0, first_portion) - before.clamp(0, first_portion)
      }
    }

    charges.push(Charge { cost, chargeable })
  }

  charges
}
