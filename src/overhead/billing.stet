// Divides an award's costs between its sponsor and the university.

import json { Json }
import ./money { Limit, Money }

pub type Billing {
  pub readonly ceiling: Limit,
  pub readonly direct: Money,  // The award's expenses, without overhead.
  pub readonly overhead: Money,
  pub readonly billed: Money,  // What the sponsor pays, overhead included.
  pub readonly absorbed_overhead: Money,
  pub readonly absorbed_direct: Money,  // Expenses that pass the ceiling even without overhead.
  pub readonly remaining: Limit,
}
  // No sponsor is billed beyond the ceiling.
  claim @billed <= @ceiling
  // The billed and absorbed amounts add up exactly.
  claim @billed + @absorbed_overhead + @absorbed_direct == @direct + @overhead
  claim @billed + @remaining == @ceiling
  // The university only absorbs what the sponsor can't be billed for, and never profits by it.
  claim @absorbed_overhead >= 0 and @absorbed_direct >= 0
  claim @remaining == 0 or (@absorbed_overhead == 0 and @absorbed_direct == 0)
  // It gives up all of its overhead, and no more, before it pays for any research.
  claim @absorbed_overhead <= max(@overhead, 0)
  claim @absorbed_direct == 0 or @absorbed_overhead == max(@overhead, 0)

pub Billing is Json

internal fn Billing.new(ceiling: Limit, direct: Money, overhead: Money) -> Billing {
  claim if succeeds {
    result.ceiling == ceiling and result.direct == direct and result.overhead == overhead
  }

  cost = money.add(direct, overhead)
  billed = min(cost, ceiling)
  absorbed = cost - billed

  // Refunds can leave the overhead below zero, and then there's none to give up.
  absorbed_overhead = min(absorbed, max(overhead, 0))
  Billing {
    ceiling,
    direct,
    overhead,
    billed,
    absorbed_overhead,
    absorbed_direct: absorbed - absorbed_overhead,
    remaining: money.subtract(ceiling, billed),
  }
}
