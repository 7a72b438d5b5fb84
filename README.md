# Overhead

A library, with a small command, that replaces a university's provisional overhead rates with final
ones. It rebuilds each award's chargeable base after any reclassifications, and reports the award's
adjustment, its remaining budget and the overhead that the university must absorb.

## The command

    stet release -o out/overhead
    out/overhead examples/books.json

```text
Award    Final base  Adjustment   Remaining  For research  Absorbed overhead  Absorbed expenses
CORAL *  145,000.00    4,270.00  212,330.00    139,690.78               0.00               0.00
GLACIER  100,000.00    1,000.00        0.00          0.00           2,500.00               0.00
POLLEN    36,799.50   -1,200.00   37,520.55     34,109.59               0.00               0.00
Total    281,799.50    4,070.00  249,850.55    173,800.37           2,500.00               0.00

* Some of its expenses have no final rate yet, and keep the provisional one.
```

- **Adjustment** is what to bill the sponsor now, or if it's negative, what to pay back.
- **Remaining** is the ceiling less all that's billed. **For research** is what that buys once
  overhead is added, at the award's locked rate or else the latest one for its activity.
- What passes the ceiling is **absorbed**: overhead first, and then the expenses themselves.

These show how one award's figures were reached, and give every figure and charge as JSON:

    out/overhead examples/books.json --award CORAL
    out/overhead --json < examples/books.json

It exits with 1 for a mistake in the books or an unknown `--award`, with 2 for a wrong option or an
unreadable file, and with 3 if output was lost, or 141 if that's because a pipe was closed. The books
are held in memory, and two million expenses take about 4 seconds and 2.5 GB, or 3.5 GB if most are
refunds that name an expense.

## The books
[examples/books.json](examples/books.json) is a place to start. A field marked ? may be left out.

| Part | Fields |
|-|-|
| `rules` | `categories`, each of which is `charged`, `excluded` or `subcontract`, and the `first_portion` of a subcontract that bears overhead |
| `provisional_rates`?, `final_rates`? | `activity`, `from`, `through`? and `percent`. Both dates are covered, and with no `through` a rate has no end |
| `awards` | `id`, `ceiling`, `rate`, the names of its `subcontracts`?, and its own `first_portion`?. A rate is `{"activity": "on-campus"}` or `{"locked_percent": 10}` |
| `expenses` | `id`, `award`, `date`, `amount`, `category` and `subcontract`?. A refund is negative, and may give the id of the expense that it `reverses`? |
| `reclassifications`? | `expense`, the `amount`? to move if not all, its new `category` and `subcontract`?, and `leaves_subcontract`? |

Amounts have up to two decimal places, and percentages up to four. [NOTES.md](NOTES.md) has the
finer rules.

### Refunds
A refund should name the expense that it gives back, which can be anywhere in the list:

```json
{"id": "P", "award": "A", "date": "2023-03-01", "amount": 10000, "category": "supplies"}
{"id": "R", "award": "A", "date": "2024-03-01", "amount": -1000, "category": "supplies", "reverses": "P"}
```

- It then counts on the expense's date in both statements: for its rate, its line and a
  subcontract's first portion. Its charge keeps its own id and amount, and shows that date. Its own
  date needs no rate.
- It has to be negative, be dated no earlier than the expense, and have the expense's award, category
  and subcontract as booked. An expense's refunds can't add up to more than it.
- A reclassification with no amount moves the expense and these refunds together. Those with amounts
  leave the refunds as booked, and can't add up to more than the expense less its refunds. The refund
  itself can't be reclassified.

**A refund that names nothing stays at its own date and in its own category.** So if the rate has
changed, or only the purchase is reclassified, it gives back a different overhead than the purchase
bore. An award's overhead or its bill can then fall below zero.

### Moving a subcontractor's cost
If an expense names a subcontract, a reclassification to a `charged` category has to either name a
subcontract or say that the cost leaves it. A cost that leaves bears overhead in full:

```json
{"expense": "E3", "category": "supplies", "subcontract": "reef-lab"}
{"expense": "E4", "category": "supplies", "leaves_subcontract": true}
```

With neither, the books are refused, and so is any reclassification with both. Otherwise
`leaves_subcontract` changes nothing, and `false` is the same as leaving it out.

## The library
It's the folder src/overhead, which reads no files and can be copied into another project. Import
its module `overhead`, and pass a `Books` to `finalize`. That returns a `Settlement` for each award,
or fails with a `Mistake` or a `RateProblem`. [examples/demo.stet](examples/demo.stet) is a whole
program that does so. An unknown category, or an unknown or missing subcontract, is a
`bad_reclassification` if it's a reclassification's, with the expense's id and what's wrong.

## What's proved, and what's tested
The proofs start at the `Books` that `finalize` is given, and stop at what it returns.
[promises.stet](src/overhead/promises.stet) states them. These are proved of every award that's
settled, both before and after settling:

- The sponsor isn't billed beyond the ceiling, and nothing is absorbed while any budget remains.
  Overhead is absorbed before any expenses are.
- The billed and absorbed amounts add up exactly to the award's expenses and overhead, and
  reclassifications leave the total of those expenses as it was.
- There's one charge for each of the award's expenses in the books, and no other. It has that
  expense's id, date and amount, and the treatment that its category and subcontract call for. The
  provisional statement has the expenses as booked, and the final one has their reclassified parts.
- A refund that names an expense takes that expense's date in place of its own, here and below. It
  moves with the expense if a reclassification has no amount, and otherwise stays as booked.
- An award with a locked rate bears no other rate. On any other award, an expense bears the rate
  that the books list for its activity and date. After settling that's the final one, if it has one.
- Each of the books' subcontracts is chargeable, over all years, for what it was paid outside
  excluded categories, but for at least zero and at most one first portion. Its earliest costs use
  that portion.
- A cost that was booked to a subcontract bears no overhead outside it, unless a reclassification of
  that cost names another subcontract or says that it leaves.
- An excluded expense adds nothing to the base, and any other that's in no subcontract adds all of
  its amount.
- Each charge is in just one line. A line adds up all of the expenses and the base that bear one
  period's rate, or the locked one, and runs from its first charge's date to its last one's.
- The overhead is the sum of its lines, each of which is its base times its rate to the nearest
  cent, with half a cent going away from zero. So a rate period is rounded once.

These are proved of each settlement, and of the call:

- The adjustment is the difference between the two bills.
- The award is flagged exactly when a charge in its final statement is at a provisional rate.
- The latest rate is the locked one, or else the one for the activity that ends last. The money for
  research is the most that fits in the remaining budget with unrounded overhead at that rate.
- An expense and the refunds that name it give the same base, overhead and bill, in both statements,
  as one expense of their sum, on the expense's date, with the same reclassifications. That's for
  books that are settled both ways.
- Books with a mistake in their ids, rates, activities, categories, subcontracts, refunds or
  reclassifications are refused, as are those with an expense that has no rate. Any others are
  settled, unless they're refused as too large.
- Books aren't refused as too large if no rate is over 1,000%, and neither an award's ceiling nor
  its expenses are over one quadrillion, with refunds counted as spending.
- `finalize` always ends, and doesn't panic. That doesn't cover running out of memory.

Sums are checked at run time, and books are refused if one passes about 92 quadrillion, even on the
way to a smaller total. These are only tested:

- that books between one quadrillion and that limit aren't refused as too large
- that adding refunds into their expenses leaves the books valid, and their lines the same
- which mistake a refusal names, and its wording
- the order of charges on one day, which decides which of them use a first portion
- reading and writing JSON, the tables with their totals, and the exit codes
- speed, on 400,000 expenses

Every figure, line and charge is also compared with a slow model. Its generated books have two
awards and two activities, twelve dates from 1969 to 9999, rate periods with gaps and open ends,
fractional percentages, refunds that name nothing, and up to three refunds and three
reclassifications of an expense. Their amounts are small.
