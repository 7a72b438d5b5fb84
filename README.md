# Overhead

A library, with a small command, that replaces a university's provisional overhead rates with final
ones. It rebuilds each award's chargeable base after any reclassifications, and reports the award's
adjustment, its remaining budget and the overhead that the university must absorb.

## The command

    stet release -o out/overhead
    out/overhead examples/books.json

```text
Award    Final base  Adjustment   Remaining  For research  Absorbed overhead  Absorbed expenses
CORAL *  145,000.00    4,270.00  212,330.00    139,690.78               0.00               0.00
GLACIER  100,000.00    1,000.00        0.00          0.00           2,500.00               0.00
POLLEN    36,799.50   -1,200.00   37,520.55     34,109.59               0.00               0.00
Total    281,799.50    4,070.00  249,850.55    173,800.37           2,500.00               0.00

* Some of its expenses have no final rate yet, and keep the provisional one.
```

- **Adjustment** is what to bill the sponsor now, or if it's negative, what to pay back.
- **Remaining** is the ceiling less all that's billed. **For research** is what that buys once
  overhead is added, at the award's locked rate or else the latest one for its activity.
- What passes the ceiling is **absorbed**: overhead first, and then the expenses themselves.

These show how one award's figures were reached, and give every figure and charge as JSON:

    out/overhead examples/books.json --award CORAL
    out/overhead --json < examples/books.json

It exits with 1 for a mistake in the books or an unknown `--award`, with 2 for a wrong option or an
unreadable file, and with 3 if output was lost. The books are held in memory, and two million
expenses take about 4 seconds and 2.3 GB.

## The books
[examples/books.json](examples/books.json) is a place to start. A field marked ? may be left out.

| Part | Fields |
|-|-|
| `rules` | `categories`, each of which is `charged`, `excluded` or `subcontract`, and the `first_portion` of a subcontract that bears overhead |
| `provisional_rates`?, `final_rates`? | `activity`, `from`, `through`? and `percent`. Both dates are covered, and with no `through` a rate has no end |
| `awards` | `id`, `ceiling`, `rate`, the names of its `subcontracts`?, and its own `first_portion`?. A rate is `{"activity": "on-campus"}` or `{"locked_percent": 10}` |
| `expenses` | `id`, `award`, `date`, `amount`, `category` and `subcontract`?. A refund is negative |
| `reclassifications`? | `expense`, the `amount`? to move if not all, and its new `category` and `subcontract`? |

Amounts have up to two decimal places, and percentages up to four. [NOTES.md](NOTES.md) has the
finer rules, and the questions that the spec leaves open.

## The library
It's the folder src/overhead, which reads no files and can be copied into another project. Import
its module `overhead`, and pass a `Books` to `finalize`. That returns a `Settlement` for each award,
or fails with a `Mistake` or a `RateProblem`. [examples/demo.stet](examples/demo.stet) is a whole
program that does so.

## What's proved, and what's tested
Whenever `finalize` returns, these are proved of every award, both before and after settling:

- The sponsor isn't billed beyond the ceiling, and nothing is absorbed while any budget remains.
- The billed and absorbed amounts add up exactly to the award's expenses and overhead, and
  reclassifications leave the total of those expenses as it was.
- An award with a locked rate bears no other rate.
- Each subcontract's chargeable total, over all years, is what it was paid, but at least zero and
  at most one first portion. Its earliest costs use that portion.
- An excluded cost adds nothing to the base, and a charged one adds all of its amount.
- The overhead is the sum of its lines, each of which is its base times its rate to the nearest
  cent. The lines hold all of the base.

So is that the adjustment is the difference between the two bills, and that the money for research
is the most that fits in the remaining budget with overhead at the rate reported beside it.

These are only tested, by examples and, for the first two, against a slow model on generated books:

- finding an expense's rule, its subcontract and the rate for its date, after any reclassification
- that valid books are accepted, and where one line ends and the next starts
- finding an activity's latest rate, and refusing mistakes
- reading and writing JSON, and the tables with their totals

Sums are checked at run time, and books whose totals pass about 92 quadrillion are refused.
