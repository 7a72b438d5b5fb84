# Overhead

A library, with a small command, that replaces a university's provisional overhead rates with final
ones. It rebuilds each award's chargeable base after any reclassifications, and reports the award's
adjustment, its remaining budget and the overhead that the university must absorb.

## The command

    stet release -o out/overhead
    out/overhead examples/books.json

```text
Award    Final base  Adjustment   Remaining  For research  Absorbed overhead  Absorbed expenses
CORAL *  145,000.00    4,270.00  212,330.00    139,690.78               0.00               0.00
GLACIER  100,000.00    1,000.00        0.00          0.00           2,500.00               0.00
POLLEN    36,799.50   -1,200.00   37,520.55     34,109.59               0.00               0.00
Total    281,799.50    4,070.00  249,850.55    173,800.37           2,500.00               0.00

* Some of its expenses have no final rate yet, and keep the provisional one.
```

- **Adjustment** is what the final rates and the reclassifications change in the bill, over the
  award's whole life. It ignores what was invoiced: see [Year by year](#year-by-year).
- **Remaining** is the ceiling less all that's billed. **For research** is what that buys once
  overhead is added. It uses the award's locked rate, or else the highest rate that a new expense
  would bear in the final statement, on the day that the award's latest expense counts on or any
  later one. With no expenses, every day counts. So **it errs low, but can't foresee a rate that isn't
  in the books.** The worksheet and `latest_percent` give the rate that was used.
- What passes the ceiling is **absorbed**: overhead first, and then the expenses themselves.

These show how one award's figures were reached, and give every figure and charge as JSON:

    out/overhead examples/books.json --award CORAL
    out/overhead --json < examples/books.json

It exits with 1 for a mistake in the books, an unknown `--award`, or `--years` or `--to-send` without
`invoices`, with 2 for an option that's wrong or given twice or for an unreadable file, and with 3 if
output was lost, or 141 if that's because a pipe was closed. The books are held in memory, and two
million expenses take about 4 seconds and 2.5 GB, or 3.5 GB if most are refunds that name an expense.

## Year by year
If the books have `invoices` and `fiscal_year_starts`, each award gets an account by fiscal year.

**Bill Due, and not Adjustment, whenever the books list invoices.** Due is what's billable less what
was invoiced, and if it's negative it's what to pay back. Adjustment is only the amount to bill if
the sponsor has been billed exactly the provisional statement, and no earlier adjustment. So from an
award's second yearly run on, it would bill the earlier years' adjustments again.

TUNDRA was invoiced for two years at a provisional 50%. In the first run, 2024 is final at 55%:

    out/overhead examples/first-year.json --years

```text
Award   Year      Expenses    Overhead  Absorbed    Billable  Adjustment    Invoiced       Due
TUNDRA  2024    100,000.00   55,000.00      0.00  155,000.00    5,000.00  150,000.00  5,000.00
TUNDRA  2025 *  100,000.00   50,000.00      0.00  150,000.00        0.00  150,000.00      0.00
Total   2024    100,000.00   55,000.00      0.00  155,000.00    5,000.00  150,000.00  5,000.00
Total   2025    100,000.00   50,000.00      0.00  150,000.00        0.00  150,000.00      0.00
Total           200,000.00  105,000.00      0.00  305,000.00    5,000.00  300,000.00  5,000.00

* Some of that year's expenses have no final rate yet, and keep the provisional one.
```

`--to-send` lists the invoices to send now, for the years that have no `*`:

    out/overhead examples/first-year.json --to-send

```text
Award   Year    Amount
TUNDRA  2024  5,000.00
Total         5,000.00
```

Bill the 5,000.00, and enter it as an invoice for 2024, whenever it's sent. A year later, 2025 is
final at 48%:

    out/overhead examples/second-year.json --years

```text
Award   Year    Expenses    Overhead  Absorbed    Billable  Adjustment    Invoiced        Due
TUNDRA  2024  100,000.00   55,000.00      0.00  155,000.00    5,000.00  155,000.00       0.00
TUNDRA  2025  100,000.00   48,000.00      0.00  148,000.00   -2,000.00  150,000.00  -2,000.00
Total   2024  100,000.00   55,000.00      0.00  155,000.00    5,000.00  155,000.00       0.00
Total   2025  100,000.00   48,000.00      0.00  148,000.00   -2,000.00  150,000.00  -2,000.00
Total         200,000.00  103,000.00      0.00  303,000.00    3,000.00  305,000.00  -2,000.00
```

The total Adjustment is 3,000.00, but the sponsor is owed 2,000.00:

    out/overhead examples/second-year.json --to-send

```text
Award   Year     Amount
TUNDRA  2025  -2,000.00
Total         -2,000.00
```

Enter that as an invoice of -2000 for 2025, and nothing is due.

- A fiscal year begins on the first day of the month `fiscal_year_starts`, and is named for the
  calendar year in which it ends. An award has a row for each year that one of its expenses counts in
  or one of its invoices names. A refund that names its expense counts in that expense's year.
- Expenses, Overhead, Absorbed (both kinds), Billable and Adjustment are each the award's figure
  through that year, less its figure through the year before. So the earliest years use up the
  ceiling and the first portions, and any of them can be negative.
- A year with a `*` has an expense at a provisional rate. It still has a due, which a final rate may
  change.
- Near an award's ceiling, one year's bill can be offset by another's credit, and sending just the
  bill would pass the ceiling. So enter all of its dues together, or all of its `--to-send` lines.
- The summary gains the columns Invoiced and Due, and puts a `!` after an award that has been invoiced
  beyond its ceiling. Remaining still goes by the final bill, and not by the invoices.
- `--award` ends with the award's years. With `--json`, each settlement has an `account`, with
  `invoiced`, `due`, `over_ceiling` and `years`. Each year has `year`, `direct`, `overhead`,
  `absorbed`, `billable`, `adjustment`, `invoiced`, `due`, `awaits_final_rates` and `has_expenses`.
  Both options override `--years`.

### The invoices to send
`--to-send` has a line for each year that has a due, has no `*` and isn't an advance year, in the
awards' order and then by year. It overrides `--years`. With `--award` it lists just that award. With
`--json` it prints a list of the lines, each with `award`, `fiscal_year` and `amount`, which only need
an `id` to be `invoices`.

**An advance year gets no line,** whichever way its due goes and whatever its rates. That's a year
later than every one in which the award's expenses count, or any year if it has no expenses. Its
invoices still count toward the ceiling, and its credit makes no room for a bill. The books don't know
today's date, so **after an award's last spending, such a credit has to be sent by hand.**

**A bill is cut, or left out, if it would take its award's invoices past the ceiling.** That happens
when it's offset by the credit of an advance year or a year with a `*`, which can't be sent yet. Other
credits are listed whole, and then the earliest years' bills use the room that's left. The rest of a
bill is listed once there's room, at the latest when all of the award's years are final and no advance
year has a credit due.

**A second table says what's held back,** if a year without a `*` has a due that isn't wholly listed.
Here A's ceiling is 232,000. It spent 100,000 in 2024 at a final 55%, and was invoiced 150,000 for
2024 and 80,000 ahead for 2026:

```text
Award  Year    Amount
A      2024  2,000.00
Total        2,000.00

Held back  Year      Amount  Reason
A          2024    3,000.00  ceiling
A          2026  -80,000.00  advance
```

Amount is the year's due less its line, and it stays due in `--years`. `--award` limits this table
too, and with `--json` it goes to standard error. The exit code is still 0.

## The books
[examples/books.json](examples/books.json) is a place to start. A field marked ? may be left out.

| Part | Fields |
|-|-|
| `rules` | `categories`, each of which is `charged`, `excluded` or `subcontract`, the `first_portion` of a subcontract that bears overhead, and the month from 1 to 12 in which the `fiscal_year_starts`? |
| `provisional_rates`?, `final_rates`? | `activity`, `from`, `through`? and `percent`. Both dates are covered, and with no `through` a rate has no end |
| `awards` | `id`, `ceiling`, `rate`, the names of its `subcontracts`?, and its own `first_portion`?. A rate is `{"activity": "on-campus"}` or `{"locked_percent": 10}` |
| `expenses` | `id`, `award`, `date`, `amount`, `category` and `subcontract`?. A refund is negative, and may give the id of the expense that it `reverses`? |
| `reclassifications`? | `expense`, the `amount`? to move if not all, its new `category` and `subcontract`?, and `leaves_subcontract`? |
| `invoices`? | `id`, `award`, `amount` and the `fiscal_year` that it bills for. A credit is negative. List all that was billed, earlier adjustments included, in any order |

Amounts have up to two decimal places, and percentages up to four. `invoices` may be empty, but
either it or `fiscal_year_starts` is refused without the other. An invoice's id can't be another
invoice's, but may be an expense's. [NOTES.md](NOTES.md) has the finer rules.

### Refunds
A refund should name the expense that it gives back, which can be anywhere in the list:

```json
{"id": "P", "award": "A", "date": "2023-03-01", "amount": 10000, "category": "supplies"}
{"id": "R", "award": "A", "date": "2024-03-01", "amount": -1000, "category": "supplies", "reverses": "P"}
```

- It then counts on the expense's date in both statements: for its rate, its line and a
  subcontract's first portion. Its charge keeps its own id and amount, and shows that date. Its own
  date needs no rate.
- It has to be negative, be dated no earlier than the expense, and have the expense's award, category
  and subcontract as booked. An expense's refunds can't add up to more than it.
- A reclassification with no amount moves the expense and these refunds together. Those with amounts
  leave the refunds as booked, and can't add up to more than the expense less its refunds. The refund
  itself can't be reclassified.

**A refund that names nothing stays at its own date and in its own category.** So if the rate has
changed, or only the purchase is reclassified, it gives back a different overhead than the purchase
bore. An award's overhead or its bill can then fall below zero.

### Moving a subcontractor's cost
If an expense names a subcontract, a reclassification to a `charged` category has to either name a
subcontract or say that the cost leaves it. A cost that leaves bears overhead in full:

```json
{"expense": "E3", "category": "supplies", "subcontract": "reef-lab"}
{"expense": "E4", "category": "supplies", "leaves_subcontract": true}
```

With neither, the books are refused, and so is any reclassification with both. Otherwise
`leaves_subcontract` changes nothing, and `false` is the same as leaving it out.

## The library
It's the folder src/overhead, which reads no files and can be copied into another project. Import
its module `overhead`, and pass a `Books` to `finalize`. That returns a `Settlement` for each award,
or fails with a `Mistake` or a `RateProblem`. [examples/demo.stet](examples/demo.stet) is a whole
program that does so. An unknown category, or an unknown or missing subcontract, is a
`bad_reclassification` if it's a reclassification's, with the expense's id and what's wrong. A
settlement's `account` is none unless the books have `invoices`.

Pass the settlements, or some of them, to `to_send` for the invoices to send. It returns a `Draft` for
each line, or fails with `NoAccount` if a settlement has no account. `held_back` takes the same, and
returns a `HeldBack` for each row that's held back, with `award`, `fiscal_year`, `amount` and `reason`.

## What's proved, and what's tested
The proofs start at the `Books` that `finalize` is given, and stop at what it, `to_send` and
`held_back` return. So they cover the library, and the command is only tested.
[promises.stet](src/overhead/promises.stet) states them. Where a rule compares two sets of books, it
applies if neither is refused.

### Proved of each statement
An award has two statements. The provisional one has its expenses as booked, at the provisional
rates, and the final one has them as reclassified, at the final rates. In both:

- The bill is never more than the ceiling, though the invoices in the books can be. Nothing is
  absorbed while any budget remains, and overhead is absorbed before any expenses are.
- The billed and absorbed amounts add up exactly to the award's expenses and overhead.
  Reclassifications don't change the total of those expenses.
- Each of the award's expenses, or each part of a reclassified one, is there once, and nothing else
  is. It has the right id, date, amount and subcontract, and is excluded just if its category is.
- A refund that names an expense counts on that expense's date, in all of these rules. It moves with
  the expense if a reclassification has no amount, and otherwise stays as booked.
- An award with a locked rate bears no other rate. On any other award, an expense bears the rate
  that the books list for its activity and date. In the final statement that's the final rate, if
  there is one.
- An excluded expense adds nothing to the base. Any other adds all of its amount, unless it's in a
  subcontract.
- Over all years, a subcontract adds to the base what it was paid outside excluded categories, but
  at least zero and at most one first portion. Its earliest costs use that portion.
- A cost that was booked to a subcontract bears no overhead outside it, unless a reclassification of
  that cost names another subcontract or says that it leaves.
- Each rate period that's used, or the locked rate, has one line. It has the totals of the expenses
  and the base at that rate, and their first and last dates.
- The overhead is the sum of those lines' overhead. Each is the line's base times its rate, rounded
  once to the nearest cent, with half a cent going away from zero.
- An expense and the refunds that name it give the same base, overhead and bill as one expense of
  their sum, on the expense's date, with the same reclassifications.

### Proved of each award
- The adjustment is the final bill less the provisional one.
- It awaits final rates (`*`) exactly when its final statement has an expense at a provisional rate.
- The money for research is the most that fits in the remaining budget, with unrounded overhead at
  `latest_percent`. That's the locked rate, or else the highest that the final statement would use on
  any day from the award's latest expense on.
- So on any of those days that has a rate, the money for research and its unrounded overhead fit in
  the remaining budget.

### Proved of the years
- An award has an account exactly when the books have `invoices`. It has one row, in order, for each
  fiscal year that one of its expenses counts in or one of its invoices names, and no other.
- A year's Expenses, Overhead, Absorbed, Billable and Adjustment are the award's figures through that
  year, less those through the year before. Each of the two rounds a rate period once, and bills no
  more than the ceiling.
- A year's Invoiced is the sum of the award's invoices for it, and its Due is Billable less Invoiced.
- A year has a `*` exactly when one of its own expenses is still at a provisional rate. So a year with
  no expenses has none, even if it has no final rate.
- A year's `has_expenses` is true exactly when an expense counts in it, even if they come to 0.00.
- The years add up to the award's own figures, to the cent, including Invoiced and Due.
- An award is over its ceiling (`!`) exactly when its invoices add up to more than that.
- Once each year's due is entered as an invoice, nothing is due for any year, and the award's
  invoices add up to its final bill, within its ceiling.
- Adding, removing, changing or reclassifying expenses that count in later years changes no earlier
  year's row.

That doesn't mean that a year with no `*` is closed. A later refund that names one of its expenses
changes it, and near the ceiling so can an earlier year's final rate.

### Proved of the invoices to send
These hold for the settlements that `finalize` returns. If you pass your own list to `to_send` or
`held_back`, give each award only once, since a repeat is listed again.

- The lines are in the awards' order and then by year, with at most one for an award's year.
- No line is for a year with a `*`, or for an advance year. A line goes the same way as its year's
  due, isn't 0.00, and is never larger than that due.
- Every other year that has a due is sent all of it, except that bills stop at the ceiling, and the
  earliest years' bills go first.
- If an award is sent a bill, all of its lines and its invoices add up to no more than its ceiling.
- Once the lines are entered as invoices, there's nothing left to send.
- For every year without a `*`, its line and what's held back add up to its due. No other year has
  anything held back, and no row is 0.00.
- The rows that are held back are in the awards' order and then by year, with at most one for an
  award's year. The reason is `advance` for an advance year, and otherwise `ceiling`.

### Proved of refusals
- Books are refused if they have any of these:
  - a repeated id, or an unknown award, expense, activity, category or subcontract
  - an expense that needs a rate or a subcontract, and has none
  - a rate that ends before it starts, or overlaps another in its set for the same activity
  - a refund or a reclassification that breaks the rules under [The books](#the-books), or moves
    more than its expense has
  - just one of `invoices` and `fiscal_year_starts`
- Any other books are settled, unless they're too large. So a slip such as a mistyped year on an
  invoice, or a part of an expense that's reclassified twice, can go unnoticed.
- Books aren't too large if no rate is over 1,000%, and each award's ceiling, total expenses and total
  invoices are at most one quadrillion, with refunds and credits counted as positive.
- `finalize`, `to_send` and `held_back` always end, and don't panic. That doesn't cover running out of
  memory.

### Only tested
Sums are checked at run time, and books are refused if one passes about 92 quadrillion, even on the
way to a smaller total. These are only tested:

- reading and writing JSON, including the refusal of unknown fields and blank ids
- the options, the tables with their totals and marks, and the exit codes
- that books between one quadrillion and 92 quadrillion aren't refused as too large
- that adding refunds into their expenses leaves the books valid, and their lines and accounts
  the same
- that invoices change nothing in a settlement but its account
- which mistake a refusal names, and its wording
- the order of expenses on one day, which decides which of them use a first portion
- that the rest of a bill that was cut is listed once there's room for it
- speed, on 400,000 expenses, and with invoices on a million over thirty years

Every figure, line, charge, account, invoice to send and amount held back is also compared with a
slow model. Its generated books have two awards and two activities, twelve dates from 1969 to 9999,
rate periods with gaps and open ends, fractional percentages, fiscal years that start in any month,
refunds that name nothing, and up to three refunds and three reclassifications of an expense. Their
amounts are small.
