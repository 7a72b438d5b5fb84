# Overhead

A university adds a percentage for overhead to the research spending that it bills to a sponsor. It
often bills at a provisional rate, and learns the final rate years later. This library and its small
command work out what each sponsor then owes or is owed, how much of each award is left for
research, and what the university has to pay for itself.

## The yearly job
You keep the awards, expenses, rates and invoices in one JSON file, which is called
[the books](#the-books). Each time that a rate becomes final, you take three steps. Read
[the limits](#limits) before you send a real invoice.

First build the command, from the top of this project:

    stet release -o out/overhead

In this example, the award TUNDRA spent 100,000 in each of the fiscal years 2024 and 2025. Its
sponsor was invoiced 150,000 for each year, at a provisional rate of 50%.

**1. Enter the final rate.** The rate for 2024 has been set at 55%, so
[examples/first-year.json](examples/first-year.json) has this line in its `final_rates`:

```json
{"activity": "on-campus", "from": "2023-07-01", "through": "2024-06-30", "percent": 55}
```

**2. List the invoices to send.** There's no line for 2025, since its rate isn't final yet.

    out/overhead examples/first-year.json --to-send

```text
Award   Year    Amount
TUNDRA  2024  5,000.00
Total         5,000.00
```

**3. Send them, and enter them.** Give each line an `id`, and add it to the `invoices` under the year
that it bills for, whenever it's sent.
[examples/first-year-sent.json](examples/first-year-sent.json) is the same books with this added:

```json
{"id": "I3", "award": "TUNDRA", "amount": 5000, "fiscal_year": 2024}
```

Now there's nothing left to send:

    out/overhead examples/first-year-sent.json --to-send

```text
Award  Year  Amount
Total          0.00
```

A year later, the rate for 2025 is set at 48%, which
[examples/second-year.json](examples/second-year.json) adds. This time the sponsor is owed money:

    out/overhead examples/second-year.json --to-send

```text
Award   Year     Amount
TUNDRA  2025  -2,000.00
Total         -2,000.00
```

Send that credit and enter it as an invoice of -2000 for 2025, and nothing is due.

## How the figures are reached
- An award's **ceiling** is the most that its sponsor pays over its whole life, overhead included.
  The university **absorbs** whatever passes the ceiling: overhead first, and then the expenses
  themselves.
- An award follows the university's rates for an **activity**, such as research on campus, unless it
  has a **locked rate** of its own, which never changes.
- A **subcontract** is work that an award pays someone else to do. Only its **first portion**, such
  as the first 25,000 that it's ever paid, bears overhead.
- The **base** is the spending that bears overhead. It leaves out the excluded categories, such as
  equipment, and whatever a subcontract is paid after its first portion.
- A **reclassification** moves an expense, or a part of one, to another category or subcontract.
- A **statement** works out an award's base, overhead and bill, and each award has two. The
  provisional statement has the expenses as they were booked, at the provisional rates. The final
  statement has them as they're reclassified, at the final rates.
- In a statement, each expense or part of one is a **charge**, and all of the charges under one rate
  period make a **line**. Overhead is rounded once for each line.
- An expense **counts on** its own date, except that a refund that names its expense counts on that
  expense's date. If the date has no final rate yet, the expense keeps the provisional one, and the
  reports **flag** its award and its year with a `*`.

## The reports

### The summary
With no option, the command prints a row for each award:

    out/overhead examples/books.json

```text
Award    Final base  Adjustment   Remaining  For research  Absorbed overhead  Absorbed expenses
CORAL *  145,000.00    4,270.00  212,330.00    139,690.78               0.00               0.00
GLACIER  100,000.00    1,000.00        0.00          0.00           2,500.00               0.00
POLLEN    36,799.50   -1,200.00   37,520.55     34,109.59               0.00               0.00
Total    281,799.50    4,070.00  249,850.55    173,800.37           2,500.00               0.00

* Some of its expenses have no final rate yet, and keep the provisional one.
```

- **Adjustment** is the final statement's bill less the provisional statement's, over the award's
  whole life. It ignores what was invoiced.
- **Remaining** is the ceiling less the final statement's bill, whatever was invoiced.
- **For research** is what Remaining buys once overhead is added. It uses the award's locked rate, or
  else the highest rate that the final statement has for the day that the award's latest expense
  counts on, or any later day. With no expenses, every day counts.
- If the books have `invoices`, the summary gains the columns Invoiced and Due, and puts a `!` after
  an award that has been invoiced beyond its ceiling. Invoices change none of the other columns.

### The years
If the books have `invoices` and `fiscal_year_starts`, each award gets an account by fiscal year.
This is TUNDRA's in the first run:

    out/overhead examples/first-year.json --years

```text
Award   Year      Expenses    Overhead  Absorbed    Billable  Adjustment    Invoiced       Due
TUNDRA  2024    100,000.00   55,000.00      0.00  155,000.00    5,000.00  150,000.00  5,000.00
TUNDRA  2025 *  100,000.00   50,000.00      0.00  150,000.00        0.00  150,000.00      0.00
Total   2024    100,000.00   55,000.00      0.00  155,000.00    5,000.00  150,000.00  5,000.00
Total   2025    100,000.00   50,000.00      0.00  150,000.00        0.00  150,000.00      0.00
Total           200,000.00  105,000.00      0.00  305,000.00    5,000.00  300,000.00  5,000.00

* Some of that year's expenses have no final rate yet, and keep the provisional one.
```

**Bill Due, and not Adjustment, whenever the books list invoices.** Due is what's billable less what
was invoiced, and if it's negative it's what to pay back. Adjustment is only the amount to bill if
the sponsor has been billed exactly the provisional statement, and no earlier adjustment. In the
second run, the total Adjustment is 3,000.00, but the sponsor is owed 2,000.00:

    out/overhead examples/second-year.json --years

```text
Award   Year    Expenses    Overhead  Absorbed    Billable  Adjustment    Invoiced        Due
TUNDRA  2024  100,000.00   55,000.00      0.00  155,000.00    5,000.00  155,000.00       0.00
TUNDRA  2025  100,000.00   48,000.00      0.00  148,000.00   -2,000.00  150,000.00  -2,000.00
Total   2024  100,000.00   55,000.00      0.00  155,000.00    5,000.00  155,000.00       0.00
Total   2025  100,000.00   48,000.00      0.00  148,000.00   -2,000.00  150,000.00  -2,000.00
Total         200,000.00  103,000.00      0.00  303,000.00    3,000.00  305,000.00  -2,000.00
```

- A fiscal year begins on the first day of the month `fiscal_year_starts`, and is named for the
  calendar year in which it ends. An award has a row for each year that one of its expenses counts in
  or one of its invoices names. A refund that names its expense counts in that expense's year.
- Expenses, Overhead, Absorbed (both kinds), Billable and Adjustment are each the award's figure
  through that year, less its figure through the year before. So the earliest years use up the
  ceiling and the first portions, and any of them can be negative.
- A year with a `*` has an expense at a provisional rate. It still has a due, which a final rate may
  change.

### The invoices to send
`--to-send` has a line for each year that has a due, has no `*` and isn't an advance year, in the
awards' order and then by year. With `--award` it lists just that award. With `--json` it prints a
list of the lines, each with `award`, `fiscal_year` and `amount`, which only need an `id` to be
`invoices`.

**An advance year gets no line,** whichever way its due goes and whatever its rates. That's a year
later than every one in which the award's expenses count, or any year if it has no expenses. Its
invoices still count toward the ceiling, and its credit makes no room for a bill.

**A bill is cut, or left out, if it would take its award's invoices past the ceiling.** That happens
when it's offset by the credit of an advance year or a year with a `*`, which can't be sent yet.
Other credits are listed whole, and then the earliest years' bills use the room that's left. So an
award that's still over its ceiling gets only credits. The rest of a bill is listed once there's
room, at the latest when all of the award's years are final and no advance year has a credit due.

**A second table says what's held back,** if a year without a `*` has a due that isn't wholly listed.
Here A's ceiling is 232,000. It spent 100,000 in 2024 at a final 55%, and was invoiced 150,000 for
2024 and 80,000 ahead for 2026:

```text
Award  Year    Amount
A      2024  2,000.00
Total        2,000.00

Held back  Year      Amount  Reason
A          2024    3,000.00  ceiling
A          2026  -80,000.00  advance
```

Amount is the year's due less its line, and it stays due in `--years`. `--award` limits this table
too, and with `--json` it goes to standard error. The exit code is still 0.

### One award, or JSON
`--award` prints a worksheet, which shows how one award's figures were reached. It gives the rate
that For research used, and ends with the award's years if it has an account. `--json` gives every
figure and charge, with that rate as `latest_percent`. With no file, the books come from standard
input.

    out/overhead examples/books.json --award CORAL
    out/overhead --json < examples/books.json

In the JSON, an award's `account` has `invoiced`, `due`, `over_ceiling` and `years`. Each year has
`year`, `direct`, `overhead`, `absorbed`, `billable`, `adjustment`, `invoiced`, `due`,
`awaits_final_rates` and `has_expenses`. Each of `--to-send`, `--award` and `--json` overrides
`--years`.

### Exit codes
- The command exits with 1 for a mistake in the books, for an unknown `--award`, or for `--years` or
  `--to-send` without `invoices`.
- It exits with 2 for an option that's wrong or given twice, or for a file that can't be read.
- It exits with 3 if output was lost, or with 141 if that's because a pipe was closed.

## The books
[examples/books.json](examples/books.json) is a place to start. A field marked ? may be left out.

| Part | Fields |
|-|-|
| `rules` | `categories`, each of which is `charged`, `excluded` or `subcontract`, the `first_portion` of a subcontract that bears overhead, and the month from 1 to 12 in which the `fiscal_year_starts`? |
| `provisional_rates`?, `final_rates`? | `activity`, `from`, `through`? and `percent`. Both dates are covered, and with no `through` a rate has no end |
| `awards` | `id`, `ceiling`, `rate`, the names of its `subcontracts`?, and its own `first_portion`?. A rate is `{"activity": "on-campus"}` or `{"locked_percent": 10}` |
| `expenses` | `id`, `award`, `date`, `amount`, `category` and `subcontract`?. A refund is negative, and may give the id of the expense that it `reverses`? |
| `reclassifications`? | `expense`, the `amount`? to move if not all, its new `category` and `subcontract`?, and `leaves_subcontract`? |
| `invoices`? | `id`, `award`, `amount` and the `fiscal_year` that it bills for. A credit is negative. List all that was billed, earlier adjustments included, in any order |

Amounts have up to two decimal places, and percentages up to four. `invoices` may be empty, but
either it or `fiscal_year_starts` is refused without the other. An invoice's id can't be another
invoice's, but may be an expense's. An unknown field or name, a blank or repeated id, or two rates in
one set for the same activity and day, is refused. [NOTES.md](NOTES.md) has the finer rules.

### Refunds
A refund should name the expense that it gives back, which can be anywhere in the list:

```json
{"id": "P", "award": "A", "date": "2023-03-01", "amount": 10000, "category": "supplies"}
{"id": "R", "award": "A", "date": "2024-03-01", "amount": -1000, "category": "supplies", "reverses": "P"}
```

- It then counts on the expense's date in both statements: for its rate, its line and a
  subcontract's first portion. Its charge keeps its own id and amount, and shows that date. Its own
  date needs no rate.
- It has to be negative, be dated no earlier than the expense, and have the expense's award, category
  and subcontract as booked. An expense's refunds can't add up to more than it.
- A reclassification with no amount moves the expense and these refunds together. Those with amounts
  leave the refunds as booked, and can't add up to more than the expense less its refunds. The refund
  itself can't be reclassified.

### Moving a subcontractor's cost
If an expense names a subcontract, a reclassification to a `charged` category has to either name a
subcontract or say that the cost leaves it. A cost that leaves bears overhead in full:

```json
{"expense": "E3", "category": "supplies", "subcontract": "reef-lab"}
{"expense": "E4", "category": "supplies", "leaves_subcontract": true}
```

With neither, the books are refused, and so is any reclassification with both. Otherwise
`leaves_subcontract` changes nothing, and `false` is the same as leaving it out.

## Limits
These can cost money, and the program gives no warning of them.

- **The books need an award's whole history.** If its old expenses and invoices are left out, it can
  be billed past its ceiling. A renewal that's entered as a new award gets a new first portion, so
  enter a multi-year award as one award.
- **Some slips look like the truth,** so the books are settled as they're written:
  - A mistyped year on an invoice, or date on an expense, moves its money to another year.
  - A reclassification that's entered twice moves twice as much, if the expense has that much.
  - A final rate with no `through` makes every later year final for its activity.
  - A reclassification whose `amount` is null moves the whole expense.
  - A rate of 0.55 is read as 0.55%, and not as 55%.
- **A refund can't name a reclassified part.** If only a part of its expense was moved, the refund
  stays as booked, even if that part is what was returned.
- **A refund's credit should be its own invoice, for its expense's year.** If it's netted into a
  later year's invoice, the credit is listed again, and the bill that offsets it may have to wait for
  a final rate.
- **A refund that names nothing stays at its own date and in its own category.** So if the rate has
  changed, or only the purchase is reclassified, it gives back a different overhead than the purchase
  bore. An award's overhead or its bill can then fall below zero.
- **Even an excluded expense flags its year,** if its date has no final rate and its award's rate
  isn't locked. Nothing is then sent for that year, or shown as held back.
- **An advance uses up the ceiling until it's credited,** so it can hold back a real bill. It's
  listed as a credit once any expense counts in a later year, even a mistyped one. The books don't
  know today's date, so after an award's last spending, such a credit has to be sent by hand.
- **Near an award's ceiling, one year's bill can be offset by another's credit,** and sending just
  the bill would pass the ceiling. So enter all of its dues together, or all of its `--to-send` lines.
- **A year with no `*` isn't closed.** A later refund that names one of its expenses changes it, and
  near the ceiling so can an earlier year's final rate.
- **For research errs low, but can't foresee a rate that isn't in the books.**
- **The library lists an award twice if it's given its settlement twice.** If you pass your own list
  to `to_send` or `held_back`, give each award only once.

There are also two limits on size. Books are refused if a sum passes about 92 quadrillion, even on
the way to a smaller total. They're held in memory, and two million expenses take about 4 seconds and
2.5 GB, or 3.5 GB if most are refunds that name an expense.

## The library
The library is the folder src/overhead, which reads no files and can be copied into another project.
Import its module `overhead`, and pass a `Books` to `finalize`. That returns a `Settlement` for each
award, or fails with a `Mistake` or a `RateProblem`. [examples/demo.stet](examples/demo.stet) is a
whole program that does so. An unknown category, or an unknown or missing subcontract, is a
`bad_reclassification` if it's a reclassification's, with the expense's id and what's wrong. A
settlement's `account` is none unless the books have `invoices`.

Pass the settlements, or some of them, to `to_send` for the invoices to send. It returns a `Draft`
for each line, or fails with `NoAccount` if a settlement has no account. `held_back` takes the same,
and returns a `HeldBack` for each row that's held back, with `award`, `fiscal_year`, `amount` and
`reason`.

## What's proved, and what's tested
The library is proved to follow the rules below, which means that `stet prove` checks them for all
possible books. Reading the books and printing the reports are only tested, by `stet test --scripts`.

The proofs start at the `Books` that `finalize` is given, and stop at what it, `to_send` and
`held_back` return. [promises.stet](src/overhead/promises.stet) states them. Where a rule compares
two sets of books, it applies if neither is refused.

### Proved of each statement
These hold for both of an award's statements.

- The bill is never more than the ceiling, though the invoices in the books can be. Nothing is
  absorbed while any budget remains, and overhead is absorbed before any expenses are.
- The billed and absorbed amounts add up exactly to the award's expenses and overhead.
  Reclassifications don't change the total of those expenses.
- Each of the award's expenses, or each part of a reclassified one, is there once, and nothing else
  is. It has the right id, date, amount and subcontract, and is excluded just if its category is.
- A refund that names an expense counts on that expense's date, in all of these rules. It moves with
  the expense if a reclassification has no amount, and otherwise stays as booked.
- An award with a locked rate bears no other rate. On any other award, an expense bears the rate
  that the books list for its activity and date. In the final statement that's the final rate, if
  there is one.
- An excluded expense adds nothing to the base. Any other adds all of its amount, unless it's in a
  subcontract.
- Over all years, a subcontract adds to the base what it was paid outside excluded categories, but
  at least zero and at most one first portion. Its earliest costs use that portion.
- A cost that was booked to a subcontract bears no overhead outside it, unless a reclassification of
  that cost names another subcontract or says that it leaves.
- Each rate period that's used, or the locked rate, has one line. It has the totals of the expenses
  and the base at that rate, and their first and last dates.
- The overhead is the sum of those lines' overhead. Each is the line's base times its rate, rounded
  once to the nearest cent, with half a cent going away from zero.
- An expense and the refunds that name it give the same base, overhead and bill as one expense of
  their sum, on the expense's date, with the same reclassifications.

### Proved of each award
- The adjustment is the final bill less the provisional one.
- It awaits final rates (`*`) exactly when its final statement has an expense at a provisional rate.
- The money for research is the most that fits in the remaining budget, with unrounded overhead at
  `latest_percent`. That's the locked rate, or else the highest that the final statement would use on
  any day from the award's latest expense on.
- So on any of those days that has a rate, the money for research and its unrounded overhead fit in
  the remaining budget.

### Proved of the years
- An award has an account exactly when the books have `invoices`. It has one row, in order, for each
  fiscal year that one of its expenses counts in or one of its invoices names, and no other.
- A year's Expenses, Overhead, Absorbed, Billable and Adjustment are the award's figures through that
  year, less those through the year before. Each of the two rounds a rate period once, and bills no
  more than the ceiling.
- A year's Invoiced is the sum of the award's invoices for it, and its Due is Billable less Invoiced.
- A year has a `*` exactly when one of its own expenses is still at a provisional rate. So a year with
  no expenses has none, even if it has no final rate.
- A year's `has_expenses` is true exactly when an expense counts in it, even if they come to 0.00.
- The years add up to the award's own figures, to the cent, including Invoiced and Due.
- An award is over its ceiling (`!`) exactly when its invoices add up to more than that.
- Once each year's due is entered as an invoice, nothing is due for any year, and the award's
  invoices add up to its final bill, within its ceiling.
- Adding, removing, changing or reclassifying expenses that count in later years changes no earlier
  year's row.

### Proved of the invoices to send
These hold for the settlements that `finalize` returns.

- The lines are in the awards' order and then by year, with at most one for an award's year.
- No line is for a year with a `*`, or for an advance year. A line goes the same way as its year's
  due, isn't 0.00, and is never larger than that due.
- Every other year that has a due is sent all of it, except that bills stop at the ceiling, and the
  earliest years' bills go first.
- If an award is sent a bill, all of its lines and its invoices add up to no more than its ceiling.
- Once the lines are entered as invoices, there's nothing left to send.
- For every year without a `*`, its line and what's held back add up to its due. No other year has
  anything held back, and no row is 0.00.
- The rows that are held back are in the awards' order and then by year, with at most one for an
  award's year. The reason is `advance` for an advance year, and otherwise `ceiling`.

### Proved of refusals
- Books are refused if they have any of these:
  - a repeated id, or an unknown award, expense, activity, category or subcontract
  - an expense that needs a rate or a subcontract, and has none
  - a rate that ends before it starts, or overlaps another in its set for the same activity
  - a refund or a reclassification that breaks the rules under [The books](#the-books), or moves
    more than its expense has
  - just one of `invoices` and `fiscal_year_starts`
- Any other books are settled, unless they're too large.
- Books aren't too large if no rate is over 1,000%, and each award's ceiling, total expenses and total
  invoices are at most one quadrillion, with refunds and credits counted as positive.
- `finalize`, `to_send` and `held_back` always end, and don't panic. That doesn't cover running out of
  memory.

### Only tested
- The command is only tested. That covers its options, its tables with their totals and marks, and
  its exit codes.
- Reading and writing JSON is only tested, including the refusal of unknown fields and blank ids.
- Tests check which mistake a refusal names, and its wording.
- Tests check that books between one quadrillion and 92 quadrillion aren't refused as too large.
- Tests check that adding refunds into their expenses leaves the books valid, and their lines and
  accounts the same.
- Tests check that invoices change nothing in a settlement but its account.
- Tests check the order of expenses on one day, which decides which of them use a first portion.
- Tests check that the rest of a bill that was cut is listed once there's room for it.
- Speed is tested on 400,000 expenses, and with invoices on a million over thirty years.

Every figure, line, charge, account, invoice to send and amount held back is also compared with a
slow model. Its generated books have two awards and two activities, twelve dates from 1969 to 9999,
rate periods with gaps and open ends, fractional percentages, fiscal years that start in any month,
refunds that name nothing, and up to three refunds and three reclassifications of an expense. Their
amounts are small.
