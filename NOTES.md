# Notes

## Open questions
- **Should For research count a day that has a final rate and no provisional one?** A new expense on
  such a day is refused until a provisional rate covers it, and then bears the final one. The day
  counts for now, since it has a rate, and counting it can only lower the figure.

## Rules that must always hold
1. No sponsor is billed beyond its award's ceiling. That includes the invoices to send: if an
   award's lines have a bill, they and its earlier invoices add up to no more than its ceiling.
2. What's billed and what's absorbed add up, to the cent, to the award's expenses and overhead.
3. An award with a locked rate keeps that rate.
4. A subcontract's chargeable first portion is used only once across all years.
5. No overhead is charged on an excluded expense.
6. Every other expense bears the rate of the date that it counts on: the final one, if there is one.
   That's its own date, unless it's a refund that names its expense.
7. A reclassification never creates or loses money.
8. A cost that was booked to a subcontract never bears overhead outside it, unless a
   reclassification says that it leaves or names another.
9. An expense and the refunds that name it give the same base, overhead and bill as one expense of
   their sum, on the expense's date, with the same reclassifications.
10. Once each year's due is entered as an invoice, nothing is due for any year, and the award's
    invoices add up to its final bill, within its ceiling.
11. An award's years add up to its own figures, to the cent.
12. Spending that counts in a later year never changes an earlier year's figures.
13. No invoice to send is for a year that awaits final rates, or for an advance year, which is one
    that's later than every year in which one of its award's expenses counts.
14. An invoice to send goes the same way as its year's due, and is never larger.
15. Once the invoices to send are entered, there's nothing left to send.
16. For every year that doesn't await final rates, its invoice to send and what's held back add up to
    its due.
17. On any day with a rate, from an award's latest expense on, For research and its unrounded
    overhead fit in Remaining.

## Other rules
- A locked rate is its award's proper rate, so what it forgoes isn't absorbed overhead. Only what
  the ceiling keeps from being billed is absorbed.
- A subcontract belongs to one award, so the same name under two awards gets two first portions.
  Enter a multi-year award as one award.
- The earlier bill, which the adjustment starts from, is worked out from the expenses as booked, the
  provisional rates and the ceiling. Invoices only change what's invoiced, due and to send, and the
  mark for passing the ceiling.
- A date with no final rate keeps its provisional one, and the report says so.
- A ceiling covers an award's whole life, so the books need all of its expenses since it began.
- Overhead is rounded once for each line, which is all of an award's expenses under one rate period.
  Half a cent rounds away from zero. So if the final periods are cut differently from the
  provisional ones, equal rates can still give an adjustment of a few cents.
- Lines are in order of their first dates. If a final period falls inside a provisional one, the
  provisional line's dates can surround the final line's.
- Exclusion goes by category alone. There's no price above which a purchase becomes equipment.
- An expense that names a subcontract counts toward its first portion, unless its category is
  excluded. One in a `subcontract` category has to name one.
- A subcontract's refund comes out of its later part first. Any first portion that it frees can be
  used by later costs. Costs on one day use the portion in the books' order, which changes no total.
- If a refund and the expense that it names disagree, the refusal is the refund's and gives both ids,
  even if the slip is in the expense.
- A reclassification keeps the expense's award and date, and applies to locked awards too.
- Several reclassifications of one expense each take a part of it as it was booked. The parts need
  its sign, and can't add up to more than it. One with no amount takes it all, even if it was all
  refunded, so two of those are refused.
- Unless an award's rate is locked, each of its expenses needs a provisional rate for the date that
  it counts on.
- For research starts from an award's latest expense of any kind, even an excluded one or a refund
  that names nothing. Days end with 9999-12-31, so no rate outlasts a final one through that day.
- An invoice's year can be any whole number, even one in which its award spent nothing. It's written
  without a point, so 2023.0 is refused. A year has a row even if its expenses or invoices come to
  0.00.
- An award is marked by the sum of all of its invoices, so a credit for any year can clear the mark.
- In the tables of years, only an award's own rows have a `*`, and a total never does. The `!` is
  only in the summary.
- Of the invoices to send, a credit is always its year's whole due. Bills share what's left under the
  ceiling after the award's invoices and those credits, and the earliest years go first. So an award
  that's still over its ceiling gets only credits.
- A year with invoices and no expenses isn't flagged. It stops being an advance year once any expense
  counts in a later one, even an excluded one or one of 0.00, and then its due is listed.
- With `--to-send --json`, the table of what's held back counts as output. If it can't be written to
  standard error, the exit code is 3, or 141 for a closed pipe.
- In the library, a settlement that was saved as JSON without `has_expenses` still reads, but all of
  its years count as advance years. Run `finalize` again to get its invoices to send.
- An invoice with a blank id or a blank award is named by its place in the list, counting from 0.
- Names are compared exactly. An unknown name or field, a blank or repeated id, or two rates for one
  activity and day in the same set, is refused. Then no award is settled, and only the first
  mistake is named.
