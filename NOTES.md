# Notes

## Rules that must always hold
[promises.stet](src/overhead/promises.stet) has a heading for each of these, with the same number.

1. No sponsor is billed beyond its award's ceiling. That includes the invoices to send: if an
   award's lines have a bill, they and its earlier invoices add up to no more than its ceiling.
2. What's billed and what's absorbed add up, to the cent, to the award's expenses and overhead.
3. An award with a locked rate keeps that rate.
4. A subcontract's chargeable first portion is used only once across all years.
5. No overhead is charged on an excluded expense. Every other expense bears the rate of the date
   that it counts on: the final one, if there is one. That's its own date, unless it's a refund that
   names its expense.
6. A reclassification never creates or loses money.
7. A cost that was booked to a subcontract never bears overhead outside it, unless a
   reclassification says that it leaves or names another.
8. An expense and the refunds that name it give the same base, overhead and bill as one expense of
   their sum, on the expense's date, with the same reclassifications.
9. On any day with a rate, from an award's latest expense on, For research and its unrounded
   overhead fit in Remaining.
10. An award's years add up to its own figures, to the cent.
11. Spending that counts in a later year never changes an earlier year's figures.
12. Once each year's due is entered as an invoice, nothing is due for any year, and the award's
    invoices add up to its final bill, within its ceiling.
13. No invoice to send is for a year that awaits final rates, or for an advance year, which is one
    that's later than every year in which one of its award's expenses counts.
14. For every year that doesn't await final rates, its invoice to send and what's held back add up
    to its due. The invoice goes the same way as the due, and is never larger.
15. Once the invoices to send are entered, there's nothing left to send.

## Other rules

### Rates
- A locked rate is its award's proper rate, so what it forgoes isn't absorbed overhead.
- Unless an award's rate is locked, each of its expenses needs a provisional rate for the date that
  it counts on, even if that date has a final one.
- For research starts from an award's latest expense of any kind, even an excluded one or a refund
  that names nothing. It counts a day that has only a final rate. Days end with 9999-12-31, so no
  rate outlasts a final one through that day.
- If the final periods are cut differently from the provisional ones, rounding can give an
  adjustment of a few cents, even where the rates are equal.
- A statement's lines are in order of their first dates. If a final period falls inside a
  provisional one, the provisional line's dates can surround the final line's.

### The base
- Exclusion goes by category alone. There's no price above which a purchase becomes equipment.
- A subcontract belongs to one award, so the same name under two awards gets two first portions.
- An expense that names a subcontract counts toward its first portion, even in a `charged` category.
  One in a `subcontract` category has to name one.
- A subcontract's refund comes out of its later part first. Any first portion that it frees can be
  used by later costs. Costs on one day use the portion in the books' order, which changes no total.
- A reclassification keeps the expense's award and date, and applies to locked awards too.
- Several reclassifications of one expense each take a part of it as it was booked. The parts need
  its sign, and can't add up to more than it. One with no amount takes it all, even if it was all
  refunded, so two of those are refused.

### Years and invoices
- An invoice's year can be any whole number. It's written without a point, so 2023.0 is refused.
- A year has a row even if its expenses or invoices come to 0.00. Even an excluded expense, or one of
  0.00, keeps its own year and the earlier ones from being advance years.
- In the tables of years, only an award's own rows have a `*`, and a total never does. The `!` is
  only in the summary, and a credit for any year can clear it.
- With `--to-send --json`, the table of what's held back counts as output, so losing standard error
  gives the exit code for lost output.
- In the library, a settlement that was saved as JSON without `has_expenses` still reads, but all of
  its years count as advance years. Run `finalize` again to get its invoices to send.

### Refusals
- Names are compared exactly.
- When books are refused, no award is settled, and only the first mistake is named. An option's need
  for `invoices` comes before a mistake that `finalize` finds, and an unknown `--award` comes after.
- If a refund and the expense that it names disagree, the refusal is the refund's and gives both ids,
  even if the slip is in the expense.
- An invoice with a blank id or a blank award is named by its place in the list, counting from 0.
