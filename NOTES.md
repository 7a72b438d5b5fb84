# Notes

## Open questions
SPEC.md is a brief, and leaves these to the owner. Each says what the program does for now.

5. **Which rate does a refund take?** That of its own date. So a refund in a year with a higher
   rate gives back more overhead than its charge earned, and an award's overhead or its billing can
   fall below zero. To undo a charge at the charge's rate, give the refund the charge's date.
6. **Does a refund follow its charge's reclassification?** No, since nothing links the two. If a
   purchase of 10,000 was refunded and only the purchase is moved to equipment, the base is -10,000,
   and the sponsor is paid back overhead that it never paid. Reclassify the refund too.

## Rules that must always hold
1. No sponsor is billed beyond its award's ceiling.
2. What's billed and what's absorbed add up, to the cent, to the award's expenses and overhead.
3. An award with a locked rate keeps that rate.
4. A subcontract's chargeable first portion is used only once across all years.
5. No overhead is charged on an excluded expense.
6. Every other expense bears the rate of its own date: the final one, if there is one.
7. A reclassification never creates or loses money.
8. A cost that was booked to a subcontract never bears overhead outside it, unless a
   reclassification says that it leaves or names another.

## Other rules
- A locked rate is its award's proper rate, so what it forgoes isn't absorbed overhead. Only what
  the ceiling keeps from being billed is absorbed.
- A subcontract belongs to one award, so the same name under two awards gets two first portions.
  Enter a multi-year award as one award.
- The earlier bill is worked out from the expenses as booked, the provisional rates and the ceiling.
  Actual invoices aren't an input, and may have been rounded differently.
- A date with no final rate keeps its provisional one, and the report says so.
- A ceiling covers an award's whole life, so the books need all of its expenses since it began.
- Overhead is rounded once for each line, which is all of an award's expenses under one rate period.
  Half a cent rounds away from zero. So if the final periods are cut differently from the
  provisional ones, equal rates can still give an adjustment of a few cents.
- Lines are in order of their first dates. If a final period falls inside a provisional one, the
  provisional line's dates can surround the final line's.
- Exclusion goes by category alone. There's no price above which a purchase becomes equipment.
- An expense that names a subcontract counts toward its first portion, unless its category is
  excluded. One in a `subcontract` category has to name one.
- A subcontract's refund comes out of its later part first. Any first portion that it frees can be
  used by later costs. Costs on one day use the portion in the books' order, which changes no total.
- A reclassification keeps the expense's award and date, and applies to locked awards too.
- Several reclassifications of one expense each take a part of it as it was booked. The parts need
  its sign, and can't add up to more than it.
- Unless an award's rate is locked, each of its expenses needs a provisional rate for its date.
- An activity's latest rate is the one that ends last, and the final one if they end together.
- Names are compared exactly. An unknown name or field, a blank or repeated id, or two rates for one
  activity and day in the same set, is refused. Then no award is settled, and only the first
  mistake is named.
