# Reviews

## 2027-01-09, at 30e35df
**No bug found.** These were tried on the built program:

- 4,710 random books, against a model written for this review. They had refunds, reclassifications,
  subcontracts, gaps in the final rates, every starting month and 756 bills cut by a ceiling. The
  summary, `--years` and `--to-send` matched to the cent, with their totals and marks, and entering
  the lines always left nothing to send.
- Odd amounts, dates, names and options, repeated and misspelled fields, and files that were cut
  short, doubled, linked or piped from the program itself. Each was read rightly or refused.
- Two million expenses (2 to 5 seconds, and 2.3 GB, or 3.2 GB with `--json`), and 200,000 each of
  subcontracts, categories, rates, invoiced years, and refunds and parts of one expense (under 3
  seconds).
- The library, copied into another folder and called from there.

### For the owner to decide
Each of these follows the written rules, but could cost someone money, and comes with no warning.
Unless a case says otherwise, fiscal years are calendar years, the provisional rate is 50% with no
end, the final rates are 48% for 2023 and 55% for 2024, and the ceiling is 500,000.

1. **An advance is listed as a credit to send.** An award spends 100,000 in 2024, and was invoiced
   155,000 for 2024 and 40,000 ahead for 2025. `--to-send` lists -40,000.00 for 2025, which has no
   final rate, because a year with no expenses has no `*`. The ticket's case 4 wants such a line, but
   for a locked award and a past year. Should a year that no final rate covers wait?
2. **A bill that's cut looks like a whole one.** The ceiling is 302,000. An award spends 100,000 and
   was invoiced 150,000 in each of 2024 and 2025. 2024 is due 5,000.00, and the list says 2,000.00.
   With a ceiling of 300,000 it says that there's nothing to send. This is NOTES.md's open question.
3. **A mistyped invoice year bills the year again.** An award spends 100,000 in 2024, and its invoice
   of 155,000 has the `fiscal_year` 24. The list has -155,000.00 for 24 and 155,000.00 for 2024.
   Should a year far from any of the award's expenses be refused?
4. **A refund that names nothing can pay the sponsor money that it never spent.** An award spends
   10,000 in 2023, gets it all back in 2024 with no `reverses`, and has no invoices. The list comes to
   -700.00, and Remaining is 500,700.00, which is more than the ceiling. README.md warns of this, but
   the output doesn't.
5. **A refund can be credited twice for a while.** An award spends 10,000 in 2024, invoiced at 15,500.
   In 2025 a refund `reverses` it, the award spends 20,000, and the invoice is the net 14,500. Nothing
   is due in all, but the list has -15,500.00 for 2024, and the matching bill waits for 2025's rate.
   Entering the credit as its own invoice for 2024 avoids it.
6. **A reclassification that's entered twice moves twice as much.** Two copies of "move 4,000 to
   equipment" on an expense of 10,000 in 2024 leave 1,100.00 of overhead, where one leaves 3,300.00.
   Reclassifications have no ids, so a repeat can't be told from a second move.
7. **For research can go by a rate that has been replaced.** With final rates of 60% through 2030, an
   award with 340,000.00 remaining shows 226,666.66 at the provisional 50%, since that rate has no
   end. At 60% the money buys 212,500.00, so spending what's shown passes the ceiling by 22,666.66.
8. **A year with no `*` can still change.** The ceiling is 300,000, and only 2024 is final. An award
   spends 100,000 in each of 2023 and 2024, and was invoiced 150,000 and 140,000. The list bills
   10,000.00 for 2024. Once 2023 is final at 60%, it credits that back and bills it for 2023.
9. **In the library, `to_send` lists an award twice if it's given its settlement twice.** An award
   with a ceiling of 105 got two bills of 105.00. The command can't do this.

## 2027-01-09, at f44c3b3
**No wrong figure found, and one very small bug, in an exit code.** This review looked where the one
above didn't:

- 1,000 random awards, each followed through five runs as its final rates came in out of order, with
  the lines entered each time. In 265 runs the ceiling cut a bill. No bill passed a ceiling, and every
  account ended at 0.00. The worksheet always matched `--json`, and shuffling the books never changed
  it. In the library, settlements saved as JSON and read back gave the same lines.
- 20,000 spellings of an amount and 40,000 damaged books, against another JSON parser. Each was read
  rightly or refused. Also nulls, escaped and repeated names, other encodings, the most extreme
  invoice years, odd award ids, and which entry each of 14 mistakes is blamed on.
- 500,000 awards, and 200,000 activities (under 6 seconds), a file of 1.1 GB, and eight million
  expenses (18 seconds and 8.3 GB with `--json`, which printed 2.8 GB).

### Bug
1. **`--help` exits with 101 if its output is lost.** Run `tmp/main --help > /dev/full`. README.md
   says that the command exits "with 3 if output was lost", as it does for a report. It printed "The
   program couldn't write its standard output." and exited with 101. No figure is affected.

### For the owner to decide
These go on from the list above, with the same defaults. Each follows the written rules. "The usual
award" spends 100,000 on 2024-03-01 and was invoiced 150,000 for 2024, so its list is 5,000.00.

10. **A mistyped expense date pays the sponsor back.** Date the usual award's expense 2042-03-01. The
    list has just -150,000.00 for 2024, since the matching bill waits in a year with a `*`. The
    summary's Due is 0.00. Should a credit wait if its year has no expenses at all?
11. **Books without their old expenses bill past the ceiling.** The ceiling is 150,000. An award pays
    one subcontract 100,000 in each of 2023 and 2024, and was invoiced 112,000 for 2023. The list
    rightly has 38,000.00. With 2023's expense and invoice archived it has 113,750.00, which takes
    the sponsor to 225,750.00. With just the expense archived, it also credits all of 2023. NOTES.md
    asks for all of an award's expenses, but README.md doesn't, and the books can't say when it began.
12. **A final rate with no `through` makes every later year final.** Leave it off 2024's 55%, and let
    the usual award spend and be invoiced the same in 2025. The list bills 5,000.00 for 2025 too,
    with no `*` anywhere. Should a final rate have to end?
13. **A returned part that was reclassified still bears overhead.** Of 10,000 of equipment in 2024,
    4,000 is moved to supplies. Those supplies are returned, by a refund that `reverses` the expense.
    The refund stays in equipment, so the sponsor is billed 2,200.00 of overhead on goods that went
    back. A refund can't say which part it returns. Deleting the reclassification gives 0.00.
14. **A reclassification whose `amount` is null moves everything.** An export may write that for an
    empty cell. With one to equipment, the usual award's list is -50,000.00. An amount of "" is refused.
15. **A rate written as a fraction is taken as a percentage.** With 0.55 for 2024's 55%, the usual
    award's list is -49,450.00. Should a final rate that far from the provisional one be refused?
16. **A second `--award` replaces the first.** `--to-send --award A --award B` exits with 0, and has
    only B's lines and total, so A looks as if it had nothing to send. A second file is refused.
17. **An excluded expense can hold back its whole year.** The final rate for 2024 is 45%, and ends on
    December 30. The usual award also buys 1.00 of equipment on December 31, and is invoiced for it.
    No rate can change that year's due of -5,000.00, but it has a `*`, so there's nothing to send.
18. **A renewal that's entered as a new award gets a new first portion.** A subcontract is paid 25,000
    in 2023, and 25,000 under the renewal in 2024. The second bears 13,750.00 of overhead, where under
    one award it bears none. Only NOTES.md warns of this.
