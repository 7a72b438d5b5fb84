# Reviews

## 2027-01-09, at 30e35df
**No bug found.** These were tried on the built program:

- 4,710 random books, against a model written for this review. They had refunds, reclassifications,
  subcontracts, gaps in the final rates, every starting month and 756 bills cut by a ceiling. The
  summary, `--years` and `--to-send` matched to the cent, with their totals and marks, and entering
  the lines always left nothing to send.
- Odd amounts, dates, names and options, repeated and misspelled fields, and files that were cut
  short, doubled, linked or piped from the program itself. Each was read rightly or refused.
- Two million expenses (2 to 5 seconds, and 2.3 GB, or 3.2 GB with `--json`), and 200,000 each of
  subcontracts, categories, rates, invoiced years, and refunds and parts of one expense (under 3
  seconds).
- The library, copied into another folder and called from there.

### For the owner to decide
Each of these follows the written rules, but could cost someone money, and comes with no warning.
Unless a case says otherwise, fiscal years are calendar years, the provisional rate is 50% with no
end, the final rates are 48% for 2023 and 55% for 2024, and the ceiling is 500,000.

1. **An advance is listed as a credit to send.** An award spends 100,000 in 2024, and was invoiced
   155,000 for 2024 and 40,000 ahead for 2025. `--to-send` lists -40,000.00 for 2025, which has no
   final rate, because a year with no expenses has no `*`. The ticket's case 4 wants such a line, but
   for a locked award and a past year. Should a year that no final rate covers wait?
2. **A bill that's cut looks like a whole one.** The ceiling is 302,000. An award spends 100,000 and
   was invoiced 150,000 in each of 2024 and 2025. 2024 is due 5,000.00, and the list says 2,000.00.
   With a ceiling of 300,000 it says that there's nothing to send. This is NOTES.md's open question.
3. **A mistyped invoice year bills the year again.** An award spends 100,000 in 2024, and its invoice
   of 155,000 has the `fiscal_year` 24. The list has -155,000.00 for 24 and 155,000.00 for 2024.
   Should a year far from any of the award's expenses be refused?
4. **A refund that names nothing can pay the sponsor money that it never spent.** An award spends
   10,000 in 2023, gets it all back in 2024 with no `reverses`, and has no invoices. The list comes to
   -700.00, and Remaining is 500,700.00, which is more than the ceiling. README.md warns of this, but
   the output doesn't.
5. **A refund can be credited twice for a while.** An award spends 10,000 in 2024, invoiced at 15,500.
   In 2025 a refund `reverses` it, the award spends 20,000, and the invoice is the net 14,500. Nothing
   is due in all, but the list has -15,500.00 for 2024, and the matching bill waits for 2025's rate.
   Entering the credit as its own invoice for 2024 avoids it.
6. **A reclassification that's entered twice moves twice as much.** Two copies of "move 4,000 to
   equipment" on an expense of 10,000 in 2024 leave 1,100.00 of overhead, where one leaves 3,300.00.
   Reclassifications have no ids, so a repeat can't be told from a second move.
7. **For research can go by a rate that has been replaced.** With final rates of 60% through 2030, an
   award with 340,000.00 remaining shows 226,666.66 at the provisional 50%, since that rate has no
   end. At 60% the money buys 212,500.00, so spending what's shown passes the ceiling by 22,666.66.
8. **A year with no `*` can still change.** The ceiling is 300,000, and only 2024 is final. An award
   spends 100,000 in each of 2023 and 2024, and was invoiced 150,000 and 140,000. The list bills
   10,000.00 for 2024. Once 2023 is final at 60%, it credits that back and bills it for 2023.
9. **In the library, `to_send` lists an award twice if it's given its settlement twice.** An award
   with a ceiling of 105 got two bills of 105.00. The command can't do this.
