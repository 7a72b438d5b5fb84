#!/usr/bin/env python3
"""Settles a large university's books with the built program, $PROGRAM, and checks the totals.

Half of the expenses are on one award, and every expense has a subcontract of its own or is
reclassified, so any step that's quadratic in those would take far too long. It then settles
books in which two thirds of the expenses are refunds that name another, and books in which
many awards have many rate periods ahead of them.
"""
import datetime
import json
import os
import subprocess
import sys

EXPENSES = int(sys.argv[1]) if len(sys.argv) > 1 else 400_000
AWARDS = 5000
YEARS = range(2000, 2025)

awards = [
    {"id": f"A{n}", "ceiling": 10**10, "rate": {"activity": "research"}, "subcontracts": []}
    for n in range(AWARDS)
]
expenses, reclassifications = [], []
for n in range(EXPENSES):
    award = awards[0 if n < EXPENSES // 2 else n % AWARDS]
    date = f"{YEARS[n % len(YEARS)]}-{n % 12 + 1:02}-{n % 28 + 1:02}"
    expense = {"id": f"E{n}", "award": award["id"], "date": date, "amount": 1000, "category": "pay"}
    if n % 2:
        expense["subcontract"] = f"S{n}"
        award["subcontracts"].append(f"S{n}")
    else:
        reclassifications.append({"expense": f"E{n}", "amount": 400, "category": "equipment"})
    expenses.append(expense)

books = {
    "rules": {"categories": {"pay": "charged", "equipment": "excluded"}, "first_portion": 200},
    "provisional_rates": [{"activity": "research", "from": "2000-01-01", "percent": 50}],
    "final_rates": [
        {"activity": "research", "from": f"{year}-01-01", "through": f"{year}-12-31", "percent": 60}
        for year in YEARS
    ],
    "awards": awards,
    "expenses": expenses,
    "reclassifications": reclassifications,
}


def expect_totals(*amounts):
    """The summary's totals begin with these, from the final base on."""
    with open("books.json", "w") as file:
        json.dump(books, file)

    output = subprocess.check_output([os.environ["PROGRAM"], "books.json"], text=True, timeout=60)
    totals = output.splitlines()[-1].split()
    expected = ["Total", *(f"{amount:,}.00" for amount in amounts)]
    assert totals[: len(expected)] == expected, f"expected {expected}, but got {totals}"


# Each pair of expenses has a base of 1,200 at 50% before, and of 800 at 60% after.
pairs = EXPENSES // 2
expect_totals(pairs * 800, pairs * (480 - 600))

# One purchase has many refunds and many reclassifications. Each of the others has one of each.
groups = EXPENSES // 3
purchase = {"award": "A0", "date": "2000-01-01", "amount": 1000, "category": "pay"}
refund = {**purchase, "date": "2030-01-01", "amount": -100}
books["expenses"], books["reclassifications"] = [], []
for n in range(groups):
    books["expenses"] += [
        {**refund, "id": f"Q{n}", "reverses": "big"},
        {**refund, "id": f"R{n}", "reverses": f"P{n}"},
        {**purchase, "id": f"P{n}"},
    ]
    books["reclassifications"] += [
        {"expense": "big", "amount": 400, "category": "equipment"},
        {"expense": f"P{n}", "category": "equipment"},
    ]
books["expenses"].append({**purchase, "id": "big", "amount": groups * 1000})

# Each group has a base of 1,800 at 50% before, and of 500 at 60% after.
expect_totals(groups * 500, groups * (300 - 900))

# Every other day has a final rate of its own, and they fall from 60%. No award has spent anything.
count = EXPENSES // 4
days = [str(datetime.date(2000, 1, 1) + datetime.timedelta(2 * n)) for n in range(count)]
books["final_rates"] = [
    {"activity": "research", "from": day, "through": day, "percent": round(60 - 10 * n / count, 4)}
    for n, day in enumerate(days)
]
books["awards"] = [{"id": f"A{n}", "ceiling": 160, "rate": {"activity": "research"}} for n in range(count)]
books["expenses"], books["reclassifications"] = [], []
expect_totals(0, 0, count * 160, count * 100)
