#!/usr/bin/env python3
"""Reconciles a million expenses over thirty years with the built program, $PROGRAM.

It then gives one award many years, each with its own rate period and invoices, so any step that
goes through all of the charges, lines or invoices for each year would take far too long.
"""
import json
import os
import subprocess


def expect_rows(option, expected):
    command = [os.environ["PROGRAM"], "books.json", option]
    rows = subprocess.check_output(command, text=True, timeout=60).splitlines()[1:]
    assert len(rows) == len(expected), f"expected {len(expected)} rows, but got {len(rows)}"
    for row, cells in zip(rows, expected):
        assert row.split() == cells, f"expected {cells}, but got {row}"


def expect_years(years, per_year):
    """Each year has `per_year` expenses of 1,000 at a final 60%, and every tenth was invoiced."""
    entries = [(f"E{n}", years[n % len(years)]) for n in range(len(years) * per_year)]
    books = {
        "rules": {"categories": {"pay": "charged"}, "first_portion": 0, "fiscal_year_starts": 7},
        "provisional_rates": [{"activity": "research", "from": "0001-01-01", "percent": 50}],
        "final_rates": [
            {"activity": "research", "from": f"{year}-01-01", "through": f"{year}-12-31", "percent": 60}
            for year in years
        ],
        "awards": [{"id": "A", "ceiling": 10**10, "rate": {"activity": "research"}}],
        "expenses": [
            {"id": id, "award": "A", "date": f"{year}-03-01", "amount": 1000, "category": "pay"}
            for id, year in entries
        ],
        "invoices": [
            {"id": id, "award": "A", "amount": 1500, "fiscal_year": year}
            for id, year in entries[: len(entries) // 10]
        ],
    }
    with open("books.json", "w") as file:
        file.write(json.dumps(books))

    def amounts(count):
        return [f"{count * each:,}.00" for each in [1000, 600, 0, 1600, 100, 150, 1450]]

    expected = [[label, str(year), *amounts(per_year)] for label in ["A", "Total"] for year in years]
    expect_rows("--years", [*expected, ["Total", *amounts(len(entries))]])

    expected = [["A", str(year), amounts(per_year)[-1]] for year in years]
    expect_rows("--to-send", [*expected, ["Total", amounts(len(entries))[-1]]])


expect_years(range(2000, 2030), per_year=33_340)
expect_years(range(1000, 10_000), per_year=30)
