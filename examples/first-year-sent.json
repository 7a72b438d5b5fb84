{
  "rules": {"categories": {"salaries": "charged"}, "first_portion": 25000, "fiscal_year_starts": 7},
  "provisional_rates": [
    {"activity": "on-campus", "from": "2023-07-01", "percent": 50}
  ],
  "final_rates": [
    {"activity": "on-campus", "from": "2023-07-01", "through": "2024-06-30", "percent": 55}
  ],
  "awards": [
    {"id": "TUNDRA", "ceiling": 500000, "rate": {"activity": "on-campus"}}
  ],
  "expenses": [
    {"id": "E1", "award": "TUNDRA", "date": "2024-03-01", "amount": 100000, "category": "salaries"},
    {"id": "E2", "award": "TUNDRA", "date": "2024-09-01", "amount": 100000, "category": "salaries"}
  ],
  "invoices": [
    {"id": "I1", "award": "TUNDRA", "amount": 150000, "fiscal_year": 2024},
    {"id": "I2", "award": "TUNDRA", "amount": 150000, "fiscal_year": 2025},
    {"id": "I3", "award": "TUNDRA", "amount": 5000, "fiscal_year": 2024}
  ]
}
