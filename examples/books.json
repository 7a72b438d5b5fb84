{
  "rules": {
    "categories": {
      "salaries": "charged",
      "supplies": "charged",
      "equipment": "excluded",
      "tuition": "excluded",
      "subcontracts": "subcontract"
    },
    "first_portion": 25000
  },
  "provisional_rates": [
    {"activity": "on-campus", "from": "2023-07-01", "percent": 52}
  ],
  "final_rates": [
    {"activity": "on-campus", "from": "2023-07-01", "through": "2024-06-30", "percent": 55.5},
    {"activity": "on-campus", "from": "2024-07-01", "through": "2025-06-30", "percent": 54}
  ],
  "awards": [
    {"id": "CORAL", "ceiling": 500000, "rate": {"activity": "on-campus"}, "subcontracts": ["reef-lab"]},
    {"id": "GLACIER", "ceiling": 153000, "rate": {"activity": "on-campus"}},
    {"id": "POLLEN", "ceiling": 90000, "rate": {"locked_percent": 10}}
  ],
  "expenses": [
    {"id": "E1", "award": "CORAL", "date": "2023-10-31", "amount": 100000, "category": "salaries"},
    {"id": "E2", "award": "CORAL", "date": "2024-02-12", "amount": 40000, "category": "equipment"},
    {"id": "E3", "award": "CORAL", "date": "2024-05-20", "amount": 18000, "category": "subcontracts", "subcontract": "reef-lab"},
    {"id": "E4", "award": "CORAL", "date": "2024-11-04", "amount": 30000, "category": "subcontracts", "subcontract": "reef-lab"},
    {"id": "E5", "award": "CORAL", "date": "2025-09-30", "amount": 20000, "category": "salaries"},
    {"id": "E6", "award": "GLACIER", "date": "2024-03-29", "amount": 100000, "category": "salaries"},
    {"id": "E7", "award": "POLLEN", "date": "2024-08-15", "amount": 50000, "category": "supplies"},
    {"id": "E8", "award": "POLLEN", "date": "2024-09-02", "amount": -1200.50, "category": "supplies"}
  ],
  "reclassifications": [
    {"expense": "E7", "amount": 12000, "category": "equipment"}
  ]
}
