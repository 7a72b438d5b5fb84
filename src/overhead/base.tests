import ./helpers { day }

// Returns what's chargeable of each cost, in order of date, with a first portion of 25,000.
fn chargeable(costs: [(Str, Money, Treatment)]) -> List<Money> {
  rate = Applied { source: :locked, percent: 50 }
  charges = charges_for(
    costs.map(((date, amount, treatment)) => {
      Cost { expense: "E", date: day(date), amount, treatment, rate }
    }),
    25_000,
  )

  charges.map(charge => charge.chargeable)
}

const lab: Treatment = :subcontract("lab")

test "an excluded cost isn't chargeable" {
  expect chargeable([("2023-01-01", 70, :charged), ("2023-01-01", 80, :excluded)]) == [70, 0]
}

test "a first portion goes to the earliest costs, and isn't renewed each year" {
  costs: List<(Str, Money, Treatment)> = [
    ("2025-01-01", 30_000, lab),
    ("2023-01-01", 20_000, lab),
    ("2024-01-01", 30_000, lab),
  ]

  expect chargeable(costs) == [20_000, 5000, 0]
}

test "each subcontract has its own first portion" {
  expect chargeable([("2023-01-01", 30_000, lab), ("2023-01-01", 30_000, :subcontract("clinic"))])
    == [25_000, 25_000]
}

test "a refund comes out of the later part first, and then frees the first portion" {
  costs: List<(Str, Money, Treatment)> = [
    ("2023-01-01", 30_000, lab),
    ("2023-02-01", -4000, lab),
    ("2023-03-01", -4000, lab),
    ("2023-04-01", 9000, lab),
  ]

  expect chargeable(costs) == [25_000, 0, -3000, 3000]
}

test "a refund gives back no base that its subcontract hasn't had" {
  expect chargeable([("2023-01-01", -100, lab), ("2023-02-01", 300, lab)]) == [0, 200]
}
