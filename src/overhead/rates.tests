import ./helpers { day, research }

// The provisional rates are out of order, and leave out 2024. Only half of 2023 is final.
fn percent_on(stage: Stage, date: Str, award_rate: AwardRate = :activity("research")) -> Percent? {
  schedule = Schedule(
    [
      research("2025-01-01", "", 52),
      Rate { ..research("2020-01-01", "", 26), activity: "fieldwork" },
      research("2023-01-01", "2023-12-31", 50),
    ],
    [research("2023-01-01", "2023-06-30", 55)],
  )

  schedule.rate_on(award_rate, stage, day(date)).map(rate => rate.percent)
}

test "a rate covers both of its dates, and none outside them" {
  expect percent_on(:provisional, each("2023-01-01", "2023-12-31")) == 50
  expect percent_on(:provisional, each("2025-01-01", "9999-12-31")) == 52
  expect percent_on(each(Stage.all), each("2022-12-31", "2024-01-01", "2024-12-31")) is none
}

test "a date keeps its provisional rate until it has a final one" {
  expect percent_on(:final, "2023-06-30") == 55
  expect percent_on(:final, "2023-07-01") == 50
}

test "each activity has its own rates" {
  expect percent_on(:final, "2023-06-30", :activity("fieldwork")) == 26
  expect percent_on(:final, "2023-06-30", :activity("teaching")) is none
}

test "a locked rate applies on any date" {
  expect percent_on(each(Stage.all), each("2023-06-30", "2024-06-30"), :locked(8)) == 8
}

test "two rates for one day are refused" {
  earlier = research("2023-01-01", each("2023-06-30", ""), 50)
  later = research("2023-06-30", "2023-12-31", 55)
  expect Schedule([later, earlier], []) fails RateProblem.overlap(:provisional, _, _)
  expect Schedule([earlier], [earlier, later]) fails RateProblem.overlap(:final, _, _)
}

test "a rate that ends before it starts is refused" {
  backward = research("2023-01-02", "2023-01-01", 50)
  expect Schedule([backward], []) fails RateProblem.ends_before_start(:provisional, _)
}

test "a final rate for an unknown activity is refused" {
  rate = research("2023-01-01", "", 50)
  expect Schedule(
    [rate],
    [Rate { ..rate, activity: "reserch" }],
  ) fails RateProblem.never_provisional(_)
}
