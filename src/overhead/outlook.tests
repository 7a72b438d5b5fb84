import ./helpers { day, research }

fn highest(provisional: [Rate], final: [Rate], since: Str) -> Percent? {
  Outlook(Schedule(provisional, final)).highest_percent(:activity("research"), day(since))
}

// The provisional rate is 50%. Both rates start on the day that's asked about.
fn highest_of_two(provisional_end: Str, final_end: Str, final_percent: Percent) -> Percent? {
  highest(
    [research("2023-01-01", provisional_end, 50)],
    [research("2023-01-01", final_end, final_percent)],
    "2023-01-01",
  )
}

test "a higher final rate counts, whichever rate ends last" {
  expect highest_of_two(each("", "2024-01-01"), "2023-12-31", 55) == 55
  expect highest_of_two("2023-12-31", each("2023-12-31", "2024-01-01", ""), 55) == 55
  expect highest_of_two("", "", 55) == 55
}

test "a higher provisional rate counts just if it outlasts the final one" {
  expect highest_of_two(each("", "2024-01-01"), "2023-12-31", 45) == 50
  expect highest_of_two("2023-12-31", each("2023-12-31", "2024-01-01", ""), 45) == 45
  expect highest_of_two("", each("", "9999-12-31"), 45) == 45
}

test "a provisional rate counts if the final ones leave it a single day" {
  provisional = [research("2023-01-01", "", 50)]
  first = research("2023-01-01", "2024-02-28", 40)
  expect highest(provisional, [first, research("2024-03-01", "", 45)], "2023-01-01") == 50
  expect highest(provisional, [first, research("2024-03-01", "", 45)], "2024-03-01") == 45
  expect highest(provisional, [first, research("2024-02-29", "", 45)], "2023-01-01") == 45
}

test "days with no rate are skipped, and a day with only a final rate isn't" {
  provisional = [research("2023-01-01", "2023-12-31", 50), research("2026-01-01", "2026-12-31", 52)]
  expect highest(provisional, [], "2023-06-30") == 52
  expect highest(provisional, [research("2030-01-01", "2030-01-01", 70)], "2023-06-30") == 70
  expect highest(provisional, [], "2027-01-01") is none
}

test "rates can start on the first day that there is, and on the last" {
  provisional = [research("0000-01-01", "", 50)]
  expect highest(provisional, [research("0000-01-01", "", 45)], "0000-01-01") == 45
  expect highest(provisional, [research("9999-12-31", "", 45)], "9999-12-30") == 50
  expect highest(provisional, [research("9999-12-31", "", 45)], "9999-12-31") == 45
}
