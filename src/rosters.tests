import ./records { Coverage }
import ./samples { date, span }

// Ray is covered through 2021 by two records that touch, and Mia for the year after.
fn example() -> Roster {
  covers: List<Coverage> = [
    Coverage { member: "Ray", from: date("2021-01-01"), through: date("2021-12-31") },
    Coverage { member: "Mia", from: date("2022-01-01"), through: date("2022-12-31") },
    Coverage { member: "Ray", from: date("2020-01-01"), through: date("2020-12-31") },
  ]
  Roster.of(Plan { name: "Fund", holder: "Ray", covers })
}

test "a member's records that touch are one run, which nobody else's carries on" {
  expect example().days_covering("Ray") == [span("2020-01-01", "2021-12-31")]
  expect example().covered_since("Ray", date("2021-12-31")) == date("2020-01-01")
  expect example().covered_since("Ray", date("2022-01-01")) is none
  expect example().covered_since("Mia", date("2022-01-01")) == date("2022-01-01")
}

test "coverage that began before a day is older than it until that run ends" {
  expect example().days_of_older_coverage(date("2020-01-01")).is_empty()

  start = date("2020-01-02")
  expect example().days_of_older_coverage(start) == [span("2020-01-01", "2021-12-31")]
  expect example().has_older_coverage(start, date("2021-12-31"))
  expect not example().has_older_coverage(start, date("2022-01-01"))
}
