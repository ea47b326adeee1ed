import ./samples { date, span }

fn esrd(from: Str, through: Str = "9999-12-31") -> Entitlement {
  Entitlement { reason: :esrd, from: date(from), through: date(through) }
}

test last_early_day {
  date("2024-08-01") => date("2027-01-31")
  date("2024-08-31") => date("2027-01-31")
  date("2024-07-15") => date("2026-12-31")
  date("2021-09-30") => date("2024-02-29")
  date("0000-01-01") => date("0002-06-30")
  date("9997-06-30") => date("9999-11-30")
  date("9997-08-01") => date("9999-12-31")
}

test "records that touch or overlap are one run, in whatever order they're listed" {
  second = esrd(each("2026-01-01", "2025-12-31", "2024-08-15"))
  expect stages([second, esrd("2024-08-15", "2025-12-31")]) == Stages {
    early: [span("2024-08-15", "2027-01-31")],
    late: [span("2027-02-01", "9999-12-31")],
  }
}

test "a day's gap starts the count again, even if another reason fills it" {
  age = Entitlement { reason: :age }
  expect stages([esrd("2020-01-01", "2025-12-31"), age, esrd("2026-01-02")]) == Stages {
    early: [span("2020-01-01", "2022-06-30"), span("2026-01-02", "2028-06-30")],
    late: [span("2022-07-01", "2025-12-31"), span("2028-07-01", "9999-12-31")],
  }
}

test "a run that ends within its thirty months is never late" {
  (from, through) = each(("2024-08-15", "2027-01-31"), ("9999-12-31", "9999-12-31"))
  expect stages([esrd(from, through)]) == Stages { early: [span(from, through)], late: [] }
}
