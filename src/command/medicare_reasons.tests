// Why someone has Medicare: age, a disability, or kidney failure and its thirty months.
import server/scenarios
import ../main { contradictions, outline, run_on }
import ../samples { changed, medicare_family }

const by_age = `{"reason": "age"}`
const by_disability = `{"reason": "disability"}`
const large_employer = `{"size": "at_least_100"}`

test "the reason for Medicare is asked for if it's left out or disputed" with scenarios {
  waiting = """
    2027-01-07: OPEN, no order yet for Fund, Medicare, School
    Question: Why does Ray have Medicare?
    Fund and Medicare: rule 4 (Kidney failure) could apply, but lacks a fact
    Fund and School: rule 7 (Either side of Medicare) could apply, but lacks a fact
    Medicare and School: rule 2 (Working aged) could apply, but lacks a fact
    """
  left_out = changed(medicare_family, [(`"entitlement": [` + by_age + "],", "")])
  expect outline(run_on(left_out, "--on 2027-01-07"), "Ray", :rulings) == "exit 1\n{waiting}"

  disputed = changed(medicare_family, [(by_age, by_age + `, {"reason": "disability"}`)])
  expect outline(run_on(disputed, "--on 2027-01-07"), "Ray", :rulings) == """
    exit 1
    {contradictions}
    All dates: Why does Ray have Medicare?
    {waiting}
    """
}

test "under a disability, the order changes when the employer reaches 100" with scenarios {
  sizes = `{"size": "from_20_to_99", "through": "2026-12-31"}, `
    + `{"size": "at_least_100", "from": "2027-01-01"}`
  disabled: List<(Str, Str)> = [(by_age, by_disability), (large_employer, sizes)]
  younger = disabled + [("1958-07-02", "1968-07-02")]
  shown = run_on(changed(medicare_family, younger), "--from 2026-01-01 --through 2033-06-30")
  expect outline(shown, "Ray", :rulings) == """
    exit 0
    The order changes on 2027-01-01.
    2026-01-01 through 2026-12-31: Medicare, then Fund, then School
    Medicare before Fund, by rule 5 (Medicare first)
    Fund before School, by rule 8 (Own plan first)
    Medicare before School, by rule 5 (Medicare first)
    2027-01-01 through 2033-06-30: School, then Medicare, then Fund
    Medicare before Fund, by rule 5 (Medicare first)
    School before Fund, by rule 7 (Either side of Medicare)
    School before Medicare, by rule 3 (Disability)
    """

  // The record has no end, so it goes stale at 65.
  for (changes, stale, from) in [
    (younger, "2033-07-01", "2033-07-01"),
    (disabled, "2023-07-01", "2027-01-01"),
  ] {
    expect outline(run_on(changed(medicare_family, changes), "--from {from}"), "Ray", :orders)
      == """
        exit 1
        {contradictions}
        From {stale}: Why does Ray have Medicare?
        From {from}: OPEN, no order yet for Fund, Medicare, School
        Question: Why does Ray have Medicare?
        """
  }
}

// Ray has had Medicare since 2020 for these reasons, and his wife's employer has 20 to 99
// employees.
fn with_reasons(reasons: Str) -> Text {
  changed(medicare_family, [
    ("at_least_100", "from_20_to_99"),
    ("2023-07-01", "2020-01-01"),
    (by_age, reasons),
  ])
}

test "a disability is a contradiction from the day that Medicare by age begins" with scenarios {
  (born, eve, first) = each(
    ("1958-07-02", "2023-06-30", "2023-07-01"),
    ("1958-07-31", "2023-06-30", "2023-07-01"),
    ("1958-07-01", "2023-05-31", "2023-06-01"),
    ("1958-01-01", "2022-11-30", "2022-12-01"),
    ("1960-02-29", "2025-01-31", "2025-02-01"),
  )
  family = changed(with_reasons(by_disability), [("1958-07-02", born)])
  expect outline(run_on(family, "--from 2020-01-01"), "Ray", :orders) == """
    exit 1
    {contradictions}
    From {first}: Why does Ray have Medicare?
    The order changes on {first}.
    2020-01-01 through {eve}: Medicare, then Fund, then School
    From {first}: OPEN, no order yet for Fund, Medicare, School
    Question: Why does Ray have Medicare?
    """
}

test "age is a contradiction on the days that Medicare covers before it could begin"
    with scenarios {
  expect outline(run_on(with_reasons(by_age), "--from 2019-01-01"), "Ray", :orders) == """
    exit 1
    {contradictions}
    2020-01-01 through 2023-06-30: Why does Ray have Medicare?
    The order changes on 2020-01-01, 2023-07-01.
    2019-01-01 through 2019-12-31: Fund, then School
    2020-01-01 through 2023-06-30: OPEN, no order yet for Fund, Medicare, School
    Question: Why does Ray have Medicare?
    From 2023-07-01: School, then Medicare, then Fund
    """
}

test "a disability stands before Medicare by age begins, or if the birth is left out"
    with scenarios {
  expect outline(run_on(with_reasons(by_disability), "--on 2023-06-30"), "Ray", :orders)
    == "exit 0\n2023-06-30: Medicare, then Fund, then School"

  without_birth = changed(with_reasons(by_disability), [(`, "born": "1958-07-02"`, "")])
  expect outline(run_on(without_birth, "--from 2020-01-01"), "Ray", :orders)
    == "exit 0\nFrom 2020-01-01: Medicare, then Fund, then School"
}

test "a disability may give way to age, and kidney failure fits any age" with scenarios {
  in_turn =
    `{"reason": "disability", "through": "2023-06-30"}, {"reason": "age", "from": "2023-07-01"}`
  expect outline(run_on(with_reasons(in_turn), "--from 2020-01-01"), "Ray", :orders) == """
    exit 0
    The order changes on 2023-07-01.
    2020-01-01 through 2023-06-30: Medicare, then Fund, then School
    From 2023-07-01: School, then Medicare, then Fund
    """

  kidney_failure = with_reasons(`{"reason": "esrd", "from": "2020-01-01"}`)
  expect outline(run_on(kidney_failure, "--from 2020-01-01"), "Ray", :orders) == """
    exit 0
    The order changes on 2022-07-01.
    2020-01-01 through 2022-06-30: Fund, then School, then Medicare
    From 2022-07-01: Medicare, then Fund, then School
    """
}

// Ray's kidney failure is recorded through 2025, and again from this day.
fn with_kidney_failure(resumed: Str) -> Text {
  reasons = `{"reason": "esrd", "from": "2024-08-15", "through": "2025-12-31"}, `
    + `{"reason": "esrd", "from": "RESUMED"}`
  changed(medicare_family, [(by_age, reasons), ("RESUMED", resumed), ("2023-07-01", "2024-11-01")])
}

test "Medicare pays first after thirty months of kidney failure, on a date that no record gives"
    with scenarios {
  unbroken = run_on(with_kidney_failure("2026-01-01"), "--from 2025-01-01")
  expect outline(unbroken, "Ray", :rulings) == """
    exit 0
    The order changes on 2027-02-01.
    2025-01-01 through 2027-01-31: Fund, then School, then Medicare
    Fund before Medicare, by rule 4 (Kidney failure)
    Fund before School, by rule 8 (Own plan first)
    School before Medicare, by rule 4 (Kidney failure)
    From 2027-02-01: Medicare, then Fund, then School
    Medicare before Fund, by rule 5 (Medicare first)
    Fund before School, by rule 8 (Own plan first)
    Medicare before School, by rule 5 (Medicare first)
    """

  broken = run_on(with_kidney_failure("2026-01-02"), "--from 2026-01-02")
  expect outline(broken, "Ray", :rulings).starts_with("exit 0\nThe order changes on 2028-07-01.\n")
}

test "days on which another reason disputes kidney failure count toward its thirty months"
    with scenarios {
  reasons = `{"reason": "esrd", "from": "2023-07-01"}, `
    + `{"reason": "age", "from": "2024-01-01", "through": "2024-12-31"}`
  family = changed(medicare_family, [(by_age, reasons)])
  expect outline(run_on(family, "--from 2023-07-01"), "Ray", :orders) == """
    exit 1
    {contradictions}
    2024-01-01 through 2024-12-31: Why does Ray have Medicare?
    The order changes on 2024-01-01, 2025-01-01, 2026-01-01.
    2023-07-01 through 2023-12-31: Fund, then School, then Medicare
    2024-01-01 through 2024-12-31: OPEN, no order yet for Fund, Medicare, School
    Question: Why does Ray have Medicare?
    2025-01-01 through 2025-12-31: Fund, then School, then Medicare
    From 2026-01-01: Medicare, then Fund, then School
    """
}
