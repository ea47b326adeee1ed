import ./samples { changed, date, example_family, medicare_family, span }

fn history_of(source: Str) -> History {
  supplied = records.read(source)
  History.of(supplied, supplied.plans.map(plan => Roster.of(plan)))
}

test "a fact holds from its first day through its last, and is unknown outside them" {
  history = history_of(example_family)
  expect history.trait_on(:employment("Acme Paving"), "Ray", date("2024-03-31")) == :active
  expect history.trait_on(:employment("Acme Paving"), "Ray", date("2024-04-01")) == :continuation
  expect history.trait_on(:court_order("Mia"), "Ray", date("2026-09-30")) is none
  expect history.contradictions().is_empty()
}

test "custody and court orders depend on who holds the plan" {
  history = history_of(example_family)
  day = date("2026-10-01")
  expect history.trait_on(:custody("Mia"), "Dana", day) == :custodial
  expect history.trait_on(:custody("Mia"), "Ray", day) == :noncustodial
  expect history.trait_on(:court_order("Mia"), "Dana", day) == :not_responsible
  expect history.trait_on(:court_order("Mia"), "Ray", day) == :responsible
  without_order = history_of(changed(example_family, [(`["Ray"]`, "[]")]))
  expect without_order.trait_on(:court_order("Mia"), "Ray", day) == :no_court_order
}

test "only a marriage holds in both directions" {
  history = history_of(example_family)
  expect history.trait_on(:relationship("Ray", "Dana"), "Dana", date("2020-01-01")) == :spouse
  expect history.trait_on(:relationship("Ray", "Mia"), "Mia", date("2020-01-01")) is none
}

test "a fact is unknown on the days when records disagree, and those are reported" {
  history = history_of(changed(example_family, [(`"from": "2026-07-01"`, `"from": "2026-06-15"`)]))
  expect history.contradictions()
    == [Contradiction { fact: :custody("Mia"), days: span("2026-06-15", "2026-06-30") }]
  expect history.trait_on(:custody("Mia"), "Ray", date("2026-06-14")) == :parents_together
  expect history.trait_on(:custody("Mia"), "Ray", date(each("2026-06-15", "2026-06-30"))) is none
  expect history.trait_on(:custody("Mia"), "Ray", date("2026-07-01")) == :noncustodial
}

test "records that say the same in other words don't disagree" {
  twice = `["Ray", "Dana", "Ray"]}, {"child": "Mia", "responsible": ["Dana", "Ray"]`
  history = history_of(changed(example_family, [(`["Ray"]`, twice)]))
  expect history.contradictions().is_empty()
  expect history.trait_on(:court_order("Mia"), "Dana", date("2027-01-01")) == :responsible
}

test "an employer's size is unknown on the days when records disagree" {
  sizes = `"employer_size": [{"size": "under_20", "through": "2026-01-01"},`
    + `{"size": "at_least_100", "from": "2026-01-01"}],`
  history =
    history_of(changed(example_family, [(`"holder": "Dana",`, `"holder": "Dana", ` + sizes)]))
  fact: Fact = :employer_size("County Schools")
  expect history.trait_on(fact, "Dana", date("2025-12-31")) == :under_20
  expect history.trait_on(fact, "Dana", date("2026-01-01")) is none
  expect history.trait_on(fact, "Dana", date("2026-01-02")) == :at_least_100
  expect history.contradictions()
    == [Contradiction { fact, days: span("2026-01-01", "2026-01-01") }]
}

test "a reason that doesn't fit the age is ruled out, and so is a late day of joining" {
  late = `"name": "Fund", "held_since": "1990-01-02",`
  history =
    history_of(changed(medicare_family, [("2023-07-01", "2023-06-30"), (`"name": "Fund",`, late)]))
  (fact, days) = each(
    (Fact.entitlement("Ray"), span("2023-06-30", "2023-06-30")),
    (Fact.held_since("Fund"), span("1990-01-01", "9999-12-31")),
  )
  expect history.contradictions().has(Contradiction { fact, days })
  for day in ["1989-12-31", "1990-01-01", "2023-06-29", "2023-06-30", "2023-07-01"] {
    expect history.is_ruled_out(fact, date(day)) == days.has(date(day))
  }
}
