import ./samples { changed, date, example_family, medicare_family, refusal_of }

test "the example family is read, and dates that are left out are open" {
  supplied = read(example_family)
  expect supplied.plans[0].covers[1]
    == Coverage { member: "Mia", from: date("2024-04-01"), through: last_day }
  expect supplied.relationships[0].days.value == Span { through: date("2026-06-30") }
  expect supplied.relationships[1].days.value == Span {}
}

test "a record that makes no sense is refused, with its place" {
  (piece, replacement, place, why) = each(
    ("2025-09-30", "2015-12-31", "plans[2].covers[0]", "is before"),
    (`"2026-10-01"`, `"2026-10-01", "through": "2026-09-30"`, "court_orders[0]", "is before"),
    ("2025-09-30", "2025-02-30", "plans[2].covers[0].through", "date"),
    (`"through": "2025-09-30"`, `"until": "2025-09-30"`, "plans[2].covers[0]", "isn't allowed"),
    (`"through": "2024-03-31"`, `"until": "2024-03-31"`, "plans[2].employment[0]", "isn't allowed"),
    (`, "from": "2016-01-01"`, "", "plans[2].covers[0]", "from"),
    ("continuation", "child", "plans[2].employment[1]", "must be active"),
    ("spouse", "holder", "relationships[0].is", "must be spouse"),
    (`"person": "Dana"`, `"person": "Ray"`, "relationships[0]", "someone else"),
    (`["Dana"]`, "[]", "custody[1]", "household"),
    ("sole_custody", "joint_custody", "custody[1]", "household"),
    ("Acme Paving", `Acme\nPaving`, "plans[2].name", "one line"),
  )
  message = refusal_of(() => read(changed(example_family, [(piece, replacement)])))
  expect message.contains(place) and message.contains(why)
}

// The claims read these tables as the code does, so no proof checks them.
test "a status, a size or a relationship gives the trait of the same name" {
  expect Status.all.all(it => it.as_trait.name == it.name)
  expect Headcount.all.all(it => it.as_trait.name == it.name)
  expect Kinship.all.all(it => it.as_trait.name == it.name)
}

test "a reason for Medicare is refused with its place, unless it fits its plan and has its dates" {
  (kind, record, expected) = each(
    ("medicare", `{"reason": "age"}`, "accepted"),
    ("medicare", `{"reason": "esrd", "from": "0000-01-01"}`, "accepted"),
    ("private", "", "accepted"),
    ("private", `{"reason": "age"}`, `"plans[1]": only a Medicare plan`),
    ("medicaid", `{"reason": "age"}`, `"plans[1]": only a Medicare plan`),
    ("medicare", `{"reason": "esrd"}`, `"plans[1].entitlement[0]": an `),
    ("medicare", `{"reason": "age", "from": null}`, `"plans[1].entitlement[0].from"`),
    (
      "medicare",
      `{"reason": "age", "from": "2020-01-02", "through": "2020-01-01"}`,
      `"plans[1].entitlement[0]": `,
    ),
  )
  holder = `"holder": "Dana",`
  fields = "{holder} \"kind\": \"{kind}\", \"entitlement\": [{record}],"
  source = changed(example_family, [(holder, fields)])
  expect refusal_of(() => read(source)).starts_with(expected)
}

test "an age limit is refused, with its place, anywhere but in a plan's `covers`" {
  (source, field, place) = each(
    (example_family, `"people":`, ""),
    (example_family, `"born":`, "people[0]."),
    (example_family, `"holder":`, "plans[0]."),
    (example_family, `"status":`, "plans[0].employment[0]."),
    (medicare_family, `"size":`, "plans[2].employer_size[0]."),
    (medicare_family, `"reason":`, "plans[1].entitlement[0]."),
    (example_family, `"is":`, "relationships[0]."),
    (example_family, `"arrangement":`, "custody[0]."),
    (example_family, `"responsible":`, "court_orders[0]."),
  )
  expect read(source.replace(field, `"until_age": 26, ` + field)) fails json.Error { path, .. }
    and path == "{place}until_age"
}
