import ./samples { changed, date, example_family }

fn active_names(member: Name, day: Str) -> List<Name> {
  read(example_family).active_plans(member, date(day)).map(profile => profile.plan)
}

test "a plan is active from its first day through its last" {
  expect active_names("Ray", "2015-12-31").is_empty()
  expect active_names("Ray", "2016-01-01") == ["Acme Paving"]
  expect active_names("Ray", "2025-09-30") == ["Laborers Fund", "County Schools", "Acme Paving"]
  expect active_names("Ray", "2025-10-01") == ["Laborers Fund", "County Schools"]
}

test "a profile gathers the facts of its day" {
  expect read(example_family).active_plans("Mia", date("2026-07-01"))[1] == Profile {
    plan: "County Schools",
    holder: "Dana",
    covered_since: date("2019-09-01"),
    held_since: date("2019-09-01"),
    holder_born: date("1982-03-14"),
    coordination: :coordinates,
    relationship: :child,
    employment: :active,
    custody: :custodial,
    court_order: none,
  }
}

test "a gap in coverage starts its length again, and a renewal doesn't" {
  (earlier_end, since) = each(("2024-03-31", "2021-01-01"), ("2024-03-30", "2024-04-01"))
  mia = `{"member": "Mia", "from": "2024-04-01"}`
  earlier = `, {"member": "Mia", "from": "2021-01-01", "through": "` + earlier_end + `"}`
  family = read(changed(example_family, [(mia, mia + earlier)]))
  expect family.active_plans("Mia", date("2025-01-01"))[0].covered_since == date(since)
}

test "the day that the holder joined is the one supplied, or else comes from their own coverage" {
  day = date("2025-01-01")
  supplied =
    changed(example_family, [(`"holder": "Dana"`, `"holder": "Dana", "held_since": "2001-02-03"`)])
  expect read(supplied).active_plans("Mia", day)[1].held_since == date("2001-02-03")
  uncovered = changed(example_family, [(`{"member": "Dana", "from": "2019-09-01"},`, "")])
  expect read(uncovered).active_plans("Mia", day)[1].held_since is none
}

test "the turning points are each record's first day and the day after its last" {
  expect read(example_family).turning_points().map(day => "{day}").join(" ")
    == "0000-01-01 2016-01-01 2019-09-01 2024-04-01 2025-10-01 2026-07-01 2026-10-01"
}

test "a plan is private unless it says otherwise" {
  expect read(example_family).plans.all(plan => plan.kind == :private)
}
