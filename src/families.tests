import ./records { Coverage, Entitlement, Kind, Reason }
import ./samples { changed, date, example_family }

fn active_names(member: Name, day: Str) -> List<Name> {
  read(example_family).active_plans(member, date(day)).map(profile => profile.plan)
}

test "a plan is active from its first day through its last" {
  expect active_names("Ray", "2015-12-31").is_empty()
  expect active_names("Ray", "2016-01-01") == ["Acme Paving"]
  expect active_names("Ray", "2025-09-30") == ["Laborers Fund", "County Schools", "Acme Paving"]
  expect active_names("Ray", "2025-10-01") == ["Laborers Fund", "County Schools"]
}

test "a profile gathers the facts of its day" {
  expect read(example_family).active_plans("Mia", date("2026-07-01"))[1] == Profile {
    plan: "County Schools",
    holder: "Dana",
    covered_since: date("2019-09-01"),
    held_since: date("2019-09-01"),
    holder_born: date("1982-03-14"),
    coordination: :coordinates,
    relationship: :child,
    employment: :active,
    custody: :custodial,
    court_order: none,
  }
}

test "a gap in coverage starts its length again, and a renewal doesn't" {
  (earlier_end, since) = each(("2024-03-31", "2021-01-01"), ("2024-03-30", "2024-04-01"))
  mia = `{"member": "Mia", "from": "2024-04-01"}`
  earlier = `, {"member": "Mia", "from": "2021-01-01", "through": "` + earlier_end + `"}`
  family = read(changed(example_family, [(mia, mia + earlier)]))
  expect family.active_plans("Mia", date("2025-01-01"))[0].covered_since == date(since)
}

test "the day that the holder joined is the one supplied, or else comes from their own coverage" {
  day = date("2025-01-01")
  supplied =
    changed(example_family, [(`"holder": "Dana"`, `"holder": "Dana", "held_since": "2001-02-03"`)])
  expect read(supplied).active_plans("Mia", day)[1].held_since == date("2001-02-03")
  uncovered = changed(example_family, [(`{"member": "Dana", "from": "2019-09-01"},`, "")])
  expect read(uncovered).active_plans("Mia", day)[1].held_since is none
}

test "the turning points are each record's first day and the day after its last" {
  expect read(example_family).turning_points().map(day => "{day}").join(" ")
    == "0000-01-01 2016-01-01 2019-09-01 2024-04-01 2025-10-01 2026-07-01 2026-10-01"
}

test "any plan's coverage of anyone before their birth is refused, though it's built without JSON" {
  var supplied = records.read(example_family)
  at = each(0..supplied.plans.size)
  person = supplied.people[each(0..supplied.people.size)]
  born = person.born else panic("the example gives every birth")
  supplied.plans[at].covers.push(Coverage { member: person.name, from: born })
  _ = Family.of(supplied)

  eve = spans.day_before(born) else panic("it isn't the calendar's first day")
  supplied.plans[at].covers.push(Coverage { member: person.name, from: eve, through: eve })
  expect Family.of(supplied) fails :covered_before_birth(plan, member, from, birth)
    and (plan, member, from, birth) == (supplied.plans[at].name, person.name, eve, born)
}

test "a plan that's held from before its holder's birth is refused, whoever else is younger" {
  var supplied = records.read(example_family)
  supplied.plans[2].held_since = date("1979-07-02")
  _ = Family.of(supplied)

  supplied.plans[2].held_since = date("1979-07-01")
  expect Family.of(supplied) fails :held_before_birth(plan, holder, since, born)
    and "{plan} {holder} {since} {born}" == "Acme Paving Ray 1979-07-01 1979-07-02"

  supplied.people[0].born = none
  _ = Family.of(supplied)
}

test "a child in her own care is refused, though it's built without JSON" {
  var supplied = records.read(example_family)
  supplied.custody[1].household = ["Mia"]
  expect Family.of(supplied) fails :alone_in_household("Mia")

  supplied.custody[1].household.push("Dana")
  _ = Family.of(supplied)

  supplied.court_orders[0].responsible.push("Mia")
  expect Family.of(supplied) fails :responsible_for_self("Mia")
}

fn own_plan(name: Name, holder: Name, kind: Kind, year: Str) -> Plan {
  coverage = Coverage { member: holder, from: date("{year}-01-01"), through: date("{year}-12-31") }
  Plan { name, holder, kind, covers: [coverage] }
}

fn with_plans(more: [Plan]) -> Family {
  var supplied = records.read(example_family)
  supplied.plans.extend(more)
  Family.of(supplied)
}

test "a plan is private unless it says otherwise" {
  expect read(example_family).plans.all(plan => plan.kind == :private)
}

test "only Medicare is refused for covering someone besides its holder" {
  var plan = own_plan("New", "Ray", each(Kind.all), "2020")
  plan.covers.push(Coverage { member: "Dana", from: date("2020-01-01") })
  if plan.kind == :medicare {
    expect with_plans([plan]) fails :shared_medicare("New", "Dana")
  } else {
    _ = with_plans([plan])
  }
}

test "nobody holds two Medicare plans, even in different years" {
  first = own_plan("First", "Ray", :medicare, "2020")
  expect with_plans([first, own_plan("Second", "Ray", :medicare, "2024")]) fails :second_medicare(
    "Second",
    "Ray",
  )
  _ = with_plans([first, own_plan("Second", "Dana", :medicare, "2020")])
  _ = with_plans([
    own_plan("A", "Ray", :medicaid, "2020"),
    first,
    own_plan("B", "Ray", :medicaid, "2020"),
  ])
}

test "only kidney failure is refused for starting before its holder's birth, even if it has ended" {
  reason = each(Reason.all)
  var supplied = records.read(example_family)
  supplied.plans.push(own_plan("Medicare", "Ray", :medicare, "2020"))
  supplied.plans[3].entitlement.push(Entitlement { reason, from: date("1979-07-02") })
  _ = Family.of(supplied)

  eve = date("1979-07-01")
  supplied.plans[3].entitlement.push(Entitlement { reason, from: eve, through: eve })
  if reason == :esrd {
    expect Family.of(supplied) fails :esrd_before_birth(plan, holder, from, born)
      and "{plan} {holder} {from} {born}" == "Medicare Ray 1979-07-01 1979-07-02"
  } else {
    _ = Family.of(supplied)
  }

  supplied.people[0].born = none
  _ = Family.of(supplied)
}
