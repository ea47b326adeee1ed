// The records go through `Family.of`, as a caller's do. stepparents.tests covers the last check.
import ./families { Family }
import ./records { Entitlement, Kind, Plan, Reason }
import ./samples { age_limit_family, changed, date, example_family, refusal_of }
import ./spans { last_day }

test "a name can't stand for two people or two plans" {
  two_rays = records.read(changed(example_family, [(`"name": "Dana"`, `"name": "Ray"`)]))
  expect refusal_of(() => Family.of(two_rays)) == "\"Ray\" is listed twice in `people`"
  two_funds = records.read(changed(example_family, [("Acme Paving", "Laborers Fund")]))
  expect refusal_of(() => Family.of(two_funds)) == "\"Laborers Fund\" is listed twice in `plans`"
}

test "a person who isn't listed is refused, wherever they're mentioned" {
  (piece, name) = each(
    (`"holder": "Dana"`, "Dana"),
    (`"member": "Mia", "from": "2024`, "Mia"),
    (`"member": "Mia", "from": "2019`, "Mia"),
    (`"person": "Dana"`, "Dana"),
    (`"of": "Dana"`, "Dana"),
    (`"child": "Mia", "arrangement": "parents_together"`, "Mia"),
    (`"child": "Mia", "arrangement": "sole_custody"`, "Mia"),
    (`"household": ["Dana"`, "Dana"),
    (`"child": "Mia", "responsible"`, "Mia"),
    (`"responsible": ["Ray"`, "Ray"),
  )
  supplied = records.read(changed(example_family, [(piece, piece.replace(name, "Zed"))]))
  expect refusal_of(() => Family.of(supplied)) == "\"Zed\" isn't listed in `people`"
}

test "any plan's coverage of anyone before their birth is refused, though it's built without JSON" {
  var supplied = records.read(example_family)
  at = each(0..supplied.plans.size)
  person = supplied.people[each(0..supplied.people.size)]
  born = person.born else panic("the example gives every birth")
  supplied.plans[at].covers.push(Coverage { member: person.name, from: born })
  _ = Family.of(supplied)

  eve = spans.day_before(born) else panic("it isn't the calendar's first day")
  supplied.plans[at].covers.push(Coverage { member: person.name, from: eve, through: eve })
  expect Family.of(supplied) fails :covered_before_birth(plan, member, from, birth)
    and (plan, member, from, birth) == (supplied.plans[at].name, person.name, eve, born)
}

test "a plan that's held from before its holder's birth is refused, whoever else is younger" {
  var supplied = records.read(example_family)
  supplied.plans[2].held_since = date("1979-07-02")
  _ = Family.of(supplied)

  supplied.plans[2].held_since = date("1979-07-01")
  expect Family.of(supplied) fails :held_before_birth(plan, holder, since, born)
    and "{plan} {holder} {since} {born}" == "Acme Paving Ray 1979-07-01 1979-07-02"

  supplied.people[0].born = none
  _ = Family.of(supplied)
}

fn own_plan(name: Name, holder: Name, kind: Kind, year: Str) -> Plan {
  coverage = Coverage { member: holder, from: date("{year}-01-01"), through: date("{year}-12-31") }
  Plan { name, holder, kind, covers: [coverage] }
}

test "only kidney failure is refused for starting before its holder's birth, even if it has ended" {
  reason = each(Reason.all)
  var supplied = records.read(example_family)
  supplied.plans.push(own_plan("Medicare", "Ray", :medicare, "2020"))
  supplied.plans[3].entitlement.push(Entitlement { reason, from: date("1979-07-02") })
  _ = Family.of(supplied)

  eve = date("1979-07-01")
  supplied.plans[3].entitlement.push(Entitlement { reason, from: eve, through: eve })
  if reason == :esrd {
    expect Family.of(supplied) fails :esrd_before_birth(plan, holder, from, born)
      and "{plan} {holder} {from} {born}" == "Medicare Ray 1979-07-01 1979-07-02"
  } else {
    _ = Family.of(supplied)
  }

  supplied.people[0].born = none
  _ = Family.of(supplied)
}

fn with_plans(more: [Plan]) -> Family {
  var supplied = records.read(example_family)
  supplied.plans.extend(more)
  Family.of(supplied)
}

test "only Medicare is refused for covering someone besides its holder" {
  var plan = own_plan("New", "Ray", each(Kind.all), "2020")
  plan.covers.push(Coverage { member: "Dana", from: date("2020-01-01") })
  if plan.kind == :medicare {
    expect with_plans([plan]) fails :shared_medicare("New", "Dana")
  } else {
    _ = with_plans([plan])
  }
}

test "nobody holds two Medicare plans, even in different years" {
  first = own_plan("First", "Ray", :medicare, "2020")
  expect with_plans([first, own_plan("Second", "Ray", :medicare, "2024")]) fails :second_medicare(
    "Second",
    "Ray",
  )
  _ = with_plans([first, own_plan("Second", "Dana", :medicare, "2020")])
  _ = with_plans([
    own_plan("A", "Ray", :medicaid, "2020"),
    first,
    own_plan("B", "Ray", :medicaid, "2020"),
  ])
}

test "a limit needs its member's birth date, even beside a `through`, and nobody else's" {
  var supplied = records.read(age_limit_family)
  supplied.plans[0].covers[0].through = each(date("2005-01-01"), last_day)
  supplied.people[0].born = none
  _ = Family.of(supplied)

  supplied.people[2].born = none
  expect Family.of(supplied) fails :age_without_birth("Fund", "Mia")
}

test "a record can start on its limit's last day, and no later" {
  var supplied = records.read(age_limit_family)
  supplied.plans[0].covers[0].from = date("2026-10-31")
  _ = Family.of(supplied)

  supplied.plans[0].covers[0].from = date("2026-11-01")
  expect Family.of(supplied) fails :aged_out_before_start(plan, member, from, limit)
    and "{plan} {member} {from} {limit}" == "Fund Mia 2026-11-01 2026-10-31"
}

test "a child in her own care is refused, though it's built without JSON" {
  var supplied = records.read(example_family)
  supplied.custody[1].household = ["Mia"]
  expect Family.of(supplied) fails :alone_in_household("Mia")

  supplied.custody[1].household.push("Dana")
  _ = Family.of(supplied)

  supplied.court_orders[0].responsible.push("Mia")
  expect Family.of(supplied) fails :responsible_for_self("Mia")
}
