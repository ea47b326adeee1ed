import ./samples { changed, example_family, medicare_family, span, usual_rules }

fn report_on(source: Str, day: Str) -> Report {
  of(families.read(source), usual_rules(), span(day, day))
}

test "a timeline shows each order, its rule, the facts behind it and what's still open" {
  report = of(families.read(example_family), usual_rules())
  expect not report.is_settled()
  expect report.timeline_text(report.timelines[2]) == """
    Mia
      The order changes on 2019-09-01, 2024-04-01, 2026-07-01, 2026-10-01.
      2019-09-01 through 2024-03-31: County Schools only
      2024-04-01 through 2026-06-30: County Schools, then Laborers Fund
        County Schools before Laborers Fund, by rule 10 (Birthday rule)
          Mia is Dana's child.
          Mia is Ray's child.
          Mia's parents are together.
          Dana's birthday is March 14.
          Ray's birthday is July 2.
      2026-07-01 through 2026-09-30: OPEN, no order yet for Laborers Fund, County Schools
        Question: Has a court made anyone responsible for Mia's coverage, and whom?
        Laborers Fund and County Schools: rule 9 (Court order) could apply, but lacks a fact
      From 2026-10-01: Laborers Fund, then County Schools
        Laborers Fund before County Schools, by rule 9 (Court order)
          Mia is Ray's child.
          Mia is Dana's child.
          Ray isn't in Mia's custodial household.
          Dana is in Mia's custodial household.
          A court has made Ray responsible for Mia's coverage.
          The court's order doesn't name Dana.

    """
}

test "a member who was never covered is shown as that" {
  family = families.read(`{"people": [{"name": "Al"}, {"name": "Bo"}], "plans": []}`)
  report = of(family, [])
  expect report.text() == "Al\n  All dates: no coverage\n\nBo\n  All dates: no coverage\n"
  expect report.is_settled()
}

test "a contradiction is shown if it touches the window, even if no order depends on it" {
  source = changed(example_family, [(`"through": "2024-03-31"`, `"through": "2024-04-02"`)])
    .replace("2025-09-30", "2020-01-01")
  report = report_on(source, "2024-04-02")
  expect report.text().starts_with("""
    CONTRADICTIONS: the records give different answers to these
      2024-04-01 through 2024-04-02: What is the holder's employment status under Acme Paving?

    Ray
      2024-04-02: Laborers Fund, then County Schools
    """)
  expect not report.is_settled()
  expect report_on(source, "2024-04-03").is_settled()
}

test "a tie is shown for review" {
  report = of(families.read(example_family), [], span("2027-01-01", "2027-01-31"))
  expect not report.is_settled()
  expect report.timeline_text(report.timelines[2]) == """
    Mia
      2027-01-01 through 2027-01-31: REVIEW, no order for Laborers Fund, County Schools
        Laborers Fund and County Schools: tied, since no rule applies

    """
}

// Ray is covered by his wife's plan and his mother's. The record is one more relationship.
fn report_on_relatives(record: Str) -> Report {
  source = `
    {"people": [{"name": "Ray"}, {"name": "Dana"}, {"name": "Gran"}],
     "plans": [
       {"name": "School", "holder": "Dana", "covers": [{"member": "Ray", "from": "2020-01-01"}]},
       {"name": "Mill", "holder": "Gran", "covers": [{"member": "Ray", "from": "2010-01-01"}]}],
     "relationships": [
       {"person": "Dana", "is": "spouse", "of": "Ray"},
       {"person": "Ray", "is": "child", "of": "Gran"},
       MORE]}
    `
  family = families.read(source.replace("MORE", record))
  listed = rules.read(`[{"name": "Spouse first", "first": ["spouse"], "before": ["child"]}]`)
  of(family, listed, span("2026-06-30", "2026-07-01"))
}

fn Report.outcomes_for(self, member: Str) -> List<Outcome> {
  timeline = @timelines.first_where(it => it.member == member) else panic("no such member")
  timeline.periods.map(period => period.order.outcome)
}

test "no order rests on a marriage that a record disputes, from either side" {
  report = report_on_relatives(
    each(
      `{"person": "Dana", "is": "other_dependent", "of": "Ray", "from": "2026-07-01"}`,
      `{"person": "Ray", "is": "other_dependent", "of": "Dana", "from": "2026-07-01"}`,
    )
  )
  expect report.outcomes_for("Ray")
    == [:completed(["School", "Mill"]), :open([:relationship("Ray", "Dana")])]
  expect Set.of(report.contradictions.map(it => it.fact))
    == Set.of([Fact.relationship("Dana", "Ray"), Fact.relationship("Ray", "Dana")])
}

test "two people who are each recorded as the other's child are a contradiction" {
  report = report_on_relatives(
    each(
      `{"person": "Gran", "is": "child", "of": "Ray", "from": "2026-07-01"}`,
      `{"person": "Gran", "is": "stepchild", "of": "Ray", "from": "2026-07-01"}`,
    )
  )
  expect report.outcomes_for("Ray")
    == [:completed(["School", "Mill"]), :open([:relationship("Ray", "Gran")])]
  days = span("2026-07-01", "9999-12-31")
  expect report.contradictions == [
    Contradiction { fact: :relationship("Ray", "Gran"), days },
    Contradiction { fact: :relationship("Gran", "Ray"), days },
  ]
}

test "a parent may be their child's dependent" {
  report = report_on_relatives(`{"person": "Gran", "is": "other_dependent", "of": "Ray"}`)
  expect report.outcomes_for("Ray") == [:completed(["School", "Mill"])]
  expect report.contradictions.is_empty()
}

// Mia's parents share a birthday, so the one who has held their plan longer pays first.
fn report_on_joining(rays_coverage: Str, mias_start: Str, day: Str) -> Report {
  source = `
    {"people": [
       {"name": "Ray", "born": "1980-03-14"}, {"name": "Dana", "born": "1982-03-14"}, {"name": "Mia"}],
     "plans": [
       {"name": "Fund", "holder": "Ray", "coordinates": true, "held_since": "2020-01-01",
        "covers": [RAY {"member": "Mia", "from": "START"}]},
       {"name": "School", "holder": "Dana", "coordinates": true, "held_since": "2015-01-01",
        "covers": [{"member": "Mia", "from": "2016-01-01"}]}],
     "relationships": [
       {"person": "Mia", "is": "child", "of": "Ray"}, {"person": "Mia", "is": "child", "of": "Dana"}],
     "custody": [{"child": "Mia", "arrangement": "parents_together"}]}
    `
  report_on(source.replace("RAY", rays_coverage).replace("START", mias_start), day)
}

test "no order rests on a day of joining that hasn't come yet" {
  report = report_on_joining("", "2016-01-01", "2019-12-31")
  expect report.outcomes_for("Mia") == [:open([:held_since("Fund")])]
  expect report.contradictions
    == [Contradiction { fact: :held_since("Fund"), days: span("2016-01-01", "9999-12-31") }]
}

test "no order rests on a day of joining that's after the holder's own unbroken coverage began" {
  report = report_on_joining(`{"member": "Ray", "from": "2010-01-01"},`, "2020-01-01", "2027-01-01")
  expect report.outcomes_for("Mia") == [:open([:held_since("Fund")])]
  expect report.contradictions
    == [Contradiction { fact: :held_since("Fund"), days: span("2010-01-01", "9999-12-31") }]
}

test "a day of joining counts from that day, if nobody's unbroken coverage is older" {
  rays_coverage = each(
    "",
    `{"member": "Ray", "from": "2020-01-01"},`,
    `{"member": "Ray", "from": "2021-01-01"},`,
    `{"member": "Ray", "from": "2010-01-01", "through": "2019-12-30"},`
      + `{"member": "Ray", "from": "2020-01-01"},`,
  )
  report = report_on_joining(rays_coverage, "2020-01-01", each("2020-01-01", "2027-01-01"))
  expect report.outcomes_for("Mia") == [:completed(["School", "Fund"])]
  expect report.is_settled()
}

test "each entry point refuses a rule that can never apply, though it's built without JSON" {
  listed = usual_rules() + [Rule { name: "Own birthday", when: [:holder], earlier: :birthday }]
  family = families.read(example_family)
  nobody = families.read(`{"people": [], "plans": []}`)
  expect of(each(family, nobody), listed) fails NeverApplies { rule: "Own birthday" }
  expect timelines.of(family, listed, "Mia") fails NeverApplies { rule: "Own birthday" }
  expect timelines.order_on(family, listed, "Mia", first_day) fails NeverApplies {
    rule: "Own birthday",
  }
}

test "each entry point refuses a kind that no rule names, whoever and whenever it's asked about" {
  listed = usual_rules()[5..]
  family = families.read(medicare_family)
  expect of(family, listed) fails UnnamedKind { plan: "Medicare", .. }
  expect timelines.of(family, listed, "Dana") fails UnnamedKind { plan: "Medicare", .. }
  expect timelines.order_on(family, listed, "Dana", first_day) fails UnnamedKind {
    plan: "Medicare",
    ..,
  }
}
