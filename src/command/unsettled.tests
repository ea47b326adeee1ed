// Orders that aren't completed: circles, ties and questions.
import server/scenarios
import ../main { outline, run_on }
import ../samples { age_limit_family, changed, circle_family, example_rules }

test "a circle is shown with the rule behind each of its links" with scenarios {
  shown = run_on(circle_family, "--on 2027-01-07")
  expect outline(shown, "Luis", :rulings) == """
    exit 1
    2027-01-07: REVIEW, no order for Ironworkers Fund, Steel Co Retirees, Private Policy
    Circular precedence among Ironworkers Fund, Private Policy, Steel Co Retirees
    Ironworkers Fund before Steel Co Retirees, by rule 14 (Active employee)
    Private Policy before Ironworkers Fund, by rule 16 (Longer coverage)
    Steel Co Retirees before Private Policy, by rule 16 (Longer coverage)
    """
}

test "going from waiting to tied isn't a change of order" with scenarios {
  (two_plans, _) = circle_family.cut_text(",\n    \{\"name\": \"Private Policy\"")
  family = changed(two_plans + "]}", [(`"active"`, `"retired", "from": "2026-01-01"`)])
  rules = `[{"name": "Active employee", "first": ["active"], "before": ["laid_off", "retired"]}]`
  expect outline(run_on(family, "--from 2025-01-01", rules), "Luis", :rulings) == """
    exit 1
    2025-01-01 through 2025-12-31: OPEN, no order yet for Ironworkers Fund, Steel Co Retirees
    Question: What is the holder's employment status under Ironworkers Fund?
    Ironworkers Fund and Steel Co Retirees: rule 1 (Active employee) could apply, but lacks a fact
    From 2026-01-01: REVIEW, no order for Ironworkers Fund, Steel Co Retirees
    Ironworkers Fund and Steel Co Retirees: tied, since no rule applies
    """
}

// The added rule could apply only if Mia were responsible for herself, which would be refused.
test "an unknown fact counts as having values that can't be recorded" with scenarios {
  added = `{"name": "Added", "first": ["holder", "spouse", "responsible"], "before": ["child"]},`
  rules = changed(example_rules, [("[\n", "[" + added)])
  expect outline(run_on(age_limit_family, "--on 2027-01-08", rules), "Mia", :rulings) == """
    exit 1
    2027-01-08: OPEN, no order yet for School, Shop
    Question: Has a court made anyone responsible for Mia's coverage, and whom?
    School and Shop: rule 1 (Added) could apply, but lacks a fact
    """

  no_order = `"court_orders": [{"child": "Mia", "responsible": []}], "custody":`
  answered = changed(age_limit_family, [(`"custody":`, no_order)])
  expect outline(run_on(answered, "--on 2027-01-08", rules), "Mia", :rulings) == """
    exit 0
    2027-01-08: Shop, then School
    Shop before School, by rule 9 (Own plan first)
    """
}

const covered_parent = `
  {"people": [{"name": "Gran"}, {"name": "Ray"}, {"name": "Jo"}],
   "plans": [
     {"name": "Fund", "holder": "Ray", "coordinates": true, "employment": [{"status": "active"}],
      "covers": [{"member": "Gran", "from": "2020-01-01"}]},
     {"name": "Mill", "holder": "Jo", "coordinates": true, "employment": [{"status": "active"}],
      "covers": [{"member": "Gran", "from": "2022-01-01"}]}],
   "relationships": [
     {"person": "Ray", "is": "child", "of": "Gran"}, {"person": "Jo", "is": "child", "of": "Gran"}]}
  `

test "a parent's custody is asked for until she's recorded as her children's dependent"
    with scenarios {
  expect run_on(covered_parent, "--on 2027-01-08").stdout.contains("custody arrangement for Gran?")

  answers = `"relationships": [{"person": "Gran", "is": "other_dependent", "of": "Ray"},`
    + `{"person": "Gran", "is": "other_dependent", "of": "Jo"},`
  answered = changed(covered_parent, [(`"relationships": [`, answers)])
  expect outline(run_on(answered, "--on 2027-01-08"), "Gran", :orders)
    == "exit 0\n2027-01-08: Fund, then Mill"
}
