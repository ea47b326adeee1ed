// Households, stepparents and court orders.
import server/scenarios { CommandResult }
import ../main { outline, refused, run_on }
import ../samples { changed }

const sams_plan = `
  , {"name": "Mill", "holder": "Sam", "coordinates": true, "employment": [{"status": "active"}],
     "covers": [{"member": "Mia", "from": "2027-01-01"}]}
  `
const sam_marries_dana = `"person": "Sam", "is": "spouse", "of": "Dana"`
const wedding_day = `"from": "2027-01-01", `
const danas_household = `"household": ["Dana"], "from": "2026-07-01"`

// Mia's mother Dana has sole custody and has married Sam, who hasn't been added to the household.
const remarriage: Text = `
  {"people": [
     {"name": "Ray"}, {"name": "Dana"}, {"name": "Sam"}, {"name": "Mia", "born": "2014-10-09"}],
   "plans": [
     {"name": "Fund", "holder": "Ray", "coordinates": true, "employment": [{"status": "active"}],
      "covers": [{"member": "Mia", "from": "2024-04-01"}]},
     {"name": "School", "holder": "Dana", "coordinates": true, "employment": [{"status": "active"}],
      "covers": [{"member": "Mia", "from": "2019-09-01"}]} MILL],
   "relationships": [
     {"person": "Mia", "is": "stepchild", "of": "Sam"},
     {"from": "2027-01-01", "person": "Sam", "is": "spouse", "of": "Dana"},
     {"person": "Mia", "is": "child", "of": "Ray"},
     {"person": "Mia", "is": "child", "of": "Dana"}],
   "custody": [
     {"child": "Mia", "arrangement": "sole_custody", "household": ["Dana"], "from": "2026-07-01"}],
   "court_orders": [{"child": "Mia", "responsible": []}]}
  `.replace("MILL", sams_plan)

fn without_sam() -> Text {
  changed(remarriage, [
    (sams_plan, ""),
    (`{"name": "Sam"},`, ""),
    (`{"person": "Mia", "is": "stepchild", "of": "Sam"},`, ""),
    (`{"from": "2027-01-01", "person": "Sam", "is": "spouse", "of": "Dana"},`, ""),
  ])
}

fn sam_is_left_out(when: Str) -> CommandResult {
  refused(
    "can't use the family: a `household` of \"Mia\" leaves out their stepparent \"Sam\", "
      + "who holds a plan and is married to \"Dana\"{when}"
  )
}

test "a household that leaves out its parent's new spouse is refused, whatever dates are asked"
    with scenarios {
  days = each("--on 2027-01-08", "--on 2026-08-01")
  marriage = each(sam_marries_dana, `"person": "Dana", "is": "spouse", "of": "Sam"`)
  expect run_on(changed(remarriage, [(sam_marries_dana, marriage)]), days)
    == sam_is_left_out(" as of 2027-01-01")
}

test "a stepparent's refusal gives the first day that the records share, if they have one"
    with scenarios {
  undated = changed(remarriage, [(wedding_day, ""), (danas_household, `"household": ["Dana"]`)])
  expect run_on(undated, "--on 2027-01-08") == sam_is_left_out("")

  one_day_shared =
    changed(remarriage, [(wedding_day, `"from": "2025-01-01", "through": "2026-07-01",`)])
  expect run_on(one_day_shared, "--on 2027-01-08") == sam_is_left_out(" as of 2026-07-01")
}

test "a stepparent who joins the household on the wedding day pays before the other parent"
    with scenarios {
  households = danas_household
    + `, "through": "2026-12-31"}, {"child": "Mia",`
    + `"arrangement": "sole_custody", "household": ["Dana", "Sam"], "from": "2027-01-01"`
  family = changed(remarriage, [(danas_household, households)])
  expect outline(run_on(family, "--on 2027-01-08"), "Mia", :orders)
    == "exit 0\n2027-01-08: School, then Mill, then Fund"
}

test "a household needs nobody but a stepparent who holds a plan and is married into it"
    with scenarios {
  for change in [
    (sam_marries_dana, `"person": "Sam", "is": "spouse", "of": "Ray"`),
    (wedding_day, `"from": "2025-01-01", "through": "2026-06-30",`),
  ] {
    family = changed(remarriage, [change])
    expect outline(run_on(family, "--on 2027-01-08"), "Mia", :orders)
      == "exit 0\n2027-01-08: School, then Fund, then Mill"
  }

  without_mill = changed(remarriage, [(sams_plan, "")])
  expect outline(run_on(without_mill, "--on 2027-01-08"), "Mia", :orders)
    == "exit 0\n2027-01-08: School, then Fund"
  married = `"relationships": [{"person": "Ray", "is": "spouse", "of": "Dana"},`
  parents_married = changed(without_sam(), [(`"relationships": [`, married)])
  expect outline(run_on(parents_married, "--on 2027-01-08"), "Mia", :orders)
    == "exit 0\n2027-01-08: School, then Fund"
}

// Mia and her two parents, with these lists of people.
pub fn with_court_order(responsible: Str, household: Str) -> Text {
  changed(without_sam(), [(`["Dana"]`, household), ("[]", responsible)])
}

test "a court order decides, whether or not the child is listed in her own household"
    with scenarios {
  household = each(`["Dana"]`, `["Dana", "Mia"]`)
  shown = run_on(with_court_order(`["Ray"]`, household), "--on 2027-01-08")
  expect outline(shown, "Mia", :orders) == "exit 0\n2027-01-08: Fund, then School"
  expect shown.stdout.contains("Fund before School, by rule 9 ")
}

test "a child can't be responsible for herself, or alone in her household" with scenarios {
  days = each("--on 2027-01-08", "--on 2015-01-01")
  for responsible in [`["Mia"]`, `["Ray", "Mia"]`] {
    expect run_on(with_court_order(responsible, `["Dana"]`), days)
      == refused("can't use the family: a court order for \"Mia\" has that child in `responsible`")
  }

  for household in [`["Mia"]`, `["Mia", "Mia"]`] {
    expect run_on(with_court_order(`["Ray"]`, household), days)
      == refused("can't use the family: a `household` of \"Mia\" has nobody but that child")
  }
}
