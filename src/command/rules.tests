// Which rules are accepted, and which are refused because they can never apply.
import server/scenarios { CommandResult }
import ../main { outline, refused, run_on }
import ../samples { changed, example_rules, only_rule }
import ./households { with_court_order }

// Mia lives with her mother Dana and her stepfather Sam, whose plan has covered her for longer.
const stepfamily = `
  {"people": [{"name": "Mia", "born": "2014-10-09"}, {"name": "Dana"}, {"name": "Sam"}],
  "plans": [
    {"name": "School", "holder": "Dana", "coordinates": true, "employment": [{"status": "active"}],
     "covers": [{"member": "Mia", "from": "2022-01-01"}]},
    {"name": "Fund", "holder": "Sam", "coordinates": true, "employment": [{"status": "active"}],
     "covers": [{"member": "Mia", "from": "2020-01-01"}]}],
  "relationships": [
    {"person": "Mia", "is": "child", "of": "Dana"},
    {"person": "Mia", "is": "stepchild", "of": "Sam"}],
  "custody": [{"child": "Mia", "arrangement": "sole_custody", "household": ["Dana", "Sam"]}],
  "court_orders": [{"child": "Mia", "responsible": []}]}
  `

fn never_applies(name: Str) -> CommandResult {
  refused(
    "can't use the rules: the rule \"{name}\" can never apply, "
      + "since no two plans of one member could meet all of its parts"
  )
}

test "a slip that keeps a rule from ever applying doesn't let a later rule decide" with scenarios {
  shown = run_on(stepfamily, "--on 2027-01-07")
  expect shown.exit_code == 0
  expect shown.stdout.contains("School, then Fund\n    School before Fund, by rule 13 ")

  slipped = changed(example_rules, [(`"when": ["custodial",`, `"when": ["child", "custodial",`)])
  expect run_on(stepfamily, "--on 2027-01-07", rules: slipped)
    == never_applies("Parent before stepparent")
}

test "a rule that can never apply is refused, whatever the family" with scenarios {
  parts = each(
    `"first": ["responsible"], "before": ["no_court_order"]`,
    `"first": ["joint_custody"], "before": ["custodial"]`,
    `"when": ["holder"], "earlier": "birthday"`,
    `"when": ["holder"], "different_holders": true, "earlier": "held_since"`,
    `"when": ["holder"], "first": ["custodial"], "before": ["noncustodial"]`,
    `"first": ["holder", "responsible"], "before": ["holder", "not_responsible"]`,
    `"when": ["child"], "first": ["spouse"], "earlier": "birthday"`,
    `"when": ["child"], "first": ["spouse"]`,
    `"when": ["medicare"], "earlier": "covered_since"`,
    `"first": ["medicare", "spouse"], "before": ["private"]`,
    `"first": ["medicare"], "before": ["private", "holder"], "different_holders": true`,
  )
  for family in [stepfamily, `{"people": [], "plans": []}`] {
    expect run_on(family, "--on 2027-01-07", rules: only_rule(parts)) == never_applies("Only")
  }
}

test "a rule that could apply is accepted, even with a useless alternative" with scenarios {
  (parts, exit_code, line) = each(
    (
      `"when": ["child", "stepchild"], "first": ["child", "spouse"], "before": ["stepchild"]`,
      0,
      "School, then Fund",
    ),
    (`"first": ["responsible"], "before": ["no_court_order", "not_responsible"]`, 1, "Fund: tied"),
    (`"when": ["holder"], "earlier": "held_since"`, 1, "Fund: tied"),
  )
  shown = run_on(stepfamily, "--on 2027-01-07", rules: only_rule(parts))
  expect shown.exit_code == exit_code and shown.stdout.contains(line)
}

test "a rule that an earlier one always gets ahead of is accepted" with scenarios {
  twice = `[{"name": "A", "earlier": "covered_since"}, {"name": "B", "earlier": "covered_since"}]`
  shown = run_on(stepfamily, "--on 2027-01-07", rules: twice)
  expect shown.exit_code == 0 and shown.stdout.contains("Fund before School, by rule 1 ")
}

test "a rule is refused if it needs a member to be responsible for themselves" with scenarios {
  (parts, is_refused) = each(
    (`"first": ["holder", "responsible"], "before": ["child"]`, true),
    (`"first": ["medicare", "responsible"], "before": ["private"]`, true),
    (`"when": ["responsible"], "first": ["child"], "before": ["holder"]`, true),
    (`"first": ["holder", "responsible", "no_court_order"], "before": ["not_responsible"]`, true),
    (`"first": ["holder", "spouse", "responsible"], "before": ["child"]`, false),
    (`"first": ["holder", "custodial"], "before": ["noncustodial"]`, false),
  )
  (sixteen, _) = example_rules.cut_last(']')
  seventeen = sixteen + `, {"name": "Added", ` + parts + "}]"
  shown = run_on(with_court_order(`["Ray"]`, `["Dana"]`), "--on 2027-01-08", rules: seventeen)
  if is_refused {
    expect shown == never_applies("Added")
  } else {
    expect outline(shown, "Mia", :orders) == "exit 0\n2027-01-08: Fund, then School"
  }
}
