// These tests run the real main on a simulated machine.
import server/scenarios { CommandResult, run_command, write_file }
import ./samples { example_family, example_family_with }

const example_rules: [u8] = embed "../examples/rules.json"
const example_circle: [u8] = embed "../examples/circle.json"

fn with_examples(scene: fn()) {
  scenarios.run(main, autostart: false, () => {
    write_file("rules", example_rules)
    write_file("family", example_family())
    write_file("circle", example_circle)
    scene()
  })
}

fn refusal(message: Str) -> CommandResult {
  CommandResult { exit_code: 2, stderr: "pays-first: {message}\n" }
}

test "the exit code says whether the days that are shown need attention" with scenarios {
  with_examples(() => {
    expect run_command("rules family").exit_code == 1
    expect run_command("rules family --through 2026-06-30").exit_code == 0
    expect run_command("rules family --through 2026-07-01").exit_code == 1
    expect run_command("rules family --from 2026-09-30").exit_code == 1
    expect run_command("rules family --from 2026-10-01").exit_code == 0
    expect run_command("rules family --on 2017-01-01") == CommandResult {
      stdout: "Ray\n  2017-01-01: Acme Paving only\n\n"
        + "Dana\n  2017-01-01: no coverage\n\n"
        + "Mia\n  2017-01-01: no coverage\n",
    }
  })
}

test "a circle is shown with the rule behind each of its links" with scenarios {
  with_examples(() => {
    shown = run_command("rules circle --on 2027-01-07")
    expect shown.exit_code == 1
    expect shown.stdout.lines().filter(line => not line.starts_with("      ")) == [
      "Luis",
      "  2027-01-07: REVIEW, no order for Ironworkers Fund, Steel Co Retirees, Private Policy",
      "    Circular precedence among Ironworkers Fund, Private Policy, Steel Co Retirees",
      "    Ironworkers Fund before Steel Co Retirees, by rule 8 (Active employee)",
      "    Private Policy before Ironworkers Fund, by rule 10 (Longer coverage)",
      "    Steel Co Retirees before Private Policy, by rule 10 (Longer coverage)",
    ]
  })
}

test "bad input is refused, and no order is shown" with scenarios {
  with_examples(() => {
    write_file("typo", example_family_with(`"holder": "Dana"`, `"holder": "Danna"`))
    expect run_command("rules typo")
      == refusal(`can't use the family: "Danna" isn't listed in ` + "`people`")
    expect run_command("rules x") == refusal(`can't use the family: "x": no such file or folder`)
    expect run_command("family rules") == refusal("can't use the rules: must be a list")
    expect run_command("rules family --on 2020-01-01 --from 2020-01-01")
      == refusal("--on can't go with --from or --through (see --help)")
    expect run_command("rules family --from 2020-01-02 --through 2020-01-01")
      == refusal("--through is before --from (see --help)")
  })
}

test "damaged records are refused or reported on, and never crash" (position: u16, new_byte: u8?) {
  var source = example_family().into_bytes()
  at = Int(position) % source.size
  if new_byte is some(byte) { source[at] = byte } else { source.truncate(at) }
  family = families.read(source) catch _ { return }
  expect reports.of(family, rules.read(example_rules)).text().size > 0
}

// Runs the command for one day, on these two texts.
fn run_on(rules_json: [u8], family_json: Str) -> CommandResult {
  write_file("rules", rules_json)
  write_file("family", family_json)
  run_command("rules family --on 2027-01-07")
}

// Mia lives with her mother Dana and her stepfather Sam, whose plan has covered her for longer.
const stepfamily = `
  {"people": [{"name": "Mia", "born": "2014-10-09"}, {"name": "Dana"}, {"name": "Sam"}],
  "plans": [
    {"name": "School", "holder": "Dana", "coordinates": true, "employment": [{"status": "active"}],
     "covers": [{"member": "Mia", "from": "2022-01-01"}]},
    {"name": "Fund", "holder": "Sam", "coordinates": true, "employment": [{"status": "active"}],
     "covers": [{"member": "Mia", "from": "2020-01-01"}]}],
  "relationships": [
    {"person": "Mia", "is": "child", "of": "Dana"},
    {"person": "Mia", "is": "stepchild", "of": "Sam"}],
  "custody": [{"child": "Mia", "arrangement": "sole_custody", "household": ["Dana", "Sam"]}],
  "court_orders": [{"child": "Mia", "responsible": []}]}
  `

fn only_rule(parts: Str) -> Text { `[{"name": "Only", ` + parts + "}]" }

fn never_applies(name: Str) -> CommandResult {
  refusal(
    "can't use the rules: the rule \"{name}\" can never apply, "
      + "since no two plans of one member could meet all of its parts"
  )
}

test "a slip that keeps a rule from ever applying doesn't let a later rule decide" with scenarios {
  with_examples(() => {
    shown = run_on(example_rules, stepfamily)
    expect shown.exit_code == 0
    expect shown.stdout.contains("School, then Fund\n    School before Fund, by rule 7 ")

    slipped = example_rules.replace(`"when": ["custodial",`, `"when": ["child", "custodial",`)
    expect run_on(slipped, stepfamily) == never_applies("Parent before stepparent")
  })
}

test "a rule that can never apply is refused, whatever the family" with scenarios {
  parts = each(
    `"first": ["responsible"], "before": ["no_court_order"]`,
    `"first": ["joint_custody"], "before": ["custodial"]`,
    `"when": ["holder"], "earlier": "birthday"`,
    `"when": ["holder"], "different_holders": true, "earlier": "held_since"`,
    `"when": ["holder"], "first": ["custodial"], "before": ["noncustodial"]`,
    `"first": ["holder", "responsible"], "before": ["holder", "not_responsible"]`,
    `"when": ["child"], "first": ["spouse"], "earlier": "birthday"`,
    `"when": ["child"], "first": ["spouse"]`,
  )
  with_examples(() => {
    for family in [stepfamily, `{"people": [], "plans": []}`] {
      expect run_on(only_rule(parts), family) == never_applies("Only")
    }
  })
}

test "a rule that could apply is accepted, even with a useless alternative" with scenarios {
  (parts, exit_code, line) = each(
    (
      `"when": ["child", "stepchild"], "first": ["child", "spouse"], "before": ["stepchild"]`,
      0,
      "School, then Fund",
    ),
    (`"first": ["responsible"], "before": ["no_court_order", "not_responsible"]`, 1, "Fund: tied"),
    (`"when": ["holder"], "earlier": "held_since"`, 1, "Fund: tied"),
  )
  with_examples(() => {
    shown = run_on(only_rule(parts), stepfamily)
    expect shown.exit_code == exit_code and shown.stdout.contains(line)
  })
}

test "a rule that an earlier one always gets ahead of is accepted" with scenarios {
  twice = `[{"name": "A", "earlier": "covered_since"}, {"name": "B", "earlier": "covered_since"}]`
  with_examples(() => {
    shown = run_on(twice, stepfamily)
    expect shown.exit_code == 0 and shown.stdout.contains("Fund before School, by rule 1 ")
  })
}

// Mia has her mother's plan from the day of her birth, and her grandmother's on these days.
fn with_grandmother(days: Str) -> Text {
  family = `
    {"people": [{"name": "Mia", "born": "2014-10-09"}, {"name": "Dana"}, {"name": "Gran"}],
     "plans": [
       {"name": "School", "holder": "Dana", "coordinates": true,
        "employment": [{"status": "active"}], "covers": [{"member": "Mia", "from": "2014-10-09"}]},
       {"name": "Fund", "holder": "Gran", "coordinates": true,
        "employment": [{"status": "active"}], "covers": [{"member": "Mia", DAYS}]}],
     "relationships": [
       {"person": "Mia", "is": "child", "of": "Dana"},
       {"person": "Mia", "is": "other_dependent", "of": "Gran"}]}
    `
  family.replace("DAYS", days)
}

test "coverage from before its member's birth is refused, even if it has ended" with scenarios {
  (from, rest) =
    each(("1998-01-01", ""), ("1998-01-01", `, "through": "2020-12-31"`), ("2014-10-08", ""))
  with_examples(() => {
    expect run_on(example_rules, with_grandmother("\"from\": \"{from}\"{rest}")) == refusal(
      "can't use the family: \"Fund\" covers \"Mia\" from {from}, before their birth on 2014-10-09"
    )
  })
}

test "coverage from the day of birth is accepted" with scenarios {
  with_examples(() => {
    shown = run_on(example_rules, with_grandmother(`"from": "2014-10-09"`))
    expect shown.exit_code == 1
    expect shown.stdout.contains("REVIEW, no order for School, Fund\n    School and Fund: tied")
  })
}

test "coverage isn't checked against a birth that's left out, and nothing is asked" with scenarios {
  family = with_grandmother(`"from": "1998-01-01"`).replace(`, "born": "2014-10-09"`, "")
  with_examples(() => {
    shown = run_on(example_rules, family)
    expect shown.exit_code == 0
    expect shown.stdout.contains("Fund, then School\n    Fund before School, by rule 10 ")
  })
}

test "a misspelled status or relationship is refused with just the words that fit" with scenarios {
  with_examples(() => {
    expect run_on(example_rules, example_family_with("continuation", "retird")) == refusal(
      `can't use the family: "plans[2].employment[1].status": `
        + "must be active, laid_off, retired, continuation or not_through_a_job"
    )
    expect run_on(example_rules, example_family_with("spouse", "daughter")) == refusal(
      `can't use the family: "relationships[0].is": `
        + "must be spouse, child, stepchild or other_dependent"
    )
  })
}
