// These tests run the real main on a simulated machine.
import json
import server/scenarios { CommandResult, run_command, write_file }
import ./samples {
  age_limit_family, changed, circle_family, example_family, example_rules, medicare_family,
  only_rule, usual_rules,
}

// Runs the command on files that have these texts.
pub fn run_on(family: Str, options: Str, rules: Str = example_rules) -> CommandResult {
  var shown = CommandResult {}
  scenarios.run(main, autostart: false, () => {
    write_file("rules", rules)
    write_file("family", family)
    shown = run_command("rules family {options}")
  })

  shown
}

pub fn refused(message: Str) -> CommandResult {
  CommandResult { exit_code: 2, stderr: "pays-first: {message}\n" }
}

// How much of a report to keep: its orders and questions, or the ruling on each pair too.
pub table Depth | indent: Int {
  orders        | 2
  rulings       | 4
}

// The exit code, any contradictions and one member's lines, without their indentation.
pub fn outline(shown: CommandResult, member: Str, depth: Depth) -> Text {
  var kept: List<Text> = ["exit {shown.exit_code}"]
  for section in shown.stdout.split_text("\n\n") {
    if not section.starts_with("CONTRADICTIONS") and not section.starts_with("{member}\n") {
      continue
    }

    for line in section.trim_prefix("{member}\n").lines() {
      words = line.trim_start()
      if line.size - words.size <= depth.indent or words.starts_with("Question:") {
        kept.push(words)
      }
    }
  }

  kept.join("\n")
}

test "the exit code says whether the days that are shown need attention" with scenarios {
  expect run_on(example_family, "").exit_code == 1
  expect run_on(example_family, "--through 2026-06-30").exit_code == 0
  expect run_on(example_family, "--through 2026-07-01").exit_code == 1
  expect run_on(example_family, "--from 2026-09-30").exit_code == 1
  expect run_on(example_family, "--from 2026-10-01").exit_code == 0
  expect run_on(example_family, "--on 2017-01-01") == CommandResult {
    stdout: "Ray\n  2017-01-01: Acme Paving only\n\n"
      + "Dana\n  2017-01-01: no coverage\n\n"
      + "Mia\n  2017-01-01: no coverage\n",
  }
}

test "a circle is shown with the rule behind each of its links" with scenarios {
  shown = run_on(circle_family, "--on 2027-01-07")
  expect outline(shown, "Luis", :rulings) == """
    exit 1
    2027-01-07: REVIEW, no order for Ironworkers Fund, Steel Co Retirees, Private Policy
    Circular precedence among Ironworkers Fund, Private Policy, Steel Co Retirees
    Ironworkers Fund before Steel Co Retirees, by rule 14 (Active employee)
    Private Policy before Ironworkers Fund, by rule 16 (Longer coverage)
    Steel Co Retirees before Private Policy, by rule 16 (Longer coverage)
    """
}

test "bad input is refused, and no order is shown" with scenarios {
  typo = changed(example_family, [(`"holder": "Dana"`, `"holder": "Danna"`)])
  expect run_on(typo, "") == refused(`can't use the family: "Danna" isn't listed in ` + "`people`")
  expect run_on(example_rules, "", rules: example_family)
    == refused("can't use the rules: must be a list")
  expect run_on(example_family, "--on 2020-01-01 --from 2020-01-01")
    == refused("--on can't go with --from or --through (see --help)")
  expect run_on(example_family, "--from 2020-01-02 --through 2020-01-01")
    == refused("--through is before --from (see --help)")
}

test "a file that isn't there is refused" with scenarios {
  scenarios.run(main, autostart: false, () => {
    write_file("rules", example_rules)
    expect run_command("rules x") == refused(`can't use the family: "x": no such file or folder`)
  })
}

test "damaged records are refused or reported on, and never crash" (position: u16, new_byte: u8?) {
  var source = each(example_family, medicare_family, age_limit_family).into_bytes()
  at = Int(position) % source.size
  if new_byte is some(byte) { source[at] = byte } else { source.truncate(at) }
  family = families.read(source) catch _ { return }
  expect reports.of(family, rules.read(example_rules)).text().size > 0
}

// Mia lives with her mother Dana and her stepfather Sam, whose plan has covered her for longer.
const stepfamily = `
  {"people": [{"name": "Mia", "born": "2014-10-09"}, {"name": "Dana"}, {"name": "Sam"}],
  "plans": [
    {"name": "School", "holder": "Dana", "coordinates": true, "employment": [{"status": "active"}],
     "covers": [{"member": "Mia", "from": "2022-01-01"}]},
    {"name": "Fund", "holder": "Sam", "coordinates": true, "employment": [{"status": "active"}],
     "covers": [{"member": "Mia", "from": "2020-01-01"}]}],
  "relationships": [
    {"person": "Mia", "is": "child", "of": "Dana"},
    {"person": "Mia", "is": "stepchild", "of": "Sam"}],
  "custody": [{"child": "Mia", "arrangement": "sole_custody", "household": ["Dana", "Sam"]}],
  "court_orders": [{"child": "Mia", "responsible": []}]}
  `

fn never_applies(name: Str) -> CommandResult {
  refused(
    "can't use the rules: the rule \"{name}\" can never apply, "
      + "since no two plans of one member could meet all of its parts"
  )
}

test "a slip that keeps a rule from ever applying doesn't let a later rule decide" with scenarios {
  shown = run_on(stepfamily, "--on 2027-01-07")
  expect shown.exit_code == 0
  expect shown.stdout.contains("School, then Fund\n    School before Fund, by rule 13 ")

  slipped = changed(example_rules, [(`"when": ["custodial",`, `"when": ["child", "custodial",`)])
  expect run_on(stepfamily, "--on 2027-01-07", rules: slipped)
    == never_applies("Parent before stepparent")
}

test "a rule that can never apply is refused, whatever the family" with scenarios {
  parts = each(
    `"first": ["responsible"], "before": ["no_court_order"]`,
    `"first": ["joint_custody"], "before": ["custodial"]`,
    `"when": ["holder"], "earlier": "birthday"`,
    `"when": ["holder"], "different_holders": true, "earlier": "held_since"`,
    `"when": ["holder"], "first": ["custodial"], "before": ["noncustodial"]`,
    `"first": ["holder", "responsible"], "before": ["holder", "not_responsible"]`,
    `"when": ["child"], "first": ["spouse"], "earlier": "birthday"`,
    `"when": ["child"], "first": ["spouse"]`,
    `"when": ["medicare"], "earlier": "covered_since"`,
    `"first": ["medicare", "spouse"], "before": ["private"]`,
    `"first": ["medicare"], "before": ["private", "holder"], "different_holders": true`,
  )
  for family in [stepfamily, `{"people": [], "plans": []}`] {
    expect run_on(family, "--on 2027-01-07", rules: only_rule(parts)) == never_applies("Only")
  }
}

test "a rule that could apply is accepted, even with a useless alternative" with scenarios {
  (parts, exit_code, line) = each(
    (
      `"when": ["child", "stepchild"], "first": ["child", "spouse"], "before": ["stepchild"]`,
      0,
      "School, then Fund",
    ),
    (`"first": ["responsible"], "before": ["no_court_order", "not_responsible"]`, 1, "Fund: tied"),
    (`"when": ["holder"], "earlier": "held_since"`, 1, "Fund: tied"),
  )
  shown = run_on(stepfamily, "--on 2027-01-07", rules: only_rule(parts))
  expect shown.exit_code == exit_code and shown.stdout.contains(line)
}

test "a rule that an earlier one always gets ahead of is accepted" with scenarios {
  twice = `[{"name": "A", "earlier": "covered_since"}, {"name": "B", "earlier": "covered_since"}]`
  shown = run_on(stepfamily, "--on 2027-01-07", rules: twice)
  expect shown.exit_code == 0 and shown.stdout.contains("Fund before School, by rule 1 ")
}

// Mia has her mother's plan from the day of her birth, and her grandmother's on these days.
fn with_grandmother(days: Str) -> Text {
  family = `
    {"people": [{"name": "Mia", "born": "2014-10-09"}, {"name": "Dana"}, {"name": "Gran"}],
     "plans": [
       {"name": "School", "holder": "Dana", "coordinates": true,
        "employment": [{"status": "active"}], "covers": [{"member": "Mia", "from": "2014-10-09"}]},
       {"name": "Fund", "holder": "Gran", "coordinates": true,
        "employment": [{"status": "active"}], "covers": [{"member": "Mia", DAYS}]}],
     "relationships": [
       {"person": "Mia", "is": "child", "of": "Dana"},
       {"person": "Mia", "is": "other_dependent", "of": "Gran"}]}
    `
  family.replace("DAYS", days)
}

test "coverage from before its member's birth is refused, even if it has ended" with scenarios {
  (from, rest) =
    each(("1998-01-01", ""), ("1998-01-01", `, "through": "2020-12-31"`), ("2014-10-08", ""))
  expect run_on(with_grandmother("\"from\": \"{from}\"{rest}"), "--on 2027-01-07") == refused(
    "can't use the family: \"Fund\" covers \"Mia\" from {from}, before their birth on 2014-10-09"
  )
}

test "coverage from the day of birth is accepted" with scenarios {
  shown = run_on(with_grandmother(`"from": "2014-10-09"`), "--on 2027-01-07")
  expect shown.exit_code == 1
  expect shown.stdout.contains("REVIEW, no order for School, Fund\n    School and Fund: tied")
}

test "coverage isn't checked against a birth that's left out, and nothing is asked" with scenarios {
  family = with_grandmother(`"from": "1998-01-01"`).replace(`, "born": "2014-10-09"`, "")
  shown = run_on(family, "--on 2027-01-07")
  expect shown.exit_code == 0
  expect shown.stdout.contains("Fund, then School\n    Fund before School, by rule 16 ")
}

test "a misspelled status or relationship is refused with just the words that fit" with scenarios {
  expect run_on(changed(example_family, [("continuation", "retird")]), "--on 2027-01-07")
    == refused(
      `can't use the family: "plans[2].employment[1].status": `
        + "must be active, laid_off, retired, continuation or not_through_a_job"
    )
  expect run_on(changed(example_family, [("spouse", "daughter")]), "--on 2027-01-07") == refused(
    `can't use the family: "relationships[0].is": `
      + "must be spouse, child, stepchild or other_dependent"
  )
}

const by_age = `{"reason": "age"}`
const by_disability = `{"reason": "disability"}`
const large_employer = `{"size": "at_least_100"}`

test "a retiree's fund pays after Medicare, which pays after his working wife's plan"
    with scenarios {
  expect run_on(medicare_family, "--on 2027-01-07") == CommandResult {
    stdout: """
      Ray
        2027-01-07: School, then Medicare, then Fund
          Medicare before Fund, by rule 5 (Medicare first)
            Ray has Medicare because of age.
            Fund is a private plan.
          School before Fund, by rule 7 (Either side of Medicare)
            School is before Medicare by rule 2 (Working aged).
            Medicare is before Fund by rule 5 (Medicare first).
          School before Medicare, by rule 2 (Working aged)
            Ray is Dana's spouse.
            Ray holds Medicare.
            Dana has School as an active employee.
            The employer under School has at least 100 employees.
            School is a private plan.
            Ray has Medicare because of age.

      Dana
        2027-01-07: no coverage

      """,
  }

  small_employer = changed(medicare_family, [("at_least_100", "under_20")])
  expect outline(run_on(small_employer, "--on 2027-01-07"), "Ray", :rulings) == """
    exit 0
    2027-01-07: Medicare, then Fund, then School
    Medicare before Fund, by rule 5 (Medicare first)
    Fund before School, by rule 8 (Own plan first)
    Medicare before School, by rule 5 (Medicare first)
    """
}

test "under a disability, the order changes when the employer reaches 100" with scenarios {
  sizes = `{"size": "from_20_to_99", "through": "2026-12-31"}, `
    + `{"size": "at_least_100", "from": "2027-01-01"}`
  disabled: List<(Str, Str)> = [(by_age, by_disability), (large_employer, sizes)]
  younger = disabled + [("1958-07-02", "1968-07-02")]
  shown = run_on(changed(medicare_family, younger), "--from 2026-01-01 --through 2033-06-30")
  expect outline(shown, "Ray", :rulings) == """
    exit 0
    The order changes on 2027-01-01.
    2026-01-01 through 2026-12-31: Medicare, then Fund, then School
    Medicare before Fund, by rule 5 (Medicare first)
    Fund before School, by rule 8 (Own plan first)
    Medicare before School, by rule 5 (Medicare first)
    2027-01-01 through 2033-06-30: School, then Medicare, then Fund
    Medicare before Fund, by rule 5 (Medicare first)
    School before Fund, by rule 7 (Either side of Medicare)
    School before Medicare, by rule 3 (Disability)
    """

  // The record has no end, so it goes stale at 65.
  for (changes, stale, from) in [
    (younger, "2033-07-01", "2033-07-01"),
    (disabled, "2023-07-01", "2027-01-01"),
  ] {
    expect outline(run_on(changed(medicare_family, changes), "--from {from}"), "Ray", :orders)
      == """
        exit 1
        {contradictions}
        From {stale}: Why does Ray have Medicare?
        From {from}: OPEN, no order yet for Fund, Medicare, School
        Question: Why does Ray have Medicare?
        """
  }
}

// Ray's kidney failure is recorded through 2025, and again from this day.
fn with_kidney_failure(resumed: Str) -> Text {
  reasons = `{"reason": "esrd", "from": "2024-08-15", "through": "2025-12-31"}, `
    + `{"reason": "esrd", "from": "RESUMED"}`
  changed(medicare_family, [(by_age, reasons), ("RESUMED", resumed), ("2023-07-01", "2024-11-01")])
}

test "Medicare pays first after thirty months of kidney failure, on a date that no record gives"
    with scenarios {
  unbroken = run_on(with_kidney_failure("2026-01-01"), "--from 2025-01-01")
  expect outline(unbroken, "Ray", :rulings) == """
    exit 0
    The order changes on 2027-02-01.
    2025-01-01 through 2027-01-31: Fund, then School, then Medicare
    Fund before Medicare, by rule 4 (Kidney failure)
    Fund before School, by rule 8 (Own plan first)
    School before Medicare, by rule 4 (Kidney failure)
    From 2027-02-01: Medicare, then Fund, then School
    Medicare before Fund, by rule 5 (Medicare first)
    Fund before School, by rule 8 (Own plan first)
    Medicare before School, by rule 5 (Medicare first)
    """

  broken = run_on(with_kidney_failure("2026-01-02"), "--from 2026-01-02")
  expect outline(broken, "Ray", :rulings).starts_with("exit 0\nThe order changes on 2028-07-01.\n")
}

test "the employer's size is asked for only if it could matter" with scenarios {
  sizes = `"employer_size": [` + large_employer + "],"
  working = changed(medicare_family, [(sizes, "")])
  expect outline(run_on(working, "--on 2027-01-07"), "Ray", :rulings) == """
    exit 1
    2027-01-07: OPEN, no order yet for Fund, Medicare, School
    Question: What is the employer's size under School?
    Medicare before Fund, by rule 5 (Medicare first)
    Fund and School: rule 7 (Either side of Medicare) could apply, but lacks a fact
    Medicare and School: rule 2 (Working aged) could apply, but lacks a fact
    """

  retired = changed(medicare_family, [(sizes, ""), ("active", "retired")])
  expect outline(run_on(retired, "--on 2027-01-07"), "Ray", :rulings)
    .starts_with("exit 0\n2027-01-07: Medicare, then Fund, then School\n")
}

test "the reason for Medicare is asked for if it's left out or disputed" with scenarios {
  waiting = """
    2027-01-07: OPEN, no order yet for Fund, Medicare, School
    Question: Why does Ray have Medicare?
    Fund and Medicare: rule 4 (Kidney failure) could apply, but lacks a fact
    Fund and School: rule 7 (Either side of Medicare) could apply, but lacks a fact
    Medicare and School: rule 2 (Working aged) could apply, but lacks a fact
    """
  left_out = changed(medicare_family, [(`"entitlement": [` + by_age + "],", "")])
  expect outline(run_on(left_out, "--on 2027-01-07"), "Ray", :rulings) == "exit 1\n{waiting}"

  disputed = changed(medicare_family, [(by_age, by_age + `, {"reason": "disability"}`)])
  expect outline(run_on(disputed, "--on 2027-01-07"), "Ray", :rulings) == """
    exit 1
    {contradictions}
    All dates: Why does Ray have Medicare?
    {waiting}
    """
}

// One more plan of Ray's, of this kind, and then the start of School's record.
fn with_state_plan(kind: Str) -> Text {
  `{"name": "State", "holder": "Ray", "kind": "`
    + kind
    + `", "covers": [{"member": "Ray", "from": "1985-01-01"}]}, {"name": "School"`
}

test "Medicaid pays last, and nothing is asked about it" with scenarios {
  working = `"active"}], "employer_size": [{"size": "from_20_to_99"}]`
  family = changed(medicare_family, [
    (`"retired"}]`, working),
    (`{"name": "School"`, with_state_plan("medicaid")),
  ])
  shown = run_on(family, "--on 2027-01-07")
  expect outline(shown, "Ray", :rulings) == """
    exit 0
    2027-01-07: Fund, then School, then Medicare, then State
    Fund before Medicare, by rule 2 (Working aged)
    Fund before State, by rule 1 (Medicaid last)
    Fund before School, by rule 8 (Own plan first)
    Medicare before State, by rule 1 (Medicaid last)
    School before Medicare, by rule 2 (Working aged)
    School before State, by rule 1 (Medicaid last)
    """
}

test "a decision that needs no reason for Medicare still shows that it's Medicare" with scenarios {
  family =
    changed(medicare_family, [(by_age, ""), (`{"name": "School"`, with_state_plan("medicaid"))])
  shown = run_on(family, "--on 2027-01-07")
  expect shown.stdout.contains(
    "    Medicare before State, by rule 1 (Medicaid last)\n"
      + "      Ray has Medicare.\n      State is a Medicaid plan.\n"
  )
}

test "a circle around Medicare goes to review" with scenarios {
  circle = """
    exit 1
    2027-01-07: REVIEW, no order for Fund, Medicare, School
    Circular precedence among Fund, Medicare, School
    Medicare before Fund, by rule 5 (Medicare first)
    Fund before School, by RULE
    School before Medicare, by rule 2 (Working aged)
    """
  without_clause =
    changed(medicare_family, [(`"Ray", "coordinates": true`, `"Ray", "coordinates": false`)])
  expect outline(run_on(without_clause, "--on 2027-01-07"), "Ray", :rulings)
    == circle.replace("RULE", "rule 6 (No coordination clause)")

  across = `{"name": "Either side of Medicare", "across_medicare": true},`
  shown = run_on(medicare_family, "--on 2027-01-07", rules: changed(example_rules, [(across, "")]))
  expect outline(shown, "Ray", :rulings) == circle.replace("RULE", "rule 7 (Own plan first)")
}

test "records that break Medicare's forms are refused, with the plan or the place" with scenarios {
  (piece, replacement, message) = each(
    (
      `"2023-07-01"}`,
      `"2023-07-01"}, {"member": "Dana", "from": "2023-07-01"}`,
      `"Medicare" covers "Dana", but a Medicare plan covers only its holder`,
    ),
    (
      `"Ray", "coordinates": true`,
      `"Ray", "entitlement": [{"reason": "age"}]`,
      "\"plans[0]\": only a Medicare plan may have `entitlement`",
    ),
    (
      by_age,
      `{"reason": "esrd"}`,
      "\"plans[1].entitlement[0]\": an `esrd` record needs its `from`",
    ),
    (
      by_age,
      `{"reason": "old"}`,
      `"plans[1].entitlement[0].reason": must be age, disability or esrd`,
    ),
  )
  expect run_on(changed(medicare_family, [(piece, replacement)]), "--on 2027-01-07")
    == refused("can't use the family: {message}")
}

test "a second Medicare plan is refused" with scenarios {
  family = changed(medicare_family, [(`{"name": "School"`, with_state_plan("medicare"))])
  expect run_on(family, "--on 2027-01-07") == refused(
    `can't use the family: "State" is a second Medicare plan for "Ray", and nobody holds two`
  )
}

test "a rule across Medicare that has another part is refused" with scenarios {
  rule = only_rule(`"across_medicare": true, "when": ["retired"]`)
  expect run_on(medicare_family, "--on 2027-01-07", rules: rule)
    == refused("can't use the rules: \"[0]\": `across_medicare` goes with a name and no other part")
}

test "a plan can be held from its holder's birth, and no sooner" with scenarios {
  fund = `"name": "Fund",`
  too_soon = changed(medicare_family, [(fund, fund + `"held_since": "1958-07-01",`)])
  expect run_on(too_soon, "--on 2027-01-07") == refused(
    `can't use the family: "Fund" is held by "Ray" since 1958-07-01, `
      + "before their birth on 1958-07-02"
  )

  from_birth = changed(medicare_family, [(fund, fund + `"held_since": "1958-07-02",`)])
  expect run_on(from_birth, "--on 2027-01-07").exit_code == 0
}

test "kidney failure can start on the day of its holder's birth, and no sooner" with scenarios {
  too_soon = changed(medicare_family, [(by_age, `{"reason": "esrd", "from": "1958-07-01"}`)])
  expect run_on(too_soon, "--on 2027-01-07") == refused(
    "can't use the family: \"Medicare\" has `esrd` for \"Ray\" from 1958-07-01, "
      + "before their birth on 1958-07-02"
  )

  from_birth = changed(medicare_family, [(by_age, `{"reason": "esrd", "from": "1958-07-02"}`)])
  expect run_on(from_birth, "--on 2027-01-07").exit_code == 0
}

const until_26 = `"until_age": 26`

test "a child is covered through the month of her 26th birthday, whatever its day" with scenarios {
  born = each("2000-10-09", "2000-10-01", "2000-10-31")
  family = changed(age_limit_family, [("2000-10-09", born)])
  expect outline(run_on(family, "--from 2026-01-01"), "Mia", :orders) == """
    exit 0
    The order changes on 2026-11-01.
    2026-01-01 through 2026-10-31: Shop, then School, then Fund
    From 2026-11-01: Shop, then School
    """
}

test "each plan has its own age limit" with scenarios {
  family = changed(age_limit_family, [(`"2010-01-01"`, `"2010-01-01", "until_age": 30`)])
  expect outline(run_on(family, "--from 2026-01-01"), "Mia", :orders) == """
    exit 0
    The order changes on 2026-11-01, 2030-11-01.
    2026-01-01 through 2026-10-31: Shop, then School, then Fund
    2026-11-01 through 2030-10-31: Shop, then School
    From 2030-11-01: Shop only
    """
}

test "a limit's last day follows the birth, the age and any earlier `through`" with scenarios {
  (born, limit, last, next) = each(
    ("2000-02-29", `"until_age": 26`, "2026-02-28", "2026-03-01"),
    ("2000-02-29", `"until_age": 28`, "2028-02-29", "2028-03-01"),
    ("2000-10-09", `"until_age": 120`, "2120-10-31", "2120-11-01"),
    ("2000-10-09", `"until_age": 26, "through": "2026-06-30"`, "2026-06-30", "2026-07-01"),
  )
  family = changed(age_limit_family, [("2000-10-09", born), (until_26, limit)])
  expect outline(run_on(family, "--from 2026-01-01"), "Mia", :orders) == """
    exit 0
    The order changes on {next}.
    2026-01-01 through {last}: Shop, then School, then Fund
    From {next}: Shop, then School
    """
}

test "the report is the same with the age's last day, or with a later `through` too"
    with scenarios {
  ending = each(`"through": "2026-10-31"`, `"until_age": 26, "through": "2027-06-30"`)
  expect run_on(changed(age_limit_family, [(until_26, ending)]), "--from 2026-01-01")
    == run_on(age_limit_family, "--from 2026-01-01")
}

// Mia has married Jo, and a second record carries Fund on from this day.
fn carried_on(resumed: Str) -> Text {
  family = `
    {"people": [{"name": "Ray", "born": "1970-07-02"}, {"name": "Dana", "born": "1972-03-14"},
       {"name": "Jo"}, {"name": "Mia", "born": "2000-10-09"}],
     "plans": [
       {"name": "Fund", "holder": "Ray", "coordinates": true, "employment": [{"status": "active"}],
        "covers": [{"member": "Mia", "from": "2005-01-01", "until_age": 26},
          {"member": "Mia", "from": "RESUMED"}]},
       {"name": "Mill", "holder": "Jo", "coordinates": true, "employment": [{"status": "active"}],
        "covers": [{"member": "Mia", "from": "2024-01-01"}]}],
     "relationships": [
       {"person": "Mia", "is": "child", "of": "Ray"},
       {"person": "Mia", "is": "child", "of": "Dana"},
       {"person": "Mia", "is": "spouse", "of": "Jo"}],
     "custody": [{"child": "Mia", "arrangement": "parents_together"}]}
    `
  family.replace("RESUMED", resumed)
}

test "another record carries coverage past an age limit, unbroken if it touches" with scenarios {
  unbroken = run_on(carried_on("2026-11-01"), "--from 2026-01-01")
  expect outline(unbroken, "Mia", :orders) == "exit 0\nFrom 2026-01-01: Fund, then Mill"
  expect unbroken.stdout.contains("Fund before Mill, by rule 16 ")

  broken = run_on(carried_on("2026-11-02"), "--from 2026-01-01")
  expect outline(broken, "Mia", :orders) == """
    exit 0
    The order changes on 2026-11-01, 2026-11-02.
    2026-01-01 through 2026-10-31: Fund, then Mill
    2026-11-01: Mill only
    From 2026-11-02: Mill, then Fund
    """
  expect broken.stdout.contains("Mill before Fund, by rule 16 ")
}

test "a record that starts after its age limit is refused, whatever dates are asked about"
    with scenarios {
  days = each("--from 2026-01-01", "--on 2001-01-01")
  expect run_on(changed(age_limit_family, [("2005-01-01", "2026-11-01")]), days) == refused(
    `can't use the family: "Fund" covers "Mia" from 2026-11-01, `
      + "but its `until_age` ends that on 2026-10-31"
  )
}

test "a record that starts on its age limit's last day covers that day alone" with scenarios {
  family = changed(age_limit_family, [("2005-01-01", "2026-10-31")])
  expect outline(run_on(family, "--from 2026-01-01"), "Mia", :orders) == """
    exit 0
    The order changes on 2026-10-31, 2026-11-01.
    2026-01-01 through 2026-10-30: Shop, then School
    2026-10-31: Shop, then School, then Fund
    From 2026-11-01: Shop, then School
    """
}

test "an age limit is refused if its member's birth date is left out" with scenarios {
  expect run_on(changed(age_limit_family, [(`, "born": "2000-10-09"`, "")]), "--from 2026-01-01")
    == refused(
      `can't use the family: "Fund" covers "Mia" `
        + "with an `until_age`, which needs their `born` in `people`"
    )
}

test "an age that isn't a whole number from 1 through 120 is refused, with its place"
    with scenarios {
  (age, why) = each(
    ("0", "must be 1 to 120"),
    ("121", "must be 1 to 120"),
    ("26.5", "must be a whole number"),
    (`"26"`, "must be a whole number"),
    ("null", "is null"),
  )
  family = changed(age_limit_family, [(until_26, "\"until_age\": {age}")])
  expect run_on(family, "--from 2026-01-01")
    == refused("can't use the family: \"plans[0].covers[0].until_age\": {why}")
}

test "an age limit in a custody record is refused, with its place" with scenarios {
  family = changed(age_limit_family, [(`"child": "Mia"`, `"child": "Mia", ` + until_26)])
  expect run_on(family, "--from 2026-01-01") == refused(
    `can't use the family: "custody[0]": line 19: the name at column 32 isn't allowed here`
  )
}

// Ray's Medicare, for kidney failure from this day, and then the start of School's record.
fn with_rays_medicare(from: Str) -> Text {
  `{"name": "Medicare", "holder": "Ray", "kind": "medicare", `
    + `"covers": [{"member": "Ray", "from": "2025-11-01"}], `
    + `"entitlement": [{"reason": "esrd", "from": "`
    + from
    + `"}]}, {"name": "School"`
}

test "a father's kidney failure is checked against his own birth, not his child's" with scenarios {
  too_soon = changed(age_limit_family, [(`{"name": "School"`, with_rays_medicare("1970-07-01"))])
  expect run_on(too_soon, "--from 2026-01-01") == refused(
    "can't use the family: \"Medicare\" has `esrd` for \"Ray\" from 1970-07-01, "
      + "before their birth on 1970-07-02"
  )

  from_birth = changed(age_limit_family, [(`{"name": "School"`, with_rays_medicare("1970-07-02"))])
  accepted = run_on(from_birth, "--from 2026-01-01")
  without = run_on(age_limit_family, "--from 2026-01-01")
  expect accepted.exit_code == 0
  expect outline(accepted, "Mia", :orders) == outline(without, "Mia", :orders)
}

const sams_plan = `
  , {"name": "Mill", "holder": "Sam", "coordinates": true, "employment": [{"status": "active"}],
     "covers": [{"member": "Mia", "from": "2027-01-01"}]}
  `
const sam_marries_dana = `"person": "Sam", "is": "spouse", "of": "Dana"`
const wedding_day = `"from": "2027-01-01", `
const danas_household = `"household": ["Dana"], "from": "2026-07-01"`

// Mia's mother Dana has sole custody and has married Sam, who hasn't been added to the household.
const remarriage: Text = `
  {"people": [
     {"name": "Ray"}, {"name": "Dana"}, {"name": "Sam"}, {"name": "Mia", "born": "2014-10-09"}],
   "plans": [
     {"name": "Fund", "holder": "Ray", "coordinates": true, "employment": [{"status": "active"}],
      "covers": [{"member": "Mia", "from": "2024-04-01"}]},
     {"name": "School", "holder": "Dana", "coordinates": true, "employment": [{"status": "active"}],
      "covers": [{"member": "Mia", "from": "2019-09-01"}]} MILL],
   "relationships": [
     {"person": "Mia", "is": "stepchild", "of": "Sam"},
     {"from": "2027-01-01", "person": "Sam", "is": "spouse", "of": "Dana"},
     {"person": "Mia", "is": "child", "of": "Ray"},
     {"person": "Mia", "is": "child", "of": "Dana"}],
   "custody": [
     {"child": "Mia", "arrangement": "sole_custody", "household": ["Dana"], "from": "2026-07-01"}],
   "court_orders": [{"child": "Mia", "responsible": []}]}
  `.replace("MILL", sams_plan)

fn sam_is_left_out(when: Str) -> CommandResult {
  refused(
    "can't use the family: a `household` of \"Mia\" leaves out their stepparent \"Sam\", "
      + "who holds a plan and is married to \"Dana\"{when}"
  )
}

test "a household that leaves out its parent's new spouse is refused, whatever dates are asked"
    with scenarios {
  days = each("--on 2027-01-08", "--on 2026-08-01")
  marriage = each(sam_marries_dana, `"person": "Dana", "is": "spouse", "of": "Sam"`)
  expect run_on(changed(remarriage, [(sam_marries_dana, marriage)]), days)
    == sam_is_left_out(" as of 2027-01-01")
}

test "a stepparent's refusal gives the first day that the records share, if they have one"
    with scenarios {
  undated = changed(remarriage, [(wedding_day, ""), (danas_household, `"household": ["Dana"]`)])
  expect run_on(undated, "--on 2027-01-08") == sam_is_left_out("")

  one_day_shared =
    changed(remarriage, [(wedding_day, `"from": "2025-01-01", "through": "2026-07-01",`)])
  expect run_on(one_day_shared, "--on 2027-01-08") == sam_is_left_out(" as of 2026-07-01")
}

test "a stepparent who joins the household on the wedding day pays before the other parent"
    with scenarios {
  households = danas_household
    + `, "through": "2026-12-31"}, {"child": "Mia",`
    + `"arrangement": "sole_custody", "household": ["Dana", "Sam"], "from": "2027-01-01"`
  family = changed(remarriage, [(danas_household, households)])
  expect outline(run_on(family, "--on 2027-01-08"), "Mia", :orders)
    == "exit 0\n2027-01-08: School, then Mill, then Fund"
}

fn without_sam() -> Text {
  changed(remarriage, [
    (sams_plan, ""),
    (`{"name": "Sam"},`, ""),
    (`{"person": "Mia", "is": "stepchild", "of": "Sam"},`, ""),
    (`{"from": "2027-01-01", "person": "Sam", "is": "spouse", "of": "Dana"},`, ""),
  ])
}

test "a household needs nobody but a stepparent who holds a plan and is married into it"
    with scenarios {
  for change in [
    (sam_marries_dana, `"person": "Sam", "is": "spouse", "of": "Ray"`),
    (wedding_day, `"from": "2025-01-01", "through": "2026-06-30",`),
  ] {
    family = changed(remarriage, [change])
    expect outline(run_on(family, "--on 2027-01-08"), "Mia", :orders)
      == "exit 0\n2027-01-08: School, then Fund, then Mill"
  }

  without_mill = changed(remarriage, [(sams_plan, "")])
  expect outline(run_on(without_mill, "--on 2027-01-08"), "Mia", :orders)
    == "exit 0\n2027-01-08: School, then Fund"
  married = `"relationships": [{"person": "Ray", "is": "spouse", "of": "Dana"},`
  parents_married = changed(without_sam(), [(`"relationships": [`, married)])
  expect outline(run_on(parents_married, "--on 2027-01-08"), "Mia", :orders)
    == "exit 0\n2027-01-08: School, then Fund"
}

const contradictions = "CONTRADICTIONS: the records give different answers to these"

// Ray has had Medicare since 2020 for these reasons, and his wife's employer has 20 to 99
// employees.
fn with_reasons(reasons: Str) -> Text {
  changed(medicare_family, [
    ("at_least_100", "from_20_to_99"),
    ("2023-07-01", "2020-01-01"),
    (by_age, reasons),
  ])
}

test "a disability is a contradiction from the day that Medicare by age begins" with scenarios {
  (born, eve, first) = each(
    ("1958-07-02", "2023-06-30", "2023-07-01"),
    ("1958-07-31", "2023-06-30", "2023-07-01"),
    ("1958-07-01", "2023-05-31", "2023-06-01"),
    ("1958-01-01", "2022-11-30", "2022-12-01"),
    ("1960-02-29", "2025-01-31", "2025-02-01"),
  )
  family = changed(with_reasons(by_disability), [("1958-07-02", born)])
  expect outline(run_on(family, "--from 2020-01-01"), "Ray", :orders) == """
    exit 1
    {contradictions}
    From {first}: Why does Ray have Medicare?
    The order changes on {first}.
    2020-01-01 through {eve}: Medicare, then Fund, then School
    From {first}: OPEN, no order yet for Fund, Medicare, School
    Question: Why does Ray have Medicare?
    """
}

test "age is a contradiction on the days that Medicare covers before it could begin"
    with scenarios {
  expect outline(run_on(with_reasons(by_age), "--from 2019-01-01"), "Ray", :orders) == """
    exit 1
    {contradictions}
    2020-01-01 through 2023-06-30: Why does Ray have Medicare?
    The order changes on 2020-01-01, 2023-07-01.
    2019-01-01 through 2019-12-31: Fund, then School
    2020-01-01 through 2023-06-30: OPEN, no order yet for Fund, Medicare, School
    Question: Why does Ray have Medicare?
    From 2023-07-01: School, then Medicare, then Fund
    """
}

test "a disability stands before Medicare by age begins, or if the birth is left out"
    with scenarios {
  expect outline(run_on(with_reasons(by_disability), "--on 2023-06-30"), "Ray", :orders)
    == "exit 0\n2023-06-30: Medicare, then Fund, then School"

  without_birth = changed(with_reasons(by_disability), [(`, "born": "1958-07-02"`, "")])
  expect outline(run_on(without_birth, "--from 2020-01-01"), "Ray", :orders)
    == "exit 0\nFrom 2020-01-01: Medicare, then Fund, then School"
}

test "a disability may give way to age, and kidney failure fits any age" with scenarios {
  in_turn =
    `{"reason": "disability", "through": "2023-06-30"}, {"reason": "age", "from": "2023-07-01"}`
  expect outline(run_on(with_reasons(in_turn), "--from 2020-01-01"), "Ray", :orders) == """
    exit 0
    The order changes on 2023-07-01.
    2020-01-01 through 2023-06-30: Medicare, then Fund, then School
    From 2023-07-01: School, then Medicare, then Fund
    """

  kidney_failure = with_reasons(`{"reason": "esrd", "from": "2020-01-01"}`)
  expect outline(run_on(kidney_failure, "--from 2020-01-01"), "Ray", :orders) == """
    exit 0
    The order changes on 2022-07-01.
    2020-01-01 through 2022-06-30: Fund, then School, then Medicare
    From 2022-07-01: Medicare, then Fund, then School
    """
}

// Just the example rules with these numbers.
fn rules_numbered(is_kept: fn(Int) -> Bool) -> Text {
  var kept = List<rules.Rule>()
  for at, rule in usual_rules() {
    if is_kept(at + 1) { kept.push(rule) }
  }

  json.encode(kept)
}

// Ray's family, with all that the older rules would ask about Medicare if it were a private plan.
fn fully_answered() -> Text {
  answers = `"coordinates": true, "employment": [{"status": "not_through_a_job"}], `
  changed(medicare_family, [("at_least_100", "from_20_to_99"), (`"kind"`, answers + `"kind"`)])
}

fn unnamed_kind(plan: Str, kind: Str) -> CommandResult {
  refused(
    "can't use the rules for this family: \"{plan}\" is a `{kind}` plan, and no rule names its kind"
  )
}

test "rules that never name Medicare can't place it, whatever dates are asked" with scenarios {
  days = each("--on 2027-01-08", "--on 2015-01-01")
  has_rule_across = each(false, true)
  kept = rules_numbered(number => number >= 6 and (number != 7 or has_rule_across))
  expect run_on(fully_answered(), days, rules: kept) == unnamed_kind("Medicare", "medicare")
}

test "rules that never name Medicaid are refused only for a family that has it" with scenarios {
  with_state = changed(fully_answered(), [
    (`{"name": "School"`, with_state_plan("medicaid")),
    ("1985", "2024"),
  ])
  expect outline(run_on(with_state, "--on 2027-01-08"), "Ray", :orders)
    == "exit 0\n2027-01-08: School, then Medicare, then Fund, then State"

  kept = rules_numbered(number => number >= 2)
  expect run_on(with_state, "--on 2027-01-08", rules: kept) == unnamed_kind("State", "medicaid")
  expect outline(run_on(fully_answered(), "--on 2027-01-08", rules: kept), "Ray", :orders)
    == "exit 0\n2027-01-08: School, then Medicare, then Fund"
}

test "rules that name no kind still order private plans" with scenarios {
  (start, _) = medicare_family.cut_text(`{"name": "Medicare"`)
  (_, some(rest)) = medicare_family.cut_text(`"2023-07-01"}]},`) else panic("that ends Medicare")
  kept = rules_numbered(number => number >= 6)
  family = changed(start + rest, [("at_least_100", "from_20_to_99")])
  expect outline(run_on(family, "--on 2027-01-08", rules: kept), "Ray", :orders)
    == "exit 0\n2027-01-08: Fund, then School"
}

// Mia and her two parents, with these lists of people.
fn with_court_order(responsible: Str, household: Str) -> Text {
  changed(without_sam(), [(`["Dana"]`, household), ("[]", responsible)])
}

test "a court order decides, whether or not the child is listed in her own household"
    with scenarios {
  household = each(`["Dana"]`, `["Dana", "Mia"]`)
  shown = run_on(with_court_order(`["Ray"]`, household), "--on 2027-01-08")
  expect outline(shown, "Mia", :orders) == "exit 0\n2027-01-08: Fund, then School"
  expect shown.stdout.contains("Fund before School, by rule 9 ")
}

test "a child can't be responsible for herself, or alone in her household" with scenarios {
  days = each("--on 2027-01-08", "--on 2015-01-01")
  for responsible in [`["Mia"]`, `["Ray", "Mia"]`] {
    expect run_on(with_court_order(responsible, `["Dana"]`), days)
      == refused("can't use the family: a court order for \"Mia\" has that child in `responsible`")
  }

  for household in [`["Mia"]`, `["Mia", "Mia"]`] {
    expect run_on(with_court_order(`["Ray"]`, household), days)
      == refused("can't use the family: a `household` of \"Mia\" has nobody but that child")
  }
}

test "a rule is refused if it needs a member to be responsible for themselves" with scenarios {
  (parts, is_refused) = each(
    (`"first": ["holder", "responsible"], "before": ["child"]`, true),
    (`"first": ["medicare", "responsible"], "before": ["private"]`, true),
    (`"when": ["responsible"], "first": ["child"], "before": ["holder"]`, true),
    (`"first": ["holder", "responsible", "no_court_order"], "before": ["not_responsible"]`, true),
    (`"first": ["holder", "spouse", "responsible"], "before": ["child"]`, false),
    (`"first": ["holder", "custodial"], "before": ["noncustodial"]`, false),
  )
  (sixteen, _) = example_rules.cut_last(']')
  seventeen = sixteen + `, {"name": "Added", ` + parts + "}]"
  shown = run_on(with_court_order(`["Ray"]`, `["Dana"]`), "--on 2027-01-08", rules: seventeen)
  if is_refused {
    expect shown == never_applies("Added")
  } else {
    expect outline(shown, "Mia", :orders) == "exit 0\n2027-01-08: Fund, then School"
  }
}

// Mia's parents share a birthday, so the one who has held their plan longer pays first.
const same_birthday = `
  {"people": [{"name": "Mia", "born": "2004-10-09"},
     {"name": "Dana", "born": "1972-07-02"}, {"name": "Ray", "born": "1970-07-02"}],
   "plans": [
     {"name": "Fund", "holder": "Ray", "coordinates": true, "employment": [{"status": "active"}],
      "held_since": "2025-01-01", "covers": [{"member": "Mia", "from": "2005-01-01"}]},
     {"name": "School", "holder": "Dana", "coordinates": true, "employment": [{"status": "active"}],
      "held_since": "2010-01-01", "covers": [{"member": "Mia", "from": "2010-01-01"}]}],
   "relationships": [
     {"person": "Mia", "is": "child", "of": "Ray"}, {"person": "Mia", "is": "child", "of": "Dana"}],
   "custody": [{"child": "Mia", "arrangement": "parents_together"}]}
  `

const waits_for_joining = """
  2027-01-08: OPEN, no order yet for Fund, School
  Question: When did the holder join Fund?
  Fund and School: rule 11 (Same birthday) could apply, but lacks a fact
  """

fn by_joining(first: Str, second: Str) -> Text {
  "exit 0\n2027-01-08: {first}, then {second}\n{first} before {second}, by rule 11 (Same birthday)"
}

test "a day of joining is a contradiction throughout a child's older coverage" with scenarios {
  joined = each("2025-01-01", "2005-01-02")
  family = changed(same_birthday, [("2025-01-01", joined)])
  expect outline(run_on(family, "--on 2027-01-08"), "Mia", :rulings) == """
    exit 1
    {contradictions}
    From 2005-01-01: When did the holder join Fund?
    {waits_for_joining}
    """
}

test "a day of joining stands if a child's unbroken coverage is no older" with scenarios {
  broken = `"2005-01-01", "through": "2024-12-30"}, {"member": "Mia", "from": "2025-01-01"`
  joined_earlier = changed(same_birthday, [("2025-01-01", "2005-01-01")])
  expect outline(run_on(joined_earlier, "--on 2027-01-08"), "Mia", :rulings)
    == by_joining("Fund", "School")

  with_gap = changed(same_birthday, [(`"2005-01-01"`, broken)])
  expect outline(run_on(with_gap, "--on 2027-01-08"), "Mia", :rulings)
    == by_joining("School", "Fund")
}

// Fund has no `held_since`, and covers Ray from this day.
fn with_rays_coverage(from: Str) -> Text {
  covered = `"covers": [{"member": "Ray", "from": "` + from + `"}, `
  changed(same_birthday, [(`"held_since": "2025-01-01", "covers": [`, covered)])
}

test "the holder's own coverage stands in for a day of joining only if nobody's is older"
    with scenarios {
  expect outline(run_on(with_rays_coverage("2020-01-01"), "--on 2027-01-08"), "Mia", :rulings)
    == "exit 1\n{waits_for_joining}"
  expect outline(run_on(with_rays_coverage("2005-01-01"), "--on 2027-01-08"), "Mia", :rulings)
    == by_joining("Fund", "School")
}
