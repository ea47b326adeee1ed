// Where Medicare and Medicaid go in an order, and what's refused about them.
import json
import server/scenarios { CommandResult }
import ../main { outline, refused, run_on }
import ../rules { Rule }
import ../samples { changed, example_rules, medicare_family, only_rule, usual_rules }

test "a retiree's fund pays after Medicare, which pays after his working wife's plan"
    with scenarios {
  expect run_on(medicare_family, "--on 2027-01-07") == CommandResult {
    stdout: """
      Ray
        2027-01-07: School, then Medicare, then Fund
          Medicare before Fund, by rule 5 (Medicare first)
            Ray has Medicare because of age.
            Fund is a private plan.
          School before Fund, by rule 7 (Either side of Medicare)
            School is before Medicare by rule 2 (Working aged).
            Medicare is before Fund by rule 5 (Medicare first).
          School before Medicare, by rule 2 (Working aged)
            Ray is Dana's spouse.
            Ray holds Medicare.
            Dana has School as an active employee.
            The employer under School has at least 100 employees.
            School is a private plan.
            Ray has Medicare because of age.

      Dana
        2027-01-07: no coverage

      """,
  }

  small_employer = changed(medicare_family, [("at_least_100", "under_20")])
  expect outline(run_on(small_employer, "--on 2027-01-07"), "Ray", :rulings) == """
    exit 0
    2027-01-07: Medicare, then Fund, then School
    Medicare before Fund, by rule 5 (Medicare first)
    Fund before School, by rule 8 (Own plan first)
    Medicare before School, by rule 5 (Medicare first)
    """
}

test "the employer's size is asked for only if it could matter" with scenarios {
  sizes = `"employer_size": [{"size": "at_least_100"}],`
  working = changed(medicare_family, [(sizes, "")])
  expect outline(run_on(working, "--on 2027-01-07"), "Ray", :rulings) == """
    exit 1
    2027-01-07: OPEN, no order yet for Fund, Medicare, School
    Question: What is the employer's size under School?
    Medicare before Fund, by rule 5 (Medicare first)
    Fund and School: rule 7 (Either side of Medicare) could apply, but lacks a fact
    Medicare and School: rule 2 (Working aged) could apply, but lacks a fact
    """

  retired = changed(medicare_family, [(sizes, ""), ("active", "retired")])
  expect outline(run_on(retired, "--on 2027-01-07"), "Ray", :rulings)
    .starts_with("exit 0\n2027-01-07: Medicare, then Fund, then School\n")
}

test "a circle around Medicare goes to review" with scenarios {
  circle = """
    exit 1
    2027-01-07: REVIEW, no order for Fund, Medicare, School
    Circular precedence among Fund, Medicare, School
    Medicare before Fund, by rule 5 (Medicare first)
    Fund before School, by RULE
    School before Medicare, by rule 2 (Working aged)
    """
  without_clause =
    changed(medicare_family, [(`"Ray", "coordinates": true`, `"Ray", "coordinates": false`)])
  expect outline(run_on(without_clause, "--on 2027-01-07"), "Ray", :rulings)
    == circle.replace("RULE", "rule 6 (No coordination clause)")

  across = `{"name": "Either side of Medicare", "across_medicare": true},`
  shown = run_on(medicare_family, "--on 2027-01-07", rules: changed(example_rules, [(across, "")]))
  expect outline(shown, "Ray", :rulings) == circle.replace("RULE", "rule 7 (Own plan first)")
}

test "a plan with no kind is private, even if it's named Medicare" with scenarios {
  family = changed(medicare_family, [
    (`"kind": "medicare"`, `"coordinates": true`),
    (`"entitlement": [{"reason": "age"}]`, `"employment": [{"status": "not_through_a_job"}]`),
  ])
  shown = run_on(family, "--on 2027-01-08")
  expect outline(shown, "Ray", :orders) == "exit 0\n2027-01-08: Fund, then Medicare, then School"
  expect shown.stdout.contains("Fund before Medicare, by rule 16 ")
}

// One more plan of Ray's, of this kind, and then the start of School's record.
fn with_state_plan(kind: Str) -> Text {
  `{"name": "State", "holder": "Ray", "kind": "`
    + kind
    + `", "covers": [{"member": "Ray", "from": "1985-01-01"}]}, {"name": "School"`
}

test "Medicaid pays last, and nothing is asked about it" with scenarios {
  working = `"active"}], "employer_size": [{"size": "from_20_to_99"}]`
  family = changed(medicare_family, [
    (`"retired"}]`, working),
    (`{"name": "School"`, with_state_plan("medicaid")),
  ])
  shown = run_on(family, "--on 2027-01-07")
  expect outline(shown, "Ray", :rulings) == """
    exit 0
    2027-01-07: Fund, then School, then Medicare, then State
    Fund before Medicare, by rule 2 (Working aged)
    Fund before State, by rule 1 (Medicaid last)
    Fund before School, by rule 8 (Own plan first)
    Medicare before State, by rule 1 (Medicaid last)
    School before Medicare, by rule 2 (Working aged)
    School before State, by rule 1 (Medicaid last)
    """
}

test "a decision that needs no reason for Medicare still shows that it's Medicare" with scenarios {
  family = changed(medicare_family, [
    (`{"reason": "age"}`, ""),
    (`{"name": "School"`, with_state_plan("medicaid")),
  ])
  shown = run_on(family, "--on 2027-01-07")
  expect shown.stdout.contains(
    "    Medicare before State, by rule 1 (Medicaid last)\n"
      + "      Ray has Medicare.\n      State is a Medicaid plan.\n"
  )
}

test "records that break Medicare's forms are refused, with the plan or the place" with scenarios {
  (piece, replacement, message) = each(
    (
      `"2023-07-01"}`,
      `"2023-07-01"}, {"member": "Dana", "from": "2023-07-01"}`,
      `"Medicare" covers "Dana", but a Medicare plan covers only its holder`,
    ),
    (
      `"Ray", "coordinates": true`,
      `"Ray", "entitlement": [{"reason": "age"}]`,
      "\"plans[0]\": only a Medicare plan may have `entitlement`",
    ),
    (
      `{"reason": "age"}`,
      `{"reason": "esrd"}`,
      "\"plans[1].entitlement[0]\": an `esrd` record needs its `from`",
    ),
    (
      `{"reason": "age"}`,
      `{"reason": "old"}`,
      `"plans[1].entitlement[0].reason": must be age, disability or esrd`,
    ),
  )
  expect run_on(changed(medicare_family, [(piece, replacement)]), "--on 2027-01-07")
    == refused("can't use the family: {message}")
}

test "a second Medicare plan is refused" with scenarios {
  family = changed(medicare_family, [(`{"name": "School"`, with_state_plan("medicare"))])
  expect run_on(family, "--on 2027-01-07") == refused(
    `can't use the family: "State" is a second Medicare plan for "Ray", and nobody holds two`
  )
}

// Just the example rules with these numbers.
fn rules_numbered(is_kept: fn(Int) -> Bool) -> Text {
  var kept = List<Rule>()
  for at, rule in usual_rules() {
    if is_kept(at + 1) { kept.push(rule) }
  }

  json.encode(kept)
}

// Ray's family, with all that the older rules would ask about Medicare if it were a private plan.
fn fully_answered() -> Text {
  answers = `"coordinates": true, "employment": [{"status": "not_through_a_job"}], `
  changed(medicare_family, [("at_least_100", "from_20_to_99"), (`"kind"`, answers + `"kind"`)])
}

fn unnamed_kind(plan: Str, kind: Str) -> CommandResult {
  refused(
    "can't use the rules for this family: \"{plan}\" is a `{kind}` plan, and no rule names its kind"
  )
}

test "rules that never name Medicare can't place it, whatever dates are asked" with scenarios {
  days = each("--on 2027-01-08", "--on 2015-01-01")
  has_rule_across = each(false, true)
  kept = rules_numbered(number => number >= 6 and (number != 7 or has_rule_across))
  expect run_on(fully_answered(), days, rules: kept) == unnamed_kind("Medicare", "medicare")
}

test "rules that never name Medicaid are refused only for a family that has it" with scenarios {
  with_state = changed(fully_answered(), [
    (`{"name": "School"`, with_state_plan("medicaid")),
    ("1985", "2024"),
  ])
  expect outline(run_on(with_state, "--on 2027-01-08"), "Ray", :orders)
    == "exit 0\n2027-01-08: School, then Medicare, then Fund, then State"

  kept = rules_numbered(number => number >= 2)
  expect run_on(with_state, "--on 2027-01-08", rules: kept) == unnamed_kind("State", "medicaid")
  expect outline(run_on(fully_answered(), "--on 2027-01-08", rules: kept), "Ray", :orders)
    == "exit 0\n2027-01-08: School, then Medicare, then Fund"
}

test "rules that name no kind still order private plans" with scenarios {
  (start, _) = medicare_family.cut_text(`{"name": "Medicare"`)
  (_, some(rest)) = medicare_family.cut_text(`"2023-07-01"}]},`) else panic("that ends Medicare")
  kept = rules_numbered(number => number >= 6)
  family = changed(start + rest, [("at_least_100", "from_20_to_99")])
  expect outline(run_on(family, "--on 2027-01-08", rules: kept), "Ray", :orders)
    == "exit 0\n2027-01-08: Fund, then School"
}

test "a rule across Medicare that has another part is refused" with scenarios {
  rule = only_rule(`"across_medicare": true, "when": ["retired"]`)
  expect run_on(medicare_family, "--on 2027-01-07", rules: rule)
    == refused("can't use the rules: \"[0]\": `across_medicare` goes with a name and no other part")
}
