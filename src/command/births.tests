// Coverage, a day of joining or kidney failure from before someone's birth.
import server/scenarios
import ../main { outline, refused, run_on }
import ../samples { age_limit_family, changed, medicare_family }

// Mia has her mother's plan from the day of her birth, and her grandmother's on these days.
fn with_grandmother(days: Str) -> Text {
  family = `
    {"people": [{"name": "Mia", "born": "2014-10-09"}, {"name": "Dana"}, {"name": "Gran"}],
     "plans": [
       {"name": "School", "holder": "Dana", "coordinates": true,
        "employment": [{"status": "active"}], "covers": [{"member": "Mia", "from": "2014-10-09"}]},
       {"name": "Fund", "holder": "Gran", "coordinates": true,
        "employment": [{"status": "active"}], "covers": [{"member": "Mia", DAYS}]}],
     "relationships": [
       {"person": "Mia", "is": "child", "of": "Dana"},
       {"person": "Mia", "is": "other_dependent", "of": "Gran"}]}
    `
  family.replace("DAYS", days)
}

test "coverage from before its member's birth is refused, even if it has ended" with scenarios {
  (from, rest) =
    each(("1998-01-01", ""), ("1998-01-01", `, "through": "2020-12-31"`), ("2014-10-08", ""))
  expect run_on(with_grandmother("\"from\": \"{from}\"{rest}"), "--on 2027-01-07") == refused(
    "can't use the family: \"Fund\" covers \"Mia\" from {from}, before their birth on 2014-10-09"
  )
}

test "coverage from the day of birth is accepted" with scenarios {
  shown = run_on(with_grandmother(`"from": "2014-10-09"`), "--on 2027-01-07")
  expect shown.exit_code == 1
  expect shown.stdout.contains("REVIEW, no order for School, Fund\n    School and Fund: tied")
}

test "coverage isn't checked against a birth that's left out, and nothing is asked" with scenarios {
  family = with_grandmother(`"from": "1998-01-01"`).replace(`, "born": "2014-10-09"`, "")
  shown = run_on(family, "--on 2027-01-07")
  expect shown.exit_code == 0
  expect shown.stdout.contains("Fund, then School\n    Fund before School, by rule 16 ")
}

test "a plan can be held from its holder's birth, and no sooner" with scenarios {
  fund = `"name": "Fund",`
  too_soon = changed(medicare_family, [(fund, fund + `"held_since": "1958-07-01",`)])
  expect run_on(too_soon, "--on 2027-01-07") == refused(
    `can't use the family: "Fund" is held by "Ray" since 1958-07-01, `
      + "before their birth on 1958-07-02"
  )

  from_birth = changed(medicare_family, [(fund, fund + `"held_since": "1958-07-02",`)])
  expect run_on(from_birth, "--on 2027-01-07").exit_code == 0
}

test "kidney failure can start on the day of its holder's birth, and no sooner" with scenarios {
  too_soon =
    changed(medicare_family, [(`{"reason": "age"}`, `{"reason": "esrd", "from": "1958-07-01"}`)])
  expect run_on(too_soon, "--on 2027-01-07") == refused(
    "can't use the family: \"Medicare\" has `esrd` for \"Ray\" from 1958-07-01, "
      + "before their birth on 1958-07-02"
  )

  from_birth =
    changed(medicare_family, [(`{"reason": "age"}`, `{"reason": "esrd", "from": "1958-07-02"}`)])
  expect run_on(from_birth, "--on 2027-01-07").exit_code == 0
}

// Ray's Medicare, for kidney failure from this day, and then the start of School's record.
fn with_rays_medicare(from: Str) -> Text {
  `{"name": "Medicare", "holder": "Ray", "kind": "medicare", `
    + `"covers": [{"member": "Ray", "from": "2025-11-01"}], `
    + `"entitlement": [{"reason": "esrd", "from": "`
    + from
    + `"}]}, {"name": "School"`
}

test "a father's kidney failure is checked against his own birth, not his child's" with scenarios {
  too_soon = changed(age_limit_family, [(`{"name": "School"`, with_rays_medicare("1970-07-01"))])
  expect run_on(too_soon, "--from 2026-01-01") == refused(
    "can't use the family: \"Medicare\" has `esrd` for \"Ray\" from 1970-07-01, "
      + "before their birth on 1970-07-02"
  )

  from_birth = changed(age_limit_family, [(`{"name": "School"`, with_rays_medicare("1970-07-02"))])
  accepted = run_on(from_birth, "--from 2026-01-01")
  without = run_on(age_limit_family, "--from 2026-01-01")
  expect accepted.exit_code == 0
  expect outline(accepted, "Mia", :orders) == outline(without, "Mia", :orders)
}
