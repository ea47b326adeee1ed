// Coverage that ends at an age.
import server/scenarios
import ../main { outline, refused, run_on }
import ../samples { age_limit_family, changed }

const until_26 = `"until_age": 26`

test "a child is covered through the month of her 26th birthday, whatever its day" with scenarios {
  born = each("2000-10-09", "2000-10-01", "2000-10-31")
  family = changed(age_limit_family, [("2000-10-09", born)])
  expect outline(run_on(family, "--from 2026-01-01"), "Mia", :orders) == """
    exit 0
    The order changes on 2026-11-01.
    2026-01-01 through 2026-10-31: Shop, then School, then Fund
    From 2026-11-01: Shop, then School
    """
}

test "each plan has its own age limit" with scenarios {
  family = changed(age_limit_family, [(`"2010-01-01"`, `"2010-01-01", "until_age": 30`)])
  expect outline(run_on(family, "--from 2026-01-01"), "Mia", :orders) == """
    exit 0
    The order changes on 2026-11-01, 2030-11-01.
    2026-01-01 through 2026-10-31: Shop, then School, then Fund
    2026-11-01 through 2030-10-31: Shop, then School
    From 2030-11-01: Shop only
    """
}

test "a limit's last day follows the birth, the age and any earlier `through`" with scenarios {
  (born, limit, last, next) = each(
    ("2000-02-29", `"until_age": 26`, "2026-02-28", "2026-03-01"),
    ("2000-02-29", `"until_age": 28`, "2028-02-29", "2028-03-01"),
    ("2000-10-09", `"until_age": 120`, "2120-10-31", "2120-11-01"),
    ("2000-10-09", `"until_age": 26, "through": "2026-06-30"`, "2026-06-30", "2026-07-01"),
  )
  family = changed(age_limit_family, [("2000-10-09", born), (until_26, limit)])
  expect outline(run_on(family, "--from 2026-01-01"), "Mia", :orders) == """
    exit 0
    The order changes on {next}.
    2026-01-01 through {last}: Shop, then School, then Fund
    From {next}: Shop, then School
    """
}

test "the report is the same with the age's last day, or with a later `through` too"
    with scenarios {
  ending = each(`"through": "2026-10-31"`, `"until_age": 26, "through": "2027-06-30"`)
  expect run_on(changed(age_limit_family, [(until_26, ending)]), "--from 2026-01-01")
    == run_on(age_limit_family, "--from 2026-01-01")
}

// Mia has married Jo, and a second record carries Fund on from this day.
fn carried_on(resumed: Str) -> Text {
  family = `
    {"people": [{"name": "Ray", "born": "1970-07-02"}, {"name": "Dana", "born": "1972-03-14"},
       {"name": "Jo"}, {"name": "Mia", "born": "2000-10-09"}],
     "plans": [
       {"name": "Fund", "holder": "Ray", "coordinates": true, "employment": [{"status": "active"}],
        "covers": [{"member": "Mia", "from": "2005-01-01", "until_age": 26},
          {"member": "Mia", "from": "RESUMED"}]},
       {"name": "Mill", "holder": "Jo", "coordinates": true, "employment": [{"status": "active"}],
        "covers": [{"member": "Mia", "from": "2024-01-01"}]}],
     "relationships": [
       {"person": "Mia", "is": "child", "of": "Ray"},
       {"person": "Mia", "is": "child", "of": "Dana"},
       {"person": "Mia", "is": "spouse", "of": "Jo"}],
     "custody": [{"child": "Mia", "arrangement": "parents_together"}]}
    `
  family.replace("RESUMED", resumed)
}

test "another record carries coverage past an age limit, unbroken if it touches" with scenarios {
  unbroken = run_on(carried_on("2026-11-01"), "--from 2026-01-01")
  expect outline(unbroken, "Mia", :orders) == "exit 0\nFrom 2026-01-01: Fund, then Mill"
  expect unbroken.stdout.contains("Fund before Mill, by rule 16 ")

  broken = run_on(carried_on("2026-11-02"), "--from 2026-01-01")
  expect outline(broken, "Mia", :orders) == """
    exit 0
    The order changes on 2026-11-01, 2026-11-02.
    2026-01-01 through 2026-10-31: Fund, then Mill
    2026-11-01: Mill only
    From 2026-11-02: Mill, then Fund
    """
  expect broken.stdout.contains("Mill before Fund, by rule 16 ")
}

test "a leftover record with no limit carries the coverage on" with scenarios {
  leftover = `}, {"member": "Mia", "from": "2005-01-01"`
  family = changed(age_limit_family, [(until_26, until_26 + leftover)])
  expect outline(run_on(family, "--from 2026-01-01"), "Mia", :orders)
    == "exit 0\nFrom 2026-01-01: Shop, then School, then Fund"
}

test "a record that starts after its age limit is refused, whatever dates are asked about"
    with scenarios {
  days = each("--from 2026-01-01", "--on 2001-01-01")
  expect run_on(changed(age_limit_family, [("2005-01-01", "2026-11-01")]), days) == refused(
    `can't use the family: "Fund" covers "Mia" from 2026-11-01, `
      + "but its `until_age` ends that on 2026-10-31"
  )
}

test "a record that starts on its age limit's last day covers that day alone" with scenarios {
  family = changed(age_limit_family, [("2005-01-01", "2026-10-31")])
  expect outline(run_on(family, "--from 2026-01-01"), "Mia", :orders) == """
    exit 0
    The order changes on 2026-10-31, 2026-11-01.
    2026-01-01 through 2026-10-30: Shop, then School
    2026-10-31: Shop, then School, then Fund
    From 2026-11-01: Shop, then School
    """
}

test "an age limit is refused if its member's birth date is left out" with scenarios {
  expect run_on(changed(age_limit_family, [(`, "born": "2000-10-09"`, "")]), "--from 2026-01-01")
    == refused(
      `can't use the family: "Fund" covers "Mia" `
        + "with an `until_age`, which needs their `born` in `people`"
    )
}

test "an age that isn't a whole number from 1 through 120 is refused, with its place"
    with scenarios {
  (age, why) = each(
    ("0", "must be 1 to 120"),
    ("121", "must be 1 to 120"),
    ("26.5", "must be a whole number"),
    (`"26"`, "must be a whole number"),
    ("null", "is null"),
  )
  family = changed(age_limit_family, [(until_26, "\"until_age\": {age}")])
  expect run_on(family, "--from 2026-01-01")
    == refused("can't use the family: \"plans[0].covers[0].until_age\": {why}")
}

test "an age limit in a custody record is refused, with its place" with scenarios {
  family = changed(age_limit_family, [(`"child": "Mia"`, `"child": "Mia", ` + until_26)])
  expect run_on(family, "--from 2026-01-01") == refused(
    `can't use the family: "custody[0]": line 19: the name at column 32 isn't allowed here`
  )
}
