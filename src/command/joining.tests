// The day that a holder joined their plan.
import server/scenarios
import ../main { contradictions, outline, run_on }
import ../samples { changed }

// Mia's parents share a birthday, so the one who has held their plan longer pays first.
const same_birthday = `
  {"people": [{"name": "Mia", "born": "2004-10-09"},
     {"name": "Dana", "born": "1972-07-02"}, {"name": "Ray", "born": "1970-07-02"}],
   "plans": [
     {"name": "Fund", "holder": "Ray", "coordinates": true, "employment": [{"status": "active"}],
      "held_since": "2025-01-01", "covers": [{"member": "Mia", "from": "2005-01-01"}]},
     {"name": "School", "holder": "Dana", "coordinates": true, "employment": [{"status": "active"}],
      "held_since": "2010-01-01", "covers": [{"member": "Mia", "from": "2010-01-01"}]}],
   "relationships": [
     {"person": "Mia", "is": "child", "of": "Ray"}, {"person": "Mia", "is": "child", "of": "Dana"}],
   "custody": [{"child": "Mia", "arrangement": "parents_together"}]}
  `

const waits_for_joining = """
  2027-01-08: OPEN, no order yet for Fund, School
  Question: When did the holder join Fund?
  Fund and School: rule 11 (Same birthday) could apply, but lacks a fact
  """

fn by_joining(first: Str, second: Str) -> Text {
  "exit 0\n2027-01-08: {first}, then {second}\n{first} before {second}, by rule 11 (Same birthday)"
}

test "a day of joining is a contradiction throughout a child's older coverage" with scenarios {
  joined = each("2025-01-01", "2005-01-02")
  family = changed(same_birthday, [("2025-01-01", joined)])
  expect outline(run_on(family, "--on 2027-01-08"), "Mia", :rulings) == """
    exit 1
    {contradictions}
    From 2005-01-01: When did the holder join Fund?
    {waits_for_joining}
    """
}

test "a day of joining stands if a child's unbroken coverage is no older" with scenarios {
  broken = `"2005-01-01", "through": "2024-12-30"}, {"member": "Mia", "from": "2025-01-01"`
  joined_earlier = changed(same_birthday, [("2025-01-01", "2005-01-01")])
  expect outline(run_on(joined_earlier, "--on 2027-01-08"), "Mia", :rulings)
    == by_joining("Fund", "School")

  with_gap = changed(same_birthday, [(`"2005-01-01"`, broken)])
  expect outline(run_on(with_gap, "--on 2027-01-08"), "Mia", :rulings)
    == by_joining("School", "Fund")
}

// Fund has no `held_since`, and covers Ray from this day.
fn with_rays_coverage(from: Str) -> Text {
  covered = `"covers": [{"member": "Ray", "from": "` + from + `"}, `
  changed(same_birthday, [(`"held_since": "2025-01-01", "covers": [`, covered)])
}

test "the holder's own coverage stands in for a day of joining only if nobody's is older"
    with scenarios {
  expect outline(run_on(with_rays_coverage("2020-01-01"), "--on 2027-01-08"), "Mia", :rulings)
    == "exit 1\n{waits_for_joining}"
  expect outline(run_on(with_rays_coverage("2005-01-01"), "--on 2027-01-08"), "Mia", :rulings)
    == by_joining("Fund", "School")
}
