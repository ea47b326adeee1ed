// Which of a family's mistakes is named, if it has several.
import server/scenarios
import ../main { refused, run_on }
import ../samples { age_limit_family, changed }

// Each mistake, as the changes that make it and the message that refuses it.
const mistakes: List<(List<(Text, Text)>, Text)> = [
  (
    [(`"relationships": [`, `"relationships": [{"person": "Zed", "is": "child", "of": "Ray"},`)],
    "\"Zed\" isn't listed in `people`",
  ),
  (
    [("2024-01-01", "1999-01-01")],
    `"Shop" covers "Mia" from 1999-01-01, before their birth on 2000-10-09`,
  ),
  (
    [(`"name": "School",`, `"name": "School", "kind": "medicare",`)],
    `"School" covers "Mia", but a Medicare plan covers only its holder`,
  ),
  (
    [(`"until_age": 26`, `"until_age": 1`)],
    "\"Fund\" covers \"Mia\" from 2005-01-01, but its `until_age` ends that on 2001-10-31",
  ),
  (
    [(`"custody":`, `"court_orders": [{"child": "Mia", "responsible": ["Mia"]}], "custody":`)],
    "a court order for \"Mia\" has that child in `responsible`",
  ),
  (
    [
      (`"parents_together"`, `"sole_custody", "household": ["Dana"]`),
      (`"relationships": [`, `"relationships": [{"person": "Ray", "is": "spouse", "of": "Dana"},`),
      (
        `"relationships": [`,
        `"relationships": [{"person": "Mia", "is": "stepchild", "of": "Ray"},`,
      ),
    ],
    "a `household` of \"Mia\" leaves out their stepparent \"Ray\", "
      + "who holds a plan and is married to \"Dana\"",
  ),
]

test "only the first mistake is named, and mending it shows the next" with scenarios {
  remaining = mistakes[each(0..mistakes.size)..]
  var family = age_limit_family
  for (changes, _) in remaining {
    for (piece, replacement) in changes { family = changed(family, [(piece, replacement)]) }
  }

  (_, message) = remaining[0]
  expect run_on(family, "--on 2027-01-08") == refused("can't use the family: {message}")
}
