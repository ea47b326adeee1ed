// How a report lists several contradictions.
import server/scenarios
import ../main { contradictions, outline, run_on }
import ../samples { changed, medicare_family }

// Ray has Medicare by age before he's old enough, and then for two reasons at once. He also joined
// Fund five years after it began to cover him.
const family: Text = changed(medicare_family, [
  ("2023-07-01", "2020-01-01"),
  (`"age"}`, `"age"}, {"reason": "esrd", "from": "2023-07-01", "through": "2023-12-31"}`),
  (`"name": "Fund",`, `"name": "Fund", "held_since": "1995-01-01",`),
])

test "a reason that's ruled out and then disputed is listed once, ahead of a day of joining"
    with scenarios {
  expect outline(run_on(family, "--on 2023-01-01"), "Ray", :orders) == """
    exit 1
    {contradictions}
    2020-01-01 through 2023-12-31: Why does Ray have Medicare?
    From 1990-01-01: When did the holder join Fund?
    2023-01-01: OPEN, no order yet for Fund, Medicare, School
    Question: Why does Ray have Medicare?
    """
}

test "a contradiction is listed just if it touches the dates shown, even if no order needs it"
    with scenarios {
  expect outline(run_on(family, "--on 2027-01-08"), "Ray", :orders) == """
    exit 1
    {contradictions}
    From 1990-01-01: When did the holder join Fund?
    2027-01-08: School, then Medicare, then Fund
    """
}
