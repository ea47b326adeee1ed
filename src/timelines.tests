import ./orders { Outcome }
import ./samples { changed, date, example_family, span, usual_rules }

fn example(member: Name, window: Span = Span {}) -> Timeline {
  of(families.read(example_family), usual_rules(), member, window)
}

fn Timeline.outcomes(self) -> List<(Span, Outcome)> {
  @periods.map(period => (period.days, period.order.outcome))
}

test "a child's order follows her parents' divorce and the court's order" {
  expect example("Mia").outcomes() == [
    (span("0000-01-01", "2019-08-31"), :completed([])),
    (span("2019-09-01", "2024-03-31"), :completed(["County Schools"])),
    (span("2024-04-01", "2026-06-30"), :completed(["County Schools", "Laborers Fund"])),
    (span("2026-07-01", "2026-09-30"), :open([:court_order("Mia")])),
    (span("2026-10-01", "9999-12-31"), :completed(["Laborers Fund", "County Schools"])),
  ]
}

test "a window cuts the periods at its ends, even on a day of change" {
  expect example("Mia", span("2026-06-30", "2026-07-01")).periods.map(period => period.days)
    == [span("2026-06-30", "2026-06-30"), span("2026-07-01", "2026-07-01")]
  day = each("0000-01-01", "2026-07-01", "9999-12-31")
  expect example("Mia", span(day, day)).periods.map(period => period.days) == [span(day, day)]
}

test "other people's changes don't split a period" {
  expect example("Dana").changes() == [date("2019-09-01")]
  expect example("Dana").periods.size == 2
}

test "a new reason for the same order starts a period, but isn't a change" {
  answer = `{"child": "Mia", "responsible": [], "through": "2026-09-30"},`
  family =
    families.read(changed(example_family, [(`"court_orders": [`, `"court_orders": [` + answer)]))
  timeline = of(family, usual_rules(), "Mia", Span { from: date("2025-01-01") })
  expect timeline.periods.size == 3
  expect timeline.changes() == [date("2026-10-01")]
}

test "someone who isn't in the family is refused, and not shown as uncovered" {
  expect example("Zed") fails :unknown_person("Zed")
}
