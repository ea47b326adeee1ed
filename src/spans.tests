import ./samples { span }

test "spans merge if they touch, nest or overlap, but not across a gap of a day" {
  january = span("2024-01-01", "2024-01-31")
  to_leap_day = span("2024-02-01", "2024-02-28")
  march = span("2024-03-01", "2024-03-31")
  expect merged([march, to_leap_day, january, span("2024-01-05", "2024-01-06")])
    == [span("2024-01-01", "2024-02-28"), march]
  expect merged([march, Span {}, january]) == [Span {}]
  expect merged([]).is_empty()
}
