// Runs of days.
import json { Json }
import time { Date }

pub const first_day = Date { year: 0, month: 1, day: 1 }
pub const last_day = Date { year: 9999, month: 12, day: 31 }

// Both ends are included. One that's left out is the calendar's own, so `Span {}` is all time.
pub data Span { from: Date = first_day, through: Date = last_day }
  where from <= through, "`through` is before `from`"

pub Span is Json

pub fn Span.has(self, day: Date) -> Bool { @from <= day and day <= @through }

// The days that are in both spans.
pub fn Span.overlap(self, other: Span) -> Span? {
  from = if @from < other.from { other.from } else { @from }
  through = if @through < other.through { @through } else { other.through }
  if from <= through { Span { from, through } } else { none }
}

// The same days as unbroken runs, in order. Spans that overlap or touch become one.
pub fn merged(spans: [Span]) -> List<Span> {
  var runs = List<Span>()
  for span in spans.sorted_by(it => it.from) {
    if runs.last() is some(run) and time.days_between(run.through, span.from) <= 1 {
      if run.through < span.through { runs[runs.size - 1] = Span { ..run, through: span.through } }
    } else {
      runs.push(span)
    }
  }

  runs
}
