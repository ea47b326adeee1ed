// Runs of days.
pub module

part proofs/spans

import json { Json }
import time { Date }

pub const first_day: Date = Date { year: 0, month: 1, day: 1 }
pub const last_day: Date = Date { year: 9999, month: 12, day: 31 }

// Both ends are included. One that's left out is the calendar's own, so `Span {}` is all time.
pub data Span { from: Date = first_day, through: Date = last_day }
  where from <= through, "`through` is before `from`"

pub Span is Json

pub fn Span.has(self, day: Date) -> Bool {
  // Claims use this too, so it has one of its own: only days beyond an end are left out.
  claim result == not (day < @from or @through < day)

  @from <= day and day <= @through
}

pub fn day_before(day: Date) -> Date? {
  claim every other: Date {
    (other < day) == (result is some(before) and other <= before)
  }

  proof steps_by_one_day(day)
  day.plus_days(-1)
}

pub fn day_after(day: Date) -> Date? {
  claim every other: Date { (day < other) == (result is some(after) and after <= other) }

  proof steps_by_one_day(day)
  day.plus_days(1)
}

// The days that are in both spans.
pub fn Span.overlap(self, other: Span) -> Span? {
  claim every day: Date {
    (result is some(both) and both.has(day)) == (@has(day) and other.has(day))
  }

  from = if @from < other.from { other.from } else { @from }
  through = if @through < other.through { @through } else { other.through }
  if from <= through { Span { from, through } } else { none }
}

pub spec fn any_has(spans: [Span], day: Date) -> Bool {
  any span in spans { span.has(day) }
}

// Whether some day is after `through` and before `from`.
pub spec fn is_gap(through: Date, from: Date) -> Bool {
  any day: Date { through < day and day < from }
}

fn leaves_a_gap(through: Date, from: Date) -> Bool {
  claim result == is_gap(through, from)

  proof gaps_by_number(through, from)
  time.days_between(through, from) > 1
}

// The same days as unbroken runs, in order. Spans that overlap or touch become one.
pub fn merged(spans: [Span]) -> List<Span> {
  claim every day: Date { any_has(result, day) == any_has(spans, day) }
  claim every j in 0..result.size {
    every i in 0..j { is_gap(result[i].through, result[j].from) }
  }

  var runs = List<Span>()
  in_order = spans.sorted_by(it => it.from)
  for at, span in in_order {
    invariant every day: Date { any_has(runs, day) == any_has(in_order[..at], day) }
    invariant every j in 0..runs.size {
      every i in 0..j { is_gap(runs[i].through, runs[j].from) }
    }

    invariant every run in runs {
      every later in in_order[at..] { run.from <= later.from }
    }

    if runs.last() is some(run) and not leaves_a_gap(run.through, span.from) {
      if run.through < span.through { runs[runs.size - 1] = Span { ..run, through: span.through } }
    } else {
      runs.push(span)
    }
  }

  runs
}

// The days that are in some span of each list.
pub fn in_both(ones: [Span], others: [Span]) -> List<Span> {
  claim every day: Date {
    any_has(result, day) == (any_has(ones, day) and any_has(others, day))
  }

  runs = merged(others)
  merged(ones).flat_map(one => runs.filter_map(run => run.overlap(one)))
}

// Whether none of the days falls in the run from `from` through `through`, except on its first day.
pub spec fn is_uninterrupted(days: [Date], from: Date, through: Date) -> Bool {
  from <= through and every day in days { day <= from or through < day }
}

pub spec fn treat_alike(spans: [Span], one: Date, other: Date) -> Bool {
  every span in spans { span.has(one) == span.has(other) }
}

// The days on which a span starts or has just ended, in order.
pub fn boundaries(spans: [Span]) -> List<Date> {
  claim every j in 0..result.size {
    every i in 0..j { result[i] < result[j] }
  }

  claim every one: Date {
    every other: Date {
      if is_uninterrupted(result, one, other) { treat_alike(spans, one, other) }
    }
  }

  var days = Set<Date>()
  for at, span in spans {
    invariant every done in spans[..at] {
      days.has(done.from) and if day_after(done.through) is some(next) { days.has(next) }
    }

    days.add(span.from)
    if day_after(span.through) is some(next) { days.add(next) }
  }

  in_order = days.keys().sorted()
  prove every span in spans {
    in_order.has(span.from) and if day_after(span.through) is some(next) { in_order.has(next) }
  }

  in_order
}
