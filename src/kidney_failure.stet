// The thirty months: on which days kidney failure is early, and on which it's late.
part proofs/kidney_failure

import time { Date }
import ./recorded
import ./records { Entitlement }
import ./spans { Span, last_day }

const early_months = 30

pub data Stages { early: List<Span>, late: List<Span> }

// Each unbroken run of `esrd` records has thirty months of its own.
pub fn stages(listed: [Entitlement]) -> Stages {
  claim every day: Date {
    spans.any_has(result.early, day) == recorded.is_early_kidney_failure(listed, day)
  }

  claim every day: Date {
    spans.any_has(result.late, day) == recorded.is_late_kidney_failure(listed, day)
  }

  runs = spans.merged(records.days_with(listed, :esrd))
  proof runs_start_the_counts(listed, runs)
  Stages { early: runs.filter_map(early_part), late: runs.filter_map(late_part) }
}

fn early_part(run: Span) -> Span? {
  claim every day: Date {
    (result is some(days) and days.has(day))
      == (run.has(day) and recorded.month_of_run(run.from, day) <= 30)
  }

  run.overlap(Span { through: last_early_day(run.from) })
}

fn late_part(run: Span) -> Span? {
  claim every day: Date {
    (result is some(days) and days.has(day))
      == (run.has(day) and recorded.month_of_run(run.from, day) > 30)
  }

  run.overlap(Span { from: try spans.day_after(last_early_day(run.from)) })
}

// The month of `start` is the first. The calendar may end before the last does.
fn last_early_day(start: Date) -> Date {
  claim every day: Date { (day <= result) == (recorded.month_of_run(start, day) <= 30) }

  last_month = start.year_month().plus_months(early_months - 1) else return last_day
  last_month.last_day()
}
