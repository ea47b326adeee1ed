// Why a day's months are counted from the start of the merged run that it's in.
part of kidney_failure

spec fn are_the_runs(runs: [Span], listed: [Entitlement]) -> Bool {
  (every day: Date {
    spans.any_has(runs, day) == recorded.has_reason(listed, :esrd, day)
  })
    and every j in 0..runs.size {
      every i in 0..j { spans.is_gap(runs[i].through, runs[j].from) }
    }
}

proof fn a_run_starts_the_count(listed: [Entitlement], runs: [Span], run: Span, day: Date) {
  require are_the_runs(runs, listed), runs.has(run), run.has(day)
  claim recorded.is_early_kidney_failure(listed, day)
    == (recorded.month_of_run(run.from, day) <= 30)
  claim recorded.is_late_kidney_failure(listed, day) == (recorded.month_of_run(run.from, day) > 30)

  prove if spans.day_before(run.from) is some(before) { not spans.any_has(runs, before) }

  // No other day could be the start.
  prove every start: Date {
    recorded.is_start_of_kidney_failure(start, listed, day) == (start == run.from)
  }
}

proof fn runs_start_the_counts(listed: [Entitlement], runs: [Span]) {
  require are_the_runs(runs, listed)
  claim every day: Date {
    recorded.is_early_kidney_failure(listed, day)
        == (any run in runs { run.has(day) and recorded.month_of_run(run.from, day) <= 30 })
      and recorded.is_late_kidney_failure(listed, day)
        == any run in runs { run.has(day) and recorded.month_of_run(run.from, day) > 30 }
  } by {
    prove every run in runs {
      if run.has(day) {
        recorded.is_early_kidney_failure(listed, day)
            == (recorded.month_of_run(run.from, day) <= 30)
          and recorded.is_late_kidney_failure(listed, day)
            == (recorded.month_of_run(run.from, day) > 30)
      }
    } by {
      a_run_starts_the_count(listed, runs, run, day)
    }
  }
}
