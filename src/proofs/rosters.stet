// Why merging a member's records gives the starts of their unbroken coverage.
part of rosters

// Whether the run's member has been covered since just its first day, on each of its days.
spec fn is_unbroken(run: Run, plan: Plan) -> Bool {
  every day: Date {
    if run.days.has(day) { is_start_of_coverage(run.days.from, plan, run.member, day) }
  }
}

spec fn miss_no_day(runs: [Run], plan: Plan, member: Name) -> Bool {
  every day: Date {
    if is_active(plan, member, day) {
      any run in runs { run.member == member and run.days.has(day) }
    }
  }
}

proof fn merged_days_are_unbroken(merged: [Span], plan: Plan, member: Name) {
  require every day: Date { spans.any_has(merged, day) == is_active(plan, member, day) }
  require every j in 0..merged.size {
    every i in 0..j { spans.is_gap(merged[i].through, merged[j].from) }
  }

  claim every days in merged { is_unbroken(Run { member, days }, plan) } by {
    prove if spans.day_before(days.from) is some(before) { not spans.any_has(merged, before) }
  }
}
