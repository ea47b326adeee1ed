// The day that a holder joined their plan, which can't be after anyone's unbroken coverage began.
import time { Date }
import ./recorded { precedes_all_coverage }
import ./records { Plan }
import ./rosters { Roster }
import ./spans { Span }

// The days on which the plan's coverage shows that its holder had joined before its `held_since`.
pub fn days_against_held_since(plan: Plan, roster: Roster) -> List<Span> {
  proved require roster.plan == plan
  claim every day: Date {
    spans.any_has(result, day) == recorded.belies_held_since(plan, day)
  }

  joined = plan.held_since else return []
  roster.days_of_older_coverage(joined)
}

// What stands in for a `held_since` that's left out: the start of the holder's own unbroken
// coverage, unless anyone's is older.
pub fn stand_in(plan: Plan, roster: Roster, day: Date) -> Date? {
  proved require roster.plan == plan and plan.held_since is none
  claim recorded.is_day_of_joining(result, plan, day)
  claim if result is some(joined) { precedes_all_coverage(joined, plan, day) }

  start = try roster.covered_since(plan.holder, day)
  if roster.has_older_coverage(start, day) { none } else { start }
}
