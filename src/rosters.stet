// Who a plan covers, and since when. Its records are merged into unbroken runs once, and every
// question about coverage is answered from those.
part proofs/rosters

import time { Date }
import ./names { Name }
import ./recorded { is_active, is_start_of_coverage, precedes_all_coverage }
import ./records { Plan }
import ./spans { Span }

// One member's unbroken coverage. One person's never carries on another's.
data Run { member: Name, days: Span }

pub type Roster { runs: List<Run>, pub readonly plan: ProofOnly<Plan> }
  claim every run in @runs { is_unbroken(run, @plan) }
  claim every member: Name { miss_no_day(@runs, @plan, member) }

// Whether each plan has its roster at the same position.
pub spec fn are_the_rosters(listed: [Roster], plans: [Plan]) -> Bool {
  listed.size == plans.size and every at, plan in plans { listed[at].plan == plan }
}

pub fn Roster.of(plan: Plan) -> Roster {
  proved require plan.covers.all(it => it.until_age is none)
  claim result.plan == plan

  members = Set.of(plan.covers.map(it => it.member)).keys()
  runs = members.flat_map(member => runs_of(plan, member))
  prove every member in members { miss_no_day(runs, plan, member) }
  Roster { runs, plan: proof_only(plan) }
}

fn runs_of(plan: Plan, member: Name) -> List<Run> {
  claim miss_no_day(result, plan, member)
  claim every run in result { is_unbroken(run, plan) }

  covered = plan.covers.filter_map(it => {
    if it.member == member { Span { from: it.from, through: it.through } } else { none }
  })

  merged = spans.merged(covered)
  proof merged_days_are_unbroken(merged, plan, member)
  merged.map(days => Run { member, days })
}

// The start of the member's unbroken coverage, or none if they aren't covered on that day.
pub fn Roster.covered_since(self, member: Name, day: Date) -> Date? {
  claim match result {
    some(start) => is_start_of_coverage(start, @plan, member, day)
    none => not is_active(@plan, member, day)
  }

  run = try @runs.first_where(it => it.member == member and it.days.has(day))
  run.days.from
}

pub fn Roster.days_covering(self, member: Name) -> List<Span> {
  claim every day: Date { spans.any_has(result, day) == is_active(@plan, member, day) }

  @runs.filter_map(run => if run.member == member { run.days } else { none })
}

// Whether anyone who is covered on that day has been since before `start`.
pub fn Roster.has_older_coverage(self, start: Date, day: Date) -> Bool {
  claim result == not precedes_all_coverage(start, @plan, day)

  @runs.any(run => run.days.has(day) and run.days.from < start)
}

// All of the days on which someone has been covered since before `start`.
pub fn Roster.days_of_older_coverage(self, start: Date) -> List<Span> {
  claim every day: Date {
    spans.any_has(result, day) == not precedes_all_coverage(start, @plan, day)
  }

  spans.merged(@runs.filter_map(run => if run.days.from < start { run.days } else { none }))
}

// The days of every run.
pub fn Roster.spans(self) -> List<Span> {
  claim every member: Name {
    every one: Date {
      every other: Date {
        if spans.treat_alike(result, one, other) {
          is_active(@plan, member, one) == is_active(@plan, member, other)
        }
      }
    }
  }

  @runs.map(run => run.days)
}
