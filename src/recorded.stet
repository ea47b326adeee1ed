// What a family's records say about one day. Only claims use this, to say what the code has to
// find in them. It deliberately shares no logic with that code.
import time { Date }
import ./names { Name }
import ./records { Plan }
import ./spans

// Whether the plan has a record of covering the member on that day.
pub spec fn is_active(plan: Plan, member: Name, day: Date) -> Bool {
  any coverage in plan.covers {
    coverage.member == member and not (day < coverage.from) and not (coverage.through < day)
  }
}

// Whether the plan covers the person from `start` through `day`, and didn't on the day before.
pub spec fn is_start_of_coverage(start: Date, plan: Plan, person: Name, day: Date) -> Bool {
  start <= day
    and (every other: Date {
      if start <= other and other <= day { is_active(plan, person, other) }
    })
    and if spans.day_before(start) is some(before) { not is_active(plan, person, before) }
}
