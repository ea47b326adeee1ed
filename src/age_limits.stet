// Age limits. Each `until_age` is written out as its record's `through`, once, so that nothing else
// has to know about ages.
import time { Date }
import ./recorded
import ./records { Age, Coverage, Person, Plan, Records }
import ./soundness
import ./spans { last_day }

// The same records as the clerk would have written by working out each last day by hand.
pub fn written_out(supplied: Records) -> Records {
  proved require supplied.people.all_distinct(person => person.name)
  proved require soundness.has_sound_age_limits(supplied)
  claim recorded.writes_out(result, supplied)

  Records { ..supplied, plans: supplied.plans.map(plan => plan_written_out(plan, supplied.people)) }
}

fn plan_written_out(plan: Plan, people: [Person]) -> Plan {
  proved require people.all_distinct(person => person.name)
  proved require every it in plan.covers { recorded.has_sound_limit(people, it) }
  claim recorded.writes_out_plan(result, plan, people)

  Plan { ..plan, covers: plan.covers.map(it => coverage_written_out(it, people)) }
}

fn coverage_written_out(coverage: Coverage, people: [Person]) -> Coverage {
  proved require people.all_distinct(person => person.name)
  proved require recorded.has_sound_limit(people, coverage)
  claim recorded.writes_out_coverage(result, coverage, people)

  Coverage { member, from, through, .. } = coverage
  limit = last_day_allowed(coverage, people) else panic("the age limits were checked")
  Coverage { member, from, through: if limit < through { limit } else { through } }
}

// The last day that the record's `until_age` lets it cover, or the calendar's if it has no limit.
// It's none if the member's birth date is left out, since any day would be a guess.
pub fn last_day_allowed(coverage: Coverage, people: [Person]) -> Date? {
  proved require people.all_distinct(person => person.name)
  claim (result is some(limit) and coverage.from <= limit)
    == recorded.has_sound_limit(people, coverage)
  claim if result is some(limit) {
    every day: Date {
      (limit < day) == recorded.has_aged_out(people, coverage, day)
    }
  }

  age = coverage.until_age else return last_day
  born = try people.first_where(it => it.name == coverage.member)?.born
  last_day_of_month_reaching(age, born)
}

// The calendar may end before that month does.
fn last_day_of_month_reaching(age: Age, born: Date) -> Date {
  claim every day: Date { (result < day) == recorded.is_past_age(age, born, day) }

  month = born.year_month().plus_months(12 * age) else return last_day
  month.last_day()
}
