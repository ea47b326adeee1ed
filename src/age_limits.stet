// Age limits. Each `until_age` is written out as its record's `through`, once, so that nothing else
// has to know about ages.
import time { Date }
import ./names { Name }
import ./recorded
import ./records { Age, Coverage, Mistake, Person, Plan, Records }
import ./spans { last_day }

// The same records as the clerk would have written by working out each last day by hand.
pub fn written_out(supplied: Records) -> Records fails Mistake {
  proved require supplied.people.all_distinct(person => person.name)
  claim succeeds == supplied.has_sound_age_limits()
  claim if succeeds { recorded.writes_out(result, supplied) }

  Records { ..supplied, plans: supplied.plans.map(plan => plan_written_out(plan, supplied.people)) }
}

fn plan_written_out(plan: Plan, people: [Person]) -> Plan fails Mistake {
  proved require people.all_distinct(person => person.name)
  claim succeeds == every it in plan.covers { recorded.has_sound_limit(people, it) }
  claim if succeeds { recorded.writes_out_plan(result, plan, people) }

  Plan { ..plan, covers: plan.covers.map(it => coverage_written_out(it, plan.name, people)) }
}

fn coverage_written_out(coverage: Coverage, plan: Name, people: [Person]) -> Coverage
    fails Mistake {
  proved require people.all_distinct(person => person.name)
  claim succeeds == recorded.has_sound_limit(people, coverage)
  claim if succeeds { recorded.writes_out_coverage(result, coverage, people) }

  age = coverage.until_age else return coverage
  Coverage { member, from, through, .. } = coverage

  // Without a birth date, any last day would be a guess.
  born = people.first_where(it => it.name == member)?.born
    else fail Mistake.age_without_birth(plan, member)
  limit = last_day_of_month_reaching(age, born)
  if limit < from {
    fail Mistake.aged_out_before_start(plan, member, from, limit)
  }

  Coverage { member, from, through: if limit < through { limit } else { through } }
}

// The calendar may end before that month does.
fn last_day_of_month_reaching(age: Age, born: Date) -> Date {
  claim every day: Date { (result < day) == recorded.is_past_age(age, born, day) }

  month = born.year_month().plus_months(12 * age) else return last_day
  month.last_day()
}
