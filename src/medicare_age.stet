// When Medicare by age begins, and so which reasons for Medicare a holder's birth rules out.
import time { Date }
import ./recorded
import ./records { Person, Plan }
import ./rosters { Roster }
import ./spans { Span, last_day }

const age = 65

// The days on which the plan covers its holder for a reason that doesn't fit their age.
pub fn days_against_reason(plan: Plan, roster: Roster, people: [Person]) -> List<Span> {
  proved require roster.plan == plan
  claim every day: Date {
    spans.any_has(result, day) == recorded.belies_reason(plan, people, day)
  }

  people.flat_map(person => {
    if person.name == plan.holder and person.born is some(born) {
      spans.in_both(days_at_wrong_age(plan, born), roster.days_covering(plan.holder))
    } else {
      []
    }
  })
}

fn days_at_wrong_age(plan: Plan, born: Date) -> List<Span> {
  claim every day: Date {
    spans.any_has(result, day) == recorded.has_reason_of_wrong_age(plan.entitlement, born, day)
  }

  eve = last_day_too_young(born)
  too_young = spans.in_both(records.days_with(plan.entitlement, :age), [Span { through: eve }])
  from = spans.day_after(eve) else return too_young
  too_young + spans.in_both(records.days_with(plan.entitlement, :disability), [Span { from }])
}

// The day before Medicare by age begins. The calendar may end sooner.
fn last_day_too_young(born: Date) -> Date {
  claim every day: Date { (result < day) == recorded.is_of_medicare_age(born, day) }

  months_before_birthday = if born.day == 1 { 2 } else { 1 }
  month = born.year_month().plus_months(12 * age - months_before_birthday) else return last_day
  month.last_day()
}
