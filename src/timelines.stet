// The library's entry points: a member's order on one day, and over time.
part proofs/timelines

import time { Date }
import ./families { Family }
import ./meaning
import ./names { Name }
import ./orders { Order }
import ./profiles { Profile }
import ./recorded { Assertion }
import ./records { Mistake, Plan, Records }
import ./rules { Rule }
import ./spans { Span }
import ./traits { Trait }

// Days on which the plans, the rulings and the facts behind them all stay the same.
pub data Period { days: Span, order: Order }

// The periods follow one another with no gaps, so days without coverage have one too.
pub data Timeline { member: Name, periods: List<Period> }

// Whether this is the order that the rules give, on what the records say of that day.
pub spec fn is_right_on(
  day: Date,
  order: Order,
  supplied: Records,
  rules: [Rule],
  member: Name,
) -> Bool {
  opaque
  any active: List<Profile> {
    recorded.are_the_profiles(active, supplied, member, day)
      and orders.follows_the_rules(order, rules, member, active)
  }
}

pub fn order_on(family: Family, rules: [Rule], member: Name, day: Date) -> Order {
  claim fails == not family.people.any(person => person.name == member)
  claim if succeeds and result.outcome is :completed(line) {
    family.are_the_active_plans(line, member, day)
  }

  claim if succeeds { is_right_on(day, result, family.supplied, rules, member) }

  if not family.has_member(member) { fail Mistake.unknown_person(member) }
  active = family.active_plans(member, day)
  proof one_days_profiles_belong_together(active, family.supplied, member, day)
  orders.settle(rules, member, active)
}

pub fn of(family: Family, rules: [Rule], member: Name, window: Span = Span {}) -> Timeline {
  var periods = List<Period>(), from = window.from
  var order = order_on(family, rules, member, from)
  for day in family.turning_points() {
    if day <= window.from or window.through < day { continue }
    next = order_on(family, rules, member, day)
    if next == order { continue }
    through = spans.day_before(day) else panic("the window starts before this day")
    periods.push(Period { days: Span { from, through }, order })
    from = day
    order = next
  }

  periods.push(Period { days: Span { from, through: window.through }, order })
  Timeline { member, periods }
}

// The days on which a plan starts or ends, or a pair changes places, opens or is settled. A new
// reason for the same order starts a period, but isn't one of these.
pub fn Timeline.changes(self) -> List<Date> {
  var days = List<Date>()
  for at in 1..@periods.size {
    if not is_same_order(@periods[at - 1].order, @periods[at].order) {
      days.push(@periods[at].days.from)
    }
  }

  days
}

fn is_same_order(one: Order, other: Order) -> Bool {
  one.plans == other.plans
    and one.pairs.map(pair => pair.precedence()) == other.pairs.map(pair => pair.precedence())
}
