// The library's entry points: a member's order on one day, and over time.
pub module

part proofs/timelines

import time { Date }
import ./families { Family }
import ./meaning
import ./mistakes { Mistake }
import ./names { Name }
import ./orders { Order }
import ./profiles { Fact, Profile }
import ./recorded { Assertion }
import ./records { Plan, Records }
import ./rules { NeverApplies, Rule, UnnamedKind, check_kinds, check_rules }
import ./soundness
import ./spans { Span }
import ./traits { Trait }

// Days on which the plans, the rulings and the facts behind them all stay the same.
pub data Period { days: Span, order: Order }

// The periods follow one another with no gaps, so days without coverage have one too.
pub data Timeline { member: Name, periods: List<Period> }

// Whether this is the order that the rules give, on what the records say of that day.
pub spec fn is_right_on(
  day: Date,
  order: Order,
  supplied: Records,
  rules: [Rule],
  member: Name,
) -> Bool {
  opaque
  any active: List<Profile> {
    recorded.are_the_profiles(active, supplied, member, day)
      and orders.follows_the_rules(order, rules, member, active)
  }
}

pub fn order_on(family: Family, rules: [Rule], member: Name, day: Date) -> Order
    fails Mistake | NeverApplies | UnnamedKind {
  claim succeeds
    == (meaning.could_each_decide(rules)
      and meaning.provide_for_each(rules, family.plans)
      and family.people.any(person => person.name == member))
  claim if succeeds and result.outcome is :completed(line) {
    family.are_the_active_plans(line, member, day)
  }

  claim if succeeds { is_right_on(day, result, family.supplied, rules, member) }

  check_rules(rules)
  if not family.has_member(member) { fail Mistake.unknown_person(member) }
  check_kinds(rules, family.plans)
  settle_day(family, rules, member, day)
}

fn settle_day(family: Family, rules: [Rule], member: Name, day: Date) -> Order {
  claim if result.outcome is :completed(line) { family.are_the_active_plans(line, member, day) }
  claim if meaning.could_each_decide(rules) {
    is_right_on(day, result, family.supplied, rules, member)
  }

  active = family.active_plans(member, day)
  proof one_days_profiles_belong_together(active, family.supplied, member, day)
  orders.settle(rules, member, active)
}

pub spec fn is_right_throughout(
  period: Period,
  supplied: Records,
  rules: [Rule],
  member: Name,
) -> Bool {
  every day: Date {
    if period.days.from <= day and day <= period.days.through {
      is_right_on(day, period.order, supplied, rules, member)
    }
  }
}

// Whether each period starts on the day after the one before it ends, and has something new.
pub spec fn follow_one_another(periods: [Period]) -> Bool {
  every at in 1..periods.size {
    spans.day_before(periods[at].days.from) == periods[at - 1].days.through
      and periods[at].order != periods[at - 1].order
  }
}

// Whether each day of the window is in exactly one period, which has the right order for that day.
pub spec fn Timeline.is_right(self, supplied: Records, rules: [Rule], window: Span) -> Bool {
  @periods.size > 0
    and @periods[0].days.from == window.from
    and @periods[@periods.size - 1].days.through == window.through
    and follow_one_another(@periods)
    and every period in @periods { is_right_throughout(period, supplied, rules, @member) }
}

pub fn of(family: Family, rules: [Rule], member: Name, window: Span = Span {}) -> Timeline
    fails Mistake | NeverApplies | UnnamedKind {
  claim succeeds
    == (meaning.could_each_decide(rules)
      and meaning.provide_for_each(rules, family.plans)
      and family.people.any(person => person.name == member))
  claim if succeeds {
    result.member == member and result.is_right(family.supplied, rules, window)
  }

  var periods = List<Period>(), from = window.from
  var order = order_on(family, rules, member, from)
  turning_points = family.turning_points()
  spec var latest = from  // the last day whose order was worked out
  for at, day in turning_points {
    invariant window.from <= from and from <= latest and latest <= window.through
    invariant every done in turning_points[..at] { done <= latest or window.through < done }
    invariant latest == window.from or turning_points[..at].has(latest)
    invariant every it: Date {
      if from <= it and it <= latest { is_right_on(it, order, family.supplied, rules, member) }
    }

    invariant every period in periods {
      is_right_throughout(period, family.supplied, rules, member)
    }

    invariant follow_one_another(periods)
    invariant if periods.last() is some(last) {
      periods[0].days.from == window.from
        and spans.day_before(from) == last.days.through
        and last.order != order
    } else {
      from == window.from
    }

    if day <= window.from or window.through < day { continue }
    prove every it: Date {
      if latest <= it and it < day { is_right_on(it, order, family.supplied, rules, member) }
    } by {
      prove spans.is_uninterrupted(turning_points, latest, it)
      stays_right(latest, it, order, family.supplied, rules, member)
    }

    spec latest = day
    next = settle_day(family, rules, member, day)
    if next == order { continue }
    through = spans.day_before(day) else panic("the window starts before this day")
    periods.push(Period { days: Span { from, through }, order })
    from = day
    order = next
  }

  prove every it: Date {
    if latest <= it and it <= window.through {
      is_right_on(it, order, family.supplied, rules, member)
    }
  } by {
    prove spans.is_uninterrupted(turning_points, latest, it)
    stays_right(latest, it, order, family.supplied, rules, member)
  }

  periods.push(Period { days: Span { from, through: window.through }, order })
  Timeline { member, periods }
}

// Whether two orders have the same plans, and each pair is decided the same way in both or in
// neither.
pub spec fn rank_alike(one: Order, other: Order) -> Bool {
  one.plans == other.plans
    and one.pairs.size == other.pairs.size
    and every at, pair in one.pairs { pair.precedence() == other.pairs[at].precedence() }
}

// The days on which a plan starts or ends, or a pair changes places, opens or is settled. A new
// reason for the same order starts a period, but isn't one of these.
pub fn Timeline.changes(self) -> List<Date> {
  claim result
    == range_list(1, @periods.size)
      .filter(at => not rank_alike(@periods[at - 1].order, @periods[at].order))
      .map(at => @periods[at].days.from)

  var days = List<Date>()
  for at in 1..@periods.size {
    if not is_same_order(@periods[at - 1].order, @periods[at].order) {
      days.push(@periods[at].days.from)
    }
  }

  days
}

// A clerk who looks again only on the listed dates never bills by an order that has ended, and
// never misses one that has been completed.
pub proof fn no_change_goes_unlisted(
  timeline: Timeline,
  supplied: Records,
  rules: [Rule],
  window: Span,
  at: Size,
) {
  require timeline.is_right(supplied, rules, window), 1 <= at < timeline.periods.size

  spec before = timeline.periods[at - 1]
  spec after = timeline.periods[at]
  claim if before.order.outcome is :completed(_) or after.order.outcome is :completed(_) {
    before.order.outcome == after.order.outcome or timeline.changes().has(after.days.from)
  }

  // The same argument covers whichever of the two is completed.
  if rank_alike(before.order, after.order) {
    ranks_every_pair(before, supplied, rules, timeline.member)
    ranks_every_pair(after, supplied, rules, timeline.member)
    completes_alike(before.order, after.order)
    completes_alike(after.order, before.order)
  } else {
    prove range_list(1, timeline.periods.size)[at - 1] == at
  }
}

fn is_same_order(one: Order, other: Order) -> Bool {
  claim result == rank_alike(one, other)

  one.plans == other.plans
    and one.pairs.map(pair => pair.precedence()) == other.pairs.map(pair => pair.precedence())
}
