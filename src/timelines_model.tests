// Checks timelines a day at a time, on made-up families whose records start, end, overlap and
// disagree within a few weeks.
import format { Flat }
import random { Rng }
import time { Date }
import ./families { Family }
import ./names { Name }
import ./orders { Order }
import ./records { CourtOrder, Coverage, Custody, Employment, Person, Plan, Records, Relationship }
import ./samples { date, usual_rules }
import ./spans { Span }
import ./timelines
import ./traits { Trait }

// The days cross a leap day.
fn day_at(offset: Int) -> Date {
  date("2024-02-20").plus_days(offset) else panic("it's in 2024")
}

fn any_span(edit rng: Rng) -> Span {
  from = rng.below(14)
  if rng.below(3) == 0 { return Span { from: day_at(from) } }
  Span { from: day_at(from), through: day_at(from + rng.below(8)) }
}

// Often one record for all time, and otherwise a few that may overlap or leave gaps.
fn any_spans(edit rng: Rng) -> List<Flat<Span>> {
  if rng.below(2) == 0 { return [Flat(Span {})] }
  List.filled_by(rng.below(4), _ => Flat(any_span(edit rng)))
}

const parents: List<Name> = ["Ray", "Dana"]
const statuses: List<Trait> = [:active, :retired, :not_through_a_job]

fn any_plan(edit rng: Rng, name: Name) -> Plan {
  holder = parents[rng.below(2)]
  covers = List.filled_by(rng.below(6), _ => {
    days = any_span(edit rng)
    member = if rng.below(3) == 0 { holder } else { "Mia" }
    Coverage { member, from: days.from, through: days.through }
  })

  employment = any_spans(edit rng).map(days => Employment { status: statuses[rng.below(3)], days })
  Plan { name, holder, coordinates: rng.below(8) > 0, employment, covers }
}

fn any_records(edit rng: Rng) -> Records {
  var supplied = Records { people: [Person { name: "Mia" }], plans: [] }
  for name in ["A", "B", "C", "D"] { supplied.plans.push(any_plan(edit rng, name)) }
  for name in parents {
    supplied.people.push(Person { name, born: day_at(rng.below(2)) })
    for days in any_spans(edit rng) {
      supplied.relationships.push(Relationship { person: "Mia", kind: :child, of: name, days })
    }
  }

  for days in any_spans(edit rng) {
    arrangement = records.Arrangement.all[rng.below(3)]
    household = if arrangement == :sole_custody { [parents[rng.below(2)]] } else { List<Name>() }
    supplied.custody.push(Custody { child: "Mia", arrangement, household, days })
  }

  for days in any_spans(edit rng) {
    responsible = copy parents[..rng.below(3)]
    supplied.court_orders.push(CourtOrder { child: "Mia", responsible, days })
  }

  supplied
}

fn is_covered(plan: Plan, offset: Int) -> Bool {
  day = day_at(offset)
  plan.covers.any(it => it.member == "Mia" and not (day < it.from) and not (it.through < day))
}

// Who pays before whom, which doesn't depend on the order of the records.
fn precedences(order: Order) -> List<(Name, Name)> {
  order.pairs.filter_map(pair => pair.precedence()).sorted()
}

test "a timeline gives each day the order that it has by itself, and marks every change" (
  seed: u32,
) {
  var rng = random.new(seed)
  family = Family.of(any_records(edit rng))
  listed = usual_rules()
  (start, end) = (rng.below(8) - 2, 8 + rng.below(16))
  timeline = timelines.of(family, listed, "Mia", Span { from: day_at(start), through: day_at(end) })
  expect timeline.periods.flat_map(period => period.days.from.through(period.days.through))
    == day_at(start).through(day_at(end))

  var changes = List<Date>()
  for offset in start..=end {
    day = day_at(offset)
    today = timelines.order_on(family, listed, "Mia", day)
    expect timeline.periods.first_where(period => period.days.has(day))?.order == today
    expect today.outcome != :open([])
    yesterday = timelines.order_on(family, listed, "Mia", day_at(offset - 1))
    has_changed = today.plans != yesterday.plans or precedences(today) != precedences(yesterday)
    if offset > start and has_changed { changes.push(day) }
  }

  expect timeline.changes() == changes
}

test "each day's facts and contradictions are what its records say" (seed: u32) {
  var rng = random.new(seed)
  supplied = any_records(edit rng)
  family = Family.of(supplied)
  contradictions = family.contradictions()
  for offset in -1..24 {
    day = day_at(offset)
    covering = supplied.plans.filter(plan => is_covered(plan, offset))
    active = family.active_plans("Mia", day)
    expect active.map(profile => profile.plan) == covering.map(plan => plan.name)
    for at, plan in covering {
      var since = offset
      while is_covered(plan, since - 1) { since -= 1 }
      expect active[at].covered_since == day_at(since)

      said = Set.of(plan.employment.filter(job => job.days.value.has(day)).map(job => job.status))
      expect active[at].employment == if said.size == 1 { said.keys()[0] } else { none }
      expect contradictions.count(it => it.fact == :employment(plan.name) and it.days.has(day))
        == if said.size > 1 { 1 } else { 0 }
    }
  }
}

test "the order in which records are listed decides nothing" (seed: u32) {
  var rng = random.new(seed)
  var supplied = any_records(edit rng)
  family = Family.of(supplied)
  rng.shuffle(edit supplied.plans)
  rng.shuffle(edit supplied.custody)
  rng.shuffle(edit supplied.court_orders)
  shuffled = Family.of(supplied)
  listed = usual_rules()
  for offset in 0..20 {
    one = timelines.order_on(family, listed, "Mia", day_at(offset))
    other = timelines.order_on(shuffled, listed, "Mia", day_at(offset))
    expect precedences(one) == precedences(other)
    match (one.outcome, other.outcome) {
      (:open(asked), :open(also_asked)) => expect Set.of(asked) == Set.of(also_asked)
      (:review(circles, ties), :review(same_circles, same_ties)) => {
        expect circles == same_circles and ties.size == same_ties.size
      }
      else => expect one.outcome == other.outcome
    }
  }
}
