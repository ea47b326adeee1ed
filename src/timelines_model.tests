// Checks timelines a day at a time, on made-up families whose records start, end, overlap and
// disagree within a few weeks.
import format { Flat }
import random { Rng }
import time { Date }
import ./families { Family }
import ./names { Name }
import ./orders { Order }
import ./profiles { Fact, Profile }
import ./records {
  CourtOrder, Coverage, Custody, EmployerSize, Employment, Entitlement, Headcount, Kinship, Person,
  Plan, Records, Relationship, Status,
}
import ./reports
import ./rules { Rule }
import ./samples { date, usual_rules }
import ./spans { Span }
import ./stepparents
import ./timelines
import ./traits { Trait }
import ./wording

// The days cross a leap day.
fn day_at(offset: Int) -> Date {
  date("2024-02-20").plus_days(offset) else panic("it's in 2024")
}

fn any_span(edit rng: Rng) -> Span {
  from = rng.below(14)
  if rng.below(3) == 0 { return Span { from: day_at(from) } }
  Span { from: day_at(from), through: day_at(from + rng.below(8)) }
}

// Often one record for all time, and otherwise a few that may overlap or leave gaps.
fn any_spans(edit rng: Rng) -> List<Flat<Span>> {
  if rng.below(2) == 0 { return [Flat(Span {})] }
  List.filled_by(rng.below(4), _ => Flat(any_span(edit rng)))
}

const everyone: List<Name> = ["Ray", "Dana", "Sam", "Mia"]
const births: List<Text> = ["2000-02-20", "2000-02-21"]

// Medicare by age begins for these before, during and after the days tested.
const older_births: List<Text> = ["1959-03-01", "1959-03-02", "1959-04-01", "1959-04-02"]
const statuses: List<Status> = [:active, :retired, :not_through_a_job]
const kinds: List<Kinship> = [:child, :child, :stepchild, :spouse, :other_dependent]

fn anyone(edit rng: Rng) -> Name { everyone[rng.below(everyone.size)] }

// People other than the child. The names are in no order, and may repeat.
fn any_group(edit rng: Rng, size: Size, child: Name) -> List<Name> {
  others = everyone.filter(name => name != child)
  List.filled_by(size, _ => others[rng.below(others.size)])
}

fn any_plan(edit rng: Rng, name: Name) -> Plan {
  holder = anyone(edit rng)
  covers = List.filled_by(rng.below(9), _ => {
    days = any_span(edit rng)
    member: Name = match rng.below(4) {
      0 => holder
      1 => anyone(edit rng)
      else => "Mia"
    }

    Coverage { member, from: days.from, through: days.through }
  })

  Plan {
    name,
    holder,
    kind: if rng.below(8) == 0 { :medicaid } else { :private },
    coordinates: if rng.below(8) > 0 { rng.below(8) > 0 } else { none },
    held_since: if rng.below(3) == 0 { day_at(rng.below(14)) } else { none },
    employment: any_spans(edit rng)
      .map(days => Employment { status: statuses[rng.below(3)], days }),
    employer_size: any_spans(edit rng)
      .map(days => EmployerSize { size: Headcount.all[rng.below(3)], days }),
    covers,
  }
}

// Kidney failure that began in these months turns late before, during and after the days tested.
const onsets: List<Text> = ["2021-08-31", "2021-09-01", "2021-09-30", "2021-10-01"]

fn any_entitlement(edit rng: Rng) -> Entitlement {
  days = any_span(edit rng)
  match rng.below(6) {
    0 => Entitlement {
      reason: :age,
      from: if rng.below(2) == 0 { days.from } else { none },
      through: days.through,
    }
    1 => Entitlement { reason: :disability, from: days.from, through: days.through }
    2 | 3 => Entitlement { reason: :esrd, from: days.from, through: days.through }
    else => Entitlement { reason: :esrd, from: date(onsets[rng.below(4)]), through: days.through }
  }
}

fn any_medicare(edit rng: Rng, holder: Name) -> Plan {
  plan = any_plan(edit rng, "{holder}'s Medicare")
  Plan {
    ..plan,
    holder,
    kind: :medicare,
    entitlement: List.filled_by(rng.below(4), _ => any_entitlement(edit rng)),
    covers: plan.covers.map(it => Coverage { ..it, member: holder }),
  }
}

// Mia is mostly Ray and Dana's child and Sam's stepchild, and Dana marries each of the men. Ray
// depends on Mia too. Some records say otherwise.
fn any_relationships(edit rng: Rng) -> List<Relationship> {
  usual: List<(Name, Kinship, Name)> = [
    ("Mia", :child, "Ray"),
    ("Mia", :child, "Dana"),
    ("Mia", :stepchild, "Sam"),
    ("Dana", :spouse, "Ray"),
    ("Ray", :spouse, "Dana"),
    ("Sam", :spouse, "Dana"),
    ("Ray", :other_dependent, "Mia"),
  ]
  var links = List<Relationship>()
  for (person, usual_kind, of) in usual {
    for days in any_spans(edit rng) {
      kind = if rng.below(3) > 0 { usual_kind } else { kinds[rng.below(kinds.size)] }
      links.push(Relationship { person, kind, of, days })
    }
  }

  links
}

// The member turns 24 in the February that's tested. A record from after its limit would be
// refused.
fn add_age_limits(edit rng: Rng, edit plans: List<Plan>, member: Name) {
  for edit plan in plans {
    for edit coverage in plan.covers {
      if coverage.member != member or rng.below(4) > 0 { continue }
      coverage.until_age = if coverage.from.month == 2 and rng.below(4) > 0 { 24 } else { 25 }
    }
  }
}

fn any_records(edit rng: Rng) -> Records {
  var supplied = Records { people: [], plans: [], relationships: any_relationships(edit rng) }
  for name in ["A", "B", "C", "D"] { supplied.plans.push(any_plan(edit rng, name)) }
  for holder in ["Mia", "Dana"] {
    if rng.below(2) == 0 { supplied.plans.push(any_medicare(edit rng, holder)) }
  }

  for name in everyone {
    if rng.below(3) == 0 {
      supplied.people.push(Person { name, born: date(older_births[rng.below(4)]) })
      continue
    }

    born: Date? = if rng.below(6) > 0 { date(births[rng.below(2)]) } else { none }
    supplied.people.push(Person { name, born })
    if born is not none { add_age_limits(edit rng, edit supplied.plans, name) }
  }

  // Sam has such records too, so that a mix-up of two people's would show.
  for child in everyone[2..] {
    for days in any_spans(edit rng) {
      arrangement = records.Arrangement.all[min(rng.below(4), 2)]
      size = if arrangement == :sole_custody { 1 + rng.below(3) } else { 0 }
      var household = any_group(edit rng, size, child)
      if size > 0 and rng.below(4) == 0 { household.push(child) }
      supplied.custody.push(Custody { child, arrangement, household, days })
    }

    for days in any_spans(edit rng) {
      size = rng.below(4)
      supplied.court_orders.push(CourtOrder {
        child,
        responsible: any_group(edit rng, size, child),
        days,
      })
    }
  }

  add_stepparents(edit supplied)
  supplied
}

// Mends each household that would be refused for leaving out a stepparent, as the clerk would.
fn add_stepparents(edit supplied: Records) {
  for at in 0..supplied.custody.size {
    loop {
      one_household = Records { ..supplied, custody: [supplied.custody[at]] }
      omission = stepparents.earliest_omission(one_household) else break
      supplied.custody[at].household.push(omission.stepparent)
    }
  }
}

// Counts the member's birthdays in the months before that day's.
fn age_as_month_began(people: [Person], member: Name, day: Date) -> Int {
  born = people.first_where(it => it.name == member)?.born else panic("a limit has its birth date")
  var age = 0
  while (born.year + age + 1, born.month) < (day.year, day.month) { age += 1 }
  age
}

fn is_covered(people: [Person], plan: Plan, member: Name, offset: Int) -> Bool {
  day = day_at(offset)
  plan.covers.any(it => {
    if it.member != member or day < it.from or it.through < day { return false }
    limit = it.until_age else return true
    age_as_month_began(people, member, day) < limit
  })
}

fn start_of_coverage(people: [Person], plan: Plan, member: Name, offset: Int) -> Date? {
  if not is_covered(people, plan, member, offset) { return none }
  var since = offset
  while is_covered(people, plan, member, since - 1) { since -= 1 }
  day_at(since)
}

// Whether that day's coverage shows that the holder had joined before this day, if there is one.
fn had_joined_before(supposed: Date?, people: [Person], plan: Plan, offset: Int) -> Bool {
  joined = supposed else return false
  everyone.any(
    person => start_of_coverage(people, plan, person, offset) is some(start) and start < joined
  )
}

// What one record says, as the trait that it would give a plan of each person in `everyone`.
type Answer = List<Trait>

fn for_all(known: Trait) -> Answer { everyone.map(_ => known) }

fn for_group(group: [Name], inside: Trait, outside: Trait) -> Answer {
  everyone.map(name => if group.has(name) { inside } else { outside })
}

// Every dated record, as the fact that it's about, its days and its answer.
fn statements(supplied: Records) -> List<(Fact, Span, Answer)> {
  var said = List<(Fact, Span, Answer)>()
  for plan in supplied.plans {
    for job in plan.employment {
      said.push((:employment(plan.name), job.days.value, for_all(job.status.as_trait)))
    }

    for employer in plan.employer_size {
      said.push((:employer_size(plan.name), employer.days.value, for_all(employer.size.as_trait)))
    }
  }

  for link in supplied.relationships {
    said.push((:relationship(link.person, link.of), link.days.value, for_all(link.kind.as_trait)))
  }

  for link in supplied.relationships.filter(it => it.kind == :spouse) {
    said.push((:relationship(link.of, link.person), link.days.value, for_all(:spouse)))
  }

  for custody in supplied.custody {
    answer = match custody.arrangement {
      :parents_together => for_all(:parents_together)
      :joint_custody => for_all(:joint_custody)
      :sole_custody => for_group(custody.household, :custodial, :noncustodial)
    }

    said.push((:custody(custody.child), custody.days.value, answer))
  }

  for order in supplied.court_orders {
    outside: Trait = if order.responsible.is_empty() { :no_court_order } else { :not_responsible }
    answer = for_group(order.responsible, :responsible, outside)
    said.push((:court_order(order.child), order.days.value, answer))
  }

  said
}

// All that two people can be to each other at once.
const two_way_relationships: List<(Trait, Trait)> = [
  (:spouse, :spouse),
  (:child, :other_dependent),
  (:stepchild, :other_dependent),
  (:other_dependent, :child),
  (:other_dependent, :stepchild),
  (:other_dependent, :other_dependent),
]

// Stands for a record that rules another out, without giving an answer of its own.
const denial: Answer = []

fn reasons_on(plan: Plan, day: Date) -> List<records.Reason> {
  plan.entitlement
    .filter(it => (it.from else day) <= day and day <= it.through)
    .map(it => it.reason)
}

// Walks back a day at a time, and counts the calendar months that the kidney failure has touched.
fn months_of_kidney_failure(plan: Plan, day: Date) -> Int {
  var months = 1, since = day
  while since.plus_days(-1) is some(before) and reasons_on(plan, before).has(:esrd) {
    if before.month != since.month { months += 1 }
    since = before
  }

  months
}

fn reason_trait(reason: records.Reason, plan: Plan, day: Date) -> Trait {
  match reason {
    :age => :medicare_age
    :disability => :medicare_disability
    :esrd if months_of_kidney_failure(plan, day) <= 30 => :medicare_early_esrd
    :esrd => :medicare_late_esrd
  }
}

// Medicare by age has begun if the 65th birthday comes no later than the first of the next month.
fn fits_age(reason: records.Reason, born: Date, day: Date) -> Bool {
  next_month = if day.month == 12 { (day.year + 1, 1, 1) } else { (day.year, day.month + 1, 1) }
  is_old_enough = (born.year + 65, born.month, born.day) <= next_month
  reason == :esrd or (reason == :age) == is_old_enough
}

// The different answers that each fact is given on one day.
type Answers = Map<Fact, List<Answer>>

fn answers_on(supplied: Records, offset: Int) -> Answers {
  day = day_at(offset)
  var answers = Map<Fact, List<Answer>>()
  said = statements(supplied).filter(((_, days, _)) => not (day < days.from or days.through < day))
  for (fact, _, answer) in said {
    answers.get_or_insert(fact, []).push_unique(answer)
    :relationship(person, of) = fact else continue
    for (other_fact, _, converse) in said {
      if other_fact != :relationship(of, person) { continue }
      if not two_way_relationships.has((answer[0], converse[0])) {
        answers[fact].push_unique(denial)
      }
    }
  }

  for plan in supplied.plans {
    for reason in reasons_on(plan, day) {
      edit given = answers.get_or_insert(:entitlement(plan.holder), [])
      given.push_unique(for_all(reason_trait(reason, plan, day)))
      born = supplied.people.first_where(it => it.name == plan.holder)?.born else continue
      if is_covered(supplied.people, plan, plan.holder, offset)
          and not fits_age(reason, born, day) {
        given.push_unique(denial)
      }
    }
  }

  answers
}

fn agreed(answers: Answers, fact: Fact, holder: Name) -> Trait? {
  [only] = try answers.get(fact) else return none
  only[everyone.find(holder) else panic("a holder is in the family")]
}

fn expected_profiles(supplied: Records, member: Name, offset: Int) -> List<Profile> {
  answers = answers_on(supplied, offset)
  supplied.plans.filter_map(plan => {
    holder = plan.holder
    related = agreed(answers, :relationship(member, holder), holder)
    joined = plan.held_since else start_of_coverage(supplied.people, plan, holder, offset)
    Profile {
      plan: plan.name,
      holder,
      covered_since: try start_of_coverage(supplied.people, plan, member, offset),
      kind: match plan.kind {
        :private => :private
        :medicaid => :medicaid
        :medicare => agreed(answers, :entitlement(holder), holder) else :medicare
      },
      held_since: if had_joined_before(joined, supplied.people, plan, offset) {
        none
      } else {
        joined
      },
      holder_born: supplied.people.first_where(person => person.name == holder)?.born,
      coordination: plan.coordinates.map(it => if it {
        Trait.coordinates
      } else {
        :does_not_coordinate
      }),
      relationship: if member == holder { :holder } else { related },
      employment: agreed(answers, :employment(plan.name), holder),
      custody: agreed(answers, :custody(member), holder),
      court_order: agreed(answers, :court_order(member), holder),
      employer_size: agreed(answers, :employer_size(plan.name), holder),
    }
  })
}

// Who pays before whom, which doesn't depend on the order of the records.
fn precedences(order: Order) -> List<(Name, Name)> {
  order.pairs.filter_map(pair => pair.precedence()).sorted()
}

test "a timeline gives each day the order that it has by itself, and marks every change" (
  seed: u32,
) {
  member: Name = each("Mia", "Dana")
  var rng = random.new(seed)
  family = Family.of(any_records(edit rng))
  listed = usual_rules()
  (start, end) = (rng.below(8) - 2, 8 + rng.below(16))
  timeline =
    timelines.of(family, listed, member, Span { from: day_at(start), through: day_at(end) })
  expect timeline.periods.flat_map(period => period.days.from.through(period.days.through))
    == day_at(start).through(day_at(end))

  var changes = List<Date>()
  for offset in start..=end {
    day = day_at(offset)
    today = timelines.order_on(family, listed, member, day)
    expect timeline.periods.first_where(period => period.days.has(day))?.order == today
    expect today.outcome != :open([])
    yesterday = timelines.order_on(family, listed, member, day_at(offset - 1))
    has_changed = today.plans != yesterday.plans or precedences(today) != precedences(yesterday)
    if offset > start and has_changed { changes.push(day) }
  }

  expect timeline.changes() == changes
}

test "each day's facts are what its records say, for every member" (seed: u32) {
  var rng = random.new(seed)
  supplied = any_records(edit rng)
  family = Family.of(supplied)
  for member in everyone {
    for offset in -1..24 {
      expect family.active_plans(member, day_at(offset))
        == expected_profiles(supplied, member, offset)
    }
  }
}

test "each day's contradictions are the facts that its records answer differently" (seed: u32) {
  var rng = random.new(seed)
  supplied = any_records(edit rng)
  contradictions = Family.of(supplied).contradictions()
  for offset in -1..24 {
    day = day_at(offset)
    var disputed = answers_on(supplied, offset)
      .filter_map((fact, answers) => if answers.size > 1 { fact } else { none })
    for plan in supplied.plans {
      if had_joined_before(plan.held_since, supplied.people, plan, offset) {
        disputed.push(:held_since(plan.name))
      }
    }

    reported = contradictions.filter(it => it.days.has(day)).map(it => it.fact)
    expect Set.of(reported) == Set.of(disputed) and reported.size == disputed.size
  }
}

test "the made-up families have every relationship, and dispute every kind of fact that can be" {
  var rng = random.new(1), related = Set<Trait>(), disputed = Set<Fact>()
  for _ in 0..60 {
    family = Family.of(any_records(edit rng))
    disputed.extend(family.contradictions().map(it => it.fact))
    for member in everyone {
      related.extend(family.active_plans(member, day_at(10)).filter_map(it => it.relationship))
    }
  }

  expect related == Set.of(Trait.all.filter(it => it.topic == :relationship))
  expect disputed.has(:relationship("Mia", "Sam")) and disputed.has(:relationship("Ray", "Dana"))
  expect disputed.has(:custody("Mia")) and disputed.has(:court_order("Mia"))
  expect disputed.has(:employment("A")) and disputed.has(:held_since("A"))
  expect disputed.has(:employer_size("A")) and disputed.has(:entitlement("Mia"))
}

test "the made-up families have every kind, and kidney failure that turns late while it's tested" {
  var rng = random.new(1), seen = Set<Trait>(), turned_late = 0
  for _ in 0..200 {
    family = Family.of(any_records(edit rng))
    before = family.active_plans("Mia", date("2024-02-29")).map(it => it.kind)
    after = family.active_plans("Mia", date("2024-03-01")).map(it => it.kind)
    seen.extend(after)
    if before.has(:medicare_early_esrd) and after.has(:medicare_late_esrd) { turned_late += 1 }
  }

  expect seen == Set.of(Trait.all.filter(it => it.topic == :kind)) and turned_late >= 3
}

test "the made-up families have reasons for Medicare that come to fit, and that cease to" {
  var rng = random.new(1), turns = Set<(Trait, Trait)>()
  for _ in 0..1000 {
    supplied = any_records(edit rng)
    plan = supplied.plans.first_where(it => it.name == "Mia's Medicare") else continue
    (eve, first) = (date("2024-02-29"), date("2024-03-01"))
    if reasons_on(plan, eve) != reasons_on(plan, first) { continue }
    family = Family.of(supplied)
    before = family.active_plans("Mia", eve).first_where(it => it.is_medicare())?.kind else continue
    after =
      family.active_plans("Mia", first).first_where(it => it.is_medicare())?.kind else continue
    turns.add((before, after))
  }

  expect turns.has((:medicare, :medicare_age)) and turns.has((:medicare_disability, :medicare))
}

test "the made-up families have age limits that end a plan, and others that a record carries on" {
  var rng = random.new(1), ended = 0, carried_on = 0
  for _ in 0..60 {
    supplied = any_records(edit rng)
    march = date("2024-03-01")
    active = Family.of(supplied).active_plans("Mia", march).map(it => it.plan)
    for plan in supplied.plans {
      if plan.covers.any(it => it.member == "Mia" and it.until_age == 24 and march <= it.through) {
        if active.has(plan.name) { carried_on += 1 } else { ended += 1 }
      }
    }
  }

  expect ended >= 3 and carried_on >= 3
}

test "giving an age gets the same report as writing its last day in `through`" (seed: u32) {
  var rng = random.new(seed)
  var supplied = any_records(edit rng)
  by_age = reports.of(Family.of(supplied), usual_rules()).text()
  for edit plan in supplied.plans {
    for edit coverage in plan.covers {
      age = coverage.until_age.take() else continue
      last = date(if age == 24 { "2024-02-29" } else { "2025-02-28" })
      if last < coverage.through { coverage.through = last }
    }
  }

  expect reports.of(Family.of(supplied), usual_rules()).text() == by_age
}

test "the order in which records are listed decides nothing" (seed: u32) {
  member: Name = each("Mia", "Dana")
  var rng = random.new(seed)
  var supplied = any_records(edit rng)
  family = Family.of(supplied)
  rng.shuffle(edit supplied.plans)
  rng.shuffle(edit supplied.relationships)
  rng.shuffle(edit supplied.custody)
  rng.shuffle(edit supplied.court_orders)
  shuffled = Family.of(supplied)
  listed = usual_rules()
  for offset in 0..20 {
    one = timelines.order_on(family, listed, member, day_at(offset))
    other = timelines.order_on(shuffled, listed, member, day_at(offset))
    expect precedences(one) == precedences(other)
    match (one.outcome, other.outcome) {
      (:open(asked), :open(also_asked)) => expect Set.of(asked) == Set.of(also_asked)
      (:review(circles, ties), :review(same_circles, same_ties)) => {
        expect circles == same_circles and ties.size == same_ties.size
      }
      else => expect one.outcome == other.outcome
    }
  }
}

// The lines that the clerk has to be shown for an order, apart from the facts under each decision.
fn expected_lines(days: Span, order: Order, listed: [Rule]) -> List<Text> {
  start = "  {wording.days(days)}:"
  plans = order.plans.join(", ")
  var lines: List<Text> = match order.outcome {
    :completed([]) => ["{start} no coverage"]
    :completed([only]) => ["{start} {only} only"]
    :completed(line) => ["{start} {line.join(", then ")}"]
    :open(asked) => ["{start} OPEN, no order yet for {plans}"]
      + asked.map(fact => "    Question: {wording.question(fact)}")
    :review(circles, _) => ["{start} REVIEW, no order for {plans}"]
      + circles.map(circle => "    Circular precedence among {circle.join(", ")}")
  }

  for pair in order.pairs {
    (one, other) = pair.precedence() else (pair.left, pair.right)
    lines.push(match pair.ruling {
      :decided(at, _) => "    {one} before {other}, by rule {at + 1} ({listed[at].name})"
      :waiting(at, _) =>
        "    {one} and {other}: rule {at + 1} ({listed[at].name}) could apply, but lacks a fact"
      :tied => "    {one} and {other}: tied, since no rule applies"
    })
  }

  lines
}

test "a report prints every contradiction, change, period, question and pair" (seed: u32) {
  var rng = random.new(seed)
  listed = usual_rules()
  window = Span { from: day_at(rng.below(8)), through: day_at(8 + rng.below(16)) }
  report = reports.of(Family.of(any_records(edit rng)), listed, window)
  var lines =
    report.contradictions.map(it => "  {wording.days(it.days)}: {wording.question(it.fact)}")
  if not lines.is_empty() {
    lines.insert(0, "CONTRADICTIONS: the records give different answers to these")
  }

  for timeline in report.timelines {
    lines.push(timeline.member)
    changes = timeline.changes().map(day => "{day}").join(", ")
    if not changes.is_empty() { lines.push("  The order changes on {changes}.") }
    for period in timeline.periods { lines += expected_lines(period.days, period.order, listed) }
  }

  text = report.text()
  printed = text.lines().filter(line => not line.is_empty() and not line.starts_with("      "))
  expect printed.join("\n") == lines.join("\n")
  expect report.is_settled()
    == not ["OPEN", "REVIEW", "CONTRADICTIONS"].any(word => text.contains(word))
}
