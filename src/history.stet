// The facts that can change over time, by what they're about, and the contradictions among them.
// A fact is contradicted if two records dispute it, or if records of another sort rule it out.
part proofs/history

import time { Date }
import ./joining
import ./kidney_failure
import ./medicare_age
import ./names { Name }
import ./profiles { Fact }
import ./recorded { Assertion }
import ./records { CourtOrder, Custody, Plan, Records, Relationship }
import ./rosters { Roster, are_the_rosters }
import ./spans { Span }
import ./traits { Trait }

// The lists are sorted and have no repeats, so that records that mean the same are equal.
type Answer = for_any_holder(Trait) | household(List<Name>) | responsible(List<Name>)

type Statement { days: Span, answer: Answer }

pub type History {
  statements: Map<Fact, List<Statement>>,
  ruled_out: Map<Fact, List<Span>>,  // the days on which what's recorded of a fact can't be true
}
  claim every _, listed in @statements {
    every statement in listed { is_tidy(statement.answer) }
  }

// A fact is disputed or ruled out on these days.
pub data Contradiction { fact: Fact, days: Span }

// Whether the history says all that the records do, and nothing else.
pub spec fn History.is_drawn_from(self, supplied: Records) -> Bool {
  (every it: Assertion { @says(it) == recorded.says(supplied, it) }) and every fact: Fact {
    every day: Date {
      @is_ruled_out(fact, day) == recorded.is_ruled_out(supplied, fact, day)
    }
  }
}

pub fn History.of(supplied: Records, covered: [Roster]) -> History {
  proved require are_the_rosters(covered, supplied.plans)
  claim result.is_drawn_from(supplied)

  var history = History { statements: Map(), ruled_out: Map() }
  for at, plan in supplied.plans {
    invariant every it: Assertion {
      history.says(it) == any done in supplied.plans[..at] { recorded.plan_says(done, it) }
    }

    history.add_employment(plan)
    history.add_employer_size(plan)
    history.add_entitlement(plan)
  }

  history.add_relationships(supplied.relationships)
  history.add_custody(supplied.custody)
  history.add_court_orders(supplied.court_orders)
  history.add_ruled_out(supplied, covered)
  history
}

// The holder's birth can rule out a reason for Medicare, and older coverage a `held_since`.
fn History.add_ruled_out(edit self, supplied: Records, covered: [Roster]) {
  proved require are_the_rosters(covered, supplied.plans)
  claim every fact: Fact {
    every day: Date {
      @is_ruled_out(fact, day)
        == ((old self).is_ruled_out(fact, day) or recorded.is_ruled_out(supplied, fact, day))
    }
  }

  for at, plan in supplied.plans {
    invariant every fact: Fact {
      every day: Date {
        @is_ruled_out(fact, day)
          == ((old self).is_ruled_out(fact, day) or any done in supplied.plans[..at] {
            recorded.plan_rules_out(done, supplied.people, fact, day)
          })
      }
    }

    at_wrong_age = medicare_age.days_against_reason(plan, covered[at], supplied.people)
    @rule_out(:entitlement(plan.holder), at_wrong_age)
    @rule_out(:held_since(plan.name), joining.days_against_held_since(plan, covered[at]))
  }
}

fn History.rule_out(edit self, fact: Fact, dated: [Span]) {
  claim every other: Fact {
    every day: Date {
      @is_ruled_out(other, day)
        == ((old self).is_ruled_out(other, day) or (other == fact and spans.any_has(dated, day)))
    }
  }

  if not dated.is_empty() { @ruled_out.get_or_insert(fact, []).extend(dated) }
}

fn History.add_employment(edit self, plan: Plan) {
  claim every it: Assertion {
    @says(it)
      == ((old self).says(it)
        or any job in plan.employment { recorded.job_says(plan.name, job, it) })
  }

  for job in plan.employment {
    @add(:employment(plan.name), job.days.value, :for_any_holder(job.status.as_trait))
  }
}

fn History.add_employer_size(edit self, plan: Plan) {
  claim every it: Assertion {
    @says(it)
      == ((old self).says(it)
        or any employer in plan.employer_size { recorded.size_says(plan.name, employer, it) })
  }

  for employer in plan.employer_size {
    @add(:employer_size(plan.name), employer.days.value, :for_any_holder(employer.size.as_trait))
  }
}

fn History.add_entitlement(edit self, plan: Plan) {
  claim every it: Assertion {
    @says(it) == ((old self).says(it) or recorded.entitlement_says(plan, it))
  }

  fact: Fact = :entitlement(plan.holder)
  stages = kidney_failure.stages(plan.entitlement)
  @add_each(fact, records.days_with(plan.entitlement, :age), :medicare_age)
  @add_each(fact, records.days_with(plan.entitlement, :disability), :medicare_disability)
  @add_each(fact, stages.early, :medicare_early_esrd)
  @add_each(fact, stages.late, :medicare_late_esrd)
}

fn History.add_each(edit self, fact: Fact, dated: [Span], gives: Trait) {
  proved require is_tidy(:for_any_holder(gives))
  claim every it: Assertion {
    @says(it)
      == ((old self).says(it)
        or (it.fact == fact and it.gives == gives and spans.any_has(dated, it.day)))
  }

  for days in dated { @add(fact, days, :for_any_holder(gives)) }
}

fn History.add_relationships(edit self, links: [Relationship]) {
  claim every it: Assertion {
    @says(it) == ((old self).says(it) or any link in links { recorded.link_says(link, it) })
  }

  for link in links {
    days = link.days.value
    @add(:relationship(link.person, link.of), days, :for_any_holder(link.kind.as_trait))
    if link.kind == :spouse {
      @add(:relationship(link.of, link.person), days, :for_any_holder(:spouse))
    }
  }
}

fn History.add_custody(edit self, listed: [Custody]) {
  claim every it: Assertion {
    @says(it)
      == ((old self).says(it) or any custody in listed { recorded.custody_says(custody, it) })
  }

  for custody in listed {
    answer: Answer = match custody.arrangement {
      :parents_together => :for_any_holder(:parents_together)
      :joint_custody => :for_any_holder(:joint_custody)
      :sole_custody => :household(as_set(custody.household))
    }

    @add(:custody(custody.child), custody.days.value, answer)
  }
}

fn History.add_court_orders(edit self, orders: [CourtOrder]) {
  claim every it: Assertion {
    @says(it) == ((old self).says(it) or any order in orders { recorded.court_says(order, it) })
  }

  for order in orders {
    answer: Answer = if order.responsible.is_empty() {
      :for_any_holder(:no_court_order)
    } else {
      :responsible(as_set(order.responsible))
    }

    @add(:court_order(order.child), order.days.value, answer)
  }
}

fn as_set(people: [Name]) -> List<Name> {
  claim is_ascending(result)
  claim every name: Name { result.has(name) == people.has(name) }
  claim result.is_empty() == people.is_empty()

  Set.of(people).keys().sorted()
}

fn History.add(edit self, fact: Fact, days: Span, take answer: Answer) {
  proved require is_tidy(answer)
  claim every it: Assertion {
    @says(it)
      == ((old self).says(it)
        or (it.fact == fact and days.has(it.day) and answer.trait_for(it.holder) == it.gives))
  }

  @statements.get_or_insert(fact, []).push(Statement { days, answer })
}

pub fn History.is_ruled_out(self, fact: Fact, day: Date) -> Bool {
  @ruled_out.get(fact) is some(dated) and dated.any(days => days.has(day))
}

// The trait that a fact gives a plan of this holder on a day. It's none if no record says, or if
// the fact is contradicted.
pub fn History.trait_on(self, fact: Fact, holder: Name, day: Date) -> Trait? {
  claim every supplied: Records {
    if @is_drawn_from(supplied) { recorded.is_known_as(result, supplied, fact, holder, day) }
  } by {
    disputes_agree(self, supplied, fact, day)
  }

  statements = try @statements.get(fact)
  found = try statements.first_where(statement => statement.days.has(day))
  if @is_ruled_out(fact, day) { return none }
  if statements.any(other => other.days.has(day) and other.answer != found.answer) { return none }
  if @converse(fact)
      .any(other => other.days.has(day) and other.answer.conflicts_with(found.answer)) {
    return none
  }

  found.answer.trait_for(holder)
}

// For a relationship, what's said of the same two people the other way round.
fn History.converse(self, fact: Fact) -> [Statement] {
  :relationship(member, holder) = fact else return []
  @statements.get(:relationship(holder, member)) else []
}

// Whether two people can't be related like this in one direction, and like that in the other.
fn Answer.conflicts_with(self, converse: Answer) -> Bool {
  @is_spouse() != converse.is_spouse() or (@is_child() and converse.is_child())
}

fn Answer.is_spouse(self) -> Bool { self is :for_any_holder(:spouse) }

fn Answer.is_child(self) -> Bool { self is :for_any_holder(:child | :stepchild) }

fn Answer.trait_for(self, holder: Name) -> Trait {
  match self {
    :for_any_holder(known) => known
    :household(people) => if people.has(holder) { :custodial } else { :noncustodial }
    :responsible(people) => if people.has(holder) { :responsible } else { :not_responsible }
  }
}

// Whether one of the contradictions is about that fact on that day.
pub spec fn is_listed(found: [Contradiction], fact: Fact, day: Date) -> Bool {
  any it in found { it.fact == fact and it.days.has(day) }
}

pub fn History.contradictions(self) -> List<Contradiction> {
  claim every supplied: Records {
    every fact: Fact {
      every day: Date {
        if @is_drawn_from(supplied) {
          is_listed(result, fact, day) == recorded.is_contradicted(supplied, fact, day)
        }
      }
    }
  } by {
    disputes_agree(self, supplied, fact, day)
  }

  facts = Set.of(@statements.keys() + @ruled_out.keys()).keys()
  found = facts.flat_map(fact => @contradictions_of(fact))
  prove every fact: Fact {
    every day: Date {
      if @differs_on(fact, day) or @is_ruled_out(fact, day) { is_listed(found, fact, day) }
    }
  } by {
    prove facts.has(fact)
  }

  found
}

// Days that touch make one contradiction, whether the fact is disputed or ruled out on them.
fn History.contradictions_of(self, fact: Fact) -> List<Contradiction> {
  claim every other: Fact {
    every day: Date {
      is_listed(result, other, day)
        == (other == fact and (@differs_on(fact, day) or @is_ruled_out(fact, day)))
    }
  }

  disputed = disputed_days(@statements.get(fact) else [], @converse(fact))
  ruled_out = @ruled_out.get(fact) else []
  spans.merged(disputed + ruled_out).map(days => Contradiction { fact, days })
}

fn disputed_days(statements: [Statement], converse: [Statement]) -> List<Span> {
  claim every day: Date {
    spans.any_has(result, day) == differ_on(statements, converse, day)
  }

  var disputed = List<Span>()
  for at, one in statements {
    invariant every day: Date {
      spans.any_has(disputed, day) == differ_on(statements[..at], converse, day)
    }

    // Merging as we go keeps this from holding every pair.
    disputed = spans.merged(disputed + clashes(one, statements[..at]) + denials(one, converse))
  }

  disputed
}

fn clashes(one: Statement, others: [Statement]) -> List<Span> {
  claim every day: Date {
    spans.any_has(result, day) == any other in others {
      one.days.has(day) and other.days.has(day) and one.answer != other.answer
    }
  }

  others.filter_map(other => {
    days = try one.days.overlap(other.days)
    if one.answer != other.answer { days } else { none }
  })
}

fn denials(one: Statement, converse: [Statement]) -> List<Span> {
  claim every day: Date {
    spans.any_has(result, day) == any other in converse {
      one.days.has(day) and other.days.has(day) and other.answer.conflicts_with(one.answer)
    }
  }

  converse.filter_map(other => {
    days = try one.days.overlap(other.days)
    if other.answer.conflicts_with(one.answer) { days } else { none }
  })
}

// The days of every record, and those on which a fact is ruled out.
pub fn History.spans(self) -> List<Span> {
  claim every supplied: Records {
    every it: Assertion {
      every day: Date {
        if @is_drawn_from(supplied) and spans.treat_alike(result, it.day, day) {
          recorded.says(supplied, it) == recorded.says(supplied, Assertion { ..it, day })
        }
      }
    }
  }

  claim every fact: Fact {
    every one: Date {
      every other: Date {
        if spans.treat_alike(result, one, other) {
          @is_ruled_out(fact, one) == @is_ruled_out(fact, other)
        }
      }
    }
  }

  dated = @statements.values().flat_map(statements => statements.map(statement => statement.days))
  prove every fact: Fact {
    if @statements.get(fact) is some(listed) {
      every statement in listed { dated.has(statement.days) }
    }
  }

  dated + @ruled_out.values().flat_map(days => days)
}
