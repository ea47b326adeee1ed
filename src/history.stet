// The facts that can change over time, by what they're about, and the contradictions among them.
import time { Date }
import ./names { Name }
import ./profiles { Fact }
import ./records { Records }
import ./spans { Span }
import ./traits { Trait }

// The lists are sorted and have no repeats, so that records that mean the same are equal.
type Answer = for_any_holder(Trait) | household(List<Name>) | responsible(List<Name>)

type Statement { days: Span, answer: Answer }
pub type History { statements: Map<Fact, List<Statement>> }

// Two records disagree about a fact on these days.
pub data Contradiction { fact: Fact, days: Span }

pub fn History.of(supplied: Records) -> History {
  var history = History { statements: Map() }
  for plan in supplied.plans {
    for job in plan.employment {
      history.add(:employment(plan.name), job.days.value, :for_any_holder(job.status))
    }
  }

  for link in supplied.relationships {
    days = link.days.value
    history.add(:relationship(link.person, link.of), days, :for_any_holder(link.kind))
    if link.kind == :spouse {
      history.add(:relationship(link.of, link.person), days, :for_any_holder(:spouse))
    }
  }

  for custody in supplied.custody {
    answer: Answer = match custody.arrangement {
      :parents_together => :for_any_holder(:parents_together)
      :joint_custody => :for_any_holder(:joint_custody)
      :sole_custody => :household(as_set(custody.household))
    }

    history.add(:custody(custody.child), custody.days.value, answer)
  }

  for order in supplied.court_orders {
    answer: Answer = if order.responsible.is_empty() {
      :for_any_holder(:no_court_order)
    } else {
      :responsible(as_set(order.responsible))
    }

    history.add(:court_order(order.child), order.days.value, answer)
  }

  history
}

fn as_set(people: [Name]) -> List<Name> { Set.of(people).keys().sorted() }

fn History.add(edit self, fact: Fact, days: Span, take answer: Answer) {
  @statements.get_or_insert(fact, []).push(Statement { days, answer })
}

// The trait that a fact gives a plan of this holder on a day. It's none if no record says, or if
// two disagree.
pub fn History.trait_on(self, fact: Fact, holder: Name, day: Date) -> Trait? {
  statements = try @statements.get(fact)
  found = try statements.first_where(statement => statement.days.has(day))
  if statements.any(other => other.days.has(day) and other.answer != found.answer) { return none }
  match found.answer {
    :for_any_holder(known) => known
    :household(people) => if people.has(holder) { :custodial } else { :noncustodial }
    :responsible(people) => if people.has(holder) { :responsible } else { :not_responsible }
  }
}

pub fn History.contradictions(self) -> List<Contradiction> {
  var found = List<Contradiction>()
  for fact, statements in @statements {
    var disputed = List<Span>()
    for at, one in statements {
      for other in statements[..at] {
        if one.days.overlap(other.days) is some(days) and one.answer != other.answer {
          disputed.push(days)
        }
      }

      disputed = spans.merged(disputed)  // Merging as we go keeps this from holding every pair.
    }

    for days in disputed { found.push(Contradiction { fact, days }) }
  }

  found
}

// The days of every record.
pub fn History.spans(self) -> List<Span> {
  @statements.values().flat_map(statements => statements.map(statement => statement.days))
}
