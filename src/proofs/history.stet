// Why two statements differ just when their records disagree.
part of history

spec fn History.says(self, it: Assertion) -> Bool {
  @statements.get(it.fact) is some(listed) and any statement in listed {
    statement.days.has(it.day) and statement.answer.trait_for(it.holder) == it.gives
  }
}

spec fn differ_on(listed: [Statement], converse: [Statement], day: Date) -> Bool {
  (any one in listed {
    any other in listed {
      one.days.has(day) and other.days.has(day) and one.answer != other.answer
    }
  })
    or any one in listed {
      any other in converse {
        one.days.has(day) and other.days.has(day) and other.answer.conflicts_with(one.answer)
      }
    }
}

spec fn History.differs_on(self, fact: Fact, day: Date) -> Bool {
  @statements.get(fact) is some(listed) and differ_on(listed, @converse(fact), day)
}

spec fn is_ascending(people: [Name]) -> Bool {
  every j in 0..people.size {
    every i in 0..j { people[i] < people[j] }
  }
}

// There's only one tidy way to write each answer.
spec fn is_tidy(answer: Answer) -> Bool {
  match answer {
    :for_any_holder(known) => known != :custodial and known != :responsible
    :household(people) | :responsible(people) => people.size > 0 and is_ascending(people)
  }
}

// Someone whose plans would get different traits from two different answers.
spec fn affected(one: Answer, other: Answer) -> Name {
  require is_tidy(one), is_tidy(other), one != other
  claim one.trait_for(result) != other.trait_for(result)

  if named(one).first_where(name => not named(other).has(name)) is some(name) { return name }
  if named(other).first_where(name => not named(one).has(name)) is some(name) { return name }
  proof same_members_sorted(named(one), named(other), (a, b) => a < b)
  named(one).first() else "Anyone"
}

spec fn named(answer: Answer) -> [Name] {
  match answer {
    :for_any_holder(_) => []
    :household(people) | :responsible(people) => people
  }
}

proof fn disputes_agree(history: History, supplied: Records, fact: Fact, day: Date) {
  require history.is_drawn_from(supplied)
  claim history.differs_on(fact, day) == recorded.is_disputed(supplied, fact, day)

  if history.statements.get(fact) is some(listed) {
    prove every one in listed {
      every other in listed {
        if one.days.has(day) and other.days.has(day) and one.answer != other.answer {
          recorded.is_disputed(supplied, fact, day)
        }
      }
    } by {
      spec holder = affected(one.answer, other.answer)
      spec first = Assertion { fact, day, holder, gives: one.answer.trait_for(holder) }
      spec second = Assertion { fact, day, holder, gives: other.answer.trait_for(holder) }
      prove history.says(first) and history.says(second)

      // So the records say both too, and these are the two that are at odds.
      prove recorded.says(supplied, first)
        and recorded.says(supplied, second)
        and recorded.are_at_odds(first, second)
    }

    // A statement that conflicts with the other direction's is at odds with a record too.
    if fact is :relationship(member, holder) {
      prove every one in listed {
        every other in history.converse(fact) {
          if one.days.has(day) and other.days.has(day) and other.answer.conflicts_with(one.answer) {
            recorded.is_disputed(supplied, fact, day)
          }
        }
      } by {
        spec first = Assertion { fact, day, holder, gives: one.answer.trait_for(holder) }
        spec second = Assertion {
          fact: :relationship(holder, member),
          day,
          holder,
          gives: other.answer.trait_for(holder),
        }

        prove recorded.says(supplied, first)
          and recorded.says(supplied, second)
          and recorded.are_at_odds(first, second)
      }
    }
  }
}
