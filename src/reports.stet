// A whole family's timelines, and their text for the clerk.
pub module

import time { Date }
import ./families { Contradiction, Family }
import ./history
import ./meaning
import ./names { Name }
import ./orders { Outcome, Pair }
import ./profiles { Fact }
import ./recorded
import ./rules { NeverApplies, Rule, UnnamedKind, check_kinds, check_rules }
import ./spans { Span, first_day }
import ./timelines { Period, Timeline }
import ./wording

pub type Report {
  pub readonly rules: List<Rule>,
  pub readonly contradictions: List<Contradiction>,
  pub readonly timelines: List<Timeline>,
}

pub fn of(family: Family, rules: [Rule], window: Span = Span {}) -> Report
    fails NeverApplies | UnnamedKind {
  claim succeeds
    == (meaning.could_each_decide(rules) and meaning.provide_for_each(rules, family.plans))
  claim if succeeds { result.rules == rules }

  // Each member has a timeline, which is right on every day of the window.
  claim if succeeds { result.timelines.size == family.people.size }
  claim if succeeds {
    every at, timeline in result.timelines {
      timeline.member == family.people[at].name
        and timeline.is_right(family.supplied, rules, window)
    }
  }

  // No dispute in the window is left out, and each that's shown is a real one that touches it.
  claim if succeeds {
    every fact: Fact {
      every day: Date {
        if window.has(day) and recorded.is_contradicted(family.supplied, fact, day) {
          history.is_listed(result.contradictions, fact, day)
        }
      }
    }
  }

  claim if succeeds {
    every it in result.contradictions {
      it.days.from <= window.through and window.from <= it.days.through and every day: Date {
        if it.days.has(day) { recorded.is_contradicted(family.supplied, it.fact, day) }
      }
    }
  }

  check_rules(rules)
  check_kinds(rules, family.plans)
  Report {
    rules: copy rules,
    contradictions: family.contradictions().filter(it => it.days.overlap(window) is not none),
    timelines: family.people.map(person => {
      timelines.of(family, rules, person.name, window) catch _ {
        panic("they're in the family, and the rules were checked")
      }
    }),
  }
}

// Whether nothing is left for the clerk to answer, mend or review.
pub fn Report.is_settled(self) -> Bool {
  @contradictions.is_empty()
    and @timelines.all(timeline => timeline.periods.all(it => it.order.outcome is :completed(_)))
}

pub fn Report.text(self) -> Text {
  var sections = List<Text>()
  if not @contradictions.is_empty() { sections.push(contradictions_text(@contradictions)) }
  for timeline in @timelines { sections.push(@timeline_text(timeline)) }
  sections.join("\n")
}

fn contradictions_text(contradictions: [Contradiction]) -> Text {
  var text = "CONTRADICTIONS: the records give different answers to these\n"
  for found in contradictions {
    text += "  {wording.days(found.days)}: {wording.question(found.fact)}\n"
  }

  text
}

fn Report.timeline_text(self, timeline: Timeline) -> Text {
  var text = "{timeline.member}\n"
  changes = timeline.changes().map(day => "{day}")
  if not changes.is_empty() { text += "  The order changes on {changes.join(", ")}.\n" }
  for period in timeline.periods {
    is_before_any_coverage = period.days.from == first_day and period.order.plans.is_empty()
    if is_before_any_coverage and not changes.is_empty() { continue }
    text += @period_text(period, timeline.member)
  }

  text
}

fn Report.period_text(self, period: Period, member: Name) -> Text {
  order = period.order
  var text = "  {wording.days(period.days)}: {headline(order.outcome, order.plans)}\n"
  match order.outcome {
    :completed(_) => {}
    :open(questions) => for fact in questions { text += "    Question: {wording.question(fact)}\n" }
    :review(circles, _) => for circle in circles {
      text += "    Circular precedence among {circle.join(", ")}\n"
    }
  }

  for pair in order.pairs {
    text += "    {@pair_text(pair)}\n"
    if pair.crossing is some(by) and pair.precedence() is some((first, second)) {
      text += "      {first} is before Medicare by {@cite(by.before_medicare)}.\n"
      text += "      Medicare is before {second} by {@cite(by.after_medicare)}.\n"
    }

    // Both plans may rest on the same fact, such as that the parents are together.
    for sentence in Set.of(pair.grounds.map(ground => wording.ground(ground, member))) {
      text += "      {sentence}\n"
    }
  }

  text
}

fn headline(outcome: Outcome, plans: [Name]) -> Text {
  match outcome {
    :completed([]) => "no coverage"
    :completed([only]) => "{only} only"
    :completed(line) => line.join(", then ")
    :open(_) => "OPEN, no order yet for {plans.join(", ")}"
    :review(_, _) => "REVIEW, no order for {plans.join(", ")}"
  }
}

fn Report.pair_text(self, pair: Pair) -> Text {
  match pair.ruling {
    :decided(at, :left) => "{pair.left} before {pair.right}, by {@cite(at)}"
    :decided(at, :right) => "{pair.right} before {pair.left}, by {@cite(at)}"
    :waiting(at, _) => "{pair.left} and {pair.right}: {@cite(at)} could apply, but lacks a fact"
    :tied => "{pair.left} and {pair.right}: tied, since no rule applies"
  }
}

fn Report.cite(self, at: Size) -> Text { "rule {at + 1} ({@rules[at].name})" }
