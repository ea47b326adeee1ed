// The coordination rules that the clerk supplies, in the order in which they're tried.
pub module

import json { Json }
import ./applicability
import ./meaning
import ./names { Name }
import ./records { Kind, Plan }
import ./traits { DateKind, Topic, Trait }

// A rule puts one plan before another if all of its parts hold. In a list of traits, those of one
// topic are alternatives, and a topic that isn't mentioned doesn't matter.
pub data Rule {
  name: Name,
  when: List<Trait> = [],           // what both plans have to be
  first: List<Trait> = [],          // what the plan that pays first has to be
  before: List<Trait> = [],         // what the other plan has to be
  earlier: DateKind?,               // the date that has to be earlier for the plan that pays first
  different_holders: Bool = false,  // whether to pass over two plans of the same holder
  across_medicare: Bool = false,    // whether it just keeps plans on their sides of Medicare
}
  where not across_medicare
      or (when.size + first.size + before.size == 0 and earlier is none and not different_holders),
    "`across_medicare` goes with a name and no other part",
    // One that can never apply is left for `check_rules`, which names it.
    across_medicare
      or earlier is not none
      or Topic.all.any(topic => separates(first, before, topic))
      or not applicability.some_two_plans_fit(when, first, before, different_holders),
    "needs `earlier`, or else `first` and `before` with different traits of one topic"

pub Rule is Json

// Whether no plan could match both lists. Without that, a rule could put each plan before the
// other.
pub fn separates(first: [Trait], before: [Trait], topic: Topic) -> Bool {
  Trait.all.all(it => it.topic != topic or not (accepts(first, it) and accepts(before, it)))
}

// Whether the list has this trait, or a word that stands for it, or says nothing of its topic.
internal fn accepts(listed: [Trait], candidate: Trait) -> Bool {
  listed.has(candidate)
    or (candidate.is_medicare_reason() and listed.has(:medicare))
    or listed.all(other => other.topic != candidate.topic)
}

// Whether a plan with this trait may be the one that the rule puts first.
pub fn Rule.accepts_first(self, candidate: Trait) -> Bool {
  accepts(@when, candidate) and accepts(@first, candidate)
}

// Whether a plan with this trait may be the one that the rule puts second.
pub fn Rule.accepts_second(self, candidate: Trait) -> Bool {
  accepts(@when, candidate) and accepts(@before, candidate)
}

pub fn Rule.mentions(self, topic: Topic) -> Bool {
  mentions(@when, topic) or mentions(@first, topic) or mentions(@before, topic)
}

fn mentions(listed: [Trait], topic: Topic) -> Bool { listed.any(it => it.topic == topic) }

pub data NeverApplies { rule: Name }

pub NeverApplies is Shown {
  fn text(self) -> Text {
    "the rule \"{@rule}\" can never apply, "
      + "since no two plans of one member could meet all of its parts"
  }
}

// Refuses a rule that can never apply, since a later one would silently decide in its place.
pub fn check_rules(listed: [Rule]) fails NeverApplies {
  claim succeeds == meaning.could_each_decide(listed)

  for rule in listed {
    if not applicability.can_ever_apply(rule) { fail NeverApplies { rule: rule.name } }
  }
}

pub data UnnamedKind { plan: Name, kind: Kind }

pub UnnamedKind is Shown {
  fn text(self) -> Text {
    "\"{@plan}\" is a `{@kind.name}` plan, and no rule names its kind"
  }
}

// Refuses Medicare or Medicaid under rules that never name it, since they'd silently order it like
// a private plan.
pub fn check_kinds(listed: [Rule], plans: [Plan]) fails UnnamedKind {
  claim succeeds == meaning.provide_for_each(listed, plans)

  for plan in plans {
    if plan.kind != :private and not listed.any(rule => rule.names_kind(plan.kind)) {
      fail UnnamedKind { plan: plan.name, kind: plan.kind }
    }
  }
}

fn Rule.names_kind(self, kind: Kind) -> Bool {
  (@when + @first + @before).any(word => match kind {
    :private => word == :private
    :medicaid => word == :medicaid
    :medicare => word == :medicare or word.is_medicare_reason()
  })
}

// Reads a JSON list of rules. An unknown field is refused, since skipping a misspelled condition
// would widen its rule.
pub fn read(source: [u8]) -> List<Rule> fails json.Error | NeverApplies {
  claim if succeeds { meaning.could_each_decide(result) }
  claim if fails NeverApplies(_) {
    json.decode_strict<List<Rule>>(source) returns given and not meaning.could_each_decide(given)
  }

  listed = json.decode_strict<List<Rule>>(source)
  check_rules(listed)
  listed
}
