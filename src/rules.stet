// The coordination rules that the clerk supplies, in the order in which they're tried.
pub module

part proofs/rules

import json { Json }
import ./meaning { Truth, World, trait_of }
import ./names { Name }
import ./profiles { go_together }
import ./records { Kind, Plan }
import ./spans { first_day, last_day }
import ./traits { DateKind, Topic, Trait }

// A rule puts one plan before another if all of its parts hold. In a list of traits, those of one
// topic are alternatives, and a topic that isn't mentioned doesn't matter.
pub data Rule {
  name: Name,
  when: List<Trait> = [],           // what both plans have to be
  first: List<Trait> = [],          // what the plan that pays first has to be
  before: List<Trait> = [],         // what the other plan has to be
  earlier: DateKind?,               // the date that has to be earlier for the plan that pays first
  different_holders: Bool = false,  // whether to pass over two plans of the same holder
  across_medicare: Bool = false,    // whether it just keeps plans on their sides of Medicare
}
  where not across_medicare
      or (when.size + first.size + before.size == 0 and earlier is none and not different_holders),
    "`across_medicare` goes with a name and no other part",
    // One that can never apply is left for `check_rules`, which names it.
    across_medicare
      or earlier is not none
      or Topic.all.any(topic => separates(first, before, topic))
      or not can_be_met(when, first, before, different_holders),
    "needs `earlier`, or else `first` and `before` with different traits of one topic"

pub Rule is Json

// Whether no plan could match both lists. Without that, a rule could put each plan before the
// other.
pub fn separates(first: [Trait], before: [Trait], topic: Topic) -> Bool {
  Trait.all.all(it => it.topic != topic or not (accepts(first, it) and accepts(before, it)))
}

fn accepts(listed: [Trait], candidate: Trait) -> Bool {
  listed.has(candidate)
    or (candidate.is_medicare_reason() and listed.has(:medicare))
    or listed.all(other => other.topic != candidate.topic)
}

// Whether a plan with this trait may be the one that the rule puts first.
pub fn Rule.accepts_first(self, candidate: Trait) -> Bool {
  accepts(@when, candidate) and accepts(@first, candidate)
}

// Whether a plan with this trait may be the one that the rule puts second.
pub fn Rule.accepts_second(self, candidate: Trait) -> Bool {
  accepts(@when, candidate) and accepts(@before, candidate)
}

pub fn Rule.mentions(self, topic: Topic) -> Bool {
  mentions(@when, topic) or mentions(@first, topic) or mentions(@before, topic)
}

fn mentions(listed: [Trait], topic: Topic) -> Bool { listed.any(it => it.topic == topic) }

// Whether two plans of one member could meet all of the rule's parts, in some family.
fn Rule.can_apply(self) -> Bool {
  claim result == meaning.could_decide(self) by { pairing_is_exact(self) }

  @across_medicare
    or can_be_met(@when, @first, @before, @different_holders or @earlier == :birthday)
}

// Whose a plan is, which limits its traits under several topics at once.
type Ownership = own_medicare | own_other | someone_elses

type Owners = (Ownership, Ownership)

// Two plans can't both be Medicare, since a member has only their own, and only one.
const possible_owners: List<Owners> = Ownership.all
  .flat_map(one => Ownership.all.map(other => (one, other)))
  .filter(owners => owners != (:own_medicare, :own_medicare))

fn can_be_met(when: [Trait], first: [Trait], before: [Trait], needs_two_holders: Bool) -> Bool {
  possible_owners.any(owners => {
    for_first = allowed(when, first, owners.0)
    for_second = allowed(when, before, owners.1)
    can_pair_up(for_first, for_second, has_same_holder: false)
      or (not needs_two_holders and can_pair_up(for_first, for_second, has_same_holder: true))
  })
}

fn allowed(when: [Trait], side: [Trait], ownership: Ownership) -> List<Trait> {
  claim every it: Trait {
    result.has(it) == (accepts(when, it) and accepts(side, it) and ownership.allows(it))
  }

  Trait.all.filter(it => accepts(when, it) and accepts(side, it) and ownership.allows(it))
}

// Whether such a plan can have this trait.
fn Ownership.allows(self, candidate: Trait) -> Bool {
  is_own = self != :someone_elses
  match candidate.topic {
    :kind => if self == :own_medicare {
      candidate.is_medicare_reason()
    } else {
      candidate is :private | :medicaid
    }
    :relationship => (candidate == :holder) == is_own
    :court_order => not (is_own and candidate == :responsible)
    else => true
  }
}

// Whether, under every topic, two of a member's plans could each have a trait from its own list.
fn can_pair_up(for_first: [Trait], for_second: [Trait], has_same_holder: Bool) -> Bool {
  Topic.all.all(topic => for_first.any(one => {
    one.topic == topic and for_second.any(other => can_both_be(one, other, has_same_holder))
  }))
}

fn can_both_be(one: Trait, other: Trait, has_same_holder: Bool) -> Bool {
  member_holds_both = one == :holder and other == :holder
  if member_holds_both { has_same_holder } else { go_together(one, other, has_same_holder) }
}

pub data NeverApplies { rule: Name }

pub NeverApplies is Shown {
  fn text(self) -> Text {
    "the rule \"{@rule}\" can never apply, "
      + "since no two plans of one member could meet all of its parts"
  }
}

// Refuses a rule that can never apply, since a later one would silently decide in its place.
pub fn check_rules(listed: [Rule]) fails NeverApplies {
  claim succeeds == meaning.could_each_decide(listed)

  for rule in listed {
    if not rule.can_apply() { fail NeverApplies { rule: rule.name } }
  }
}

pub data UnnamedKind { plan: Name, kind: Kind }

pub UnnamedKind is Shown {
  fn text(self) -> Text {
    "\"{@plan}\" is a `{@kind.name}` plan, and no rule names its kind"
  }
}

// Refuses Medicare or Medicaid under rules that never name it, since they'd silently order it like
// a private plan.
pub fn check_kinds(listed: [Rule], plans: [Plan]) fails UnnamedKind {
  claim succeeds == meaning.provide_for_each(listed, plans)

  for plan in plans {
    if plan.kind != :private and not listed.any(rule => rule.names_kind(plan.kind)) {
      fail UnnamedKind { plan: plan.name, kind: plan.kind }
    }
  }
}

fn Rule.names_kind(self, kind: Kind) -> Bool {
  (@when + @first + @before).any(word => match kind {
    :private => word == :private
    :medicaid => word == :medicaid
    :medicare => word == :medicare or word.is_medicare_reason()
  })
}

// Reads a JSON list of rules. An unknown field is refused, since skipping a misspelled condition
// would widen its rule.
pub fn read(source: [u8]) -> List<Rule> fails json.Error | NeverApplies {
  claim if succeeds { meaning.could_each_decide(result) }
  claim if fails NeverApplies(_) {
    json.decode_strict<List<Rule>>(source) returns given and not meaning.could_each_decide(given)
  }

  listed = json.decode_strict<List<Rule>>(source)
  check_rules(listed)
  listed
}
