// The search for whether a rule can ever apply. It tries each way that two plans could be owned,
// and then looks under each topic for a trait for each plan that the rule accepts.
part proofs/applicability

import ./meaning { Truth, World, trait_of }
import ./profiles { go_together }
import ./rules { Rule, accepts, separates }
import ./spans { first_day, last_day }
import ./traits { Topic, Trait }

// Whether two plans of one member could meet all of the rule's parts, in some family.
pub fn can_ever_apply(rule: Rule) -> Bool {
  claim result == meaning.could_decide(rule) by { pairing_is_exact(rule) }

  needs_two_holders = rule.different_holders or rule.earlier == :birthday
  rule.across_medicare or some_two_plans_fit(rule.when, rule.first, rule.before, needs_two_holders)
}

// Whose a plan is, which limits its traits under several topics at once.
type Ownership = own_medicare | own_other | someone_elses

type Owners = (Ownership, Ownership)

// Two plans can't both be Medicare, since a member has only their own, and only one.
const possible_owners: List<Owners> = Ownership.all
  .flat_map(one => Ownership.all.map(other => (one, other)))
  .filter(owners => owners != (:own_medicare, :own_medicare))

// This takes a rule's parts, since a Rule's own `where` asks it before there is a Rule.
pub fn some_two_plans_fit(
  when: [Trait],
  first: [Trait],
  before: [Trait],
  needs_two_holders: Bool,
) -> Bool {
  possible_owners.any(owners => {
    for_first = candidate_traits(when, first, owners.0)
    for_second = candidate_traits(when, before, owners.1)
    every_topic_pairs_up(for_first, for_second, has_same_holder: false)
      or (not needs_two_holders
        and every_topic_pairs_up(for_first, for_second, has_same_holder: true))
  })
}

// The traits that such a plan could have, on this side of the rule.
fn candidate_traits(when: [Trait], side: [Trait], ownership: Ownership) -> List<Trait> {
  claim every it: Trait {
    result.has(it) == (accepts(when, it) and accepts(side, it) and ownership.could_have(it))
  }

  Trait.all.filter(it => accepts(when, it) and accepts(side, it) and ownership.could_have(it))
}

fn Ownership.could_have(self, candidate: Trait) -> Bool {
  is_own = self != :someone_elses
  match candidate.topic {
    :kind => if self == :own_medicare {
      candidate.is_medicare_reason()
    } else {
      candidate is :private | :medicaid
    }
    :relationship => (candidate == :holder) == is_own
    :court_order => not (is_own and candidate == :responsible)
    else => true
  }
}

// Whether, under every topic, two of a member's plans could each have a trait from its own list.
fn every_topic_pairs_up(for_first: [Trait], for_second: [Trait], has_same_holder: Bool) -> Bool {
  Topic.all.all(topic => for_first.any(one => {
    one.topic == topic
      and for_second.any(other => traits_are_compatible(one, other, has_same_holder))
  }))
}

// Whether one of a member's plans could have the one trait while another has the other.
fn traits_are_compatible(one: Trait, other: Trait, has_same_holder: Bool) -> Bool {
  member_holds_both = one == :holder and other == :holder
  if member_holds_both { has_same_holder } else { go_together(one, other, has_same_holder) }
}
