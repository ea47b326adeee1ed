// What's known about a plan for one member on one day, and what could be true where it isn't.
pub module

import time { Date }
import ./names { Name }
import ./traits { DateKind, Topic, Trait }

// A field is none if that fact is unknown.
pub data Profile {
  plan: Name,
  holder: Name,
  covered_since: Date,
  kind: Trait = :private,  // just `medicare` if the reason for it is unknown
  held_since: Date? = none,
  holder_born: Date? = none,
  coordination: Trait? = none,
  relationship: Trait? = none,
  employment: Trait? = none,
  custody: Trait? = none,
  court_order: Trait? = none,
  employer_size: Trait? = none,
}

// Something that the clerk can supply, and so can be asked for.
pub type Fact =
  | coordination(plan: Name)
  | relationship(member: Name, holder: Name)
  | employment(plan: Name)
  | custody(child: Name)
  | court_order(child: Name)
  | birthday(person: Name)
  | held_since(plan: Name)
  | employer_size(plan: Name)
  | entitlement(person: Name)

pub fn Profile.is_medicare(self) -> Bool { @kind == :medicare or @kind.is_medicare_reason() }

pub fn Profile.known_trait(self, topic: Topic) -> Trait? {
  match topic {
    :coordination => @coordination
    :relationship => @relationship
    :employment => @employment
    :custody => @custody
    :court_order => @court_order
    :employer_size => @employer_size
    :kind => @kind
  }
}

pub fn Profile.known_date(self, kind: DateKind) -> Date? {
  match kind {
    :birthday => @holder_born
    :held_since => @held_since
    :covered_since => @covered_since
  }
}

pub fn Profile.could_have(self, candidate: Trait) -> Bool {
  match @known_trait(candidate.topic) {
    some(:medicare) => candidate.is_medicare_reason()
    some(known) => candidate == known
    // It's always known whether the member holds the plan, so an unknown relationship isn't that.
    none => candidate != :holder
  }
}

// Whether two of a member's plans can have these two traits at once.
pub fn go_together(one: Trait, other: Trait, has_same_holder: Bool) -> Bool {
  follows_holder = one.topic is :relationship | :custody | :court_order
  must_match = one.is_shared or other.is_shared or (has_same_holder and follows_holder)
  one == other or (one.topic == other.topic and not must_match)
}

// The fact that would give this plan's trait under a topic.
pub fn Profile.trait_fact(self, topic: Topic, member: Name) -> Fact {
  match topic {
    :coordination => :coordination(@plan)
    :relationship => :relationship(member, @holder)
    :employment => :employment(@plan)
    :custody => :custody(member)
    :court_order => :court_order(member)
    :employer_size => :employer_size(@plan)
    :kind => :entitlement(@holder)
  }
}

// The fact that would give this date, or none if the date is known.
pub fn Profile.missing_date(self, kind: DateKind) -> Fact? {
  match kind {
    :birthday => if @holder_born is none { :birthday(@holder) } else { none }
    :held_since => if @held_since is none { :held_since(@plan) } else { none }
    :covered_since => none
  }
}
