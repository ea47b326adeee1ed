// The coordination rules that the clerk supplies, in the order in which they're tried.
pub module

import json { Json }
import ./meaning
import ./names { Name }
import ./traits { DateKind, Topic, Trait }

// A rule puts one plan before another if all of its parts hold. In a list of traits, those of one
// topic are alternatives, and a topic that isn't mentioned doesn't matter.
pub data Rule {
  name: Name,
  when: List<Trait> = [],           // what both plans have to be
  first: List<Trait> = [],          // what the plan that pays first has to be
  before: List<Trait> = [],         // what the other plan has to be
  earlier: DateKind?,               // the date that has to be earlier for the plan that pays first
  different_holders: Bool = false,  // whether to pass over two plans of the same holder
}
  where earlier is not none or Topic.all.any(topic => separates(first, before, topic)),
    "needs `earlier`, or else `first` and `before` with different traits of one topic"

pub Rule is Json

// Whether no plan could match both lists. Without that, a rule could put each plan before the
// other.
pub fn separates(first: [Trait], before: [Trait], topic: Topic) -> Bool {
  Trait.all.all(it => it.topic != topic or not (accepts(first, it) and accepts(before, it)))
}

fn accepts(listed: [Trait], candidate: Trait) -> Bool {
  listed.has(candidate) or listed.all(other => other.topic != candidate.topic)
}

// Whether a plan with this trait may be the one that the rule puts first.
pub fn Rule.accepts_first(self, candidate: Trait) -> Bool {
  accepts(@when, candidate) and accepts(@first, candidate)
}

// Whether a plan with this trait may be the one that the rule puts second.
pub fn Rule.accepts_second(self, candidate: Trait) -> Bool {
  accepts(@when, candidate) and accepts(@before, candidate)
}

pub fn Rule.mentions(self, topic: Topic) -> Bool {
  (@when + @first + @before).any(listed => listed.topic == topic)
}

// Reads a JSON list of rules. An unknown field is refused, since skipping a misspelled condition
// would widen its rule.
pub fn read(source: [u8]) -> List<Rule> fails json.Error {
  claim if succeeds { meaning.could_each_decide(result) }

  json.decode_strict<List<Rule>>(source)
}
