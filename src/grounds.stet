// The facts behind a rule's decision.
pub module

import time { Date }
import ./names { Name }
import ./profiles { Profile }
import ./rules { Rule }
import ./traits { DateKind, Topic, Trait }

pub data Ground { plan: Name, holder: Name, detail: Detail }
pub type Detail = has(Trait) | dated(DateKind, Date)

pub spec fn is_true_of(found: Ground, profile: Profile) -> Bool {
  found.plan == profile.plan and found.holder == profile.holder and match found.detail {
    :has(known) => [
      profile.coordination,
      profile.relationship,
      profile.employment,
      profile.custody,
      profile.court_order,
      profile.employer_size,
      profile.kind,
    ].has(known)
    :dated(:birthday, day) => profile.holder_born == day
    :dated(:held_since, day) => profile.held_since == day
    :dated(:covered_since, day) => profile.covered_since == day
  }
}

// Whether the rule reads this fact, and it's what is known of the plan.
pub spec fn is_read_of(found: Ground, rule: Rule, profile: Profile) -> Bool {
  is_true_of(found, profile) and match found.detail {
    :has(known) => any listed in rule.when + rule.first + rule.before {
      profile.known_trait(listed.topic) == known
    }
    :dated(kind, _) => rule.earlier == kind
  }
}

// Every known fact that the rule reads of the two plans.
pub fn of(rule: Rule, first: Profile, second: Profile) -> List<Ground> {
  claim every it: Ground {
    result.has(it) == (is_read_of(it, rule, first) or is_read_of(it, rule, second))
  }

  var found = List<Ground>()
  for topic in Topic.all {
    if not rule.mentions(topic) { continue }
    for profile in [first, second] {
      if profile.known_trait(topic) is some(known) { found.push(ground(profile, :has(known))) }
    }
  }

  if rule.earlier is some(kind) {
    for profile in [first, second] {
      if profile.known_date(kind) is some(day) { found.push(ground(profile, :dated(kind, day))) }
    }
  }

  found
}

fn ground(profile: Profile, detail: Detail) -> Ground {
  Ground { plan: profile.plan, holder: profile.holder, detail }
}
