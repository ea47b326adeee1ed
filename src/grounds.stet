// The facts behind a rule's decision.
import time { Date }
import ./names { Name }
import ./profiles { Profile }
import ./rules { Rule }
import ./traits { DateKind, Topic, Trait }

pub data Ground { plan: Name, holder: Name, detail: Detail }
pub type Detail = has(Trait) | dated(DateKind, Date)

// Every known fact that the rule reads of the two plans.
pub fn of(rule: Rule, first: Profile, second: Profile) -> List<Ground> {
  var found = List<Ground>()
  for topic in Topic.all {
    if not rule.mentions(topic) { continue }
    for profile in [first, second] {
      if profile.known_trait(topic) is some(known) { found.push(ground(profile, :has(known))) }
    }
  }

  if rule.earlier is some(kind) {
    for profile in [first, second] {
      if profile.known_date(kind) is some(day) { found.push(ground(profile, :dated(kind, day))) }
    }
  }

  found
}

fn ground(profile: Profile, detail: Detail) -> Ground {
  Ground { plan: profile.plan, holder: profile.holder, detail }
}
