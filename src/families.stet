// A family whose records have been checked, and what they say about any one day.
pub module

import json
import time { Date }
import ./age_limits
import ./checks
import ./history { History }
import ./joining
import ./mistakes { Mistake }
import ./names { Name }
import ./profiles { Fact, Profile }
import ./recorded { is_active, precedes_all_coverage }
import ./records { Person, Plan, Records }
import ./rosters { Roster, are_the_rosters }
import ./soundness
import ./spans
import ./traits { Trait }

pub type Contradiction = history.Contradiction

pub type Family {
  pub readonly people: List<Person>,
  pub readonly plans: List<Plan>,
  history: History,
  rosters: List<Roster>,                      // one for each plan
  pub readonly supplied: ProofOnly<Records>,  // its records with ages written out, for claims
}
  claim soundness.have_different_names(@plans)
  claim @people.all_distinct(person => person.name)
  claim @people == @supplied.people and @plans == @supplied.plans
  claim @plans.all(plan => plan.covers.all(it => it.until_age is none))
  claim @history.is_drawn_from(@supplied)
  claim are_the_rosters(@rosters, @plans)
  claim soundness.covers_nobody_before_birth(@supplied)
    and soundness.has_nobody_join_before_birth(@supplied)
  claim soundness.has_no_esrd_before_birth(@supplied)
  claim soundness.has_sound_medicare(@supplied)
  claim soundness.has_no_child_in_own_care(@supplied)

// Whether these are the names of the member's active plans, each exactly once, and nothing else.
pub spec fn Family.are_the_active_plans(self, listed: [Name], member: Name, day: Date) -> Bool {
  (every plan in @plans {
    listed.count_of(plan.name) == if is_active(plan, member, day) { 1 } else { 0 }
  })
    and every name in listed {
      any plan in @plans { plan.name == name }
    }
}

pub fn Family.of(supplied: Records) -> Family fails Mistake {
  claim succeeds == soundness.is_sound(supplied)
  claim if succeeds { recorded.writes_out(result.supplied, supplied) }

  // A plan never stays in an order after its records have aged out, or leaves it any sooner.
  claim if succeeds {
    every at, plan in supplied.plans {
      every member: Name {
        every day: Date {
          is_active(result.plans[at], member, day) == any it in plan.covers {
            it.member == member
              and it.from <= day
              and day <= it.through
              and not recorded.has_aged_out(supplied.people, it, day)
          }
        }
      }
    }
  }

  // Records with no age limit are used just as they're given.
  claim if succeeds and supplied.plans.all(plan => plan.covers.all(it => it.until_age is none)) {
    result.supplied == supplied
  }

  checks.check_all(supplied)
  dated = age_limits.written_out(supplied)
  covered = dated.plans.map(plan => Roster.of(plan))
  Family {
    people: dated.people,
    plans: dated.plans,
    history: History.of(dated, covered),
    rosters: covered,
    supplied: proof_only(dated),
  }
}

// Reads a family from JSON.
pub fn read(source: [u8]) -> Family fails json.Error | Mistake { Family.of(records.read(source)) }

pub fn Family.has_member(self, name: Str) -> Bool { @people.any(person => person.name == name) }

pub fn Family.contradictions(self) -> List<Contradiction> {
  claim every fact: Fact {
    every day: Date {
      history.is_listed(result, fact, day) == recorded.is_contradicted(@supplied, fact, day)
    }
  }

  @history.contradictions()
}

pub spec fn has_believable_dates(profile: Profile, day: Date) -> Bool {
  profile.covered_since <= day
    and if profile.held_since is some(joined) { joined <= profile.covered_since }
}

pub spec fn has_believable_reason(profile: Profile, day: Date) -> Bool {
  born = profile.holder_born else return true
  match profile.kind {
    :medicare_age => recorded.is_of_medicare_age(born, day)
    :medicare_disability => not recorded.is_of_medicare_age(born, day)
    else => true
  }
}

// What's known about each plan that covers the member on that day.
internal fn Family.active_plans(self, member: Name, day: Date) -> List<Profile> {
  claim @are_the_active_plans(result.map(profile => profile.plan), member, day)
  claim recorded.are_the_profiles(result, @supplied, member, day)

  // No plan is ranked by a day that hasn't come yet, or as joined after it began to cover them.
  claim every it in result { has_believable_dates(it, day) }

  // Nor as having been joined after the start of anyone else's unbroken coverage that day.
  claim every it in result {
    every plan in @plans {
      if plan.name == it.plan and it.held_since is some(joined) {
        precedes_all_coverage(joined, plan, day)
      }
    }
  }

  // No plan is ranked as having covered the member for longer than they've lived.
  claim every person in @people {
    if person.name == member and person.born is some(born) {
      every it in result { born <= it.covered_since }
    }
  }

  // Nor as having been held for longer than its holder has lived.
  claim every it in result {
    if it.holder_born is some(born) and it.held_since is some(joined) { born <= joined }
  }

  // No plan is ranked by a reason for Medicare that its holder's birth rules out.
  claim every it in result { has_believable_reason(it, day) }

  // Medicare is the member's own, and their only one, so no other is overlooked.
  claim every one in result {
    if one.is_medicare() {
      one.holder == member
        and every other in result { not other.is_medicare() or other.plan == one.plan }
    }
  }

  var active = List<Profile>()
  for at, plan in @plans {
    if @profile(plan, @rosters[at], member, day) is some(profile) { active.push(profile) }
  }

  spec covering = recorded.covering(@supplied, member, day)
  prove active.map(profile => profile.plan) == covering.map(plan => plan.name)
  prove @are_the_active_plans(covering.map(plan => plan.name), member, day)
  active
}

// What's known about the plan, or none if it doesn't cover the member on that day.
fn Family.profile(self, plan: Plan, roster: Roster, member: Name, day: Date) -> Profile? {
  proved require @plans.has(plan) and roster.plan == plan
  claim (result is not none) == is_active(plan, member, day)
  claim if result is some(it) {
    recorded.describes(it, @supplied, plan, member, day)
      and it.is_medicare() == (plan.kind == :medicare)
      and has_believable_dates(it, day)
      and has_believable_reason(it, day)
  }

  claim if result is some(it) and it.held_since is some(joined) {
    precedes_all_coverage(joined, plan, day)
  }

  claim if result is some(it) and it.held_since is some(joined) and it.holder_born is some(born) {
    born <= joined
  }

  covered_since = try roster.covered_since(member, day)
  holder = plan.holder
  person = @people.first_where(it => it.name == holder) else panic("every holder is listed")
  Profile {
    plan: plan.name,
    holder,
    covered_since,
    kind: match plan.kind {
      :private => :private
      :medicaid => :medicaid
      :medicare => @reason_for_medicare(holder, day) else :medicare
    },
    held_since: @held_since(plan, roster, day),
    holder_born: person.born,
    coordination: match plan.coordinates {
      some(true) => :coordinates
      some(false) => :does_not_coordinate
      none => none
    },
    relationship: if member == holder {
      :holder
    } else {
      @history.trait_on(:relationship(member, holder), holder, day)
    },
    employment: @history.trait_on(:employment(plan.name), holder, day),
    custody: @history.trait_on(:custody(member), holder, day),
    court_order: @history.trait_on(:court_order(member), holder, day),
    employer_size: @history.trait_on(:employer_size(plan.name), holder, day),
  }
}

fn Family.reason_for_medicare(self, holder: Name, day: Date) -> Trait? {
  claim recorded.is_known_as(result, @supplied, :entitlement(holder), holder, day)
  claim if result is some(reason) { reason.is_medicare_reason() }
  claim every plan in @plans {
    if plan.holder == holder and recorded.belies_reason(plan, @people, day) { result is none }
  }

  @history.trait_on(:entitlement(holder), holder, day)
}

fn Family.held_since(self, plan: Plan, roster: Roster, day: Date) -> Date? {
  proved require @plans.has(plan) and roster.plan == plan
  claim recorded.is_day_of_joining(result, plan, day)
  claim if result is some(joined) { precedes_all_coverage(joined, plan, day) }
  claim every person in @people {
    if person.name == plan.holder and person.born is some(born) and result is some(joined) {
      born <= joined
    }
  }

  joined = plan.held_since else return joining.stand_in(plan, roster, day)
  if @history.is_ruled_out(:held_since(plan.name), day) { none } else { joined }
}

// The days on which someone's coverage, another record, a contradiction or a stage of kidney
// failure starts or has just ended, in order. Nothing changes on any other day.
internal fn Family.turning_points(self) -> List<Date> {
  claim every j in 0..result.size {
    every i in 0..j { result[i] < result[j] }
  }

  claim every one: Date {
    every other: Date {
      if spans.is_uninterrupted(result, one, other) { recorded.say_the_same(@supplied, one, other) }
    }
  }

  stated = @history.spans()
  covered = @rosters.flat_map(roster => roster.spans())
  prove every one: Date {
    every other: Date {
      every at, plan in @plans {
        every person: Name {
          if spans.treat_alike(covered, one, other) {
            is_active(plan, person, one) == is_active(plan, person, other)
          }
        }
      }
    }
  } by {
    prove spans.treat_alike(@rosters[at].spans(), one, other)
  }

  spans.boundaries(stated + covered)
}
