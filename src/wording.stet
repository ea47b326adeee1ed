// Facts, questions and dates in a clerk's words.
pub module

import time { Date }
import ./grounds { Ground }
import ./names { Name }
import ./profiles { Fact }
import ./spans { Span, first_day, last_day }
import ./traits { DateKind, Trait }

pub fn days(span: Span) -> Text {
  if span.from == span.through { return "{span.from}" }
  match (span.from == first_day, span.through == last_day) {
    (true, true) => "All dates"
    (true, false) => "Through {span.through}"
    (false, true) => "From {span.from}"
    (false, false) => "{span.from} through {span.through}"
  }
}

pub fn question(fact: Fact) -> Text {
  match fact {
    :coordination(plan) => "Does {plan} have a coordination clause?"
    :relationship(member, holder) => "How is {member} related to {holder}?"
    :employment(plan) => "What is the holder's employment status under {plan}?"
    :custody(child) => "What is the custody arrangement for {child}?"
    :court_order(child) => "Has a court made anyone responsible for {child}'s coverage, and whom?"
    :birthday(person) => "When was {person} born?"
    :held_since(plan) => "When did the holder join {plan}?"
    :employer_size(plan) => "What is the employer's size under {plan}?"
    :entitlement(person) => "Why does {person} have Medicare?"
  }
}

pub fn ground(found: Ground, member: Name) -> Text {
  match found.detail {
    :has(known) => has_trait(known, found.plan, found.holder, member)
    :dated(kind, day) => has_date(kind, day, found.plan, found.holder, member)
  }
}

fn has_trait(known: Trait, plan: Name, holder: Name, member: Name) -> Text {
  match known {
    :coordinates => "{plan} has a coordination clause."
    :does_not_coordinate => "{plan} has no coordination clause."
    :holder => "{member} holds {plan}."
    :spouse => "{member} is {holder}'s spouse."
    :child => "{member} is {holder}'s child."
    :stepchild => "{member} is {holder}'s stepchild."
    :other_dependent => "{member} is {holder}'s dependent, but not a spouse or a child."
    :active => "{holder} has {plan} as an active employee."
    :laid_off => "{holder} has {plan} as a laid-off employee."
    :retired => "{holder} has {plan} as a retiree."
    :continuation => "{holder} has {plan} as continuation coverage."
    :not_through_a_job => "{holder} doesn't have {plan} through a job."
    :parents_together => "{member}'s parents are together."
    :joint_custody => "{member}'s parents have joint custody."
    :custodial => "{holder} is in {member}'s custodial household."
    :noncustodial => "{holder} isn't in {member}'s custodial household."
    :no_court_order => "No court has made anyone responsible for {member}'s coverage."
    :responsible => "A court has made {holder} responsible for {member}'s coverage."
    :not_responsible => "The court's order doesn't name {holder}."
    :under_20 => "The employer under {plan} has fewer than 20 employees."
    :from_20_to_99 => "The employer under {plan} has 20 to 99 employees."
    :at_least_100 => "The employer under {plan} has at least 100 employees."
    :private => "{plan} is a private plan."
    :medicaid => "{plan} is a Medicaid plan."
    :medicare => "{holder} has Medicare."
    :medicare_age => "{holder} has Medicare because of age."
    :medicare_disability => "{holder} has Medicare because of a disability."
    :medicare_early_esrd =>
      "{holder} has Medicare because of early kidney failure (months 1 to 30)."
    :medicare_late_esrd => "{holder} has Medicare because of late kidney failure (after month 30)."
  }
}

fn has_date(kind: DateKind, day: Date, plan: Name, holder: Name, member: Name) -> Text {
  match kind {
    :birthday => "{holder}'s birthday is {time.month_names[day.month - 1]} {day.day}."
    :held_since => "{holder} has held {plan} since {day}."
    :covered_since => "{plan} has covered {member} since {day}."
  }
}
