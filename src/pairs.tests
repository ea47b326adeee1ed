import time { Date }
import ./samples { date, usual_rules }

// A parent's plan, where the parents live together.
fn plan_of(holder: Name, born: Str) -> Profile {
  Profile {
    plan: "{holder}'s plan",
    holder,
    covered_since: date("2020-01-01"),
    holder_born: Date.parse(born),
    coordination: :coordinates,
    relationship: :child,
    custody: :parents_together,
  }
}

fn ruling(left: Profile, right: Profile) -> Ruling { compare(usual_rules(), "Mia", left, right) }

const birthday_rule = 9
const same_birthday_rule = 10
const active_rule = 13

test "the earlier birthday in the year pays first, whoever is older" {
  ray = plan_of("Ray", "1990-03-14")
  dana = plan_of("Dana", "1970-07-02")
  expect ruling(ray, dana) == :decided(birthday_rule, :left)
  expect ruling(dana, ray) == :decided(birthday_rule, :right)
}

test "a leap day falls between February 28 and March 1" {
  ray = plan_of("Ray", "1988-02-29")
  expect ruling(ray, plan_of("Dana", "1987-03-01")) == :decided(birthday_rule, :left)
  expect ruling(ray, plan_of("Dana", "1987-02-28")) == :decided(birthday_rule, :right)
}

test "a later rule doesn't decide while an earlier one lacks a fact" {
  ray = Profile { ..plan_of("Ray", each("1990-01-01", "1990-03-14")), employment: :active }
  dana = Profile { ..plan_of("Dana", "unknown"), employment: :retired }
  expect ruling(ray, dana) == :waiting(birthday_rule, [:birthday("Dana")])
}

test "a shared birthday goes on to the next rule" {
  ray = Profile { ..plan_of("Ray", "1990-03-14"), held_since: date("2011-05-01") }
  dana = plan_of("Dana", "1985-03-14")
  expect ruling(ray, dana) == :waiting(same_birthday_rule, [:held_since("Dana's plan")])
  expect ruling(ray, Profile { ..dana, held_since: date("2011-04-30") })
    == :decided(same_birthday_rule, :right)
}

test "nothing about the holder is asked to compare two plans of the same holder" {
  fund = Profile { ..plan_of("Ray", "unknown"), relationship: none, custody: none }
  former = Profile { ..fund, plan: "Former job", employment: :retired }
  expect ruling(fund, former) == :waiting(active_rule, [:employment("Ray's plan")])
}

test "a rule decides without a fact if every value of it gives the same answer" {
  own = Profile { ..plan_of("Mia", "unknown"), relationship: :holder }
  other = Profile { ..plan_of("Ray", "unknown"), relationship: none }
  expect ruling(other, own) == :decided(7, :right)
}

test "a rule that can't apply is passed over, though it lacks a fact" {
  ray = Profile { ..plan_of("Ray", "1990-03-14"), employment: :not_through_a_job }
  older = Profile { ..ray, plan: "Older", employment: none, covered_since: date("2019-12-31") }
  expect ruling(ray, older) == :decided(15, :right)
}

test "a fact that both plans lack is asked for once" {
  ray = Profile { ..plan_of("Ray", "1990-03-14"), custody: none }
  dana = Profile { ..plan_of("Dana", "1985-07-02"), custody: none }
  expect ruling(ray, dana) == :waiting(8, [:custody("Mia"), :court_order("Mia")])
}

test "plans that no rule separates are tied" {
  ray = Profile { ..plan_of("Ray", "1990-03-14"), employment: :active }
  expect ruling(ray, Profile { ..ray, plan: "Second job" }) == :tied
  expect compare([], "Mia", ray, plan_of("Dana", "unknown")) == :tied
}
