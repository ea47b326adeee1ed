import ./samples { date }
import ./traits { Trait }

const listed_json = `
  [{"name": "Working", "first": ["private", "active"], "before": ["medicare"]},
   {"name": "Medicare first", "first": ["medicare"], "before": ["private", "retired", "laid_off"]},
   {"name": "Large first", "when": ["private"], "first": ["at_least_100"], "before": ["under_20"]},
   {"name": "Across", "across_medicare": true},
   {"name": "Longer", "when": ["private"], "earlier": "covered_since"}]
  `

fn plan(name: Name, employment: Trait?, since: Str) -> Profile {
  Profile {
    plan: name,
    holder: "Ray",
    covered_since: date(since),
    relationship: :holder,
    employment,
    employer_size: :under_20,
  }
}

fn older(employment: Trait?) -> Profile { plan("Older", employment, "2000-01-01") }
fn newer(employment: Trait?) -> Profile { plan("Newer", employment, "2010-01-01") }

fn medicare() -> Profile {
  Profile { ..plan("Medicare", :not_through_a_job, "2020-01-01"), kind: :medicare }
}

fn verdict(left: Profile, right: Profile) -> Verdict {
  compare(rules.read(listed_json), "Ray", left, right, medicare())
}

const by_length = Verdict { ruling: :decided(4, :left) }

test "a plan that's before Medicare is before one that's after it, by those two rules" {
  crossing = Crossing { before_medicare: 0, after_medicare: 1 }
  expect verdict(newer(:active), older(:retired))
    == Verdict { ruling: :decided(3, :left), crossing }
  expect verdict(older(:retired), newer(:active))
    == Verdict { ruling: :decided(3, :right), crossing }
}

test "it's passed over for plans on one side, for one that's tied with Medicare, and without Medicare" {
  expect verdict(older(:active), newer(:active)) == by_length
  expect verdict(older(:retired), newer(:laid_off)) == by_length
  expect verdict(older(:continuation), newer(each(:active, none))) == by_length
  expect compare(rules.read(listed_json), "Ray", older(:retired), newer(:active), none) == by_length
}

test "an earlier rule decides or waits ahead of it" {
  expect verdict(Profile { ..older(:retired), employer_size: :at_least_100 }, newer(:active))
    == Verdict { ruling: :decided(2, :left) }
  expect verdict(Profile { ..older(:retired), employer_size: none }, newer(:active)).ruling
    == :waiting(2, [:employer_size("Older")])
}

test "it waits for just what the pairs with Medicare need" {
  expect verdict(older(each(:active, :retired)), newer(none)).ruling
    == :waiting(3, [:employment("Newer")])
  expect verdict(older(none), newer(none)).ruling
    == :waiting(3, [:employment("Older"), :employment("Newer")])
}

test "it's passed over for Medicare's own pairs" {
  expect verdict(older(:continuation), medicare()).ruling == :tied
}
