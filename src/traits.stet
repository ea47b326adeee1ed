// The vocabulary of the rules: what can be true of a plan, for one member on one day.
pub module

import json { Json }

// A plan has exactly one trait under each topic, though it may not be known which.
pub type Topic =
  | coordination
  | relationship
  | employment
  | custody
  | court_order
  | employer_size
  | kind

// A shared trait describes the member's situation, so if one of their plans has it, all of them do.
pub table Trait       | topic: Topic   | is_shared: Bool {
  coordinates         | :coordination  | false
  does_not_coordinate | :coordination  | false
  holder              | :relationship  | false
  spouse              | :relationship  | false
  child               | :relationship  | false
  stepchild           | :relationship  | false
  other_dependent     | :relationship  | false
  active              | :employment    | false
  laid_off            | :employment    | false
  retired             | :employment    | false
  continuation        | :employment    | false
  not_through_a_job   | :employment    | false
  parents_together    | :custody       | true
  joint_custody       | :custody       | true
  custodial           | :custody       | false
  noncustodial        | :custody       | false
  no_court_order      | :court_order   | true
  responsible         | :court_order   | false
  not_responsible     | :court_order   | false
  under_20            | :employer_size | false
  from_20_to_99       | :employer_size | false
  at_least_100        | :employer_size | false
  private             | :kind          | false
  medicaid            | :kind          | false
  medicare            | :kind          | false
  medicare_age        | :kind          | false
  medicare_disability | :kind          | false
  medicare_early_esrd | :kind          | false
  medicare_late_esrd  | :kind          | false
}

// Whether this is Medicare for one particular reason. The word `medicare` stands for any of these,
// and so is never the whole truth about a plan.
pub fn Trait.is_medicare_reason(self) -> Bool {
  self is :medicare_age | :medicare_disability | :medicare_early_esrd | :medicare_late_esrd
}

const by_topic: List<List<Trait>> =
  Topic.all.map(topic => Trait.all.filter(it => it.topic == topic))

pub fn Topic.traits(self) -> [Trait] {
  claim every it: Trait { result.has(it) == (it.topic == self) }

  by_topic[Int(self)]
}

// JSON's own refusal of a misspelled case would list only the first few.
pub Trait is Shown, FromText {
  misfit = must_be_a_trait

  fn text(self) -> Text { @name }
  fn read(text: Str) -> Trait? { Trait.from_name(text) }
}

const must_be_a_trait: Text = "must be {all_traits()}"

fn all_traits() -> Text {
  words = Trait.all.map(it => it.name)
  "{words[..words.size - 1].join(", ")} or {words[words.size - 1]}"
}

// The dates that a rule can compare.
pub type DateKind =
  | birthday       // the month and day of the holder's birth, without the year
  | held_since     // when the holder joined the plan
  | covered_since  // when the member's unbroken coverage by the plan began

pub DateKind is Json
