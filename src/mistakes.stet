// The mistakes that checks.stet refuses a family for, and their messages.
pub module

import time { Date }
import ./names { Name }

pub type Mistake =
  | repeated_person(Name)
  | repeated_plan(Name)
  | unknown_person(Name)
  | covered_before_birth(plan: Name, member: Name, from: Date, born: Date)
  | held_before_birth(plan: Name, holder: Name, since: Date, born: Date)
  | esrd_before_birth(plan: Name, holder: Name, from: Date, born: Date)
  | shared_medicare(plan: Name, member: Name)
  | second_medicare(plan: Name, holder: Name)
  | age_without_birth(plan: Name, member: Name)
  | aged_out_before_start(plan: Name, member: Name, from: Date, limit: Date)
  | responsible_for_self(child: Name)
  | alone_in_household(child: Name)
  | stepparent_left_out(child: Name, stepparent: Name, spouse: Name, from: Date?)

pub Mistake is Shown {
  fn text(self) -> Text {
    match self {
      :repeated_person(name) => "\"{name}\" is listed twice in `people`"
      :repeated_plan(name) => "\"{name}\" is listed twice in `plans`"
      :unknown_person(name) => "\"{name}\" isn't listed in `people`"
      :covered_before_birth(plan, member, from, born) =>
        "\"{plan}\" covers \"{member}\" from {from}, before their birth on {born}"
      :held_before_birth(plan, holder, since, born) =>
        "\"{plan}\" is held by \"{holder}\" since {since}, before their birth on {born}"
      :esrd_before_birth(plan, holder, from, born) =>
        "\"{plan}\" has `esrd` for \"{holder}\" from {from}, before their birth on {born}"
      :shared_medicare(plan, member) =>
        "\"{plan}\" covers \"{member}\", but a Medicare plan covers only its holder"
      :second_medicare(plan, holder) =>
        "\"{plan}\" is a second Medicare plan for \"{holder}\", and nobody holds two"
      :age_without_birth(plan, member) =>
        "\"{plan}\" covers \"{member}\" with an `until_age`, which needs their `born` in `people`"
      :aged_out_before_start(plan, member, from, limit) =>
        "\"{plan}\" covers \"{member}\" from {from}, but its `until_age` ends that on {limit}"
      :responsible_for_self(child) =>
        "a court order for \"{child}\" has that child in `responsible`"
      :alone_in_household(child) => "a `household` of \"{child}\" has nobody but that child"
      :stepparent_left_out(child, stepparent, spouse, from) => {
        as_of = if from is some(day) { " as of {day}" } else { "" }
        "a `household` of \"{child}\" leaves out their stepparent \"{stepparent}\", "
          + "who holds a plan and is married to \"{spouse}\"{as_of}"
      }
    }
  }
}
