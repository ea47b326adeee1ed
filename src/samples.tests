// The examples, and the helpers that several modules' tests share.
import time { Date }
import ./rules { Rule }
import ./spans { Span }

const rules_file: [u8] = embed "../examples/rules.json"
const family_file: [u8] = embed "../examples/family.json"
const medicare_file: [u8] = embed "../examples/medicare.json"
const age_limit_file: [u8] = embed "../examples/age_limit.json"
const circle_file: [u8] = embed "../examples/circle.json"

pub const example_rules: Text = rules_file.utf8_lossy()
pub const example_family: Text = family_file.utf8_lossy()       // Mia's parents divorce
pub const medicare_family: Text = medicare_file.utf8_lossy()    // Ray is a retiree with Medicare
pub const age_limit_family: Text = age_limit_file.utf8_lossy()  // Mia turns 26
pub const circle_family: Text = circle_file.utf8_lossy()        // Luis's three plans make a circle

pub fn usual_rules() -> List<Rule> { rules.read(example_rules) }

// A list of rules that has just one, with these parts.
pub fn only_rule(parts: Str) -> Text { `[{"name": "Only", ` + parts + "}]" }

// The text with each piece replaced in turn. A piece has to be there exactly once.
pub fn changed(sample: Str, changes: [(Str, Str)]) -> Text {
  var text: Text = sample
  for (piece, replacement) in changes {
    if text.count(piece) != 1 { panic("the sample doesn't have that piece just once") }
    text = text.replace(piece, replacement)
  }

  text
}

// The message that a call fails with, or "accepted" if it doesn't fail.
pub fn refusal_of<T, E: Shown>(call: fn() -> T fails E) -> Text {
  _ = call() catch e { return "{e}" }
  "accepted"
}

pub fn date(text: Str) -> Date { Date.parse(text) else panic("not a date") }

pub fn span(from: Str, through: Str) -> Span { Span { from: date(from), through: date(through) } }
