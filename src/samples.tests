// Helpers that several modules' tests share.
import time { Date }
import ./rules { Rule }
import ./spans { Span }

const example_rules: [u8] = embed "../examples/rules.json"

pub fn usual_rules() -> List<Rule> { rules.read(example_rules) }

pub fn date(text: Str) -> Date { Date.parse(text) else panic("not a date") }

const example_family_bytes: [u8] = embed "../examples/family.json"

pub fn example_family() -> Text { example_family_bytes.utf8_lossy() }

// The example family, with a piece of its text replaced.
pub fn example_family_with(piece: Str, replacement: Str) -> Text {
  if not example_family().contains(piece) { panic("the example has no such piece") }
  example_family().replace(piece, replacement)
}

const medicare_family_bytes: [u8] = embed "../examples/medicare.json"

// The example of a retiree with Medicare, with each piece of its text replaced.
pub fn medicare_family(changes: [(Str, Str)] = []) -> Text {
  changed(medicare_family_bytes, changes)
}

const age_limit_family_bytes: [u8] = embed "../examples/age_limit.json"

// The example of a child who turns 26, with each piece of its text replaced.
pub fn age_limit_family(changes: [(Str, Str)] = []) -> Text {
  changed(age_limit_family_bytes, changes)
}

pub fn changed(example: [u8], changes: [(Str, Str)]) -> Text {
  var text = example.utf8_lossy()
  for (piece, replacement) in changes {
    if text.count(piece) != 1 { panic("the example doesn't have that piece just once") }
    text = text.replace(piece, replacement)
  }

  text
}

pub fn span(from: Str, through: Str) -> Span { Span { from: date(from), through: date(through) } }
