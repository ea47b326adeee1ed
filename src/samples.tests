// Helpers that several modules' tests share.
import time { Date }
import ./rules { Rule }

const example_rules: [u8] = embed "../examples/rules.json"

pub fn usual_rules() -> List<Rule> { rules.read(example_rules) }

pub fn date(text: Str) -> Date { Date.parse(text) else panic("not a date") }
