pub module

// The name of a person, a plan or a rule. Names are printed as they are, so one mustn't be able to
// forge a line of a report.
pub type Name = Text where is_name(it), "must be one line of text that isn't blank"

fn is_name(text: Str) -> Bool {
  not text.is_blank() and not text.chars.any(char => char.is_unsafe_to_print())
}

expect is_name("Zoë's plan")
expect not is_name(each("", "  ", "Ray\nDana", "Ray\u{1b}[2J"))
