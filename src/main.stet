// pays-first RULES FAMILY [--on DATE | --from DATE --through DATE]
import cli
import io
import system
import time { Date }
import ./families
import ./reports
import ./rules
import ./spans { Span, first_day, last_day }

// Shows the order in which each family member's health plans pay, and why.
data Options {
  rules: cli.File,
  family: cli.File,
  on: Date?,       // show only this day
  from: Date?,     // show nothing before this day
  through: Date?,  // show nothing after this day
}
  where on is none or (from is none and through is none), "--on can't go with --from or --through",
    (from else first_day) <= (through else last_day), "--through is before --from"

Options is cli.Cli {
  rules as "RULES",
  family as "FAMILY",
  on as "--on DATE",
  from as "--from DATE",
  through as "--through DATE"
}

fn Options.window(self) -> Span {
  if @on is some(day) { return Span { from: day, through: day } }
  Span { from: @from else first_day, through: @through else last_day }
}

const needs_attention: u8 = 1
const bad_input: u8 = 2
const lost_output: u8 = 3

fn complain(exit_code: u8, message: Str) -> u8 {
  io.report(exit_code, "pays-first: {system.unquoted_line(message)}")
}

fn main() -> u8 {
  options = cli.read<Options>("pays-first") catch e { return cli.report(e) }
  listed = rules.read(io.read(options.rules.path())) catch e {
    return complain(bad_input, "can't use the rules: {e}")
  }

  family = families.read(io.read(options.family.path())) catch e {
    return complain(bad_input, "can't use the family: {e}")
  }

  report = reports.of(family, listed, options.window()) catch e {
    return complain(bad_input, "can't use the rules for this family: {e}")
  }

  io.with_stdout(print => print(report.text())) catch e {
    return complain(lost_output, "the report is incomplete: {e}")
  }

  if report.is_settled() { 0 } else { needs_attention }
}
