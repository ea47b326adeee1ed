// These tests run the real main on a simulated machine. This file has the helpers for that, and
// tests the options, the files and the exit codes. command/ has the rest, with a file to a subject.
import server/scenarios { CommandResult, run_command, write_file }
import ./samples { age_limit_family, changed, example_family, example_rules, medicare_family }

// Runs the command on files that have these texts.
pub fn run_on(family: Str, options: Str, rules: Str = example_rules) -> CommandResult {
  var shown = CommandResult {}
  scenarios.run(main, autostart: false, () => {
    write_file("rules", rules)
    write_file("family", family)
    shown = run_command("rules family {options}")
  })

  shown
}

pub fn refused(message: Str) -> CommandResult {
  CommandResult { exit_code: 2, stderr: "pays-first: {message}\n" }
}

pub const contradictions = "CONTRADICTIONS: the records give different answers to these"

// How much of a report to keep: its orders and questions, or the ruling on each pair too.
pub table Depth | indent: Int {
  orders        | 2
  rulings       | 4
}

// The exit code, any contradictions and one member's lines, without their indentation.
pub fn outline(shown: CommandResult, member: Str, depth: Depth) -> Text {
  var kept: List<Text> = ["exit {shown.exit_code}"]
  for section in shown.stdout.split_text("\n\n") {
    if not section.starts_with(contradictions) and not section.starts_with("{member}\n") {
      continue
    }

    for line in section.trim_prefix("{member}\n").lines() {
      words = line.trim_start()
      if line.size - words.size <= depth.indent or words.starts_with("Question:") {
        kept.push(words)
      }
    }
  }

  kept.join("\n")
}

test "the exit code says whether the days that are shown need attention" with scenarios {
  expect run_on(example_family, "").exit_code == 1
  expect run_on(example_family, "--through 2026-06-30").exit_code == 0
  expect run_on(example_family, "--through 2026-07-01").exit_code == 1
  expect run_on(example_family, "--from 2026-09-30").exit_code == 1
  expect run_on(example_family, "--from 2026-10-01").exit_code == 0
  expect run_on(example_family, "--on 2017-01-01") == CommandResult {
    stdout: "Ray\n  2017-01-01: Acme Paving only\n\n"
      + "Dana\n  2017-01-01: no coverage\n\n"
      + "Mia\n  2017-01-01: no coverage\n",
  }
}

test "bad input is refused, and no order is shown" with scenarios {
  typo = changed(example_family, [(`"holder": "Dana"`, `"holder": "Danna"`)])
  expect run_on(typo, "") == refused(`can't use the family: "Danna" isn't listed in ` + "`people`")
  expect run_on(example_rules, "", rules: example_family)
    == refused("can't use the rules: must be a list")
  expect run_on(example_family, "--on 2020-01-01 --from 2020-01-01")
    == refused("--on can't go with --from or --through (see --help)")
  expect run_on(example_family, "--from 2020-01-02 --through 2020-01-01")
    == refused("--through is before --from (see --help)")
}

test "a file that isn't there is refused" with scenarios {
  scenarios.run(main, autostart: false, () => {
    write_file("rules", example_rules)
    expect run_command("rules x") == refused(`can't use the family: "x": no such file or folder`)
  })
}

test "damaged records are refused or reported on, and never crash" (position: u16, new_byte: u8?) {
  var source = each(example_family, medicare_family, age_limit_family).into_bytes()
  at = Int(position) % source.size
  if new_byte is some(byte) { source[at] = byte } else { source.truncate(at) }
  family = families.read(source) catch _ { return }
  expect reports.of(family, rules.read(example_rules)).text().size > 0
}

test "a misspelled status or relationship is refused with just the words that fit" with scenarios {
  expect run_on(changed(example_family, [("continuation", "retird")]), "--on 2027-01-07")
    == refused(
      `can't use the family: "plans[2].employment[1].status": `
        + "must be active, laid_off, retired, continuation or not_through_a_job"
    )
  expect run_on(changed(example_family, [("spouse", "daughter")]), "--on 2027-01-07") == refused(
    `can't use the family: "relationships[0].is": `
      + "must be spouse, child, stepchild or other_dependent"
  )
}
