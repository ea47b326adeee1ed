#!/bin/sh
# Uses the library as another program would: adds it to a new project, and calls README.md's
# sample and each entry point that it names.
set -eu

project=$(cd "$(dirname "$0")/.." && pwd)
stet new caller tool empty
cd caller
stet add "$project/src" fund/timelines

cp "$project/examples/family.json" "$project/examples/rules.json" src/
awk '/^```/ { inside = ($0 == "```stet"); next } inside' "$project/README.md" > src/sample.stet
cat > src/main.stet <<'END'
import format { Flat }
import time { Date }
import fund/timelines
import fund/timelines/families { Family }
import fund/timelines/records { Coverage, Employment, Person, Plan, Records }
import fund/timelines/reports
import fund/timelines/rules { Rule }
import fund/timelines/spans { Span }
import fund/timelines/wording
import ./sample

const family_json: [u8] = embed "family.json"
const rules_json: [u8] = embed "rules.json"

fn main() {
  for month in [6, 7, 10] {
    day = Date { year: 2026, month, day: 1 }
    Console.print(sample.pays_first(family_json.utf8_lossy(), rules_json.utf8_lossy(), day))
  }

  // Without JSON: Al retires from one job, and nothing is known about the other.
  covers: List<Coverage> = [Coverage { member: "Al", from: Date { year: 2020, month: 1, day: 1 } }]
  retired = Employment { status: :retired, days: Flat(Span {}) }
  family = Family.of(Records {
    people: [Person { name: "Al" }],
    plans: [
      Plan { name: "Mill", holder: "Al", employment: [retired], covers },
      Plan { name: "Fund", holder: "Al", covers },
    ],
  })

  listed: List<Rule> = [Rule { name: "Active", first: [:active], before: [:retired], earlier: none }]
  timeline = timelines.of(family, listed, "Al")
  Console.print("{timeline.changes()[0]}")
  if timeline.periods[1].order.outcome is :open(questions) {
    Console.print(wording.question(questions[0]))
  }

  report = reports.of(family, listed)
  Console.print("{report.contradictions.size} contradictions, settled: {report.is_settled()}")

  useless = Rule { name: "Own birthday", when: [:holder], earlier: :birthday }
  _ = reports.of(family, [useless]) catch rules.NeverApplies(e) { Console.print("refused {e.rule}") }

  with_medicaid = Family.of(Records {
    people: [Person { name: "Al" }],
    plans: [Plan { name: "State", holder: "Al", kind: :medicaid, covers }],
  })

  _ = reports.of(with_medicaid, listed) catch rules.UnnamedKind(e) {
    Console.print("refused {e.plan}")
  }

  twins = Records { people: [Person { name: "Al" }, Person { name: "Al" }], plans: [] }
  _ = Family.of(twins) catch records.Mistake(e) { Console.print("{e}") }
}
END

stet run > printed
diff - printed <<'END'
County Schools
1 to ask
Laborers Fund
2020-01-01
What is the holder's employment status under Fund?
0 contradictions, settled: false
refused Own birthday
refused State
"Al" is listed twice in `people`
END
