import format { Flat }
import random { Rng }
import ./families { Family }
import ./records { Kinship, Person, Plan }
import ./spans { first_day }

const everyone: List<Name> = ["Mia", "Leo", "Dana", "Sam", "Ray"]
const kinds: List<Kinship> = [:stepchild, :stepchild, :spouse, :spouse, :child, :other_dependent]

// Every record starts on one of these days.
const starts: List<Date> = [first_day] + [1, 2, 3, 4].map(day => Date { year: 2027, month: 1, day })

fn any_days(edit rng: Rng) -> Flat<Span> {
  at = rng.below(starts.size)
  Flat(Span { from: starts[at], through: starts.get(at + rng.below(4)) else spans.last_day })
}

fn any_records(edit rng: Rng) -> Records {
  var supplied = Records { people: everyone.map(name => Person { name }), plans: [] }
  for holder in everyone {
    if rng.below(3) > 0 {
      supplied.plans.push(Plan { name: holder, holder, covers: [] })
    }
  }

  for _ in 0..60 {
    (person, of) = (everyone[rng.below(5)], everyone[2 + rng.below(3)])
    if person == of { continue }
    kind = kinds[rng.below(kinds.size)]
    supplied.relationships.push(Relationship { person, kind, of, days: any_days(edit rng) })
  }

  supplied.custody = List.filled_by(3, _ => Custody {
    child: everyone[rng.below(2)],
    arrangement: :sole_custody,
    household: List.filled_by(1 + rng.below(2), _ => everyone[2 + rng.below(3)]),
    days: any_days(edit rng),
  })

  supplied
}

// Each child, with a stepparent who's left out on that day and their spouse who isn't.
fn left_out_on(day: Date, supplied: Records) -> List<(Name, Name, Name)> {
  links = supplied.relationships
    .filter(it => it.days.value.has(day))
    .map(it => (it.person, it.kind, it.of))
  var found = List<(Name, Name, Name)>()
  for custody in supplied.custody.filter(it => it.days.value.has(day)) {
    for holder in supplied.plans.map(plan => plan.holder) {
      if custody.household.has(holder) or not links.has((custody.child, :stepchild, holder)) {
        continue
      }

      for spouse in custody.household {
        if links.has((holder, :spouse, spouse)) or links.has((spouse, :spouse, holder)) {
          found.push((custody.child, holder, spouse))
        }
      }
    }
  }

  found
}

test "a refusal names the first day that a stepparent is left out, and the people concerned" {
  var rng = random.new(1), accepted = 0, undated = 0
  for _ in 0..1000 {
    supplied = any_records(edit rng)
    if starts.first_where(day => not left_out_on(day, supplied).is_empty()) is some(first) {
      expect Family.of(supplied) fails :stepparent_left_out(child, stepparent, spouse, from)
        and left_out_on(first, supplied).has((child, stepparent, spouse))
        and if first == first_day { from is none } else { from == first }
      if first == first_day { undated += 1 }
    } else {
      _ = Family.of(supplied)
      accepted += 1
    }
  }

  expect 200 <= accepted <= 800 and undated >= 10
}
