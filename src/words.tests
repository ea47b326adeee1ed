// Tries every word of the two formats, and some that are in neither, wherever a word goes.
import ./records { Arrangement, Reason }
import ./rules
import ./samples { changed, example_family, medicare_family, only_rule, refusal_of }
import ./traits { DateKind, Trait }

fn trait_words() -> List<Text> { Trait.all.map(it => "{it.name}") }

fn all_words() -> List<Text> {
  trait_words()
    + Arrangement.all.map(it => "{it.name}")
    + Reason.all.map(it => "{it.name}")
    + DateKind.all.map(it => "{it.name}")
    + ["retird", "Child", ""]
}

// Every other word's refusal has to give the place, and all of the allowed words and no others.
fn expect_just(allowed: [Text], place: Str, refusal: fn(Str) -> Text) {
  choices = "{allowed[..allowed.size - 1].join(", ")} or {allowed[allowed.size - 1]}"
  for word in all_words() {
    if allowed.has(word) {
      expect not refusal(word).contains(place)
    } else {
      expect refusal(word) == "\"{place}\": must be {choices}"
    }
  }
}

test "a wrong word in a family is refused with just the words allowed there" {
  (piece, place, allowed) = each(
    (
      "continuation",
      "plans[2].employment[1].status",
      "active laid_off retired continuation not_through_a_job",
    ),
    ("spouse", "relationships[0].is", "spouse child stepchild other_dependent"),
    ("sole_custody", "custody[1].arrangement", "parents_together joint_custody sole_custody"),
  )
  expect_just(allowed.words().map(it => "{it}"), place, word => {
    source = changed(example_family, [(piece, word)])
    refusal_of(() => records.read(source))
  })
}

test "a wrong kind, size or reason is refused with just the words allowed there" {
  (field, piece, place, allowed) = each(
    ("kind", "medicare", "plans[1].kind", "private medicare medicaid"),
    (
      "size",
      "at_least_100",
      "plans[2].employer_size[0].size",
      "under_20 from_20_to_99 at_least_100",
    ),
    ("reason", "age", "plans[1].entitlement[0].reason", "age disability esrd"),
  )
  expect_just(allowed.words().map(it => "{it}"), place, word => {
    source = changed(medicare_family, [("\"{field}\": \"{piece}\"", "\"{field}\": \"{word}\"")])
    refusal_of(() => records.read(source))
  })
}

test "a wrong trait in a rule is refused with every trait" {
  field = each("when", "first", "before")
  expect_just(trait_words(), "[0].{field}[0]", word => {
    source = only_rule("\"{field}\": [\"{word}\"], \"earlier\": \"held_since\"")
    refusal_of(() => rules.read(source))
  })
}

test "a wrong date in a rule is refused with just the dates" {
  expect_just(["birthday", "held_since", "covered_since"], "[0].earlier", word => {
    source = only_rule("\"earlier\": \"{word}\"")
    refusal_of(() => rules.read(source))
  })
}
