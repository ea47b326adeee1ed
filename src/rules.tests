import ./samples { example_rules, only_rule, refusal_of }

test "the example rules are read in order" {
  listed = read(example_rules)
  expect listed.size == 16
  expect listed[5].first == [:does_not_coordinate] and listed[5].before == [:coordinates]
  expect listed[15] == Rule { name: "Longer coverage", earlier: :covered_since }
}

test "traits of one topic are alternatives, and other topics don't matter" {
  rule = Rule {
    name: "Working parent",
    when: [:child, :stepchild],
    first: [:active],
    before: [:retired],
    earlier: none,
  }

  expect rule.accepts_first(each(:child, :stepchild, :active, :custodial))
  expect not rule.accepts_first(each(:spouse, :retired, :laid_off))
  expect rule.accepts_second(each(:child, :retired, :coordinates))
  expect not rule.accepts_second(each(:holder, :active))
}

test "a rule that could put each plan before the other is refused" {
  parts = each(
    `"when": ["child"]`,
    `"first": ["active"]`,
    `"first": ["active"], "before": ["child"]`,
    `"first": ["active", "retired"], "before": ["retired"]`,
  )
  expect refusal_of(() => read(only_rule(parts))).contains("needs `earlier`")
}

test "a misspelled field or trait is refused" {
  expect refusal_of(() => read(only_rule(`"earlier": "birthday", "wen": ["child"]`)))
    .contains("wen")
  expect refusal_of(() => read(only_rule(`"earlier": "birthday", "when": ["kid"]`)))
    .contains("when[0]")
}

test "`medicare` stands for its four reasons, and for no other kind" {
  rule = Rule { name: "Medicare first", first: [:medicare], before: [:private], earlier: none }
  expect rule.accepts_first(
    each(:medicare_age, :medicare_disability, :medicare_early_esrd, :medicare_late_esrd)
  )
  expect not rule.accepts_first(each(:private, :medicaid))
  expect refusal_of(
    () => read(only_rule(`"first": ["medicare"], "before": ["private", "medicare_age"]`))
  ).contains("needs `earlier`")
}

test "a rule can never apply if it needs two Medicare plans, or someone else's" {
  parts = each(
    `"when": ["medicare"], "earlier": "covered_since"`,
    `"first": ["medicare", "spouse"], "before": ["private"]`,
    `"first": ["medicare"], "before": ["private", "holder"], "different_holders": true`,
    `"first": ["medicare_age"], "before": ["medicare_disability"]`,
    `"when": ["child"], "first": ["medicaid"], "before": ["medicare_late_esrd"]`,
    `"first": ["medicare", "custodial"], "before": ["holder", "noncustodial"]`,
  )
  expect refusal_of(() => read(only_rule(parts))).starts_with(`the rule "Only" can never apply`)
}

test "a rule across Medicare has a name and no other part" {
  across = `"across_medicare": true`
  expect read(only_rule(across)) == [Rule { name: "Only", earlier: none, across_medicare: true }]
  part = each(
    `"when": ["retired"]`,
    `"first": ["active"]`,
    `"before": ["active"]`,
    `"earlier": "birthday"`,
    `"different_holders": true`,
  )
  expect refusal_of(() => read(only_rule("{across}, {part}")))
    == "\"[0]\": `across_medicare` goes with a name and no other part"
  expect refusal_of(() => read(only_rule(`"across_medicare": false`))).contains("needs `earlier`")
}

test "a kind is named just by its own words, in any of a rule's three lists" {
  (kind, word) = (each(Kind.all), each(Trait.all))
  var rule = Rule { name: "A", earlier: :covered_since }
  match each(0..3) {
    0 => rule.when.push(word)
    1 => rule.first.push(word)
    else => rule.before.push(word)
  }

  listed: List<Rule> = [Rule { name: "Across", earlier: none, across_medicare: true }, rule]
  plans: List<Plan> = [Plan { name: "P", holder: "Ray", kind, covers: [] }]
  if kind == :private or word.name.starts_with(kind.name) {
    check_kinds(listed, plans)
  } else {
    expect check_kinds(listed, plans) fails UnnamedKind { plan: "P", kind: named } and named == kind
  }
}
