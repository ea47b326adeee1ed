// Checks rulings and questions against the spec's words, by brute force. Each case makes up a whole
// world, hides a few of its facts, and tries the rules on every way of filling them back in.
import format { Flat }
import random { Rng }
import time { Date }
import ./families { Family }
import ./names { Name }
import ./orders { Order }
import ./pairs { Ruling, Side }
import ./profiles { Fact }
import ./records {
  CourtOrder, Coverage, Custody, EmployerSize, Employment, Entitlement, Headcount, Kind, Kinship,
  Person, Plan, Records, Relationship, Status,
}
import ./rules { Rule }
import ./samples { date, usual_rules }
import ./spans { Span }
import ./timelines
import ./traits { DateKind, Topic, Trait }

// One of Mia's plans.
data Cover { plan: Name, holder: Name, since: Date, kind: Kind = :private }

// Each fact's value, as a position in its list below.
type World = Map<Fact, Int>

const relationships: List<Kinship> = [:spouse, :child, :stepchild, :other_dependent]
const statuses: List<Status> = [:active, :laid_off, :retired, :continuation, :not_through_a_job]
const sizes: List<Headcount> = [:under_20, :from_20_to_99, :at_least_100]

const reasons: List<Trait> = [
  :medicare_age,
  :medicare_disability,
  :medicare_early_esrd,
  :medicare_late_esrd,
]

const births: List<Text> = ["0000-01-01", "1980-03-14", "1970-12-31"]
const joinings: List<Text> = ["0000-01-01", "9965-01-01", "9970-01-01", "9999-12-31"]
const starts: List<Text> = ["9980-01-01", "9981-01-01", "9999-12-31"]

// For custody, the first two stand for parents together and joint custody.
const groups: List<List<Name>> = [
  [],
  [],
  ["Gran"],
  ["Ray"],
  ["Dana"],
  ["Mia"],
  ["Ray", "Dana"],
  ["Ray", "Mia"],
  ["Dana", "Mia"],
]

fn value_count(fact: Fact) -> Int {
  match fact {
    :coordination(_) => 2
    :relationship(_, _) => relationships.size
    :employment(_) => statuses.size
    :custody(_) | :court_order(_) => groups.size
    :birthday(_) => births.size
    :held_since(_) => joinings.size
    :employer_size(_) => sizes.size
    :entitlement(_) => reasons.size
  }
}

fn value(world: World, fact: Fact) -> Int { world.get(fact) else panic("a world is complete") }

// Records that put Mia in her own care are refused, though a hidden fact counts as having any
// value.
fn can_be_recorded(world: World) -> Bool {
  groups[value(world, :custody("Mia"))] != ["Mia"]
    and not groups[value(world, :court_order("Mia"))].has("Mia")
}

fn traits_in(world: World, cover: Cover) -> List<Trait> {
  custody = value(world, :custody("Mia"))
  named = groups[value(world, :court_order("Mia"))]
  var found: List<Trait> = [statuses[value(world, :employment(cover.plan))].as_trait]
  found.push(sizes[value(world, :employer_size(cover.plan))].as_trait)
  found.push(
    if value(world, :coordination(cover.plan)) == 1 { :coordinates } else { :does_not_coordinate }
  )
  found.push(match cover.holder {
    "Mia" => :holder
    else => relationships[value(world, :relationship("Mia", cover.holder))].as_trait
  })

  found.push(match cover.kind {
    :private => :private
    :medicaid => :medicaid
    :medicare => reasons[value(world, :entitlement("Mia"))]
  })

  found.push(match custody {
    0 => :parents_together
    1 => :joint_custody
    else => if groups[custody].has(cover.holder) { :custodial } else { :noncustodial }
  })

  found.push(match named {
    [] => :no_court_order
    else => if named.has(cover.holder) { :responsible } else { :not_responsible }
  })

  found
}

// A number that's smaller for an earlier date.
fn date_in(world: World, cover: Cover, kind: DateKind) -> Int {
  match kind {
    :birthday => value(world, :birthday(cover.holder))
    :held_since => value(world, :held_since(cover.plan))
    :covered_since => cover.since.year
  }
}

fn fits(listed: [Trait], actual: [Trait]) -> Bool {
  listed.all(wanted => actual.any(it => {
    it.topic == wanted.topic and (listed.has(it) or (reasons.has(it) and listed.has(:medicare)))
  }))
}

fn puts_first(rule: Rule, world: World, one: Cover, other: Cover) -> Bool {
  if rule.different_holders and one.holder == other.holder { return false }
  if rule.earlier is some(kind) and date_in(world, one, kind) >= date_in(world, other, kind) {
    return false
  }

  (mine, theirs) = (traits_in(world, one), traits_in(world, other))
  fits(rule.when, mine)
    and fits(rule.when, theirs)
    and fits(rule.first, mine)
    and fits(rule.before, theirs)
}

fn verdict(rule: Rule, world: World, covers: [Cover]) -> Side? {
  if puts_first(rule, world, covers[0], covers[1]) { return :left }
  if puts_first(rule, world, covers[1], covers[0]) { :right } else { none }
}

fn variations(world: World, fact: Fact) -> List<World> {
  List.filled_by(value_count(fact), choice => {
    var changed = copy world
    changed[fact] = choice
    changed
  })
}

// Every way of filling in the hidden facts that are about these plans.
fn possible_worlds(world: World, hidden: [Fact], covers: [Cover]) -> List<World> {
  var possible: List<World> = [world]
  for fact in hidden {
    if facts_about(covers).has(fact) { possible = possible.flat_map(it => variations(it, fact)) }
  }

  possible
}

// What README.md says of an `across_medicare` rule, a direction at a time. None passes it over.
fn expected_across(
  at: Size,
  listed: [Rule],
  world: World,
  hidden: [Fact],
  covers: [Cover],
  medicare: Cover,
) -> Ruling? {
  if covers.has(medicare) { return none }
  for (side, one, other) in [
    (Side.left, covers[0], covers[1]),
    (Side.right, covers[1], covers[0]),
  ] {
    steps: List<Ruling> = [
      expected_ruling(listed, world, hidden, [one, medicare], none),
      expected_ruling(listed, world, hidden, [medicare, other], none),
    ]
    if steps.all(it => it is :decided(_, :left)) { return :decided(at, side) }
    if steps.all(it => it is :decided(_, :left) | :waiting(_, _)) {
      return :waiting(
        at,
        hidden.filter(fact => steps.any(it => it is :waiting(_, needs) and needs.has(fact))),
      )
    }
  }

  none
}

fn expected_ruling(
  listed: [Rule],
  world: World,
  hidden: [Fact],
  covers: [Cover],
  medicare: Cover?,
) -> Ruling {
  possible = possible_worlds(world, hidden, covers)
  for at, rule in listed {
    if rule.across_medicare {
      between = medicare else continue
      return expected_across(at, listed, world, hidden, covers, between) else continue
    }

    actual = verdict(rule, world, covers)
    if possible.any(it => verdict(rule, it, covers) != actual) {
      // A fact is needed if changing it alone can change the verdict.
      return :waiting(at, hidden.filter(fact => possible.any(base => {
        unchanged = verdict(rule, base, covers)
        variations(base, fact).any(it => verdict(rule, it, covers) != unchanged)
      })))
    }

    if actual is some(side) { return :decided(at, side) }
  }

  :tied
}

// A record that gives this reason on the calendar's last day.
fn entitlement_for(reason: Trait) -> Entitlement {
  match reason {
    :medicare_age => Entitlement { reason: :age }
    :medicare_disability => Entitlement { reason: :disability }
    :medicare_early_esrd => Entitlement { reason: :esrd, from: date("9997-07-01") }
    else => Entitlement { reason: :esrd, from: date("9997-06-30") }
  }
}

fn has_disability(world: World, name: Name) -> Bool {
  world.get(:entitlement(name)) is some(at) and reasons[at] == :medicare_disability
}

// Everyone is over 65, unless they have Medicare for a disability.
fn birth_of(known: World, name: Name) -> Date? {
  born = date(births[try known.get(:birthday(name))])
  if has_disability(known, name) { Date { ..born, year: 9950 } } else { born }
}

fn records_of(known: World, covers: [Cover]) -> Records {
  days = Flat(Span {})
  var supplied = Records { people: [], plans: [] }
  for name in ["Mia", "Ray", "Dana", "Gran"] {
    supplied.people.push(Person { name, born: birth_of(known, name) })
    if known.get(:relationship("Mia", name)) is some(at) {
      supplied.relationships.push(Relationship {
        person: "Mia",
        kind: relationships[at],
        of: name,
        days,
      })
    }
  }

  for cover in covers {
    status = known.get(:employment(cover.plan))
    size = known.get(:employer_size(cover.plan))
    reason = if cover.kind == :medicare { known.get(:entitlement("Mia")) } else { none }
    supplied.plans.push(Plan {
      name: cover.plan,
      holder: cover.holder,
      kind: cover.kind,
      coordinates: known.get(:coordination(cover.plan)).map(at => at == 1),
      held_since: known.get(:held_since(cover.plan)).map(at => date(joinings[at])),
      employment: if status is some(at) { [Employment { status: statuses[at], days }] } else { [] },
      employer_size: if size is some(at) { [EmployerSize { size: sizes[at], days }] } else { [] },
      entitlement: if reason is some(at) { [entitlement_for(reasons[at])] } else { [] },
      covers: [Coverage { member: "Mia", from: cover.since }],
    })
  }

  if known.get(:custody("Mia")) is some(at) {
    arrangement = records.Arrangement.all[min(at, 2)]
    supplied.custody.push(Custody { child: "Mia", arrangement, household: groups[at], days })
  }

  if known.get(:court_order("Mia")) is some(at) {
    supplied.court_orders.push(CourtOrder { child: "Mia", responsible: groups[at], days })
  }

  supplied
}

fn any_traits(edit rng: Rng) -> List<Trait> {
  var chosen = List<Trait>()
  for topic in Topic.all {
    if rng.below(5) > 0 { continue }
    for candidate in Trait.all {
      if candidate.topic == topic and rng.below(3) > 0 { chosen.push(candidate) }
    }
  }

  chosen
}

fn any_rule(edit rng: Rng) -> Rule {
  loop {
    first = any_traits(edit rng)
    before = any_traits(edit rng)
    earlier = DateKind.all.get(rng.below(30))
    if earlier is none and not Topic.all.any(it => rules.separates(first, before, it)) { continue }
    when = any_traits(edit rng)
    return Rule { name: "Any", when, first, before, earlier, different_holders: rng.below(4) == 0 }
  }
}

fn any_accepted_rule(edit rng: Rng) -> Rule {
  loop {
    rule = any_rule(edit rng)
    rules.check_rules([rule]) catch _ { continue }
    return rule
  }
}

// Made-up and shortened lists end with this, or they would be refused for a kind they never name.
const names_every_kind: Rule = Rule {
  name: "Last",
  first: [:medicare],
  before: [:medicaid],
  earlier: none,
}

fn any_cover(edit rng: Rng, plan: Name) -> Cover {
  holder = ["Ray", "Ray", "Dana", "Dana", "Mia"][rng.below(5)]
  kind: Kind = if rng.below(8) == 0 { :medicaid } else { :private }
  Cover { plan, holder, since: date(starts[rng.below(starts.size)]), kind }
}

// Sometimes makes one of the plans Mia's Medicare.
fn maybe_with_medicare(edit rng: Rng, take covers: List<Cover>) -> List<Cover> {
  var changed = covers
  at = rng.below(changed.size)
  if rng.below(3) == 0 {
    changed[at] = Cover { ..changed[at], holder: "Mia", kind: :medicare }
  }

  changed
}

fn facts_about(covers: [Cover]) -> List<Fact> {
  var facts: List<Fact> = [:custody("Mia"), :court_order("Mia")]
  for cover in covers {
    facts += [:coordination(cover.plan), :employment(cover.plan), :held_since(cover.plan)]
    facts += [:employer_size(cover.plan), :birthday(cover.holder)]
    if cover.holder != "Mia" { facts.push(:relationship("Mia", cover.holder)) }
    if cover.kind == :medicare { facts.push(:entitlement("Mia")) }
  }

  facts
}

fn any_world(edit rng: Rng, covers: [Cover]) -> World {
  var world = Map<Fact, Int>()
  for fact in facts_about(covers) { world[fact] = rng.below(value_count(fact)) }
  if not can_be_recorded(world) { return any_world(edit rng, covers) }

  // Only a holder who was born on the calendar's first day can have joined on it.
  for cover in covers {
    joining: Fact = :held_since(cover.plan)
    if world[joining] == 0 and birth_of(world, cover.holder) != spans.first_day {
      world[joining] = 1
    }
  }

  world
}

fn any_hidden(edit rng: Rng, world: World, covers: [Cover], most: Size) -> List<Fact> {
  // When Mia joined her own plan can't be hidden, since her coverage shows it.
  var hidden = world.keys().filter(fact => {
    not covers.any(cover => cover.holder == "Mia" and fact == :held_since(cover.plan))
  })

  rng.shuffle(edit hidden)
  hidden.truncate(rng.below(most + 1))
  hidden
}

// The facts that are supplied but can't be believed, since Mia's coverage began before the holder
// is said to have joined.
fn contradicted(world: World, covers: [Cover]) -> List<Fact> {
  covers.filter_map(cover => {
    fact: Fact = :held_since(cover.plan)
    if cover.since < date(joinings[value(world, fact)]) { fact } else { none }
  })
}

fn unknown_facts(world: World, hidden: [Fact], covers: [Cover]) -> List<Fact> {
  Set.of(hidden + contradicted(world, covers)).keys()
}

// The order is for the calendar's last day, by which every day of joining has come.
fn order_without(listed: [Rule], world: World, hidden: [Fact], covers: [Cover]) -> Order {
  var known = copy world
  known.retain((fact, _) => not hidden.has(fact))
  timelines.order_on(Family.of(records_of(known, covers)), listed, "Mia", spans.last_day)
}

fn expect_ruling(actual: Ruling, expected: Ruling) {
  if actual is :waiting(at, needs) and expected is :waiting(expected_at, expected_needs) {
    expect at == expected_at and needs.size == expected_needs.size
    expect Set.of(needs) == Set.of(expected_needs)
  } else {
    expect actual == expected
  }
}

fn check_case(edit rng: Rng, listed: [Rule]) {
  both: List<Cover> = [any_cover(edit rng, "A"), any_cover(edit rng, "B")]
  covers = maybe_with_medicare(edit rng, both)
  world = any_world(edit rng, covers)
  hidden = any_hidden(edit rng, world, covers, 4)
  actual = order_without(listed, world, hidden, covers).pairs[0].ruling
  expect_ruling(
    actual,
    expected_ruling(listed, world, unknown_facts(world, hidden, covers), covers, none),
  )
}

test "the usual rules decide, wait and ask exactly as brute force does" {
  set_time_limit(120s)
  var rng = random.new(1)
  listed = usual_rules()
  for _ in 0..1000 {
    check_case(edit rng, listed[rng.below(9)..] + [names_every_kind])
  }
}

test "made-up rules decide, wait and ask exactly as brute force does" {
  set_time_limit(120s)
  var rng = random.new(2)
  for _ in 0..2000 {
    listed = List.filled_by(3, _ => any_accepted_rule(edit rng)) + [names_every_kind]
    check_case(edit rng, listed)
  }
}

// Three to five plans. Each began in a different year, so the rule of longer coverage leaves no
// tie.
fn several_covers(edit rng: Rng) -> List<Cover> {
  var covers = List.filled_by(3 + rng.below(3), at => {
    Cover { ..any_cover(edit rng, "P{at}"), since: date("998{at}-01-01") }
  })

  rng.shuffle(edit covers)
  maybe_with_medicare(edit rng, covers)
}

fn usual_or_any_rules(edit rng: Rng) -> List<Rule> {
  if rng.below(2) == 0 { return usual_rules() }
  [
    any_accepted_rule(edit rng),
    any_accepted_rule(edit rng),
    Rule { name: "Longer", earlier: :covered_since },
    names_every_kind,
  ]
}

test "an order of several plans asks for what brute force says its pairs need, and no more" {
  set_time_limit(120s)
  var rng = random.new(3), beyond_one_pair = 0
  for _ in 0..600 {
    listed = usual_or_any_rules(edit rng)
    covers = several_covers(edit rng)
    world = any_world(edit rng, covers)
    hidden = any_hidden(edit rng, world, covers, 5)
    order = order_without(listed, world, hidden, covers)
    unknown = unknown_facts(world, hidden, covers)
    medicare: Cover? = covers.first_where(it => it.kind == :medicare)

    var needed = Set<Fact>(), most_for_one = 0, count = 0
    for at, left in covers {
      for right in covers[at + 1..] {
        both: List<Cover> = [left, right]
        expected = expected_ruling(listed, world, unknown, both, medicare)
        expect_ruling(order.pairs[count].ruling, expected)
        count += 1
        :waiting(_, needs) = expected else continue
        needed.extend(needs)
        most_for_one = max(most_for_one, needs.size)
      }
    }

    match order.outcome {
      :completed(_) => expect needed.is_empty()
      :review(circles, ties) => expect not circles.is_empty() and ties.is_empty()
      :open(asked) => {
        expect Set.of(asked) == needed and asked.size == needed.size
        if needed.size > most_for_one { beyond_one_pair += 1 }
      }
    }
  }

  // Enough of the orders need more than any one of their pairs does.
  expect beyond_one_pair >= 20
}

test "answering only what's asked ends in the order that knowing everything would give" (
  seed: u32,
) {
  var rng = random.new(seed)
  listed = usual_or_any_rules(edit rng)
  covers = several_covers(edit rng)
  var world = any_world(edit rng, covers)
  var hidden = any_hidden(edit rng, world, covers, world.size)
  var outcome = order_without(listed, world, hidden, covers).outcome
  while outcome is :open(asked) {
    mistaken = contradicted(world, covers)
    expect not asked.is_empty() and asked.all(fact => hidden.has(fact) or mistaken.has(fact))
    answered = asked[rng.below(asked.size)]
    if mistaken.has(answered) { world[answered] = 1 + rng.below(2) }  // The clerk mends the record.
    hidden.retain(fact => fact != answered)
    outcome = order_without(listed, world, hidden, covers).outcome
  }

  with_everything = order_without(listed, world, [], covers).outcome
  if outcome is :review(_, _) {
    expect with_everything is :review(_, _)  // More facts may draw more plans into a circle.
  } else {
    expect outcome == with_everything
  }
}

// Rules that often put Medicare between two plans, with one that's across it somewhere among them.
fn any_rules_about_medicare(edit rng: Rng) -> List<Rule> {
  var listed = List.filled_by(4, _ => any_accepted_rule(edit rng))
  for _ in 0..3 {
    own = any_traits(edit rng).filter(it => it.topic != :kind) + [:private]
    medicare: List<Trait> = [reasons.get(rng.below(10)) else :medicare]
    (first, before) = if rng.below(2) == 0 { (own, medicare) } else { (medicare, own) }
    listed.push(Rule { name: "Against Medicare", first, before, earlier: none })
  }

  rng.shuffle(edit listed)
  listed.insert(rng.below(4), Rule { name: "Across", earlier: none, across_medicare: true })
  if rng.below(4) > 0 {
    listed.push(Rule { name: "Longer", earlier: :covered_since })
  }

  listed + [names_every_kind]
}

fn several_with_medicare(edit rng: Rng) -> List<Cover> {
  var covers = several_covers(edit rng)
  while not covers.any(it => it.kind == :medicare) { covers = several_covers(edit rng) }
  covers
}

test "a rule across Medicare decides, waits and asks exactly as README.md says" {
  set_time_limit(120s)
  var rng = random.new(5), decided = 0, waiting = 0
  for _ in 0..400 {
    listed = any_rules_about_medicare(edit rng)
    covers = several_with_medicare(edit rng)
    medicare: Cover? = covers.first_where(it => it.kind == :medicare)
    world = any_world(edit rng, covers)
    hidden = any_hidden(edit rng, world, covers, 5)
    unknown = unknown_facts(world, hidden, covers)
    for pair in order_without(listed, world, hidden, covers).pairs {
      both = covers.filter(it => it.plan == pair.left or it.plan == pair.right)
      expect_ruling(pair.ruling, expected_ruling(listed, world, unknown, both, medicare))
      if pair.ruling is :waiting(at, _) and listed[at].across_medicare { waiting += 1 }
      expect (pair.crossing is not none)
        == (pair.ruling is :decided(at, _) and listed[at].across_medicare)
      crossing = pair.crossing else continue
      (first, second) = if pair.ruling is :decided(_, :left) {
        (both[0], both[1])
      } else {
        (both[1], both[0])
      }

      between = medicare else panic("one plan is Medicare")
      expect expected_ruling(listed, world, unknown, [first, between], none)
        == :decided(crossing.before_medicare, :left)
      expect expected_ruling(listed, world, unknown, [between, second], none)
        == :decided(crossing.after_medicare, :left)
      decided += 1
    }
  }

  expect decided >= 100 and waiting >= 100
}

test "no completed order contradicts Medicare's place, however the hidden facts turn out" {
  set_time_limit(120s)
  var rng = random.new(6), completed = 0
  for _ in 0..600 {
    listed = if rng.below(2) == 0 { usual_rules() } else { any_rules_about_medicare(edit rng) }
    covers = several_with_medicare(edit rng)
    medicare = covers.first_where(it => it.kind == :medicare) else panic("one plan is Medicare")
    world = any_world(edit rng, covers)
    hidden = any_hidden(edit rng, world, covers, 4)
    :completed(line) = order_without(listed, world, hidden, covers).outcome else continue
    completed += 1
    for cover in covers.filter(it => it != medicare) {
      both: List<Cover> = [cover, medicare]
      is_ahead = line.first_where(it => it == cover.plan or it == medicare.plan) == cover.plan
      for truth in possible_worlds(world, unknown_facts(world, hidden, covers), both) {
        expect expected_ruling(listed, truth, [], both, none) is :decided(_, side)
          and (side == :left) == is_ahead
      }
    }
  }

  expect completed >= 100
}

fn facts_under(topic: Topic, covers: [Cover]) -> List<Fact> {
  Set.of(facts_about(covers)).keys().filter(fact => match fact {
    :coordination(_) => topic == :coordination
    :relationship(_, _) => topic == :relationship
    :employment(_) => topic == :employment
    :custody(_) => topic == :custody
    :court_order(_) => topic == :court_order
    :employer_size(_) => topic == :employer_size
    :entitlement(_) => topic == :kind
    :birthday(_) | :held_since(_) => false
  })
}

// A world in which the rule puts the first of two plans ahead, if there is one. That plan gets the
// earlier dates, and then every value of each topic's facts is tried, a topic at a time.
fn world_that_suits(rule: Rule, covers: [Cover]) -> World? {
  var world = Map.of(facts_about(covers), fact => (fact, 1))
  world[:birthday(covers[0].holder)] = 0
  world[:held_since(covers[1].plan)] = 2
  for topic in Topic.all {
    var possible: List<World> = [world]
    for fact in facts_under(topic, covers) {
      possible = possible.flat_map(it => variations(it, fact))
    }

    world = try possible.filter(can_be_recorded).first_where(it => {
      [(rule.when, 0), (rule.when, 1), (rule.first, 0), (rule.before, 1)].all(((listed, at)) => {
        fits(listed.filter(wanted => wanted.topic == topic), traits_in(it, covers[at]))
      })
    })
  }

  if puts_first(rule, world, covers[0], covers[1]) { world } else { none }
}

fn kinds_open_to(holder: Name) -> List<Kind> {
  Kind.all.filter(it => it != :medicare or holder == "Mia")
}

// Tries every way in which Mia and others could hold two of her plans, of every kind.
fn family_that_suits(rule: Rule) -> (World, List<Cover>)? {
  holders: List<(Name, Name)> = [
    ("Ray", "Dana"),
    ("Ray", "Ray"),
    ("Ray", "Mia"),
    ("Mia", "Ray"),
    ("Mia", "Mia"),
  ]
  for (one, other) in holders {
    for kind in kinds_open_to(one) {
      for other_kind in kinds_open_to(other) {
        if kind == :medicare and other_kind == :medicare { continue }
        covers: List<Cover> = [
          Cover { plan: "A", holder: one, since: date("9980-01-01"), kind },
          Cover { plan: "B", holder: other, since: date("9981-01-01"), kind: other_kind },
        ]
        if world_that_suits(rule, covers) is some(world) { return (world, covers) }
      }
    }
  }

  none
}

test "a made-up rule decides a pair in some family, or else is refused" {
  set_time_limit(120s)
  var rng = random.new(4), refused = 0
  for _ in 0..1500 {
    var rule = any_rule(edit rng)
    if rng.below(3) == 0 { rule.when.push(:holder) }
    if family_that_suits(rule) is some((world, covers)) {
      order = order_without([rule, names_every_kind], world, [], covers)
      expect order.outcome == :completed(["A", "B"]) and order.pairs[0].ruling == :decided(0, :left)
    } else {
      expect order_without([rule], Map(), [], []) fails rules.NeverApplies { rule: "Any" }
      refused += 1
    }
  }

  expect 200 <= refused <= 800
}
