import ./samples { date, usual_rules }
import ./traits { Trait }

const four: List<Name> = ["A", "B", "C", "D"]

// A pair that waits lacks one fact that's its own, and one that other pairs may lack too.
fn rulings(left: Name, right: Name) -> List<Ruling> {
  needs: List<Fact> = [:relationship(left, right), :employment(right)]
  [:decided(0, :left), :decided(0, :right), :waiting(0, needs), :tied]
}

// Whether decided pairs lead from one plan to the other in at most this many steps.
fn leads(compared: [Pair], from: Name, to: Name, steps: Int) -> Bool {
  steps > 0 and compared.any(pair => {
    :decided(_, side) = pair.ruling else return false
    (first, second) = if side == :left { (pair.left, pair.right) } else { (pair.right, pair.left) }
    first == from and (second == to or leads(compared, second, to, steps - 1))
  })
}

test "every way of ruling on four plans has the right outcome" {
  for code in 0..4096 {
    var compared = List<Pair>()
    for at, left in four {
      for right in four[at + 1..] {
        ruling = rulings(left, right)[(code >> (2 * compared.size)) & 3]
        compared.push(Pair { left, right, ruling })
      }
    }

    circling = four.filter(plan => leads(compared, plan, plan, 4))
    ties = compared.filter(pair => pair.ruling == :tied)
    waiting = compared.filter(pair => pair.ruling is :waiting(_, _))
    outcome = assemble(four, compared)
    if not circling.is_empty() {
      expect outcome == :review([circling], ties)  // Four plans are too few for two circles.
    } else if not ties.is_empty() {
      expect outcome == :review([], ties)
    } else if not waiting.is_empty() {
      :open(asked) = outcome else panic("a pair is waiting")
      var needed = Set.of(waiting.map(pair => Fact.relationship(pair.left, pair.right)))
      needed.extend(waiting.map(pair => Fact.employment(pair.right)))
      expect Set.of(asked) == needed and asked.size == needed.size
    } else {
      :completed(line) = outcome else panic("every pair is decided")
      expect line.sorted() == four
      for at in 1..4 { expect leads(compared, line[at - 1], line[at], 1) }
    }
  }
}

test "separate circles are reported separately, without the plan between them" {
  plans: List<Name> = ["A", "B", "C", "M", "X", "Y", "Z"]
  var compared = List<Pair>()
  for at, left in plans {
    for right in plans[at + 1..] {
      closes_circle = "{left}{right}" is "AC" | "XZ"
      ruling: Ruling = :decided(0, if closes_circle { :right } else { :left })
      compared.push(Pair { left, right, ruling })
    }
  }

  expect assemble(plans, compared) == :review([["A", "B", "C"], ["X", "Y", "Z"]], [])
}

fn own_plan(plan: Name, since: Str) -> Profile {
  Profile {
    plan,
    holder: "Ray",
    covered_since: date(since),
    coordination: :coordinates,
    relationship: :holder,
  }
}

test "no plan or one plan is a completed order, whatever is unknown" {
  expect settle(usual_rules(), "Ray", []).outcome == :completed([])
  expect settle(usual_rules(), "Ray", [own_plan("Fund", "2020-01-01")]).outcome
    == :completed(["Fund"])
}

test "the usual rules can make a circle" {
  // Length of coverage puts the private plan between the other two, but the wrong way round.
  active = [
    Profile { ..own_plan("Fund", "2020-01-01"), employment: :active },
    Profile { ..own_plan("Former job", "2005-01-01"), employment: :retired },
    Profile { ..own_plan("Private", "2012-01-01"), employment: :not_through_a_job },
  ]
  expect settle(usual_rules(), "Ray", active).outcome
    == :review([["Former job", "Fund", "Private"]], [])
  expect settle(usual_rules(), "Ray", active[..2]).outcome == :completed(["Fund", "Former job"])
}

test "a decision comes with the facts that its rule read, and no others" {
  fund = Profile { ..own_plan("Fund", "2020-01-01"), employment: :active }
  former = Profile { ..own_plan("Former job", "2005-01-01"), employment: :retired }
  expect settle(usual_rules(), "Ray", [former, fund]).pairs[0].grounds == [
    Ground { plan: "Fund", holder: "Ray", detail: :has(:active) },
    Ground { plan: "Former job", holder: "Ray", detail: :has(:retired) },
  ]
  working = Profile { ..former, employment: :active }
  expect settle(usual_rules(), "Ray", [working, fund]).pairs[0].grounds.map(it => it.detail)
    == [:dated(:covered_since, date("2005-01-01")), :dated(:covered_since, date("2020-01-01"))]
}

// Whoever reviews the circle needs to know which rules decided.
test "a pair still waits for its fact if every answer would close a circle" {
  fund = Profile { ..own_plan("Fund", "2022-01-01"), employment: none }
  school = Profile { ..own_plan("School", "2016-01-01"), employment: :active }
  mill = Profile { ..own_plan("Mill", "2019-01-01"), employment: :active }

  // The birthday rule ranks the parents' plans, and doesn't reach the grandmother's.
  dependent = [
    plan_for_mia(fund, "Ray", :child, "1980-01-14"),
    plan_for_mia(school, "Dana", :child, "1982-03-14"),
    plan_for_mia(mill, "Gran", :other_dependent, "1955-06-01"),
  ]
  expect settle(usual_rules(), "Mia", dependent).outcome == :open([:employment("Fund")])

  status: Trait = each(:active, :laid_off, :retired, :continuation, :not_through_a_job)
  answered = [Profile { ..dependent[0], employment: status }, dependent[1], dependent[2]]
  expect settle(usual_rules(), "Mia", answered).outcome == :review([["Fund", "Mill", "School"]], [])
}

fn plan_for_mia(plan: Profile, holder: Name, relationship: Trait, born: Str) -> Profile {
  Profile { ..plan, holder, relationship, holder_born: date(born), custody: :parents_together }
}
