import ./grounds { Detail }
import ./samples { date, span }

test days {
  Span {}                              => "All dates"
  Span { through: date("2024-02-29") } => "Through 2024-02-29"
  Span { from: date("2024-02-29") }    => "From 2024-02-29"
  span("2024-02-29", "2024-02-29")     => "2024-02-29"
  span("2024-02-29", "2024-03-01")     => "2024-02-29 through 2024-03-01"
}

test question {
  :coordination("Fund")       => "Does Fund have a coordination clause?"
  :relationship("Mia", "Ray") => "How is Mia related to Ray?"
  :employment("Fund")         => "What is the holder's employment status under Fund?"
  :custody("Mia")             => "What is the custody arrangement for Mia?"
  :court_order("Mia")         => "Has a court made anyone responsible for Mia's coverage, and whom?"
  :birthday("Ray")            => "When was Ray born?"
  :held_since("Fund")         => "When did the holder join Fund?"
  :employer_size("Fund")      => "What is the employer's size under Fund?"
  :entitlement("Ray")         => "Why does Ray have Medicare?"
}

fn sentence(detail: Detail) -> Text {
  ground(Ground { plan: "Fund", holder: "Ray", detail }, "Mia")
}

test sentence {
  :has(:coordinates)         => "Fund has a coordination clause."
  :has(:does_not_coordinate) => "Fund has no coordination clause."
  :has(:holder)              => "Mia holds Fund."
  :has(:spouse)              => "Mia is Ray's spouse."
  :has(:child)               => "Mia is Ray's child."
  :has(:stepchild)           => "Mia is Ray's stepchild."
  :has(:other_dependent)     => "Mia is Ray's dependent, but not a spouse or a child."
  :has(:active)              => "Ray has Fund as an active employee."
  :has(:laid_off)            => "Ray has Fund as a laid-off employee."
  :has(:retired)             => "Ray has Fund as a retiree."
  :has(:continuation)        => "Ray has Fund as continuation coverage."
  :has(:not_through_a_job)   => "Ray doesn't have Fund through a job."
  :has(:parents_together)    => "Mia's parents are together."
  :has(:joint_custody)       => "Mia's parents have joint custody."
  :has(:custodial)           => "Ray is in Mia's custodial household."
  :has(:noncustodial)        => "Ray isn't in Mia's custodial household."
  :has(:no_court_order)      => "No court has made anyone responsible for Mia's coverage."
  :has(:responsible)         => "A court has made Ray responsible for Mia's coverage."
  :has(:not_responsible)     => "The court's order doesn't name Ray."
  :has(:under_20)            => "The employer under Fund has fewer than 20 employees."
  :has(:from_20_to_99)       => "The employer under Fund has 20 to 99 employees."
  :has(:at_least_100)        => "The employer under Fund has at least 100 employees."
  :has(:private)             => "Fund is a private plan."
  :has(:medicaid)            => "Fund is a Medicaid plan."
  :has(:medicare)            => "Ray has Medicare."
  :has(:medicare_age)        => "Ray has Medicare because of age."
  :has(:medicare_disability) => "Ray has Medicare because of a disability."
  :has(:medicare_early_esrd) => "Ray has Medicare because of early kidney failure (months 1 to 30)."
  :has(:medicare_late_esrd)  => "Ray has Medicare because of late kidney failure (after month 30)."
}

test "a date is said of the right person" {
  day = date("2001-12-03")
  expect sentence(:dated(:birthday, day)) == "Ray's birthday is December 3."
  expect sentence(:dated(:held_since, day)) == "Ray has held Fund since 2001-12-03."
  expect sentence(:dated(:covered_since, day)) == "Fund has covered Mia since 2001-12-03."
}
