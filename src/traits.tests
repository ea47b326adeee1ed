// The claims read each trait's topic from the same table as the code, so no proof checks it.
fn traits_under(topic: Topic) -> Text {
  Trait.all.filter(it => it.topic == topic).map(it => it.name).join(" ")
}

const reasons = "medicare_age medicare_disability medicare_early_esrd medicare_late_esrd"

test traits_under {
  :coordination  => "coordinates does_not_coordinate"
  :relationship  => "holder spouse child stepchild other_dependent"
  :employment    => "active laid_off retired continuation not_through_a_job"
  :custody       => "parents_together joint_custody custodial noncustodial"
  :court_order   => "no_court_order responsible not_responsible"
  :employer_size => "under_20 from_20_to_99 at_least_100"
  :kind          => "private medicaid medicare {reasons}"
}
