[
  {"name": "Medicaid last", "first": ["private", "medicare"], "before": ["medicaid"]},
  {"name": "Working aged",
   "first": ["private", "active", "holder", "spouse", "from_20_to_99", "at_least_100"],
   "before": ["medicare_age"]},
  {"name": "Disability",
   "first": ["private", "active", "at_least_100"], "before": ["medicare_disability"]},
  {"name": "Kidney failure",
   "first": ["private", "active", "laid_off", "retired", "continuation"],
   "before": ["medicare_early_esrd"]},
  {"name": "Medicare first", "first": ["medicare"], "before": ["private"]},
  {"name": "No coordination clause", "first": ["does_not_coordinate"], "before": ["coordinates"]},
  {"name": "Either side of Medicare", "across_medicare": true},
  {"name": "Own plan first",
   "first": ["holder"], "before": ["spouse", "child", "stepchild", "other_dependent"]},
  {"name": "Court order",
   "when": ["child", "stepchild", "joint_custody", "custodial", "noncustodial"],
   "first": ["responsible"], "before": ["not_responsible"]},
  {"name": "Birthday rule",
   "when": ["child", "stepchild", "parents_together", "joint_custody"], "earlier": "birthday"},
  {"name": "Same birthday",
   "when": ["child", "stepchild", "parents_together", "joint_custody"],
   "different_holders": true, "earlier": "held_since"},
  {"name": "Custodial household",
   "when": ["child", "stepchild"], "first": ["custodial"], "before": ["noncustodial"]},
  {"name": "Parent before stepparent",
   "when": ["custodial", "noncustodial"], "first": ["child"], "before": ["stepchild"]},
  {"name": "Active employee", "first": ["active"], "before": ["laid_off", "retired"]},
  {"name": "Continuation coverage last",
   "first": ["active", "laid_off", "retired"], "before": ["continuation"]},
  {"name": "Longer coverage", "earlier": "covered_since"}
]
