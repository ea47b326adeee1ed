{
  "people": [
    {"name": "Ray", "born": "1979-07-02"},
    {"name": "Dana", "born": "1982-03-14"},
    {"name": "Mia", "born": "2014-10-09"}
  ],
  "plans": [
    {"name": "Laborers Fund", "holder": "Ray", "coordinates": true,
     "employment": [{"status": "active"}],
     "covers": [{"member": "Ray", "from": "2024-04-01"}, {"member": "Mia", "from": "2024-04-01"}]},
    {"name": "County Schools", "holder": "Dana", "coordinates": true,
     "employment": [{"status": "active"}],
     "covers": [
       {"member": "Dana", "from": "2019-09-01"},
       {"member": "Mia", "from": "2019-09-01"},
       {"member": "Ray", "from": "2019-09-01", "through": "2026-06-30"}
     ]},
    {"name": "Acme Paving", "holder": "Ray", "coordinates": true,
     "employment": [
       {"status": "active", "through": "2024-03-31"},
       {"status": "continuation", "from": "2024-04-01"}
     ],
     "covers": [{"member": "Ray", "from": "2016-01-01", "through": "2025-09-30"}]}
  ],
  "relationships": [
    {"person": "Dana", "is": "spouse", "of": "Ray", "through": "2026-06-30"},
    {"person": "Mia", "is": "child", "of": "Ray"},
    {"person": "Mia", "is": "child", "of": "Dana"}
  ],
  "custody": [
    {"child": "Mia", "arrangement": "parents_together", "through": "2026-06-30"},
    {"child": "Mia", "arrangement": "sole_custody", "household": ["Dana"], "from": "2026-07-01"}
  ],
  "court_orders": [
    {"child": "Mia", "responsible": ["Ray"], "from": "2026-10-01"}
  ]
}
