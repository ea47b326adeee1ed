{
  "people": [{"name": "Ray", "born": "1958-07-02"}, {"name": "Dana"}],
  "plans": [
    {"name": "Fund", "holder": "Ray", "coordinates": true,
     "employment": [{"status": "retired"}],
     "covers": [{"member": "Ray", "from": "1990-01-01"}]},
    {"name": "Medicare", "holder": "Ray", "kind": "medicare",
     "entitlement": [{"reason": "age"}],
     "covers": [{"member": "Ray", "from": "2023-07-01"}]},
    {"name": "School", "holder": "Dana", "coordinates": true,
     "employment": [{"status": "active"}],
     "employer_size": [{"size": "at_least_100"}],
     "covers": [{"member": "Ray", "from": "2010-01-01"}]}
  ],
  "relationships": [{"person": "Ray", "is": "spouse", "of": "Dana"}]
}
