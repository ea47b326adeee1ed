{
  "people": [
    {"name": "Ray", "born": "1970-07-02"},
    {"name": "Dana", "born": "1972-03-14"},
    {"name": "Mia", "born": "2000-10-09"}
  ],
  "plans": [
    {"name": "Fund", "holder": "Ray", "coordinates": true, "employment": [{"status": "active"}],
     "covers": [{"member": "Mia", "from": "2005-01-01", "until_age": 26}]},
    {"name": "School", "holder": "Dana", "coordinates": true, "employment": [{"status": "active"}],
     "covers": [{"member": "Mia", "from": "2010-01-01"}]},
    {"name": "Shop", "holder": "Mia", "coordinates": true, "employment": [{"status": "active"}],
     "covers": [{"member": "Mia", "from": "2024-01-01"}]}
  ],
  "relationships": [
    {"person": "Mia", "is": "child", "of": "Ray"},
    {"person": "Mia", "is": "child", "of": "Dana"}
  ],
  "custody": [{"child": "Mia", "arrangement": "parents_together"}]
}
