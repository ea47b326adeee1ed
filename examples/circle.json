{
  "people": [{"name": "Luis"}],
  "plans": [
    {"name": "Ironworkers Fund", "holder": "Luis", "coordinates": true,
     "employment": [{"status": "active"}],
     "covers": [{"member": "Luis", "from": "2025-01-01"}]},
    {"name": "Steel Co Retirees", "holder": "Luis", "coordinates": true,
     "employment": [{"status": "retired"}],
     "covers": [{"member": "Luis", "from": "2005-01-01"}]},
    {"name": "Private Policy", "holder": "Luis", "coordinates": true,
     "employment": [{"status": "not_through_a_job"}],
     "covers": [{"member": "Luis", "from": "2018-01-01"}]}
  ]
}
