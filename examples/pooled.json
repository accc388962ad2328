{
  "pool": "by_rank",
  "classes": [{"name": "mortgage"}, {"name": "repairs"}, {"name": "loans"}],
  "boats": [
    {"name": "Aurora", "price": 1000, "costs": 4000},
    {"name": "Breeze", "price": 83000}
  ],
  "claims": [
    {"id": "mortgage", "creditor": "Harbour Bank", "class": "mortgage", "amount": 50000, "boats": ["Aurora"]},
    {"id": "refit", "creditor": "Quay Yard", "class": "repairs", "amount": 40000, "boats": ["Aurora"]},
    {"id": "bridge-loan", "creditor": "Tide Capital", "class": "loans", "amount": 25000, "boats": ["Breeze"]},
    {"id": "overdraft", "creditor": "Tide Capital", "class": "loans", "amount": 20000, "boats": ["Aurora"]}
  ],
  "agreements": [
    {"id": "deed-1", "creditor": "Harbour Bank", "behind": "Tide Capital"}
  ]
}
