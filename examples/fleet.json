{
  "classes": [
    {"name": "salvage", "order": "newest_first"},
    {"name": "wages"},
    {"name": "mortgage", "order": "oldest_first"},
    {"name": "repairs"},
    {"name": "loans"}
  ],
  "boats": [
    {"name": "Aurora", "price": 200000, "costs": 10000},
    {"name": "Breeze", "price": 110000, "costs": 5000}
  ],
  "claims": [
    {"id": "tow", "creditor": "Cape Tugs", "class": "salvage", "amount": 15000, "boats": ["Breeze"], "date": "2026-03-02"},
    {"id": "refloat", "creditor": "Deep Divers", "class": "salvage", "amount": 10000, "boats": ["Breeze"], "date": "2026-08-19"},
    {"id": "skipper", "creditor": "Ines Costa", "class": "wages", "amount": 30000, "boats": ["Aurora"]},
    {"id": "fleet-mortgage", "creditor": "Harbour Bank", "class": "mortgage", "amount": 180000, "boats": ["Aurora", "Breeze"], "date": "2022-05-10"},
    {"id": "refit", "creditor": "Quay Yard", "class": "repairs", "amount": 55000, "boats": ["Aurora"]},
    {"id": "bridge-loan", "creditor": "Tide Capital", "class": "loans", "amount": 70000, "boats": ["Aurora"]}
  ],
  "agreements": [
    {"id": "deed-1", "creditor": "Harbour Bank", "behind": "Tide Capital"}
  ]
}
