{
  "classes": [{"name": "mortgage"}, {"name": "repairs"}, {"name": "loans"}],
  "boats": [{"name": "Aurora", "price": 85000, "costs": 5000}],
  "claims": [
    {"id": "mortgage", "creditor": "Bank", "class": "mortgage", "amount": 50000, "boats": ["Aurora"]},
    {"id": "refit", "creditor": "Yard", "class": "repairs", "amount": 40000, "boats": ["Aurora"]},
    {"id": "loan", "creditor": "Fund", "class": "loans", "amount": 20000, "boats": ["Aurora"]}
  ],
  "agreements": [{"id": "deed", "creditor": "Bank", "behind": "Fund"}]
}
