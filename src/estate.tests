fn with_boat(boat: Str) -> Text { `{"classes": [], "claims": [], "boats": [` + boat + "]}" }

test "an estate is read, with its defaults" {
  estate = read_estate(`
    {
      "classes": [{"name": "wages"}, {"name": "salvage", "order": "newest_first"}],
      "boats": [{"name": "A", "price": 10.5}],
      "claims": [{"id": "c", "creditor": "Ann", "class": "wages", "amount": 3, "boats": ["A"]}]
    }
    `)
  expect estate.classes.map(class => class.order) == [:pro_rata, :newest_first]
  expect estate.boats == [Boat { name: "A", price: 10.50, costs: 0 }]
  expect estate.claims
    == [Claim { id: "c", creditor: "Ann", class: "wages", amount: 3, boats: ["A"] }]
}

test "a price that's negative, finer than a cent or too large is refused" {
  price = each("-1", "0.001", "92233720368547758.08")
  expect read_estate(with_boat("\{\"name\": \"A\", \"price\": {price}}")) fails json.Error {
    path: "boats[0].price",
    ..,
  }
}

test "a misspelled field or a blank name is refused" {
  boat = each(`{"name": "A", "price": 1, "cost": 1}`, `{"name": " ", "price": 1}`)
  expect read_estate(with_boat(boat)) fails json.Error { .. }
}

test "an agreement covers the whole fleet unless it names boats, and it can't name none" {
  start = `{"classes": [], "boats": [], "claims": [], "agreements": [{"id": "d", "creditor": "a", "behind": "b"`
  expect read_estate(start + "}]}").agreements[0].covers("B")

  limited = read_estate(start + `, "boats": ["A"]}]}`).agreements[0]
  expect limited.covers("A") and not limited.covers("B")
  expect read_estate(start + `, "boats": []}]}`) fails json.Error {
    path: "agreements[0].boats",
    ..,
  }
}
