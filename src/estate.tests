fn with_boat(boat: Str) -> Text { `{"classes": [], "claims": [], "boats": [` + boat + "]}" }

test "an estate is read, with its defaults" {
  estate = read_estate(`
    {
      "classes": [{"name": "wages"}, {"name": "salvage", "order": "newest_first"}],
      "boats": [{"name": "A", "price": 10.5}],
      "claims": [{"id": "c", "creditor": "Ann", "class": "wages", "amount": 3, "boats": ["A"]}]
    }
    `)
  expect estate.classes.map(class => class.order) == [:pro_rata, :newest_first]
  expect estate.boats == [Boat { name: "A", price: 10.50, costs: 0 }]
  expect estate.claims
    == [Claim { id: "c", creditor: "Ann", class: "wages", amount: 3, boats: ["A"] }]
}

test "a price that's negative, finer than a cent or too large is refused" {
  price = each("-1", "0.001", "92233720368547758.08")
  expect read_estate(with_boat("\{\"name\": \"A\", \"price\": {price}}")) fails json.Error {
    path: "boats[0].price",
    ..,
  }
}

test "a misspelled field or a blank name is refused" {
  boat = each(`{"name": "A", "price": 1, "cost": 1}`, `{"name": " ", "price": 1}`)
  expect read_estate(with_boat(boat)) fails json.Error { .. }
}

test "an agreement covers the whole fleet unless it names boats, and it can't name none" {
  start = `{"classes": [], "boats": [], "claims": [], "agreements": [{"id": "d", "creditor": "a", "behind": "b"`
  expect read_estate(start + "}]}").agreements[0].covers("B")

  limited = read_estate(start + `, "boats": ["A"]}]}`).agreements[0]
  expect limited.covers("A") and not limited.covers("B")
  expect read_estate(start + `, "boats": []}]}`) fails json.Error {
    path: "agreements[0].boats",
    ..,
  }
}

fn message(problem: Problem) -> Text { "{problem}" }

test message {
  :repeated_class("x")            => `two classes are named "x"`
  :repeated_boat("A")             => `two boats are named "A"`
  :repeated_claim("c")            => `two claims have the id "c"`
  :unknown_class("c", "x")        => `claim "c": there's no class named "x"`
  :unknown_boat("c", "A")         => `claim "c": there's no boat named "A"`
  :boat_named_twice("c", "A")     => `claim "c" names the boat "A" twice`
  :missing_date("c", "x")         => `claim "c" needs a date, since "x" ranks by date`
  :repeated_agreement("d")        => `two agreements have the id "d"`
  :unknown_party("d", "Ann")      => `agreement "d": "Ann" has no claim`
  :unknown_covered_boat("d", "A") => `agreement "d": there's no boat named "A"`
  :behind_itself("d")             => `agreement "d": a creditor can't step behind itself`
  :prices_too_large               => "the prices add up to more than 92233720368547758.07"
  :minimum_without_pool           => `there's a "minimum_dividend", but no "pool"`
}

fn with_claim(fields: Str) -> Text {
  `{"classes": [], "boats": [], "claims": [{"id": "c", "creditor": "Ann", "class": "x", `
    + fields
    + "}]}"
}

test "a claim is refused for a negative amount, no boats or a date that doesn't exist" {
  expect read_estate(with_claim(`"amount": -1, "boats": ["A"]`)) fails json.Error {
    path: "claims[0].amount",
    ..,
  }

  expect read_estate(with_claim(`"amount": 1, "boats": []`)) fails json.Error {
    path: "claims[0].boats",
    ..,
  }

  expect read_estate(
    with_claim(`"amount": 1, "boats": ["A"], "date": "2026-02-29"`)
  ) fails json.Error { path: "claims[0].date", .. }
}

test "a field that's given twice is refused" {
  expect read_estate(with_claim(`"amount": 1, "amount": 2, "boats": ["A"]`)) fails json.Error { .. }
}

fn with_pool(value: Str) -> Text {
  `{"classes": [], "boats": [], "claims": [], "pool": ` + value + "}"
}

test "a pool is by rank or pro rata, and any other value is refused" {
  expect read_estate(with_boat("")).pool is none
  expect read_estate(with_pool(`"by_rank"`)).pool == :by_rank
  expect read_estate(with_pool(`"pro_rata"`)).pool == :pro_rata

  wrong = each(`"yes"`, `""`, `"BY_RANK"`, `"oldest_first"`, "true", "0", "null", "[]")
  expect read_estate(with_pool(wrong)) fails json.Error { path: "pool", .. }
}

test "a minimum dividend is read, or refused, like any other amount" {
  expect read_estate(with_pool(`"by_rank"`)).minimum_dividend is none

  value =
    each("0", "25", "10.01", "1e2", `"25"`, "-1", "0.001", "92233720368547758.08", "null", "[]")
  as_costs = read_estate(with_boat(`{"name": "A", "price": 1, "costs": ` + value + "}")) catch _ {
    expect read_estate(with_pool(`"by_rank", "minimum_dividend": ` + value)) fails json.Error {
      path: "minimum_dividend",
      ..,
    }

    return
  }

  expect read_estate(with_pool(`"by_rank", "minimum_dividend": ` + value)).minimum_dividend
    == as_costs.boats[0].costs
}

test "a claim's date and an agreement's boats may be null" {
  given = read_estate(`
    {
      "classes": [],
      "boats": [],
      "claims": [{"id": "c", "creditor": "a", "class": "x", "amount": 1, "boats": ["A"], "date": null}],
      "agreements": [{"id": "d", "creditor": "a", "behind": "b", "boats": null}]
    }
    `)
  expect given.claims[0].date is none and given.agreements[0].boats is none
}
