// How equal claims share several boats.
import ./estate { Amount, Boat, Claim, Money }
import ./samples { amounts_paid, boat, debt, settled, summary, usual_estate, with_giver }
import ./settlement { Settlement, settle }

// Each claim is given as its id, its amount and its boats.
fn equals(owed: [(Str, Money, Str)]) -> List<Claim> {
  owed.map(((id, amount, boats)) => debt(id, "loans", amount, boats))
}

// The boats are A, B and so on.
fn fleet(prices: [Money]) -> List<Boat> {
  List.filled_by(prices.size, at => boat("{Char(u8(at) + 'A')}", prices[at]))
}

// A higher claim takes all the money, and steps behind each of the equals.
fn handed_to(boats: [Boat], claims: [Claim]) -> Settlement {
  settle(with_giver(usual_estate(boats, claims), boats.sum(sold => sold.price)))
}

fn Settlement.paid_to(self, id: Str) -> Amount {
  @claims.first_where(account => account.id == id)?.paid else panic("no such claim")
}

fn is_near(amount: Amount, expected: Amount) -> Bool { (amount - expected).abs() <= 0.02 }

fn every_order(claims: [Claim]) -> List<List<Claim>> {
  if claims.is_empty() { return [[]] }
  claims.flat_map(first => {
    every_order(claims.filter(other => other != first)).map(rest => [first] + rest)
  })
}

test "five equals get the same in all 120 orders, in ordinary shares and in handovers" {
  boats = fleet([100_000, 200_000, 400_000])
  orders = every_order(equals([
    ("bank", 100_000, "A B"),
    ("yard", 100_000, "A"),
    ("fuel", 100_000, "A"),
    ("dock", 100_000, "B C"),
    ("fund", 100_000, "B C"),
  ]))

  expect orders.size == 120
  for claims in orders {
    (ordinary, handed) = (settled(boats, claims), handed_to(boats, claims))
    for result in [ordinary, handed] {
      expect ["bank", "dock", "fund"].all(id => result.paid_to(id) == 100_000)
      expect ["yard", "fuel"].all(id => is_near(result.paid_to(id), 33_333.33))
    }

    surpluses: List<Amount> = [0, 83_333.33, 250_000]
    for at, surplus in surpluses { expect is_near(ordinary.boats[at].surplus, surplus) }
    expect is_near(handed.paid_to("giver"), 333_333.33)
  }
}

test "a boat that fetches a little more pays its creditor a little more" {
  (price, to_yard) =
    each<(Money, Money)>((99_999, 49_999.50), (100_000, 50_000), (100_001, 50_000.75))
  result = settled(
    fleet([price, 100_000, 900_000]),
    equals([("bank", 100_000, "A B"), ("yard", 100_000, "A"), ("dock", 100_000, "B C")]),
  )
  expect amounts_paid(result) == [100_000, to_yard, 100_000]
}

test "a later offer is for no more than the claim still lacks" {
  result = settled(
    fleet([150, 450, 450]),
    equals([("yard", 600, "B"), ("bank", 200, "A B"), ("dock", 100, "B C"), ("fund", 200, "A C")]),
  )
  expect summary(result)
    == "A bank 95.00, A fund 40.00, "
      + "B yard 320.00, B bank 105.00, B dock 25.00, C dock 75.00, C fund 160.00"
  expect result.boats.map(account => account.surplus) == [15, 0, 215]
}

test "later offers are in the first proportions, and not by what the claims still lack" {
  result = settled(
    fleet([100, 200, 450]),
    equals([("dock", 200, "B C"), ("yard", 300, "B"), ("bank", 300, "A B")]),
  )
  expect summary(result) == "A bank 100.00, B dock 20.00, B yard 90.00, B bank 90.00, C dock 180.00"
}

test "a claim that's handed money in several rounds has one transfer from each boat" {
  result = handed_to(
    fleet([150, 450, 450]),
    equals([("yard", 600, "B"), ("bank", 200, "A B"), ("dock", 100, "B C"), ("fund", 200, "A C")]),
  )
  expect result.transfers.map(moved => "{moved.boat} {moved.to_claim} {moved.amount}").sorted() == [
    "A bank 95.00", "A fund 40.00", "B bank 105.00", "B dock 25.00", "B yard 320.00",
    "C dock 75.00", "C fund 160.00",
  ]
}

test "the odd cents that tiny claims don't need aren't dealt to more of them" {
  // The large claim's exact share is 19.80, and each boat has nine odd cents for the tiny ones.
  tiny = List.filled_by(1000, at => debt("tiny/{at}", "loans", 0.01, "A B"))
  result = settled(fleet([10, 10]), tiny + [debt("large", "loans", 1000, "A B")])
  expect result.paid_to("large") == 19.91
}

test "if an equal is offered too much, the transfers to those that are paid in full come first" {
  claims =
    [debt("bank", "mortgage", 250, "A B")] + equals([("yard", 100, "A"), ("fund", 100, "A B")])
  result = settled(fleet([100, 150]), claims, ["bank behind yard", "bank behind fund"])
  expect result.transfers.map(moved => "{moved.boat} {moved.to_claim} {moved.amount}")
    == ["A fund 25.00", "B fund 75.00", "A yard 75.00"]
  expect result.paid_to("bank") == 75
}

test "a lone boat's odd cents go to the largest fractions, even if that pays a claim in full" {
  amounts: List<Money> = [10, 0.02, 0.02, 0.02, 0.02, 0.01, 0.01, 0.01, 0.01]
  claims = List.filled_by(amounts.size, at => debt("c{at}", "loans", amounts[at]))
  expect amounts_paid(settled(fleet([5.07]), claims))
    == [5.01, 0.01, 0.01, 0.01, 0.01, 0.01, 0.01, 0, 0]
}
