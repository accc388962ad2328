import ./samples { boat, debt, usual_classes }

fn settled(boats: [Boat], claims: [Claim]) -> Settlement {
  settle(Estate { classes: usual_classes(), boats, claims })
}

// Lists the payouts, as in "A cook 10.00, A bank 5.00".
fn Settlement.summary(self) -> Text {
  @payouts.map(payout => "{payout.boat} {payout.claim_id} {payout.paid}").join(", ")
}

test "costs come first, then each rank, and the rest is surplus" {
  claims = [debt("bank", "mortgage", 50), debt("cook", "wages", 20)]
  short = settled([boat("A", 60, costs: 10)], claims)
  expect short.summary() == "A cook 20.00, A bank 30.00"
  expect short.claims[0]
    == ClaimAccount { id: "bank", creditor: "bank", amount: 50, paid: 30, unpaid: 20 }

  expect settled([boat("A", 100, costs: 10)], claims).boats
    == [BoatAccount { name: "A", price: 100, costs: 10, unpaid_costs: 0, surplus: 20 }]
}

test "a boat that fetches less than its costs pays nothing else, and no other boat pays them" {
  result = settled([boat("A", 5, costs: 8), boat("B", 9)], [debt("cook", "wages", 20)])
  expect result.summary() == "A cook 0.00"
  expect result.boats == [
    BoatAccount { name: "A", price: 5, costs: 5, unpaid_costs: 3, surplus: 0 },
    BoatAccount { name: "B", price: 9, costs: 0, unpaid_costs: 0, surplus: 9 },
  ]
}

test "the latest rescuer is paid first" {
  claims = [
    debt("tug", "salvage", 40, date: "2026-03-01"),
    debt("diver", "salvage", 40, date: "2026-09-01"),
  ]
  expect settled([boat("A", 50)], claims).summary() == "A diver 40.00, A tug 10.00"
}

test "a fleet mortgage draws on what each boat has left after higher claims" {
  claims = [
    debt("bank", "mortgage", 80, "A B"),
    debt("cook", "wages", 40, "A"),
    debt("yard", "repairs", 100, "B"),
  ]
  result = settled([boat("A", 100), boat("B", 100)], claims)
  expect result.summary() == "A cook 40.00, A bank 30.00, B bank 50.00, B yard 50.00"
  expect result.boats.map(account => account.surplus) == [30, 0]
}

test "an empty estate settles" { expect settled([], []).summary() == "" }

test "prices that can't be added up are refused" {
  most = Money.units(Int.max_value())
  expect settled([boat("A", most), boat("B", 0.01)], []) fails :prices_too_large
  expect settled(
    [boat("A", most - 1), boat("B", 1)],
    [debt("bank", "loans", most, "A B")],
  ).claims[0].unpaid == 0
}
