import ./samples { amounts_paid, boat, debt, settled, summary }

test "costs come first, then each rank, and the rest is surplus" {
  claims = [debt("bank", "mortgage", 50), debt("cook", "wages", 20)]
  short = settled([boat("A", 60, costs: 10)], claims)
  expect summary(short) == "A cook 20.00, A bank 30.00"
  expect short.claims[0]
    == ClaimAccount { id: "bank", creditor: "bank", amount: 50, paid: 30, unpaid: 20 }

  expect settled([boat("A", 100, costs: 10)], claims).boats
    == [BoatAccount { name: "A", price: 100, costs: 10, unpaid_costs: 0, surplus: 20 }]
}

test "a boat that fetches less than its costs pays nothing else, and no other boat pays them" {
  result = settled([boat("A", 5, costs: 8), boat("B", 9)], [debt("cook", "wages", 20)])
  expect summary(result) == "A cook 0.00"
  expect result.boats == [
    BoatAccount { name: "A", price: 5, costs: 5, unpaid_costs: 3, surplus: 0 },
    BoatAccount { name: "B", price: 9, costs: 0, unpaid_costs: 0, surplus: 9 },
  ]
}

test "the latest rescuer is paid first" {
  claims = [
    debt("tug", "salvage", 40, date: "2026-03-01"),
    debt("diver", "salvage", 40, date: "2026-09-01"),
  ]
  expect summary(settled([boat("A", 50)], claims)) == "A diver 40.00, A tug 10.00"
}

test "a fleet mortgage draws on what each boat has left after higher claims" {
  claims = [
    debt("bank", "mortgage", 80, "A B"),
    debt("cook", "wages", 40, "A"),
    debt("yard", "repairs", 100, "B"),
  ]
  result = settled([boat("A", 100), boat("B", 100)], claims)
  expect summary(result) == "A cook 40.00, A bank 30.00, B bank 50.00, B yard 50.00"
  expect result.boats.map(account => account.surplus) == [30, 0]
}

test "claims that an odd cent pays in full take nothing more from their equals" {
  // The large claim's exact share is 9.90099, and its fraction of a cent is the largest.
  small = List.filled_by(1000, at => debt("small/{at}", "loans", 0.01))
  expect settled([boat("A", 10)], [debt("large", "loans", 1000)] + small).claims[0].paid == 9.91

  // The exact shares are 999.9954, 499.9977 and 4,999.9769, and there are two odd cents.
  claims = [debt("x", "loans", 1000), debt("y", "loans", 500), debt("z", "loans", 5000)]
  expect summary(settled([boat("A", 6499.97)], claims)) == "A x 999.99, A y 500.00, A z 4999.98"
}

test "an empty estate settles" { expect summary(settled([], [])) == "" }

test "prices that can't be added up are refused" {
  most = Money.units(Int.max_value())
  expect settled([boat("A", most), boat("B", 0.01)], []) fails :prices_too_large
  expect settled(
    [boat("A", most - 1), boat("B", 1)],
    [debt("bank", "loans", most, "A B")],
  ).claims[0].unpaid == 0
}

// A bank, a yard and a fund, which rank in that order.
fn three_creditors(bank: Money, yard: Money, fund: Money) -> List<Claim> {
  [debt("bank", "mortgage", bank), debt("yard", "repairs", yard), debt("fund", "loans", fund)]
}

test "the creditor between the two parties is neither helped nor harmed" {
  deal = ["bank behind fund"]

  // The fund is owed more than the bank's share, and gets no more than that.
  result = settled([boat("A", 80)], three_creditors(50, 40, 70), deal)
  expect summary(result) == "A bank 0.00, A yard 30.00, A fund 50.00"
  expect result.payouts.map(payout => payout.ordinary) == [50, 30, 0]
  expect result.transfers == [
    Transfer { boat: "A", agreement: deal[0], from_claim: "bank", to_claim: "fund", amount: 50 },
  ]

  // The fund is owed less, and the bank keeps the rest.
  expect summary(settled([boat("A", 80)], three_creditors(50, 40, 20), deal))
    == "A bank 30.00, A yard 30.00, A fund 20.00"

  // The fund has an ordinary share, and is only topped up.
  expect summary(settled([boat("A", 100)], three_creditors(50, 40, 20), deal))
    == "A bank 40.00, A yard 40.00, A fund 20.00"
}

test "stepping behind a higher creditor changes nothing" {
  result = settled([boat("A", 60)], three_creditors(50, 40, 20), ["yard behind bank"])
  expect result.transfers == [] and result.idle_agreements == ["yard behind bank"]
}

test "an agreement is idle only if none of the transfers was made under it" {
  deals = ["bank behind yard", "fund behind bank on B", "yard behind fund"]
  result = settled([boat("A", 50), boat("B", 1)], three_creditors(50, 40, 30), deals)
  expect result.transfers.map(moved => moved.agreement) == ["bank behind yard", "yard behind fund"]
  expect result.idle_agreements == ["fund behind bank on B"]
}

test "money is passed along a chain, however it's listed" {
  chain = ["bank behind yard", "yard behind fund"]
  expect summary(
    settled([boat("A", 50)], three_creditors(50, 40, 30), each(chain[..], chain.reversed()[..]))
  ) == "A bank 10.00, A yard 10.00, A fund 30.00"
}

test "nobody makes good what another creditor gave away" {
  chain = ["bank behind yard", "yard behind fund"]
  expect summary(settled([boat("A", 90)], three_creditors(50, 40, 30), chain))
    == "A bank 50.00, A yard 10.00, A fund 30.00"
}

test "a creditor who stepped behind both of the others pays first" {
  deals = ["yard behind fund", "bank behind yard", "bank behind fund"]
  expect summary(settled([boat("A", 90)], three_creditors(50, 40, 30), deals))
    == "A bank 20.00, A yard 40.00, A fund 30.00"
}

test "of two who stepped behind the same creditor, the lower pays first" {
  deals = ["bank behind fund", "yard behind fund"]
  expect summary(settled([boat("A", 90)], three_creditors(50, 40, 45), deals))
    == "A bank 45.00, A yard 0.00, A fund 45.00"
}

test "the lower still pays first if a third has stepped behind it" {
  // These leave a straight order: the fund, the bank, the yard and the latecomer.
  claims = [
    debt("bank", "mortgage", 50),
    debt("yard", "mortgage", 40, date: "2026-02-01"),
    debt("fund", "repairs", 45),
    debt("late", "loans", 10),
  ]
  deals = ["bank behind fund", "yard behind fund", "late behind yard"]
  result = settled([boat("A", 90)], claims, deals)
  expect result.circles == []
  expect summary(result) == "A bank 45.00, A yard 0.00, A fund 45.00, A late 0.00"
}

test "nor does it matter how that third one ranks" {
  claims = three_creditors(50, 40, 45) + [debt("late", each("loans", "wages"), each<Money>(0, 5))]
  deals = ["bank behind fund", "yard behind fund", "late behind yard"]
  expect amounts_paid(settled([boat("A", 90)], claims, deals)) == [45, 0, 45, 0]
}

test "an agreement for one boat doesn't change who pays first on another" {
  claims = [
    debt("bank", "mortgage", 50, "A B"),
    debt("yard", "repairs", 40, "A B"),
    debt("fund", "loans", 45),
  ]
  deals = ["bank behind fund", "yard behind fund", "bank behind yard on B"]
  expect amounts_paid(settled([boat("A", 90), boat("B", 0)], claims, deals)) == [45, 0, 45]
}

test "of two who were let ahead, the higher is paid first" {
  deals = ["bank behind fund", "bank behind yard"]
  expect summary(settled([boat("A", 50)], three_creditors(50, 40, 30), deals))
    == "A bank 0.00, A yard 40.00, A fund 10.00"
}

test "equals who were let ahead share pro rata, even if a promise was made twice" {
  claims = [debt("bank", "mortgage", 30), debt("x", "loans", 40), debt("y", "loans", 20)]
  deals = ["bank behind x", "bank behind y", "bank behind y on A"]
  expect summary(settled([boat("A", 30)], claims, deals)) == "A bank 0.00, A x 20.00, A y 10.00"
}

test "agreements that contradict each other cancel, and the others stand" {
  deals = ["bank behind yard", "yard behind bank", "yard behind fund"]
  expect summary(settled([boat("A", 60)], three_creditors(50, 40, 30), deals))
    == "A bank 50.00, A yard 0.00, A fund 10.00"
}

test "a claim that's let ahead on two boats is still paid once" {
  claims = [debt("bank", "mortgage", 400, "A B"), debt("fund", "loans", 100, "A B")]
  boats = [boat("A", 300), boat("B", 100)]
  expect summary(settled(boats, claims, ["bank behind fund"]))
    == "A bank 225.00, A fund 75.00, B bank 75.00, B fund 25.00"
  expect summary(settled(boats, claims, ["bank behind fund on B"]))
    == "A bank 300.00, A fund 0.00, B bank 0.00, B fund 100.00"
}

test "an agreement leaves the surplus alone, and money never changes boats" {
  claims = [debt("bank", "mortgage", 100, "A B"), debt("yard", "repairs", 200, "A")]
  result = settled([boat("A", 100), boat("B", 100)], claims, ["bank behind yard"])
  expect summary(result) == "A bank 0.00, A yard 100.00, B bank 50.00"
  expect result.boats.map(account => account.surplus) == [0, 50]
}

test "a creditor who stepped behind everywhere can keep money while the other is short" {
  claims = [
    debt("bank", "mortgage", 200, "A B"),
    debt("fund/1", "repairs", 100, "A B"),
    debt("fund/2", "loans", 100, "B"),
  ]
  expect summary(settled([boat("A", 100), boat("B", 100)], claims, ["bank behind fund"]))
    == "A bank 50.00, A fund/1 50.00, B bank 0.00, B fund/1 50.00, B fund/2 50.00"
}

test "one more agreement can cost the creditor that it lets ahead" {
  claims = [
    debt("bank", "wages", 10_000, "A B"),
    debt("fund/1", "wages", 1_000, "A B"),
    debt("fund/2", "mortgage", 8_000, "B"),
    debt("yard/1", "repairs", 7_000, "B"),
    debt("yard/2", "loans", 10_000, "A B"),
  ]
  deals = ["bank behind yard", "yard behind fund", "bank behind fund"]
  (count, to_fund) = each<(Size, Money)>((2, 1_909.09), (3, 1_666.67))
  result = settled([boat("A", 2_000), boat("B", 1_000)], claims, deals[..count])
  expect result.claims[1].paid + result.claims[2].paid == to_fund
}

test "a curly apostrophe makes another creditor" {
  claims = [debt("O'Neil", "wages", 50), debt("O’Neil", "wages", 50), debt("fund", "loans", 100)]
  expect summary(settled([boat("A", 100)], claims, ["O'Neil behind fund"]))
    == "A O'Neil 0.00, A O’Neil 50.00, A fund 50.00"
}
