// The minimum dividend, on examples.
import ./estate { Amount }
import ./report { text_report }
import ./samples { amounts_paid, boat, debt, debts, in_order, pool_of, usual_estate }

// The claims are against A, which fetches nothing, and they rank as they're listed. C's price is
// the pool, and the minimum is 25.
fn pool_for(rule: PoolRule, price: Money, owed: [(Str, Money)], agreements: [Str] = []) -> Estate {
  given = in_order([boat("A", 0), boat("C", price)], debts(owed), agreements, rule)
  Estate { ..given, minimum_dividend: 25 }
}

fn with_small_guest(agreements: [Str] = []) -> Estate {
  pool_for(:pro_rata, 1_000, [("bank", 6_000), ("yard", 3_900), ("guest", 100)], agreements)
}

fn with_no_minimum(given: Estate) -> Settlement {
  settle(Estate { ..given, minimum_dividend: none })
}

fn Settlement.ordinary(self) -> List<Amount> { pool_of(self).dividends.map(each => each.ordinary) }

fn Settlement.passed_over(self) -> List<Text> {
  pool_of(self).passed_over else panic("the estate has a minimum")
}

test "a claim that would get less than the minimum is passed over, and the others share its part" {
  minimum = each<Money>(25, 10.01)
  result = settle(Estate { ..with_small_guest(), minimum_dividend: minimum })
  expect result.ordinary() == [606.06, 393.94, 0] and amounts_paid(result) == [606.06, 393.94, 0]
  expect result.passed_over() == ["guest"] and pool_of(result).minimum_dividend == minimum

  without = with_no_minimum(with_small_guest())
  expect amounts_paid(without) == [600, 390, 10]
  expect pool_of(without).passed_over is none and pool_of(without).minimum_dividend is none
}

test "exactly the minimum is enough" {
  result = settle(Estate { ..with_small_guest(), minimum_dividend: each<Money>(10, 0) })
  expect amounts_paid(result) == [600, 390, 10] and result.passed_over() == []
}

test "an odd cent doesn't lift some of 300 identical guests to the minimum" {
  (price, lucky) = each<(Money, Size)>((7_497, 0), (7_497.01, 1), (7_498.50, 150), (7_500, 300))
  result = settle(Estate {
    ..pool_for(:pro_rata, price, [("guest", 500)]),
    claims: List.filled_by(300, at => debt("guest-{at}", "guest", 500)),
  })

  expect amounts_paid(result)
    == List<Amount>.filled(lucky, 25) + List<Amount>.filled(300 - lucky, 24.99)
  expect result.passed_over() == []
}

test "a dividend is judged before it's rounded, so 24.995 is less than 25" {
  owed: List<(Str, Money)> = [("bank", 9_000), ("guest-1", 500), ("guest-2", 500)]
  under = settle(pool_for(:pro_rata, 499.90, owed))
  expect amounts_paid(under) == [499.90, 0, 0] and under.passed_over() == ["guest-1", "guest-2"]

  enough = settle(pool_for(:pro_rata, 500, owed))
  expect amounts_paid(enough) == [450, 25, 25] and enough.passed_over() == []
}

test "a claim that would be paid in full is passed over, and one that had nothing isn't listed" {
  result = settle(pool_for(:by_rank, 1_000, [("crew", 20), ("bank", 5_000), ("yard", 1_000)]))
  expect amounts_paid(result) == [0, 1_000, 0] and result.passed_over() == ["crew"]
  expect pool_of(result).dividends.map(each => each.rank) == [1, 2, 3]
}

test "a claim that had nothing is passed over too, so it can't take a higher one's dividend" {
  result = settle(pool_for(:by_rank, 520, [("crew", 20), ("bank", 500), ("yard", 1_000)]))
  expect amounts_paid(result) == [20, 500, 0] and result.passed_over() == []
}

test "of two identical claims that would have had a cent and nothing, only the first is listed" {
  given = pool_for(:pro_rata, 100, [("bank", 9_999), ("guest-1", 0.50), ("guest-2", 0.50)])
  expect amounts_paid(with_no_minimum(given)) == [99.99, 0.01, 0]

  result = settle(given)
  expect amounts_paid(result) == [100, 0, 0] and result.passed_over() == ["guest-1"]
}

test "an odd cent on a boat can take a dividend across the minimum" {
  (first, second) = each(("dock", "fuel"), ("fuel", "dock"))
  given = usual_estate(
    [boat("A", 0), boat("B", 150.01), boat("C", 1_000)],
    [
      debt(first, "repairs", 100, "B"),
      debt(second, "repairs", 100, "B"),
      debt("bank", "loans", 5_000),
    ],
  )
  result = settle(Estate { ..given, pool: :by_rank, minimum_dividend: 25 })
  expect amounts_paid(result) == [75.01, 100, 975] and result.passed_over() == [Text(first)]
}

test "each claim is judged by itself, and only by the first division" {
  given = pool_for(:pro_rata, 100, [("bank", 560), ("guest/1", 240), ("guest/2", 200)])
  expect amounts_paid(with_no_minimum(given)) == [56, 24, 20]
  expect amounts_paid(settle(given)) == [100, 0, 0]
  expect settle(given).passed_over() == ["guest/1", "guest/2"]
}

test "the minimum doesn't apply to a boat's shares, or to costs" {
  var given =
    pool_for(:pro_rata, 1_015, [("bank", 6_000), ("yard", 3_900), ("guest", 100), ("crew", 10)])
  given.boats[0].costs = 5
  given.claims[3].boats = ["C"]
  result = settle(given)
  expect pool_of(result).total == 1_005
  expect pool_of(result).costs == [PoolCost { boat: "A", unpaid: 5, paid: 5 }]
  expect result.ordinary() == [606.06, 393.94, 0]
    and amounts_paid(result) == [606.06, 393.94, 0, 10]
  expect result.passed_over() == ["guest"]
}

test "a claim that was passed over can be handed money in the pool" {
  result = settle(with_small_guest(["bank behind guest"]))
  expect result.ordinary() == [606.06, 393.94, 0] and amounts_paid(result) == [506.06, 393.94, 100]
  expect pool_of(result).transfers.map(moved => moved.amount) == [100]
  expect result.passed_over() == ["guest"]
}

test "a claim that was passed over has nothing to hand over" {
  result = settle(with_small_guest(["guest behind bank"]))
  expect amounts_paid(result) == [606.06, 393.94, 0]
    and result.idle_agreements == ["guest behind bank"]
}

test "whatever an agreement leaves a claim is paid, however little" {
  result = settle(
    pool_for(:pro_rata, 500, [("bank", 420), ("yard", 180), ("fund", 400)], ["bank behind fund"])
  )
  expect result.ordinary() == [210, 90, 200] and amounts_paid(result) == [10, 90, 400]
  expect result.passed_over() == []
}

test "a claim that was passed over is handed more on its boat" {
  var given = pool_for(
    :pro_rata,
    400,
    [("bank", 500), ("yard", 3_900), ("guest", 100)],
    ["bank behind guest"],
  )
  given.boats[0].price = 500
  result = settle(given)
  expect result.ordinary() == [400, 0] and result.passed_over() == ["guest"]
  expect result.transfers.map(moved => moved.amount) == [100]
    and amounts_paid(result) == [400, 400, 100]
  expect with_no_minimum(given).transfers.map(moved => moved.amount) == [90]
}

test "a claim that was passed over keeps its rank when money is handed over" {
  result = settle(
    pool_for(
      :by_rank,
      1_000,
      [("crew", 20), ("dock", 950), ("bank", 5_000), ("fund", 90)],
      ["bank behind crew", "bank behind fund"],
    )
  )
  expect result.ordinary() == [0, 950, 50, 0] and amounts_paid(result) == [20, 950, 0, 30]
}

// This keeps rule 12 of NOTES.md.
test "what the others don't need goes to the passed-over claims, and not to the owner" {
  result = settle(pool_for(:pro_rata, 1_000, [("bank", 990), ("guest", 20)]))
  expect amounts_paid(result) == [990, 10] and pool_of(result).returned == 0
  expect result.passed_over() == ["guest"]
}

test "a pool that can pay everyone does, whatever the minimum" {
  given = pool_for(each(PoolRule.all), 1_000, [("bank", 900), ("guest", 20)])
  result =
    settle(Estate { ..given, minimum_dividend: each<Money>(25, Money.units(Int.max_value())) })
  expect amounts_paid(result) == [900, 20] and pool_of(result).returned == 80
  expect result.passed_over() == []
}

test "the passed-over claims share the rest by the usual rules" {
  owed: List<(Str, Money)> = [("crew", 10), ("cook", 20), ("bank", 985)]
  by_rank = settle(pool_for(:by_rank, 1_000, owed))
  expect amounts_paid(by_rank) == [10, 5, 985] and by_rank.passed_over() == ["cook"]

  equally = settle(pool_for(:pro_rata, 1_000, owed))
  expect amounts_paid(equally) == [5, 10, 985] and equally.passed_over() == ["crew", "cook"]
}

test "if every claim is passed over, they get what they would with no minimum" {
  result = settle(pool_for(:pro_rata, 30, [("bank", 200), ("guest", 100)]))
  expect amounts_paid(result) == [20, 10] and result.passed_over() == []
}

test "a minimum is no trouble with no short claims" {
  result = settle(pool_for(each(PoolRule.all), 30, []))
  expect pool_of(result).returned == 30 and result.passed_over() == []
}

fn with_guest_in_the_middle(agreements: [Str]) -> Estate {
  pool_for(:by_rank, 1_000, [("bank", 500), ("guest", 20), ("yard", 1_000)], agreements)
}

// Lists the members of each of the pool's circles.
fn Settlement.circle_members(self) -> List<Text> {
  pool_of(self).circles.map(circle => circle.members.map(member => member.claim_id).join(" "))
}

test "there's a circle if a lower rank keeps a passed-over dividend that another makes good" {
  result = settle(with_guest_in_the_middle(["bank behind guest"]))
  expect amounts_paid(result) == [480, 20, 500] and result.circle_members() == ["bank guest yard"]
  expect json.encode(result).contains(`{"ahead":"yard","behind":"guest","reason":"passed_over"}`)
  expect text_report(result).contains("""
      These priorities run in a circle:
        bank ranks ahead of yard.
        yard goes ahead of guest, which was passed over.
        guest goes ahead of bank under bank behind guest.
      Each claim was given its ordinary dividend, and only the parties' money was moved:
        bank goes from 500.00 to 480.00 under bank behind guest.
        guest goes from 0.00 to 20.00 under bank behind guest.
        yard stays at 500.00, since its creditor signed no agreement.
    """)
}

test "there's a circle too if it's an agreement that puts the other claim after the giver" {
  owed: List<(Str, Money)> = [("guest", 20), ("yard", 500), ("bank", 500)]
  result = settle(pool_for(:by_rank, 1_000, owed, ["bank behind guest", "yard behind bank"]))
  expect amounts_paid(result) == [20, 500, 480] and result.circle_members() == ["guest yard bank"]
}

test "there's no circle with no minimum, with no agreement, or if both step behind the guest" {
  without = with_no_minimum(with_guest_in_the_middle(["bank behind guest"]))
  expect amounts_paid(without) == [500, 20, 480] and without.circle_members() == []

  both = settle(with_guest_in_the_middle(["bank behind guest", "yard behind guest"]))
  expect amounts_paid(both) == [500, 20, 480] and both.circle_members() == []

  neither = settle(with_guest_in_the_middle([]))
  expect amounts_paid(neither) == [500, 0, 500] and neither.circle_members() == []
}

test "a circle that only the usual ranks make is still reported" {
  owed: List<(Str, Money)> = [("bank", 500), ("guest", 20), ("fund", 1_000)]
  result = settle(pool_for(:by_rank, 1_000, owed, ["bank behind fund"]))
  expect result.passed_over() == ["guest"] and result.circle_members() == ["bank guest fund"]
}

test "a circle of the usual ranks is joined to one through a passed-over claim" {
  owed: List<(Str, Money)> = [("bank", 500), ("guest", 20), ("yard", 1_000), ("fund", 100)]
  given = pool_for(:by_rank, 1_000, owed, ["bank behind fund", "bank behind guest"])
  expect with_no_minimum(given).circle_members() == ["bank yard fund"]

  result = settle(given)
  expect result.circle_members() == ["bank guest yard fund"]
  expect pool_of(result).circles[0].links.any(link => link.reason == :passed_over)
}

test "a circle through a passed-over claim is listed in its place among the others" {
  owed: List<(Str, Money)> = [
    ("crew", 100),
    ("tug", 100),
    ("diver", 100),
    ("bank", 500),
    ("guest", 20),
    ("yard", 1_000),
    ("dock", 100),
    ("fuel", 100),
    ("fund", 100),
  ]
  deals = ["dock behind fund", "bank behind guest", "crew behind diver"]
  result = settle(pool_for(:by_rank, 1_300, owed, deals))
  expect amounts_paid(result) == [100, 100, 100, 480, 20, 500, 0, 0, 0]
  expect result.circle_members() == ["crew tug diver", "bank guest yard", "dock fuel fund"]
}

test "a passed-over claim is in no circle if the order is straight with it last, and without" {
  owed: List<(Str, Money)> = [("guest", 20), ("yard", 500), ("bank", 500), ("fund", 100)]
  deal = each("bank behind guest", "yard behind bank", "fund behind guest")
  result = settle(pool_for(:by_rank, 1_000, owed, [deal]))
  expect result.passed_over() == ["guest"] and result.circle_members() == []
}

test "a passed-over claim that no agreement lets ahead makes no circle" {
  owed: List<(Str, Money)> = [("guest", 20), ("bank", 5_000), ("fund", 100)]
  result = settle(pool_for(:by_rank, 1_000, owed, ["bank behind fund"]))
  expect amounts_paid(result) == [0, 900, 100] and result.circle_members() == []
}

test "two passed-over claims make a circle with a lower rank only if one of them loses money" {
  (bank, paid, members) = each<(Money, List<Amount>, List<Text>)>(
    (995, [0, 5, 995], ["crew cook bank"]),
    (1_000, [0, 0, 1_000], []),
  )
  owed: List<(Str, Money)> = [("crew", 10), ("cook", 20), ("bank", bank)]
  result = settle(pool_for(:by_rank, 1_000, owed, ["crew behind cook"]))
  expect amounts_paid(result) == paid and result.circle_members() == members
}

test "a minimum that costs nobody anything adds no circle" {
  var given = with_guest_in_the_middle(["bank behind guest"])
  given.boats[1].price = 2_000
  expect settle(given).passed_over() == [] and settle(given).circle_members() == []
}
