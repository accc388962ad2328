// The pool, on examples.
import ./samples { amounts_paid, boat, debt, in_order, pool_of, usual_classes }

const fleet: [u8] = embed "../examples/fleet.json"

fn fleet_with(rule: PoolRule) -> Estate { Estate { ..estate.read_estate(fleet), pool: rule } }

// Lists the dividends, each with its rank, shortfall, ordinary dividend and payment.
fn Settlement.dividends(self) -> List<Text> {
  pool_of(self).dividends
    .map(each => "{each.claim_id} {each.rank} {each.short} {each.ordinary} {each.paid}")
}

test "the example fleet's surplus is paid by rank, and the bank hands over only the rest" {
  result = settle(fleet_with(:by_rank))
  expect pool_of(result).total == 20_000 and pool_of(result).returned == 0
  expect pool_of(result).costs == []
  expect result.dividends()
    == ["refit 5 15000.00 15000.00 15000.00", "bridge-loan 6 70000.00 5000.00 5000.00"]
  expect result.transfers.map(moved => "{moved.boat} {moved.amount}") == ["Aurora 65000.00"]
  expect amounts_paid(result) == [15_000, 10_000, 30_000, 115_000, 55_000, 70_000]
  expect result.boats.map(account => account.surplus) == [0, 20_000]
}

test "pro rata, the yard gets the same with or without the bank's agreement" {
  result = settle(fleet_with(:pro_rata))
  expect result.dividends()
    == ["refit 1 15000.00 3529.41 3529.41", "bridge-loan 1 70000.00 16470.59 16470.59"]
  expect result.transfers.map(moved => moved.amount) == [53_529.41]
  expect result.claims[4].paid == 43_529.41
  expect settle(Estate { ..fleet_with(:pro_rata), agreements: [] }).claims[4].paid == 43_529.41
}

test "a pool that pays every claim in full leaves the agreement idle, and returns the rest" {
  var given = fleet_with(:by_rank)
  given.boats[1].price = 200_000
  result = settle(given)
  expect pool_of(result).total == 77_272.73 and pool_of(result).returned == 25_000
  expect result.dividends() == ["bridge-loan 6 52272.73 52272.73 52272.73"]
  expect result.claims.all(account => account.unpaid == 0)
  expect result.idle_agreements == ["deed-1"]

  without = settle(Estate { ..given, pool: none })
  expect without.pool is none and without.claims[3].unpaid == 52_272.73
}

test "unpaid costs come before any dividend, and share in proportion" {
  (price, to_a, to_b, to_crew) =
    each<(Money, Money, Money, Money)>((10_000, 1_500, 500, 0), (13_000, 3_000, 1_000, 1_000))
  result = settle(
    in_order(
      [boat("A", 1_000, costs: 4_000), boat("B", 0, costs: 1_000), boat("C", price)],
      [debt("Crew", "1", 5_000), debt("Bank", "2", 8_000, "C")],
      pool: :by_rank,
    )
  )

  expect pool_of(result).costs == [
    PoolCost { boat: "A", unpaid: 3_000, paid: to_a },
    PoolCost { boat: "B", unpaid: 1_000, paid: to_b },
  ]

  expect amounts_paid(result) == [to_crew, 8_000] and pool_of(result).returned == 0
  expect result.boats.map(account => account.unpaid_costs) == [3_000, 1_000, 0]
}

test "costs too large to add up are shared exactly, and the first boat wins a tie" {
  most = Money.units(Int.max_value())
  boats = [boat("A", 0, costs: most), boat("B", 0, costs: most), boat("C", most)]
  expect pool_of(settle(in_order(boats, [], pool: :by_rank))).costs.map(cost => "{cost.paid}")
    == ["46116860184273879.04", "46116860184273879.03"]
}

test "a claim on two boats counts once, the first listed wins a tie, and a boat may be named Pool" {
  name = each("Pool", "pool")
  result = settle(Estate {
    classes: usual_classes(),
    boats: [boat("A", 0), boat("B", 0), boat(name, 100)],
    claims: [
      debt("X", "loans", 100),
      debt("Y", "repairs", 100, "A B"),
      debt("Z", "wages", 100, "B"),
    ],
    pool: :pro_rata,
  })

  expect result.dividends()
    == ["X 1 100.00 33.34 33.34", "Y 1 100.00 33.33 33.33", "Z 1 100.00 33.33 33.33"]
  expect result.payouts.all(payout => payout.boat != name) and result.boats[2].surplus == 100
}

test "with nothing unpaid, the whole pool is returned" {
  pool = pool_of(settle(in_order([boat("A", 5)], [debt("nil", "1", 0)], pool: :by_rank)))
  expect pool.dividends == [] and pool.returned == 5
  expect pool_of(settle(in_order([], [], pool: :pro_rata))).total == 0
}

fn Settlement.pool_transfers(self) -> List<Text> {
  pool_of(self).transfers.map(each => "{each.from_claim} {each.to_claim} {each.amount}")
}

// The parties share no boat, and only C, which nobody has a claim on, fetches anything.
fn on_separate_boats(agreements: [Str], third: Str = "C") -> Settlement {
  boats = [boat("A", 0), boat("B", 0), boat(third, 80_000)]
  claims = [debt("Bank", "1", 50_000), debt("Yard", "2", 40_000), debt("Fund", "3", 20_000, "B")]
  settle(in_order(boats, claims, agreements, pool: :by_rank))
}

test "an agreement with no list of boats covers the pool, which has its own circle" {
  deal = "Bank behind Fund"
  result = on_separate_boats([deal])
  expect pool_of(result).dividends.map(each => each.ordinary) == [50_000, 30_000, 0]
  expect amounts_paid(result) == [30_000, 30_000, 20_000]
  expect result.pool_transfers() == ["Bank Fund 20000.00"]
  expect result.idle_agreements == [] and result.transfers == [] and result.circles == []

  [circle] = pool_of(result).circles else panic("expected one circle")
  expect circle.canceled == []
    and circle.links == [
      Link { ahead: "Bank", behind: "Yard", reason: :higher_rank },
      Link { ahead: "Yard", behind: "Fund", reason: :higher_rank },
      Link { ahead: "Fund", behind: "Bank", reason: :agreement(deal) },
    ]

  expect circle.members == [
    Member { claim_id: "Bank", has_signed: true, ordinary: 50_000, paid: 30_000, moved_by: [deal] },
    Member { claim_id: "Yard", has_signed: false, ordinary: 30_000, paid: 30_000, moved_by: [] },
    Member { claim_id: "Fund", has_signed: true, ordinary: 0, paid: 20_000, moved_by: [deal] },
  ]
}

test "an agreement that lists boats never covers the pool, whatever they're named" {
  third = each("C", "Pool", "pool", "fleet")
  deal = "Bank behind Fund on A B {third}"
  result = on_separate_boats([deal], third)
  expect amounts_paid(result) == [50_000, 30_000, 0]
  expect pool_of(result).circles == [] and result.idle_agreements == [deal]
}

test "a party to an agreement that lists boats has still signed, in the pool's circle" {
  result = on_separate_boats(["Bank behind Fund", "Yard behind Bank on A"])
  expect pool_of(result).circles[0].members.all(member => member.has_signed)
}

test "a ring in the pool is canceled there" {
  deals = ["Bank behind Fund", "Fund behind Bank"]
  result = on_separate_boats(deals)
  expect amounts_paid(result) == [50_000, 30_000, 0]
  expect pool_of(result).circles.map(circle => circle.canceled) == [deals.map(id => Text(id))]
}

test "the pool's circle is reported even if it has no money" {
  claims = [debt("Bank", "1", 5), debt("Yard", "2", 4), debt("Fund", "3", 2, "B")]
  result =
    settle(in_order([boat("A", 0), boat("B", 0)], claims, ["Bank behind Fund"], pool: :by_rank))
  expect pool_of(result).total == 0 and pool_of(result).circles.size == 1
}

test "money is handed over on the boats first, and then in the pool" {
  result = settle(
    in_order(
      [boat("A", 30_000), boat("B", 20_000)],
      [debt("Bank", "1", 60_000), debt("Fund", "2", 40_000)],
      ["Bank behind Fund"],
      pool: :by_rank,
    )
  )

  expect result.dividends()
    == ["Bank 1 30000.00 20000.00 10000.00", "Fund 2 40000.00 0.00 10000.00"]
  expect result.transfers.map(moved => moved.amount) == [30_000]
  expect result.pool_transfers() == ["Bank Fund 10000.00"]
  expect amounts_paid(result) == [10_000, 40_000]
}

fn two_behind_the_fund(rule: PoolRule) -> Settlement {
  claims = [debt("Bank", "1", 40_000), debt("Yard", "2", 20_000), debt("Fund", "3", 15_000)]
  deals = ["Bank behind Fund", "Yard behind Fund"]
  settle(in_order([boat("A", 0), boat("B", 30_000)], claims, deals, pool: rule))
}

test "claims line up by their ranks in the pool" {
  equal = two_behind_the_fund(:pro_rata)
  expect pool_of(equal).dividends.map(each => each.ordinary) == [16_000, 8_000, 6_000]
  expect equal.pool_transfers() == ["Bank Fund 6000.00", "Yard Fund 3000.00"]
  expect amounts_paid(equal) == [10_000, 5_000, 15_000]
  expect amounts_paid(two_behind_the_fund(:by_rank)) == [15_000, 0, 15_000]
}

test "a creditor in the middle of a chain can end with less than with no pool" {
  given = in_order(
    [boat("A", 30_000), boat("B", 0), boat("C", 20_000)],
    [debt("Bank", "1", 30_000), debt("Yard", "2", 20_000), debt("Fund", "3", 20_000, "B")],
    ["Bank behind Yard", "Yard behind Fund"],
    pool: :by_rank,
  )

  result = settle(given)
  expect result.dividends() == ["Yard 2 20000.00 20000.00 0.00", "Fund 3 20000.00 0.00 20000.00"]
  expect result.transfers == [] and amounts_paid(result) == [30_000, 0, 20_000]
  expect amounts_paid(settle(Estate { ..given, pool: none })) == [10_000, 20_000, 0]
}
