// The pool's costs, ordinary dividends and return, on examples.
import ./estate { Amount, Estate, Money, PoolRule }
import ./samples { agreement, boat, debt, pooled_in_order, usual_classes }
import ./settlement { Dividend, Pool, PoolCost, Settlement, settle }

const fleet: [u8] = embed "../examples/fleet.json"

fn fleet_with(rule: PoolRule) -> Estate { Estate { ..estate.read_estate(fleet), pool: rule } }

fn Settlement.the_pool(self) -> Pool { @pool else panic("the estate has a pool") }

// Lists the dividends, each with its rank, shortfall, ordinary dividend and payment.
fn Settlement.dividends(self) -> List<Text> {
  @the_pool().dividends
    .map(each => "{each.claim_id} {each.rank} {each.short} {each.ordinary} {each.paid}")
}

fn Settlement.paid(self) -> List<Amount> { @claims.map(account => account.paid) }

test "the example fleet's surplus is paid by rank, and the bank hands over only the rest" {
  result = settle(fleet_with(:by_rank))
  expect result.the_pool().total == 20_000 and result.the_pool().returned == 0
  expect result.the_pool().costs == []
  expect result.dividends()
    == ["refit 5 15000.00 15000.00 15000.00", "bridge-loan 6 70000.00 5000.00 5000.00"]
  expect result.transfers.map(moved => "{moved.boat} {moved.amount}") == ["Aurora 65000.00"]
  expect result.paid() == [15_000, 10_000, 30_000, 115_000, 55_000, 70_000]
  expect result.boats.map(account => account.surplus) == [0, 20_000]
}

test "pro rata, the yard gets the same with or without the bank's agreement" {
  result = settle(fleet_with(:pro_rata))
  expect result.dividends()
    == ["refit 1 15000.00 3529.41 3529.41", "bridge-loan 1 70000.00 16470.59 16470.59"]
  expect result.transfers.map(moved => moved.amount) == [53_529.41]
  expect result.claims[4].paid == 43_529.41
  expect settle(Estate { ..fleet_with(:pro_rata), agreements: [] }).claims[4].paid == 43_529.41
}

test "a pool that pays every claim in full leaves the agreement idle, and returns the rest" {
  var given = fleet_with(:by_rank)
  given.boats[1].price = 200_000
  result = settle(given)
  expect result.the_pool().total == 77_272.73 and result.the_pool().returned == 25_000
  expect result.dividends() == ["bridge-loan 6 52272.73 52272.73 52272.73"]
  expect result.claims.all(account => account.unpaid == 0)
  expect result.idle_agreements == ["deed-1"]

  without = settle(Estate { ..given, pool: none })
  expect without.pool is none and without.claims[3].unpaid == 52_272.73
}

test "unpaid costs come before any dividend, and share in proportion" {
  (price, to_a, to_b, to_crew) =
    each<(Money, Money, Money, Money)>((10_000, 1_500, 500, 0), (13_000, 3_000, 1_000, 1_000))
  result = settle(
    pooled_in_order(
      :by_rank,
      [boat("A", 1_000, costs: 4_000), boat("B", 0, costs: 1_000), boat("C", price)],
      [debt("Crew", "1", 5_000), debt("Bank", "2", 8_000, "C")],
    )
  )

  expect result.the_pool().costs == [
    PoolCost { boat: "A", unpaid: 3_000, paid: to_a },
    PoolCost { boat: "B", unpaid: 1_000, paid: to_b },
  ]

  expect result.paid() == [to_crew, 8_000] and result.the_pool().returned == 0
  expect result.boats.map(account => account.unpaid_costs) == [3_000, 1_000, 0]
}

test "costs too large to add up are shared exactly, and the first boat wins a tie" {
  most = Money.units(Int.max_value())
  boats = [boat("A", 0, costs: most), boat("B", 0, costs: most), boat("C", most)]
  expect settle(pooled_in_order(:by_rank, boats, [])).the_pool().costs.map(cost => "{cost.paid}")
    == ["46116860184273879.04", "46116860184273879.03"]
}

test "a claim on two boats counts once, the first listed wins a tie, and a boat may be named Pool" {
  name = each("Pool", "pool")
  result = settle(Estate {
    classes: usual_classes(),
    boats: [boat("A", 0), boat("B", 0), boat(name, 100)],
    claims: [
      debt("X", "loans", 100),
      debt("Y", "repairs", 100, "A B"),
      debt("Z", "wages", 100, "B"),
    ],
    pool: :pro_rata,
  })

  expect result.dividends()
    == ["X 1 100.00 33.34 33.34", "Y 1 100.00 33.33 33.33", "Z 1 100.00 33.33 33.33"]
  expect result.payouts.all(payout => payout.boat != name) and result.boats[2].surplus == 100
}

test "with nothing unpaid, the whole pool is returned" {
  pool = settle(pooled_in_order(:by_rank, [boat("A", 5)], [debt("nil", "1", 0)])).the_pool()
  expect pool.dividends == [] and pool.returned == 5
  expect settle(pooled_in_order(:pro_rata, [], [])).the_pool().total == 0
}
