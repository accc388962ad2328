// A slow, plain version of the pool, written from README.md and NOTES.md. It builds on model.tests,
// and calls none of the library's helpers.
import ./estate { Estate }
import ./model { Model, Pot, Site, Tap, fleet_of, pay_ordinary_shares, positions, pro_rata, ranks }
import ./random_estates { for_pooled_estates }
import ./samples { pool_of, transfers_in_pool }
import ./settlement { Pool }

// The claims that the boats left short. `needs` and `rank_of` have every claim, short or not.
data Claimants { short: List<Int>, needs: List<Int>, rank_of: List<Int> }

// The pool in cents, before any agreement is carried out.
data PlainPool {
  total: Int,
  unpaid: List<Int>,  // The costs that each boat's price left.
  costs: List<Int>,   // What the pool pays of those.
  claimants: Claimants,
  dividends: List<Int>,
  listed: List<Int>,  // The passed-over claims that get less than with no minimum.
  returned: Int,
}

// Pays each what it's owed, or its part of what's `left` if that's too little.
fn pay_from(edit left: Int, owed: [Int]) -> List<Int> {
  paid = if owed.sum(cents => i128(cents)) <= left { copy owed } else { pro_rata(left, owed) }
  left -= paid.sum()
  paid
}

fn Claimants.of(shares: Model) -> Claimants {
  given = shares.given
  Claimants {
    short: positions(given.claims.size).filter(debt => shares.needs[debt] > 0),
    needs: shares.needs,
    rank_of: if given.pool == :by_rank { ranks(given) } else { List.filled(given.claims.size, 1) },
  }
}

// Pays the shortfalls of these claims by rank, and returns what every claim gets.
fn Claimants.divide(self, edit left: Int, among: [Int]) -> List<Int> {
  var dividends = List.filled(@needs.size, 0)
  for rank in 1..=@needs.size {
    equals = among.filter(debt => @rank_of[debt] == rank)
    for at, cents in pay_from(edit left, equals.map(debt => @needs[debt])) {
      dividends[equals[at]] = cents
    }
  }

  dividends
}

// A claim's exact part of the money, rounded down.
fn Claimants.whole_cents_due(self, money: Int, debt: Int) -> i128 {
  rank = @rank_of[debt]
  owed_ahead = @short.filter(other => @rank_of[other] < rank).sum(other => i128(@needs[other]))
  owed_here = @short.filter(other => @rank_of[other] == rank).sum(other => i128(@needs[other]))
  min(max(money - owed_ahead, 0), owed_here) * @needs[debt] / owed_here
}

fn PlainPool.of(shares: Model) -> PlainPool {
  given = shares.given
  total = positions(given.boats.size).sum(boat => shares.cents_in(Pot { boat, holder: none }))
  unpaid = given.boats.map(sold => max(sold.costs.units - sold.price.units, 0))
  var left = total
  costs = pay_from(edit left, unpaid)

  claimants = Claimants.of(shares)
  var all_of_it = left
  with_no_minimum = claimants.divide(edit all_of_it, claimants.short)

  least = given.minimum_dividend?.units else 0
  passed = claimants.short.filter(debt => claimants.whole_cents_due(left, debt) < least)
  to_others = claimants.divide(edit left, claimants.short.filter(debt => not passed.has(debt)))
  rest = claimants.divide(edit left, passed)

  PlainPool {
    total,
    unpaid,
    costs,
    dividends: positions(given.claims.size).map(debt => to_others[debt] + rest[debt]),
    listed: passed
      .filter(debt => rest[debt] < with_no_minimum[debt])
      .sorted_by(debt => claimants.rank_of[debt]),
    claimants,
    returned: left,
  }
}

// Expects the same of everything in the pool that no agreement changes, apart from its dividends.
fn PlainPool.expect_account(self, given: Estate, pool: Pool) {
  expect pool.total.units == @total and pool.returned.units == @returned
  expect pool.costs.map(each => "{each.boat} {each.unpaid.units} {each.paid.units}")
    == positions(given.boats.size)
      .filter(at => @unpaid[at] > 0)
      .map(at => "{given.boats[at].name} {@unpaid[at]} {@costs[at]}")

  expect pool.minimum_dividend == given.minimum_dividend
  expect pool.passed_over
    == given.minimum_dividend.map(_ => @listed.map(debt => Text(given.claims[debt].id)))
}

// `agreed` has carried out the agreements.
fn PlainPool.expect_dividends(self, agreed: Model, pool: Pool) {
  Claimants { short, needs, rank_of } = @claimants
  expect pool.dividends.map(
    each => "{each.claim_id} {each.rank} {each.short.units} {each.ordinary.units} {each.paid.units}"
  )
    == short.sorted_by(debt => rank_of[debt]).map(debt => {
      paid = agreed.cents_in(Pot { boat: agreed.given.boats.size, holder: debt })
      "{agreed.given.claims[debt].id} {rank_of[debt]} {needs[debt]} {@dividends[debt]} {paid}"
    })
}

test "with a pool, every cost, dividend, payout and transfer is the plain version's" (seed: u64) {
  for_pooled_estates(seed, (given, result) => {
    var ordinary = pay_ordinary_shares(given)
    plain = PlainPool.of(ordinary)
    plain.expect_account(given, pool_of(result))

    site = Site {
      boat: given.boats.size,
      claims: plain.claimants.short,
      agreements: given.agreements.filter(each => each.boats is none),
    }

    for debt in site.claims {
      ordinary.pay(Tap { pot: Pot { boat: site.boat, holder: none }, debt }, plain.dividends[debt])
    }

    var agreed = copy ordinary
    agreed.expect_transfers(fleet_of(given), ranks(given), result.transfers)
    agreed.expect_transfers([site], plain.claimants.rank_of, transfers_in_pool(result))
    agreed.expect_payouts(ordinary, result)
    plain.expect_dividends(agreed, pool_of(result))
  })
}
