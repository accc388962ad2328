// Tries the rules that must hold with a pool, on random estates. The checks read only the estate
// and the settlement. The rules that the pool shares with the boats are tried in rules.tests and
// circle_rules.tests.
import random
import ./estate { Claim, Estate }
import ./random_estates {
  for_pooled_estates, random_estate_with_small_claims, random_pooled_estate, with_random_minimum,
}
import ./samples { pool_of }
import ./settlement { settle }

test "nothing is returned to the owner while any claim or cost is unpaid" (seed: u64) {
  for_pooled_estates(seed, (given, result) => {
    pool = pool_of(result)
    if pool.returned == 0 { return }
    expect result.claims.all(account => account.unpaid == 0)
    expect result.boats.sum(each => each.costs) + pool.costs.sum(each => each.paid)
      == given.boats.sum(each => each.costs)
  })
}

test "the pool pays out just the surpluses, and no claim gets more than it's owed" (seed: u64) {
  for_pooled_estates(seed, (given, result) => {
    pool = pool_of(result)
    expect pool.costs.sum(each => each.paid) + pool.dividends.sum(each => each.paid) + pool.returned
      == result.boats.sum(each => each.surplus)

    for at, owed in given.claims {
      paid = result.payouts.filter(each => each.claim_id == owed.id).sum(each => each.paid)
        + pool.dividends.filter(each => each.claim_id == owed.id).sum(each => each.paid)
      expect paid <= owed.amount
      expect result.claims[at].paid == paid and result.claims[at].unpaid == owed.amount - paid
    }
  })
}

test "a creditor who signed nothing gets what it would with no agreements" (seed: u64) {
  for_pooled_estates(seed, (given, result) => {
    without = settle(Estate { ..given, agreements: [] })
    expect pool_of(result).costs == pool_of(without).costs
    expect pool_of(result).returned == pool_of(without).returned
    for at, owed in given.claims {
      if given.agreements.any(
        deal => deal.creditor == owed.creditor or deal.behind == owed.creditor
      ) {
        continue
      }

      expect result.claims[at] == without.claims[at]
    }
  })
}

test "a pool changes no boat's account, ordinary shares or circles' links" (seed: u64) {
  for_pooled_estates(seed, (given, result) => {
    without = settle(Estate { ..given, pool: none, minimum_dividend: none })
    expect result.boats == without.boats
    expect result.payouts.map(each => each.ordinary) == without.payouts.map(each => each.ordinary)
    expect result.circles.map(each => (each.boat, each.links, each.canceled))
      == without.circles.map(each => (each.boat, each.links, each.canceled))
  })
}

test "a minimum changes no boat's ordinary shares or surplus, no costs and no return" (seed: u64) {
  for_pooled_estates(seed, (given, result) => {
    without = settle(Estate { ..given, minimum_dividend: none })
    expect result.boats == without.boats
    expect result.payouts.map(each => each.ordinary) == without.payouts.map(each => each.ordinary)
    expect pool_of(result).costs == pool_of(without).costs
    expect pool_of(result).returned == pool_of(without).returned
  })
}

test "a minimum loses no circle, and adds none unless a passed-over claim is let ahead" (
  seed: u64,
) {
  for_pooled_estates(seed, (given, result) => {
    listed = pool_of(result).passed_over else return
    (pool, without) = (pool_of(result), pool_of(settle(Estate { ..given, minimum_dividend: none })))
    for before in without.circles {
      expect pool.circles.any(circle => {
        before.canceled.all(id => circle.canceled.has(id))
          and before.members.all(a => circle.members.any(b => a.claim_id == b.claim_id))
      })
    }

    passed = pool.dividends.filter(each => listed.has(each.claim_id)).map(each => each.creditor)
    if given.agreements.any(deal => deal.boats is none and passed.has(deal.behind)) { return }
    expect pool.circles.map(each => (each.links, each.members.size))
      == without.circles.map(each => (each.links, each.members.size))
  })
}

test "claims of the same rank and shortfall get the same ordinary dividend, but for a cent" (
  seed: u64,
) {
  var rng = random.new(seed)
  for _ in 0..20 {
    var given = random_pooled_estate(edit rng)
    given.claims.append(given.claims.map(owed => Claim { ..owed, id: "{owed.id}/twin" }))
    dividends = pool_of(settle(with_random_minimum(edit rng, given))).dividends
    for _, same in dividends.group_by(each => (each.rank, each.short)) {
      expect same.all(each => 0 <= same[0].ordinary - each.ordinary <= 0.01)
    }
  }
}

test "an agreement is idle just if it moved no money on a boat or in the pool" (seed: u64) {
  for_pooled_estates(seed, (given, result) => {
    used = result.transfers.map(each => each.agreement)
      + pool_of(result).transfers.map(each => each.agreement)
    expect result.idle_agreements
      == given.agreements.map(deal => Text(deal.id)).filter(id => not used.has(id))
  })
}

test "the random pools often pay costs, dividends and the owner, and have transfers and rings" {
  var rng = random.new(1)
  results = List.filled_by(500, _ => settle(random_pooled_estate(edit rng)))
  pools = results.map(pool_of)
  expect pools.count(pool => pool.costs.any(each => each.paid > 0)) > 50
  expect pools.count(pool => pool.costs.any(each => 0 < each.paid < each.unpaid)) > 5
  expect pools.count(pool => pool.dividends.any(each => 0 < each.ordinary < each.short)) > 100
  expect pools.count(pool => pool.returned > 0 and pool.dividends != []) > 50
  expect pools.count(pool => pool.circles.any(circle => circle.canceled != [])) > 10
  expect results.count(result => result.transfers != [] and pool_of(result).transfers != []) > 10
}

test "the random minimums often pass over claims, which may get the rest or be handed money" {
  var rng = random.new(1)
  pools = List.filled_by(500, _ => {
    given = random_pooled_estate(edit rng)
    pool_of(settle(with_random_minimum(edit rng, given)))
  })

  passed = pools.flat_map(
    pool => pool.dividends.filter(each => (pool.passed_over else []).has(each.claim_id))
  )
  expect passed.count(each => each.ordinary == 0) > 50
  expect passed.count(each => each.ordinary > 0) > 10
  expect passed.count(each => each.paid > each.ordinary) > 5
}

test "the pools with small claims often have a circle through one that was passed over" {
  var rng = random.new(1)
  found = List
    .filled_by(500, _ => pool_of(settle(random_estate_with_small_claims(edit rng))))
    .flat_map(pool => pool.circles)
  expect found.count(circle => circle.links.any(link => link.reason == :passed_over)) > 10
}
