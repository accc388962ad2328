// Carries out the agreements in the pool, as in an estate of its own, and draws up its account.
part of settlement

// Adds the pool to the settlement of the boats.
fn add_pool(estate: Estate, on_boats: Settlement, start: OrdinaryPool) -> Settlement {
  proved require start.is_one_boat(), start.comes_from(estate, on_boats), on_boats.pool is none
  proved require start.pays_by_rank(),
    (start.passed_over is none) == (estate.minimum_dividend is none)
  proved require ranking.are_distinct(estate.claims.map(debt => debt.id))
  proved require ranking.are_distinct(estate.agreements.map(deal => deal.id))
  proved require accounts_for_every_cent(estate, on_boats), pays_no_claim_twice(estate, on_boats)
  proved require keeps_to_the_agreements(
    estate,
    on_boats.payouts,
    on_boats.transfers,
    start.credits(),
  )

  claim result.boats == on_boats.boats
    and result.payouts == on_boats.payouts
    and result.transfers == on_boats.transfers
    and result.circles == on_boats.circles
  claim credits_of(result) == start.credits()
  claim pays_no_claim_twice(estate, result)
  claim lists_the_idle(estate.agreements, result)
  claim result.pool is some(pool) and keeps_the_pool_rules(estate, result, pool)
  claim result.pool is some(pool) and pool.began_as(start)

  proof credits_are_the_dividends(start, start.credits())
  pooled = Estate {
    classes: [],
    boats: [start.boat],
    claims: start.claims,
    agreements: estate.agreements.map(as_in_the_pool),
  }

  handed =
    on_boats.transfers.map(moved => Credit { claim_id: moved.to_claim, amount: moved.amount })

  in_pool = carry_out_agreements(pooled, start.liens, start.books, handed)
  found = circles.explain(pooled, in_pool, paid_last(in_pool.payouts, start.passed_over else []))
  pool = pool_account(start, in_pool, found, estate.minimum_dividend)
  prove pool.shows(pooled, in_pool)
  prove lists_the_short_claims(estate, on_boats, pool)
  proof pool_adds_up(pool, pooled, in_pool)
  prove pays_out_the_surpluses(on_boats, pool)
  proof pool_transfers_were_agreed(pool, estate, pooled, in_pool)
  proof pool_circles_are_true(pool, estate, pooled, in_pool, found)
  proof pool_agreements_were_carried_out(pool, estate, on_boats, pooled, in_pool, handed)
  proof dividends_fit(pool, estate, on_boats)
  proof return_means_paid_in_full(pool, estate, on_boats, start.credits())

  Settlement {
    ..on_boats,
    claims: with_dividends(on_boats.claims, pool.dividends),
    idle_agreements: idle_agreements(estate.agreements, on_boats.transfers + in_pool.transfers),
    pool,
  }
}

// An agreement that lists boats never covers the pool. It's kept, since its parties have signed.
fn as_in_the_pool(deal: Agreement) -> Agreement {
  if deal.boats is none { deal } else { Agreement { ..deal, boats: [outside_the_pool] } }
}

fn pool_account(
  start: OrdinaryPool,
  in_pool: Outcome,
  found: [Circle],
  minimum_dividend: Money?,
) -> Pool {
  Pool {
    total: start.boat.price,
    costs: start.costs,
    dividends: List.filled_by(start.claims.size, at => {
      Payout { claim_id, creditor, rank, ordinary, paid, .. } = in_pool.payouts[at]
      Dividend { claim_id, creditor, rank, short: start.claims[at].amount, ordinary, paid }
    }),
    transfers: in_pool.transfers.map(PoolTransfer.of),
    circles: found.map(PoolCircle.of),
    returned: start.books.proceeds[0],
    minimum_dividend,
    passed_over: start.passed_over,
  }
}

fn with_dividends(accounts: [ClaimAccount], dividends: [Dividend]) -> List<ClaimAccount> {
  proved require every account in accounts {
    cents_pooled_to(dividends, account.id) <= account.unpaid.units
  }

  claim result.size == accounts.size and every at, account in result {
    account.id == accounts[at].id
      and account.creditor == accounts[at].creditor
      and account.amount == accounts[at].amount
      and account.paid.units == accounts[at].paid.units + cents_pooled_to(dividends, account.id)
      and account.unpaid.units == accounts[at].unpaid.units - cents_pooled_to(dividends, account.id)
  }

  totals =
    totals_by_claim(dividends.map(each => Credit { claim_id: each.claim_id, amount: each.paid }))
  accounts.map(account => {
    dividend = totals.get(account.id) else 0
    ClaimAccount { ..account, paid: account.paid + dividend, unpaid: account.unpaid - dividend }
  })
}
