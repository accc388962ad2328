// Carries what's proved of a boat over to the pool. None of this runs.
part of settlement

// Whether `short` is the estate's claim at this position, for what its ordinary shares left unpaid.
spec fn is_shortfall_of(claims: [Claim], ordinary: Ledger, at: Int, short: Claim) -> Bool {
  debt = claims.get(at) else return false
  room = ordinary.room.get(at) else return false
  short.id == debt.id
    and short.creditor == debt.creditor
    and short.amount == room
    and short.amount > 0
    and short.boats.size == 1
    and short.boats[0] == pool_name
}

spec fn is_rank_in_pool(rule: PoolRule, liens: [Lien], debt: Int, rank: Int) -> Bool {
  if rule == :pro_rata {
    rank == 1
  } else {
    any lien in liens { lien.debt == debt and lien.rank == rank }
  }
}

// Whether the pool's one boat has shared its money among its claims.
spec fn OrdinaryPool.is_one_boat(self) -> Bool {
  @boat.name == pool_name
    and @boat.costs.units == @costs.sum(cost => cost.paid.units)
    and @boat.costs <= @boat.price
    and ranking.are_distinct(@claims.map(debt => debt.id))
    and every debt in @claims { debt.boats.size == 1 and debt.boats[0] == pool_name }
    and @liens.size == @claims.size
    and every at, lien in @liens { lien.boat == 0 and lien.debt == at }
    and are_shares([@boat], @claims, @liens, @books)
}

// The ordinary dividend of the claim at this position.
spec fn OrdinaryPool.cents_for(self, at: Int) -> Int { @books.shares.get(at)?.held.units else 0 }

// This is `pays_dividends_by_rank`, in terms of the ledger.
spec fn OrdinaryPool.pays_by_rank(self) -> Bool {
  @liens.size == @claims.size and every at, short in @claims {
    @cents_for(at) == short.amount.units
      or (@books.cents_in(:proceeds(0)) == 0
        and (is_listed(@passed_over, short.id) or every other, lien in @liens {
          lien.rank <= @liens[at].rank or @cents_for(other) == 0
        }))
  }
}

// Whether the pool has the boats' surpluses, their unpaid costs and the claims that they left
// short.
spec fn OrdinaryPool.comes_from(self, estate: Estate, on_boats: Settlement) -> Bool {
  @boat.price.units == on_boats.boats.sum(boat => boat.surplus.units)
    and pays_costs_first(estate.boats, @boat.price, @costs)
    and @liens.size == @claims.size
    and every debt in estate.claims {
      ordinary_cents_of(on_boats.payouts, debt.id) == debt.amount.units
        or any short in @claims { short.id == debt.id }
    }
    and every short in @claims {
      short.amount > 0 and any debt in estate.claims {
        debt.id == short.id
          and debt.creditor == short.creditor
          and short.amount.units == debt.amount.units - ordinary_cents_of(on_boats.payouts, debt.id)
      }
    }
    and every at, short in @claims {
      has_rank(estate.pool, on_boats.payouts, short.id, @liens[at].rank)
    }
}

// The ordinary dividends.
spec fn OrdinaryPool.credits(self) -> [Credit] {
  @books.shares.map(share => Credit {
    claim_id: @claims.get(share.lien.debt)?.id else "",
    amount: share.held,
  })
}

proof fn only_credit(credits: [Credit], at: Int) {
  require 0 <= at < credits.size
  require ranking.are_distinct(credits.map(credit => credit.claim_id))
  claim cents_credited(credits, credits[at].claim_id) == credits[at].amount.units
}

proof fn credits_are_the_dividends(start: OrdinaryPool, credits: [Credit]) {
  require start.is_one_boat(), credits == start.credits()
  claim every at, short in start.claims {
    cents_credited(credits, short.id) == start.books.shares[at].held.units
  } by {
    only_credit(credits, at)
  }

  claim every at, short in start.claims {
    start.books.shares[at].held.units + start.books.room[at].units == short.amount.units
  }

  claim every id: Text {
    cents_credited(credits, id) == 0 or any short in start.claims { short.id == id }
  }
}

// Whether the pool shows the outcome in its own estate, which has one payout for each claim.
spec fn Pool.shows(self, pooled: Estate, in_pool: Outcome) -> Bool {
  ranking.are_distinct(@dividends.map(dividend => dividend.claim_id))
    and @dividends.size == pooled.claims.size
    and @dividends.size == in_pool.payouts.size
    and every at, dividend in @dividends { dividend.shows(pooled.claims[at], in_pool.payouts[at]) }
    and @transfers.size == in_pool.transfers.size
    and every at, moved in @transfers { moved.shows(in_pool.transfers[at]) }
}

spec fn Dividend.shows(self, debt: Claim, payout: Payout) -> Bool {
  @claim_id == debt.id
    and @creditor == debt.creditor
    and @short == debt.amount
    and debt.boats.size == 1
    and debt.boats[0] == pool_name
    and payout.boat == pool_name
    and payout.claim_id == @claim_id
    and payout.creditor == @creditor
    and payout.rank == @rank
    and payout.ordinary == @ordinary
    and payout.paid == @paid
}

spec fn PoolTransfer.shows(self, moved: Transfer) -> Bool {
  moved.boat == pool_name
    and moved.agreement == @agreement
    and moved.from_claim == @from_claim
    and moved.to_claim == @to_claim
    and moved.amount == @amount
}

// Whether the pool's estate has the same agreements, and only those with no list of boats cover it.
spec fn has_the_agreements(pooled: Estate, estate: Estate) -> Bool {
  pooled.agreements.size == estate.agreements.size and every at, deal in pooled.agreements {
    deal.id == estate.agreements[at].id
      and deal.creditor == estate.agreements[at].creditor
      and deal.behind == estate.agreements[at].behind
      and deal.covers(pool_name) == (estate.agreements[at].boats is none)
  }
}

proof fn pool_adds_up(pool: Pool, pooled: Estate, in_pool: Outcome) {
  require pool.shows(pooled, in_pool)
  claim pool.dividends.sum(dividend => dividend.paid.units)
    == cents_paid_from(in_pool.payouts, pool_name)
  claim every id: Text {
    cents_pooled_to(pool.dividends, id) == cents_paid_to(in_pool.payouts, id)
  }

  claim every id: Text {
    cents_got_in(pool, id) == cents_handed_to(in_pool.transfers, id)
  }

  claim every id: Text {
    cents_got_in(pool, id) == cents_got(in_pool.transfers, id, pool_name)
  }

  claim every id: Text {
    cents_given_in(pool, id) == cents_given(in_pool.transfers, id, pool_name)
  }

  claim every dividend in pool.dividends {
    ordinary_cents_of(in_pool.payouts, dividend.claim_id) == dividend.ordinary.units
  }

  claim every dividend in pool.dividends {
    cents_pooled_to(pool.dividends, dividend.claim_id) == dividend.paid.units
  }
}

proof fn pool_transfers_were_agreed(pool: Pool, estate: Estate, pooled: Estate, in_pool: Outcome) {
  require pool.shows(pooled, in_pool), has_the_agreements(pooled, estate)
  require every moved in in_pool.transfers { is_between_its_parties(pooled, moved) }
  require every payout in in_pool.payouts { differs_by_its_transfers(payout, in_pool.transfers) }
  claim every at, moved in pool.transfers { is_between_its_parties_in(pool, estate, moved) } by {
    prove is_between_its_parties(pooled, in_pool.transfers[at])
  }

  claim every at, dividend in pool.dividends { differs_by_its_transfers_in(pool, dividend) } by {
    prove differs_by_its_transfers(in_pool.payouts[at], in_pool.transfers)
  }
}

proof fn pool_circles_are_true(
  pool: Pool,
  estate: Estate,
  pooled: Estate,
  in_pool: Outcome,
  found: [Circle],
) {
  require pool.shows(pooled, in_pool), has_the_agreements(pooled, estate)
  require every circle in found { circle.is_true_to(pooled.agreements, in_pool.payouts) }
  require pool.circles.size == found.size
    and every at, circle in pool.circles { circle.members == found[at].members }
  claim every circle in pool.circles { is_true_to_the_dividends(circle, estate, pool) }
}

proof fn pool_agreements_were_carried_out(
  pool: Pool,
  estate: Estate,
  on_boats: Settlement,
  pooled: Estate,
  in_pool: Outcome,
  handed: [Credit],
) {
  require pool.shows(pooled, in_pool), has_the_agreements(pooled, estate)
  require every id: Text {
    cents_credited(handed, id) == cents_handed_to(on_boats.transfers, id)
  }

  require makes_good_only_shortfalls(pooled, in_pool.payouts, in_pool.transfers, handed)
  require every deal in pooled.agreements {
    is_carried_out(pooled, in_pool.payouts, in_pool.transfers, handed, deal)
  }

  claim every dividend in pool.dividends { cents_short_at_last(on_boats, pool, dividend) >= 0 }
  claim every deal in estate.agreements { is_carried_out_in(pool, estate, on_boats, deal) }

  pool_adds_up(pool, pooled, in_pool)
  prove every at, dividend in pool.dividends {
    cents_short_at_last(on_boats, pool, dividend)
      == cents_still_short(in_pool.payouts, in_pool.transfers, handed, pooled.claims[at])
  }

  prove every at, deal in pooled.agreements {
    if acts_on(pooled, deal, pool_name) { acts_in(pool, estate.agreements[at]) }
  }

  prove every arrow in arrows_on(pooled, pool_name) { arrows_in(pool, estate).has(arrow) }
  prove every deal in pooled.agreements {
    if is_in_ring(pooled, deal, pool_name) {
      rings.leads_to(arrows_in(pool, estate), deal.behind, deal.creditor)
    }
  } by {
    rings.more_arrows_lead_there_too(
      arrows_on(pooled, pool_name),
      arrows_in(pool, estate),
      deal.behind,
      deal.creditor,
    )
  }

  prove every at, deal in estate.agreements { is_carried_out_in(pool, estate, on_boats, deal) } by {
    prove is_carried_out(pooled, in_pool.payouts, in_pool.transfers, handed, pooled.agreements[at])
  }
}

// The boats pay a claim at most its ordinary shares and what it's handed, and the pool at most the
// rest.
proof fn dividends_fit(pool: Pool, estate: Estate, on_boats: Settlement) {
  require ranking.are_distinct(estate.claims.map(debt => debt.id))
  require lists_the_short_claims(estate, on_boats, pool)
  require gains_only_what_is_handed(estate, on_boats.payouts, on_boats.transfers)
  require every debt in estate.claims {
    cents_paid_to(on_boats.payouts, debt.id) <= debt.amount.units
  }

  require every dividend in pool.dividends {
    differs_by_its_transfers_in(pool, dividend)
      and cents_short_at_last(on_boats, pool, dividend) >= 0
      and cents_pooled_to(pool.dividends, dividend.claim_id) == dividend.paid.units
  }

  claim every debt in estate.claims {
    cents_paid_to(on_boats.payouts, debt.id) + cents_pooled_to(pool.dividends, debt.id)
      <= debt.amount.units
  }
}

// If the pool has money left, the ordinary dividends made every claim good, so nothing was handed
// over.
proof fn return_means_paid_in_full(
  pool: Pool,
  estate: Estate,
  on_boats: Settlement,
  credits: [Credit],
) {
  require ranking.are_distinct(estate.claims.map(debt => debt.id))
  require lists_the_short_claims(estate, on_boats, pool), pays_dividends_by_rank(pool)
  require makes_good_only_shortfalls(estate, on_boats.payouts, on_boats.transfers, credits)
  require every moved in on_boats.transfers { is_between_its_parties(estate, moved) }
  require every payout in on_boats.payouts { differs_by_its_transfers(payout, on_boats.transfers) }
  require every moved in pool.transfers { is_between_its_parties_in(pool, estate, moved) }
  require every dividend in pool.dividends {
    differs_by_its_transfers_in(pool, dividend)
      and cents_short_at_last(on_boats, pool, dividend) >= 0
      and cents_pooled_to(pool.dividends, dividend.claim_id) == dividend.paid.units
      and cents_credited(credits, dividend.claim_id) == dividend.ordinary.units
  }

  claim pool.returned == 0 or every debt in estate.claims {
    cents_paid_to(on_boats.payouts, debt.id) + cents_pooled_to(pool.dividends, debt.id)
      >= debt.amount.units
  }

  if pool.returned == 0 { return }
  prove on_boats.transfers.size == 0

  prove pool.transfers.size == 0
}

// Whether the pool is this ordinary one, but for what the agreements moved.
spec fn Pool.began_as(self, start: OrdinaryPool) -> Bool {
  @total == start.boat.price
    and @costs == start.costs
    and @passed_over == start.passed_over
    and start.books.proceeds.size == 1
    and @returned == start.books.proceeds[0]
    and @dividends.size == start.claims.size
    and @dividends.size == start.books.shares.size
    and every at, dividend in @dividends {
      dividend.claim_id == start.claims[at].id
        and dividend.creditor == start.claims[at].creditor
        and dividend.short == start.claims[at].amount
        and dividend.rank == start.books.shares[at].lien.rank
        and dividend.ordinary == start.books.shares[at].held
    }
}

// A creditor who signed nothing has no transfers, so it's paid its ordinary shares and dividends.
proof fn others_keep_what_is_ordinary(estate: Estate, settled: Settlement) {
  require ranking.are_distinct(estate.claims.map(debt => debt.id))
  require every payout in settled.payouts {
    is_on_a_claimed_boat(estate, payout) and differs_only_as_agreed(estate, payout)
  }

  require if settled.pool is some(pool) { keeps_the_pool_rules(estate, settled, pool) }
  claim every dividend in dividends_of(settled) {
    dividend.paid == dividend.ordinary or circles.is_party(dividend.creditor, estate.agreements)
  }

  claim every debt in estate.claims {
    circles.is_party(debt.creditor, estate.agreements)
      or cents_paid_in_all(settled, debt.id)
        == ordinary_cents_of(settled.payouts, debt.id)
          + cents_credited(credits_of(settled), debt.id)
  }

  prove every dividend in dividends_of(settled) {
    if not circles.is_party(dividend.creditor, estate.agreements) {
      dividend.paid == dividend.ordinary
    }
  } by {
    if settled.pool is some(pool) {
      prove every moved in pool.transfers {
        moved.from_claim != dividend.claim_id and moved.to_claim != dividend.claim_id
      }
    }
  }

  prove every debt in estate.claims {
    if not circles.is_party(debt.creditor, estate.agreements) {
      cents_paid_to(settled.payouts, debt.id) == ordinary_cents_of(settled.payouts, debt.id)
        and cents_pooled_to(dividends_of(settled), debt.id)
          == cents_credited(credits_of(settled), debt.id)
    }
  } by {
    prove every payout in settled.payouts {
      payout.claim_id != debt.id or payout.paid == payout.ordinary
    }

    prove every each in dividends_of(settled) {
      each.claim_id != debt.id or each.paid == each.ordinary
    }
  }
}
