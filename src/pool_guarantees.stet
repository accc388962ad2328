// What `settle` guarantees of a pool. None of this runs.
part of settlement

pub spec fn keeps_the_pool_rules(estate: Estate, settled: Settlement, pool: Pool) -> Bool {
  pays_out_the_surpluses(settled, pool)
    and returns_nothing_that_is_owed(settled, pool)
    and pays_costs_first(estate.boats, pool.total, pool.costs)
    and lists_the_short_claims(estate, settled, pool)
    and every each in pool.dividends {
      has_rank(estate.pool, settled.payouts, each.claim_id, each.rank)
    }
    and pool.minimum_dividend == estate.minimum_dividend
    and (pool.passed_over is none) == (estate.minimum_dividend is none)
    and pays_dividends_by_rank(pool)
    and every moved in pool.transfers { is_between_its_parties_in(pool, estate, moved) }
    and every dividend in pool.dividends {
      differs_by_its_transfers_in(pool, dividend)
        and cents_short_at_last(settled, pool, dividend) >= 0
    }
    and every deal in estate.agreements { is_carried_out_in(pool, estate, settled, deal) }
    and every circle in pool.circles { is_true_to_the_dividends(circle, estate, pool) }
}

// The pool's costs, dividends and return equal the boats' surpluses.
pub spec fn pays_out_the_surpluses(settled: Settlement, pool: Pool) -> Bool {
  pool.total.units == settled.boats.sum(boat => boat.surplus.units)
    and pool.costs.sum(cost => cost.paid.units)
        + pool.dividends.sum(dividend => dividend.paid.units)
        + pool.returned.units
      == pool.total.units
}

// Nothing is returned to the owner while any claim or cost is unpaid.
pub spec fn returns_nothing_that_is_owed(settled: Settlement, pool: Pool) -> Bool {
  pool.returned == 0
    or (every account in settled.claims { account.unpaid == 0 } and every boat in settled.boats {
      boat.unpaid_costs == 0
        or any cost in pool.costs { cost.boat == boat.name and cost.paid == boat.unpaid_costs }
    })
}

// The costs are those that the prices left unpaid. They're paid in full, or else take the whole
// pool.
pub spec fn pays_costs_first(boats: [Boat], total: Money, costs: [PoolCost]) -> Bool {
  every boat in boats {
    boat.costs <= boat.price or any cost in costs { is_cost_of(boat, cost) }
  }
    and every cost in costs {
      cost.paid <= cost.unpaid and any boat in boats { is_cost_of(boat, cost) }
    }
    and costs.sum(cost => cost.paid.units)
      == min(total.units, boats.sum(boat => max(boat.costs.units - boat.price.units, 0)))
    and (costs.sum(cost => cost.paid.units) == total.units
      or every cost in costs { cost.paid == cost.unpaid })
}

pub spec fn is_cost_of(boat: Boat, cost: PoolCost) -> Bool {
  cost.boat == boat.name
    and cost.unpaid > 0
    and cost.unpaid.units == boat.costs.units - boat.price.units
}

// Each claim that its ordinary shares left short has one dividend, and no other claim has any.
pub spec fn lists_the_short_claims(estate: Estate, settled: Settlement, pool: Pool) -> Bool {
  ranking.are_distinct(pool.dividends.map(dividend => dividend.claim_id))
    and every debt in estate.claims {
      ordinary_cents_of(settled.payouts, debt.id) == debt.amount.units
        or any dividend in pool.dividends { dividend.claim_id == debt.id }
    }
    and every dividend in pool.dividends {
      dividend.short > 0 and any debt in estate.claims {
        debt.id == dividend.claim_id
          and debt.creditor == dividend.creditor
          and dividend.short.units
            == debt.amount.units - ordinary_cents_of(settled.payouts, debt.id)
      }
    }
}

// A claim has the rank that it has on the boats, or pro rata, rank 1.
pub spec fn has_rank(rule: PoolRule?, payouts: [Payout], claim_id: Str, rank: Int) -> Bool {
  if rule == :pro_rata {
    rank == 1
  } else {
    any payout in payouts { payout.claim_id == claim_id and payout.rank == rank }
  }
}

// If its ordinary dividend leaves a claim short, there's no return. Nor is there a dividend for a
// lower rank, unless the claim is listed as passed over.
pub spec fn pays_dividends_by_rank(pool: Pool) -> Bool {
  every dividend in pool.dividends {
    dividend.ordinary == dividend.short
      or (pool.returned == 0
        and (is_listed(pool.passed_over, dividend.claim_id)
          or every other in pool.dividends { other.rank <= dividend.rank or other.ordinary == 0 }))
  }
}

pub spec fn is_listed(passed_over: List<Text>?, claim_id: Text) -> Bool {
  passed_over is some(ids) and ids.has(claim_id)
}

// A transfer is made under an agreement that lists no boats. It goes from a short claim of the
// creditor who stepped behind in that agreement, to a short claim of the one it let ahead.
pub spec fn is_between_its_parties_in(pool: Pool, estate: Estate, moved: PoolTransfer) -> Bool {
  moved.amount > 0 and any deal in estate.agreements {
    deal.id == moved.agreement
      and deal.boats is none
      and any each in pool.dividends {
        each.claim_id == moved.from_claim and each.creditor == deal.creditor
      }
      and any each in pool.dividends {
        each.claim_id == moved.to_claim and each.creditor == deal.behind
      }
  }
}

// The transfers account for the whole difference between a payment and the ordinary dividend.
pub spec fn differs_by_its_transfers_in(pool: Pool, dividend: Dividend) -> Bool {
  dividend.paid.units
    == dividend.ordinary.units
      + cents_got_in(pool, dividend.claim_id)
      - cents_given_in(pool, dividend.claim_id)
}

// If an agreement lists no boats, each short claim of the creditor who stepped behind hands over
// its whole ordinary dividend, unless the other creditor's claims are made good first. The only
// exception is a ring of such agreements among the creditors who have short claims.
pub spec fn is_carried_out_in(
  pool: Pool,
  estate: Estate,
  settled: Settlement,
  deal: Agreement,
) -> Bool {
  deal.boats is not none
    or rings.leads_to(arrows_in(pool, estate), deal.behind, deal.creditor)
    or every junior in pool.dividends {
      junior.creditor != deal.creditor
        or cents_given_in(pool, junior.claim_id) >= junior.ordinary.units
        or every senior in pool.dividends {
          senior.creditor != deal.behind or cents_short_at_last(settled, pool, senior) == 0
        }
    }
}

pub spec fn arrows_in(pool: Pool, estate: Estate) -> [Arrow] {
  claim every deal in estate.agreements {
    not acts_in(pool, deal) or result.has((deal.creditor, deal.behind))
  }

  estate.agreements.filter(deal => acts_in(pool, deal)).map(deal => (deal.creditor, deal.behind))
}

pub spec fn acts_in(pool: Pool, deal: Agreement) -> Bool {
  deal.boats is none
    and any dividend in pool.dividends { dividend.creditor == deal.creditor }
    and any dividend in pool.dividends { dividend.creditor == deal.behind }
}

// Each member has the figures of its dividend, and is said to have signed just if its creditor is a
// party to any agreement, even one that lists boats.
pub spec fn is_true_to_the_dividends(circle: PoolCircle, estate: Estate, pool: Pool) -> Bool {
  every member in circle.members {
    any dividend in pool.dividends {
      member.claim_id == dividend.claim_id
        and member.ordinary == dividend.ordinary
        and member.paid == dividend.paid
        and member.has_signed == circles.is_party(dividend.creditor, estate.agreements)
    }
  }
}

// What's left of a shortfall after the ordinary dividend, and all that was handed to the claim on
// the boats and in the pool.
pub spec fn cents_short_at_last(settled: Settlement, pool: Pool, dividend: Dividend) -> Int {
  dividend.short.units
    - dividend.ordinary.units
    - cents_handed_to(settled.transfers, dividend.claim_id)
    - cents_got_in(pool, dividend.claim_id)
}

pub spec fn cents_got_in(pool: Pool, claim_id: Str) -> Int {
  pool.transfers.sum(moved => if moved.to_claim == claim_id { moved.amount.units } else { 0 })
}

pub spec fn cents_given_in(pool: Pool, claim_id: Str) -> Int {
  pool.transfers.sum(moved => if moved.from_claim == claim_id { moved.amount.units } else { 0 })
}

pub spec fn dividends_of(settled: Settlement) -> [Dividend] {
  if settled.pool is some(pool) { pool.dividends } else { [] }
}

pub spec fn cents_pooled_to(dividends: [Dividend], claim_id: Str) -> Int {
  dividends.sum(dividend => if dividend.claim_id == claim_id { dividend.paid.units } else { 0 })
}

// The ordinary dividends, which count toward what a claim is short on the boats.
pub spec fn credits_of(settled: Settlement) -> [Credit] {
  dividends_of(settled)
    .map(dividend => Credit { claim_id: dividend.claim_id, amount: dividend.ordinary })
}
