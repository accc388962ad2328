// What `settle` guarantees of every settlement that it returns. None of this runs.
part of settlement

// Whether an estate has none of the mistakes that NOTES.md lists. Its types rule out the rest.
pub spec fn is_valid(estate: Estate) -> Bool {
  estate.boats.sum(boat => boat.price.units) <= Int.max_value()
    and ranking.can_be_ranked(estate.classes, estate.boats, estate.claims)
    and promises.has_valid_agreements(estate)
    and (estate.minimum_dividend is none or estate.pool is not none)
    and spellings.has_no_clash(estate.claims)
}

// Costs, payouts and surplus equal each boat's price.
pub spec fn accounts_for_every_cent(estate: Estate, settled: Settlement) -> Bool {
  settled.boats.size == estate.boats.size and every at, boat in estate.boats {
    settled.boats[at].name == boat.name
      and settled.boats[at].price == boat.price
      and settled.boats[at].costs == min(boat.costs, boat.price)
      and settled.boats[at].costs.units + settled.boats[at].unpaid_costs.units == boat.costs.units
      and settled.boats[at].costs.units
          + cents_paid_from(settled.payouts, boat.name)
          + settled.boats[at].surplus.units
        == boat.price.units
  }
}

// A claim's payouts and dividend add up to what its account says, which is no more than it's owed.
pub spec fn pays_no_claim_twice(estate: Estate, settled: Settlement) -> Bool {
  settled.claims.size == estate.claims.size and every at, debt in estate.claims {
    cents_paid_in_all(settled, debt.id) <= debt.amount.units
      and is_account_of(debt, settled.claims[at])
      and settled.claims[at].paid.units == cents_paid_in_all(settled, debt.id)
  }
}

pub spec fn is_account_of(debt: Claim, account: ClaimAccount) -> Bool {
  account.id == debt.id
    and account.creditor == debt.creditor
    and account.amount == debt.amount
    and account.paid.units + account.unpaid.units == debt.amount.units
}

// A payout is for one of the estate's claims, to its creditor, from a boat that it's against.
pub spec fn is_on_a_claimed_boat(estate: Estate, payout: Payout) -> Bool {
  has_claim(estate, payout.creditor, payout.claim_id, payout.boat)
}

pub spec fn has_claim(estate: Estate, creditor: Str, claim_id: Str, boat: Str) -> Bool {
  any debt in estate.claims { debt.id == claim_id and is_against(debt, creditor, boat) }
}

// Whether this is a claim of that creditor against that boat.
pub spec fn is_against(debt: Claim, creditor: Str, boat: Str) -> Bool {
  debt.creditor == creditor and any name in debt.boats { name == boat }
}

// No claim is left out of the payouts of a boat that it's against.
pub spec fn lists_every_lien(estate: Estate, settled: Settlement) -> Bool {
  every debt in estate.claims {
    every name in debt.boats {
      any payout in settled.payouts { payout.claim_id == debt.id and payout.boat == name }
    }
  }
}

// No claim has two payouts from one boat.
pub spec fn lists_no_lien_twice(settled: Settlement) -> Bool {
  every a, first in settled.payouts {
    every b, second in settled.payouts {
      a == b or first.boat != second.boat or first.claim_id != second.claim_id
    }
  }
}

// One payout has a lower number for its rank than another just if the classes and dates put its
// claim first. So two claims have the same rank just if neither comes first.
pub spec fn ranks_by_the_rules(estate: Estate, settled: Settlement) -> Bool {
  every a in settled.payouts {
    every b in settled.payouts {
      every first in estate.claims {
        every second in estate.claims {
          first.id != a.claim_id
            or second.id != b.claim_id
            or (a.rank < b.rank) == ranking.outranks(estate.classes, first, second)
        }
      }
    }
  }
}

// If the ordinary shares leave a claim short, its boats have no surplus, and no ordinary share for
// a lower rank.
pub spec fn follows_the_ranks(estate: Estate, settled: Settlement) -> Bool {
  every debt in estate.claims {
    ordinary_cents_of(settled.payouts, debt.id) == debt.amount.units
      or every short in settled.payouts {
        short.claim_id != debt.id
          or (every boat in settled.boats { boat.name != short.boat or boat.surplus == 0 }
            and every other in settled.payouts {
              other.boat != short.boat or other.rank <= short.rank or other.ordinary == 0
            })
      }
  }
}

// A payout is below its ordinary share only if its creditor stepped behind on that boat, and above
// it only if its creditor was let ahead there.
pub spec fn differs_only_as_agreed(estate: Estate, payout: Payout) -> Bool {
  (payout.paid >= payout.ordinary or any deal in estate.agreements {
    deal.creditor == payout.creditor and deal.covers(payout.boat)
  })
    and (payout.paid <= payout.ordinary or any deal in estate.agreements {
      deal.behind == payout.creditor and deal.covers(payout.boat)
    })
}

// A transfer is made under one of the estate's agreements, on a boat that it covers. It goes from a
// claim of the creditor who stepped behind in that agreement, to a claim of the one it let ahead.
pub spec fn is_between_its_parties(estate: Estate, moved: Transfer) -> Bool {
  moved.amount > 0
    and any deal in estate.agreements { deal.id == moved.agreement }
    and every deal in estate.agreements {
      deal.id != moved.agreement
        or (deal.covers(moved.boat)
          and has_claim(estate, deal.creditor, moved.from_claim, moved.boat)
          and has_claim(estate, deal.behind, moved.to_claim, moved.boat))
    }
}

// The transfers account for the whole difference between a payout and its ordinary share.
pub spec fn differs_by_its_transfers(payout: Payout, transfers: [Transfer]) -> Bool {
  payout.paid.units
    == payout.ordinary.units
      + cents_got(transfers, payout.claim_id, payout.boat)
      - cents_given(transfers, payout.claim_id, payout.boat)
}

// No claim is handed more than the ordinary shares and its credits left it short, even if it gave
// some away.
pub spec fn makes_good_only_shortfalls(
  estate: Estate,
  payouts: [Payout],
  transfers: [Transfer],
  credits: [Credit],
) -> Bool {
  every debt in estate.claims { cents_still_short(payouts, transfers, credits, debt) >= 0 }
}

// On each boat that an agreement covers, each claim of the creditor who stepped behind hands over
// its whole ordinary share, unless the other creditor's claims on that boat are made good first.
// The only exception is a ring of agreements.
pub spec fn is_carried_out(
  estate: Estate,
  payouts: [Payout],
  transfers: [Transfer],
  credits: [Credit],
  deal: Agreement,
) -> Bool {
  every junior in payouts {
    junior.creditor != deal.creditor
      or not deal.covers(junior.boat)
      or is_in_ring(estate, deal, junior.boat)
      or cents_given(transfers, junior.claim_id, junior.boat) >= junior.ordinary.units
      or every debt in estate.claims {
        not is_against(debt, deal.behind, junior.boat)
          or cents_still_short(payouts, transfers, credits, debt) == 0
      }
  }
}

// Whether the agreements that act on a boat lead from the creditor that this one lets ahead back to
// the one who stepped behind.
pub spec fn is_in_ring(estate: Estate, deal: Agreement, boat: Str) -> Bool {
  rings.leads_to(arrows_on(estate, boat), deal.behind, deal.creditor)
}

pub spec fn arrows_on(estate: Estate, boat: Str) -> [Arrow] {
  claim every deal in estate.agreements {
    not acts_on(estate, deal, boat) or result.has((deal.creditor, deal.behind))
  }

  estate.agreements
    .filter(deal => acts_on(estate, deal, boat))
    .map(deal => (deal.creditor, deal.behind))
}

// An agreement acts on a boat that it covers, if each of its parties is owed something there.
pub spec fn acts_on(estate: Estate, deal: Agreement, boat: Str) -> Bool {
  deal.covers(boat)
    and any debt in estate.claims { debt.amount > 0 and is_against(debt, deal.creditor, boat) }
    and any debt in estate.claims { debt.amount > 0 and is_against(debt, deal.behind, boat) }
}

// The idle agreements are exactly those under which there's no transfer, on a boat or in the pool.
pub spec fn lists_the_idle(agreements: [Agreement], settled: Settlement) -> Bool {
  every deal in agreements {
    settled.idle_agreements.has(deal.id) == not moved_money(settled, deal.id)
  }
    and every id in settled.idle_agreements {
      any deal in agreements { deal.id == id }
    }
}

pub spec fn moved_money(settled: Settlement, agreement: Str) -> Bool {
  any moved in settled.transfers { moved.agreement == agreement }
    or (settled.pool is some(pool) and any moved in pool.transfers { moved.agreement == agreement })
}

// Whatever the agreements are, a creditor who signed none is paid what it would be with none at
// all, and so are the costs and the surplus.
pub proof fn agreements_leave_others_alone(estate: Estate, plain: Estate) {
  require plain == Estate { ..estate, agreements: [] }

  claim if settle(estate) returns settled and settle(plain) returns without {
    settled.boats == without.boats
      and settled.payouts.size == without.payouts.size
      and every at, payout in settled.payouts {
        payout.ordinary == without.payouts[at].paid
          and (payout == without.payouts[at] or any deal in estate.agreements {
            deal.creditor == payout.creditor or deal.behind == payout.creditor
          })
      }
  }
}

// The same goes for its dividends and its accounts, and for the pool's costs and its return.
pub proof fn agreements_leave_others_alone_in_the_pool(estate: Estate, plain: Estate) {
  require plain == Estate { ..estate, agreements: [] }

  claim if settle(estate) returns settled and settle(plain) returns without {
    if settled.pool is some(pool) {
      without.pool is some(other)
        and pool.total == other.total
        and pool.costs == other.costs
        and pool.returned == other.returned
        and pool.dividends.size == other.dividends.size
        and every at, dividend in pool.dividends {
          dividend.ordinary == other.dividends[at].paid
            and (dividend == other.dividends[at]
              or circles.is_party(dividend.creditor, estate.agreements))
        }
    }
  }

  claim if settle(estate) returns settled and settle(plain) returns without {
    settled.claims.size == without.claims.size and every at, account in settled.claims {
      account == without.claims[at] or circles.is_party(account.creditor, estate.agreements)
    }
  }

  if settle(estate) returns settled and settle(plain) returns without {
    others_keep_what_is_ordinary(estate, settled)
    others_keep_what_is_ordinary(plain, without)
    prove credits_of(settled) == credits_of(without)
    prove settled.payouts.size == without.payouts.size and every at, payout in settled.payouts {
      payout.claim_id == without.payouts[at].claim_id
        and payout.ordinary == without.payouts[at].ordinary
    }

    prove every id: Text {
      ordinary_cents_of(settled.payouts, id) == ordinary_cents_of(without.payouts, id)
    }
  }
}

pub spec fn cents_paid_from(payouts: [Payout], boat: Str) -> Int {
  payouts.sum(payout => if payout.boat == boat { payout.paid.units } else { 0 })
}

pub spec fn cents_paid_to(payouts: [Payout], claim_id: Str) -> Int {
  payouts.sum(payout => if payout.claim_id == claim_id { payout.paid.units } else { 0 })
}

pub spec fn cents_paid_in_all(settled: Settlement, claim_id: Str) -> Int {
  cents_paid_to(settled.payouts, claim_id) + cents_pooled_to(dividends_of(settled), claim_id)
}

pub spec fn cents_credited(credits: [Credit], claim_id: Str) -> Int {
  credits.sum(credit => if credit.claim_id == claim_id { credit.amount.units } else { 0 })
}

pub spec fn ordinary_cents_of(payouts: [Payout], claim_id: Str) -> Int {
  payouts.sum(payout => if payout.claim_id == claim_id { payout.ordinary.units } else { 0 })
}

pub spec fn cents_got(transfers: [Transfer], claim_id: Str, boat: Str) -> Int {
  transfers.sum(moved => if moved.to_claim == claim_id and moved.boat == boat {
    moved.amount.units
  } else {
    0
  })
}

pub spec fn cents_given(transfers: [Transfer], claim_id: Str, boat: Str) -> Int {
  transfers.sum(moved => if moved.from_claim == claim_id and moved.boat == boat {
    moved.amount.units
  } else {
    0
  })
}

pub spec fn cents_handed_to(transfers: [Transfer], claim_id: Str) -> Int {
  transfers.sum(moved => if moved.to_claim == claim_id { moved.amount.units } else { 0 })
}

// What's left of a claim after its ordinary shares, its credits and all that it was handed, on all
// its boats.
pub spec fn cents_still_short(
  payouts: [Payout],
  transfers: [Transfer],
  credits: [Credit],
  debt: Claim,
) -> Int {
  debt.amount.units
    - ordinary_cents_of(payouts, debt.id)
    - cents_credited(credits, debt.id)
    - cents_handed_to(transfers, debt.id)
}
