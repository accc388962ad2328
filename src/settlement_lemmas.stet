// Carries what's proved of liens and ledgers over to the names in a settlement. None of this runs.
part of settlement

// Whether the estate's claims have one lien on each of their boats, and there are no others.
spec fn are_liens_of(estate: Estate, liens: [Lien]) -> Bool {
  ranking.are_distinct(estate.boats.map(boat => boat.name))
    and ranking.are_distinct(estate.claims.map(debt => debt.id))
    and are_claimed(estate, liens)
    and ranking.has_no_repeats(liens)
    and every at, debt in estate.claims {
      every name in debt.boats { ranking.has_lien(liens, estate.boats, at, name) }
    }
}

// Whether the ledger has paid out what the costs left of each price, by rank.
spec fn are_ordinary_shares(boats: [Boat], claims: [Claim], liens: [Lien], books: Ledger) -> Bool {
  are_shares(boats, claims, liens, books) and every lien in liens { is_respected(lien, books) }
}

// The same, in any order.
spec fn are_shares(boats: [Boat], claims: [Claim], liens: [Lien], books: Ledger) -> Bool {
  books.shares.size == liens.size
    and books.proceeds.size == boats.size
    and books.room.size == claims.size
    and every at, share in books.shares { share.lien == liens[at] }
    and every at, boat in boats {
      costs_paid(boat).units + books.cents_on(at) == boat.price.units
    }
    and every at, debt in claims { books.ceiling(at) == debt.amount.units }
}

// Whether the ledger has the estate's ordinary shares, and they leave room for the credits.
spec fn can_carry_out(estate: Estate, liens: [Lien], ordinary: Ledger, credits: [Credit]) -> Bool {
  are_liens_of(estate, liens)
    and are_shares(estate.boats, estate.claims, liens, ordinary)
    and ranking.are_distinct(estate.agreements.map(deal => deal.id))
    and every at, debt in estate.claims {
      cents_credited(credits, debt.id) <= ordinary.room[at].units
    }
}

// Whether there's a payout for each lien, with the ordinary share that the ledger has.
spec fn shows_the_ordinary_shares(
  estate: Estate,
  liens: [Lien],
  ordinary: Ledger,
  payouts: [Payout],
) -> Bool {
  payouts.size == liens.size
    and payouts.size == ordinary.shares.size
    and every at, payout in payouts {
      is_payout_of(estate, liens[at], payout) and payout.ordinary == ordinary.shares[at].held
    }
    and ordinary.room.size == estate.claims.size
    and every at, debt in estate.claims {
      ordinary_cents_of(payouts, debt.id) + ordinary.room[at].units == debt.amount.units
    }
}

// The same, and the boats have its surpluses.
spec fn has_ordinary_shares(
  estate: Estate,
  liens: [Lien],
  ordinary: Ledger,
  settled: Settlement,
) -> Bool {
  shows_the_ordinary_shares(estate, liens, ordinary, settled.payouts)
    and settled.boats.size == ordinary.proceeds.size
    and every at, boat in settled.boats { boat.surplus == ordinary.proceeds[at] }
}

// All that's guaranteed of the money that agreements move.
spec fn keeps_to_the_agreements(
  estate: Estate,
  payouts: [Payout],
  transfers: [Transfer],
  credits: [Credit],
) -> Bool {
  every payout in payouts {
    differs_only_as_agreed(estate, payout) and differs_by_its_transfers(payout, transfers)
  }
    and every moved in transfers { is_between_its_parties(estate, moved) }
    and gains_only_what_is_handed(estate, payouts, transfers)
    and makes_good_only_shortfalls(estate, payouts, transfers, credits)
    and every deal in estate.agreements {
      is_carried_out(estate, payouts, transfers, credits, deal)
    }
}

spec fn gains_only_what_is_handed(
  estate: Estate,
  payouts: [Payout],
  transfers: [Transfer],
) -> Bool {
  every debt in estate.claims {
    cents_paid_to(payouts, debt.id)
      <= ordinary_cents_of(payouts, debt.id) + cents_handed_to(transfers, debt.id)
  }
}

spec fn is_payout_of(estate: Estate, lien: Lien, payout: Payout) -> Bool {
  boat = estate.boats.get(lien.boat) else return false
  debt = estate.claims.get(lien.debt) else return false
  payout.boat == boat.name
    and payout.claim_id == debt.id
    and payout.creditor == debt.creditor
    and payout.rank == lien.rank
}

// Whether a lien's claim is paid in full, or else its boat has nothing left and has paid nothing to
// a lower rank.
spec fn is_respected(lien: Lien, books: Ledger) -> Bool {
  lien.debt < books.room.size
    and lien.boat < books.proceeds.size
    and (books.room[lien.debt] == 0
      or (books.proceeds[lien.boat] == 0 and every share in books.shares {
        share.lien.boat != lien.boat or share.lien.rank <= lien.rank or share.held == 0
      }))
}

proof fn ranks_were_followed(estate: Estate, liens: [Lien], ordinary: Ledger, settled: Settlement) {
  require ranking.are_distinct(estate.boats.map(boat => boat.name))
  require ranking.are_distinct(estate.claims.map(debt => debt.id))
  require are_claimed(estate, liens)
  require every lien in liens { is_respected(lien, ordinary) }
  require ordinary.shares.size == liens.size
    and every at, share in ordinary.shares { share.lien == liens[at] }
  require settled.payouts.size == liens.size and every at, payout in settled.payouts {
    payout.boat == estate.boats[liens[at].boat].name
      and payout.claim_id == estate.claims[liens[at].debt].id
      and payout.rank == liens[at].rank
      and payout.ordinary == ordinary.shares[at].held
  }

  require settled.boats.size == estate.boats.size
    and ordinary.proceeds.size == estate.boats.size
    and every at, boat in settled.boats {
      boat.name == estate.boats[at].name and boat.surplus == ordinary.proceeds[at]
    }

  require ordinary.room.size == estate.claims.size and every at, debt in estate.claims {
    ordinary_cents_of(settled.payouts, debt.id) + ordinary.room[at].units == debt.amount.units
  }

  claim follows_the_ranks(estate, settled)
}

proof fn changes_were_agreed(
  estate: Estate,
  liens: [Lien],
  standing: [Promise],
  at: Int,
  payout: Payout,
) {
  require every promise in standing { promise.is_agreed(estate, liens) }
  require 0 <= at < liens.size,
    liens[at].boat < estate.boats.size,
    liens[at].debt < estate.claims.size
  require payout.boat == estate.boats[liens[at].boat].name
  require payout.creditor == estate.claims[liens[at].debt].creditor
  require payout.paid >= payout.ordinary or any promise in standing { promise.junior.liens.has(at) }
  require payout.paid <= payout.ordinary or any promise in standing { promise.senior.liens.has(at) }
  claim differs_only_as_agreed(estate, payout)
}

// Whether each lien is that of one of the estate's claims, on a boat that it's against.
spec fn are_claimed(estate: Estate, liens: [Lien]) -> Bool {
  every lien in liens {
    lien.boat < estate.boats.size
      and lien.debt < estate.claims.size
      and any name in estate.claims[lien.debt].boats { name == estate.boats[lien.boat].name }
  }
}

// Whether a transfer is a handover, with names in place of its positions.
spec fn is_named(estate: Estate, liens: [Lien], handover: Handover, moved: Transfer) -> Bool {
  deal = estate.agreements.get(handover.agreement) else return false
  from_lien = liens.get(handover.from_lien) else return false
  to_lien = liens.get(handover.to_lien) else return false
  from_lien.boat < estate.boats.size
    and to_lien.boat == from_lien.boat
    and from_lien.debt < estate.claims.size
    and to_lien.debt < estate.claims.size
    and moved.agreement == deal.id
    and moved.boat == estate.boats[from_lien.boat].name
    and moved.from_claim == estate.claims[from_lien.debt].id
    and moved.to_claim == estate.claims[to_lien.debt].id
    and moved.amount == handover.amount
}

proof fn transfer_was_agreed(
  estate: Estate,
  liens: [Lien],
  standing: [Promise],
  handover: Handover,
  moved: Transfer,
) {
  require every promise in standing { promise.is_agreed(estate, liens) }
  require are_claimed(estate, liens)
  require ranking.are_distinct(estate.agreements.map(each => each.id))
  require handover.was_promised(standing), is_named(estate, liens, handover, moved)
  claim is_between_its_parties(estate, moved)
}

// Names are distinct, so adding up transfers by name is the same as adding up flows by position.
proof fn transfers_add_up(
  estate: Estate,
  liens: [Lien],
  books: Ledger,
  handovers: [Handover],
  transfers: [Transfer],
) {
  require ranking.are_distinct(estate.boats.map(boat => boat.name))
  require ranking.are_distinct(estate.claims.map(debt => debt.id))
  require ranking.has_no_repeats(liens)
  require every lien in liens {
    lien.boat < estate.boats.size and lien.debt < estate.claims.size
  }

  require books.shares.size == liens.size
    and every at, share in books.shares { share.lien == liens[at] }
  require transfers.size == handovers.size
    and every at, moved in transfers { is_named(estate, liens, handovers[at], moved) }

  spec flows = redistribution.flows_of(handovers)
  claim every at, lien in liens {
    cents_got(transfers, estate.claims[lien.debt].id, estate.boats[lien.boat].name)
      == ledger.brought(flows, at)
  }

  claim every at, lien in liens {
    cents_given(transfers, estate.claims[lien.debt].id, estate.boats[lien.boat].name)
      == ledger.drawn(flows, :share(at))
  }

  claim every at, debt in estate.claims {
    cents_handed_to(transfers, debt.id) == books.credited(flows, at)
  }
}

// A ring of promises is a ring of the estate's agreements.
proof fn ring_was_agreed(estate: Estate, liens: [Lien], promised: [Promise], promise: Promise) {
  require are_claimed(estate, liens)
  require every each in promised { each.is_agreed(estate, liens) }
  require promise.is_agreed(estate, liens), rings.is_contradicted(promise, promised)

  spec boat = estate.boats[promise.boat].name
  claim is_in_ring(estate, estate.agreements[promise.agreement], boat)

  prove every each in promised {
    if each.boat == promise.boat { acts_on(estate, estate.agreements[each.agreement], boat) }
  } by {
    prove is_against(estate.claims[liens[each.junior.liens[0]].debt], each.junior.creditor, boat)
    prove is_against(estate.claims[liens[each.senior.liens[0]].debt], each.senior.creditor, boat)
  }

  rings.more_arrows_lead_there_too(
    rings.arrows_on(promised, promise.boat),
    arrows_on(estate, boat),
    promise.senior.creditor,
    promise.junior.creditor,
  )
}

// This is `is_carried_out`, in terms of the liens and the ledgers.
spec fn is_met_on_every_boat(
  estate: Estate,
  liens: [Lien],
  deal: Agreement,
  ordinary: Ledger,
  books: Ledger,
  flows: [Flow],
) -> Bool {
  every boat, sold in estate.boats {
    not deal.covers(sold.name)
      or is_in_ring(estate, deal, sold.name)
      or every from_lien in 0..liens.size {
        every to_lien in 0..liens.size {
          not promises.is_held(estate, liens, from_lien, boat, deal.creditor)
            or not promises.is_held(estate, liens, to_lien, boat, deal.behind)
            or redistribution.is_met(from_lien, to_lien, ordinary, books, flows)
        }
      }
  }
}

proof fn promises_were_met(
  estate: Estate,
  liens: [Lien],
  promised: [Promise],
  ordinary: Ledger,
  books: Ledger,
  flows: [Flow],
) {
  require are_claimed(estate, liens)
  require every promise in promised { promise.is_agreed(estate, liens) }
  require every at in 0..estate.agreements.size {
    every boat in 0..estate.boats.size { promises.binds_all(promised, estate, liens, at, boat) }
  }

  require every promise in promised {
    rings.is_contradicted(promise, promised)
      or redistribution.is_kept(promise, ordinary, books, flows)
  }

  claim every deal in estate.agreements {
    is_met_on_every_boat(estate, liens, deal, ordinary, books, flows)
  }

  prove every promise in promised {
    if rings.is_contradicted(promise, promised) {
      is_in_ring(estate, estate.agreements[promise.agreement], estate.boats[promise.boat].name)
    }
  } by {
    ring_was_agreed(estate, liens, promised, promise)
  }
}

proof fn agreement_was_carried_out(
  estate: Estate,
  liens: [Lien],
  deal: Agreement,
  ordinary: Ledger,
  books: Ledger,
  flows: [Flow],
  payouts: [Payout],
  transfers: [Transfer],
  credits: [Credit],
) {
  require are_claimed(estate, liens)
  require ranking.are_distinct(estate.boats.map(boat => boat.name))
  require every at, debt in estate.claims {
    every name in debt.boats { ranking.has_lien(liens, estate.boats, at, name) }
  }

  require ordinary.shares.size == liens.size
    and every at, share in ordinary.shares { share.lien == liens[at] }
  require payouts.size == liens.size and every at, payout in payouts {
    payout.boat == estate.boats[liens[at].boat].name
      and payout.creditor == estate.claims[liens[at].debt].creditor
      and payout.ordinary == ordinary.shares[at].held
      and cents_given(transfers, payout.claim_id, payout.boat) == ledger.drawn(flows, :share(at))
  }

  require books.room.size == estate.claims.size and every at, debt in estate.claims {
    cents_still_short(payouts, transfers, credits, debt) == books.room[at].units
  }

  // A claim for nothing is in no promise, but it has nothing to hand over, and needs nothing.
  require every at, lien in liens {
    estate.claims[lien.debt].amount > 0 or ordinary.shares[at].held == 0
  }

  require every at, debt in estate.claims { debt.amount > 0 or books.room[at] == 0 }

  require is_met_on_every_boat(estate, liens, deal, ordinary, books, flows)
  claim is_carried_out(estate, payouts, transfers, credits, deal)
}
