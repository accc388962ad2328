// Carries out the agreements on some boats, or in the pool, and puts names to what they moved.
part of settlement

// Money that a claim is paid in another part of the settlement: in the pool, or on the boats.
pub data Credit { claim_id: Text, amount: Money }

// What the agreements made of the ordinary shares.
pub data Outcome {
  taking_part: List<Size>,  // The positions of the liens that can be in a promise or a circle.
  promises: List<Promise>,
  canceled: List<Promise>,
  books: Ledger,
  payouts: List<Payout>,  // One for each lien.
  transfers: List<Transfer>,
}

// A claim is handed no more than its ordinary shares and its credits leave it short.
fn carry_out_agreements(
  estate: Estate,
  liens: [Lien],
  ordinary: Ledger,
  credits: [Credit],
) -> Outcome {
  proved require can_carry_out(estate, liens, ordinary, credits)
  claim shows_the_ordinary_shares(estate, liens, ordinary, result.payouts)
  claim keeps_to_the_agreements(estate, result.payouts, result.transfers, credits)
  claim every at, boat in estate.boats {
    cents_paid_from(result.payouts, boat.name) == ordinary.cents_paid_on(at)
  }

  claim every at, debt in estate.claims {
    cents_paid_to(result.payouts, debt.id) == result.books.cents_held_by(at)
      and result.books.cents_held_by(at) <= debt.amount.units
  }

  promised = promises.promises_in(estate, liens)
  Cancellation { standing, canceled } = rings.cancel_contradictions(promised)

  credited = totals_by_claim(credits)
  var books = copy ordinary
  books.allow_for(estate.claims.map(debt => credited.get(debt.id) else 0))
  spec before = books
  handovers = redistribution.redistribute(edit books, standing)

  payouts = list_payouts(estate, ordinary, books)

  // This links each payout to the agreements through the promises that list its lien.
  prove every at, payout in payouts { differs_only_as_agreed(estate, payout) } by {
    changes_were_agreed(estate, liens, standing, at, payout)
  }

  transfers = handovers.map(handover => transfer(estate, liens, handover))
  prove every at, moved in transfers { is_between_its_parties(estate, moved) } by {
    transfer_was_agreed(estate, liens, standing, handovers[at], moved)
  }

  proof transfers_add_up(estate, liens, ordinary, handovers, transfers)

  prove every share in ordinary.shares {
    share.held.units <= ordinary.cents_held_by(share.lien.debt)
  }

  prove every at, lien in liens {
    estate.claims[lien.debt].amount > 0 or before.shares[at].held == 0
  }

  prove every at, debt in estate.claims { debt.amount > 0 or books.room[at] == 0 }

  spec flows = redistribution.flows_of(handovers)
  proof promises_were_met(estate, liens, promised, before, books, flows)
  prove every deal in estate.agreements {
    is_carried_out(estate, payouts, transfers, credits, deal)
  } by {
    agreement_was_carried_out(
      estate, liens, deal, before, books, flows, payouts, transfers, credits,
    )
  }

  Outcome {
    taking_part: promises.taking_part(estate, liens),
    promises: promised,
    canceled,
    books,
    payouts,
    transfers,
  }
}

fn totals_by_claim(credits: [Credit]) -> Map<Text, Money> {
  claim every id: Text {
    (result.get(id)?.units else 0) == cents_credited(credits, id)
  }

  var totals = Map<Text, Money>()
  for credit in credits { totals.get_or_insert(credit.claim_id, 0) += credit.amount }

  totals
}

fn list_payouts(estate: Estate, ordinary: Ledger, books: Ledger) -> List<Payout> {
  proved require books.follows(ordinary)
  proved require every share in books.shares {
    share.lien.boat < estate.boats.size and share.lien.debt < estate.claims.size
  }

  proved require ranking.are_distinct(estate.boats.map(boat => boat.name))
  proved require ranking.are_distinct(estate.claims.map(debt => debt.id))
  claim result.size == books.shares.size
  claim every at, payout in result {
    payout.boat == estate.boats[books.shares[at].lien.boat].name
      and payout.claim_id == estate.claims[books.shares[at].lien.debt].id
      and payout.creditor == estate.claims[books.shares[at].lien.debt].creditor
      and payout.rank == books.shares[at].lien.rank
      and payout.ordinary == ordinary.shares[at].held
      and payout.paid == books.shares[at].held
  }

  claim every at, boat in estate.boats {
    cents_paid_from(result, boat.name) == books.cents_paid_on(at)
  }

  claim every at, debt in estate.claims {
    cents_paid_to(result, debt.id) == books.cents_held_by(at)
  }

  claim every at, debt in estate.claims {
    ordinary_cents_of(result, debt.id) == ordinary.cents_held_by(at)
  }

  List.filled_by(books.shares.size, at => {
    Lien { boat, debt, rank } = books.shares[at].lien
    Payout {
      boat: estate.boats[boat].name,
      claim_id: estate.claims[debt].id,
      creditor: estate.claims[debt].creditor,
      rank,
      ordinary: ordinary.shares[at].held,
      paid: books.shares[at].held,
    }
  })
}

fn transfer(estate: Estate, liens: [Lien], handover: Handover) -> Transfer {
  Transfer {
    boat: estate.boats[liens[handover.from_lien].boat].name,
    agreement: estate.agreements[handover.agreement].id,
    from_claim: estate.claims[liens[handover.from_lien].debt].id,
    to_claim: estate.claims[liens[handover.to_lien].debt].id,
    amount: handover.amount,
  }
}
