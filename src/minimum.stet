// Passes over the claims whose ordinary dividend would be less than the estate's minimum.
part of settlement

// Divides the pool again, with the claims that are under the minimum after all the others. So they
// get only what would otherwise go back to the owner while they're unpaid.
fn with_minimum(take first: OrdinaryPool, minimum_dividend: Money?) -> OrdinaryPool {
  proved require first.is_one_boat(), first.pays_by_rank(), first.passed_over is none
  claim result.is_one_boat() and result.pays_by_rank()
  claim result.costs == first.costs
    and result.boat == first.boat
    and result.claims == first.claims
    and result.liens == first.liens
  claim result.books.proceeds[0] == first.books.proceeds[0]
  claim if minimum_dividend is some(least) {
    result.passes_over(first, least)
  } else {
    result == first
  }

  minimum = minimum_dividend else return first

  lowest = first.liens.map(lien => lien.rank).max() else 0
  is_passed = under_minimum(first, minimum)
  in_turn = first.liens.map(lien => if is_passed[lien.debt] {
    Lien { ..lien, rank: ranking.sent_back(lien.rank, lowest) }
  } else {
    lien
  })

  var books = ordinary_shares([first.boat], first.claims, in_turn)

  // Once a claim is left short, no later turn is paid, and the turns are in the right order.
  prove every at, share in books.shares { books.cents_held_by(at) == share.held.units }
  prove every at, share in books.shares {
    share.held == first.claims[at].amount
      or (books.proceeds[0] == 0 and every other, later in books.shares {
        in_turn[other].rank <= in_turn[at].rank or later.held == 0
      })
  }

  prove every a, lien in first.liens {
    every b, other in first.liens {
      (in_turn[a].rank < in_turn[b].rank)
        == is_paid_sooner(is_passed[a], lien.rank, is_passed[b], other.rank)
    }
  }

  books.set_ranks(first.liens)  // The agreements go by the usual ranks.

  passed_over = first.liens
    .filter(
      lien => is_passed[lien.debt]
        and books.shares[lien.debt].held < first.books.shares[lien.debt].held
    )
    .map(lien => Text(first.claims[lien.debt].id))
  second = OrdinaryPool { ..first, books, passed_over }
  prove second.passes_over(old first, minimum)
  proof losers_are_listed(second, old first, minimum)
  proof returns_what_nobody_is_owed(old first)
  proof returns_what_nobody_is_owed(second)
  second
}

// Returns whether each claim's dividend is less than the minimum before it's rounded. An odd cent
// would otherwise decide between identical claims.
fn under_minimum(first: OrdinaryPool, minimum: Money) -> List<Bool> {
  proved require first.is_one_boat()
  claim result.size == first.claims.size
  claim every at, is_under in result { is_under == first.is_under(at, minimum) }

  var paid = Map<Size, i128>(), owed = Map<Size, i128>()
  for at, lien in first.liens {
    invariant every rank: Size {
      (paid.get(rank) else 0) == first.liens[..at].sum(each => if each.rank == rank {
        first.cents_for(each.debt)
      } else {
        0
      })
    }

    invariant every rank: Size {
      (owed.get(rank) else 0) == first.liens[..at].sum(each => if each.rank == rank {
        first.cents_short(each.debt)
      } else {
        0
      })
    }

    paid.get_or_insert(lien.rank, 0) += first.books.shares[at].held.units
    owed.get_or_insert(lien.rank, 0) += first.claims[at].amount.units
  }

  List.filled_by(first.claims.size, at => {
    rank = first.liens[at].rank
    is_part_under(first.claims[at].amount, paid[rank], owed[rank], minimum)
  })
}

// Whether a shortfall's exact part of what's paid, on all that's owed, is less than the minimum.
fn is_part_under(short: Money, paid: i128, owed: i128, minimum: Money) -> Bool {
  require paid >= 0 and owed > 0
  claim result == (short.units * paid < minimum.units * owed)

  // Dividing keeps this in range. It changes no answer, since the minimum is in whole cents.
  short.units * paid / owed < minimum.units
}

// Returns the positions of the claims that rank below all the others in the pool's circles. There
// are none unless the minimum cost some claim money.
fn paid_last(payouts: [Payout], passed_over: [Text]) -> Set<Size> {
  if passed_over.is_empty() { return Set() }

  listed = Set.of(passed_over)
  Set.of(List<Size>.filled_by(payouts.size, at => at).filter(at => {
    Payout { claim_id, ordinary, paid, .. } = payouts[at]

    // Such a claim was passed over too, though it's only listed if it would have had something.
    has_no_dividend = ordinary == 0

    // One that's paid some of the rest, and loses it under an agreement, keeps its usual place. It
    // would otherwise lose money to no visible circle, while a lower rank kept some.
    keeps_some_of_the_rest = listed.has(claim_id) and paid >= ordinary

    has_no_dividend or keeps_some_of_the_rest
  }))
}
