// What `settle` guarantees of a minimum dividend. None of this runs.
part of settlement

// A minimum changes no boat's ordinary shares or surplus, no costs that a boat or the pool pays,
// and nothing that's returned to the owner. It only divides the dividends again.
pub proof fn a_minimum_changes_only_dividends(estate: Estate, plain: Estate) {
  require plain == Estate { ..estate, minimum_dividend: none }

  claim if settle(estate) returns settled and settle(plain) returns without {
    settled.boats == without.boats
      and settled.payouts.size == without.payouts.size
      and every at, payout in settled.payouts {
        payout == Payout { ..without.payouts[at], paid: payout.paid }
      }
  }

  claim if settle(estate) returns settled
      and settle(plain) returns without
      and estate.minimum_dividend is some(minimum) {
    settled.pool is some(pool)
      and without.pool is some(first)
      and pool.total == first.total
      and pool.costs == first.costs
      and pool.returned == first.returned
      and passes_over_small_dividends(pool, first, minimum)
  }

  if settle(estate) returns settled
      and settle(plain) returns without
      and ranking.ranked_liens(estate.classes, estate.boats, estate.claims) returns liens
      and estate.pool is some(rule)
      and estate.minimum_dividend is some(minimum)
      and settled.pool is some(pool)
      and without.pool is some(other) {
    spec ordinary = ordinary_shares(estate.boats, estate.claims, liens)
    spec first = ordinary_pool(rule, estate.boats, estate.claims, liens, ordinary)
    small_dividends_were_passed_over(pool, other, with_minimum(first, minimum), first, minimum)
  }
}

// `first` is the pool with no minimum. Every claim keeps its row, and the list has just those that
// are passed over, and get less here than there. If its ordinary dividend leaves a claim short,
// there's none for a claim that's paid later.
pub spec fn passes_over_small_dividends(pool: Pool, first: Pool, minimum: Money) -> Bool {
  ids = pool.passed_over else return false
  pool.dividends.size == first.dividends.size
    and every id in ids {
      any each in pool.dividends { each.claim_id == id }
    }
    and every at, each in pool.dividends {
      each == Dividend { ..first.dividends[at], ordinary: each.ordinary, paid: each.paid }
        and ids.has(each.claim_id)
          == (is_passed_over(each, first, minimum) and each.ordinary < first.dividends[at].ordinary)
    }
    and every each in pool.dividends {
      each.ordinary == each.short or every other in pool.dividends {
        other.ordinary == 0
          or not is_paid_sooner(
            is_passed_over(each, first, minimum),
            each.rank,
            is_passed_over(other, first, minimum),
            other.rank,
          )
      }
    }
}

// Whether a claim's exact part of what its rank gets with no minimum is less than the minimum. That
// depends only on its rank and its shortfall, so it's the same for identical claims.
pub spec fn is_passed_over(dividend: Dividend, first: Pool, minimum: Money) -> Bool {
  paid =
    first.dividends.sum(each => if each.rank == dividend.rank { each.ordinary.units } else { 0 })
  owed = first.dividends.sum(each => if each.rank == dividend.rank { each.short.units } else { 0 })
  dividend.short.units * paid < minimum.units * owed
}

// The passed-over claims come after all the others, and each group is paid by rank.
pub spec fn is_paid_sooner(
  is_passed: Bool,
  rank: Int,
  is_other_passed: Bool,
  other_rank: Int,
) -> Bool {
  if is_passed == is_other_passed { rank < other_rank } else { is_other_passed }
}
