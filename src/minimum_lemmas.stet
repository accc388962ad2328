// The terms and lemmas behind minimum_guarantees.stet. None of this runs.
part of settlement

// This is `is_passed_over`, for the claim at this position.
spec fn OrdinaryPool.is_under(self, at: Int, minimum: Money) -> Bool {
  lien = @liens.get(at) else return false
  @cents_short(at) * @cents_paid_at(lien.rank) < minimum.units * @cents_short_at(lien.rank)
}

spec fn OrdinaryPool.cents_short(self, at: Int) -> Int { @claims.get(at)?.amount.units else 0 }

spec fn OrdinaryPool.cents_paid_at(self, rank: Int) -> Int {
  @liens.sum(lien => if lien.rank == rank { @cents_for(lien.debt) } else { 0 })
}

spec fn OrdinaryPool.cents_short_at(self, rank: Int) -> Int {
  @liens.sum(lien => if lien.rank == rank { @cents_short(lien.debt) } else { 0 })
}

// This is `passes_over_small_dividends`, in terms of the ledgers.
spec fn OrdinaryPool.passes_over(self, first: OrdinaryPool, minimum: Money) -> Bool {
  ids = @passed_over else return false
  @liens.size == @claims.size
    and every id in ids {
      any short in @claims { short.id == id }
    }
    and every at, short in @claims {
      ids.has(short.id) == (first.is_under(at, minimum) and @cents_for(at) < first.cents_for(at))
    }
    and every at, short in @claims {
      @cents_for(at) == short.amount.units or every other, lien in @liens {
        @cents_for(other) == 0
          or not is_paid_sooner(
            first.is_under(at, minimum),
            @liens[at].rank,
            first.is_under(other, minimum),
            lien.rank,
          )
      }
    }
}

// The ranks below a claim that the first division left short had nothing, so they're passed over.
proof fn losers_are_listed(second: OrdinaryPool, first: OrdinaryPool, minimum: Money) {
  require first.is_one_boat(), first.pays_by_rank(), first.passed_over is none
  require second.is_one_boat(), second.claims == first.claims, second.liens == first.liens
  require second.passes_over(first, minimum)
  require every at, short in second.claims {
    second.cents_for(at) == short.amount.units or second.books.cents_in(:proceeds(0)) == 0
  }

  claim second.pays_by_rank()

  prove every at, short in first.claims {
    every lien in first.liens {
      if first.cents_for(at) != short.amount.units and lien.rank > first.liens[at].rank {
        first.cents_paid_at(lien.rank) == 0
      }
    }
  }

  prove every at, lien in first.liens {
    first.cents_paid_at(lien.rank) >= 0
      and first.cents_short_at(lien.rank) >= first.cents_short(at) >= second.cents_for(at)
  }
}

// The return doesn't depend on the order in which the claims are paid.
proof fn returns_what_nobody_is_owed(start: OrdinaryPool) {
  require start.is_one_boat(), start.pays_by_rank()

  spec owed = start.claims.sum(short => short.amount.units)
  claim start.books.proceeds[0].units
    == max(start.boat.price.units - start.boat.costs.units - owed, 0)
}

proof fn small_dividends_were_passed_over(
  pool: Pool,
  without: Pool,
  second: OrdinaryPool,
  first: OrdinaryPool,
  minimum: Money,
) {
  require pool.began_as(second), without.began_as(first)
  require second.is_one_boat(), first.is_one_boat()
  require second.claims == first.claims, second.liens == first.liens
  require second.passes_over(first, minimum)
  claim passes_over_small_dividends(pool, without, minimum)

  prove every at, each in pool.dividends {
    is_passed_over(each, without, minimum) == first.is_under(at, minimum)
  } by {
    prove without.dividends.sum(other => if other.rank == each.rank {
      other.ordinary.units
    } else {
      0
    }) == first.cents_paid_at(each.rank)

    prove without.dividends.sum(other => if other.rank == each.rank {
      other.short.units
    } else {
      0
    }) == first.cents_short_at(each.rank)
  }
}
