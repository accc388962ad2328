// Works out the ordinary dividends. The pool is divided as a single boat that has only the short
// claims, so it follows a boat's rules.
part of settlement

// The only names of boats in the pool's estate. The fleet's own are left out, so they can't clash.
const pool_name = "pool"
const outside_the_pool = "fleet"

// The pool before any agreement is carried out. Each claim has the lien at its own position.
data OrdinaryPool {
  costs: List<PoolCost>,
  boat: Boat,
  claims: List<Claim>,
  liens: List<Lien>,
  books: Ledger,
  passed_over: List<Text>? = none,
}

// A claim against the pool for a shortfall, and its rank there.
data Shortfall { debt: Claim, rank: Size }

fn ordinary_pool(
  rule: PoolRule,
  boats: [Boat],
  claims: [Claim],
  liens: [Lien],
  ordinary: Ledger,
) -> OrdinaryPool {
  proved require ranking.are_distinct(claims.map(debt => debt.id)),
    ordinary.room.size == claims.size
  claim result.is_one_boat() and result.pays_by_rank() and result.passed_over is none
  claim result.boat.price.units == ordinary.proceeds.sum(left => left.units)
  claim pays_costs_first(boats, result.boat.price, result.costs)
  claim every place, short in result.claims {
    any at in 0..claims.size {
      is_shortfall_of(claims, ordinary, at, short)
        and is_rank_in_pool(rule, liens, at, result.liens[place].rank)
    }
  }

  claim every at, debt in claims {
    ordinary.room[at] == 0 or any short in result.claims { short.id == debt.id }
  }

  total = ordinary.proceeds.sum()
  costs = pool_costs(boats, total)
  boat = Boat { name: pool_name, price: total, costs: costs.sum(cost => cost.paid) }

  short = shortfalls(rule, claims, liens, ordinary)
  short_claims = short.map(each => each.debt)
  pool_liens = List.filled_by(short.size, at => Lien { boat: 0, debt: at, rank: short[at].rank })
  books = ordinary_shares([boat], short_claims, pool_liens)
  OrdinaryPool { costs, boat, claims: short_claims, liens: pool_liens, books }
}

// Returns the short claims by their rank in the pool, and then in the estate's order.
fn shortfalls(rule: PoolRule, claims: [Claim], liens: [Lien], ordinary: Ledger) -> List<Shortfall> {
  proved require ranking.are_distinct(claims.map(debt => debt.id)),
    ordinary.room.size == claims.size
  claim ranking.are_distinct(result.map(each => each.debt.id))
  claim every each in result {
    any at in 0..claims.size {
      is_shortfall_of(claims, ordinary, at, each.debt)
        and is_rank_in_pool(rule, liens, at, each.rank)
    }
  }

  claim every at, debt in claims {
    ordinary.room[at] == 0 or any each in result { each.debt.id == debt.id }
  }

  usual_ranks = Map.of(liens, lien => (lien.debt, lien.rank))
  everyone = List.filled_by(claims.size, at => Shortfall {
    debt: Claim { ..claims[at], amount: ordinary.room[at], boats: [pool_name] },
    rank: match rule {
      :by_rank => usual_ranks[at]
      :pro_rata => 1
    },
  })

  everyone.filter(each => each.debt.amount > 0).sorted_by(each => each.rank)
}

fn ordinary_dividends(start: OrdinaryPool) -> List<Credit> {
  proved require start.is_one_boat()
  claim result == start.credits()

  List.filled_by(start.claims.size, at => Credit {
    claim_id: start.claims[at].id,
    amount: start.books.shares[at].held,
  })
}
