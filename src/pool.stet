// Pays the unpaid costs and the short claims from the boats' surpluses. The pool is settled as an
// estate of its own, with one boat and only the short claims, so it follows a boat's rules.
part of settlement

pub data Pool {
  total: Money,
  costs: List<PoolCost>,  // For each boat whose price left costs unpaid, in the estate's order.
  dividends: List<Dividend>,  // For each short claim, by rank and then in the estate's order.
  transfers: List<PoolTransfer>,  // In the order they were made.
  circles: List<PoolCircle>,
  returned: Money,  // What goes back to the owner.
}

// `unpaid` is what the boat's price left, and `paid` is the part of that which the pool pays.
pub data PoolCost { boat: Text, unpaid: Money, paid: Money }

pub data Dividend {
  claim_id: Text,
  creditor: Text,
  rank: Size,       // The claim's rank in the pool.
  short: Money,     // What its ordinary shares on the boats left unpaid.
  ordinary: Money,  // What the pool would pay it if there were no agreements.
  paid: Money,
}

// These are a Transfer and a Circle, but on no boat.
pub data PoolTransfer { agreement: Text, from_claim: Text, to_claim: Text, amount: Money }
pub data PoolCircle { links: List<circles.Link>, canceled: List<Text>, members: List<Member> }

pub fn PoolTransfer.of(moved: Transfer) -> PoolTransfer {
  Transfer { agreement, from_claim, to_claim, amount, .. } = moved
  PoolTransfer { agreement, from_claim, to_claim, amount }
}

pub fn PoolCircle.of(circle: Circle) -> PoolCircle {
  PoolCircle { links: circle.links, canceled: circle.canceled, members: circle.members }
}

// The only names of boats in the pool's estate. The fleet's own are left out, so they can't clash.
const pool_name = "pool"
const outside_the_pool = "fleet"

// The pool before any agreement is carried out. Each claim has the lien at its own position.
data OrdinaryPool {
  costs: List<PoolCost>,
  boat: Boat,
  claims: List<Claim>,
  liens: List<Lien>,
  books: Ledger,
}

// A claim against the pool for a shortfall, and its rank there.
data Shortfall { debt: Claim, rank: Size }

fn settle_with_pool(estate: Estate, rule: PoolRule, liens: [Lien], ordinary: Ledger) -> Settlement {
  start = ordinary_pool(rule, estate.boats, estate.claims, liens, ordinary)
  on_boats = carry_out_agreements(estate, liens, ordinary, ordinary_dividends(start))

  pooled = Estate {
    classes: [],
    boats: [start.boat],
    claims: start.claims,
    agreements: estate.agreements.map(as_in_the_pool),
  }

  handed =
    on_boats.transfers.map(moved => Credit { claim_id: moved.to_claim, amount: moved.amount })
  in_pool = carry_out_agreements(pooled, start.liens, start.books, handed)

  pool = pool_account(start, in_pool)
  Settlement {
    ..on_boats,
    claims: with_dividends(on_boats.claims, pool.dividends),
    idle_agreements: idle_agreements(estate.agreements, on_boats.transfers + in_pool.transfers),
    pool,
  }
}

// An agreement that lists boats never covers the pool. It's kept, since its parties have signed.
fn as_in_the_pool(deal: Agreement) -> Agreement {
  if deal.boats is none { deal } else { Agreement { ..deal, boats: [outside_the_pool] } }
}

fn ordinary_pool(
  rule: PoolRule,
  boats: [Boat],
  claims: [Claim],
  liens: [Lien],
  ordinary: Ledger,
) -> OrdinaryPool {
  total = ordinary.proceeds.sum()
  costs = pool_costs(boats, total)
  boat = Boat { name: pool_name, price: total, costs: costs.sum(cost => cost.paid) }

  short = shortfalls(rule, claims, liens, ordinary)
  short_claims = short.map(each => each.debt)
  pool_liens = List.filled_by(short.size, at => Lien { boat: 0, debt: at, rank: short[at].rank })
  books = ordinary_shares([boat], short_claims, pool_liens)
  OrdinaryPool { costs, boat, claims: short_claims, liens: pool_liens, books }
}

// Pays the costs that the prices didn't cover, in proportion if `total` is too little.
fn pool_costs(boats: [Boat], total: Money) -> List<PoolCost> {
  in_full = boats.filter(boat => boat.costs > boat.price).map(boat => {
    unpaid = boat.costs - boat.price
    PoolCost { boat: boat.name, unpaid, paid: unpaid }
  })

  // Unlike the prices, the costs may add up to more than an amount can hold.
  if in_full.sum(cost => i128(cost.unpaid.units)) <= total.units { return in_full }

  parts = total.split_by_weights(in_full.map(cost => cost.unpaid.units))
    else panic("some costs are unpaid")
  List.filled_by(in_full.size, at => PoolCost { ..in_full[at], paid: parts[at] })
}

// Returns the short claims by their rank in the pool, and then in the estate's order.
fn shortfalls(rule: PoolRule, claims: [Claim], liens: [Lien], ordinary: Ledger) -> List<Shortfall> {
  usual_ranks = Map.of(liens, lien => (lien.debt, lien.rank))
  everyone = List.filled_by(claims.size, at => Shortfall {
    debt: Claim { ..claims[at], amount: ordinary.room[at], boats: [pool_name] },
    rank: match rule {
      :by_rank => usual_ranks[at]
      :pro_rata => 1
    },
  })

  everyone.filter(each => each.debt.amount > 0).sorted_by(each => each.rank)
}

fn ordinary_dividends(start: OrdinaryPool) -> List<Credit> {
  List.filled_by(start.claims.size, at => Credit {
    claim_id: start.claims[at].id,
    amount: start.books.shares[at].held,
  })
}

fn pool_account(start: OrdinaryPool, in_pool: Settlement) -> Pool {
  Pool {
    total: start.boat.price,
    costs: start.costs,
    dividends: List.filled_by(start.claims.size, at => {
      Payout { claim_id, creditor, rank, ordinary, paid, .. } = in_pool.payouts[at]
      Dividend { claim_id, creditor, rank, short: start.claims[at].amount, ordinary, paid }
    }),
    transfers: in_pool.transfers.map(PoolTransfer.of),
    circles: in_pool.circles.map(PoolCircle.of),
    returned: in_pool.boats[0].surplus,
  }
}

fn with_dividends(accounts: [ClaimAccount], dividends: [Dividend]) -> List<ClaimAccount> {
  totals =
    totals_by_claim(dividends.map(each => Credit { claim_id: each.claim_id, amount: each.paid }))
  accounts.map(account => {
    dividend = totals.get(account.id) else 0
    ClaimAccount { ..account, paid: account.paid + dividend, unpaid: account.unpaid - dividend }
  })
}
