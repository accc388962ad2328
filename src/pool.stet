// Pays the unpaid costs and the short claims from the boats' surpluses. The pool is settled as an
// estate of its own, with one boat and only the short claims, so it follows a boat's rules.
part of settlement

pub data Pool {
  total: Money,
  costs: List<PoolCost>,  // For each boat whose price left costs unpaid, in the estate's order.
  dividends: List<Dividend>,  // For each short claim, by rank and then in the estate's order.
  transfers: List<PoolTransfer>,  // In the order they were made.
  circles: List<PoolCircle>,
  returned: Money,  // What goes back to the owner.
  minimum_dividend: Money? = none,
  // The passed-over claims that have a smaller ordinary dividend than with no minimum, in the order
  // of `dividends`. It's none if there's no minimum.
  passed_over: List<Text>? = none,
}

// `unpaid` is what the boat's price left, and `paid` is the part of that which the pool pays.
pub data PoolCost { boat: Text, unpaid: Money, paid: Money }

pub data Dividend {
  claim_id: Text,
  creditor: Text,
  rank: Size,       // The claim's rank in the pool.
  short: Money,     // What its ordinary shares on the boats left unpaid.
  ordinary: Money,  // What the pool would pay it if there were no agreements.
  paid: Money,
}

// These are a Transfer and a Circle, but on no boat.
pub data PoolTransfer { agreement: Text, from_claim: Text, to_claim: Text, amount: Money }
pub data PoolCircle { links: List<circles.Link>, canceled: List<Text>, members: List<Member> }

pub fn PoolTransfer.of(moved: Transfer) -> PoolTransfer {
  Transfer { agreement, from_claim, to_claim, amount, .. } = moved
  PoolTransfer { agreement, from_claim, to_claim, amount }
}

pub fn PoolCircle.of(circle: Circle) -> PoolCircle {
  PoolCircle { links: circle.links, canceled: circle.canceled, members: circle.members }
}

// The only names of boats in the pool's estate. The fleet's own are left out, so they can't clash.
const pool_name = "pool"
const outside_the_pool = "fleet"

// The pool before any agreement is carried out. Each claim has the lien at its own position.
data OrdinaryPool {
  costs: List<PoolCost>,
  boat: Boat,
  claims: List<Claim>,
  liens: List<Lien>,
  books: Ledger,
  passed_over: List<Text>? = none,
}

// A claim against the pool for a shortfall, and its rank there.
data Shortfall { debt: Claim, rank: Size }

// Carries out the agreements in the pool, and adds it to the settlement of the boats.
fn add_pool(estate: Estate, on_boats: Settlement, start: OrdinaryPool) -> Settlement {
  proved require start.is_one_boat(), start.comes_from(estate, on_boats), on_boats.pool is none
  proved require start.pays_by_rank(),
    (start.passed_over is none) == (estate.minimum_dividend is none)
  proved require ranking.are_distinct(estate.claims.map(debt => debt.id))
  proved require ranking.are_distinct(estate.agreements.map(deal => deal.id))
  proved require accounts_for_every_cent(estate, on_boats), pays_no_claim_twice(estate, on_boats)
  proved require keeps_to_the_agreements(
    estate,
    on_boats.payouts,
    on_boats.transfers,
    start.credits(),
  )

  claim result.boats == on_boats.boats
    and result.payouts == on_boats.payouts
    and result.transfers == on_boats.transfers
    and result.circles == on_boats.circles
  claim credits_of(result) == start.credits()
  claim pays_no_claim_twice(estate, result)
  claim lists_the_idle(estate.agreements, result)
  claim result.pool is some(pool) and keeps_the_pool_rules(estate, result, pool)
  claim result.pool is some(pool) and pool.began_as(start)

  proof credits_are_the_dividends(start, start.credits())
  pooled = Estate {
    classes: [],
    boats: [start.boat],
    claims: start.claims,
    agreements: estate.agreements.map(as_in_the_pool),
  }

  handed =
    on_boats.transfers.map(moved => Credit { claim_id: moved.to_claim, amount: moved.amount })

  in_pool = carry_out_agreements(pooled, start.liens, start.books, handed)
  found = circles.explain(pooled, in_pool, paid_last(in_pool.payouts, start.passed_over else []))
  pool = pool_account(start, in_pool, found, estate.minimum_dividend)
  prove pool.shows(pooled, in_pool)
  prove lists_the_short_claims(estate, on_boats, pool)
  proof pool_adds_up(pool, pooled, in_pool)
  prove pays_out_the_surpluses(on_boats, pool)
  proof pool_transfers_were_agreed(pool, estate, pooled, in_pool)
  proof pool_circles_are_true(pool, estate, pooled, in_pool, found)
  proof pool_agreements_were_carried_out(pool, estate, on_boats, pooled, in_pool, handed)
  proof dividends_fit(pool, estate, on_boats)
  proof return_means_paid_in_full(pool, estate, on_boats, start.credits())

  Settlement {
    ..on_boats,
    claims: with_dividends(on_boats.claims, pool.dividends),
    idle_agreements: idle_agreements(estate.agreements, on_boats.transfers + in_pool.transfers),
    pool,
  }
}

// An agreement that lists boats never covers the pool. It's kept, since its parties have signed.
fn as_in_the_pool(deal: Agreement) -> Agreement {
  if deal.boats is none { deal } else { Agreement { ..deal, boats: [outside_the_pool] } }
}

fn ordinary_pool(
  rule: PoolRule,
  boats: [Boat],
  claims: [Claim],
  liens: [Lien],
  ordinary: Ledger,
) -> OrdinaryPool {
  proved require ranking.are_distinct(claims.map(debt => debt.id)),
    ordinary.room.size == claims.size
  claim result.is_one_boat() and result.pays_by_rank() and result.passed_over is none
  claim result.boat.price.units == ordinary.proceeds.sum(left => left.units)
  claim pays_costs_first(boats, result.boat.price, result.costs)
  claim every place, short in result.claims {
    any at in 0..claims.size {
      is_shortfall_of(claims, ordinary, at, short)
        and is_rank_in_pool(rule, liens, at, result.liens[place].rank)
    }
  }

  claim every at, debt in claims {
    ordinary.room[at] == 0 or any short in result.claims { short.id == debt.id }
  }

  total = ordinary.proceeds.sum()
  costs = pool_costs(boats, total)
  boat = Boat { name: pool_name, price: total, costs: costs.sum(cost => cost.paid) }

  short = shortfalls(rule, claims, liens, ordinary)
  short_claims = short.map(each => each.debt)
  pool_liens = List.filled_by(short.size, at => Lien { boat: 0, debt: at, rank: short[at].rank })
  books = ordinary_shares([boat], short_claims, pool_liens)
  OrdinaryPool { costs, boat, claims: short_claims, liens: pool_liens, books }
}

// Pays the costs that the prices didn't cover, in proportion if `total` is too little.
fn pool_costs(boats: [Boat], total: Money) -> List<PoolCost> {
  claim pays_costs_first(boats, total, result)

  in_full = boats.filter(boat => boat.costs > boat.price).map(boat => {
    unpaid = boat.costs - boat.price
    PoolCost { boat: boat.name, unpaid, paid: unpaid }
  })

  prove in_full.sum(cost => cost.unpaid.units)
    == boats.sum(boat => max(boat.costs.units - boat.price.units, 0))

  // Unlike the prices, the costs may add up to more than an amount can hold.
  if in_full.sum(cost => i128(cost.unpaid.units)) <= total.units { return in_full }

  parts = total.split_by_weights(in_full.map(cost => cost.unpaid.units))
    else panic("some costs are unpaid")
  prove every at, part in parts { part <= in_full[at].unpaid }
  costs = List.filled_by(in_full.size, at => PoolCost { ..in_full[at], paid: parts[at] })
  prove costs.sum(cost => cost.paid.units) == total.units
  prove every cost in in_full {
    any each in costs { each.boat == cost.boat and each.unpaid == cost.unpaid }
  }

  prove every boat in boats {
    boat.costs <= boat.price or any cost in in_full { is_cost_of(boat, cost) }
  }

  prove every at in 0..costs.size {
    any boat in boats { is_cost_of(boat, in_full[at]) }
  }

  costs
}

// Returns the short claims by their rank in the pool, and then in the estate's order.
fn shortfalls(rule: PoolRule, claims: [Claim], liens: [Lien], ordinary: Ledger) -> List<Shortfall> {
  proved require ranking.are_distinct(claims.map(debt => debt.id)),
    ordinary.room.size == claims.size
  claim ranking.are_distinct(result.map(each => each.debt.id))
  claim every each in result {
    any at in 0..claims.size {
      is_shortfall_of(claims, ordinary, at, each.debt)
        and is_rank_in_pool(rule, liens, at, each.rank)
    }
  }

  claim every at, debt in claims {
    ordinary.room[at] == 0 or any each in result { each.debt.id == debt.id }
  }

  usual_ranks = Map.of(liens, lien => (lien.debt, lien.rank))
  everyone = List.filled_by(claims.size, at => Shortfall {
    debt: Claim { ..claims[at], amount: ordinary.room[at], boats: [pool_name] },
    rank: match rule {
      :by_rank => usual_ranks[at]
      :pro_rata => 1
    },
  })

  everyone.filter(each => each.debt.amount > 0).sorted_by(each => each.rank)
}

// Divides the pool again, with the claims that are under the minimum after all the others. So they
// get only what would otherwise go back to the owner while they're unpaid.
fn with_minimum(take first: OrdinaryPool, minimum_dividend: Money?) -> OrdinaryPool {
  proved require first.is_one_boat(), first.pays_by_rank(), first.passed_over is none
  claim result.is_one_boat() and result.pays_by_rank()
  claim result.costs == first.costs
    and result.boat == first.boat
    and result.claims == first.claims
    and result.liens == first.liens
  claim result.books.proceeds[0] == first.books.proceeds[0]
  claim if minimum_dividend is some(least) {
    result.passes_over(first, least)
  } else {
    result == first
  }

  minimum = minimum_dividend else return first

  lowest = first.liens.map(lien => lien.rank).max() else 0
  is_passed = under_minimum(first, minimum)
  in_turn = first.liens.map(lien => if is_passed[lien.debt] {
    Lien { ..lien, rank: ranking.sent_back(lien.rank, lowest) }
  } else {
    lien
  })

  var books = ordinary_shares([first.boat], first.claims, in_turn)

  // Once a claim is left short, no later turn is paid, and the turns are in the right order.
  prove every at, share in books.shares { books.cents_held_by(at) == share.held.units }
  prove every at, share in books.shares {
    share.held == first.claims[at].amount
      or (books.proceeds[0] == 0 and every other, later in books.shares {
        in_turn[other].rank <= in_turn[at].rank or later.held == 0
      })
  }

  prove every a, lien in first.liens {
    every b, other in first.liens {
      (in_turn[a].rank < in_turn[b].rank)
        == is_paid_sooner(is_passed[a], lien.rank, is_passed[b], other.rank)
    }
  }

  books.set_ranks(first.liens)  // The agreements go by the usual ranks.

  passed_over = first.liens
    .filter(
      lien => is_passed[lien.debt]
        and books.shares[lien.debt].held < first.books.shares[lien.debt].held
    )
    .map(lien => Text(first.claims[lien.debt].id))
  second = OrdinaryPool { ..first, books, passed_over }
  prove second.passes_over(old first, minimum)
  proof losers_are_listed(second, old first, minimum)
  proof returns_what_nobody_is_owed(old first)
  proof returns_what_nobody_is_owed(second)
  second
}

// Returns whether each claim's dividend is less than the minimum before it's rounded. An odd cent
// would otherwise decide between identical claims.
fn under_minimum(first: OrdinaryPool, minimum: Money) -> List<Bool> {
  proved require first.is_one_boat()
  claim result.size == first.claims.size
  claim every at, is_under in result { is_under == first.is_under(at, minimum) }

  var paid = Map<Size, i128>(), owed = Map<Size, i128>()
  for at, lien in first.liens {
    invariant every rank: Size {
      (paid.get(rank) else 0) == first.liens[..at].sum(each => if each.rank == rank {
        first.cents_for(each.debt)
      } else {
        0
      })
    }

    invariant every rank: Size {
      (owed.get(rank) else 0) == first.liens[..at].sum(each => if each.rank == rank {
        first.cents_short(each.debt)
      } else {
        0
      })
    }

    paid.get_or_insert(lien.rank, 0) += first.books.shares[at].held.units
    owed.get_or_insert(lien.rank, 0) += first.claims[at].amount.units
  }

  List.filled_by(first.claims.size, at => {
    rank = first.liens[at].rank
    is_part_under(first.claims[at].amount, paid[rank], owed[rank], minimum)
  })
}

// Whether a shortfall's exact part of what's paid, on all that's owed, is less than the minimum.
fn is_part_under(short: Money, paid: i128, owed: i128, minimum: Money) -> Bool {
  require paid >= 0 and owed > 0
  claim result == (short.units * paid < minimum.units * owed)

  // Dividing keeps this in range. It changes no answer, since the minimum is in whole cents.
  short.units * paid / owed < minimum.units
}

// Returns the positions of the claims that rank below all the others in the pool's circles. There
// are none unless the minimum cost some claim money.
fn paid_last(payouts: [Payout], passed_over: [Text]) -> Set<Size> {
  if passed_over.is_empty() { return Set() }

  listed = Set.of(passed_over)
  Set.of(List<Size>.filled_by(payouts.size, at => at).filter(at => {
    Payout { claim_id, ordinary, paid, .. } = payouts[at]

    // Such a claim was passed over too, though it's only listed if it would have had something.
    has_no_dividend = ordinary == 0

    // One that's paid some of the rest, and loses it under an agreement, keeps its usual place. It
    // would otherwise lose money to no visible circle, while a lower rank kept some.
    keeps_some_of_the_rest = listed.has(claim_id) and paid >= ordinary

    has_no_dividend or keeps_some_of_the_rest
  }))
}

fn ordinary_dividends(start: OrdinaryPool) -> List<Credit> {
  proved require start.is_one_boat()
  claim result == start.credits()

  List.filled_by(start.claims.size, at => Credit {
    claim_id: start.claims[at].id,
    amount: start.books.shares[at].held,
  })
}

fn pool_account(
  start: OrdinaryPool,
  in_pool: Outcome,
  found: [Circle],
  minimum_dividend: Money?,
) -> Pool {
  Pool {
    total: start.boat.price,
    costs: start.costs,
    dividends: List.filled_by(start.claims.size, at => {
      Payout { claim_id, creditor, rank, ordinary, paid, .. } = in_pool.payouts[at]
      Dividend { claim_id, creditor, rank, short: start.claims[at].amount, ordinary, paid }
    }),
    transfers: in_pool.transfers.map(PoolTransfer.of),
    circles: found.map(PoolCircle.of),
    returned: start.books.proceeds[0],
    minimum_dividend,
    passed_over: start.passed_over,
  }
}

fn with_dividends(accounts: [ClaimAccount], dividends: [Dividend]) -> List<ClaimAccount> {
  proved require every account in accounts {
    cents_pooled_to(dividends, account.id) <= account.unpaid.units
  }

  claim result.size == accounts.size and every at, account in result {
    account.id == accounts[at].id
      and account.creditor == accounts[at].creditor
      and account.amount == accounts[at].amount
      and account.paid.units == accounts[at].paid.units + cents_pooled_to(dividends, account.id)
      and account.unpaid.units == accounts[at].unpaid.units - cents_pooled_to(dividends, account.id)
  }

  totals =
    totals_by_claim(dividends.map(each => Credit { claim_id: each.claim_id, amount: each.paid }))
  accounts.map(account => {
    dividend = totals.get(account.id) else 0
    ClaimAccount { ..account, paid: account.paid + dividend, unpaid: account.unpaid - dividend }
  })
}
