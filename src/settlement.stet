// The library's entry point: `settle` takes an estate, and says who is paid what.
part agreements, pool, pool_costs, pool_dividends, minimum, pool_agreements
part guarantees, pool_guarantees, minimum_guarantees
part settlement_lemmas, pool_lemmas, minimum_lemmas

import json { Json }
import ./circles { Circle, Link, Member }
import ./estate { Agreement, Boat, Claim, Estate, Money, PoolRule, Problem }
import ./ledger { Flow, Ledger, Route }
import ./promises { Promise }
import ./ranking { Lien }
import ./redistribution { Handover }
import ./rings { Arrow, Cancellation }
import ./spellings

pub data Settlement {
  boats: List<BoatAccount>,    // In the estate's order.
  claims: List<ClaimAccount>,  // In the estate's order, and with their dividends.
  payouts: List<Payout>,       // One for each claim on each of its boats, by boat and then by rank.
  transfers: List<Transfer>,   // In the order they were made.
  circles: List<Circle>,
  idle_agreements: List<Text>,  // Those that moved no money, on a boat or in the pool.
  pool: Pool? = none,
}

pub data BoatAccount {
  name: Text,
  price: Money,
  costs: Money,         // The costs that were paid out of the price.
  unpaid_costs: Money,  // The costs that the price didn't cover.
  surplus: Money,
}

pub data ClaimAccount { id: Text, creditor: Text, amount: Money, paid: Money, unpaid: Money }

pub data Payout {
  boat: Text,
  claim_id: Text,
  creditor: Text,
  rank: Size,       // The claim's ordinary rank in the fleet, from 1.
  ordinary: Money,  // What it would be paid if there were no agreements.
  paid: Money,
}

// Money that an agreement moved from one claim to another.
pub data Transfer { boat: Text, agreement: Text, from_claim: Text, to_claim: Text, amount: Money }

pub Settlement is Json

// Divides the price of every boat and any pool, or fails with the first mistake that it finds in
// the estate.
pub fn settle(estate: Estate) -> Settlement {
  claim succeeds == is_valid(estate)
  claim if succeeds { accounts_for_every_cent(estate, result) }
  claim if succeeds { pays_no_claim_twice(estate, result) }
  claim if succeeds {
    lists_every_lien(estate, result) and lists_no_lien_twice(result)
  }

  claim if succeeds { ranks_by_the_rules(estate, result) }
  claim if succeeds { follows_the_ranks(estate, result) }
  claim if succeeds { lists_the_idle(estate.agreements, result) }

  claim if succeeds {
    every payout in result.payouts { is_on_a_claimed_boat(estate, payout) }
  }

  claim if succeeds {
    every payout in result.payouts { differs_only_as_agreed(estate, payout) }
  }

  claim if succeeds {
    every moved in result.transfers { is_between_its_parties(estate, moved) }
  }

  claim if succeeds {
    every payout in result.payouts { differs_by_its_transfers(payout, result.transfers) }
  }

  claim if succeeds {
    makes_good_only_shortfalls(estate, result.payouts, result.transfers, credits_of(result))
  }

  claim if succeeds {
    every deal in estate.agreements {
      is_carried_out(estate, result.payouts, result.transfers, credits_of(result), deal)
    }
  }

  claim if succeeds {
    every circle in result.circles { circle.is_true_to(estate.agreements, result.payouts) }
  }

  claim if succeeds { (result.pool is none) == (estate.pool is none) }
  claim if succeeds and result.pool is some(pool) { keeps_the_pool_rules(estate, result, pool) }

  // What's ordinary is worked out without the agreements.
  claim if succeeds
      and ranking.ranked_liens(estate.classes, estate.boats, estate.claims) returns ranked {
    has_ordinary_shares(
      estate,
      ranked,
      ordinary_shares(estate.boats, estate.claims, ranked),
      result,
    )
  }

  claim if succeeds
      and ranking.ranked_liens(estate.classes, estate.boats, estate.claims) returns ranked
      and estate.pool is some(pooled)
      and result.pool is some(pool) {
    pool.began_as(
      with_minimum(
        ordinary_pool(
          pooled,
          estate.boats,
          estate.claims,
          ranked,
          ordinary_shares(estate.boats, estate.claims, ranked),
        ),
        estate.minimum_dividend,
      )
    )
  }

  check_total_price(estate.boats)
  liens = ranking.ranked_liens(estate.classes, estate.boats, estate.claims)
  promises.check_agreements(estate)
  check_minimum(estate)
  spellings.check_creditors(estate.claims)

  ordinary = ordinary_shares(estate.boats, estate.claims, liens)
  rule = estate.pool else return settle_boats(estate, liens, ordinary, [])

  first = ordinary_pool(rule, estate.boats, estate.claims, liens, ordinary)
  start = with_minimum(first, estate.minimum_dividend)
  proof credits_are_the_dividends(start, start.credits())
  on_boats = settle_boats(estate, liens, ordinary, ordinary_dividends(start))
  add_pool(estate, on_boats, start)
}

// Returns the settlement of the boats, with no pool. The credits are the ordinary dividends.
fn settle_boats(estate: Estate, liens: [Lien], ordinary: Ledger, credits: [Credit]) -> Settlement {
  proved require can_carry_out(estate, liens, ordinary, credits)
  proved require every lien in liens { is_respected(lien, ordinary) }

  claim result.pool is none
  claim has_ordinary_shares(estate, liens, ordinary, result)
  claim keeps_to_the_agreements(estate, result.payouts, result.transfers, credits)
  claim accounts_for_every_cent(estate, result)
  claim pays_no_claim_twice(estate, result)
  claim follows_the_ranks(estate, result)
  claim lists_the_idle(estate.agreements, result)
  claim every circle in result.circles { circle.is_true_to(estate.agreements, result.payouts) }

  outcome = carry_out_agreements(estate, liens, ordinary, credits)
  settled = Settlement {
    boats: List.filled_by(
      estate.boats.size,
      at => boat_account(estate.boats[at], ordinary.proceeds[at]),
    ),
    claims: claim_accounts(estate.claims, outcome.books),
    circles: circles.explain(estate, outcome, paid_last: Set()),
    idle_agreements: idle_agreements(estate.agreements, outcome.transfers),
    payouts: outcome.payouts,
    transfers: outcome.transfers,
  }

  // The prover can do without this, but only by a long search.
  proof ranks_were_followed(estate, liens, ordinary, settled)
  settled
}

// No sum of payments can be more than the total price, so none overflows if this doesn't.
fn check_total_price(boats: [Boat]) {
  if boats.sum(boat => i128(boat.price.units)) > Int.max_value() { fail Problem.prices_too_large }
}

fn check_minimum(estate: Estate) {
  if estate.minimum_dividend is not none and estate.pool is none {
    fail Problem.minimum_without_pool
  }
}

fn costs_paid(boat: Boat) -> Money { min(boat.costs, boat.price) }

// Pays the costs, and then each rank in turn across the whole fleet.
fn ordinary_shares(boats: [Boat], claims: [Claim], liens: [Lien]) -> Ledger {
  proved require every lien in liens { lien.boat < boats.size and lien.debt < claims.size }
  claim are_ordinary_shares(boats, claims, liens, result)

  proceeds: List<Money> = boats.map(boat => boat.price - costs_paid(boat))
  var books = Ledger.new(liens, proceeds, claims.map(debt => debt.amount))
  spec start = books

  routes = List.filled_by(liens.size, at => Route { fund: :proceeds(liens[at].boat), lien: at })
  by_rank = routes.group_by(route => liens[route.lien].rank)
  lowest = liens.map(lien => lien.rank).max() else return books
  for rank in 0..lowest + 1 {
    invariant books.only_paid_out_since(start)
    invariant every share in books.shares { share.lien.rank < rank or share.held == 0 }
    invariant every lien in liens { lien.rank >= rank or is_respected(lien, books) }

    prove every at, lien in liens { routes[at].lien == at and by_rank.has(lien.rank) }
    equals = by_rank.get(rank) else continue
    prove every at, lien in liens { lien.rank != rank or equals.has(routes[at]) }
    prove every route in equals {
      liens[route.lien].rank == rank and route.fund is :proceeds(_)
    }

    _ = books.divide(equals)
  }

  books
}

fn boat_account(boat: Boat, surplus: Money) -> BoatAccount {
  costs = costs_paid(boat)
  BoatAccount {
    name: boat.name,
    price: boat.price,
    costs,
    unpaid_costs: boat.costs - costs,
    surplus,
  }
}

fn claim_accounts(claims: [Claim], books: Ledger) -> List<ClaimAccount> {
  claim result.size == claims.size
  claim every at, account in result {
    is_account_of(claims[at], account) and account.paid.units == books.cents_held_by(at)
  }

  var totals = List<Money>.filled(claims.size, 0)
  for share in books.shares { totals[share.lien.debt] += share.held }

  List.filled_by(claims.size, at => {
    Claim { id, creditor, amount, .. } = claims[at]
    ClaimAccount { id, creditor, amount, paid: totals[at], unpaid: amount - totals[at] }
  })
}

fn idle_agreements(agreements: [Agreement], transfers: [Transfer]) -> List<Text> {
  claim every deal in agreements {
    result.has(deal.id) == every moved in transfers { moved.agreement != deal.id }
  }

  claim every id in result {
    any deal in agreements { deal.id == id }
  }

  used = Set.of(transfers.map(transfer => transfer.agreement))
  agreements.map(agreement => Text(agreement.id)).filter(id => not used.has(id))
}
