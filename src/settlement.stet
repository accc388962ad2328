// The library's entry point: `settle` takes an estate, and says who is paid what.
part pool, guarantees, pool_guarantees, settlement_lemmas, pool_lemmas

import json { Json }
import ./chains { Sorted }
import ./circles { Circle, Member, Outcome }
import ./estate { Agreement, Boat, Claim, Estate, Money, PoolRule, Problem }
import ./ledger { Flow, Ledger, Route }
import ./promises { Promise }
import ./ranking { Lien }
import ./redistribution { Handover }
import ./rings { Link }
import ./spellings

pub data Settlement {
  boats: List<BoatAccount>,    // In the estate's order.
  claims: List<ClaimAccount>,  // In the estate's order, and with their dividends.
  payouts: List<Payout>,       // One for each claim on each of its boats, by boat and then by rank.
  transfers: List<Transfer>,   // In the order they were made.
  circles: List<Circle>,
  idle_agreements: List<Text>,  // Those that moved no money, on a boat or in the pool.
  pool: Pool? = none,
}

pub data BoatAccount {
  name: Text,
  price: Money,
  costs: Money,         // The costs that were paid out of the price.
  unpaid_costs: Money,  // The costs that the price didn't cover.
  surplus: Money,
}

pub data ClaimAccount { id: Text, creditor: Text, amount: Money, paid: Money, unpaid: Money }

pub data Payout {
  boat: Text,
  claim_id: Text,
  creditor: Text,
  rank: Size,       // The claim's ordinary rank in the fleet, from 1.
  ordinary: Money,  // What it would be paid if there were no agreements.
  paid: Money,
}

// Money that an agreement moved from one claim to another.
pub data Transfer { boat: Text, agreement: Text, from_claim: Text, to_claim: Text, amount: Money }

pub Settlement is Json

// Money that a claim is paid in another part of the settlement: in the pool, or on the boats.
pub data Credit { claim_id: Text, amount: Money }

// Divides the price of every boat and any pool, or fails with the first mistake that it finds in
// the estate.
pub fn settle(estate: Estate) -> Settlement {
  claim succeeds == is_valid(estate)
  claim if succeeds { accounts_for_every_cent(estate, result) }
  claim if succeeds { pays_no_claim_twice(estate, result) }
  claim if succeeds {
    lists_every_lien(estate, result) and lists_no_lien_twice(result)
  }

  claim if succeeds { ranks_by_the_rules(estate, result) }
  claim if succeeds { follows_the_ranks(estate, result) }
  claim if succeeds { lists_the_idle(estate.agreements, result) }

  claim if succeeds {
    every payout in result.payouts { is_on_a_claimed_boat(estate, payout) }
  }

  claim if succeeds {
    every payout in result.payouts { differs_only_as_agreed(estate, payout) }
  }

  claim if succeeds {
    every moved in result.transfers { is_between_its_parties(estate, moved) }
  }

  claim if succeeds {
    every payout in result.payouts { differs_by_its_transfers(payout, result.transfers) }
  }

  claim if succeeds {
    makes_good_only_shortfalls(estate, result, credits_of(result))
  }

  claim if succeeds {
    every deal in estate.agreements { is_carried_out(estate, result, credits_of(result), deal) }
  }

  claim if succeeds {
    every circle in result.circles { circle.is_true_to(estate.agreements, result.payouts) }
  }

  claim if succeeds { (result.pool is none) == (estate.pool is none) }
  claim if succeeds and result.pool is some(pool) { keeps_the_pool_rules(estate, result, pool) }

  // What's ordinary is worked out without the agreements.
  claim if succeeds
      and ranking.ranked_liens(estate.classes, estate.boats, estate.claims) returns ranked {
    has_ordinary_shares(
      estate,
      ranked,
      ordinary_shares(estate.boats, estate.claims, ranked),
      result,
    )
  }

  claim if succeeds
      and ranking.ranked_liens(estate.classes, estate.boats, estate.claims) returns ranked
      and estate.pool is some(pooled)
      and result.pool is some(pool) {
    pool.began_as(
      with_minimum(
        ordinary_pool(
          pooled,
          estate.boats,
          estate.claims,
          ranked,
          ordinary_shares(estate.boats, estate.claims, ranked),
        ),
        estate.minimum_dividend,
      )
    )
  }

  check_total_price(estate.boats)
  liens = ranking.ranked_liens(estate.classes, estate.boats, estate.claims)
  promises.check_agreements(estate)
  check_minimum(estate)
  spellings.check_creditors(estate.claims)

  ordinary = ordinary_shares(estate.boats, estate.claims, liens)
  rule = estate.pool else return carry_out_agreements(estate, liens, ordinary, [])

  first = ordinary_pool(rule, estate.boats, estate.claims, liens, ordinary)
  start = with_minimum(first, estate.minimum_dividend)
  proof credits_are_the_dividends(start, start.credits())
  on_boats = carry_out_agreements(estate, liens, ordinary, ordinary_dividends(start))
  add_pool(estate, on_boats, start)
}

// Returns what the agreements make of the ordinary shares. A claim is handed no more than those and
// its credits leave it short. `passed_over` is only for explaining the pool's circles.
fn carry_out_agreements(
  estate: Estate,
  liens: [Lien],
  ordinary: Ledger,
  credits: [Credit],
  passed_over: [Text] = [],
) -> Settlement {
  proved require are_liens_of(estate, liens)
  proved require are_shares(estate.boats, estate.claims, liens, ordinary)
  proved require ranking.are_distinct(estate.agreements.map(deal => deal.id))
  proved require every at, debt in estate.claims {
    cents_credited(credits, debt.id) <= ordinary.room[at].units
  }

  claim result.pool is none
  claim every at, debt in estate.claims {
    ordinary_cents_of(result.payouts, debt.id) + ordinary.room[at].units == debt.amount.units
  }

  claim gains_only_what_is_handed(estate, result)
  claim has_ordinary_shares(estate, liens, ordinary, result)
  claim accounts_for_every_cent(estate, result)
  claim pays_no_claim_twice(estate, result)
  claim if every lien in liens { is_respected(lien, ordinary) } {
    follows_the_ranks(estate, result)
  }

  claim lists_the_idle(estate.agreements, result)
  claim every payout in result.payouts { differs_only_as_agreed(estate, payout) }
  claim every moved in result.transfers { is_between_its_parties(estate, moved) }
  claim every payout in result.payouts { differs_by_its_transfers(payout, result.transfers) }
  claim makes_good_only_shortfalls(estate, result, credits)
  claim every deal in estate.agreements { is_carried_out(estate, result, credits, deal) }
  claim every circle in result.circles { circle.is_true_to(estate.agreements, result.payouts) }

  promised = promises.promises_in(estate, liens)
  Sorted { standing, canceled } = chains.cancel_contradictions(promised)

  credited = totals_by_claim(credits)
  var books = copy ordinary
  books.allow_for(estate.claims.map(debt => credited.get(debt.id) else 0))
  spec before = books
  handovers = redistribution.redistribute(edit books, standing)

  payouts = list_payouts(estate, ordinary, books)

  // This links each payout to the agreements through the promises that list its lien.
  prove every at, payout in payouts { differs_only_as_agreed(estate, payout) } by {
    changes_were_agreed(estate, liens, standing, at, payout)
  }

  transfers = handovers.map(handover => transfer(estate, liens, handover))
  prove every at, moved in transfers { is_between_its_parties(estate, moved) } by {
    transfer_was_agreed(estate, liens, standing, handovers[at], moved)
  }

  proof transfers_add_up(estate, liens, ordinary, handovers, transfers)

  settled = Settlement {
    boats: List.filled_by(
      estate.boats.size,
      at => boat_account(estate.boats[at], books.proceeds[at]),
    ),
    claims: claim_accounts(estate.claims, books),
    circles: circles.explain(estate, Outcome {
      promises: promised,
      canceled,
      payouts,
      transfers,
      passed_over,
    }),
    idle_agreements: idle_agreements(estate.agreements, transfers),
    payouts,
    transfers,
  }

  // The prover can do without this, but only by a long search.
  prove if every lien in liens { is_respected(lien, ordinary) } {
    follows_the_ranks(estate, settled)
  } by {
    ranks_were_followed(estate, liens, ordinary, settled)
  }

  prove every share in ordinary.shares {
    share.held.units <= ordinary.cents_held_by(share.lien.debt)
  }

  prove every at, lien in liens {
    estate.claims[lien.debt].amount > 0 or before.shares[at].held == 0
  }

  prove every at, debt in estate.claims { debt.amount > 0 or books.room[at] == 0 }

  spec flows = redistribution.flows_of(handovers)
  proof promises_were_met(estate, liens, promised, before, books, flows)
  prove every deal in estate.agreements { is_carried_out(estate, settled, credits, deal) } by {
    agreement_was_carried_out(estate, liens, deal, before, books, flows, settled, credits)
  }

  settled
}

fn totals_by_claim(credits: [Credit]) -> Map<Text, Money> {
  claim every id: Text {
    (result.get(id)?.units else 0) == cents_credited(credits, id)
  }

  var totals = Map<Text, Money>()
  for credit in credits { totals.get_or_insert(credit.claim_id, 0) += credit.amount }

  totals
}

// No sum of payments can be more than the total price, so none overflows if this doesn't.
fn check_total_price(boats: [Boat]) {
  if boats.sum(boat => i128(boat.price.units)) > Int.max_value() { fail Problem.prices_too_large }
}

fn check_minimum(estate: Estate) {
  if estate.minimum_dividend is not none and estate.pool is none {
    fail Problem.minimum_without_pool
  }
}

fn costs_paid(boat: Boat) -> Money { min(boat.costs, boat.price) }

// Pays the costs, and then each rank in turn across the whole fleet.
fn ordinary_shares(boats: [Boat], claims: [Claim], liens: [Lien]) -> Ledger {
  proved require every lien in liens { lien.boat < boats.size and lien.debt < claims.size }
  claim are_ordinary_shares(boats, claims, liens, result)

  proceeds: List<Money> = boats.map(boat => boat.price - costs_paid(boat))
  var books = Ledger.new(liens, proceeds, claims.map(debt => debt.amount))
  spec start = books

  routes = List.filled_by(liens.size, at => Route { fund: :proceeds(liens[at].boat), lien: at })
  by_rank = routes.group_by(route => liens[route.lien].rank)
  lowest = liens.map(lien => lien.rank).max() else return books
  for rank in 0..lowest + 1 {
    invariant books.only_paid_out_since(start)
    invariant every share in books.shares { share.lien.rank < rank or share.held == 0 }
    invariant every lien in liens { lien.rank >= rank or is_respected(lien, books) }

    prove every at, lien in liens { routes[at].lien == at and by_rank.has(lien.rank) }
    equals = by_rank.get(rank) else continue
    prove every at, lien in liens { lien.rank != rank or equals.has(routes[at]) }
    prove every route in equals {
      liens[route.lien].rank == rank and route.fund is :proceeds(_)
    }

    _ = books.divide(equals)
  }

  books
}

fn boat_account(boat: Boat, surplus: Money) -> BoatAccount {
  costs = costs_paid(boat)
  BoatAccount {
    name: boat.name,
    price: boat.price,
    costs,
    unpaid_costs: boat.costs - costs,
    surplus,
  }
}

fn claim_accounts(claims: [Claim], books: Ledger) -> List<ClaimAccount> {
  claim result.size == claims.size
  claim every at, account in result {
    is_account_of(claims[at], account) and account.paid.units == books.cents_held_by(at)
  }

  var totals = List<Money>.filled(claims.size, 0)
  for share in books.shares { totals[share.lien.debt] += share.held }

  List.filled_by(claims.size, at => {
    Claim { id, creditor, amount, .. } = claims[at]
    ClaimAccount { id, creditor, amount, paid: totals[at], unpaid: amount - totals[at] }
  })
}

fn list_payouts(estate: Estate, ordinary: Ledger, books: Ledger) -> List<Payout> {
  proved require books.follows(ordinary)
  proved require every share in books.shares {
    share.lien.boat < estate.boats.size and share.lien.debt < estate.claims.size
  }

  proved require ranking.are_distinct(estate.boats.map(boat => boat.name))
  proved require ranking.are_distinct(estate.claims.map(debt => debt.id))
  claim result.size == books.shares.size
  claim every at, payout in result {
    payout.boat == estate.boats[books.shares[at].lien.boat].name
      and payout.claim_id == estate.claims[books.shares[at].lien.debt].id
      and payout.creditor == estate.claims[books.shares[at].lien.debt].creditor
      and payout.rank == books.shares[at].lien.rank
      and payout.ordinary == ordinary.shares[at].held
      and payout.paid == books.shares[at].held
  }

  claim every at, boat in estate.boats {
    cents_paid_from(result, boat.name) == books.cents_paid_on(at)
  }

  claim every at, debt in estate.claims {
    cents_paid_to(result, debt.id) == books.cents_held_by(at)
  }

  claim every at, debt in estate.claims {
    ordinary_cents_of(result, debt.id) == ordinary.cents_held_by(at)
  }

  List.filled_by(books.shares.size, at => {
    Lien { boat, debt, rank } = books.shares[at].lien
    Payout {
      boat: estate.boats[boat].name,
      claim_id: estate.claims[debt].id,
      creditor: estate.claims[debt].creditor,
      rank,
      ordinary: ordinary.shares[at].held,
      paid: books.shares[at].held,
    }
  })
}

fn transfer(estate: Estate, liens: [Lien], handover: Handover) -> Transfer {
  Transfer {
    boat: estate.boats[liens[handover.from_lien].boat].name,
    agreement: estate.agreements[handover.agreement].id,
    from_claim: estate.claims[liens[handover.from_lien].debt].id,
    to_claim: estate.claims[liens[handover.to_lien].debt].id,
    amount: handover.amount,
  }
}

fn idle_agreements(agreements: [Agreement], transfers: [Transfer]) -> List<Text> {
  claim every deal in agreements {
    result.has(deal.id) == every moved in transfers { moved.agreement != deal.id }
  }

  claim every id in result {
    any deal in agreements { deal.id == id }
  }

  used = Set.of(transfers.map(transfer => transfer.agreement))
  agreements.map(agreement => Text(agreement.id)).filter(id => not used.has(id))
}
