// The library's entry point: `settle` takes an estate, and says who is paid what.
import json { Json }
import ./estate { Agreement, Boat, Claim, Estate, Money, Problem }
import ./chains { Sorted }
import ./circles { Circle, Outcome }
import ./ledger { Ledger, Route }
import ./promises
import ./ranking { Lien }
import ./redistribution { Handover }

pub data Settlement {
  boats: List<BoatAccount>,    // In the estate's order.
  claims: List<ClaimAccount>,  // In the estate's order.
  payouts: List<Payout>,       // One for each claim on each of its boats, by boat and then by rank.
  transfers: List<Transfer>,   // In the order they were made.
  circles: List<Circle>,
  idle_agreements: List<Text>,  // Those that moved no money.
}

pub data BoatAccount {
  name: Text,
  price: Money,
  costs: Money,         // The costs that were paid out of the price.
  unpaid_costs: Money,  // The costs that the price didn't cover.
  surplus: Money,
}

pub data ClaimAccount { id: Text, creditor: Text, amount: Money, paid: Money, unpaid: Money }

pub data Payout {
  boat: Text,
  claim_id: Text,
  creditor: Text,
  rank: Size,       // The claim's ordinary rank in the fleet, from 1.
  ordinary: Money,  // What it would be paid if there were no agreements.
  paid: Money,
}

// Money that an agreement moved from one claim to another.
pub data Transfer { boat: Text, agreement: Text, from_claim: Text, to_claim: Text, amount: Money }

pub Settlement is Json

// Divides the price of every boat, or fails with the first mistake that it finds in the estate.
pub fn settle(estate: Estate) -> Settlement {
  claim if succeeds { accounts_for_every_cent(estate, result) }
  claim if succeeds { pays_no_claim_twice(estate, result) }
  claim if succeeds {
    every payout in result.payouts { differs_only_as_agreed(estate, payout) }
  }

  check_total_price(estate.boats)
  liens = ranking.ranked_liens(estate.classes, estate.boats, estate.claims)
  promised = promises.promises_in(estate, liens)
  Sorted { standing, canceled } = chains.cancel_contradictions(promised)

  ordinary = ordinary_shares(estate.boats, estate.claims, liens)
  var books = copy ordinary
  handovers = redistribution.redistribute(edit books, standing)

  payouts = list_payouts(estate, ordinary, books)
  transfers = handovers.map(handover => transfer(estate, liens, handover))

  Settlement {
    boats: List.filled_by(
      estate.boats.size,
      at => boat_account(estate.boats[at], books.proceeds[at]),
    ),
    claims: claim_accounts(estate.claims, books),
    circles: circles.explain(estate, Outcome { promises: promised, canceled, payouts, transfers }),
    idle_agreements: idle_agreements(estate.agreements, transfers),
    payouts,
    transfers,
  }
}

// Costs, payouts and surplus equal each boat's price.
pub spec fn accounts_for_every_cent(estate: Estate, settled: Settlement) -> Bool {
  settled.boats.size == estate.boats.size and every at, boat in estate.boats {
    settled.boats[at].name == boat.name
      and settled.boats[at].price == boat.price
      and settled.boats[at].costs == min(boat.costs, boat.price)
      and settled.boats[at].costs.units
          + cents_paid_from(settled.payouts, boat.name)
          + settled.boats[at].surplus.units
        == boat.price.units
  }
}

// A claim's payouts add up to what its account says, which is no more than it's owed.
pub spec fn pays_no_claim_twice(estate: Estate, settled: Settlement) -> Bool {
  settled.claims.size == estate.claims.size and every at, debt in estate.claims {
    cents_paid_to(settled.payouts, debt.id) <= debt.amount.units
      and settled.claims[at].id == debt.id
      and settled.claims[at].paid.units == cents_paid_to(settled.payouts, debt.id)
  }
}

// A payout is below its ordinary share only if its creditor stepped behind on that boat, and above
// it only if its creditor was let ahead there.
pub spec fn differs_only_as_agreed(estate: Estate, payout: Payout) -> Bool {
  (payout.paid >= payout.ordinary or any deal in estate.agreements {
    deal.creditor == payout.creditor and deal.covers(payout.boat)
  })
    and (payout.paid <= payout.ordinary or any deal in estate.agreements {
      deal.behind == payout.creditor and deal.covers(payout.boat)
    })
}

// Whatever the agreements are, a creditor who signed none is paid what it would be with none at
// all, and so are the costs and the surplus.
pub proof fn agreements_leave_others_alone(estate: Estate, plain: Estate) {
  require plain == Estate { ..estate, agreements: [] }

  claim if settle(estate) returns settled and settle(plain) returns without {
    settled.boats == without.boats
      and settled.payouts.size == without.payouts.size
      and every at, payout in settled.payouts {
        payout.ordinary == without.payouts[at].paid
          and (payout == without.payouts[at] or any deal in estate.agreements {
            deal.creditor == payout.creditor or deal.behind == payout.creditor
          })
      }
  }
}

pub spec fn cents_paid_from(payouts: [Payout], boat: Str) -> Int {
  payouts.sum(payout => if payout.boat == boat { payout.paid.units } else { 0 })
}

pub spec fn cents_paid_to(payouts: [Payout], claim_id: Str) -> Int {
  payouts.sum(payout => if payout.claim_id == claim_id { payout.paid.units } else { 0 })
}

// No sum of payments can be more than the total price, so none overflows if this doesn't.
fn check_total_price(boats: [Boat]) {
  if boats.sum(boat => i128(boat.price.units)) > Int.max_value() { fail Problem.prices_too_large }
}

fn costs_paid(boat: Boat) -> Money { min(boat.costs, boat.price) }

// Pays the costs, and then each rank in turn across the whole fleet.
fn ordinary_shares(boats: [Boat], claims: [Claim], liens: [Lien]) -> Ledger {
  claim result.shares.size == liens.size
    and result.proceeds.size == boats.size
    and result.room.size == claims.size
  claim every at, share in result.shares { share.lien == liens[at] }
  claim every at, boat in boats {
    costs_paid(boat).units + result.cents_on(at) == boat.price.units
  }

  claim every at, debt in claims { result.ceiling(at) <= debt.amount.units }

  proceeds: List<Money> = boats.map(boat => boat.price - costs_paid(boat))
  var books = Ledger.new(liens, proceeds, claims.map(debt => debt.amount))
  spec start = books

  var routes = List.filled_by(liens.size, at => Route { fund: :proceeds(liens[at].boat), lien: at })
  routes.sort_by(route => liens[route.lien].rank)
  for equals in routes.chunks_by(route => liens[route.lien].rank) {
    invariant books.follows(start)

    _ = books.divide(equals)
  }

  books
}

fn boat_account(boat: Boat, surplus: Money) -> BoatAccount {
  costs = costs_paid(boat)
  BoatAccount {
    name: boat.name,
    price: boat.price,
    costs,
    unpaid_costs: boat.costs - costs,
    surplus,
  }
}

fn claim_accounts(claims: [Claim], books: Ledger) -> List<ClaimAccount> {
  claim result.size == claims.size
  claim every at, account in result {
    account.id == claims[at].id and account.paid.units == books.cents_held_by(at)
  }

  var totals = List<Money>.filled(claims.size, 0)
  for share in books.shares { totals[share.lien.debt] += share.held }

  List.filled_by(claims.size, at => {
    Claim { id, creditor, amount, .. } = claims[at]
    ClaimAccount { id, creditor, amount, paid: totals[at], unpaid: amount - totals[at] }
  })
}

fn list_payouts(estate: Estate, ordinary: Ledger, books: Ledger) -> List<Payout> {
  proved require ordinary.shares.size == books.shares.size
  proved require every share in books.shares {
    share.lien.boat < estate.boats.size and share.lien.debt < estate.claims.size
  }

  proved require ranking.are_distinct(estate.boats.map(boat => boat.name))
  proved require ranking.are_distinct(estate.claims.map(debt => debt.id))
  claim result.size == books.shares.size
  claim every at, payout in result {
    payout.boat == estate.boats[books.shares[at].lien.boat].name
      and payout.claim_id == estate.claims[books.shares[at].lien.debt].id
      and payout.creditor == estate.claims[books.shares[at].lien.debt].creditor
      and payout.rank == books.shares[at].lien.rank
      and payout.ordinary == ordinary.shares[at].held
      and payout.paid == books.shares[at].held
  }

  claim every at, boat in estate.boats {
    cents_paid_from(result, boat.name) == books.cents_paid_on(at)
  }

  claim every at, debt in estate.claims {
    cents_paid_to(result, debt.id) == books.cents_held_by(at)
  }

  List.filled_by(books.shares.size, at => {
    Lien { boat, debt, rank } = books.shares[at].lien
    Payout {
      boat: estate.boats[boat].name,
      claim_id: estate.claims[debt].id,
      creditor: estate.claims[debt].creditor,
      rank,
      ordinary: ordinary.shares[at].held,
      paid: books.shares[at].held,
    }
  })
}

fn transfer(estate: Estate, liens: [Lien], handover: Handover) -> Transfer {
  Transfer {
    boat: estate.boats[liens[handover.from_lien].boat].name,
    agreement: estate.agreements[handover.agreement].id,
    from_claim: estate.claims[liens[handover.from_lien].debt].id,
    to_claim: estate.claims[liens[handover.to_lien].debt].id,
    amount: handover.amount,
  }
}

fn idle_agreements(agreements: [Agreement], transfers: [Transfer]) -> List<Text> {
  used = Set.of(transfers.map(transfer => transfer.agreement))
  agreements.map(agreement => Text(agreement.id)).filter(id => not used.has(id))
}
