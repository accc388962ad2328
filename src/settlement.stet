// The library's entry point: `settle` takes an estate, and says who is paid what.
import json { Json }
import ./estate { Agreement, Boat, Claim, Estate, Money, Problem }
import ./chains { Sorted }
import ./circles { Circle, Outcome }
import ./ledger { Ledger, Route }
import ./promises
import ./ranking { Lien }
import ./redistribution { Handover }

pub data Settlement {
  boats: List<BoatAccount>,    // In the estate's order.
  claims: List<ClaimAccount>,  // In the estate's order.
  payouts: List<Payout>,       // One for each claim on each of its boats, by boat and then by rank.
  transfers: List<Transfer>,   // In the order they were made.
  circles: List<Circle>,
  idle_agreements: List<Text>,  // Those that moved no money.
}

pub data BoatAccount {
  name: Text,
  price: Money,
  costs: Money,         // The costs that were paid out of the price.
  unpaid_costs: Money,  // The costs that the price didn't cover.
  surplus: Money,
}

pub data ClaimAccount { id: Text, creditor: Text, amount: Money, paid: Money, unpaid: Money }

pub data Payout {
  boat: Text,
  claim_id: Text,
  creditor: Text,
  rank: Size,       // The claim's ordinary rank in the fleet, from 1.
  ordinary: Money,  // What it would be paid if there were no agreements.
  paid: Money,
}

// Money that an agreement moved from one claim to another.
pub data Transfer { boat: Text, agreement: Text, from_claim: Text, to_claim: Text, amount: Money }

pub Settlement is Json

// Divides the price of every boat, or fails with the first mistake that it finds in the estate.
pub fn settle(estate: Estate) -> Settlement {
  check_total_price(estate.boats)
  liens = ranking.ranked_liens(estate.classes, estate.boats, estate.claims)
  promised = promises.promises_in(estate, liens)
  Sorted { standing, canceled } = chains.cancel_contradictions(promised)

  ordinary = ordinary_shares(estate.boats, estate.claims, liens)
  var books = copy ordinary
  handovers = redistribution.redistribute(edit books, standing)

  payouts = list_payouts(estate, ordinary, books)
  transfers = handovers.map(handover => transfer(estate, liens, handover))

  Settlement {
    boats: List.filled_by(
      estate.boats.size,
      at => boat_account(estate.boats[at], books.proceeds[at]),
    ),
    claims: claim_accounts(estate.claims, books),
    circles: circles.explain(estate, Outcome { promises: promised, canceled, payouts, transfers }),
    idle_agreements: idle_agreements(estate.agreements, transfers),
    payouts,
    transfers,
  }
}

// No sum of payments can be more than the total price, so none overflows if this doesn't.
fn check_total_price(boats: [Boat]) {
  if boats.sum(boat => i128(boat.price.units)) > Int.max_value() { fail Problem.prices_too_large }
}

fn costs_paid(boat: Boat) -> Money { min(boat.costs, boat.price) }

// Pays the costs, and then each rank in turn across the whole fleet.
fn ordinary_shares(boats: [Boat], claims: [Claim], liens: [Lien]) -> Ledger {
  claim result.shares.size == liens.size
    and result.proceeds.size == boats.size
    and result.room.size == claims.size
  claim every at, share in result.shares { share.lien == liens[at] }
  claim every at, boat in boats {
    costs_paid(boat).units + result.cents_on(at) == boat.price.units
  }

  claim every at, debt in claims { result.ceiling(at) <= debt.amount.units }

  proceeds: List<Money> = boats.map(boat => boat.price - costs_paid(boat))
  var books = Ledger.new(liens, proceeds, claims.map(debt => debt.amount))
  spec start = books

  var routes = List.filled_by(liens.size, at => Route { fund: :proceeds(liens[at].boat), lien: at })
  routes.sort_by(route => liens[route.lien].rank)
  for equals in routes.chunks_by(route => liens[route.lien].rank) {
    invariant books.follows(start)

    _ = books.divide(equals)
  }

  books
}

fn boat_account(boat: Boat, surplus: Money) -> BoatAccount {
  costs = costs_paid(boat)
  BoatAccount {
    name: boat.name,
    price: boat.price,
    costs,
    unpaid_costs: boat.costs - costs,
    surplus,
  }
}

fn claim_accounts(claims: [Claim], books: Ledger) -> List<ClaimAccount> {
  var totals = List<Money>.filled(claims.size, 0)
  for share in books.shares { totals[share.lien.debt] += share.held }

  List.filled_by(claims.size, at => {
    Claim { id, creditor, amount, .. } = claims[at]
    ClaimAccount { id, creditor, amount, paid: totals[at], unpaid: amount - totals[at] }
  })
}

fn list_payouts(estate: Estate, ordinary: Ledger, books: Ledger) -> List<Payout> {
  List.filled_by(books.shares.size, at => {
    Lien { boat, debt, rank } = books.shares[at].lien
    Payout {
      boat: estate.boats[boat].name,
      claim_id: estate.claims[debt].id,
      creditor: estate.claims[debt].creditor,
      rank,
      ordinary: ordinary.shares[at].held,
      paid: books.shares[at].held,
    }
  })
}

fn transfer(estate: Estate, liens: [Lien], handover: Handover) -> Transfer {
  Transfer {
    boat: estate.boats[liens[handover.from_lien].boat].name,
    agreement: estate.agreements[handover.agreement].id,
    from_claim: estate.claims[liens[handover.from_lien].debt].id,
    to_claim: estate.claims[liens[handover.to_lien].debt].id,
    amount: handover.amount,
  }
}

fn idle_agreements(agreements: [Agreement], transfers: [Transfer]) -> List<Text> {
  used = Set.of(transfers.map(transfer => transfer.agreement))
  agreements.map(agreement => Text(agreement.id)).filter(id => not used.has(id))
}
