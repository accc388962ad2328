// The library's entry point: `settle` takes an estate, and says who is paid what.
import json { Json }
import ./estate { Boat, Claim, Estate, Money, Problem }
import ./ledger { Ledger, Route }
import ./ranking { Lien }

pub data Settlement {
  boats: List<BoatAccount>,    // In the estate's order.
  claims: List<ClaimAccount>,  // In the estate's order.
  payouts: List<Payout>,       // One for each claim on each of its boats, by boat and then by rank.
}

pub data BoatAccount {
  name: Text,
  price: Money,
  costs: Money,         // The costs that were paid out of the price.
  unpaid_costs: Money,  // The costs that the price didn't cover.
  surplus: Money,
}

pub data ClaimAccount { id: Text, creditor: Text, amount: Money, paid: Money, unpaid: Money }

pub data Payout {
  boat: Text,
  claim_id: Text,
  creditor: Text,
  rank: Size,  // The claim's ordinary rank in the fleet, from 1.
  paid: Money,
}

pub Settlement is Json

// Divides the price of every boat, or fails with the first mistake that it finds in the estate.
pub fn settle(estate: Estate) -> Settlement {
  check_total_price(estate.boats)
  liens = ranking.ranked_liens(estate.classes, estate.boats, estate.claims)
  ordinary = ordinary_shares(estate.boats, estate.claims, liens)

  Settlement {
    boats: List.filled_by(
      estate.boats.size,
      at => boat_account(estate.boats[at], ordinary.proceeds[at]),
    ),
    claims: claim_accounts(estate.claims, ordinary),
    payouts: payouts(estate, ordinary),
  }
}

// No sum of payments can be more than the total price, so none overflows if this doesn't.
fn check_total_price(boats: [Boat]) {
  if boats.sum(boat => i128(boat.price.units)) > Int.max_value() { fail Problem.prices_too_large }
}

fn costs_paid(boat: Boat) -> Money { min(boat.costs, boat.price) }

// Pays the costs, and then each rank in turn across the whole fleet.
fn ordinary_shares(boats: [Boat], claims: [Claim], liens: [Lien]) -> Ledger {
  proceeds: List<Money> = boats.map(boat => boat.price - costs_paid(boat))
  var books = Ledger.new(liens, proceeds, claims.map(debt => debt.amount))

  var routes = List.filled_by(liens.size, at => Route { fund: :proceeds(liens[at].boat), lien: at })
  routes.sort_by(route => liens[route.lien].rank)
  for equals in routes.chunks_by(route => liens[route.lien].rank) { _ = books.divide(equals) }

  books
}

fn boat_account(boat: Boat, surplus: Money) -> BoatAccount {
  costs = costs_paid(boat)
  BoatAccount {
    name: boat.name,
    price: boat.price,
    costs,
    unpaid_costs: boat.costs - costs,
    surplus,
  }
}

fn claim_accounts(claims: [Claim], books: Ledger) -> List<ClaimAccount> {
  var totals = List<Money>.filled(claims.size, 0)
  for share in books.shares { totals[share.lien.debt] += share.held }

  List.filled_by(claims.size, at => {
    Claim { id, creditor, amount, .. } = claims[at]
    ClaimAccount { id, creditor, amount, paid: totals[at], unpaid: amount - totals[at] }
  })
}

fn payouts(estate: Estate, books: Ledger) -> List<Payout> {
  books.shares.map(share => Payout {
    boat: estate.boats[share.lien.boat].name,
    claim_id: estate.claims[share.lien.debt].id,
    creditor: estate.claims[share.lien.debt].creditor,
    rank: share.lien.rank,
    paid: share.held,
  })
}
