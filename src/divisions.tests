// The boats and the pool follow the same rules on agreements and circles, so their tests read
// either as a Division. None of this calls the library's helpers.
import ./circles { Circle }
import ./estate { Agreement, Amount, Claim, Estate }
import ./random_estates { for_pooled_estates, for_random_estates }
import ./samples { boat, pool_of, transfers_in_pool }
import ./settlement { Dividend, Payout, Settlement, Transfer }

// How the money on some boats was divided among the claims against them.
pub data Division {
  given: Estate,
  payouts: List<Payout>,
  taking_part: List<Payout>,  // Those whose claims take part in the agreements and circles.
  transfers: List<Transfer>,
  circles: List<Circle>,
  passed_over: List<Text>,
}

pub fn Division.of_boats(given: Estate, result: Settlement) -> Division {
  for_nothing = given.claims.filter(owed => owed.amount == 0).map(owed => Text(owed.id))
  Division {
    given,
    payouts: result.payouts,
    taking_part: result.payouts.filter(each => not for_nothing.has(each.claim_id)),
    transfers: result.transfers,
    circles: result.circles,
    passed_over: [],
  }
}

// Reads the pool as a single boat. Each short claim is for its shortfall, less what it was handed
// on the boats, and takes part even if that leaves nothing.
pub fn Division.of_pool(given: Estate, result: Settlement) -> Division {
  (pool, name) = (pool_of(result), "the pool")
  claims = given.claims.filter_map(owed => {
    dividend = try pool.dividends.first_where(each => each.claim_id == owed.id)
    handed = result.transfers.filter(each => each.to_claim == owed.id).sum(each => each.amount)
    class: Text = if given.pool == :pro_rata { "loans" } else { owed.class }
    Claim { ..owed, class, amount: dividend.short - handed, boats: [name] }
  })

  payouts = pool.dividends.map(each => {
    Dividend { claim_id, creditor, rank, ordinary, paid, .. } = each
    Payout { boat: name, claim_id, creditor, rank, ordinary, paid }
  })

  Division {
    given: Estate { ..given, boats: [boat(name, pool.total)], claims },
    payouts,
    taking_part: payouts,
    transfers: transfers_in_pool(result),
    circles: pool.circles.map(each => Circle {
      boat: name,
      links: each.links,
      canceled: each.canceled,
      members: each.members,
    }),
    passed_over: pool.passed_over else [],
  }
}

pub fn for_random_boats(seed: u64, check: fn(Division)) {
  for_random_estates(seed, (given, result) => check(Division.of_boats(given, result)))
}

pub fn for_pools_as_boats(seed: u64, check: fn(Division)) {
  for_pooled_estates(seed, (given, result) => check(Division.of_pool(given, result)))
}

pub fn for_boats_and_pools(seed: u64, check: fn(Division)) {
  for_random_boats(seed, check)
  for_pools_as_boats(seed, check)
}

pub fn Division.claim_of(self, payout: Payout) -> Claim {
  @given.claims.first_where(each => each.id == payout.claim_id) else panic("no such claim")
}

// Whether the classes and dates put one payout's claim ahead of the other's.
pub fn Division.outranks(self, higher: Payout, lower: Payout) -> Bool {
  (a, b) = (@claim_of(higher), @claim_of(lower))
  for class in @given.classes {
    if a.class != class.name and b.class != class.name { continue }
    if a.class != b.class { return a.class == class.name }
    (some(first), some(second)) = (a.date, b.date) else panic("every claim here has a date")
    return match class.order {
      :pro_rata => false
      :oldest_first => first < second
      :newest_first => first > second
    }
  }

  panic("no such class")
}

// What the ordinary ranking leaves unpaid on a claim, across the fleet.
pub fn Division.shortfall(self, owed: Claim) -> Amount {
  owed.amount - @payouts.filter(each => each.claim_id == owed.id).sum(each => each.ordinary)
}

pub fn covers(deal: Agreement, boat_name: Str) -> Bool {
  if deal.boats is some(names) { names.any(name => name == boat_name) } else { true }
}

pub fn Division.payouts_to(self, creditor: Str, boat_name: Str) -> List<Payout> {
  @taking_part.filter(each => each.creditor == creditor and each.boat == boat_name)
}

// Whether agreements on this boat lead from the creditor who was let ahead back to the other.
pub fn Division.is_contradicted(self, deal: Agreement, boat_name: Str) -> Bool {
  var reached = Set<Text>.of([deal.behind])
  for _ in @given.agreements {
    for other in @given.agreements {
      applies = covers(other, boat_name) and @payouts_to(other.behind, boat_name) != []
      if applies and reached.has(other.creditor) { reached.add(other.behind) }
    }
  }

  reached.has(deal.creditor)
}
