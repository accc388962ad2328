// Tries the rules in NOTES.md on random estates. The checks read only the estate and the
// settlement, and call none of the library's helpers.
import random
import ./circles { Member }
import ./divisions { Division, covers, for_boats_and_pools, for_pools_as_boats, for_random_boats }
import ./estate { Agreement, Amount, Estate }
import ./random_estates { for_random_estates, for_small_and_crowded_estates, random_estate }
import ./settlement { Payout, settle }

test "costs, payouts and surplus equal each price" (seed: u64) {
  for_random_estates(seed, (given, result) => {
    for at, sold in given.boats {
      account = result.boats[at]
      paid = result.payouts.filter(each => each.boat == sold.name).sum(each => each.paid)
      expect account.costs + paid + account.surplus == sold.price
      expect account.costs + account.unpaid_costs == sold.costs
      expect account.unpaid_costs == 0 or account.costs == sold.price
    }
  })
}

test "a claim is paid at most once, and only by its own boats" (seed: u64) {
  for_random_estates(seed, (given, result) => {
    division = Division.of_boats(given, result)
    for at, owed in given.claims {
      payouts = result.payouts.filter(each => each.claim_id == owed.id)
      paid = payouts.sum(each => each.paid)
      expect paid <= owed.amount and division.shortfall(owed) >= 0
      expect result.claims[at].paid == paid and result.claims[at].unpaid == owed.amount - paid
      expect payouts.map(each => each.boat).sorted() == owed.boats.map(name => Text(name)).sorted()
    }
  })
}

test "agreements neither help nor harm anyone who didn't sign" (seed: u64) {
  for_random_estates(seed, (given, result) => {
    without = settle(Estate { ..given, agreements: [] })
    expect result.boats == without.boats
    for at, payout in result.payouts {
      expect payout.ordinary == without.payouts[at].paid
      if given.agreements.all(deal => deal.creditor != payout.creditor) {
        expect payout.paid >= payout.ordinary
      }

      if given.agreements.all(deal => deal.behind != payout.creditor) {
        expect payout.paid <= payout.ordinary
      }
    }
  })
}

test "no ordinary share or surplus is paid past a claim that's short" (seed: u64) {
  for_random_estates(seed, (given, result) => {
    division = Division.of_boats(given, result)
    for payout in result.payouts {
      if division.shortfall(division.claim_of(payout)) == 0 { continue }
      expect result.boats.all(account => account.name != payout.boat or account.surplus == 0)
      for other in result.payouts {
        if other.boat == payout.boat and division.outranks(payout, other) {
          expect other.ordinary == 0
        }
      }
    }
  })
}

test "equals who are both short get the same rate from a boat, odd cents apart" (seed: u64) {
  for_random_boats(seed, division => {
    short = division.payouts.filter(each => division.shortfall(division.claim_of(each)) > 0)
    for payout in short {
      owed = division.claim_of(payout)
      equals = short.filter(each => {
        each.boat == payout.boat
          and not division.outranks(payout, each)
          and not division.outranks(each, payout)
      })

      pot = equals.sum(each => i128(each.ordinary.units))
      whole = equals.sum(each => i128(division.claim_of(each).amount.units))
      exact = pot * owed.amount.units
      slack = most_later_offers(division, payout.rank)
      expect exact / whole - slack <= payout.ordinary.units <= (exact + whole - 1) / whole + slack
    }
  })
}

// Each offer is rounded by itself. A short claim gets a later one only if some of its equals are on
// several boats, and then only after one more has been paid in full.
fn most_later_offers(division: Division, rank: Int) -> Int {
  equals = division.given.claims.filter(
    owed => division.payouts.any(each => each.claim_id == owed.id and each.rank == rank)
  )
  if equals.all(owed => owed.boats.size == 1) { return 0 }
  equals.count(owed => division.shortfall(owed) == 0)
}

fn received(division: Division, id: Str) -> Amount {
  division.transfers.filter(each => each.to_claim == id).sum(each => each.amount)
}

test "the transfers account for every change, and each is between an agreement's parties" (
  seed: u64,
) {
  for_boats_and_pools(seed, division => {
    for payout in division.payouts {
      here = division.transfers.filter(each => each.boat == payout.boat)
      got = here.filter(each => each.to_claim == payout.claim_id).sum(each => each.amount)
      gave = here.filter(each => each.from_claim == payout.claim_id).sum(each => each.amount)
      expect payout.paid == payout.ordinary + got - gave
      expect received(division, payout.claim_id) <= division.shortfall(division.claim_of(payout))
    }

    for moved in division.transfers {
      deal = division.given.agreements.first_where(each => each.id == moved.agreement)
        else panic("no such id")
      expect moved.amount > 0 and covers(deal, moved.boat)
      expect division.payouts_to(deal.creditor, moved.boat)
        .any(each => each.claim_id == moved.from_claim)
      expect division.payouts_to(deal.behind, moved.boat)
        .any(each => each.claim_id == moved.to_claim)
      expect not division.is_contradicted(deal, moved.boat)
    }
  })
}

test "the idle agreements are those that moved no money, as they were listed" (seed: u64) {
  for_random_estates(seed, (given, result) => {
    idle = given.agreements.filter(deal => result.transfers.all(each => each.agreement != deal.id))
    expect result.idle_agreements == idle.map(deal => Text(deal.id))
  })
}

test "every promise is kept, or else reported as canceled" (seed: u64) {
  for_small_and_crowded_estates(seed, (given, result) => {
    expect_promises_kept(Division.of_boats(given, result))
  })

  for_pools_as_boats(seed, expect_promises_kept)
}

fn expect_promises_kept(division: Division) {
  for deal in division.given.agreements {
    for sold in division.given.boats {
      juniors = division.payouts_to(deal.creditor, sold.name)
      seniors = division.payouts_to(deal.behind, sold.name)
      if not covers(deal, sold.name) or juniors == [] or seniors == [] { continue }

      is_canceled =
        division.circles.any(each => each.boat == sold.name and each.canceled.has(deal.id))
      expect is_canceled == division.is_contradicted(deal, sold.name)
      if is_canceled or juniors.all(each => each.paid == 0) { continue }
      for senior in seniors {
        expect received(division, senior.claim_id) == division.shortfall(division.claim_of(senior))
      }
    }
  }
}

// Whether `a` mustn't be paid after `b`, on their boat.
fn precedes(division: Division, a: Payout, b: Payout) -> Bool {
  deals = division.given.agreements.filter(deal => covers(deal, a.boat))
  if deals.any(deal => deal.behind == a.creditor and deal.creditor == b.creditor) { return true }
  if deals.any(deal => deal.behind == b.creditor and deal.creditor == a.creditor) { return false }
  not division.outranks(b, a)
}

// Whether a minimum has put this claim after the others, in the pool's circles.
fn is_late(division: Division, payout: Payout) -> Bool {
  listed = division.passed_over
  listed != []
    and (payout.ordinary == 0 or (listed.has(payout.claim_id) and payout.paid >= payout.ordinary))
}

// This is `precedes`, if the late claims rank below all the others.
fn precedes_as_paid(division: Division, a: Payout, b: Payout) -> Bool {
  is_agreed = deal_between(division, a, b) is not none or deal_between(division, b, a) is not none
  if is_agreed or is_late(division, a) == is_late(division, b) { return precedes(division, a, b) }
  is_late(division, b)
}

// Returns the largest groups of a boat's claims that all come before each other, by way of any
// others, and have an agreement among them. They're in order of payment.
fn knots(
  division: Division,
  here: [Payout],
  is_step: fn(Payout, Payout) -> Bool,
) -> List<List<Text>> {
  var reaches = here.map(a => here.map(b => is_step(a, b)))
  everyone = List.filled_by(here.size, at => at)
  for via in everyone {
    for a in everyone {
      for b in everyone {
        if reaches[a][via] and reaches[via][b] { reaches[a][b] = true }
      }
    }
  }

  groups = everyone
    .sorted_by(a => reaches[a].count(is_reached => not is_reached))
    .map(a => everyone.filter(b => reaches[a][b] and reaches[b][a]).map(b => here[b]))
    .filter(group => group.any(a => group.any(b => deal_between(division, a, b) is not none)))
  Set.of(groups.map(group => group.map(each => each.claim_id))).keys()
}

// Returns the first agreement that lets `ahead` pass `behind` on their boat.
fn deal_between(division: Division, ahead: Payout, behind: Payout) -> Agreement? {
  division.given.agreements.first_where(
    deal => covers(deal, ahead.boat)
      and deal.behind == ahead.creditor
      and deal.creditor == behind.creditor
  )
}

fn payout_of(division: Division, id: Str, boat_name: Str) -> Payout {
  division.payouts.first_where(each => each.claim_id == id and each.boat == boat_name)
    else panic("no such payout")
}

test "circles of any length are reported, and nothing else is" (seed: u64) {
  for_boats_and_pools(seed, division => {
    var usual = List<(Text, List<Text>)>(), expected = List<(Text, List<Text>)>()
    for name, here in division.taking_part.group_by(each => each.boat) {
      by_rank = knots(division, here, (a, b) => precedes(division, a, b))
      in_play = here.filter(
        a => not is_late(division, a) or here.any(b => deal_between(division, a, b) is not none)
      )
      as_paid = knots(division, in_play, (a, b) => precedes_as_paid(division, a, b))
      usual.extend(by_rank.map(ids => (name, ids)))
      expected.extend(joined(here, by_rank + as_paid).map(ids => (name, ids)))
    }

    found = division.circles.map(circle => (circle.boat, circle.members.map(each => each.claim_id)))
    expect found.sorted() == expected.sorted()

    // Those that a minimum doesn't add to are in order of payment.
    expect found.filter(circle => usual.has(circle)) == usual.filter(circle => found.has(circle))
  })
}

// Joins the groups that have a claim in common.
fn joined(here: [Payout], groups: [List<Text>]) -> List<List<Text>> {
  Set.of(groups.map(group => {
    var ids = Set.of(group)
    for _ in groups {
      for other in groups.filter(other => other.any(id => ids.has(id))) { ids.extend(other) }
    }

    here.map(each => each.claim_id).filter(id => ids.has(id))
  })).keys()
}

test "a circle's links go round it, and each gives the true reason" (seed: u64) {
  for_boats_and_pools(seed, division => {
    for circle in division.circles {
      expect circle.links.any(link => link.reason is :agreement(_))
      for at, link in circle.links {
        expect link.behind == circle.links[(at + 1) % circle.links.size].ahead
        expect circle.members.any(member => member.claim_id == link.ahead)

        ahead = payout_of(division, link.ahead, circle.boat)
        behind = payout_of(division, link.behind, circle.boat)
        if not precedes(division, ahead, behind) {
          expect link.reason == :passed_over and deal_between(division, behind, ahead) is none
          expect ahead.ordinary > 0 and division.passed_over.has(link.behind)
        } else if deal_between(division, ahead, behind) is some(deal) {
          expect link.reason == :agreement(deal.id)
        } else if division.outranks(ahead, behind) {
          expect link.reason == :higher_rank
        } else {
          expect link.reason == :equal_rank
        }
      }
    }
  })
}

test "a circle says what became of each member, and which of its agreements were canceled" (
  seed: u64,
) {
  for_boats_and_pools(seed, division => {
    for circle in division.circles {
      payouts = circle.members.map(member => payout_of(division, member.claim_id, circle.boat))
      for at, member in circle.members {
        Payout { claim_id, creditor, ordinary, paid, .. } = payouts[at]
        moves = division.transfers.filter(
          each => each.boat == circle.boat
            and (each.from_claim == claim_id or each.to_claim == claim_id)
        )
        expect member == Member {
          claim_id,
          has_signed: division.given.agreements.any(
            deal => deal.creditor == creditor or deal.behind == creditor
          ),
          ordinary,
          paid,
          moved_by: Set.of(moves.map(each => each.agreement)).keys(),
        }
      }

      canceled = division.given.agreements.filter(deal => {
        covers(deal, circle.boat)
          and payouts.any(each => each.creditor == deal.creditor)
          and payouts.any(each => each.creditor == deal.behind)
          and division.is_contradicted(deal, circle.boat)
      })

      expect circle.canceled == canceled.map(deal => Text(deal.id))
    }
  })
}

test "the random estates often have transfers, circles and canceled agreements" {
  var rng = random.new(1)
  results = List.filled_by(500, _ => settle(random_estate(edit rng)))
  expect results.count(result => result.transfers.size > 1) > 50
  expect results.count(result => result.circles.size > 0) > 50
  expect results.count(result => result.circles.any(circle => circle.canceled != [])) > 25
}
