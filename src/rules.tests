// Tries NOTES.md's rules on money, on random estates. The checks read only the estate and the
// settlement, and call none of the library's helpers. Those on circles are in circle_rules.tests.
import random
import ./divisions { Division, covers, for_boats_and_pools, for_pools_as_boats, for_random_boats }
import ./estate { Amount, Estate, Money }
import ./random_estates { for_random_estates, for_small_and_crowded_estates, random_estate }
import ./samples { amounts_paid, boat, debt, usual_estate }
import ./settlement { Payout, settle }

test "costs, payouts and surplus equal each price" (seed: u64) {
  for_random_estates(seed, (given, result) => {
    for at, sold in given.boats {
      account = result.boats[at]
      paid = result.payouts.filter(each => each.boat == sold.name).sum(each => each.paid)
      expect account.costs + paid + account.surplus == sold.price
      expect account.costs + account.unpaid_costs == sold.costs
      expect account.unpaid_costs == 0 or account.costs == sold.price
    }
  })
}

test "a claim is paid at most once, and only by its own boats" (seed: u64) {
  for_random_estates(seed, (given, result) => {
    division = Division.of_boats(given, result)
    for at, owed in given.claims {
      payouts = result.payouts.filter(each => each.claim_id == owed.id)
      paid = payouts.sum(each => each.paid)
      expect paid <= owed.amount and division.shortfall(owed) >= 0
      expect result.claims[at].paid == paid and result.claims[at].unpaid == owed.amount - paid
      expect payouts.map(each => each.boat).sorted() == owed.boats.map(name => Text(name)).sorted()
    }
  })
}

test "agreements neither help nor harm anyone who didn't sign" (seed: u64) {
  for_random_estates(seed, (given, result) => {
    without = settle(Estate { ..given, agreements: [] })
    expect result.boats == without.boats
    for at, payout in result.payouts {
      expect payout.ordinary == without.payouts[at].paid
      if given.agreements.all(deal => deal.creditor != payout.creditor) {
        expect payout.paid >= payout.ordinary
      }

      if given.agreements.all(deal => deal.behind != payout.creditor) {
        expect payout.paid <= payout.ordinary
      }
    }
  })
}

test "no ordinary share or surplus is paid past a claim that's short" (seed: u64) {
  for_random_estates(seed, (given, result) => {
    division = Division.of_boats(given, result)
    for payout in result.payouts {
      if not is_short(division, payout) { continue }
      expect result.boats.all(account => account.name != payout.boat or account.surplus == 0)
      for other in result.payouts {
        if other.boat == payout.boat and division.outranks(payout, other) {
          expect other.ordinary == 0
        }
      }
    }
  })
}

test "equals who are both short get the same rate from a boat, odd cents apart" (seed: u64) {
  for_random_boats(seed, expect_same_rates)
}

test "the rates are the same even if odd cents pay some equals in full" {
  amounts: List<Money> = [10, 0.02, 0.02, 0.02, 0.02, 0.01, 0.01, 0.01, 0.01]
  claims = List.filled_by(amounts.size, at => debt("c{at}", "loans", amounts[at]))
  given = usual_estate([boat("A", 5.07)], claims)
  expect_same_rates(Division.of_boats(given, settle(given)))
}

test "the rates are the same even if one claim wins the odd cent of every offer" {
  small = List.filled_by(4, at => debt("small/{at}", "loans", 0.03))
  given = usual_estate(
    [boat("A", 1.06), boat("B", 1_000)],
    [debt("large", "loans", 2)] + small + [debt("bank", "loans", 0.28, "A B")],
  )
  result = settle(given)
  expect amounts_paid(result) == [1.02, 0.01, 0.01, 0.01, 0.01, 0.28]
  expect_same_rates(Division.of_boats(given, result))
}

fn expect_same_rates(division: Division) {
  for payout in division.payouts.filter(each => is_short(division, each)) {
    equals = division.taking_part.filter(each => {
      each.boat == payout.boat
        and not division.outranks(payout, each)
        and not division.outranks(each, payout)
    })

    (paid, owed) = (i128(payout.ordinary.units), cents_owed(division, payout))
    in_full = equals.filter(each => not is_short(division, each))
    if in_full.all(each => division.claim_of(each).boats.size == 1) {
      // Every offer was taken whole, so the boat was divided once, and that's exact to the cent.
      exact = owed * equals.sum(each => i128(each.ordinary.units))
      whole = equals.sum(each => cents_owed(division, each))
      expect exact / whole <= paid <= (exact + whole - 1) / whole
    } else {
      // The boat makes a later offer only after one more claim is paid in full. Each offer is at
      // one rate for all, and is less than a cent out.
      offers = 1 + in_full.size
      for other in equals.filter(each => is_short(division, each)) {
        expect (paid - offers) * cents_owed(division, other)
          < (i128(other.ordinary.units) + offers) * owed
      }
    }
  }
}

fn is_short(division: Division, payout: Payout) -> Bool {
  division.shortfall(division.claim_of(payout)) > 0
}

fn cents_owed(division: Division, payout: Payout) -> i128 { division.claim_of(payout).amount.units }

fn received(division: Division, id: Str) -> Amount {
  division.transfers.filter(each => each.to_claim == id).sum(each => each.amount)
}

test "the transfers account for every change, and each is between an agreement's parties" (
  seed: u64,
) {
  for_boats_and_pools(seed, division => {
    for payout in division.payouts {
      here = division.transfers.filter(each => each.boat == payout.boat)
      got = here.filter(each => each.to_claim == payout.claim_id).sum(each => each.amount)
      gave = here.filter(each => each.from_claim == payout.claim_id).sum(each => each.amount)
      expect payout.paid == payout.ordinary + got - gave
      expect received(division, payout.claim_id) <= division.shortfall(division.claim_of(payout))
    }

    for moved in division.transfers {
      deal = division.given.agreements.first_where(each => each.id == moved.agreement)
        else panic("no such id")
      expect moved.amount > 0 and covers(deal, moved.boat)
      expect division.payouts_to(deal.creditor, moved.boat)
        .any(each => each.claim_id == moved.from_claim)
      expect division.payouts_to(deal.behind, moved.boat)
        .any(each => each.claim_id == moved.to_claim)
      expect not division.is_contradicted(deal, moved.boat)
    }
  })
}

test "the idle agreements are those that moved no money, as they were listed" (seed: u64) {
  for_random_estates(seed, (given, result) => {
    idle = given.agreements.filter(deal => result.transfers.all(each => each.agreement != deal.id))
    expect result.idle_agreements == idle.map(deal => Text(deal.id))
  })
}

test "every promise is kept, or else reported as canceled" (seed: u64) {
  for_small_and_crowded_estates(seed, (given, result) => {
    expect_promises_kept(Division.of_boats(given, result))
  })

  for_pools_as_boats(seed, expect_promises_kept)
}

fn expect_promises_kept(division: Division) {
  for deal in division.given.agreements {
    for sold in division.given.boats {
      juniors = division.payouts_to(deal.creditor, sold.name)
      seniors = division.payouts_to(deal.behind, sold.name)
      if not covers(deal, sold.name) or juniors == [] or seniors == [] { continue }

      is_canceled =
        division.circles.any(each => each.boat == sold.name and each.canceled.has(deal.id))
      expect is_canceled == division.is_contradicted(deal, sold.name)
      if is_canceled or juniors.all(each => each.paid == 0) { continue }
      for senior in seniors {
        expect received(division, senior.claim_id) == division.shortfall(division.claim_of(senior))
      }
    }
  }
}

test "the random estates often have transfers, circles and canceled agreements" {
  var rng = random.new(1)
  results = List.filled_by(500, _ => settle(random_estate(edit rng)))
  expect results.count(result => result.transfers.size > 1) > 50
  expect results.count(result => result.circles.size > 0) > 50
  expect results.count(result => result.circles.any(circle => circle.canceled != [])) > 25
}
