// If the ranking and the agreements leave a straight order on a boat, there's no circle to settle,
// and that order has to be respected. These tests don't know how handovers take turns.
import random
import ./divisions { Division, for_pools_as_boats }
import ./estate { Agreement, Estate, Money }
import ./random_estates { for_pooled_estates, for_small_and_crowded_estates }
import ./samples { agreement, boat, debt, usual_classes }
import ./settlement { Payout, Settlement, settle }

// A creditor's only claim. It's to be paid by its tier, and then by its ordinary rank.
data Entrant { name: Text, tier: Int, rank: Int, cents: Int }

fn Entrant.place(self) -> (Int, Int) { (@tier, @rank) }

// Returns the agreements that put the entrants in order, and some that only repeat the ranking.
fn agreements_for(edit rng: random.Rng, entrants: [Entrant]) -> List<Agreement> {
  var deals = List<Agreement>()
  for ahead in entrants {
    for behind in entrants {
      if ahead.place() < behind.place() and (ahead.rank >= behind.rank or rng.below(4) == 0) {
        deals.push(agreement("{behind.name} behind {ahead.name}"))
      }
    }
  }

  rng.shuffle(edit deals)
  deals
}

test "agreements that put the claims in a new order have them paid in that order" (seed: u64) {
  var rng = random.new(seed)
  for _ in 0..20 {
    entrants = List.filled_by(1 + rng.below(7), at => Entrant {
      name: "c{at}",
      tier: rng.below(3),
      rank: 1 + rng.below(5),
      cents: 1 + rng.below(10_000),
    })

    price = rng.below(entrants.sum(each => each.cents) + 100)
    result = settle(Estate {
      classes: usual_classes(),
      boats: [boat("A", Money.units(price))],
      claims: entrants.map(
        each => debt(each.name, "mortgage", Money.units(each.cents), date: "2026-01-0{each.rank}")
      ),
      agreements: agreements_for(edit rng, entrants),
    })

    expect result.circles == []
    for at, own in entrants {
      owed_ahead = entrants.filter(each => each.place() < own.place()).sum(each => each.cents)
      owed_here = entrants.filter(each => each.place() == own.place()).sum(each => each.cents)
      due_here = (price - owed_ahead).clamp(0, owed_here)

      // Only equals round, once for the ordinary shares and once for each transfer.
      roundings = if owed_here == own.cents { 0 } else { 1 + result.transfers.size }
      expect (result.claims[at].paid.units * owed_here - due_here * own.cents).abs()
        <= roundings * owed_here
    }
  }
}

fn has_stepped_behind(given: Estate, junior: Payout, senior: Payout) -> Bool {
  given.agreements.any(
    deal => deal.creditor == junior.creditor
      and deal.behind == senior.creditor
      and deal.covers(junior.boat)
  )
}

fn comes_before(given: Estate, a: Payout, b: Payout) -> Bool {
  has_stepped_behind(given, b, a) or (a.rank < b.rank and not has_stepped_behind(given, a, b))
}

test "on a boat with no circle, no claim loses money while one that comes after it keeps any" (
  seed: u64,
) {
  for_small_and_crowded_estates(seed, expect_straight_order_on_boats)
  for_pooled_estates(seed, expect_straight_order_on_boats)
  for_pools_as_boats(seed, expect_straight_order)
}

fn expect_straight_order_on_boats(given: Estate, result: Settlement) {
  expect_straight_order(Division.of_boats(given, result))
}

fn expect_straight_order(division: Division) {
  for name, here in division.payouts.group_by(each => each.boat) {
    if division.circles.any(circle => circle.boat == name) { continue }
    for loser in here.filter(each => each.paid < each.ordinary) {
      expect here.filter(other => comes_before(division.given, loser, other) and other.paid > 0)
        == []
    }
  }
}
