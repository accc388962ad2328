// Tries NOTES.md's rules on circles, on random boats and pools.
import random
import ./circles { Member }
import ./circle_search { circles_among, deal_between, precedes }
import ./divisions { Division, covers, for_boats_and_pools }
import ./random_estates { random_estate_with_neighbors }
import ./settlement { Payout, settle }

test "circles of any length are reported in order of payment, and nothing else is" (seed: u64) {
  for_boats_and_pools(seed, expect_circles_of_the_search)

  var rng = random.new(seed)
  for _ in 0..10 { expect_circles_of_the_search(pool_of_neighbors(edit rng)) }
}

fn expect_circles_of_the_search(division: Division) {
  var expected = List<(Text, List<Text>)>()
  for name, here in division.taking_part.group_by(each => each.boat) {
    expected.extend(circles_among(division, here).map(ids => (name, ids)))
  }

  found = division.circles.map(circle => (circle.boat, circle.members.map(each => each.claim_id)))
  expect found == expected
}

fn pool_of_neighbors(edit rng: random.Rng) -> Division {
  given = random_estate_with_neighbors(edit rng)
  Division.of_pool(given, settle(given))
}

test "the pools of neighbors often have a circle through a passed-over claim after another" {
  var rng = random.new(1)
  later = List
    .filled_by(500, _ => pool_of_neighbors(edit rng).circles)
    .flat_map(found => found.last_items(max(found.size - 1, 0)))
  expect later.count(circle => circle.links.any(link => link.reason == :passed_over)) > 25
}

fn payout_of(division: Division, id: Str, boat_name: Str) -> Payout {
  division.payouts.first_where(each => each.claim_id == id and each.boat == boat_name)
    else panic("no such payout")
}

test "a circle's links go round it, and each gives the true reason" (seed: u64) {
  for_boats_and_pools(seed, division => {
    for circle in division.circles {
      expect circle.links.any(link => link.reason is :agreement(_))
      for at, link in circle.links {
        expect link.behind == circle.links[(at + 1) % circle.links.size].ahead
        expect circle.members.any(member => member.claim_id == link.ahead)

        ahead = payout_of(division, link.ahead, circle.boat)
        behind = payout_of(division, link.behind, circle.boat)
        if not precedes(division, ahead, behind) {
          expect link.reason == :passed_over and deal_between(division, behind, ahead) is none
          expect ahead.ordinary > 0 and division.passed_over.has(link.behind)
        } else if deal_between(division, ahead, behind) is some(deal) {
          expect link.reason == :agreement(deal.id)
        } else if division.outranks(ahead, behind) {
          expect link.reason == :higher_rank
        } else {
          expect link.reason == :equal_rank
        }
      }
    }
  })
}

test "a circle says what became of each member, and which of its agreements were canceled" (
  seed: u64,
) {
  for_boats_and_pools(seed, division => {
    for circle in division.circles {
      payouts = circle.members.map(member => payout_of(division, member.claim_id, circle.boat))
      for at, member in circle.members {
        Payout { claim_id, creditor, ordinary, paid, .. } = payouts[at]
        moves = division.transfers.filter(
          each => each.boat == circle.boat
            and (each.from_claim == claim_id or each.to_claim == claim_id)
        )
        expect member == Member {
          claim_id,
          has_signed: division.given.agreements.any(
            deal => deal.creditor == creditor or deal.behind == creditor
          ),
          ordinary,
          paid,
          moved_by: Set.of(moves.map(each => each.agreement)).keys(),
        }
      }

      canceled = division.given.agreements.filter(deal => {
        covers(deal, circle.boat)
          and payouts.any(each => each.creditor == deal.creditor)
          and payouts.any(each => each.creditor == deal.behind)
          and division.is_contradicted(deal, circle.boat)
      })

      expect circle.canceled == canceled.map(deal => Text(deal.id))
    }
  })
}
