// A claim for 0.00 takes no part in any agreement, ring, line or circle.
import random
import ./estate { Claim, Estate, Money }
import ./random_estates { for_pooled_estates, for_small_and_crowded_estates }
import ./samples { amounts_paid, boat, debts, in_order }
import ./settlement { Settlement, settle }

const ring: List<Text> = ["bank behind fund", "fund behind dock", "dock behind bank"]

fn ring_through_dock(amount: Money) -> Settlement {
  claims = debts([("bank", 100), ("fund", 100), ("dock", amount)])
  settle(in_order([boat("A", 100)], claims, ring.map(words => words[..])))
}

test "a claim for nothing closes no ring, and keeps its rank and its rows" {
  result = ring_through_dock(0)
  expect amounts_paid(result) == [0, 100, 0] and result.circles == []
  expect result.idle_agreements == ring[1..]
  expect result.payouts.map(each => "{each.claim_id} {each.rank}") == ["bank 1", "fund 2", "dock 3"]
}

test "a claim for a cent closes a ring" {
  result = ring_through_dock(0.01)
  expect amounts_paid(result) == [100, 0, 0]
    and result.circles.map(circle => circle.canceled) == [ring]
}

test "a claim for nothing joins no line, and sends nobody back in one" {
  // With a claim of 10, the dock would be in the line, and the bank would pay first.
  claims = debts([("bank", 50), ("yard", 50), ("fund", 30), ("dock", 0)])
  deals = ["bank behind fund", "yard behind fund", "bank behind dock", "dock behind fund"]
  expect amounts_paid(settle(in_order([boat("A", 100)], claims, deals))) == [50, 20, 30, 0]
}

test "a claim for nothing makes no circle, and is no member of one" {
  (boats, deal) = ([boat("A", 100)], ["bank behind fund"])
  three = debts([("bank", 100), ("dock", 0), ("fund", 100)])
  expect settle(in_order(boats, three, deal)).circles == []

  four = debts([("bank", 100), ("dock", 0), ("yard", 5), ("fund", 100)])
  result = settle(in_order(boats, four, deal))
  expect result.circles.map(circle => circle.members.map(each => each.claim_id).join(" "))
    == ["bank yard fund"]
}

test "adding a claim for nothing changes no payment, transfer or circle" (seed: u64) {
  var rng = random.new(seed)
  for_small_and_crowded_estates(seed, (given, result) => expect_no_change(edit rng, given, result))
  for_pooled_estates(seed, (given, result) => expect_no_change(edit rng, given, result))
}

// The new claim has one claim's creditor, and another's rank and boats.
fn expect_no_change(edit rng: random.Rng, given: Estate, before: Settlement) {
  count = given.claims.size
  creditor = given.claims[rng.below(count)].creditor
  nil = Claim { ..given.claims[rng.below(count)], id: "nil", creditor, amount: 0 }
  var changed = copy given
  changed.claims.insert(rng.below(count + 1), nil)

  var after = settle(changed)
  after.claims.retain(account => account.id != "nil")
  after.payouts.retain(payout => payout.claim_id != "nil")
  expect after == before
}
