// An agreement on the side mustn't change what the parties to other agreements are paid.
import ./estate { Estate, Money }
import ./random_estates { for_pooled_estates, for_small_and_crowded_estates }
import ./samples { agreement, amounts_paid, boat, debt, in_order, settled }
import ./settlement { Payout, Settlement, settle }

fn with_side_agreements(agreements: [Str]) -> Settlement {
  claims = [
    debt("Bank", "1", 50_000),
    debt("Yard", "2", 40_000),
    debt("Fund", "3", 45_000),
    debt("Dock", "4", 10_000),
    debt("Agent", "5", 10_000),
  ]
  usual: List<Str> = ["Bank behind Fund", "Yard behind Fund", "Bank behind Dock"]
  settle(in_order([boat("A", 90_000)], claims, usual + agreements))
}

test "a side agreement moves only its own parties' money" {
  expect amounts_paid(with_side_agreements([])) == [35_000, 0, 45_000, 10_000, 0]

  result = with_side_agreements(["Dock behind Agent"])
  expect amounts_paid(result) == [35_000, 0, 45_000, 0, 10_000]
  expect result.transfers.map(each => "{each.from_claim} {each.to_claim} {each.amount}")
    == ["Yard Fund 40000.00", "Bank Fund 5000.00", "Bank Dock 10000.00", "Dock Agent 10000.00"]
}

test "stepping behind a member of the same line sends a claim back" {
  expect amounts_paid(with_side_agreements(["Dock behind Agent", "Dock behind Fund"]))
    == [0, 40_000, 45_000, 0, 5_000]
}

test "an agreement that's canceled in a ring joins no lines" {
  expect amounts_paid(with_side_agreements([
    "Dock behind Agent", "Dock behind Fund", "Fund behind Dock",
  ])) == amounts_paid(with_side_agreements(["Dock behind Agent"]))
}

test "an agreement for another boat joins the lines only if both parties have a claim there" {
  (fund_boats, to_bank) = each<(Str, Money)>(("A", 35), ("A B", 0))
  claims = [
    debt("Bank", "1", 50),
    debt("Yard", "2", 40),
    debt("Fund", "3", 45, fund_boats),
    debt("Dock", "4", 10, "A B"),
    debt("Agent", "5", 10),
  ]
  deals = [
    "Bank behind Fund",
    "Yard behind Fund",
    "Bank behind Dock",
    "Dock behind Agent",
    "Dock behind Fund on B",
  ]
  expect settle(in_order([boat("A", 90), boat("B", 0)], claims, deals)).claims[0].paid == to_bank
}

test "a side agreement on one boat doesn't change what another boat pays" {
  claims = [
    debt("Bank", "1", 120_000, "Aurora Breeze"),
    debt("Fund", "2", 80_000, "Aurora Breeze"),
    debt("Dock", "3", 30_000, "Aurora"),
    debt("Agent", "4", 30_000, "Aurora"),
  ]
  deals = ["Bank behind Fund", "Bank behind Dock", "Dock behind Agent"]
  result = settle(in_order([boat("Aurora", 60_000), boat("Breeze", 60_000)], claims, deals))
  expect result.payouts.map(each => "{each.boat} {each.claim_id} {each.paid}") == [
    "Aurora Bank 0.00",
    "Aurora Fund 40000.00",
    "Aurora Dock 0.00",
    "Aurora Agent 20000.00",
    "Breeze Bank 20000.00",
    "Breeze Fund 40000.00",
  ]
}

test "a line hands over before both a long chain and a short one that wait for it" {
  claims = [debt("Bank", "Bank", 50), debt("Yard", "Yard", 40), debt("Fund", "Fund", 45)]
    + ["A", "B", "C", "X", "Y"].map(name => debt(name, name, 10))
  deals = [
    "Bank behind Fund", "Yard behind Fund", "Bank behind A", "A behind B", "B behind C",
    "Bank behind X", "X behind Y",
  ]
  expect amounts_paid(settle(in_order([boat("A", 90)], claims, deals)))
    == [25, 0, 45, 0, 0, 10, 0, 10]
}

test "lines that would wait for each other are one" {
  claims = ["P", "Q", "R", "S"].map(name => debt(name, name, 10_000))
    + ["X", "Y"].map(name => debt(name, name, 5_000))
  deals = ["P behind X", "R behind X", "Q behind Y", "S behind Y", "P behind S", "Q behind R"]
  expect amounts_paid(settle(in_order([boat("A", 30_000)], claims, deals)))
    == [0, 10_000, 5_000, 5_000, 5_000, 5_000]
}

test "a side agreement between claims of the same ranks doesn't move another line's odd cent" {
  // The exact shares are 999.9954, 499.9977 and 4,999.9769, and there are two odd cents.
  claims = [
    debt("bank", "mortgage", 7000),
    debt("x", "loans", 1000),
    debt("y", "loans", 500),
    debt("z", "loans", 5000),
    debt("dock", "mortgage", 100, "B"),
    debt("agent", "loans", 10, "B"),
  ]
  deals = ["bank behind x", "bank behind y", "bank behind z", "dock behind agent"]
  result = settled([boat("A", 6499.97), boat("B", 100)], claims, deals)
  expect amounts_paid(result) == [0, 999.99, 500, 4_999.98, 90, 10]
}

// This doesn't know how handovers take turns.
test "a first step behind a creditor who signed nothing else changes only those two's payouts" (
  seed: u64,
) {
  for_small_and_crowded_estates(seed, (given, before) => expect_others_unchanged(given, before))
  for_pooled_estates(seed, (given, before) => expect_others_unchanged(given, before))
}

fn expect_others_unchanged(given: Estate, before: Settlement) {
  everyone = Set.of(given.claims.map(owed => owed.creditor)).keys()
  never_behind = everyone.filter(name => given.agreements.all(deal => deal.creditor != name))
  unsigned = never_behind.filter(name => given.agreements.all(deal => deal.behind != name))
  for junior in never_behind {
    for senior in unsigned.filter(name => name != junior) {
      side = agreement("{junior} behind {senior}")
      after = settle(Estate { ..given, agreements: [side] + given.agreements })
      parties: List<Text> = [junior, senior]
      expect after.payouts_to_others(parties) == before.payouts_to_others(parties)
      expect after.claims.filter(each => not parties.has(each.creditor))
        == before.claims.filter(each => not parties.has(each.creditor))
    }
  }
}

fn Settlement.payouts_to_others(self, parties: [Text]) -> List<Payout> {
  @payouts.filter(each => not parties.has(each.creditor))
}
