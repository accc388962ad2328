// A change that's worth a cent or nothing mustn't move more than odd cents. These tests compare two
// settlements, and don't know how equals share.
import random
import ./estate { Amount, Estate, Money }
import ./random_estates { for_pooled_estates, for_round_estates, for_small_and_crowded_estates }
import ./samples { agreement, amounts_paid, boat, debt, settled, usual_classes }
import ./settlement { Settlement, settle }

// What each boat and the pool pay to each claim, and what each boat has left.
fn Settlement.cents(self) -> Map<(Text, Text), Int> {
  var cents = Map.of(@payouts, each => ((each.boat, each.claim_id), each.paid.units))
  for sold in @boats { cents[(sold.name, "")] = sold.surplus.units }
  for account in @claims { cents[("", account.id)] = account.paid.units }
  cents
}

// The cents of several rounds and handovers can add up, and these estates have few of either.
const odd_cents = 25

fn expect_only_odd_cents_moved(before: Settlement, after: Settlement) {
  now = after.cents()
  expect before.cents().filter((key, cents) => (now[key] - cents).abs() > odd_cents).is_empty()
}

fn Settlement.short_claims(self) -> Set<Text> {
  if @pool is some(pool) { Set.of(pool.dividends.map(each => each.claim_id)) } else { Set() }
}

test "listing the claims or boats in another order moves only odd cents" (seed: u64) {
  var rng = random.new(seed)
  for_round_estates(seed, (given, result) => expect_order_is_ignored(edit rng, given, result))
  for_small_and_crowded_estates(seed, (given, result) => {
    expect_order_is_ignored(edit rng, given, result)
  })

  for_pooled_estates(seed, (given, result) => {
    if given.minimum_dividend is none { expect_order_is_ignored(edit rng, given, result) }
  })
}

fn expect_order_is_ignored(edit rng: random.Rng, given: Estate, result: Settlement) {
  var shuffled = copy given
  rng.shuffle(edit shuffled.claims)
  rng.shuffle(edit shuffled.boats)
  other = settle(shuffled)

  // A claim that's a cent short takes part in the pool's rings and lines (NOTES.md, rule 16).
  if other.short_claims() != result.short_claims() and not given.agreements.is_empty() { return }
  expect_only_odd_cents_moved(result, other)
}

test "a boat that fetches a cent more or less moves only odd cents" (seed: u64) {
  for_round_estates(seed, (given, result) => {
    for at in 0..given.boats.size {
      for change in [1, -1] {
        var changed = copy given
        changed.boats[at].price = Money.units(given.boats[at].price.units + change)
        expect_only_odd_cents_moved(result, settle(changed))
      }
    }
  })
}

// This and the next are README.md's examples.
test "the odd cents of many boats add up" {
  boats = List.filled_by(50, at => boat("boat-{at}", 151.50))
  everywhere = boats.map(sold => sold.name).join(" ")
  claims = List.filled_by(300, at => debt("guest-{at}", "loans", 500, everywhere))
  expect amounts_paid(settled(boats, claims))
    == List<Amount>.filled(150, 25.50) + List<Amount>.filled(150, 25)
}

test "the odd cents of many handovers add up" {
  claims = ["x", "y", "z"].map(name => debt(name, "loans", 1_000))
    + List.filled_by(1_000, at => debt("bank/{at}", "repairs", 1))
  result = settled([boat("A", 1_000)], claims, ["bank behind x", "bank behind y", "bank behind z"])
  expect amounts_paid(result)[..3] == [340, 330, 330]
}

// This is the exception to rule 16 of NOTES.md, with README.md's example.
test "a claim that an odd cent leaves short closes a ring in the pool" {
  (first, second, to_fund) = each<(Str, Str, Amount)>(("dock", "fuel", 100), ("fuel", "dock", 0))
  result = settle(Estate {
    classes: usual_classes(),
    boats: [boat("A", 0), boat("B", 199.99), boat("C", 100)],
    claims: [
      debt("bank", "mortgage", 100),
      debt("fund", "repairs", 100),
      debt(first, "loans", 100, "B"),
      debt(second, "loans", 100, "B"),
    ],
    agreements: ["bank behind fund", "fund behind dock", "dock behind bank"].map(agreement),
    pool: :by_rank,
  })

  expect amounts_paid(result) == [100 - to_fund, to_fund, 100, 99.99]
}
