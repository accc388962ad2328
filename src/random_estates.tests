// Makes small random estates, for tests to try their rules on.
import random
import ./estate { Agreement, Claim, Estate, Money, PoolRule }
import ./samples { agreement, boat, debt, pool_of, usual_classes, usual_estate, with_giver }
import ./settlement { Settlement, settle }

// How many of each an estate may have.
pub data Limits { creditors: Int = 6, claims: Int = 9, agreements: Int = 6 }

// It takes a crowd to have several lines of creditors, and lines that wait for each other.
const crowded = Limits { creditors: 12, claims: 18, agreements: 14 }

// There are few boats, creditors and dates, so that ties, chains and rings are common. Amounts of a
// few cents show up rounding, and huge ones show up overflow.
pub fn random_estate(edit rng: random.Rng, most: Limits = Limits {}) -> Estate {
  scale = [6, 10_000, 1 << 61][rng.below(3)]
  fleet = ["A", "B", "C"].first_items(1 + rng.below(3)).map(name => Text(name))
  classes = usual_classes()

  var boats = fleet.map(name => boat(name, 0))
  for edit each in boats {
    each.price = Money.units(rng.below(2 * scale) / 2 + rng.below(scale / 4))
    each.costs = Money.units(rng.below(scale / 3))
  }

  var claims = List<Claim>()
  for at in 0..1 + rng.below(most.claims) {
    id = "c{rng.below(most.creditors)}/{at}"
    class = classes[rng.below(classes.size)].name
    amount = Money.units(rng.below(scale) / (1 + rng.below(3)))
    named = some_of(edit rng, fleet).join(" ")
    claims.push(debt(id, class, amount, named, "2026-01-0{1 + rng.below(3)}"))
  }

  count = rng.below(most.agreements + 1)
  agreements = random_agreements(edit rng, count, claims, may_list: fleet)
  Estate { classes, boats, claims, agreements }
}

// Draws this many, and drops those in which a creditor would step behind itself. If there are boats
// that they `may_list`, a third of them list some.
fn random_agreements(
  edit rng: random.Rng,
  count: Int,
  claims: [Claim],
  may_list: [Text],
) -> List<Agreement> {
  var agreements = List<Agreement>()
  for at in 0..count {
    creditor = claims[rng.below(claims.size)].creditor
    behind = claims[rng.below(claims.size)].creditor
    var deal = Agreement { id: "deed {at}", creditor, behind }
    if not may_list.is_empty() and rng.below(3) == 0 {
      deal.boats = some_of(edit rng, may_list).map(name => name)
    }

    if creditor != behind { agreements.push(deal) }
  }

  agreements
}

fn some_of(edit rng: random.Rng, names: [Text]) -> List<Text> {
  var shuffled = copy names
  rng.shuffle(edit shuffled)
  shuffled.first_items(1 + rng.below(names.size))
}

pub fn for_random_estates(seed: u64, check: fn(Estate, Settlement)) {
  var rng = random.new(seed)
  for _ in 0..20 {
    given = random_estate(edit rng)
    check(given, settle(given))
  }
}

pub fn for_small_and_crowded_estates(seed: u64, check: fn(Estate, Settlement)) {
  for_random_estates(seed, check)

  var rng = random.new(seed)
  for _ in 0..20 {
    given = random_estate(edit rng, crowded)
    check(given, settle(given))
  }
}

// Tries equal claims in round amounts, so that one is often offered just what it lacks. They're
// paid in ordinary shares, and then by a higher claim that steps behind them all.
pub fn for_round_estates(seed: u64, check: fn(Estate, Settlement)) {
  var rng = random.new(seed)
  fleet = ["A", "B", "C", "D"].map(name => Text(name))
  for _ in 0..10 {
    boats = fleet.map(name => boat(name, Money.units(10_000_000 * (1 + rng.below(4)))))
    claims = List.filled_by(3 + rng.below(5), at => {
      named = some_of(edit rng, fleet).first_items(2).join(" ")
      debt("c{at}", "loans", Money.units(10_000_000 * (1 + rng.below(2))), named)
    })

    given = usual_estate(boats, claims)
    check(given, settle(given))

    handed = with_giver(given, 2_000_000)
    check(handed, settle(handed))
  }
}

// Part of each price moves to a boat that no claim is against. Otherwise there'd seldom be a
// surplus while claims and costs are unpaid.
pub fn random_pooled_estate(edit rng: random.Rng, most: Limits = Limits {}) -> Estate {
  var given = random_estate(edit rng, most)
  var spare = boat("Pool", 0)
  for edit each in given.boats {
    moved = Money.units(each.price.units / 3 * rng.below(4))
    each.price -= moved
    spare.price += moved
  }

  given.boats.push(spare)
  given.pool = PoolRule.all[rng.below(2)]
  given
}

// The minimum is one of the ordinary dividends, a cent more, or any amount up to that.
pub fn with_random_minimum(edit rng: random.Rng, given: Estate) -> Estate {
  dividends =
    pool_of(settle(given)).dividends.map(each => each.ordinary.units).filter(cents => cents > 0)
  near = rng.choice(dividends) else 0
  Estate {
    ..given,
    minimum_dividend: Money.units([near, near + 1, rng.below(near + 2)][rng.below(3)]),
  }
}

// A pool by rank that pays most of the claims. Half are under its minimum, so their dividends often
// go to lower ranks, and what those don't need comes back.
pub fn random_estate_with_small_claims(edit rng: random.Rng) -> Estate {
  claims = List.filled_by(3 + rng.below(5), at => {
    amount = Money.units([1_000, 2_000, 3_000, 10_000][rng.below(4)])
    debt("c{rng.below(8)}/{at}", "mortgage", amount, date: "2026-01-0{1 + rng.below(9)}")
  })

  count = 1 + rng.below(4)
  agreements = random_agreements(edit rng, count, claims, may_list: [])
  pool_with_minimum(edit rng, claims, agreements)
}

// A pool by rank whose claims come in threes, so there are often several separate circles. In each
// three, the first steps behind one of the others.
pub fn random_estate_with_neighbors(edit rng: random.Rng) -> Estate {
  var day = 1
  claims = List.filled_by(12, at => {
    if rng.below(8) > 0 { day += 1 }
    amount: Money = if rng.below(4) == 0 { 20 } else { 500 }
    debt("c{at}", "mortgage", amount, date: "2026-01-{day.zero_pad(2)}")
  })

  agreements = [0, 3, 6, 9].map(at => agreement("c{at} behind c{at + 1 + rng.below(2)}"))
  pool_with_minimum(edit rng, claims, agreements)
}

// The pool pays half the claims' total or more, and has a minimum of 25.
fn pool_with_minimum(edit rng: random.Rng, claims: [Claim], agreements: [Agreement]) -> Estate {
  total = Money.units(claims.sum(owed => owed.amount.units) * (5 + rng.below(6)) / 10)
  Estate {
    classes: usual_classes(),
    boats: [boat("A", 0), boat("B", total)],
    claims,
    agreements,
    pool: :by_rank,
    minimum_dividend: 25,
  }
}

// Tries each estate with no minimum dividend, and then with one. Then it tries some with small
// claims.
pub fn for_pooled_estates(seed: u64, check: fn(Estate, Settlement)) {
  var rng = random.new(seed)
  for most in [Limits {}, crowded] {
    for _ in 0..10 {
      given = random_pooled_estate(edit rng, most)
      check(given, settle(given))

      with_minimum = with_random_minimum(edit rng, given)
      check(with_minimum, settle(with_minimum))
    }
  }

  for _ in 0..20 {
    given = random_estate_with_small_claims(edit rng)
    check(given, settle(given))
  }
}
