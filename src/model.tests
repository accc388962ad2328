// A slow, plain version of the payouts, written from NOTES.md. It decides every cent and the order
// of the transfers, which the proofs leave open. It calls none of the library's helpers. The
// pool's part is in pool_model.tests.
import ./estate { Agreement, Claim, Estate }
import ./random_estates { for_small_and_crowded_estates }
import ./settlement { Settlement, Transfer }

// Money on a boat: its proceeds if `holder` is none, or else what that claim has been paid from it.
// The pool is numbered after the last boat.
pub data Pot { boat: Int, holder: Int? }

// A way for a claim to be paid.
pub data Tap { pot: Pot, debt: Int, agreement: Text = "" }

pub type Model {
  pub readonly given: Estate,
  cents: Map<Pot, Int> = Map(),
  pub readonly needs: List<Int>,
  moves: List<Text> = [],
  stage_ends: List<Size> = [],
}

pub fn positions(size: Size) -> List<Int> { List.filled_by(size, at => at) }

// The odd cents go to the largest fractions, and then to the first listed.
pub fn pro_rata(total: Int, weights: [Int]) -> List<Int> {
  whole = weights.sum(weight => i128(weight))
  var parts = weights.map(weight => Int(i128(total) * weight / whole))
  by_fraction = positions(weights.size).sorted_by(at => -(i128(total) * weights[at] % whole))
  odd_cents = total - parts.sum()
  for at in by_fraction[..odd_cents] { parts[at] += 1 }

  parts
}

pub fn Model.cents_in(self, pot: Pot) -> Int { @cents.get(pot) else 0 }

pub fn Model.pay(edit self, tap: Tap, amount: Int) {
  @cents.get_or_insert(tap.pot, 0) -= amount
  @cents.get_or_insert(Pot { boat: tap.pot.boat, holder: tap.debt }, 0) += amount
  @needs[tap.debt] -= amount
}

fn Model.record(edit self, tap: Tap, amount: Int) {
  if amount > 0 and tap.pot.holder is some(giver) {
    claims = @given.claims
    boat = @given.boats.get(tap.pot.boat)?.name else "the pool"
    @moves.push("{boat} {tap.agreement} {claims[giver].id} {claims[tap.debt].id} {amount}")
  }
}

// Shares pro rata, but gives none more than its limit. It takes out one of those at a time.
fn pro_rata_up_to(total: Int, weights: [Int], limits: [Int]) -> List<Int> {
  whole = weights.sum(weight => i128(weight))
  if whole == 0 { return weights }
  at = positions(weights.size)
      .find_where(at => weights[at] > 0 and i128(total) * weights[at] / whole >= limits[at])
    else return pro_rata(total, weights)

  var others = copy weights
  others[at] = 0
  var parts = pro_rata_up_to(total - limits[at], others, limits)
  parts[at] = limits[at]
  parts
}

fn Model.share_among_equals(edit self, taps: [Tap]) {
  at_first = copy @needs
  var totals = Map<Tap, Int>(), is_first = true
  loop {
    open = taps.filter(tap => @cents_in(tap.pot) > 0 and @needs[tap.debt] > 0)
    if open.is_empty() { break }
    offers = open.map(tap => {
      rivals = open.filter(other => other.pot == tap.pot)
      weights = rivals.map(other => at_first[other.debt])
      parts = if is_first {
        pro_rata(@cents_in(tap.pot), weights)
      } else {
        pro_rata_up_to(@cents_in(tap.pot), weights, rivals.map(other => @needs[other.debt]))
      }

      parts[rivals.find(tap) else panic("it's there")]
    })

    for debt, own in positions(open.size).group_by(at => open[at].debt) {
      offered = own.map(at => offers[at])
      taken = if offered.sum() > @needs[debt] { pro_rata(@needs[debt], offered) } else { offered }
      for nth, at in own {
        @pay(open[at], taken[nth])
        totals.get_or_insert(open[at], 0) += taken[nth]
      }
    }

    is_first = false
  }

  for tap, amount in totals { @record(tap, amount) }
}

// A claim with a lower place is paid sooner.
fn place(given: Estate, owed: Claim) -> (Int, Int) {
  class = given.classes.find_where(each => each.name == owed.class) else panic("no such class")
  date = owed.date else panic("every claim here has a date")
  digits = Int(date.year) * 10_000 + Int(date.month) * 100 + Int(date.day)
  match given.classes[class].order {
    :pro_rata => (class, 0)
    :oldest_first => (class, digits)
    :newest_first => (class, -digits)
  }
}

pub fn ranks(given: Estate) -> List<Int> {
  places = given.claims.map(owed => place(given, owed))
  places.map(own => 1 + Set.of(places.filter(other => other < own)).size)
}

fn claims_on(given: Estate, boat: Int) -> List<Int> {
  positions(given.claims.size).filter(debt => given.claims[debt].boats.has(given.boats[boat].name))
}

pub fn pay_ordinary_shares(given: Estate) -> Model {
  var model = Model { given, needs: given.claims.map(owed => owed.amount.units) }
  for boat, sold in given.boats {
    model.cents[Pot { boat, holder: none }] = max(sold.price.units - sold.costs.units, 0)
  }

  rank_of = ranks(given)
  for rank in 1..=given.claims.size {
    model.share_among_equals(positions(given.boats.size).flat_map(boat => {
      claims_on(given, boat)
        .filter(debt => rank_of[debt] == rank)
        .map(debt => Tap { pot: Pot { boat, holder: none }, debt })
    }))
  }

  model
}

// A boat or the pool, with the claims on it that are owed something, and the agreements that cover
// it.
pub data Site { boat: Int, claims: List<Int>, agreements: List<Agreement> }

pub fn fleet_of(given: Estate) -> List<Site> {
  positions(given.boats.size).map(boat => Site {
    boat,
    claims: claims_on(given, boat).filter(debt => given.claims[debt].amount > 0),
    agreements: given.agreements.filter(each => if each.boats is some(names) {
      names.has(given.boats[boat].name)
    } else {
      true
    }),
  })
}

// An agreement on a boat where it acts.
data Deal { id: Text, boat: Int, junior: Text, senior: Text }

fn deals_of(given: Estate, sites: [Site]) -> List<Deal> {
  var deals = List<Deal>()
  for site in sites {
    present = site.claims.map(debt => given.claims[debt].creditor)
    for agreement in site.agreements {
      Agreement { id, creditor, behind, .. } = agreement
      if present.has(creditor) and present.has(behind) {
        deals.push(Deal { id, boat: site.boat, junior: creditor, senior: behind })
      }
    }
  }

  deals
}

fn leads_to(deals: [Deal], start: Text, goal: Text) -> Bool {
  var reached = Set<Text>.of([start])
  for _ in deals {
    for deal in deals {
      if reached.has(deal.junior) { reached.add(deal.senior) }
    }
  }

  reached.has(goal)
}

fn is_in_ring(deals: [Deal], deal: Deal) -> Bool { leads_to(deals, deal.senior, deal.junior) }

// Returns the taps of the agreements that aren't in a ring.
fn agreed_taps(given: Estate, sites: [Site]) -> List<Tap> {
  deals = deals_of(given, sites)
  standing =
    deals.filter(deal => not is_in_ring(deals.filter(other => other.boat == deal.boat), deal))

  var taps = List<Tap>()
  for site in sites {
    boat = site.boat
    for holder in site.claims {
      for debt in site.claims {
        (junior, senior) = (given.claims[holder].creditor, given.claims[debt].creditor)
        deal = standing.first_where(
          each => each.boat == boat and each.junior == junior and each.senior == senior
        ) else continue
        taps.push(Tap { pot: Pot { boat, holder }, debt, agreement: deal.id })
      }
    }
  }

  taps
}

fn giver(tap: Tap) -> Int { tap.pot.holder else panic("a claim holds this pot") }

// Returns the taps by the place of their pots in the line, from the front.
fn lined_up(taps: [Tap], rank_of: [Int]) -> List<List<Tap>> {
  waiting = taps
    .filter(tap => taps.any(other => other.pot == Pot { boat: tap.pot.boat, holder: tap.debt }))
    .map(tap => tap.pot)
  ready = taps.filter(tap => not waiting.has(tap.pot))
  highest = ready.map(tap => rank_of[giver(tap)]).min() else return []
  front = ready.filter(tap => rank_of[giver(tap)] == highest)
  [front] + lined_up(taps.filter(tap => not front.has(tap)), rank_of)
}

// The taps of the creditors in one line.
data Line { taps: List<Tap>, members: Set<Text>, let_ahead: Set<Text> }

fn Line.joined(self, other: Line) -> Line {
  Line {
    taps: @taps + other.taps,
    members: @members.union(other.members),
    let_ahead: @let_ahead.union(other.let_ahead),
  }
}

fn Line.made(self, given: Estate, moved: Transfer) -> Bool {
  given.claims.any(owed => owed.id == moved.from_claim and @members.has(owed.creditor))
}

// Whether `later` would wait for `sooner`, directly or through other lines.
fn waits_for(lines: [Line], later: Line, sooner: Line) -> Bool {
  var handed_to = copy sooner.let_ahead
  for _ in lines {
    for line in lines {
      if line.members.has_any(handed_to) { handed_to.add_all(line.let_ahead) }
    }
  }

  later.members.has_any(handed_to)
}

// Joins two lines at a time, until no two are the same.
fn joined_where(lines: [Line], are_one: fn(Line, Line) -> Bool) -> List<Line> {
  for a in lines {
    b = lines.first_where(other => other != a and are_one(a, other)) else continue
    return joined_where(lines.filter(other => other != a and other != b) + [a.joined(b)], are_one)
  }

  copy lines
}

fn lines_of(given: Estate, sites: [Site]) -> List<Line> {
  singles = agreed_taps(given, sites).map(tap => Line {
    taps: [tap],
    members: Set<Text>.of([given.claims[giver(tap)].creditor]),
    let_ahead: Set<Text>.of([given.claims[tap.debt].creditor]),
  })

  lines = joined_where(
    singles,
    (a, b) => a.let_ahead.has_any(b.let_ahead) or a.members.has_any(b.members),
  )
  joined_where(lines, (a, b) => waits_for(lines, a, b) and waits_for(lines, b, a))
}

// Afterward, `moves` and `stage_ends` have just this line's.
fn Model.hand_over(edit self, line: Line, rank_of: [Int]) {
  @moves.clear()
  @stage_ends.clear()

  var stages = Map<(Int, Int), List<Tap>>()
  in_order = line.taps.sorted_by(tap => (tap.pot.boat, giver(tap), tap.debt))
  for turn, taps in lined_up(in_order, rank_of).reversed() {
    for tap in taps {
      stages.get_or_insert((turn, rank_of[tap.debt]), []).push(tap)
    }
  }

  for stage in stages.keys().sorted() {
    @share_among_equals(stages[stage])
    @stage_ends.push(@moves.size)
  }
}

// Carries out the agreements on these sites, and expects the same transfers as were `made`.
pub fn Model.expect_transfers(edit self, sites: [Site], rank_of: [Int], made: [Transfer]) {
  var waiting = lines_of(@given, sites), count = 0
  while not waiting.is_empty() {
    next = waiting.find_where(
      line => waiting.all(other => other == line or not waits_for(waiting, line, other))
    ) else panic("lines that wait for each other are one")
    line = waiting.remove(next)
    @hand_over(line, rank_of)

    // Transfers among equals are made at once, so they may be listed in any order.
    moves = made
      .filter(each => line.made(@given, each))
      .map(
        each => "{each.boat} {each.agreement} {each.from_claim} {each.to_claim} {each.amount.units}"
      )
    expect moves.size == @moves.size
    for end in @stage_ends { expect moves[..end].sorted() == @moves[..end].sorted() }
    count += moves.size
  }

  expect made.size == count
}

pub fn Model.expect_payouts(self, ordinary: Model, result: Settlement) {
  rank_of = ranks(@given)
  var expected = List<Text>()
  for boat, sold in @given.boats {
    for debt in claims_on(@given, boat).sorted_by(at => rank_of[at]) {
      pot = Pot { boat, holder: debt }
      expected.push(
        "{sold.name} {@given.claims[debt].id} {rank_of[debt]} {ordinary.cents_in(pot)} {@cents_in(pot)}"
      )
    }
  }

  expect result.payouts.map(
    each => "{each.boat} {each.claim_id} {each.rank} {each.ordinary.units} {each.paid.units}"
  ) == expected
}

test "every payout and transfer is the plain version's" (seed: u64) {
  for_small_and_crowded_estates(seed, (given, result) => {
    ordinary = pay_ordinary_shares(given)
    var model = copy ordinary
    model.expect_transfers(fleet_of(given), ranks(given), result.transfers)
    model.expect_payouts(ordinary, result)
  })
}

test "a line hands over completely before one that waits for it starts" (seed: u64) {
  for_small_and_crowded_estates(seed, (given, result) => {
    lines = lines_of(given, fleet_of(given))
    turns = result.transfers.map(moved => {
      lines.find_where(line => line.made(given, moved)) else panic("every giver is in a line")
    })

    for at, turn in turns {
      expect turns[at..].all(next => next == turn or not waits_for(lines, lines[turn], lines[next]))
    }
  })
}

test "with no chain, the transfers are listed from the lowest giver, and to the highest claim" (
  seed: u64,
) {
  for_small_and_crowded_estates(seed, (given, result) => {
    lines = lines_of(given, fleet_of(given))
    if lines.any(line => lines.any(other => line.let_ahead.has_any(other.members))) { return }
    rank_of = Map.of(result.payouts, each => (each.claim_id, each.rank))
    expect result.transfers
      .map(each => (-rank_of[each.from_claim], rank_of[each.to_claim]))
      .is_sorted()
  })
}
