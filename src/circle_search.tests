// A slow, plain search for circles, written from NOTES.md. It compares every pair of claims, and
// calls none of the library's helpers.
import ./divisions { Division, covers }
import ./estate { Agreement }
import ./settlement { Payout }

// Returns the ids in each circle among one boat's claims. The circles are in the order in which the
// ranks and the agreements would pay their first members. In a tie, they're in the order that the
// minimum leaves.
pub fn circles_among(division: Division, here: [Payout]) -> List<List<Text>> {
  usual = knots(division, here, (a, b) => precedes(division, a, b))
  in_play = here.filter(
    a => not is_paid_last(division, a) or here.any(b => deal_between(division, a, b) is not none)
  )
  added = knots(division, in_play, (a, b) => precedes_as_paid(division, a, b))
    .filter(ids => not usual.any(known => ids.all(id => known.has(id))))

  reaches = reach(here, (a, b) => precedes(division, a, b))
  joined(here, added + usual).sorted_by(ids => {
    first = here.find_where(each => each.claim_id == ids[0]) else panic("it's on this boat")
    reaches[first].count(is_reached => not is_reached)
  })
}

// Returns the first agreement that lets `ahead` pass `behind` on their boat.
pub fn deal_between(division: Division, ahead: Payout, behind: Payout) -> Agreement? {
  division.given.agreements.first_where(
    deal => covers(deal, ahead.boat)
      and deal.behind == ahead.creditor
      and deal.creditor == behind.creditor
  )
}

// Whether `a` mustn't be paid after `b`, on their boat.
pub fn precedes(division: Division, a: Payout, b: Payout) -> Bool {
  if deal_between(division, a, b) is not none { return true }
  deal_between(division, b, a) is none and not division.outranks(b, a)
}

// Whether a minimum has put this claim after the others, in the pool's circles.
fn is_paid_last(division: Division, payout: Payout) -> Bool {
  listed = division.passed_over
  listed != []
    and (payout.ordinary == 0 or (listed.has(payout.claim_id) and payout.paid >= payout.ordinary))
}

// This is `precedes`, if the claims that are paid last rank below all the others.
fn precedes_as_paid(division: Division, a: Payout, b: Payout) -> Bool {
  is_agreed = deal_between(division, a, b) is not none or deal_between(division, b, a) is not none
  if is_agreed or is_paid_last(division, a) == is_paid_last(division, b) {
    return precedes(division, a, b)
  }

  is_paid_last(division, b)
}

// Returns whether each claim comes before each other, by way of any others.
fn reach(here: [Payout], is_step: fn(Payout, Payout) -> Bool) -> List<List<Bool>> {
  var reaches = here.map(a => here.map(b => is_step(a, b)))
  for via in 0..here.size {
    for a in 0..here.size {
      for b in 0..here.size {
        if reaches[a][via] and reaches[via][b] { reaches[a][b] = true }
      }
    }
  }

  reaches
}

// Returns the largest groups of a boat's claims that all come before each other, and have an
// agreement among them. They're in order of payment.
fn knots(
  division: Division,
  here: [Payout],
  is_step: fn(Payout, Payout) -> Bool,
) -> List<List<Text>> {
  reaches = reach(here, is_step)
  everyone = List.filled_by(here.size, at => at)
  groups = everyone
    .sorted_by(a => reaches[a].count(is_reached => not is_reached))
    .map(a => everyone.filter(b => reaches[a][b] and reaches[b][a]).map(b => here[b]))
    .filter(group => group.any(a => group.any(b => deal_between(division, a, b) is not none)))
  Set.of(groups.map(group => group.map(each => each.claim_id))).keys()
}

// Joins the groups that have a claim in common.
fn joined(here: [Payout], groups: [List<Text>]) -> List<List<Text>> {
  Set.of(groups.map(group => {
    var ids = Set.of(group)
    for _ in groups {
      for other in groups.filter(other => other.any(id => ids.has(id))) { ids.extend(other) }
    }

    here.map(each => each.claim_id).filter(id => ids.has(id))
  })).keys()
}
