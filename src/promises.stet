// Works out which agreements apply on which boats.
import ./estate { Agreement, Estate, Problem }
import ./ranking { Lien }

// An agreement as it applies on one boat, which it covers and on which both parties have liens.
// The lien of a claim for nothing doesn't count, and is in no promise.
pub data Promise {
  agreement: Size,
  boat: Size,
  junior: Party,  // The creditor who stepped behind.
  senior: Party,
}

// A creditor, and the positions of its liens on the promise's boat.
pub data Party { creditor: Text, liens: List<Size> }

// The positions of the liens that each creditor has on each boat.
type Holdings = Map<(Size, Text), List<Size>>

// Whether a promise is one that the estate's agreement makes, and lists only its parties' liens.
pub spec fn Promise.is_agreed(self, estate: Estate, liens: [Lien]) -> Bool {
  agreement = estate.agreements.get(@agreement) else return false
  boat = estate.boats.get(@boat) else return false
  agreement.covers(boat.name)
    and @junior.creditor == agreement.creditor
    and @senior.creditor == agreement.behind
    and @junior.liens.size > 0
    and @senior.liens.size > 0
    and every at in @junior.liens { is_held(estate, liens, at, @boat, agreement.creditor) }
    and every at in @senior.liens { is_held(estate, liens, at, @boat, agreement.behind) }
}

// Whether this is the agreement's promise that one lien steps behind another.
pub spec fn Promise.binds(self, agreement: Int, from_lien: Size, to_lien: Size) -> Bool {
  @agreement == agreement and @junior.liens.has(from_lien) and @senior.liens.has(to_lien)
}

pub spec fn is_held(estate: Estate, liens: [Lien], at: Int, boat: Int, creditor: Str) -> Bool {
  lien = liens.get(at) else return false
  lien.boat == boat
    and lien.debt < estate.claims.size
    and estate.claims[lien.debt].creditor == creditor
    and estate.claims[lien.debt].amount > 0
}

// Whether a promise binds each lien of the agreement's junior on this boat to each of its senior's.
pub spec fn binds_all(
  promises: [Promise],
  estate: Estate,
  liens: [Lien],
  agreement: Int,
  boat: Int,
) -> Bool {
  deal = estate.agreements.get(agreement) else return false
  sold = estate.boats.get(boat) else return false
  not deal.covers(sold.name) or every from_lien in 0..liens.size {
    every to_lien in 0..liens.size {
      not is_held(estate, liens, from_lien, boat, deal.creditor)
        or not is_held(estate, liens, to_lien, boat, deal.behind)
        or any promise in promises { promise.binds(agreement, from_lien, to_lien) }
    }
  }
}

// Whether the agreements have distinct ids, and each names two different creditors who have claims,
// and only boats of the fleet.
pub spec fn has_valid_agreements(estate: Estate) -> Bool {
  ranking.are_distinct(estate.agreements.map(deal => deal.id)) and every deal in estate.agreements {
    deal.creditor != deal.behind
      and any debt in estate.claims { debt.creditor == deal.creditor }
      and any debt in estate.claims { debt.creditor == deal.behind }
      and if deal.boats is some(names) {
        every name in names {
          any boat in estate.boats { boat.name == name }
        }
      } else {
        true
      }
  }
}

// Returns the positions of the liens that take part in agreements and circles, which are those of
// the claims for more than nothing.
pub fn taking_part(estate: Estate, liens: [Lien]) -> List<Size> {
  List<Size>.filled_by(liens.size, at => at).filter(at => estate.claims[liens[at].debt].amount > 0)
}

// Returns the agreements' promises, in the same order.
pub fn promises_in(estate: Estate, liens: [Lien]) -> List<Promise> {
  proved require every lien in liens { lien.debt < estate.claims.size }
  claim every promise in result { promise.is_agreed(estate, liens) }
  claim every at in 0..estate.agreements.size {
    every boat in 0..estate.boats.size { binds_all(result, estate, liens, at, boat) }
  }

  holdings: Holdings = taking_part(estate, liens)
    .group_by(at => (liens[at].boat, estate.claims[liens[at].debt].creditor))

  prove every at, lien in liens {
    estate.claims[lien.debt].amount == 0
      or (holdings.get((lien.boat, estate.claims[lien.debt].creditor)) is some(group)
        and group.has(at))
  }

  var promises = List<Promise>()
  for at, agreement in estate.agreements {
    invariant every done in 0..at {
      every boat in 0..estate.boats.size { binds_all(promises, estate, liens, done, boat) }
    }

    for boat in 0..estate.boats.size {
      invariant every promise in promises { promise.is_agreed(estate, liens) }
      invariant every done in 0..at {
        every each in 0..estate.boats.size { binds_all(promises, estate, liens, done, each) }
      }

      invariant every done in 0..boat { binds_all(promises, estate, liens, at, done) }

      if not agreement.covers(estate.boats[boat].name) { continue }
      junior = party(holdings, boat, agreement.creditor) else continue
      senior = party(holdings, boat, agreement.behind) else continue
      promises.push(Promise { agreement: at, boat, junior, senior })
    }
  }

  promises
}

fn party(holdings: Holdings, boat: Size, creditor: Text) -> Party? {
  Party { creditor, liens: try holdings.get((boat, creditor)) }
}

// A misspelled name is refused, since it would otherwise leave an agreement without effect.
pub fn check_agreements(estate: Estate) {
  claim succeeds == has_valid_agreements(estate)

  _ = ranking.positions(estate.agreements.map(each => each.id), id => :repeated_agreement(id))
  creditors = Set.of(estate.claims.map(debt => debt.creditor))
  fleet = Set.of(estate.boats.map(boat => boat.name))

  for agreement in estate.agreements {
    Agreement { id, creditor, behind, boats } = agreement
    if not creditors.has(creditor) { fail Problem.unknown_party(id, creditor) }
    if not creditors.has(behind) { fail Problem.unknown_party(id, behind) }
    if creditor == behind { fail Problem.behind_itself(id) }
    names = boats else continue
    for name in names {
      if not fleet.has(name) { fail Problem.unknown_covered_boat(id, name) }
    }
  }
}
