// Works out which agreements apply on which boats.
import ./estate { Agreement, Estate, Name, Problem }
import ./ranking { Lien }

// An agreement as it applies on one boat, which it covers and on which both parties have liens.
pub data Promise {
  agreement: Size,
  boat: Size,
  junior: Party,  // The creditor who stepped behind.
  senior: Party,
}

// A creditor, and the positions of its liens on the promise's boat.
pub data Party { creditor: Text, liens: List<Size> }

// The positions of the liens that each creditor has on each boat.
type Holdings = Map<(Size, Text), List<Size>>

// Checks the agreements, and returns their promises in the same order.
pub fn promises_in(estate: Estate, liens: [Lien]) -> List<Promise> {
  check_agreements(estate)
  holdings: Holdings = List<Size>
    .filled_by(liens.size, at => at)
    .group_by(at => (liens[at].boat, estate.claims[liens[at].debt].creditor))

  var promises = List<Promise>()
  for at, agreement in estate.agreements {
    for boat in 0..estate.boats.size {
      if not covers(agreement, estate.boats[boat].name) { continue }
      junior = party(holdings, boat, agreement.creditor) else continue
      senior = party(holdings, boat, agreement.behind) else continue
      promises.push(Promise { agreement: at, boat, junior, senior })
    }
  }

  promises
}

fn covers(agreement: Agreement, boat: Name) -> Bool {
  if agreement.boats is some(names) { names.has(boat) } else { true }
}

fn party(holdings: Holdings, boat: Size, creditor: Text) -> Party? {
  Party { creditor, liens: try holdings.get((boat, creditor)) }
}

// A misspelled name is refused, since it would otherwise leave an agreement without effect.
fn check_agreements(estate: Estate) {
  _ = ranking.positions(estate.agreements.map(each => each.id), id => :repeated_agreement(id))
  creditors = Set.of(estate.claims.map(debt => debt.creditor))
  fleet = Set.of(estate.boats.map(boat => boat.name))

  for agreement in estate.agreements {
    Agreement { id, creditor, behind, boats } = agreement
    if not creditors.has(creditor) { fail Problem.unknown_party(id, creditor) }
    if not creditors.has(behind) { fail Problem.unknown_party(id, behind) }
    if creditor == behind { fail Problem.behind_itself(id) }
    names = boats else continue
    for name in names {
      if not fleet.has(name) { fail Problem.unknown_covered_boat(id, name) }
    }
  }
}
