// Carries out the agreements. A creditor who stepped behind keeps its rank, and hands over what it
// was paid there. That's why the claims that rank between the two parties are never affected.
import ./estate { Money }
import ./ledger { Flow, Ledger, Route }
import ./lines { Position }
import ./promises { Promise }

// Money that one lien handed to another on the same boat.
pub data Handover { agreement: Size, from_lien: Size, to_lien: Size, amount: Money }

// A promise as it applies to one lien of each party. Duties with a lower stage are met first, and
// those of the same stage share.
data Duty { agreement: Size, from_lien: Size, to_lien: Size, stage: Stage }

// The deepest lines hand over first, each from the back, so that a lien can pass on what it was
// handed. Money goes to the highest ranking claim first. No stage has two lines in it, since one
// line's claims could then have the other's odd cents dealt again.
type Stage = (Int, Int, Size, Size)

// Hands over money under the promises, and returns the handovers in the order they were made.
pub fn redistribute(edit books: Ledger, standing: [Promise]) -> List<Handover> {
  proved require every promise in standing {
    every at in promise.junior.liens { is_on_boat(books, at, promise.boat) }
      and every at in promise.senior.liens { is_on_boat(books, at, promise.boat) }
  }

  claim books.follows(old books) and books.proceeds == old books.proceeds
  claim changed_only_for_parties(standing, old books, books)
  claim every handover in result { handover.was_promised(standing) }
  claim books.changed_by(flows_of(result), old books)
  claim every promise in standing { is_kept(promise, old books, books, flows_of(result)) }

  duties = duties_in_order(books, standing)

  var handovers = List<Handover>()
  stages = duties.chunks_by(duty => duty.stage)
  for done, equals in stages {
    invariant every earlier in 0..done {
      every duty in stages[earlier] {
        is_met(duty.from_lien, duty.to_lien, old books, books, flows_of(handovers))
      }
    }

    invariant changed_only_for_parties(standing, old books, books)
    invariant books.changed_by(flows_of(handovers), old books)

    prove every duty in equals { is_promised(duty, standing) }
    by_route = Map.of(equals, duty => (route_of(duty), duty))
    spec made = flows_of(handovers)
    flows = books.divide(equals.map(route_of))
    for at, flow in flows {
      invariant flows_of(handovers) == made + flows[..at]

      Duty { agreement, from_lien, to_lien, .. } = by_route[flow.route]
      handovers.push(Handover { agreement, from_lien, to_lien, amount: flow.amount })
    }
  }

  prove every duty in duties {
    any equals in stages { equals.has(duty) }
  }

  // Each duty was met at its own stage, and the later ones only move more money.
  prove every duty in duties {
    is_met(duty.from_lien, duty.to_lien, old books, books, flows_of(handovers))
  }

  handovers
}

pub spec fn is_kept(promise: Promise, earlier: Ledger, later: Ledger, flows: [Flow]) -> Bool {
  every from_lien in promise.junior.liens {
    every to_lien in promise.senior.liens { is_met(from_lien, to_lien, earlier, later, flows) }
  }
}

// Whether one lien has handed over as much as it began with, or else the other's claim needs no
// more.
pub spec fn is_met(
  from_lien: Size,
  to_lien: Size,
  earlier: Ledger,
  later: Ledger,
  flows: [Flow],
) -> Bool {
  senior = earlier.shares.get(to_lien) else return false
  (later.room.get(senior.lien.debt)?.units else 0) == 0
    or ledger.drawn(flows, :share(from_lien)) >= earlier.cents_in(:share(from_lien))
}

spec fn has_duty(duties: [Duty], from_lien: Int, to_lien: Int) -> Bool {
  any duty in duties { duty.from_lien == from_lien and duty.to_lien == to_lien }
}

spec fn has_duties_of(duties: [Duty], promise: Promise) -> Bool {
  every from_lien in promise.junior.liens {
    every to_lien in promise.senior.liens { has_duty(duties, from_lien, to_lien) }
  }
}

pub spec fn is_on_boat(books: Ledger, lien: Int, boat: Int) -> Bool {
  0 <= lien < books.shares.size and books.shares[lien].lien.boat == boat
}

// Whether only those who stepped behind have less, and only those who were let ahead have more.
pub spec fn changed_only_for_parties(standing: [Promise], earlier: Ledger, later: Ledger) -> Bool {
  later.shares.size == earlier.shares.size and every at, share in later.shares {
    (share.held >= earlier.shares[at].held
        or any promise in standing { promise.junior.liens.has(at) })
      and (share.held <= earlier.shares[at].held
        or any promise in standing { promise.senior.liens.has(at) })
  }
}

spec fn is_promised(duty: Duty, standing: [Promise]) -> Bool {
  any promise in standing { promise.binds(duty.agreement, duty.from_lien, duty.to_lien) }
}

pub spec fn Handover.was_promised(self, standing: [Promise]) -> Bool {
  @amount > 0 and any promise in standing { promise.binds(@agreement, @from_lien, @to_lien) }
}

pub spec fn flows_of(handovers: [Handover]) -> [Flow] {
  handovers.map(each => Flow {
    route: Route { fund: :share(each.from_lien), lien: each.to_lien },
    amount: each.amount,
  })
}

fn route_of(duty: Duty) -> Route { Route { fund: :share(duty.from_lien), lien: duty.to_lien } }

fn duties_in_order(books: Ledger, standing: [Promise]) -> List<Duty> {
  claim every duty in result { is_promised(duty, standing) }
  claim every promise in standing { has_duties_of(result, promise) }

  positions = lines.positions(standing, lien => books.shares[lien].lien.rank)

  var duties = List<Duty>()
  for at, promise in standing {
    invariant every duty in duties { is_promised(duty, standing) }
    invariant every done in 0..at { has_duties_of(duties, standing[done]) }

    for i, from_lien in promise.junior.liens {
      invariant every done in 0..i {
        every to_lien in promise.senior.liens {
          has_duty(duties, promise.junior.liens[done], to_lien)
        }
      }

      Position { line, place } = positions[from_lien]
      for to_lien in promise.senior.liens {
        stage = (-line.depth, -place, books.shares[to_lien].lien.rank, line.first_lien)
        duties.push(Duty { agreement: promise.agreement, from_lien, to_lien, stage })
      }
    }
  }

  // A promise that was made twice counts once, under the agreement that's listed first.
  duties.sort_by(duty => (duty.stage, duty.from_lien, duty.to_lien))
  spec sorted = duties
  duties.dedup_by(route_of)
  prove every duty in sorted { has_duty(duties, duty.from_lien, duty.to_lien) }
  duties
}
