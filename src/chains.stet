// Follows chains of promises, in which one creditor steps behind another who steps behind a third.
import graph
import ./promises { Promise }
import ./rings { Link }

pub data Sorted { standing: List<Promise>, canceled: List<Promise> }

// Promises contradict each other if following them leads back to the same creditor on the same
// boat. Nobody in such a ring can be put first, so they're all canceled.
pub fn cancel_contradictions(promises: [Promise]) -> Sorted {
  claim every promise in result.standing { promises.has(promise) }
  claim every promise in promises {
    result.standing.has(promise) or is_contradicted(promise, promises)
  }

  chains = Chains.of(promises.map(parties_on_boat))
  canceled = promises.filter(promise => chains.is_in_ring(parties_on_boat(promise)))
  by_ring = canceled.group_by(promise => (promise.boat, chains.group(parties_on_boat(promise).0)))
  for key, ring in by_ring {
    invariant every done, members in by_ring {
      _rest.has(done) or every promise in members { is_contradicted(promise, promises) }
    }

    prove every promise in ring { canceled.has(promise) and promise.boat == key.0 }
    confirm_ring(promises, key.0, ring)
  }

  prove every promise in canceled { is_contradicted(promise, promises) } by {
    spec key = (promise.boat, chains.group(parties_on_boat(promise).0))
    prove by_ring.has(key) and by_ring[key].has(promise)
  }

  Sorted {
    standing: promises.filter(promise => not chains.is_in_ring(parties_on_boat(promise))),
    canceled,
  }
}

fn confirm_ring(promises: [Promise], boat: Size, ring: [Promise]) {
  proved require every promise in ring { promises.has(promise) and promise.boat == boat }
  claim every promise in ring { is_contradicted(promise, promises) }

  links = ring.map(parties)
  if not rings.is_one_ring(links) { panic("the parties in a group lead to each other") }
  prove every link in links { links_on(promises, boat).has(link) }
}

// Whether the promises on its boat lead from the creditor that it lets ahead back to the other.
pub spec fn is_contradicted(promise: Promise, promises: [Promise]) -> Bool {
  rings.leads_to(links_on(promises, promise.boat), promise.senior.creditor, promise.junior.creditor)
}

pub spec fn links_on(promises: [Promise], boat: Int) -> [Link] {
  claim every each in promises {
    each.boat != boat or result.has((each.junior.creditor, each.senior.creditor))
  }

  promises
    .filter(each => each.boat == boat)
    .map(each => (each.junior.creditor, each.senior.creditor))
}

// A promise with a lower turn is kept first.
pub type Turn = (Size, Size)

// Returns each standing promise's turn. A creditor's turn comes after that of everyone who stands
// behind it, so that it can pass on what they hand it.
//
// Chains are followed across the fleet, so that a creditor hands over on all its boats at once. If
// promises on different boats run opposite ways, each boat's own chain breaks the tie.
pub fn turns(standing: [Promise]) -> List<Turn> {
  fleet = Chains.of(standing.map(parties))
  crossing = standing.filter(promise => fleet.is_in_ring(parties(promise)))
  boats = Chains.of(crossing.map(parties_on_boat))
  standing.map(
    promise => (fleet.depth(parties(promise).0), boats.depth(parties_on_boat(promise).0))
  )
}

fn parties(promise: Promise) -> (Text, Text) { (promise.junior.creditor, promise.senior.creditor) }

fn parties_on_boat(promise: Promise) -> ((Size, Text), (Size, Text)) {
  ((promise.boat, promise.junior.creditor), (promise.boat, promise.senior.creditor))
}

// Where each party is in a set of links from a junior to a senior. The parties in a ring form one
// group, and any other is a group by itself.
type Chains<P: Key + Copy + Owned> { places: Map<P, Place> }
data Place { group: Size, depth: Size }

fn Chains.of(links: [(P, P)]) -> Chains<P> {
  links_to = links.group_by(link => link.1)
  everyone = Set.of(links.map(link => link.0) + links.map(link => link.1)).keys()
  juniors_first = graph.strongly_connected_components(everyone, links.map(link => (link.1, link.0)))

  var places = Map<P, Place>()
  for group, members in juniors_first {
    var depth: Size = 0
    for member in members {
      behind = links_to.get(member) else continue
      for (junior, _) in behind {
        // The group's own members have no place yet.
        if places.get(junior) is some(place) { depth = max(depth, place.depth + 1) }
      }
    }

    for member in members { places[member] = Place { group, depth } }
  }

  Chains { places }
}

fn Chains.group(self, party: P) -> Size { @places[party].group }

fn Chains.is_in_ring(self, link: (P, P)) -> Bool { @group(link.0) == @group(link.1) }

// Returns the length of the longest chain behind a party, which is 0 if it's in none.
fn Chains.depth(self, party: P) -> Size { @places.get(party)?.depth else 0 }
