// Follows chains of promises, in which one creditor steps behind another who steps behind a third.
import graph
import ./promises { Promise }

pub data Sorted { standing: List<Promise>, canceled: List<Promise> }

// Promises contradict each other if following them leads back to the same creditor on the same
// boat. Nobody in such a ring can be put first, so they're all canceled.
pub fn cancel_contradictions(promises: [Promise]) -> Sorted {
  claim every promise in result.standing { promises.has(promise) }

  chains = Chains.of(promises.map(parties_on_boat))
  Sorted {
    standing: promises.filter(promise => not chains.is_in_ring(parties_on_boat(promise))),
    canceled: promises.filter(promise => chains.is_in_ring(parties_on_boat(promise))),
  }
}

// A promise with a lower turn is kept first.
pub type Turn = (Size, Size)

// Returns each standing promise's turn. A creditor's turn comes after that of everyone who stands
// behind it, so that it can pass on what they hand it.
//
// Chains are followed across the fleet, so that a creditor hands over on all its boats at once. If
// promises on different boats run opposite ways, each boat's own chain breaks the tie.
pub fn turns(standing: [Promise]) -> List<Turn> {
  fleet = Chains.of(standing.map(parties))
  crossing = standing.filter(promise => fleet.is_in_ring(parties(promise)))
  boats = Chains.of(crossing.map(parties_on_boat))
  standing.map(
    promise => (fleet.depth(parties(promise).0), boats.depth(parties_on_boat(promise).0))
  )
}

fn parties(promise: Promise) -> (Text, Text) { (promise.junior.creditor, promise.senior.creditor) }

fn parties_on_boat(promise: Promise) -> ((Size, Text), (Size, Text)) {
  ((promise.boat, promise.junior.creditor), (promise.boat, promise.senior.creditor))
}

// Where each party is in a set of links from a junior to a senior. The parties in a ring form one
// group, and any other is a group by itself.
type Chains<P: Key + Copy + Owned> { places: Map<P, Place> }
data Place { group: Size, depth: Size }

fn Chains.of(links: [(P, P)]) -> Chains<P> {
  links_to = links.group_by(link => link.1)
  everyone = Set.of(links.map(link => link.0) + links.map(link => link.1)).keys()
  juniors_first = graph.strongly_connected_components(everyone, links.map(link => (link.1, link.0)))

  var places = Map<P, Place>()
  for group, members in juniors_first {
    var depth: Size = 0
    for member in members {
      behind = links_to.get(member) else continue
      for (junior, _) in behind {
        // The group's own members have no place yet.
        if places.get(junior) is some(place) { depth = max(depth, place.depth + 1) }
      }
    }

    for member in members { places[member] = Place { group, depth } }
  }

  Chains { places }
}

fn Chains.is_in_ring(self, link: (P, P)) -> Bool { @places[link.0].group == @places[link.1].group }

// Returns the length of the longest chain behind a party, which is 0 if it's in none.
fn Chains.depth(self, party: P) -> Size { @places.get(party)?.depth else 0 }
