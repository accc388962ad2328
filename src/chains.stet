// Follows chains of promises, in which one creditor steps behind another who steps behind a third.
import graph
import ./promises { Party, Promise }
import ./rings { Link }

pub data Sorted { standing: List<Promise>, canceled: List<Promise> }

// Promises contradict each other if following them leads back to the same creditor on the same
// boat. Nobody in such a ring can be put first, so they're all canceled.
pub fn cancel_contradictions(promises: [Promise]) -> Sorted {
  claim every promise in result.standing { promises.has(promise) }
  claim every promise in promises {
    result.standing.has(promise) or is_contradicted(promise, promises)
  }

  chains = Chains.of(promises)
  canceled = promises.filter(promise => chains.is_in_ring(promise))
  by_ring = canceled.group_by(promise => (promise.boat, chains.group(promise.boat, promise.junior)))
  for key, ring in by_ring {
    invariant every done, members in by_ring {
      _rest.has(done) or every promise in members { is_contradicted(promise, promises) }
    }

    prove every promise in ring { canceled.has(promise) and promise.boat == key.0 }
    confirm_ring(promises, key.0, ring)
  }

  prove every promise in canceled { is_contradicted(promise, promises) } by {
    spec key = (promise.boat, chains.group(promise.boat, promise.junior))
    prove by_ring.has(key) and by_ring[key].has(promise)
  }

  Sorted { standing: promises.filter(promise => not chains.is_in_ring(promise)), canceled }
}

fn confirm_ring(promises: [Promise], boat: Size, ring: [Promise]) {
  proved require every promise in ring { promises.has(promise) and promise.boat == boat }
  claim every promise in ring { is_contradicted(promise, promises) }

  links = ring.map(parties)
  if not rings.is_one_ring(links) { panic("the parties in a group lead to each other") }
  prove every link in links { links_on(promises, boat).has(link) }
}

// Whether the promises on its boat lead from the creditor that it lets ahead back to the other.
pub spec fn is_contradicted(promise: Promise, promises: [Promise]) -> Bool {
  rings.leads_to(links_on(promises, promise.boat), promise.senior.creditor, promise.junior.creditor)
}

pub spec fn links_on(promises: [Promise], boat: Int) -> [Link] {
  claim every each in promises {
    each.boat != boat or result.has((each.junior.creditor, each.senior.creditor))
  }

  promises
    .filter(each => each.boat == boat)
    .map(each => (each.junior.creditor, each.senior.creditor))
}

// Lines up the liens that step behind in these promises, and returns each one's place, from 0 at
// the front.
//
// They line up by rank, and equals share a place. But none takes its place until all that it
// stepped behind have theirs. So a promise can send its junior further back, but not its senior.
pub fn line_up(standing: [Promise], rank_of: fn(Size) -> Size) -> Map<Size, Size> {
  // For each lien, the liens that are behind it, and how many it's still waiting for.
  var behind = Map<Size, List<Size>>(), waits = Map<Size, Int>()
  for promise in standing {
    for lien in promise.junior.liens { waits[lien] = 0 }
  }

  for promise in standing {
    for senior in promise.senior.liens.filter(lien => waits.has(lien)) {
      behind.get_or_insert(senior, []).extend(promise.junior.liens)
      for junior in promise.junior.liens { waits[junior] += 1 }
    }
  }

  free = waits.keys().filter(lien => waits[lien] == 0)
  var ready = Heap.of(free.map(lien => Ranked { rank: rank_of(lien), lien }), is_higher)
  var places = Map<Size, Size>()
  while not ready.is_empty() {
    place = places.size
    for lien in pop_highest(edit ready) {
      places[lien] = place
      juniors = behind.get(lien) else continue
      for junior in juniors {
        waits[junior] -= 1
        if waits[junior] == 0 {
          ready.push(Ranked { rank: rank_of(junior), lien: junior }, is_higher)
        }
      }
    }
  }

  places
}

data Ranked { rank: Size, lien: Size }

fn is_higher(a: Ranked, b: Ranked) -> Bool { a.rank < b.rank }

// Removes and returns all the liens of the highest rank.
fn pop_highest(edit ready: Heap<Ranked>) -> List<Size> {
  first = ready.pop(is_higher) else return []
  var liens: List<Size> = [first.lien]
  while ready.peek() is some(next) and next.rank == first.rank {
    liens.push(next.lien)
    ready.pop(is_higher)
  }

  liens
}

fn parties(promise: Promise) -> Link { (promise.junior.creditor, promise.senior.creditor) }

// Each creditor's group on each boat. Those in a ring form one group, and any other is a group by
// itself.
type Chains { groups: Map<(Size, Text), Size> }

fn Chains.of(promises: [Promise]) -> Chains {
  links =
    promises.map(each => ((each.boat, each.junior.creditor), (each.boat, each.senior.creditor)))
  everyone = Set.of(links.map(link => link.0) + links.map(link => link.1)).keys()

  var groups = Map<(Size, Text), Size>()
  for group, members in graph.strongly_connected_components(everyone, links) {
    for member in members { groups[member] = group }
  }

  Chains { groups }
}

fn Chains.group(self, boat: Size, party: Party) -> Size { @groups[(boat, party.creditor)] }

fn Chains.is_in_ring(self, promise: Promise) -> Bool {
  @group(promise.boat, promise.junior) == @group(promise.boat, promise.senior)
}
