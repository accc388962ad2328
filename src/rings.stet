// Cancels the promises that run in a ring. The graph library's search finds the rings, but nothing
// is proved of it, so each is confirmed before an agreement is canceled on its word.
import graph
import ./promises { Party, Promise }

// From a creditor to the one that it stepped behind.
pub type Arrow = (Text, Text)

// Each promise is in one of these lists.
pub data Cancellation { standing: List<Promise>, canceled: List<Promise> }

// Promises contradict each other if following them leads back to the same creditor on the same
// boat. Nobody in such a ring can be put first, so they're all canceled.
pub fn cancel_contradictions(promises: [Promise]) -> Cancellation {
  claim every promise in result.standing { promises.has(promise) }
  claim every promise in promises {
    result.standing.has(promise) or is_contradicted(promise, promises)
  }

  groups = Groups.of(promises)
  canceled = promises.filter(promise => groups.is_in_ring(promise))
  by_ring = canceled.group_by(promise => (promise.boat, groups.group(promise.boat, promise.junior)))
  for key, ring in by_ring {
    invariant every done, members in by_ring {
      _rest.has(done) or every promise in members { is_contradicted(promise, promises) }
    }

    prove every promise in ring { canceled.has(promise) and promise.boat == key.0 }
    confirm_ring(promises, key.0, ring)
  }

  prove every promise in canceled { is_contradicted(promise, promises) } by {
    spec key = (promise.boat, groups.group(promise.boat, promise.junior))
    prove by_ring.has(key) and by_ring[key].has(promise)
  }

  Cancellation { standing: promises.filter(promise => not groups.is_in_ring(promise)), canceled }
}

fn confirm_ring(promises: [Promise], boat: Size, ring: [Promise]) {
  proved require every promise in ring { promises.has(promise) and promise.boat == boat }
  claim every promise in ring { is_contradicted(promise, promises) }

  arrows = ring.map(arrow_of)
  if not is_one_ring(arrows) { panic("the parties in a group lead to each other") }
  prove every arrow in arrows { arrows_on(promises, boat).has(arrow) }
}

// Whether the promises on its boat lead from the creditor that it lets ahead back to the other.
pub spec fn is_contradicted(promise: Promise, promises: [Promise]) -> Bool {
  leads_to(arrows_on(promises, promise.boat), promise.senior.creditor, promise.junior.creditor)
}

pub spec fn arrows_on(promises: [Promise], boat: Int) -> [Arrow] {
  claim every each in promises {
    each.boat != boat or result.has((each.junior.creditor, each.senior.creditor))
  }

  promises
    .filter(each => each.boat == boat)
    .map(each => (each.junior.creditor, each.senior.creditor))
}

fn arrow_of(promise: Promise) -> Arrow { (promise.junior.creditor, promise.senior.creditor) }

// Each creditor's group on each boat. Those in a ring form one group, and any other is a group by
// itself.
type Groups { numbers: Map<(Size, Text), Size> }

fn Groups.of(promises: [Promise]) -> Groups {
  arrows =
    promises.map(each => ((each.boat, each.junior.creditor), (each.boat, each.senior.creditor)))
  everyone = Set.of(arrows.map(arrow => arrow.0) + arrows.map(arrow => arrow.1)).keys()

  var numbers = Map<(Size, Text), Size>()
  for group, members in graph.strongly_connected_components(everyone, arrows) {
    for member in members { numbers[member] = group }
  }

  Groups { numbers }
}

fn Groups.group(self, boat: Size, party: Party) -> Size { @numbers[(boat, party.creditor)] }

fn Groups.is_in_ring(self, promise: Promise) -> Bool {
  @group(promise.boat, promise.junior) == @group(promise.boat, promise.senior)
}

// Whether following the arrows from `start` reaches `goal`. That is, any group that has `start`,
// and that no arrow leads out of, has `goal` too.
pub spec fn leads_to(arrows: [Arrow], start: Text, goal: Text) -> Bool {
  every group: List<Text> {
    not group.has(start)
      or group.has(goal)
      or any arrow in arrows { group.has(arrow.0) and not group.has(arrow.1) }
  }
}

pub proof fn more_arrows_lead_there_too(few: [Arrow], more: [Arrow], start: Text, goal: Text) {
  require every arrow in few { more.has(arrow) }
  require leads_to(few, start, goal)
  claim leads_to(more, start, goal)
}

// Returns whether everyone in the arrows leads to everyone else.
fn is_one_ring(arrows: [Arrow]) -> Bool {
  claim if result {
    every arrow in arrows { leads_to(arrows, arrow.1, arrow.0) }
  }

  (first, _) = arrows.first() else return true
  backward: List<Arrow> = arrows.map(arrow => (arrow.1, arrow.0))
  ahead = reached(arrows, first)
  behind = reached(backward, first)
  arrows.all(arrow => ahead.has(arrow.0) and behind.has(arrow.1))
}

fn reached(arrows: [Arrow], start: Text) -> Set<Text> {
  claim every name in result { is_reached(arrows, start, name) }

  arrows_from = arrows.group_by(arrow => arrow.0)
  var found = Set<Text>.of([start]), waiting: List<Text> = [start]
  while waiting.pop() is some(junior) {
    invariant every name in found { is_reached(arrows, start, name) }
    invariant every name in waiting { found.has(name) }

    onward = arrows_from.get(junior) else continue
    for (_, senior) in onward {
      invariant every name in found { is_reached(arrows, start, name) }
      invariant every name in waiting { found.has(name) }

      if found.add(senior) { waiting.push(senior) }
    }
  }

  found
}

// The second half lets a search of the reversed arrows say who leads to `start`.
spec fn is_reached(arrows: [Arrow], start: Text, name: Text) -> Bool {
  leads_to(arrows, start, name) and leads_to(arrows.map(arrow => (arrow.1, arrow.0)), name, start)
}
