// Sorts the creditors who stepped behind into lines. Each line hands over by itself, so that the
// agreements in one can't change who pays first in another.
import graph
import ./promises { Promise }

// A line is known by the first lien in it. Its depth is 0 if no line waits for it, and otherwise
// one more than that of the deepest that does.
pub data Line { first_lien: Size, depth: Size }

// Where a lien stands. Places count from the front, and only compare between lines of one depth.
pub data Position { line: Line, place: Size }

// Returns the position of each lien that has stepped behind.
pub fn positions(standing: [Promise], rank_of: fn(Size) -> Size) -> Map<Size, Position> {
  line_of = lines_by_member(standing)

  // Lines of one depth don't wait for each other, so only a claim's own line can send it back.
  var found = Map<Size, Position>()
  for _, level in standing.group_by(promise => line_of[promise.junior.creditor].depth) {
    places = line_up(level, rank_of)
    for promise in level {
      line = line_of[promise.junior.creditor]
      for lien in promise.junior.liens { found[lien] = Position { line, place: places[lien] } }
    }
  }

  found
}

fn lines_by_member(standing: [Promise]) -> Map<Text, Line> {
  by_junior = standing.group_by(promise => promise.junior.creditor)
  one_behind = Map.of(standing, each => (each.senior.creditor, each.junior.creditor))

  // A link says that one creditor's line hands over no later than another's. Those behind the same
  // creditor are linked both ways. So a line is a group whose members all lead to each other.
  var links = List<(Text, Text)>()
  for promise in standing {
    (junior, senior) = (promise.junior.creditor, promise.senior.creditor)
    links.push((junior, one_behind[senior]))
    links.push((one_behind[senior], junior))
    if by_junior.has(senior) { links.push((junior, senior)) }
  }

  // Each group comes after those that wait for it, so their depths are known by then.
  var line_of = Map<Text, Line>()
  for members in graph.strongly_connected_components(by_junior.keys(), links) {
    made = members.flat_map(member => by_junior[member])
    waiting = made.filter_map(promise => line_of.get(promise.senior.creditor)?.depth)
    line = Line {
      first_lien: made.map(promise => promise.junior.liens[0]).min() else panic("it has a member"),
      depth: waiting.map(depth => depth + 1).max() else 0,
    }

    for member in members { line_of[member] = line }
  }

  line_of
}

// Lines up the liens that step behind in these promises, and returns each one's place, from 0 at
// the front.
//
// They line up by rank, and equals share a place. But none takes its place until all that it
// stepped behind have theirs. So a promise can send its junior further back, but not its senior.
fn line_up(standing: [Promise], rank_of: fn(Size) -> Size) -> Map<Size, Size> {
  // For each lien, the liens that are behind it, and how many it's still waiting for.
  var behind = Map<Size, List<Size>>(), waits = Map<Size, Int>()
  for promise in standing {
    for lien in promise.junior.liens { waits[lien] = 0 }
  }

  for promise in standing {
    for senior in promise.senior.liens.filter(lien => waits.has(lien)) {
      behind.get_or_insert(senior, []).extend(promise.junior.liens)
      for junior in promise.junior.liens { waits[junior] += 1 }
    }
  }

  free = waits.keys().filter(lien => waits[lien] == 0)
  var ready = Heap.of(free.map(lien => Ranked { rank: rank_of(lien), lien }), is_higher)
  var places = Map<Size, Size>()
  while not ready.is_empty() {
    place = places.size
    for lien in pop_highest(edit ready) {
      places[lien] = place
      juniors = behind.get(lien) else continue
      for junior in juniors {
        waits[junior] -= 1
        if waits[junior] == 0 {
          ready.push(Ranked { rank: rank_of(junior), lien: junior }, is_higher)
        }
      }
    }
  }

  places
}

data Ranked { rank: Size, lien: Size }

fn is_higher(a: Ranked, b: Ranked) -> Bool { a.rank < b.rank }

// Removes and returns all the liens of the highest rank.
fn pop_highest(edit ready: Heap<Ranked>) -> List<Size> {
  first = ready.pop(is_higher) else return []
  var liens: List<Size> = [first.lien]
  while ready.peek() is some(next) and next.rank == first.rank {
    liens.push(next.lien)
    ready.pop(is_higher)
  }

  liens
}
