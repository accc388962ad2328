// Sorts the creditors who stepped behind into lines. Each line hands over by itself, so that the
// agreements in one can't change who pays first in another.
import graph
import ./chains
import ./promises { Promise }

// A line is known by the first lien in it. Its depth is 0 if no line waits for it, and otherwise
// one more than that of the deepest that does.
pub data Line { first_lien: Size, depth: Size }

// Where a lien stands. Places count from the front, and only compare between lines of one depth.
pub data Position { line: Line, place: Size }

// Returns the position of each lien that has stepped behind.
pub fn positions(standing: [Promise], rank_of: fn(Size) -> Size) -> Map<Size, Position> {
  line_of = lines_by_member(standing)

  // Lines of one depth don't wait for each other, so only a claim's own line can send it back.
  var found = Map<Size, Position>()
  for _, level in standing.group_by(promise => line_of[promise.junior.creditor].depth) {
    places = chains.line_up(level, rank_of)
    for promise in level {
      line = line_of[promise.junior.creditor]
      for lien in promise.junior.liens { found[lien] = Position { line, place: places[lien] } }
    }
  }

  found
}

fn lines_by_member(standing: [Promise]) -> Map<Text, Line> {
  by_junior = standing.group_by(promise => promise.junior.creditor)
  one_behind = Map.of(standing, each => (each.senior.creditor, each.junior.creditor))

  // A link says that one creditor's line hands over no later than another's. Those behind the same
  // creditor are linked both ways. So a line is a group whose members all lead to each other.
  var links = List<(Text, Text)>()
  for promise in standing {
    (junior, senior) = (promise.junior.creditor, promise.senior.creditor)
    links.push((junior, one_behind[senior]))
    links.push((one_behind[senior], junior))
    if by_junior.has(senior) { links.push((junior, senior)) }
  }

  // Each group comes after those that wait for it, so their depths are known by then.
  var line_of = Map<Text, Line>()
  for members in graph.strongly_connected_components(by_junior.keys(), links) {
    made = members.flat_map(member => by_junior[member])
    waiting = made.filter_map(promise => line_of.get(promise.senior.creditor)?.depth)
    line = Line {
      first_lien: made.map(promise => promise.junior.liens[0]).min() else panic("it has a member"),
      depth: waiting.map(depth => depth + 1).max() else 0,
    }

    for member in members { line_of[member] = line }
  }

  line_of
}
