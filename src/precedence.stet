// Who is ahead of whom on one boat, once its agreements are laid over the ordinary ranking, and
// where that runs in a circle. Claims are numbered from 0, in their ordinary order.
import graph
import ./ranking

pub type Precedence {
  ranks: List<Size>,
  // For each (ahead, behind) pair that an agreement decides, the first agreement that says so.
  agreed: Map<(Int, Int), Size> = Map(),
}

pub type Reason = higher_rank | equal_rank | agreement(Size) | passed_over

// `ahead` mustn't be paid after `behind`.
pub data Step { ahead: Int, behind: Int, reason: Reason }

// Claims that can't be put in any order, since from each the steps lead to all the others.
// `example` is one way round.
pub data Tangle { members: List<Int>, example: List<Step> }

pub fn Precedence.new(take ranks: List<Size>) -> Precedence {
  require ranks.is_sorted()

  Precedence { ranks }
}

pub fn Precedence.agree(edit self, ahead: Int, behind: Int, agreement: Size) {
  if not @agreed.has((ahead, behind)) { @agreed[(ahead, behind)] = agreement }
}

// Returns the tangles, from the first to be paid to the last. Claims that merely rank equally are
// no tangle, so each one has an agreement in it.
pub fn Precedence.tangles(self) -> List<Tangle> {
  groups = @groups()
  group_of = @group_of_each(groups)
  inside = @agreed.keys()
    .filter(pair => group_of[pair.0] == group_of[pair.1])
    .group_by(pair => group_of[pair.0])

  var tangles = List<Tangle>()
  for group, members in groups {
    pairs = inside.get(group) else continue
    (ahead, behind) = pairs[0]
    example = @path(members, pairs, behind, ahead) + [@step(ahead, behind)]
    tangles.push(Tangle { members, example })
  }

  tangles
}

// Returns the usual tangles, and those that arise if the `paid_last` claims rank below all the
// others. Tangles with a member in common are one. They're listed by where their first members come
// in the usual order of payment.
pub fn Precedence.tangles_with(self, paid_last: Set<Int>) -> List<Tangle> {
  if paid_last.is_empty() { return @tangles() }

  turns = @turns(paid_last)
  group_of = @group_of_each(@groups())
  added = @by_turn(turns, paid_last)
    .tangles()
    .map(tangle => @in_usual_numbers(tangle, turns))
    .filter(tangle => tangle.members.any(at => group_of[at] != group_of[tangle.members[0]]))
  joined(added + @tangles()).sorted_by(tangle => group_of[tangle.members[0]])
}

// Lists the claims with the `paid_last` ones at the end. Those of them that no agreement lets ahead
// just go without, so they're left out.
fn Precedence.turns(self, paid_last: Set<Int>) -> List<Int> {
  let_ahead = Set.of(@agreed.keys().map(pair => pair.0))
  List
    .filled_by(@ranks.size, at => at)
    .filter(at => not paid_last.has(at) or let_ahead.has(at))
    .sorted_by(at => paid_last.has(at))
}

// Returns the precedence among the claims in `turns`, which are numbered by their places there.
fn Precedence.by_turn(self, turns: [Int], paid_last: Set<Int>) -> Precedence {
  lowest = @ranks.last() else 0
  var order = Precedence.new(turns.map(at => {
    if paid_last.has(at) { ranking.sent_back(@ranks[at], lowest) } else { @ranks[at] }
  }))

  // An example is built on the first pair, so begin with the highest claim that's paid last.
  pairs = @agreed.keys().sorted_by(((a, b)) => (not paid_last.has(a), paid_last.has(b), a))
  turn_of = Map.of_pairs(List.filled_by(turns.size, turn => (turns[turn], turn)))
  for (ahead, behind) in pairs {
    turn = turn_of.get(behind) else continue
    order.agree(turn_of[ahead], turn, @agreed[(ahead, behind)])
  }

  order
}

// Translates a tangle that's numbered by `turns`. If neither the usual ranks nor an agreement gives
// a reason for one of its steps, that's because the claim behind was passed over.
fn Precedence.in_usual_numbers(self, tangle: Tangle, turns: [Int]) -> Tangle {
  Tangle {
    members: tangle.members.map(turn => turns[turn]),
    example: tangle.example.map(step => {
      (ahead, behind) = (turns[step.ahead], turns[step.behind])
      Step { ahead, behind, reason: @reason(ahead, behind) else :passed_over }
    }),
  }
}

// Joins the tangles that have a member in common, and keeps the example of the first.
fn joined(tangles: [Tangle]) -> List<Tangle> {
  var first_with = Map<Int, Int>(), links = List<(Int, Int)>()
  for at, tangle in tangles {
    for member in tangle.members {
      first = first_with.get_or_insert(member, at)
      if first != at { links.extend([(first, at), (at, first)]) }
    }
  }

  graph.strongly_connected_components(List.filled_by(tangles.size, at => at), links).map(parts => {
    Tangle {
      members: Set.of(parts.flat_map(at => tangles[at].members)).keys().sorted(),
      example: tangles[parts.min() else panic("a component has a member")].example,
    }
  })
}

fn Precedence.group_of_each(self, groups: [List<Int>]) -> List<Int> {
  var group_of = List.filled(@ranks.size, 0)
  for group, members in groups {
    for member in members { group_of[member] = group }
  }

  group_of
}

// Returns why `ahead` mustn't be paid after `behind`, or none if it may be.
fn Precedence.reason(self, ahead: Int, behind: Int) -> Reason? {
  if @agreed.get((ahead, behind)) is some(agreement) { return :agreement(agreement) }
  if @agreed.has((behind, ahead)) or @ranks[ahead] > @ranks[behind] { return none }
  if @ranks[ahead] == @ranks[behind] { :equal_rank } else { :higher_rank }
}

fn Precedence.step(self, ahead: Int, behind: Int) -> Step {
  Step { ahead, behind, reason: @reason(ahead, behind) else panic("the caller found this step") }
}

// Returns the strongly connected groups in order of payment.
//
// There's a step between every two claims, which is too many to list. So this scores them like a
// league in which everyone plays everyone. A group ends wherever the leaders have taken every point
// from their games against the rest.
fn Precedence.groups(self) -> List<List<Int>> {
  scores = @scores()
  league = List.filled_by(scores.size, at => at).sorted_by(at => -scores[at])

  var groups = List<List<Int>>(), start = 0, points = 0
  for at, member in league {
    points += scores[member]
    leaders = at + 1
    if points == leaders * (leaders - 1) + 2 * leaders * (league.size - leaders) {
      groups.push(league[start..leaders].sorted())
      start = leaders
    }
  }

  groups
}

// A claim scores 2 for each one that it's ahead of, and 1 for each with steps both ways.
fn Precedence.scores(self) -> List<Int> {
  var scores = @ranks.map(rank => {
    higher = @ranks.partition_point(other => other < rank)
    lower = @ranks.size - @ranks.partition_point(other => other <= rank)
    equal = @ranks.size - higher - lower - 1
    2 * lower + equal
  })

  for (ahead, behind), _ in @agreed {
    by_rank = 1 + (@ranks[behind] - @ranks[ahead]).sign()
    if @agreed.has((behind, ahead)) {
      scores[ahead] += 1 - by_rank  // The opposite pair corrects the other claim.
    } else {
      scores[ahead] += 2 - by_rank
      scores[behind] -= 2 - by_rank
    }
  }

  scores
}

// Returns the fewest steps that lead from `start` to `goal`, both of which are in the group.
// `pairs` are those in the group that an agreement decides.
fn Precedence.path(self, group: [Int], pairs: [(Int, Int)], start: Int, goal: Int) -> List<Step> {
  pairs_from = pairs.group_by(pair => pair.0)
  var came_from = Map<Int, Int>(), queue = Deque<Int>(), at = start
  var waiting = copy group
  while @reason(at, goal) is none {
    // Only an agreement leads to a higher rank, so there's no need to look through those. The
    // others stop waiting unless an agreement bars the step, which keeps the whole search linear.
    no_higher = waiting.split_off(waiting.partition_point(member => @ranks[member] < @ranks[at]))
    waiting.extend(no_higher.filter(member => @reason(at, member) is none))
    var onward = no_higher.filter(member => @reason(at, member) is not none)
    if pairs_from.get(at) is some(passed) { onward.extend(passed.map(pair => pair.1)) }

    for next in onward.sorted() {
      if next == start or came_from.has(next) { continue }
      came_from[next] = at
      queue.push_back(next)
    }

    at = queue.pop_front() else panic("the members of a group all reach each other")
  }

  var steps: List<Step> = [@step(at, goal)]
  while at != start {
    steps.push(@step(came_from[at], at))
    at = came_from[at]
  }

  steps.reversed()
}
