fn tangles_of(ranks: [Size], agreed: [(Int, Int)]) -> List<Tangle> {
  var order = Precedence.new(ranks)
  for at, (ahead, behind) in agreed { order.agree(ahead, behind, at) }
  order.tangles()
}

test "jumping over a claim makes a circle" {
  expect tangles_of([1, 2, 3, 4, 5], [(3, 1)]) == [
    Tangle {
      members: [1, 2, 3],
      example: [
        Step { ahead: 1, behind: 2, reason: :higher_rank },
        Step { ahead: 2, behind: 3, reason: :higher_rank },
        Step { ahead: 3, behind: 1, reason: :agreement(0) },
      ],
    },
  ]
}

test "neighbors can change places without a circle, and so can a claim that passes everyone" {
  expect tangles_of([1, 2, 3], [(1, 0)]) == []
  expect tangles_of([1, 2, 3], [(2, 0), (2, 1)]) == []
  expect tangles_of([1, 1, 1], []) == []
}

test "passing only one of two equals makes a circle" {
  expect tangles_of([1, 1, 2], [(2, 0)]).map(tangle => tangle.members) == [[0, 1, 2]]
}

type Rank = Size where it <= 5
type Position = Int where 0 <= it < 7

test "tangles are what a search of every pair finds" (
  drawn: [Rank; 7],
  pairs: List<(Position, Position)>,
) {
  ranks: List<Size> = drawn.sorted().map(rank => rank)
  agreed: List<(Int, Int)> = pairs.filter(pair => pair.0 != pair.1).map(((a, b)) => (a, b))
  is_step = List.filled_by(7, a => List.filled_by(7, b => {
    agreed.has((a, b)) or (not agreed.has((b, a)) and ranks[a] <= ranks[b])
  }))

  var reaches = copy is_step
  for via in 0..7 {
    for a in 0..7 {
      for b in 0..7 {
        if reaches[a][via] and reaches[via][b] { reaches[a][b] = true }
      }
    }
  }

  everyone = List.filled_by(7, at => at)
  expected = Set.of(
    agreed
      .filter(((a, b)) => reaches[b][a])
      .map(((a, _)) => everyone.filter(b => reaches[a][b] and reaches[b][a]))
  )
  tangles = tangles_of(ranks, agreed)
  expect Set.of(tangles.map(tangle => tangle.members)) == expected and tangles.size == expected.size

  for tangle in tangles {
    steps = tangle.example
    expect steps.any(step => step.reason is :agreement(_))
    for at, step in steps {
      expect is_step[step.ahead][step.behind] and tangle.members.has(step.ahead)
      expect step.behind == steps[(at + 1) % steps.size].ahead
    }
  }
}
