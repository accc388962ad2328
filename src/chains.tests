import ./promises { Party }

// Reads promises such as "ab0", in which a steps behind b on boat 0.
fn read_promises(words: Str) -> List<Promise> {
  words.words().map(word => Promise {
    agreement: 0,
    boat: Size(word[2..].to_int() else panic("not a boat")),
    junior: Party { creditor: word[0..1], liens: [] },
    senior: Party { creditor: word[1..2], liens: [] },
  })
}

test "only the promises in a ring on one boat are canceled" {
  sorted = cancel_contradictions(read_promises("ab0 bc0 ca0 cd0 ea0 ab1 ba2 xy1 yx1"))
  expect sorted.canceled == read_promises("ab0 bc0 ca0 xy1 yx1")
  expect sorted.standing == read_promises("cd0 ea0 ab1 ba2")
}

test "a chain is worked from the back, however it's listed" {
  expect turns(read_promises("cd0 ac0 bc0 ab0")) == [(2, 0), (0, 0), (1, 0), (0, 0)]
}

test "a creditor waits for the longest chain behind it" {
  expect turns(read_promises("ab0 bc0 xc0 cd0")) == [(0, 0), (1, 0), (0, 0), (2, 0)]
}

test "a creditor's turn is the same on all its boats" {
  expect turns(read_promises("ab0 bc0 bc1")) == [(0, 0), (1, 0), (1, 0)]
}

test "where boats disagree, each follows its own chain" {
  expect turns(read_promises("ab0 bc0 cb1 ba1")) == [(0, 0), (0, 1), (0, 0), (0, 1)]
}
