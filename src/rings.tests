import ./samples { read_promises }

test "only the promises in a ring on one boat are canceled" {
  result = cancel_contradictions(read_promises("ab0 bc0 ca0 cd0 ea0 ab1 ba2 xy1 yx1"))
  expect result.canceled == read_promises("ab0 bc0 ca0 xy1 yx1")
  expect result.standing == read_promises("cd0 ea0 ab1 ba2")
}

// Reads arrows such as "ab", in which a steps behind b.
fn is_ring(words: Str) -> Bool {
  is_one_ring(words.words().map(word => (Text(word[0..1]), Text(word[1..2]))))
}

test is_ring {
  "ab ba"          => true
  "ca ab bc"       => true
  "ab ba bc cb"    => true
  "ab"             => false
  "ab ba bc"       => false
  "ab ba ca"       => false
  "ab ba xy yx"    => false
  "ab ba bx xy yx" => false
}
