// Reads links such as "ab", in which a steps behind b.
fn is_ring(words: Str) -> Bool {
  is_one_ring(words.words().map(word => (Text(word[0..1]), Text(word[1..2]))))
}

test is_ring {
  "ab ba"          => true
  "ca ab bc"       => true
  "ab ba bc cb"    => true
  "ab"             => false
  "ab ba bc"       => false
  "ab ba ca"       => false
  "ab ba xy yx"    => false
  "ab ba bx xy yx" => false
}
