import ./samples { read_promises }

// Returns the line from the front, as in "a0=a1 b0". The creditors rank in alphabetical order.
fn line_of(words: Str) -> Text {
  places = line_up(read_promises(words), lien => lien % 256)
  places.keys()
    .sorted_by(lien => (places[lien], lien))
    .chunks_by(lien => places[lien])
    .map(equals => equals.map(lien => "{Char(u8(lien % 256))}{lien / 256}").join("="))
    .join(" ")
}

test "those who stepped behind line up by rank" { expect line_of("cz0 az0 by0") == "a0 b0 c0" }

test "a chain is lined up in its own order, however it's listed" {
  expect line_of("cd0 ac0 bc0 ab0") == "c0 b0 a0"
}

test "a creditor stands ahead of every chain behind it" {
  expect line_of("ab0 bc0 xc0 cd0") == "c0 b0 a0 x0"
}

test "a creditor keeps its place when another steps behind it" {
  expect line_of("bz0 cz0 dc0") == "b0 c0 d0"
  expect line_of("bz0 cz0 ac0") == "b0 c0 a0"
}

test "a creditor's place is the same on all its boats, unless it's sent back on one" {
  expect line_of("ab0 bc0 bc1") == "b0=b1 a0"
  expect line_of("ab0 bc0 ac1") == "a1 b0 a0"
}

test "where boats disagree, each follows its own chain" {
  expect line_of("ab0 bc0 cb1 ba1") == "b0=b1 a0 c1"
}
