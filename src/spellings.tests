import random
import ./estate { Estate }
import ./report { text_report }
import ./samples { agreement, boat, debt, usual_classes }
import ./settlement { settle }

// One boat of 600, and equal claims of 100 with these ids and creditors.
fn estate_of(ids: Str, creditors: [Str]) -> Estate {
  names = ids.words().list()
  claims = List.filled_by(creditors.size, at => Claim {
    ..debt(names[at], "loans", 100),
    creditor: creditors[at],
  })

  Estate { classes: usual_classes(), boats: [boat("A", 600)], claims }
}

// Returns all that the message has in quotes, or nothing if the estate is settled.
fn quoted_in_refusal(creditors: [Str]) -> List<Text> {
  _ = settle(estate_of("a b c d e", creditors)) catch e {
    parts = "{e}".split('"').map(part => Text(part))
    return List.filled_by(parts.size / 2, at => parts[2 * at + 1])
  }

  []
}

test "creditors that differ only in case, spaces or how an accent was typed are refused" {
  (first, second) = each(
    ("Quay Yard", "QUAY  yard"),
    ("Quay Yard", "Quay\u{a0}Yard"),
    ("Caf\u{e9} Nord", "Cafe\u{301} Nord"),
    ("Großwerft", "GROSSWERFT"),
    ("Großwerft", "Grosswerft"),
  )
  expect quoted_in_refusal([first, second]) == ["a", "b", first, second]
}

test "the first claim that clashes is named, and the first that it clashes with" {
  expect quoted_in_refusal(["Ann", "Bob", "Bob", "bob", "ann"]) == ["b", "d", "Bob", "bob"]
}

test "any other difference makes two creditors, and ids may differ only in case" {
  creditors = ["Cafe Nord", "Café Nord", "Quay Yard", "QuayYard", "Quay Yard Ltd"]
  result = settle(estate_of("x X y Y z", creditors))
  expect result.boats[0].surplus == 100
  expect text_report(result).cut_text("To pay\n").1 == """
      Cafe Nord      100.00
      Café Nord      100.00
      Quay Yard      100.00
      QuayYard       100.00
      Quay Yard Ltd  100.00

    """
}

test "a Turkish name in capitals is another creditor" {
  result = settle(estate_of("a b", ["Işık", "IŞIK"]))
  expect text_report(result).ends_with("To pay\n  Işık  100.00\n  IŞIK  100.00\n")
}

test "a creditor that's spelled two ways is reported only if there's no other mistake" {
  var given = estate_of("a b", ["Großwerft", "Grosswerft"])
  expect settle(given) fails :spelled_two_ways("a", "Großwerft", "b", "Grosswerft")

  given.minimum_dividend = 25
  expect settle(given) fails :minimum_without_pool

  given.agreements.push(agreement("Großwerft behind Nobody"))
  expect settle(given) fails :unknown_party(_, "Nobody")
}

test "an agreement must still spell its parties exactly as their claims do" {
  var given = estate_of("a b", ["Ann", "Bob"])
  given.agreements.push(agreement("ann behind Bob"))
  expect settle(given) fails :unknown_party(_, "ann")
}

// Each row has the ways to type one character. Some rows look much like others.
const characters: List<List<Text>> = [
  ["e", "E"],
  ["\u{e9}", "\u{c9}", "e\u{301}", "E\u{301}"],
  ["\u{1ec7}", "\u{1ec6}", "\u{1eb9}\u{302}", "\u{ca}\u{323}", "e\u{323}\u{302}"],
  ["\u{ff45}", "\u{ff25}"],
  ["σ", "ς", "Σ"],
  ["2"],
  ["²"],
  ["."],
  ["\u{200b}"],
]

const spaces: List<Text> = [" ", "  ", "\t", "\r\n", "\u{a0}", "\u{2003} ", "\u{202f}", "\u{3000}"]

// A name's words, each of which is a list of rows in `characters`.
type Words = List<List<Int>>

fn any_of(edit rng: random.Rng, choices: [Text]) -> Text { choices[rng.below(choices.size)] }

// A name of nothing but zero-width spaces is refused as blank, so one is drawn again.
fn random_name(edit rng: random.Rng) -> Words {
  words = List.filled_by(1 + rng.below(2), _ => {
    List.filled_by(1 + rng.below(2), _ => rng.below(characters.size))
  })

  is_blank = words.all(word => word.all(row => characters[row][0].is_blank()))
  if is_blank { random_name(edit rng) } else { words }
}

fn random_spelling(edit rng: random.Rng, words: Words) -> Text {
  var typed = ""
  for at, word in words {
    if at > 0 or rng.below(4) == 0 { typed += any_of(edit rng, spaces) }
    for row in word { typed += any_of(edit rng, characters[row]) }
  }

  if rng.below(4) == 0 { typed + any_of(edit rng, spaces) } else { typed }
}

// This knows which names are the same from how it made them, and uses no Unicode tables.
test "an estate is refused just if one name was typed in two ways" (seed: u64) {
  var rng = random.new(seed)
  for _ in 0..20 {
    var names = List<Words>(), typed = List<Text>()
    for at in 0..5 {
      earlier = rng.below(3 * at + 1)
      names.push(if earlier < at { names[earlier] } else { random_name(edit rng) })
      typed.push(
        if earlier < at and rng.below(2) == 0 {
          typed[earlier]
        } else {
          random_spelling(edit rng, names[at])
        }
      )
    }

    var expected = List<Text>()
    ids = ["a", "b", "c", "d", "e"]
    for later in 0..5 {
      for sooner in 0..later {
        if expected.is_empty() and names[sooner] == names[later] and typed[sooner] != typed[later] {
          expected = [ids[sooner], ids[later], typed[sooner], typed[later]]
        }
      }
    }

    expect quoted_in_refusal(typed.map(name => name[..])) == expected
  }
}
