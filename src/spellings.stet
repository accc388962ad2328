// Finds a creditor whose name is spelled in two ways. It would count as two creditors, and an
// agreement would miss one of them without a word.
import unicode
import ./estate { Claim, Problem }

// Returns what's left of a name without its case, its spacing and how its accents were typed.
fn key_of(name: Str) -> Text { unicode.name_key(unicode.words(name).join(" ")) }

pub spec fn clashes(a: Claim, b: Claim) -> Bool {
  a.creditor != b.creditor and key_of(a.creditor) == key_of(b.creditor)
}

pub spec fn has_no_clash(claims: [Claim]) -> Bool {
  every a in claims {
    every b in claims { not clashes(a, b) }
  }
}

// Fails for the first claim that clashes with an earlier one, and names the first such one.
pub fn check_creditors(claims: [Claim]) {
  claim succeeds == has_no_clash(claims)

  var first_with = Map<Text, Size>()
  for at, debt in claims {
    invariant every key, first in first_with {
      first < at and key_of(claims[first].creditor) == key
    }

    invariant every done in claims[..at] {
      first_with.get(key_of(done.creditor)) is some(first)
        and claims[first].creditor == done.creditor
    }

    earlier = claims[first_with.get_or_insert(key_of(debt.creditor), at)]
    if earlier.creditor != debt.creditor {
      fail Problem.spelled_two_ways(earlier.id, earlier.creditor, debt.id, debt.creditor)
    }
  }
}
