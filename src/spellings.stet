// Finds a creditor whose name is spelled in two ways. It would count as two creditors, and an
// agreement would miss one of them without a word.
import unicode
import ./estate { Claim }

// Returns what's left of a name without its case, its spacing and how its accents were typed.
fn key_of(name: Str) -> Text { unicode.name_key(unicode.words(name).join(" ")) }

pub spec fn clashes(a: Claim, b: Claim) -> Bool {
  a.creditor != b.creditor and key_of(a.creditor) == key_of(b.creditor)
}

pub spec fn has_no_clash(claims: [Claim]) -> Bool {
  every a in claims {
    every b in claims { not clashes(a, b) }
  }
}
