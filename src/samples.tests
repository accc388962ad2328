// Short ways to write an estate in a test, and to read its settlement.
import time
import ./promises { Party, Promise }
import ./settlement { Pool, PoolTransfer, Settlement, Transfer, settle }
import ./estate { Agreement, Amount, Boat, Claim, Class, Estate, Money, PoolRule }

pub fn usual_classes() -> List<Class> {
  [
    Class { name: "wages" },
    Class { name: "salvage", order: :newest_first },
    Class { name: "mortgage", order: :oldest_first },
    Class { name: "repairs" },
    Class { name: "loans" },
  ]
}

pub fn boat(name: Str, price: Money, costs: Money = 0) -> Boat { Boat { name, price, costs } }

// The creditor is the id up to any slash, so "bank/1" and "bank/2" are both the bank's. `boats` are
// separated by spaces.
pub fn debt(
  id: Str,
  class: Str,
  amount: Money,
  boats: Str = "A",
  date: Str = "2026-01-01",
) -> Claim {
  Claim {
    id,
    creditor: id.cut('/').0,
    class,
    amount,
    boats: boats.words().map(name => Text(name)),
    date: time.Date.read(date),
  }
}

// Reads "bank behind fund", or "bank behind fund on A B". The words are also the agreement's id.
pub fn agreement(words: Str) -> Agreement {
  [creditor, "behind", behind, ..] = words.words().list() else panic("not an agreement")
  boats = words.cut_text(" on ").1
  if boats is none { return Agreement { id: words, creditor, behind } }
  Agreement { id: words, creditor, behind, boats: (boats else "").words().map(name => Text(name)) }
}

// Claims against A, each in a class that's named after it.
pub fn debts(owed: [(Str, Money)]) -> List<Claim> {
  owed.map(((id, amount)) => debt(id, id, amount))
}

// The claims rank by the usual classes.
pub fn usual_estate(boats: [Boat], claims: [Claim], agreements: [Str] = []) -> Estate {
  Estate { classes: usual_classes(), boats, claims, agreements: agreements.map(agreement) }
}

pub fn settled(boats: [Boat], claims: [Claim], agreements: [Str] = []) -> Settlement {
  settle(usual_estate(boats, claims, agreements))
}

// The claims are each in a class of their own, and rank as they're listed.
pub fn in_order(
  boats: [Boat],
  claims: [Claim],
  agreements: [Str] = [],
  pool: PoolRule? = none,
) -> Estate {
  classes = claims.map(owed => Class { name: owed.class })
  Estate { classes, boats, claims, agreements: agreements.map(agreement), pool }
}

// Adds a mortgage against every boat, whose creditor steps behind all the others.
pub fn with_giver(given: Estate, amount: Money) -> Estate {
  everywhere = given.boats.map(sold => sold.name).join(" ")
  Estate {
    ..given,
    claims: given.claims + [debt("giver", "mortgage", amount, everywhere)],
    agreements: given.claims.map(owed => agreement("giver behind {owed.creditor}")),
  }
}

// What each claim is paid in all, in the estate's order.
pub fn amounts_paid(result: Settlement) -> List<Amount> {
  result.claims.map(account => account.paid)
}

// Lists the payouts, as in "A cook 10.00, A bank 5.00".
pub fn summary(result: Settlement) -> Text {
  result.payouts.map(payout => "{payout.boat} {payout.claim_id} {payout.paid}").join(", ")
}

pub fn pool_of(result: Settlement) -> Pool { result.pool else panic("the estate has a pool") }

// Returns the pool's transfers as those of a boat named "the pool".
pub fn transfers_in_pool(result: Settlement) -> List<Transfer> {
  pool_of(result).transfers.map(moved => {
    PoolTransfer { agreement: id, from_claim, to_claim, amount } = moved
    Transfer { boat: "the pool", agreement: id, from_claim, to_claim, amount }
  })
}

// Reads promises such as "ab0", in which a steps behind b on boat 0.
pub fn read_promises(words: Str) -> List<Promise> {
  words.words().map(word => {
    boat = Size(word[2..].to_int() else panic("not a boat"))
    Promise { agreement: 0, boat, junior: party(word[0], boat), senior: party(word[1], boat) }
  })
}

// A creditor has one lien on each boat, which is numbered from the boat and its letter.
fn party(letter: u8, boat: Size) -> Party {
  Party { creditor: "{Char(letter)}", liens: [boat * 256 + letter] }
}
