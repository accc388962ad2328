// Short ways to write an estate in a test.
import time
import ./settlement { Pool, PoolTransfer, Settlement, Transfer }
import ./estate { Agreement, Boat, Claim, Class, Estate, Money, PoolRule }

pub fn usual_classes() -> List<Class> {
  [
    Class { name: "wages" },
    Class { name: "salvage", order: :newest_first },
    Class { name: "mortgage", order: :oldest_first },
    Class { name: "repairs" },
    Class { name: "loans" },
  ]
}

pub fn boat(name: Str, price: Money, costs: Money = 0) -> Boat { Boat { name, price, costs } }

// The creditor is the id up to any slash, so "bank/1" and "bank/2" are both the bank's. `boats` are
// separated by spaces.
pub fn debt(
  id: Str,
  class: Str,
  amount: Money,
  boats: Str = "A",
  date: Str = "2026-01-01",
) -> Claim {
  Claim {
    id,
    creditor: id.cut('/').0,
    class,
    amount,
    boats: boats.words().map(name => Text(name)),
    date: time.Date.read(date),
  }
}

// Reads "bank behind fund", or "bank behind fund on A B". The words are also the agreement's id.
pub fn agreement(words: Str) -> Agreement {
  [creditor, "behind", behind, ..] = words.words().list() else panic("not an agreement")
  boats = words.cut_text(" on ").1
  if boats is none { return Agreement { id: words, creditor, behind } }
  Agreement { id: words, creditor, behind, boats: (boats else "").words().map(name => Text(name)) }
}

// The claims are each in a class of their own, and rank as they're listed.
pub fn pooled_in_order(
  pool: PoolRule,
  boats: [Boat],
  claims: [Claim],
  agreements: [Str] = [],
) -> Estate {
  classes = claims.map(owed => Class { name: owed.class })
  Estate { classes, boats, claims, agreements: agreements.map(agreement), pool }
}

pub fn pool_of(result: Settlement) -> Pool { result.pool else panic("the estate has a pool") }

// Returns the pool's transfers as those of a boat named "the pool".
pub fn transfers_in_pool(result: Settlement) -> List<Transfer> {
  pool_of(result).transfers.map(moved => {
    PoolTransfer { agreement: id, from_claim, to_claim, amount } = moved
    Transfer { boat: "the pool", agreement: id, from_claim, to_claim, amount }
  })
}
