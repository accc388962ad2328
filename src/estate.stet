// What the administrator supplies: the boats, the ranking rules, the claims and the agreements.
import json { Json }
import time

pub type Amount = Decimal(2)
pub type Money = Amount where it >= 0
pub type Name = Text where not it.is_blank(), "can't be blank"
pub type BoatNames = List<Name> where it.size > 0, "must name at least one boat"

pub data Estate {
  classes: List<Class>,  // From the highest ranking to the lowest.
  boats: List<Boat>,
  claims: List<Claim>,
  agreements: List<Agreement> = [],
  pool: PoolRule? = none,           // With none, each boat's surplus goes back to the owner.
  minimum_dividend: Money? = none,  // The pool passes over a claim that would get less.
}

// How the short claims rank in the pool of the boats' surpluses: as usual, or all equally.
pub type PoolRule = by_rank | pro_rata

pub data Class { name: Name, order: Order = :pro_rata }

// How claims rank within a class. Claims of the same date share pro rata.
pub type Order = pro_rata | oldest_first | newest_first

// The costs of arresting and selling a boat are paid before any claim on it.
pub data Boat { name: Name, price: Money, costs: Money = 0 }

pub data Claim {
  id: Name,
  creditor: Name,
  class: Name,
  amount: Money,  // The whole debt, and not an amount for each boat.
  boats: BoatNames,
  date: time.Date? = none,  // Needed in a class that ranks by date.
}

// `creditor` steps behind the creditor `behind`, with all the claims that either of them has.
pub data Agreement {
  id: Name,
  creditor: Name,
  behind: Name,
  boats: BoatNames? = none,  // The boats that it covers, or none for the whole fleet.
}

pub fn Agreement.covers(self, boat: Str) -> Bool {
  claim result == (@boats is none or (@boats is some(names) and any name in names { name == boat }))

  if @boats is some(names) { names.any(name => name == boat) } else { true }
}

// A pool or a minimum of null is refused like any other wrong value. A claim's or an agreement's
// null is still none.
pub Estate is Json { null_is_none = false }

// A mistake in an estate, which the administrator has to correct before anything is paid.
pub type Problem =
  | repeated_class(Text)
  | repeated_boat(Text)
  | repeated_claim(Text)
  | unknown_class(claim_id: Text, class: Text)
  | unknown_boat(claim_id: Text, boat: Text)
  | boat_named_twice(claim_id: Text, boat: Text)
  | missing_date(claim_id: Text, class: Text)
  | repeated_agreement(Text)
  | unknown_party(agreement: Text, creditor: Text)
  | unknown_covered_boat(agreement: Text, boat: Text)
  | behind_itself(agreement: Text)
  | prices_too_large
  | minimum_without_pool
  | spelled_two_ways(first_id: Text, first: Text, second_id: Text, second: Text)

pub Problem is Shown {
  fn text(self) -> Text {
    match self {
      :repeated_class(name) => "two classes are named \"{name}\""
      :repeated_boat(name) => "two boats are named \"{name}\""
      :repeated_claim(id) => "two claims have the id \"{id}\""
      :unknown_class(id, class) => "claim \"{id}\": there's no class named \"{class}\""
      :unknown_boat(id, boat) => "claim \"{id}\": there's no boat named \"{boat}\""
      :boat_named_twice(id, boat) => "claim \"{id}\" names the boat \"{boat}\" twice"
      :missing_date(id, class) => "claim \"{id}\" needs a date, since \"{class}\" ranks by date"
      :repeated_agreement(id) => "two agreements have the id \"{id}\""
      :unknown_party(id, creditor) => "agreement \"{id}\": \"{creditor}\" has no claim"
      :unknown_covered_boat(id, boat) => "agreement \"{id}\": there's no boat named \"{boat}\""
      :behind_itself(id) => "agreement \"{id}\": a creditor can't step behind itself"
      :prices_too_large => "the prices add up to more than {Amount.units(Int.max_value())}"
      :minimum_without_pool => "there's a \"minimum_dividend\", but no \"pool\""
      :spelled_two_ways(first_id, first, second_id, second) =>
        "claims \"{first_id}\" and \"{second_id}\" spell a creditor in two ways, "
          + "\"{first}\" and \"{second}\" (check the capitals, spaces and accents)"
    }
  }
}

// Reads an estate from JSON. An unknown field is refused, since a misspelled "costs" or "order"
// would otherwise change the payouts without a word.
pub fn read_estate(source: [u8]) -> Estate { json.decode_strict<Estate>(source) }
