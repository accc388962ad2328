// What a settlement says of the pool, which pays the unpaid costs and the short claims from the
// boats' surpluses. It's worked out in pool_costs, pool_dividends, minimum and pool_agreements, in
// that order.
part of settlement

pub data Pool {
  total: Money,
  costs: List<PoolCost>,  // For each boat whose price left costs unpaid, in the estate's order.
  dividends: List<Dividend>,  // For each short claim, by rank and then in the estate's order.
  transfers: List<PoolTransfer>,  // In the order they were made.
  circles: List<PoolCircle>,
  returned: Money,  // What goes back to the owner.
  minimum_dividend: Money? = none,
  // The passed-over claims that have a smaller ordinary dividend than with no minimum, in the order
  // of `dividends`. It's none if there's no minimum.
  passed_over: List<Text>? = none,
}

// `unpaid` is what the boat's price left, and `paid` is the part of that which the pool pays.
pub data PoolCost { boat: Text, unpaid: Money, paid: Money }

pub data Dividend {
  claim_id: Text,
  creditor: Text,
  rank: Size,       // The claim's rank in the pool.
  short: Money,     // What its ordinary shares on the boats left unpaid.
  ordinary: Money,  // What the pool would pay it if there were no agreements.
  paid: Money,
}

// These are a Transfer and a Circle, but on no boat.
pub data PoolTransfer { agreement: Text, from_claim: Text, to_claim: Text, amount: Money }
pub data PoolCircle { links: List<Link>, canceled: List<Text>, members: List<Member> }

pub fn PoolTransfer.of(moved: Transfer) -> PoolTransfer {
  Transfer { agreement, from_claim, to_claim, amount, .. } = moved
  PoolTransfer { agreement, from_claim, to_claim, amount }
}

pub fn PoolCircle.of(circle: Circle) -> PoolCircle {
  PoolCircle { links: circle.links, canceled: circle.canceled, members: circle.members }
}
