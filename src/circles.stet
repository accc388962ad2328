// Explains each circle of priorities: why it's a circle, and what became of each claim in it.
import ./estate { Agreement, Estate, Money }
import ./precedence { Precedence, Step, Tangle }
import ./promises { Promise }
import ./settlement { Outcome, Payout, Transfer }

// Claims on one boat for which no order of payment satisfies the ranking, the agreements and
// any minimum dividend.
pub data Circle {
  boat: Text,
  links: List<Link>,      // One way round. The last link leads back to the first.
  canceled: List<Text>,   // Agreements that contradict each other, and had no effect on this boat.
  members: List<Member>,  // Every claim that's caught in it, in their ordinary order.
}

// One claim that mustn't be paid after another, and why.
pub data Link { ahead: Text, behind: Text, reason: Reason }
pub type Reason = higher_rank | equal_rank | agreement(Text) | passed_over

pub data Member {
  claim_id: Text,
  has_signed: Bool,  // Whether its creditor is a party to any agreement.
  ordinary: Money,
  paid: Money,
  moved_by: List<Text>,  // The agreements under which it gave or got money on this boat.
}

// Whether each member has the figures of its payout on the circle's boat, and is said to have
// signed just if its creditor is a party to an agreement.
pub spec fn Circle.is_true_to(self, agreements: [Agreement], payouts: [Payout]) -> Bool {
  every member in @members {
    any payout in payouts {
      payout.boat == @boat and member.describes(payout, agreements)
    }
  }
}

pub spec fn Member.describes(self, payout: Payout, agreements: [Agreement]) -> Bool {
  @claim_id == payout.claim_id
    and @ordinary == payout.ordinary
    and @paid == payout.paid
    and @has_signed == is_party(payout.creditor, agreements)
}

pub spec fn is_party(creditor: Str, agreements: [Agreement]) -> Bool {
  any deal in agreements { deal.creditor == creditor or deal.behind == creditor }
}

// Returns the circles, by boat and then from the first to be paid to the last. The liens at the
// positions in `paid_last` can also be in a circle as if they ranked below all the others.
pub fn explain(estate: Estate, outcome: Outcome, paid_last: Set<Size>) -> List<Circle> {
  claim every circle in result { circle.is_true_to(estate.agreements, outcome.payouts) }

  signers = signers_of(estate.agreements)
  promised = outcome.promises.group_by(promise => estate.boats[promise.boat].name)
  canceled = canceled_by_lien(outcome.canceled)
  movers = movers_by_claim(outcome.transfers)

  var circles = List<Circle>()
  for liens in outcome.taking_part.chunks_by(lien => outcome.payouts[lien].boat[..]) {
    boat = outcome.payouts[liens[0]].boat
    promises = promised.get(boat) else continue
    payouts = liens.map(lien => outcome.payouts[lien])
    prove every lien in liens { outcome.payouts[lien].boat == boat }
    prove every payout in payouts { payout.boat == boat and outcome.payouts.has(payout) }

    for tangle in tangles_on_boat(payouts, liens, promises, paid_last) {
      dropped = tangle.members.filter_map(at => canceled.get(liens[at])).join([])
      circles.push(Circle {
        boat,
        links: tangle.example.map(step => link(estate, payouts, step)),
        canceled: Set.of(dropped.sorted()).keys().map(at => estate.agreements[at].id),
        members: tangle.members.map(at => member(payouts[at], signers, movers)),
      })
    }
  }

  circles
}

fn signers_of(agreements: [Agreement]) -> Set<Text> {
  claim every name: Text { result.has(name) == is_party(name, agreements) }

  Set<Text>.of(agreements.flat_map(each => [each.creditor, each.behind]))
}

// `liens` has each payout's position in the fleet.
fn tangles_on_boat(
  payouts: [Payout],
  liens: [Size],
  promises: [Promise],
  paid_last: Set<Size>,
) -> List<Tangle> {
  place_of = Map.of_pairs(List.filled_by(liens.size, at => (liens[at], at)))
  var order = Precedence.new(payouts.map(payout => payout.rank))
  for promise in promises {
    for ahead in promise.senior.liens {
      for behind in promise.junior.liens {
        order.agree(place_of[ahead], place_of[behind], promise.agreement)
      }
    }
  }

  order.tangles_with(Set<Int>.of(paid_last.keys().filter_map(lien => place_of.get(lien))))
}

// For each lien, the canceled agreements in which its creditor stepped behind.
fn canceled_by_lien(canceled: [Promise]) -> Map<Int, List<Size>> {
  var by_lien = Map<Int, List<Size>>()
  for promise in canceled {
    for lien in promise.junior.liens { by_lien.get_or_insert(lien, []).push(promise.agreement) }
  }

  by_lien
}

// For each boat and claim, the agreements that moved its money.
type Movers = Map<(Text, Text), Set<Text>>

fn movers_by_claim(transfers: [Transfer]) -> Movers {
  var movers: Movers = Map()
  for transfer in transfers {
    for id in [transfer.from_claim, transfer.to_claim] {
      movers.get_or_insert((transfer.boat, id), Set()).add(transfer.agreement)
    }
  }

  movers
}

fn link(estate: Estate, payouts: [Payout], step: Step) -> Link {
  reason: Reason = match step.reason {
    :higher_rank => :higher_rank
    :equal_rank => :equal_rank
    :agreement(at) => :agreement(estate.agreements[at].id)
    :passed_over => :passed_over
  }

  Link { ahead: payouts[step.ahead].claim_id, behind: payouts[step.behind].claim_id, reason }
}

fn member(payout: Payout, signers: Set<Text>, movers: Movers) -> Member {
  Payout { boat, claim_id, creditor, ordinary, paid, .. } = payout
  moved_by = movers.get((boat, claim_id))?.keys() else []
  Member { claim_id, has_signed: signers.has(creditor), ordinary, paid, moved_by }
}
