// One round of sharing among equals: the funds make their offers, and the claims take what they
// can. Nothing here moves money.
part of ledger

// A route, and what its claim lacked before the first round. That's what it counts for in each.
data Want { route: Route, weight: Money }

// The most that a fund will pay along a route in this round.
data Offer { route: Route, amount: Money }

type OffersByDebt = Map<Size, List<Offer>>

type Round = first | later

// Splits each fund among its routes.
fn Ledger.offers(self, wants: [Want], round: Round) -> List<Offer> {
  claim every offer in result { is_wanted(wants, offer.route) }
  claim every fund: Fund { offered_from(result, fund) <= @cents_in(fund) }

  by_fund = wants.group_by(want => want.route.fund)
  var offers = List<Offer>()
  for fund, rivals in by_fund {
    invariant every other: Fund {
      offered_from(offers, other) <= if _rest.has(other) { 0 } else { @cents_in(other) }
    }

    parts = match round {
      :first => in_proportion(rivals, @balance(fund))
      :later => @later_offers(rivals, @balance(fund))
    }

    offers.extend(parts)
  }

  offers
}

// Offers all the money, in proportion to the weights.
fn in_proportion(wants: [Want], money: Money) -> List<Offer> {
  claim result.size == wants.size and every at, offer in result { offer.route == wants[at].route }
  claim result.sum(offer => offer.amount.units) == money.units

  parts = split(money, wants.map(want => want.weight.units))
  List.filled_by(wants.size, at => Offer { route: wants[at].route, amount: parts[at] })
}

// Offers each claim its part of the money, but no more than it lacks. The others share the
// difference in the same way.
fn Ledger.later_offers(self, wants: [Want], money: Money) -> List<Offer> {
  claim every offer in result { is_wanted(wants, offer.route) }
  claim result.sum(offer => offer.amount.units) <= money.units

  var offers = List<Offer>(), rivals = copy wants, left: Money = money
  while not rivals.is_empty() {
    invariant every offer in offers { is_wanted(wants, offer.route) }
    invariant every want in rivals { wants.has(want) }
    invariant offers.sum(offer => offer.amount.units) + left.units == money.units

    whole = rivals.sum(want => i128(want.weight.units))
    in_full = rivals
      .filter(want => @would_be_paid_off(want, left, whole))
      .map(want => Offer { route: want.route, amount: @room[@debt_of(want.route)] })
    if in_full.is_empty() { return offers + in_proportion(rivals, left) }

    rivals.retain(want => not @would_be_paid_off(want, left, whole))
    left -= in_full.sum(offer => offer.amount)
    offers.extend(in_full)
  }

  offers
}

// Whether a want's exact part of the money is all that its claim lacks, or more.
fn Ledger.would_be_paid_off(self, want: Want, money: Money, whole: i128) -> Bool {
  i128(money.units) * want.weight.units / whole >= @room[@debt_of(want.route)].units
}

// Returns what the claims take of their offers.
//
// If no claim is offered more than it lacks, that's in the order of the offers. Otherwise the
// claims that are paid off come first, each with its payments together. Either order reaches the
// report, as that of the transfers.
fn Ledger.taken(self, offers: [Offer]) -> List<Flow> {
  proved require every offer in offers { offer.route.lien < @shares.size }
  claim every payment in result { is_offered(offers, payment.route) }
  claim every fund: Fund { drawn(result, fund) <= offered_from(offers, fund) }
  claim every debt in 0..@room.size { @credited(result, debt) <= @room[debt].units }

  paid_off = @offered_enough(offers)
  if paid_off.all((debt, own) => total_of(own) == @room[debt]) { return offers.map(taken_whole) }

  too_little = offers.filter(offer => not paid_off.has(@debt_of(offer.route)))
  prove every fund: Fund {
    offered_in(paid_off, fund) + offered_from(too_little, fund) == offered_from(offers, fund)
  } by {
    no_offer_counts_twice(self, offers, paid_off, fund)
  }

  prove every debt in 0..@room.size {
    @offered_to(too_little, debt) == if paid_off.has(debt) { 0 } else { @offered_to(offers, debt) }
  }

  in_part = too_little.map(taken_whole)
  prove every debt in 0..@room.size { @credited(in_part, debt) == @offered_to(too_little, debt) }
  @payments_in_full(paid_off) + in_part
}

// Returns the offers to each claim that's offered all that it lacks, or more.
fn Ledger.offered_enough(self, offers: [Offer]) -> OffersByDebt {
  proved require every offer in offers { offer.route.lien < @shares.size }
  claim @has_the_offers_to_each(result, offers)
  claim every debt, own in result {
    @cents_lacked(debt) <= own.sum(offer => offer.amount.units) == @offered_to(offers, debt)
  }

  claim every debt in 0..@room.size {
    result.has(debt) or @offered_to(offers, debt) <= @room[debt].units
  }

  var by_debt = offers.group_by(offer => @debt_of(offer.route))
  prove @has_the_offers_to_each(by_debt, offers)
  prove every debt, own in by_debt {
    own.sum(offer => offer.amount.units) == @offered_to(offers, debt)
  }

  by_debt.retain((debt, own) => total_of(own) >= @room[debt])
  by_debt
}

fn total_of(offers: [Offer]) -> Money { offers.sum(offer => offer.amount) }

fn taken_whole(offer: Offer) -> Flow { Flow { route: offer.route, amount: offer.amount } }

// Each of these claims takes just what it lacks from its own offers.
fn Ledger.payments_in_full(self, paid_off: OffersByDebt) -> List<Flow> {
  proved require every debt, own in paid_off {
    @cents_lacked(debt) <= own.sum(offer => offer.amount.units)
      and every offer in own { @is_for(offer.route, debt) }
  }

  claim every payment in result {
    any _, own in paid_off { is_offered(own, payment.route) }
  }

  claim every fund: Fund { drawn(result, fund) <= offered_in(paid_off, fund) }

  claim every debt: Size {
    @credited(result, debt) <= if paid_off.has(debt) { @cents_lacked(debt) } else { 0 }
  }

  var payments = List<Flow>()
  for debt, own in paid_off { payments.extend(cut_down(own, @room[debt])) }

  payments
}

// Takes the same fraction of each offer, to make exactly `total`.
fn cut_down(offers: [Offer], total: Money) -> List<Flow> {
  proved require total.units <= offers.sum(offer => offer.amount.units)
  claim result.size == offers.size and every at, payment in result {
    payment.route == offers[at].route and payment.amount <= offers[at].amount
  }

  claim result.sum(payment => payment.amount.units) == total.units

  parts = split(total, offers.map(offer => offer.amount.units))
  List.filled_by(offers.size, at => Flow { route: offers[at].route, amount: parts[at] })
}

// The odd cents go to the largest fractions, and then to the earliest weights.
fn split(total: Money, weights: [Int]) -> List<Amount> {
  total.split_by_weights(weights) else panic("an open route has something to weigh")
}
