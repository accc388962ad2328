// The terms and lemmas that the claims in offers.stet use. None of this runs.
part of ledger

spec fn is_wanted(wants: [Want], route: Route) -> Bool {
  any want in wants { want.route == route }
}

spec fn is_offered(offers: [Offer], route: Route) -> Bool {
  any offer in offers { offer.route == route }
}

spec fn Ledger.cents_lacked(self, debt: Int) -> Int { @room.get(debt)?.units else 0 }

// The cents that a claim is offered.
spec fn Ledger.offered_to(self, offers: [Offer], debt: Int) -> Int {
  claim result >= 0

  offers.sum(offer => if @is_for(offer.route, debt) { offer.amount.units } else { 0 })
}

// The cents that a fund offers.
spec fn offered_from(offers: [Offer], fund: Fund) -> Int {
  claim result >= 0

  offers.sum(offer => if offer.route.fund == fund { offer.amount.units } else { 0 })
}

// The same, of offers that are grouped by their claims.
spec fn offered_in(by_debt: OffersByDebt, fund: Fund) -> Int {
  by_debt.entry_list().sum(entry => offered_from(entry.value, fund))
}

// Whether each claim in the map has all its offers there, and no others.
spec fn Ledger.has_the_offers_to_each(self, by_debt: OffersByDebt, offers: [Offer]) -> Bool {
  every debt, own in by_debt { own == offers.filter(offer => @is_for(offer.route, debt)) }
}

// This is `debt_of`, for any route.
spec fn Ledger.debt_at(self, route: Route) -> Size { @shares.get(route.lien)?.lien.debt else 0 }

proof fn no_offer_counts_twice(books: Ledger, offers: [Offer], by_debt: OffersByDebt, fund: Fund) {
  require every offer in offers { offer.route.lien < books.shares.size }
  require books.has_the_offers_to_each(by_debt, offers)

  spec grouped = offers.filter(offer => by_debt.has(books.debt_at(offer.route)))
  claim offered_in(by_debt, fund) == offered_from(grouped, fund)

  prove every debt, own in by_debt {
    own == grouped.filter(offer => books.debt_at(offer.route) == debt)
  } by {
    own_offers_are_kept(books, offers, by_debt, debt)
  }

  sum_by_groups(
    grouped,
    offer => books.debt_at(offer.route),
    by_debt,
    offer => if offer.route.fund == fund { offer.amount.units } else { 0 },
  )
}

proof fn own_offers_are_kept(books: Ledger, offers: [Offer], by_debt: OffersByDebt, debt: Size) {
  require by_debt.has(debt), every offer in offers { offer.route.lien < books.shares.size }
  claim offers.filter(offer => books.is_for(offer.route, debt))
    == offers
      .filter(offer => by_debt.has(books.debt_at(offer.route)))
      .filter(offer => books.debt_at(offer.route) == debt)

  if offers.size > 0 {
    own_offers_are_kept(books, offers[..offers.size - 1], by_debt, debt)
  }
}
