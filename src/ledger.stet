// Keeps track of where every cent is. Money moves only by `Ledger.divide`, which both the ordinary
// shares and the agreements use.
part offers, ledger_terms, offer_lemmas

import ./estate { Amount, Money }
import ./ranking { Lien }

// Money that can be paid out: what's left of a boat's proceeds, or what a lien has been paid.
pub type Fund = proceeds(boat: Size) | share(lien: Size)

// A way for money to reach a lien, from a fund on the same boat.
pub data Route { fund: Fund, lien: Size }

// Money that's paid along a route.
pub data Flow { route: Route, amount: Money }

// A lien, and the money that it holds.
pub data Share { lien: Lien, held: Money }

pub type Ledger {
  pub readonly shares: List<Share>,
  // What's left on each boat.
  pub readonly proceeds: List<Money>,
  // How much more each claim may receive. Handing money over doesn't raise it again, so nobody has
  // to make good what another creditor chose to give away.
  pub readonly room: List<Money>,
}

pub fn Ledger.new(liens: [Lien], take proceeds: List<Money>, take debts: List<Money>) -> Ledger {
  claim result.shares.size == liens.size
    and result.proceeds == old proceeds
    and result.room == old debts
  claim every at, share in result.shares { share.lien == liens[at] and share.held == 0 }
  claim every boat, money in result.proceeds { result.cents_on(boat) == money.units }
  claim every debt, money in result.room { result.ceiling(debt) == money.units }

  Ledger { shares: liens.map(lien => Share { lien, held: 0 }), proceeds, room: debts }
}

// Lowers each claim's room by what it's paid outside this ledger.
pub fn Ledger.allow_for(edit self, paid_elsewhere: [Money]) {
  proved require paid_elsewhere.size == @room.size
    and every debt, amount in paid_elsewhere { amount <= @room[debt] }
  claim @shares == old @shares and @proceeds == old @proceeds
  claim @room.size == paid_elsewhere.size and every debt, left in @room {
    left.units == (old @room)[debt].units - paid_elsewhere[debt].units
  }

  @room = List.filled_by(@room.size, debt => @room[debt] - paid_elsewhere[debt])
}

// Gives each share the rank of the lien at its position, and moves no money.
pub fn Ledger.set_ranks(edit self, liens: [Lien]) {
  proved require liens.size == @shares.size and every at, lien in liens {
    lien.boat == @shares[at].lien.boat and lien.debt == @shares[at].lien.debt
  }

  claim @proceeds == old @proceeds and @room == old @room
  claim @shares.size == liens.size and every at, share in @shares {
    share.lien == liens[at] and share.held == (old @shares)[at].held
  }

  claim every boat: Int { @cents_paid_on(boat) == (old self).cents_paid_on(boat) }
  claim every debt: Int { @cents_held_by(debt) == (old self).cents_held_by(debt) }

  for at, lien in liens { @shares[at].lien.rank = lien.rank }
}

// Pays along routes of equal rank until each one's fund is empty or its claim has no more room, and
// returns one payment for each route that was paid. They're in the order that the routes were first
// paid (see `taken`), and the report lists a stage's transfers in that order.
//
// In each round, the funds make their offers in proportion to the room that the claims began with,
// and every claim takes what it can. After the first, no offer is for more than its claim lacks. So
// it makes little difference whether a claim was paid in full, or left a cent short.
pub fn Ledger.divide(edit self, routes: [Route]) -> List<Flow> {
  proved require every route in routes { @stays_on_one_boat(route) }
  claim @follows(old self)
  claim @changed_only_along(routes, old self)
  claim if every route in routes { route.fund is :proceeds(_) } { @only_paid_out_since(old self) }
  claim every route in routes { @cents_in(route.fund) == 0 or @room[@debt_of(route)] == 0 }
  claim every flow in result { routes.has(flow.route) and flow.amount > 0 }
  claim @changed_by(result, old self)

  wants = routes.map(route => Want { route, weight: @room[@debt_of(route)] })
  var paid = List<Flow>(), round = Round.first
  loop {
    invariant @changed_only_along(routes, old self)
    invariant @changed_by(paid, old self)
    invariant every flow in paid { routes.has(flow.route) and flow.amount > 0 }

    open = wants.filter(want => @is_open(want.route))
    if open.is_empty() { break }

    flows = @taken(@offers(open, round))
    prove every flow in flows { routes.has(flow.route) }
    @apply_all(flows)

    paid.extend(flows.filter(flow => flow.amount > 0))
    round = :later
  }

  totals = @merged(paid)
  prove every debt in 0..@room.size {
    (old self).credited(totals, debt) == (old self).credited(paid, debt)
  } by {
    prove (old self).credited(totals, debt) == @credited(totals, debt)
    prove (old self).credited(paid, debt) == @credited(paid, debt)
  }

  totals
}

fn Ledger.balance(self, fund: Fund) -> Money {
  match fund {
    :proceeds(boat) => @proceeds[boat]
    :share(lien) => @shares[lien].held
  }
}

fn Ledger.debt_of(self, route: Route) -> Size { @shares[route.lien].lien.debt }

fn Ledger.is_open(self, route: Route) -> Bool {
  @balance(route.fund) > 0 and @room[@debt_of(route)] > 0
}

// Adds up the flows along each route.
fn Ledger.merged(self, flows: [Flow]) -> List<Flow> {
  proved require every flow in flows { flow.amount > 0 }
  claim every total in result { has_route(flows, total.route) and total.amount > 0 }
  claim every lien: Int { brought(result, lien) == brought(flows, lien) }
  claim every fund: Fund { drawn(result, fund) == drawn(flows, fund) }
  claim every debt: Int { @credited(result, debt) == @credited(flows, debt) }

  var totals = List<Flow>(), positions = Map<Route, Size>()
  for flow in flows {
    invariant every route, at in positions { at < totals.size and totals[at].route == route }

    if positions.get(flow.route) is some(at) {
      totals[at].amount += flow.amount
    } else {
      positions[flow.route] = totals.size
      totals.push(flow)
    }
  }

  totals
}

fn Ledger.apply_all(edit self, flows: [Flow]) {
  proved require every flow in flows { @stays_on_one_boat(flow.route) }
  proved require every fund: Fund { drawn(flows, fund) <= @cents_in(fund) }
  proved require every debt in 0..@room.size { @credited(flows, debt) <= @room[debt].units }
  claim @follows(old self)
  claim @changed_only_along(flows.map(flow => flow.route), old self)
  claim @changed_by(flows, old self)
  claim if every flow in flows { flow.route.fund is :proceeds(_) } {
    @only_paid_out_since(old self)
  }

  for at, flow in flows {
    invariant @changed_by(flows[..at], old self)
    invariant every fund: Fund { drawn(flows[at..], fund) <= @cents_in(fund) }

    @apply(flow)
  }
}

fn Ledger.apply(edit self, flow: Flow) {
  proved require @stays_on_one_boat(flow.route)
  proved require flow.amount.units <= @cents_in(flow.route.fund)
  proved require every debt, most in @room { not @is_for(flow.route, debt) or flow.amount <= most }
  claim @follows(old self)
  claim @changed_only_along([flow.route], old self)
  claim @changed_by([flow], old self)
  claim if flow.route.fund is :proceeds(_) { @only_paid_out_since(old self) }

  match flow.route.fund {
    :proceeds(boat) => @proceeds[boat] -= flow.amount
    :share(lien) => @shares[lien].held -= flow.amount
  }

  @room[@debt_of(flow.route)] -= flow.amount
  @shares[flow.route.lien].held += flow.amount
}
