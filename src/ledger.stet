// Keeps track of where every cent is. Money moves only by `Ledger.divide`, which both the ordinary
// shares and the agreements use.
import ./estate { Money }
import ./ranking { Lien }

// Money that can be paid out: what's left of a boat's proceeds, or what a lien has been paid.
pub type Fund = proceeds(boat: Size) | share(lien: Size)

// A way for money to reach a lien, from a fund on the same boat.
pub data Route { fund: Fund, lien: Size }
pub data Flow { route: Route, amount: Money }

// A lien, and the money that it holds.
pub data Share { lien: Lien, held: Money }

pub type Ledger {
  pub readonly shares: List<Share>,
  // What's left on each boat.
  pub readonly proceeds: List<Money>,
  // How much more each claim may receive. Handing money over doesn't raise it again, so nobody has
  // to make good what another creditor chose to give away.
  pub readonly room: List<Money>,
}

pub fn Ledger.new(liens: [Lien], take proceeds: List<Money>, take debts: List<Money>) -> Ledger {
  Ledger { shares: liens.map(lien => Share { lien, held: 0 }), proceeds, room: debts }
}

// Pays along routes of equal rank until each one's fund is empty or its claim has no more room, and
// returns the payments. No route is paid more than once.
//
// In each round, every fund offers all that it has, pro rata. A claim that's offered enough takes
// just what it needs and drops out, which leaves more for the others in the next round. Once no
// claim is offered enough, they all take what they're offered.
pub fn Ledger.divide(edit self, routes: [Route]) -> List<Flow> {
  var paid = List<Flow>()
  loop {
    open = routes.filter(route => @is_open(route))
    if open.is_empty() { return paid }

    offers = @offers(open)
    in_full = @payments_in_full(offers)
    flows = if in_full.is_empty() { offers } else { in_full }
    for flow in flows { @apply(flow) }
    paid.extend(flows.filter(flow => flow.amount > 0))
  }
}

fn Ledger.balance(self, fund: Fund) -> Money {
  match fund {
    :proceeds(boat) => @proceeds[boat]
    :share(lien) => @shares[lien].held
  }
}

fn Ledger.debt_of(self, route: Route) -> Size { @shares[route.lien].lien.debt }

fn Ledger.is_open(self, route: Route) -> Bool {
  @balance(route.fund) > 0 and @room[@debt_of(route)] > 0
}

// Splits each fund among its routes, in proportion to the whole of what their claims may receive.
fn Ledger.offers(self, routes: [Route]) -> List<Flow> {
  var offers = List<Flow>()
  for fund, rivals in routes.group_by(route => route.fund) {
    wants = rivals.map(route => Flow { route, amount: @room[@debt_of(route)] })
    offers.extend(scaled(wants, @balance(fund)))
  }

  offers
}

// Returns what each claim that's offered enough takes, which is in proportion to its offers.
fn Ledger.payments_in_full(self, offers: [Flow]) -> List<Flow> {
  var payments = List<Flow>()
  for debt, offered in offers.group_by(offer => @debt_of(offer.route)) {
    if offered.sum(offer => offer.amount) >= @room[debt] {
      payments.extend(scaled(offered, @room[debt]))
    }
  }

  payments
}

// Scales flows up or down so that they add up to exactly `total`. The odd cents go to the largest
// fractions, and then to the earliest flows.
fn scaled(flows: [Flow], total: Money) -> List<Flow> {
  parts = total.split_by_weights(flows.map(flow => flow.amount.units))
    else panic("an open route has something to weigh")
  List.filled_by(flows.size, at => Flow { route: flows[at].route, amount: parts[at] })
}

fn Ledger.apply(edit self, flow: Flow) {
  match flow.route.fund {
    :proceeds(boat) => @proceeds[boat] -= flow.amount
    :share(lien) => @shares[lien].held -= flow.amount
  }

  @room[@debt_of(flow.route)] -= flow.amount
  @shares[flow.route.lien].held += flow.amount
}
