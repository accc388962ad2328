// The terms that the ledger's claims use. None of this runs.
part of ledger

// All the cents on a boat, whether or not they've been paid out.
pub spec fn Ledger.cents_on(self, boat: Int) -> Int {
  (@proceeds.get(boat)?.units else 0) + @cents_paid_on(boat)
}

pub spec fn Ledger.cents_paid_on(self, boat: Int) -> Int {
  @shares.sum(share => if share.lien.boat == boat { share.held.units } else { 0 })
}

// The cents that a claim holds, on all its boats.
pub spec fn Ledger.cents_held_by(self, debt: Int) -> Int {
  @shares.sum(share => if share.lien.debt == debt { share.held.units } else { 0 })
}

// The most cents that a claim could end up with.
pub spec fn Ledger.ceiling(self, debt: Int) -> Int {
  @cents_held_by(debt) + (@room.get(debt)?.units else 0)
}

// Whether this ledger has the same liens as an earlier one and the same money on each boat, and no
// claim's ceiling has risen.
pub spec fn Ledger.follows(self, earlier: Ledger) -> Bool {
  @shares.size == earlier.shares.size
    and @proceeds.size == earlier.proceeds.size
    and @room.size == earlier.room.size
    and every at, share in @shares { share.lien == earlier.shares[at].lien }
    and every boat in 0..@proceeds.size { @cents_on(boat) == earlier.cents_on(boat) }
    and every debt in 0..@room.size { @ceiling(debt) <= earlier.ceiling(debt) }
}

pub spec fn Ledger.stays_on_one_boat(self, route: Route) -> Bool {
  route.lien < @shares.size and match route.fund {
    :proceeds(boat) => boat == @shares[route.lien].lien.boat
    :share(lien) => lien < @shares.size and @shares[lien].lien.boat == @shares[route.lien].lien.boat
  }
}

// Whether money has left only the funds of these routes, and reached only their liens.
pub spec fn Ledger.changed_only_along(self, routes: [Route], earlier: Ledger) -> Bool {
  @shares.size == earlier.shares.size
    and every at, share in @shares {
      (share.held >= earlier.shares[at].held
          or any route in routes { route.fund is :share(lien) and lien == at })
        and (share.held <= earlier.shares[at].held or any route in routes { route.lien == at })
    }
    and (@proceeds == earlier.proceeds or any route in routes { route.fund is :proceeds(_) })
}

// Whether money has only gone from the boats' proceeds to their liens.
pub spec fn Ledger.only_paid_out_since(self, earlier: Ledger) -> Bool {
  @follows(earlier)
    and every boat, left in @proceeds { left <= earlier.proceeds[boat] }
    and every debt, left in @room {
      left <= earlier.room[debt] and @ceiling(debt) == earlier.ceiling(debt)
    }
    and every at, share in @shares {
      share.held == earlier.shares[at].held or earlier.cents_in(:proceeds(share.lien.boat)) > 0
    }
}

// Whether the shares and the claims' room have changed by just what these flows moved.
pub spec fn Ledger.changed_by(self, flows: [Flow], earlier: Ledger) -> Bool {
  @shares.size == earlier.shares.size
    and @room.size == earlier.room.size
    and every at, share in @shares {
      share.held.units
        == earlier.shares[at].held.units + brought(flows, at) - drawn(flows, :share(at))
    }
    and every debt, left in @room {
      left.units == earlier.room[debt].units - earlier.credited(flows, debt)
    }
}

spec fn has_route(flows: [Flow], route: Route) -> Bool {
  any flow in flows { flow.route == route }
}

// The cents that these flows bring to a lien.
pub spec fn brought(flows: [Flow], lien: Int) -> Int {
  claim result >= 0

  flows.sum(flow => if flow.route.lien == lien { flow.amount.units } else { 0 })
}

// The cents that these flows take from a fund.
pub spec fn drawn(flows: [Flow], fund: Fund) -> Int {
  claim result >= 0

  flows.sum(flow => if flow.route.fund == fund { flow.amount.units } else { 0 })
}

// The cents that these flows bring to a claim.
pub spec fn Ledger.credited(self, flows: [Flow], debt: Int) -> Int {
  claim result >= 0

  flows.sum(flow => if @is_for(flow.route, debt) { flow.amount.units } else { 0 })
}

pub spec fn Ledger.is_for(self, route: Route, debt: Int) -> Bool {
  route.lien < @shares.size and @shares[route.lien].lien.debt == debt
}

pub spec fn Ledger.cents_in(self, fund: Fund) -> Int {
  match fund {
    :proceeds(boat) => if boat < @proceeds.size { @proceeds[boat].units } else { 0 }
    :share(lien) => if lien < @shares.size { @shares[lien].held.units } else { 0 }
  }
}
