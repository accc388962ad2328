// The pool's first charge, which is the costs that the boats' prices didn't cover.
part of settlement

// Pays the unpaid costs, in proportion if `total` is too little.
fn pool_costs(boats: [Boat], total: Money) -> List<PoolCost> {
  claim pays_costs_first(boats, total, result)

  in_full = boats.filter(boat => boat.costs > boat.price).map(boat => {
    unpaid = boat.costs - boat.price
    PoolCost { boat: boat.name, unpaid, paid: unpaid }
  })

  prove in_full.sum(cost => cost.unpaid.units)
    == boats.sum(boat => max(boat.costs.units - boat.price.units, 0))

  // Unlike the prices, the costs may add up to more than an amount can hold.
  if in_full.sum(cost => i128(cost.unpaid.units)) <= total.units { return in_full }

  parts = total.split_by_weights(in_full.map(cost => cost.unpaid.units))
    else panic("some costs are unpaid")
  prove every at, part in parts { part <= in_full[at].unpaid }
  costs = List.filled_by(in_full.size, at => PoolCost { ..in_full[at], paid: parts[at] })
  prove costs.sum(cost => cost.paid.units) == total.units
  prove every cost in in_full {
    any each in costs { each.boat == cost.boat and each.unpaid == cost.unpaid }
  }

  prove every boat in boats {
    boat.costs <= boat.price or any cost in in_full { is_cost_of(boat, cost) }
  }

  prove every at in 0..costs.size {
    any boat in boats { is_cost_of(boat, in_full[at]) }
  }

  costs
}
