// Divides the proceeds among liens of one rank, each given as (claim, boat).
fn divided(proceeds: [Money], debts: [Money], holds: [(Size, Size)]) -> Ledger {
  liens = holds.map(((debt, boat)) => Lien { boat, debt, rank: 1 })
  var ledger = Ledger.new(liens, proceeds, debts)
  _ = ledger.divide(List.filled_by(liens.size, at => Route {
    fund: :proceeds(liens[at].boat),
    lien: at,
  }))

  ledger
}

fn Ledger.holdings(self) -> Text { @shares.map(share => "{share.held}").join(" ") }

test "a short fund is shared pro rata, and the odd cent goes to the largest fraction" {
  expect divided([1], [10, 20], [(0, 0), (1, 0)]).holdings() == "0.33 0.67"
  expect divided([1], [5, 5, 5], [(0, 0), (1, 0), (2, 0)]).holdings() == "0.34 0.33 0.33"
}

test "a claim on two boats is paid once, in proportion to what they have" {
  ledger = divided([300, 100], [100], [(0, 0), (0, 1)])
  expect ledger.holdings() == "75.00 25.00"
  expect ledger.proceeds == [225, 75]
}

test "what a claim on two boats doesn't need goes to its equals" {
  // The first claim is offered 50 and 150, and takes half of each.
  ledger = divided([100, 150], [100, 100], [(0, 0), (0, 1), (1, 0)])
  expect ledger.holdings() == "25.00 75.00 75.00"
  expect ledger.proceeds == [0, 75]
}

test "a claim that no boat can satisfy counts in full against each" {
  expect divided([50, 20], [100, 100], [(0, 0), (0, 1), (1, 0)]).holdings() == "25.00 20.00 25.00"
}

type Cents = Int where 0 <= it <= 40

test "one fund pays each claim its exact share, rounded up or down" (
  fund: Cents,
  owed: List<Cents>,
) {
  whole = owed.sum(cents => Int(cents))
  holds: List<(Size, Size)> = List.filled_by(owed.size, at => (at, 0))
  ledger = divided([Money.units(fund)], owed.map(cents => Money.units(cents)), holds)
  for at, share in ledger.shares {
    // This is multiplied by `whole`, to keep it a whole number.
    exact = min(fund, whole) * owed[at]
    expect (share.held.units * whole - exact).abs() < max(whole, 1)
  }
}

test "empty funds and claims for nothing move no money" {
  ledger = divided([0, 5], [7, 0], [(0, 0), (1, 1)])
  expect ledger.holdings() == "0.00 0.00" and ledger.proceeds == [0, 5]
}

test "the largest amounts are divided exactly" {
  most = Money.units(Int.max_value())
  expect divided([most], [most, most], [(0, 0), (1, 0)]).holdings()
    == "46116860184273879.04 46116860184273879.03"
}
