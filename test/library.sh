#!/bin/sh
# Adds the library to a new project, as its users would, and calls it from there.
set -eu

project=$(cd "$(dirname "$0")/.." && pwd)
stet new caller tool empty
cd caller
stet add "$project" fleet/yacht_claims

cat > src/main.stet <<'END'
import fleet/yacht_claims { Boat, Claim, Class, Estate }

fn main() {
  settled = yacht_claims.settle(Estate {
    classes: [Class { name: "wages" }],
    boats: [Boat { name: "A", price: 80 }],
    claims: [Claim { id: "w", creditor: "Ann", class: "wages", amount: 50, boats: ["A"] }],
  })

  Console.print("{settled.payouts[0].paid}")
}
END
[ "$(stet run)" = "50.00" ]
