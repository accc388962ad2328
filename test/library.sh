#!/bin/sh
# Adds the library to a new project, as its users would. From there, a caller has to be able to do
# all that the command does, build an estate itself, and tell one mistake from another.
set -eu

project=$(cd "$(dirname "$0")/.." && pwd)
stet new caller tool empty
cd caller
stet add "$project" fleet/yacht_claims
cp "$project/examples/fleet.json" src/

cat > src/main.stet <<'END'
import json
import fleet/yacht_claims { Agreement, Boat, Claim, Class, Estate, Pool, PoolRule }

const example: [u8] = embed "fleet.json"

fn main() {
  settled = yacht_claims.settle(yacht_claims.read_estate(example))
  Console.print(yacht_claims.text_report(settled).trim_end())
  Console.print(json.pretty(json.encode(settled)))

  var given = Estate {
    classes: [Class { name: "wages", order: :pro_rata }],
    boats: [Boat { name: "A", price: 80 }],
    claims: [Claim { id: "w", creditor: "Ann", class: "wages", amount: 50, boats: ["A"] }],
  }

  Console.print("{yacht_claims.settle(given).payouts[0].paid}")

  given.pool = PoolRule.pro_rata
  pool: Pool = yacht_claims.settle(given).pool else panic("it has a pool")
  Console.print("{pool.returned}")

  var short = Estate { ..given, minimum_dividend: 25 }
  short.boats.push(Boat { name: "B", price: 0 })
  short.claims.push(Claim { id: "x", creditor: "Cy", class: "wages", amount: 90, boats: ["B"] })
  short.claims.push(Claim { id: "y", creditor: "Di", class: "wages", amount: 10, boats: ["B"] })
  divided = yacht_claims.settle(short).pool else panic("it has a pool")
  Console.print("{divided.minimum_dividend else 0} {(divided.passed_over else []).join(" ")}")

  given.agreements.push(Agreement { id: "deed", creditor: "Ann", behind: "Bob" })
  _ = yacht_claims.settle(given) catch e {
    if e is :unknown_party(_, name) { Console.print("{name}: {e}") }
    return
  }
}
END
stet run > printed

cat "$project/examples/fleet.txt" "$project/examples/fleet.settled.json" - > expected <<'END'
50.00
30.00
25.00 y
Bob: agreement "deed": "Bob" has no claim
END
diff expected printed
