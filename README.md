# Claims against sold yachts

This is a Stet library, with a small command, for the administrator of a failed charter fleet. It divides the price of each sold boat among the claims against it, and reports who is to be paid what.

The claims are paid in order of rank, but a creditor may have agreed to step behind another. That can make the order run in a circle: the bank ranks ahead of the yard, the yard ranks ahead of the fund, and the bank has let the fund go first. The program settles this in two steps:

1. It works out each claim's **ordinary share** of a boat, which is what the claim would get if there were no agreements. A claim is **short** if its ordinary shares don't pay it in full.
2. Each creditor who stepped behind then hands over its own share, as far as the other is short.

So a creditor who signed no agreement is neither helped nor harmed by one. That is proved, and so is that every cent is accounted for and that no claim is paid more than it's owed. How claims of equal rank share is only tested. [The last section](#whats-proved-and-whats-tested) has the whole list.

## Settle an estate

An estate is the boats, the ranking, the claims and the agreements, written as JSON. This one is [examples/small.json](examples/small.json):

```json
{
  "classes": [{"name": "mortgage"}, {"name": "repairs"}, {"name": "loans"}],
  "boats": [{"name": "Aurora", "price": 85000, "costs": 5000}],
  "claims": [
    {"id": "mortgage", "creditor": "Bank", "class": "mortgage", "amount": 50000, "boats": ["Aurora"]},
    {"id": "refit", "creditor": "Yard", "class": "repairs", "amount": 40000, "boats": ["Aurora"]},
    {"id": "loan", "creditor": "Fund", "class": "loans", "amount": 20000, "boats": ["Aurora"]}
  ],
  "agreements": [{"id": "deed", "creditor": "Bank", "behind": "Fund"}]
}
```

Build the command, and give it the file:

```sh
stet build
tmp/main examples/small.json
```

It prints this report:

```text
Aurora, sold for 85,000.00
  Rank  Claim     Creditor   Ordinary       Paid
        Costs                           5,000.00
     1  mortgage  Bank      50,000.00  30,000.00
     2  refit     Yard      30,000.00  30,000.00
     3  loan      Fund           0.00  20,000.00
        Surplus                             0.00

  Under deed, mortgage hands 20,000.00 to loan.

  These priorities run in a circle:
    mortgage ranks ahead of refit.
    refit ranks ahead of loan.
    loan goes ahead of mortgage under deed.
  Each claim was given its ordinary share, and only the parties' money was moved:
    mortgage goes from 50,000.00 to 30,000.00 under deed.
    refit stays at 30,000.00, since its creditor signed no agreement.
    loan goes from 0.00 to 20,000.00 under deed.

Claims
  Claim     Creditor       Owed       Paid     Unpaid
  mortgage  Bank      50,000.00  30,000.00  20,000.00
  refit     Yard      40,000.00  30,000.00  10,000.00
  loan      Fund      20,000.00  20,000.00       0.00

To pay
  Bank  30,000.00
  Yard  30,000.00
  Fund  20,000.00
```

The costs leave 80,000, so the ordinary shares are 50,000 for the bank, 30,000 for the yard and nothing for the fund. The fund is 20,000 short, and the bank hands that over from its own share. The yard gets what it would have got anyway.

With no file, the command reads standard input. With `--json`, it prints the settlement as JSON. It exits with 1 for a mistake in the estate, 2 for a wrong option or unreadable input, and 3 if output was lost.

For a larger example, see the two boats of [examples/fleet.json](examples/fleet.json), with [their report](examples/fleet.txt) and [their JSON](examples/fleet.settled.json).

## Write an estate

An estate is a JSON object with these lists. Amounts are numbers with at most two decimal places. A field in brackets may be left out.

| List | Fields | Meaning |
|-|-|-|
| `classes` | `name`, [`order`] | The classes are listed from the highest ranking to the lowest. Within a class, the order is `pro_rata` (the default), `oldest_first` or `newest_first`. |
| `boats` | `name`, `price`, [`costs`] | Costs are paid before any claim. |
| `claims` | `id`, `creditor`, `class`, `amount`, `boats`, [`date`] | A claim is one debt, against one or more boats. A class that ranks by date needs the date, as `2026-03-02`. |
| [`agreements`] | `id`, `creditor`, `behind`, [`boats`] | `creditor` steps behind the creditor `behind`, on those boats, or else on all and in the pool. |

What a boat has left after its costs and claims is its surplus, which goes to the owner. To have the surpluses pay the short claims first, give the estate a field `pool`, which is `by_rank` or `pro_rata` (see [The pool](#the-pool)). An estate with a pool may also have an amount `minimum_dividend`.

The estate is refused, even with no agreements, if two claims have creditors whose names differ only in upper and lower case, in whitespace at the ends, in how much or what kind there is between words, or in whether an accented letter was typed as one character or two. The message gives both ids and both spellings. Any other difference makes two creditors, as with "Cafe Nord" and "Café Nord", "Quay Yard" and "QuayYard", or a name with a zero-width space in it. An agreement must spell its parties exactly as their claims do.

A claim for 0.00 keeps its rank and its rows, but takes no part in any agreement or circle.

[NOTES.md](NOTES.md) has the finer rules, and all the mistakes for which an estate is refused.

## Use the library

In your own project, run `stet add THIS_FOLDER fleet/yacht_claims`. [yacht_claims.stet](yacht_claims.stet) has `read_estate`, `settle`, `text_report` and their types, and needs no grants. `settle` reads and writes nothing, and fails with a `Problem` if the estate has a mistake. If the `Estate` has `pool: :by_rank` or `:pro_rata`, the settlement's `pool` has a `Pool`, and otherwise it's none. The `Pool`'s `minimum_dividend` and `passed_over` are none unless the `Estate` has a `minimum_dividend`.

```stet
import fleet/yacht_claims { Agreement, Boat, Claim, Class, Estate }

fn main() {
  settled = yacht_claims.settle(Estate {
    classes: [Class { name: "mortgage" }, Class { name: "repairs" }, Class { name: "loans" }],
    boats: [Boat { name: "Aurora", price: 80 }],
    claims: [
      Claim { id: "m", creditor: "Bank", class: "mortgage", amount: 50, boats: ["Aurora"] },
      Claim { id: "r", creditor: "Yard", class: "repairs", amount: 40, boats: ["Aurora"] },
      Claim { id: "l", creditor: "Fund", class: "loans", amount: 20, boats: ["Aurora"] },
    ],
    agreements: [Agreement { id: "deed", creditor: "Bank", behind: "Fund" }],
  })

  // Bank 30.00, Yard 30.00, Fund 20.00
  Console.print(settled.payouts.map(payout => "{payout.creditor} {payout.paid}").join(", "))
}
```

## The pool

With `pool`, the boats' ordinary shares are the same, and their surpluses are put together and paid out in this order:

1. First they pay the costs that any boat's price didn't cover.
2. Then they pay a dividend on each short claim, whichever boats it's against. The claims take their usual ranks under `by_rank`, and all rank equally under `pro_rata`. Equals share in proportion to their shortfalls. What a claim gets here, before any agreement, is its **ordinary dividend**.
3. The rest is returned to the owner.

Agreements are then carried out on the boats, as far as a claim is short after its ordinary dividend. Those that list no boats are then carried out in the pool, as on a single boat that has only the short claims.

The report has a section for the pool after the boats, as [examples/pooled.txt](examples/pooled.txt) has for [examples/pooled.json](examples/pooled.json), and "Claims" and "To pay" include the dividends. So does `claims` in the JSON, while `boats`, `payouts`, `transfers` and `circles` are about the boats alone. The object `pool` has the rest, as in [examples/pooled.settled.json](examples/pooled.settled.json):

| Field | Meaning |
|-|-|
| `total` | The sum of the surpluses. |
| `costs` | Each `boat` whose price left costs `unpaid`, and what the pool `paid` of them. |
| `dividends` | Each short claim's `claim_id`, `creditor`, `rank` in the pool, shortfall (`short`), `ordinary` dividend and payment (`paid`). They're listed by rank, and then in the estate's order. |
| `transfers`, `circles` | Like the boats', but with no `boat`. |
| `returned` | What goes back to the owner. |
| `minimum_dividend`, `passed_over` | Only if the estate has a minimum. See below. |

### A minimum dividend

With `minimum_dividend`, a short claim whose ordinary dividend, before any rounding, would be less than that is passed over, even if it would be paid in full. The pool is then divided again, just once, among the other short claims. If that pays them all in full, the passed-over claims share the rest by the usual rules, since nothing goes back to the owner while a claim is unpaid. Otherwise they get nothing.

Agreements are carried out from these ordinary dividends. A passed-over claim is still short, keeps its rank and its row, and can be handed money on a boat or in the pool. Whatever an agreement leaves a claim is paid, however little.

`passed_over` lists the ids of the passed-over claims whose ordinary dividend is less than with no minimum, in the order of `dividends`. If there are any, the report has them under the pool's table:

    Passed over as less than 25.00: guest-1, guest-2.

If an agreement lets one of those ahead, the lower rank that took its dividend can be caught in a circle. That link has the reason `passed_over` in the JSON:

    These priorities run in a circle:
      bank ranks ahead of yard.
      yard goes ahead of guest, which was passed over.
      guest goes ahead of bank under deed-1.

## Limits

Some of these mention a **ring**, which is a set of agreements that lead back to the same creditor, as when A steps behind B and B behind A. They cancel each other.

- A minimum doesn't stop every small dividend. What the other claims don't need is paid to the passed-over ones, however little. So a pool that can pay everyone, or in which every claim is passed over, is divided as with no minimum.
- Odd cents on the boats change the shortfalls and the pool, and so can take a dividend across the minimum.
- Under `by_rank`, a passed-over claim's dividend can go to a lower rank. That one keeps it, even if a higher creditor has stepped behind the passed-over claim and has to make it good. This is reported as a circle.
- A creditor in the middle of a chain can end with less than it would with no pool. Say that a bank has 30,000 and a yard 20,000 against a boat that fetches 30,000. The bank steps behind the yard, and the yard behind a fund that has 20,000 against a worthless boat. With no pool, the bank hands the yard 20,000. With a pool of 20,000 by rank, the yard's dividend makes it good, so the bank hands over nothing. The yard then hands that dividend to the fund, and ends with nothing.
- Creditors that step behind the same creditor form a line, which decides who pays first. In a circle within one line, an agreement can still change which of the other signers pays first. Say that a bank and a lower yard both step behind a fund, and the bank also behind a still lower dock. The yard pays the fund first. But once the dock steps behind the fund too, it's in their line, and the bank pays first.
- A creditor who stepped behind on every boat can keep money on one while the other is short on another. Say that A and B sell for 100 each, and a bank's 200 against both takes it all. The bank steps behind a fund that has 100 against both, and a lower 100 against B. The fund gets 150, and the bank keeps 50 on A.
- One more agreement can cost the creditor that it lets ahead. Say that A sells for 2,000 and B for 1,000. A bank's 10,000 and a fund's 1,000 rank equally against both. Then come the fund's 8,000 against B, a yard's 7,000 against B, and the yard's 10,000 against both. The bank steps behind the yard, and the yard behind the fund, which gets 1,909.09. If the bank also steps behind the fund, the fund gets 1,666.67.
- A curly apostrophe makes another creditor. So an agreement by "O'Neil Marine" doesn't cover a claim by "O’Neil Marine", and there's no warning.
- Each boat's offers, and each claim's handovers, are rounded to the cent by themselves. On a single boat the ordinary shares are exact, rounded up or down. Elsewhere the odd cents add up:
  - 300 claims of 500 against 50 boats of 151.50 get 25.50 (the first 150) or 25.00, and not 25.25 each. What's offered again is rounded again.
  - A thousand claims of 1.00 that step behind three equals give them 340.00, 330.00 and 330.00, since the first listed wins every tie.
- An odd cent can leave a claim short, which brings it into the pool. There it can close a ring of agreements or join two lines, so the order of the claims can then move more than odd cents. Say that a dock and a fuel supplier claim 100 each against a boat that fetches 199.99, so the one that's listed second is a cent short. A `by_rank` pool of 100 also has a bank's 100 and a fund's 100, which rank above them in that order. The bank steps behind the fund, the fund behind the dock, and the dock behind the bank. If the dock is listed first, it isn't in the pool, and the fund gets the 100. If it's second, it closes the ring, and the bank keeps the 100.
- There's a transfer for each pair of claims. If a creditor with 250 equal claims on a boat steps behind another with 250, that's 62,500 transfers, and 2,000 each need 1.8 GB. In the pool, all of a creditor's short claims count, whichever boats they're against.

## What's proved, and what's tested

To check all of this, run `stet prove --thorough` and then `stet test --thorough --scripts`.

The proofs have two gaps throughout. They don't say **how equals share**, so the size of each dividend in a `pro_rata` pool is only tested. And they're about `settle`, so **reading the JSON and printing the result** are only tested. That includes refusing an unknown field or a malformed value.

`settle` is **proved** to refuse an estate for each of the other mistakes that NOTES.md lists, and for nothing else. Whether two names count as spellings of one is only tested.

These are proved of every settlement (src/guarantees.stet):

- Costs, payouts and surplus equal each boat's price, to the cent.
- No claim is paid more than it's owed, from all its boats and the pool together. Its total under "Claims" is the sum of those payments.
- A claim has one payout from each boat that it's against, and none from any other.
- A creditor who signed no agreement is paid exactly what it would be with no agreements at all, its dividends included. The costs, the surplus and what the pool returns to the owner are the same too.
- The ranks follow the classes, and the dates where a class ranks by date. If a claim is short, its boats have no surplus, and no ordinary share for a lower rank.
- Each transfer on a boat is made under an agreement that covers that boat. It goes from the creditor who stepped behind to the one that it let ahead.
- A payout differs from its ordinary share only by its transfers. No claim is handed more than it still lacks after its ordinary shares and ordinary dividend.
- An agreement is carried out on each boat that it covers, unless it's in a ring of agreements among creditors who are owed something there. Either the other creditor's claims on that boat are handed all that they still lack, or the one who stepped behind hands its whole ordinary share to those that it let ahead. That it also passes on what it was handed is only tested.
- The agreements listed as moving no money are exactly those with no transfer, on a boat or in the pool.
- A reported circle shows each member's true ordinary share and payout, and whether its creditor signed an agreement. Finding the circles is only tested.
- The totals for the "To pay" list leave out no creditor, and each is the sum of what its claims are paid (src/report.stet).

These are proved of the pool (src/pool_guarantees.stet):

- There's a pool if the estate asks for one, and otherwise none.
- Its costs, dividends and return equal the boats' surpluses, to the cent.
- Nothing is returned to the owner while any claim or cost is unpaid.
- The costs that the prices left unpaid are paid exactly in full, or else take the whole pool. How much of it each boat's costs then get is only tested.
- Each short claim has one row among the dividends, and no other claim has any. It has its usual rank, or 1 under `pro_rata`.
- A lower rank gets no ordinary dividend until a higher claim's covers its whole shortfall, unless that claim is listed as passed over.
- The rules above on transfers, carrying out agreements and circles hold in the pool too. Only the agreements that list no boats act there, and what a claim was handed on the boats counts as paid.

These are proved of a minimum dividend, by comparing with the same estate with none (src/minimum_guarantees.stet):

- It changes no boat's ordinary shares or surplus, no costs that a boat or the pool pays, and nothing that's returned to the owner. Each short claim keeps its row, rank and shortfall.
- A claim is passed over just if its exact part of what its rank would get, by the shortfalls, is under the minimum. So claims of the same rank and shortfall are passed over together.
- The passed-over claims get no ordinary dividend until all the claims that weren't passed over have their whole shortfall. Within each of those two groups, the higher ranks come first.
- `passed_over` lists exactly the passed-over claims whose ordinary dividend is now smaller. Their order is only tested.
- A `Pool` has `minimum_dividend` and `passed_over` if the estate has a minimum, and otherwise neither.

Two things are **checked on every call**, and would end it with a panic: that the agreements which are canceled really form a ring, and that indexes and sums are in range.

The rest is **only tested**, on examples and on random estates:

- Every payout, dividend and transfer, and the order of the dividends, is compared with a plain version (src/model.tests and src/pool_model.tests). That covers how equals share, how costs share a pool that's too small, how a claim draws on several boats, who gets the odd cents, who is in which line, and in what order money is handed over.
- Listing the claims or boats in another order moves only odd cents, in estates with no minimum, and apart from the limit above on a claim that's a cent short. So does a cent more or less on a price, in estates of equal claims with no pool (src/odd_cents.tests).
- Adding a claim for 0.00 changes no payment, transfer or circle (src/nothing_owed.tests).
- A boat or a pool with no circle pays in the straight order that its ranking and agreements leave, with or without a minimum (src/straight_order.tests).
- If a creditor that has stepped behind nobody steps behind one that has signed nothing else, no other creditor's payout or dividend changes (src/side_agreements.tests).
- Every ring of agreements is canceled. Every circle is found, on the boats and in the pool, including those through a passed-over claim. The circles are in the right order, with true links and the right agreements named. They're compared with a search of every pair (src/circle_rules.tests).
- The right differences between creditors' names are refused, and the message names the right two claims (src/spellings.tests).
- The report shows the settlement's figures and sentences.
- A valid estate is settled without a panic or a hang.

Reading and writing JSON, the messages and the exit codes are tested on examples. A script settles 50,000 claims on 500 boats, with and without a pool and a minimum, which takes about a second, and a chain and a ring of 20,000 agreements. Some of the estates under Limits are much slower. Another script uses the library from a new project, and one more runs the small estate above as it's shown.
