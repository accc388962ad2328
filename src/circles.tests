import ./samples { agreement, boat, debt, usual_classes }

// Boat B has a cook, a bank, a yard and a fund, which rank in that order. Boat A has no yard.
fn circles_of(price: Money, agreements: [Str]) -> List<Circle> {
  settlement.settle(Estate {
    classes: usual_classes(),
    boats: [boat("A", 0), boat("B", price)],
    claims: [
      debt("fund", "loans", 20, "A B"),
      debt("yard", "repairs", 40, "B"),
      debt("bank", "mortgage", 50, "A B"),
      debt("cook", "wages", 10, "B"),
    ],
    agreements: agreements.map(agreement),
  }).circles
}

test "a circle is explained, on the boat that has one" {
  deal = "bank behind fund"
  expect circles_of(90, [deal]) == [
    Circle {
      boat: "B",
      links: [
        Link { ahead: "bank", behind: "yard", reason: :higher_rank },
        Link { ahead: "yard", behind: "fund", reason: :higher_rank },
        Link { ahead: "fund", behind: "bank", reason: :agreement(deal) },
      ],
      canceled: [],
      members: [
        Member { claim_id: "bank", has_signed: true, ordinary: 50, paid: 30, moved_by: [deal] },
        Member { claim_id: "yard", has_signed: false, ordinary: 30, paid: 30, moved_by: [] },
        Member { claim_id: "fund", has_signed: true, ordinary: 0, paid: 20, moved_by: [deal] },
      ],
    },
  ]
}

test "a signer who passes on all that it's handed has still signed" {
  deals = ["crew behind fund", "fund behind lender"]
  result = settlement.settle(Estate {
    classes: usual_classes(),
    boats: [boat("A", 30)],
    claims: [
      debt("crew", "wages", 30),
      debt("fund", "repairs", 30),
      debt("lender", "loans", 30),
      debt("yard", "mortgage", 5),
    ],
    agreements: deals.map(agreement),
  })

  expect result.circles.map(circle => circle.members) == [
    [
      Member { claim_id: "crew", has_signed: true, ordinary: 30, paid: 0, moved_by: [deals[0]] },
      Member { claim_id: "yard", has_signed: false, ordinary: 0, paid: 0, moved_by: [] },
      Member {
        claim_id: "fund",
        has_signed: true,
        ordinary: 0,
        paid: 0,
        moved_by: [deals[0], deals[1]],
      },
      Member { claim_id: "lender", has_signed: true, ordinary: 0, paid: 30, moved_by: [deals[1]] },
    ],
  ]
}

test "a circle is reported even if there's enough for everyone" {
  [circle] = circles_of(500, ["bank behind fund"]) else panic("expected one circle")
  expect circle.members.all(member => member.paid == member.ordinary and member.moved_by == [])
}

test "contradicting agreements are named, and a separate circle is kept apart" {
  deals = ["yard behind fund", "fund behind yard", "bank behind cook", "cook behind bank"]
  circles = circles_of(90, deals)
  expect circles.map(circle => circle.canceled.join(", "))
    == ["bank behind cook, cook behind bank", "yard behind fund, fund behind yard"]
}

test "there's no circle if the agreements leave a straight order" {
  expect circles_of(90, []) == []
  expect circles_of(90, ["bank behind fund", "yard behind fund"]) == []
}
