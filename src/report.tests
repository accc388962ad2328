import ./estate { Estate }
import ./random_estates { for_pooled_estates, for_random_estates }
import ./samples { agreement, boat, debt, in_order, pool_of, usual_classes }

const fleet: [u8] = embed "../examples/fleet.json"
const fleet_report: [u8] = embed "../examples/fleet.txt"

test "the example's report" {
  expect text_report(settlement.settle(estate.read_estate(fleet))).bytes == fleet_report
}

const pooled: [u8] = embed "../examples/pooled.json"
const pooled_report: [u8] = embed "../examples/pooled.txt"

test "the pooled example's report" {
  expect text_report(settlement.settle(estate.read_estate(pooled))).bytes == pooled_report
}

test "the example fleet's list to pay includes the dividends" {
  report = text_report(settlement.settle(Estate { ..estate.read_estate(fleet), pool: :by_rank }))
  expect report.contains("\nPool of 20,000.00\n") and not report.contains("Surplus")
  expect rows_under(report, "To pay")[3..]
    == ["Harbour Bank 115000.00", "Quay Yard 55000.00", "Tide Capital 70000.00"]
}

test "agreements that are canceled in the pool are reported there" {
  settled = settlement.settle(
    in_order(
      [boat("A", 0), boat("B", 0), boat("Pool", 8)],
      [debt("x", "1", 5), debt("y", "2", 4, "B")],
      ["x behind y", "y behind x"],
      pool: :by_rank,
    )
  )

  expect text_report(settled).contains("""
      Canceled in the pool, as they contradict each other: x behind y, y behind x
      Each claim was given its ordinary dividend, and only the parties' money was moved:
        x stays at 5.00, since no agreement moved money to or from it.
        y stays at 3.00, since no agreement moved money to or from it.

    Agreements that moved no money: x behind y, y behind x
    """)
}

test "the claims that were passed over are named directly under the pool's table" {
  given = in_order(
    [boat("A", 0), boat("C", 10_000)],
    [debt("bank", "1", 56_000), debt("guest-1", "2", 24_000), debt("guest-2", "3", 20_000)],
    ["bank behind guest-2"],
    pool: :pro_rata,
  )

  expect text_report(settlement.settle(Estate { ..given, minimum_dividend: 2_500 })).contains("""
    Pool of 10,000.00
      Rank  Claim                  Creditor      Short   Ordinary       Paid
         1  bank                   bank      56,000.00  10,000.00       0.00
         1  guest-1                guest-1   24,000.00       0.00       0.00
         1  guest-2                guest-2   20,000.00       0.00  10,000.00
            Returned to the owner                                       0.00
      Passed over as less than 2,500.00: guest-1, guest-2.

      Under bank behind guest-2, bank hands 10,000.00 to guest-2.
    """)
}

test "a circle through equal claims and contradicting agreements" {
  settled = settlement.settle(Estate {
    classes: usual_classes(),
    boats: [boat("A", 30)],
    claims: [debt("x", "loans", 20), debt("y", "loans", 20), debt("z", "loans", 20)],
    agreements: ["x behind y", "y behind z", "z behind y"].map(agreement),
  })

  expect text_report(settled).contains("""
      Under x behind y, x hands 10.00 to y.

      These priorities run in a circle:
        x ranks equally with z.
        z goes ahead of y under y behind z.
        y goes ahead of x under x behind y.
      Canceled on this boat, as they contradict each other: y behind z, z behind y
      Each claim was given its ordinary share, and only the parties' money was moved:
        x goes from 10.00 to 0.00 under x behind y.
        y goes from 10.00 to 20.00 under x behind y.
        z stays at 10.00, since no agreement moved money to or from it.

    Agreements that moved no money: y behind z, z behind y
    """)
}

test "a creditor is to be paid for all its claims, on all boats, after the agreements" {
  settled = settlement.settle(Estate {
    classes: usual_classes(),
    boats: [boat("A", 1000), boat("B", 700.25)],
    claims: [
      debt("bank/1", "mortgage", 900),
      debt("yard", "repairs", 300),
      debt("bank/2", "loans", 800, "A B"),
      debt("fund", "loans", 5),
    ],
    agreements: [agreement("bank behind yard")],
  })

  expect text_report(settled).ends_with("""
    To pay
      bank  1,400.25
      yard    300.00
      fund      0.00

    """)
}

// Reads the rows below a heading, without their padding and commas.
fn rows_under(report: Str, heading: Str) -> List<Text> {
  section = report.split_text("\n\n").first_where(each => each.starts_with(heading))
    else panic("no such heading")
  section.lines()[1..].map(row => row.replace(",", "").words().list().join(" "))
}

test "the list to pay has each creditor once, with the sum of its payouts" (seed: u64) {
  for_random_estates(seed, (given, result) => {
    creditors = Set.of(given.claims.map(each => each.creditor)).keys()
    expect rows_under(text_report(result), "To pay") == creditors.map(creditor => {
      "{creditor} {result.payouts.filter(each => each.creditor == creditor).sum(each => each.paid)}"
    })
  })
}

test "the tables of boats and claims show the settlement's figures" (seed: u64) {
  for_random_estates(seed, (_, result) => {
    report = text_report(result)
    expect rows_under(report, "Claims")[1..] == result.claims.map(
      each => "{each.id} {each.creditor} {each.amount} {each.paid} {each.unpaid}"
    )

    for sold in result.boats {
      var rows: List<Text> = ["Costs {sold.costs}"]
      for each in result.payouts.filter(payout => payout.boat == sold.name) {
        rows.push("{each.rank} {each.claim_id} {each.creditor} {each.ordinary} {each.paid}")
      }

      rows.push("Surplus {sold.surplus}")
      if sold.unpaid_costs > 0 {
        rows.push("The price left {sold.unpaid_costs} of the costs unpaid.")
      }

      expect rows_under(report, "{sold.name}, sold for {sold.price.text().with_commas()}\n")[1..]
        == rows
    }
  })
}

test "each transfer, circle and member is reported under its boat, in true words" (seed: u64) {
  for_random_estates(seed, (given, result) => {
    parts = text_report(result).replace(",", "").split_text(" sold for ").list()[1..]
    for at, sold in result.boats {
      lines = parts[at].lines().map(each => Text(each.trim()))
      expect lines.filter(each => each.starts_with("Under "))
        == result.transfers
          .filter(each => each.boat == sold.name)
          .map(
            each => "Under {each.agreement} {each.from_claim} hands {each.amount} to {each.to_claim}."
          )

      here = result.circles.filter(circle => circle.boat == sold.name)
      expect lines.count(each => each == "These priorities run in a circle:") == here.size
      for member in here.flat_map(circle => circle.members) {
        Member { claim_id, ordinary, paid, moved_by, .. } = member
        creditor = claim_id.cut('/').0
        has_signed =
          given.agreements.any(deal => deal.creditor == creditor or deal.behind == creditor)
        expect lines.has("{claim_id} stays at {paid} since its creditor signed no agreement.")
          == not has_signed
        expect lines.has("{claim_id} stays at {paid} since no agreement moved money to or from it.")
          == (has_signed and moved_by == [])
        expect lines.has("{claim_id} goes from {ordinary} to {paid} under {moved_by.join(" ")}.")
          == (moved_by != [])
      }
    }
  })
}

test "every link, canceled agreement and idle agreement is reported" (seed: u64) {
  for_random_estates(seed, (_, result) => {
    report = text_report(result)
    expect rest_of_lines(report, "Agreements that moved no money: ").flat_map(ids_in)
      == result.idle_agreements
    expect rest_of_lines(report, "  Canceled on this boat, as they contradict each other: ")
        .map(ids_in)
      == result.circles.map(circle => circle.canceled).filter(ids => ids != [])

    sections = report.split_text("run in a circle:\n").list()[1..]
    for at, circle in result.circles {
      sentences = sections[at].lines().split_where(each => not each.starts_with("    "))[0]
      expect sentences.map(each => Text(each.trim()))
        == circle.links.map(link => match link.reason {
          :higher_rank => "{link.ahead} ranks ahead of {link.behind}."
          :equal_rank => "{link.ahead} ranks equally with {link.behind}."
          :agreement(id) => "{link.ahead} goes ahead of {link.behind} under {id}."
          :passed_over => panic("only the pool passes a claim over")
        })
    }
  })
}

fn rest_of_lines(report: Str, start: Str) -> List<Text> {
  report.lines().filter_map(each => each.strip_prefix(start).map(rest => Text(rest)))
}

fn ids_in(list: Text) -> List<Text> { list.split_text(", ").map(id => Text(id)) }

fn passed_over_rows(pool: Pool) -> List<Text> {
  (some(minimum), some(ids)) = (pool.minimum_dividend, pool.passed_over) else return []
  if ids == [] { [] } else { ["Passed over as less than {minimum}: {ids.join(" ")}."] }
}

test "the pool's section has its figures, and is followed by just its own transfers and circles" (
  seed: u64,
) {
  for_pooled_estates(seed, (_, result) => {
    (report, pool) = (text_report(result), pool_of(result))
    heading = "Pool of {pool.total.text().with_commas()}\n"
    expect rows_under(report, heading)[1..]
      == pool.costs.map(each => "Costs of {each.boat} {each.unpaid} {each.paid}")
        + pool.dividends.map(
          each => "{each.rank} {each.claim_id} {each.creditor} {each.short} {each.ordinary} {each.paid}"
        )
        + ["Returned to the owner {pool.returned}"]
        + passed_over_rows(pool)

    (boats, some(rest)) = report.cut_text(heading) else panic("the heading is there")
    expect rest_of_lines(boats, "  Under ").size == result.transfers.size
    expect rest_of_lines(rest.replace(",", ""), "  Under ") == pool.transfers.map(
      each => "{each.agreement} {each.from_claim} hands {each.amount} to {each.to_claim}."
    )
    expect rest_of_lines(rest, "  These priorities").size == pool.circles.size
    for sold in result.boats {
      expect rows_under(boats, "{sold.name}, sold for").has("To the pool {sold.surplus}")
    }
  })
}

test "with a pool, the list to pay has each creditor's payouts and dividends" (seed: u64) {
  for_pooled_estates(seed, (given, result) => {
    creditors = Set.of(given.claims.map(each => each.creditor)).keys()
    expect rows_under(text_report(result), "To pay") == creditors.map(creditor => {
      payouts = result.payouts.filter(each => each.creditor == creditor)
      dividends = pool_of(result).dividends.filter(each => each.creditor == creditor)
      "{creditor} {payouts.sum(each => each.paid) + dividends.sum(each => each.paid)}"
    })
  })
}
