// Writes a settlement for people to read.
import printf
import unicode
import ./circles { Link, Member }
import ./estate { Amount }
import ./settlement { BoatAccount, ClaimAccount, Dividend, Payout, Pool, Settlement }

// The words that differ between a boat's circle and the pool's.
table Place | name: Str      | share: Str {
  boat      | "on this boat" | "share"
  pool      | "in the pool"  | "dividend"
}

pub fn text_report(settled: Settlement) -> Text {
  payouts = settled.payouts.group_by(payout => payout.boat)
  transfers = settled.transfers.group_by(transfer => transfer.boat)
  circles_by_boat = settled.circles.group_by(circle => circle.boat)
  surplus_label = if settled.pool is none { "Surplus" } else { "To the pool" }

  var sections = List<Text>()
  for boat in settled.boats {
    sections.push(boat_section(boat, on_boat(payouts, boat.name), surplus_label))
    if transfers.get(boat.name) is some(made) {
      lines =
        made.map(each => transfer_line(each.agreement, each.from_claim, each.to_claim, each.amount))
      sections.push(lines.join(""))
    }

    for circle in on_boat(circles_by_boat, boat.name) {
      sections.push(circle_section(:boat, circle.links, circle.canceled, circle.members))
    }
  }

  if settled.pool is some(pool) { sections.append(pool_sections(pool)) }

  if not settled.idle_agreements.is_empty() {
    sections.push(line("Agreements that moved no money: {settled.idle_agreements.join(", ")}"))
  }

  sections.push(claims_section(settled.claims))
  sections.push(creditors_section(settled.claims))
  sections.join("\n")
}

fn on_boat<T>(by_boat: Map<Text, List<T>>, boat: Str) -> [T] {
  from by_boat

  if by_boat.get(boat) is some(items) { items } else { [] }
}

fn boat_section(boat: BoatAccount, payouts: [Payout], surplus_label: Str) -> Text {
  var rows: List<List<Text>> = [["Rank", "Claim", "Creditor", "Ordinary", "Paid"]]
  rows.push(["", "Costs", "", "", figure(boat.costs)])
  for payout in payouts {
    Payout { rank, claim_id, creditor, ordinary, paid, .. } = payout
    rows.push(["{rank}", claim_id, creditor, figure(ordinary), figure(paid)])
  }

  rows.push(["", surplus_label, "", "", figure(boat.surplus)])

  var text = line("{boat.name}, sold for {figure(boat.price)}")
  text += indented(unicode.format_table(rows, [:right, :left, :left, :right, :right]))
  if boat.unpaid_costs > 0 {
    text += line("  The price left {figure(boat.unpaid_costs)} of the costs unpaid.")
  }

  text
}

fn pool_sections(pool: Pool) -> List<Text> {
  var sections: List<Text> = [pool_table(pool)]
  if not pool.transfers.is_empty() {
    lines = pool.transfers.map(
      each => transfer_line(each.agreement, each.from_claim, each.to_claim, each.amount)
    )
    sections.push(lines.join(""))
  }

  for circle in pool.circles {
    sections.push(circle_section(:pool, circle.links, circle.canceled, circle.members))
  }

  sections
}

fn pool_table(pool: Pool) -> Text {
  var rows: List<List<Text>> = [["Rank", "Claim", "Creditor", "Short", "Ordinary", "Paid"]]
  for cost in pool.costs {
    rows.push(["", "Costs of {cost.boat}", "", figure(cost.unpaid), "", figure(cost.paid)])
  }

  for dividend in pool.dividends {
    Dividend { rank, claim_id, creditor, short, ordinary, paid } = dividend
    rows.push(["{rank}", claim_id, creditor, figure(short), figure(ordinary), figure(paid)])
  }

  rows.push(["", "Returned to the owner", "", "", "", figure(pool.returned)])

  var text = line("Pool of {figure(pool.total)}")
  text += indented(unicode.format_table(rows, [:right, :left, :left, :right, :right, :right]))
  if pool.minimum_dividend is some(minimum)
      and pool.passed_over is some(ids)
      and not ids.is_empty() {
    text += line("  Passed over as less than {figure(minimum)}: {ids.join(", ")}.")
  }

  text
}

fn transfer_line(agreement: Str, from_claim: Str, to_claim: Str, amount: Amount) -> Text {
  line("  Under {agreement}, {from_claim} hands {figure(amount)} to {to_claim}.")
}

fn circle_section(place: Place, links: [Link], canceled: [Text], members: [Member]) -> Text {
  var text = line("  These priorities run in a circle:")
  for link in links { text += line("    {link_sentence(link)}") }

  if not canceled.is_empty() {
    text += line("  Canceled {place.name}, as they contradict each other: {canceled.join(", ")}")
  }

  text += line(
    "  Each claim was given its ordinary {place.share}, and only the parties' money was moved:"
  )
  for member in members { text += line("    {member_sentence(member)}") }

  text
}

fn link_sentence(link: Link) -> Text {
  match link.reason {
    :higher_rank => "{link.ahead} ranks ahead of {link.behind}."
    :equal_rank => "{link.ahead} ranks equally with {link.behind}."
    :agreement(id) => "{link.ahead} goes ahead of {link.behind} under {id}."
    :passed_over => "{link.ahead} goes ahead of {link.behind}, which was passed over."
  }
}

fn member_sentence(member: Member) -> Text {
  Member { claim_id, has_signed, ordinary, paid, moved_by } = member
  if not has_signed {
    "{claim_id} stays at {figure(paid)}, since its creditor signed no agreement."
  } else if moved_by.is_empty() {
    "{claim_id} stays at {figure(paid)}, since no agreement moved money to or from it."
  } else {
    "{claim_id} goes from {figure(ordinary)} to {figure(paid)} under {moved_by.join(", ")}."
  }
}

fn claims_section(claims: [ClaimAccount]) -> Text {
  var rows: List<List<Text>> = [["Claim", "Creditor", "Owed", "Paid", "Unpaid"]]
  for debt in claims {
    rows.push([debt.id, debt.creditor, figure(debt.amount), figure(debt.paid), figure(debt.unpaid)])
  }

  "Claims\n" + indented(unicode.format_table(rows, [:left, :left, :right, :right, :right]))
}

fn creditors_section(claims: [ClaimAccount]) -> Text {
  rows: List<List<Text>> = totals_to_pay(claims).map((creditor, total) => [creditor, figure(total)])
  "To pay\n" + indented(unicode.format_table(rows, [:left, :right]))
}

// The administrator pays from this, so it has every creditor, with all that its claims are paid.
fn totals_to_pay(claims: [ClaimAccount]) -> Map<Text, Amount> {
  claim every debt in claims { result.has(debt.creditor) }
  claim every creditor, total in result {
    total.units == claims.sum(debt => if debt.creditor == creditor { debt.paid.units } else { 0 })
  }

  var totals = Map<Text, Amount>()
  for debt in claims { totals.get_or_insert(debt.creditor, 0) += debt.paid }

  totals
}

fn figure(amount: Amount) -> Text { amount.text().with_commas() }

// Names come from the claimants, so one mustn't be able to start a line of its own.
fn line(text: Str) -> Text { printf.replace_control_chars(text) + "\n" }

fn indented(text: Str) -> Text { text.lines().map(row => "  {row}\n").join("") }
