// Writes a settlement for people to read.
import printf
import unicode
import ./circles { Circle, Link, Member }
import ./estate { Amount }
import ./settlement { BoatAccount, ClaimAccount, Payout, Settlement, Transfer }

pub fn text_report(settled: Settlement) -> Text {
  payouts = settled.payouts.group_by(payout => payout.boat)
  transfers = settled.transfers.group_by(transfer => transfer.boat)
  circles_by_boat = settled.circles.group_by(circle => circle.boat)

  var sections = List<Text>()
  for boat in settled.boats {
    sections.push(boat_section(boat, on_boat(payouts, boat.name)))
    if transfers.get(boat.name) is some(made) { sections.push(transfers_section(made)) }
    for circle in on_boat(circles_by_boat, boat.name) { sections.push(circle_section(circle)) }
  }

  if not settled.idle_agreements.is_empty() {
    sections.push(line("Agreements that moved no money: {settled.idle_agreements.join(", ")}"))
  }

  sections.push(claims_section(settled.claims))
  sections.push(creditors_section(settled.claims))
  sections.join("\n")
}

fn on_boat<T>(by_boat: Map<Text, List<T>>, boat: Str) -> [T] {
  from by_boat

  if by_boat.get(boat) is some(items) { items } else { [] }
}

fn boat_section(boat: BoatAccount, payouts: [Payout]) -> Text {
  var rows: List<List<Text>> = [["Rank", "Claim", "Creditor", "Ordinary", "Paid"]]
  rows.push(["", "Costs", "", "", figure(boat.costs)])
  for payout in payouts {
    Payout { rank, claim_id, creditor, ordinary, paid, .. } = payout
    rows.push(["{rank}", claim_id, creditor, figure(ordinary), figure(paid)])
  }

  rows.push(["", "Surplus", "", "", figure(boat.surplus)])

  var text = line("{boat.name}, sold for {figure(boat.price)}")
  text += indented(unicode.format_table(rows, [:right, :left, :left, :right, :right]))
  if boat.unpaid_costs > 0 {
    text += line("  The price left {figure(boat.unpaid_costs)} of the costs unpaid.")
  }

  text
}

fn transfers_section(transfers: [Transfer]) -> Text {
  transfers.map(transfer => line("  {transfer_sentence(transfer)}")).join("")
}

fn transfer_sentence(transfer: Transfer) -> Text {
  Transfer { agreement, from_claim, to_claim, amount, .. } = transfer
  "Under {agreement}, {from_claim} hands {figure(amount)} to {to_claim}."
}

fn circle_section(circle: Circle) -> Text {
  var text = line("  These priorities run in a circle:")
  for link in circle.links { text += line("    {link_sentence(link)}") }

  if not circle.canceled.is_empty() {
    text += line(
      "  Canceled on this boat, as they contradict each other: {circle.canceled.join(", ")}"
    )
  }

  text += line("  Each claim was given its ordinary share, and only the parties' money was moved:")
  for member in circle.members { text += line("    {member_sentence(member)}") }

  text
}

fn link_sentence(link: Link) -> Text {
  match link.reason {
    :higher_rank => "{link.ahead} ranks ahead of {link.behind}."
    :equal_rank => "{link.ahead} ranks equally with {link.behind}."
    :agreement(id) => "{link.ahead} goes ahead of {link.behind} under {id}."
  }
}

fn member_sentence(member: Member) -> Text {
  Member { claim_id, has_signed, ordinary, paid, moved_by } = member
  if not has_signed {
    "{claim_id} stays at {figure(paid)}, since its creditor signed no agreement."
  } else if moved_by.is_empty() {
    "{claim_id} stays at {figure(paid)}, since no agreement moved money to or from it."
  } else {
    "{claim_id} goes from {figure(ordinary)} to {figure(paid)} under {moved_by.join(", ")}."
  }
}

fn claims_section(claims: [ClaimAccount]) -> Text {
  var rows: List<List<Text>> = [["Claim", "Creditor", "Owed", "Paid", "Unpaid"]]
  for debt in claims {
    rows.push([debt.id, debt.creditor, figure(debt.amount), figure(debt.paid), figure(debt.unpaid)])
  }

  "Claims\n" + indented(unicode.format_table(rows, [:left, :left, :right, :right, :right]))
}

fn creditors_section(claims: [ClaimAccount]) -> Text {
  rows: List<List<Text>> = totals_to_pay(claims).map((creditor, total) => [creditor, figure(total)])
  "To pay\n" + indented(unicode.format_table(rows, [:left, :right]))
}

// The administrator pays from this, so it has every creditor, with all that its claims are paid.
fn totals_to_pay(claims: [ClaimAccount]) -> Map<Text, Amount> {
  claim every debt in claims { result.has(debt.creditor) }
  claim every creditor, total in result {
    total.units == claims.sum(debt => if debt.creditor == creditor { debt.paid.units } else { 0 })
  }

  var totals = Map<Text, Amount>()
  for debt in claims { totals.get_or_insert(debt.creditor, 0) += debt.paid }

  totals
}

fn figure(amount: Amount) -> Text { amount.text().with_commas() }

// Names come from the claimants, so one mustn't be able to start a line of its own.
fn line(text: Str) -> Text { printf.replace_control_chars(text) + "\n" }

fn indented(text: Str) -> Text { text.lines().map(row => "  {row}\n").join("") }
