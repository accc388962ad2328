// Writes a settlement for people to read.
import printf
import unicode
import ./estate { Amount }
import ./settlement { BoatAccount, ClaimAccount, Payout, Settlement, Transfer }

pub fn text_report(settled: Settlement) -> Text {
  payouts = settled.payouts.group_by(payout => payout.boat)
  transfers = settled.transfers.group_by(transfer => transfer.boat)

  var sections = List<Text>()
  for boat in settled.boats {
    sections.push(boat_section(boat, on_boat(payouts, boat.name)))
    if transfers.get(boat.name) is some(made) { sections.push(transfers_section(made)) }
  }

  sections.push(claims_section(settled.claims))
  sections.push(creditors_section(settled.claims))
  sections.join("\n")
}

fn on_boat<T>(by_boat: Map<Text, List<T>>, boat: Str) -> [T] {
  from by_boat

  if by_boat.get(boat) is some(items) { items } else { [] }
}

fn boat_section(boat: BoatAccount, payouts: [Payout]) -> Text {
  var rows: List<List<Text>> = [["Rank", "Claim", "Creditor", "Ordinary", "Paid"]]
  rows.push(["", "Costs", "", "", figure(boat.costs)])
  for payout in payouts {
    Payout { rank, claim_id, creditor, ordinary, paid, .. } = payout
    rows.push(["{rank}", claim_id, creditor, figure(ordinary), figure(paid)])
  }

  rows.push(["", "Surplus", "", "", figure(boat.surplus)])

  var text = line("{boat.name}, sold for {figure(boat.price)}")
  text += indented(unicode.format_table(rows, [:right, :left, :left, :right, :right]))
  if boat.unpaid_costs > 0 {
    text += line("  The price left {figure(boat.unpaid_costs)} of the costs unpaid.")
  }

  text
}

fn transfers_section(transfers: [Transfer]) -> Text {
  transfers.map(transfer => line("  {transfer_sentence(transfer)}")).join("")
}

fn transfer_sentence(transfer: Transfer) -> Text {
  Transfer { agreement, from_claim, to_claim, amount, .. } = transfer
  "Under {agreement}, {from_claim} hands {figure(amount)} to {to_claim}."
}

fn claims_section(claims: [ClaimAccount]) -> Text {
  var rows: List<List<Text>> = [["Claim", "Creditor", "Owed", "Paid", "Unpaid"]]
  for debt in claims {
    rows.push([debt.id, debt.creditor, figure(debt.amount), figure(debt.paid), figure(debt.unpaid)])
  }

  "Claims\n" + indented(unicode.format_table(rows, [:left, :left, :right, :right, :right]))
}

fn creditors_section(claims: [ClaimAccount]) -> Text {
  rows: List<List<Text>> = claims
    .group_by(debt => debt.creditor)
    .map((creditor, debts) => [creditor, figure(debts.sum(debt => debt.paid))])
  "To pay\n" + indented(unicode.format_table(rows, [:left, :right]))
}

fn figure(amount: Amount) -> Text { amount.text().with_commas() }

// Names come from the claimants, so one mustn't be able to start a line of its own.
fn line(text: Str) -> Text { printf.replace_control_chars(text) + "\n" }

fn indented(text: Str) -> Text { text.lines().map(row => "  {row}\n").join("") }
