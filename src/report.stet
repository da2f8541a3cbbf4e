// Lays out a Review for the treasurer to read.
import unicode { Align }
import /topup { Entry, Gift, Review }

pub fn summary(review: Review) -> Text {
  next = review.next_claim
  if next.is_empty() {
    return "Nothing to claim or repay on {next.date}.\n" + expiring(review)
  }

  gifts = Map.of(review.findings, finding => (finding.gift.id, finding.gift))
  net = review.added - review.repaid
  "Claim {next.number}, dated {next.date}\n"
    + section("Additions", "Top-up", next.additions.map(line => line_row(line, gifts)))
    + section("Repayments", "Top-up", next.repayments.map(line => line_row(line, gifts)))
    + "\nAdded {review.added}, repaid {review.repaid}: {net.abs()} to {if net < 0 { "pay" } else { "receive" }}.\n"
    + expiring(review)
}

// Says what every gift earns, and why.
pub fn explanation(review: Review) -> Text {
  section("All gifts", "Earns", review.findings.map(finding => {
    age = if finding.is_too_old(review.next_claim.date) { ", past its deadline" } else { "" }
    row(finding.gift, "{finding.earned()}", "{finding.verdict.words}{age}")
  }))
}

fn expiring(review: Review) -> Text {
  section("About to become too old", "At stake", review.expiring.map(warning => {
    action = match warning.verdict {
      :qualifies => "send this claim"
      :canceled => "canceled; needs a new declaration and a claim"
      else => "needs a declaration and a claim"
    }

    row(warning.gift, "{warning.at_stake}", "{action} by {warning.deadline}")
  }))
}

fn line_row(line: Entry, gifts: Map<Text, Gift>) -> List<Text> {
  gift = gifts.get(line.gift) else panic("each line of the claim is for a gift that has a finding")
  row(gift, "{line.amount}", line.note else "")
}

fn row(gift: Gift, amount: Str, note: Str) -> List<Text> {
  [gift.id, gift.donor, "{gift.date}", "{gift.amount}", amount, note]
}

fn section(title: Str, amount_heading: Str, rows: [List<Text>]) -> Text {
  if rows.is_empty() { return "" }
  var table: List<List<Text>> = [["Gift", "Donor", "Given", "Amount", amount_heading, "Note"]]
  table.extend(rows)
  "\n{title}\n" + unicode.format_table(table, [:left, :left, :left, :right, :right])
}
