// Lays out a Review or a History for the treasurer to read.
import unicode { Align }
import /topup { Claim, Entry, Finding, History, Outcome, Review }
import ./donors { is_blank_name }

type Findings { by_gift: Map<Text, Finding> }

fn Findings.new(review: Review) -> Findings {
  Findings { by_gift: Map.of(review.findings, finding => (finding.gift.id, finding)) }
}

fn Findings.of(self, gift: Text) -> read Finding {
  @by_gift.get(gift) else panic("each gift that a review names has a finding")
}

pub fn summary(review: Review) -> Text {
  next = review.next_claim
  findings = Findings(review)
  warnings = expiring(review, findings) + at_risk(review, findings)
  if next.is_empty() {
    return "Nothing to claim or repay on {next.date}.\n" + warnings
  }

  net = review.added - review.repaid
  "Claim {next.number}, dated {next.date}\n"
    + section("Additions", "Top-up", next.additions.map(line => line_row(line, findings)))
    + section("Repayments", "Top-up", next.repayments.map(line => line_row(line, findings)))
    + "\nAdded {review.added}, repaid {review.repaid}: {net.abs()} to {if net < 0 { "pay" } else { "receive" }}.\n"
    + warnings
}

// Says what every gift earns, and why.
pub fn explanation(review: Review) -> Text {
  section("All gifts", "Earns", review.findings.map(finding => {
    age = if finding.is_too_old(review.next_claim.date) { ", past its deadline" } else { "" }
    row(finding, "{finding.earned()}", "{finding.verdict.words}{age}")
  }))
}

fn expiring(review: Review, findings: Findings) -> Text {
  section("About to become too old", "At stake", review.expiring.map(warning => {
    action = match warning.verdict {
      :qualifies => "send this claim"
      :canceled => "canceled; needs a new declaration and a claim"
      :undeclared if is_blank_name(warning.gift.donor) => "needs a name, a declaration and a claim"
      else => "needs a declaration and a claim"
    }

    row(findings.of(warning.gift.id), "{warning.at_stake}", "{action} by {warning.deadline}")
  }))
}

fn at_risk(review: Review, findings: Findings) -> Text {
  note = "over the yearly limit if earlier gifts are declared"
  rows = review.at_risk.map(risk => row(findings.of(risk.gift.id), "{risk.top_up}", note))
  section("At risk from a declaration", "At risk", rows)
}

fn line_row(line: Entry, findings: Findings) -> List<Text> {
  row(findings.of(line.gift), "{line.amount}", line.note else "")
}

// The Amount gets copied to tax forms, so it mustn't include money that was given back.
fn row(finding: Finding, top_up: Str, note: Str) -> List<Text> {
  gift = finding.gift
  [gift.id, gift.donor.replace("\t", " "), "{gift.date}", "{finding.kept}", top_up, note]
}

fn section(title: Str, amount_heading: Str, rows: [List<Text>]) -> Text {
  if rows.is_empty() { return "" }
  var table: List<List<Text>> = [["Gift", "Donor", "Given", "Amount", amount_heading, "Note"]]
  table.extend(rows)
  "\n{title}\n" + unicode.format_table(table, [:left, :left, :left, :right, :right])
}

pub fn history_table(history: History) -> Text {
  held = "Held {history.held}.\n"
  if history.outcomes.is_empty() { return held }
  var table: List<List<Text>> = [["Claim", "Dated", "Added", "Repaid", "Net", "Note"]]
  for Outcome { recorded, added, repaid, net } in history.outcomes {
    table.push([
      "{recorded.number}",
      "{recorded.date}",
      "{added}",
      "{repaid}",
      "{net}",
      fate(recorded),
    ])
  }

  "Claims\n" + unicode.format_table(table, [:left, :left, :right, :right, :right]) + "\n" + held
}

fn fate(made: Claim) -> Text {
  if made.withdrawn is some(date) { return "withdrawn on {date}" }
  ids = made.rejections().map(rejection => rejection.gift).sorted()
  if ids.is_empty() { "stands" } else { "rejected: " + ids.join(", ") }
}
