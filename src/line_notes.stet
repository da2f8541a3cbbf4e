// Words the note that says why each line is in a claim.
import time { Date }
import ./claims { Claim }
import ./gifts { Finding }
import ./money { Amount }

// Whether each repayment says that it's for good just when its gift's deadline has passed.
pub spec fn warns_of_final_repayments(next: Claim, findings: [Finding]) -> Bool {
  every line in next.repayments {
    any finding in findings {
      finding.gift.id == line.gift
        and line.note is some(note)
        and note.ends_with("; too old to claim again") == finding.is_too_old(next.date)
    }
  }
}

// After the deadline, mending a slip in the records won't bring the money back.
pub fn repayment_note(finding: Finding, balance: Amount, today: Date) -> Text {
  claim result.ends_with("; too old to claim again") == finding.is_too_old(today)

  reason = repayment_reason(finding, balance)

  // No reason has that ending by itself, since none ends with "in".
  prove reason[reason.size - 2] != 'i' or reason[reason.size - 1] != 'n'
  if finding.is_too_old(today) { reason + "; too old to claim again" } else { reason }
}

// Refunds can't explain a balance that's more than the whole gift would have earned.
fn repayment_reason(finding: Finding, balance: Amount) -> Text {
  if finding.verdict is not :qualifies { return finding.verdict.words }
  if balance <= finding.full_top_up { "partly refunded" } else { "too much was claimed" }
}

pub fn addition_note(balance: Amount, repaid: Amount, rejected_in: Int?) -> Text {
  if rejected_in is some(number) {
    "rejected in claim {number}"
  } else if balance > 0 {
    "too little was claimed"
  } else if repaid > 0 {
    "qualifies again"
  } else {
    "first claim"
  }
}

// The gifts whose last addition, outside withdrawn claims, was rejected, with that claim's number.
pub fn last_rejections(past: [Claim]) -> Map<Text, Int> {
  var numbers = Map<Text, Int>()
  for made in past {
    if made.withdrawn is not none { continue }
    rejected = Set.of(made.rejections().map(rejection => rejection.gift))
    for line in made.additions {
      if rejected.has(line.gift) {
        numbers[line.gift] = made.number
      } else {
        _ = numbers.swap_remove(line.gift)
      }
    }
  }

  numbers
}
