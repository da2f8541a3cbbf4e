// Finds the gifts whose top-up is about to be lost, because they'll soon be too old to claim.
import time { Date }
import ./claims { Claim, held }
import ./entries { Totals }
import ./gifts { Finding, Gift, Verdict, ids_of }
import ./money { Amount }

// A gift whose top-up is lost after `deadline`. If it qualifies, it's in the next claim, which has
// to be sent by then. Otherwise it needs a declaration first.
pub data Expiring { gift: Gift, deadline: Date, at_stake: Amount, verdict: Verdict }

// Whether this is the warning that a finding needs, with all the right details.
pub spec fn is_warning(
  warning: Expiring,
  finding: Finding,
  past: [Claim],
  today: Date,
  days: Int,
) -> Bool {
  needs_warning(finding, past, today, days)
    and warning.gift == finding.gift
    and finding.deadline == warning.deadline
    and warning.verdict == finding.verdict
    and warning.at_stake.units == still_to_claim(finding, past)
}

pub spec fn needs_warning(finding: Finding, past: [Claim], today: Date, days: Int) -> Bool {
  is_nearly_too_old(finding, today, days) and still_to_claim(finding, past) > 0
}

pub spec fn is_nearly_too_old(finding: Finding, today: Date, days: Int) -> Bool {
  finding.deadline is some(last) and today <= last and time.days_between(today, last) <= days
}

spec fn still_to_claim(finding: Finding, past: [Claim]) -> Int {
  match finding.verdict {
    :qualifies => finding.top_up.units - held(past, finding.gift.id)
    :undeclared | :canceled => finding.top_up.units
    else => 0
  }
}

// Lists the gifts whose deadline is within `days`, and that have a top-up still to be claimed.
pub fn expiring_gifts(findings: [Finding], next: Claim, today: Date, days: Int) -> List<Expiring> {
  additions = Totals(next.additions, ids_of(findings))
  findings.filter_map(finding => warning_for(finding, additions.of(finding.gift.id), today, days))
}

// `addition` is the gift's amount in the next claim.
fn warning_for(finding: Finding, addition: Amount, today: Date, days: Int) -> Expiring? {
  deadline = try finding.deadline
  if deadline < today or time.days_between(today, deadline) > days { return none }
  at_stake: Amount = match finding.verdict {
    :qualifies => addition
    :undeclared | :canceled => finding.top_up
    :not_yet_given | :nothing_given | :refunded | :disallowed => 0
    :over_gift_limit | :over_yearly_limit => 0
  }

  if at_stake == 0 { return none }
  Expiring { gift: finding.gift, deadline, at_stake, verdict: finding.verdict }
}

// The listed gifts that lack a valid declaration.
pub fn needing_declarations(expiring: [Expiring]) -> List<Gift> {
  expiring
    .filter(warning => warning.verdict is :undeclared | :canceled)
    .map(warning => warning.gift)
}
