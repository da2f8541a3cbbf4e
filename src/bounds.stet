// Lemmas that bound each sum in `prepare` by the totals of its input. They show that no sound input
// within `safe_total` is refused as too large. Nothing here runs.
import time { Date }
import ./claims { Claim, held, total_of_lines }
import ./entries { Entry, total, total_for }
import ./gifts { Finding, Gift, Records, have_distinct_ids, is_right }

pub spec fn total_among(entries: [Entry], gifts: [Gift]) -> Int {
  gifts.sum(gift => total_for(entries, gift.id))
}

pub proof fn nothing_counts_twice(entries: [Entry], gifts: [Gift]) {
  require have_distinct_ids(gifts)
  claim total_among(entries, gifts) <= total(entries)

  if gifts.last() is some(last) {
    rest = gifts[..gifts.size - 1]
    others = entries.filter(entry => entry.gift != last.id)
    nothing_counts_twice(others, rest)
    prove total(entries) == total(others) + total_for(entries, last.id)
  }
}

// At the highest rate, 99.99%, a gift earns 9,999 times itself.
pub proof fn top_ups_fit(findings: [Finding], records: Records, today: Date) {
  require is_permutation(findings.map(finding => finding.gift), records.gifts)
  require every at, finding in findings { is_right(finding, findings[..at], records, today) }
  claim findings.sum(finding => finding.top_up.units)
    <= 9999 * records.gifts.sum(gift => gift.amount.units)

  permutation_sum(findings.map(finding => finding.gift), records.gifts, gift => gift.amount.units)
  prove every finding in findings { finding.top_up.units <= 9999 * finding.gift.amount.units }
}

pub proof fn holdings_fit(past: [Claim], gifts: [Gift]) {
  require have_distinct_ids(gifts)
  claim gifts.sum(gift => held(past, gift.id)) <= total_of_lines(past)

  if past.last() is some(last) {
    earlier = past[..past.size - 1]
    holdings_fit(earlier, gifts)
    nothing_counts_twice(last.additions, gifts)
    prove gifts.sum(gift => held(past, gift.id))
      <= gifts.sum(gift => held(earlier, gift.id))
        + gifts.sum(gift => total_for(last.additions, gift.id))
  }
}
