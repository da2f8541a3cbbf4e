// Sets what each gift earns against what past claims received for it, and claims or repays the
// difference. Working from balances is what keeps anything from being claimed or repaid twice.
import time { Date }
import ./claims { Claim, held }
import ./entries { Entry, total, total_for }
import ./gifts { Finding, have_distinct_ids }
import ./line_notes { addition_note, last_rejections, repayment_note, warns_of_final_repayments }
import ./past_claims { Balance, are_balances }

// Whether `next` has just the right amounts for one gift, and they count. A repayment has no
// deadline.
pub spec fn corrects(next: Claim, finding: Finding, past: [Claim]) -> Bool {
  id = finding.gift.id
  earned = if finding.verdict is :qualifies { finding.top_up.units } else { 0 }
  shortfall = earned - held(past, id)
  not next.drops(id)
    and total_for(next.repayments, id) == max(-shortfall, 0)
    and total_for(next.additions, id)
      == if finding.is_too_old(next.date) { 0 } else { max(shortfall, 0) }
}

// Whether each line is for some money, and for one of these gifts.
pub spec fn are_real(lines: [Entry], findings: [Finding]) -> Bool {
  every line in lines {
    line.amount > 0 and any finding in findings { finding.gift.id == line.gift }
  }
}

// `balances` come from `check_past_claims`, so there's nothing left here to refuse.
pub fn next_claim(findings: [Finding], balances: [Balance], past: [Claim], today: Date) -> Claim {
  spec gifts = findings.map(finding => finding.gift)
  proved require have_distinct_ids(gifts), are_balances(balances, findings, past)
  claim result.number == past.size + 1 and result.date == today
  claim every finding in findings { corrects(result, finding, past) }
  claim are_real(result.additions, findings) and are_real(result.repayments, findings)
  claim warns_of_final_repayments(result, findings)

  claim total(result.additions) <= findings.sum(finding => finding.top_up.units)
    and total(result.repayments) <= gifts.sum(gift => held(past, gift.id))

  claim every line in result.additions {
    any finding in findings {
      finding.gift.id == line.gift
        and finding.verdict is :qualifies
        and not finding.is_too_old(today)
    }
  }

  rejections = last_rejections(past)
  var next = Claim { number: past.size + 1, date: today }
  for at, finding in findings {
    invariant every done in findings[..at] { corrects(next, done, past) }
    invariant every left in findings[at..] {
      total_for(next.additions, left.gift.id) == 0 and total_for(next.repayments, left.gift.id) == 0
    }

    id = finding.gift.id
    Balance { held: balance, repaid } = balances[at]
    earned = finding.earned()
    if earned < balance {
      next.repayments.push(Entry {
        gift: id,
        amount: balance - earned,
        note: repayment_note(finding, balance, today),
      })
    } else if earned > balance and not finding.is_too_old(today) {
      next.additions.push(Entry {
        gift: id,
        amount: earned - balance,
        note: addition_note(balance, repaid, rejections.get(id)),
      })
    }
  }

  next
}

// Once a claim is made, the charity holds no more for a gift than it earns, and nothing less unless
// the gift is too old.
pub proof fn a_claim_settles_each_gift(next: Claim, finding: Finding, past: [Claim]) {
  require corrects(next, finding, past)
  claim held(past + [next], finding.gift.id) <= finding.earned().units
  claim finding.is_too_old(next.date)
    or held(past + [next], finding.gift.id) == finding.earned().units
}

// While a gift's finding stays the same, no later claim has anything for it.
pub proof fn nothing_is_done_twice(first: Claim, second: Claim, finding: Finding, past: [Claim]) {
  require corrects(first, finding, past), corrects(second, finding, past + [first])
  require first.date <= second.date
  claim total_for(second.additions, finding.gift.id) == 0
  claim total_for(second.repayments, finding.gift.id) == 0
}
