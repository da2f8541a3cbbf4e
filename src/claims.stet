// Sets what each gift earns against what past claims received for it, and claims or repays the
// difference. Working from balances is what keeps anything from being claimed or repaid twice.
import json { Json }
import time { Date }
import ./entries { Entry, Totals, are_known, total, total_for }
import ./gifts { Finding, Gift, has_distinct_ids, ids_of, name_only }
import ./line_notes { addition_note, last_rejections, repayment_note, warns_of_final_repayments }
import ./money { Amount, safe_total }
import ./problems { Problem }

// The tax office turned down a claim's lines for this gift.
pub data Rejection { gift: Text, on: Date }

// Claims are numbered from 1. Each entry's amount is a top-up, and not the gift's own amount. A
// line that's withdrawn or rejected stays here, but is dropped: it counts for nothing. When that
// happened is only for the record.
pub data Claim {
  number: Int,
  date: Date,
  additions: List<Entry> = [],
  repayments: List<Entry> = [],
  withdrawn: Date? = none,
  rejected: List<Rejection>? = none,  // optional, so that most claims are written without it
}

pub Claim is Json { is_saved = true }

pub fn Claim.is_empty(self) -> Bool { @additions.is_empty() and @repayments.is_empty() }

pub fn Claim.rejections(self) -> [Rejection] {
  claim if @rejected is some(list) { result == list } else { result.is_empty() }

  if @rejected is some(list) { list } else { [] }
}

pub spec fn Claim.has_line(self, gift: Text) -> Bool {
  (any line in @additions { line.gift == gift }) or any line in @repayments { line.gift == gift }
}

pub spec fn Claim.rejects(self, gift: Text) -> Bool {
  any rejection in @rejections() { rejection.gift == gift }
}

// Whether any lines that the claim has for this gift count for nothing.
pub spec fn Claim.drops(self, gift: Text) -> Bool { @withdrawn is not none or @rejects(gift) }

// Whether each rejection is for a gift that has a line, and no two are for the same one.
pub spec fn Claim.has_sound_rejections(self) -> Bool {
  every at, rejection in @rejections() {
    @has_line(rejection.gift)
      and every earlier in 0..at { @rejections()[earlier].gift != rejection.gift }
  }
}

// The gifts whose lines in this claim count for nothing. A rejection under a mistyped id would
// leave its gift counted as paid, so a faulty one is refused, even in a withdrawn claim.
pub fn dropped_gifts(made: Claim) -> Set<Text> {
  claim succeeds == made.has_sound_rejections()
  claim if succeeds {
    every gift: Text {
      result.has(gift) == (made.has_line(gift) and made.drops(gift))
    }
  }

  var rejected = Set<Text>()
  if made.withdrawn is none and made.rejections().is_empty() { return rejected }
  listed = Set.of(made.additions.map(line => line.gift) + made.repayments.map(line => line.gift))
  for rejection in made.rejections() {
    if not listed.has(rejection.gift) { fail Problem.no_line(made.number, rejection.gift) }
    if not rejected.add(rejection.gift) {
      fail Problem.already_rejected(made.number, rejection.gift)
    }
  }

  if made.withdrawn is none { rejected } else { listed }
}

// What the charity holds for a gift after these claims.
pub spec fn held(claims: [Claim], gift: Text) -> Int {
  claims.sum(made => if made.drops(gift) {
    0
  } else {
    total_for(made.additions, gift) - total_for(made.repayments, gift)
  })
}

pub spec fn total_of_lines(past: [Claim]) -> Int {
  past.sum(made => total(made.additions) + total(made.repayments))
}

pub spec fn are_numbered(past: [Claim]) -> Bool {
  every at, made in past { made.number == at + 1 }
}

pub spec fn none_is_later(past: [Claim], today: Date) -> Bool {
  every made in past { made.withdrawn is not none or made.date <= today }
}

// Whether each line that counts is for a gift that had been given by the date of its claim.
pub spec fn Claim.follows(self, gifts: [Gift]) -> Bool {
  every gift in gifts {
    if @has_line(gift.id) and not @drops(gift.id) { gift.date <= @date }
  }
}

// Whether these could be all the claims that were made for these gifts, up to today.
pub spec fn is_sound_history(past: [Claim], gifts: [Gift], today: Date) -> Bool {
  are_consistent(past, gifts) and none_is_later(past, today)
}

// Whether these claims agree with themselves and with the gifts, whatever today's date.
pub spec fn are_consistent(past: [Claim], gifts: [Gift]) -> Bool {
  are_numbered(past)
    and (every made in past {
      name_only(made.additions, gifts)
        and name_only(made.repayments, gifts)
        and made.has_sound_rejections()
        and made.follows(gifts)
    })
    and every gift in gifts { held(past, gift.id) >= 0 }
}

// Whether `next` has just the right amounts for one gift, and they count. A repayment has no
// deadline.
pub spec fn corrects(next: Claim, finding: Finding, past: [Claim]) -> Bool {
  id = finding.gift.id
  earned = if finding.verdict is :qualifies { finding.top_up.units } else { 0 }
  shortfall = earned - held(past, id)
  not next.drops(id)
    and total_for(next.repayments, id) == max(-shortfall, 0)
    and total_for(next.additions, id)
      == if finding.is_too_old(next.date) { 0 } else { max(shortfall, 0) }
}

// Whether each line is for some money, and for one of these gifts.
pub spec fn are_real(lines: [Entry], findings: [Finding]) -> Bool {
  every line in lines {
    line.amount > 0 and any finding in findings { finding.gift.id == line.gift }
  }
}

pub fn next_claim(findings: [Finding], past: [Claim], today: Date) -> Claim {
  proved require has_distinct_ids(findings)
  claim if succeeds { result.number == past.size + 1 and result.date == today }
  claim if succeeds {
    every finding in findings { corrects(result, finding, past) }
  }

  claim if succeeds {
    are_real(result.additions, findings) and are_real(result.repayments, findings)
  }

  claim if succeeds { warns_of_final_repayments(result, findings) }

  spec gifts = findings.map(finding => finding.gift)
  claim if succeeds { is_sound_history(past, gifts, today) }
  claim if is_sound_history(past, gifts, today) and total_of_lines(past) <= safe_total { succeeds }
  claim if succeeds {
    total(result.additions) <= findings.sum(finding => finding.top_up.units)
      and total(result.repayments) <= gifts.sum(gift => held(past, gift.id))
  }

  claim if succeeds {
    every line in result.additions {
      any finding in findings {
        finding.gift.id == line.gift
          and finding.verdict is :qualifies
          and not finding.is_too_old(today)
      }
    }
  }

  balances = Balances(past, ids_of(findings), today)
  rejections = last_rejections(past)
  var next = Claim { number: past.size + 1, date: today }
  for at, finding in findings {
    invariant every done in findings[..at] { corrects(next, done, past) }
    invariant every left in findings[at..] {
      total_for(next.additions, left.gift.id) == 0 and total_for(next.repayments, left.gift.id) == 0
    }

    id = finding.gift.id
    repaid = balances.repaid.of(id)
    balance = Amount.of(balances.claimed.of(id) - repaid) else fail Problem.over_repaid(id)
    earned = finding.earned()
    if earned < balance {
      next.repayments.push(Entry {
        gift: id,
        amount: balance - earned,
        note: repayment_note(finding, balance, today),
      })
    } else if earned > balance and not finding.is_too_old(today) {
      next.additions.push(Entry {
        gift: id,
        amount: earned - balance,
        note: addition_note(balance, repaid, rejections.get(id)),
      })
    }
  }

  check_gift_dates(past, findings)
  next
}

// A line that's older than its gift was made for another gift with the same id. It would count as
// this one's top-up, which would then never be claimed.
fn check_gift_dates(past: [Claim], findings: [Finding]) {
  proved require has_distinct_ids(findings)
  proved require every made in past { made.has_sound_rejections() }
  claim succeeds == every made in past { made.follows(findings.map(finding => finding.gift)) }

  dates = Map.of(findings, finding => (finding.gift.id, finding.gift.date))
  for made in past {
    dropped = dropped_gifts(made)
    for line in made.additions + made.repayments {
      if dates.get(line.gift) is some(given) and given > made.date and not dropped.has(line.gift) {
        fail Problem.later_gift(made.number, line.gift)
      }
    }
  }
}

// Once a claim is made, the charity holds no more for a gift than it earns, and nothing less unless
// the gift is too old.
pub proof fn a_claim_settles_each_gift(next: Claim, finding: Finding, past: [Claim]) {
  require corrects(next, finding, past)
  claim held(past + [next], finding.gift.id) <= finding.earned().units
  claim finding.is_too_old(next.date)
    or held(past + [next], finding.gift.id) == finding.earned().units
}

// While a gift's finding stays the same, no later claim has anything for it.
pub proof fn nothing_is_done_twice(first: Claim, second: Claim, finding: Finding, past: [Claim]) {
  require corrects(first, finding, past), corrects(second, finding, past + [first])
  require first.date <= second.date
  claim total_for(second.additions, finding.gift.id) == 0
  claim total_for(second.repayments, finding.gift.id) == 0
}

type Balances { claimed: Totals, repaid: Totals }

// A claim that was left out would have its gifts claimed again, so the numbers can't have a gap. An
// earlier date would undo the later claims, and could bring back gifts that are too old.
fn Balances.new(past: [Claim], known: Set<Text>, today: Date) -> Balances {
  claim if succeeds {
    every gift: Text {
      result.claimed.of(gift).units - result.repaid.of(gift).units == held(past, gift)
    }
  }

  spec is_orderly = are_numbered(past) and none_is_later(past, today) and every made in past {
    are_known(made.additions, known)
      and are_known(made.repayments, known)
      and made.has_sound_rejections()
  }

  claim if succeeds { is_orderly }
  claim if is_orderly and total_of_lines(past) <= safe_total { succeeds }

  var claimed = Totals([], known), repaid = Totals([], known)
  for at, made in past {
    invariant every gift: Text {
      claimed.of(gift).units + repaid.of(gift).units <= total_of_lines(past[..at])
    }

    if made.number != at + 1 { fail Problem.misnumbered(at + 1, made.number) }
    if made.withdrawn is none and made.date > today { fail Problem.later_claim(made.number) }
    dropped = dropped_gifts(made)
    claimed.add(made.additions, known, dropped)
    repaid.add(made.repayments, known, dropped)
  }

  Balances { claimed, repaid }
}
