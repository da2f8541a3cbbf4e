// Checks the past claims, and finds what they leave the charity holding for each gift.
import time { Date }
import ./claims { Claim, dropped_gifts, held, total_of_lines }
import ./entries { Totals, are_known }
import ./gifts { Finding, Gift, have_distinct_ids, have_known_gift_ids, ids_of }
import ./money { Amount, safe_total }
import ./problems { Problem }

// What the charity holds for one gift, and all that it has ever repaid for it.
pub data Balance { held: Amount, repaid: Amount }

// Whether there's a balance for each finding, in the same order, with what's held for its gift.
pub spec fn are_balances(balances: [Balance], findings: [Finding], past: [Claim]) -> Bool {
  balances.size == findings.size
    and every at, finding in findings { balances[at].held.units == held(past, finding.gift.id) }
}

pub spec fn are_numbered(past: [Claim]) -> Bool {
  every at, made in past { made.number == at + 1 }
}

// Whether a new claim may be dated today.
pub spec fn none_is_later(past: [Claim], today: Date) -> Bool {
  every made in past { made.withdrawn is not none or made.date <= today }
}

// Whether these claims agree with themselves and with the gifts. That leaves out `none_is_later`,
// which only a new claim needs.
pub spec fn claims_fit_gifts(past: [Claim], gifts: [Gift]) -> Bool {
  are_numbered(past)
    and (every made in past {
      have_known_gift_ids(made.additions, gifts)
        and have_known_gift_ids(made.repayments, gifts)
        and made.has_sound_rejections()
        and made.follows(gifts)
    })
    and every gift in gifts { held(past, gift.id) >= 0 }
}

// Refuses past claims that have any fault, and otherwise returns the balance of each finding's
// gift. Only the first fault is named, so reordering these checks would change what users are told.
pub fn check_past_claims(past: [Claim], findings: [Finding], today: Date) -> List<Balance> {
  spec gifts = findings.map(finding => finding.gift)
  proved require have_distinct_ids(gifts)
  claim if succeeds { are_balances(result, findings, past) }

  spec has_no_fault = claims_fit_gifts(past, gifts) and none_is_later(past, today)
  claim if succeeds { has_no_fault }
  claim if has_no_fault and total_of_lines(past) <= safe_total { succeeds }

  sums = check_each_claim(past, ids_of(findings), today)
  balances = check_repayments(sums, findings)

  // This needs each claim's rejections to be sound, and too much repaid is named ahead of it.
  check_gift_dates(past, findings)
  balances
}

// The first day, from `today` on, that a new claim could be dated.
pub fn first_day_for_claim(past: [Claim], today: Date) -> Date {
  claim none_is_later(past, result)

  var day = today
  for made in past {
    if made.withdrawn is none and made.date > day { day = made.date }
  }

  day
}

// The lines that count, added up for each gift.
type Sums { claimed: Totals, repaid: Totals }

// Takes the claims in turn, and checks each one's number, its date, its rejections and then its
// lines. It adds up the lines as it goes, since a sum that's too large is one of their faults.
fn check_each_claim(past: [Claim], known: Set<Text>, today: Date) -> Sums {
  claim if succeeds {
    every gift: Text {
      result.claimed.of(gift).units - result.repaid.of(gift).units == held(past, gift)
    }
  }

  spec each_claim_passes = are_numbered(past)
    and none_is_later(past, today)
    and every made in past {
      are_known(made.additions, known)
        and are_known(made.repayments, known)
        and made.has_sound_rejections()
    }

  claim if succeeds { each_claim_passes }
  claim if each_claim_passes and total_of_lines(past) <= safe_total { succeeds }

  var claimed = Totals([], known), repaid = Totals([], known)
  for at, made in past {
    invariant every gift: Text {
      claimed.of(gift).units + repaid.of(gift).units <= total_of_lines(past[..at])
    }

    // A claim that was left out would have its gifts claimed again, so there can't be a gap.
    if made.number != at + 1 { fail Problem.misnumbered(at + 1, made.number) }

    // An earlier date would undo the later claims, and could bring back gifts that are too old.
    if made.withdrawn is none and made.date > today { fail Problem.later_claim(made.number) }
    dropped = dropped_gifts(made)
    claimed.add(made.additions, known, dropped)
    repaid.add(made.repayments, known, dropped)
  }

  Sums { claimed, repaid }
}

// No gift may have had more repaid than was claimed for it. Repayments are set against all of its
// additions, even later ones, so this has to wait until every claim is added up.
fn check_repayments(sums: Sums, findings: [Finding]) -> List<Balance> {
  var balances = List<Balance>()
  balances.reserve(findings.size)
  for finding in findings {
    id = finding.gift.id
    repaid = sums.repaid.of(id)
    left = Amount.of(sums.claimed.of(id) - repaid) else fail Problem.over_repaid(id)
    balances.push(Balance { held: left, repaid })
  }

  balances
}

// A line that's older than its gift was made for another gift with the same id. It would count as
// this one's top-up, which would then never be claimed.
fn check_gift_dates(past: [Claim], findings: [Finding]) {
  spec gifts = findings.map(finding => finding.gift)
  proved require have_distinct_ids(gifts)
  proved require every made in past { made.has_sound_rejections() }
  claim succeeds == every made in past { made.follows(gifts) }

  dates = Map.of(findings, finding => (finding.gift.id, finding.gift.date))
  for made in past {
    dropped = dropped_gifts(made)
    for line in made.additions + made.repayments {
      if dates.get(line.gift) is some(given) and given > made.date and not dropped.has(line.gift) {
        fail Problem.later_gift(made.number, line.gift)
      }
    }
  }
}
