// The library's entry points. They only compute: they read no clock and save nothing.
pub module

import json { Json }
import time { Date }
import ./src/bounds { holdings_fit, top_ups_fit }
import ./src/claims { held, total_of_lines }
import ./src/corrections { are_real, corrects, next_claim }
import ./src/deadlines {
  expiring_gifts, is_nearly_too_old, is_warning, needing_declarations, needs_warning,
}
import ./src/declarations { is_covered, no_form_is_anonymous }
import ./src/donors { donor_of }
import ./src/entries { total, total_for, total_of }
import ./src/gifts { is_oldest_first, is_right, retest }
import ./src/line_notes { warns_of_final_repayments }
import ./src/money { safe_total }
import ./src/outcomes { any_order_will_do, find_changeable, is_rejection, is_withdrawal, tally }
import ./src/past_claims { check_past_claims, claims_fit_gifts, first_day_for_claim, none_is_later }
import ./src/problems
import ./src/risks { follows_declaring, gifts_at_risk, losses }
import ./src/scheme { is_in_time }

// The types that a caller builds or reads.
pub type Money = money.Money
pub type Amount = money.Amount
pub type Scheme = scheme.Scheme
pub type YearEnd = scheme.YearEnd
pub type Periods = scheme.Periods
pub type Period = scheme.Period
pub type Bands = scheme.Bands
pub type Band = scheme.Band
pub type Percent = scheme.Percent
pub type TaxRate = scheme.TaxRate
pub type Share = scheme.Share
pub type Records = gifts.Records
pub type Gift = gifts.Gift
pub type Disallowance = gifts.Disallowance
pub type Finding = gifts.Finding
pub type Verdict = gifts.Verdict
pub type Declaration = declarations.Declaration
pub type Cancellation = declarations.Cancellation
pub type Signer = declarations.Signer
pub type Entry = entries.Entry
pub type Claim = claims.Claim
pub type Rejection = claims.Rejection
pub type History = outcomes.History
pub type Outcome = outcomes.Outcome
pub type Expiring = deadlines.Expiring
pub type AtRisk = risks.AtRisk
pub type Problem = problems.Problem

pub const default_warning_days = 90

pub data Review {
  next_claim: Claim,
  added: Amount,
  repaid: Amount,
  expiring: List<Expiring>,  // soonest first
  at_risk: List<AtRisk>,     // oldest first, if the declarations that `expiring` needs are made
  findings: List<Finding>,   // one for each gift, oldest first
}

pub Review is Json

// Whether the records agree with themselves, and the past claims with them. That's enough for a
// history. A new claim also needs no past one to be later than it.
spec fn is_sound_input(records: Records, past: [Claim]) -> Bool {
  records.are_sound() and claims_fit_gifts(past, records.gifts)
}

// Whether the gifts, the benefits and the past claims' lines each total at most nine trillion.
spec fn are_small(records: Records, past: [Claim]) -> Bool {
  records.have_safe_totals() and total_of_lines(past) <= safe_total
}

// What every gift that's claimed has to meet, whatever verdict it was given.
spec fn may_be_claimed(gift: Gift, records: Records, today: Date) -> Bool {
  gift.date <= today
    and donor_of(gift.donor) is not :anonymous
    and not records.disallows(gift.id)
    and is_in_time(records.scheme, gift.date, today)
    and is_covered(
      records.declarations,
      records.cancellations,
      donor_of(gift.donor),
      gift.date,
      today,
    )
    and total_for(records.refunds, gift.id) < gift.amount.units
}

// Retests every gift, and returns the claim to make today. Once that's sent, add it to `past`.
// Fails with a Problem if the records and past claims don't agree.
pub fn prepare(
  records: Records,
  past: [Claim],
  today: Date,
  warning_days: Size = default_warning_days,
) -> Review fails Problem {
  claim never panics
  claim terminates

  // Faulty input is always refused. Sound input never is, unless it comes to trillions.
  spec has_no_fault = is_sound_input(records, past) and none_is_later(past, today)
  claim if succeeds { has_no_fault }
  claim if has_no_fault and are_small(records, past) { succeeds }

  // Every gift is judged by the records, and the claim has the right amounts for it and nothing
  // else.
  claim if succeeds {
    Review { next_claim: next, findings, .. } = result
    is_permutation(findings.map(finding => finding.gift), records.gifts)
      and is_oldest_first(findings)
      and (every at, finding in findings { is_right(finding, findings[..at], records, today) })
      and (every finding in findings { corrects(next, finding, past) })
      and are_real(next.additions, findings)
      and are_real(next.repayments, findings)
      and next.number == past.size + 1
      and next.date == today
  }

  // The totals are the sums of the claim's lines.
  claim if succeeds {
    result.added.units == total(result.next_claim.additions)
      and result.repaid.units == total(result.next_claim.repayments)
  }

  // The harm, said of the records and not of the findings: no gift is claimed that's undeclared,
  // too old, disallowed or refunded in full.
  claim if succeeds {
    every line in result.next_claim.additions {
      any gift in records.gifts {
        gift.id == line.gift and may_be_claimed(gift, records, today)
      }
    }
  }

  // Nothing is repaid twice: a gift's repayment is never more than is held for it.
  claim if succeeds {
    every gift in records.gifts {
      total_for(result.next_claim.repayments, gift.id) <= held(past, gift.id)
    }
  }

  // Money is only repaid for a gift that was claimed in a line that wasn't dropped.
  claim if succeeds {
    every line in result.next_claim.repayments {
      any made in past {
        not made.drops(line.gift) and total_for(made.additions, line.gift) > 0
      }
    }
  }

  // No line that counts is older than its gift, and recording this claim keeps it so.
  claim if succeeds {
    (every made in past { made.follows(records.gifts) })
      and result.next_claim.follows(records.gifts)
  }

  // A repayment says that it's too old to claim again just when its gift's deadline has passed.
  claim if succeeds {
    warns_of_final_repayments(result.next_claim, result.findings)
  }

  // A disallowed gift is repaid in full whatever its age, and is in neither warning.
  claim if succeeds {
    every ruling in records.disallowed {
      total_for(result.next_claim.repayments, ruling.gift) == held(past, ruling.gift)
        and (every warning in result.expiring { warning.gift.id != ruling.gift })
        and every risk in result.at_risk { risk.gift.id != ruling.gift }
    }
  }

  // An empty claim is neither sent nor recorded, so it mustn't hide any money.
  claim if succeeds {
    result.next_claim.is_empty() == (result.added == 0 and result.repaid == 0)
  }

  // Every gift whose top-up is about to be lost is listed.
  claim if succeeds {
    every finding in result.findings {
      if needs_warning(finding, past, today, warning_days) {
        any warning in result.expiring { is_warning(warning, finding, past, today, warning_days) }
      }
    }
  }

  // No other gift is listed as about to become too old.
  claim if succeeds {
    every warning in result.expiring {
      any finding in result.findings { is_warning(warning, finding, past, today, warning_days) }
    }
  }

  // The harm, without trusting a verdict: no plain gift's top-up runs out with nobody being told.
  claim if succeeds {
    every finding in result.findings {
      if finding.gift.date <= today
          and not records.disallows(finding.gift.id)
          and total_for(records.benefits, finding.gift.id) == 0
          and finding.top_up.units > held(past, finding.gift.id)
          and is_nearly_too_old(finding, today, warning_days) {
        any warning in result.expiring { warning.gift == finding.gift }
      }
    }
  }

  // Whatever forms bring it about, the listed donors' declaring costs just the gifts shown at risk.
  claim if succeeds {
    asked_for = result.expiring
      .filter(warning => warning.verdict is :undeclared | :canceled)
      .map(warning => warning.gift)
    every after: List<Finding>, later: Records {
      if follows_declaring(after, later, result.findings, records, asked_for, today) {
        result.at_risk == losses(result.findings, after)
      }
    }
  }

  findings = retest(records, today)
  balances = check_past_claims(past, findings, today)
  next = next_claim(findings, balances, past, today)
  proof no_form_is_anonymous(records.declarations)
  prove every finding in findings {
    if finding.verdict is :qualifies and not finding.is_too_old(today) {
      records.gifts.has(finding.gift) and may_be_claimed(finding.gift, records, today)
    }
  }

  // Only what's held is repaid, and that came from an addition that counts.
  prove every line in next.repayments { held(past, line.gift) > 0 }
  proof holdings_fit(past, findings.map(finding => finding.gift))
  proof top_ups_fit(findings, records, today)
  expiring = expiring_gifts(findings, next, today, warning_days)
  Review {
    added: total_of(next.additions),
    repaid: total_of(next.repayments),
    at_risk: gifts_at_risk(findings, needing_declarations(expiring), records, proof_only(today)),
    expiring,
    next_claim: next,
    findings,
  }
}

// Says what became of each past claim. Fails with a Problem if `prepare` would, except that a claim
// may be dated after `today`.
pub fn history(records: Records, take past: List<Claim>, today: Date) -> History fails Problem {
  claim never panics
  claim terminates
  claim if succeeds { result.claims() == old past and result.adds_up() }
  claim if succeeds { is_sound_input(records, old past) }
  claim if is_sound_input(records, old past) and are_small(records, old past) { succeeds }

  // Only preparing a claim finds every fault, since one of them is a next claim that's too large to
  // work with. The claim itself isn't needed. It's dated so that no past claim is later than it.
  _ = prepare(records, past, first_day_for_claim(past, today))
  tally(past)
}

// Drops every line of a claim, and returns the history, whose `claims()` are the new `past`. Fails
// if there's no such claim, it's already withdrawn, or `history` refuses the outcome.
pub fn withdraw(records: Records, take past: List<Claim>, number: Int, today: Date) -> History
    fails Problem {
  claim never panics
  claim terminates
  claim if succeeds { is_withdrawal(result.claims(), old past, number, today) }
  claim if succeeds {
    result.adds_up() and is_sound_input(records, result.claims())
  }

  claim every after: List<Claim> {
    if is_withdrawal(after, old past, number, today)
        and is_sound_input(records, after)
        and are_small(records, after) {
      succeeds
    }
  }

  past[find_changeable(past, number)].withdrawn = today
  history(records, past, today)
}

// Drops a claim's lines for these gifts, each of which may be named several times. It returns and
// fails as `withdraw` does, and also fails if a gift has no line there, or is already rejected.
pub fn reject(
  records: Records,
  take past: List<Claim>,
  number: Int,
  gift_ids: [Text],
  today: Date,
) -> History fails Problem {
  claim never panics
  claim terminates
  claim if succeeds {
    is_rejection(result.claims(), old past, number, gift_ids, today)
  }

  claim if succeeds {
    result.adds_up() and is_sound_input(records, result.claims())
  }

  claim every after: List<Claim> {
    if is_rejection(after, old past, number, gift_ids, today)
        and is_sound_input(records, after)
        and are_small(records, after) {
      succeeds
    }
  }

  edit made = past[find_changeable(past, number)]
  added = Set.of(gift_ids).keys().map(id => Rejection { gift: id, on: today })
  made.rejected = copy made.rejections() + added
  proof any_order_will_do(past, old past, number, gift_ids, today, records.gifts)
  history(records, past, today)
}
