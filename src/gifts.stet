// Tests every gift afresh against the charity's records. Nothing here depends on past claims.
import json { Json }
import time { Date }
import ./declarations { Cancellation, Declaration, Register, is_covered }
import ./entries { Entry, Totals, total_for }
import ./money { Amount }
import ./problems { Problem }
import ./scheme { Scheme, is_in_force, is_top_up }

pub data Gift { id: Text, donor: Text, date: Date, amount: Amount }

// All that the charity knows. The lists may be in any order.
pub data Records {
  scheme: Scheme,
  gifts: List<Gift>,
  declarations: List<Declaration> = [],
  cancellations: List<Cancellation> = [],
  refunds: List<Entry> = [],
}

pub Records is Json

// A gift that fails several tests gets the first of these that applies.
pub table Verdict | words: Str {
  not_yet_given   | "dated in the future"
  refunded        | "refunded"
  undeclared      | "no declaration"
  canceled        | "declaration canceled"
  qualifies       | "qualifies"
}

pub data Finding {
  gift: Gift,
  kept: Amount,    // the gift, less its refunds
  top_up: Amount,  // what `kept` earns if the gift qualifies
  verdict: Verdict,
}

pub fn Finding.earned(self) -> Amount {
  if @verdict is :qualifies { @top_up } else { 0 }
}

// Whether a finding says what the records imply.
pub spec fn is_right(finding: Finding, records: Records, today: Date) -> Bool {
  gift = finding.gift
  finding.kept.units == gift.amount.units - total_for(records.refunds, gift.id)
    and any period in records.scheme.periods {
      is_in_force(records.scheme, period, gift.date)
        and is_top_up(finding.top_up, finding.kept.units, period.tax_percent)
        and (finding.verdict is :qualifies)
          == (gift.date <= today
            and finding.kept > 0
            and is_covered(
              records.declarations, records.cancellations, gift.donor, gift.date, today,
            ))
    }
}

// Returns a finding for each gift, in order of date and then of id.
pub fn retest(records: Records, today: Date) -> List<Finding> {
  claim if succeeds {
    is_permutation(result.map(finding => finding.gift), records.gifts)
  }

  claim if succeeds {
    every finding in result { is_right(finding, records, today) }
  }

  ids = distinct_ids(records.gifts)
  refunds = Totals(records.refunds, ids)
  register = Register(records.declarations, records.cancellations)
  var findings = List<Finding>()
  in_order = records.gifts.sorted_by(gift => (gift.date, gift.id[..]))
  for at, gift in in_order {
    invariant findings.map(finding => finding.gift) == in_order[..at]

    period = records.scheme.period_on(gift.date) else fail Problem.no_rate(gift.id)
    kept = Amount.of(gift.amount - refunds.of(gift.id)) else fail Problem.over_refunded(gift.id)
    top_up = period.top_up(kept) else fail Problem.too_large(gift.id)
    verdict: Verdict = if gift.date > today {
      :not_yet_given
    } else if kept == 0 {
      :refunded
    } else {
      match register.cover(gift.donor, gift.date, today) {
        :undeclared => :undeclared
        :canceled => :canceled
        :covered => :qualifies
      }
    }

    findings.push(Finding { gift, kept, top_up, verdict })
  }

  findings
}

fn distinct_ids(gifts: [Gift]) -> Set<Text> {
  var ids = Set<Text>()
  for gift in gifts {
    if not ids.add(gift.id) { fail Problem.duplicate_gift(gift.id) }
  }

  ids
}
