// Finds the gifts that a late declaration would push over their donor's yearly limit.
import time { Date }
import ./declarations { is_covered, no_form_is_anonymous }
import ./donors { Donor, donor_of }
import ./gifts { Finding, Gift, Records, benefits_had, is_right }
import ./money { Amount, Money }
import ./scheme { Scheme }

// A gift that earns `top_up` now, and would earn nothing if its donor declared all of their gifts
// in its tax year.
pub data AtRisk { gift: Gift, top_up: Amount }

const largest_amount: Amount = Money.units(Int.max_value())

spec fn is_asked(donor: Donor, year: Int, asked_for: [Gift], scheme: Scheme) -> Bool {
  any gift in asked_for {
    donor_of(gift.donor) == donor and scheme.tax_year(gift.date) == year
  }
}

// Whether `after` is what would be found if the donor of each gift in `asked_for` declared for the
// whole of its tax year, and nothing else changed. Nobody can declare for a gift that has no donor.
pub spec fn follows_declaring(
  after: [Finding],
  later: Records,
  findings: [Finding],
  records: Records,
  asked_for: [Gift],
  today: Date,
) -> Bool {
  later.scheme == records.scheme
    and later.refunds == records.refunds
    and later.benefits == records.benefits
    and later.disallowed == records.disallowed
    and after.size == findings.size
    and every at, finding in findings {
      (donor, date) = (donor_of(finding.gift.donor), finding.gift.date)
      is_added = is_asked(donor, records.scheme.tax_year(date), asked_for, records.scheme)
        and donor is not :anonymous
      after[at].gift == finding.gift
        and is_right(after[at], after[..at], later, today)
        and is_covered(later.declarations, later.cancellations, donor, date, today)
          == (is_added
            or is_covered(records.declarations, records.cancellations, donor, date, today))
    }
}

// Each gift that earns less in `after`, with all that it earned before.
pub spec fn losses(before: [Finding], after: [Finding]) -> [AtRisk] {
  last = before.last() else return []
  earlier = losses(before[..before.size - 1], after)
  if after.get(before.size - 1) is some(then) and then.earned() < last.earned() {
    earlier + [AtRisk { gift: last.gift, top_up: last.earned() }]
  } else {
    earlier
  }
}

// Shares out the yearly limit again, as if the donor of each gift in `asked_for` had declared for
// the whole of its tax year.
pub fn gifts_at_risk(
  findings: [Finding],
  asked_for: [Gift],
  records: Records,
  today: ProofOnly<Date>,
) -> List<AtRisk> {
  proved require every at, finding in findings { is_right(finding, findings[..at], records, today) }
  claim every after: List<Finding>, later: Records {
    if follows_declaring(after, later, findings, records, asked_for, today) {
      result == losses(findings, after)
    }
  }

  claim every risk in result { not records.disallows(risk.gift.id) }

  scheme = records.scheme
  var used = Map<(Donor, Int), Amount>(), at_risk = List<AtRisk>()
  for gift in asked_for { used[(Donor(gift.donor), scheme.tax_year(gift.date))] = 0 }
  for at, finding in findings {
    invariant every risk in at_risk { not records.disallows(risk.gift.id) }
    invariant every donor: Donor, year: Int {
      used.has((donor, year)) == is_asked(donor, year, asked_for, scheme)
    }

    // `used` follows the years that are asked for, and the other years go as they did before.
    invariant every after: List<Finding>, later: Records, donor: Donor, year: Int {
      if follows_declaring(after, later, findings, records, asked_for, today)
          and donor is not :anonymous {
        had = benefits_had(after[..at], scheme, donor, year)
        if used.get((donor, year)) is some(total) {
          total.units == min(had, Int.max_value())
        } else {
          had == benefits_had(findings[..at], scheme, donor, year)
        }
      }
    }

    invariant every after: List<Finding>, later: Records {
      if follows_declaring(after, later, findings, records, asked_for, today) {
        at_risk == losses(findings[..at], after)
      }
    }

    prove every after: List<Finding>, later: Records {
      if follows_declaring(after, later, findings, records, asked_for, today) {
        is_rejudged(after, findings, at, asked_for, scheme)
      }
    } by {
      declaring_changes_little(after, later, findings, records, asked_for, today, at)
    }

    Finding { gift, benefits, verdict, .. } = finding
    match verdict {
      :not_yet_given | :nothing_given | :refunded | :disallowed | :over_gift_limit => continue
      // A gift that's over the limit now may fit once an earlier one has been pushed out.
      :over_yearly_limit | :undeclared | :canceled | :qualifies => {}
    }

    edit so_far = used.get((Donor(gift.donor), scheme.tax_year(gift.date))) else continue
    period = scheme.period_on(gift.date) else panic("a gift that has a finding has a period")
    if period.has_room(so_far, benefits) {
      // A warning mustn't stop the claim, so this can't fail. Like any total that's too large to
      // hold, the largest amount leaves no room under any limit.
      so_far = so_far.checked_add(benefits) else largest_amount
    } else if finding.earned() > 0 {
      at_risk.push(AtRisk { gift, top_up: finding.earned() })
    }
  }

  at_risk
}

// How declaring bears on the gift at `at`: only the cover and the room left in the year can change.
spec fn is_rejudged(
  after: [Finding],
  findings: [Finding],
  at: Int,
  asked_for: [Gift],
  scheme: Scheme,
) -> Bool {
  now = findings.get(at) else return false
  then = after.get(at) else return false
  period = scheme.period_on(now.gift.date) else return false
  (donor, year) = (donor_of(now.gift.donor), scheme.tax_year(now.gift.date))
  had = benefits_had(after[..at], scheme, donor, year)
  fits_year = if period.yearly_benefit_limit is some(limit) {
    now.benefits == 0 or had + now.benefits.units <= limit.units
  }

  then.gift == now.gift
    and then.benefits == now.benefits
    and then.top_up == now.top_up
    and if donor is :anonymous {
      now.verdict is not :qualifies
    } else if is_asked(donor, year, asked_for, scheme) {
      (then.verdict is :qualifies)
        == (fits_year and now.verdict is :over_yearly_limit | :undeclared | :canceled | :qualifies)
    } else if had == benefits_had(findings[..at], scheme, donor, year) {
      (then.verdict is :qualifies) == (now.verdict is :qualifies)
    }
}

proof fn declaring_changes_little(
  after: [Finding],
  later: Records,
  findings: [Finding],
  records: Records,
  asked_for: [Gift],
  today: Date,
  at: Int,
) {
  require 0 <= at < findings.size
  require is_right(findings[at], findings[..at], records, today)
  require follows_declaring(after, later, findings, records, asked_for, today)
  claim is_rejudged(after, findings, at, asked_for, records.scheme)

  no_form_is_anonymous(records.declarations)
}
