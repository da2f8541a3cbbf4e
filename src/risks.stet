// Finds the gifts that a late declaration would push over their donor's yearly limit.
import ./gifts { Finding, Gift }
import ./money { Amount, Money }
import ./scheme { Scheme }

// A gift that earns `top_up` now, and would earn nothing if its donor declared all of their gifts
// in its tax year.
pub data AtRisk { gift: Gift, top_up: Amount }

const largest_amount: Amount = Money.units(Int.max_value())

// Shares out the yearly limit again, as if the donor of each gift in `asked_for` had declared for
// the whole of its tax year.
pub fn gifts_at_risk(findings: [Finding], asked_for: [Gift], scheme: Scheme) -> List<AtRisk> {
  var used = Map<(Text, Int), Amount>(), at_risk = List<AtRisk>()
  for gift in asked_for { used[(gift.donor, scheme.tax_year(gift.date))] = 0 }
  for finding in findings {
    Finding { gift, benefits, verdict, .. } = finding
    match verdict {
      :not_yet_given | :nothing_given | :refunded | :over_gift_limit => continue
      // A gift that's over the limit now may fit once an earlier one has been pushed out.
      :over_yearly_limit | :undeclared | :canceled | :qualifies => {}
    }

    edit so_far = used.get((gift.donor, scheme.tax_year(gift.date))) else continue
    period = scheme.period_on(gift.date) else panic("a gift that has a finding has a period")
    if period.has_room(so_far, benefits) {
      // A warning mustn't stop the claim, so this can't fail. Like any total that's too large to
      // hold, the largest amount leaves no room under any limit.
      so_far = so_far.checked_add(benefits) else largest_amount
    } else if finding.earned() > 0 {
      at_risk.push(AtRisk { gift, top_up: finding.earned() })
    }
  }

  at_risk
}
