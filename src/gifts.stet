// Tests every gift afresh against the charity's records. Nothing here depends on past claims.
import json { Json }
import time { Date }
import ./bounds { nothing_counts_twice, total_among }
import ./declarations { Cancellation, Cover, Declaration, Register, is_covered }
import ./donors { Donor, donor_of }
import ./entries { Entry, Totals, total, total_for }
import ./money { Amount, safe_total }
import ./problems { Problem }
import ./scheme { Period, Scheme, is_in_force, is_in_time, is_top_up, is_within_bands }

pub data Gift { id: Text, donor: Text, date: Date, amount: Amount }

// The tax office's ruling that a gift can never be claimed. `note` is only for people to read.
pub data Disallowance { gift: Text, note: Text? = none }

// All that the charity knows. The lists may be in any order.
pub data Records {
  scheme: Scheme,
  gifts: List<Gift>,
  declarations: List<Declaration> = [],
  cancellations: List<Cancellation> = [],
  refunds: List<Entry> = [],
  benefits: List<Entry> = [],  // the value of what was given in thanks
  disallowed: List<Disallowance> = [],
}

pub Records is Json

// Whether each entry has the id of one of these gifts.
pub spec fn have_known_gift_ids(entries: [Entry], gifts: [Gift]) -> Bool {
  every entry in entries {
    any gift in gifts { gift.id == entry.gift }
  }
}

pub spec fn have_distinct_ids(gifts: [Gift]) -> Bool {
  every i in 0..gifts.size {
    every j in 0..i { gifts[j].id != gifts[i].id }
  }
}

spec fn cancels_only_signers(records: Records) -> Bool {
  every notice in records.cancellations {
    any form in records.declarations { donor_of(form.donor) == donor_of(notice.donor) }
  }
}

spec fn disallows_only_gifts(records: Records) -> Bool {
  every ruling in records.disallowed {
    any gift in records.gifts { gift.id == ruling.gift }
  }
}

pub spec fn Records.disallows(self, gift: Text) -> Bool {
  any ruling in @disallowed { ruling.gift == gift }
}

// Whether the records agree with themselves.
pub spec fn Records.are_sound(self) -> Bool {
  have_distinct_ids(@gifts)
    and have_known_gift_ids(@refunds, @gifts)
    and have_known_gift_ids(@benefits, @gifts)
    and disallows_only_gifts(self)
    and cancels_only_signers(self)
    and every gift in @gifts {
      total_for(@refunds, gift.id) <= gift.amount.units
        and any period in @scheme.periods { period.from <= gift.date }
    }
}

pub spec fn Records.have_safe_totals(self) -> Bool {
  @gifts.sum(gift => gift.amount.units) <= safe_total and total(@benefits) <= safe_total
}

pub table Verdict   | words: Str {
  not_yet_given     | "dated in the future"
  nothing_given     | "nothing was given"
  refunded          | "refunded"
  disallowed        | "disallowed by the tax office"
  over_gift_limit   | "benefits over the limit for the gift"
  over_yearly_limit | "benefits over the yearly limit"
  undeclared        | "no declaration"
  canceled          | "declaration canceled"
  qualifies         | "qualifies"
}

pub data Finding {
  gift: Gift,
  kept: Amount,  // the gift, less its refunds
  benefits: Amount,
  top_up: Amount,       // what `kept` earns if the gift qualifies
  full_top_up: Amount,  // what the gift would earn with no refunds
  verdict: Verdict,
  deadline: Date?,  // none if it's after the year 9999
}

pub fn Finding.earned(self) -> Amount {
  if @verdict is :qualifies { @top_up } else { 0 }
}

pub fn Finding.is_too_old(self, today: Date) -> Bool { today > (@deadline else today) }

pub fn ids_of(findings: [Finding]) -> Set<Text> { Set.of(findings.map(finding => finding.gift.id)) }

// The benefits that came with a donor's qualifying gifts in a tax year.
pub spec fn benefits_had(findings: [Finding], scheme: Scheme, donor: Donor, year: Int) -> Int {
  findings.sum(
    finding => if finding.verdict is :qualifies
        and donor_of(finding.gift.donor) == donor
        and scheme.tax_year(finding.gift.date) == year {
      finding.benefits.units
    } else {
      0
    }
  )
}

// Whether a finding says what the records imply, given the findings for the gifts before it.
pub spec fn is_right(finding: Finding, earlier: [Finding], records: Records, today: Date) -> Bool {
  Finding { gift, kept, benefits, top_up, full_top_up, deadline, .. } = finding
  scheme = records.scheme
  had = benefits_had(earlier, scheme, donor_of(gift.donor), scheme.tax_year(gift.date))
  kept.units == gift.amount.units - total_for(records.refunds, gift.id)
    and benefits.units == total_for(records.benefits, gift.id)
    and deadline == scheme.deadline(gift.date)
    and finding.is_too_old(today) == not is_in_time(scheme, gift.date, today)
    and any period in scheme.periods {
      is_in_force(scheme, period, gift.date)
        and is_top_up(top_up, kept.units, period.tax_percent)
        and is_top_up(full_top_up, gift.amount.units, period.tax_percent)
        and has_right_verdict(finding, period, had, records, today)
    }
}

// Each verdict with all that it means, so that just one fits any gift. `had` is how much of the
// yearly limit the donor's earlier gifts have used.
spec fn has_right_verdict(
  finding: Finding,
  period: Period,
  had: Int,
  records: Records,
  today: Date,
) -> Bool {
  Finding { gift, kept, benefits, .. } = finding
  Records { declarations, cancellations, .. } = records
  is_given = gift.date <= today
  fits_band = is_within_bands(period.benefit_bands, kept, benefits)
  fits_year = if period.yearly_benefit_limit is some(limit) {
    benefits == 0 or had + benefits.units <= limit.units
  }

  is_allowed = is_given and kept > 0 and not records.disallows(gift.id)
  is_eligible = is_allowed and fits_band and fits_year
  was_signed = is_covered(declarations, [], donor_of(gift.donor), gift.date, today)
  is_declared = is_covered(declarations, cancellations, donor_of(gift.donor), gift.date, today)
  match finding.verdict {
    :not_yet_given => not is_given
    :nothing_given => is_given and gift.amount == 0
    :refunded => is_given and gift.amount > 0 and kept == 0
    :disallowed => is_given and kept > 0 and records.disallows(gift.id)
    :over_gift_limit => is_allowed and not fits_band
    :over_yearly_limit => is_allowed and fits_band and not fits_year
    :undeclared => is_eligible and not was_signed and not is_declared
    :canceled => is_eligible and was_signed and not is_declared
    :qualifies => is_eligible and is_declared
  }
}

// The order decides which gifts get a donor's yearly limit.
pub spec fn is_oldest_first(findings: [Finding]) -> Bool {
  every i in 0..findings.size {
    every j in 0..i {
      (earlier, later) = (findings[j].gift, findings[i].gift)
      earlier.date < later.date or (earlier.date == later.date and earlier.id <= later.id)
    }
  }
}

// Returns a finding for each gift, in order of date and then of id. A donor's earlier gifts use up
// their yearly limit first, so a change to one gift can change the verdict on later ones.
pub fn retest(records: Records, today: Date) -> List<Finding> {
  claim if succeeds {
    is_permutation(result.map(finding => finding.gift), records.gifts)
  }

  claim if succeeds {
    every at, finding in result { is_right(finding, result[..at], records, today) }
  }

  claim if succeeds { have_distinct_ids(result.map(finding => finding.gift)) }
  claim if succeeds { is_oldest_first(result) }
  claim if succeeds { records.are_sound() }
  claim if records.are_sound() and records.have_safe_totals() { succeeds }

  check_cancellations(records)
  in_order = records.gifts.sorted_by(gift => (gift.date, gift.id[..]))
  ids = distinct_ids(in_order)
  refunds = Totals(records.refunds, ids)
  benefit_totals = Totals(records.benefits, ids)
  disallowed = disallowed_ids(records.disallowed, ids)
  prove disallows_only_gifts(records)
  register = Register(records.declarations, records.cancellations)
  var findings = List<Finding>(), yearly = YearlyBenefits { totals: Map() }
  for at, gift in in_order {
    invariant findings.map(finding => finding.gift) == in_order[..at]
    invariant every i, finding in findings { is_right(finding, findings[..i], records, today) }
    invariant every donor: Donor, year: Int {
      yearly.of(donor, year).units == benefits_had(findings, records.scheme, donor, year)
    }

    invariant every donor: Donor, year: Int {
      yearly.of(donor, year).units <= total_among(records.benefits, in_order[..at])
    }

    proof nothing_counts_twice(records.benefits, in_order[..at + 1])
    period = records.scheme.period_on(gift.date) else fail Problem.no_rate(gift.id)
    kept = Amount.of(gift.amount - refunds.of(gift.id)) else fail Problem.over_refunded(gift.id)
    top_up = period.top_up(kept) else fail Problem.too_large(gift.id)
    full_top_up = period.top_up(gift.amount) else fail Problem.too_large(gift.id)
    benefits = benefit_totals.of(gift.id)
    year = records.scheme.tax_year(gift.date)
    donor = Donor(gift.donor)
    so_far = yearly.of(donor, year)
    verdict = verdict_for(
      is_given: gift.date <= today,
      has_amount: gift.amount > 0,
      is_kept: kept > 0,
      is_allowed: not disallowed.has(gift.id),
      fits_band: period.allows_benefits(kept, benefits),
      fits_year: period.has_room(so_far, benefits),
      cover: register.cover(donor, gift.date, today),
    )
    if verdict is :qualifies {
      sum = so_far.checked_add(benefits) else fail Problem.too_large(gift.id)
      yearly.totals[(donor, year)] = sum
    }

    deadline = records.scheme.deadline(gift.date)
    found = Finding { gift, kept, benefits, top_up, full_top_up, verdict, deadline }
    prove has_right_verdict(found, period, so_far.units, records, today)
    prove is_right(found, findings, records, today)
    findings.push(found)
  }

  findings
}

// However a donor's gifts fall, those that qualify never bring more than a year's limit in all.
pub proof fn yearly_limit_is_kept(
  findings: [Finding],
  records: Records,
  today: Date,
  donor: Donor,
  year: Int,
  limit: Amount,
) {
  require every at, finding in findings { is_right(finding, findings[..at], records, today) }
  require every period in records.scheme.periods {
    period.yearly_benefit_limit is some(own) and own <= limit
  }

  claim benefits_had(findings, records.scheme, donor, year) <= limit.units

  if findings.size > 0 {
    yearly_limit_is_kept(findings[..findings.size - 1], records, today, donor, year, limit)
  }
}

// The declaration comes last, so that a gift is only called undeclared if one would save it.
table verdict_for(
  is_given: Bool,
  has_amount: Bool,
  is_kept: Bool,
  is_allowed: Bool,
  fits_band: Bool,
  fits_year: Bool,
  cover: Cover,
) -> Verdict {
  false | _     | _     | _     | _     | _     | _           => :not_yet_given
  _     | false | _     | _     | _     | _     | _           => :nothing_given
  _     | _     | false | _     | _     | _     | _           => :refunded
  _     | _     | _     | false | _     | _     | _           => :disallowed
  _     | _     | _     | _     | false | _     | _           => :over_gift_limit
  _     | _     | _     | _     | _     | false | _           => :over_yearly_limit
  _     | _     | _     | _     | _     | _     | :undeclared => :undeclared
  _     | _     | _     | _     | _     | _     | :canceled   => :canceled
  _     | _     | _     | _     | _     | _     | :covered    => :qualifies
}

// The benefits of the gifts that have qualified so far, by donor and tax year.
type YearlyBenefits { totals: Map<(Donor, Int), Amount> }

fn YearlyBenefits.of(self, donor: Donor, year: Int) -> Amount { @totals.get((donor, year)) else 0 }

// A cancellation under a mistyped name would leave the donor's gifts being claimed. A gift with
// that name proves nothing, since it may have the same slip.
fn check_cancellations(records: Records) {
  claim succeeds == cancels_only_signers(records)

  signers = Set.of(records.declarations.map(form => Donor(form.donor)))
  for notice in records.cancellations {
    if not signers.has(Donor(notice.donor)) { fail Problem.unknown_donor(notice.donor) }
  }
}

// A ruling under a mistyped id would leave its gift being claimed.
fn disallowed_ids(rulings: [Disallowance], known: Set<Text>) -> Set<Text> {
  claim succeeds == every ruling in rulings { known.has(ruling.gift) }
  claim if succeeds {
    every id: Text {
      result.has(id) == any ruling in rulings { ruling.gift == id }
    }
  }

  for ruling in rulings {
    if not known.has(ruling.gift) { fail Problem.unknown_disallowed(ruling.gift) }
  }

  Set.of(rulings.map(ruling => ruling.gift))
}

fn distinct_ids(gifts: [Gift]) -> Set<Text> {
  claim succeeds == have_distinct_ids(gifts)
  claim if succeeds {
    every id: Text {
      result.has(id) == any gift in gifts { gift.id == id }
    }
  }

  var ids = Set<Text>()
  for gift in gifts {
    if not ids.add(gift.id) { fail Problem.duplicate_gift(gift.id) }
  }

  ids
}
