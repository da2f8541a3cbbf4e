// The scheme's rates and limits. The caller supplies every figure.
import json { Json }
import time { Date }
import ./money { Amount, safe_total }

pub type Percent = Decimal(2)
pub type TaxRate = Percent where 0 <= it < 100, "must be at least 0 and below 100"
pub type Share = Percent where 0 <= it <= 100, "must be 0 to 100"

// A gift of more than `above` may bring benefits worth `base`, plus `percent` of the excess. Only
// the highest band that a gift reaches applies to it.
pub data Band { above: Amount, base: Amount = 0, percent: Share = 0 }

pub type Bands = List<Band>
  where every i in 0..it.size {
    every j in 0..i { it[j].above < it[i].above }
  }, "must be in order of `above`, with none repeated"

// The terms for gifts that are given from this date until the next period begins.
pub data Period {
  from: Date,
  tax_percent: TaxRate,
  benefit_bands: Bands,
  yearly_benefit_limit: Amount?,  // for all of one donor's gifts in a tax year
}

pub type Periods = List<Period>
  where every i in 0..it.size {
    every j in 0..i { it[j].from < it[i].from }
  }, "must be in order of date, with no date repeated"

// The last day of each tax year. February 29 stands for the end of February in any year.
pub data YearEnd { month: time.Month, day: time.Day }
  where @day <= time.days_in_month(2000, @month), "must be a day of the year"

pub data Scheme {
  year_ends: YearEnd,
  years_to_claim: time.Year,  // counted from the end of the gift's tax year
  periods: Periods,
}

pub Scheme is Json

// Whether these are the terms for a gift of that date.
pub spec fn is_in_force(scheme: Scheme, period: Period, date: Date) -> Bool {
  scheme.periods.has(period)
    and period.from <= date
    and every other in scheme.periods { other.from <= period.from or other.from > date }
}

// Returns none for a date before the first period.
pub fn Scheme.period_on(self, date: Date) -> read Period? {
  claim (result is none) == @periods.all(period => period.from > date)
  claim if result is some(period) { is_in_force(self, period, date) }

  @periods.last_where(period => period.from <= date)
}

// Whether `top_up` is the tax that was paid on the income that left `gift`, rounded down: the most
// that can be added to the gift without exceeding the rate's share of the two together.
pub spec fn is_top_up(top_up: Amount, gift_units: Int, rate: TaxRate) -> Bool {
  top_up.units * 10_000 <= (gift_units + top_up.units) * rate.units
    and (top_up.units + 1) * 10_000 > (gift_units + top_up.units + 1) * rate.units
}

// Returns none if the top-up is too large for an Amount.
pub fn Period.top_up(self, gift: Amount) -> Amount? {
  claim if result is some(top_up) { is_top_up(top_up, gift.units, @tax_percent) }
  claim if @tax_percent <= 50 or gift.units <= safe_total { result is not none }

  try gift.mul_div(@tax_percent.units, 10_000 - @tax_percent.units, :down)
}

// Returns the calendar year in which a date's tax year ends.
pub fn Scheme.tax_year(self, date: Date) -> Int {
  claim (result - 1, @year_ends.month, @year_ends.day) < (date.year, date.month, date.day)
  claim (date.year, date.month, date.day) <= (result, @year_ends.month, @year_ends.day)

  is_after_end =
    date.month > @year_ends.month or (date.month == @year_ends.month and date.day > @year_ends.day)
  if is_after_end { date.year + 1 } else { date.year }
}

// Whether a gift of this date may still be claimed.
pub spec fn is_in_time(scheme: Scheme, date: Date, today: Date) -> Bool {
  scheme.tax_year(today) <= scheme.tax_year(date) + scheme.years_to_claim
}

// Returns the last day on which a gift may be claimed, or none if that's after the year 9999.
pub fn Scheme.deadline(self, date: Date) -> Date? {
  claim every today: Date {
    (today <= (result else today)) == is_in_time(self, date, today)
  }

  month = try Date.of(@tax_year(date) + @years_to_claim, @year_ends.month, 1)
  month.with_day(@year_ends.day)
}

pub spec fn is_within_bands(bands: [Band], gift: Amount, benefits: Amount) -> Bool {
  benefits == 0 or any band in bands {
    band.above < gift
      and every other in bands { other.above <= band.above or other.above >= gift }
      and benefits.units * 10_000
        <= band.base.units * 10_000 + (gift.units - band.above.units) * band.percent.units
  }
}

// Whether one gift may bring these benefits. A gift that reaches no band may bring none.
pub fn Period.allows_benefits(self, gift: Amount, benefits: Amount) -> Bool {
  claim result == is_within_bands(@benefit_bands, gift, benefits)

  band = @benefit_bands.last_where(band => band.above < gift) else return benefits == 0
  share = (gift - band.above).mul_div(band.percent.units, 10_000, :down) else never
  benefits - band.base <= share
}

// Whether a donor who has had `so_far` in benefits this tax year may have these too.
pub fn Period.has_room(self, so_far: Amount, benefits: Amount) -> Bool {
  limit = @yearly_benefit_limit else return true
  benefits == 0 or benefits <= limit - so_far
}
