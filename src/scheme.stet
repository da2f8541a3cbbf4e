// The scheme's rates and limits. The caller supplies every figure.
import json { Json }
import time { Date }
import ./money { Amount }

pub type Percent = Decimal(2)
pub type TaxRate = Percent where 0 <= it < 100, "must be at least 0 and below 100"

// The terms for gifts that are given from this date until the next period begins.
pub data Period { from: Date, tax_percent: TaxRate }

pub type Periods = List<Period>
  where every i in 0..it.size {
    every j in 0..i { it[j].from < it[i].from }
  }, "must be in order of date, with no date repeated"

pub data Scheme { periods: Periods }
pub Scheme is Json

// Whether these are the terms for a gift of that date.
pub spec fn is_in_force(scheme: Scheme, period: Period, date: Date) -> Bool {
  scheme.periods.has(period)
    and period.from <= date
    and every other in scheme.periods { other.from <= period.from or other.from > date }
}

// Returns none for a date before the first period.
pub fn Scheme.period_on(self, date: Date) -> read Period? {
  claim (result is none) == @periods.all(period => period.from > date)
  claim if result is some(period) { is_in_force(self, period, date) }

  @periods.last_where(period => period.from <= date)
}

// Whether `top_up` is the tax that was paid on the income that left `gift`, rounded down: the most
// that can be added to the gift without exceeding the rate's share of the two together.
pub spec fn is_top_up(top_up: Amount, gift_units: Int, rate: TaxRate) -> Bool {
  top_up.units * 10_000 <= (gift_units + top_up.units) * rate.units
    and (top_up.units + 1) * 10_000 > (gift_units + top_up.units + 1) * rate.units
}

// Returns none if the top-up is too large for an Amount.
pub fn Period.top_up(self, gift: Amount) -> Amount? {
  claim if result is some(top_up) { is_top_up(top_up, gift.units, @tax_percent) }
  claim if @tax_percent <= 50 { result is not none }

  try gift.mul_div(@tax_percent.units, 10_000 - @tax_percent.units, :down)
}
