// Helpers that the tests share.
import time { Date }
import ./declarations { Cancellation, Declaration }
import ./entries { Entry }
import ./gifts { Disallowance, Gift, Records }
import ./money { Amount }
import ./scheme { Band, Period, Scheme, YearEnd }

pub fn day(text: Str) -> Date { Date.parse(text) else panic("a test's date is valid") }

pub fn sample_scheme() -> Scheme {
  stepped = Period {
    from: day("2000-04-06"),
    tax_percent: 22,
    benefit_bands: [
      Band { above: 0, percent: 25 },
      Band { above: 100, base: 25 },
      Band { above: 1000, base: 25, percent: 2.5 },
    ],
    yearly_benefit_limit: 250,
  }

  sliding = Period {
    from: day("2008-04-06"),
    tax_percent: 20,
    benefit_bands: [Band { above: 0, percent: 25 }, Band { above: 100, base: 25, percent: 5 }],
    yearly_benefit_limit: 500,
  }

  Scheme { year_ends: YearEnd { month: 4, day: 5 }, years_to_claim: 4, periods: [stepped, sliding] }
}

pub fn declaration(donor: Str, signed: Str, from: Str, to: Str? = none) -> Declaration {
  Declaration { donor, signed: day(signed), covers_from: day(from), covers_to: to.map(day) }
}

pub fn cancellation(donor: Str, received: Str, from: Str) -> Cancellation {
  Cancellation { donor, received: day(received), applies_from: day(from) }
}

pub fn gift(id: Str, date: Str, amount: Amount, donor: Str = "ann") -> Gift {
  Gift { id, donor, date: day(date), amount }
}

pub fn entry(id: Str, amount: Amount) -> Entry { Entry { gift: id, amount } }

pub fn ruling(id: Str) -> Disallowance { Disallowance { gift: id } }

// Ann has declared for all of her gifts, and nobody else has.
pub fn records_of(take gifts: List<Gift>) -> Records {
  Records {
    scheme: sample_scheme(),
    gifts,
    declarations: [declaration("ann", "2000-04-06", "2000-04-06")],
  }
}
