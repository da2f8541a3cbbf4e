// Helpers that the tests share.
import time { Date }
import ./scheme { Period, Scheme }

pub fn day(text: Str) -> Date { Date.parse(text) else panic("a test's date is valid") }

pub fn sample_scheme() -> Scheme {
  Scheme {
    periods: [
      Period { from: day("2000-04-06"), tax_percent: 22 },
      Period { from: day("2008-04-06"), tax_percent: 20 },
    ],
  }
}
