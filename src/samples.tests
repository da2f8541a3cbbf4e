// Helpers that the tests share.
import time { Date }
import ./declarations { Cancellation, Declaration }
import ./scheme { Period, Scheme }

pub fn day(text: Str) -> Date { Date.parse(text) else panic("a test's date is valid") }

pub fn sample_scheme() -> Scheme {
  Scheme {
    periods: [
      Period { from: day("2000-04-06"), tax_percent: 22 },
      Period { from: day("2008-04-06"), tax_percent: 20 },
    ],
  }
}

pub fn declaration(donor: Str, signed: Str, from: Str) -> Declaration {
  Declaration { donor, signed: day(signed), covers_from: day(from), covers_to: none }
}

pub fn cancellation(donor: Str, received: Str, from: Str) -> Cancellation {
  Cancellation { donor, received: day(received), applies_from: day(from) }
}
