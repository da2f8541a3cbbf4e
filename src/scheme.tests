import json
import ./money { Money }
import ./samples { day, sample_scheme }

fn top_up_on(date: Str, gift: Amount) -> Amount? {
  scheme = sample_scheme()
  (try scheme.period_on(day(date))).top_up(gift)
}

test "a rate applies from its first day until the next rate's" {
  expect top_up_on("2000-04-05", 78) is none
  expect top_up_on("2000-04-06", 78) == 22
  expect top_up_on("2008-04-05", 78) == 22
  expect top_up_on("2008-04-06", 78) == 19.50
  expect top_up_on("9999-12-31", 78) == 19.50
}

test "a top-up is rounded down" {
  expect top_up_on("2020-01-01", 0.03) == 0
  expect top_up_on("2020-01-01", 0.04) == 0.01
  expect top_up_on("2020-01-01", 9.99) == 2.49
}

test "a top-up that doesn't fit is none" {
  period = Period { ..sample_scheme().periods[0], tax_percent: 99.99 }
  expect period.top_up(1) == 9999
  expect period.top_up(Money.units(Int.max_value())) is none
}

test "a scheme that's out of order or out of range is refused" {
  written = json.encode(sample_scheme())
  expect json.decode<Scheme>(written) == sample_scheme()
  (good, bad) = each(
    ("2008-04-06", "1999-01-01"),
    ("2008-04-06", "2000-04-06"),
    (`"tax_percent":22.00`, `"tax_percent":100`),
    (`"above":1000.00`, `"above":100`),
    (`"percent":5.00`, `"percent":100.01`),
    (`"day":5`, `"day":31`),
  )
  expect json.decode<Scheme>(written.replace(good, bad)) fails json.Error { .. }
}

test "benefits may reach their band's limit, and not pass it by any fraction" {
  (period, gift, limit): (Int, Amount, Amount) = each(
    (0, 0, 0),
    (0, 0.03, 0),
    (0, 99.99, 24.99),
    (0, 100, 25),
    (0, 1000, 25),
    (0, 2000, 50),
    (1, 100.19, 25),
    (1, 100.20, 25.01),
    (1, 1000, 70),
  )
  terms = sample_scheme().periods[period]
  expect terms.allows_benefits(gift, limit)
  expect not terms.allows_benefits(gift, limit + 0.01)
}

test "a tax year includes its last day" {
  var scheme = sample_scheme()
  expect scheme.tax_year(day("2024-04-05")) == 2024
  expect scheme.tax_year(day("2024-04-06")) == 2025
  scheme.year_ends = YearEnd { month: 2, day: 29 }
  expect scheme.tax_year(day("2024-02-29")) == 2024
  expect scheme.tax_year(day("2023-03-01")) == 2024
}

test "the deadline is a whole number of years after the gift's tax year ends" {
  var scheme = sample_scheme()
  expect scheme.deadline(day("2020-04-05")) == day("2024-04-05")
  expect scheme.deadline(day("2020-04-06")) == day("2025-04-05")
  expect scheme.deadline(day("9995-04-05")) == day("9999-04-05")
  expect scheme.deadline(day("9995-04-06")) is none
  scheme.year_ends = YearEnd { month: 2, day: 29 }
  expect scheme.deadline(day("2020-01-01")) == day("2024-02-29")
  expect scheme.deadline(day("2021-01-01")) == day("2025-02-28")
}
