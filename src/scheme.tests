import json
import ./money { Money }
import ./samples { day, sample_scheme }

fn top_up_on(date: Str, gift: Amount) -> Amount? {
  scheme = sample_scheme()
  (try scheme.period_on(day(date))).top_up(gift)
}

test "a rate applies from its first day until the next rate's" {
  expect top_up_on("2000-04-05", 78) is none
  expect top_up_on("2000-04-06", 78) == 22
  expect top_up_on("2008-04-05", 78) == 22
  expect top_up_on("2008-04-06", 78) == 19.50
  expect top_up_on("9999-12-31", 78) == 19.50
}

test "a top-up is rounded down" {
  expect top_up_on("2020-01-01", 0.03) == 0
  expect top_up_on("2020-01-01", 0.04) == 0.01
  expect top_up_on("2020-01-01", 9.99) == 2.49
}

test "a top-up that doesn't fit is none" {
  period = Period { from: day("2000-01-01"), tax_percent: 99.99 }
  expect period.top_up(1) == 9999
  expect period.top_up(Money.units(Int.max_value())) is none
}

fn scheme_json(periods: Str) -> Text { `{"periods":[` + periods + "]}" }

test "periods must be in order, with rates below 100%" {
  _ = json.decode<Scheme>(scheme_json(`{"from":"2001-01-01","tax_percent":99.99}`))
  periods = each(
    `{"from":"2001-01-01","tax_percent":20},{"from":"2000-01-01","tax_percent":20}`,
    `{"from":"2001-01-01","tax_percent":20},{"from":"2001-01-01","tax_percent":22}`,
    `{"from":"2001-01-01","tax_percent":100}`,
  )
  expect json.decode<Scheme>(scheme_json(periods)) fails json.Error { .. }
}
