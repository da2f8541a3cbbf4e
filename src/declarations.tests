import json
import ./samples { cancellation, day, declaration }

fn Register.ann(self, date: Str, today: Str = "2030-01-01") -> Cover {
  @cover(Donor("ann"), day(date), day(today))
}

test "a declaration covers its own donor, from its first day to its last" {
  form = Declaration {
    ..declaration("ann", "2020-03-01", "2020-03-01"),
    covers_to: day("2020-12-31"),
  }

  register = Register([form, declaration("bob", "2019-01-01", "2019-01-01")], [])
  expect register.ann("2020-02-29") == :undeclared
  expect register.ann("2020-03-01") == :covered
  expect register.ann("2020-12-31") == :covered
  expect register.ann("2021-01-01") == :undeclared
  expect register.cover(Donor("cat"), day("2020-06-01"), day("2030-01-01")) == :undeclared
}

test "a backdated declaration counts from the day it's signed" {
  register = Register([declaration("ann", "2024-05-01", "2021-01-01")], [])
  expect register.ann("2022-01-01", today: "2024-04-30") == :undeclared
  expect register.ann("2022-01-01", today: "2024-05-01") == :covered
}

test "a cancellation ends all the donor's earlier declarations from its date" {
  register = Register(
    [
      declaration("ann", "2020-01-01", "2020-01-01"),
      declaration("ann", "2021-01-01", "2019-01-01"),
    ],
    [
      cancellation("ann", "2023-01-01", "2022-06-01"),
      cancellation("bob", "2023-01-01", "2000-01-01"),
    ],
  )
  expect register.ann("2022-05-31") == :covered
  expect register.ann("2022-06-01") == :canceled
  expect register.ann("2025-01-01") == :canceled
}

test "only a declaration signed after the day of a cancellation outlasts it" {
  notices = [cancellation("ann", "2023-01-01", "2020-01-01")]
  same_day = declaration("ann", "2023-01-01", "2020-01-01")
  next_day = declaration("ann", "2023-01-02", "2022-01-01")
  register = Register([next_day, same_day], notices)
  expect register.ann("2021-12-31") == :canceled
  expect register.ann("2022-01-01") == :covered
}

test "forms count together, however each has the donor's name" {
  register = Register(
    [
      declaration("Ann ", "2020-01-01", "2020-01-01"),
      declaration("aNN", "2024-01-01", "2023-01-01"),
    ],
    [cancellation("\tANN", "2022-01-01", "2022-01-01")],
  )
  expect register.ann("2019-12-31") == :undeclared
  expect register.ann("2021-12-31") == :covered
  expect register.ann("2022-01-01") == :canceled
  expect register.ann("2023-01-01") == :covered
}

test "a declaration can't end before it starts" {
  text = `{"donor":"ann","signed":"2020-01-01","covers_from":"2020-01-02","covers_to":"2020-01-01"}`
  expect json.decode<Declaration>(text) fails json.Error { .. }
}
