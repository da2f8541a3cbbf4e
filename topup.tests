import ./src/money { Money }
import ./src/samples { cancellation, day, declaration, entry, gift, records_of, ruling }

fn warnings(records: Records, past: [Claim], today: Str, days: Size = 90) -> List<Text> {
  prepare(records, past, day(today), days).expiring.map(
    warning => "{warning.gift.id} {warning.at_stake} by {warning.deadline}: {warning.verdict.words}"
  )
}

test "a gift is listed from the start of the warning period until its deadline" {
  records = records_of([gift("a", "2020-06-01", 100, donor: "bob")])
  listed: List<Text> = ["a 25.00 by 2025-04-05: no declaration"]
  expect warnings(records, [], "2025-01-04").is_empty()
  expect warnings(records, [], "2025-01-05") == listed
  expect warnings(records, [], "2025-04-05", days: 0) == listed
  expect warnings(records, [], "2025-04-06").is_empty()
}

test "only gifts with a top-up that can still be saved are listed, soonest first" {
  var records = records_of([
    gift("next year's", "2021-06-01", 4, donor: "bob"),
    gift("claimed", "2020-06-01", 100),
    gift("unclaimed", "2020-06-02", 40),
    gift("canceled", "2020-06-03", 20, donor: "cat"),
    gift("dinner", "2020-06-04", 100, donor: "bob"),
    gift("refunded", "2020-06-05", 100, donor: "bob"),
  ])
  records.declarations.push(declaration("cat", "2020-01-01", "2020-01-01"))
  records.cancellations = [cancellation("cat", "2020-02-01", "2020-02-01")]
  records.benefits = [entry("dinner", 30)]
  records.refunds = [entry("refunded", 100)]
  past = [Claim { number: 1, date: day("2021-01-01"), additions: [entry("claimed", 25)] }]
  expect warnings(records, past, "2025-04-01", days: 400) == [
    "unclaimed 10.00 by 2025-04-05: qualifies",
    "canceled 5.00 by 2025-04-05: declaration canceled",
    "next year's 1.00 by 2026-04-05: no declaration",
  ]
}

test "additions and repayments are totaled apart" {
  var records = records_of([
    gift("a", "2020-06-01", 100),
    gift("b", "2021-06-01", 8),
    gift("c", "2021-06-01", 4),
  ])
  records.refunds = [entry("a", 100)]
  past = [Claim { number: 1, date: day("2021-01-01"), additions: [entry("a", 25)] }]
  review = prepare(records, past, day("2022-01-01"))
  expect review.next_claim.number == 2 and review.added == 3 and review.repaid == 25
}

test "a claim whose total doesn't fit is refused" {
  most = Money.units(Int.max_value())
  records = records_of(["a", "b", "c", "d", "e"].map(id => gift(id, "2020-06-01", most)))
  expect prepare(records, [], day("2022-01-01")) fails Problem.too_large("e")
}

test "nine trillion is claimed at the highest rate, and a top-up that doesn't fit is refused" {
  var records = records_of([gift("a", "2020-06-01", 9_000_000_000_000)])
  records.scheme.periods[1].tax_percent = 99.99
  expect prepare(records, [], day("2022-01-01")).added == 89_991_000_000_000_000
  records.gifts[0].amount = 10_000_000_000_000
  expect prepare(records, [], day("2022-01-01")) fails Problem.too_large("a")
}

test "a year's benefits that don't fit are refused" {
  most = Money.units(Int.max_value())
  var records = records_of([gift("a", "2020-06-01", 1), gift("b", "2020-06-02", 1)])
  records.scheme.periods[1].benefit_bands[0].base = most
  records.scheme.periods[1].yearly_benefit_limit = none
  records.benefits = [entry("a", most), entry("b", 0.01)]
  expect prepare(records, [], day("2022-01-01")) fails Problem.too_large("b")
}

test "a gift whose deadline is beyond the calendar is claimed, with no warning" {
  review = prepare(records_of([gift("a", "9999-12-31", 100)]), [], day("9999-12-31"))
  expect review.added == 25 and review.expiring.is_empty()
}

test "a charity with no gifts has nothing to claim" {
  review = prepare(records_of([]), [], day("2022-01-01"))
  expect review.next_claim.is_empty() and review.expiring.is_empty()
}

// Ann's declaration starts in July 2020. Her yearly limit is 500, and each gift of 10,000 earns
// 2,500.
fn late_signer(take gifts: List<Gift>, take benefits: List<Entry>) -> Records {
  declarations = [declaration("ann", "2020-07-01", "2020-07-01")]
  Records { ..records_of(gifts), declarations, benefits }
}

fn risks(records: Records, today: Str = "2025-04-01") -> List<Text> {
  prepare(records, [], day(today)).at_risk.map(risk => "{risk.gift.id} {risk.top_up}")
}

test "gifts at risk are in order of date and id, until the deadline passes" {
  records = late_signer(
    [
      gift("b", "2020-09-01", 10_000),
      gift("a", "2020-09-01", 10_000),
      gift("c", "2020-08-01", 8000),
      gift("unsigned", "2020-06-01", 10_000),
    ],
    [entry("unsigned", 500), entry("a", 1), entry("b", 1), entry("c", 1)],
  )
  expect risks(records, "2025-04-05") == ["c 2000.00", "a 2500.00", "b 2500.00"]
  expect risks(records, "2025-04-06").is_empty()
}

test "a gift is at risk from one that has its donor's name written another way" {
  records = late_signer(
    [gift("a", "2020-06-01", 10_000, donor: " ANN"), gift("b", "2020-08-01", 10_000)],
    [entry("a", 300), entry("b", 300)],
  )
  expect risks(records) == ["b 2500.00"]
}

// With a declared, b is pushed out. That lets c in, which leaves no room for d.
test "a gift that's over the yearly limit now can put a later one at risk" {
  records = late_signer(
    [
      gift("a", "2020-06-01", 10_000),
      gift("b", "2020-07-01", 10_000),
      gift("c", "2020-08-01", 10_000),
      gift("d", "2020-09-01", 10_000),
    ],
    [entry("a", 150), entry("b", 400), entry("c", 300), entry("d", 100)],
  )
  expect risks(records) == ["b 2500.00", "d 2500.00"]
}

test "benefits that would only be too large once declared don't stop the claim" {
  most = Money.units(Int.max_value())
  var records = late_signer(
    [gift("a", "2020-06-01", 4), gift("b", "2020-06-02", 4), gift("c", "2020-07-01", 4)],
    [entry("a", most), entry("b", most), entry("c", 0.01)],
  )
  edit terms = records.scheme.periods[1]
  terms.benefit_bands[0].base = most
  terms.yearly_benefit_limit = none
  later = Period { ..terms, from: day("2020-07-01"), yearly_benefit_limit: most }
  records.scheme.periods.push(later)
  expect prepare(records, [], day("2025-04-01")).added == 1
  expect risks(records) == ["c 1.00"]
}

test "a disallowed gift is in neither warning, and puts no other at risk" {
  var records = late_signer(
    [gift("a", "2020-05-01", 10_000), gift("b", "2020-06-01", 4), gift("c", "2020-08-01", 10_000)],
    [entry("a", 300), entry("c", 300)],
  )
  expect warnings(records, [], "2025-04-01").size == 3 and risks(records) == ["c 2500.00"]
  id = each("a", "c")
  records.disallowed = [ruling(id)]
  listed = warnings(records, [], "2025-04-01")
  expect listed.size == 2 and not listed.any(line => line.starts_with(id))
  expect risks(records).is_empty()
}

fn totals_in(shown: History) -> List<Text> {
  shown.outcomes.map(outcome => "+{outcome.added} -{outcome.repaid} = {outcome.net}")
}

fn two_gifts() -> Records {
  records_of([gift("a", "2020-06-01", 100), gift("b", "2020-06-02", 40)])
}

// Both gifts are claimed, and then part of each is repaid.
fn two_claims() -> List<Claim> {
  [
    Claim { number: 1, date: day("2021-01-01"), additions: [entry("a", 25), entry("b", 10)] },
    Claim { number: 2, date: day("2022-01-01"), repayments: [entry("a", 5), entry("b", 2)] },
  ]
}

test "of several faults, the one that's checked first is named" {
  (today, most) = (day("2022-01-01"), Money.units(Int.max_value()))
  var records = Records { ..two_gifts(), refunds: [entry("b", 41)] }
  var past: List<Claim> = [
    Claim { number: 1, date: day("2020-01-01"), repayments: [entry("b", 1), entry("a", 1)] },
    Claim {
      number: 7,
      date: day("2023-01-01"),
      additions: [entry("b", most), entry("b", 1), entry("gone", 1)],
      repayments: [entry("lost", 1)],
      rejected: [Rejection { gift: "a", on: today }],
    },
    Claim { number: 8, date: today },
  ]

  // The records come first.
  expect prepare(records, past, today) fails Problem.over_refunded("b")
  records.refunds.clear()

  // Then all of one claim comes before any of the next.
  expect prepare(records, past, today) fails Problem.misnumbered(2, 7)
  past[1].number = 2
  expect prepare(records, past, today) fails Problem.later_claim(2)
  past[1].date = today
  expect prepare(records, past, today) fails Problem.no_line(2, "a")
  past[1].rejected = none
  expect prepare(records, past, today) fails Problem.too_large("b")
  past[1].additions[0].amount = 0
  expect prepare(records, past, today) fails Problem.unknown_gift("gone")
  past[1].additions.clear()
  expect prepare(records, past, today) fails Problem.unknown_gift("lost")
  past[1].repayments.clear()
  expect prepare(records, past, today) fails Problem.misnumbered(3, 8)
  past[2].number = 3

  // Then too much repaid, for the oldest gift, and last the first line that's older than its gift.
  expect prepare(records, past, today) fails Problem.over_repaid("a")
  past[2].additions = [entry("a", 1), entry("b", 1)]
  expect prepare(records, past, today) fails Problem.later_gift(1, "b")
}

test "the history has each claim's totals as recorded, and its net without dropped lines" {
  var past = two_claims()
  past[1].rejected = [Rejection { gift: "a", on: day("2022-02-01") }]
  past.push(Claim { ..past[0], number: 3, withdrawn: day("2022-02-01") })
  shown = history(two_gifts(), past, day(each("2023-01-01", "2000-01-01")))
  expect totals_in(shown) == ["+35.00 -0.00 = 35.00", "+0.00 -7.00 = -2.00", "+35.00 -0.00 = 0.00"]
  expect shown.held == 33 and shown.outcomes.map(outcome => outcome.recorded) == past
}

test "there's no history of files that would be refused for a claim" {
  today = day("2021-06-01")
  expect history(records_of([]), two_claims(), today) fails Problem.unknown_gift("a")
  expect history(two_gifts(), copy two_claims()[1..], today) fails Problem.misnumbered(1, 2)
  refunded = Records { ..two_gifts(), refunds: [entry("b", 41)] }
  expect history(refunded, [], today) fails Problem.over_refunded("b")
}

// The gifts are yet to be given on the day that's asked for, but not on the day of the last claim.
test "there's no history if the next claim that could be made is too large" {
  most = Money.units(Int.max_value())
  records = records_of(["a", "b", "c", "d", "e"].map(id => gift(id, "2020-06-01", most)))
  today = day("2020-01-01")
  expect history(records, [], today).held == 0
  past = [Claim { number: 1, date: day("2022-01-01") }]
  expect history(records, past, today) fails Problem.too_large("e")
}

test "a history whose totals don't fit is refused" {
  most = Money.units(Int.max_value())
  var records = two_gifts(), past = two_claims()
  for edit given in records.gifts { given.amount = most }
  records.scheme.periods[1].tax_percent = 50
  past[0].additions = [entry("a", most)]
  past[1] = Claim { ..past[0], number: 2, additions: [entry("b", most)] }
  expect history(records, past, day("2023-01-01")) fails Problem.too_much_held(2)
}

test "withdrawing marks one claim, and keeps its number, lines and rejections" {
  var past = two_claims()
  past[1].rejected = [Rejection { gift: "a", on: day("2022-02-01") }]
  today = day(each("2023-01-01", "2000-01-01"))
  changed = withdraw(two_gifts(), past, 2, today)
  expect changed.claims() == [past[0], Claim { ..past[1], withdrawn: today }] and changed.held == 35
  expect withdraw(two_gifts(), changed.claims(), 2, today) fails Problem.already_withdrawn(2)
  number = each(-1, 0, 3)
  expect withdraw(two_gifts(), past, number, today) fails Problem.no_claim(number)
}

test "it's the claims after a withdrawal that have to be sound" {
  today = day("2023-01-01")
  var past = two_claims()
  expect withdraw(two_gifts(), past, 1, today) fails Problem.over_repaid("a")
  past[1].repayments.push(entry("b", 100))
  expect history(two_gifts(), past, today) fails Problem.over_repaid("b")
  expect withdraw(two_gifts(), past, 2, today).held == 35
}

test "rejecting adds each gift once, after those that were rejected before" {
  (first, second) = (day("2022-02-01"), day("2000-01-01"))
  past = two_claims()
  once = reject(two_gifts(), past, 2, ["b", "b"], first)
  twice = reject(two_gifts(), once.claims(), 2, ["a"], second)
  rejected = [Rejection { gift: "b", on: first }, Rejection { gift: "a", on: second }]
  expect twice.claims() == [past[0], Claim { ..past[1], rejected }]
  expect once.held == 30 and twice.held == 35
}

test "a rejection that can't be made is refused" {
  (records, today) = (two_gifts(), day("2023-01-01"))
  past = reject(records, two_claims(), 2, ["b"], today).claims()
  expect reject(records, past, 3, ["a"], today) fails Problem.no_claim(3)
  expect reject(records, past, 2, ["a", "c"], today) fails Problem.no_line(2, "c")
  expect reject(records, past, 2, ["a", "b"], today) fails Problem.already_rejected(2, "b")
  expect reject(records, past, 1, ["b", "a"], today) fails Problem.over_repaid("a")
  withdrawn = withdraw(records, past, 2, today).claims()
  expect reject(records, withdrawn, 2, ["a"], today) fails Problem.already_withdrawn(2)
}
