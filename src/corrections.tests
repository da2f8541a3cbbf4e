// Makes claims from checked past claims, so it also tests past_claims.stet and line_notes.stet.
import ./claims { Rejection }
import ./gifts { Records, retest }
import ./money { Amount, Money }
import ./past_claims { check_past_claims }
import ./problems { Problem }
import ./samples { cancellation, day, declaration, entry, gift, records_of, ruling }
import ./scheme { TaxRate }

type Charity { records: Records, past: List<Claim> = [] }

// Ann has given 100.00, which earns 25.00 until April 5, 2025.
fn charity() -> Charity {
  Charity { records: records_of([gift("a", "2020-06-01", 100)]) }
}

// Makes the next claim, and describes its lines.
fn Charity.file(edit self, date: Str) -> Text {
  findings = retest(@records, day(date))
  next = next_claim(findings, check_past_claims(@past, findings, day(date)), @past, day(date))
  additions = next.additions.map(line => "{line.gift} +{line.amount} {line.note else ""}")
  repayments = next.repayments.map(line => "{line.gift} -{line.amount} {line.note else ""}")
  @past.push(next)
  (additions + repayments).join(", ")
}

fn Charity.preview(take self, date: Str) -> Text { @file(date) }

fn claimed(number: Int, amount: Amount) -> Claim {
  Claim { number, date: day("2021-01-01"), additions: [entry("a", amount)] }
}

test "a gift is claimed once, repaid once, and claimed again only after a new declaration" {
  var station = charity()
  expect station.file("2021-01-01") == "a +25.00 first claim"
  expect station.file("2021-01-01") == ""
  station.records.cancellations.push(cancellation("ann", "2021-02-01", "2020-01-01"))
  expect station.file("2021-03-01") == "a -25.00 declaration canceled"
  station.records.refunds.push(entry("a", 20))
  expect station.file("2021-04-01") == ""
  station.records.declarations.push(declaration("ann", "2021-05-01", "2020-01-01"))
  expect station.file("2021-06-01") == "a +20.00 qualifies again"
  expect station.file("2021-07-01") == ""
}

test "each refund repays its own part, and a benefit the rest" {
  var station = charity()
  _ = station.file("2021-01-01")
  station.records.refunds.push(entry("a", 10))
  expect station.file("2021-02-01") == "a -2.50 partly refunded"
  station.records.refunds.push(entry("a", 30))
  expect station.file("2021-03-01") == "a -7.50 partly refunded"
  station.records.benefits.push(entry("a", 20))
  expect station.file("2021-04-01") == "a -15.00 benefits over the limit for the gift"
}

test "a refund that's taken out of the records is claimed back" {
  var station = charity()
  _ = station.file("2021-01-01")
  station.records.refunds.push(entry("a", 10))
  _ = station.file("2021-02-01")
  station.records.refunds.clear()
  expect station.file("2021-03-01") == "a +2.50 too little was claimed"
}

test "the deadline stops additions, and not repayments" {
  var late = charity(), prompt = charity()
  expect late.file("2025-04-06") == ""
  expect prompt.file("2025-04-05") == "a +25.00 first claim"
  expect prompt.file("2030-01-01") == ""
  prompt.records.refunds.push(entry("a", 100))
  expect prompt.file("2031-01-01") == "a -25.00 refunded; too old to claim again"
}

test "a disallowed gift is repaid once, even after its deadline" {
  var station = charity()
  _ = station.file("2021-01-01")
  station.records.disallowed.push(ruling("a"))
  (date, ending) = each(
    (each("2022-01-01", "2025-04-05"), ""),
    (each("2025-04-06", "2030-01-01"), "; too old to claim again"),
  )
  expect station.file(date) == "a -25.00 disallowed by the tax office{ending}"
  expect station.file(date) == ""
}

test "mistakes in past claims are put right" {
  var twice = Charity { ..charity(), past: [claimed(1, 25), claimed(2, 25)] }
  expect twice.file("2022-01-01") == "a -25.00 too much was claimed"
  var short = Charity { ..charity(), past: [claimed(1, 20)] }
  expect short.file("2022-01-01") == "a +5.00 too little was claimed"
}

test "a history that can't be complete is refused" {
  var station = charity()
  station.past = [claimed(1, 25), claimed(3, 25)]
  expect station.file("2022-01-01") fails Problem.misnumbered(2, 3)
  station.past = [claimed(1, 25), claimed(1, 25)]
  expect station.file("2022-01-01") fails Problem.misnumbered(2, 1)
  station.past = [claimed(1, 25)]
  expect station.file("2020-12-31") fails Problem.later_claim(1)
  station.past[0].repayments.push(entry("a", 25.01))
  expect station.file("2022-01-01") fails Problem.over_repaid("a")
  station.past[0].additions.push(entry("gone", 1))
  expect station.file("2022-01-01") fails Problem.unknown_gift("gone")
}

test "a gift that was claimed twice isn't put down to a small refund" {
  var station = Charity { ..charity(), past: [claimed(1, 25), claimed(2, 25)] }
  station.records.refunds.push(entry("a", 0.04))
  expect station.file("2022-01-01") == "a -25.01 too much was claimed"
}

// A gift that was entered by mistake and claimed can't be taken out of the records.
test "a gift that's corrected to nothing isn't called refunded" {
  var station = Charity { ..charity(), past: [claimed(1, 25)] }
  station.records.gifts[0].amount = 0
  expect station.file("2022-01-01") == "a -25.00 nothing was given"
}

type Pennies = Int where 0 <= it <= 40

test "refunds are named just when they took the whole gift, or nothing is owed without them" (
  kept: Pennies,
  refunded: Pennies,
  received: Pennies,
  rate: TaxRate,
) {
  var unrefunded = Charity { ..charity(), past: [claimed(1, Money.units(received))] }
  unrefunded.records.gifts[0].amount = Money.units(kept + refunded)
  unrefunded.records.scheme.periods[1].tax_percent = rate
  var station = copy unrefunded
  station.records.refunds.push(entry("a", Money.units(refunded)))

  lines = station.file("2022-01-01")
  is_owed = lines.starts_with("a -")
  is_owed_anyway = unrefunded.file("2022-01-01").starts_with("a -")
  took_all = refunded > 0 and kept == 0
  expect lines.contains("refunded") == (is_owed and (took_all or not is_owed_anyway))
}

fn withdrawn(take made: Claim) -> Claim { Claim { ..made, withdrawn: day("2021-02-01") } }

test "a withdrawn claim's gift is claimed as if for the first time, while it's in time" {
  var station = Charity { ..charity(), past: [withdrawn(claimed(1, 25))] }
  expect station.preview("2025-04-06") == ""
  expect station.file("2025-04-05") == "a +25.00 first claim"
  expect station.past[1].number == 2 and station.file("2025-04-05") == ""
}

test "a withdrawn addition is never repaid, and a withdrawn repayment is made again" {
  var station = charity()
  _ = station.file("2021-01-01")
  station.records.refunds.push(entry("a", 100))
  expect Charity { ..station, past: station.past.map(withdrawn) }.preview("2021-03-01") == ""
  expect station.file("2021-02-01") == "a -25.00 refunded"
  station.past[1] = withdrawn(station.past[1])
  expect station.file("2021-03-01") == "a -25.00 refunded"
  station.past[0] = withdrawn(station.past[0])
  expect station.file("2021-03-01") fails Problem.over_repaid("a")
}

test "a withdrawn claim's date and amounts don't matter, but its number and its gifts do" {
  most = Money.units(Int.max_value())
  var station = Charity { ..charity(), past: [claimed(1, 20), withdrawn(claimed(2, most))] }
  station.past[1].date = day("9999-12-31")
  expect station.preview("2021-01-01") == "a +5.00 too little was claimed"
  station.past[1].repayments.push(entry("gone", 1))
  expect station.preview("2021-01-01") fails Problem.unknown_gift("gone")
  station.past[1].number = 1
  expect station.preview("2021-01-01") fails Problem.misnumbered(2, 1)
}

fn rejecting(take made: Claim, ids: [Str] = ["a"]) -> Claim {
  Claim { ..made, rejected: ids.map(id => Rejection { gift: id, on: day("2021-02-01") }) }
}

fn repaid(number: Int, amount: Amount) -> Claim {
  Claim { number, date: day("2021-01-01"), repayments: [entry("a", amount)] }
}

fn lines_after(take past: List<Claim>) -> Text {
  Charity { ..charity(), past }.preview("2022-01-01")
}

test "a rejection drops all of its gift's lines in that claim, and no others" {
  var station = Charity { ..charity(), past: [claimed(1, 30), rejecting(claimed(2, 7))] }
  station.records.gifts.push(gift("b", "2020-06-01", 100))
  station.past[1].additions += [entry("b", 25), entry("a", 8)]
  station.past[1].repayments.push(entry("a", 1))
  expect station.preview("2022-01-01") == "a -5.00 too much was claimed"
}

test "an addition names the claim that rejected its gift's last addition" {
  first = rejecting(claimed(1, 25))
  expect lines_after([first]) == "a +25.00 rejected in claim 1"
  expect lines_after([first, rejecting(claimed(2, 25))]) == "a +25.00 rejected in claim 2"
  expect lines_after([first, withdrawn(claimed(2, 25))]) == "a +25.00 rejected in claim 1"
  expect lines_after([withdrawn(first)]) == "a +25.00 first claim"
  expect lines_after([first, claimed(2, 20)]) == "a +5.00 too little was claimed"
  expect lines_after([first, claimed(2, 25), repaid(3, 25)]) == "a +25.00 qualifies again"
  expect lines_after([claimed(1, 20), rejecting(claimed(2, 5)), repaid(3, 1)])
    == "a +6.00 rejected in claim 2"
  expect lines_after([claimed(1, 20), rejecting(repaid(2, 5))]) == "a +5.00 too little was claimed"
}

test "a claim whose lines are all rejected still holds back the date" {
  station = Charity { ..charity(), past: [rejecting(claimed(1, 25))] }
  expect station.preview("2020-12-31") fails Problem.later_claim(1)
}

test "an addition or a repayment that's older than its gift is refused, unless it's dropped" {
  early = Claim { ..each(claimed(2, 5), repaid(2, 5)), date: day("2020-05-31") }
  expect lines_after([claimed(1, 25), early]) fails Problem.later_gift(2, "a")
  expect lines_after([claimed(1, 25), each(withdrawn(early), rejecting(early))]) == ""
  expect lines_after([Claim { ..claimed(1, 25), date: day("2020-06-01") }]) == ""
}

test "a faulty rejection is refused, even in a withdrawn claim" {
  made = each(claimed(1, 25), withdrawn(claimed(1, 25)))
  expect lines_after([rejecting(made, ["a", "a"])]) fails Problem.already_rejected(1, "a")
  expect lines_after([rejecting(made, ["A"])]) fails Problem.no_line(1, "A")
  expect lines_after([rejecting(Claim { ..made, additions: [] })]) fails Problem.no_line(1, "a")
}
