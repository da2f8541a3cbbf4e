import ./money { Money }
import ./samples { cancellation, day, declaration, entry, gift, records_of, ruling }

fn findings_of(records: Records) -> List<Finding> { retest(records, day("2025-01-01")) }

fn verdicts(records: Records) -> List<Verdict> {
  findings_of(records).map(finding => finding.verdict)
}

test "each gift earns at the rate of its own date, and they come out oldest first" {
  records = records_of([
    gift("c", "2008-04-06", 78),
    gift("b", "2008-04-06", 4),
    gift("a", "2008-04-05", 78),
  ])
  expect findings_of(records).map(finding => "{finding.gift.id} {finding.earned()}")
    == ["a 22.00", "b 1.00", "c 19.50"]
}

test "a gift that isn't covered, or isn't given yet, earns nothing" {
  var records = records_of([
    gift("a", "2020-01-01", 100, donor: "bob"),
    gift("b", "2025-01-01", 100),
    gift("c", "2025-01-02", 100),
  ])
  expect verdicts(records) == [:undeclared, :qualifies, :not_yet_given]
  records.cancellations.push(cancellation("ann", "2025-01-01", "2025-01-01"))
  expect verdicts(records) == [:undeclared, :canceled, :not_yet_given]
  expect findings_of(records).all(finding => finding.earned() == 0)
}

test "refunds add up, and only what's kept earns a top-up" {
  var records = records_of([gift("a", "2020-01-01", 100)])
  records.refunds = [entry("a", 20), entry("a", 40)]
  expect findings_of(records)[0].earned() == 10
  records.refunds.push(entry("a", 40))
  expect verdicts(records) == [:refunded]
  records.refunds.push(entry("a", 0.01))
  expect findings_of(records) fails Problem.over_refunded("a")
}

test "records that contradict themselves are refused" {
  one = gift("a", "2020-01-01", 100)
  most = Money.units(Int.max_value())
  expect findings_of(records_of([one, gift("a", "2021-01-01", 5)])) fails Problem.duplicate_gift(
    "a"
  )
  expect findings_of(records_of([gift("a", "2000-04-05", 5)])) fails Problem.no_rate("a")
  expect findings_of(Records {
    ..records_of([one]),
    refunds: [entry("A", 1)],
  }) fails Problem.unknown_gift("A")

  expect findings_of(Records {
    ..records_of([one]),
    refunds: [entry("a", most), entry("a", 1)],
  }) fails Problem.too_large("a")
}

test "a gift's benefits add up, and are set against what's kept of it" {
  var records = records_of([gift("a", "2020-01-01", 100)])
  records.benefits = [entry("a", 20), entry("a", 5)]
  expect verdicts(records) == [:qualifies]
  expect verdicts(Records { ..records, refunds: [entry("a", 0.01)] }) == [:over_gift_limit]
  records.benefits.push(entry("a", 0.01))
  expect verdicts(records) == [:over_gift_limit]
  records.benefits.push(entry("b", 1))
  expect verdicts(records) fails Problem.unknown_gift("b")
}

test "the yearly limit is for one donor's qualifying gifts in one tax year" {
  var records = records_of([
    gift("a", "2020-04-06", 10_000),
    gift("b", "2020-05-01", 10_000, donor: "bob"),
    gift("c", "2020-06-01", 10_000),
    gift("d", "2021-04-05", 10_000),
    gift("e", "2021-04-05", 10_000),
    gift("f", "2021-04-06", 10_000),
  ])
  records.declarations.push(declaration("bob", "2020-01-01", "2020-01-01"))
  records.benefits = [
    entry("a", 300),
    entry("b", 300),
    entry("c", 200.01),
    entry("d", 200),
    entry("e", 0.01),
    entry("f", 500),
  ]
  expect verdicts(records)
    == [:qualifies, :qualifies, :over_yearly_limit, :qualifies, :over_yearly_limit, :qualifies]
}

test "a donor has one yearly limit, however their name is written" {
  var records =
    records_of([gift("a", "2020-05-01", 10_000), gift("b", "2020-07-01", 10_000, donor: "ANN ")])
  records.benefits = [entry("a", 300), entry("b", 300)]
  expect verdicts(records) == [:qualifies, :over_yearly_limit]
}

test "backdating a declaration to one gift can put a later one over the yearly limit" {
  var records = records_of([gift("a", "2020-05-01", 10_000), gift("b", "2020-07-01", 10_000)])
  records.declarations = [declaration("ann", "2020-06-01", "2020-06-01")]
  records.benefits = [entry("a", 300), entry("b", 300)]
  expect verdicts(records) == [:undeclared, :qualifies]
  records.declarations.push(declaration("ann", "2022-01-01", "2020-01-01"))
  expect verdicts(records) == [:qualifies, :over_yearly_limit]
}

test "a gift with no benefits qualifies even after the yearly limit is lowered" {
  var records = records_of([gift("a", "2008-04-01", 10_000), gift("b", "2008-05-01", 10)])
  records.scheme.year_ends.month = 12
  records.scheme.periods[1].yearly_benefit_limit = 1
  records.benefits = [entry("a", 200)]
  expect verdicts(records) == [:qualifies, :qualifies]
}

test "a gift still qualifies when it's too old to claim" {
  [finding] = findings_of(records_of([gift("a", "2020-04-05", 100)])) else panic("there's one gift")
  expect finding.verdict == :qualifies
  expect not finding.is_too_old(day("2024-04-05"))
  expect finding.is_too_old(day("2024-04-06"))
}

test "a cancellation has to name someone with a declaration, whatever their dates" {
  var records = records_of([gift("a", "2020-01-01", 100, donor: "bob")])
  records.declarations.push(declaration("cat", "2030-01-01", "2030-01-01"))
  records.cancellations =
    ["ann", "cat", "Ann", " CAT"].map(donor => cancellation(donor, "2021-01-01", "2020-01-01"))
  expect verdicts(records) == [:undeclared]
  name = each("Anne ", "bob", " BOB")
  records.cancellations.push(cancellation(name, "2021-01-01", "2020-01-01"))
  expect verdicts(records) fails Problem.unknown_donor(name)
}

test "being disallowed ranks straight after being refunded" {
  var records = records_of([
    gift("nothing", "2020-01-01", 0),
    gift("refunded", "2020-01-02", 100),
    gift("dinner", "2020-01-03", 100),
    gift("cruise", "2020-01-04", 20_000),
    gift("unsigned", "2020-01-05", 100, donor: "bob"),
    gift("pledge", "2025-01-02", 100),
  ])
  records.refunds = [entry("refunded", 100)]
  records.benefits = [entry("dinner", 30), entry("cruise", 600)]
  records.disallowed = records.gifts.map(given => ruling(given.id))
  expect verdicts(records)
    == [:nothing_given, :refunded, :disallowed, :disallowed, :disallowed, :not_yet_given]
}

test "a disallowed gift uses none of the yearly limit, and may be named twice" {
  var records = records_of([gift("a", "2020-05-01", 10_000), gift("b", "2020-07-01", 10_000)])
  records.benefits = [entry("a", 300), entry("b", 300)]
  records.disallowed = [ruling("a"), ruling("a")]
  expect verdicts(records) == [:disallowed, :qualifies]
  records.disallowed.push(ruling("B"))
  expect verdicts(records) fails Problem.unknown_disallowed("B")
}
