import /topup { Amount, Declaration, Gift, Period, Records, Rejection, history, prepare }
import ./samples { cancellation, day, declaration, entry, gift, records_of, sample_scheme }

// One gift for each verdict. Those from June 2020 can be claimed until April 5, 2025.
fn review_of_every_verdict() -> Review {
  var records = records_of([
    gift("old", "2019-06-01", 8),
    gift("good", "2020-06-01", 100),
    gift("unsigned", "2020-06-02", 40, donor: "bob"),
    gift("stopped", "2020-06-03", 20, donor: "cat"),
    gift("returned", "2020-06-04", 60),
    gift("dinner", "2020-06-05", 80),
    gift("cruise", "2020-06-06", 20_000),
    gift("mistake", "2020-06-07", 0),
    gift("pledge", "2025-06-01", 12),
  ])
  records.declarations.push(declaration("cat", "2020-01-01", "2020-01-01"))
  records.cancellations = [cancellation("cat", "2020-02-01", "2020-02-01")]
  records.refunds = [entry("good", 20), entry("returned", 60)]
  records.benefits = [entry("dinner", 30), entry("cruise", 600)]
  prepare(records, [], day("2025-04-01"))
}

test "the explanation shows earnings only for gifts that qualify" {
  expect explanation(review_of_every_verdict()) == """

    All gifts
    Gift      Donor  Given         Amount  Earns  Note
    old       ann    2019-06-01      8.00   2.00  qualifies, past its deadline
    good      ann    2020-06-01     80.00  20.00  qualifies
    unsigned  bob    2020-06-02     40.00   0.00  no declaration
    stopped   cat    2020-06-03     20.00   0.00  declaration canceled
    returned  ann    2020-06-04      0.00   0.00  refunded
    dinner    ann    2020-06-05     80.00   0.00  benefits over the limit for the gift
    cruise    ann    2020-06-06  20000.00   0.00  benefits over the yearly limit
    mistake   ann    2020-06-07      0.00   0.00  nothing was given
    pledge    ann    2025-06-01     12.00   0.00  dated in the future

    """
}

test "each warning says what would save its gift" {
  expect summary(review_of_every_verdict()) == """
    Claim 1, dated 2025-04-01

    Additions
    Gift  Donor  Given       Amount  Top-up  Note
    good  ann    2020-06-01   80.00   20.00  first claim

    Added 20.00, repaid 0.00: 20.00 to receive.

    About to become too old
    Gift      Donor  Given       Amount  At stake  Note
    good      ann    2020-06-01   80.00     20.00  send this claim by 2025-04-05
    unsigned  bob    2020-06-02   40.00     10.00  needs a declaration and a claim by 2025-04-05
    stopped   cat    2020-06-03   20.00      5.00  canceled; needs a new declaration and a claim by 2025-04-05

    """
}

test "warnings are shown even when there's nothing to claim" {
  records = records_of([gift("a", "2020-06-01", 40, donor: "bob")])
  expect summary(prepare(records, [], day("2025-04-01"))) == """
    Nothing to claim or repay on 2025-04-01.

    About to become too old
    Gift  Donor  Given       Amount  At stake  Note
    a     bob    2020-06-01   40.00     10.00  needs a declaration and a claim by 2025-04-05

    """
}

// Gift a earned 25.00, and has since been refunded.
fn summary_after_refund(other_gifts: [Gift]) -> Text {
  var records = Records { ..records_of([gift("a", "2020-06-01", 100)]), refunds: [entry("a", 100)] }
  records.gifts.extend(other_gifts)
  past = [Claim { number: 1, date: day("2021-01-01"), additions: [entry("a", 25)] }]
  summary(prepare(records, past, day("2022-01-01")))
}

test "a claim that only repays is shown" {
  expect summary_after_refund([]) == """
    Claim 2, dated 2022-01-01

    Repayments
    Gift  Donor  Given       Amount  Top-up  Note
    a     ann    2020-06-01    0.00   25.00  refunded

    Added 0.00, repaid 25.00: 25.00 to pay.

    """
}

test "a claim whose lines cancel out is shown" {
  expect summary_after_refund([gift("b", "2021-06-01", 100)]) == """
    Claim 2, dated 2022-01-01

    Additions
    Gift  Donor  Given       Amount  Top-up  Note
    b     ann    2021-06-01  100.00   25.00  first claim

    Repayments
    Gift  Donor  Given       Amount  Top-up  Note
    a     ann    2020-06-01    0.00   25.00  refunded

    Added 25.00, repaid 25.00: 0.00 to receive.

    """
}

test "the history's note says withdrawn, or else has the rejected ids in text order" {
  ids: List<Text> = ["g9", "g10", "G2\n"]
  on = day("2021-02-01")
  made = Claim {
    number: 1,
    date: day("2021-01-01"),
    additions: ids.map(id => entry(id, 1)),
    rejected: ids.map(id => Rejection { gift: id, on }),
  }

  past = [
    made,
    Claim { ..made, number: 2, withdrawn: on },
    Claim { ..made, number: 3, rejected: [] },
  ]
  expect history_table(history(records_of(ids.map(id => gift(id, "2020-06-01", 4))), past, on))
    == """
      Claims
      Claim  Dated       Added  Repaid   Net  Note
      1      2021-01-01   3.00    0.00  0.00  rejected: G2\u{fffd}, g10, g9
      2      2021-01-01   3.00    0.00  0.00  withdrawn on 2021-02-01
      3      2021-01-01   3.00    0.00  3.00  stands

      Held 3.00.

      """
}

// Drawn gifts are reviewed on this day. Their dates are in three tax years, of which the first is
// too old, the second has four days left, and the third has a year more.
const review_day = "2025-04-01"

const gift_dates: List<Text> = [
  "2020-04-05", "2020-04-06", "2020-09-01", "2021-04-05", "2021-04-06", "2021-09-01",
]

const benefit_values: List<Amount> = [0, 100, 200, 300, 300.01, 500]
const refund_values: List<Amount> = [0.01, 60, 400, 1000, 2000, 5000]

type Choice = Int where 0 <= it < 6
type Refunds = List<Choice> where it.size <= 2
type Donor = ann | bob
type Paperwork = declared | undeclared | canceled

// A gift of 10,000, with all that has happened to it.
type DrawnGift {
  donor: Donor,
  date: Choice,
  benefit: Choice,
  refunds: Refunds,
  paperwork: Paperwork,
  was_claimed: Bool,
}

type Books { records: Records, past: List<Claim> }

// Each gift's id is "g" and its position. Both donors canceled all that they had signed by 2002.
fn Books.new(drawn: [DrawnGift]) -> Books {
  var records = Records { scheme: sample_scheme(), gifts: [] }
  var made = Claim { number: 1, date: day("2022-01-01") }
  for at, item in drawn {
    (id, donor, date) = ("g{at}", item.donor.name, gift_dates[item.date])
    records.gifts.push(gift(id, date, 10_000, donor))
    records.benefits.push(entry(id, benefit_values[item.benefit]))
    records.refunds += item.refunds.map(refund => entry(id, refund_values[refund]))
    if item.paperwork is not :undeclared {
      signed = if item.paperwork is :canceled { "2001-01-01" } else { "2003-01-01" }
      form = Declaration { ..declaration(donor, signed, date), covers_to: day(date) }
      records.declarations.push(form)
      records.cancellations.push(cancellation(donor, "2002-01-01", "2000-01-01"))
    }

    if item.was_claimed { made.additions.push(entry(id, 2500)) }
  }

  Books { records, past: [made] }
}

fn Books.review(self, warning_days: Size) -> Review {
  prepare(@records, @past, day(review_day), warning_days)
}

// The words of each line that's about a drawn gift, whichever table it's in.
fn rows_in(printed: Str) -> List<List<Text>> {
  printed.lines()
    .filter(line => line.starts_with("g"))
    .map(line => line.words().map(word => "{word}"))
}

test "every Amount in the report is money that the charity kept" (drawn: [DrawnGift; 12]) {
  review = Books(drawn).review(400)
  rows = rows_in(summary(review) + explanation(review))
  for at, item in drawn {
    var kept: Amount = 10_000
    for refund in item.refunds { kept -= refund_values[refund] }
    expect Set.of(rows.filter(words => words[0] == "g{at}").map(words => words[3])).keys()
      == ["{kept}"]
  }
}

fn Books.printed_with(take self, gap: Str) -> Text {
  for edit given in @records.gifts { given.donor = "{gap}{given.donor}{gap}{gap}" }

  review = @review(400)
  summary(review) + explanation(review)
}

test "every table shows each tab in a name as one space" (drawn: [DrawnGift; 12]) {
  expect Books(drawn).printed_with("\t") == Books(drawn).printed_with(" ")
}

// Has the donor of a drawn gift declare for the whole of its tax year.
fn Books.declare_year_of(edit self, given: Gift) {
  year = if given.date > day("{given.date.year}-04-05") {
    given.date.year
  } else {
    given.date.year - 1
  }

  form = declaration(given.donor, review_day, "{year}-04-06")
  @records.declarations.push(Declaration { ..form, covers_to: day("{year + 1}-04-05") })
}

// The first four are blank.
const odd_names: List<Text> = ["", " \t", "\u{200b}", "\u{ad}\u{a0}", "\u{feff}cat", "-"]

// There are no benefits, since a donor's listed gifts may not all fit in the yearly limit.
test "a warning asks for just what it takes for its gift to earn a top-up" (
  drawn: [DrawnGift; 6],
  renamed: [Choice?; 6],
) {
  var books = Books(drawn)
  books.records.benefits.clear()
  for at, choice in renamed {
    if choice is some(name) { books.records.gifts[at].donor = odd_names[name] }
  }

  (_, table) = summary(books.review(400)).cut_text("About to become too old")
  for words in rows_in(table else "") {
    edit given = books.records.gifts.first_where(each => each.id == words[0])
      else panic("a listed gift is in the records")
    expect words.has("name,") == odd_names[..4].has(given.donor)
    if words.has("name,") { given.donor = "dev" }
    if words.has("declaration") { books.declare_year_of(copy given) }
    expect books.review(400).findings.any(found => found.gift.id == words[0] and found.earned() > 0)
  }
}

const later_limits: List<Amount?> = [500, none, 0, 300, 600, 900]

// The terms change partway through a tax year, and may then give no top-up at all.
test "the gifts shown at risk are just those that lose out if the report's advice is taken" (
  drawn: [DrawnGift; 12],
  later_limit: Choice,
  is_taxed: Bool,
) {
  var books = Books(drawn)
  books.records.scheme.periods.push(Period {
    ..sample_scheme().periods[1],
    from: day("2020-09-01"),
    tax_percent: if is_taxed { 20 } else { 0 },
    yearly_benefit_limit: later_limits[later_limit],
  })

  warning_days: Size = each(0, 90, 400)
  before = books.review(warning_days)
  for warning in before.expiring {
    if warning.verdict is not :qualifies { books.declare_year_of(warning.gift) }
  }

  var losses = List<Text>()
  for at, after in books.review(warning_days).findings {
    earned = before.findings[at].earned()
    if after.earned() < earned { losses.push("{after.gift.id} {earned}") }
  }

  printed = summary(before)
  (_, table) = printed.cut_text("At risk from a declaration")
  expect rows_in(table else "").map(words => "{words[0]} {words[4]}") == losses
}
