import /topup { Claim, Records, prepare }
import ./samples { cancellation, day, declaration, entry, gift, records_of }

// One gift for each verdict. Those from June 2020 can be claimed until April 5, 2025.
fn review_of_every_verdict() -> Review {
  var records = records_of([
    gift("old", "2019-06-01", 8),
    gift("good", "2020-06-01", 100),
    gift("unsigned", "2020-06-02", 40, donor: "bob"),
    gift("stopped", "2020-06-03", 20, donor: "cat"),
    gift("returned", "2020-06-04", 60),
    gift("dinner", "2020-06-05", 80),
    gift("cruise", "2020-06-06", 20_000),
    gift("mistake", "2020-06-07", 0),
    gift("pledge", "2025-06-01", 12),
  ])
  records.declarations.push(declaration("cat", "2020-01-01", "2020-01-01"))
  records.cancellations = [cancellation("cat", "2020-02-01", "2020-02-01")]
  records.refunds = [entry("good", 20), entry("returned", 60)]
  records.benefits = [entry("dinner", 30), entry("cruise", 600)]
  prepare(records, [], day("2025-04-01"))
}

test "the explanation shows earnings only for gifts that qualify" {
  expect explanation(review_of_every_verdict()) == """

    All gifts
    Gift      Donor  Given         Amount  Earns  Note
    old       ann    2019-06-01      8.00   2.00  qualifies, past its deadline
    good      ann    2020-06-01    100.00  20.00  qualifies
    unsigned  bob    2020-06-02     40.00   0.00  no declaration
    stopped   cat    2020-06-03     20.00   0.00  declaration canceled
    returned  ann    2020-06-04     60.00   0.00  refunded
    dinner    ann    2020-06-05     80.00   0.00  benefits over the limit for the gift
    cruise    ann    2020-06-06  20000.00   0.00  benefits over the yearly limit
    mistake   ann    2020-06-07      0.00   0.00  nothing was given
    pledge    ann    2025-06-01     12.00   0.00  dated in the future

    """
}

test "each warning says what would save its gift" {
  expect summary(review_of_every_verdict()) == """
    Claim 1, dated 2025-04-01

    Additions
    Gift  Donor  Given       Amount  Top-up  Note
    good  ann    2020-06-01  100.00   20.00  first claim

    Added 20.00, repaid 0.00: 20.00 to receive.

    About to become too old
    Gift      Donor  Given       Amount  At stake  Note
    good      ann    2020-06-01  100.00     20.00  send this claim by 2025-04-05
    unsigned  bob    2020-06-02   40.00     10.00  needs a declaration and a claim by 2025-04-05
    stopped   cat    2020-06-03   20.00      5.00  canceled; needs a new declaration and a claim by 2025-04-05

    """
}

test "warnings are shown even when there's nothing to claim" {
  records = records_of([gift("a", "2020-06-01", 40, donor: "bob")])
  expect summary(prepare(records, [], day("2025-04-01"))) == """
    Nothing to claim or repay on 2025-04-01.

    About to become too old
    Gift  Donor  Given       Amount  At stake  Note
    a     bob    2020-06-01   40.00     10.00  needs a declaration and a claim by 2025-04-05

    """
}

// Gift a earned 25.00, and has since been refunded.
fn summary_after_refund(other_gifts: [Gift]) -> Text {
  var records = Records { ..records_of([gift("a", "2020-06-01", 100)]), refunds: [entry("a", 100)] }
  records.gifts.extend(other_gifts)
  past = [Claim { number: 1, date: day("2021-01-01"), additions: [entry("a", 25)] }]
  summary(prepare(records, past, day("2022-01-01")))
}

test "a claim that only repays is shown" {
  expect summary_after_refund([]) == """
    Claim 2, dated 2022-01-01

    Repayments
    Gift  Donor  Given       Amount  Top-up  Note
    a     ann    2020-06-01  100.00   25.00  refunded

    Added 0.00, repaid 25.00: 25.00 to pay.

    """
}

test "a claim whose lines cancel out is shown" {
  expect summary_after_refund([gift("b", "2021-06-01", 100)]) == """
    Claim 2, dated 2022-01-01

    Additions
    Gift  Donor  Given       Amount  Top-up  Note
    b     ann    2021-06-01  100.00   25.00  first claim

    Repayments
    Gift  Donor  Given       Amount  Top-up  Note
    a     ann    2020-06-01  100.00   25.00  refunded

    Added 25.00, repaid 25.00: 0.00 to receive.

    """
}
