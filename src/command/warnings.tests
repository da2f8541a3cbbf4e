// The two warnings: gifts that are about to become too old, and those at risk from a declaration.
import json
import server/scenarios { run_command }
import /topup { Amount, Claim, Declaration, Records, Review }
import ../samples { cancellation, day, declaration, entry, gift }
import ./setup { gift_aid, printed, with_example, with_files }

// Ann's second gift was claimed, and leaves 20 of her yearly limit. Her first has these benefits,
// and isn't covered unless one of `late_forms` covers it.
fn with_anns_gifts(first_benefits: Amount, late_forms: List<Declaration> = [], scene: fn()) {
  records = Records {
    scheme: gift_aid(),
    gifts: [gift("G1", "2022-06-01", 1000, "Ann"), gift("G2", "2022-09-01", 50_000, "Ann")],
    declarations: [declaration("Ann", signed: "2022-09-01", from: "2022-09-01")] + late_forms,
    benefits: [entry("G2", 2480), entry("G1", first_benefits)],
  }

  past = [Claim { number: 1, date: day("2022-10-01"), additions: [entry("G2", 12_500)] }]
  with_files(records, past, scene)
}

test "the warning is 90 days unless another is chosen" with scenarios {
  with_example(() => {
    expect not run_command("records claims --on 2027-01-04").stdout.contains("too old")
    expect run_command("records claims --on 2027-01-05").stdout.contains("too old")
  })
}

test "a gift with a blank donor is listed as needing a name" with scenarios {
  records = Records {
    scheme: gift_aid(),
    gifts: [
      gift("G1", "2022-06-01", 100, ""),
      gift("G2", "2022-06-02", 40, "Bryn"),
      gift("G3", "2022-06-03", 20, " \u{200b}"),
    ],
  }

  with_files(records, [], () => {
    expect printed() == """
      Nothing to claim or repay on 2027-01-09.

      About to become too old
      Gift  Donor  Given       Amount  At stake  Note
      G1           2022-06-01  100.00     25.00  needs a name, a declaration and a claim by 2027-04-05
      G2    Bryn   2022-06-02   40.00     10.00  needs a declaration and a claim by 2027-04-05
      G3     \u{200b}      2022-06-03   20.00      5.00  needs a name, a declaration and a claim by 2027-04-05

      """

    review = json.decode<Review>(printed("--json"))
    expect review.expiring.map(warning => warning.verdict)
      == [:undeclared, :undeclared, :undeclared]
  })
}

test "a report that asks for a declaration says what signing it would cost" with scenarios {
  with_anns_gifts(first_benefits: 50, () => {
    expect printed() == """
      Nothing to claim or repay on 2027-01-09.

      About to become too old
      Gift  Donor  Given        Amount  At stake  Note
      G1    Ann    2022-06-01  1000.00    250.00  needs a declaration and a claim by 2027-04-05

      At risk from a declaration
      Gift  Donor  Given         Amount   At risk  Note
      G2    Ann    2022-09-01  50000.00  12500.00  over the yearly limit if earlier gifts are declared

      """
  })
}

test "once the declaration is signed, the gift that was at risk is repaid" with scenarios {
  late_form = declaration("Ann", signed: "2027-01-08", from: "2022-04-06")
  with_anns_gifts(first_benefits: 50, late_forms: [late_form], () => {
    expect printed() == """
      Claim 2, dated 2027-01-09

      Additions
      Gift  Donor  Given        Amount  Top-up  Note
      G1    Ann    2022-06-01  1000.00  250.00  first claim

      Repayments
      Gift  Donor  Given         Amount    Top-up  Note
      G2    Ann    2022-09-01  50000.00  12500.00  benefits over the yearly limit

      Added 250.00, repaid 12500.00: 12250.00 to pay.

      About to become too old
      Gift  Donor  Given        Amount  At stake  Note
      G1    Ann    2022-06-01  1000.00    250.00  send this claim by 2027-04-05

      """
  })
}

test "nothing is at risk if the benefits all fit" with scenarios {
  with_anns_gifts(first_benefits: 20, () => {
    expect printed() == """
      Nothing to claim or repay on 2027-01-09.

      About to become too old
      Gift  Donor  Given        Amount  At stake  Note
      G1    Ann    2022-06-01  1000.00    250.00  needs a declaration and a claim by 2027-04-05

      """
  })
}

test "nothing is at risk if no declaration is asked for" with scenarios {
  with_anns_gifts(first_benefits: 50, () => {
    expect printed("--warn-days 85") == "Nothing to claim or repay on 2027-01-09.\n"
  })
}

// Neither G1 nor G2 would put G3 over the limit alone.
test "an unclaimed gift is at risk from several of its donor's gifts in its year" with scenarios {
  records = Records {
    scheme: gift_aid(),
    gifts: [
      gift("G1", "2022-05-01", 100, "Ann"),
      gift("G2", "2022-06-01", 100, "Ann"),
      gift("G3", "2022-09-01", 52_000, "Ann"),
      gift("G4", "2022-10-01", 40, "Ann"),
      gift("G5", "2022-11-01", 50_000, "Bryn"),
      gift("G6", "2023-04-06", 50_000, "Ann"),
    ],
    declarations: [
      declaration("Ann", signed: "2022-06-01", from: "2022-06-01"),
      declaration("Ann", signed: "2022-09-01", from: "2022-09-01"),
      declaration("Bryn", signed: "2022-11-01", from: "2022-11-01"),
    ],
    cancellations: [cancellation("Ann", received: "2022-07-01", from: "2022-06-01")],
    refunds: [entry("G3", 2000)],
    benefits: [
      entry("G1", 15),
      entry("G2", 15),
      entry("G3", 2480),
      entry("G5", 2480),
      entry("G6", 2480),
    ],
  }

  past = [
    Claim {
      number: 1,
      date: day("2023-05-01"),
      additions: [entry("G4", 10), entry("G5", 12_500), entry("G6", 12_500)],
    },
  ]

  with_files(records, past, () => {
    expect printed("--explain") == """
      Claim 2, dated 2027-01-09

      Additions
      Gift  Donor  Given         Amount    Top-up  Note
      G3    Ann    2022-09-01  50000.00  12500.00  first claim

      Added 12500.00, repaid 0.00: 12500.00 to receive.

      About to become too old
      Gift  Donor  Given         Amount  At stake  Note
      G1    Ann    2022-05-01    100.00     25.00  needs a declaration and a claim by 2027-04-05
      G2    Ann    2022-06-01    100.00     25.00  canceled; needs a new declaration and a claim by 2027-04-05
      G3    Ann    2022-09-01  50000.00  12500.00  send this claim by 2027-04-05

      At risk from a declaration
      Gift  Donor  Given         Amount   At risk  Note
      G3    Ann    2022-09-01  50000.00  12500.00  over the yearly limit if earlier gifts are declared

      All gifts
      Gift  Donor  Given         Amount     Earns  Note
      G1    Ann    2022-05-01    100.00      0.00  no declaration
      G2    Ann    2022-06-01    100.00      0.00  declaration canceled
      G3    Ann    2022-09-01  50000.00  12500.00  qualifies
      G4    Ann    2022-10-01     40.00     10.00  qualifies
      G5    Bryn   2022-11-01  50000.00  12500.00  qualifies
      G6    Ann    2023-04-06  50000.00  12500.00  qualifies

      """
  })
}

test "the JSON always has the gifts at risk, each with its whole gift" with scenarios {
  g2 = `{"gift":{"id":"G2","donor":"Ann","date":"2022-09-01","amount":50000.00},"top_up":12500.00}`
  (first_benefits, listed) = each<(Amount, Str)>((20, ""), (50, g2))
  with_anns_gifts(first_benefits, () => {
    expect printed("--json").replace(" ", "").replace("\n", "").contains("\"at_risk\":[{listed}],")
  })
}
