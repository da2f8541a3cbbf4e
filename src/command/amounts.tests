// What a claim adds and repays for each gift, and the reasons that it gives.
import json
import server/scenarios { CommandResult, run_command }
import /topup { Claim, Period, Records, Rejection, Review, Scheme }
import ../samples { cancellation, day, declaration, entry, gift, ruling }
import ./setup { edit_records, gift_aid, printed, saved_claims, with_example, with_files }

test "each gift earns at the rate of its own day, rounded down to the penny" with scenarios {
  terms = gift_aid().periods[0]
  periods = [Period { ..terms, tax_percent: 22 }, Period { ..terms, from: day("2025-04-06") }]
  records = Records {
    scheme: Scheme { ..gift_aid(), periods },
    gifts: [
      gift("G1", "2025-04-05", 78, "Ann"),
      gift("G2", "2025-04-06", 78, "Ann"),
      gift("G3", "2025-05-01", 9.99, "Ann"),
      gift("G4", "2025-05-02", 0.03, "Ann"),
    ],
    declarations: [declaration("Ann", signed: "2026-12-01", from: "2025-01-01")],
  }

  with_files(records, [], () => {
    expect printed("--explain") == """
      Claim 1, dated 2027-01-09

      Additions
      Gift  Donor  Given       Amount  Top-up  Note
      G1    Ann    2025-04-05   78.00   22.00  first claim
      G2    Ann    2025-04-06   78.00   19.50  first claim
      G3    Ann    2025-05-01    9.99    2.49  first claim

      Added 43.99, repaid 0.00: 43.99 to receive.

      All gifts
      Gift  Donor  Given       Amount  Earns  Note
      G1    Ann    2025-04-05   78.00  22.00  qualifies
      G2    Ann    2025-04-06   78.00  19.50  qualifies
      G3    Ann    2025-05-01    9.99   2.49  qualifies
      G4    Ann    2025-05-02    0.03   0.00  qualifies

      """
  })
}

test "benefits may equal the limit on what's kept of a gift, but not exceed it" with scenarios {
  records = Records {
    scheme: gift_aid(),
    gifts: [
      gift("G1", "2026-05-01", 100, "Ann"),
      gift("G2", "2026-05-02", 100, "Ann"),
      gift("G3", "2026-05-03", 200, "Ann"),
      gift("G4", "2026-05-04", 200, "Ann"),
    ],
    declarations: [declaration("Ann", signed: "2026-04-06", from: "2026-04-06")],
    benefits: [entry("G1", 25), entry("G2", 25.01), entry("G3", 30), entry("G4", 30)],
    refunds: [entry("G4", 0.2)],
  }

  past = [Claim { number: 1, date: day("2026-07-01"), additions: [entry("G4", 50)] }]

  with_files(records, past, () => {
    expect printed("--explain") == """
      Claim 2, dated 2027-01-09

      Additions
      Gift  Donor  Given       Amount  Top-up  Note
      G1    Ann    2026-05-01  100.00   25.00  first claim
      G3    Ann    2026-05-03  200.00   50.00  first claim

      Repayments
      Gift  Donor  Given       Amount  Top-up  Note
      G4    Ann    2026-05-04  199.80   50.00  benefits over the limit for the gift

      Added 75.00, repaid 50.00: 25.00 to receive.

      All gifts
      Gift  Donor  Given       Amount  Earns  Note
      G1    Ann    2026-05-01  100.00  25.00  qualifies
      G2    Ann    2026-05-02  100.00   0.00  benefits over the limit for the gift
      G3    Ann    2026-05-03  200.00  50.00  qualifies
      G4    Ann    2026-05-04  199.80   0.00  benefits over the limit for the gift

      """
  })
}

test "a cancellation ends a declaration signed that day, but not the next" with scenarios {
  records = Records {
    scheme: gift_aid(),
    gifts: [gift("G1", "2026-06-01", 100, "Ann"), gift("G2", "2026-06-01", 40, "Bryn")],
    declarations: [
      declaration("Ann", signed: "2026-05-01", from: "2026-05-01"),
      declaration("Bryn", signed: "2026-05-02", from: "2026-05-01"),
    ],
    cancellations: [
      cancellation("Ann", received: "2026-05-01", from: "2026-05-01"),
      cancellation("Bryn", received: "2026-05-01", from: "2026-05-01"),
    ],
  }

  with_files(records, [], () => {
    expect printed("--explain") == """
      Claim 1, dated 2027-01-09

      Additions
      Gift  Donor  Given       Amount  Top-up  Note
      G2    Bryn   2026-06-01   40.00   10.00  first claim

      Added 10.00, repaid 0.00: 10.00 to receive.

      All gifts
      Gift  Donor  Given       Amount  Earns  Note
      G1    Ann    2026-06-01  100.00   0.00  declaration canceled
      G2    Bryn   2026-06-01   40.00  10.00  qualifies

      """
  })
}

test "a partly refunded gift is claimed with the Amount that was kept" with scenarios {
  records = Records {
    scheme: gift_aid(),
    gifts: [gift("G1", "2026-06-01", 100, "Ann")],
    declarations: [declaration("Ann", signed: "2026-06-01", from: "2026-06-01")],
    refunds: [entry("G1", 60)],
  }

  with_files(records, [], () => {
    expect printed() == """
      Claim 1, dated 2027-01-09

      Additions
      Gift  Donor  Given       Amount  Top-up  Note
      G1    Ann    2026-06-01   40.00   10.00  first claim

      Added 10.00, repaid 0.00: 10.00 to receive.

      """

    [finding] = json.decode<Review>(printed("--json")).findings else panic("there's one gift")
    expect finding.gift.amount == 100 and finding.kept == 40
  })
}

test "repayments, warnings and the explanation take refunds off the Amount" with scenarios {
  records = Records {
    scheme: gift_aid(),
    gifts: [
      gift("G1", "2022-12-24", 200, "Bryn"),
      gift("G2", "2025-06-01", 100, "Cora"),
      gift("G3", "2026-02-01", 500, "Cora"),
    ],
    declarations: [declaration("Cora", signed: "2025-06-01", from: "2025-06-01")],
    refunds: [entry("G1", 30), entry("G2", 100), entry("G3", 100), entry("G1", 10)],
  }

  past = [
    Claim { number: 1, date: day("2026-04-30"), additions: [entry("G2", 25), entry("G3", 125)] },
  ]

  with_files(records, past, () => {
    expect printed("--explain") == """
      Claim 2, dated 2027-01-09

      Repayments
      Gift  Donor  Given       Amount  Top-up  Note
      G2    Cora   2025-06-01    0.00   25.00  refunded
      G3    Cora   2026-02-01  400.00   25.00  partly refunded

      Added 0.00, repaid 50.00: 50.00 to pay.

      About to become too old
      Gift  Donor  Given       Amount  At stake  Note
      G1    Bryn   2022-12-24  160.00     40.00  needs a declaration and a claim by 2027-04-05

      All gifts
      Gift  Donor  Given       Amount   Earns  Note
      G1    Bryn   2022-12-24  160.00    0.00  no declaration
      G2    Cora   2025-06-01    0.00    0.00  refunded
      G3    Cora   2026-02-01  400.00  100.00  qualifies

      """
  })
}

test "a disallowed gift isn't claimed, and the report and the JSON say why" with scenarios {
  with_example(() => {
    edit_records(`"refunds"`, `"disallowed": [{ "gift": "G6", "note": "a company's" }], "refunds"`)
    explained = printed("--explain")
    expect explained.contains("Added 20.00, repaid 65.00: 45.00 to pay.\n")
    expect explained.ends_with("2026-11-30   25.50    0.00  disallowed by the tax office\n")
    expect printed("--json").contains(`"verdict": "disallowed"`)
  })
}

test "a past claim that took too much or too little is corrected by the difference" with scenarios {
  records = Records {
    scheme: gift_aid(),
    gifts: [
      gift("G1", "2026-05-01", 100, "Ann"),
      gift("G2", "2026-05-02", 100, "Ann"),
      gift("G3", "2026-05-03", 0, "Ann"),
      gift("G4", "2027-01-10", 40, "Ann"),
    ],
    declarations: [declaration("Ann", signed: "2026-04-06", from: "2026-04-06")],
  }

  past = [
    Claim {
      number: 1,
      date: day("2026-07-01"),
      additions: [entry("G1", 20), entry("G2", 30), entry("G3", 15)],
    },
  ]

  with_files(records, past, () => {
    expect printed("--explain") == """
      Claim 2, dated 2027-01-09

      Additions
      Gift  Donor  Given       Amount  Top-up  Note
      G1    Ann    2026-05-01  100.00    5.00  too little was claimed

      Repayments
      Gift  Donor  Given       Amount  Top-up  Note
      G2    Ann    2026-05-02  100.00    5.00  too much was claimed
      G3    Ann    2026-05-03    0.00   15.00  nothing was given

      Added 5.00, repaid 20.00: 15.00 to pay.

      All gifts
      Gift  Donor  Given       Amount  Earns  Note
      G1    Ann    2026-05-01  100.00  25.00  qualifies
      G2    Ann    2026-05-02  100.00  25.00  qualifies
      G3    Ann    2026-05-03    0.00   0.00  nothing was given
      G4    Ann    2027-01-10   40.00   0.00  dated in the future

      """
  })
}

test "dropped lines and disallowed gifts are put right in one claim" with scenarios {
  records = Records {
    scheme: gift_aid(),
    gifts: [
      gift("G1", "2021-06-01", 200, "Ann"),
      gift("G2", "2022-12-24", 200, "Bryn"),
      gift("G3", "2025-06-01", 1000, "Ann"),
      gift("G4", "2025-09-01", 50_000, "Ann"),
      gift("G5", "2026-05-01", 40, "Ann"),
      gift("G6", "2026-06-01", 100, "Ann"),
    ],
    declarations: [declaration("Ann", signed: "2021-06-01", from: "2021-06-01")],
    refunds: [entry("G6", 20)],
    benefits: [entry("G3", 50), entry("G4", 2480)],
    disallowed: [ruling("G1"), ruling("G2"), ruling("G3")],
  }

  past = [
    Claim { number: 1, date: day("2026-03-30"), additions: [entry("G1", 50), entry("G3", 250)] },
    Claim {
      number: 2,
      date: day("2026-07-01"),
      additions: [entry("G5", 10), entry("G6", 25)],
      rejected: [Rejection { gift: "G5", on: day("2026-08-01") }],
    },
    Claim {
      number: 3,
      date: day("2026-09-01"),
      additions: [entry("G5", 10)],
      withdrawn: day("2026-09-02"),
    },
    Claim {
      number: 4,
      date: day("2026-10-01"),
      repayments: [entry("G6", 5)],
      rejected: [Rejection { gift: "G6", on: day("2026-11-01") }],
    },
  ]

  with_files(records, past, () => {
    expect printed(each("", "--record")) == """
      Claim 5, dated 2027-01-09

      Additions
      Gift  Donor  Given         Amount    Top-up  Note
      G4    Ann    2025-09-01  50000.00  12500.00  first claim
      G5    Ann    2026-05-01     40.00     10.00  rejected in claim 2

      Repayments
      Gift  Donor  Given        Amount  Top-up  Note
      G1    Ann    2021-06-01   200.00   50.00  disallowed by the tax office; too old to claim again
      G3    Ann    2025-06-01  1000.00  250.00  disallowed by the tax office
      G6    Ann    2026-06-01    80.00    5.00  partly refunded

      Added 12510.00, repaid 305.00: 12205.00 to receive.

      """

    expect saved_claims()[..4] == past
  })
}

// G2's deadline is the claim's date, and the others' was a year before.
test "a repayment says that it's too old to claim again, wherever it's written" with scenarios {
  records = Records {
    scheme: gift_aid(),
    gifts: [
      gift("G1", "2021-06-01", 1000, "Ann"),
      gift("G2", "2022-04-06", 200, "Ann"),
      gift("G3", "2022-04-05", 500, "Cora"),
    ],
    declarations: [
      declaration("Anne", signed: "2021-06-01", from: "2021-06-01"),
      declaration("Cora", signed: "2021-06-01", from: "2021-06-01"),
    ],
    refunds: [entry("G3", 100)],
  }

  past = [
    Claim {
      number: 1,
      date: day("2022-07-01"),
      additions: [entry("G1", 250), entry("G2", 50), entry("G3", 125)],
    },
  ]

  with_files(records, past, () => {
    command = "records claims --on 2027-04-05"
    previewed = json.decode<Review>(run_command("{command} --json").stdout).next_claim
    expect run_command("{command} --record") == CommandResult {
      stdout: """
        Claim 2, dated 2027-04-05

        Repayments
        Gift  Donor  Given        Amount  Top-up  Note
        G1    Ann    2021-06-01  1000.00  250.00  no declaration; too old to claim again
        G3    Cora   2022-04-05   400.00   25.00  partly refunded; too old to claim again
        G2    Ann    2022-04-06   200.00   50.00  no declaration

        Added 0.00, repaid 325.00: 325.00 to pay.

        About to become too old
        Gift  Donor  Given       Amount  At stake  Note
        G2    Ann    2022-04-06  200.00     50.00  needs a declaration and a claim by 2027-04-05

        """,
    }

    expect saved_claims()[1] == previewed
    expect previewed.repayments.map(line => line.note else "") == [
      "no declaration; too old to claim again",
      "partly refunded; too old to claim again",
      "no declaration",
    ]
  })
}
