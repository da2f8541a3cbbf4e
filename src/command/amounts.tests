// What a claim adds and repays for each gift, and the reasons that it gives.
import server/scenarios
import /topup { Claim, Period, Records, Scheme }
import ../samples { cancellation, day, declaration, entry, gift }
import ./setup { gift_aid, printed, with_files }

test "each gift earns at the rate of its own day, rounded down to the penny" with scenarios {
  terms = gift_aid().periods[0]
  periods = [Period { ..terms, tax_percent: 22 }, Period { ..terms, from: day("2025-04-06") }]
  records = Records {
    scheme: Scheme { ..gift_aid(), periods },
    gifts: [
      gift("G1", "2025-04-05", 78, "Ann"),
      gift("G2", "2025-04-06", 78, "Ann"),
      gift("G3", "2025-05-01", 9.99, "Ann"),
      gift("G4", "2025-05-02", 0.03, "Ann"),
    ],
    declarations: [declaration("Ann", signed: "2026-12-01", from: "2025-01-01")],
  }

  with_files(records, [], () => {
    expect printed("--explain") == """
      Claim 1, dated 2027-01-09

      Additions
      Gift  Donor  Given       Amount  Top-up  Note
      G1    Ann    2025-04-05   78.00   22.00  first claim
      G2    Ann    2025-04-06   78.00   19.50  first claim
      G3    Ann    2025-05-01    9.99    2.49  first claim

      Added 43.99, repaid 0.00: 43.99 to receive.

      All gifts
      Gift  Donor  Given       Amount  Earns  Note
      G1    Ann    2025-04-05   78.00  22.00  qualifies
      G2    Ann    2025-04-06   78.00  19.50  qualifies
      G3    Ann    2025-05-01    9.99   2.49  qualifies
      G4    Ann    2025-05-02    0.03   0.00  qualifies

      """
  })
}

test "benefits may equal the limit on what's kept of a gift, but not exceed it" with scenarios {
  records = Records {
    scheme: gift_aid(),
    gifts: [
      gift("G1", "2026-05-01", 100, "Ann"),
      gift("G2", "2026-05-02", 100, "Ann"),
      gift("G3", "2026-05-03", 200, "Ann"),
      gift("G4", "2026-05-04", 200, "Ann"),
    ],
    declarations: [declaration("Ann", signed: "2026-04-06", from: "2026-04-06")],
    benefits: [entry("G1", 25), entry("G2", 25.01), entry("G3", 30), entry("G4", 30)],
    refunds: [entry("G4", 0.2)],
  }

  past = [Claim { number: 1, date: day("2026-07-01"), additions: [entry("G4", 50)] }]

  with_files(records, past, () => {
    expect printed("--explain") == """
      Claim 2, dated 2027-01-09

      Additions
      Gift  Donor  Given       Amount  Top-up  Note
      G1    Ann    2026-05-01  100.00   25.00  first claim
      G3    Ann    2026-05-03  200.00   50.00  first claim

      Repayments
      Gift  Donor  Given       Amount  Top-up  Note
      G4    Ann    2026-05-04  199.80   50.00  benefits over the limit for the gift

      Added 75.00, repaid 50.00: 25.00 to receive.

      All gifts
      Gift  Donor  Given       Amount  Earns  Note
      G1    Ann    2026-05-01  100.00  25.00  qualifies
      G2    Ann    2026-05-02  100.00   0.00  benefits over the limit for the gift
      G3    Ann    2026-05-03  200.00  50.00  qualifies
      G4    Ann    2026-05-04  199.80   0.00  benefits over the limit for the gift

      """
  })
}

test "a cancellation ends a declaration signed that day, but not the next" with scenarios {
  records = Records {
    scheme: gift_aid(),
    gifts: [gift("G1", "2026-06-01", 100, "Ann"), gift("G2", "2026-06-01", 40, "Bryn")],
    declarations: [
      declaration("Ann", signed: "2026-05-01", from: "2026-05-01"),
      declaration("Bryn", signed: "2026-05-02", from: "2026-05-01"),
    ],
    cancellations: [
      cancellation("Ann", received: "2026-05-01", from: "2026-05-01"),
      cancellation("Bryn", received: "2026-05-01", from: "2026-05-01"),
    ],
  }

  with_files(records, [], () => {
    expect printed("--explain") == """
      Claim 1, dated 2027-01-09

      Additions
      Gift  Donor  Given       Amount  Top-up  Note
      G2    Bryn   2026-06-01   40.00   10.00  first claim

      Added 10.00, repaid 0.00: 10.00 to receive.

      All gifts
      Gift  Donor  Given       Amount  Earns  Note
      G1    Ann    2026-06-01  100.00   0.00  declaration canceled
      G2    Bryn   2026-06-01   40.00  10.00  qualifies

      """
  })
}

test "a past claim that took too much or too little is corrected by the difference" with scenarios {
  records = Records {
    scheme: gift_aid(),
    gifts: [
      gift("G1", "2026-05-01", 100, "Ann"),
      gift("G2", "2026-05-02", 100, "Ann"),
      gift("G3", "2026-05-03", 0, "Ann"),
      gift("G4", "2027-01-10", 40, "Ann"),
    ],
    declarations: [declaration("Ann", signed: "2026-04-06", from: "2026-04-06")],
  }

  past = [
    Claim {
      number: 1,
      date: day("2026-07-01"),
      additions: [entry("G1", 20), entry("G2", 30), entry("G3", 15)],
    },
  ]

  with_files(records, past, () => {
    expect printed("--explain") == """
      Claim 2, dated 2027-01-09

      Additions
      Gift  Donor  Given       Amount  Top-up  Note
      G1    Ann    2026-05-01  100.00    5.00  too little was claimed

      Repayments
      Gift  Donor  Given       Amount  Top-up  Note
      G2    Ann    2026-05-02  100.00    5.00  too much was claimed
      G3    Ann    2026-05-03    0.00   15.00  nothing was given

      Added 5.00, repaid 20.00: 15.00 to pay.

      All gifts
      Gift  Donor  Given       Amount  Earns  Note
      G1    Ann    2026-05-01  100.00  25.00  qualifies
      G2    Ann    2026-05-02  100.00  25.00  qualifies
      G3    Ann    2026-05-03    0.00   0.00  nothing was given
      G4    Ann    2027-01-10   40.00   0.00  dated in the future

      """
  })
}
