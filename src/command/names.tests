// Which names are the same donor, and how a name is printed. Gift ids are matched exactly.
import json
import server/scenarios { CommandResult, read_file, run_command }
import /topup { Claim, Records, Review }
import ../samples { cancellation, day, declaration, entry, gift }
import ./setup {
  edit_records, example_report, gift_aid, preview, printed, record, with_example, with_files,
}

test "a gift finds its declaration despite capitals and spacing, and is shown as written"
    with scenarios {
  records = Records {
    scheme: gift_aid(),
    gifts: [
      gift("G1", "2022-08-14", 80, "ANN LEE"),
      gift("G2", "2025-06-01", 100, "Ann Lee"),
      gift("G3", "2026-02-01", 25.5, " ann  lee "),
      gift("G4", "2026-05-01", 40, "SIÂN REES"),
    ],
    declarations: [
      declaration("Ann Lee", signed: "2026-11-30", from: "2022-04-06"),
      declaration("Siân Rees", signed: "2026-05-01", from: "2026-05-01"),
    ],
  }

  with_files(records, [], () => {
    expect printed() == """
      Claim 1, dated 2027-01-09

      Additions
      Gift  Donor       Given       Amount  Top-up  Note
      G1    ANN LEE     2022-08-14   80.00   20.00  first claim
      G2    Ann Lee     2025-06-01  100.00   25.00  first claim
      G3     ann  lee   2026-02-01   25.50    6.37  first claim
      G4    SIÂN REES   2026-05-01   40.00   10.00  first claim

      Added 61.37, repaid 0.00: 61.37 to receive.

      About to become too old
      Gift  Donor    Given       Amount  At stake  Note
      G1    ANN LEE  2022-08-14   80.00     20.00  send this claim by 2027-04-05

      """

    review = json.decode<Review>(printed("--json"))
    expect review.findings.map(finding => finding.gift.donor)
      == ["ANN LEE", "Ann Lee", " ann  lee ", "SIÂN REES"]
  })
}

test "a declaration that's spaced another way keeps its dates, and gifts their deadlines"
    with scenarios {
  records = Records {
    scheme: gift_aid(),
    gifts: [
      gift("G1", "2021-03-01", 20, "Dev Rao"),
      gift("G2", "2022-03-01", 40, "Dev Rao"),
      gift("G3", "2022-09-10", 60, "Dev Rao"),
      gift("G4", "2022-12-31", 80, "Dev Rao"),
      gift("G5", "2023-01-01", 100, "Dev Rao"),
    ],
    declarations: [
      declaration("DEV\u{a0}\tRAO ", signed: "2026-12-01", from: "2021-04-06", to: "2022-12-31"),
    ],
  }

  with_files(records, [], () => {
    expect printed("--explain") == """
      Claim 1, dated 2027-01-09

      Additions
      Gift  Donor    Given       Amount  Top-up  Note
      G3    Dev Rao  2022-09-10   60.00   15.00  first claim
      G4    Dev Rao  2022-12-31   80.00   20.00  first claim

      Added 35.00, repaid 0.00: 35.00 to receive.

      About to become too old
      Gift  Donor    Given       Amount  At stake  Note
      G3    Dev Rao  2022-09-10   60.00     15.00  send this claim by 2027-04-05
      G4    Dev Rao  2022-12-31   80.00     20.00  send this claim by 2027-04-05
      G5    Dev Rao  2023-01-01  100.00     25.00  needs a declaration and a claim by 2027-04-05

      All gifts
      Gift  Donor    Given       Amount  Earns  Note
      G1    Dev Rao  2021-03-01   20.00   0.00  no declaration, past its deadline
      G2    Dev Rao  2022-03-01   40.00  10.00  qualifies, past its deadline
      G3    Dev Rao  2022-09-10   60.00  15.00  qualifies
      G4    Dev Rao  2022-12-31   80.00  20.00  qualifies
      G5    Dev Rao  2023-01-01  100.00   0.00  no declaration

      """
  })
}

test "a gift that was repaid over a stray space is claimed again" with scenarios {
  records = Records {
    scheme: gift_aid(),
    gifts: [
      gift("G1", "2025-06-01", 100, "CORA HUGHES"),
      gift("G2", "2026-02-01", 500, "Cora Hughes "),
    ],
    declarations: [declaration("Cora Hughes", signed: "2025-06-01", from: "2025-06-01")],
  }

  past = [
    Claim { number: 1, date: day("2026-04-30"), additions: [entry("G1", 25), entry("G2", 125)] },
    Claim { number: 2, date: day("2026-10-01"), repayments: [entry("G2", 125)] },
  ]

  with_files(records, past, () => {
    expect printed() == """
      Claim 3, dated 2027-01-09

      Additions
      Gift  Donor         Given       Amount  Top-up  Note
      G2    Cora Hughes   2026-02-01  500.00  125.00  qualifies again

      Added 125.00, repaid 0.00: 125.00 to receive.

      """
  })
}

test "a claimed gift is kept though its name has a separate accent or an invisible character"
    with scenarios {
  name = each("Sia\u{302}n Rees", "Siân\u{200b} Rees")
  records = Records {
    scheme: gift_aid(),
    gifts: [gift("G1", "2026-06-01", 100, name)],
    declarations: [declaration("Siân Rees", signed: "2026-04-06", from: "2026-04-06")],
  }

  past = [Claim { number: 1, date: day("2026-07-01"), additions: [entry("G1", 25)] }]
  with_files(records, past, () => expect printed() == "Nothing to claim or repay on 2027-01-09.\n")
}

test "a cancellation counts however its name is written, and isn't rewritten" with scenarios {
  with_example(() => {
    edit_records(`"Dev", "received"`, `"\u00a0DEV", "received"`)
    before = read_file("records")
    expect run_command(record) == CommandResult { stdout: example_report.utf8_lossy() }
    expect read_file("records") == before
  })
}

test "cancellations and the yearly limit follow a name however its accents are typed"
    with scenarios {
  records = Records {
    scheme: gift_aid(),
    gifts: [
      gift("G1", "2026-06-01", 100, "Siân Rees"),
      gift("G2", "2026-06-01", 50_000, "Zoë Hart"),
      gift("G3", "2026-09-01", 1000, "ZOE\u{308} HART"),
    ],
    declarations: [
      declaration("Siân Rees", signed: "2026-04-06", from: "2026-04-06"),
      declaration("Zoë Ha\u{ad}rt", signed: "2026-04-06", from: "2026-04-06"),
    ],
    cancellations: [cancellation("SIA\u{302}N REES", received: "2026-05-01", from: "2026-05-01")],
    benefits: [entry("G2", 2500), entry("G3", 50)],
  }

  with_files(records, [], () => {
    expect printed("--explain") == """
      Claim 1, dated 2027-01-09

      Additions
      Gift  Donor     Given         Amount    Top-up  Note
      G2    Zoë Hart  2026-06-01  50000.00  12500.00  first claim

      Added 12500.00, repaid 0.00: 12500.00 to receive.

      All gifts
      Gift  Donor      Given         Amount     Earns  Note
      G1    Siân Rees  2026-06-01    100.00      0.00  declaration canceled
      G2    Zoë Hart   2026-06-01  50000.00  12500.00  qualifies
      G3    ZOE\u{308} HART   2026-09-01   1000.00      0.00  benefits over the yearly limit

      """
  })
}

test "a name that differs in any other way, or is blank, has no declaration" with scenarios {
  records = Records {
    scheme: gift_aid(),
    gifts: [
      gift("G1", "2026-05-01", 10, "AnnLee"),
      gift("G2", "2026-05-02", 10, "A. Lee"),
      gift("G3", "2026-05-03", 10, "Lee Ann"),
      gift("G4", "2026-05-04", 10, "Ann-Lee"),
      gift("G5", "2026-05-05", 10, "Sian Rees"),
      gift("G6", "2026-05-06", 10, "  "),
      gift("G7", "2026-05-07", 10, "siân rees"),
    ],
    declarations: [
      declaration("Ann Lee", signed: "2026-04-06", from: "2026-04-06"),
      declaration("Siân Rees", signed: "2026-04-06", from: "2026-04-06"),
    ],
  }

  with_files(records, [], () => {
    expect printed("--explain") == """
      Claim 1, dated 2027-01-09

      Additions
      Gift  Donor      Given       Amount  Top-up  Note
      G7    siân rees  2026-05-07   10.00    2.50  first claim

      Added 2.50, repaid 0.00: 2.50 to receive.

      All gifts
      Gift  Donor      Given       Amount  Earns  Note
      G1    AnnLee     2026-05-01   10.00   0.00  no declaration
      G2    A. Lee     2026-05-02   10.00   0.00  no declaration
      G3    Lee Ann    2026-05-03   10.00   0.00  no declaration
      G4    Ann-Lee    2026-05-04   10.00   0.00  no declaration
      G5    Sian Rees  2026-05-05   10.00   0.00  no declaration
      G6               2026-05-06   10.00   0.00  no declaration
      G7    siân rees  2026-05-07   10.00   2.50  qualifies

      """
  })
}

test "a gift that has no donor is accepted, and isn't claimed" with scenarios {
  with_example(() => {
    edit_records(`"G6", "donor": "Ann"`, `"G6", "donor": ""`)
    expect run_command(preview).stdout.contains("Added 20.00, repaid 65.00: 45.00 to pay.\n")
  })
}

test "gift ids that differ in capitals are different gifts" with scenarios {
  records = Records {
    scheme: gift_aid(),
    gifts: [gift("G1", "2026-05-01", 100, "Bryn"), gift("g1", "2026-05-01", 40, "BRYN")],
    declarations: [declaration("bryn", signed: "2026-05-01", from: "2026-05-01")],
    refunds: [entry("g1", 20)],
  }

  with_files(records, [], () => {
    expect printed() == """
      Claim 1, dated 2027-01-09

      Additions
      Gift  Donor  Given       Amount  Top-up  Note
      G1    Bryn   2026-05-01  100.00   25.00  first claim
      g1    BRYN   2026-05-01   20.00    5.00  first claim

      Added 30.00, repaid 0.00: 30.00 to receive.

      """
  })
}

test "a name is printed as it's written, but with a space for a tab" with scenarios {
  records = Records {
    scheme: gift_aid(),
    gifts: [
      gift("G1", "2026-06-01", 100, "Sia\u{302}n Rees"),
      gift("G2", "2026-06-02", 40, "Ann\u{200b} Lee"),
      gift("G3", "2026-06-03", 20, "Ann\tLee"),
      gift("G4", "2026-06-04", 10, "Ann\u{200b}Lee"),
      gift("G5", "2026-06-05", 10, "Sian Rees"),
      gift("G6", "2026-06-06", 10, "STRAUSS"),
      gift("G7", "2026-06-07", 10, "ALİ"),
      gift("G8", "2026-06-08", 10, "YILMAZ"),
    ],
    declarations: [
      declaration("Siân Rees", signed: "2026-04-06", from: "2026-04-06"),
      declaration("\u{feff}Ann Lee", signed: "2026-04-06", from: "2026-04-06"),
      declaration("Strauß", signed: "2026-04-06", from: "2026-04-06"),
      declaration("Ali", signed: "2026-04-06", from: "2026-04-06"),
      declaration("Yılmaz", signed: "2026-04-06", from: "2026-04-06"),
    ],
  }

  past = [Claim { number: 1, date: day("2026-07-01"), additions: [entry("G1", 25)] }]

  with_files(records, past, () => {
    expect printed("--explain") == """
      Claim 2, dated 2027-01-09

      Additions
      Gift  Donor    Given       Amount  Top-up  Note
      G2    Ann\u{200b} Lee  2026-06-02   40.00   10.00  first claim
      G3    Ann Lee  2026-06-03   20.00    5.00  first claim

      Added 15.00, repaid 0.00: 15.00 to receive.

      All gifts
      Gift  Donor      Given       Amount  Earns  Note
      G1    Sia\u{302}n Rees  2026-06-01  100.00  25.00  qualifies
      G2    Ann\u{200b} Lee    2026-06-02   40.00  10.00  qualifies
      G3    Ann Lee    2026-06-03   20.00   5.00  qualifies
      G4    Ann\u{200b}Lee     2026-06-04   10.00   0.00  no declaration
      G5    Sian Rees  2026-06-05   10.00   0.00  no declaration
      G6    STRAUSS    2026-06-06   10.00   0.00  no declaration
      G7    ALİ        2026-06-07   10.00   0.00  no declaration
      G8    YILMAZ     2026-06-08   10.00   0.00  no declaration

      """

    expect printed("--json").contains(`"donor": "Ann\tLee"`)
  })
}

test "a name can't forge a line of the report" with scenarios {
  with_example(() => {
    edit_records("Bryn", `Bryn\nG9\u001b`)
    expect run_command(preview).stdout.contains("Bryn\u{fffd}G9\u{fffd}")
  })
}
