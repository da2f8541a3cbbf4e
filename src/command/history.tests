// The history, and withdrawing and rejecting, including the changes that can't be made.
import server/scenarios { CommandResult, read_file, run_command }
import /topup { Claim, Disallowance, Records }
import ../samples { day, declaration, entry, gift }
import ./setup {
  expect_refused, gift_aid, preview, printed, record, refusal, saved_claims, with_files,
}

// G1 was claimed, refunded and repaid, and G2 was claimed with it.
fn with_repaid_gift(scene: fn()) {
  records = Records {
    scheme: gift_aid(),
    gifts: [gift("G1", "2025-06-01", 100, "Ann"), gift("G2", "2026-02-01", 500, "Ann")],
    declarations: [declaration("Ann", signed: "2025-06-01", from: "2025-06-01")],
    refunds: [entry("G1", 100)],
  }

  past = [
    Claim { number: 1, date: day("2026-04-30"), additions: [entry("G1", 25), entry("G2", 125)] },
    Claim { number: 2, date: day("2026-10-01"), repayments: [entry("G1", 25)] },
  ]

  with_files(records, past, scene)
}

test "the history is printed whatever the date, and nothing is saved" with scenarios {
  with_repaid_gift(() => {
    before = read_file("claims")
    stdout = """
      Claims
      Claim  Dated        Added  Repaid     Net  Note
      1      2026-04-30  150.00    0.00  150.00  stands
      2      2026-10-01    0.00   25.00  -25.00  stands

      Held 125.00.

      """

    date = each("2027-01-09", "2026-01-01")
    expect run_command("records claims --on {date} --history") == CommandResult { stdout }
    expect read_file("claims") == before
  })
}

test "a claim that's dated tomorrow stops a new claim, but not the history" with scenarios {
  records = Records {
    scheme: gift_aid(),
    gifts: [gift("G1", "2026-06-01", 100, "Bob"), gift("G2", "2026-08-01", 40, "Bob")],
    declarations: [declaration("Bob", signed: "2026-04-06", from: "2026-04-06")],
  }

  past = [
    Claim { number: 1, date: day("2026-07-01"), additions: [entry("G1", 25)] },
    Claim { number: 2, date: day("2027-01-10"), additions: [entry("G2", 10)] },
  ]

  with_files(records, past, () => {
    expect_refused("the new claim can't be dated before claim 2")
    expect printed("--history") == """
      Claims
      Claim  Dated       Added  Repaid    Net  Note
      1      2026-07-01  25.00    0.00  25.00  stands
      2      2027-01-10  10.00    0.00  10.00  stands

      Held 35.00.

      """
  })
}

test "with no claims, the history is one line" with scenarios {
  records = Records { scheme: gift_aid(), gifts: [] }
  with_files(records, [], () => expect printed("--history") == "Held 0.00.\n")
}

test "a claim with a mistyped date is withdrawn, and its lines are made again" with scenarios {
  records = Records {
    scheme: gift_aid(),
    gifts: [
      gift("G1", "2022-08-14", 80, "Ann"),
      gift("G2", "2025-06-01", 100, "Cora"),
      gift("G3", "2026-02-01", 500, "Cora"),
    ],
    declarations: [
      declaration("Ann", signed: "2026-11-30", from: "2022-04-06"),
      declaration("Cora", signed: "2025-06-01", from: "2025-06-01"),
    ],
    refunds: [entry("G3", 100)],
  }

  past = [
    Claim { number: 1, date: day("2026-04-30"), additions: [entry("G2", 25), entry("G3", 125)] },
    Claim {
      number: 2,
      date: day("2072-01-09"),
      additions: [entry("G1", 20)],
      repayments: [entry("G3", 25)],
    },
  ]

  with_files(records, past, () => {
    table = """
      Claims
      Claim  Dated        Added  Repaid     Net  Note
      1      2026-04-30  150.00    0.00  150.00  stands
      2      2072-01-09   20.00   25.00    0.00  withdrawn on 2027-01-10

      Held 150.00.

      """

    command = "records claims --on 2027-01-10"
    before = read_file("claims")
    expect run_command("{command} --withdraw 2")
      == CommandResult { stdout: table + "Not saved: add --record.\n" }
    expect read_file("claims") == before
    expect run_command("{command} --withdraw 2 --record") == CommandResult { stdout: table }
    expect saved_claims() == [past[0], Claim { ..past[1], withdrawn: day("2027-01-10") }]
    expect run_command(command) == CommandResult {
      stdout: """
        Claim 3, dated 2027-01-10

        Additions
        Gift  Donor  Given       Amount  Top-up  Note
        G1    Ann    2022-08-14   80.00   20.00  first claim

        Repayments
        Gift  Donor  Given       Amount  Top-up  Note
        G3    Cora   2026-02-01  400.00   25.00  partly refunded

        Added 20.00, repaid 25.00: 5.00 to pay.

        About to become too old
        Gift  Donor  Given       Amount  At stake  Note
        G1    Ann    2022-08-14   80.00     20.00  send this claim by 2027-04-05

        """,
    }
  })
}

test "a withdrawal that can't be made is refused, and saves nothing" with scenarios {
  with_repaid_gift(() => {
    expect_refused("there's no claim 3", "--withdraw 3")
    expect_refused("there's no claim -1", "--withdraw -1")
    expect_refused("past claims repay more for gift G1 than they claimed", "--withdraw 1")
    _ = run_command("{record} --withdraw 2")
    expect_refused("claim 2 is already withdrawn", "--withdraw 2")
    expect run_command("records typo --on 2027-01-09 --record --withdraw 1")
      == refusal(2, `"typo": no such file or folder`)
    expect read_file("typo") is none
  })
}

test "rejected gifts are claimed again only if they qualify and are in time" with scenarios {
  records = Records {
    scheme: gift_aid(),
    gifts: [
      gift("G1", "2022-03-01", 40, "Ann"),
      gift("G2", "2022-08-14", 80, "Ann"),
      gift("G3", "2025-06-01", 100, "Ann"),
      gift("G4", "2022-09-10", 60, "Dev"),
      gift("G5", "2026-02-01", 500, "Ann"),
    ],
    declarations: [
      declaration("Ann", signed: "2022-03-01", from: "2022-03-01"),
      declaration("Dev", signed: "2022-09-10", from: "2022-09-10"),
    ],
    refunds: [entry("G3", 100)],
    disallowed: [Disallowance { gift: "G4", note: "paid by a company" }],
  }

  past = [
    Claim {
      number: 1,
      date: day("2026-03-30"),
      additions: [
        entry("G1", 10),
        entry("G2", 20),
        entry("G4", 15),
        entry("G3", 25),
        entry("G5", 125),
      ],
    },
  ]

  with_files(records, past, () => {
    table = """
      Claims
      Claim  Dated        Added  Repaid     Net  Note
      1      2026-03-30  195.00    0.00  125.00  rejected: G1, G2, G3, G4

      Held 125.00.

      """

    change = "--reject 1 --gift G4 --gift G2 --gift G1 --gift G3 --gift G2"
    before = read_file("claims")
    expect run_command("{preview} {change}")
      == CommandResult { stdout: table + "Not saved: add --record.\n" }
    expect read_file("claims") == before
    expect run_command("{record} {change}") == CommandResult { stdout: table }
    expect (read_file("claims") else "")
      .replace(" ", "")
      .replace("\n", "")
      .contains(`"rejected":[{"gift":"G4","on":"2027-01-09"},{"gift":"G2",`)
    expect run_command("{preview} --explain") == CommandResult {
      stdout: """
        Claim 2, dated 2027-01-09

        Additions
        Gift  Donor  Given       Amount  Top-up  Note
        G2    Ann    2022-08-14   80.00   20.00  rejected in claim 1

        Added 20.00, repaid 0.00: 20.00 to receive.

        About to become too old
        Gift  Donor  Given       Amount  At stake  Note
        G2    Ann    2022-08-14   80.00     20.00  send this claim by 2027-04-05

        All gifts
        Gift  Donor  Given       Amount   Earns  Note
        G1    Ann    2022-03-01   40.00   10.00  qualifies, past its deadline
        G2    Ann    2022-08-14   80.00   20.00  qualifies
        G4    Dev    2022-09-10   60.00    0.00  disallowed by the tax office
        G3    Ann    2025-06-01    0.00    0.00  refunded
        G5    Ann    2026-02-01  500.00  125.00  qualifies

        """,
    }
  })
}

test "if one gift can't be rejected, none is" with scenarios {
  with_repaid_gift(() => {
    expect_refused(
      "past claims repay more for gift G1 than they claimed",
      "--reject 1 --gift G2 --gift G1",
    )
    expect_refused("gift G2 has no line in claim 2 to reject", "--reject 2 --gift G1 --gift G2")
    _ = run_command("{record} --reject 1 --gift G2")
    expect_refused("gift G2 is already rejected in claim 1", "--reject 1 --gift G2")
  })
}
