// Files that are refused: first for how they're written, then for a fault in the records, and last
// for one in the past claims. A change that can't be made is in history.tests.
import json
import server/scenarios { CommandResult, run_command, write_file }
import /topup { Claim, Records }
import ../samples { cancellation, day, declaration, entry, gift }
import ./setup {
  edit_claims, edit_records, example_records, expect_refused, gift_aid, preview, record, refusal,
  with_example, with_files,
}

// The files are refused for a claim, for the history, and for a change to claim 1 or to its line
// for that gift.
fn expect_always_refused(message: Str, claimed_gift: Str = "G1") {
  expect_refused(message, each("", "--withdraw 1", "--reject 1 --gift {claimed_gift}"))
  expect run_command("{preview} --history") == refusal(1, message)
}

test "faulty input is refused, with the reason" with scenarios {
  with_example(() => {
    expect run_command("records typo --on 2027-01-09")
      == refusal(2, `"typo": no such file or folder`)
    expect run_command("records claims") == refusal(2, "--on is needed (see --help)")
    expect run_command("records claims --on 2026-04-29")
      == refusal(1, "the new claim can't be dated before claim 1")

    edit_records(`"G2"`, `"G1"`)
    expect run_command(preview) == refusal(1, "two gifts have the id G1")
    edit_records("25.50", "-1")
    expect run_command(preview)
      == refusal(1, `in the records file, "gifts[5].amount": can't be negative`)
    edit_records("25.50", "25.505")
    expect run_command(preview) == refusal(
      1,
      `in the records file, "gifts[5].amount": must have at most 2 digits after the point`,
    )
    edit_records("cancellations", "cancelations")
    expect run_command(preview) == refusal(
      1,
      "in the records file, line 27: cancelations isn't allowed here. Did you mean cancellations?",
    )

    write_file("records", example_records)
    write_file("claims", "")
    expect run_command(preview) == refusal(1, "in the claims file, must be JSON, but is empty")
  })
}

// If one of these were ignored, its gifts would be claimed or repaid a second time.
test "a misspelled or repeated field in the claims file is refused" with scenarios {
  with_example(() => {
    (from, to, reason) = each(
      (
        "additions",
        "aditions",
        `"[0]": line 5: aditions isn't allowed here. Did you mean additions?`,
      ),
      (
        `"number": 1,`,
        `"number": 1, "repayment": [],`,
        `"[0]": line 3: repayment isn't allowed here. Did you mean repayments?`,
      ),
      (
        `"amount": 15`,
        `"amount": 15, "repaid": 15`,
        `"[0].additions[1]": line 7: the name at column 37 isn't allowed here`,
      ),
      (`"number": 1,`, `"number": 1, "additions": [],`, `"[0].additions": appears twice`),
    )
    edit_claims(from, to)
    expect_refused("in the claims file, {reason}")
  })
}

// If one of these were ignored, gifts would be claimed that don't qualify.
test "a misspelled limit or end date is refused, however deep it is" with scenarios {
  with_example(() => {
    (from, to, reason) = each(
      (
        "yearly_benefit_limit",
        "yearly_benefits_limit",
        `"scheme.periods[0]": line 10: yearly_benefits_limit isn't allowed here. Did you mean yearly_benefit_limit?`,
      ),
      (
        `"donor": "Ann", "signed"`,
        `"covers_too": "2022-04-06", "donor": "Ann", "signed"`,
        `"declarations[0]": line 23: covers_too isn't allowed here. Did you mean covers_to?`,
      ),
    )
    edit_records(from, to)
    expect_refused("in the records file, {reason}")
  })
}

// A default for any of these would be a guess about money.
test "a field that's needed can't be left out" with scenarios {
  with_example(() => {
    (file, text, field) = each(
      ("claims", `"number": 1,`, "[0].number"),
      ("claims", `"date": "2026-04-30",`, "[0].date"),
      ("claims", `, "amount": 15`, "[0].additions[1].amount"),
      ("records", `"years_to_claim": 4,`, "scheme.years_to_claim"),
      ("records", `"tax_percent": 20,`, "scheme.periods[0].tax_percent"),
      ("records", `, "amount": 80`, "gifts[0].amount"),
      ("records", `"signed": "2026-11-30",`, "declarations[0].signed"),
      ("records", `, "covers_from": "2022-04-06"`, "declarations[0].covers_from"),
      ("records", `, "applies_from": "2025-09-10"`, "cancellations[0].applies_from"),
    )
    if file == "claims" { edit_claims(text, "") } else { edit_records(text, "") }
    expect_refused("in the {file} file, \"{field}\": is needed")
  })
}

// Either would match the gifts that have no donor, such as those from a collecting tin.
test "a declaration or a cancellation that names nobody is refused" with scenarios {
  with_example(() => {
    blank = each(`""`, `" "`, `"\u00a0\t"`, `"\u00ad \u200e"`)
    (list, donor, field) =
      each(("declarations", "Ann", "signed"), ("cancellations", "Dev", "received"))
    with_tin = example_records.replace(`"Bryn"`, blank)
    write_file("records", with_tin.replace("\"{donor}\", \"{field}\"", "{blank}, \"{field}\""))
    expect_refused("in the records file, \"{list}[0].donor\": can't be blank")
  })
}

test "each fault in the records is named" with scenarios {
  with_example(() => {
    (from, to, message) = each(
      (
        `"gift": "G3"`,
        `"gift": "g3"`,
        "a refund, benefit or past claim names gift g3, which isn't among the gifts",
      ),
      (
        `"Dev", "received"`,
        `"Dav", "received"`,
        "a cancellation names Dav, who has no declaration",
      ),
      (
        `"refunds": [`,
        `"disallowed": [{ "gift": "G7" }], "refunds": [`,
        "gift G7 is disallowed, but isn't among the gifts",
      ),
      ("2022-08-14", "2019-04-05", "gift G1 was given before the scheme's first period"),
      (
        `"G5", "amount": 100`,
        `"G5", "amount": 500.01`,
        "the refunds of gift G5 come to more than the gift",
      ),
      (
        `"refunds": [`,
        `"refunds": [{ "gift": "G5", "amount": 92233720368547758.07 }, `,
        "the amounts for gift G5 are too large to work with",
      ),
    )
    edit_records(from, to)
    expect_refused(message)
  })
}

test "a refund has to name its gift exactly" with scenarios {
  records = Records {
    scheme: gift_aid(),
    gifts: [gift("G1", "2026-05-01", 100, "Bryn")],
    declarations: [declaration("bryn", signed: "2026-05-01", from: "2026-05-01")],
    refunds: [entry("g1", 20)],
  }

  with_files(records, [], () => {
    expect_refused("a refund, benefit or past claim names gift g1, which isn't among the gifts")
  })
}

test "a cancellation whose name is on a gift, but on no declaration, is refused" with scenarios {
  records = Records {
    scheme: gift_aid(),
    gifts: [gift("G1", "2026-06-01", 100, "Ann Lee"), gift("G2", "2026-06-01", 100, "A Lee")],
    declarations: [declaration("Ann Lee", signed: "2026-04-06", from: "2026-04-06")],
    cancellations: [cancellation("A Lee", received: "2026-05-01", from: "2026-05-01")],
  }

  past = [Claim { number: 1, date: day("2026-07-01"), additions: [entry("G1", 25)] }]
  message = `a cancellation names "A Lee", who has no declaration`
  with_files(records, [], () => {
    expect_refused(message)
    write_file("claims", json.encode(past))
    expect_always_refused(message)
  })
}

test "each fault in the past claims is named" with scenarios {
  with_example(() => {
    (from, to, message) = each(
      ("additions", "repayments", "past claims repay more for gift G3 than they claimed"),
      (`"number": 1`, `"number": 2`, "expected past claim 1, but found claim 2"),
      ("2026-04-30", "2027-01-10", "the new claim can't be dated before claim 1"),
      (
        `"number": 1,`,
        `"number": 1, "rejected": [{ "gift": "G1", "on": "2026-05-01" }],`,
        "gift G1 has no line in claim 1 to reject",
      ),
    )
    edit_claims(from, to)
    expect_refused(message)
  })
}

test "a faulty rejection in the claims file is refused, whatever is asked" with scenarios {
  with_example(() => {
    rejection = `{ "gift": "G3", "on": "2026-05-01" }`
    edit_claims(`"number": 1,`, `"number": 1, "rejected": [` + "{rejection}, {rejection}],")
    expect_always_refused("gift G3 is already rejected in claim 1", claimed_gift: "G4")
  })
}

test "a past claim for a gift that's dated after it is refused" with scenarios {
  records = Records {
    scheme: gift_aid(),
    gifts: [gift("G1", "2026-06-01", 100, "Bob")],
    declarations: [declaration("Bob", signed: "2026-04-06", from: "2026-04-06")],
  }

  past = [
    Claim { number: 1, date: day("2026-06-01"), additions: [entry("G1", 0)] },
    Claim { number: 2, date: day("2022-07-01"), additions: [entry("G1", 25)] },
  ]

  with_files(records, past, () => {
    expect_always_refused("claim 2 has a line for gift G1, which is dated after that claim")
  })
}

test "a claim may be dated on its gift's day, and a line that's older may be dropped"
    with scenarios {
  records = Records {
    scheme: gift_aid(),
    gifts: [gift("G1", "2026-06-02", 100, "Bob"), gift("G2", "2026-06-01", 40, "Bob")],
    declarations: [declaration("Bob", signed: "2026-04-06", from: "2026-04-06")],
  }

  past = [
    Claim { number: 1, date: day("2026-06-01"), additions: [entry("G1", 25), entry("G2", 10)] },
  ]

  with_files(records, past, () => {
    expect_refused("claim 1 has a line for gift G1, which is dated after that claim")
    expect run_command("{preview} --withdraw 1").exit_code == 0
    expect run_command("{record} --reject 1 --gift G1") == CommandResult {
      stdout: """
        Claims
        Claim  Dated       Added  Repaid    Net  Note
        1      2026-06-01  35.00    0.00  10.00  rejected: G1

        Held 10.00.

        """,
    }

    expect run_command(preview) == CommandResult {
      stdout: """
        Claim 2, dated 2027-01-09

        Additions
        Gift  Donor  Given       Amount  Top-up  Note
        G1    Bob    2026-06-02  100.00   25.00  rejected in claim 1

        Added 25.00, repaid 0.00: 25.00 to receive.

        """,
    }
  })
}

test "too much repaid is named before a line that's older than its gift" with scenarios {
  records = Records {
    scheme: gift_aid(),
    gifts: [gift("G1", "2026-06-01", 100, "Bob"), gift("G2", "2026-08-01", 40, "Bob")],
    declarations: [declaration("Bob", signed: "2026-04-06", from: "2026-04-06")],
  }

  past = [
    Claim { number: 1, date: day("2026-05-01"), additions: [entry("G1", 25)] },
    Claim { number: 2, date: day("2026-09-01"), repayments: [entry("G2", 10)] },
  ]

  with_files(records, past, () => {
    expect_refused("past claims repay more for gift G2 than they claimed")
  })
}
