// These tests run the real main on a simulated machine.
import server/scenarios {
  CommandResult, check_all_or_nothing, check_concurrent, read_file, run_command, start_command,
  write_file,
}
import ./command/setup {
  edit_claims, edit_records, example_claims, example_records, example_report, expect_refused,
  preview, record, refusal, saved_claims, with_example,
}

test "the example's claim is printed, and nothing is saved" with scenarios {
  with_example(() => {
    expect run_command(preview) == CommandResult { stdout: example_report.utf8_lossy() }
    expect read_file("claims") == example_claims.utf8_lossy()
  })
}

test "the options choose what's shown" with scenarios {
  with_example(() => {
    expect not run_command("{preview} --warn-days 85").stdout.contains("too old")
    expect run_command("{preview} --warn-days 86").stdout.contains("too old")
    expect run_command("records claims --on 2027-04-06 --explain").stdout
      .contains("G1    Ann    2022-08-14   80.00   20.00  qualifies, past its deadline\n")

    review = json.decode<Review>(run_command("{preview} --json").stdout)
    expect review.added == 26.37 and review.repaid == 65 and review.expiring.size == 2

    write_file("claims", "[]")
    expect run_command(preview).stdout.contains("Added 126.37, repaid 0.00: 126.37 to receive.\n")
  })
}

test "JSON output is the same with --explain" with scenarios {
  with_example(() => {
    expect run_command("{preview} --json --explain") == run_command("{preview} --json")
  })
}

test "faulty input is refused, with the reason" with scenarios {
  with_example(() => {
    expect run_command("records typo --on 2027-01-09")
      == refusal(2, `"typo": no such file or folder`)
    expect run_command("records claims") == refusal(2, "--on is needed (see --help)")
    expect run_command("records claims --on 2026-04-29")
      == refusal(1, "the new claim can't be dated before claim 1")

    edit_records(`"G2"`, `"G1"`)
    expect run_command(preview) == refusal(1, "two gifts have the id G1")
    edit_records("25.50", "-1")
    expect run_command(preview)
      == refusal(1, `in the records file, "gifts[5].amount": can't be negative`)
    edit_records("25.50", "25.505")
    expect run_command(preview) == refusal(
      1,
      `in the records file, "gifts[5].amount": must have at most 2 digits after the point`,
    )
    edit_records("cancellations", "cancelations")
    expect run_command(preview) == refusal(
      1,
      "in the records file, line 27: cancelations isn't allowed here. Did you mean cancellations?",
    )

    write_file("records", example_records)
    write_file("claims", "")
    expect run_command(preview) == refusal(1, "in the claims file, must be JSON, but is empty")
  })
}

// If one of these were ignored, its gifts would be claimed or repaid a second time.
test "a misspelled or repeated field in the claims file is refused" with scenarios {
  with_example(() => {
    (from, to, reason) = each(
      (
        "additions",
        "aditions",
        `"[0]": line 5: aditions isn't allowed here. Did you mean additions?`,
      ),
      (
        `"number": 1,`,
        `"number": 1, "repayment": [],`,
        `"[0]": line 3: repayment isn't allowed here. Did you mean repayments?`,
      ),
      (
        `"amount": 15`,
        `"amount": 15, "repaid": 15`,
        `"[0].additions[1]": line 7: the name at column 37 isn't allowed here`,
      ),
      (`"number": 1,`, `"number": 1, "additions": [],`, `"[0].additions": appears twice`),
    )
    edit_claims(from, to)
    expect_refused("in the claims file, {reason}")
  })
}

// If one of these were ignored, gifts would be claimed that don't qualify.
test "a misspelled limit or end date is refused, however deep it is" with scenarios {
  with_example(() => {
    (from, to, reason) = each(
      (
        "yearly_benefit_limit",
        "yearly_benefits_limit",
        `"scheme.periods[0]": line 10: yearly_benefits_limit isn't allowed here. Did you mean yearly_benefit_limit?`,
      ),
      (
        `"donor": "Ann", "signed"`,
        `"covers_too": "2022-04-06", "donor": "Ann", "signed"`,
        `"declarations[0]": line 23: covers_too isn't allowed here. Did you mean covers_to?`,
      ),
    )
    edit_records(from, to)
    expect_refused("in the records file, {reason}")
  })
}

// A default for any of these would be a guess about money.
test "a field that's needed can't be left out" with scenarios {
  with_example(() => {
    (file, text, field) = each(
      ("claims", `"number": 1,`, "[0].number"),
      ("claims", `"date": "2026-04-30",`, "[0].date"),
      ("claims", `, "amount": 15`, "[0].additions[1].amount"),
      ("records", `"years_to_claim": 4,`, "scheme.years_to_claim"),
      ("records", `"tax_percent": 20,`, "scheme.periods[0].tax_percent"),
      ("records", `, "amount": 80`, "gifts[0].amount"),
      ("records", `"signed": "2026-11-30",`, "declarations[0].signed"),
      ("records", `, "covers_from": "2022-04-06"`, "declarations[0].covers_from"),
      ("records", `, "applies_from": "2025-09-10"`, "cancellations[0].applies_from"),
    )
    if file == "claims" { edit_claims(text, "") } else { edit_records(text, "") }
    expect_refused("in the {file} file, \"{field}\": is needed")
  })
}

// Either would match the gifts that have no donor, such as those from a collecting tin.
test "a declaration or a cancellation that names nobody is refused" with scenarios {
  with_example(() => {
    blank = each(`""`, `" "`, `"\u00a0\t"`, `"\u00ad \u200e"`)
    (list, donor, field) =
      each(("declarations", "Ann", "signed"), ("cancellations", "Dev", "received"))
    with_tin = example_records.replace(`"Bryn"`, blank)
    write_file("records", with_tin.replace("\"{donor}\", \"{field}\"", "{blank}, \"{field}\""))
    expect_refused("in the records file, \"{list}[0].donor\": can't be blank")
  })
}

test "each fault in the records is named" with scenarios {
  with_example(() => {
    (from, to, message) = each(
      (
        `"gift": "G3"`,
        `"gift": "g3"`,
        "a refund, benefit or past claim names gift g3, which isn't among the gifts",
      ),
      (
        `"Dev", "received"`,
        `"Dav", "received"`,
        "a cancellation names Dav, who has no declaration",
      ),
      (
        `"refunds": [`,
        `"disallowed": [{ "gift": "G7" }], "refunds": [`,
        "gift G7 is disallowed, but isn't among the gifts",
      ),
      ("2022-08-14", "2019-04-05", "gift G1 was given before the scheme's first period"),
      (
        `"G5", "amount": 100`,
        `"G5", "amount": 500.01`,
        "the refunds of gift G5 come to more than the gift",
      ),
      (
        `"refunds": [`,
        `"refunds": [{ "gift": "G5", "amount": 92233720368547758.07 }, `,
        "the amounts for gift G5 are too large to work with",
      ),
    )
    edit_records(from, to)
    expect_refused(message)
  })
}

test "each fault in the past claims is named" with scenarios {
  with_example(() => {
    (from, to, message) = each(
      ("additions", "repayments", "past claims repay more for gift G3 than they claimed"),
      (`"number": 1`, `"number": 2`, "expected past claim 1, but found claim 2"),
      ("2026-04-30", "2027-01-10", "the new claim can't be dated before claim 1"),
      (
        `"number": 1,`,
        `"number": 1, "rejected": [{ "gift": "G1", "on": "2026-05-01" }],`,
        "gift G1 has no line in claim 1 to reject",
      ),
    )
    edit_claims(from, to)
    expect_refused(message)
  })
}

test "a recorded claim is the one that was printed, and isn't made again" with scenarios {
  with_example(() => {
    past = saved_claims()
    previewed = json.decode<Review>(run_command("{preview} --json").stdout).next_claim
    expect run_command(record) == CommandResult { stdout: example_report.utf8_lossy() }
    expect saved_claims() == past + [previewed]
    expect run_command(record).stdout.starts_with("Nothing to claim or repay on 2027-01-09.\n")
    expect saved_claims() == past + [previewed]
  })
}

test "a claim that stands is printed and saved with no word of what became of it" with scenarios {
  with_example(() => {
    written = run_command("{record} --json").stdout + (read_file("claims") else "")
    expect not written.contains("withdrawn") and not written.contains("rejected")
  })
}

test "a claim that only repays, or only adds, is recorded once" with scenarios {
  with_example(() => {
    _ = run_command(record)
    past = saved_claims()
    (from, to, totals) = each(
      (`"G5", "amount": 100`, `"G5", "amount": 140`, "Added 0.00, repaid 10.00: 10.00 to pay.\n"),
      (
        `"G5", "amount": 100`,
        `"G5", "amount": 60`,
        "Added 10.00, repaid 0.00: 10.00 to receive.\n",
      ),
    )
    edit_records(from, to)
    previewed = json.decode<Review>(run_command("{preview} --json").stdout).next_claim
    expect run_command(record).stdout.contains(totals)
    expect saved_claims() == past + [previewed]
    expect run_command(record).stdout.starts_with("Nothing to claim or repay on 2027-01-09.\n")
    expect saved_claims() == past + [previewed]
  })
}

test "with nothing to claim, recording leaves the claims file exactly as it was" with scenarios {
  with_example(() => {
    write_file("claims", "[ ]")
    expect run_command("records claims --on 2020-01-01 --record")
      == CommandResult { stdout: "Nothing to claim or repay on 2020-01-01.\n" }
    expect read_file("claims") == "[ ]"
  })
}

test "recording prints just what the preview did, whatever the options" with scenarios {
  with_example(() => {
    options = each("--warn-days 85", "--warn-days 2000", "--explain", "--json --warn-days 0")
    previewed = run_command("{preview} {options}")
    expect previewed.exit_code == 0 and previewed.stdout != example_report.utf8_lossy()
    expect run_command("{record} {options}") == previewed
  })
}

test "a refused run records nothing, and doesn't start a new history" with scenarios {
  with_example(() => {
    expect run_command("records typo --on 2027-01-09 --record")
      == refusal(2, `"typo": no such file or folder`)
    expect read_file("typo") is none
    edit_records(`"G2"`, `"G1"`)
    expect run_command(record) == refusal(1, "two gifts have the id G1")
    expect read_file("claims") == example_claims.utf8_lossy()
  })
}

test "a run whose output is lost says that its claim was recorded" with scenarios {
  with_example(() => {
    process = start_command(record)
    process.close_output()
    expect process.wait_for_exit(1m) == 3
    expect process.stderr().starts_with("topup: claim 2 is in the claims file, but output was lost")
    expect saved_claims().size == 2
  })
}

test "a run whose output is lost doesn't speak of a claim that it didn't record" with scenarios {
  with_example(() => {
    command = each(preview, record)
    if command == record { _ = run_command(record) }
    past = saved_claims()
    process = start_command(command)
    process.close_output()
    expect process.wait_for_exit(1m) == 3
    expect process.stderr().starts_with("topup: output was lost")
    expect saved_claims() == past
  })
}

test "two runs at once act as if one ran after the other" with scenarios {
  with_example(() => check_concurrent(each(preview, record), each(preview, record)))
}

test "whatever fails, the claim is recorded whole or not at all" with scenarios {
  with_example(() => check_all_or_nothing(record, reads: [preview]))
}

const gift_aid = """
  "scheme": \{
    "year_ends": \{ "month": 4, "day": 5 },
    "years_to_claim": 4,
    "periods": [\{
      "from": "2019-04-06",
      "tax_percent": 20,
      "yearly_benefit_limit": 2500,
      "benefit_bands": [\{ "above": 0, "percent": 25 }, \{ "above": 100, "base": 25, "percent": 5 }]
    }]
  }
  """

// `fields` are all of the records' fields but the scheme.
fn write_files(fields: [Str], claims: Str) {
  write_file("records", "\{ {gift_aid}, {fields.join(" ")} }")
  write_file("claims", claims)
}

fn expect_wrong_options(options: Str, message: Str) {
  expect run_command("{preview} {options}") == refusal(2, "{message} (see --help)")
  expect read_file("claims") == example_claims.utf8_lossy()
}

test "options that don't go together are refused" with scenarios {
  with_example(() => {
    choices: List<Text> = ["--withdraw 1 --record", "--reject 1 --gift G3", "--history"]
    for at, first in choices {
      for second in choices[at + 1..] {
        expect_wrong_options(
          "{first} {second}",
          "--withdraw, --reject and --history can't be combined",
        )
      }

      for second in ["--json", "--explain"] {
        expect_wrong_options("{first} {second}", "--json and --explain are only for a new claim")
      }
    }
  })
}

test "two changes at once are refused, though a new claim may repeat an option" with scenarios {
  with_example(() => {
    expect_wrong_options("--withdraw 2 --withdraw 1 --record", "--withdraw was given twice")
    expect_wrong_options(
      "--reject 2 --gift G3 --reject 1 --gift G4 --record",
      "--reject was given twice",
    )
    expect run_command("--on 2020-01-01 {preview}") == run_command(preview)
  })
}

test "--history takes no --record, and --reject and --gift need each other" with scenarios {
  with_example(() => {
    expect_wrong_options("--history --record", "--history has nothing to record")
    options = each("--reject 1", "--gift G3 --record", "--withdraw 1 --gift G3 --record")
    expect_wrong_options(options, "--reject and --gift need each other")
  })
}

test "a run whose output is lost says whether its change was saved" with scenarios {
  with_example(() => {
    (command, message) = each(
      (preview, "topup: output was lost"),
      (record, "topup: the change is in the claims file, but output was lost"),
    )
    process = start_command("{command} --withdraw 1")
    process.close_output()
    expect process.wait_for_exit(1m) == 3 and process.stderr().starts_with(message)
    expect (saved_claims()[0].withdrawn is not none) == (command == record)
  })
}

test "a change and another run at once act as if one ran after the other" with scenarios {
  with_example(() => {
    change = each("{record} --withdraw 1", "{record} --reject 1 --gift G3")
    other = each(change, "{record} --reject 1 --gift G4", record, "{preview} --history")
    check_concurrent(change, other)
  })
}

test "whatever fails, a change is saved whole or not at all" with scenarios {
  with_example(() => {
    change = each("--withdraw 1", "--reject 1 --gift G3 --gift G4")
    check_all_or_nothing("{record} {change}", reads: ["{preview} --history"])
  })
}

test "a faulty rejection in the claims file is refused, whatever is asked" with scenarios {
  with_example(() => {
    rejection = `{ "gift": "G3", "on": "2026-05-01" }`
    edit_claims(`"number": 1,`, `"number": 1, "rejected": [` + "{rejection}, {rejection}],")
    message = "gift G3 is already rejected in claim 1"
    expect_refused(message, each("", "--withdraw 1", "--reject 1 --gift G4"))
    expect run_command("{preview} --history") == refusal(1, message)
  })
}

test "a refund has to name its gift exactly" with scenarios {
  with_example(() => {
    records = [
      `"gifts": [{"id": "G1", "donor": "Bryn", "date": "2026-05-01", "amount": 100}],`,
      `"declarations": [{"donor": "bryn", "signed": "2026-05-01", "covers_from": "2026-05-01"}],`,
      `"refunds": [{"gift": "g1", "amount": 20}]`,
    ]

    write_files(records, "[]")
    expect_refused("a refund, benefit or past claim names gift g1, which isn't among the gifts")
  })
}

// The files are refused for a claim, for the history, and for a change to claim 1 or its gift G1.
fn expect_always_refused(message: Str) {
  expect_refused(message, each("", "--withdraw 1", "--reject 1 --gift G1"))
  expect run_command("{preview} --history") == refusal(1, message)
}

test "a cancellation whose name is on a gift, but on no declaration, is refused" with scenarios {
  with_example(() => {
    records = [
      `"gifts": [{"id": "G1", "donor": "Ann Lee", "date": "2026-06-01", "amount": 100},`,
      `{"id": "G2", "donor": "A Lee", "date": "2026-06-01", "amount": 100}],`,
      `"declarations": [{"donor": "Ann Lee", "signed": "2026-04-06", "covers_from": "2026-04-06"}],`,
      `"cancellations": [{"donor": "A Lee", "received": "2026-05-01", "applies_from": "2026-05-01"}]`,
    ]

    message = `a cancellation names "A Lee", who has no declaration`
    write_files(records, "[]")
    expect_refused(message)
    write_file(
      "claims",
      `[{"number": 1, "date": "2026-07-01", "additions": [{"gift": "G1", "amount": 25}]}]`,
    )
    expect_always_refused(message)
  })
}

test "a past claim for a gift that's dated after it is refused" with scenarios {
  with_example(() => {
    write_files(
      [
        `"gifts": [{"id": "G1", "donor": "Bob", "date": "2026-06-01", "amount": 100}],`,
        `"declarations": [{"donor": "Bob", "signed": "2026-04-06", "covers_from": "2026-04-06"}]`,
      ],
      `[{"number": 1, "date": "2026-06-01", "additions": [{"gift": "G1", "amount": 0}]},`
        + `{"number": 2, "date": "2022-07-01", "additions": [{"gift": "G1", "amount": 25}]}]`,
    )
    expect_always_refused("claim 2 has a line for gift G1, which is dated after that claim")
  })
}

test "a claim may be dated on its gift's day, and a line that's older may be dropped"
    with scenarios {
  with_example(() => {
    write_files(
      [
        `"gifts": [{"id": "G1", "donor": "Bob", "date": "2026-06-02", "amount": 100},`,
        `{"id": "G2", "donor": "Bob", "date": "2026-06-01", "amount": 40}],`,
        `"declarations": [{"donor": "Bob", "signed": "2026-04-06", "covers_from": "2026-04-06"}]`,
      ],
      `[{"number": 1, "date": "2026-06-01",`
        + `"additions": [{"gift": "G1", "amount": 25}, {"gift": "G2", "amount": 10}]}]`,
    )
    expect_refused("claim 1 has a line for gift G1, which is dated after that claim")
    expect run_command("{preview} --withdraw 1").exit_code == 0
    expect run_command("{record} --reject 1 --gift G1") == CommandResult {
      stdout: """
        Claims
        Claim  Dated       Added  Repaid    Net  Note
        1      2026-06-01  35.00    0.00  10.00  rejected: G1

        Held 10.00.

        """,
    }

    expect run_command(preview) == CommandResult {
      stdout: """
        Claim 2, dated 2027-01-09

        Additions
        Gift  Donor  Given       Amount  Top-up  Note
        G1    Bob    2026-06-02  100.00   25.00  rejected in claim 1

        Added 25.00, repaid 0.00: 25.00 to receive.

        """,
    }
  })
}
