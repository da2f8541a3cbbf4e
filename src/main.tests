// The command's options. Its other tests are in command/, with a file for each subject.
import server/scenarios { CommandResult, read_file, run_command, write_file }
import ./command/setup {
  example_claims, example_report, gift_aid, preview, printed, refusal, with_example, with_files,
}
import ./samples { declaration, entry, gift }

fn expect_wrong_options(options: Str, message: Str) {
  expect run_command("{preview} {options}") == refusal(2, "{message} (see --help)")
  expect read_file("claims") == example_claims.utf8_lossy()
}

test "the example's claim is printed, and nothing is saved" with scenarios {
  with_example(() => {
    expect run_command(preview) == CommandResult { stdout: example_report.utf8_lossy() }
    expect read_file("claims") == example_claims.utf8_lossy()
  })
}

test "the options choose what's shown" with scenarios {
  with_example(() => {
    expect not run_command("{preview} --warn-days 85").stdout.contains("too old")
    expect run_command("{preview} --warn-days 86").stdout.contains("too old")
    expect run_command("records claims --on 2027-04-06 --explain").stdout
      .contains("G1    Ann    2022-08-14   80.00   20.00  qualifies, past its deadline\n")

    review = json.decode<Review>(run_command("{preview} --json").stdout)
    expect review.added == 26.37 and review.repaid == 65 and review.expiring.size == 2

    write_file("claims", "[]")
    expect run_command(preview).stdout.contains("Added 126.37, repaid 0.00: 126.37 to receive.\n")
  })
}

test "the JSON has the whole review" with scenarios {
  records = Records {
    scheme: gift_aid(),
    gifts: [gift("G1", "2022-06-01", 100, "Ann")],
    declarations: [declaration("Ann", signed: "2026-12-01", from: "2022-04-06")],
    refunds: [entry("G1", 20)],
    benefits: [entry("G1", 5)],
  }

  with_files(records, [], () => {
    expect printed("--json") == """
      \{
        "next_claim": \{
          "number": 1,
          "date": "2027-01-09",
          "additions": [
            \{
              "gift": "G1",
              "amount": 20.00,
              "note": "first claim"
            }
          ],
          "repayments": []
        },
        "added": 20.00,
        "repaid": 0.00,
        "expiring": [
          \{
            "gift": \{
              "id": "G1",
              "donor": "Ann",
              "date": "2022-06-01",
              "amount": 100.00
            },
            "deadline": "2027-04-05",
            "at_stake": 20.00,
            "verdict": "qualifies"
          }
        ],
        "at_risk": [],
        "findings": [
          \{
            "gift": \{
              "id": "G1",
              "donor": "Ann",
              "date": "2022-06-01",
              "amount": 100.00
            },
            "kept": 80.00,
            "benefits": 5.00,
            "top_up": 20.00,
            "full_top_up": 25.00,
            "verdict": "qualifies",
            "deadline": "2027-04-05"
          }
        ]
      }

      """
  })
}

test "JSON output is the same with --explain" with scenarios {
  with_example(() => {
    expect run_command("{preview} --json --explain") == run_command("{preview} --json")
  })
}

test "options that don't go together are refused" with scenarios {
  with_example(() => {
    choices: List<Text> = ["--withdraw 1 --record", "--reject 1 --gift G3", "--history"]
    for at, first in choices {
      for second in choices[at + 1..] {
        expect_wrong_options(
          "{first} {second}",
          "--withdraw, --reject and --history can't be combined",
        )
      }

      for second in ["--json", "--explain"] {
        expect_wrong_options("{first} {second}", "--json and --explain are only for a new claim")
      }
    }
  })
}

test "two changes at once are refused, though a new claim may repeat an option" with scenarios {
  with_example(() => {
    expect_wrong_options("--withdraw 2 --withdraw 1 --record", "--withdraw was given twice")
    expect_wrong_options(
      "--reject 2 --gift G3 --reject 1 --gift G4 --record",
      "--reject was given twice",
    )
    expect run_command("--on 2020-01-01 {preview}") == run_command(preview)
  })
}

test "--history takes no --record, and --reject and --gift need each other" with scenarios {
  with_example(() => {
    expect_wrong_options("--history --record", "--history has nothing to record")
    options = each("--reject 1", "--gift G3 --record", "--withdraw 1 --gift G3 --record")
    expect_wrong_options(options, "--reject and --gift need each other")
  })
}
