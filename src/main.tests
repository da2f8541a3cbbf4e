// These tests run the real main on a simulated machine.
import server/scenarios {
  CommandResult, check_all_or_nothing, check_concurrent, read_file, run_command, start_command,
  write_file,
}

const example_records: [u8] = embed "../example/records.json"
const example_claims: [u8] = embed "../example/claims.json"
const example_report: [u8] = embed "../example/expected.txt"

const preview = "records claims --on 2027-01-09"
const record = "records claims --on 2027-01-09 --record"

fn with_example(scene: fn()) {
  files = [("records", example_records), ("claims", example_claims)]
  scenarios.run(main, autostart: false, files: files, scene)
}

fn edit_records(from: Str, to: Str) { write_file("records", example_records.replace(from, to)) }

fn refusal(exit_code: u8, message: Str) -> CommandResult {
  CommandResult { exit_code, stderr: "topup: {message}\n" }
}

test "the example's claim is printed, and nothing is saved" with scenarios {
  with_example(() => {
    expect run_command(preview) == CommandResult { stdout: example_report.utf8_lossy() }
    expect read_file("claims") == example_claims.utf8_lossy()
  })
}

test "the options choose what's shown" with scenarios {
  with_example(() => {
    expect not run_command("{preview} --warn-days 85").stdout.contains("too old")
    expect run_command("{preview} --warn-days 86").stdout.contains("too old")
    expect run_command("records claims --on 2027-04-06 --explain").stdout
      .contains("G1    Ann    2022-08-14   80.00   20.00  qualifies, past its deadline\n")

    review = json.decode<Review>(run_command("{preview} --json").stdout)
    expect review.added == 26.37 and review.repaid == 65 and review.expiring.size == 2

    write_file("claims", "[]")
    expect run_command(preview).stdout.contains("Added 126.37, repaid 0.00: 126.37 to receive.\n")
  })
}

test "a name can't forge a line of the report" with scenarios {
  with_example(() => {
    edit_records("Bryn", `Bryn\nG9\u001b`)
    expect run_command(preview).stdout.contains("Bryn\u{fffd}G9\u{fffd}")
  })
}

test "faulty input is refused, with the reason" with scenarios {
  with_example(() => {
    expect run_command("records typo --on 2027-01-09")
      == refusal(2, `"typo": no such file or folder`)
    expect run_command("records claims") == refusal(2, "--on is needed (see --help)")
    expect run_command("records claims --on 2026-04-29")
      == refusal(1, "the new claim can't be dated before claim 1")

    edit_records(`"G2"`, `"G1"`)
    expect run_command(preview) == refusal(1, "two gifts have the id G1")
    edit_records("25.50", "-1")
    expect run_command(preview)
      == refusal(1, `in the records file, "gifts[5].amount": can't be negative`)
    edit_records("25.50", "25.505")
    expect run_command(preview) == refusal(
      1,
      `in the records file, "gifts[5].amount": must have at most 2 digits after the point`,
    )
    edit_records("cancellations", "cancelations")
    expect run_command(preview) == refusal(
      1,
      "in the records file, line 27: cancelations isn't allowed here. Did you mean cancellations?",
    )

    write_file("records", example_records)
    write_file("claims", "")
    expect run_command(preview) == refusal(1, "in the claims file, must be JSON, but is empty")
  })
}

fn saved_claims() -> List<Claim> {
  json.decode<List<Claim>>(read_file("claims") else panic("the claims file is never removed"))
}

test "a recorded claim is the one that was printed, and isn't made again" with scenarios {
  with_example(() => {
    past = saved_claims()
    previewed = json.decode<Review>(run_command("{preview} --json").stdout).next_claim
    expect run_command(record) == CommandResult { stdout: example_report.utf8_lossy() }
    expect saved_claims() == past + [previewed]
    expect run_command(record).stdout.starts_with("Nothing to claim or repay on 2027-01-09.\n")
    expect saved_claims() == past + [previewed]
  })
}

test "a refused run records nothing, and doesn't start a new history" with scenarios {
  with_example(() => {
    expect run_command("records typo --on 2027-01-09 --record")
      == refusal(2, `"typo": no such file or folder`)
    expect read_file("typo") is none
    edit_records(`"G2"`, `"G1"`)
    expect run_command(record) == refusal(1, "two gifts have the id G1")
    expect read_file("claims") == example_claims.utf8_lossy()
  })
}

test "a run whose output is lost says that its claim was recorded" with scenarios {
  with_example(() => {
    process = start_command(record)
    process.close_output()
    expect process.wait_for_exit(1m) == 3
    expect process.stderr().starts_with("topup: claim 2 is in the claims file, but output was lost")
    expect saved_claims().size == 2
  })
}

test "two runs at once act as if one ran after the other" with scenarios {
  with_example(() => check_concurrent(each(preview, record), each(preview, record)))
}

test "whatever fails, the claim is recorded whole or not at all" with scenarios {
  with_example(() => check_all_or_nothing(record, reads: [preview]))
}
