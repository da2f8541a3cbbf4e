// What --record saves, even if the output is lost, another run is at work or the machine fails.
import json
import server/scenarios {
  CommandResult, check_all_or_nothing, check_concurrent, read_file, run_command, start_command,
  write_file,
}
import /topup { Review }
import ./setup {
  edit_records, example_claims, example_report, preview, record, refusal, saved_claims,
  with_example,
}

test "a recorded claim is the one that was printed, and isn't made again" with scenarios {
  with_example(() => {
    past = saved_claims()
    previewed = json.decode<Review>(run_command("{preview} --json").stdout).next_claim
    expect run_command(record) == CommandResult { stdout: example_report.utf8_lossy() }
    expect saved_claims() == past + [previewed]
    expect run_command(record).stdout.starts_with("Nothing to claim or repay on 2027-01-09.\n")
    expect saved_claims() == past + [previewed]
  })
}

test "a claim that stands is printed and saved with no word of what became of it" with scenarios {
  with_example(() => {
    written = run_command("{record} --json").stdout + (read_file("claims") else "")
    expect not written.contains("withdrawn") and not written.contains("rejected")
  })
}

test "a claim that only repays, or only adds, is recorded once" with scenarios {
  with_example(() => {
    _ = run_command(record)
    past = saved_claims()
    (from, to, totals) = each(
      (`"G5", "amount": 100`, `"G5", "amount": 140`, "Added 0.00, repaid 10.00: 10.00 to pay.\n"),
      (
        `"G5", "amount": 100`,
        `"G5", "amount": 60`,
        "Added 10.00, repaid 0.00: 10.00 to receive.\n",
      ),
    )
    edit_records(from, to)
    previewed = json.decode<Review>(run_command("{preview} --json").stdout).next_claim
    expect run_command(record).stdout.contains(totals)
    expect saved_claims() == past + [previewed]
    expect run_command(record).stdout.starts_with("Nothing to claim or repay on 2027-01-09.\n")
    expect saved_claims() == past + [previewed]
  })
}

test "with nothing to claim, recording leaves the claims file exactly as it was" with scenarios {
  with_example(() => {
    write_file("claims", "[ ]")
    expect run_command("records claims --on 2020-01-01 --record")
      == CommandResult { stdout: "Nothing to claim or repay on 2020-01-01.\n" }
    expect read_file("claims") == "[ ]"
  })
}

test "recording prints just what the preview did, whatever the options" with scenarios {
  with_example(() => {
    options = each("--warn-days 85", "--warn-days 2000", "--explain", "--json --warn-days 0")
    previewed = run_command("{preview} {options}")
    expect previewed.exit_code == 0 and previewed.stdout != example_report.utf8_lossy()
    expect run_command("{record} {options}") == previewed
  })
}

test "a refused run records nothing, and doesn't start a new history" with scenarios {
  with_example(() => {
    expect run_command("records typo --on 2027-01-09 --record")
      == refusal(2, `"typo": no such file or folder`)
    expect read_file("typo") is none
    edit_records(`"G2"`, `"G1"`)
    expect run_command(record) == refusal(1, "two gifts have the id G1")
    expect read_file("claims") == example_claims.utf8_lossy()
  })
}

test "a run whose output is lost says that its claim was recorded" with scenarios {
  with_example(() => {
    process = start_command(record)
    process.close_output()
    expect process.wait_for_exit(1m) == 3
    expect process.stderr().starts_with("topup: claim 2 is in the claims file, but output was lost")
    expect saved_claims().size == 2
  })
}

test "a run whose output is lost doesn't speak of a claim that it didn't record" with scenarios {
  with_example(() => {
    command = each(preview, record)
    if command == record { _ = run_command(record) }
    past = saved_claims()
    process = start_command(command)
    process.close_output()
    expect process.wait_for_exit(1m) == 3
    expect process.stderr().starts_with("topup: output was lost")
    expect saved_claims() == past
  })
}

test "a run whose output is lost says whether its change was saved" with scenarios {
  with_example(() => {
    (command, message) = each(
      (preview, "topup: output was lost"),
      (record, "topup: the change is in the claims file, but output was lost"),
    )
    process = start_command("{command} --withdraw 1")
    process.close_output()
    expect process.wait_for_exit(1m) == 3 and process.stderr().starts_with(message)
    expect (saved_claims()[0].withdrawn is not none) == (command == record)
  })
}

test "two runs at once act as if one ran after the other" with scenarios {
  with_example(() => check_concurrent(each(preview, record), each(preview, record)))
}

test "a change and another run at once act as if one ran after the other" with scenarios {
  with_example(() => {
    change = each("{record} --withdraw 1", "{record} --reject 1 --gift G3")
    other = each(change, "{record} --reject 1 --gift G4", record, "{preview} --history")
    check_concurrent(change, other)
  })
}

test "whatever fails, the claim is recorded whole or not at all" with scenarios {
  with_example(() => check_all_or_nothing(record, reads: [preview]))
}

test "whatever fails, a change is saved whole or not at all" with scenarios {
  with_example(() => {
    change = each("--withdraw 1", "--reject 1 --gift G3 --gift G4")
    check_all_or_nothing("{record} {change}", reads: ["{preview} --history"])
  })
}
