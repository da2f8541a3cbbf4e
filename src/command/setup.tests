// Helpers for the tests that run the real main on a simulated machine. Those of the options are in
// ../main.tests, and the others are in this folder, with a file for each subject.
//
// A test starts either `with_example` or `with_files` of its own. Both put the records in a file
// named "records", and the past claims in one named "claims".
import json
import server/scenarios { CommandResult, read_file, run_command, write_file }
import /topup { Band, Claim, Period, Records, Scheme, YearEnd }
import ../main
import ../samples { day }

pub const example_records: [u8] = embed "../../example/records.json"
pub const example_claims: [u8] = embed "../../example/claims.json"
pub const example_report: [u8] = embed "../../example/expected.txt"

pub const preview = "records claims --on 2027-01-09"
pub const record = "records claims --on 2027-01-09 --record"

pub fn with_example(scene: fn()) { with_contents(example_records, example_claims, scene) }

pub fn with_files(records: Records, past: List<Claim>, scene: fn()) {
  with_contents(json.encode(records), json.encode(past), scene)
}

fn with_contents(records: [u8], claims: [u8], scene: fn()) {
  files = [("records", records), ("claims", claims)]
  scenarios.run(main.main, autostart: false, files: files, scene)
}

// The example's scheme. A gift earns a quarter of itself, and may bring benefits of a quarter of
// its first 100 and 5% of the rest. Gifts from 2022-04-06 to 2023-04-05 are near their deadline.
pub fn gift_aid() -> Scheme {
  period = Period {
    from: day("2019-04-06"),
    tax_percent: 20,
    benefit_bands: [Band { above: 0, percent: 25 }, Band { above: 100, base: 25, percent: 5 }],
    yearly_benefit_limit: 2500,
  }

  Scheme { year_ends: YearEnd { month: 4, day: 5 }, years_to_claim: 4, periods: [period] }
}

// Each of these starts again from the example's file, so a second edit undoes the first.
pub fn edit_records(from: Str, to: Str) { write_file("records", example_records.replace(from, to)) }

pub fn edit_claims(from: Str, to: Str) { write_file("claims", example_claims.replace(from, to)) }

// Runs `preview` with these options, which has to succeed.
pub fn printed(options: Str = "") -> Text {
  result = run_command("{preview} {options}")
  expect result.exit_code == 0 and result.stderr == ""
  result.stdout
}

pub fn saved_claims() -> List<Claim> {
  json.decode<List<Claim>>(read_file("claims") else panic("the claims file is never removed"))
}

pub fn refusal(exit_code: u8, message: Str) -> CommandResult {
  CommandResult { exit_code, stderr: "topup: {message}\n" }
}

// Both ways of running refuse the files, and leave the claims as they were.
pub fn expect_refused(message: Str, options: Str = "") {
  before = read_file("claims")
  expect run_command("{each(preview, record)} {options}") == refusal(1, message)
  expect read_file("claims") == before
}
