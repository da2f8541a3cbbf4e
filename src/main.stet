// The command that drives the library. It reads the files, and leaves every decision to `prepare`.
import cli
import io
import json
import time { Date }
import ./claims { Claim }
import ./gifts { Records }
import ./problems { Problem }
import ./report
import ./review { Review, default_warning_days, prepare }

// Prepares a charity's next claim for tax top-ups, with its additions and repayments.
data Options {
  records: cli.File,  // the scheme, gifts, declarations, refunds and benefits
  claims: cli.File,  // the past claims, or a file that holds [] if there are none
  on: Date,  // the date of the claim
  warn_days: Size = default_warning_days,  // list gifts that are this close to their deadline
  explain: Bool,  // also list every gift, and why it does or doesn't qualify
  json: Bool,  // print the whole review as JSON
}

Options is cli.Cli { records as "RECORDS", claims as "CLAIMS", on as "--on DATE" }

type BadFile { name: Text, error: json.Error }

fn read_records(file: cli.File) -> Records {
  json.decode_strict<Records>(io.read(file.path())) catch json.Error(error) {
    fail BadFile { name: "records", error }
  }
}

// A missing file isn't taken for an empty one, or a mistyped name would claim every gift again.
fn read_claims(file: cli.File) -> List<Claim> {
  json.decode_strict<List<Claim>>(io.read(file.path())) catch json.Error(error) {
    fail BadFile { name: "claims", error }
  }
}

fn run(options: Options) -> Review {
  prepare(read_records(options.records), read_claims(options.claims), options.on, options.warn_days)
}

fn output(review: Review, options: Options) -> Text {
  if options.json { return json.pretty(json.encode(review)) + "\n" }
  report.summary(review) + if options.explain { report.explanation(review) } else { "" }
}

fn main() -> u8 {
  options = cli.read<Options>("topup") catch e { return cli.report(e) }
  review = run(options) catch e {
    return match e {
      Problem(problem) => io.report(1, "topup: {problem}")
      BadFile(bad) => io.report(1, "topup: in the {bad.name} file, {bad.error}")
      io.Error(reason) => io.report(2, "topup: {reason}")
    }
  }

  io.write_stdout(output(review, options)) catch e {
    return io.report(3, "topup: output was lost: {e}")
  }

  0
}
