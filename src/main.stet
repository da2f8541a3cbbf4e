// The command that drives the library. It reads the files, and leaves every decision to the
// library.
import cli
import io
import json
import time { Date }
import /topup { Claim, History, Problem, Records, Review, default_warning_days, history, prepare }
import ./report

// Prepares a charity's next claim for tax top-ups, with its additions and repayments.
data Options {
  records: cli.File,  // the scheme, gifts, declarations, refunds and benefits
  claims: cli.File,  // the past claims, or a file that holds [] if there are none
  on: Date,  // the date of the claim
  record: Bool,  // add the claim to CLAIMS, so that it's never made again
  warn_days: Size = default_warning_days,  // list gifts that are this close to their deadline
  explain: Bool,  // also list every gift, and why it does or doesn't qualify
  json: Bool,  // print the whole review as JSON
  history: Bool,  // show what became of each past claim, and make no new one
}
  where not (@history and (@json or @explain)), "--json and --explain are only for a new claim",
    not (@history and @record), "--history has nothing to record"

Options is cli.Cli { records as "RECORDS", claims as "CLAIMS", on as "--on DATE" }

type BadFile { name: Text, error: json.Error }

type Answer = review(Review) | history(History)

fn read_records(file: cli.File) -> Records {
  json.decode_strict<Records>(io.read(file.path())) catch json.Error(error) {
    fail BadFile { name: "records", error }
  }
}

fn decode_claims(saved: [u8]) -> List<Claim> {
  json.decode_strict<List<Claim>>(saved) catch json.Error(error) {
    fail BadFile { name: "claims", error }
  }
}

fn run(options: Options) -> Answer {
  claim if not options.record { io.update never called }
  claim never uses files except [files.read, io.update]
  claim before prepare(_, _, today, days) {
    options.history or (today == options.on and days == options.warn_days)
  }

  records = read_records(options.records)
  if options.history {
    :history(show_history(records, options))
  } else {
    :review(make_claim(records, options))
  }
}

fn show_history(records: Records, options: Options) -> History {
  history(records, decode_claims(io.read(options.claims.path())), options.on)
}

fn make_claim(records: Records, options: Options) -> Review {
  path = options.claims.path()
  if not options.record {
    return prepare(records, decode_claims(io.read(path)), options.on, options.warn_days)
  }

  // The claim is prepared inside the update, so that two runs can't both claim the same gifts.
  var recorded: Review? = none
  io.update(path, contents => {
    // A missing file isn't taken for an empty one, or a mistyped name would claim every gift again.
    saved = contents else fail io.error(path, :missing)
    past = decode_claims(saved)
    review = prepare(records, past, options.on, options.warn_days)
    next = review.next_claim
    recorded = review
    if next.is_empty() {
      copy saved
    } else {
      concat([json.pretty(json.encode(past + [next])), "\n"])
    }
  })

  recorded else panic("an update that succeeds has run its closure")
}

fn output(answer: Answer, options: Options) -> Text {
  match answer {
    :review(review) if options.json => json.pretty(json.encode(review)) + "\n"
    :review(review) if options.explain => report.summary(review) + report.explanation(review)
    :review(review) => report.summary(review)
    :history(shown) => report.claims(shown)
  }
}

fn main() -> u8 {
  claim never uses files except [run]
  claim before run(used) {
    last cli.read<Options> returned given and identical(given, used)
  }

  options = cli.read<Options>("topup") catch e { return cli.report(e) }
  answer = run(options) catch e {
    return match e {
      Problem(problem) => io.report(1, "topup: {problem}")
      BadFile(bad) => io.report(1, "topup: in the {bad.name} file, {bad.error}")
      io.Error(reason) => io.report(2, "topup: {reason}")
    }
  }

  io.write_stdout(output(answer, options)) catch e {
    if options.record
        and answer is :review(Review { next_claim: next, .. })
        and not next.is_empty() {
      return io.report(
        3,
        "topup: claim {next.number} is in the claims file, but output was lost: {e}",
      )
    }

    return io.report(3, "topup: output was lost: {e}")
  }

  0
}
