// The command. It reads and saves the files, and leaves every decision to the library.
import cli
import io
import json
import time { Date }
import /topup {
  Claim, History, Problem, Records, Review, default_warning_days, history, prepare, reject,
  withdraw,
}
import ./report

// Prepares a charity's next claim for tax top-ups, with its additions and repayments.
data Options {
  records: cli.File,  // the scheme, gifts, declarations, refunds and benefits
  claims: cli.File,  // the past claims, or a file that holds [] if there are none
  on: Date,  // the date of the claim, or of the change
  record: Bool,  // save the change, or add the claim to CLAIMS so that it's never made again
  warn_days: Size = default_warning_days,  // list gifts that are this close to their deadline
  explain: Bool,  // also list every gift, and why it does or doesn't qualify
  json: Bool,  // print the whole review as JSON
  history: Bool,  // show what became of each past claim, and make no new one
  withdraw: Int?,  // drop every line of claim N, and show the history
  reject: Int?,  // drop claim N's lines for each --gift, and show the history
  gift: List<Text>,  // a gift to reject
}
  where history_options(@history, @withdraw, @reject) <= 1,
    "--withdraw, --reject and --history can't be combined",
    history_options(@history, @withdraw, @reject) == 0 or not (@json or @explain),
    "--json and --explain are only for a new claim",
    not (@history and @record), "--history has nothing to record",
    (@reject is none) == @gift.is_empty(), "--reject and --gift need each other"

Options is cli.Cli {
  records as "RECORDS",
  claims as "CLAIMS",
  on as "--on DATE",
  withdraw as "--withdraw N",
  reject as "--reject N",
  gift as "--gift ID"
}

// Counts the options that show the history in place of a new claim.
fn history_options(has_history: Bool, withdrawn: Int?, rejected: Int?) -> Int {
  [has_history, withdrawn is not none, rejected is not none].count(is_given => is_given)
}

// A repeated option takes its last value. That would silently lose one of two changes, or reject
// gifts in the wrong claim, so a change is read again with no repeats allowed.
fn read_options() -> Options {
  options = cli.read<Options>("topup")
  if options.withdraw is none and options.reject is none { return options }
  cli.read<Options>("topup", reject_repeats: true)
}

type BadFile { name: Text, error: json.Error }

type Answer = review(Review) | history(History)

fn read_records(file: cli.File) -> Records {
  json.decode_strict<Records>(io.read(file.path())) catch json.Error(error) {
    fail BadFile { name: "records", error }
  }
}

fn decode_claims(saved: [u8]) -> List<Claim> {
  json.decode_strict<List<Claim>>(saved) catch json.Error(error) {
    fail BadFile { name: "claims", error }
  }
}

fn encode_claims(claims: List<Claim>) -> List<u8> {
  concat([json.pretty(json.encode(claims)), "\n"])
}

fn run(options: Options) -> Answer {
  claim if not options.record { io.update never called }
  claim never uses files except [files.read, io.update]
  claim before prepare(_, _, today, days) {
    if history_options(options.history, options.withdraw, options.reject) == 0 {
      today == options.on and days == options.warn_days
    }
  }

  records = read_records(options.records)
  path = options.claims.path()
  if not options.record {
    return answer_for(records, decode_claims(io.read(path)), options)
  }

  // The answer is worked out inside the update, so that two runs can't both claim the same gifts,
  // or undo each other's change.
  var recorded: Answer? = none
  io.update(path, contents => {
    // A missing file isn't taken for an empty one, or a mistyped name would claim every gift again.
    saved = contents else fail io.error(path, :missing)
    past = decode_claims(saved)
    answer = answer_for(records, past, options)
    updated = match answer {
      :review(Review { next_claim: next, .. }) => if next.is_empty() {
        copy saved
      } else {
        encode_claims(past + [next])
      }
      :history(changed) => encode_claims(changed.claims())
    }

    recorded = answer
    updated
  })

  recorded else panic("an update that succeeds has run its closure")
}

fn answer_for(records: Records, past: [Claim], options: Options) -> Answer {
  if options.withdraw is some(number) {
    :history(withdraw(records, past, number, options.on))
  } else if options.reject is some(number) {
    :history(reject(records, past, number, options.gift, options.on))
  } else if options.history {
    :history(history(records, past, options.on))
  } else {
    :review(prepare(records, past, options.on, options.warn_days))
  }
}

fn output(answer: Answer, options: Options) -> Text {
  match answer {
    :review(review) if options.json => json.pretty(json.encode(review)) + "\n"
    :review(review) if options.explain => report.summary(review) + report.explanation(review)
    :review(review) => report.summary(review)
    :history(shown) if options.history or options.record => report.history_table(shown)
    :history(shown) => report.history_table(shown) + "Not saved: add --record.\n"
  }
}

fn main() -> u8 {
  claim never uses files except [run]
  claim before run(used) {
    last cli.read<Options> returned given and identical(given, used)
  }

  options = read_options() catch e { return cli.report(e) }
  answer = run(options) catch e {
    return match e {
      Problem(problem) => io.report(1, "topup: {problem}")
      BadFile(bad) => io.report(1, "topup: in the {bad.name} file, {bad.error}")
      io.Error(reason) => io.report(2, "topup: {reason}")
    }
  }

  io.write_stdout(output(answer, options)) catch e {
    if options.record
        and answer is :review(Review { next_claim: next, .. })
        and not next.is_empty() {
      return io.report(
        3,
        "topup: claim {next.number} is in the claims file, but output was lost: {e}",
      )
    }

    if options.record and answer is :history(_) {
      return io.report(3, "topup: the change is in the claims file, but output was lost: {e}")
    }

    return io.report(3, "topup: output was lost: {e}")
  }

  0
}
