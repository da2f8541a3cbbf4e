#!/bin/sh
# Adds the library to a new project, as its users would, and prepares a claim there. The
# caller builds each kind of input and reads each kind of answer, so none can be left private.
set -eu
project=$(cd "$(dirname "$0")/.." && pwd)

stet new caller tool empty
cd caller
stet add "$project" station/topup
cat > src/main.stet <<'END'
import time { Date }
import station/topup {
  Amount, AtRisk, Band, Cancellation, Claim, Declaration, Disallowance, Entry, Expiring, Finding,
  Gift, History, Outcome, Period, Problem, Records, Rejection, Review, Scheme, Verdict, YearEnd,
  history, prepare, reject, withdraw,
}

fn day(text: Str) -> Date { Date.parse(text) else panic("the date is valid") }

fn entry(amount: Amount) -> Entry { Entry { gift: "a", amount } }

fn main() {
  start = day("2020-01-01")
  today = day("2027-01-01")
  period = Period {
    from: start,
    tax_percent: 20,
    benefit_bands: [Band { above: 0, percent: 25 }],
    yearly_benefit_limit: 2500,
  }

  records = Records {
    scheme: Scheme { year_ends: YearEnd { month: 4, day: 5 }, years_to_claim: 4, periods: [period] },
    gifts: [Gift { id: "a", donor: "Ann", date: day("2022-06-01"), amount: 100 }],
    declarations: [Declaration { donor: "Ann", signed: start, covers_from: start, covers_to: none }],
    cancellations: [Cancellation { donor: "Ann", received: today, applies_from: today }],
    refunds: [entry(20)],
    benefits: [entry(10)],
  }

  past: List<Claim> = [Claim { number: 1, date: day("2023-01-01"), additions: [entry(5)] }]
  review: Review = prepare(records, past, today, warning_days: 100)
  finding: Finding = review.findings[0]
  warning: Expiring = review.expiring[0]
  verdict: Verdict = finding.verdict
  Console.print("{verdict.words}, earns {finding.earned()}, add {review.added} by {warning.deadline}")
  at_risk: List<AtRisk> = review.at_risk
  Console.print("at risk: {at_risk.map(risk => (risk.gift.id, risk.top_up))}")
  Console.print("settled: {prepare(records, past + [review.next_claim], today).next_claim.is_empty()}")
  _ = prepare(records, past, start) catch Problem(problem) {
    Console.print("{problem is :later_claim(1)}: {problem}")
  }

  rejected: History = reject(records, past, 1, ["a"], today)
  outcome: Outcome = rejected.outcomes[0]
  rejection: Rejection = outcome.recorded.rejections()[0]
  Console.print("{rejection.gift} rejected on {rejection.on}: {outcome.added}, net {outcome.net}")
  withdrawn = withdraw(records, rejected.claims(), 1, today).claims()
  Console.print("held {history(records, past, start).held}, then {history(records, withdrawn, today).held}")
  ruled_out = Records { ..records, disallowed: [Disallowance { gift: "a" }] }
  Console.print("disallowed: repay {prepare(ruled_out, past, today).repaid}")
}
END
stet run src/main.stet > printed
diff - printed <<'END'
qualifies, earns 20.00, add 15.00 by 2027-04-05
at risk: []
settled: true
true: the new claim can't be dated before claim 1
a rejected on 2027-01-01: 5.00, net 0.00
held 5.00, then 0.00
disallowed: repay 5.00
END
