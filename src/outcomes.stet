// What became of each past claim, and what the charity holds from them all.
import ./claims { Claim, dropped_gifts }
import ./entries { total_of }
import ./money { Amount, Money }
import ./problems { Problem }

// `added` and `repaid` are the claim's totals as recorded, and `net` leaves out its dropped lines.
pub data Outcome { recorded: Claim, added: Amount, repaid: Amount, net: Money }

// There's an outcome for each claim, in order, and `held` is the sum of their `net`.
pub data History { outcomes: List<Outcome>, held: Money }

// The past claims to keep, with any change in them.
pub fn History.claims(self) -> List<Claim> { @outcomes.map(outcome => outcome.recorded) }

// Returns the position of a claim that's to be changed. A withdrawn one never changes again.
pub fn find_changeable(past: [Claim], number: Int) -> Size {
  at = past.find_where(made => made.number == number) else fail Problem.no_claim(number)
  if past[at].withdrawn is not none { fail Problem.already_withdrawn(number) }
  at
}

pub fn tally(take past: List<Claim>) -> History {
  var outcomes = List<Outcome>(), held: Money = 0
  for made in take past {
    outcome = outcome_of(made)
    held = held.checked_add(outcome.net) else fail Problem.too_much_held(outcome.recorded.number)
    outcomes.push(outcome)
  }

  History { outcomes, held }
}

fn outcome_of(take made: Claim) -> Outcome {
  dropped = dropped_gifts(made)
  Outcome {
    added: total_of(made.additions),
    repaid: total_of(made.repayments),
    net: total_of(made.additions.filter(line => not dropped.has(line.gift)))
      - total_of(made.repayments.filter(line => not dropped.has(line.gift))),
    recorded: made,
  }
}
