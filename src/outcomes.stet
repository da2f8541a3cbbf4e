// What became of each past claim, and what the charity holds from them all.
import time { Date }
import ./claims { Claim, dropped_gifts, total_of_lines }
import ./entries { Entry, total, total_of }
import ./gifts { Gift }
import ./money { Amount, Money, safe_total }
import ./past_claims { claims_fit_gifts, are_numbered }
import ./problems { Problem }

// `added` and `repaid` are the claim's totals as recorded, and `net` leaves out its dropped lines.
pub data Outcome { recorded: Claim, added: Amount, repaid: Amount, net: Money }

// There's an outcome for each claim, in order, and `held` is the sum of their `net`.
pub data History { outcomes: List<Outcome>, held: Money }

// The past claims to keep, with any change in them.
pub fn History.claims(self) -> List<Claim> { @outcomes.map(outcome => outcome.recorded) }

spec fn total_that_stands(made: Claim, lines: [Entry]) -> Int {
  lines.sum(line => if made.drops(line.gift) { 0 } else { line.amount.units })
}

spec fn Outcome.is_right(self) -> Bool {
  @added.units == total(@recorded.additions)
    and @repaid.units == total(@recorded.repayments)
    and @net.units
      == total_that_stands(@recorded, @recorded.additions)
        - total_that_stands(@recorded, @recorded.repayments)
}

pub spec fn History.adds_up(self) -> Bool {
  (every outcome in @outcomes { outcome.is_right() })
    and @held.units == @outcomes.sum(outcome => outcome.net.units)
}

// Whether there's a claim with this number that isn't withdrawn, and no other claim differs.
pub spec fn changes_only(after: [Claim], before: [Claim], number: Int) -> Bool {
  1 <= number <= before.size
    and after.size == before.size
    and before[number - 1].withdrawn is none
    and every at, made in before { at == number - 1 or after[at] == made }
}

pub spec fn is_withdrawal(after: [Claim], before: [Claim], number: Int, on: Date) -> Bool {
  changes_only(after, before, number)
    and after[number - 1] == Claim { ..before[number - 1], withdrawn: on }
}

// The earlier rejections stay, and are followed by new ones for just these gifts.
pub spec fn is_rejection(
  after: [Claim],
  before: [Claim],
  number: Int,
  gifts: [Text],
  on: Date,
) -> Bool {
  if not changes_only(after, before, number) { return false }
  (now, then) = (after[number - 1], before[number - 1])
  kept = then.rejections().size
  now == Claim { ..then, rejected: now.rejected }
    and kept <= now.rejections().size
    and now.rejections()[..kept] == then.rejections()
    and (every rejection in now.rejections()[kept..] {
      gifts.has(rejection.gift) and rejection.on == on
    })
    and every gift in gifts {
      any rejection in now.rejections()[kept..] { rejection.gift == gift }
    }
}

// Whether no two of the rejections that `now` has beyond those of `then` are for the same gift.
spec fn adds_each_once(now: Claim, then: Claim) -> Bool {
  every at in then.rejections().size..now.rejections().size {
    every earlier in then.rejections().size..at {
      now.rejections()[earlier].gift != now.rejections()[at].gift
    }
  }
}

// The order of the new rejections makes no difference to whether the claims are sound. A claim is
// found by its number, so `ours` only has the right one changed if the claims are numbered.
pub proof fn any_order_will_do(
  ours: [Claim],
  before: [Claim],
  number: Int,
  ids: [Text],
  on: Date,
  gifts: [Gift],
) {
  require if are_numbered(ours) {
    is_rejection(ours, before, number, ids, on)
      and adds_each_once(ours[number - 1], before[number - 1])
  }

  claim every other: List<Claim> {
    if are_numbered(ours)
        and is_rejection(other, before, number, ids, on)
        and claims_fit_gifts(other, gifts) {
      claims_fit_gifts(ours, gifts) and total_of_lines(ours) == total_of_lines(other)
    }
  } by {
    prove every id: Text {
      ours[number - 1].rejects(id) == (before[number - 1].rejects(id) or ids.has(id))
    }

    prove every id: Text { claims.held(ours, id) == claims.held(other, id) }
  }
}

// Returns the position of a claim that's to be changed. A withdrawn one never changes again.
pub fn find_changeable(past: [Claim], number: Int) -> Size {
  at = past.find_where(made => made.number == number) else fail Problem.no_claim(number)
  if past[at].withdrawn is not none { fail Problem.already_withdrawn(number) }
  at
}

pub fn tally(take past: List<Claim>) -> History {
  claim if succeeds { result.claims() == old past and result.adds_up() }
  claim if (every made in old past { made.has_sound_rejections() })
      and total_of_lines(old past) <= safe_total {
    succeeds
  }

  var outcomes = List<Outcome>(), held: Money = 0
  for at, made in take past {
    invariant held.units.abs() <= total_of_lines((old past)[..at])

    outcome = outcome_of(made)
    held = held.checked_add(outcome.net) else fail Problem.too_much_held(outcome.recorded.number)
    outcomes.push(outcome)
  }

  History { outcomes, held }
}

fn outcome_of(take made: Claim) -> Outcome {
  claim if succeeds { result.recorded == old made and result.is_right() }
  claim if succeeds {
    -result.repaid.units <= result.net.units <= result.added.units
  }

  claim if (old made).has_sound_rejections()
      and total((old made).additions) + total((old made).repayments) <= safe_total {
    succeeds
  }

  dropped = dropped_gifts(made)
  Outcome {
    added: total_of(made.additions),
    repaid: total_of(made.repayments),
    net: total_of(made.additions.filter(line => not dropped.has(line.gift)))
      - total_of(made.repayments.filter(line => not dropped.has(line.gift))),
    recorded: made,
  }
}
