// A claim as it's saved in the claims file, and which of its lines count.
import json { Json }
import time { Date }
import ./entries { Entry, total, total_for }
import ./gifts { Gift }
import ./problems { Problem }

// The tax office turned down a claim's lines for this gift.
pub data Rejection { gift: Text, on: Date }

// Claims are numbered from 1. Each entry's amount is a top-up, and not the gift's own amount. A
// line that's withdrawn or rejected stays here, but is dropped: it counts for nothing. When that
// happened is only for the record.
pub data Claim {
  number: Int,
  date: Date,
  additions: List<Entry> = [],
  repayments: List<Entry> = [],
  withdrawn: Date? = none,
  rejected: List<Rejection>? = none,  // optional, so that most claims are written without it
}

pub Claim is Json { is_saved = true }

pub fn Claim.is_empty(self) -> Bool { @additions.is_empty() and @repayments.is_empty() }

pub fn Claim.rejections(self) -> [Rejection] {
  claim if @rejected is some(list) { result == list } else { result.is_empty() }

  if @rejected is some(list) { list } else { [] }
}

pub spec fn Claim.has_line(self, gift: Text) -> Bool {
  (any line in @additions { line.gift == gift }) or any line in @repayments { line.gift == gift }
}

pub spec fn Claim.rejects(self, gift: Text) -> Bool {
  any rejection in @rejections() { rejection.gift == gift }
}

// Whether any lines that the claim has for this gift count for nothing.
pub spec fn Claim.drops(self, gift: Text) -> Bool { @withdrawn is not none or @rejects(gift) }

// Whether each rejection is for a gift that has a line, and no two are for the same one.
pub spec fn Claim.has_sound_rejections(self) -> Bool {
  every at, rejection in @rejections() {
    @has_line(rejection.gift)
      and every earlier in 0..at { @rejections()[earlier].gift != rejection.gift }
  }
}

// The gifts whose lines in this claim count for nothing. A rejection under a mistyped id would
// leave its gift counted as paid, so a faulty one is refused, even in a withdrawn claim.
pub fn dropped_gifts(made: Claim) -> Set<Text> {
  claim succeeds == made.has_sound_rejections()
  claim if succeeds {
    every gift: Text {
      result.has(gift) == (made.has_line(gift) and made.drops(gift))
    }
  }

  var rejected = Set<Text>()
  if made.withdrawn is none and made.rejections().is_empty() { return rejected }
  listed = Set.of(made.additions.map(line => line.gift) + made.repayments.map(line => line.gift))
  for rejection in made.rejections() {
    if not listed.has(rejection.gift) { fail Problem.no_line(made.number, rejection.gift) }
    if not rejected.add(rejection.gift) {
      fail Problem.already_rejected(made.number, rejection.gift)
    }
  }

  if made.withdrawn is none { rejected } else { listed }
}

// What the charity holds for a gift after these claims.
pub spec fn held(claims: [Claim], gift: Text) -> Int {
  claims.sum(made => if made.drops(gift) {
    0
  } else {
    total_for(made.additions, gift) - total_for(made.repayments, gift)
  })
}

pub spec fn total_of_lines(past: [Claim]) -> Int {
  past.sum(made => total(made.additions) + total(made.repayments))
}

// Whether each line that counts is for a gift that had been given by the date of its claim.
pub spec fn Claim.follows(self, gifts: [Gift]) -> Bool {
  every gift in gifts {
    if @has_line(gift.id) and not @drops(gift.id) { gift.date <= @date }
  }
}
