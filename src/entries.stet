// Amounts that belong to a gift, and their totals.
import json { Json }
import ./money { Amount }
import ./problems { Problem }

// A refund, a benefit or a line of a claim. `gift` is the gift's id, and `note` is only for people
// to read.
pub data Entry { gift: Text, amount: Amount, note: Text? = none }
pub Entry is Json

pub spec fn total_for(entries: [Entry], gift: Text) -> Int {
  entries.sum(entry => if entry.gift == gift { entry.amount.units } else { 0 })
}

pub spec fn total(entries: [Entry]) -> Int { entries.sum(entry => entry.amount.units) }

pub spec fn are_known(entries: [Entry], known: Set<Text>) -> Bool {
  every entry in entries { known.has(entry.gift) }
}

pub fn total_of(lines: [Entry]) -> Amount {
  claim if succeeds { result.units == total(lines) }
  claim succeeds == (total(lines) <= Int.max_value())

  var sum: Amount = 0
  for line in lines {
    sum = sum.checked_add(line.amount) else fail Problem.too_large(line.gift)
  }

  sum
}

pub type Totals { by_gift: Map<Text, Amount> }

pub fn Totals.of(self, gift: Text) -> Amount { @by_gift.get(gift) else 0 }

pub fn Totals.new(entries: [Entry], known: Set<Text>) -> Totals {
  claim if succeeds {
    every gift: Text { result.of(gift).units == total_for(entries, gift) }
  }

  claim succeeds
    == (are_known(entries, known)
      and every gift: Text { total_for(entries, gift) <= Int.max_value() })

  var totals = Totals { by_gift: Map() }
  totals.add(entries, known, skipped: Set())
  totals
}

// Adds the entries, but for those of the gifts in `skipped`. Fails if any entry's gift isn't among
// `known`, since a mistyped id would hide its amount.
pub fn Totals.add(edit self, entries: [Entry], known: Set<Text>, skipped: Set<Text>) {
  claim if succeeds {
    every gift: Text {
      @of(gift).units == (old self).of(gift).units + total_unless(skipped, entries, gift)
    }
  }

  claim succeeds
    == (are_known(entries, known) and every gift: Text {
      (old self).of(gift).units + total_unless(skipped, entries, gift) <= Int.max_value()
    })

  for entry in entries {
    if not known.has(entry.gift) { fail Problem.unknown_gift(entry.gift) }
    if skipped.has(entry.gift) { continue }
    sum = @of(entry.gift).checked_add(entry.amount) else fail Problem.too_large(entry.gift)
    @by_gift[entry.gift] = sum
  }
}

spec fn total_unless(skipped: Set<Text>, entries: [Entry], gift: Text) -> Int {
  if skipped.has(gift) { 0 } else { total_for(entries, gift) }
}
