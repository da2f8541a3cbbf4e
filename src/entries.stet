// Amounts that belong to a gift, and their totals.
import json { Json }
import ./money { Amount }
import ./problems { Problem }

// A refund or a benefit. `gift` is the gift's id, and `note` is only for people to read.
pub data Entry { gift: Text, amount: Amount, note: Text? = none }
pub Entry is Json

pub spec fn total_for(entries: [Entry], gift: Text) -> Int {
  entries.sum(entry => if entry.gift == gift { entry.amount.units } else { 0 })
}

pub type Totals { by_gift: Map<Text, Amount> }

pub fn Totals.of(self, gift: Text) -> Amount { @by_gift.get(gift) else 0 }

// Fails if an entry's gift isn't among `known`, since a mistyped id would hide its amount.
pub fn Totals.new(entries: [Entry], known: Set<Text>) -> Totals {
  claim if succeeds {
    every gift: Text { result.of(gift).units == total_for(entries, gift) }
  }

  claim if succeeds {
    every entry in entries { known.has(entry.gift) }
  }

  var totals = Totals { by_gift: Map() }
  for at, entry in entries {
    invariant every gift: Text { totals.of(gift).units == total_for(entries[..at], gift) }

    if not known.has(entry.gift) { fail Problem.unknown_gift(entry.gift) }
    total = totals.of(entry.gift).checked_add(entry.amount) else fail Problem.too_large(entry.gift)
    totals.by_gift[entry.gift] = total
  }

  totals
}
