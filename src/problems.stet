// The reasons for a refusal. Most are faults in the records or the past claims, and the others
// are a change that can't be made, such as one to a claim that isn't there.

pub type Problem =
  | duplicate_gift(gift: Text)
  | unknown_gift(gift: Text)
  | unknown_disallowed(gift: Text)
  | unknown_donor(donor: Text)
  | no_rate(gift: Text)
  | over_refunded(gift: Text)
  | too_large(gift: Text)
  | too_much_held(number: Int)
  | over_repaid(gift: Text)
  | misnumbered(expected: Int, found: Int)
  | later_claim(number: Int)
  | later_gift(number: Int, gift: Text)
  | no_claim(number: Int)
  | already_withdrawn(number: Int)
  | no_line(number: Int, gift: Text)
  | already_rejected(number: Int, gift: Text)

pub Problem is Shown {
  fn text(self) -> LogLine {
    match self {
      :duplicate_gift(gift) => "two gifts have the id {gift}"
      :unknown_gift(gift) =>
        "a refund, benefit or past claim names gift {gift}, which isn't among the gifts"
      :unknown_disallowed(gift) => "gift {gift} is disallowed, but isn't among the gifts"
      :unknown_donor(donor) => "a cancellation names {donor}, who has no declaration"
      :no_rate(gift) => "gift {gift} was given before the scheme's first period"
      :over_refunded(gift) => "the refunds of gift {gift} come to more than the gift"
      :too_large(gift) => "the amounts for gift {gift} are too large to work with"
      :too_much_held(number) => "the total held after claim {number} is too large to work with"
      :over_repaid(gift) => "past claims repay more for gift {gift} than they claimed"
      :misnumbered(expected, found) => "expected past claim {expected}, but found claim {found}"
      :later_claim(number) => "the new claim can't be dated before claim {number}"
      :later_gift(number, gift) =>
        "claim {number} has a line for gift {gift}, which is dated after that claim"
      :no_claim(number) => "there's no claim {number}"
      :already_withdrawn(number) => "claim {number} is already withdrawn"
      :no_line(number, gift) => "gift {gift} has no line in claim {number} to reject"
      :already_rejected(number, gift) => "gift {gift} is already rejected in claim {number}"
    }
  }
}
