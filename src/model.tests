// Plays generated histories against a slow model, which calls none of the library's code. The model
// counts in pennies, compares dates as text and has the sample scheme's figures written into it.
import ./claims { Claim }
import ./declarations { Declaration }
import ./entries { Entry }
import ./gifts { Gift, Records }
import ./money { Money }
import ./problems { Problem }
import ./review { Review, prepare }
import ./samples { cancellation, day, declaration, entry, gift, sample_scheme }

// Few values, on either side of each boundary, so that steps often meet.
const dates: List<Text> = [
  "2007-04-06", "2008-04-05", "2008-04-06", "2008-09-01", "2009-04-05", "2009-04-06",
  "2012-01-05", "2012-01-06", "2012-04-05", "2012-04-06", "2013-04-05", "2013-04-06",
]

const gift_pennies: List<Int> = [3, 10_000, 10_020, 100_001, 1_000_000, 2_000_000]
const part_pennies: List<Int> = [1, 2500, 2501, 20_000, 25_000, 30_000]
const hand_pennies: List<Int> = [0, 1, 2499, 2500, 2820, 250_000]

type When = Int where 0 <= it < 12
type Choice = Int where 0 <= it < 6
type Donor = ann | bob

type Step =
  | give(Donor, Choice, amount: Choice, benefit: Choice?)
  | declare(Donor, signed: When, from: Choice, to: Choice?)
  | cancel(Donor, received: When, from: Choice)
  | thank(gift: Choice, value: Choice)
  | refund(gift: Choice, amount: Choice)
  | wait

// What the treasurer does after a step.
type Filing = sent | not_sent | by_hand(added: HandLines, repaid: HandLines)
type HandLine { gift: Choice, amount: Choice }
type HandLines = List<HandLine> where it.size <= 3

// Each gift's id, with an amount in pennies.
type Lines = List<(Text, Int)>

fn pennies_for(entries: [Entry], id: Str) -> Int {
  entries.filter(each => each.gift == id).sum(each => each.amount.units)
}

fn year_of(given: Gift) -> Int {
  if "{given.date}"[5..] > "04-05" { given.date.year + 1 } else { given.date.year }
}

fn kept_of(records: Records, given: Gift) -> Int {
  given.amount.units - pennies_for(records.refunds, given.id)
}

fn is_early(given: Gift) -> Bool { "{given.date}" < "2008-04-06" }

fn top_up_of(records: Records, given: Gift) -> Int {
  kept = kept_of(records, given)
  if is_early(given) { kept * 22 / 78 } else { kept / 4 }
}

fn is_declared(records: Records, given: Gift, today: Str) -> Bool {
  records.declarations.any(form => {
    is_canceled = records.cancellations.any(notice => {
      notice.donor == form.donor
        and notice.received >= form.signed
        and notice.applies_from <= given.date
    })

    has_ended = form.covers_to is some(last) and last < given.date
    form.donor == given.donor
      and "{form.signed}" <= today
      and form.covers_from <= given.date
      and not has_ended
      and not is_canceled
  })
}

// Whether all that the gift could lack is a declaration.
fn is_sound(records: Records, given: Gift, qualified: [Gift], today: Str) -> Bool {
  kept = kept_of(records, given)
  value = pennies_for(records.benefits, given.id)
  limit = if kept <= 10_000 {
    kept / 4
  } else if is_early(given) {
    max(2500, kept / 40)
  } else {
    2000 + kept / 20
  }

  had = qualified
    .filter(other => other.donor == given.donor and year_of(other) == year_of(given))
    .sum(other => pennies_for(records.benefits, other.id))
  yearly_limit = if is_early(given) { 25_000 } else { 50_000 }
  "{given.date}" <= today
    and kept > 0
    and value <= limit
    and (value == 0 or had + value <= yearly_limit)
}

fn is_stranger(records: Records, donor: Str) -> Bool {
  records.gifts.all(given => given.donor != donor)
    and records.declarations.all(form => form.donor != donor)
}

fn oldest_first(records: Records) -> List<Gift> {
  records.gifts.sorted_by(each => "{each.date} {each.id}")
}

type Expected { additions: Lines = [], repayments: Lines = [], expiring: Lines = [] }

// Updates `bank`, which has what the charity holds for each gift.
fn expected_on(records: Records, edit bank: Map<Text, Int>, today: Str) -> Expected {
  var expected = Expected {}, qualified = List<Gift>()
  for given in oldest_first(records) {
    could_qualify = is_sound(records, given, qualified, today)
    qualifies = could_qualify and is_declared(records, given, today)
    if qualifies { qualified.push(given) }
    due = if qualifies { top_up_of(records, given) } else { 0 }
    edit balance = bank.get_or_insert(given.id, 0)
    if balance > due {
      expected.repayments.push((given.id, balance - due))
      balance = due
    }

    last_year = year_of(given) + 4
    if today > "{last_year}-04-05" { continue }
    at_stake = top_up_of(records, given) - balance

    // These are the last 90 days of a leap year, or of any other.
    warned_from = if last_year % 4 == 0 { "{last_year}-01-06" } else { "{last_year}-01-05" }
    if could_qualify and at_stake > 0 and today >= warned_from {
      expected.expiring.push((given.id, at_stake))
    }

    if balance < due {
      expected.additions.push((given.id, due - balance))
      balance = due
    }
  }

  expected
}

fn part(id: Str, choice: Choice) -> Entry { entry(id, Money.units(part_pennies[choice])) }

fn Records.apply(edit self, step: Step) {
  match step {
    :give(donor, date, amount, benefit) => {
      id = "g{@gifts.size}"
      @gifts.insert(0, gift(id, dates[date], Money.units(gift_pennies[amount]), donor.name))
      if benefit is some(value) { @benefits.push(part(id, value)) }
    }
    :declare(donor, signed, from, to) => @declarations.push(Declaration {
      ..declaration(donor.name, dates[signed], dates[from]),
      covers_to: to.map(last => day(dates[max(from, last)])),
    })
    :cancel(donor, received, from) =>
      @cancellations.push(cancellation(donor.name, dates[received], dates[from]))
    :thank(which, value) => if @pick(which) is some(id) { @benefits.push(part(id, value)) }
    :refund(which, amount) => if @pick(which) is some(id) { @refunds.push(part(id, amount)) }
    :wait => {}
  }
}

fn Records.pick(self, choice: Choice) -> Text? {
  if @gifts.is_empty() { none } else { @gifts[choice % @gifts.size].id }
}

fn Records.hand_entry(self, line: HandLine) -> Entry? {
  entry(try @pick(line.gift), Money.units(hand_pennies[line.amount]))
}

fn lines_of(entries: [Entry]) -> Lines { entries.map(each => (each.gift, each.amount.units)) }

// The charity's books, with the model's own account of what it holds for each gift.
type History { records: Records, now: When, past: List<Claim> = [], bank: Map<Text, Int> = Map() }

fn History.new(start: When) -> History {
  var records = Records { scheme: sample_scheme(), gifts: [] }
  records.declarations.push(declaration("ann", dates[0], dates[2]))
  History { records, now: start }
}

fn History.today(self) -> Text { dates[@now] }

fn History.review(self) -> Review { prepare(@records, @past, day(@today())) }

// A step that makes the records contradict themselves has to be refused, and is then undone.
fn History.take_step(edit self, step: Step) {
  @records.apply(step)
  if step is :wait { @now = min(@now + 1, dates.size - 1) }
  if @records.gifts.first_where(given => kept_of(@records, given) < 0) is some(given) {
    expect @review() fails Problem.over_refunded(given.id)
    _ = @records.refunds.pop()
  }

  if @records.cancellations.last() is some(notice) and is_stranger(@records, notice.donor) {
    expect @review() fails Problem.unknown_donor(notice.donor)
    _ = @records.cancellations.pop()
  }
}

// Compares the next claim with the model's, and returns it with what would be held after it.
fn History.preview(self) -> (Claim, Map<Text, Int>) {
  review = @review()
  var bank = @bank
  expect expected_on(@records, edit bank, @today()) == Expected {
    additions: lines_of(review.next_claim.additions),
    repayments: lines_of(review.next_claim.repayments),
    expiring: review.expiring.map(warning => (warning.gift.id, warning.at_stake.units)),
  }

  (review.next_claim, bank)
}

fn History.send(edit self) {
  (next, bank) = @preview()
  @past.push(next)
  @bank = bank
  expect @review().next_claim.is_empty()
}

// Files a claim that pays no heed to the rules, and may name a gift several times. If it repays
// more than was claimed, the history has to be refused, and the claim is then taken out.
fn History.file_by_hand(edit self, added: [HandLine], repaid: [HandLine]) {
  additions = added.filter_map(line => @records.hand_entry(line))
  repayments = repaid.filter_map(line => @records.hand_entry(line))
  @past.push(Claim { number: @past.size + 1, date: day(@today()), additions, repayments })
  var bank = @bank
  for line in additions { bank.get_or_insert(line.gift, 0) += line.amount.units }
  for line in repayments { bank.get_or_insert(line.gift, 0) -= line.amount.units }
  if oldest_first(@records).first_where(given => (bank.get(given.id) else 0) < 0) is some(given) {
    expect @review() fails Problem.over_repaid(given.id)
    _ = @past.pop()
  } else {
    @bank = bank
  }
}

fn History.take_turn(edit self, step: Step, filing: Filing) {
  @take_step(step)
  match filing {
    :sent => @send()
    :not_sent => _ = @preview()
    :by_hand(added, repaid) => {
      @file_by_hand(added, repaid)
      _ = @preview()
    }
  }
}

test "every claim in a history matches the model's" (
  start: When,
  opening: [Step; 12],
  steps: List<Step>,
) {
  var history = History(start)
  for step in copy opening[..] + steps { history.take_turn(step, :sent) }
}

test "claims that were made by hand, or never sent, are put right as the model says" (
  start: When,
  opening: [(Step, Filing); 12],
  turns: List<(Step, Filing)>,
) {
  var history = History(start)
  for (step, filing) in copy opening[..] + turns { history.take_turn(step, filing) }
  history.send()
}
