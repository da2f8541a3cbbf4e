// Plays generated histories against a slow model, which calls none of the library's code. The model
// counts in pennies and compares dates as text.
import /topup { History, Review, prepare, reject, withdraw }
import ./claims { Claim, Rejection }
import ./declarations { Declaration }
import ./entries { Entry }
import ./gifts { Gift, Records }
import ./money { Amount, Money }
import ./problems { Problem }
import ./samples { cancellation, day, declaration, entry, gift, ruling, sample_scheme }
import ./scheme { Band, Period, Scheme, Share, TaxRate, YearEnd }

// Few values, on either side of each boundary, so that steps often meet.
const gift_pennies: List<Int> = [3, 10_000, 10_020, 100_001, 1_000_000, 2_000_000]
const part_pennies: List<Int> = [1, 2500, 2501, 20_000, 25_000, 30_000]
const hand_pennies: List<Int> = [0, 1, 2499, 2500, 2820, 250_000]

type When = Int where 0 <= it < 12
type Choice = Int where 0 <= it < 6
type Donor = ann | bob

// Each donor's name, in all the ways that it's written. Only a space tells the two apart.
const names: List<List<Text>> = [
  [
    "Siân Rees",
    "SIÂN REES",
    "sia\u{302}n rees",
    "\u{feff} Siân Rees",
    "Siân  Re\u{ad}es\t",
    "SIÂN\u{a0}Rees",
  ],
  [
    "SiânRees",
    "SIA\u{302}NREES",
    "siânrees",
    "\u{a0}SiânRees",
    "Siân\u{200b}Rees ",
    "\tSIÂNRees  ",
  ],
]

type Name { donor: Donor, spelling: Choice }

type Step =
  | give(Name, Choice, amount: Choice, benefit: Choice?)
  | declare(Name, signed: When, from: Choice, to: Choice?)
  | cancel(Name, received: When, from: Choice)
  | thank(gift: Choice, value: Choice)
  | refund(gift: Choice, amount: Choice)
  | disallow(gift: Choice)
  | reuse_id(gift: Choice, date: Choice)
  | wait

// What the treasurer does after a step.
type Filing =
  | sent
  | not_sent
  | by_hand(added: HandLines, repaid: HandLines)
  | withdrawal(which: Choice)
  | rejection(which: Choice, lines: [Choice; 2])

// What the library is asked to do to a past claim.
type Change = withdraw | reject(ids: List<Text>)

type HandLine { gift: Choice, amount: Choice }
type HandLines = List<HandLine> where it.size <= 3

// Each gift's id, with an amount in pennies.
type Lines = List<(Text, Int)>

fn Name.written(self) -> Text { names[Int(@donor)][@spelling] }

fn is_same(name: Text, other: Text) -> Bool {
  names.any(spellings => spellings.has(name) and spellings.has(other))
}

fn pennies_for(entries: [Entry], id: Str) -> Int {
  entries.filter(each => each.gift == id).sum(each => each.amount.units)
}

fn end_of_year(scheme: Scheme, year: Int) -> Text {
  YearEnd { month, day: last } = scheme.year_ends
  is_missing = month == 2 and last == 29 and year % 4 != 0
  "{year}-{month.zero_pad(2)}-{(if is_missing { 28 } else { last }).zero_pad(2)}"
}

fn days_after(date: Str, days: Int) -> Text {
  "{day(date).plus_days(days) else panic("a test's dates are far from the calendar's ends")}"
}

fn year_of(scheme: Scheme, given: Gift) -> Int {
  year = given.date.year
  if "{given.date}" > end_of_year(scheme, year) { year + 1 } else { year }
}

fn kept_of(records: Records, given: Gift) -> Int {
  given.amount.units - pennies_for(records.refunds, given.id)
}

fn terms_of(scheme: Scheme, given: Gift) -> Period {
  scheme.periods.filter(period => period.from <= given.date).max_by(period => period.from)
    else panic("no gift is older than the first period")
}

fn top_up_of(records: Records, given: Gift) -> Int {
  rate = terms_of(records.scheme, given).tax_percent.units
  kept_of(records, given) * rate / (10_000 - rate)
}

fn benefit_limit(terms: Period, kept: Int) -> Int {
  var limit = 0
  for band in terms.benefit_bands {
    excess = kept - band.above.units
    if excess > 0 {
      limit = band.base.units + excess * band.percent.units / 10_000
    }
  }

  limit
}

fn is_declared(records: Records, given: Gift, today: Str) -> Bool {
  records.declarations.any(form => {
    is_canceled = records.cancellations.any(notice => {
      is_same(notice.donor, form.donor)
        and notice.received >= form.signed
        and notice.applies_from <= given.date
    })

    has_ended = form.covers_to is some(last) and last < given.date
    is_same(form.donor, given.donor)
      and "{form.signed}" <= today
      and form.covers_from <= given.date
      and not has_ended
      and not is_canceled
  })
}

// Whether all that the gift could lack is a declaration.
fn is_sound(records: Records, given: Gift, qualified: [Gift], today: Str) -> Bool {
  if records.disallowed.any(listed => listed.gift == given.id) { return false }
  kept = kept_of(records, given)
  value = pennies_for(records.benefits, given.id)
  scheme = records.scheme
  terms = terms_of(scheme, given)
  had = qualified
    .filter(
      other => is_same(other.donor, given.donor)
        and year_of(scheme, other) == year_of(scheme, given)
    )
    .sum(other => pennies_for(records.benefits, other.id))
  is_over_year =
    terms.yearly_benefit_limit is some(limit) and value > 0 and had + value > limit.units
  "{given.date}" <= today and kept > 0 and value <= benefit_limit(terms, kept) and not is_over_year
}

fn has_signed(records: Records, donor: Text) -> Bool {
  records.declarations.any(form => is_same(form.donor, donor))
}

fn oldest_first(records: Records) -> List<Gift> {
  records.gifts.sorted_by(each => "{each.date} {each.id}")
}

// What `qualified` would lose if the donors of `listed` declared all their gifts in those tax
// years.
fn losses_of(records: Records, qualified: [Gift], listed: [Gift], today: Str) -> Lines {
  scheme = records.scheme
  var would_qualify = List<Gift>()
  for given in oldest_first(records) {
    is_supposed = listed.any(
      other => is_same(other.donor, given.donor)
        and year_of(scheme, other) == year_of(scheme, given)
    )
    is_covered = is_supposed or is_declared(records, given, today)
    if is_covered and is_sound(records, given, would_qualify, today) { would_qualify.push(given) }
  }

  qualified
    .filter(given => top_up_of(records, given) > 0 and not would_qualify.has(given))
    .map(given => (given.id, top_up_of(records, given)))
}

type Expected {
  additions: Lines = [],
  repayments: Lines = [],
  repaid_for_good: List<Text> = [],
  expiring: Lines = [],
  at_risk: Lines = [],
}

// Updates `bank`, which has what the charity holds for each gift.
fn expected_on(
  records: Records,
  edit bank: Map<Text, Int>,
  today: Str,
  warning_days: Int,
) -> Expected {
  var expected = Expected {}, qualified = List<Gift>(), listed = List<Gift>()
  for given in oldest_first(records) {
    could_qualify = is_sound(records, given, qualified, today)
    qualifies = could_qualify and is_declared(records, given, today)
    if qualifies { qualified.push(given) }
    due = if qualifies { top_up_of(records, given) } else { 0 }
    edit balance = bank.get_or_insert(given.id, 0)
    deadline =
      end_of_year(records.scheme, year_of(records.scheme, given) + records.scheme.years_to_claim)
    if balance > due {
      expected.repayments.push((given.id, balance - due))
      if today > deadline { expected.repaid_for_good.push(given.id) }
      balance = due
    }

    if today > deadline { continue }
    at_stake = top_up_of(records, given) - balance
    if could_qualify and at_stake > 0 and days_after(today, warning_days) >= deadline {
      expected.expiring.push((given.id, at_stake))
      if not qualifies { listed.push(given) }
    }

    if balance < due {
      expected.additions.push((given.id, due - balance))
      balance = due
    }
  }

  expected.at_risk = losses_of(records, qualified, listed, today)
  expected
}

fn part(id: Str, choice: Choice) -> Entry { entry(id, Money.units(part_pennies[choice])) }

fn Records.apply(edit self, step: Step, dates: [Text]) {
  match step {
    :give(name, date, amount, benefit) => {
      id = "g{@gifts.size}"
      @gifts.insert(0, gift(id, dates[date], Money.units(gift_pennies[amount]), name.written()))
      if benefit is some(value) { @benefits.push(part(id, value)) }
    }
    :declare(name, signed, from, to) => @declarations.push(Declaration {
      ..declaration(name.written(), dates[signed], dates[from]),
      covers_to: to.map(last => day(dates[max(from, last)])),
    })
    :cancel(name, received, from) =>
      @cancellations.push(cancellation(name.written(), dates[received], dates[from]))
    :thank(which, value) => if @pick(which) is some(id) { @benefits.push(part(id, value)) }
    :refund(which, amount) => if @pick(which) is some(id) { @refunds.push(part(id, amount)) }
    :disallow(which) => if @pick(which) is some(id) { @disallowed.push(ruling(id)) }
    :reuse_id(which, date) => if not @gifts.is_empty() {
      @gifts[which % @gifts.size].date = day(dates[date])
    }
    :wait => {}
  }
}

fn Records.pick(self, choice: Choice) -> Text? {
  if @gifts.is_empty() { none } else { @gifts[choice % @gifts.size].id }
}

fn Records.hand_entry(self, line: HandLine) -> Entry? {
  entry(try @pick(line.gift), Money.units(hand_pennies[line.amount]))
}

fn lines_of(entries: [Entry]) -> Lines { entries.map(each => (each.gift, each.amount.units)) }

fn is_rejected(made: Claim, id: Str) -> Bool {
  made.rejected is some(list) and list.any(each => each.gift == id)
}

// The claim as it would be if its dropped lines had never been made.
fn erased(made: Claim) -> Claim {
  Claim { number, date, additions, repayments, .. } = made
  if made.withdrawn is not none { return Claim { number, date } }
  Claim {
    number,
    date,
    additions: additions.filter(line => not is_rejected(made, line.gift)),
    repayments: repayments.filter(line => not is_rejected(made, line.gift)),
  }
}

// What's held for each gift once these claims are added to `bank`.
fn bank_after(past: [Claim], take bank: Map<Text, Int> = Map()) -> Map<Text, Int> {
  for made in past.map(erased) {
    for line in made.additions { bank.get_or_insert(line.gift, 0) += line.amount.units }
    for line in made.repayments { bank.get_or_insert(line.gift, 0) -= line.amount.units }
  }

  bank
}

// The refusal of the first line that counts, and is older than its gift.
fn early_line(records: Records, past: [Claim]) -> Problem? {
  for made in past.map(erased) {
    for line in made.additions + made.repayments {
      if records.gifts.any(given => given.id == line.gift and "{given.date}" > "{made.date}") {
        return Problem.later_gift(made.number, line.gift)
      }
    }
  }

  none
}

fn rejection_note(past: [Claim], id: Str) -> Text? {
  last = try past.last_where(
    made => made.withdrawn is none and made.additions.any(line => line.gift == id)
  )
  if is_rejected(last, id) { "rejected in claim {last.number}" } else { none }
}

// Twelve dates in order, around the ends of two tax years, the first warning and two deadlines.
fn dates_for(scheme: Scheme, warning_days: Size) -> List<Text> {
  ends = [2008, 2009, 2008 + scheme.years_to_claim, 2009 + scheme.years_to_claim].map(
    year => end_of_year(scheme, year)
  )
  others: List<Text> = [
    days_after(end_of_year(scheme, 2007), 1),
    days_after(ends[0], 149),
    days_after(ends[2], -warning_days - 1),
    days_after(ends[2], -warning_days),
  ]

  (ends + ends.map(end => days_after(end, 1)) + others).sorted()
}

// The charity's books, with the model's own account of what it holds for each gift.
type Books {
  records: Records,
  warning_days: Size,
  dates: List<Text>,
  now: When,
  past: List<Claim> = [],
  bank: Map<Text, Int> = Map(),
}

fn Books.new(scheme: Scheme, warning_days: Size, start: When) -> Books {
  dates = dates_for(scheme, warning_days)
  declarations = [declaration(names[0][0], dates[0], dates[2])]
  Books { records: Records { scheme, gifts: [], declarations }, warning_days, dates, now: start }
}

fn Books.today(self) -> Text { @dates[@now] }

fn Books.review(self) -> Review { prepare(@records, @past, day(@today()), @warning_days) }

// A step that makes the records contradict themselves has to be refused, and is then undone.
fn Books.take_step(edit self, step: Step) {
  gifts = @records.gifts
  @records.apply(step, @dates)
  if early_line(@records, @past) is some(problem) {
    expect @review() fails problem
    @records.gifts = gifts
  }

  if step is :wait { @now = min(@now + 1, @dates.size - 1) }
  if @records.gifts.first_where(given => kept_of(@records, given) < 0) is some(given) {
    expect @review() fails Problem.over_refunded(given.id)
    _ = @records.refunds.pop()
  }

  if @records.cancellations.last() is some(notice) and not has_signed(@records, notice.donor) {
    expect @review() fails Problem.unknown_donor(notice.donor)
    _ = @records.cancellations.pop()
  }
}

// Compares the next claim with the model's, and returns it with what would be held after it.
fn Books.preview(self) -> (Claim, Map<Text, Int>) {
  review = @review()
  var bank = @bank
  expect expected_on(@records, edit bank, @today(), @warning_days) == Expected {
    additions: lines_of(review.next_claim.additions),
    repayments: lines_of(review.next_claim.repayments),
    repaid_for_good: review.next_claim.repayments
      .filter(line => (line.note else "").ends_with("; too old to claim again"))
      .map(line => line.gift),
    expiring: review.expiring.map(warning => (warning.gift.id, warning.at_stake.units)),
    at_risk: review.at_risk.map(risk => (risk.gift.id, risk.top_up.units)),
  }

  // But for one note, the whole review is as if the dropped lines had never been made.
  var plain = prepare(@records, @past.map(erased), day(@today()), @warning_days)
  for edit line in plain.next_claim.additions {
    if rejection_note(@past, line.gift) is some(note) { line.note = note }
  }

  expect review == plain
  (review.next_claim, bank)
}

fn Books.send(edit self) {
  (next, bank) = @preview()
  @past.push(next)
  @bank = bank
  expect @review().next_claim.is_empty()
}

fn Books.overdrawn(self, bank: Map<Text, Int>) -> Text? {
  oldest_first(@records).first_where(given => (bank.get(given.id) else 0) < 0)?.id
}

// Files a claim that pays no heed to the rules, and may name a gift several times. If it repays
// more than was claimed, or names a gift that's yet to be given, the history has to be refused, and
// the claim is then taken out.
fn Books.file_by_hand(edit self, added: [HandLine], repaid: [HandLine]) {
  additions = added.filter_map(line => @records.hand_entry(line))
  repayments = repaid.filter_map(line => @records.hand_entry(line))
  made = Claim { number: @past.size + 1, date: day(@today()), additions, repayments }
  bank = bank_after([made], @bank)
  @past.push(made)
  if @overdrawn(bank) is some(id) {
    expect @review() fails Problem.over_repaid(id)
    _ = @past.pop()
  } else if early_line(@records, @past) is some(problem) {
    expect @review() fails problem
    _ = @past.pop()
  } else {
    @bank = bank
  }
}

// One of the claims that have lines, counting back from the latest.
fn Books.pick_claim(self, which: Choice) -> Claim? {
  candidates = @past.filter(made => made.additions.size + made.repayments.size > 0)
  if candidates.is_empty() { return none }
  candidates[candidates.size - 1 - which % candidates.size]
}

fn Books.withdraw_claim(edit self, which: Choice) {
  made = @pick_claim(which) else return
  @make_change(:withdraw, Claim { ..made, withdrawn: day(@today()) })
}

// Rejects the gifts of two of a claim's lines, which may be the same.
fn Books.reject_lines(edit self, which: Choice, chosen: [Choice; 2]) {
  var made = @pick_claim(which) else return
  lines = made.additions + made.repayments
  ids = chosen.map(choice => lines[choice % lines.size].gift)
  if made.withdrawn is none and ids.first_where(id => is_rejected(made, id)) is some(id) {
    expect @ask_for(:reject(ids), made.number) fails Problem.already_rejected(made.number, id)
    return
  }

  for id in ids {
    if not is_rejected(made, id) {
      made.rejected = (made.rejected else []) + [Rejection { gift: id, on: day(@today()) }]
    }
  }

  @make_change(:reject(ids), made)
}

// The library's answer to a change.
fn Books.ask_for(self, change: Change, number: Int) -> History {
  match change {
    :withdraw => withdraw(@records, @past, number, day(@today()))
    :reject(ids) => reject(@records, @past, number, ids, day(@today()))
  }
}

// Makes a change that should leave its claim as `expected`, unless it has to be refused.
fn Books.make_change(edit self, change: Change, expected: Claim) {
  number = expected.number
  if @past[number - 1].withdrawn is not none {
    expect @ask_for(change, number) fails Problem.already_withdrawn(number)
    return
  }

  var past = @past
  past[number - 1] = expected
  bank = bank_after(past)
  if @overdrawn(bank) is some(id) {
    expect @ask_for(change, number) fails Problem.over_repaid(id)
    return
  }

  shown = @ask_for(change, number)
  expect shown.claims() == past and shown.held.units == bank.values().sum()
  for at, outcome in shown.outcomes {
    expect outcome.added.units == past[at].additions.sum(line => line.amount.units)
    expect outcome.repaid.units == past[at].repayments.sum(line => line.amount.units)
    expect outcome.net.units == bank_after([past[at]]).values().sum()
  }

  @past = past
  @bank = bank
}

fn Books.take_turn(edit self, step: Step, filing: Filing) {
  @take_step(step)
  @file(filing)
}

fn Books.file(edit self, filing: Filing) {
  match filing {
    :sent => return @send()
    :not_sent => {}
    :by_hand(added, repaid) => @file_by_hand(added, repaid)
    :withdrawal(which) => @withdraw_claim(which)
    :rejection(which, lines) => @reject_lines(which, lines)
  }

  _ = @preview()
}

test "every claim in a history matches the model's" (
  start: When,
  opening: [Step; 12],
  steps: List<Step>,
) {
  var books = Books(sample_scheme(), 90, start)
  for step in copy opening[..] + steps { books.take_turn(step, :sent) }
}

test "claims that were made by hand, never sent or dropped are put right as the model says" (
  start: When,
  opening: [(Step, Filing); 12],
  turns: List<(Step, Filing)>,
) {
  var books = Books(sample_scheme(), 90, start)
  for (step, filing) in copy opening[..] + turns { books.take_turn(step, filing) }
  books.send()
}

// In the histories above, one gift is seldom claimed, dropped and claimed again many times.
test "two gifts that are claimed and dropped again and again match the model" (
  filings: [Filing; 30],
) {
  var books = Books(sample_scheme(), 90, 6)
  for date in 2..4 {
    books.take_step(:give(Name { donor: :ann, spelling: date }, date, amount: 1, benefit: none))
  }

  for filing in filings { books.file(filing) }
}

// Nor is a gift's date often moved to either side of a line for it, whether that counts or not.
test "two gifts whose ids are reused again and again match the model" (
  turns: [(Choice, Choice, Filing); 20],
) {
  var books = Books(sample_scheme(), 90, 3)
  for date in 2..4 {
    books.take_step(:give(Name { donor: :ann, spelling: date }, date, amount: 1, benefit: none))
  }

  for (which, date, filing) in turns { books.take_turn(:reuse_id(which, date), filing) }
}

// The figures that generated schemes are made from.
const year_ends: List<(Int, Int)> = [(4, 5), (12, 31), (1, 1), (2, 28), (2, 29), (6, 30)]
const warning_periods: List<Size> = [0, 1, 30, 90, 200, 366]
const tax_rates: List<TaxRate> = [20, 0, 0.01, 33.33, 50, 99.99]
const yearly_limits: List<Amount?> = [none, 0, 25, 50.01, 250, 500]
const band_starts: List<Amount> = [0, 100, 10_000]
const band_bases: List<Amount> = [0, 0, 0.01, 25, 25.01, 250]
const band_shares: List<Share> = [25, 0, 0.01, 2.5, 5, 100]

type Terms { rate: Choice, yearly_limit: Choice, bands: [(Choice, Choice)?; 3] }

// The terms may change on each date that a gift can have, even in the middle of a tax year.
type SchemePlan {
  year_end: Choice,
  years_to_claim: Choice,
  warning: Choice,
  first: Terms,
  changes: List<(Choice, Terms)>,
}

fn Terms.period(self, from: Str) -> Period {
  var bands = List<Band>()
  for at, band in @bands {
    if band is some((base, share)) {
      bands.push(Band {
        above: band_starts[at],
        base: band_bases[base],
        percent: band_shares[share],
      })
    }
  }

  Period {
    from: day(from),
    tax_percent: tax_rates[@rate],
    benefit_bands: bands,
    yearly_benefit_limit: yearly_limits[@yearly_limit],
  }
}

fn SchemePlan.books(self, start: When) -> Books {
  (month, last) = year_ends[@year_end]
  bare = Scheme {
    year_ends: YearEnd { month, day: last },
    years_to_claim: @years_to_claim,
    periods: [],
  }

  warning_days = warning_periods[@warning]
  dates = dates_for(bare, warning_days)
  var periods =
    [@first.period(dates[0])] + @changes.map(((from, terms)) => terms.period(dates[from]))
  periods.sort_by(period => period.from)
  periods.dedup_by(period => period.from)
  Books(Scheme { ..bare, periods }, warning_days, start)
}

test "histories under any scheme match the model's" (
  plan: SchemePlan,
  start: When,
  opening: [Step; 12],
  turns: List<(Step, Filing)>,
) {
  var books = plan.books(start)
  for step in opening { books.take_turn(step, :sent) }
  for (step, filing) in turns { books.take_turn(step, filing) }
}

// This keeps the model honest, and keeps the first two tests on the sample scheme's boundaries.
test "the model gives the sample scheme's figures, as worked out by hand" {
  scheme = sample_scheme()
  expect dates_for(scheme, 90) == [
    "2007-04-06", "2008-04-05", "2008-04-06", "2008-09-01", "2009-04-05", "2009-04-06",
    "2012-01-05", "2012-01-06", "2012-04-05", "2012-04-06", "2013-04-05", "2013-04-06",
  ]

  kept = each(gift_pennies)
  records = Records { scheme, gifts: [] }
  early = gift("a", "2008-04-05", Money.units(kept))
  late = gift("b", "2008-04-06", Money.units(kept))
  expect year_of(scheme, early) == 2008 and year_of(scheme, late) == 2009
  expect top_up_of(records, early) == kept * 22 / 78 and top_up_of(records, late) == kept / 4
  expect [early, late].map(given => benefit_limit(terms_of(scheme, given), kept))
    == if kept <= 10_000 { [kept / 4, kept / 4] } else { [max(2500, kept / 40), 2000 + kept / 20] }
}
