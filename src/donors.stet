// Decides which names stand for the same donor.
import unicode

// Who a name stands for. Two names give the same Donor if they differ only in capitals and spacing.
pub type Donor = anonymous | named(key: List<Char>)

pub spec fn donor_of(name: Str) -> Donor {
  opaque

  claim (result is :anonymous) == name.is_blank()

  if name.is_blank() { :anonymous } else { :named(tidied(without_capitals(name))) }
}

spec fn without_capitals(name: Str) -> [Char] { name.char_list().map(c => unicode.fold_char(c)) }

// Has no white space at either end, and one space between words.
spec fn tidied(chars: [Char]) -> [Char] {
  claim result.size <= chars.size

  last = chars.last() else return []
  rest = chars[..chars.size - 1]
  before = tidied(rest)
  if last.is_space() { return before }
  is_after_gap = before.size > 0 and rest[rest.size - 1].is_space()
  if is_after_gap { before + [' ', last] } else { before + [last] }
}

// `unicode.name_key` won't do: it keeps the spacing between words, and ignores how accents are
// typed.
pub fn Donor.new(name: Str) -> Donor {
  claim result == donor_of(name)

  if name.is_blank() { return :anonymous }
  chars = name.char_list().map(c => unicode.fold_char(c))
  var key = List<Char>()
  key.reserve(chars.size)
  for at, c in chars {
    invariant key == tidied(chars[..at])

    if c.is_space() { continue }
    if not key.is_empty() and chars[at - 1].is_space() { key.push(' ') }
    key.push(c)
  }

  :named(key)
}

// Capitals and spacing never part two names, and any other difference does.
pub proof fn donors_match_by_words(name: Text, other: Text) {
  require not name.is_blank(), not other.is_blank()

  spec (chars, others) = (without_capitals(name), without_capitals(other))
  claim (donor_of(name) == donor_of(other)) == (words_in(chars) == words_in(others))

  // Each name's key gives its words, and its words give its key.
  tidying_keeps_words(chars)
  tidying_keeps_words(others)  // the same for the other name
  tidying_keeps_only_words(chars)
  tidying_keeps_only_words(others)  // the same for the other name
}

// The runs of characters that aren't white space.
spec fn words_in(chars: [Char]) -> List<List<Char>> {
  claim every word in result { word.size > 0 }
  claim if chars.last() is some(last) and not last.is_space() { result.size > 0 }

  last = chars.last() else return []
  rest = chars[..chars.size - 1]
  words = words_in(rest)
  if last.is_space() { return words }
  if rest.size == 0 or rest[rest.size - 1].is_space() { return words + [[last]] }
  words[..words.size - 1] + [words[words.size - 1] + [last]]
}

spec fn spaced(words: [List<Char>]) -> [Char] {
  last = words.last() else return []
  if words.size == 1 { last } else { spaced(words[..words.size - 1]) + [' '] + last }
}

proof fn tidying_keeps_words(chars: [Char]) { claim words_in(tidied(chars)) == words_in(chars) }

proof fn tidying_keeps_only_words(chars: [Char]) { claim tidied(chars) == spaced(words_in(chars)) }
