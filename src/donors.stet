// Decides which names stand for the same donor.
import unicode

// Who a name stands for. Two names give the same Donor if they differ only in capitals, spacing,
// invisible characters and how their accents are typed. A blank name gives `:anonymous`.
pub type Donor = anonymous | named(key: List<Char>)

// This is opaque because most proofs only ask whether two donors are the same, or one is anonymous.
// Following Unicode's tables would slow them down.
pub spec fn donor_of(name: Str) -> Donor {
  opaque

  claim (result is :anonymous) == is_blank_name(name)

  if is_blank_name(name) { :anonymous } else { :named(tidied(plain_chars(name))) }
}

// `Str.is_blank` won't do: it knows only a few of the invisible characters.
pub fn is_blank_name(name: Str) -> Bool {
  name.chars.all(c => c.is_space() or unicode.is_default_ignorable(c))
}

// A name without its invisible characters or capitals, and with each accent apart from its letter.
spec fn plain_chars(name: Str) -> [Char] {
  unicode.nfd(Text.from_chars(visible_chars(name))).char_list().map(c => unicode.fold_char(c))
}

spec fn visible_chars(name: Str) -> [Char] {
  name.char_list().filter(c => not unicode.is_default_ignorable(c))
}

// Has no white space at either end, and one space between words.
spec fn tidied(chars: [Char]) -> [Char] {
  claim result.size <= chars.size

  last = chars.last() else return []
  rest = chars[..chars.size - 1]
  before = tidied(rest)
  if last.is_space() { return before }
  is_after_gap = before.size > 0 and rest[rest.size - 1].is_space()
  if is_after_gap { before + [' ', last] } else { before + [last] }
}

// `unicode.name_key` won't do: it keeps invisible characters, and the spacing between words.
pub fn Donor.new(name: Str) -> Donor {
  claim result == donor_of(name)

  if is_blank_name(name) { return :anonymous }

  // Invisible characters go first, since one between two accents keeps them from being put in
  // order.
  visible = name.char_list().filter(c => not unicode.is_default_ignorable(c))
  chars = unicode.nfd(Text.from_chars(visible)).char_list().map(c => unicode.fold_char(c))
  var key = List<Char>()
  key.reserve(chars.size)
  for at, c in chars {
    invariant key == tidied(chars[..at])

    if c.is_space() { continue }
    if not key.is_empty() and chars[at - 1].is_space() { key.push(' ') }
    key.push(c)
  }

  :named(key)
}

// Spacing never parts two names, and any other difference in their plain characters does.
pub proof fn donors_match_by_words(name: Text, other: Text) {
  require not is_blank_name(name), not is_blank_name(other)

  spec (chars, others) = (plain_chars(name), plain_chars(other))
  claim (donor_of(name) == donor_of(other)) == (words_in(chars) == words_in(others))

  // Each name's key gives its words, and its words give its key.
  tidying_keeps_words(chars)
  tidying_keeps_words(others)  // the same for the other name
  tidying_keeps_only_words(chars)
  tidying_keeps_only_words(others)  // the same for the other name
}

// The harm: an invisible character never makes two donors of one, or a donor of a blank name.
pub proof fn invisible_characters_are_ignored(name: Text, other: Text) {
  require visible_chars(name) == visible_chars(other)
  claim donor_of(name) == donor_of(other)
}

// The runs of characters that aren't white space.
spec fn words_in(chars: [Char]) -> List<List<Char>> {
  claim every word in result { word.size > 0 }
  claim if chars.last() is some(last) and not last.is_space() { result.size > 0 }

  last = chars.last() else return []
  rest = chars[..chars.size - 1]
  words = words_in(rest)
  if last.is_space() { return words }
  if rest.size == 0 or rest[rest.size - 1].is_space() { return words + [[last]] }
  words[..words.size - 1] + [words[words.size - 1] + [last]]
}

spec fn spaced(words: [List<Char>]) -> [Char] {
  last = words.last() else return []
  if words.size == 1 { last } else { spaced(words[..words.size - 1]) + [' '] + last }
}

proof fn tidying_keeps_words(chars: [Char]) { claim words_in(tidied(chars)) == words_in(chars) }

proof fn tidying_keeps_only_words(chars: [Char]) { claim tidied(chars) == spaced(words_in(chars)) }
