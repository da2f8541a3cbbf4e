test "capitals, spacing and what can't be seen don't make another donor" {
  (one, other) = each(
    ("Ann Lee", "ANN LEE"),
    ("Ann Lee", " ann  lee "),
    ("Ann Lee", "\u{a0}Ann\tLee\r\n"),
    ("Ann Lee", "Ann\u{202f}\u{2007} Lee"),
    ("Siân Rees", "SIÂN REES"),
    ("Νίκος Λύρας", "ΝΊΚΟΣ ΛΎΡΑΣ"),
    ("Ann Lee", each("Ann Lee\u{200b}", "\u{feff} Ann \u{200e} Le\u{ad}e")),
    ("AnnLee", "Ann\u{200b}Lee"),
    ("Siân", each("Sia\u{302}n", "SIA\u{200b}\u{302}N")),
    // Two accents on one letter, in either order, even with an invisible joiner between them.
    ("Việt", each("Vie\u{323}\u{302}t", "Viê\u{323}t", "Viê\u{34f}\u{323}t")),
    ("ᾴ", "α\u{345}\u{301}"),
    ("김", "\u{1100}\u{1175}\u{11b7}"),
  )
  expect Donor(one) == Donor(other)
}

test "any other difference does" {
  (one, other) = each(
    (
      "Ann Lee",
      each("AnnLee", "Ann-Lee", "A. Lee", "Lee Ann", "An nLee", "Ann", "Ann Lee TR1", ""),
    ),
    ("Ann Lee", each("Ann\u{200b}Lee", "Ann\u{1f}Lee", "Ａnn Lee")),
    ("Siân", each("Sian", "Siän", "Sian\u{302}")),
    ("Ali", "ALİ"),
    ("Strauß", each("Strauss", "STRAUSS")),
    ("Yılmaz", each("Yilmaz", "YILMAZ")),
  )
  expect Donor(one) != Donor(other)
}

test "a blank name is nobody's" {
  expect Donor(each("", " ", "\u{a0}\t", "\u{200b}", "\u{ad} \u{3164}\u{e0001}")) == :anonymous
}

test "each character in Unicode is ignored just if it's invisible, and matches its other forms" {
  ann = Donor("Ann")
  for code in 0..=0x10ffff {
    c = Char.of(u32(code)) else continue
    is_invisible = unicode.is_default_ignorable(c)
    expect (Donor("An{c}n") == ann) == is_invisible
    expect (Donor("{c}") is :anonymous) == (is_invisible or c.is_space())
    for form in [unicode.nfd("{c}"), unicode.nfc("{c}"), "{unicode.fold_char(c)}"] {
      if form != "{c}" { expect Donor(form) == Donor("{c}") }
    }
  }
}

// Each row is one sign, in four spellings. There are few, so that drawn names are often close.
const signs: List<List<Text>> = [
  ["a", "A", "a", "A"],
  ["â", "Â", "a\u{302}", "A\u{302}"],
  ["ậ", "Â\u{323}", "ạ\u{302}", "A\u{302}\u{323}"],
  ["ς", "Σ", "σ", "Σ"],
  ["-", "-", "-", "-"],
]

const gaps: List<Text> = [" ", "\t", "\u{a0}", " \u{3000}\n"]
const invisibles: List<Char> = ['\u{200b}', '\u{ad}', '\u{feff}', '\u{34f}']

type Choice = Int where 0 <= it < 4
type Sign = Int where 0 <= it < 5
type Word = List<Sign> where 1 <= it.size <= 3
type Words = List<Word> where it.size <= 3

// All the ways in which one name's spellings may differ.
type Style {
  spellings: [[Choice; 3]; 3],
  between: [Choice; 2],
  before: Choice?,
  after: Choice?,
  hidden: [(u8, Choice)?; 4],  // invisible characters, each with its position
}

fn Style.write(self, words: Words) -> Text {
  var name = @before.map(gap => gaps[gap]) else ""
  for at, word in words {
    if at > 0 { name += gaps[@between[at - 1]] }
    for place, sign in word { name += signs[sign][@spellings[at][place]] }
  }

  var chars = (name + (@after.map(gap => gaps[gap]) else "")).char_list()
  for extra in @hidden {
    if extra is some((at, which)) { chars.insert(Int(at) % (chars.size + 1), invisibles[which]) }
  }

  Text.from_chars(chars)
}

test "however they're written, names match just when they have the same words" (
  names: [(Words, Style); 8],
  restyled: Style,
) {
  for (words, style) in names {
    for (others, _) in names {
      expect (Donor(style.write(words)) == Donor(restyled.write(others))) == (words == others)
    }
  }
}
