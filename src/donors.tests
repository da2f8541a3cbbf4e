test "capitals and spacing don't make another donor" {
  (one, other) = each(
    ("Ann Lee", "ANN LEE"),
    ("Ann Lee", " ann  lee "),
    ("Ann Lee", "\u{a0}Ann\tLee\r\n"),
    ("Ann Lee", "Ann\u{202f}\u{2007} Lee"),
    ("Siân Rees", "SIÂN REES"),
    ("Νίκος Λύρας", "ΝΊΚΟΣ ΛΎΡΑΣ"),
  )
  expect Donor(one) == Donor(other)
}

test "any other difference does" {
  (one, other) = each(
    (
      "Ann Lee",
      each("AnnLee", "Ann-Lee", "A. Lee", "Lee Ann", "An nLee", "Ann", "Ann Lee TR1", ""),
    ),
    ("Ann Lee", each("Ann\u{200b}Lee", "Ann Lee\u{200b}", "Ann\u{1f}Lee")),
    ("Siân", each("Sian", "Siän", "Sia\u{302}n")),
    ("Strauß", each("Strauss", "STRAUSS")),
    ("Yılmaz", each("Yilmaz", "YILMAZ")),
  )
  expect Donor(one) != Donor(other)
}

test "a blank name is nobody's" {
  expect Donor(each("", " ", "\u{a0}\t", "\u{200b}")) == :anonymous
}

// Each row is one sign, small and then capital. There are few, so that drawn names are often close.
const signs: List<(Text, Text)> = [("a", "A"), ("â", "Â"), ("ς", "Σ"), ("-", "-")]
const gaps: List<Text> = [" ", "\t", "\u{a0}", " \u{3000}\n"]

type Choice = Int where 0 <= it < 4
type Word = List<Choice> where 1 <= it.size <= 3
type Words = List<Word> where it.size <= 3

// All the ways in which one name's spellings may differ.
type Style { capitals: [[Bool; 3]; 3], between: [Choice; 2], before: Choice?, after: Choice? }

fn Style.write(self, words: Words) -> Text {
  var name = @before.map(gap => gaps[gap]) else ""
  for at, word in words {
    if at > 0 { name += gaps[@between[at - 1]] }
    for place, sign in word {
      name += if @capitals[at][place] { signs[sign].1 } else { signs[sign].0 }
    }
  }

  name + (@after.map(gap => gaps[gap]) else "")
}

test "however they're written, names match just when they have the same words" (
  names: [(Words, Style); 8],
  restyled: Style,
) {
  for (words, style) in names {
    for (others, _) in names {
      expect (Donor(style.write(words)) == Donor(restyled.write(others))) == (words == others)
    }
  }
}
