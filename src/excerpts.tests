test "Coptic is found whatever its case, and under its strokes" {
  expect around("ⲠⲚⲞⲨⲦⲈ ⲠⲈ", "ⲡⲛⲟⲩⲧⲉ")?.found == "ⲠⲚⲞⲨⲦⲈ"
  expect around("Ϧⲉⲛ ⲫⲣⲁⲛ", "ϧⲉⲛ")?.found == "Ϧⲉⲛ"
  expect around("ⲡⲉ ⲓ\u{fe24}ⲥ\u{fe25} ⲡⲉ", "ⲓⲥ")?.found == "ⲓ\u{fe24}ⲥ\u{fe25}"
}

test "a Qur'an's words are found by their plain letters" {
  expect around("بِسۡمِ ٱللَّهِ ٱلرَّحۡمَٰنِ", "بسم الله")?.found == "بِسۡمِ ٱللَّهِ"
  expect around("ٱلۡحَمۡدُ لِلَّهِ", "الحمد")?.found == "ٱلۡحَمۡدُ"
  expect around("لَّهُۥ مَا فِي", "له ما")?.found == "لَّهُۥ مَا"
  expect around("يُضِلُّ بِهِۦ كَثِيرࣰا", "به كثيرا")?.found == "بِهِۦ كَثِيرࣰا"
}

test "a pause mark between two words doesn't part them, and can't be searched for" {
  verse = "لَا رَيْبَ \u{6db} فِيهِ \u{6db} هُدًى"
  expect around(verse, "ريب فيه")?.found == "رَيْبَ \u{6db} فِيهِ"
  expect around(verse, "\u{6db} هدى \u{6db}")?.found == "هُدًى"
  expect around(verse, "\u{6db} \u{6db}") is none
}

// Unicode has no capitals or accents beyond its first two planes.
fn characters_where(is_wanted: fn(Char) -> Bool) -> List<Char> {
  List.filled_by(0x20000, code => code).filter_map(code => Char.of(code)).filter(is_wanted)
}

// Each spelling finds the other, and the excerpt is cut just around it. What comes first changes
// size when its case and marks are ignored.
fn expect_to_match(a: Str, b: Str) {
  before = "Ⱥ\u{1dc4}ٱ\u{6e1} "
  expect around("{before}{a} end", b) == Excerpt { before, found: a, after: " end" }
  expect around("{before}{b} end", a) == Excerpt { before, found: b, after: " end" }
}

test "case is ignored in every alphabet" {
  for letter in characters_where(c => unicode.is_letter(c) and unicode.upper_char(c) != c) {
    expect_to_match("1{letter}", "1{unicode.upper_char(letter)}")
  }
}

test "every accent, stroke, Arabic mark and Syriac point is ignored" {
  marks = characters_where(c => {
    // These are Unicode's blocks of combining marks, and then Arabic, Coptic and Syriac's own.
    unicode.category(c) is :nonspacing_mark
      and (Int(c) is 0x300..=0x36f | 0x1ab0..=0x1aff | 0x1dc0..=0x1dff | 0xfe20..=0xfe2d
        or Int(c) is 0x600..=0x6ff | 0x870..=0x8ff | 0x10ec0..=0x10eff | 0x2c80..=0x2cff
        or Int(c) is 0x700..=0x74f)
  })

  for mark in marks {
    for letter in ["a", "α", "ⲁ", "ب", "ܒ"] {
      expect_to_match("1{letter}{mark}{letter}{mark}", "1{letter}{letter}")
    }
  }
}

// The forms of one letter, which scribes and typists use for each other.
const same_letters: List<Text> = ["هة", "اأإآٱ", "يى", "σςΣϲϹ"]

test "each form of a letter finds every other, wherever it is in a word" {
  for forms in same_letters {
    for a in forms.chars {
      for b in forms.chars { expect_to_match("{a}1{a}2{b}", "{b}1{b}2{a}") }
    }
  }
}

test "no two letters of the Arabic, Greek and Syriac alphabets are taken for each other" {
  letters = "ابتثجحخدذرزسشصضطظعغفقكلمنهوي" + "αβγδεζηθικλμνξοπρστυφχψω" + "ܐܒܓܕܗܘܙܚܛܝܟܠܡܢܣܥܦܨܩܪܫܬ"
  for a in letters.chars {
    for b in letters.chars { expect (around("{a}", "{b}") is not none) == (a == b) }
  }

  expect around("ة", "ت") is none and around("ϲ", "c") is none
}

test "a mark that's part of the spelling still has to match" {
  expect around("कुल", "कल") is none
  expect around("か\u{3099}き", "かき") is none
  expect around("мои\u{306}", "мой")?.found == "мои\u{306}"
}

test "a text that has any letters finds itself, and no words make a search panic" (
  a: Text,
  b: Text,
) {
  expect around("{a} x{b}", "x{b}") is not none
  _ = around(a, b)
}
