import random
import ./excerpts { Excerpt, around }

test "Coptic is found whatever its case, and under its strokes" {
  expect around("ⲠⲚⲞⲨⲦⲈ ⲠⲈ", "ⲡⲛⲟⲩⲧⲉ")?.found == "ⲠⲚⲞⲨⲦⲈ"
  expect around("Ϧⲉⲛ ⲫⲣⲁⲛ", "ϧⲉⲛ")?.found == "Ϧⲉⲛ"
  expect around("ⲡⲉ ⲓ\u{fe24}ⲥ\u{fe25} ⲡⲉ", "ⲓⲥ")?.found == "ⲓ\u{fe24}ⲥ\u{fe25}"
}

test "a Qur'an's words are found by their plain letters" {
  expect around("بِسۡمِ ٱللَّهِ ٱلرَّحۡمَٰنِ", "بسم الله")?.found == "بِسۡمِ ٱللَّهِ"
  expect around("ٱلۡحَمۡدُ لِلَّهِ", "الحمد")?.found == "ٱلۡحَمۡدُ"
  expect around("لَّهُۥ مَا فِي", "له ما")?.found == "لَّهُۥ مَا"
  expect around("يُضِلُّ بِهِۦ كَثِيرࣰا", "به كثيرا")?.found == "بِهِۦ كَثِيرࣰا"
}

test "a pause mark between two words doesn't part them, and can't be searched for" {
  verse = "لَا رَيْبَ \u{6db} فِيهِ \u{6db} هُدًى"
  expect around(verse, "ريب فيه")?.found == "رَيْبَ \u{6db} فِيهِ"
  expect around(verse, "\u{6db} هدى \u{6db}")?.found == "هُدًى"
  expect around(verse, "\u{6db} \u{6db}") is none
}

// Unicode has no capitals or accents beyond its first two planes.
fn characters_where(is_wanted: fn(Char) -> Bool) -> List<Char> {
  List.filled_by(0x20000, code => code).filter_map(code => Char.of(code)).filter(is_wanted)
}

// Each spelling finds the other, and the excerpt is cut just around it. What comes first changes
// size when its case and marks are ignored.
fn expect_to_match(a: Str, b: Str) {
  before = "Ⱥ\u{1dc4}ٱ\u{6e1} "
  expect around("{before}{a} end", b)
    == Excerpt { before, found: a, after: " end", direction: :ltr }
  expect around("{before}{b} end", a)
    == Excerpt { before, found: b, after: " end", direction: :ltr }
}

test "case is ignored in every alphabet" {
  for letter in characters_where(c => unicode.is_letter(c) and unicode.upper_char(c) != c) {
    expect_to_match("1{letter}", "1{unicode.upper_char(letter)}")
  }
}

test "every accent, stroke, Arabic mark and Syriac point is ignored" {
  marks = characters_where(c => {
    // These are Unicode's blocks of combining marks, and then Arabic, Coptic and Syriac's own.
    unicode.category(c) is :nonspacing_mark
      and (Int(c) is 0x300..=0x36f | 0x1ab0..=0x1aff | 0x1dc0..=0x1dff | 0xfe20..=0xfe2d
        or Int(c) is 0x600..=0x6ff | 0x870..=0x8ff | 0x10ec0..=0x10eff | 0x2c80..=0x2cff
        or Int(c) is 0x700..=0x74f)
  })

  for mark in marks {
    for letter in ["a", "α", "ⲁ", "ب", "ܒ"] {
      expect_to_match("1{letter}{mark}{letter}{mark}", "1{letter}{letter}")
    }
  }
}

// The forms of one letter, which scribes and typists use for each other.
const same_letters: List<Text> = ["هة", "اأإآٱ", "يى", "σςΣϲϹ"]

test "each form of a letter finds every other, wherever it is in a word" {
  for forms in same_letters {
    for a in forms.chars {
      for b in forms.chars { expect_to_match("{a}1{a}2{b}", "{b}1{b}2{a}") }
    }
  }
}

test "no two letters of the Arabic, Greek and Syriac alphabets are taken for each other" {
  letters = "ابتثجحخدذرزسشصضطظعغفقكلمنهوي" + "αβγδεζηθικλμνξοπρστυφχψω" + "ܐܒܓܕܗܘܙܚܛܝܟܠܡܢܣܥܦܨܩܪܫܬ"
  for a in letters.chars {
    for b in letters.chars { expect (around("{a}", "{b}") is not none) == (a == b) }
  }

  expect around("ة", "ت") is none and around("ϲ", "c") is none
}

test "a mark that's part of the spelling still has to match" {
  expect around("कुल", "कल") is none
  expect around("か\u{3099}き", "かき") is none
  expect around("мои\u{306}", "мой")?.found == "мои\u{306}"
}

test "the tables leave out nothing that text_search folds" {
  for c in characters_where(c => text_search.fold("{c}") != "{c}") {
    expect simplified("{c}") == simplified(text_search.fold("{c}"))
  }
}

test "the shortcut for ASCII follows the rules" {
  for c in characters_where(c => Int(c) < 0x80 and not c.is_space()) {
    expect simplified("{c}") == apply_rules(c)
  }
}

// ## What a search passes over

fn ignored_characters() -> List<Char> {
  everything = List.filled_by(0x110000, code => code).filter_map(code => Char.of(code))
  everything.filter(c => unicode.is_default_ignorable(c) or "[]۝۞ـ".contains("{c}"))
}

test "each ignored character is passed over in a word and among spaces, and finds nothing alone" {
  for c in ignored_characters() {
    expect_to_match("قا{c}ل {c} الحسن{c} بن", "قال الحسن بن")
    expect around("قال {c}\n{c} الحسن", "{c} قال الحسن {c}") is not none
    expect around("قا{c}ل", "قا ل") is none
    expect around("a {c} b", "{c}") is none and around("a {c} b", "{c} {c}") is none
  }

  // These are a Latin accent and a Hebrew vowel.
  expect around("a b", each("\u{301} \u{301}", "\u{5b0} \u{5b0}")) is none
}

// Few enough that a phrase is often on a page. The first six are plain text.
const pieces: List<Text> = [
  "ا", "ل", "b", "3", " ", "\n", "\u{a0}", "\u{fefb}", "\u{fedf}", "\u{fe8e}", "[", "]", "۝", "۞",
  "ـ", "\u{200b}", "\u{200d}", "\u{200f}", "\u{feff}", "\u{34f}", "\u{3164}", "\u{e0001}",
]

fn random_text(edit rng: random.Rng, most: Int) -> Text {
  var text = ""
  for _ in 0..=rng.below(most) {
    text.add(pieces[rng.below(if rng.below(2) == 0 { 6 } else { pieces.size })])
  }

  text
}

// A slow model of what a reader takes those pieces for.
fn as_read(text: Str) -> Text {
  seen = text.chars.list().filter(c => not unicode.is_default_ignorable(c))
  letters = seen.map(c => "{c}").filter(c => not "[]۝۞ـ".contains(c)).join("")
  unicode.words(unicode.nfkc(letters)).join(" ")
}

test "a phrase is found exactly where a reader would see it, and is quoted as it's spelled" (
  seed: u32,
) {
  var rng = random.new(seed)
  for _ in 0..50 {
    (page, typed) = (random_text(edit rng, 20), random_text(edit rng, 4))
    phrase = as_read(typed)
    expect (around(page, typed) is not none) == (phrase != "" and as_read(page).contains(phrase))
    Excerpt { before, found, after, .. } = around(page, typed) else continue
    expect as_read(found).contains(phrase)
    expect unicode.words(before + found + after) == unicode.words(page)
  }
}

test "each Arabic presentation form finds its letters, and they find it" {
  for c in characters_where(c => Int(c) is 0xfb50..=0xfdff | 0xfe70..=0xfefe) {
    letters = unicode.nfkc("{c}")
    if letters == "{c}" { continue }

    // Unicode sets a lone vowel on a space, which the page doesn't have.
    expect_to_match("1{c}2", "1{letters.trim()}2")
  }
}

test "a ligature is marked whole, even if only part of it matches" {
  expect around("محمد \u{fdfa} قال", "الله")?.found == "\u{fdfa}"
  expect around("محمد \u{fdfa} قال", "وسلم قال")?.found == "\u{fdfa} قال"
  expect around("\u{fefb}\u{fefb}\u{fefb}", "ال")?.found == "\u{fefb}\u{fefb}"
}

test "the basmala and the blessings are found by their words, though Unicode doesn't spell them" {
  expect_to_match("\u{fdfd}", "بسم الله الرحمن الرحيم")
  expect_to_match("\u{fd41}", "رضي الله عنه")
  expect_to_match("\u{fdff}", "عز وجل")
}
