// Which spellings a search takes as the same. The page and the words that are typed are both
// simplified, and then compared.
import text_search
import unicode
import ../share/unseen { is_unseen }

// Returns where the words first begin and end in the text, however either spells them.
pub fn find(text: Str, words: Str) -> (Int, Int)? {
  phrase = Text(simplified(words).trim())
  if phrase.is_empty() { return none }
  at = try simplified(text).find_bytes(phrase)
  place_in(text, at, at + phrase.size)
}

// ## The rules
// A new ligature goes in `spelled_out`, a new mark in `is_ignored`, and a new form of a letter in
// `usual_letter`. They apply in that order. text_search then folds what's left, as in é to e and
// أ to ا, but it only knows the capitals and marks of modern writing.

// The letters of an Arabic presentation form. Unicode gives none for the ligatures that are listed.
table spelled_out(form: Char) -> Text {
  '\u{fd40}' => "رحمه الله"
  '\u{fd41}' => "رضي الله عنه"
  '\u{fd42}' => "رضي الله عنها"
  '\u{fd43}' => "رضي الله عنهم"
  '\u{fd44}' => "رضي الله عنهما"
  '\u{fd45}' => "رضي الله عنهن"
  '\u{fd46}' => "صلى الله عليه وآله"
  '\u{fd47}' => "عليه السلام"
  '\u{fd48}' => "عليهم السلام"
  '\u{fd49}' => "عليهما السلام"
  '\u{fd4a}' => "عليه الصلاة والسلام"
  '\u{fd4b}' => "قدس سره"
  '\u{fd4c}' => "صلى الله عليه وآله وسلم"
  '\u{fd4d}' => "عليها السلام"
  '\u{fd4e}' => "تبارك وتعالى"
  '\u{fd4f}' => "رحمهم الله"
  '\u{fdcf}' => "سلامه علينا"
  '\u{fdfd}' => "بسم الله الرحمن الرحيم"
  '\u{fdfe}' => "سبحانه وتعالى"
  '\u{fdff}' => "عز وجل"
  else       => unicode.nfkc("{form}")
}

fn is_ignored(c: Char) -> Bool {
  match c {
    _ if is_unseen(c) or is_bracket_or_verse_sign(c) => true
    // A tatweel only stretches a word.
    '\u{640}' => true
    // The small waw and yeh are vowel marks, though Unicode calls them letters.
    '\u{6e5}' | '\u{6e6}' => true
    // These are part of the spelling, as in が.
    '\u{3099}' | '\u{309a}' => false
    _ if unicode.mark_category(c) is none => false
    else => unicode.script(c) is :inherited | :arabic | :coptic | :syriac
  }
}

// Square brackets of either width, a verse's end, and the star that begins a part of the Qur'an.
// Unlike a mark, these belong to no letter, so a match ends before them.
fn is_bracket_or_verse_sign(c: Char) -> Bool {
  c is '[' | ']' | '［' | '］' | '\u{6dd}' | '\u{6de}'
}

fn usual_letter(form: Char) -> Char {
  match form {
    // An alef with a wasla is an alef.
    '\u{671}' => '\u{627}'
    // A ta marbuta is often written without its dots, as a ha.
    '\u{629}' => '\u{647}'
    // A lunate sigma, small or capital, is a sigma.
    '\u{3f2}' | '\u{3f9}' => '\u{3c3}'
    else => unicode.fold_char(form)
  }
}

fn apply_rules(c: Char) -> Text {
  // Unicode spells a lone vowel with a space first, which is no gap between words.
  is_shaped = c is '\u{fb50}'..='\u{fdff}' | '\u{fe70}'..='\u{fefc}'
  letters = if is_shaped { Text(spelled_out(c).trim()) } else { "{c}" }
  kept = letters.chars.list().filter(letter => not is_ignored(letter))
  text_search.fold(kept.map(letter => "{usual_letter(letter)}").join(""))
}

// ## Going through a text

// Applying the rules afresh would add seconds to a search of the largest volume. The first list
// goes up to Coptic, and the second has the presentation forms. text_search folds nothing else.
const common_forms: List<Text> = List.filled_by(0x2d00, code => apply_rules(Char(code)))
const shaped_forms: List<Text> = List.filled_by(0x500, at => apply_rules(Char(0xfb00 + at)))

// What's left of a text once all that a search ignores has gone.
fn simplified(text: Str) -> Text {
  var simple = ""
  for c in text.chars { append_simplified(edit simple, c) }

  simple
}

// Turns a part of `simplified(text)` into one of `text`. A letter's marks stay with it, and a
// ligature stays whole.
fn place_in(text: Str, simple_start: Int, simple_end: Int) -> (Int, Int) {
  var simple = "", start = 0
  for (at, c) in unicode.char_indices(text) {
    passed = simple.size
    append_simplified(edit simple, c)
    if passed <= simple_start { start = at }
    if passed >= simple_end and (simple.size > passed or is_bracket_or_verse_sign(c)) {
      return (start, at)
    }
  }

  (start, text.size)
}

inline fn append_simplified(edit simple: Text, c: Char) {
  match c {
    // What's ignored may stand between two spaces, as a Qur'an's pause mark does.
    _ if c.is_space() => if not simple.ends_with(" ") { simple.push(' ') }
    // This is the one accent that makes another letter.
    '\u{306}' if simple.ends_with("и") => {
      simple.truncate(simple.size - "и".size)
      simple.add("й")
    }
    // ASCII is quicker without a list. A test fails if this misses one of the rules.
    '\u{0}'..='\u{7f}' => if not is_bracket_or_verse_sign(c) {
      simple.push_char(unicode.fold_char(c))
    }
    '\u{80}'..='\u{2cff}' => simple.add(common_forms[Int(c)])
    '\u{fb00}'..='\u{ffff}' => simple.add(shaped_forms[Int(c) - 0xfb00])
    else => if not is_ignored(c) { simple.push_char(usual_letter(c)) }
  }
}
